// A reef as its maker draws it: a design with a name, and perhaps a par.
import json { Json }
import unicode
import ./chart { Chart }
import ./design { Design }
import ./reef { Reef }
import ./swell { Swell }

pub const longest_name = 30
pub const highest_par = 30

// Characters are counted as a reader would count them, so that no script has less room than
// another.
pub type Name = Text
  where unicode.trim(it) == it and 1 <= unicode.grapheme_count(it) <= longest_name

pub fn name_from(typed: Str) -> Name? { Name.of(unicode.trim(typed)) }

pub type Par = Int where 1 <= it <= highest_par

// With no `par`, its maker's shortest win is the par.
pub data Draft { name: Name, design: Design, par: Par? = none }

pub Draft is Json

pub fn Draft.new() -> Draft { Draft { name: "My Reef", design: Design() } }

// Every reef that can be played keeps to a draft's limits.
pub fn Draft.copy_of(chart: Chart) -> Draft {
  claim result.name == chart.name and result.par is none
  claim result.design.squares == chart.reef.squares and result.design.goal == chart.goal

  Draft {
    name: Name.of(chart.name) else panic("a reef's name breaks a limit"),
    design: Design.checked(chart.reef.squares, chart.goal) else panic("a reef breaks a limit"),
  }
}

pub fn Draft.chart(self, note: Str, route: [Swell]) -> Chart {
  Chart {
    name: @name,
    note,
    reef: Reef(@design.squares),
    goal: @design.goal,
    route,
    chosen_par: @par,
  }
}
