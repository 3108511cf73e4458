// What the page says about the game.
import ./rules/design { Flaw, Refusal, Tool }
import ./rules/draft { Draft, highest_par, longest_name }
import ./rules/field { Field }
import ./rules/grid { Place, Side, column_of, columns, place_at, row_of, square_count }
import ./rules/pilot { Advice }
import ./rules/prospect { Prospect }
import ./rules/reef { Reef, Square }
import ./rules/swell { Strength, Swell }
import ./rules/trial_wins { Readiness }
import ./rules/venue { Venue }

pub fn venue_title(venue: Venue) -> Text {
  match venue {
    :numbered(number) => "Reef {number}"
    :drawn(_) => "Drawn reef"
    :trial(_) => "Trial"
  }
}

pub table size_title(size: Strength) -> Str {
  :small  => "Small"
  :medium => "Medium"
  :large  => "Large"
}

pub fn swell_title(swell: Swell) -> Text {
  "{size_title(swell.size)} swell from the {swell.side.name}"
}

pub fn column_name(column: Int) -> Text { "{Char(u8('A' + column))}" }

pub fn square_name(place: Place) -> Text { "{column_name(column_of(place))}{row_of(place) + 1}" }

pub fn lane_name(side: Side, lane: Int) -> Text {
  if side is :north | :south { "Column {column_name(lane)}" } else { "Row {lane + 1}" }
}

fn units(count: Int) -> Text { count.with_noun("unit", "units") }

pub fn describe_strength(size: Strength) -> Text {
  most = if size.lift == 1 { "1 unit" } else { "up to {size.lift} units" }
  "{size.height} m high. Each lane throws {most} by {size.reach.with_noun("square", "squares")}."
}

// One row of the map, for someone who can't see it.
pub fn describe_row(reef: Reef, row: Int) -> Text {
  List.filled_by(columns, column => describe_square(reef, place_at(column, row))).join("; ")
}

fn describe_square(reef: Reef, place: Place) -> Text {
  square = reef.squares[place]
  var text = "{square_name(place)} " + if square.is_dry() { "dry" } else { "{square.depth()} deep" }
  if square.rubble > 0 { text.add(", {square.rubble} rubble") }
  if square.has_coral { text.add(", coral") }
  text
}

pub fn describe_prospect(prospect: Prospect, island_size: Int) -> Text {
  if prospect.moved == 0 { return "It would move no rubble." }
  var text = "It would move {units(prospect.moved)} of rubble"
  if prospect.swept_off > 0 { text.add(", {prospect.swept_off} off the map") }
  if prospect.island_size == island_size { return text + "." }
  if prospect.island_size == 0 { return text + ", and leave no dry land." }
  verb = if prospect.island_size > island_size { "grow" } else { "shrink" }
  "{text}, and {verb} the island to {prospect.island_size.with_noun("square", "squares")}."
}

pub fn describe_danger(prospect: Prospect) -> Text {
  "It would bury the coral at {prospect.buried.map(square_name).join(" and ")}!"
}

pub fn describe_lane(reef: Reef, swell: Swell, lane: Int) -> Text {
  height = swell.size.height
  breaker = reef.breaker(swell, lane)
    else return "Nothing here is less than {height} m deep, so the wave rolls right through."
  square = reef.squares[breaker.place]
  ground = if square.is_dry() { "dry land" } else { "{square.depth()} m deep" }
  opening = "The {height} m wave breaks at {square_name(breaker.place)}, which is {ground}"
  if breaker.units == 0 { return "{opening}. There's no rubble there to throw." }
  landing = breaker.landing.map(place => "to {square_name(place)}") else "off the map"
  "{opening}, and throws {units(breaker.units)} {landing}."
}

pub fn describe_par(par: Int, best: Size?) -> Text {
  if best is some(swells) { "par {par}, best {swells}" } else { "par {par}" }
}

pub fn describe_score(swells: Int, par: Int) -> Text {
  built = "Built in {swells.with_noun("swell", "swells")}"
  if swells > par { return "{built}. It can be done in {par}." }
  if swells == par { "{built}, which is par." } else { "{built}, which beats par!" }
}

pub fn describe_sharing(readiness: Readiness) -> Text {
  match readiness {
    :ready(shared) => if shared.draft.par is some(par) {
      "It's ready to share, with par {par}. {describe_shortest_win(shared.route.size)}"
    } else {
      "It's ready to share. Your shortest win makes it par {shared.par()}."
    }
    :not_won(most_swells) => ask_for_win(most_swells)
    :over_par(shortest_win, par) => "{describe_shortest_win(shortest_win)} {ask_for_par(par)}"
  }
}

pub fn describe_trial_win(swells: Int, readiness: Readiness) -> Text {
  next_step = match readiness {
    :ready(_) => "It's ready to share."
    :not_won(most_swells) => ask_for_win(most_swells)
    :over_par(_, par) => ask_for_par(par)
  }

  "Built in {swells.with_noun("swell", "swells")}. {next_step}"
}

fn describe_shortest_win(swells: Int) -> Text {
  "Your shortest win is {swells.with_noun("swell", "swells")}."
}

fn ask_for_win(most_swells: Int) -> Text {
  "To share it, first win a trial in at most {most_swells.with_noun("swell", "swells")}."
}

fn ask_for_par(par: Int) -> Text { "To share it, win in {par} or raise the par." }

pub fn describe_advice(advice: Advice, sent: Int) -> Text {
  match advice {
    :go_back(0) => "The hint finds no way to build this island, though there may be one."
    :go_back(swells) =>
      "No way on is in sight. Undo {swells.with_noun("swell", "swells")}, and ask again."
    :follow(route) => {
      Swell { side, size } = route[sent]
      left = route.size - sent - 1
      ending = if left == 0 { "That finishes the island." } else { "Then {left} more will do it." }
      "Try a {size.name} swell from the {side.name}. {ending}"
    }
  }
}

pub fn tool_title(tool: Tool) -> Text {
  match tool {
    :floor(floor) => "Floor {floor}"
    :add_rubble => "Add rubble"
    :remove_rubble => "Remove rubble"
    :add_coral => "Add coral"
    :remove_coral => "Remove coral"
  }
}

// The map gives only the depth, and whoever draws it needs the floor too.
pub fn describe_ground(place: Place, square: Square) -> Text {
  var text = "{square_name(place)} has floor {square.floor}"
  if square.rubble > 0 { text.add(" and {units(square.rubble)} of rubble") }
  if square.has_coral { text.add(" and coral") }
  text + "."
}

pub fn describe_refused_squares(refusals: [Refusal]) -> Text {
  var sentences = List<Text>()
  for flaw in Flaw.all {
    names = refusals.filter(it => it.flaw == flaw).map(it => square_name(it.place))
    if names.is_empty() { continue }
    verb = if names.size == 1 { "is" } else { "are" }
    reason = if flaw == :dry { "dry" } else { "with rubble on coral" }
    sentences.push("{names.join(", ")} {verb} unchanged, since no square can start {reason}.")
  }

  sentences.join(" ")
}

pub table field_title(field: Field) -> Str {
  :name => "Name"
  :goal => "Goal"
  :par  => "Par"
}

// A reef's name needs an element of its own, so a sentence that may quote one comes in parts.
pub data Sentence { opening: Text, name: Text? = none, ending: Text }

pub fn describe_refused_field(field: Field, draft: Draft) -> Sentence {
  back = "The {field.name} is back to"
  since = "since it has to be 1 to"
  match field {
    :name => Sentence {
      opening: "{back} “",
      name: draft.name,
      ending: "”, {since} {longest_name} characters.",
    }
    :goal => Sentence {
      opening: "{back} {draft.design.goal}",
      ending: ", {since} {square_count} squares.",
    }
    :par => Sentence {
      opening: "{back} {draft.par.map(par => "{par}") else "empty"}",
      ending: ", {since} {highest_par} swells, or empty.",
    }
  }
}
