// The player's best result on each drawn reef. These are saved apart from the numbered reefs'.
import json { Json }
import ./design { Design }

// `fewest_swells` is keyed by the design's id.
pub type DrawnBests { fewest_swells: Map<Text, Size> = Map() }
  claim every _, best in @fewest_swells { best >= 1 }

pub DrawnBests is Json

pub fn DrawnBests.new() -> DrawnBests { DrawnBests {} }

pub fn DrawnBests.best_on(self, design: Design) -> Size? { @fewest_swells.get(design.id()) }

pub fn DrawnBests.record(edit self, design: Design, swells: Size) {
  require swells >= 1
  claim @best_on(design) == min(swells, old @best_on(design) else swells)
  claim every other: Design {
    if other != design { @best_on(other) == old @best_on(other) }
  }

  @fewest_swells[design.id()] = min(swells, @best_on(design) else swells)
}
