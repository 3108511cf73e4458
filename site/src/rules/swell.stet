// The twelve swells that a player can send.
import json { Json }
import ./grid { Side }

// Heights are in meters, as depths are. A breaker lifts up to `lift` units of rubble, and throws
// them `reach` squares onward.
pub table Strength | height: Int | lift: Int | reach: Int {
  small            | 2           | 1         | 1
  medium           | 3           | 2         | 2
  large            | 4           | 3         | 3
}

// The other claims hold for any figures, so this one has those that README.md gives.
pub proof fn sizes_are_as_stated() {
  claim Strength.small.height == 2 and Strength.medium.height == 3 and Strength.large.height == 4
  claim every size: Strength { size.lift == size.height - 1 and size.reach == size.lift }
}

pub data Swell { side: Side, size: Strength }

pub Swell is Json

pub const every_swell: List<Swell> =
  Side.all.flat_map(side => Strength.all.map(size => Swell { side, size }))
