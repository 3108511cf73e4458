// The twelve swells that a player can send.
import ./grid { Side }

// Heights are in meters, as depths are. A breaker lifts up to `lift` units of rubble, and throws
// them `reach` squares onward.
pub table Strength | height: Int | lift: Int | reach: Int {
  small            | 2           | 1         | 1
  medium           | 3           | 2         | 2
  large            | 4           | 3         | 3
}

pub data Swell { side: Side, size: Strength }

pub const every_swell: List<Swell> =
  Side.all.flat_map(side => Strength.all.map(size => Swell { side, size }))
