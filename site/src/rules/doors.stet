// The doors in the bottom, which drop the load under the boat.
import ./grid { Cell, Point, cells_around }
import ./keel { draft }
import ./sandworks { Sandworks }

// In cubic meters a tick.
pub const dump_rate = 75

// From the middle of the boat, in cells.
pub const dump_reach = 3.6

// The doors leave this many centimeters of water under the keel.
const least_clearance = 30

// What a tick of open doors does. The figures are written out again here, so that a slip in a
// constant breaks a proof.
pub spec fn is_dump(
  before: Sandworks,
  after: Sandworks,
  position: Point,
  water_level: Int,
) -> Bool {
  below = cells_around(position, 3.6)
  keel_height = water_level - (80 + before.aboard / 75)
  (was, now) = (before.seabed.heights, after.seabed.heights)
  (units, full_rate) = (before.aboard - after.aboard, min(75, before.aboard))

  // The sand runs at its full rate, unless there's no room left for it.
  is_full = every cell in below { keel_height - now[cell] <= 30 }
  has_run = units == full_rate or (is_full and 0 <= units < full_rate)

  // It only raises cells within 36 m, and leaves each of those 30 cm or more below the keel.
  is_clear = every cell: Cell {
    now[cell] == was[cell]
      or (now[cell] > was[cell] and below.has(cell) and keel_height - now[cell] >= 30)
  }

  // No cell got its last cubic meter while another was deeper.
  has_settled = every cell in below {
    now[cell] == was[cell] or every other in below { now[cell] - 1 <= now[other] }
  }

  has_run and is_clear and has_settled
}

// Lets a tick's sand run out, and returns how much that was. The boat rises as it goes, so the
// keel is at its deepest before the first cubic meter, and that's the depth that counts.
pub fn dump(edit works: Sandworks, position: Point, water_level: Int) -> Int {
  claim is_dump(old works, works, position, water_level)
  claim result == old works.aboard - works.aboard
  claim works.laid == old works.laid + result and works.dug == old works.dug
  claim works.first_volume == old works.first_volume and works.seabed.rock == old works.seabed.rock

  cells = cells_around(position, dump_reach)
  highest = water_level - draft(works.aboard) - least_clearance
  var total = 0
  for _ in 0..min(dump_rate, works.aboard) {
    deepest = cells.min_by(cell => works.seabed.heights[cell]) else break
    if works.seabed.heights[deepest] >= highest { break }
    total += works.lay(deepest, 1)
  }

  total
}
