// The doors in the bottom, which drop the load under the boat.
import ./grid { Cell, Point, cells_around }
import ./keel { draft }
import ./sandworks { Sandworks }

// In cubic meters a tick.
pub const dump_rate = 75

// From the middle of the boat, in cells.
pub const dump_reach = 3.6

// The doors leave this many centimeters of water under the keel.
const least_clearance = 30

// Lets a tick's sand run out, and returns how much that was. The boat rises as it goes, so the
// keel is at its deepest before the first cubic meter, and that's the depth that counts.
pub fn dump(edit works: Sandworks, position: Point, water_level: Int) -> Int {
  spec below = cells_around(position, 3.6)
  spec keel_height = water_level - (80 + old works.aboard / 75)
  claim works.laid == old works.laid + result and works.dug == old works.dug
  claim works.first_volume == old works.first_volume and works.seabed.rock == old works.seabed.rock

  // The sand runs at its full rate, unless there's no room left for it.
  claim 0 <= result <= min(75, old works.aboard)
  claim result == min(75, old works.aboard)
    or every cell in below { keel_height - works.seabed.heights[cell] <= 30 }

  // It only raises cells within 36 m, and leaves each of those 30 cm or more below the keel.
  claim every cell: Cell {
    rise = works.seabed.heights[cell] - old works.seabed.heights[cell]
    rise == 0 or (rise > 0 and below.has(cell) and keel_height - works.seabed.heights[cell] >= 30)
  }

  // No cell got its last cubic meter while another was deeper.
  claim every cell in below {
    works.seabed.heights[cell] == old works.seabed.heights[cell] or every other in below {
      works.seabed.heights[cell] - 1 <= works.seabed.heights[other]
    }
  }

  cells = cells_around(position, dump_reach)
  highest = water_level - draft(works.aboard) - least_clearance
  var total = 0
  for _ in 0..min(dump_rate, works.aboard) {
    deepest = cells.min_by(cell => works.seabed.heights[cell]) else break
    if works.seabed.heights[deepest] >= highest { break }
    total += works.lay(deepest, 1)
  }

  total
}
