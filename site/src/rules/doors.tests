import vectors { vec2 }
import ./grid { cell_count }
import ./sandworks { sea_with_load }

const middle = vec2(40.0, 36.0)

// Whether a cell's center is within 36 m of a place, which is given in meters.
pub fn is_under(cell: Cell, east: Int, south: Int) -> Bool {
  (cell % 128 * 10 + 5 - east).pow(2) + (cell / 128 * 10 + 5 - south).pow(2) <= 36 * 36
}

// What runs out in a tick, over 44 level cells with this much water on them.
fn first_tick(load: Size, depth: Int) -> Int {
  var works = sea_with_load(load, _ => 120 - depth)
  dump(edit works, middle, 120)
}

test first_tick {
  9000, 620 => 75
  74, 620   => 74
  0, 620    => 0
  9000, 232 => 75
  9000, 231 => 44
  9000, 230 => 0
  9000, 150 => 0
  74, 111   => 44
  74, 110   => 0
  74, -50   => 0
}

// Each tick that lays 75 m³ raises the bottom by 1.7 cm, and the keel by only 1.
test "over a shoal the sand stops 30 cm below the keel, and the rest stays aboard" {
  var works = sea_with_load(9000, _ => -130)
  for _ in 0..300 { _ = dump(edit works, middle, 120) }
  expect works.aboard == 9000 - 44 * 49 and draft(works.aboard) == 171
  for cell in 0..cell_count {
    expect works.seabed.heights[cell] == if is_under(cell, 400, 360) { -81 } else { -130 }
  }
}

test "a boat that's aground on a bank can dump into a hole beside it" {
  hole = 38 * 128 + 40
  var works = sea_with_load(9000, cell => if cell == hole { -150 } else { 0 })
  expect dump(edit works, middle, 120) == 40 and works.seabed.heights[hole] == -110
}

// README.md's rule for a tick of open doors, on a plain list of heights.
fn slow_dump(take heights: List<Int>, load: Int, east: Int, south: Int, tide: Int) -> List<Int> {
  under = List.filled_by(cell_count, cell => cell).filter(cell => is_under(cell, east, south))
  keel = tide - 80 - load / 75
  for _ in 0..min(load, 75) {
    with_room = under.filter(cell => keel - (heights[cell] + 1) >= 30)
    if with_room.sorted_by(cell => heights[cell]).first() is some(cell) { heights[cell] += 1 }
  }

  heights
}

// Even meters are never exactly 36 m from a cell's center, where a float might go either way.
type Steps = Int where 15 <= it <= 40
type Bump = Int where -12 <= it <= 6
type Bumps = List<Bump> where 1 <= it.size <= 20
type AnyLoad = Int where 0 <= it <= 9000

// The bumps are measured from 30 cm below the keel, so that some have room and some don't.
test "a tick agrees with a slow model, on rough ground and in the corner of the sea" (
  east: Steps,
  south: Steps,
  bumps: Bumps,
  load: AnyLoad,
  tide: u8,
) {
  var works = sea_with_load(load, cell => Int(tide) - 110 - load / 75 + bumps[cell % bumps.size])
  expected = slow_dump(works.seabed.heights, load, 2 * east, 2 * south, tide)
  units = dump(edit works, vec2(F64(east), F64(south)) / 5.0, tide)
  expect works.seabed.heights == expected and works.aboard == load - units
}
