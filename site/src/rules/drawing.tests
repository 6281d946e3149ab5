import vectors { vec2 }

// One stroke through places that are given in meters east and south.
pub fn stroked(take drawing: Drawing, tool: Tool, places: [(Int, Int)]) -> Drawing {
  points = places.map(((east, south)) => vec2(F64(east), F64(south)) / 10.0)
  for i, point in points { drawing.sweep(points[max(i - 1, 0)], point, tool) }

  drawing
}

pub fn long_bar() -> Drawing { stroked(Drawing(), :draw, [(600, 360), (1000, 360)]) }

pub fn atoll() -> Drawing {
  stroked(Drawing(), :draw, [(700, 260), (900, 260), (900, 460), (700, 460), (700, 260)])
}

pub fn drawing_of(cells: [Cell]) -> Drawing {
  var drawing = Drawing()
  for cell in cells { drawing.mark(cell, :draw) }

  drawing
}

// This many cells, in rows of `width` from a corner that's given in cells.
pub fn block(area: Size, west: Int = 70, north: Int = 30, width: Int = 20) -> Drawing {
  drawing_of(List.filled_by(area, i => Cell((north + i / width) * 128 + west + i % width)))
}

test "a click draws a disc, and a drag draws all that it passes" {
  expect stroked(Drawing(), :draw, [(800, 360)]).area() == 32
  expect long_bar().area() == 272
  expect stroked(long_bar(), :erase, [(800, 360)]).area() == 240
}

test "a stroke that begins outside the field draws only inside it" {
  cells = stroked(Drawing(), :draw, [(300, 100), (700, 100)]).cells()
  expect cells.size == 83 and cells.all(cell => cell % 128 >= 45 and cell / 128 >= 10)
}

test "a ring leaves its lagoon out" {
  expect atoll().area() == 476 and not atoll().has(36 * 128 + 80)
}

test "the field runs from 450 to 1,180 m east, and from 100 to 620 m south" {
  cells = drawing_of(List.filled_by(cell_count, cell => Cell(cell))).cells()
  expect (cells.size, cells.first(), cells.last()) == (73 * 52, 10 * 128 + 45, 61 * 128 + 117)
}

test "a center that's exactly 30 m away is in, and one that's a meter farther is out" {
  expect stroked(Drawing(), :draw, [(605, 365), (995, 365)]).has(33 * 128 + 77)
  expect not stroked(Drawing(), :draw, [(605, 366), (995, 366)]).has(33 * 128 + 77)
}

type East = Int where -100 <= it <= 1400
type South = Int where -100 <= it <= 800

// The square of the distance in meters from a cell's center to the nearest of 2,001 places along a
// line. Those are under a meter apart, so it's less than a quarter too much.
fn squared_gap(cell: Cell, from: (Int, Int), to: (Int, Int)) -> F64 {
  var least = 1e9
  for step in 0..=2000 {
    east = F64(from.0 - cell % 128 * 10 - 5) + F64((to.0 - from.0) * step) / 2000.0
    south = F64(from.1 - cell / 128 * 10 - 5) + F64((to.1 - from.1) * step) / 2000.0
    least = min(least, east * east + south * south)
  }

  least
}

test "a sweep marks the field's cells within 30 m of its path, and leaves the rest" (
  from: (East, South),
  to: (East, South),
  tool: Tool,
) {
  set_time_limit(120s)
  start = (Int(from.0), Int(from.1))
  end = (Int(to.0), Int(to.1))
  before = block(73 * 26, west: 45, north: 20, width: 73)
  after = stroked(before, tool, [start, end])
  for cell in 0..cell_count by 7 {
    if not (45 <= cell % 128 < 118 and 10 <= cell / 128 < 62) {
      expect not after.has(cell)
      continue
    }

    gap = squared_gap(cell, start, end)
    if gap <= 900.0 { expect after.has(cell) == (tool == :draw) }
    if gap > 900.25 { expect after.has(cell) == before.has(cell) }
  }
}
