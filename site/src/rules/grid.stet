// The sea is a grid of square cells, numbered row by row from the northwest corner. A cell is ten
// meters across, so a cubic meter of sand raises it by exactly one centimeter.
import math { pi, tau }
import vectors { Vec2, vec2 }

pub const columns = 128
pub const rows = 72
pub const cell_count = columns * rows

pub type Cell = Int where 0 <= it < cell_count

// A place or a displacement, measured in cells. x runs east, and y runs south.
pub type Point = Vec2<F64>

pub table Direction | across: Int | down: Int {
  west              | -1          | 0
  east              | 1           | 0
  north             | 0           | -1
  south             | 0           | 1
  north_west        | -1          | -1
  south_east        | 1           | 1
  north_east        | 1           | -1
  south_west        | -1          | 1
}

pub fn Direction.is_diagonal(self) -> Bool { @across != 0 and @down != 0 }

pub fn cell_in(column: Int, row: Int) -> Cell? {
  if 0 <= column < columns and 0 <= row < rows { row * columns + column } else { none }
}

// The sea doesn't wrap around, so a cell on its edge has fewer than eight neighbors.
pub fn neighbor(cell: Cell, direction: Direction) -> Cell? {
  spec column = cell % columns + direction.across
  spec row = cell / columns + direction.down
  claim (result is not none) == (0 <= column < columns and 0 <= row < rows)
  claim if result is some(next) { next % columns == column and next / columns == row }

  cell_in(cell % columns + direction.across, cell / columns + direction.down)
}

// A point beyond the edge of the sea counts as being in the nearest cell.
pub fn cell_at(point: Point) -> Cell {
  claim if 0.0 <= point.x < 128.0 { F64(result % columns) == point.x.floor() }
  claim if 0.0 <= point.y < 72.0 { F64(result / columns) == point.y.floor() }

  column = point.x.floor().to_int_clamped(0, columns - 1)
  row = point.y.floor().to_int_clamped(0, rows - 1)
  row * columns + column
}

pub fn center_of(cell: Cell) -> Point { vec2(F64(cell % columns) + 0.5, F64(cell / columns) + 0.5) }

// The nearest point that's at least `margin` from the edge of the sea.
pub fn kept_inside(point: Point, margin: F64) -> Point {
  point.max(vec2(margin, margin)).min(vec2(F64(columns) - margin, F64(rows) - margin))
}

// The cells whose centers are within `radius` of a point.
pub fn cells_around(point: Point, radius: F64) -> List<Cell> {
  claim every cell in result { (center_of(cell) - point).length() <= radius }

  first = cell_at(point - vec2(radius, radius))
  last = cell_at(point + vec2(radius, radius))
  var cells = List<Cell>()
  for row in first / columns..=last / columns {
    for column in first % columns..=last % columns {
      cell = row * columns + column
      if (center_of(cell) - point).length() <= radius { cells.push(cell) }
    }
  }

  cells
}

// Angles are in radians, clockwise from east.
pub fn unit_toward(angle: F64) -> Point { vec2(angle.cos(), angle.sin()) }
pub fn angle_of(direction: Point) -> F64 { direction.y.atan2(direction.x) }

// The shorter way around from one angle to another.
pub fn turn_between(from: F64, to: F64) -> F64 { (to - from + pi).floor_mod(tau) - pi }
