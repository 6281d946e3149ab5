// Traces the lines along which a grid of heights crosses a level.
import vectors { vec2 }
import /site/src/rules/grid { Point, cell_count, cell_in, columns, rows }

// A place on a contour: a cell that's above the level, and the step to one beside it that isn't.
data Crossing { column: Int, row: Int, across: Int, down: Int }

// A closed loop around each patch of cells that are higher than `level`, and around each hole in
// one. A patch that reaches the edge of the sea is closed just beyond it.
pub fn contours(heights: [Int], level: Int) -> List<List<Point>> {
  var loops = List<List<Point>>(), is_traced = List.filled(cell_count, false)
  for row in 0..rows {
    var was_above = false
    for column in 0..columns {
      cell = row * columns + column
      is_above = heights[cell] > level

      // Every loop passes along the west side of some cell, so those are the places to start.
      if is_above and not was_above and not is_traced[cell] {
        start = Crossing { column, row, across: -1, down: 0 }
        loops.push(follow(heights, level, start, edit is_traced))
      }

      was_above = is_above
    }
  }

  loops
}

fn follow(heights: [Int], level: Int, start: Crossing, edit is_traced: [Bool]) -> List<Point> {
  var points = List<Point>(), crossing = start
  loop {
    if crossing.across == -1 { is_traced[crossing.row * columns + crossing.column] = true }
    points.push(crossing.point(heights, level))
    crossing = crossing.next(heights, level)
    if crossing == start { return points }
  }
}

// The walk keeps the high ground on its right. It goes around the corner of its own cell, straight
// on, or into the corner that the cell diagonally ahead makes.
fn Crossing.next(self, heights: [Int], level: Int) -> Crossing {
  (column, row) = (@column - @down, @row + @across)
  if not is_above(heights, level, column, row) {
    Crossing { ..self, across: -@down, down: @across }
  } else if not is_above(heights, level, column + @across, row + @down) {
    Crossing { ..self, column, row }
  } else {
    Crossing { column: column + @across, row: row + @down, across: @down, down: -@across }
  }
}

fn is_above(heights: [Int], level: Int, column: Int, row: Int) -> Bool {
  cell_in(column, row) is some(cell) and heights[cell] > level
}

fn Crossing.point(self, heights: [Int], level: Int) -> Point {
  high = heights[@row * columns + @column]
  part = match cell_in(@column + @across, @row + @down) {
    some(low) => (F64(high - level) - 0.5) / F64(high - heights[low])
    none => 3.0
  }

  vec2(F64(@column) + 0.5 + F64(@across) * part, F64(@row) + 0.5 + F64(@down) * part)
}
