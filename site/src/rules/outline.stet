// The place that a job's island is to fill.
import ./grid { Cell, center_of, columns }
import ./shape { Shape, distance_to_all }

// Land this close outside a shape isn't held against the player.
const verge = 1.0

// The five jobs' outlines are made of shapes, and a drawn one is just its cells.
pub type Outline = shapes(List<Shape>) | cells(List<Cell>)

pub fn Outline.covers(self, cell: Cell) -> Bool {
  claim if self is :shapes(shapes) { result == (distance_to_all(shapes, center_of(cell)) <= 0.0) }
  claim if self is :cells(cells) { result == cells.has(cell) }

  match self {
    :shapes(shapes) => distance_to_all(shapes, center_of(cell)) <= 0.0
    :cells(cells) => cells.has(cell)
  }
}

// Whether land here would be spill. A drawn cell forgives the eight that touch it.
pub fn Outline.is_far_from(self, cell: Cell) -> Bool {
  claim if self is :shapes(shapes) { result == (distance_to_all(shapes, center_of(cell)) > 1.0) }
  claim if self is :cells(cells) {
    result == every other in cells {
      (cell % 128 - other % 128).abs() > 1 or (cell / 128 - other / 128).abs() > 1
    }
  }

  match self {
    :shapes(shapes) => distance_to_all(shapes, center_of(cell)) > verge
    :cells(cells) => not cells.any(other => are_touching(cell, other))
  }
}

fn are_touching(cell: Cell, other: Cell) -> Bool {
  (cell / columns - other / columns).abs() <= 1 and (cell % columns - other % columns).abs() <= 1
}

// How far a cell's center is outside the outline. It's negative inside.
pub fn Outline.distance(self, cell: Cell) -> F64 {
  match self {
    :shapes(shapes) => distance_to_all(shapes, center_of(cell))
    :cells(cells) => {
      nearest = cells.min_by(other => squared_distance(cell, other)) else return F64.infinity()
      F64(squared_distance(cell, nearest)).sqrt() - 0.5
    }
  }
}

fn squared_distance(cell: Cell, other: Cell) -> Int {
  (across, down) = (cell % columns - other % columns, cell / columns - other / columns)
  across * across + down * down
}
