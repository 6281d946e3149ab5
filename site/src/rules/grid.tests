test neighbor {
  0, :east               => 1
  0, :south_east         => 129
  0, :north              => none
  127, :east             => none
  128, :west             => none
  cell_count - 1, :south => none
}

test "a cell's center is in that cell" (cell: Cell) { expect cell_at(center_of(cell)) == cell }

test "a point off the edge is in the nearest cell" {
  expect cell_at(vec2(-9.0, 1.5)) == 128
  expect cell_at(vec2(500.0, 500.0)) == cell_count - 1
}

test "the cells around a point make a disc, which the edge cuts off" {
  expect cells_around(vec2(1.5, 1.5), 1.0) == [1, 128, 129, 130, 257]
  expect cells_around(vec2(0.5, 0.5), 1.0) == [0, 1, 128]
}

type Eighths = Int where -40 <= it <= 1060

// The spray relies on there being a cell for its sand to land on.
test "no cell within the radius is left out, and at sea there's always one" (
  east: Eighths,
  south: Eighths,
) {
  (point, radius) = (vec2(F64(east), F64(south)) / 8.0, each(1.9, 3.6))
  within = List.filled_by(cell_count, cell => cell).filter(cell => {
    (across, down) = (F64(cell % 128) + 0.5 - point.x, F64(cell / 128) + 0.5 - point.y)
    across * across + down * down <= radius * radius
  })

  expect cells_around(point, radius) == within
  expect not cells_around(kept_inside(point, 0.5), radius).is_empty()
}

test "a turn goes the shorter way around" {
  expect turn_between(0.1, tau - 0.1).is_near(-0.2, 1e-9)
  expect turn_between(-3.0, 3.0 * tau - 2.0).is_near(1.0, 1e-9)
}
