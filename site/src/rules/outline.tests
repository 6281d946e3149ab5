const middle = 30 * columns + 60

test "a drawn cell covers only itself, and forgives just the cells that touch it" {
  outline = Outline.cells([middle])
  for across in -3..=3 {
    for down in -3..=3 {
      cell = middle + down * columns + across
      expect outline.covers(cell) == (cell == middle)
      expect outline.is_far_from(cell) == (max(across.abs(), down.abs()) > 1)
    }
  }
}

test "the distance from drawn cells is from the nearest one's edge" {
  outline = Outline.cells([middle, middle + 20])
  expect [0, 1, 16, 3 * columns + 4].map(step => outline.distance(middle + step))
    == [-0.5, 0.5, 3.5, 4.5]
}
