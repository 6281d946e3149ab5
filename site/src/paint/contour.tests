import /site/src/rules/grid { center_of }

test "a contour crosses a slope where its height is" {
  var heights = List.filled(cell_count, 0)
  heights[10 * columns + 20] = 2
  expect contours(heights, 0)
    == [[vec2(19.75, 10.5), vec2(20.5, 9.75), vec2(21.25, 10.5), vec2(20.5, 11.25)]]
  expect contours(heights, 2).is_empty()
}

// Counts how often the loops cross a line that runs east from just below the point.
fn encloses(loops: [List<Point>], point: Point) -> Bool {
  y = point.y + 0.001
  var is_inside = false
  for points in loops {
    for i, a in points {
      b = points[(i + 1) % points.size]
      if (a.y > y) != (b.y > y) and point.x < a.x + (b.x - a.x) * (y - a.y) / (b.y - a.y) {
        is_inside = not is_inside
      }
    }
  }

  is_inside
}

test "the loops enclose just the cells that are above the level" (corner: [Bool; 25]) {
  var heights = List.filled(cell_count, 0)
  for i, is_high in corner {
    heights[i / 5 * columns + i % 5] = if is_high { 9 } else { 0 }
  }

  loops = contours(heights, 4)
  for i, is_high in corner {
    expect encloses(loops, center_of(i / 5 * columns + i % 5)) == is_high
  }
}
