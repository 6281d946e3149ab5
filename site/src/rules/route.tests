import vectors { vec2 }
import ./grid { columns }
import ./seabed { Seabed }

// A wall down column 40, with a sill of this height in row 10.
fn passage_over(sill: Int, load: Size) -> Passage {
  var works = Sandworks(
    Seabed(
      _ => -300,
      cell => {
        if cell == 10 * columns + 40 { sill } else if cell % columns == 40 { 500 } else { -20_000 }
      },
    )
  )

  _ = works.dig(cell_count - 1, load)
  passage_home(vec2(60.5, 36.5), Harbor(36.0), works, 50)
}

test "the way home depends on the sill and the load" {
  expect passage_over(-150, 9000) is :open(_)
  expect passage_over(-149, 9000) is :if_lighter(_)
  expect passage_over(-30, 9000) is :if_lighter(_)
  expect passage_over(-30, 0) is :open(_)
  expect passage_over(-29, 0) == :walled_in
}

test "the course runs from the boat, through the gap, to the harbor" {
  :open(course) = passage_over(-300, 0) else panic("the gap is deep")
  expect course[0] == vec2(60.5, 36.5) and course.size <= 5
  expect course.any(corner => (corner - vec2(40.5, 10.5)).length() < 1.5)
  expect Harbor(36.0).shelters(course[course.size - 1])
}

fn is_open_in(maze: [Bool; 16], cell: Cell) -> Bool {
  cell % columns < 4 and cell / columns < 4 and maze[cell / columns * 4 + cell % columns]
}

// The steps from the first corner of a 4 by 4 maze to each of its cells, or 99 if there's no way.
fn steps_to_each(maze: [Bool; 16]) -> List<Int> {
  var steps = List.filled_by(16, i => if i == 0 { 0 } else { 99 })
  for _ in 0..16 {
    for a in 0..16 {
      for b in 0..16 {
        are_beside = (a % 4 - b % 4).abs() + (a / 4 - b / 4).abs() == 1
        if are_beside and maze[b] { steps[b] = min(steps[b], steps[a] + 1) }
      }
    }
  }

  steps
}

test "routes agree with a slow search" (maze: [Bool; 16]) {
  for i, steps in steps_to_each(maze) {
    goal = i / 4 * columns + i % 4
    found = find_route(0, cell => is_open_in(maze, cell), cell => cell == goal)
    expect (found.map(route => route.size - 1) else 99) == steps
  }
}
