// Finds a way through the water, which is how the game knows that a boat is walled in.
import ./grid { Cell, Direction, Point, cell_at, cell_count, center_of, neighbor }
import ./harbor { Harbor }
import ./keel { draft, empty_draft }
import ./sandworks { Sandworks }

// Two cells that only touch at a corner leave no room for a hull between them.
const sides: [Direction; 4] = [:west, :east, :north, :south]

// The shortest chain of open cells from `start` to a goal. The start itself needn't be open.
pub fn find_route(
  start: Cell,
  is_open: fn(Cell) -> Bool,
  is_goal: fn(Cell) -> Bool,
) -> List<Cell>? {
  var came_from: List<Cell?> = List.filled(cell_count, none)
  var reached: List<Cell> = [start], done = 0
  came_from[start] = start
  while done < reached.size {
    cell = reached[done]
    if is_goal(cell) { return retrace(came_from, cell) }
    for side in sides {
      next = neighbor(cell, side) else continue
      if came_from[next] is not none or not is_open(next) { continue }
      came_from[next] = cell
      reached.push(next)
    }

    done += 1
  }

  none
}

fn retrace(came_from: [Cell?], goal: Cell) -> List<Cell> {
  var route: List<Cell> = [goal], cell = goal
  while came_from[cell] is some(previous) and previous != cell {
    route.push(previous)
    cell = previous
  }

  route.reversed()
}

// Pulls a route taut, and returns its ends and the corners that are left.
pub fn straighten(route: [Cell], is_open: fn(Cell) -> Bool) -> List<Point> {
  var corners = [center_of(route[0])].list(), at = 0
  while at < route.size - 1 {
    here = center_of(route[at])
    var next = route.size - 1
    while next > at + 1 and not is_clear(here, center_of(route[next]), is_open) { next -= 1 }

    corners.push(center_of(route[next]))
    at = next
  }

  corners
}

fn is_clear(from: Point, to: Point, is_open: fn(Cell) -> Bool) -> Bool {
  steps = ((to - from).length() * 2.0).ceil().to_int_clamped(1, cell_count)
  for step in 2..steps {
    if not is_open(cell_at(from.mix(to, F64(step) / F64(steps)))) { return false }
  }

  true
}

// Whether there's a channel home at this load, only with less aboard, or not at all.
pub type Passage = open(course: List<Point>) | if_lighter(course: List<Point>) | walled_in

pub fn passage_home(from: Point, harbor: Harbor, works: Sandworks, water_level: Int) -> Passage {
  if course_home(from, harbor, works, water_level - draft(works.aboard)) is some(course) {
    return :open(course)
  }

  :if_lighter(course_home(from, harbor, works, water_level - empty_draft) else return :walled_in)
}

fn course_home(from: Point, harbor: Harbor, works: Sandworks, keel_height: Int) -> List<Point>? {
  heights = works.seabed.heights
  route = try find_route(
    cell_at(from),
    cell => heights[cell] <= keel_height,
    cell => harbor.shelters(center_of(cell)),
  )

  straighten(route, cell => heights[cell] <= keel_height)
}
