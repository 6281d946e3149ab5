// A pilot who works a job by a few rules of thumb. It plays behind the title, and the tests use it
// to show that each job can be done. It gives the same orders that a player can, and no others.
import ./dredger { Orders, helm_toward, longest_throw, shortest_throw }
import ./grid { Cell, Point, cell_at, cell_count, center_of }
import ./job { Job }
import ./route { find_route, straighten }
import ./voyage { Voyage }

const ticks_between_plans = 8

// Digging any nearer to the outline than this would make the island slump into the hole.
const berm = 6.5

// Fresh sand settles, so the pilot heaps it this many centimeters above high water.
const allowance = 12

pub type Pilot {
  may_dig: List<Bool>,
  waypoint: Point? = none,
  target: Point? = none,
  is_unloading: Bool = false,
  is_homeward: Bool = false,
}

pub fn Pilot.new(job: Job) -> Pilot {
  outline = job.plan().outline
  Pilot { may_dig: List.filled_by(cell_count, cell => outline.distance(cell) > berm) }
}

pub fn Pilot.orders(edit self, voyage: Voyage) -> Orders {
  claim not result.is_dumping

  if voyage.tick % ticks_between_plans == 0 { @plan(voyage) }
  helm = steer(voyage, @waypoint else voyage.position())
  is_wanting_sand = not @is_homeward and @may_dig[cell_at(voyage.position())]
  is_pumping = is_wanting_sand or voyage.sounding().is_aground()
  target = @target else return Orders { ..helm, is_pumping }
  Orders {
    ..helm,
    aim: :at(target),
    is_spraying: @is_unloading and (voyage.dredger.landing() - target).length() < 1.5,
    is_pumping,
  }
}

fn Pilot.plan(edit self, voyage: Voyage) {
  if voyage.seconds_left() < 40 or voyage.survey.fill_percent() >= 96 { @is_homeward = true }
  if @is_homeward { @plan_run_home(voyage) } else { @plan_building(voyage) }
}

// Whatever is left aboard goes over the stern, which both lightens the boat and hurries it.
fn Pilot.plan_run_home(edit self, voyage: Voyage) {
  @waypoint =
    first_waypoint(voyage, cell => (center_of(cell) - voyage.harbor.center).length() < 5.0)
  @target = @waypoint.map(ahead => {
    voyage.dredger.nozzle() + (voyage.position() - ahead).normalize_or_zero() * 12.0
  })

  @is_unloading = true
}

fn Pilot.plan_building(edit self, voyage: Voyage) {
  (aboard, here) = (voyage.works.aboard, voyage.position())
  places = low_places(voyage)
  nearest = places.min_by(place => (place - here).length()) else here
  @target = next_target(voyage, places)

  // The recoil will carry the boat off, so a burst has to begin well within range.
  is_close = (nearest - here).length() < 17.0
  if (is_close and aboard > 2500) or voyage.sounding().is_aground() { @is_unloading = true }
  if @target is none or aboard == 0 { @is_unloading = false }
  @waypoint = if aboard > 5000 {
    first_waypoint(voyage, cell => (center_of(cell) - nearest).length() < 15.0)
  } else {
    @way_to_sand(voyage, nearest, 19.0) else @way_to_sand(voyage, nearest, 50.0)
  }
}

fn Pilot.way_to_sand(self, voyage: Voyage, work: Point, range: F64) -> Point? {
  first_waypoint(voyage, cell => {
    @may_dig[cell]
      and voyage.works.seabed.sand_at(cell) > 150
      and (center_of(cell) - voyage.position()).length() > 3.0
      and (center_of(cell) - work).length() < range
  })
}

// The parts of the outline that still need sand.
fn low_places(voyage: Voyage) -> List<Point> {
  enough = Int(voyage.tide.high_water) + allowance
  voyage.site.plot
    .filter(cell => voyage.works.seabed.heights[cell] <= enough)
    .map(cell => center_of(cell))
}

// The nozzle creeps along, and favors the lowest places.
fn next_target(voyage: Voyage, places: [Point]) -> Point? {
  (nozzle, landing) = (voyage.dredger.nozzle(), voyage.dredger.landing())
  heights = voyage.works.seabed.heights
  in_range = places.filter(place => shortest_throw < (place - nozzle).length() < longest_throw)
  in_range.min_by(place => (place - landing).length() + 0.02 * F64(heights[cell_at(place)]))
}

// Prefers a route with water to spare, and at worst takes one that would have to be dug.
fn first_waypoint(voyage: Voyage, is_goal: fn(Cell) -> Bool) -> Point? {
  heights = voyage.works.seabed.heights
  for spare in [70, 0, -70, -150] {
    keel_height = voyage.water_level() - voyage.draft() - spare
    route = find_route(cell_at(voyage.position()), cell => heights[cell] <= keel_height, is_goal)
      else continue
    return straighten(route, cell => heights[cell] <= keel_height).get(1)
  }

  none
}

// Heads a little upstream of the waypoint, to allow for the skid.
fn steer(voyage: Voyage, waypoint: Point) -> Orders {
  boat = voyage.dredger.boat
  helm_toward(boat, (waypoint - boat.pose.position).normalize_or_zero() * 8.0 - boat.velocity)
}
