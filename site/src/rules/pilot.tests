import ./grid { cells_around }
import ./stock_jobs { StockJob }

// Plays a whole job, at the end of which all the sand has to be somewhere.
pub fn piloted(job: Job) -> Voyage {
  var voyage = Voyage(job), pilot = Pilot(job)
  volume = voyage.works.seabed.heights.sum()
  while voyage.ending is none { voyage.advance(pilot.orders(voyage)) }

  expect voyage.works.seabed.heights.sum() + voyage.works.aboard == volume
  voyage
}

test "the first job can be done perfectly, with a minute to spare" {
  set_time_limit(120s)
  voyage = piloted(:stock(:tern_cay))
  expect voyage.stars() == 3 and voyage.seconds_left() >= 60
}

test "the pilot earns three stars at The Sickle and The Sisters" {
  set_time_limit(240s)
  expect piloted(:stock(each(StockJob.sickle, :sisters))).stars() == 3
}

test "the pilot passes Starfish and The Noose" {
  set_time_limit(240s)
  expect piloted(:stock(each(StockJob.starfish, :noose))).stars() >= 1
}

// The tick at which the pilot's game ends, the sand that it has dug and laid, and a sum that
// changes if any of that lies in another cell.
fn end_of(stock: StockJob) -> (Int, Int, Int, Int) {
  voyage = piloted(:stock(stock))
  var placed = 0
  for cell, height in voyage.works.seabed.heights { placed += cell * height }

  (voyage.tick, voyage.works.dug, voyage.works.laid, placed)
}

// The pilot never opens the doors, so these pin down how a job plays while they stay shut.
test "the pilot's five games end in the recorded tick, with the recorded sand" {
  set_time_limit(5m)
  expect StockJob.all.map(end_of) == [
    (4198, 79_640, 79_640, -6_071_184_546),
    (8199, 140_040, 140_040, -4_634_423_633),
    (7685, 126_168, 126_168, -5_649_374_263),
    (11_653, 180_383, 180_383, -5_000_928_300),
    (13_581, 217_944, 217_944, -4_982_140_765),
  ]
}

// The boat's path is chaotic, so any change to the handling deals a new game. The expert wins most
// of those, and has a few tries, as a player would.
test "Starfish and The Noose can earn three stars" {
  set_time_limit(10m)
  job = Job.stock(each(StockJob.starfish, :noose))
  expect List.filled_by(8, delay => delay).any(delay => played_by_expert(job, delay).stars() == 3)
}

fn played_by_expert(job: Job, delay: Size) -> Voyage {
  var voyage = Voyage(job), expert = Expert(job)
  for _ in 0..delay * 10 { voyage.advance(Orders { rudder: 1.0 }) }
  while voyage.ending is none { voyage.advance(expert.orders(voyage)) }

  voyage
}

// A player for the last two jobs. It leaves the sand that the island will stand on, and picks
// targets whose recoil takes it where it's going. Its numbers were found by a search. `footing` is
// the height that each cell needs if the island isn't to slump into it.
type Expert {
  footing: List<Int>,
  waypoint: Point? = none,
  target: Point? = none,
  is_homeward: Bool = false,
}

fn Expert.new(job: Job) -> Expert {
  plan = job.plan()
  Expert {
    footing: List.filled_by(cell_count, cell => {
      fall = 56.0 * plan.outline.distance(cell)
      Int(plan.tide.high_water) + 20 - fall.to_int_clamped()
    }),
  }
}

// These are orders that the keys and the mouse can give, since a key is either down or up.
fn Expert.orders(edit self, voyage: Voyage) -> Orders {
  if voyage.tick % ticks_between_plans == 0 { @plan(voyage) }
  wanted = helm_toward(voyage.dredger.boat, @wanted_push(voyage))
  helm = Orders { throttle: wanted.throttle.sign(), rudder: wanted.rudder.round() }
  is_pumping = voyage.sounding().is_aground() or (not @is_homeward and @may_dig(voyage))
  target = @target else return Orders { ..helm, is_pumping }
  is_spraying = (voyage.dredger.landing() - target).length() < 1.6
  Orders { ..helm, aim: :at(target), is_spraying, is_pumping }
}

fn Expert.wanted_push(self, voyage: Voyage) -> Point {
  course = (@waypoint else voyage.position()) - voyage.position()
  course.normalize_or_zero() * 14.5 - voyage.dredger.boat.velocity
}

// The pump bites the highest sand in reach. Cutting a little into the footing is worth the time.
fn Expert.may_dig(self, voyage: Voyage) -> Bool {
  seabed = voyage.works.seabed
  sandy = cells_around(voyage.position(), 3.6).filter(cell => seabed.sand_at(cell) > 0)
  highest = sandy.max_by(cell => seabed.heights[cell]) else return false
  seabed.heights[highest] > @footing[highest] - 150
}

fn Expert.plan(edit self, voyage: Voyage) {
  if voyage.seconds_left() < 30 or voyage.survey.fill_percent() >= 92 { @is_homeward = true }
  if not @is_homeward { return @plan_building(voyage) }
  var pilot = Pilot { may_dig: [] }
  pilot.plan_run_home(voyage)
  @waypoint = pilot.waypoint
  @target = pilot.target
}

fn Expert.plan_building(edit self, voyage: Voyage) {
  (here, nozzle, landing) = (voyage.position(), voyage.dredger.nozzle(), voyage.dredger.landing())
  (heights, push) = (voyage.works.seabed.heights, @wanted_push(voyage))
  places = voyage.site.plot.filter(cell => heights[cell] <= voyage.tide.high_water).map(center_of)
  in_range = places.filter(place => shortest_throw < (place - nozzle).length() < longest_throw)
  @target = in_range.min_by(place => {
    hindrance = (place - nozzle).normalize_or_zero().dot(push)
    (place - landing).length() + 2.6 * hindrance + 0.07 * F64(heights[cell_at(place)])
  })

  nearest = places.min_by(place => (place - here).length()) else here
  @waypoint = if voyage.works.aboard > 3300 {
    first_waypoint(voyage, cell => (center_of(cell) - nearest).length() < 17.5)
  } else {
    @way_to_sand(voyage, nearest, 18.0) else @way_to_sand(voyage, nearest, 50.0)
  }
}

fn Expert.way_to_sand(self, voyage: Voyage, work: Point, range: F64) -> Point? {
  seabed = voyage.works.seabed
  first_waypoint(voyage, cell => {
    min(seabed.sand_at(cell), seabed.heights[cell] - @footing[cell]) > 95
      and (center_of(cell) - voyage.position()).length() > 3.0
      and (center_of(cell) - work).length() < range
  })
}
