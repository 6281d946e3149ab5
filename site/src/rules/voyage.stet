// One attempt at a job, from high water until the boat is home or the tide is out.
import ./dredger { Dredger, Orders }
import ./grid { Point }
import ./harbor { Harbor }
import ./jobs { Job }
import ./keel { Sounding, draft, sound }
import ./route { Passage, passage_home }
import ./sandworks { Sandworks }
import ./survey { Site, Stars, Survey }
import ./terrain { first_seabed }
import ./tide { Tide }

pub const last_call_seconds = 35

const ticks_between_slumps = 3
const ticks_between_fixes = 12

pub type Ending = home | stranded | abandoned

// `track` is where the boat has been, and `knock` is how hard it struck a bank in the latest tick.
pub type Voyage {
  pub readonly job: Job,
  pub readonly tide: Tide,
  pub readonly harbor: Harbor,
  pub readonly site: Site,
  pub readonly works: Sandworks,
  pub readonly dredger: Dredger,
  pub readonly survey: Survey,
  pub readonly passage: Passage,
  pub readonly tick: Size = 0,
  pub readonly knock: F64 = 0.0,
  pub readonly track: List<Point> = [],
  pub readonly ending: Ending? = none,
}
  // While there's time to build, the harbor never ends a job without a star.
  claim every pub method {
    if old @ending is none and @ending == :home and @seconds_left() > 35 { @stars() > 0 }
  }

pub fn Voyage.new(job: Job) -> Voyage {
  plan = job.plan()
  seabed = first_seabed(plan)
  site = Site(plan.outline, seabed, plan.tide.high_water)
  harbor = Harbor(plan.harbor_row)
  dredger = Dredger(harbor.departure())
  survey = site.survey(seabed)
  works = Sandworks(seabed)
  passage = passage_home(harbor.departure().position, harbor, works, plan.tide.high_water)
  Voyage { job, tide: plan.tide, harbor, site, works, dredger, survey, passage }
}

pub fn Voyage.position(self) -> Point { @dredger.boat.pose.position }
pub fn Voyage.is_in_harbor(self) -> Bool { @harbor.shelters(@position()) }
pub fn Voyage.water_level(self) -> Int { @tide.level(@tick) }
pub fn Voyage.seconds_left(self) -> Int { @tide.seconds_left(@tick) }
pub fn Voyage.draft(self) -> Int { draft(@works.aboard) }
pub fn Voyage.sounding(self) -> Sounding { sound(@dredger.boat.pose, @works, @water_level()) }

// The run for the harbor is on once the island is fine, or the tide is nearly out.
pub fn Voyage.is_time_to_run(self) -> Bool {
  @survey.stars() >= 2 or @seconds_left() <= last_call_seconds
}

pub fn Voyage.stars(self) -> Stars {
  claim (result > 0) == (@ending == :home and 100 * @survey.filled >= 60 * @survey.area)
  claim result == 0 or result == @survey.stars()

  if @ending == :home { @survey.stars() } else { 0 }
}

// Moves everything on by one tick.
pub fn Voyage.advance(edit self, orders: Orders) {
  claim if old @ending is not none { identical(self, old self) }

  // The harbor ends the job just when the gauge shows 60% or more, or the clock 0:35 or less.
  claim if old @ending is none {
    (@ending == :home)
      == (@is_in_harbor() and (@survey.fill_percent() >= 60 or @seconds_left() <= 35))
  }

  // The tide only catches a boat that's outside the harbor at low water.
  claim if old @ending is none {
    (@ending == :stranded) == (not @is_in_harbor() and @seconds_left() == 0)
  }

  if @ending is not none { return }
  @knock = @dredger.work(orders, edit @works, @water_level())
  @tick += 1
  if @tick % ticks_between_slumps == 0 { @works.slump() }
  if @tick % ticks_between_fixes == 0 { @take_fix() }

  if @is_in_harbor() {
    // The island may have slumped since the last fix, and lost its star.
    @survey = @site.survey(@works.seabed)
    if @survey.stars() > 0 or @seconds_left() <= last_call_seconds { @end(:home) }
  } else if @tick >= @tide.ticks() {
    @end(:stranded)
  }
}

// Swings the nozzle while the clock is stopped.
pub fn Voyage.take_aim(edit self, orders: Orders) { @dredger.aim(orders.aim) }

pub fn Voyage.abandon(edit self) {
  if @ending is none { @end(:abandoned) }
}

fn Voyage.end(edit self, ending: Ending) {
  @take_fix()
  @ending = ending
}

// Brings up to date whatever would be wasteful to work out at every tick.
fn Voyage.take_fix(edit self) {
  @survey = @site.survey(@works.seabed)
  @passage = passage_home(@position(), @harbor, @works, @water_level())
  @track.push(@position())
}
