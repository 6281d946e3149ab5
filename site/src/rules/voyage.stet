// One attempt at a job, from high water until the boat is home or the tide is out.
import ./assignment { Assignment }
import ./boat { climbs_no_bank, floats_if_deep, is_free_to_leave_edge }
import ./design { tide_seconds }
import ./dredger { Dredger, Orders }
import ./grid { Cell, Point }
import ./harbor { Harbor }
import ./jobs { Job }
import ./keel { Sounding, draft, sound }
import ./route { Passage, passage_home }
import ./sandworks { Sandworks }
import ./seabed { is_pass }
import ./survey { Site, Stars, Survey }
import ./terrain { first_seabed }
import ./tide { Tide }

pub const last_call_seconds = 35

const ticks_between_slumps = 3
const ticks_between_fixes = 12

pub type Ending = home | stranded | abandoned

// `track` is where the boat has been, and `knock` is how hard it struck a bank in the latest tick.
pub type Voyage {
  pub readonly job: Assignment,
  pub readonly tide: Tide,
  pub readonly harbor: Harbor,
  pub readonly site: Site,
  pub readonly works: Sandworks,
  pub readonly dredger: Dredger,
  pub readonly survey: Survey,
  pub readonly passage: Passage,
  pub readonly tick: Size = 0,
  pub readonly knock: F64 = 0.0,
  pub readonly track: List<Point> = [],
  pub readonly ending: Ending? = none,
}
  // A job is played and judged by its own plan, from first to last.
  claim @tide == @job.plan().tide and @site.high_water == @tide.high_water
  claim identical(@harbor, Harbor(@job.plan().harbor_row))
  claim @site == Site(@job.plan().outline, first_seabed(@job.plan()), @tide.high_water)
  // However a job ends, its survey is of the seabed as it then lies.
  claim if @ending is not none { @survey.is_true_of(@site, @works.seabed) }
  claim if @ending == :home { @harbor.shelters(@dredger.boat.pose.position) }
  claim every pub method { @job == old @job }
  // The sea and the hopper together hold the sand that the job began with, on the same rock.
  claim every pub method {
    @works.seabed.heights.sum() + @works.aboard == old (@works.seabed.heights.sum() + @works.aboard)
      and @works.seabed.rock == old @works.seabed.rock
  }
  // Only a tick moves sand, the boat or the clock, so the claims on a tick cover the whole job.
  claim every pub method except [advance] {
    identical(@works, old @works)
      and identical(@dredger.boat, old @dredger.boat)
      and @tick == old @tick
  }
  // A result stands once it's been given.
  claim every pub method {
    if old @ending is not none {
      @ending == old @ending and @tick == old @tick and identical(@works, old @works)
    }
  }
  // While there's time to build, the harbor never ends a job without a star.
  claim every pub method {
    if old @ending is none and @ending == :home and @seconds_left() > 35 { @stars() > 0 }
  }

pub fn Voyage.new(job: Job) -> Voyage {
  claim result.job == :stock(job) and result.tick == 0 and result.ending is none
  claim result.works.seabed == first_seabed(job.plan()) and result.works.dug == 0

  Voyage.on(:stock(job))
}

pub fn Voyage.on(job: Assignment) -> Voyage {
  claim result.job == job and result.tick == 0 and result.ending is none
  claim result.works.seabed == first_seabed(job.plan()) and result.works.dug == 0

  // A drawn job's outline is just the cells that were drawn, and land that touches one isn't spill.
  claim if job is :drawn(drawn) {
    every cell: Cell { result.site.plot.has(cell) == drawn.design.drawing.has(cell) }
  }

  claim if job is :drawn(drawn) {
    every cell in result.site.sea {
      result.site.fairway.has(cell) == every other in drawn.design.drawing.cells() {
        (cell % 128 - other % 128).abs() > 1 or (cell / 128 - other / 128).abs() > 1
      }
    }
  }

  claim if job is :drawn(drawn) {
    result.tide.high_water == 120
      and result.tide.seconds == tide_seconds(drawn.design.drawing.area())
  }

  plan = job.plan()
  seabed = first_seabed(plan)
  site = Site(plan.outline, seabed, plan.tide.high_water)
  harbor = Harbor(plan.harbor_row)
  dredger = Dredger(harbor.departure())
  survey = site.survey(seabed)
  works = Sandworks(seabed)
  passage = passage_home(harbor.departure().position, harbor, works, plan.tide.high_water)
  Voyage { job, tide: plan.tide, harbor, site, works, dredger, survey, passage }
}

pub fn Voyage.position(self) -> Point { @dredger.boat.pose.position }
pub fn Voyage.is_in_harbor(self) -> Bool { @harbor.shelters(@position()) }
pub fn Voyage.water_level(self) -> Int { @tide.level(@tick) }
pub fn Voyage.seconds_left(self) -> Int { @tide.seconds_left(@tick) }
pub fn Voyage.draft(self) -> Int { draft(@works.aboard) }

// This is what the keel gauge and the mate go by.
pub fn Voyage.sounding(self) -> Sounding {
  claim result.is_aground() == any cell in @dredger.boat.pose.keel_cells() {
    @tide.level(@tick) - @works.seabed.heights[cell] < 80 + @works.aboard / 75
  }

  sound(@dredger.boat.pose, @works, @water_level())
}

// The run for the harbor is on once the island is fine, or the tide is nearly out.
pub fn Voyage.is_time_to_run(self) -> Bool {
  @survey.stars() >= 2 or @seconds_left() <= last_call_seconds
}

// The cells of the outline that are above high water, and the new land outside it.
spec fn Voyage.filled(self) -> Int {
  @site.plot.count(cell => @works.seabed.heights[cell] > @tide.high_water)
}

spec fn Voyage.spilled(self) -> Int {
  @site.fairway.count(cell => @works.seabed.heights[cell] > @tide.high_water)
}

pub fn Voyage.stars(self) -> Stars {
  // Stars go by the sand that's really there, and never by a survey that's out of date.
  spec area = @site.plot.size
  claim (result >= 1) == (@ending == :home and 100 * @filled() >= 60 * area)
  claim (result >= 2) == (@ending == :home and 100 * @filled() >= 90 * area)
  claim (result == 3) == (result >= 2 and 100 * @spilled() <= 5 * area)
  claim (result > 0) == (@ending == :home and 100 * @survey.filled >= 60 * @survey.area)
  claim result == 0 or result == @survey.stars()

  if @ending == :home { @survey.stars() } else { 0 }
}

// The cells that are above high water, and weren't when the job began.
pub fn Voyage.new_land(self) -> Int {
  claim result == @site.sea.count(cell => @works.seabed.heights[cell] > @tide.high_water)

  @site.sea.count(cell => @site.is_land(@works.seabed, cell))
}

// Moves everything on by one tick.
pub fn Voyage.advance(edit self, orders: Orders) {
  spec water_level = (old @tide).level(old @tick)
  spec midway = (old @dredger).midway(orders, old @works, water_level)
  spec doorless = (old @dredger).without_doors(orders, old @works)

  claim if old @ending is not none { identical(self, old self) }

  // Sand dug equals sand aboard plus sand laid down, and the books record what the machinery did.
  claim @works.dug == @works.aboard + @works.laid
  claim if old @ending is none {
    @works.dug == old @works.dug + midway.dredger.intake
      and @works.laid == old @works.laid + midway.dredger.flow + midway.dredger.dumped
      and identical(@dredger, Dredger { ..midway.dredger, boat: @dredger.boat })
  }

  // The boat grounds only where this tick's water is shallower than the draft for its present load.
  claim if old @ending is none {
    driven = midway.dredger.driven(orders, @works.aboard)
    midway.works.aboard == @works.aboard
      and floats_if_deep(driven, @dredger.boat, @knock, midway.works, water_level)
      and climbs_no_bank(old @dredger.boat.pose, @dredger.boat.pose, midway.works, water_level)
  }

  // Dumping never lifts the bottom to within 30 cm of the keel, and so makes no land.
  claim if old @ending is none {
    every cell: Cell {
      height = midway.works.seabed.heights[cell]
      height == doorless.works.seabed.heights[cell]
        or (water_level - @draft() - height >= 30 and height < @tide.high_water)
    }
  }

  // A boat at the edge of the sea has lost all its speed toward it.
  claim if old @ending is none { is_free_to_leave_edge(@dredger.boat) }

  // Every third tick, each heap has its turn to slump. Nothing else moves the seabed.
  claim if old @ending is none {
    if @tick % 3 == 0 {
      is_pass(midway.works.seabed, @works.seabed)
    } else {
      identical(@works.seabed, midway.works.seabed)
    }
  }

  // The harbor ends the job just when the gauge shows 60% or more, or the clock 0:35 or less.
  claim if old @ending is none {
    (@ending == :home)
      == (@is_in_harbor() and (@survey.fill_percent() >= 60 or @seconds_left() <= 35))
  }

  // The same, by the sand that's really there and the ticks that have really passed.
  claim if old @ending is none {
    has_island = 100 * @filled() >= 60 * @site.plot.size
    is_late = @tick >= (@tide.seconds - 35) * 60
    (@ending == :home) == (@is_in_harbor() and (has_island or is_late))
  }

  // The clock runs, and no job goes on past low water.
  claim if old @ending is none { @tick == old @tick + 1 and @ending != :abandoned }
  claim if @ending is none { @tick < @tide.seconds * 60 }

  // The island gauge is never more than a fifth of a second behind.
  claim if @tick % 12 == 0 { @survey.is_true_of(@site, @works.seabed) }

  // The tide only catches a boat that's outside the harbor at low water.
  claim if old @ending is none {
    (@ending == :stranded) == (not @is_in_harbor() and @seconds_left() == 0)
  }

  if @ending is not none { return }
  @knock = @dredger.work(orders, edit @works, @water_level())
  @tick += 1
  if @tick % ticks_between_slumps == 0 { @works.slump() }
  if @tick % ticks_between_fixes == 0 { @take_fix() }

  if @is_in_harbor() {
    // The island may have slumped since the last fix, and lost its star.
    @survey = @site.survey(@works.seabed)

    // The survey is now of the real sand, so the claim on that follows from the one on the gauge.
    prove @survey.filled == @filled() and @survey.area == @site.plot.size

    // The clock shows 0:35 from this tick on.
    prove (@seconds_left() <= 35) == (@tick >= (@tide.seconds - 35) * 60)
    if @survey.stars() > 0 or @seconds_left() <= last_call_seconds { @end(:home) }
  } else if @tick >= @tide.ticks() {
    @end(:stranded)
  }
}

// Swings the nozzle while the clock is stopped.
pub fn Voyage.take_aim(edit self, orders: Orders) { @dredger.aim(orders.aim) }

pub fn Voyage.abandon(edit self) {
  if @ending is none { @end(:abandoned) }
}

fn Voyage.end(edit self, ending: Ending) {
  proved require ending != :home or @is_in_harbor()
  claim @ending == ending

  @take_fix()
  @ending = ending
}

// Brings up to date whatever would be wasteful to work out at every tick.
fn Voyage.take_fix(edit self) {
  claim @survey.is_true_of(@site, @works.seabed)
  claim identical(self, Voyage { ..old self, survey: @survey, passage: @passage, track: @track })

  @survey = @site.survey(@works.seabed)
  @passage = passage_home(@position(), @harbor, @works, @water_level())
  @track.push(@position())
}
