// One attempt at a job, from high water until the boat is home or the tide is out.
import ./boat { climbs_no_bank, floats_if_deep, is_free_to_leave_edge }
import ./design { tide_seconds }
import ./dredger { Dredger, Orders }
import ./grid { Cell, Point }
import ./harbor { Harbor }
import ./job { Job }
import ./keel { Sounding, draft, sound }
import ./route { Passage, passage_home }
import ./sandworks { Sandworks }
import ./seabed { is_pass }
import ./survey { Site, Stars, Survey }
import ./terrain { first_seabed }
import ./tide { Tide }

pub const last_call_seconds = 35

const ticks_between_slumps = 3
const ticks_between_fixes = 12

pub type Ending = home | stranded | abandoned

// `track` is where the boat has been, and `knock` is how hard it struck a bank in the latest tick.
pub type Voyage {
  pub readonly job: Job,
  pub readonly tide: Tide,
  pub readonly harbor: Harbor,
  pub readonly site: Site,
  pub readonly works: Sandworks,
  pub readonly dredger: Dredger,
  pub readonly survey: Survey,
  pub readonly passage: Passage,
  pub readonly tick: Size = 0,
  pub readonly knock: F64 = 0.0,
  pub readonly track: List<Point> = [],
  pub readonly ending: Ending? = none,
}
  // A job is played and judged by its own plan, from first to last.
  claim @tide == @job.plan().tide and @site.high_water == @tide.high_water
  claim identical(@harbor, Harbor(@job.plan().harbor_row))
  claim @site == Site(@job.plan().outline, first_seabed(@job.plan()), @tide.high_water)
  // However a job ends, its survey is of the seabed as it then lies.
  claim if @ending is not none { @survey.is_true_of(@site, @works.seabed) }
  claim if @ending == :home { @harbor.shelters(@dredger.boat.pose.position) }
  claim every pub method { @job == old @job }
  // The sea and the hopper together hold the sand that the job began with, on the same rock.
  claim every pub method {
    @works.seabed.heights.sum() + @works.aboard == old (@works.seabed.heights.sum() + @works.aboard)
      and @works.seabed.rock == old @works.seabed.rock
  }
  // Only a tick moves sand, the boat or the clock, so the claims on a tick cover the whole job.
  claim every pub method except [advance] {
    identical(@works, old @works)
      and identical(@dredger.boat, old @dredger.boat)
      and @tick == old @tick
  }
  // A result stands once it's been given.
  claim every pub method {
    if old @ending is not none {
      @ending == old @ending and @tick == old @tick and identical(@works, old @works)
    }
  }
  // While there's time to build, the harbor never ends a job without a star.
  claim every pub method {
    if old @ending is none and @ending == :home and @seconds_left() > 35 { @stars() > 0 }
  }

pub fn Voyage.new(job: Job) -> Voyage {
  claim result.job == job and result.tick == 0 and result.ending is none
  claim result.works.seabed == first_seabed(job.plan()) and result.works.dug == 0
  claim if job is :stock(stock) { result.works.seabed == first_seabed(stock.plan()) }

  // A drawn job's outline is just the cells that were drawn, and land that touches one isn't spill.
  claim if job is :drawn(drawn) {
    every cell: Cell { result.site.plot.has(cell) == drawn.design.drawing.has(cell) }
  }

  claim if job is :drawn(drawn) {
    every cell in result.site.sea {
      result.site.fairway.has(cell) == every other in drawn.design.drawing.cells() {
        (cell % 128 - other % 128).abs() > 1 or (cell / 128 - other / 128).abs() > 1
      }
    }
  }

  claim if job is :drawn(drawn) {
    result.tide.high_water == 120
      and result.tide.seconds == tide_seconds(drawn.design.drawing.area())
  }

  plan = job.plan()
  seabed = first_seabed(plan)
  site = Site(plan.outline, seabed, plan.tide.high_water)
  harbor = Harbor(plan.harbor_row)
  dredger = Dredger(harbor.departure())
  survey = site.survey(seabed)
  works = Sandworks(seabed)
  passage = passage_home(harbor.departure().position, harbor, works, plan.tide.high_water)
  Voyage { job, tide: plan.tide, harbor, site, works, dredger, survey, passage }
}

pub fn Voyage.position(self) -> Point { @dredger.boat.pose.position }
pub fn Voyage.is_in_harbor(self) -> Bool { @harbor.shelters(@position()) }
pub fn Voyage.water_level(self) -> Int { @tide.level(@tick) }
pub fn Voyage.seconds_left(self) -> Int { @tide.seconds_left(@tick) }
pub fn Voyage.draft(self) -> Int { draft(@works.aboard) }

// This is what the keel gauge and the mate go by.
pub fn Voyage.sounding(self) -> Sounding {
  claim result.is_aground() == any cell in @dredger.boat.pose.keel_cells() {
    @tide.level(@tick) - @works.seabed.heights[cell] < 80 + @works.aboard / 75
  }

  sound(@dredger.boat.pose, @works, @water_level())
}

// The run for the harbor is on once the island is fine, or the tide is nearly out.
pub fn Voyage.is_time_to_run(self) -> Bool {
  @survey.stars() >= 2 or @seconds_left() <= last_call_seconds
}

// The cells of the outline that are above high water, and the new land outside it.
spec fn Voyage.filled(self) -> Int {
  @site.plot.count(cell => @works.seabed.heights[cell] > @tide.high_water)
}

spec fn Voyage.spilled(self) -> Int {
  @site.fairway.count(cell => @works.seabed.heights[cell] > @tide.high_water)
}

spec fn Voyage.has_filled(self, percent: Int) -> Bool {
  100 * @filled() >= percent * @site.plot.size
}

spec fn Voyage.has_only_left(self, seconds: Int) -> Bool { @tick >= (@tide.seconds - seconds) * 60 }

pub fn Voyage.stars(self) -> Stars {
  // Stars go by the island as it lies when the job ends, and never by a survey that's out of date.
  claim (result >= 1) == (@ending == :home and @has_filled(60))
  claim (result >= 2) == (@ending == :home and @has_filled(90))
  claim (result == 3) == (result >= 2 and 100 * @spilled() <= 5 * @site.plot.size)

  if @ending == :home { @survey.stars() } else { 0 }
}

// The cells that are above high water, and weren't when the job began.
pub fn Voyage.new_land(self) -> Int {
  claim result == @site.sea.count(cell => @works.seabed.heights[cell] > @tide.high_water)

  @site.sea.count(cell => @site.is_land(@works.seabed, cell))
}

// Moves everything on by one tick, unless the job has ended.
pub fn Voyage.advance(edit self, orders: Orders) {
  // A job that's under way gets just what `run_tick` does to it, so the rules there cover this too.
  claim before Voyage.run_tick(voyage, given) {
    identical(voyage, old self) and identical(given, orders)
  }

  claim if old @ending is none {
    any Voyage.run_tick(ticked, _) returned _ { identical(self, ticked) }
  } else {
    identical(self, old self)
  }

  if @ending is none { @run_tick(orders) }
}

// Every claim here is a rule, under the heading that README.md gives it.
fn Voyage.run_tick(edit self, orders: Orders) {
  proved require @ending is none
  spec water_level = (old @tide).level(old @tick)
  spec after_spray = (old @dredger).after_spray(orders, old @works)
  spec after_doors = (old @dredger).after_doors(orders, old @works, water_level)
  spec driven = after_doors.dredger.driven(orders, after_doors.works.aboard)

  // Sand dug always equals sand aboard plus sand laid down. The books record what the machinery
  // did.
  claim @works.dug == @works.aboard + @works.laid and @works.aboard == after_doors.works.aboard
  claim @works.dug == old @works.dug + @dredger.intake
    and @works.laid == old @works.laid + @dredger.flow + @dredger.dumped
    and identical(@dredger, Dredger { ..after_doors.dredger, boat: @dredger.boat })

  // The boat grounds only where the water is shallower than its current draft.
  claim floats_if_deep(driven, @dredger.boat, @knock, after_doors.works, water_level)
  claim climbs_no_bank(old @dredger.boat.pose, @dredger.boat.pose, after_doors.works, water_level)

  // The edge of the sea stops a boat.
  claim is_free_to_leave_edge(@dredger.boat)

  // Dumping never lifts the bottom to within 30 cm of the keel, and so makes no land.
  claim every cell: Cell {
    height = after_doors.works.seabed.heights[cell]
    height == after_spray.works.seabed.heights[cell]
      or (water_level - @draft() - height >= 30 and height < @tide.high_water)
  }

  // Heaps steeper than the limit slump toward their lowest neighbor. Nothing else moves the seabed.
  claim if @tick % 3 == 0 {
    is_pass(after_doors.works.seabed, @works.seabed)
  } else {
    identical(@works.seabed, after_doors.works.seabed)
  }

  // The harbor ends a job only with 60% filled, or 0:35 or less on the clock. That holds by the
  // gauges, and by the sand and the ticks themselves. The island gauge is true five times a second.
  claim (@ending == :home)
    == (@is_in_harbor() and (@survey.fill_percent() >= 60 or @seconds_left() <= 35))
  claim (@ending == :home) == (@is_in_harbor() and (@has_filled(60) or @has_only_left(35)))
  claim if @tick % 12 == 0 { @survey.is_true_of(@site, @works.seabed) }

  // No job goes on past low water. The tide catches only a boat that's outside the harbor then.
  claim @tick == old @tick + 1 and @ending != :abandoned
  claim if @ending is none { @tick < @tide.seconds * 60 }
  claim (@ending == :stranded) == (not @is_in_harbor() and @seconds_left() == 0)

  @knock = @dredger.work(orders, edit @works, @water_level())
  @tick += 1
  if @tick % ticks_between_slumps == 0 { @works.slump() }
  if @tick % ticks_between_fixes == 0 { @take_fix() }

  if @is_in_harbor() {
    // The island may have slumped since the last fix, and lost its star.
    @survey = @site.survey(@works.seabed)

    // These aren't rules, but steps that show the prover that both gauges are now true.
    prove @survey.filled == @filled() and @survey.area == @site.plot.size
    prove (@seconds_left() <= 35) == @has_only_left(35)

    if @survey.stars() > 0 or @seconds_left() <= last_call_seconds { @end(:home) }
  } else if @tick >= @tide.ticks() {
    @end(:stranded)
  }
}

// Swings the nozzle while the clock is stopped.
pub fn Voyage.take_aim(edit self, orders: Orders) { @dredger.aim(orders.aim) }

pub fn Voyage.abandon(edit self) {
  if @ending is none { @end(:abandoned) }
}

fn Voyage.end(edit self, ending: Ending) {
  proved require ending != :home or @is_in_harbor()
  claim @ending == ending

  @take_fix()
  @ending = ending
}

// Brings up to date whatever would be wasteful to work out at every tick.
fn Voyage.take_fix(edit self) {
  // These aren't rules. They're all that the prover has to know of a fix.
  claim @survey.is_true_of(@site, @works.seabed)
  claim identical(self, Voyage { ..old self, survey: @survey, passage: @passage, track: @track })

  @survey = @site.survey(@works.seabed)
  @passage = passage_home(@position(), @harbor, @works, @water_level())
  @track.push(@position())
}
