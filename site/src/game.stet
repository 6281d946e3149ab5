// The state of the page, and everything that changes it.
import storage
import ./controls { Control, Controls }
import ./holder { Holder }
import ./paint/camera { Camera }
import ./paint/effects { Effects }
import ./rules/advice { Advice, advice_for }
import ./rules/grid { Point }
import ./rules/job { Job }
import ./rules/logbook { Logbook }
import ./rules/pilot { Pilot }
import ./rules/score { Score }
import ./rules/tide { tick_seconds, ticks_per_second }
import ./rules/voyage { Voyage }
import ./shelf

// A page that stalls for longer than this loses the time, so that the boat doesn't leap ahead.
const longest_frame = 0.25

// Advice that changed at every tick would flicker too fast to read.
const ticks_between_advice = 30

// The pilot has this long at work before anyone sees it, so that there's an island to look at.
const head_start_seconds = 14

const first_job = Job.stock(:tern_cay)

pub type Screen = title | board | playing | paused | result

pub var screen = Screen.title
pub var voyage = Voyage(first_job)
pub var controls = Controls()
pub var effects = Effects()
pub var advice = Advice.cast_off
var pilot = Pilot(first_job)

// The time that has passed, but doesn't yet make up a tick.
var unspent_seconds = 0.0

live saved = storage.slot("logbook", Logbook())
pub live logbook = @saved.value

pub live is_waiting = @screen == :playing and @voyage.tick == 0

pub fn start(job: Job) {
  @voyage = Voyage(job)
  @controls.reset()
  @effects = Effects()
  @advice = :cast_off
  @screen = :playing
}

pub fn show_title() {
  start_pilot(first_job)
  @screen = :title
}

pub fn show_board() { @screen = :board }

pub fn pause() {
  @controls.release_all()
  if @screen == :playing and @voyage.ending is none { @screen = :paused }
}

pub fn resume() {
  if @screen == :paused { @screen = :playing }
}

pub fn give_up() {
  @voyage.abandon()
  @screen = :result
}

task finish_job {
  run while @screen == :playing and @voyage.ending is not none

  score = Score { stars: @voyage.stars(), fill_percent: @voyage.survey.fill_percent() }
  if score.stars > 0 {
    match @voyage.job {
      :stock(stock) => @saved.change(it => it.record(stock, score))
      :drawn(drawn) => shelf.record(drawn, score)
    }
  }

  // The last splashes settle before the chart comes out.
  await sleep(1200ms)
  @screen = :result
}

pub fn hold(take holder: Holder, control: Control) {
  if @screen == :playing { @controls.hold(holder, control) }
}

pub fn touch_sea(id: Int, pixel: Point) {
  @controls.touch_sea(id, pixel, may_spray: @screen == :playing)
}

pub fn release(holder: Holder) { @controls.release(holder) }
pub fn release_all() { @controls.release_all() }
pub fn point_at(pixel: Point) { @controls.point_at(pixel) }
pub fn slide_on_sea(id: Int, pixel: Point) { @controls.slide_on_sea(id, pixel) }
pub fn touch_stick(id: Int, tilt: Point) { @controls.touch_stick(id, tilt) }
pub fn tilt_stick(id: Int, tilt: Point) { @controls.tilt_stick(id, tilt) }
pub fn toggle_pump() { @controls.toggle_pump() }
pub fn toggle_doors() { @controls.toggle_doors(@voyage.works.aboard) }

pub fn pass_time(seconds: F64, camera: Camera) {
  @unspent_seconds += min(seconds, longest_frame)
  while @unspent_seconds >= tick_seconds {
    @unspent_seconds -= tick_seconds
    match @screen {
      :title => tick_pilot()
      :playing => tick_player(camera)
      :board | :paused | :result => {}
    }
  }
}

fn tick_player(camera: Camera) {
  orders = @controls.orders(camera, @voyage.dredger.boat)
  if @is_waiting and not @controls.is_driving() {
    @voyage.take_aim(orders)
    return
  }

  @voyage.advance(orders)
  @controls.shut_doors_if_empty(@voyage.works.aboard)
  @effects.advance(@voyage)
  if @voyage.tick % ticks_between_advice == 1 or @voyage.ending is not none {
    @advice = advice_for(@voyage, orders.is_pumping)
  }
}

fn tick_pilot() {
  if @voyage.ending is not none { start_pilot(@voyage.job.next() else first_job) }
  while @voyage.tick < head_start_seconds * ticks_per_second and @voyage.ending is none {
    @voyage.advance(@pilot.orders(@voyage))
  }

  @voyage.advance(@pilot.orders(@voyage))
  @effects.advance(@voyage)
}

fn start_pilot(job: Job) {
  @voyage = Voyage(job)
  @pilot = Pilot(job)
  @effects = Effects()
}

// The tide shouldn't run out on someone who's looking at another window, and a key that's let go
// there is never reported.
task pause_on_leaving {
  loop {
    await Window.wait_for(["blur", "visibilitychange"])
    if @is_waiting { release_all() } else { pause() }
  }
}
