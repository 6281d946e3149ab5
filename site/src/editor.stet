// The job that's on the drawing board.
import page
import widgets/toasts
import ./game
import ./holder { Holder }
import ./question
import ./rules/design { Design, DrawnJob, design_of, longest_name, name_from }
import ./rules/drawing { Drawing, Tool }
import ./rules/grid { Point }
import ./shelf
import ./sketch { Sketch }

pub var sketch = Sketch(Drawing())
pub var name = ""
var id = ""

// The latest save, if the browser wouldn't store it.
var refused: DrawnJob? = none

pub live area = @sketch.drawing.area()

// This is none while the outline is outside the limits.
pub live job =
  design_of(name_from(@name), @sketch.drawing).map(design => DrawnJob { id: @id, design })

pub fn open_blank() { show(page.uuid(), "", Drawing()) }
pub fn open(job: DrawnJob) { show(job.id, job.design.name, job.design.drawing) }

pub fn open_shared(design: Design) {
  open(shelf.find_design(design)?.job else DrawnJob { id: page.uuid(), design })
}

// Another tab may have changed the job since it was started.
pub fn open_played(job: DrawnJob) {
  open(if @refused == job { job } else { shelf.find(job.id)?.job else job })
}

fn show(job_id: Str, job_name: Str, drawing: Drawing) {
  question.answer(:cancel)
  @id = job_id
  @name = job_name
  @sketch = Sketch(drawing)
  game.show_board()
}

pub fn save() {
  if await keep_job() is not none and @refused is none {
    toasts.show("Saved", kind: :success, duration: 2s)
  }
}

pub fn play() {
  if await keep_job() is some(job) { game.start(:drawn(job)) }
}

// Returns none if the job isn't within the limits, or the player cancels.
fn keep_job() -> DrawnJob? {
  var drawn = try @job
  var saving = shelf.keep(drawn, none)
  while saving is :blocked(kept) {
    match await question.ask(kept) {
      :replace => saving = shelf.keep(drawn, kept)
      :keep_both => {
        @id = page.uuid()
        drawn.id = @id
        saving = shelf.keep(drawn, none)
      }
      :cancel => return none
    }
  }

  @refused = if saving == :refused { drawn } else { none }
  drawn
}

// A field's own `maxlength` would count an emoji as two characters.
pub fn rename(typed: Str) { @name = typed.first_chars(longest_name) }

pub fn choose(tool: Tool) { @sketch.tool = tool }
pub fn press(holder: Holder, place: Point) { @sketch.press(holder, place) }
pub fn move_to(holder: Holder, place: Point) { @sketch.move_to(holder, place) }
pub fn nudge(step: Point) { @sketch.nudge(step) }
pub fn lift(holder: Holder) { @sketch.lift(holder) }
pub fn clear() { @sketch.clear() }
pub fn undo() { @sketch.undo() }
