// The job that's on the drawing board.
import page
import widgets/toasts
import ./game
import ./holder { Holder }
import ./replace_question
import ./rules/design { Design, DrawnJob, design_of, longest_name, name_from }
import ./rules/drawing { Drawing, Tool }
import ./rules/grid { Point }
import ./saving { Saved }
import ./shelf
import ./sketch { Sketch }

pub var sketch = Sketch(Drawing())
pub var name = ""
var id = ""
var last_saved: Saved? = none

pub live area = @sketch.drawing.area()

// This is none while the outline is outside the limits.
pub live job =
  design_of(name_from(@name), @sketch.drawing).map(design => DrawnJob { id: @id, design })

pub fn open_blank() { show(page.uuid(), "", Drawing()) }
pub fn open(job: DrawnJob) { show(job.id, job.design.name, job.design.drawing) }

pub fn open_shared(design: Design) {
  open(shelf.find_design(design)?.job else DrawnJob { id: page.uuid(), design })
}

// Another tab may have changed the job since it was started, so the shelf has the newer one, unless
// the browser wouldn't store what was played.
pub fn open_played(job: DrawnJob) {
  is_unstored = @last_saved == Saved { job, is_stored: false }
  open(if is_unstored { job } else { shelf.find(job.id)?.job else job })
}

fn show(job_id: Str, job_name: Str, drawing: Drawing) {
  // A link can come while the question is open, and that is about the job that's leaving the board.
  replace_question.withdraw()
  @id = job_id
  @name = job_name
  @sketch = Sketch(drawing)
  game.show_board()
}

pub fn save() {
  if await save_board() is some(saved) and saved.is_stored {
    toasts.show("Saved", kind: :success, duration: 2s)
  }
}

pub fn play() {
  if await save_board() is some(saved) { game.start(:drawn(saved.job)) }
}

// Returns none if the job isn't within the limits, or the player cancels.
fn save_board() -> Saved? {
  saved = try await saving.save(try @job)
  @last_saved = saved

  // After Keep both, the board goes on with the new job.
  @id = saved.job.id
  saved
}

// A field's own `maxlength` would count an emoji as two characters.
pub fn rename(typed: Str) { @name = typed.first_chars(longest_name) }

pub fn choose(tool: Tool) { @sketch.tool = tool }
pub fn press(holder: Holder, place: Point) { @sketch.press(holder, place) }
pub fn move_to(holder: Holder, place: Point) { @sketch.move_to(holder, place) }
pub fn nudge(step: Point) { @sketch.nudge(step) }
pub fn lift(holder: Holder) { @sketch.lift(holder) }
pub fn clear() { @sketch.clear() }
pub fn undo() { @sketch.undo() }
