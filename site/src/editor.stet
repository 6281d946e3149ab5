// The job that's on the drawing board.
import page
import widgets/toasts
import ./game
import ./rules/design { DrawnJob, design_of, longest_name, name_from }
import ./rules/drawing { Drawing, Tool }
import ./rules/grid { Point }
import ./shelf
import ./sketch { Hand, Sketch }

pub var sketch = Sketch(Drawing())
pub var name = ""
var id = ""

pub live area = @sketch.drawing.area()

// This is none while the outline is outside the limits.
pub live job =
  design_of(name_from(@name), @sketch.drawing).map(design => DrawnJob { id: @id, design })

pub fn open_blank() { show(page.uuid(), "", Drawing()) }
pub fn open(job: DrawnJob) { show(job.id, job.design.name, job.design.drawing) }

fn show(job_id: Str, job_name: Str, drawing: Drawing) {
  @id = job_id
  @name = job_name
  @sketch = Sketch(drawing)
  game.show_board()
}

pub fn save() {
  if @job is some(job) and shelf.keep(job) { toasts.show("Saved", kind: :success) }
}

pub fn play() {
  played = @job else return
  _ = shelf.keep(played)
  game.start(:drawn(played))
}

// A field's own `maxlength` would count an emoji as two characters.
pub fn rename(typed: Str) { @name = typed.first_chars(longest_name) }

pub fn choose(tool: Tool) { @sketch.tool = tool }
pub fn press(hand: Hand, place: Point) { @sketch.press(hand, place) }
pub fn move_to(hand: Hand, place: Point) { @sketch.move_to(hand, place) }
pub fn nudge(step: Point) { @sketch.nudge(step) }
pub fn lift(hand: Hand) { @sketch.lift(hand) }
pub fn clear() { @sketch.clear() }
pub fn undo() { @sketch.undo() }
