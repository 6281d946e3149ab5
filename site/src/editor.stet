// The job that's on the drawing board.
import page
import widgets/toasts
import ./game
import ./holder { Holder }
import ./replace_question
import ./rules/design { Design, DrawnJob, design_of, longest_name, name_from }
import ./rules/drawing { Drawing, Tool }
import ./rules/grid { Point }
import ./saving { Saved }
import ./shelf
import ./sketch { Sketch }

pub var sketch = Sketch(Drawing())
pub var name = ""
var id = ""
var last_saved: Saved? = none

pub live area = @sketch.drawing.area()

// This is none while the outline is outside the limits.
pub live drawn =
  design_of(name_from(@name), @sketch.drawing).map(design => DrawnJob { id: @id, design })

pub fn open_blank() { show(page.uuid(), "", Drawing()) }
pub fn open(drawn: DrawnJob) { show(drawn.id, drawn.design.name, drawn.design.drawing) }

pub fn open_shared(design: Design) {
  open(shelf.find_design(design)?.drawn else DrawnJob { id: page.uuid(), design })
}

// Another tab may have changed the job since it was started, so the shelf has the newer one, unless
// the browser wouldn't store what was played.
pub fn open_played(drawn: DrawnJob) {
  is_unstored = @last_saved == Saved { drawn, is_stored: false }
  open(if is_unstored { drawn } else { shelf.find(drawn.id)?.drawn else drawn })
}

fn show(new_id: Str, new_name: Str, drawing: Drawing) {
  // A link can be opened in the middle of a question, whose job is then no longer on the board.
  replace_question.withdraw()
  @id = new_id
  @name = new_name
  @sketch = Sketch(drawing)
  game.show_board()
}

pub fn save() {
  if await save_board() is some(saved) and saved.is_stored {
    toasts.show("Saved", kind: :success, duration: 2s)
  }
}

pub fn play() {
  if await save_board() is some(saved) { game.start(:drawn(saved.drawn)) }
}

// Returns none if the job isn't within the limits, or the player cancels.
fn save_board() -> Saved? {
  saved = try await saving.save(try @drawn)
  @last_saved = saved

  // After Keep both, the board goes on with the new job.
  @id = saved.drawn.id
  saved
}

// A field's own `maxlength` would count an emoji as two characters.
pub fn rename(typed: Str) { @name = typed.first_chars(longest_name) }

pub fn choose(tool: Tool) { @sketch.tool = tool }
pub fn press(holder: Holder, place: Point) { @sketch.press(holder, place) }
pub fn move_to(holder: Holder, place: Point) { @sketch.move_to(holder, place) }
pub fn nudge(step: Point) { @sketch.nudge(step) }
pub fn lift(holder: Holder) { @sketch.lift(holder) }
pub fn clear() { @sketch.clear() }
pub fn undo() { @sketch.undo() }
