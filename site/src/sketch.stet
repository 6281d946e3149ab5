// A drawing in progress: where the brush is, the stroke that it's making, and what can be undone.
import vectors { vec2 }
import extra/undo { History }
import ./holder { Holder }
import ./rules/drawing { Drawing, Tool, field_east, field_north, field_south, field_west }
import ./rules/grid { Point }

// Space holds the brush down, and its stroke is the one that the arrows move.
pub const space_bar = Holder.keyboard("Space")

// A stroke belongs to whatever began it, or a second finger would draw a line to the first.
data Stroke { holder: Holder, tool: Tool, before: Drawing }

pub type Sketch {
  pub readonly drawing: Drawing,
  pub readonly brush: Point = vec2(80.0, 36.0),
  pub tool: Tool = :draw,
  stroke: Stroke? = none,
  history: History<Drawing>,
}

pub fn Sketch.new(take drawing: Drawing) -> Sketch {
  Sketch { drawing, history: History<Drawing>.new(max_steps: Size.max_items()) }
}

pub fn Sketch.press(edit self, holder: Holder, place: Point) {
  @lift(holder)
  if @stroke is not none { return }
  @stroke = Stroke { holder, tool: @tool, before: @drawing }
  @brush = place
  @drawing.sweep(place, place, @tool)
}

pub fn Sketch.move_to(edit self, holder: Holder, place: Point) {
  if @stroke is some(stroke) {
    if stroke.holder != holder { return }
    @drawing.sweep(@brush, place, stroke.tool)
  }

  @brush = place
}

// The keys move the brush by whole cells, and keep it on the field.
pub fn Sketch.nudge(edit self, step: Point) {
  place = vec2(
    (@brush.x.round() + step.x).clamp(F64(field_west), F64(field_east)),
    (@brush.y.round() + step.y).clamp(F64(field_north), F64(field_south)),
  )

  @move_to(space_bar, place)
}

pub fn Sketch.lift(edit self, holder: Holder) {
  if @stroke?.holder == holder { @end_stroke() }
}

// A stroke that changed nothing isn't a step, or Undo would seem not to work.
fn Sketch.end_stroke(edit self) {
  stroke = @stroke.take() else return
  if stroke.before != @drawing { @history.record(stroke.before) }
}

pub fn Sketch.clear(edit self) {
  @end_stroke()
  @history.change(edit @drawing, it => it = Drawing())
}

pub fn Sketch.can_undo(self) -> Bool { @history.can_undo() }

pub fn Sketch.undo(edit self) {
  @end_stroke()
  @history.undo(edit @drawing)
}
