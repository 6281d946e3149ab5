// The job that's on the drawing board.
import ./game
import ./rules/drawing { Drawing, Tool }
import ./rules/grid { Point }
import ./sketch { Hand, Sketch }

pub var sketch = Sketch(Drawing())

pub live area = @sketch.drawing.area()

pub fn open_blank() {
  @sketch = Sketch(Drawing())
  game.show_board()
}

pub fn choose(tool: Tool) { @sketch.tool = tool }
pub fn press(hand: Hand, place: Point) { @sketch.press(hand, place) }
pub fn move_to(hand: Hand, place: Point) { @sketch.move_to(hand, place) }
pub fn nudge(step: Point) { @sketch.nudge(step) }
pub fn lift(hand: Hand) { @sketch.lift(hand) }
pub fn clear() { @sketch.clear() }
pub fn undo() { @sketch.undo() }
