import ./rules/drawing { long_bar }

fn drag(edit sketch: Sketch, from: Point, to: Point) {
  sketch.press(:pointer(1), from)
  sketch.move_to(:pointer(1), to)
  sketch.lift(:pointer(1))
}

test "a second finger neither draws, nor ends the first one's stroke" {
  var sketch = Sketch(Drawing())
  sketch.press(:pointer(1), vec2(60.0, 36.0))
  sketch.press(:pointer(2), vec2(60.0, 15.0))
  sketch.move_to(:pointer(2), vec2(70.0, 15.0))
  sketch.lift(:pointer(2))
  sketch.move_to(:pointer(1), vec2(100.0, 36.0))
  sketch.lift(:pointer(1))
  sketch.move_to(:pointer(1), vec2(100.0, 50.0))
  expect sketch.drawing == long_bar()
}

test "Undo in the middle of a stroke takes it back, and ends it" {
  var sketch = Sketch(long_bar())
  sketch.press(space_bar, vec2(60.0, 20.0))
  sketch.undo()
  sketch.move_to(space_bar, vec2(70.0, 20.0))
  expect sketch.drawing == long_bar() and not sketch.can_undo()
}

test "Undo goes all the way back, however many strokes there were" {
  set_time_limit(120s)
  var sketch = Sketch(long_bar())
  for stroke in 0..1100 {
    sketch.tool = if stroke % 2 == 0 { :erase } else { :draw }
    drag(edit sketch, vec2(80.0, 38.0), vec2(80.0, 38.0))
  }

  while sketch.can_undo() { sketch.undo() }

  expect sketch.drawing == long_bar()
}

type Column = Int where 42 <= it <= 50
type Step = stroke(Tool, Column, Column) | clear | undo
type Steps = List<Step> where it.size <= 12

test "Undo takes back each stroke or Clear that changed something, in turn" (steps: Steps) {
  var sketch = Sketch(Drawing()), versions = [Drawing()].list()
  for step in steps {
    var next = copy versions[versions.size - 1]
    match step {
      :stroke(tool, from, to) => {
        sketch.tool = tool
        drag(edit sketch, vec2(F64(from), 30.0), vec2(F64(to), 30.0))
        next.sweep(vec2(F64(from), 30.0), vec2(F64(to), 30.0), tool)
      }
      :clear => {
        sketch.clear()
        next = Drawing()
      }
      :undo => {
        sketch.undo()
        if versions.size > 1 { _ = versions.pop() }
      }
    }

    if step != :undo and versions.last() != next { versions.push(next) }
    expect versions.last() == sketch.drawing and sketch.can_undo() == (versions.size > 1)
  }
}
