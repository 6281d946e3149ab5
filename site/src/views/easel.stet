// The sea with its field marked, on which an outline is drawn.
import browser
import vectors { vec2 }
import /site/src/editor
import /site/src/figures { place }
import /site/src/paint/backdrop { paint_backdrop, pixels_per_cell }
import /site/src/rules/drawing { brush_radius, field_east, field_north, field_south, field_west }
import /site/src/rules/grid { Point, columns, rows }
import /site/src/sketch { space_bar }
import ./island { Island }
import ./pointer

pub view Easel() {
  <div class="easel">
    <div class="frame">
      <div
        class="map"
        role="application"
        aria-label="The field. The brush is {place(editor.sketch.brush)}."
        aria-describedby="board-keys"
        tabindex="0"
        autofocus
        on.mount={pointer.listen(element, :board)}
        on.contextmenu={event.prevent_default()}
        on.keydown={key_down(event)}
        on.keyup={if event.code == "Space" { editor.lift(space_bar) }}
        on.blur={editor.lift(space_bar)}
      >
        <canvas
          width={columns * pixels_per_cell}
          height={rows * pixels_per_cell}
          on.mount={if element.get_context("2d") is some(pen) { paint_backdrop(pen) }}
        ></canvas>
        <svg viewBox="0 0 {columns} {rows}" aria-hidden="true">
          <Field/>
          <Island drawing={editor.sketch.drawing}/>
          <circle
            class="brush {editor.sketch.tool.name}"
            cx={editor.sketch.brush.x}
            cy={editor.sketch.brush.y}
            r={brush_radius}
          />
        </svg>
      </div>
    </div>
  </div>
}

// Its lines are 100 m apart, so each square is a hectare.
view Field() {
  edge = "M{field_west} {field_north}H{field_east}V{field_south}H{field_west}z"

  <path class="beyond" d="M0 0H{columns}V{rows}H0z{edge}"/>
  for x in field_west + 1..field_east if x % 10 == 0 {
    <path class="line" d="M{x} {field_north}V{field_south}"/>
  }
  for y in field_north + 1..field_south if y % 10 == 0 {
    <path class="line" d="M{field_west} {y}H{field_east}"/>
  }
  <path class="edge" d={edge}/>
  <text x={field_west} y={field_north - 3}>"{field_west * 10} m east"</text>
  <text class="before" x={field_east} y={field_north - 3}>
    "{(field_east * 10).with_commas()} m"
  </text>
  <text class="before" x={field_west - 2} y={field_north + 1}>"{field_north * 10} m south"</text>
  <text class="before" x={field_west - 2} y={field_south - 1}>"{field_south * 10} m"</text>
}

table step_for(key: Str) -> Point? {
  "ArrowLeft"  => vec2(-1.0, 0.0)
  "ArrowRight" => vec2(1.0, 0.0)
  "ArrowUp"    => vec2(0.0, -1.0)
  "ArrowDown"  => vec2(0.0, 1.0)
  else         => none
}

fn key_down(event: KeyEvent) {
  // A Mac doesn't report keys that come up while Command is down.
  if event.meta { editor.lift(space_bar) }
  if event.ctrl or event.meta or event.alt { return }
  if step_for(event.key) is some(step) {
    event.prevent_default()
    editor.nudge(step * if event.shift { 5.0 } else { 1.0 })
  } else if event.code == "Space" {
    event.prevent_default()
    if not event.repeat { editor.press(space_bar, editor.sketch.brush) }
  }
}
