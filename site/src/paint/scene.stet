// Puts the whole picture together, from the bottom up.
import browser
import vectors { vec2 }
import /site/src/rules/grid { Point }
import /site/src/rules/voyage { Voyage }
import ./camera { Camera }
import ./effects { Effects }
import ./life { paint_palms, paint_terns }
import ./pen { Pen, fill_path, stroke_path }
import ./port { paint_course, paint_harbor }
import ./sea { paint_land, paint_water }
import ./vessel { paint_dredger, paint_sight }

pub fn size_of(canvas: HTMLCanvasElement) -> Point {
  vec2(F64(canvas.client_width), F64(canvas.client_height))
}

// Gives the canvas a pixel for each of the screen's, and sets the pen to draw in cells.
pub fn frame(pen: Pen, camera: Camera) {
  canvas = pen.canvas
  density = min(window.device_pixel_ratio, 2.0)
  size = size_of(canvas) * density
  (width, height) = (size.x.ceil().to_int_clamped(), size.y.ceil().to_int_clamped())
  if canvas.width != width or canvas.height != height {
    canvas.width = width
    canvas.height = height
  }

  scale = camera.scale * density
  pen.set_transform(scale, 0, 0, scale, -camera.corner.x * scale, -camera.corner.y * scale)
  pen.line_cap = :round
  pen.line_join = :round
}

pub fn paint_scene(pen: Pen, voyage: Voyage, effects: Effects, outline: Path2D, seconds: F64) {
  paint_water(pen, voyage, seconds)
  effects.paint_puffs(pen, false)
  paint_land(pen, voyage.works.seabed, voyage.tide.high_water, voyage.water_level(), seconds)
  paint_harbor(pen, voyage.harbor, seconds)
  paint_palms(pen, voyage, seconds)
  paint_outline(pen, outline)
  if voyage.is_time_to_run() {
    paint_course(pen, voyage.position(), voyage.passage, seconds)
  }

  paint_sight(pen, voyage.dredger)
  paint_dredger(pen, voyage.dredger, voyage.works.aboard, seconds)
  effects.paint_arc(pen)
  effects.paint_puffs(pen, true)
  paint_terns(pen, voyage, seconds)
}

// The outline is a line of floats, which shows against both water and sand.
fn paint_outline(pen: Pen, outline: Path2D) {
  fill_path(pen, outline, "#fff3c426")
  stroke_path(pen, outline, "#10304866", 0.14)
  pen.set_line_dash([0.01, 1.3])
  stroke_path(pen, outline, "#103048", 0.78)
  stroke_path(pen, outline, "#ffd23f", 0.56)
  pen.set_line_dash(List<F64>())
}
