// Paints the dredger from above. Its parts are drawn in cells, with the bow toward +x.
import browser
import vectors { vec2 }
import /site/src/rules/dredger { Dredger, nozzle_offset, splash_radius }
import /site/src/rules/sandworks { Load, hopper_capacity }
import ./pen { Pen, disc, fill_path, line_through, stroke_path }

const hull_outline =
  "M-3.1 -1.15 H1.3 Q2.9 -1.05 3.6 0 Q2.9 1.05 1.3 1.15 H-3.1 Q-3.5 0 -3.1 -1.15 Z"

pub fn paint_dredger(pen: Pen, dredger: Dredger, aboard: Load, seconds: F64) {
  pose = dredger.boat.pose
  fullness = F64(aboard) / F64(hopper_capacity)
  hull = Path2D(hull_outline)

  // An empty boat rides high, and casts a longer shadow.
  freeboard = 0.65 - 0.45 * fullness
  pen.save()
  pen.translate(pose.position.x + freeboard, pose.position.y + freeboard)
  pen.rotate(pose.heading)
  fill_path(pen, hull, "#06243a55")
  pen.restore()

  pen.save()
  pen.translate(pose.position.x, pose.position.y)
  pen.rotate(pose.heading)
  paint_suction_arms(pen, dredger.intake > 0)
  stroke_path(pen, hull, "#ffffff66", 0.7 + 0.1 * (seconds * 5.0).sin())
  fill_path(pen, hull, "#f3ead8")
  stroke_path(pen, hull, "#d8402a", 0.36)
  paint_deck(pen, fullness)
  pen.translate(nozzle_offset, 0)
  pen.rotate(dredger.bearing - pose.heading)
  paint_nozzle(pen, if dredger.flow > 0 { 0.2 + 0.07 * (seconds * 50.0).sin() } else { 0.0 })
  pen.restore()
}

// The arms swing out while they're digging.
fn paint_suction_arms(pen: Pen, is_digging: Bool) {
  spread = if is_digging { 2.2 } else { 1.45 }
  for side in [-1.0, 1.0] {
    head = vec2(-1.6, side * spread)
    stroke_path(pen, line_through([vec2(0.9, side * 1.2), head]), "#22313f", 0.28)
    fill_path(pen, disc(head, 0.34), "#22313f")
  }
}

fn paint_deck(pen: Pen, fullness: F64) {
  pen.fill_style = "#33414d"
  pen.fill_rect(-1.6, -0.72, 2.5, 1.44)
  pen.fill_style = "#f2c462"
  pen.fill_rect(-1.6, -0.72, 2.5 * fullness, 1.44)
  pen.fill_style = "#ffffff"
  pen.fill_rect(-2.9, -0.85, 1.05, 1.7)
  pen.fill_style = "#2b6f9e"
  pen.fill_rect(-2.1, -0.7, 0.25, 1.4)
  fill_path(pen, disc(vec2(-2.55, 0.0), 0.27), "#22313f")
}

fn paint_nozzle(pen: Pen, kick: F64) {
  barrel = line_through([vec2(-kick, 0.0), vec2(1.6 - kick, 0.0)])
  fill_path(pen, disc(vec2(0.0, 0.0), 0.66), "#22313f")
  stroke_path(pen, barrel, "#22313f", 0.66)
  stroke_path(pen, barrel, "#ffc933", 0.38)
}

// Rings the place where the sand will come down.
pub fn paint_sight(pen: Pen, dredger: Dredger) {
  ring = disc(dredger.landing(), splash_radius)
  stroke_path(pen, ring, "#10304877", 0.36)
  stroke_path(pen, ring, "#ffffff", 0.17)
  pen.set_line_dash([0.01, 0.9])
  stroke_path(pen, line_through([dredger.nozzle(), dredger.landing()]), "#ffffff88", 0.2)
  pen.set_line_dash(List<F64>())
}
