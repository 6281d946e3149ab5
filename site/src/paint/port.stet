// Paints the harbor and its village, and the course that leads there.
import browser
import math { tau }
import vectors { vec2 }
import /site/src/rules/grid { Point, rows, unit_toward }
import /site/src/rules/harbor { Harbor, berth_radius, mole_gap, mole_radius }
import /site/src/rules/route { Passage }
import ./pen { Pen, add_disc, disc, fill_path, line_through, scatter, stroke_path }

const roof_colors: List<Text> = ["#d9603f", "#b84a35", "#e58a54", "#56707f"]

pub fn paint_harbor(pen: Pen, harbor: Harbor, seconds: F64) {
  paint_trees(pen, harbor)
  for house in 0..14 { paint_house(pen, harbor, house) }

  mole = mole_path(harbor)
  stroke_path(pen, mole, "#5d6468", 2.5)
  stroke_path(pen, mole, "#cfcabb", 1.7)
  paint_beacon(pen, harbor.center + unit_toward(-mole_gap) * mole_radius, "#2fd07a", seconds)
  paint_beacon(pen, harbor.center + unit_toward(mole_gap) * mole_radius, "#ff4d3d", seconds + 1.0)

  pen.set_line_dash([0.7, 0.7])
  stroke_path(pen, disc(harbor.center, berth_radius), "#ffffff55", 0.14)
  pen.set_line_dash(List<F64>())
  pen.font = "700 1.5px system-ui, sans-serif"
  pen.text_align = :center
  pen.text_baseline = :middle
  pen.fill_style = "#ffffffb0"
  pen.fill_text("HARBOR", harbor.center.x, harbor.center.y)
}

pub fn mole_path(harbor: Harbor) -> Path2D {
  mole = Path2D()
  mole.arc(harbor.center.x, harbor.center.y, mole_radius, mole_gap, tau - mole_gap)
  mole
}

fn paint_trees(pen: Pen, harbor: Harbor) {
  (shade, crowns) = (Path2D(), Path2D())
  for tree in 0..70 {
    place = vec2(3.4 * scatter(tree, 4.0), F64(rows) * scatter(tree, 5.0))
    if (place - harbor.center).length() < 20.0 { continue }
    add_disc(shade, place + vec2(0.2, 0.25), 0.8)
    add_disc(crowns, place, 0.7)
  }

  fill_path(pen, shade, "#3f6b45")
  fill_path(pen, crowns, "#5f9552")
}

// The houses stand in two rows, on each side of the basin.
fn paint_house(pen: Pen, harbor: Harbor, number: Int) {
  side = if number % 2 == 0 { 1.0 } else { -1.0 }
  (street, door) = (F64(number / 2 % 2), F64(number / 4))
  pen.save()
  pen.translate(1.3 + 2.6 * street, harbor.center.y + side * (8.6 + 2.6 * street + 2.5 * door))
  pen.rotate(scatter(number, 6.0) * 0.6 - 0.3)
  pen.fill_style = "#24382a55"
  pen.fill_rect(-0.7, -0.4, 2.0, 1.4)
  pen.fill_style = roof_colors[number * 3 / 2 % roof_colors.size]
  pen.fill_rect(-1.0, -0.7, 2.0, 1.4)
  pen.fill_style = "#ffffff38"
  pen.fill_rect(-1.0, -0.7, 2.0, 0.7)
  pen.restore()
}

fn paint_beacon(pen: Pen, place: Point, color: Str, seconds: F64) {
  flash = (seconds / 2.0).floor_mod(1.0)
  pen.global_alpha = 0.55 * (1.0 - flash)
  fill_path(pen, disc(place, 0.8 + 2.4 * flash), color)
  pen.global_alpha = 1
  fill_path(pen, disc(place, 0.85), "#ffffff")
  fill_path(pen, disc(place, 0.55), color)
}

// The course is white if the boat can take it now, and amber if it has to lighten first.
pub fn paint_course(pen: Pen, boat: Point, passage: Passage, seconds: F64) {
  match passage {
    :open(course) => paint_dashes(pen, boat, course, "#ffffff", seconds)
    :if_lighter(course) => paint_dashes(pen, boat, course, "#ffb020", seconds)
    :walled_in => {}
  }
}

// Drawing from the harbor's end keeps the dashes from sliding as the boat moves.
fn paint_dashes(pen: Pen, boat: Point, course: [Point], color: Str, seconds: F64) {
  line = line_through(course[1..].reversed() + [boat])
  pen.set_line_dash([1.0, 1.2])
  pen.line_dash_offset = seconds * 4.0
  stroke_path(pen, line, "#10304866", 0.6)
  stroke_path(pen, line, color, 0.32)
  pen.line_dash_offset = 0
  pen.set_line_dash(List<F64>())
}
