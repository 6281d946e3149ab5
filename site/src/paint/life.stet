// What moves in as the island rises: palms on the high ground, and terns overhead.
import browser
import math { tau }
import vectors { vec2 }
import /site/src/rules/grid { Point, center_of, unit_toward }
import /site/src/rules/voyage { Voyage }
import ./pen { Pen, add_disc, fill_path, scatter, stroke_path }

// A palm sprouts this many centimeters above high water, and is full grown at twice that.
const sprouting_height = 35

pub fn paint_palms(pen: Pen, voyage: Voyage, seconds: F64) {
  (shade, fronds) = (Path2D(), Path2D())
  for cell in voyage.site.plot {
    rise = voyage.works.seabed.heights[cell] - Int(voyage.tide.high_water) - sprouting_height
    if rise <= 0 or scatter(cell, 10.0) > 0.07 { continue }
    size = 0.5 + 0.7 * min(F64(rise) / F64(sprouting_height), 1.0)
    add_disc(shade, center_of(cell) + vec2(0.5, 0.5) * size, 0.75 * size)
    add_fronds(fronds, center_of(cell), size, F64(cell) + 0.1 * (seconds * 1.5 + F64(cell)).sin())
  }

  fill_path(pen, shade, "#4a3a1a30")
  fill_path(pen, fronds, "#35824f")
}

fn add_fronds(path: Path2D, trunk: Point, size: F64, turn: F64) {
  for frond in 0..6 {
    angle = turn + F64(frond) * tau / 6.0
    tip = trunk + unit_toward(angle) * size
    left = trunk + unit_toward(angle - 0.65) * (0.7 * size)
    right = trunk + unit_toward(angle + 0.35) * (0.7 * size)
    path.move_to(trunk.x, trunk.y)
    path.quadratic_curve_to(left.x, left.y, tip.x, tip.y)
    path.quadratic_curve_to(right.x, right.y, trunk.x, trunk.y)
  }
}

// Another tern arrives for each eighth of the outline that's filled.
pub fn paint_terns(pen: Pen, voyage: Voyage, seconds: F64) {
  plot = voyage.site.plot
  wings = Path2D()
  for tern in 0..voyage.survey.fill_percent() / 12 {
    roost = center_of(plot[(tern * 997 + 150) % plot.size])
    angle = seconds * (0.35 + 0.2 * scatter(tern, 11.0)) + F64(tern) * 2.4
    body = roost + unit_toward(angle) * (6.0 + 5.0 * scatter(tern, 12.0))
    lift = 0.3 + 0.25 * (seconds * 7.0 + F64(tern)).sin()
    for side in [-1.0, 1.0] {
      wings.move_to(body.x, body.y)
      wings.quadratic_curve_to(
        body.x + 0.35 * side,
        body.y - 0.5,
        body.x + 0.85 * side,
        body.y - lift,
      )
    }
  }

  stroke_path(pen, wings, "#10304855", 0.34)
  stroke_path(pen, wings, "#ffffff", 0.2)
}
