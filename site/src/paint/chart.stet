// Draws the finished job as a sea chart, in the usual colors: buff for land, green for ground that
// dries at low water, and blue for the shallows.
import browser
import math { tau }
import vectors { vec2 }
import /site/src/figures { hectares }
import /site/src/rules/grid { Point, cell_at, center_of, columns, rows, unit_toward }
import /site/src/rules/voyage { Voyage }
import ./pen { Pen, disc, edge_of, fill_path, ground_above, line_through, scatter, stroke_path }
import ./port { mole_path }

// The sheet, in pixels. The sea is drawn inside a margin, with the title below it.
pub const width = 1632
pub const height = 1080
const margin = 48
const pixels_per_cell = 12

const compass_center = vec2(118.0, 62.0)

const paper = "#f8f3e3"
const ink = "#23323d"
const sounding_ink = "#3d5a6b"
const magenta = "#b02a78"
const serif = `"Iowan Old Style", "Palatino Linotype", Palatino, Georgia, "Liberation Serif", serif`

pub fn paint_chart(pen: Pen, voyage: Voyage, name: Str) {
  pen.reset()
  pen.fill_style = paper
  pen.fill_rect(0, 0, width, height)
  pen.set_transform(pixels_per_cell, 0, 0, pixels_per_cell, margin, margin)
  pen.line_join = :round
  pen.text_baseline = :middle

  sea = Path2D()
  sea.rect(0, 0, columns, rows)
  pen.save()
  pen.clip(sea, :nonzero)
  paint_ground(pen, voyage)
  paint_soundings(pen, voyage)
  paint_marks(pen, voyage)
  paint_compass(pen, compass_center)
  pen.restore()

  paint_border(pen, sea)
  paint_title(pen, voyage, name)
  paint_scale(pen, vec2(80.0, 80.4))
}

fn paint_ground(pen: Pen, voyage: Voyage) {
  high_water = Int(voyage.tide.high_water)
  bands = [(-400, paper), (-300, paper), (-200, "#dcebe8"), (-100, "#b2d8e2"), (0, "#b4c99a")]
  for (level, color) in bands {
    band = ground_above(voyage.works.seabed.heights, level)
    fill_path(pen, band, color)
    stroke_path(pen, band, "#46758c", 0.1)
  }

  land = ground_above(voyage.works.seabed.heights, high_water)
  fill_path(pen, land, "#efd489")
  stroke_path(pen, land, ink, 0.25)
  for rise in [60, 120, 180, 240] {
    stroke_path(
      pen,
      ground_above(voyage.works.seabed.heights, high_water + rise),
      "#a9834088",
      0.08,
    )
  }

  stroke_path(pen, mole_path(voyage.harbor), ink, 2.2)
  stroke_path(pen, mole_path(voyage.harbor), "#d8bf7c", 1.8)
}

// Depths are written as on any chart, in meters with the tenths small and low.
fn paint_soundings(pen: Pen, voyage: Voyage) {
  for place in sounding_places() {
    (meters, tenths) = charted_depth(voyage.works.seabed.heights[cell_at(place)]) else continue
    write(pen, "{meters}", place, "italic 1.9px", sounding_ink, :right)
    write(pen, "{tenths}", place + vec2(0.05, 0.45), "italic 1.35px", sounding_ink, :left)
  }
}

// Staggered rows, shaken up a little, that keep clear of the harbor and the compass.
fn sounding_places() -> List<Point> {
  var places = List<Point>()
  for row in 0..9 {
    for column in 0..14 {
      shake = vec2(scatter(column, F64(row)), scatter(row, F64(column))) * 3.0
      place = vec2(24.0 + F64(column) * 7.3 + F64(row % 2) * 3.5, 2.5 + F64(row) * 8.0) + shake
      if (place - compass_center).length() > 10.0 { places.push(place) }
    }
  }

  places
}

// A chart rounds depths down, so that it never promises more water than there is.
fn charted_depth(ground: Int) -> (Int, Int)? {
  if ground > -10 { none } else { (-ground / 100, -ground % 100 / 10) }
}

test charted_depth {
  -279 => (2, 7)
  -10  => (0, 1)
  -9   => none
  150  => none
}

fn paint_marks(pen: Pen, voyage: Voyage) {
  pen.set_line_dash([0.25, 0.4])
  stroke_path(pen, edge_of(voyage.job.plan().outline), ink, 0.14)
  pen.set_line_dash([0.9, 0.45])
  stroke_path(pen, line_through(voyage.track), "{magenta}aa", 0.18)
  pen.set_line_dash(List<F64>())

  end = voyage.position()
  if voyage.ending == :home {
    fill_path(pen, disc(end, 0.5), magenta)
  } else {
    for arm in [vec2(0.8, 0.8), vec2(0.8, -0.8)] {
      stroke_path(pen, line_through([end - arm, end + arm]), magenta, 0.3)
    }
  }

  write(pen, "Harbor", voyage.harbor.center - vec2(0.0, 3.0), "italic 2px", ink, :center)
}

fn paint_compass(pen: Pen, center: Point) {
  stroke_path(pen, disc(center, 5.2), magenta, 0.12)
  for mark in 0..36 {
    outward = unit_toward(F64(mark) * tau / 36.0)
    stroke_path(pen, line_through([center + outward * 4.7, center + outward * 5.2]), magenta, 0.12)
  }

  for point in 0..4 {
    angle = F64(point) * tau / 4.0
    tip = center + unit_toward(angle) * 6.2
    fill_path(
      pen,
      line_through([center, tip, center + unit_toward(angle + tau / 8.0) * 1.3]),
      magenta,
    )
    stroke_path(
      pen,
      line_through([center, center + unit_toward(angle - tau / 8.0) * 1.3, tip]),
      magenta,
      0.08,
    )
  }

  write(pen, "N", center - vec2(0.0, 7.4), "2px", magenta, :center)
}

fn paint_border(pen: Pen, sea: Path2D) {
  pen.line_join = :miter
  pen.stroke_style = ink
  pen.line_width = 0.25
  pen.stroke_rect(-1.3, -1.3, F64(columns) + 2.6, F64(rows) + 2.6)
  stroke_path(pen, sea, ink, 0.7)
  pen.set_line_dash([4.0, 4.0])
  stroke_path(pen, sea, paper, 0.45)
  pen.set_line_dash(List<F64>())
}

fn paint_title(pen: Pen, voyage: Voyage, name: Str) {
  claim before hectares(cells) { cells == voyage.new_land() }

  land = hectares(voyage.new_land())
  write(pen, name, vec2(0.0, 77.6), "700 5px", ink, :left)
  note = "{land} of new land, from {voyage.works.laid.with_commas()} m³ of sand. Depths in meters at low water."
  write(pen, note, vec2(0.0, 82.2), "italic 2px", ink, :left)
}

fn paint_scale(pen: Pen, start: Point) {
  bar = line_through([start, start + vec2(30.0, 0.0)])
  stroke_path(pen, bar, ink, 0.7)
  stroke_path(pen, line_through([start + vec2(10.0, 0.0), start + vec2(20.0, 0.0)]), paper, 0.45)
  for step in 0..=3 {
    write(pen, "{step * 100}", start + vec2(F64(step) * 10.0, -1.6), "1.6px", ink, :center)
  }

  write(pen, "meters", start + vec2(15.0, 1.8), "italic 2px", ink, :center)
}

// A line that's too long for the sheet is squeezed.
fn write(pen: Pen, text: Str, place: Point, font: Str, color: Str, align: CanvasTextAlign) {
  pen.font = "{font} {serif}"
  pen.fill_style = color
  pen.text_align = align
  pen.fill_text(text, place.x, place.y, max_width: 76)
}
