// Small drawing steps that the other files here share.
import browser
import math { tau }
import /site/src/rules/grid { Point, cell_count }
import /site/src/rules/outline { Outline }
import ./contour { contours }

pub type Pen = CanvasRenderingContext2D

// The edge of all that's higher than `level`, with its corners rounded off.
pub fn ground_above(heights: [Int], level: Int) -> Path2D {
  path = Path2D()
  for points in contours(heights, level) {
    start = points[points.size - 1].mix(points[0], 0.5)
    path.move_to(start.x, start.y)
    for i, corner in points {
      end = corner.mix(points[(i + 1) % points.size], 0.5)
      path.quadratic_curve_to(corner.x, corner.y, end.x, end.y)
    }

    path.close_path()
  }

  path
}

pub fn edge_of(outline: Outline) -> Path2D {
  insideness =
    List.filled_by(cell_count, cell => (-100.0 * outline.distance(cell)).to_int_clamped())
  ground_above(insideness, 0)
}

pub fn fill_path(pen: Pen, path: Path2D, color: Str) {
  pen.fill_style = color
  pen.fill(path, :nonzero)
}

pub fn stroke_path(pen: Pen, path: Path2D, color: Str, width: F64) {
  pen.stroke_style = color
  pen.line_width = width
  pen.stroke(path)
}

pub fn disc(center: Point, radius: F64) -> Path2D {
  path = Path2D()
  add_disc(path, center, radius)
  path
}

pub fn add_disc(path: Path2D, center: Point, radius: F64) {
  path.move_to(center.x + radius, center.y)
  path.arc(center.x, center.y, radius, 0, tau)
}

pub fn line_through(points: [Point]) -> Path2D {
  path = Path2D()
  for point in points { path.line_to(point.x, point.y) }

  path
}

// A number from 0 to 1 that looks random, but is the same in every frame.
pub fn scatter(number: Int, salt: F64) -> F64 {
  ((F64(number) * 12.9898 + salt * 78.233).sin() * 43758.5453).floor_mod(1.0)
}
