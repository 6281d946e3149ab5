// Paints the water, the shoals and the land.
import browser
import /site/src/rules/grid { cell_at, cell_count, center_of, columns, rows }
import /site/src/rules/seabed { Seabed }
import /site/src/rules/voyage { Voyage }
import ./pen { Pen, fill_path, ground_above, scatter, stroke_path }
import ./tint { relief_tint, water_tint }

// Grass takes hold this many centimeters above high water.
const dune_height = 90

pub fn paint_water(pen: Pen, voyage: Voyage, seconds: F64) {
  pen.draw_image(water_tint(voyage.works.seabed, voyage.water_level()), 0, 0, columns, rows)
  for level in [-450, -300, -150] {
    stroke_path(pen, ground_above(voyage.works.seabed.heights, level), "#ffffff14", 0.12)
  }

  paint_wavelets(pen, seconds)
  paint_shallows(pen, voyage)
}

// Each wavelet drifts with the ebb, and swells and fades in its own time.
fn paint_wavelets(pen: Pen, seconds: F64) {
  wavelets = Path2D()
  for i in 0..150 {
    age = (seconds / 5.0 + scatter(i, 1.0)).floor_mod(1.0)
    (x, y) = (scatter(i, 2.0) * F64(columns) + age * 2.5, scatter(i, 3.0) * F64(rows))
    half = 3.2 * age * (1.0 - age)
    wavelets.move_to(x - half, y)
    wavelets.quadratic_curve_to(x, y + half * 0.5, x + half, y)
  }

  stroke_path(pen, wavelets, "#ffffff30", 0.14)
}

// Hatches the water that's shallower than the boat's draft, so it spreads as the hopper fills.
fn paint_shallows(pen: Pen, voyage: Voyage) {
  shallows = ground_above(voyage.works.seabed.heights, voyage.water_level() - voyage.draft())
  pen.fill_style = hatching(pen)
  pen.fill(shallows, :nonzero)
  stroke_path(pen, shallows, "#ff6a4dcc", 0.16)
}

// A pattern is much quicker to paint than long lines inside a clip.
fn hatching(pen: Pen) -> CanvasPattern {
  tile = OffscreenCanvas(8, 16)
  brush = tile.get_context("2d") else panic("a new canvas has a 2D context")
  brush.fill_style = "#ff5030a0"
  brush.fill_rect(0, 7, 8, 3)
  pattern = pen.create_pattern(tile, "repeat") else panic("the tile is ready")
  pattern.set_transform(a: 0.04, b: -0.04, c: 0.04, d: 0.04)
  pattern
}

pub fn paint_land(pen: Pen, seabed: Seabed, high_water: Int, water_level: Int, seconds: F64) {
  shore = ground_above(seabed.heights, water_level)
  stroke_path(pen, shore, "#ffffff40", 1.5 + 0.5 * (seconds * 1.6).sin())
  stroke_path(pen, shore, "#ffffffd0", 0.55 + 0.15 * (seconds * 1.6 + 1.0).sin())
  fill_path(pen, shore, "#bf9c68")
  fill_path(pen, ground_above(seabed.heights, high_water), "#f7e3ae")

  pen.save()
  pen.clip(shore, :nonzero)
  fill_path(pen, bare_rock(seabed), "#8b8d88")
  fill_path(pen, ground_above(seabed.heights, high_water + dune_height), "#b9cc7e")
  fill_path(pen, ground_above(seabed.heights, high_water + 2 * dune_height + 50), "#8fb56b")
  pen.draw_image(relief_tint(seabed), 0, 0, columns, rows)
  pen.restore()
}

fn bare_rock(seabed: Seabed) -> Path2D {
  ground_above(List.filled_by(cell_count, cell => -seabed.sand_at(cell)), -12)
}
