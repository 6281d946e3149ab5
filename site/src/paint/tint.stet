// Soft washes of color with one pixel for each cell, which are stretched over the sea.
import browser
import vectors { Vec3, vec3 }
import /site/src/rules/grid { Cell, cell_count, columns, neighbor, rows }
import /site/src/rules/seabed { Seabed }
import ./pen { scatter }

// Red, green and blue, from 0 to 255.
type Color = Vec3<F64>

// The water's color at the surface, and at each meter below it.
const water_colors: List<Color> = [
  vec3(176.0, 226.0, 204.0),
  vec3(96.0, 205.0, 196.0),
  vec3(48.0, 172.0, 187.0),
  vec3(30.0, 139.0, 171.0),
  vec3(24.0, 108.0, 151.0),
  vec3(21.0, 83.0, 130.0),
  vec3(19.0, 64.0, 109.0),
  vec3(17.0, 50.0, 90.0),
]

const sunken_rock: Color = vec3(34.0, 66.0, 84.0)
const mottling = List.filled_by(cell_count, cell => 0.3 + 0.22 * scatter(cell, 7.0))

pub fn water_tint(seabed: Seabed, water_level: Int) -> OffscreenCanvas {
  var pixels = List<u8>()
  for cell in 0..cell_count {
    // Rock shows through thin sand in patches, which tells the player where not to dig.
    bareness = (1.0 - F64(min(seabed.sand_at(cell), 110)) / 110.0) * mottling[cell]
    color = water_color(water_level - seabed.heights[cell]).mix(sunken_rock, bareness)
    add_pixel(edit pixels, color * (1.0 + 0.2 * sunlight(seabed, cell)), 1.0)
  }

  picture_of(pixels)
}

// White on the slopes that face the sun and brown on the others, to lay over the land.
pub fn relief_tint(seabed: Seabed) -> OffscreenCanvas {
  var pixels = List<u8>()
  for cell in 0..cell_count {
    light = sunlight(seabed, cell)
    color = if light > 0.0 { vec3(255.0, 252.0, 235.0) } else { vec3(84.0, 52.0, 30.0) }
    add_pixel(edit pixels, color, 0.3 * light.abs())
  }

  picture_of(pixels)
}

fn water_color(depth: Int) -> Color {
  centimeters = depth.clamp(0, 699)
  meters = centimeters / 100
  water_colors[meters].mix(water_colors[meters + 1], F64(centimeters % 100) / 100.0)
}

// From -1 to 1, by how much the ground faces the sun, which is in the northwest.
fn sunlight(seabed: Seabed, cell: Cell) -> F64 {
  behind = neighbor(cell, :south_east) else cell
  in_front = neighbor(cell, :north_west) else cell
  (F64(seabed.heights[behind] - seabed.heights[in_front]) / 170.0).clamp(-1.0, 1.0)
}

fn add_pixel(edit pixels: List<u8>, color: Color, opacity: F64) {
  pixels.push(byte(color.x))
  pixels.push(byte(color.y))
  pixels.push(byte(color.z))
  pixels.push(byte(opacity * 255.0))
}

fn byte(amount: F64) -> u8 { u8(amount.to_int_clamped(0, 255)) }

fn picture_of(pixels: [u8]) -> OffscreenCanvas {
  picture = OffscreenCanvas(columns, rows)
  pen = picture.get_context("2d") else panic("a new canvas has a 2D context")
  pen.put_image_data(ImageData(Uint8ClampedArray(pixels), columns, sh: rows), 0, 0)
  picture
}
