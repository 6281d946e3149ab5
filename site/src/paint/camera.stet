// Which part of the sea fills the canvas. Sizes are in CSS pixels.
import vectors { vec2 }
import /site/src/rules/grid { Point, columns, rows }

// Any smaller, and the boat would be a speck on a phone.
const least_scale = 7.0

// `corner` is the place at the canvas's top left, and `scale` is the pixels in a cell.
pub data Camera { corner: Point, scale: F64 }

// Shows as much as will fill the canvas. The view crosses the sea just once while `focus` does, so
// on a wide screen it barely slides under the pointer.
pub fn Camera.new(size: Point, focus: Point) -> Camera {
  sea = vec2(F64(columns), F64(rows))
  scale = max(least_scale, max(size.x / sea.x, size.y / sea.y))
  Camera { corner: (sea - size / scale).times(focus.over(sea)), scale }
}

pub fn Camera.place_at(self, pixel: Point) -> Point { @corner + pixel / @scale }

test "a wide canvas shows the whole sea" {
  expect Camera(vec2(1280.0, 720.0), vec2(5.0, 70.0))
    == Camera { corner: vec2(0.0, 0.0), scale: 10.0 }
}

test "a narrow canvas keeps the focus in view, and never shows what's beyond the edge" {
  phone = vec2(400.0, 720.0)
  expect Camera(phone, vec2(32.0, 9.0)).place_at(vec2(100.0, 90.0)) == vec2(32.0, 9.0)
  expect Camera(phone, vec2(128.0, 9.0)).place_at(phone) == vec2(128.0, 72.0)
}
