// Rounded shapes, from which outlines, reefs and sandbars are put together.
import ./grid { Point, angle_of, turn_between, unit_toward }

pub type Shape =
  | disc(center: Point, radius: F64)
  // A bar whose half width tapers from `start_width` to `end_width`.
  | spit(start: Point, end: Point, start_width: F64, end_width: F64)
  // A ring whose gap faces along the angle `mouth`, and spans `gap` radians on either side of it.
  | horseshoe(center: Point, radius: F64, half_width: F64, mouth: F64, gap: F64)

// How far a point is outside the shape. It's negative inside.
pub fn Shape.distance(self, point: Point) -> F64 {
  match self {
    :disc(center, radius) => (point - center).length() - radius
    :spit(start, end, start_width, end_width) => {
      along = ((point - start).dot(end - start) / (end - start).length_squared()).clamp(0.0, 1.0)
      (point - start.mix(end, along)).length() - (start_width + (end_width - start_width) * along)
    }
    :horseshoe(center, radius, half_width, mouth, gap) => {
      turn = turn_between(mouth, angle_of(point - center))
      nearest = center + unit_toward(mouth + max(turn.abs(), gap).copysign(turn)) * radius
      (point - nearest).length() - half_width
    }
  }
}

// The distance to several shapes that have run together like drops of water.
pub fn distance_to_all(shapes: [Shape], point: Point) -> F64 {
  -shapes.sum(shape => (-shape.distance(point)).exp()).ln()
}
