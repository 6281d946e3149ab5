// How the page writes its numbers.
import vectors { vec2 }
import ./rules/grid { Point }
import ./rules/keel { Pose }

pub fn clock(seconds: Int) -> Text { "{seconds / 60}:{(seconds % 60).zero_pad(2)}" }

pub fn meters(centimeters: Int) -> Text {
  sign = if centimeters < 0 { "−" } else { "" }
  "{sign}{centimeters.abs() / 100}.{(centimeters.abs() % 100).zero_pad(2)} m"
}

// A cell is a hundred square meters.
pub fn hectares(cells: Int) -> Text { "{cells / 100}.{(cells % 100).zero_pad(2)} ha" }

pub fn place(point: Point) -> Text {
  "{(point.x * 10.0).to_fixed(0)} m east and {(point.y * 10.0).to_fixed(0)} m south"
}

// The heading is a compass's, with north at zero.
pub fn whereabouts(pose: Pose) -> Text {
  degrees = (pose.heading.to_degrees().round() + 90.0).floor_mod(360.0)
  "The dredger is {place(pose.position)}, heading {degrees.to_fixed(0)} degrees."
}

expect whereabouts(Pose { position: vec2(33.0, 4.52), heading: -3.14 })
  == "The dredger is 330 m east and 45 m south, heading 270 degrees."

expect hectares(305) == "3.05 ha"

test clock {
  150 => "2:30"
  9   => "0:09"
}

test meters {
  205 => "2.05 m"
  -3  => "−0.03 m"
}
