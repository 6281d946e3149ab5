import vectors { vec2 }
import ./grid { center_of, columns }
import ./seabed { Seabed }

const pose = Pose { position: vec2(20.5, 10.5), heading: 0.0 }

test draft {
  0    => 80
  74   => 80
  75   => 81
  4500 => 140
  9000 => 200
}

test "the keel lies along the heading" {
  expect pose.keel_cells().map(cell => cell % columns) == [18, 19, 20, 21, 22]
  expect Pose { ..pose, heading: 1.57 }.keel_cells().map(cell => cell / columns)
    == [8, 9, 10, 11, 12]
}

type Tenths = Int where 30 <= it <= 690
type Degrees = Int where -1080 <= it <= 1080

// A cell's center is at most 0.71 from any point in it.
test "at any heading, the keel's cells lie along the center line, from stern to bow" (
  east: Tenths,
  south: Tenths,
  degrees: Degrees,
) {
  (position, heading) = (vec2(F64(east), F64(south)) / 10.0, F64(degrees).to_radians())
  cells = Pose { position, heading }.keel_cells()
  var last_ahead = -9.0
  for cell in cells {
    offset = center_of(cell) - position
    ahead = offset.x * heading.cos() + offset.y * heading.sin()
    abeam = offset.y * heading.cos() - offset.x * heading.sin()
    expect vec2(max(ahead.abs() - 2.4, 0.0), abeam).length() <= 0.71 and ahead > last_ahead - 1e-9
    last_ahead = ahead
  }
}

test "at any heading, there's no part of the keel that doesn't feel the bottom" (
  east: Tenths,
  south: Tenths,
  degrees: Degrees,
) {
  // The shift keeps a sample off the very edge of a cell, where either side would be right.
  position = vec2(F64(east), F64(south)) / 10.0 + vec2(0.0013, 0.0007)
  drawn = Pose { position, heading: F64(degrees).to_radians() }
  cells = drawn.keel_cells()
  for hundredths in -240..=240 {
    expect cells.has(cell_at(drawn.ahead(F64(hundredths) / 100.0)))
  }
}

test "water exactly as deep as the draft floats the boat, until it loads or the tide falls" {
  var works = Sandworks(Seabed(_ => -50, _ => -500))
  expect not sound(pose, works, 30).is_aground()
  expect sound(pose, works, 29).is_aground()
  _ = works.dig(0, 75)
  expect sound(pose, works, 30).is_aground()
}

test "a shoal grounds the boat only if it's under the keel" {
  (column, row) = (each(17..=23), each(9..=11))
  shoal = row * columns + column
  works = Sandworks(Seabed(cell => if cell == shoal { -60 } else { -300 }, _ => -500))
  is_under_keel = row == 10 and 18 <= column <= 22
  expect sound(pose, works, 0).clearance == if is_under_keel { -20 } else { 220 }
}

test "a boat is aground on a rock that's just ahead of its middle" {
  rock = 10 * columns + 21
  works = Sandworks(Seabed(_ => -300, cell => if cell == rock { 250 } else { -500 }))
  expect sound(Pose { ..pose, position: vec2(20.95, 10.5) }, works, 0).clearance == -330
}

test "a keel that lies over six cells feels them all" {
  expect Pose { ..pose, position: vec2(20.95, 10.5) }.keel_cells()
    == [18, 19, 20, 21, 22, 23].map(column => 10 * columns + column)
}

test "a bow that's just on the edge of a cell feels that cell" {
  touching = Pose { ..pose, position: vec2(3.6, 10.5) }
  expect touching.ahead(2.4).x == 6.0
  expect touching.keel_cells().map(cell => cell % columns) == [1, 2, 3, 4, 5, 6]
}
