import vectors { vec2 }

const origin = vec2(0.0, 0.0)

test "a spit tapers, and has round ends" {
  spit = Shape.spit(origin, vec2(10.0, 0.0), 4.0, 2.0)
  expect spit.distance(vec2(5.0, 0.0)) == -3.0
  expect spit.distance(vec2(13.0, 4.0)) == 3.0
}

test "a horseshoe is open at its mouth" {
  horseshoe = Shape.horseshoe(origin, 10.0, 2.0, 0.0, 0.5)
  expect horseshoe.distance(vec2(-10.0, 0.0)).is_near(-2.0, 1e-9)
  expect horseshoe.distance(vec2(10.0, 0.0)).is_near(2.948, 0.001)
}

test "shapes that nearly touch run together, and distant ones don't affect each other" {
  shapes = [Shape.disc(origin, 5.0), Shape.disc(vec2(11.0, 0.0), 5.0)]
  expect distance_to_all(shapes, vec2(5.5, 0.0)) < 0.0
  expect distance_to_all(shapes, vec2(-6.0, 0.0)).is_near(1.0, 0.001)
}
