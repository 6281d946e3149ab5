import ./grid { columns }

// Deep water, with a bank of this height from column 40 eastward.
fn sea_with_bank(height: Int) -> Sandworks {
  Sandworks(Seabed(_ => -300, cell => if cell % columns >= 40 { height } else { -900 }))
}

fn boat_at(x: F64, heading: F64 = 0.0) -> Boat {
  Boat { pose: Pose { position: vec2(x, 30.0), heading } }
}

// Returns the hardest knock on the way.
fn drive(edit boat: Boat, works: Sandworks, force: Point, seconds: Int) -> F64 {
  var hardest = 0.0
  for _ in 0..seconds * 60 {
    boat.push(force, 0.0, works.aboard)
    boat.drag_through_water()
    hardest = max(hardest, boat.travel(works, 0))
  }

  hardest
}

test "a bank that's just deep enough doesn't slow the boat at all" {
  var over_bank = boat_at(30.0), in_deep_water = boat_at(30.0)
  _ = drive(edit over_bank, sea_with_bank(-80), vec2(3.5, 0.0), 6)
  _ = drive(edit in_deep_water, sea_with_bank(-300), vec2(3.5, 0.0), 6)
  expect over_bank.pose.position.x > 50.0 and over_bank == in_deep_water
}

test "the boat plows slowly into a shoal, and can back out of it" {
  works = sea_with_bank(-60)
  var boat = boat_at(30.0)
  expect drive(edit boat, works, vec2(3.5, 0.0), 6) == 0.0
  expect sound(boat.pose, works, 0).is_aground() and boat.velocity.length() < 1.0
  _ = drive(edit boat, works, vec2(-3.5, 0.0), 12)
  expect not sound(boat.pose, works, 0).is_aground()
}

test "a wall stops the boat with a knock, and lets it slide along" {
  var boat = boat_at(30.0)
  expect drive(edit boat, sea_with_bank(200), vec2(7.0, 0.0), 3) > 3.0
  _ = drive(edit boat, sea_with_bank(200), vec2(7.0, 3.0), 6)
  expect boat.pose.position.x < 40.0 and boat.pose.position.y > 35.0
}

// The wall's cells touch only at their corners, so no wall could be thinner.
test "no boat gets through a diagonal wall that's one cell thick" {
  works = Sandworks(
    Seabed(_ => -300, cell => if cell % columns + cell / columns == 70 { 250 } else { -900 })
  )
  for degrees in 0..180 by 5 {
    for shift in 0..20 {
      var boat = boat_at(30.0 + F64(shift) / 20.0, heading: F64(degrees).to_radians())
      _ = drive(edit boat, works, vec2(8.2, 8.2), 6)
      expect boat.pose.position.x + boat.pose.position.y < 71.0
    }
  }
}

test "a boat that's high and dry doesn't move" {
  var boat = boat_at(50.0)
  _ = drive(edit boat, sea_with_bank(50), vec2(-7.0, 0.0), 2)
  expect boat.pose == boat_at(50.0).pose
}

test "the boat stays on the sea" {
  var boat = boat_at(10.0)
  _ = drive(edit boat, sea_with_bank(-300), vec2(-7.0, -7.0), 10)
  expect boat.pose.position == vec2(3.0, 3.0)
}

test "a corner stops a boat both ways, and leaves it spinning and afloat" {
  works = sea_with_bank(-300)
  corner = vec2(each(3.0, 125.0), each(3.0, 69.0))
  outward = (corner - vec2(64.0, 36.0)) / 10.0
  pose = Pose { position: corner - outward / 100.0, heading: outward.y.atan2(outward.x) }
  var boat = Boat { pose, velocity: outward, spin: 0.5 }
  expect boat.travel(works, 0) == 0.0 and not sound(boat.pose, works, 0).is_aground()
  expect (boat.pose.position, boat.velocity, boat.spin) == (corner, vec2(0.0, 0.0), 0.5)
}

test "a sideways push on the bow turns the boat that way, and moves a loaded one less" {
  var empty = boat_at(30.0), full = boat_at(30.0)
  empty.push(vec2(0.0, 6.0), 2.0, 0)
  full.push(vec2(0.0, 6.0), 2.0, hopper_capacity)
  expect empty.spin > full.spin > 0.0 and empty.velocity.y > full.velocity.y > 0.0
}
