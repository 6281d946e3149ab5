import ./rules/keel { Pose }

const scrolled = Camera { corner: vec2(20.0, 0.0), scale: 10.0 }
const eastbound = Boat { pose: Pose { position: vec2(30.0, 30.0), heading: 0.0 } }

test "the spray goes on until everything that holds it has let go" {
  var controls = Controls()
  controls.hold(:keyboard("Space"), :spray)
  controls.hold(:pointer(1), :spray)
  controls.release(:pointer(1))
  expect controls.orders(scrolled, eastbound).is_spraying
  controls.release(:keyboard("Space"))
  expect not controls.orders(scrolled, eastbound).is_spraying
}

test "opposite controls cancel out" {
  var controls = Controls()
  controls.hold(:keyboard("KeyA"), :port)
  expect controls.orders(scrolled, eastbound).rudder == -1.0
  controls.hold(:keyboard("KeyD"), :starboard)
  expect controls.orders(scrolled, eastbound).rudder == 0.0
}

test "whichever of the pointer and the keys was used last has the nozzle" {
  var controls = Controls()
  controls.point_at(vec2(100.0, 50.0))
  expect controls.orders(scrolled, eastbound).aim == :at(vec2(30.0, 5.0))
  controls.hold(:keyboard("KeyL"), :swing_right)
  expect controls.orders(scrolled, eastbound).aim == :nudge(1.0, 0.0) and not controls.is_driving()
}
