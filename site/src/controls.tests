import ./rules/keel { Pose }

const scrolled = Camera { corner: vec2(20.0, 0.0), scale: 10.0 }
const eastbound = Boat { pose: Pose { position: vec2(30.0, 30.0), heading: 0.0 } }

test "the spray goes on until everything that holds it has let go" {
  var controls = Controls()
  controls.hold(:keyboard("Space"), :spray)
  controls.hold(:pointer(1), :spray)
  controls.release(:pointer(1))
  expect controls.orders(scrolled, eastbound).is_spraying
  controls.release(:keyboard("Space"))
  expect not controls.orders(scrolled, eastbound).is_spraying
}

test "opposite controls cancel out" {
  var controls = Controls()
  controls.hold(:keyboard("KeyA"), :port)
  expect controls.orders(scrolled, eastbound).rudder == -1.0
  controls.hold(:keyboard("KeyD"), :starboard)
  expect controls.orders(scrolled, eastbound).rudder == 0.0
}

test "whichever of the pointer and the keys was used last has the nozzle" {
  var controls = Controls()
  controls.point_at(vec2(100.0, 50.0))
  expect controls.orders(scrolled, eastbound).aim == :at(vec2(30.0, 5.0))
  controls.hold(:keyboard("KeyL"), :swing_right)
  expect controls.orders(scrolled, eastbound).aim == :nudge(1.0, 0.0) and not controls.is_driving()
}

test "a finger whose lift was never heard doesn't steer, or keep the stick from the next" {
  var controls = Controls()
  controls.touch_stick(1)
  controls.tilt_stick(1, vec2(1.0, 0.0))
  controls.release_all()
  expect not controls.is_driving()

  controls.touch_stick(2)
  controls.tilt_stick(2, vec2(0.0, 1.0))
  expect controls.stick() == vec2(0.0, 1.0)

  // A new finger that's given the lost one's id is still the newest.
  controls.touch_stick(1)
  controls.tilt_stick(1, vec2(-1.0, 0.0))
  expect controls.stick() == vec2(0.0, 1.0)
}
