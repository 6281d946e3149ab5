import ./rules/keel { Pose }
import ./rules/voyage { Voyage, loaded_over }

const scrolled = Camera { corner: vec2(20.0, 0.0), scale: 10.0 }
const eastbound = Boat { pose: Pose { position: vec2(30.0, 30.0), heading: 0.0 } }

test "the spray goes on until everything that holds it has let go" {
  var controls = Controls()
  controls.hold(:keyboard("Space"), :spray)
  controls.hold(:pointer(1), :spray)
  controls.release(:pointer(1))
  expect controls.orders(scrolled, eastbound).is_spraying
  controls.release(:keyboard("Space"))
  expect not controls.orders(scrolled, eastbound).is_spraying
}

test "opposite controls cancel out" {
  var controls = Controls()
  controls.hold(:keyboard("KeyA"), :port)
  expect controls.orders(scrolled, eastbound).rudder == -1.0
  controls.hold(:keyboard("KeyD"), :starboard)
  expect controls.orders(scrolled, eastbound).rudder == 0.0
}

test "whichever of the pointer and the keys was used last has the nozzle" {
  var controls = Controls()
  controls.point_at(vec2(100.0, 50.0))
  expect controls.orders(scrolled, eastbound).aim == :at(vec2(30.0, 5.0))
  controls.hold(:keyboard("KeyL"), :swing_right)
  expect controls.orders(scrolled, eastbound).aim == :nudge(1.0, 0.0) and not controls.is_driving()
}

test "a finger whose lift was never heard doesn't steer, or keep the stick from the next" {
  var controls = Controls()
  controls.touch_stick(1, vec2(1.0, 0.0))
  controls.release_all()
  expect not controls.is_driving()

  controls.touch_stick(2, vec2(0.0, 1.0))
  expect controls.stick() == vec2(0.0, 1.0)

  // A new finger that's given the lost one's id is still the newest.
  controls.touch_stick(1, vec2(-1.0, 0.0))
  expect controls.stick() == vec2(0.0, 1.0)
}

fn aim_of(controls: Controls) -> Aim { controls.orders(scrolled, eastbound).aim }

test "the mouse and the keys take the nozzle from a finger, until a finger on the sea moves" {
  var controls = Controls()
  controls.touch_sea(1, vec2(100.0, 50.0))
  controls.point_at(vec2(300.0, 50.0))
  controls.touch_stick(2, vec2(0.0, 0.0))
  controls.release(:pointer(2))
  expect aim_of(controls) == :at(vec2(50.0, 5.0))
  controls.hold(:keyboard("KeyL"), :swing_right)
  expect aim_of(controls) == :nudge(1.0, 0.0)
  controls.slide_on_sea(1, vec2(110.0, 50.0))
  controls.release(:pointer(1))
  expect aim_of(controls) == :at(vec2(31.0, 5.0))
}

test "after a pause, a finger on the sea has no say until it moves, and then has its old turn" {
  var controls = Controls()
  controls.touch_sea(1, vec2(100.0, 50.0))
  if each(false, true) { controls.reset() } else { controls.release_all() }
  controls.touch_sea(2, vec2(200.0, 50.0))
  expect aim_of(controls) == :at(vec2(40.0, 5.0))
  controls.slide_on_sea(1, vec2(110.0, 50.0))
  expect aim_of(controls) == :at(vec2(31.0, 5.0))
}

fn run(edit controls: Controls, edit voyage: Voyage, ticks: Int) {
  for _ in 0..ticks {
    voyage.advance(controls.orders(scrolled, voyage.dredger.boat))
    controls.shut_doors_if_empty(voyage.works.aboard)
  }
}

// A full boat, 60 ticks after its doors were opened.
fn half_dumped() -> (Controls, Voyage) {
  var controls = Controls(), voyage = loaded_over(9000, _ => -500)
  controls.toggle_pump()
  controls.toggle_doors(voyage.works.aboard)
  run(edit controls, edit voyage, 60)
  (controls, voyage)
}

test "the doors shut in the tick that empties the hopper" {
  var (controls, voyage) = half_dumped()
  run(edit controls, edit voyage, 59)
  expect controls.is_dumping and voyage.works.aboard == 75
  run(edit controls, edit voyage, 1)
  expect not controls.is_dumping and not controls.is_pumping and voyage.works.aboard == 0
}

test "a second press keeps the rest aboard, and leaves the pump off" {
  var (controls, voyage) = half_dumped()
  controls.toggle_doors(voyage.works.aboard)
  run(edit controls, edit voyage, 60)
  expect not controls.is_dumping and not controls.is_pumping and voyage.works.aboard == 4500
}

test "starting the pump shuts the doors, and digs" {
  var (controls, voyage) = half_dumped()
  controls.toggle_pump()
  run(edit controls, edit voyage, 60)
  expect not controls.is_dumping and voyage.works.aboard == 4500 + 60 * 30
}
