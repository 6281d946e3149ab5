import ./boat { Boat }
import ./grid { Cell, cell_at, cell_count, center_of, unit_toward }
import ./route { find_route }
import ./sandworks { Sandworks }
import ./stock_jobs { StockJob }
import ./terrain { first_seabed }

// The search stays west of the mouth, so only the mole stops it.
test "all the water behind the mole is in the harbor" {
  plan = each(StockJob.all).plan()
  (harbor, heights) = (Harbor(plan.harbor_row), first_seabed(plan).heights)
  way_out = find_route(
    cell_at(harbor.center),
    cell => heights[cell] < plan.tide.high_water and center_of(cell).x < harbor.center.x + 6.0,
    cell => not harbor.shelters(center_of(cell)),
  )

  expect way_out is none
}

test "from the sea, the harbor begins at its dashed ring" {
  plan = each(StockJob.all).plan()
  (harbor, heights) = (Harbor(plan.harbor_row), first_seabed(plan).heights)
  for cell in 0..cell_count {
    offset = center_of(cell) - harbor.center
    if heights[cell] < plan.tide.high_water and (offset.x > 7.0 or offset.length() > 10.0) {
      expect not harbor.shelters(center_of(cell))
    }
  }

  expect harbor.shelters(harbor.center + vec2(6.9, 0.0))
  expect not harbor.shelters(harbor.center + vec2(7.1, 0.0))
}

// Flings an empty boat from the middle of the harbor, with all the force of its spray and motor.
// Returns the farthest from the middle that it gets before it reaches the mouth.
fn ram_mole(harbor: Harbor, works: Sandworks, level: Int, course: F64, heading: F64) -> F64 {
  var boat = Boat { pose: Pose { position: harbor.center, heading } }, farthest = 0.0
  for _ in 0..6 * 60 {
    boat.push(unit_toward(course) * 11.6, 0.0, 0)
    boat.drag_through_water()
    _ = boat.travel(works, level)
    offset = boat.pose.position - harbor.center
    if offset.length() > 3.0 and angle_of(offset).abs() < mole_gap { break }
    farthest = max(farthest, offset.length())
  }

  farthest
}

// The claims only look at where the keel is at the end of each tick, so they would let a fast boat
// skip through a thin wall. The mole is the thinnest that a job begins with.
test "no boat gets through the mole, on any course or heading" {
  plan = each(StockJob.all).plan()
  (harbor, works) = (Harbor(plan.harbor_row), Sandworks(first_seabed(plan)))
  for course in 45..=315 by 3 {
    for heading in 0..180 by 10 {
      (toward, facing) = (F64(course).to_radians(), F64(heading).to_radians())
      expect 5.0 < ram_mole(harbor, works, plan.tide.high_water, toward, facing) < mole_radius
    }
  }
}
