import ./grid { Cell, cell_at, cell_count, center_of }
import ./jobs { Job }
import ./route { find_route }
import ./terrain { first_seabed }

// The search stays west of the mouth, so only the mole stops it.
test "all the water behind the mole is in the harbor" {
  plan = each(Job.all).plan()
  (harbor, heights) = (Harbor(plan.harbor_row), first_seabed(plan).heights)
  way_out = find_route(
    cell_at(harbor.center),
    cell => heights[cell] < plan.tide.high_water and center_of(cell).x < harbor.center.x + 6.0,
    cell => not harbor.shelters(center_of(cell)),
  )

  expect way_out is none
}

test "from the sea, the harbor begins at its dashed ring" {
  plan = each(Job.all).plan()
  (harbor, heights) = (Harbor(plan.harbor_row), first_seabed(plan).heights)
  for cell in 0..cell_count {
    offset = center_of(cell) - harbor.center
    if heights[cell] < plan.tide.high_water and (offset.x > 7.0 or offset.length() > 10.0) {
      expect not harbor.shelters(center_of(cell))
    }
  }

  expect harbor.shelters(harbor.center + vec2(6.9, 0.0))
  expect not harbor.shelters(harbor.center + vec2(7.1, 0.0))
}
