import ./grid { cell_at, cell_count }
import ./jobs { Job }

test "every job starts with its sand at rest, and its outline under water" {
  for job in Job.all {
    plan = job.plan()
    var seabed = first_seabed(plan)
    expect not seabed.slump()
    for cell in 0..cell_count {
      if distance_to_all(plan.outline, center_of(cell)) <= 0.0 {
        expect seabed.heights[cell] < plan.tide.high_water
      }
    }
  }
}

test "the harbor floats a full boat at low water" {
  for job in Job.all {
    plan = job.plan()
    expect first_seabed(plan).heights[cell_at(Harbor(plan.harbor_row).center)] <= -200
  }
}
