// Turns a job's plan into the seabed that it starts with.
import extra/perlin { Noise }
import ./grid { Cell, Point, center_of }
import ./harbor { Harbor, mole_radius }
import ./plan { Plan }
import ./seabed { Seabed }

// In centimeters above low water.
const sea_floor = -190.0
const shoal_crest = -15.0
const basin_floor = -230.0
const mole_crest = 250.0

const swells = Noise { grid_spacing: 34.0, seed: 11, octaves: 3 }
const crags = Noise { grid_spacing: 6.0, seed: 5, octaves: 2 }

pub fn first_seabed(plan: Plan) -> Seabed {
  Seabed(
    cell => sand_top(plan, cell).round().to_int_clamped(),
    cell => rock_top(plan, center_of(cell)).round().to_int_clamped(),
  )
}

// The harbor's row shifts the pattern, so that each job has its own.
fn swell(plan: Plan, point: Point) -> F64 {
  swells.sample(point.x + 90.0 * plan.harbor_row, point.y)
}

fn floor_at(plan: Plan, point: Point) -> F64 { sea_floor + 90.0 * swell(plan, point) }

// The outline is marked on a shoal, as a real one would be, since that takes less sand to fill.
fn sand_top(plan: Plan, cell: Cell) -> F64 {
  point = center_of(cell)
  ripple = 22.0 * swell(plan, point * 2.0)
  shoal = slope_from(shoal_crest, plan.outline.distance(cell), 22.0)
  beach = slope_from(60.0, point.x - shoreline(point.y), 30.0)
  var height = max(floor_at(plan, point), max(shoal, beach) + ripple)
  for feature in plan.features {
    if feature is :sandbar(shape, crest) {
      height = max(height, slope_from(crest, shape.distance(point), 26.0) + ripple)
    }
  }

  from_harbor = (point - Harbor(plan.harbor_row).center).length()
  min(height, basin_floor + 30.0 * max(from_harbor - mole_radius + 3.0, 0.0))
}

fn rock_top(plan: Plan, point: Point) -> F64 {
  crag = crags.sample(point.x, point.y)
  var height = floor_at(plan, point) - sand_depth(plan, point)
  for feature in plan.features {
    if feature is :reef(shape, crest) {
      height = max(height, slope_from(crest, shape.distance(point) + crag, 95.0) + 70.0 * crag)
    }
  }

  harbor = Harbor(plan.harbor_row)
  mole = slope_from(mole_crest, harbor.mole().distance(point), 600.0)
  if (point - harbor.center).length() < mole_radius { return max(mole, basin_floor) }
  cliffs = min(150.0 * (shoreline(point.y) + crag - point.x), 420.0 + 140.0 * crag)
  max(height, max(mole, cliffs))
}

fn sand_depth(plan: Plan, point: Point) -> F64 {
  var depth = plan.sand_depth
  for feature in plan.features {
    if feature is :deep_sand(shape) {
      depth = max(depth, (-90.0 * shape.distance(point)).clamp(0.0, 600.0))
    }
  }

  depth
}

// The column at which the mainland meets the sea.
fn shoreline(row: F64) -> F64 { 9.0 + 3.5 * swells.sample(0.0, row * 1.5) }

// Level inside a shape, and falling by `steepness` for each cell outside it.
fn slope_from(crest: F64, distance: F64, steepness: F64) -> F64 {
  crest - steepness * max(distance, 0.0)
}
