// How deep the boat sits, and whether there's water enough under it. All depths are in centimeters.
import ./grid { Cell, Point, cell_at, unit_toward }
import ./sandworks { Load, Sandworks, hopper_capacity }

pub const empty_draft = 80
pub const full_draft = 200

// From the middle of the boat to either end of its keel, in cells.
pub const half_keel = 2.4

pub fn draft(aboard: Load) -> Int {
  claim if aboard == 0 { result == empty_draft }
  claim if aboard == hopper_capacity { result == full_draft }
  claim result == 80 + aboard / 75

  empty_draft + (full_draft - empty_draft) * aboard / hopper_capacity
}

pub proof fn a_loaded_boat_sits_deeper(lighter: Load, heavier: Load) {
  claim if heavier >= lighter { draft(heavier) >= draft(lighter) }
  claim if heavier >= lighter + 75 { draft(heavier) > draft(lighter) }
}

pub data Pose { position: Point, heading: F64 }

// A point on the boat's center line, this far ahead of its middle.
pub fn Pose.ahead(self, distance: F64) -> Point {
  claim identical(result.x, @position.x + @heading.cos() * distance)
  claim identical(result.y, @position.y + @heading.sin() * distance)

  @position + unit_toward(@heading) * distance
}

// Every cell that the keel lies over, from stern to bow.
pub fn Pose.keel_cells(self) -> List<Cell> {
  claim result.size > 0
  claim every cell in result {
    any distance: F64 {
      -2.4 <= distance <= 2.4 and cell == cell_at(@ahead(distance))
    }
  }

  // The stern, the bow, the middle and the points halfway between always feel the bottom.
  claim every distance in [-2.4, -1.2, 0.0, 1.2, 2.4] { result.has(cell_at(@ahead(distance))) }

  var cells = List<Cell>()
  for distance in keel_points(@position, unit_toward(@heading)) {
    cells.push_unique(cell_at(@ahead(distance)))
  }

  cells
}

// The edges of the cells cut the keel into pieces. This is how far ahead the middle of each one is,
// along with five fixed points, any of which may just touch a cell that has no piece in it.
fn keel_points(position: Point, forward: Point) -> List<F64> {
  claim result.size > 0
  claim every distance in result { -2.4 <= distance <= 2.4 }
  claim every distance in [-2.4, -1.2, 0.0, 1.2, 2.4] {
    any point in result { identical(point, distance) }
  }

  // There's one more piece than there are edges, and each has a point besides those five.
  spec crossings =
    edges_crossed(position.x, forward.x).size + edges_crossed(position.y, forward.y).size
  claim result.size == crossings + 1 + 5

  edges = edges_crossed(position.x, forward.x) + edges_crossed(position.y, forward.y)
  cuts = [-half_keel] + edges.sorted() + [half_keel]
  prove every cut in cuts { -2.4 <= cut <= 2.4 }
  middles = List.filled_by(cuts.size - 1, piece => (cuts[piece] + cuts[piece + 1]) / 2.0)
  prove every middle in middles { -2.4 <= middle <= 2.4 }
  (middles + [-half_keel, -half_keel / 2.0, 0.0, half_keel / 2.0, half_keel]).sorted()
}

// How far ahead of its middle the keel crosses from one column or row to the next. `middle` and
// `forward` are the parts of the boat's position and direction that lie along that axis.
fn edges_crossed(middle: F64, forward: F64) -> List<F64> {
  claim every distance in result { -2.4 <= distance <= 2.4 }

  [-2.0, -1.0, 0.0, 1.0, 2.0]
    .map(step => (middle.round() + step - middle) / forward)
    .filter(distance => distance.abs() < half_keel)
}

// The cell where the keel is nearest to the bottom, and the water to spare there.
pub data Sounding { cell: Cell, clearance: Int }

pub fn Sounding.is_aground(self) -> Bool { @clearance < 0 }

pub spec fn has_water_enough(pose: Pose, works: Sandworks, water_level: Int) -> Bool {
  every cell in pose.keel_cells() {
    water_level - works.seabed.heights[cell] >= draft(works.aboard)
  }
}

pub fn sound(pose: Pose, works: Sandworks, water_level: Int) -> Sounding {
  claim result.is_aground() == not has_water_enough(pose, works, water_level)

  // The clearance is the least that there is anywhere along the keel.
  claim pose.keel_cells().has(result.cell)
  claim result.clearance == water_level - works.seabed.heights[result.cell] - draft(works.aboard)
  claim every cell in pose.keel_cells() {
    works.seabed.heights[cell] <= works.seabed.heights[result.cell]
  }

  cell = pose.keel_cells().max_by(cell => works.seabed.heights[cell]) else panic("no keel")
  Sounding { cell, clearance: water_level - works.seabed.heights[cell] - draft(works.aboard) }
}
