// How deep the boat sits, and whether there's water enough under it. All depths are in centimeters.
import ./grid { Cell, Point, cell_at, unit_toward }
import ./sandworks { Load, Sandworks, hopper_capacity }

pub const empty_draft = 80
pub const full_draft = 200

// From the middle of the boat to either end of its keel, in cells.
pub const half_keel = 2.4

pub fn draft(aboard: Load) -> Int {
  claim if aboard == 0 { result == empty_draft }
  claim if aboard == hopper_capacity { result == full_draft }
  claim result == 80 + aboard / 75

  empty_draft + (full_draft - empty_draft) * aboard / hopper_capacity
}

pub proof fn a_loaded_boat_sits_deeper(lighter: Load, heavier: Load) {
  claim if heavier >= lighter { draft(heavier) >= draft(lighter) }
  claim if heavier >= lighter + 75 { draft(heavier) > draft(lighter) }
}

pub data Pose { position: Point, heading: F64 }

// A point on the boat's center line, this far ahead of its middle.
pub fn Pose.ahead(self, distance: F64) -> Point {
  claim identical(result.x, @position.x + @heading.cos() * distance)
  claim identical(result.y, @position.y + @heading.sin() * distance)

  @position + unit_toward(@heading) * distance
}

// The cells under five points along the keel, from stern to bow.
pub fn Pose.keel_cells(self) -> List<Cell> {
  claim result == [-2.4, -1.2, 0.0, 1.2, 2.4].map(distance => cell_at(@ahead(distance)))

  [-1.0, -0.5, 0.0, 0.5, 1.0].map(part => cell_at(@ahead(part * half_keel)))
}

// The cell where the keel is nearest to the bottom, and the water to spare there.
pub data Sounding { cell: Cell, clearance: Int }

pub fn Sounding.is_aground(self) -> Bool { @clearance < 0 }

pub spec fn has_water_enough(pose: Pose, works: Sandworks, water_level: Int) -> Bool {
  every cell in pose.keel_cells() {
    water_level - works.seabed.heights[cell] >= draft(works.aboard)
  }
}

pub fn sound(pose: Pose, works: Sandworks, water_level: Int) -> Sounding {
  claim result.is_aground() == not has_water_enough(pose, works, water_level)

  // The clearance is the least that there is anywhere along the keel.
  claim pose.keel_cells().has(result.cell)
  claim result.clearance == water_level - works.seabed.heights[result.cell] - draft(works.aboard)
  claim every cell in pose.keel_cells() {
    works.seabed.heights[cell] <= works.seabed.heights[result.cell]
  }

  cell = pose.keel_cells().max_by(cell => works.seabed.heights[cell]) else panic("no keel")
  Sounding { cell, clearance: water_level - works.seabed.heights[cell] - draft(works.aboard) }
}
