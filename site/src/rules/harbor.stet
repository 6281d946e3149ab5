// The harbor is a round basin on the western shore, inside a stone mole that opens to the east.
import vectors { vec2 }
import ./grid { Point, angle_of }
import ./keel { Pose }
import ./shape { Shape }

pub const mole_radius = 10.0
pub const mole_gap = 0.62
pub const berth_radius = 7.0

pub data Harbor { center: Point }

pub fn Harbor.new(row: F64) -> Harbor { Harbor { center: vec2(12.0, row) } }

pub fn Harbor.mole(self) -> Shape { :horseshoe(@center, mole_radius, 0.7, 0.0, mole_gap) }

// The berth's ring marks the way in. Away from the mouth the harbor reaches right to the mole,
// since a boat can lie against that with its middle outside the ring.
pub fn Harbor.shelters(self, point: Point) -> Bool {
  offset = point - @center
  offset.length() <= berth_radius
    or (offset.length() <= mole_radius and angle_of(offset).abs() > mole_gap)
}

// A job starts well clear of the mouth, facing out to sea.
pub fn Harbor.departure(self) -> Pose { Pose { position: @center + vec2(21.0, 0.0), heading: 0.0 } }
