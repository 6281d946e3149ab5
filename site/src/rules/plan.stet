// What any job is made of: its tide, its harbor, its outline and what's on its seabed.
import ./outline { Outline }
import ./shape { Shape }
import ./tide { Tide }

// A crest is a height in centimeters above low water.
pub type Feature = sandbar(Shape, crest: F64) | reef(Shape, crest: F64) | deep_sand(Shape)

// `sand_depth` is how much sand covers the rock, away from any feature.
pub data Plan {
  tide: Tide,
  harbor_row: F64,
  outline: Outline,
  features: List<Feature> = [],
  sand_depth: F64 = 260.0,
}
