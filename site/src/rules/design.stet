// A job that a player has drawn: its name, its outline and their limits.
import json { Json }
import unicode
import ./drawing { Drawing }

// In cells, each of which is a hundredth of a hectare.
pub const least_area = 150
pub const most_area = 800

pub const longest_name = 30
pub const default_name = "My island"

pub type Name = Text where 1 <= it.char_count() <= longest_name

// This is all that a link holds. Only a design can be played, kept or shared.
pub data Design { name: Name, drawing: Drawing } where least_area <= drawing.area() <= most_area
Design is Json

// Two jobs may have the same design, so each has an id to keep their results apart.
pub data DrawnJob { id: Text, design: Design }
DrawnJob is Json

pub type Limit = too_small | too_large

pub fn limit_missed(area: Int) -> Limit? {
  claim (result == :too_small) == (area < 150) and (result == :too_large) == (area > 800)

  if area < least_area { :too_small } else if area > most_area { :too_large } else { none }
}

pub fn name_from(typed: Str) -> Name {
  Name.of(Text(unicode.trim(typed).first_chars(longest_name))) else default_name
}

pub fn design_of(name: Name, drawing: Drawing) -> Design? {
  claim (result is not none) == (150 <= drawing.area() <= 800)
  claim if result is some(design) { design.name == name and design.drawing == drawing }

  if limit_missed(drawing.area()) is none { Design { name, drawing } } else { none }
}

// A minute, and 30 seconds a hectare, rounded up to a whole ten.
pub fn tide_seconds(area: Int) -> Int {
  claim result % 10 == 0 and (result - 10) * 100 < 60 * 100 + 30 * area <= result * 100

  (6000 + 30 * area).ceil_div(1000) * 10
}
