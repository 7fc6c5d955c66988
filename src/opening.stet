// A window or a door that needs glass: its size, and where it is.
import json { Json }

// 20 m is more than any glassworks makes.
pub type Side = Int where 1 <= it <= 20_000
pub type Distance = Int where 0 <= it <= 1_000_000

// The size of a pane, or of the pane that an opening takes.
pub data Dimensions { width_mm: Side, height_mm: Side }

pub fn Dimensions.area_mm2(self) -> Int { @width_mm * @height_mm }

pub fn Dimensions.can_be_trimmed_to(self, other: Dimensions) -> Bool {
  other.width_mm <= @width_mm and other.height_mm <= @height_mm
}

pub type Kind = window | door
pub type Setting = ordinary | bathroom | stairway | balcony | poolside | overhead

pub type Address = Text
  where not it.is_blank() and it.char_count() <= 500, "must have 1 to 500 characters"

// No field has a default, since leaving one out could hide a hazard.
pub data Location {
  address: Address,
  setting: Setting,
  sill_mm: Distance,           // from the floor to the bottom of the glass
  door_distance_mm: Distance,  // from the nearest door to the edge of the glass
}

pub data Opening { kind: Kind, size: Dimensions, location: Location }

pub Dimensions is Json
pub Kind is Json
pub Setting is Json
pub Opening is Json
