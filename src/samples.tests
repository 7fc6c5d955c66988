// Values that many tests start from.
import ./glass { Glass }
import ./opening { Address, Dimensions, Distance, Location, Opening, Side }
import ./order { Details, Measurers }
import ./person { Party }

pub fn size(width_mm: Side, height_mm: Side = 1200) -> Dimensions {
  Dimensions { width_mm, height_mm }
}

// A window that's well above the floor and far from a door.
pub fn window(width_mm: Side = 1000, height_mm: Side = 1200) -> Opening {
  location = Location {
    address: "1 Elm St",
    setting: :ordinary,
    sill_mm: 900,
    door_distance_mm: 3000,
  }

  Opening { kind: :window, size: size(width_mm, height_mm), location }
}

pub fn door() -> Opening { Opening { ..window(), kind: :door } }

pub fn window_of(glass: Glass, width_mm: Side = 1000, height_mm: Side = 1200) -> Details {
  Details { opening: window(width_mm, height_mm), glass }
}

// A window that's 1200 high, with this sill.
pub fn with_sill(sill_mm: Distance, glass: Glass = :annealed, width_mm: Side = 800) -> Details {
  var details = window_of(glass, width_mm)
  details.opening.location.sill_mm = sill_mm
  details
}

pub fn at_address(address: Address, take details: Details) -> Details {
  details.opening.location.address = address
  details
}

pub fn window_at(address: Address, glass: Glass, width_mm: Side = 800) -> Details {
  at_address(address, window_of(glass, width_mm))
}

pub fn measured_by(width: Party, height: Party) -> Measurers { Measurers { width, height } }
