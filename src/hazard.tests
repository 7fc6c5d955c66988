import ./opening { Side }
import ./samples { window }

fn window_at(sill_mm: Distance, door_distance_mm: Distance, width_mm: Side = 1000) -> Opening {
  var opening = window(width_mm)
  opening.location.sill_mm = sill_mm
  opening.location.door_distance_mm = door_distance_mm
  opening
}

test "a rule needs all of its conditions, and includes its limits" {
  rule = HazardRule { name: "large and low", max_sill_mm: 450, min_area_cm2: 12_000 }
  expect rule.covers(window_at(450, 3000))
  expect not rule.covers(window_at(451, 3000))
  expect not rule.covers(window_at(450, 3000, width_mm: 999))
}

test "a door is beside a door, whatever distance it was given" {
  rule = HazardRule { name: "beside a door", max_door_distance_mm: 300 }
  expect rule.covers(window_at(900, 300)) and not rule.covers(window_at(900, 301))
  expect rule.covers(Opening { ..window_at(900, 3000), kind: :door })
}

test "any one rule makes a hazard zone, and each is named" {
  rules = [
    HazardRule { name: "door", kind: :door },
    HazardRule { name: "bathroom", setting: :bathroom },
  ]
  var opening = window()
  expect not is_hazard_zone(rules, opening)
  opening.location.setting = :bathroom
  expect is_hazard_zone(rules, opening) and names_of_hazards(rules, opening) == ["bathroom"]
  opening.kind = :door
  expect names_of_hazards(rules, opening) == ["door", "bathroom"]
}

test "a rule with no conditions covers everything" (opening: Opening) {
  expect is_hazard_zone([HazardRule { name: "everywhere" }], opening)
  expect not is_hazard_zone([], opening)
}
