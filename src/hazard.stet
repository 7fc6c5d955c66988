// The shop's rules for hazard zones, where people could fall through the glass.
import json { Json }
import server/store
import ./opening { Distance, Kind, Opening, Setting }
import ./person { Name }

pub type AreaCm2 = Int where 0 <= it <= 4_000_000  // the largest pane

// A rule covers the openings that meet all of the conditions that it has. Each limit is inclusive.
pub data HazardRule {
  name: Name,
  kind: Kind? = none,
  setting: Setting? = none,
  max_sill_mm: Distance? = none,
  max_door_distance_mm: Distance? = none,
  min_area_cm2: AreaCm2? = none,
}

pub HazardRule is Json

pub type HazardRules = List<HazardRule> where it.size <= 100, "must have at most 100 rules"

// The shop's rules as they stand. `revision` goes up by one with each list that's accepted.
pub data RuleList { revision: Int, rules: HazardRules }
pub RuleList is Json

// Older data has the rules alone.
pub RuleList is store.Row {
  version = 2
  fn upgrade(take old: HazardRules) -> RuleList { RuleList { revision: 1, rules: old } }
}

pub fn HazardRule.covers(self, opening: Opening) -> Bool {
  Opening { kind, size, location } = opening
  if @kind is some(wanted) and kind != wanted { return false }
  if @setting is some(wanted) and location.setting != wanted { return false }
  if @max_sill_mm is some(limit) and location.sill_mm > limit { return false }
  if @min_area_cm2 is some(limit) and size.area_mm2() < limit * 100 { return false }

  // Glass in a door is at a door, whatever distance was given for it.
  if @max_door_distance_mm is some(limit)
      and kind is :window
      and location.door_distance_mm > limit {
    return false
  }

  true
}

pub fn is_hazard_zone(rules: [HazardRule], opening: Opening) -> Bool {
  claim result == any rule in rules { meets(opening, rule) }

  rules.any(rule => rule.covers(opening))
}

// The names of the rules that put this opening in a hazard zone.
pub fn names_of_hazards(rules: [HazardRule], opening: Opening) -> List<Text> {
  rules.filter(rule => rule.covers(opening)).map(rule => Text(rule.name))
}

spec fn meets(opening: Opening, rule: HazardRule) -> Bool {
  location = opening.location
  (rule.kind is none or rule.kind == opening.kind)
    and (rule.setting is none or rule.setting == location.setting)
    and (if rule.max_sill_mm is some(limit) { location.sill_mm <= limit } else { true })
    and (if rule.max_door_distance_mm is some(limit) {
      opening.kind is :door or location.door_distance_mm <= limit
    } else {
      true
    })
    and (if rule.min_area_cm2 is some(limit) {
      opening.size.width_mm * opening.size.height_mm >= limit * 100
    } else {
      true
    })
}

// Making a pane lower, larger or nearer to a door never takes it out of a hazard zone.
pub proof fn a_riskier_opening_is_still_a_hazard(
  rules: [HazardRule],
  opening: Opening,
  riskier: Opening,
) {
  require riskier.kind == opening.kind and riskier.location.setting == opening.location.setting
  require riskier.location.sill_mm <= opening.location.sill_mm
  require riskier.location.door_distance_mm <= opening.location.door_distance_mm
  require riskier.size.width_mm >= opening.size.width_mm
  require riskier.size.height_mm >= opening.size.height_mm

  claim if is_hazard_zone(rules, opening) { is_hazard_zone(rules, riskier) }
}
