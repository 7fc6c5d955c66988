// An order for one opening's glass, and the steps that it goes through.
import json { Json }
import ./glass { Glass }
import ./hazard { HazardRules }
import ./opening { Opening }
import ./person { Party }
import ./refusal { Refusal }

// What is ordered.
pub data Details { opening: Opening, glass: Glass }
pub Details is Json

pub type Stage = submitted | surveyed | approved
pub Stage is Json

pub data Order {
  installer: Text,
  details: Details,
  measurer: Party,  // whoever supplied the size that's in `details`
  stage: Stage = :submitted,
  surveyor: Text? = none,  // whoever checked the opening that's in `details`
  revision: Int = 1,       // goes up with each step
} where surveyor is not none or stage is :submitted

pub fn submit(installer: Str, details: Details) -> Order {
  Order { installer, details, measurer: :person(installer) }
}

// Changes the details on behalf of the installer or the shop.
pub fn Order.amend(edit self, details: Details, by: Party) {
  @check_change(details)
  @revise(details, by)
}

// The size stays the responsibility of whoever supplied it.
pub fn Order.confirm(edit self, surveyor: Str) {
  if @stage is not :submitted { fail Refusal.already_surveyed }
  @surveyor = surveyor
  @stage = :surveyed
}

pub fn Order.correct(edit self, opening: Opening, surveyor: Str) {
  @amend(Details { opening, glass: @details.glass }, :person(surveyor))
  @confirm(surveyor)
}

pub fn Order.approve(edit self, rules: HazardRules?) {
  // An order that's ready is never refused.
  claim succeeds
    == (old @stage is :surveyed
      and rules is some(known)
      and (@details.glass != :annealed or not hazard.is_hazard_zone(known, @details.opening)))

  if @stage is :submitted { fail Refusal.not_surveyed }
  if @stage is not :surveyed { fail Refusal.already_approved }
  @check_safety(rules)
  @stage = :approved
}

// A shop that has supplied no rules yet hasn't said that any opening is safe.
fn Order.check_safety(self, rules: HazardRules?) {
  known = rules else fail Refusal.no_hazard_rules
  if hazard.is_hazard_zone(known, @details.opening) and not @details.glass.is_safety {
    fail Refusal.needs_safety_glass
  }
}

fn Order.check_change(self, details: Details) {
  if details == @details { fail Refusal.unchanged }
}

// Replaces the details, and withdraws whatever was agreed about the old ones. A survey is of the
// opening, so it outlasts a change of glass.
fn Order.revise(edit self, details: Details, by: Party) {
  if details.opening.size != @details.opening.size { @measurer = by }
  if details.opening != @details.opening { @surveyor = none }
  @stage = if @surveyor is none { :submitted } else { :surveyed }
  @details = details
}
