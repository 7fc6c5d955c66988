// An order for one opening's glass, and the steps that it goes through. None of them is given a
// remade order, which `next_revision` in order_writes.stet refuses.
import json { Json }
import server/store
import ./glass { Glass }
import ./hazard { HazardRules }
import ./opening { Address, Dimensions, Opening }
import ./person { Party }
import ./refusal { Refusal }

// What is ordered.
pub data Details { opening: Opening, glass: Glass }
pub Details is Json

pub type Stage = submitted | surveyed | approved | cut | remade
pub Stage is Json

// Who supplied each side of a size.
pub data Measurers { width: Party, height: Party }

pub fn Measurers.both(party: Party) -> Measurers { Measurers { width: party, height: party } }

fn Measurers.people(self) -> List<Text> {
  var people = List<Text>()
  if @width is :person(id) { people.push(id) }
  if @height is :person(id) { people.push(id) }
  people
}

// The measurers once the size goes from `was` to `now`. A side that stays the same keeps its own.
fn Measurers.resized(self, was: Dimensions, now: Dimensions, by: Measurers) -> Measurers {
  Measurers {
    width: if now.width_mm == was.width_mm { @width } else { by.width },
    height: if now.height_mm == was.height_mm { @height } else { by.height },
  }
}

// What the shop cut a pane to. An order that's waiting for a trim has other details than these, so
// blame goes by this record.
pub data Pane {
  size: Dimensions,
  first_size: Dimensions,  // before any trim
  glass: Glass,
  measurers: Measurers,
  cutter: Text,
  cut_at: Moment,
}

pub data Order {
  installer: Text,
  details: Details,
  measurers: Measurers,  // of the size that's in `details`
  stage: Stage = :submitted,
  surveyor: Text? = none,  // whoever checked the opening that's in `details`
  pane: Pane? = none,      // the latest cut
  replaces: Text? = none,  // the order that this is a remake of
  replaced_by: Text? = none,
  revision: Int = 1,  // goes up with each step
}
  where surveyor is not none or stage is :submitted | :remade,
    // A tempered pane is never trimmed, so its order never goes back to an earlier stage.
    pane?.glass != :tempered or stage is :cut | :remade

// Older data has one `measurer` for a whole size.
pub Measurers is store.Row {
  version = 2
  fn upgrade(take old: Party) -> Measurers { Measurers.both(old) }
}

pub Order is store.Row { measurers as "measurer" }

// A pane that was saved with only its latest size counts as first cut at that size.
pub Pane is store.Row {
  version = 2
  fn upgrade(take old: PaneV1) -> Pane {
    PaneV1 { size, glass, measurers, cutter, cut_at } = take old
    Pane { size, first_size: size, glass, measurers, cutter, cut_at }
  }
}

data PaneV1 { size: Dimensions, glass: Glass, measurers: Measurers, cutter: Text, cut_at: Moment }
pub PaneV1 is store.Row { measurers as "measurer" }

pub fn submit(installer: Str, details: Details) -> Order {
  Order { installer, details, measurers: Measurers.both(:person(installer)) }
}

// The people who are the order's surveyor, or a measurer of the order or of its pane.
pub fn Order.named(self) -> List<Text> {
  claim every id: Text {
    result.has(id)
      == (@surveyor == id
        or @measurers.width == :person(id)
        or @measurers.height == :person(id)
        or @pane?.measurers.width == :person(id)
        or @pane?.measurers.height == :person(id))
  }

  var named = @measurers.people()
  if @surveyor is some(id) { named.push(id) }
  if @pane is some(pane) { named += pane.measurers.people() }
  named
}

// Changes the details on behalf of the installer or the shop.
pub fn Order.amend(edit self, details: Details, by: Party) {
  @check_change(details)
  if details.opening.location.address == @details.opening.location.address {
    @assign_changed_sides(details.opening.size, by)
  } else {
    @take_over(by)
  }

  @revise(details)
}

// Mends a mistyped address. It's still the same opening, so nothing is withdrawn. The address is
// one of the details, and so is frozen with them.
pub fn Order.readdress(edit self, address: Address) {
  if address == @details.opening.location.address { fail Refusal.unchanged }
  if @pane?.glass == :tempered { fail Refusal.frozen }
  @details.opening.location.address = address
}

// Each side stays the responsibility of whoever supplied it.
pub fn Order.confirm(edit self, surveyor: Str) {
  if @stage is not :submitted { fail Refusal.already_surveyed }
  @surveyor = surveyor
  @stage = :surveyed
}

// The surveyor answers only for the sides that they change, even if the address changes too.
pub fn Order.correct(edit self, opening: Opening, surveyor: Str) {
  details = Details { opening, glass: @details.glass }
  @check_change(details)
  @assign_changed_sides(opening.size, :person(surveyor))
  @revise(details)
  @confirm(surveyor)
}

pub fn Order.approve(edit self, rules: HazardRules?) {
  // An order that's ready is never refused.
  claim succeeds
    == (old @stage is :surveyed
      and rules is some(known)
      and (@details.glass != :annealed or not hazard.is_hazard_zone(known, @details.opening)))

  if @stage is :submitted { fail Refusal.not_surveyed }
  if @stage is not :surveyed { fail Refusal.already_approved }
  @check_safety(rules)
  @stage = :approved
}

// Safety is checked again, since the rules may have changed after the approval.
pub fn Order.record_cut(edit self, rules: HazardRules?, cutter: Str, now: Moment) {
  if @stage is :submitted | :surveyed { fail Refusal.not_approved }
  if @stage is not :approved { fail Refusal.already_cut }
  @check_safety(rules)

  // On a side that isn't trimmed, the measurement that was used is still the earlier cut's.
  size = @details.opening.size
  measurers = if @pane is some(earlier) {
    earlier.measurers.resized(earlier.size, size, @measurers)
  } else {
    @measurers
  }

  first_size = @pane?.first_size else size
  @pane = Pane { size, first_size, glass: @details.glass, measurers, cutter, cut_at: now }
  @stage = :cut
}

// Closes this order, whose id is `id`, and returns the one that replaces it. That's revised from
// this one, so the shop is responsible just for any side that's new, even at another address.
pub fn Order.close_for_remake(edit self, id: Str, replacement_id: Str, details: Details) -> Order {
  @stage = :remade
  @replaced_by = replacement_id

  var replacement = Order {
    installer: @installer,
    details: @details,
    measurers: @measurers,
    surveyor: @surveyor,
    replaces: id,
  }

  replacement.assign_changed_sides(details.opening.size, :shop)
  replacement.revise(details)
  replacement
}

// A shop that has supplied no rules yet hasn't said that any opening is safe.
fn Order.check_safety(self, rules: HazardRules?) {
  known = rules else fail Refusal.no_hazard_rules
  if hazard.is_hazard_zone(known, @details.opening) and not @details.glass.is_safety {
    fail Refusal.needs_safety_glass
  }
}

// A tempered pane can't be altered at all. Any other can be trimmed, which takes the order through
// its survey, approval and cutting again.
fn Order.check_change(self, details: Details) {
  if @pane is some(pane) {
    if pane.glass is :tempered { fail Refusal.frozen }
    if details.glass != pane.glass or not pane.size.can_be_trimmed_to(details.opening.size) {
      fail Refusal.needs_remake
    }
  }

  if details == @details { fail Refusal.unchanged }
}

// Makes `by` the measurer of each side that `size` changes. Call it before `revise` replaces the
// old size.
fn Order.assign_changed_sides(edit self, size: Dimensions, by: Party) {
  @measurers = @measurers.resized(@details.opening.size, size, Measurers.both(by))
}

// Whoever amends an order to another address is offering its figures for another opening, and so
// answers for them all, even those that were cut to.
fn Order.take_over(edit self, by: Party) {
  @measurers = Measurers.both(by)
  if edit @pane is some(pane) { pane.measurers = Measurers.both(by) }
}

// Replaces the details, and withdraws whatever was agreed about the old ones. A survey is of the
// opening, so it outlasts a change of glass.
fn Order.revise(edit self, details: Details) {
  if details.opening != @details.opening { @surveyor = none }
  @stage = if @surveyor is none { :submitted } else { :surveyed }
  @details = details
}
