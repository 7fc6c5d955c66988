// Who pays for a remake, and how much.
import ./blame { Cause, Inspection }
import ./dispute { Reason }
import ./fit_terms {
  both_sides_fit, height_fits, was_miscut, was_wrong_height, was_wrong_width, width_fits,
}
import ./glass { Money }
import ./opening { Dimensions, Opening }
import ./order { Details, Measurers, Order, Pane }
import ./person { Party }
import ./refusal { Refusal }

pub data Debit {
  payer: Party,
  amount: Money,
  cause: Cause,
  cut_to: Dimensions,
  found: Inspection,
  debited_at: Moment,
  passes: List<Pass> = [],  // oldest first
}

// The owner moved a debit to another payer, because of a dispute that gave this `reason`.
pub data Pass { from: Party, to: Party, at: Moment, reason: Reason }

// Only its payer's dispute moves a debit, so each former payer has had theirs.
pub fn Debit.was_passed_from(self, party: Party) -> Bool { @passes.any(pass => pass.from == party) }

pub fn Debit.pass_to(edit self, to: Party, reason: Reason, now: Moment) {
  @passes.push(Pass { from: @payer, to, at: now, reason })
  @payer = to
}

// Returns the debit for remaking this order to the `wanted` details. The amount is the price of the
// glass that's wasted, so nobody pays extra because its replacement is larger or of better glass.
pub fn for_remake(original: Order, wanted: Details, found: Inspection, now: Moment) -> Debit {
  // A pane that doesn't fit can always be remade.
  claim if original.pane is not none and not both_sides_fit(found) { succeeds }

  // If the pane was ordered at just the size that the opening takes, nobody but the shop pays for
  // its not fitting.
  claim if succeeds and original.pane?.size == found.opening and result.payer != :shop {
    both_sides_fit(found)
  }

  // A wrong size is debited to the shop if it miscut, and otherwise only for a wrong figure.
  claim if succeeds
      and original.pane is some(cut)
      and not both_sides_fit(found)
      and not found.opening_was_altered {
    if was_miscut(cut.size, found) {
      result.payer == :shop
    } else {
      gave_wrong_figure(result.payer, cut, found)
    }
  }

  // A surveyor pays only for a figure that was their own, and wrong for an unaltered opening.
  claim if succeeds and result.payer != :shop and result.payer != :person(original.installer) {
    original.pane is some(cut)
      and gave_wrong_figure(result.payer, cut, found)
      and not found.opening_was_altered
  }

  // Nobody pays for a pane that the order could go on using, whatever has been typed into the order
  // since it was cut, and whatever has been done to its opening.
  claim if succeeds and original.pane is some(cut) {
    wanted.glass != cut.glass
      or (cut.glass == :tempered and wanted.opening.kind != original.details.opening.kind)
      or (cut.glass == :tempered and wanted.opening.location != original.details.opening.location)
      or not both_sides_fit(found)
  }

  // Nobody pays for less glass than the pane has, or for more than was ever cut.
  claim if succeeds and original.pane is some(cut) and cut.first_size.can_be_trimmed_to(cut.size) {
    cut.glass.price(cut.size) <= result.amount <= cut.glass.price(cut.first_size)
  }

  pane = original.pane else fail Refusal.not_cut
  misfit = blame.cause_of_misfit(pane.size, found)
  if misfit is none and not needs_another(pane, original.details, wanted) { fail Refusal.pane_fits }

  cause = misfit else :change
  payer: Party = match cause {
    :miscut => :shop
    :mismeasured => measurer_of_worst_side(pane, found)
    :change => :person(original.installer)
  }

  Debit {
    payer,
    amount: pane.glass.price(wasted_size(pane, found.opening)),
    cause,
    cut_to: pane.size,
    found,
    debited_at: now,
  }
}

// Glass that was trimmed off is wasted only so far as the opening needs it.
fn wasted_size(pane: Pane, opening: Dimensions) -> Dimensions {
  Dimensions {
    width_mm: max(pane.size.width_mm, min(opening.width_mm, pane.first_size.width_mm)),
    height_mm: max(pane.size.height_mm, min(opening.height_mm, pane.first_size.height_mm)),
  }
}

// That's the side on which the measured pane is furthest from the opening, or in a tie the width.
fn measurer_of_worst_side(pane: Pane, found: Inspection) -> Party {
  gaps = found.gaps()
  if gaps.width_mm >= gaps.height_mm { pane.measurers.width } else { pane.measurers.height }
}

// Whether a pane that fits has to be replaced to get the `wanted` details. Unless it's tempered,
// its order can be amended to another kind or location instead. The size is left out, since
// measuring an opening again seldom gives quite the same one.
fn needs_another(pane: Pane, ordered: Details, wanted: Details) -> Bool {
  is_moved = Opening { ..ordered.opening, size: wanted.opening.size } != wanted.opening
  wanted.glass != pane.glass or (is_moved and pane.glass is :tempered)
}

// A side that doesn't fit was cut to this party's figure, which was wrong.
spec fn gave_wrong_figure(party: Party, cut: Pane, found: Inspection) -> Bool {
  Measurers { width, height } = cut.measurers
  (width == party and not width_fits(found) and was_wrong_width(cut.size, found))
    or (height == party and not height_fits(found) and was_wrong_height(cut.size, found))
}
