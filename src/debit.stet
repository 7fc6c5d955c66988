// Who pays for a remake, and how much.
import ./blame { Cause, Inspection }
import ./glass { Money }
import ./opening { Dimensions, Opening }
import ./order { Details, Order, Pane }
import ./person { Party }
import ./refusal { Refusal }

pub data Debit {
  payer: Party,
  amount: Money,
  cause: Cause,
  cut_to: Dimensions,
  found: Inspection,
  debited_at: Moment,
}

// Returns the debit for remaking this order to the `wanted` details. The amount is the price of the
// pane that's wasted, so nobody pays extra because its replacement is larger or of better glass.
pub fn for_remake(original: Order, wanted: Details, found: Inspection, now: Moment) -> Debit {
  // A pane that doesn't fit can always be remade.
  claim if original.pane is some(cut) and blame.cause_of_misfit(cut.size, found) is not none {
    succeeds
  }

  // If the pane was ordered at just the size that the opening takes, nobody but the shop pays for
  // its not fitting.
  claim if succeeds and original.pane?.size == found.opening and result.payer != :shop {
    (found.pane.width_mm - found.opening.width_mm).abs() <= 5
      and (found.pane.height_mm - found.opening.height_mm).abs() <= 5
  }

  // A surveyor pays only for a size that was their own, and wrong for an opening that's unaltered.
  claim if succeeds and result.payer != :shop and result.payer != :person(original.installer) {
    original.pane is some(cut)
      and cut.measurer == result.payer
      and cut.size != found.opening
      and not found.opening_was_altered
  }

  // Nobody pays for a pane that the order could go on using, whatever has been typed into the order
  // since it was cut.
  claim if succeeds and original.pane is some(cut) and cut.glass != :tempered {
    wanted.glass != cut.glass
      or found.opening_was_altered
      or (found.pane.width_mm - found.opening.width_mm).abs() > 5
      or (found.pane.height_mm - found.opening.height_mm).abs() > 5
  }

  pane = original.pane else fail Refusal.not_cut
  misfit = blame.cause_of_misfit(pane.size, found)
  is_resized = found.opening_was_altered and found.opening != pane.size
  if misfit is none and not is_resized and not needs_another(pane, original.details, wanted) {
    fail Refusal.pane_fits
  }

  cause = misfit else :change
  payer: Party = match cause {
    :miscut => :shop
    :mismeasured => pane.measurer
    :change => :person(original.installer)
  }

  Debit {
    payer,
    amount: pane.glass.price(pane.size),
    cause,
    cut_to: pane.size,
    found,
    debited_at: now,
  }
}

// Whether a pane that fits has to be replaced to get the `wanted` details. Unless it's tempered,
// its order can be amended to another kind or location instead. The size is left out, since
// measuring an opening again seldom gives quite the same one.
fn needs_another(pane: Pane, ordered: Details, wanted: Details) -> Bool {
  is_moved = Opening { ..ordered.opening, size: wanted.opening.size } != wanted.opening
  wanted.glass != pane.glass or (is_moved and pane.glass is :tempered)
}
