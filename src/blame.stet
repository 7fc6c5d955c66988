// Works out why a pane doesn't fit.
import json { Json }
import ./opening { Dimensions, Side }

// Both apply to each side, in either direction. The first is the larger, so that a pane which was
// cut well to a size that's nearly right still fits.
const fit_tolerance_mm = 5
const cut_tolerance_mm = 2

// What the shop found when it compared a pane with its opening.
pub data Inspection {
  pane: Dimensions,           // as it really is
  opening: Dimensions,        // the size that it takes now
  opening_was_altered: Bool,  // since the pane was ordered, so it says nothing about the old size
}

pub Inspection is Json

// Why a pane is remade.
pub type Cause = miscut | mismeasured | change
pub Cause is Json

// Returns none if the pane fits. `cut_to` is the size that the shop was asked for.
pub fn cause_of_misfit(cut_to: Dimensions, found: Inspection) -> Cause? {
  spec is_misfit = gap(found.pane, found.opening) > 5
  claim (result is not none) == is_misfit
  claim (result == :miscut) == (is_misfit and gap(found.pane, cut_to) > 2)
  claim if result == :change { found.opening_was_altered }

  // Nobody is blamed for a size that was right to within 3 mm, or for an opening that was altered.
  claim if result == :mismeasured {
    gap(cut_to, found.opening) > 3 and not found.opening_was_altered
  }

  if is_within(fit_tolerance_mm, found.pane, found.opening) { return none }
  if not is_within(cut_tolerance_mm, found.pane, cut_to) { return :miscut }
  if found.opening_was_altered { :change } else { :mismeasured }
}

pub fn side_fits(pane_mm: Side, opening_mm: Side) -> Bool {
  (pane_mm - opening_mm).abs() <= fit_tolerance_mm
}

fn is_within(tolerance_mm: Int, a: Dimensions, b: Dimensions) -> Bool {
  (a.width_mm - b.width_mm).abs() <= tolerance_mm
    and (a.height_mm - b.height_mm).abs() <= tolerance_mm
}

// The most by which a side differs.
spec fn gap(a: Dimensions, b: Dimensions) -> Int {
  max(
    max(a.width_mm - b.width_mm, b.width_mm - a.width_mm),
    max(a.height_mm - b.height_mm, b.height_mm - a.height_mm),
  )
}
