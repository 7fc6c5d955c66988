// Works out why a pane doesn't fit.
import json { Json }
import ./fit_terms { both_sides_fit, was_miscut, was_wrong_height, was_wrong_width }
import ./opening { Dimensions }

// Both apply to each side, in either direction. The first is the larger, so that a pane which was
// cut well to a size that's nearly right still fits.
const fit_tolerance_mm = 5
const cut_tolerance_mm = 2

// What the shop found when it compared a pane with its opening.
pub data Inspection {
  pane: Dimensions,           // as it really is
  opening: Dimensions,        // the size that it takes now
  opening_was_altered: Bool,  // since the pane was ordered, so it says nothing about the old size
}

pub Inspection is Json

// How far apart two sizes are on each side.
pub data Gaps { width_mm: Int, height_mm: Int }

fn gaps_between(a: Dimensions, b: Dimensions) -> Gaps {
  Gaps { width_mm: (a.width_mm - b.width_mm).abs(), height_mm: (a.height_mm - b.height_mm).abs() }
}

fn Gaps.largest_mm(self) -> Int { max(@width_mm, @height_mm) }

// How far the pane is from its opening.
pub fn Inspection.gaps(self) -> Gaps { gaps_between(@pane, @opening) }

// Whether a side fits if it's this far from the opening's.
pub fn fits(gap_mm: Int) -> Bool { gap_mm <= fit_tolerance_mm }

// Why a pane is remade.
pub type Cause = miscut | mismeasured | change
pub Cause is Json

// Returns none if the pane fits. `cut_to` is the size that the shop was asked for.
pub fn cause_of_misfit(cut_to: Dimensions, found: Inspection) -> Cause? {
  claim (result is none) == both_sides_fit(found)
  claim (result == :miscut) == (not both_sides_fit(found) and was_miscut(cut_to, found))
  claim if result == :change { found.opening_was_altered }

  // Nobody is blamed for a size that was right to within 3 mm, or for an opening that was altered.
  claim if result == :mismeasured {
    (was_wrong_width(cut_to, found) or was_wrong_height(cut_to, found))
      and not found.opening_was_altered
  }

  if fits(found.gaps().largest_mm()) { return none }
  if gaps_between(found.pane, cut_to).largest_mm() > cut_tolerance_mm { return :miscut }
  if found.opening_was_altered { :change } else { :mismeasured }
}
