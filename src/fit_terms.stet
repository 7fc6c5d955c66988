// The terms in which claims say whether a pane fits. They're written from README.md, and share no
// code or constant with blame.stet's, so that one slip can't be in both.
import ./blame { Inspection }
import ./opening { Dimensions }

spec fn width_gap(a: Dimensions, b: Dimensions) -> Int {
  max(a.width_mm - b.width_mm, b.width_mm - a.width_mm)
}

spec fn height_gap(a: Dimensions, b: Dimensions) -> Int {
  max(a.height_mm - b.height_mm, b.height_mm - a.height_mm)
}

pub spec fn width_fits(found: Inspection) -> Bool { width_gap(found.pane, found.opening) <= 5 }
pub spec fn height_fits(found: Inspection) -> Bool { height_gap(found.pane, found.opening) <= 5 }
pub spec fn both_sides_fit(found: Inspection) -> Bool { width_fits(found) and height_fits(found) }

pub spec fn was_miscut(cut_to: Dimensions, found: Inspection) -> Bool {
  width_gap(found.pane, cut_to) > 2 or height_gap(found.pane, cut_to) > 2
}

// A figure is wrong if a pane that's cut well to it may still not fit.
pub spec fn was_wrong_width(cut_to: Dimensions, found: Inspection) -> Bool {
  width_gap(cut_to, found.opening) > 3
}

pub spec fn was_wrong_height(cut_to: Dimensions, found: Inspection) -> Bool {
  height_gap(cut_to, found.opening) > 3
}
