import ./opening { Side }
import ./samples { size }

// The pane was to be 1000 mm wide.
fn cause_for(pane_mm: Side, opening_mm: Side, opening_was_altered: Bool) -> Cause? {
  cause_of_misfit(size(1000), Inspection {
    pane: size(pane_mm),
    opening: size(opening_mm),
    opening_was_altered,
  })
}

test cause_for {
  1000, 1005, false => none
  1000, 995, false  => none
  1000, 1006, false => :mismeasured
  1000, 994, false  => :mismeasured
  998, 1004, false  => :mismeasured
  997, 1003, false  => :miscut
  1006, 1000, false => :miscut
  1000, 1100, true  => :change
  990, 1100, true   => :miscut
}

test "the shop is to blame if the cut and the measurement were both wrong" {
  expect cause_for(1010, 1100, false) == :miscut
}

test "two mistakes that cancel out need no remake" { expect cause_for(1050, 1050, false) is none }

test "a pane that was cut with its sides swapped is miscut" {
  found = Inspection {
    pane: size(1200, 1000),
    opening: size(1000, 1200),
    opening_was_altered: false,
  }

  expect cause_of_misfit(size(1000, 1200), found) == :miscut
}

test "the height counts too" {
  found = Inspection {
    pane: size(1000, 1200),
    opening: size(1000, 1206),
    opening_was_altered: false,
  }

  expect cause_of_misfit(size(1000, 1200), found) == :mismeasured
}
