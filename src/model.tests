// A plain model of one opening's orders, written from the rules that README.md gives. It calls none
// of the server's code, and has only two kinds of opening: a window, and a door that the shop's
// rules may make a hazard zone.
import ./glass { Glass }

// Few widths are used, so that they often match. They lie on both sides of each tolerance.
pub table Width | mm: Int {
  narrow        | 994
  low           | 997
  middle        | 1000
  high          | 1002
  wide          | 1006
}

pub data Wish { width: Width, is_door: Bool, glass: Glass }

pub type Step =
  | installer_amends(Wish)
  | shop_amends(Wish)
  | correct(Width, Bool)
  | confirm
  | approve
  | cut
  | make_doors_hazards(Bool)
  | remake(Wish, Width, Bool)

data CutPane { wish: Wish, measurer: Text }

// It follows the latest order, and starts with one that Ann has just submitted.
pub type Model {
  pub readonly wish: Wish = Wish { width: :middle, is_door: false, glass: :annealed },
  pub readonly measurer: Text = "ann",
  pub readonly owed_cents: Map<Text, Int> = Map.of_pairs([("ann", 0), ("sue", 0), ("shop", 0)]),
  is_surveyed: Bool = false,
  is_approved: Bool = false,
  is_cut: Bool = false,
  pane: CutPane? = none,
  doors_are_hazards: Bool = true,
}

pub fn Model.new() -> Model { Model {} }

pub fn Model.stage(self) -> Text {
  if @is_cut {
    "cut"
  } else if @is_approved {
    "approved"
  } else if @is_surveyed {
    "surveyed"
  } else {
    "submitted"
  }
}

// Returns whether the step is allowed.
pub fn Model.apply(edit self, step: Step) -> Bool {
  is_safe = not (@doors_are_hazards and @wish.is_door and @wish.glass is :annealed)
  match step {
    :installer_amends(wish) => return @change(wish, "ann")
    :shop_amends(wish) => return @change(wish, "shop")
    :correct(width, is_door) if @may_become(Wish { ..@wish, width, is_door }) => {
      @become(Wish { ..@wish, width, is_door }, "sue")
      @is_surveyed = true
    }
    :confirm if not @is_surveyed => @is_surveyed = true
    :approve if @is_surveyed and not @is_approved and is_safe => @is_approved = true
    :cut if @is_approved and not @is_cut and is_safe => {
      @is_cut = true
      if @pane?.wish.width != @wish.width { @pane = CutPane { wish: @wish, measurer: @measurer } }
    }
    :make_doors_hazards(are_hazards) => @doors_are_hazards = are_hazards
    :remake(wish, measured, was_altered) => return @remake(wish, measured, was_altered)
    else => return false
  }

  true
}

fn Model.change(edit self, wish: Wish, by: Str) -> Bool {
  if not @may_become(wish) { return false }
  @become(wish, by)
  true
}

fn Model.may_become(self, wish: Wish) -> Bool {
  if wish == @wish { return false }
  made = @pane?.wish else return true
  made.glass != :tempered and wish.glass == made.glass and wish.width.mm <= made.width.mm
}

fn Model.become(edit self, wish: Wish, by: Str) {
  if wish.width != @wish.width { @measurer = by }
  if wish.width != @wish.width or wish.is_door != @wish.is_door { @is_surveyed = false }
  @is_approved = false
  @is_cut = false
  @wish = wish
}

fn Model.remake(edit self, wish: Wish, measured: Width, was_altered: Bool) -> Bool {
  CutPane { wish: made, measurer } = @pane else return false
  fits = (measured.mm - wish.width.mm).abs() <= 5
  is_changed = wish.glass != made.glass
    or (made.glass is :tempered and wish.is_door != made.is_door)
    or (was_altered and wish.width != made.width)
  if fits and not is_changed { return false }

  is_miscut = (measured.mm - made.width.mm).abs() > 2
  payer: Text = if fits {
    "ann"
  } else if is_miscut {
    "shop"
  } else if was_altered {
    "ann"
  } else {
    measurer
  }

  rate = match made.glass {
    :annealed => 60
    :tempered => 120
    :laminated => 140
  }

  @owed_cents[payer] += (made.width.mm * 1200 * rate).ceil_div(10_000)

  @become(wish, "shop")
  @pane = none
  true
}
