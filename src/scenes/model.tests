// A plain model of one opening's orders, written from the rules that README.md gives. It calls none
// of the server's code, and has only two kinds of opening: a window, and a door that the shop's
// rules may make a hazard zone. against_model.tests compares it with the server.
import ../glass { Glass }

// Few lengths are used, so that they often match. They lie on both sides of each tolerance.
pub table Length | mm: Int {
  shortest       | 994
  low            | 997
  middle         | 1000
  high           | 1002
  longest        | 1006
}

pub type Sides = [Length; 2]  // the width and the height
const both_sides = [0, 1]

pub type Street = elm | oak

pub data Wish { sides: Sides, is_door: Bool, street: Street, glass: Glass }

pub type Step =
  | installer_amends(Wish)
  | shop_amends(Wish)
  | installer_readdresses(Street)
  | shop_readdresses(Street)
  | correct(Sides, Bool)
  | confirm
  | approve
  | cut
  | make_doors_hazards(Bool)
  | remake(Wish, Sides, Bool)

pub data CutPane { wish: Wish, first_sides: Sides, measurers: List<Text> }

// A step in an order's history, and how it left the order.
pub data Done { step: Text, by: Text, stage: Text, wish: Wish }

pub type Payer = ann | sue | shop
pub type Appeal = dispute(Payer) | uphold | waive | pass(Payer)

// A debit, and what has become of it.
pub type Owed {
  pub readonly payer: Text,
  pub readonly cents: Int,
  pub readonly is_waived: Bool = false,
  pub readonly passes: Int = 0,
  is_sue_involved: Bool,
  objectors: List<Text> = [],
  is_open: Bool = false,
}

// Returns whether the appeal is allowed.
pub fn Owed.apply(edit self, appeal: Appeal) -> Bool {
  match appeal {
    :dispute(who) => {
      if who is :shop or who.name != @payer or @objectors.has(who.name) { return false }
      @objectors.push(who.name)
    }
    :uphold if @is_open => {}
    :waive if @is_open => @is_waived = true
    :pass(to) if @is_open and to.name != @payer and (to is not :sue or @is_sue_involved) => {
      @payer = to.name
      @passes += 1
    }
    else => return false
  }

  @is_open = appeal is :dispute(_)
  true
}

// It follows the latest order, and starts with one that Ann has just submitted.
pub type Model {
  pub readonly wish: Wish = Wish {
    sides: [:middle, :middle],
    is_door: false,
    street: :elm,
    glass: :annealed,
  },
  pub readonly measurers: List<Text> = ["ann", "ann"],
  pub readonly pane: CutPane? = none,
  pub readonly debits: List<Owed> = [],           // one for each order but the latest
  pub readonly histories: List<List<Done>> = [],  // one for each order, oldest first
  is_surveyed: Bool = false,
  is_approved: Bool = false,
  is_cut: Bool = false,
  doors_are_hazards: Bool = true,
}

pub fn Model.new() -> Model {
  var model = Model { histories: [[]] }
  model.note("submit", "ann")
  model
}

fn Model.note(edit self, step: Str, by: Str) {
  done = Done { step, by, stage: @stage(), wish: @wish }
  @histories[@histories.size - 1].push(done)
}

pub fn Model.stage(self) -> Text {
  if @is_cut {
    "cut"
  } else if @is_approved {
    "approved"
  } else if @is_surveyed {
    "surveyed"
  } else {
    "submitted"
  }
}

// Returns whether the step is allowed.
pub fn Model.apply(edit self, step: Step) -> Bool {
  earlier_wish = @wish
  if not @attempt(step) { return false }
  match step {
    :installer_amends(_) => @note("amend", "ann")
    :shop_amends(_) => @note("amend", "cy")
    :installer_readdresses(_) => @note("readdress", "ann")
    :shop_readdresses(_) => @note("readdress", "cy")
    :correct(_, _) => @note("correct", "sue")
    :confirm => @note("confirm", "sue")
    :approve => @note("approve", "cy")
    :cut => @note("cut", "cy")
    :make_doors_hazards(_) => {}
    :remake(_, _, _) => {
      closed = Done { step: "remake", by: "cy", stage: "remade", wish: earlier_wish }
      @histories[@histories.size - 1].push(closed)
      @histories.push([])
      @note("replace", "cy")
    }
  }

  true
}

fn Model.attempt(edit self, step: Step) -> Bool {
  is_safe = not (@doors_are_hazards and @wish.is_door and @wish.glass is :annealed)
  match step {
    :installer_amends(wish) => return @change(wish, "ann")
    :shop_amends(wish) => return @change(wish, "shop")
    :installer_readdresses(street) | :shop_readdresses(street) => {
      if street == @wish.street or @pane?.wish.glass == :tempered { return false }
      @wish.street = street
    }
    :correct(sides, is_door) if @may_become(Wish { ..@wish, sides, is_door }) => {
      @become(Wish { ..@wish, sides, is_door }, "sue")
      @is_surveyed = true
    }
    :confirm if not @is_surveyed => @is_surveyed = true
    :approve if @is_surveyed and not @is_approved and is_safe => @is_approved = true
    :cut if @is_approved and not @is_cut and is_safe => {
      @is_cut = true
      measurers = both_sides.map(side => match @pane {
        some(earlier) if earlier.wish.sides[side] == @wish.sides[side] => earlier.measurers[side]
        else => @measurers[side]
      })

      @pane = CutPane { wish: @wish, first_sides: @pane?.first_sides else @wish.sides, measurers }
    }
    :make_doors_hazards(are_hazards) => @doors_are_hazards = are_hazards
    :remake(wish, measured, was_altered) => return @remake(wish, measured, was_altered)
    else => return false
  }

  true
}

fn Model.change(edit self, wish: Wish, by: Str) -> Bool {
  if not @may_become(wish) { return false }
  if wish.street != @wish.street {
    @measurers = [by, by]
    if edit @pane is some(pane) { pane.measurers = [by, by] }
  }

  @become(wish, by)
  true
}

fn Model.may_become(self, wish: Wish) -> Bool {
  if wish == @wish { return false }
  made = @pane?.wish else return true
  made.glass != :tempered
    and wish.glass == made.glass
    and both_sides.all(side => wish.sides[side].mm <= made.sides[side].mm)
}

fn Model.become(edit self, wish: Wish, by: Str) {
  for side in both_sides {
    if wish.sides[side] != @wish.sides[side] { @measurers[side] = by }
  }

  if wish.sides != @wish.sides or wish.is_door != @wish.is_door or wish.street != @wish.street {
    @is_surveyed = false
  }

  @is_approved = false
  @is_cut = false
  @wish = wish
}

fn Model.remake(edit self, wish: Wish, measured: Sides, was_altered: Bool) -> Bool {
  CutPane { wish: made, first_sides, measurers } = @pane else return false
  gaps = both_sides.map(side => (measured[side].mm - wish.sides[side].mm).abs())
  fits = gaps.all(gap => gap <= 5)
  is_changed = wish.glass != made.glass
    or (made.glass is :tempered and (wish.is_door != made.is_door or wish.street != made.street))
  if fits and not is_changed { return false }

  is_miscut = both_sides.any(side => (measured[side].mm - made.sides[side].mm).abs() > 2)
  payer: Text = if fits {
    "ann"
  } else if is_miscut {
    "shop"
  } else if was_altered {
    "ann"
  } else {
    measurers[if gaps[1] > gaps[0] { 1 } else { 0 }]
  }

  rate = match made.glass {
    :annealed => 60
    :tempered => 120
    :laminated => 140
  }

  // Sue is the only surveyor, so she took part in whatever was cut.
  is_sue_involved =
    fits or was_altered or both_sides.any(side => gaps[side] > 5 and measurers[side] == "sue")
  charged =
    both_sides.map(side => wish.sides[side].mm.clamp(made.sides[side].mm, first_sides[side].mm))
  cents = (charged[0] * charged[1] * rate).ceil_div(10_000)
  @debits.push(Owed { payer, cents, is_sue_involved })

  @become(wish, "shop")
  @pane = none
  true
}
