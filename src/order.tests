import ./samples { measured_by, window, window_of }

const all_anns = Measurers.both(:person("ann"))

fn surveyed(glass: Glass) -> Order {
  var order = submit("ann", window_of(glass))
  order.confirm("sue")
  order
}

test "a confirmed size stays the installer's, and is confirmed once" {
  var order = surveyed(:annealed)
  expect order.stage is :surveyed and order.measurers == all_anns
  expect order.confirm("sam") fails :already_surveyed
}

test "a surveyor becomes responsible by correcting the size, and not the location" {
  var order = submit("ann", window_of(:annealed)), lower = window()
  lower.location.sill_mm = 100
  order.correct(lower, "sue")
  expect order.stage is :surveyed and order.measurers == all_anns

  order.correct(window(1010), "sam")
  expect order.measurers == measured_by(:person("sam"), :person("ann")) and order.surveyor == "sam"
  expect order.correct(window(1010), "sue") fails :unchanged
}

test "an installer who overrides a correction is responsible again, and needs another survey" {
  var order = submit("ann", window_of(:annealed))
  order.correct(window(1010), "sue")
  order.amend(window_of(:annealed, 1000), :person("ann"))
  expect order.stage is :submitted and order.surveyor is none and order.measurers == all_anns
}

test "a change of glass keeps the survey and the measurer" {
  var order = surveyed(:annealed)
  order.amend(window_of(:laminated), :shop)
  expect order.stage is :surveyed and order.measurers == all_anns
}

fn approved(glass: Glass) -> Order {
  var order = surveyed(glass)
  order.approve(some([]))
  order
}

test "any change withdraws an approval" {
  var order = approved(:tempered)
  expect order.approve(some([])) fails :already_approved
  order.amend(window_of(:annealed), :person("ann"))
  expect order.stage is :surveyed

  order = approved(:tempered)
  order.correct(window(1010), "sue")
  expect order.stage is :surveyed
}

fn cut(glass: Glass) -> Order {
  var order = approved(glass)
  order.record_cut(some([]), "cy", Moment.epoch())
  order
}

test "an order is cut once, after it's approved" {
  var early = surveyed(:annealed), late = cut(:annealed)
  expect early.record_cut(some([]), "cy", Moment.epoch()) fails :not_approved
  expect late.record_cut(some([]), "cy", Moment.epoch()) fails :already_cut
}

test "nothing about a cut tempered unit can be changed" (details: Details) {
  var order = cut(:tempered)
  expect order.amend(details, :shop) fails :frozen
  expect order.correct(details.opening, "sue") fails :frozen
  expect order == cut(:tempered)
}

test "any other cut pane can only be trimmed, and its record changes when it's cut again" {
  glass = each(Glass.annealed, :laminated)
  var order = cut(glass), taller = window()
  taller.size.height_mm += 1
  expect order.correct(taller, "sue") fails :needs_remake
  expect order.amend(window_of(:tempered), :shop) fails :needs_remake

  order.correct(window(990), "sue")
  expect order.stage is :surveyed and order.pane == cut(glass).pane
  expect order.correct(window(1001), "sue") fails :needs_remake

  order.approve(some([]))
  order.record_cut(some([]), "cy", Moment.epoch())
  expect order.pane?.measurers == measured_by(:person("sue"), :person("ann"))
  expect order.pane?.size == window(990).size
}

test "a replacement keeps the survey and the measurer only as far as the opening is the same" {
  var miscut = cut(:tempered), mismeasured = cut(:tempered)
  same = miscut.close_for_remake("old", "new", window_of(:tempered))
  expect same.stage is :surveyed and same.measurers == all_anns and same.pane is none

  wider = mismeasured.close_for_remake("old", "new", window_of(:tempered, 1100))
  expect wider.stage is :submitted and wider.measurers == measured_by(:shop, :person("ann"))
}
