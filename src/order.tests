import ./samples { window, window_of }

fn surveyed(glass: Glass) -> Order {
  var order = submit("ann", window_of(glass))
  order.confirm("sue")
  order
}

test "a confirmed size stays the installer's, and is confirmed once" {
  var order = surveyed(:annealed)
  expect order.stage is :surveyed and order.measurer == :person("ann")
  expect order.confirm("sam") fails :already_surveyed
}

test "a surveyor becomes responsible by correcting the size, and not the location" {
  var order = submit("ann", window_of(:annealed)), lower = window()
  lower.location.sill_mm = 100
  order.correct(lower, "sue")
  expect order.stage is :surveyed and order.measurer == :person("ann")

  order.correct(window(1010), "sam")
  expect order.measurer == :person("sam") and order.surveyor == "sam"
  expect order.correct(window(1010), "sue") fails :unchanged
}

test "an installer who overrides a correction is responsible again, and needs another survey" {
  var order = submit("ann", window_of(:annealed))
  order.correct(window(1010), "sue")
  order.amend(window_of(:annealed, 1000), :person("ann"))
  expect order.stage is :submitted and order.surveyor is none and order.measurer == :person("ann")
}

test "a change of glass keeps the survey and the measurer" {
  var order = surveyed(:annealed)
  order.amend(window_of(:laminated), :shop)
  expect order.stage is :surveyed and order.measurer == :person("ann")
}

fn approved(glass: Glass) -> Order {
  var order = surveyed(glass)
  order.approve(some([]))
  order
}

test "any change withdraws an approval" {
  var order = approved(:tempered)
  expect order.approve(some([])) fails :already_approved
  order.amend(window_of(:annealed), :person("ann"))
  expect order.stage is :surveyed

  order = approved(:tempered)
  order.correct(window(1010), "sue")
  expect order.stage is :surveyed
}
