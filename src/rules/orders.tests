import ../samples { measured_by, window_of }

test "an order stays with its installer" {
  rule = "an order stays with its installer"
  others = Order { ..submitted, installer: "bo" }
  expect broken_by_step(:installer, none, submitted) is none
  expect broken_by_step(:installer, none, others) == rule
  expect broken_by_step(:installer, others, others) == rule
  expect broken_by_step(:staff, submitted, others) == rule
  expect broken_by_step(:owner, submitted, none) == rule
}

test "only an installer submits, and a surveyor only surveys" {
  rule = "only an installer submits, and a surveyor only surveys"
  expect broken_by_step(each(Role.staff, :owner), none, Order {
    ..submitted,
    measurers: Measurers.both(:shop),
  }) == rule

  expect broken_by_step(:surveyor, none, Order {
    ..surveyed,
    measurers: Measurers.both(:person("surveyor")),
  }) == rule

  corrected = Order {
    ..surveyed,
    details: window_of(:tempered, 1010),
    measurers: measured_by(:person("surveyor"), :person("installer")),
  }

  expect broken_by_step(:surveyor, submitted, corrected) is none
  expect broken_by_step(:surveyor, submitted, Order {
    ..corrected,
    stage: :submitted,
    surveyor: none,
  }) == rule

  expect broken_by_step(:surveyor, submitted, Order { ..surveyed, details: window_of(:annealed) })
    == rule
}
