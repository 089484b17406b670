import ./samples { coastal, local, window }

test "a stay of no minutes is allowed, and one of a minute less isn't" {
  var plan = coastal()
  plan.legs[1].departure.local = local("2027-03-02 08:00")
  expect all(plan).is_empty()
  plan.legs[1].departure.local = local("2027-03-02 07:59")
  expect all(plan) == ["Bow: the ship leaves before it arrives"]
}

test "every kind of problem is listed, in the order of sailing" {
  var plan = coastal()
  for edit port in plan.ports { port.windows = [window("9-10")] }
  plan.legs[0].miles = 301
  plan.legs[1].arrival.local = local("2027-03-03 09:00")
  plan.legs[1].departure.local = local("2027-03-02 07:00")
  plan.legs[2].miles = none
  expect all(plan) == [
    "Aby to Bow: impossible, 3m short at top speed",
    "Bow: the arrival is outside the port's windows",
    "Bow: the ship leaves before it arrives",
    "Cay to Dee: needs a distance",
    "Dee: the arrival is outside the port's windows",
  ]
}
