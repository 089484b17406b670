import ./samples { coastal, least, local, window }

test "a stay of no minutes is allowed, and one of a minute less isn't" {
  var plan = coastal()
  plan.legs[1].departure.local = local("2027-03-02 08:00")
  expect all(plan).is_empty()
  plan.legs[1].departure.local = local("2027-03-02 07:59")
  expect all(plan) == ["Bow: the ship leaves before it arrives"]
}

test "every kind of problem is listed, in the order of sailing" {
  var plan = coastal()
  for edit port in plan.ports { port.windows = [window("9-10")] }
  plan.legs[0].miles = 301
  plan.legs[1].arrival.local = local("2027-03-03 09:00")
  plan.legs[1].departure.local = local("2027-03-02 07:00")
  plan.legs[2].miles = none
  expect all(plan) == [
    "Aby to Bow: impossible, 3m short at top speed",
    "Bow: the arrival is outside the port's windows",
    "Bow: the ship leaves before it arrives",
    "Cay to Dee: needs a distance",
    "Dee: the arrival is outside the port's windows",
  ]
}

test "a stay of just the port's least is allowed, and one of a minute less isn't" {
  var plan = coastal()
  plan.ports[1].least_stay = least("9h")
  expect all(plan).is_empty()
  plan.ports[1].least_stay = least("9h01")
  expect all(plan) == ["Bow: the stay is shorter than the port's least stay"]
  plan.legs[1].departure.local = local("2027-03-02 07:59")
  expect all(plan) == ["Bow: the ship leaves before it arrives"]
}

test "departure windows limit only the departure" {
  var plan = coastal()
  plan.ports[1].departure_windows = [window("3-4"), window(each("17-1", "9-17"))]
  expect all(plan).is_empty()
  plan.ports[1].departure_windows = [window("1701-1659")]
  expect all(plan) == ["Bow: the departure is outside the port's departure windows"]
}

test "of the terms at the two ends, only the first port's departure windows count" {
  var plan = coastal()
  for end in [0, 3] {
    plan.ports[end].least_stay = least("999h")
    plan.ports[end].departure_windows = [window("3-4")]
  }

  expect all(plan) == ["Aby: the departure is outside the port's departure windows"]
}
