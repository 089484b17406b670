import ./samples { coastal, crossing, example, local, with_quiet }

fn added(plan: Voyage, position: Size) -> Voyage {
  with_port(plan, position, "New", local("2027-01-07 12:00").minutes) else panic("it's in range")
}

fn times(leg: Leg) -> Text { "{leg.departure.local} > {leg.arrival.local}" }

test "a voyage is begun from nothing" {
  plan = added(added(Voyage {}, 0), each(0, 1))
  expect times(plan.legs[0]) == "2027-01-07 17:00 > 2027-01-08 08:00"
}

test "a port at either end gets an overnight leg" {
  expect times(added(coastal(), 4).legs[3]) == "2027-03-04 17:00 > 2027-03-05 08:00"
  expect times(added(coastal(), 0).legs[0]) == "2027-02-28 17:00 > 2027-03-01 08:00"
}

test "a port in the middle splits a leg, and each old port keeps its time and its slow water" {
  (before, after) = (example().legs[0], added(example(), 1))
  expect after.ports[1].offset == after.ports[0].offset
  expect after.legs[0].departure == before.departure and after.legs[0].slow_out == before.slow_out
  expect after.legs[1].arrival == before.arrival and after.legs[1].slow_in == before.slow_in
  expect after.legs[0].miles is none and after.legs[1].miles is none
  expect after.stay_minutes(1) == 45 * hour
}

test "removing a new port loses only the distance of the leg that it split" {
  position = each(0..=6)
  var expected = example()
  if 0 < position < 6 { expected.legs[position - 1].miles = none }
  expect without_port(added(example(), position), position) == expected
}

test "the quiet nights stay as ports come and go" {
  (plan, position) = (with_quiet(example(), ["2027-03-03"]), each(0..6))
  expect added(plan, position).quiet_nights == plan.quiet_nights
  expect without_port(plan, position).quiet_nights == plan.quiet_nights
}

test "every port can be removed" {
  var plan = coastal()
  for _ in 0..4 { plan = without_port(plan, 0) }
  expect plan == Voyage { ship: coastal().ship }
}

test "no port can be added past the end of the calendar" {
  plan = crossing("0", "9998-12-31 01:00", "0", "9998-12-31 09:00")
  expect with_port(plan, 2, "New", 0) is none
}
