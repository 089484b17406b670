import ./samples { coastal, example, least, local, window, with_quiet }

test "with no least stay, a stay is in red only if it ends before it begins" {
  var plan = coastal()
  (departure, style) = each(("08:00", Style {}), ("07:59", alarm))
  plan.legs[1].departure.local = local("2027-03-02 {departure}")
  expect port_row(plan, 1).last()?.style == style
}

test "a stay or a departure that breaks the port's terms is in red" {
  var plan = coastal()
  (stay, hours, style) = each(("9h", "16-17", Style {}), ("9h01", "15-16", alarm))
  plan.ports[1].least_stay = least(stay)
  plan.ports[2].departure_windows = [window(hours)]
  expect port_row(plan, 1)[5].style == style and port_row(plan, 2)[3].style == style
}

test "a leg's clocks are in yellow only if they have to change on a quiet night" {
  plan = with_quiet(example(), ["2027-03-03", "2027-03-07"])
  expect leg_row(plan, 0).last()?.style == leg_style and leg_row(plan, 1).last()?.style == caution
}
