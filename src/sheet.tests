import ./samples { coastal, least, local, window }

test "with no least stay, a stay is in red only if it ends before it begins" {
  var plan = coastal()
  (departure, style) = each(("08:00", Style {}), ("07:59", alarm))
  plan.legs[1].departure.local = local("2027-03-02 {departure}")
  expect port_row(plan, 1).last()?.style == style
}

test "a stay or a departure that breaks the port's terms is in red" {
  var plan = coastal()
  (stay, hours, style) = each(("9h", "16-17", Style {}), ("9h01", "15-16", alarm))
  plan.ports[1].least_stay = least(stay)
  plan.ports[2].departure_windows = [window(hours)]
  expect port_row(plan, 1)[5].style == style and port_row(plan, 2)[3].style == style
}
