import ./samples { coastal, local }

test "a stay is in red only if it ends before it begins" {
  var plan = coastal()
  (departure, style) = each(("08:00", Style {}), ("07:59", alarm))
  plan.legs[1].departure.local = local("2027-03-02 {departure}")
  expect port_row(plan, 1).last()?.style == style
}
