import ./calendar { MinuteOfDay, Offset, minute_of_day }
import ./samples { coastal, crossing, example, least, local, sample_ship, window }
import ./ship { Miles }
import ./voyage { LeastStay }

// The times after a fit, without their year and month.
fn fitted_times(plan: Voyage) -> Text {
  result = fitted(plan)
  List
    .filled_by(result.slot_count(), slot => "{result.time(slot).local}".replace("2027-03-", ""))
    .join(", ")
}

// The first leg takes at least 18 hours, where 15 are planned.
fn three_hours_short(pins: [Slot]) -> Voyage {
  var plan = coastal()
  plan.legs[0].miles = 360
  for slot in pins { plan.toggle_pin(slot) }
  plan
}

test "a voyage that works is left alone" { expect fitted(example()) == example() }

test "a late arrival keeps its stay, and the next leg makes up the time" {
  expect fitted_times(three_hours_short([]))
    == "01 17:00, 02 11:00, 02 20:00, 03 08:00, 03 17:00, 04 08:00"
}

test "a pinned arrival brings the departure forward" {
  expect fitted_times(three_hours_short([1])).starts_with("01 14:00, 02 08:00, 02 17:00")
}

test "a pinned departure cuts the stay" {
  expect fitted_times(three_hours_short([0, 2])).starts_with("01 17:00, 02 11:00, 02 17:00")
}

test "an arrival goes to the nearest window that it can reach" {
  var plan = coastal()
  plan.ports[1].windows = [window("5-7"), window("12-13")]
  expect fitted_times(plan).starts_with("01 17:00, 02 07:00, 02 17:00")
  plan.legs[0].miles = 300
  expect fitted_times(plan).starts_with("01 17:00, 02 12:00, 02 21:00, 03 09:00, 03 18:00")
}

test "of two windows that are equally near, the arrival goes to the earlier" {
  var plan = coastal()
  plan.ports[1].windows = [window("9-10"), window("6-7")]
  expect fitted_times(plan).starts_with("01 17:00, 02 07:00, 02 17:00")
  plan.ports[1].windows = [window("0859-10"), window("6-7")]
  expect fitted_times(plan).starts_with("01 17:00, 02 08:59, 02 17:59")
}

test "a stay is cut to an hour, and no further" {
  var plan = three_hours_short([0, 2])
  plan.legs[0].miles = 460
  expect fitted_times(plan).starts_with("01 17:00, 02 16:00, 02 17:00")
  plan.legs[0].miles = 460.1
  expect fitted(plan) fails Obstacle.too_soon(2, 1)

  // Without the first pin, the ship leaves earlier instead.
  plan.toggle_pin(0)
  expect fitted_times(plan).starts_with("01 16:59, 02 16:00, 02 17:00")
}

test "a stay of less than an hour is neither cut nor stretched" {
  var plan = three_hours_short([2])
  plan.legs[1].departure.local = local("2027-03-02 08:20")
  expect fitted_times(plan).starts_with("01 14:00, 02 08:00, 02 08:20")
  plan.legs[1].departure.local = local("2027-03-02 08:00")
  expect fitted_times(plan).starts_with("01 14:00, 02 08:00, 02 08:00")
}

test "a departure that's before its arrival goes an hour after it" {
  var plan = coastal()
  plan.legs[1].departure.local = local("2027-03-02 06:00")
  expect fitted_times(plan).starts_with("01 17:00, 02 08:00, 02 09:00")
}

test "what can't be fitted is named" {
  expect fitted(three_hours_short([0, 1])) fails Obstacle.too_soon(1, 180)

  var plan = three_hours_short([1])
  plan.ports[1].windows = [window("12-13")]
  expect fitted(plan) fails Obstacle.pinned_outside_window(1)
  plan.legs[2].miles = none
  expect fitted(plan) fails Obstacle.unknown(2, :no_distance)
  expect fitted(
    crossing("0", "9998-12-31 22:00", "0", "9998-12-31 23:00")
  ) fails Obstacle.off_calendar
}

test "a short stay is lengthened to the port's least, and on to a departure window" {
  var plan = coastal()
  plan.ports[1].least_stay = least("10h")
  expect fitted_times(plan).starts_with("01 17:00, 02 08:00, 02 18:00, 03 08:00")
  plan.ports[1].departure_windows = [window("6-1730"), window("21-23")]
  expect fitted_times(plan).starts_with("01 17:00, 02 08:00, 02 21:00, 03 09:00, 03 18:00")

  // If the departure can't move, the arrival does, and the leg before it.
  plan.toggle_pin(2)
  plan.ports[1].least_stay = least("13h")
  expect fitted_times(plan).starts_with("01 16:00, 02 04:00, 02 17:00")
}

test "a least stay replaces the hour, even if it's less" {
  var plan = three_hours_short([0, 2])
  plan.ports[1].least_stay = least("6h01")
  expect fitted(plan) fails Obstacle.too_soon(2, 1)
  plan.ports[1].least_stay = least("0m")
  plan.legs[0].miles = 480
  expect fitted_times(plan).starts_with("01 17:00, 02 17:00, 02 17:00")

  plan = coastal()
  plan.ports[1].least_stay = least("20m")
  plan.legs[1].departure.local = local("2027-03-02 06:00")
  expect fitted_times(plan).starts_with("01 17:00, 02 08:00, 02 08:20")
}

test "a departure goes to the nearest minute in a window, or the earlier of two" {
  var plan = coastal()
  plan.ports[0].departure_windows = [window("18-19"), window("15-16")]
  plan.ports[1].departure_windows = [window("1759-19"), window("15-16")]
  plan.ports[2].departure_windows = [window("9-1630")]
  expect fitted_times(plan) == "01 16:00, 02 08:00, 02 17:59, 03 08:00, 03 16:30, 04 08:00"
}

test "a departure passes over a nearer window that would miss a pin" {
  var plan = coastal()
  plan.legs[1].miles = 290
  plan.toggle_pin(3)
  plan.ports[1].departure_windows = [window("18-19"), window("6-7")]
  expect fitted_times(plan).starts_with("01 17:00, 02 06:00, 02 07:00, 03 08:00")
}

test "a pinned departure that's outside its windows is named" {
  var plan = coastal()
  port = each(0, 1)
  plan.toggle_pin(2 * port)
  plan.ports[port].departure_windows = [window("18-19")]
  expect fitted(plan) fails Obstacle.pinned_outside_window(slot) and slot == 2 * port
}

// A leg and the port that it reaches. A time with no `drift` is pinned.
data Hop {
  offset: Offset,
  miles: u8,
  spare_minutes: u8,
  extra_stay: u8,
  least_stay: u8?,
  window_margins: (u8, u8)?,
  departure_margins: (u8, u8)?,
  departure_drift: i16?,
  arrival_drift: i16?,
}

fn drifted(reading: Int, drift: i16?) -> PortTime {
  local = LocalTime.of(reading + (drift else 0)) else panic("that's near 1970")
  PortTime { local, is_pinned: drift is none }
}

fn windows_around(reading: Int, margins: (u8, u8)?) -> List<Window> {
  (before, after) = margins else return []
  [Window { opens: minute_of_day(reading - before), closes: minute_of_day(reading + after) }]
}

// Builds a voyage that works, and then scatters its unpinned times.
fn scattered(hops: [Hop]) -> Voyage {
  var ports = [Port { name: "Start", offset: Offset { minutes: 0 } }].map(port => port)
  var legs = List<Leg>(), utc = 0, offset = 0
  for hop in hops {
    departure = drifted(utc + offset, hop.departure_drift)
    ports[legs.size].departure_windows = windows_around(utc + offset, hop.departure_margins)
    utc += 3 * Int(hop.miles) + hop.spare_minutes  // A mile takes 3 minutes at top speed.
    offset = hop.offset.minutes
    arrival = utc + offset
    legs.push(Leg {
      departure,
      arrival: drifted(arrival, hop.arrival_drift),
      miles: Miles(Int(hop.miles)),
    })

    least_stay = hop.least_stay.map(minutes => LeastStay { minutes })
    windows = windows_around(arrival, hop.window_margins)
    ports.push(Port { name: "Next", offset: hop.offset, windows, least_stay })
    utc += (least_stay?.minutes else hour) + Int(hop.extra_stay)
  }

  Voyage { ship: sample_ship(), ports, legs }
}

test "if some times would work, a fit finds times that do" (hops: List<Hop>) {
  result = fitted(scattered(hops))
  expect problems.all(result).is_empty()
  expect fitted(result) == result
}
