import ./calendar { Date, LocalTime, MinuteOfDay, Offset, day }
import ./samples { FarEast, FarWest, coastal, crossing, example, local, with_quiet }

fn texts(lines: [Line]) -> List<Text> { lines.map(line => line.text) }

test "a port shows what an extra hour costs on each side" {
  var plan = coastal()
  plan.legs[1].miles = 290
  expect texts(of_port(plan, 1)) == [
    "In:  16.0 kn, 60.0 t.      Arriving an hour earlier: 17.2 kn, +8.0 t.",
    "Out: 19.4 kn, 97.5 t.      Leaving an hour later: impossible.",
    "Bow, Tue 02 Mar 2027.",
  ]
}

test "a port shows its year and its windows" {
  expect texts(of_port(example(), 3))
    .has("Suva, Thu 11 Mar 2027. Arrivals are taken at 06:00-12:00.")
}

test "an impossible leg has no cost for an extra hour" {
  plan = crossing("0", "2027-03-01 17:00", "0", "2027-03-02 08:00", 315)
  expect of_port(plan, 0)[0]
    == Line { text: "Out: impossible, 45m short at top speed.", is_problem: true }
}

test "a leg shows its slow water and names the evening before each clock change" {
  expect texts(of_leg(example(), 3))[1..] == [
    "691 miles of open sea and 4h of slow water take 35h25 at 22 kn.",
    "Clocks change on the night of Thu 11 Mar (-1h).",
  ]
}

test "a day crossing says that it has no night" {
  expect texts(of_leg(crossing("0", "2027-03-01 08:00", "+1", "2027-03-01 18:00"), 0))
    .has("There's no night at sea, so clocks change on arrival: +1h.")
}

test "a change on arrival isn't said to be on a quiet night" {
  plan = crossing("0", "2027-03-01 08:00", "+1", "2027-03-01 23:00")
  expect of_leg(with_quiet(plan, ["2027-03-01"]), 0) == of_leg(plan, 0)
}

test "an extra hour costs the change in the stay's figure too, except at the ends" {
  var plan = coastal()
  plan.ship.rate_in_port = 1  // Nine hours burn 0.375 t, and ten burn 0.417 t.
  expect texts(of_port(plan, 1))[..2] == texts(of_port(coastal(), 1))[..2]

  plan.ship.rate_in_port = 48
  expect texts(of_port(plan, 1)) == [
    "In:  16.0 kn, 60.0 t.      Arriving an hour earlier: 17.2 kn, +10.0 t.",
    "Out: 16.0 kn, 60.0 t.      Leaving an hour later: 17.2 kn, +10.0 t.",
    "Bow, Tue 02 Mar 2027.",
    "Alongside: 18.0 t.",
  ]

  for end in [0, 3] { expect of_port(plan, end) == of_port(coastal(), end) }

  // Only the part of the hour that's after the arrival burns anything.
  plan.legs[1].departure.local = local("2027-03-02 07:30")
  expect texts(of_port(plan, 1))[1].ends_with("+9.0 t.")
  expect texts(of_port(plan, 1)).has("Alongside: 0.0 t.")
}

type Week = Int where 0 <= it <= 7 * day

// Whether the clocks jump over this reading while the ship is at sea.
fn is_jumped(plan: Voyage, reading: Int) -> Bool {
  clocks.on_leg(plan, 0).any(change => {
    change.utc < plan.arrival_utc(0) and change.utc + change.from < reading < change.utc + change.to
  })
}

test "a leg warns of a quiet date just when its noon never comes on board" (
  departure: MinuteOfDay,
  minutes: Week,
  from: FarWest,
  to: FarEast,
  are_quiet: [Bool; 10],
) {
  var plan = crossing("0", "1970-01-01 00:00", "0", "1970-01-01 00:00")
  (plan.ports[0].offset, plan.ports[1].offset) = (Offset { minutes: from }, Offset { minutes: to })
  plan.legs[0].departure.local = LocalTime { minutes: departure - day }
  plan.legs[0].arrival.local = LocalTime { minutes: departure - day + minutes + to - from }
  dates = List.filled_by(10, at => Date { days: at - 2 })
  plan.quiet_nights = dates.filter(date => are_quiet[date.days + 2])

  for date in dates {
    noon = date.days * day + 12 * hour
    expect texts(of_leg(plan, 0)).any(text => text.contains("{calendar.day_text(noon)} is skipped"))
      == (plan.quiet_nights.has(date) and is_jumped(plan, noon))
  }
}
