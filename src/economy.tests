import ./calendar { Offset, hour, minute_of_day }
import ./samples { coastal, crossing, example, least, leg_of, local, port_at, window }
import ./ship { Headway, Miles, Rate, Ship, TonnesPerDay }
import ./voyage { LeastStay, Port, Stretch, Window }

// The times of day between the first departure and the last arrival.
fn inner_times(plan: Voyage) -> Text {
  List
    .filled_by(plan.slot_count() - 2, at => calendar.clock_text(plan.time(at + 1).local.minutes))
    .join(" ")
}

// It burns two tonnes an hour at any speed, and takes 7h30 a leg at its fastest.
fn one_call(arrival: Str, departure: Str, rate_in_port: TonnesPerDay) -> Voyage {
  Voyage {
    ship: Ship { rates: [Rate { knots: 20, tonnes_per_day: 48 }], rate_in_port },
    ports: ["A", "B", "C"].map(name => port_at(name, "0")),
    legs: [
      leg_of("2027-03-01 17:00", "2027-03-02 {arrival}", 150),
      leg_of("2027-03-02 {departure}", "2027-03-03 08:00", 150),
    ],
  }
}

test "a stay is shortened only where the port has a least stay, at the earlier end of a tie" {
  var plan = one_call("08:00", "17:00", 72)
  expect passage.total_fuel(plan) == 87.0 and economized(plan) == plan
  plan.ports[1].least_stay = least("8h")
  expect inner_times(economized(plan)) == "08:00 16:00"
  expect passage.total_fuel(economized(plan)) == 86.0
}

test "a time doesn't go to a quarter hour unless that saves fuel" {
  var plan = one_call("08:07", "16:07", 48)
  plan.ports[1].least_stay = least("8h")
  expect passage.total_fuel(plan) == 78.0 and economized(plan) == plan
}

test "a time stays on its local date, at the ends of the calendar too" {
  // Time in port is free, so the stay takes all of its day that it can.
  var plan = one_call("08:00", "17:00", 0)
  for edit leg in plan.legs { leg.miles = 0 }
  date = each("2027-03-02", "0001-01-01", "1969-12-31", "9998-12-31")
  for i, (from, to) in [("00:00", "08:00"), ("17:00", "23:59")] {
    plan.legs[i].departure.local = local("{date} {from}")
    plan.legs[i].arrival.local = local("{date} {to}")
  }

  (plan.ports[0].offset, plan.ports[2].offset) = (Offset { minutes: 300 }, Offset { minutes: -300 })
  expect inner_times(economized(plan)) == "00:00 23:45"
}

test "a voyage with a problem or with no leg is refused, and one leg has nothing to move" {
  var plan = coastal()
  plan.ports[2].windows = [window("9-10")]
  expect economized(plan) fails Refusal.problem("Cay: the arrival is outside the port's windows")
  expect economized(each(Voyage {}, Voyage { ports: [port_at("A", "0")] })) fails Refusal.no_leg

  plan = crossing("0", "2027-03-01 17:07", "0", "2027-03-02 08:00")
  expect economized(plan) == plan
}

// A slow model of the rules under "Economizing" in README.md. It tries every voyage that they
// allow, and keeps the lowest total, then the fewest minutes moved, and then the earliest times.
fn by_trying_all(plan: Voyage) -> Voyage {
  var best = copy plan, trial = copy plan
  try_from(plan, 1, edit trial, edit best)
  best
}

fn try_from(plan: Voyage, slot: Slot, edit trial: Voyage, edit best: Voyage) {
  if slot == plan.slot_count() - 1 {
    if keeps_rules(plan, trial) and rank(plan, trial) < rank(plan, best) { best = copy trial }
    return
  }

  now = plan.time(slot)
  var times = [now.local].map(time => time)
  if not now.is_pinned {
    for hours in 0..24 {
      for minutes in [0, 15, 30, 45] {
        times.push(now.local.amended("{hours}:{minutes.zero_pad(2)}") else panic("that's a time"))
      }
    }
  }

  for time in times {
    if slot % 2 == 0 {
      trial.legs[slot / 2].departure.local = time
      if trial.misses_departure_window(slot / 2) { continue }
    } else {
      trial.legs[slot / 2].arrival.local = time
      if trial.misses_arrival_window(slot / 2 + 1) { continue }
    }

    try_from(plan, slot + 1, edit trial, edit best)
  }
}

fn keeps_rules(plan: Voyage, trial: Voyage) -> Bool {
  for port, terms in plan.ports {
    if terms.least_stay is none
        and (trial.stay_minutes(port) else 0) < (plan.stay_minutes(port) else 0) {
      return false
    }
  }

  problems.all(trial).is_empty()
}

fn rank(plan: Voyage, trial: Voyage) -> (Tonnes, Int, List<Int>) {
  var moved = 0, times = List<Int>()
  for slot in 0..plan.slot_count() {
    times.push(trial.time(slot).local.minutes)
    moved += (times[slot] - plan.time(slot).local.minutes).abs()
  }

  (passage.total_fuel(trial) else panic("it has no problems"), moved, times)
}

// A time that's this many minutes later than it has to be, and perhaps rounded up to a quarter
// hour.
data Drawn { slack: u8, is_round: Bool, pin: u8, margins: (u8, u8) }

// A leg, and the stay before it.
data Hop {
  least_stay: u8?,
  departure: Drawn,
  miles: u8,
  slow: (u8, Headway),
  offset: Offset,
  arrival: Drawn,
}

fn drawn_time(drawn: Drawn, soonest: Int) -> PortTime {
  reading = (soonest + drawn.slack).round_up(if drawn.is_round { 15 } else { 1 })
  PortTime { local: LocalTime { minutes: reading }, is_pinned: drawn.pin % 5 == 4 }
}

// The time is in the window, which is at most `reach` to each side.
fn drawn_windows(drawn: Drawn, time: PortTime, reach: Int) -> List<Window> {
  [
    Window {
      opens: minute_of_day(time.local.minutes - (reach - drawn.margins.0 % reach)),
      closes: minute_of_day(time.local.minutes + (reach - drawn.margins.1 % reach)),
    },
  ]
}

// A voyage with no problems. A ship that burns the same at every speed makes for many ties.
fn drawn_voyage(hops: [Hop], is_flat: Bool, rate_in_port: u8?, reach: Int?) -> Voyage {
  var vessel = if is_flat { one_call("08:00", "17:00", 0).ship } else { example().ship }
  vessel.rate_in_port = rate_in_port.map(rate => TonnesPerDay(Int(rate)))
  var ports = [port_at("Start", "0")].map(port => port), legs = List<Leg>(), reading = 10 * day
  for i, hop in hops {
    ports[i].least_stay = hop.least_stay.map(minutes => LeastStay { minutes })
    departure = drawn_time(hop.departure, reading + (hop.least_stay else 0))
    var leg = Leg {
      departure,
      arrival: departure,
      miles: Miles(Int(hop.miles) + hop.slow.0 / 16),
      slow_in: [Stretch { miles: Miles(Int(hop.slow.0 / 16)), knots: hop.slow.1 }],
    }

    sailing = passage.course(vessel, leg).least_minutes() + 2 * Int(hop.miles % 4) * hour
    reading = departure.local.to_utc(ports[i].offset) + sailing + hop.offset.minutes
    leg.arrival = drawn_time(hop.arrival, reading)
    reading = leg.arrival.local.minutes
    ports.push(Port { name: "Next", offset: hop.offset })
    if reach is some(minutes) {
      ports[i].departure_windows = drawn_windows(hop.departure, departure, minutes)
      ports[i + 1].windows = drawn_windows(hop.arrival, leg.arrival, minutes)
    }

    legs.push(leg)
  }

  Voyage { ship: vessel, ports, legs }
}

test "with one call and no windows, it picks what trying every time does" (
  hops: [Hop; 2],
  is_flat: Bool,
  rate_in_port: u8?,
) {
  set_time_limit(120s)
  plan = drawn_voyage(hops, is_flat, rate_in_port, reach: none)
  expect economized(plan) == by_trying_all(plan)
}

test "with two calls and narrow windows, it picks what trying every time does" (
  hops: [Hop; 3],
  is_flat: Bool,
  rate_in_port: u8?,
) {
  set_time_limit(120s)
  plan = drawn_voyage(hops, is_flat, rate_in_port, reach: 50)
  expect economized(plan) == by_trying_all(plan)
}
