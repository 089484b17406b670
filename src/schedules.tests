import ./calendar { LocalTime, Offset }
import ./samples { coastal, crossing, example, leg_of, limited, local, port_at, sample_ship }
import ./voyage { Leg, Port, PortTime, Stretch }

test "the bridge gets each change of speed and of clocks, in ship's time and UTC" {
  expect bridge(example()).join("\n").contains("""
    Suva to Nouméa: 735 miles in 41h, 210.4 t
    Ship's time            Zone    UTC
    Thu 11 Mar 2027 17:00  +12:00  Thu 11 Mar 05:00  Depart Suva
    Thu 11 Mar 2027 17:00  +12:00  Thu 11 Mar 05:00  Slow: 4 miles, limit 8 kn
    Thu 11 Mar 2027 17:30  +12:00  Thu 11 Mar 05:30  Sea: 691 miles at 18.7 kn
    Fri 12 Mar 2027 02:00  +12:00  Thu 11 Mar 14:00  Clocks: -1h
    Fri 12 Mar 2027 01:00  +11:00  Thu 11 Mar 14:00  Clocks set
    Sat 13 Mar 2027 05:30  +11:00  Fri 12 Mar 18:30  Slow: 38 miles, limit 12 kn
    Sat 13 Mar 2027 08:40  +11:00  Fri 12 Mar 21:40  Slow: 2 miles, limit 6 kn
    Sat 13 Mar 2027 09:00  +11:00  Fri 12 Mar 22:00  Arrive Nouméa
    """)
}

test "slow stretches are sailed in the order they were entered, at both ends" {
  var plan = crossing("0", "2027-03-01 17:00", "0", "2027-03-02 10:12", 265.5)
  plan.legs[0].slow_out = [
    Stretch { miles: 2, knots: 4 },
    Stretch { miles: 1, knots: 7 },
    Stretch { miles: 6, knots: 18 },
  ]

  plan.legs[0].slow_in = [Stretch { miles: 15, knots: 15 }, Stretch { miles: 1.5, knots: 7 }]
  expect orders(plan) == [
    "17:00  Depart Here",
    "17:00  Slow: 2 miles, limit 4 kn",
    "17:30  Slow: 1 miles, limit 7 kn",
    "17:39  Slow: 6 miles, limit 18 kn, make 16.1 kn",
    "18:01  Sea: 240 miles at 16.1 kn",
    "08:59  Slow: 15 miles, limit 15 kn",
    "09:59  Slow: 1.5 miles, limit 7 kn",
    "10:12  Arrive There",
  ]
}

// The lines of a voyage's only leg, from their time in UTC on.
fn orders(plan: Voyage) -> List<Text> { bridge(plan)[6..].map(line => "{line[42..]}") }

test "a stretch that isn't held to its limit has the speed to make" {
  expect orders(limited(150, "02 08:00", out: [(60, 20)])) == [
    "17:00  Depart Here",
    "17:00  Slow: 60 miles, limit 20 kn, make 10.0 kn",
    "23:00  Sea: 90 miles at 10.0 kn",
    "08:00  Arrive There",
  ]

  expect orders(limited(150, "02 08:00", [(2, 6)], [(38, 12), (2, 6)])) == [
    "17:00  Depart Here",
    "17:00  Slow: 2 miles, limit 6 kn",
    "17:20  Sea: 108 miles at 10.2 kn",
    "03:56  Slow: 38 miles, limit 12 kn, make 10.2 kn",
    "07:40  Slow: 2 miles, limit 6 kn",
    "08:00  Arrive There",
  ]

  expect orders(limited(10, "01 22:00", out: [(10, 6)])) == [
    "17:00  Depart Here",
    "17:00  Slow: 10 miles, limit 6 kn, make 2.0 kn",
    "22:00  Arrive There",
  ]
}

test "a line that falls halfway between two minutes gets the later, and the next doesn't drift" {
  // Each stretch takes half a minute.
  lines = orders(limited(12, "01 18:00", out: [(0.1, 12), (0.1, 12), (0.1, 20)]))
  expect lines[1..5].map(line => "{line[..5]}") == ["17:00", "17:01", "17:01", "17:02"]
}

test "the passengers get every day but the one that's skipped" {
  expect passenger(example())[4..13] == [
    "Mon 01 Mar 2027 17:00  Depart Honolulu",
    "Tue 02 Mar 2027        At sea through Wed 03 Mar (2 days)",
    "Thu 04 Mar 2027 02:00  Clocks go back 1h on the night of Wed 03 Mar",
    "Thu 04 Mar 2027        At sea through Sat 06 Mar (3 days)",
    "Sun 07 Mar 2027 08:00  Arrive Pago Pago",
    "Sun 07 Mar 2027 22:00  Depart Pago Pago",
    "Mon 08 Mar 2027 02:00  Date line: we skip a day, to Tue 09 Mar 02:00",
    "Tue 09 Mar 2027 07:00  Arrive Apia",
    "Tue 09 Mar 2027 18:00  Depart Apia",
  ]
}

test "a repeated day is listed twice" {
  expect passenger(crossing("+13", "2027-03-01 17:00", "-10", "2027-03-02 08:00"))[4..] == [
    "Mon 01 Mar 2027 17:00  Depart Here",
    "Tue 02 Mar 2027 02:00  Clocks go forward 1h on the night of Mon 01 Mar",
    "Tue 02 Mar 2027 02:00  Date line: we repeat a day, to Mon 01 Mar 03:00",
    "Mon 01 Mar 2027        At sea",
    "Tue 02 Mar 2027 08:00  Arrive There",
  ]
}

test "a change on arrival can take the clocks past midnight" {
  expect passenger(crossing("0", "2027-03-01 08:00", "+1", "2027-03-02 00:30"))[5..] == [
    "Mon 01 Mar 2027 23:30  Clocks go forward 1h as we arrive",
    "Tue 02 Mar 2027 00:30  Arrive There",
  ]
}

test "a port that's entered twice takes the start or the end of summer time during a stay" {
  (before, after, left, reached, told) =
    each(("+10", "+11", "02:00", "03:00", "forward"), ("+11", "+10", "03:00", "02:00", "back"))

  plan = Voyage {
    ship: sample_ship(),
    ports: [port_at("Sydney", before), port_at("Sydney", after)],
    legs: [leg_of("2027-10-03 {left}", "2027-10-03 {reached}", 0)],
  }

  expect plan.sailing_minutes(0) == 0 and passage.total_fuel(plan) == 0.0
  expect passenger(plan)[4..] == [
    "Sun 03 Oct 2027 {left}  Depart Sydney",
    "Sun 03 Oct 2027 {left}  Clocks go {told} 1h as we arrive",
    "Sun 03 Oct 2027 {reached}  Arrive Sydney",
  ]
}

test "a whole day in port isn't a day at sea" {
  var plan = coastal()
  plan.legs[0].departure.local = local("2027-02-27 17:00")
  plan.legs[0].arrival.local = local("2027-02-28 08:00")
  expect passenger(plan).has("Mon 01 Mar 2027        In Bow")
}

test "an impossible leg makes both a draft, with no speed and no fuel" {
  plan = crossing("0", "2027-03-01 17:00", "0", "2027-03-02 08:00", 315)
  expect bridge(plan).has("DRAFT, NOT FOR ISSUE") and passenger(plan).has("DRAFT, NOT FOR ISSUE")
  expect bridge(plan).has("Here to There: 315 miles in 15h, IMPOSSIBLE")
  expect not bridge(plan)
    .any(line => line.contains(" kn") or line.ends_with(" t") or line.contains(" t."))
  expect not passenger(example()).has("DRAFT, NOT FOR ISSUE")
}

test "a draft lists every problem, and has no fuel total" {
  var plan = coastal()
  plan.legs[0].miles = 315
  plan.legs[2].miles = none
  for lines in [bridge(plan), passenger(plan)] {
    expect lines[3..6] == [
      "DRAFT, NOT FOR ISSUE",
      "- Aby to Bow: impossible, 45m short at top speed",
      "- Cay to Dee: needs a distance",
    ]
  }

  expect bridge(plan).has("Fuel at sea: no total. Distances are in nautical miles.")
  expect bridge(coastal()).has("Fuel at sea: 180.0 t. Distances are in nautical miles.")
}

test "with a rate in port, the bridge's schedule heads with fuel at sea, alongside and in all" {
  var plan = coastal()
  plan.ship.rate_in_port = 0
  expect bridge(plan)[2..4] == [
    "Fuel at sea: 180.0 t. Alongside: 0.0 t. In all: 180.0 t.",
    "Distances are in nautical miles.",
  ]

  plan.ship.rate_in_port = 24
  plan.legs[2].miles = none
  expect bridge(plan).has("Fuel at sea: no total. Alongside: 18.0 t. In all: no total.")
}

test "a minute's change makes a new edition" {
  var plan = coastal()
  plan.legs[2].arrival.local = local("2027-03-04 08:01")
  expect bridge(plan)[1] != bridge(coastal())[1]
}

test "the edition is the same on both, and changes with the voyage" {
  expect bridge(example())[1] == passenger(example())[1]
  expect bridge(example())[1] != bridge(coastal())[1]
}

test "any voyage that a file can hold has schedules" (legs: List<(Leg, Offset)>) {
  var ports = legs.map(((_, offset)) => Port { name: "Port", offset })
  ports.push(Port { name: "End", offset: Offset { minutes: 0 } })
  plan = Voyage { ship: sample_ship(), ports, legs: legs.map(((leg, _)) => leg) }
  expect ship_times(bridge(plan), "Arrive ") == ship_times(passenger(plan), "Arrive ")
}

// The ship's date and time on each line that has these words.
fn ship_times(lines: [Text], words: Str, or_words: Str = "never") -> List<Text> {
  lines.filter(line => line.contains(words) or line.contains(or_words)).map(line => "{line[..21]}")
}

fn as_listed(time: PortTime) -> Text {
  "{date_text(time.local.minutes)} {clock_text(time.local.minutes)}"
}

data Hop { offset: Offset, minutes: Sailing, miles: u8, stay: u8 }
type Sailing = Int where -day <= it <= 15 * day

fn voyage_of(hops: [Hop]) -> Voyage {
  var ports: List<Port> = [Port { name: "Start", offset: Offset { minutes: 0 } }]
  var legs = List<Leg>(), utc = 0
  for i, hop in hops {
    departure = port_time(utc + ports[i].offset.minutes)
    utc += hop.minutes
    legs.push(Leg {
      departure,
      arrival: port_time(utc + hop.offset.minutes),
      miles: ship.Miles(Int(hop.miles)),
      slow_in: [Stretch { miles: 10, knots: 7 }],
    })

    ports.push(Port { name: "Port {i}", offset: hop.offset })
    utc += 10 * Int(hop.stay)
  }

  Voyage { ship: sample_ship(), ports, legs }
}

fn port_time(reading: Int) -> PortTime {
  PortTime { local: LocalTime.of(reading) else panic("it's near 1970") }
}

test "both schedules give the sheet's port times, and the same clock changes" (hops: List<Hop>) {
  plan = voyage_of(hops)
  (for_bridge, for_passengers) = (bridge(plan), passenger(plan))
  for lines in [for_bridge, for_passengers] {
    expect ship_times(lines, "Depart ") == plan.legs.map(leg => as_listed(leg.departure))
    expect ship_times(lines, "Arrive ") == plan.legs.map(leg => as_listed(leg.arrival))
  }

  // Passengers get a second line for the date, and a date line can bring an hour round again.
  var on_bridge = ship_times(for_bridge, "Clocks: ")
  var in_cabins = ship_times(for_passengers, "Clocks go", "Date line")
  on_bridge.dedup()
  in_cabins.dedup()
  expect on_bridge == in_cabins
}

fn zone_minutes(line: Str) -> Int {
  Offset.read(line[23..29])?.minutes else panic("that's a zone")
}

// What a passenger has to be told, to have the time of the bridge's `after` line.
fn advice(before: Str, after: Str) -> List<Text> {
  var lines = List<Text>(), hands = zone_minutes(after) - zone_minutes(before)
  verb = if hands > 0 { "skip" } else { "repeat" }
  is_date_line = hands.abs() > 720
  if is_date_line { hands -= hands.sign() * day }
  if hands != 0 {
    direction = if hands > 0 { "forward" } else { "back" }
    lines.push("{before[..21]}  Clocks go {direction} {duration_text(hands.abs())} ")
  }

  if is_date_line {
    lines.push("{before[..21]}  Date line: we {verb} a day, to {after[..10]} {after[16..21]}")
  }

  lines
}

test "a passenger who follows the schedule has the bridge's time" (hops: List<Hop>) {
  plan = voyage_of(hops)
  for_bridge = bridge(plan)
  var expected = List<Text>()
  for i, line in for_bridge {
    if line.ends_with("Clocks set") { expected.append(advice(for_bridge[i - 1], line)) }
  }

  told = passenger(plan).filter(line => line.contains("Clocks go") or line.contains("Date line"))
  expect told.size == expected.size
  for i, line in told { expect line.starts_with(expected[i]) }
}
