// What e does to the sheet, and what it says.
import ./calendar
import ./desks { Desk, desk, screen, to_terms, unwrapped }
import ./samples { coastal, example, least, leg_of, port_at }
import ./ship
import ./voyage { Voyage }

// Two slow legs with a call of nine hours between them, on the example's ship.
fn slow_call() -> Voyage {
  Voyage {
    ship: example().ship,
    ports: ["A", "B", "C"].map(name => port_at(name, "0")),
    legs: [
      leg_of("2027-06-01 17:00", "2027-06-02 08:00", 60),
      leg_of("2027-06-02 17:00", "2027-06-03 08:00", 60),
    ],
  }
}

type CoastalMiles = ship.Miles where it <= 290

// Whatever isn't spent at sea, between the first departure and the last arrival.
fn minutes_in_port(plan: Voyage) -> Int {
  var minutes = plan.arrival_utc(plan.legs.size - 1) - plan.departure_utc(0)
  for leg in 0..plan.legs.size { minutes -= plan.sailing_minutes(leg) }
  minutes
}

const set_rate_in_port = "\t\x1b[F24\r\x1b[Z"

// This leaves the cursor on Nouméa, on the itinerary.
fn desk_with_terms() -> Desk {
  var worksheet = desk(example())
  _ = worksheet.press("{set_rate_in_port}{to_terms}")
  _ = worksheet.press("jl8h\rl16-23\r" + "jh8h\rl16-20\r".repeat(2) + "jh7h\rl16-19\rhh7-10\r\t")
  worksheet
}

test "e says what it moved and saved, and one u takes it all back" {
  var worksheet = desk(example())
  shown = worksheet.press("e")
  expect shown.contains("Moved 6 times and saved 13.3 t of fuel.")
  expect shown.contains("Fuel 1,249.9 t")
  expect worksheet.inner_times() == "09:45 23:45 07:00 18:00 06:15 15:15 08:45 16:45"
  expect worksheet.press("e").contains("Nothing to save")
  expect worksheet.press("u").contains("Fuel 1,263.2 t") and worksheet.state.plan == example()
  expect worksheet.press("u").contains("nothing to undo")
}

test "e says so if its saving comes of time in port that was counted as free" {
  shown = screen(slow_call(), "e")
  expect shown.contains("Wed 02 Jun 00:00 Wed 02 Jun 23:45")
  expect unwrapped(shown).contains(
    "Moved 2 times and saved 16.6 t of fuel at sea, with 14h45 more in port that was counted as free because there's no rate in port."
  )

  var plan = slow_call()
  plan.ship.rate_in_port = 0
  expect screen(plan, "e").contains("\nMoved 2 times and saved 16.6 t of fuel.\n")
  plan.ship.rate_in_port = 28
  expect screen(plan, "e").contains("Nothing to save")
}

test "a saving that e doesn't qualify leaves out no fuel alongside" (
  miles: [CoastalMiles; 3],
  may_shorten: [Bool; 2],
  rate_in_port: ship.TonnesPerDay?,
) {
  var plan = coastal()
  plan.ship.rate_in_port = rate_in_port
  for i, length in miles { plan.legs[i].miles = length }
  for i, has_least in may_shorten {
    if has_least { plan.ports[i + 1].least_stay = least("1h") }
  }

  var worksheet = desk(plan)
  shown = unwrapped(worksheet.press("e"))
  added = minutes_in_port(worksheet.state.plan) - minutes_in_port(plan)
  if rate_in_port is none and added > 0 {
    expect shown.contains("t of fuel at sea, with {calendar.duration_text(added)} more in port")
    expect shown.contains("counted as free because there's no rate")
  } else {
    expect shown.contains(
      if worksheet.state.plan == plan { "Nothing to save" } else { "t of fuel. " }
    )
    expect not shown.contains("free")
  }
}

test "e says why it can't start" {
  expect screen(Voyage {}, "e").contains("nothing to economize until there are two ports")
  expect unwrapped(screen(coastal(), "j360\re"))
    .contains("Nothing moved, since there's a problem to mend first. Aby to Bow: impossible")
}

test "the example, with 24 tonnes a day alongside" {
  var worksheet = desk(example())
  shown = worksheet.press(set_rate_in_port)
  expect shown.contains("Fuel 1,305.2 t") and shown.contains("+4.6 t.")
  shown_at_apia = worksheet.press("jjjj")
  expect shown_at_apia.contains("Alongside: 11.0 t.")
  expect shown_at_apia.lines().any(line => line.starts_with("Out:") and line.ends_with("+5.5 t."))
  expect worksheet.press("\t\t")
    .contains("Fuel at sea: 1,263.2 t. Alongside: 42.0 t. In all: 1,305.2 t.")
}

test "e keeps to the ports' terms, and weighs the fuel alongside" {
  var worksheet = desk_with_terms()
  shown = worksheet.press("{each("", to_terms)}e")
  expect shown.contains("Moved 6 times and saved 39.6 t") and shown.contains("Fuel 1,265.6 t")
  expect worksheet.inner_times() == "10:00 20:30 07:00 16:00 08:00 16:00 09:30 16:30"

  worksheet = desk_with_terms()
  expect worksheet.press("\t\r\x15\r\x1b[Ze").contains("Fuel 1,230.8 t")
  expect worksheet.inner_times() == "10:00 22:15 07:00 16:00 08:00 16:00 09:30 16:30"
}

test "e works around pinned times" {
  var worksheet = desk_with_terms()
  expect worksheet.press("kkllplpe").contains("Fuel 1,272.6 t")
  expect worksheet.inner_times() == "10:00 20:30 07:00 16:00 08:00 17:00 10:00 17:00"
}
