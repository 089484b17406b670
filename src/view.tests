// What the screen shows, and getting around it.
import extra/tui { Frame }
import ./calendar { Offset }
import ./desks { Desk, desk, screen, selected, to_terms, unwrapped }
import ./samples { coastal, crossing, example, least, leg_of, limited, local, port_at, window }
import ./voyage { Voyage }
import ./cells

// Types over the quiet nights, and goes back to the itinerary.
fn Desk.set_quiet(edit self, dates: Str) -> Text { @press("\t\t\t\r\x15{dates}\r\t\t") }

// The line below the sheet that gives this leg's nights.
fn Desk.nights(edit self, leg: Size) -> Text {
  shown = unwrapped(@press("\x1b[Hj" + "jj".repeat(leg)))
  ((shown.cut_text("Clocks change on the night of ").1 else "").cut('.')).0
}

fn ocean_desk(from: Str, departure: Str, to: Str, arrival: Str, miles: ship.Miles) -> Desk {
  desk(Voyage { ..crossing(from, departure, to, arrival, miles), ship: example().ship })
}

fn is_yellow(frame: Frame, text: Str) -> Bool {
  frame.runs().any(row => row.any(run => run.text.contains(text) and run.style.color == :yellow))
}

const any_keys: List<Text> = [
  "h",
  "j",
  "jj",
  "k",
  "l",
  "ll",
  "\x1b[F",
  "\t",
  "\x1b[Z",
  "?",
  "\r",
  "\x1b",
  "d",
  "u",
  "U",
  "p",
  "f",
  "e",
  "x",
  "+",
  "<",
  "]",
  "[",
  "nNew\r",
  "NNew\r",
  "n14 70\r",
  "0\r",
  "14\r",
  "-12\r",
  "99999.9\r",
  "6-7\r",
  "999h\r",
  "0m\r",
  "50@0.1\r",
  "0001-01-01 00:00\r",
  "9998-12-31 23:59\r",
  "\t\t\t",
  "2027-03-07, 2027-03-03\r",
]

type Days = Int where 0 <= it <= 20
type NameSize = Int where 1 <= it <= 40

// Every port has several windows, and the second has all three problems that a port can have.
fn wordy_voyage(name_size: NameSize, from: Offset, to: Offset, days: Days) -> Voyage {
  var plan = coastal()
  for edit port in plan.ports {
    port.name = "{"Port Saint Vincent and the Grenadine Isles".first_bytes(name_size).trim()}"
    port.windows = ["1-2", "3-4", "5-6", "11-12"].map(text => window(text))
    port.departure_windows = port.windows
    port.least_stay = least("998h59")
  }

  (plan.ports[0].offset, plan.ports[1].offset) = (from, to)
  plan.legs[0].arrival.local = local("2027-03-{(2 + days).zero_pad(2)} 08:00")
  plan.legs[1].departure.local = local("2027-03-02 07:00")
  plan.toggle_pin(1)

  // The first leg can't keep off the quiet nights, or help skipping one if it skips a day.
  first = calendar.start_of_day(plan.legs[0].departure.local.minutes) / day
  plan.quiet_nights = List.filled_by(25, at => calendar.Date { days: first + at })
  plan
}

test "the sheet shows each port and each leg" {
  shown = screen(example())
  expect shown.contains("Honolulu -10:00 Mon 01 Mar 17:00*\n")
  expect shown.contains("Apia +13:00 Tue 09 Mar 07:00 Tue 09 Mar 18:00 07:00-09:00 11h\n")
  expect shown.contains("│ 82 3@6 · 9h 9.3 16.3 skip a day\n")
  expect screen(coastal()).contains("Fuel 180.0 t")
}

test "an impossible leg is marked, and has no fuel figure" {
  shown = screen(crossing("0", "2027-03-01 17:00", "0", "2027-03-02 08:00", 315))
  expect shown.contains("│ 315 · · 15h 21.0 IMPOSSIBLE\n")
  expect shown.contains("1 problem No fuel total")
}

test "a missed window and a stay that ends too soon are problems" {
  var plan = coastal()
  plan.ports[1].windows = [window("9-11")]
  plan.legs[1].departure.local = local("2027-03-02 07:00")
  expect screen(plan).contains("!09:00-11:00 -1h") and screen(plan).contains("2 problems")
}

test "a leg that ends before it begins is impossible, and has no speed" {
  expect screen(crossing("0", "2027-03-01 17:00", "0", "2027-03-01 16:00"))
    .contains("│ 100 · · -1h IMPOSSIBLE\n")
}

test "a clock change with no sea night is marked, and isn't a problem" {
  shown = screen(crossing("0", "2027-03-01 08:00", "+1", "2027-03-01 18:00"))
  expect shown.contains("In port: +1h") and not shown.contains("problem")
}

test "the cursor stops at the edges, and keeps its column among the ports" {
  expect selected(coastal(), "kh").trim() == "Aby"
  expect selected(coastal(), "llj").trim() == "240"
  expect selected(coastal(), "lljj").trim() == "Tue 02 Mar 08:00"
  expect selected(coastal(), "\x1b[Fj").trim() == "Dee"
}

test "the sheet scrolls to the cursor" {
  var worksheet = desk(example(), (80, 15))
  expect not worksheet.press("").contains("Sydney +11")
  expect worksheet.press("\x1b[6~").contains("Sydney +11")
}

test "the lines below the sheet follow the cursor" {
  expect screen(coastal(), "jj").contains("Leaving an hour later: 17.2 kn, +8.0 t.")
  expect screen(example(), "jjj").contains("Clocks change on the night of Sun 07 Mar (skip a day).")
  expect screen(Voyage {}).contains("Press n to add the first port")
}

test "? lists the keys, and takes them until it's closed" {
  expect screen(coastal(), "?").contains("undo and redo")
  var worksheet = desk(coastal())
  _ = worksheet.press("?d\x1b")
  _ = worksheet.press("jjd")
  expect worksheet.state.plan.ports.map(port => "{port.name}") == ["Aby", "Cay", "Dee"]
}

test "the schedules have pages of their own, which scroll" {
  var worksheet = desk(example())
  expect worksheet.press("\t\t").contains("Bridge schedule: Southern Petrel")
  expect worksheet.press("\x1b[F").contains("Arrive Sydney")
  expect worksheet.press("\t").contains("Passenger schedule: Southern Petrel")
  expect not worksheet.press("jjj").contains("Passenger schedule")
  expect worksheet.press("\t").contains("Least stay")
  expect worksheet.press("\t").contains("Honolulu -10:00")
}

test "a quiet night moves its leg's change and no other, and one u brings it back" {
  var worksheet = desk(example())
  expect worksheet.press("\t\t\t").contains("Quiet nights: none ┃\n┃\nPassenger schedule")
  shown = worksheet.press("2027-03-03\r")
  expect shown.contains("Quiet nights: 2027-03-03 ┃") and shown.contains("Quiet nights set.")
  expect shown.contains("Tue 02 Mar 2027 02:00 Clocks go back 1h on the night of Mon 01 Mar")
  expect shown.contains("Fuel 1,263.2 t")
  expect worksheet.press("\x1b[Z")
    .contains("Tue 02 Mar 2027 02:00 -10:00 Tue 02 Mar 12:00 Clocks: -1h")

  _ = worksheet.press("\x1b[Z\x1b[Z")
  expect worksheet.nights(0) == "Mon 01 Mar (-1h)"
  for leg in 1..5 {
    expect details.of_leg(worksheet.state.plan, leg) == details.of_leg(example(), leg)
  }

  _ = worksheet.press("u")
  expect worksheet.nights(0) == "Wed 03 Mar (-1h)" and worksheet.state.plan == example()
}

test "a change takes the first night that isn't quiet, and only if its own is" {
  var worksheet = desk(example())
  _ = worksheet.set_quiet("2027-03-03, 2027-03-01, 2027-03-02, 2027-03-03")
  expect worksheet.nights(0) == "Thu 04 Mar (-1h)"
  _ = worksheet.set_quiet("2027-03-02, 2027-03-04, 2028-01-01")
  expect worksheet.nights(0) == "Wed 03 Mar (-1h)"
}

test "e picks the same times with a quiet night, and the change keeps off it" {
  var worksheet = desk(example())
  expect worksheet.nights(2) == "Tue 09 Mar (-1h)"
  _ = worksheet.set_quiet("2027-03-09")
  expect worksheet.nights(2) == "Wed 10 Mar (-1h)"
  expect schedules.passenger(worksheet.state.plan)
    .has("Thu 11 Mar 2027 02:00  Clocks go back 1h on the night of Wed 10 Mar")

  shown = worksheet.press("e")
  expect shown.contains("Moved 6 times") and shown.contains("Fuel 1,249.9 t")
  expect worksheet.inner_times() == "09:45 23:45 07:00 18:00 06:15 15:15 08:45 16:45"
  expect worksheet.nights(2) == "Wed 10 Mar (-1h)"
}

test "Valparaíso to Yokohama, just 12 hours apart, doesn't cross the date line" {
  var worksheet = ocean_desk("-3", "2027-02-01 17:00", "+9", "2027-02-25 08:00", 9300)
  expect worksheet.press("").contains("555h 16.8 2,387.7 +12h\n")
  first = local("2027-02-01 17:00").minutes
  expect worksheet.nights(0)
    == List.filled_by(12, night => "{calendar.day_text(first + night * day)} (+1h)").join(", ")
  expect not schedules.passenger(worksheet.state.plan).any(line => line.contains("Date line"))
}

test "e may put a change on a quiet night, and the leg then warns of it" {
  var worksheet = desk(Voyage {
    ship: example().ship,
    ports: [port_at("A", "0"), port_at("B", "+1"), port_at("C", "+1")],
    legs: [
      leg_of("2027-12-24 17:00", "2027-12-26 08:00", 300),
      leg_of("2027-12-26 17:00", "2027-12-27 08:00", 320),
    ],
  })

  _ = worksheet.set_quiet("2027-12-24")
  expect worksheet.nights(0) == "Sat 25 Dec (+1h)"
  shown = worksheet.press("e")
  expect shown.contains("B +01:00 Sun 26 Dec 00:00 Sun 26 Dec 09:00")
  expect shown.contains("Moved 2 times and saved 48.1 t of fuel.")
  expect shown.contains("A to B has too few nights at sea to keep off the quiet ones.")
  expect worksheet.nights(0) == "Fri 24 Dec (+1h)"
}

test "New York to Southampton, over Christmas" {
  var worksheet = ocean_desk("-5", "2027-12-20 17:00", "0", "2027-12-27 07:00", 3100)
  for (quiet, nights) in [
    (
      "",
      "Mon 20 Dec (+1h), Tue 21 Dec (+1h), Wed 22 Dec (+1h), Thu 23 Dec (+1h), Fri 24 Dec (+1h)",
    ),
    (
      "2027-12-24",
      "Mon 20 Dec (+1h), Tue 21 Dec (+1h), Wed 22 Dec (+1h), Thu 23 Dec (+1h), Sat 25 Dec (+1h)",
    ),
    (
      "2027-12-22, 2027-12-24, 2027-12-25",
      "Mon 20 Dec (+2h), Tue 21 Dec (+1h), Thu 23 Dec (+1h), Sun 26 Dec (+1h)",
    ),
  ] {
    expect worksheet.set_quiet(quiet).contains("Fuel 1,020.9 t")
    expect worksheet.nights(0) == nights
  }
}

test "Honolulu to Yokohama skips its day with the third change, whichever night that is" {
  var worksheet = ocean_desk("-10", "2027-03-01 17:00", "+9", "2027-03-11 08:00", 3400)
  start = "Mon 01 Mar (-1h), Tue 02 Mar (-1h)"
  expect worksheet.nights(0)
    == "{start}, Wed 03 Mar (-1h, skip a day), Fri 05 Mar (-1h), Sat 06 Mar (-1h)"
  _ = worksheet.set_quiet("2027-03-03, 2027-03-06")
  expect worksheet.nights(0)
    == "{start}, Thu 04 Mar (-1h, skip a day), Sun 07 Mar (-1h), Mon 08 Mar (-1h)"
  expect schedules.passenger(worksheet.state.plan)
    .has("Fri 05 Mar 2027 02:00  Date line: we skip a day, to Sat 06 Mar 01:00")
}

test "Honolulu to Yokohama doesn't skip a quiet date" {
  var worksheet = ocean_desk("-10", "2027-03-01 17:00", "+9", "2027-03-11 08:00", 3400)
  _ = worksheet.set_quiet("2027-03-04")
  expect worksheet.nights(0)
    == "Mon 01 Mar (-1h), Tue 02 Mar (-1h), Fri 05 Mar (-1h, skip a day), Sun 07 Mar (-1h), Mon 08 Mar (-1h)"
  expect schedules.passenger(worksheet.state.plan)
    .has("Sat 06 Mar 2027 02:00  Date line: we skip a day, to Sun 07 Mar 01:00")
}

test "a quiet Christmas Eve stays in the voyage" {
  var worksheet = ocean_desk("-10", "2027-12-23 17:00", "+13", "2027-12-29 08:00", 1630)
  for (quiet, night, from, to) in [
    ("", "Fri 24 Dec", "Sat 25 Dec", "Sun 26 Dec"),
    ("2027-12-24", "Sat 25 Dec", "Sun 26 Dec", "Mon 27 Dec"),
    ("2027-12-24, 2027-12-25", "Sun 26 Dec", "Mon 27 Dec", "Tue 28 Dec"),
    ("2027-12-25", "Thu 23 Dec", "Fri 24 Dec", "Sat 25 Dec"),
  ] {
    expect worksheet.set_quiet(quiet).contains("Fuel 360.6 t")
    expect worksheet.nights(0) == "{night} (-1h, skip a day)"
    expect not worksheet.press("").contains("quiet")
    expect schedules.passenger(worksheet.state.plan)
      .has("{from} 2027 02:00  Date line: we skip a day, to {to} 01:00")
  }
}

test "a leg that has to skip a quiet date names it, and that isn't a problem" {
  var worksheet = desk(example())
  warning = "Pago Pago to Apia: Mon 08 Mar is skipped at the date line, though it's quiet."
  expect not is_yellow(worksheet.frame_after(""), "skip a day")
  shown = worksheet.press("\t\t\t2027-03-08\r")
  expect shown.contains(warning) and not shown.contains("problem") and not shown.contains("DRAFT")
  expect schedules.passenger(worksheet.state.plan)
    .has("Mon 08 Mar 2027 02:00  Date line: we skip a day, to Tue 09 Mar 02:00")
  expect is_yellow(worksheet.frame_after("\t\t"), "skip a day")
  expect worksheet.press("jjj").contains("night of Sun 07 Mar (skip a day).\n{warning}")
  expect worksheet.press("e").contains("Moved 6 times")
    and worksheet.press("").contains("1,249.9 t")

  // If its night is quiet too, it says both.
  _ = worksheet.set_quiet("2027-03-07, 2027-03-08")
  expect worksheet.press("").contains("to keep off the quiet ones.\n{warning}")
}

test "text that isn't dates leaves the quiet nights as they were, and clearing removes them" {
  var worksheet = desk(example())
  typed = each("2027-02-30", "gala", "2027-03-05 22:00")
  shown = worksheet.press("\t\t\t2027-03-03\r\r\x15{typed}\r")
  expect shown.contains("Quiet nights: {typed}\nTry again.")
  expect unwrapped(shown).contains(cells.Cell.quiet_nights.hint())
  expect worksheet.press("\x1b").contains("Quiet nights: 2027-03-03 ┃")
  expect worksheet.press("\r\x15\r").contains("back 1h on the night of Wed 03 Mar")
  expect worksheet.state.plan == example()
}

test "the quiet dates stay put when the times move, and the changes are placed afresh" {
  var worksheet = desk(example())
  _ = worksheet.set_quiet("2027-03-01, 2027-03-03")
  expect worksheet.nights(0) == "Tue 02 Mar (-1h)"
  _ = worksheet.press("klll2027-02-26\r")
  expect worksheet.nights(0) == "Fri 26 Feb (-1h)"
}

test "a leg with only quiet nights says so, and that isn't a problem" {
  var worksheet = desk(example())
  warning = "Pago Pago to Apia has too few nights at sea to keep off the quiet ones."
  shown = worksheet.press("\t\t\t2027-03-03, 2027-03-07\r")
  expect shown.contains(warning) and shown.count("too few") == 1
  expect not shown.contains("problem") and not shown.contains("DRAFT")
  expect worksheet.press("\t\tjjj").contains("night of Sun 07 Mar (skip a day).\n{warning}")
  expect worksheet.press("e").contains("Moved 6 times and saved 13.3 t of fuel.")
}

test "a long list of quiet nights can all be read, and the keys go to it while it's typed" {
  dates = List.filled_by(200, at => "{calendar.Date { days: 21_000 + at }}")
  var worksheet = desk(example())
  var shown = worksheet.press("\t\t\t{dates[1..].join(",")}\r\r\x1b[H{dates[0]},jk\x7f\x7f\r")
  expect shown.contains("Quiet nights: {dates[..5].join(", ")}, ┃\n{dates[5]}, ")
  for _ in 0..2 { shown += worksheet.press("\x1b[6~") }
  expect dates.all(date => shown.contains(date))
  expect worksheet.press("\x1b[F").contains("Arrive Sydney")
}

test "the help and the Passengers page say where the quiet nights are entered" {
  expect screen(example(), "?")
    .contains("Passengers Enter lists quiet nights, to keep clock changes off")
  expect screen(each(example(), Voyage {}), "\t\t\t").contains("quiet nights")
}

test "there's nothing to export without a leg" {
  expect screen(Voyage {}, "x").contains("nothing to export")
}

test "any keys on any screen can be drawn, and undone" (
  is_empty: Bool,
  columns: u8,
  rows: u8,
  choices: List<u8>,
) {
  plan = if is_empty { Voyage {} } else { example() }
  var worksheet = desk(plan, (Int(columns), Int(rows) / 8))
  for choice in choices.first_items(40) {
    _ = worksheet.frame_after(any_keys[choice % any_keys.size])
  }

  while not worksheet.state.past.is_empty() { worksheet.state.undo() }
  expect worksheet.state.plan == plan
}

test "every night of a Pacific crossing is shown" {
  plan = crossing("+9", "2027-04-20 17:00", "-7", "2027-04-30 07:00", 4260)
  expect unwrapped(screen(plan, "j")).contains("Sun 25 Apr (+1h), Mon 26 Apr (+1h).")
}

test "the bridge's page shows the speed to make in a stretch" {
  expect unwrapped(screen(limited(150, "02 08:00", out: [(60, 20)]), "\t\t"))
    .contains("Slow: 60 miles, limit 20 kn, make 10.0 kn")
}

test "a long path doesn't hide why the voyage isn't saved" {
  var worksheet = desk(coastal())
  worksheet.state.files.save_failure =
    `"Documents/Deployment/2027-28 season/Southern Petrel/Pacific/voyage.json": the disk is full`
  expect unwrapped(worksheet.press("")).contains("the disk is full")
}

test "whatever the sheet has to say can be read in full, at 80 columns" (
  name_size: NameSize,
  from: Offset,
  to: Offset,
  days: Days,
  is_out_of_date: Bool,
) {
  var worksheet = desk(wordy_voyage(name_size, from, to, days))
  worksheet.state.files.are_schedules_out_of_date = is_out_of_date

  // These visit a leg and a port, have a move, a fit and e refused, and mistype each kind of cell.
  mistyped = "\r?\r"
  for keys in [
    "j",
    "jll+",
    "f",
    "e",
    mistyped,
    "\x1b",
    "h{mistyped}",
    "\x1b",
    "lll{mistyped}",
    "\x1b",
    "j{mistyped}",
    "\x1b",
    "l{mistyped}",
    "\x1b",
    "d",
    "k{to_terms}",
    "l{mistyped}",
    "\x1b",
    "l{mistyped}",
  ] {
    shown = unwrapped(worksheet.press(keys))
    state = worksheet.state
    lines = match state.cursor.subject() {
      :port(port) => details.of_port(state.plan, port)
      :leg(leg) => details.of_leg(state.plan, leg)
    }

    for line in lines { expect shown.contains(line.text.words().list().join(" ")) }
    expect shown.contains("The schedules are out of date.") == is_out_of_date
    if state.notice is some(notice) { expect shown.contains(notice.text) }
    if state.entry is some(entry) { expect shown.contains(entry.target.prompt().1) }
  }
}
