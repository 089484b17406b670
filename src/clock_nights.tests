// The nights that the sheet gives for its clock changes, and entering the quiet ones.
import extra/tui { Frame }
import ./calendar { day }
import ./cells
import ./desks { Desk, desk, screen, unwrapped }
import ./details
import ./samples { crossing, example, leg_of, local, port_at }
import ./schedules
import ./ship
import ./voyage { Voyage }

// Types over the quiet nights, and goes back to the itinerary.
fn Desk.set_quiet(edit self, dates: Str) -> Text { @press("\t\t\t\r\x15{dates}\r\t\t") }

// The line below the sheet that gives this leg's nights.
fn Desk.nights(edit self, leg: Size) -> Text {
  shown = unwrapped(@press("\x1b[Hj" + "jj".repeat(leg)))
  ((shown.cut_text("Clocks change on the night of ").1 else "").cut('.')).0
}

fn ocean_desk(from: Str, departure: Str, to: Str, arrival: Str, miles: ship.Miles) -> Desk {
  desk(Voyage { ..crossing(from, departure, to, arrival, miles), ship: example().ship })
}

fn is_yellow(frame: Frame, text: Str) -> Bool {
  frame.runs().any(row => row.any(run => run.text.contains(text) and run.style.color == :yellow))
}

test "a quiet night moves its leg's change and no other, and one u brings it back" {
  var worksheet = desk(example())
  expect worksheet.press("\t\t\t").contains("Quiet nights: none ┃\n┃\nPassenger schedule")
  shown = worksheet.press("2027-03-03\r")
  expect shown.contains("Quiet nights: 2027-03-03 ┃") and shown.contains("Quiet nights set.")
  expect shown.contains("Tue 02 Mar 2027 02:00 Clocks go back 1h on the night of Mon 01 Mar")
  expect shown.contains("Fuel 1,263.2 t")
  expect worksheet.press("\x1b[Z")
    .contains("Tue 02 Mar 2027 02:00 -10:00 Tue 02 Mar 12:00 Clocks: -1h")

  _ = worksheet.press("\x1b[Z\x1b[Z")
  expect worksheet.nights(0) == "Mon 01 Mar (-1h)"
  for leg in 1..5 {
    expect details.of_leg(worksheet.state.plan, leg) == details.of_leg(example(), leg)
  }

  _ = worksheet.press("u")
  expect worksheet.nights(0) == "Wed 03 Mar (-1h)" and worksheet.state.plan == example()
}

test "a change takes the first night that isn't quiet, and only if its own is" {
  var worksheet = desk(example())
  _ = worksheet.set_quiet("2027-03-03, 2027-03-01, 2027-03-02, 2027-03-03")
  expect worksheet.nights(0) == "Thu 04 Mar (-1h)"
  _ = worksheet.set_quiet("2027-03-02, 2027-03-04, 2028-01-01")
  expect worksheet.nights(0) == "Wed 03 Mar (-1h)"
}

test "e picks the same times with a quiet night, and the change keeps off it" {
  var worksheet = desk(example())
  expect worksheet.nights(2) == "Tue 09 Mar (-1h)"
  _ = worksheet.set_quiet("2027-03-09")
  expect worksheet.nights(2) == "Wed 10 Mar (-1h)"
  expect schedules.passenger(worksheet.state.plan)
    .has("Thu 11 Mar 2027 02:00  Clocks go back 1h on the night of Wed 10 Mar")

  shown = worksheet.press("e")
  expect shown.contains("Moved 6 times") and shown.contains("Fuel 1,249.9 t")
  expect worksheet.inner_times() == "09:45 23:45 07:00 18:00 06:15 15:15 08:45 16:45"
  expect worksheet.nights(2) == "Wed 10 Mar (-1h)"
}

test "Valparaíso to Yokohama, just 12 hours apart, doesn't cross the date line" {
  var worksheet = ocean_desk("-3", "2027-02-01 17:00", "+9", "2027-02-25 08:00", 9300)
  expect worksheet.press("").contains("555h 16.8 2,387.7 +12h\n")
  first = local("2027-02-01 17:00").minutes
  expect worksheet.nights(0)
    == List.filled_by(12, night => "{calendar.day_text(first + night * day)} (+1h)").join(", ")
  expect not schedules.passenger(worksheet.state.plan).any(line => line.contains("Date line"))
}

test "e may put a change on a quiet night, and the leg then warns of it" {
  var worksheet = desk(Voyage {
    ship: example().ship,
    ports: [port_at("A", "0"), port_at("B", "+1"), port_at("C", "+1")],
    legs: [
      leg_of("2027-12-24 17:00", "2027-12-26 08:00", 300),
      leg_of("2027-12-26 17:00", "2027-12-27 08:00", 320),
    ],
  })

  _ = worksheet.set_quiet("2027-12-24")
  expect worksheet.nights(0) == "Sat 25 Dec (+1h)"
  shown = worksheet.press("e")
  expect shown.contains("B +01:00 Sun 26 Dec 00:00 Sun 26 Dec 09:00")
  expect shown.contains("Moved 2 times and saved 48.1 t of fuel.")
  expect shown.contains("A to B has too few nights at sea to keep off the quiet ones.")
  expect worksheet.nights(0) == "Fri 24 Dec (+1h)"
}

test "New York to Southampton, over Christmas" {
  var worksheet = ocean_desk("-5", "2027-12-20 17:00", "0", "2027-12-27 07:00", 3100)
  for (quiet, nights) in [
    (
      "",
      "Mon 20 Dec (+1h), Tue 21 Dec (+1h), Wed 22 Dec (+1h), Thu 23 Dec (+1h), Fri 24 Dec (+1h)",
    ),
    (
      "2027-12-24",
      "Mon 20 Dec (+1h), Tue 21 Dec (+1h), Wed 22 Dec (+1h), Thu 23 Dec (+1h), Sat 25 Dec (+1h)",
    ),
    (
      "2027-12-22, 2027-12-24, 2027-12-25",
      "Mon 20 Dec (+2h), Tue 21 Dec (+1h), Thu 23 Dec (+1h), Sun 26 Dec (+1h)",
    ),
  ] {
    expect worksheet.set_quiet(quiet).contains("Fuel 1,020.9 t")
    expect worksheet.nights(0) == nights
  }
}

test "Honolulu to Yokohama skips its day with the third change, whichever night that is" {
  var worksheet = ocean_desk("-10", "2027-03-01 17:00", "+9", "2027-03-11 08:00", 3400)
  start = "Mon 01 Mar (-1h), Tue 02 Mar (-1h)"
  expect worksheet.nights(0)
    == "{start}, Wed 03 Mar (-1h, skip a day), Fri 05 Mar (-1h), Sat 06 Mar (-1h)"
  _ = worksheet.set_quiet("2027-03-03, 2027-03-06")
  expect worksheet.nights(0)
    == "{start}, Thu 04 Mar (-1h, skip a day), Sun 07 Mar (-1h), Mon 08 Mar (-1h)"
  expect schedules.passenger(worksheet.state.plan)
    .has("Fri 05 Mar 2027 02:00  Date line: we skip a day, to Sat 06 Mar 01:00")
}

test "Honolulu to Yokohama doesn't skip a quiet date" {
  var worksheet = ocean_desk("-10", "2027-03-01 17:00", "+9", "2027-03-11 08:00", 3400)
  _ = worksheet.set_quiet("2027-03-04")
  expect worksheet.nights(0)
    == "Mon 01 Mar (-1h), Tue 02 Mar (-1h), Fri 05 Mar (-1h, skip a day), Sun 07 Mar (-1h), Mon 08 Mar (-1h)"
  expect schedules.passenger(worksheet.state.plan)
    .has("Sat 06 Mar 2027 02:00  Date line: we skip a day, to Sun 07 Mar 01:00")
}

test "a quiet Christmas Eve stays in the voyage" {
  var worksheet = ocean_desk("-10", "2027-12-23 17:00", "+13", "2027-12-29 08:00", 1630)
  for (quiet, night, from, to) in [
    ("", "Fri 24 Dec", "Sat 25 Dec", "Sun 26 Dec"),
    ("2027-12-24", "Sat 25 Dec", "Sun 26 Dec", "Mon 27 Dec"),
    ("2027-12-24, 2027-12-25", "Sun 26 Dec", "Mon 27 Dec", "Tue 28 Dec"),
    ("2027-12-25", "Thu 23 Dec", "Fri 24 Dec", "Sat 25 Dec"),
  ] {
    expect worksheet.set_quiet(quiet).contains("Fuel 360.6 t")
    expect worksheet.nights(0) == "{night} (-1h, skip a day)"
    expect not worksheet.press("").contains("quiet")
    expect schedules.passenger(worksheet.state.plan)
      .has("{from} 2027 02:00  Date line: we skip a day, to {to} 01:00")
  }
}

test "a leg that has to skip a quiet date names it, and that isn't a problem" {
  var worksheet = desk(example())
  warning = "Pago Pago to Apia: Mon 08 Mar is skipped at the date line, though it's quiet."
  expect not is_yellow(worksheet.frame_after(""), "skip a day")
  shown = worksheet.press("\t\t\t2027-03-08\r")
  expect shown.contains(warning) and not shown.contains("problem") and not shown.contains("DRAFT")
  expect schedules.passenger(worksheet.state.plan)
    .has("Mon 08 Mar 2027 02:00  Date line: we skip a day, to Tue 09 Mar 02:00")
  expect is_yellow(worksheet.frame_after("\t\t"), "skip a day")
  expect worksheet.press("jjj").contains("night of Sun 07 Mar (skip a day).\n{warning}")
  expect worksheet.press("e").contains("Moved 6 times")
    and worksheet.press("").contains("1,249.9 t")

  // If its night is quiet too, it says both.
  _ = worksheet.set_quiet("2027-03-07, 2027-03-08")
  expect worksheet.press("").contains("to keep off the quiet ones.\n{warning}")
}

test "text that isn't dates leaves the quiet nights as they were, and clearing removes them" {
  var worksheet = desk(example())
  typed = each("2027-02-30", "gala", "2027-03-05 22:00")
  shown = worksheet.press("\t\t\t2027-03-03\r\r\x15{typed}\r")
  expect shown.contains("Quiet nights: {typed}\nTry again.")
  expect unwrapped(shown).contains(cells.Cell.quiet_nights.hint())
  expect worksheet.press("\x1b").contains("Quiet nights: 2027-03-03 ┃")
  expect worksheet.press("\r\x15\r").contains("back 1h on the night of Wed 03 Mar")
  expect worksheet.state.plan == example()
}

test "the quiet dates stay put when the times move, and the changes are placed afresh" {
  var worksheet = desk(example())
  _ = worksheet.set_quiet("2027-03-01, 2027-03-03")
  expect worksheet.nights(0) == "Tue 02 Mar (-1h)"
  _ = worksheet.press("klll2027-02-26\r")
  expect worksheet.nights(0) == "Fri 26 Feb (-1h)"
}

test "a leg with only quiet nights says so, and that isn't a problem" {
  var worksheet = desk(example())
  warning = "Pago Pago to Apia has too few nights at sea to keep off the quiet ones."
  shown = worksheet.press("\t\t\t2027-03-03, 2027-03-07\r")
  expect shown.contains(warning) and shown.count("too few") == 1
  expect not shown.contains("problem") and not shown.contains("DRAFT")
  expect worksheet.press("\t\tjjj").contains("night of Sun 07 Mar (skip a day).\n{warning}")
  expect worksheet.press("e").contains("Moved 6 times and saved 13.3 t of fuel.")
}

test "a long list of quiet nights can all be read, and the keys go to it while it's typed" {
  dates = List.filled_by(200, at => "{calendar.Date { days: 21_000 + at }}")
  var worksheet = desk(example())
  var shown = worksheet.press("\t\t\t{dates[1..].join(",")}\r\r\x1b[H{dates[0]},jk\x7f\x7f\r")
  expect shown.contains("Quiet nights: {dates[..5].join(", ")}, ┃\n{dates[5]}, ")
  for _ in 0..2 { shown += worksheet.press("\x1b[6~") }
  expect dates.all(date => shown.contains(date))
  expect worksheet.press("\x1b[F").contains("Arrive Sydney")
}

test "the help and the Passengers page say where the quiet nights are entered" {
  expect screen(example(), "?")
    .contains("Passengers Enter lists quiet nights, to keep clock changes off")
  expect screen(each(example(), Voyage {}), "\t\t\t").contains("quiet nights")
}
