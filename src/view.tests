// What the screen shows, and getting around it.
import ./calendar { Offset }
import ./desks { desk, screen, selected, to_terms, unwrapped }
import ./samples { coastal, crossing, example, least, limited, local, window }
import ./voyage { Voyage }

const any_keys: List<Text> = [
  "h",
  "j",
  "jj",
  "k",
  "l",
  "ll",
  "\x1b[F",
  "\t",
  "\x1b[Z",
  "?",
  "\r",
  "\x1b",
  "d",
  "u",
  "U",
  "p",
  "f",
  "e",
  "x",
  "+",
  "<",
  "]",
  "[",
  "nNew\r",
  "NNew\r",
  "n14 70\r",
  "0\r",
  "14\r",
  "-12\r",
  "99999.9\r",
  "6-7\r",
  "999h\r",
  "0m\r",
  "50@0.1\r",
  "0001-01-01 00:00\r",
  "9998-12-31 23:59\r",
  "\t\t\t",
  "2027-03-07, 2027-03-03\r",
]

type Days = Int where 0 <= it <= 20
type NameSize = Int where 1 <= it <= 40

// Every port has several windows, and the second has all three problems that a port can have.
fn wordy_voyage(name_size: NameSize, from: Offset, to: Offset, days: Days) -> Voyage {
  var plan = coastal()
  for edit port in plan.ports {
    port.name = "{"Port Saint Vincent and the Grenadine Isles".first_bytes(name_size).trim()}"
    port.windows = ["1-2", "3-4", "5-6", "11-12"].map(text => window(text))
    port.departure_windows = port.windows
    port.least_stay = least("998h59")
  }

  (plan.ports[0].offset, plan.ports[1].offset) = (from, to)
  plan.legs[0].arrival.local = local("2027-03-{(2 + days).zero_pad(2)} 08:00")
  plan.legs[1].departure.local = local("2027-03-02 07:00")
  plan.toggle_pin(1)

  // The first leg can't keep off the quiet nights, or help skipping one if it skips a day.
  first = calendar.start_of_day(plan.legs[0].departure.local.minutes) / day
  plan.quiet_nights = List.filled_by(25, at => calendar.Date { days: first + at })
  plan
}

test "the sheet shows each port and each leg" {
  shown = screen(example())
  expect shown.contains("Honolulu -10:00 Mon 01 Mar 17:00*\n")
  expect shown.contains("Apia +13:00 Tue 09 Mar 07:00 Tue 09 Mar 18:00 07:00-09:00 11h\n")
  expect shown.contains("│ 82 3@6 · 9h 9.3 16.3 skip a day\n")
  expect screen(coastal()).contains("Fuel 180.0 t")
}

test "an impossible leg is marked, and has no fuel figure" {
  shown = screen(crossing("0", "2027-03-01 17:00", "0", "2027-03-02 08:00", 315))
  expect shown.contains("│ 315 · · 15h 21.0 IMPOSSIBLE\n")
  expect shown.contains("1 problem No fuel total")
}

test "a missed window and a stay that ends too soon are problems" {
  var plan = coastal()
  plan.ports[1].windows = [window("9-11")]
  plan.legs[1].departure.local = local("2027-03-02 07:00")
  expect screen(plan).contains("!09:00-11:00 -1h") and screen(plan).contains("2 problems")
}

test "a leg that ends before it begins is impossible, and has no speed" {
  expect screen(crossing("0", "2027-03-01 17:00", "0", "2027-03-01 16:00"))
    .contains("│ 100 · · -1h IMPOSSIBLE\n")
}

test "a clock change with no sea night is marked, and isn't a problem" {
  shown = screen(crossing("0", "2027-03-01 08:00", "+1", "2027-03-01 18:00"))
  expect shown.contains("In port: +1h") and not shown.contains("problem")
}

test "the cursor stops at the edges, and keeps its column among the ports" {
  expect selected(coastal(), "kh").trim() == "Aby"
  expect selected(coastal(), "llj").trim() == "240"
  expect selected(coastal(), "lljj").trim() == "Tue 02 Mar 08:00"
  expect selected(coastal(), "\x1b[Fj").trim() == "Dee"
}

test "the sheet scrolls to the cursor" {
  var worksheet = desk(example(), (80, 15))
  expect not worksheet.press("").contains("Sydney +11")
  expect worksheet.press("\x1b[6~").contains("Sydney +11")
}

test "the lines below the sheet follow the cursor" {
  expect screen(coastal(), "jj").contains("Leaving an hour later: 17.2 kn, +8.0 t.")
  expect screen(example(), "jjj").contains("Clocks change on the night of Sun 07 Mar (skip a day).")
  expect screen(Voyage {}).contains("Press n to add the first port")
}

test "? lists the keys, and takes them until it's closed" {
  expect screen(coastal(), "?").contains("undo and redo")
  var worksheet = desk(coastal())
  _ = worksheet.press("?d\x1b")
  _ = worksheet.press("jjd")
  expect worksheet.state.plan.ports.map(port => "{port.name}") == ["Aby", "Cay", "Dee"]
}

test "the schedules have pages of their own, which scroll" {
  var worksheet = desk(example())
  expect worksheet.press("\t\t").contains("Bridge schedule: Southern Petrel")
  expect worksheet.press("\x1b[F").contains("Arrive Sydney")
  expect worksheet.press("\t").contains("Passenger schedule: Southern Petrel")
  expect not worksheet.press("jjj").contains("Passenger schedule")
  expect worksheet.press("\t").contains("Least stay")
  expect worksheet.press("\t").contains("Honolulu -10:00")
}

test "there's nothing to export without a leg" {
  expect screen(Voyage {}, "x").contains("nothing to export")
}

test "any keys on any screen can be drawn, and undone" (
  is_empty: Bool,
  columns: u8,
  rows: u8,
  choices: List<u8>,
) {
  plan = if is_empty { Voyage {} } else { example() }
  var worksheet = desk(plan, (Int(columns), Int(rows) / 8))
  for choice in choices.first_items(40) {
    _ = worksheet.frame_after(any_keys[choice % any_keys.size])
  }

  while not worksheet.state.past.is_empty() { worksheet.state.undo() }
  expect worksheet.state.plan == plan
}

test "every night of a Pacific crossing is shown" {
  plan = crossing("+9", "2027-04-20 17:00", "-7", "2027-04-30 07:00", 4260)
  expect unwrapped(screen(plan, "j")).contains("Sun 25 Apr (+1h), Mon 26 Apr (+1h).")
}

test "the bridge's page shows the speed to make in a stretch" {
  expect unwrapped(screen(limited(150, "02 08:00", out: [(60, 20)]), "\t\t"))
    .contains("Slow: 60 miles, limit 20 kn, make 10.0 kn")
}

test "a long path doesn't hide why the voyage isn't saved" {
  var worksheet = desk(coastal())
  worksheet.state.files.save_failure =
    `"Documents/Deployment/2027-28 season/Southern Petrel/Pacific/voyage.json": the disk is full`
  expect unwrapped(worksheet.press("")).contains("the disk is full")
}

test "whatever the sheet has to say can be read in full, at 80 columns" (
  name_size: NameSize,
  from: Offset,
  to: Offset,
  days: Days,
  is_out_of_date: Bool,
) {
  var worksheet = desk(wordy_voyage(name_size, from, to, days))
  worksheet.state.files.are_schedules_out_of_date = is_out_of_date

  // These visit a leg and a port, have a move, a fit and e refused, and mistype each kind of cell.
  mistyped = "\r?\r"
  for keys in [
    "j",
    "jll+",
    "f",
    "e",
    mistyped,
    "\x1b",
    "h{mistyped}",
    "\x1b",
    "lll{mistyped}",
    "\x1b",
    "j{mistyped}",
    "\x1b",
    "l{mistyped}",
    "\x1b",
    "d",
    "k{to_terms}",
    "l{mistyped}",
    "\x1b",
    "l{mistyped}",
  ] {
    shown = unwrapped(worksheet.press(keys))
    state = worksheet.state
    lines = match state.cursor.subject() {
      :port(port) => details.of_port(state.plan, port)
      :leg(leg) => details.of_leg(state.plan, leg)
    }

    for line in lines { expect shown.contains(line.text.words().list().join(" ")) }
    expect shown.contains("The schedules are out of date.") == is_out_of_date
    if state.notice is some(notice) { expect shown.contains(notice.text) }
    if state.entry is some(entry) { expect shown.contains(entry.target.prompt().1) }
  }
}
