import ./samples { coastal, example }

fn after_typing(cell: Cell, typed: Str) -> Text? { cell.text(try cell.entered(coastal(), typed)) }

test "each kind of cell reads what's typed" {
  expect after_typing(:port_name(1), " Île des Pins ") == "Île des Pins"
  expect after_typing(:offset(1), "5:45") == "+05:45"
  expect after_typing(:arrival_windows(1), "6-9,2230 - 1") == "06:00-09:00, 22:30-01:00"
  expect after_typing(:departure_windows(1), "16-20,2230 - 1") == "16:00-20:00, 22:30-01:00"
  stay = each("8h", "7h30", "45m", "0m", "999h")
  expect after_typing(:least_stay(1), " {stay} ") == stay
  expect after_typing(:departure(1), "1830") == "2027-03-02 18:30"
  expect after_typing(:arrival(1), "2027-03-09") == "2027-03-09 08:00"
  expect after_typing(:miles(1), "1200.5") == "1200.5" and after_typing(:miles(1), "1200") == "1200"
  expect after_typing(each(Cell.slow_in(1), Cell.slow_out(1)), "20@12,2.5 @ 6") == "20@12, 2.5@6"
}

test "lists and distances can be emptied, but names, offsets and times can't" {
  expect after_typing(each(Cell.arrival_windows(1), Cell.miles(1), Cell.slow_in(1)), " ") == ""
  expect after_typing(each(Cell.port_name(1), Cell.offset(1), Cell.arrival(1)), " ") is none
}

test "what doesn't suit a cell is refused" {
  expect after_typing(:port_name(1), each("a\nb", "a\x1b[2J", "a\u{202e}b")) is none
  expect after_typing(:arrival_windows(1), each("6", "6-", "6-9,", "6-25")) is none
  expect after_typing(:departure_windows(1), "6-25") is none
  expect after_typing(:least_stay(1), each("1000h", "999h01", "8x", "8", "-1h")) is none
  expect after_typing(:miles(1), each("-1", "100000", "1.25", "1,200", "far")) is none
  expect after_typing(:rate(0), each("", "9", "9 1 2", "100 5", "9 -1", "9 10000", "16 5")) is none
  expect after_typing(:slow_in(1), each("5", "5@0", "5@100", "-5@6", "2,5@6")) is none
}

test "typing a cell's own text changes nothing" {
  plan = example()
  for cell in of_port(plan, each(0..6)) + of_leg(each(0..5)) {
    if cell is some(present) { expect present.entered(plan, present.text(plan)) == plan }
  }
}

test "clearing one of a port's terms removes it" {
  (cell, typed) = each((Cell.least_stay(1), "0m"), (Cell.departure_windows(1), "16-20"))
  plan = cell.entered(coastal(), typed) else panic("that suits the cell")
  expect plan != coastal() and cell.entered(plan, " ") == coastal()
}

test "the rate in port runs from 0 to 9999.9, and clearing it removes it" {
  rate = each("0", "24.5", "9999.9")
  plan = Cell.rate_in_port.entered(coastal(), rate) else panic("that's a rate")
  expect Cell.rate_in_port.text(plan) == rate and Cell.rate_in_port.entered(plan, "") == coastal()
  expect after_typing(:rate_in_port, each("-1", "10000", "1.25", "24t")) is none
}

test "quiet nights are put in order, with no date twice, and clearing them removes them" {
  typed = "9998-12-31, 2027-03-03,2027-03-01 , 2027-03-03, 0001-01-01"
  plan = Cell.quiet_nights.entered(coastal(), typed) else panic("those are dates")
  expect Cell.quiet_nights.text(plan) == "0001-01-01, 2027-03-01, 2027-03-03, 9998-12-31"
  expect Cell.quiet_nights.entered(plan, " ") == coastal()
}

test "a quiet night has to be a date on the calendar" {
  typed = each("2027-02-30", "gala", "2027-03-05 22:00", "0000-12-31", "9999-01-01", ",")
  expect after_typing(:quiet_nights, each(typed, "2027-03-03, {typed}")) is none
}
