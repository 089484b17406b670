// The Terms page, by its keys.
import ./desks { desk, screen, selected, to_terms, unwrapped }
import ./samples { coastal, example, local }
import ./schedules
import ./voyage { Voyage }

test "the Terms page lists every port's terms, and marks those that aren't met" {
  shown = screen(example(), "{to_terms}jl8h\rl16-23\rjj6-1630, 20-23\rh10h\r")
  expect shown.contains("Honolulu · · ·\nPago Pago 06:00-10:00 8h 16:00-23:00\n")
  expect shown.contains("Suva 06:00-12:00 !10h !06:00-16:30, 20:00-23:00\nNouméa · · ·\n")
  expect shown.contains("2 problems")
  expect shown.contains("Stay 9h, least 10h. Departures at 06:00-16:30, 20:00-23:00.")
}

test "a long list of windows goes on to more lines" {
  shown = screen(coastal(), "{to_terms}jll1-2, 3-4, 5-6, 7-8, 9-10\r")
  expect shown.contains(
    "Bow · · !01:00-02:00, 03:00-04:00,\n05:00-06:00, 07:00-08:00,\n09:00-10:00\nCay · · ·\n"
  )
}

test "the Terms page and the itinerary keep to the same port" {
  expect selected(example(), "jjjj{to_terms}").trim() == "07:00-09:00"
  expect selected(example(), "jjjjj{to_terms}").trim() == "07:00-09:00"
  expect selected(example(), "{to_terms}jjjll\t").trim() == "Suva"
  expect screen(Voyage {}, "{to_terms}jl8h\r").contains("Add the ports")
}

test "a term is refused, cleared and undone like any other cell" {
  var worksheet = desk(coastal())
  expect worksheet.press("{to_terms}jl8x\r").contains("Least stay: 8x\nTry again.")
  expect worksheet.press("\x158h\r").contains("Bow · 8h ·")
  _ = worksheet.press("\r\x15\r")
  expect worksheet.state.plan == coastal()
  expect worksheet.press("u").contains("Bow · 8h ·")
}

test "a short stay makes drafts and stops e, until f mends it" {
  var worksheet = desk(example())
  expect worksheet.press("{to_terms}jjjl10h\rl06:00-17:30, 20:00-23:00\r").contains("1 problem")
  problem = "Suva: the stay is shorter than the port's least stay"
  plan = copy worksheet.state.plan
  for lines in [schedules.bridge(plan), schedules.passenger(plan)] {
    expect lines[3..5] == ["DRAFT, NOT FOR ISSUE", "- {problem}"]
  }

  expect unwrapped(worksheet.press("e")).contains("mend first. {problem}.")
  expect worksheet.state.plan == plan
  shown = worksheet.press("f")
  expect shown.contains("Moved the departure from Suva") and shown.contains("Fuel 1,290.4 t")
  expect worksheet.inner_times() == "08:00 22:00 07:00 18:00 08:00 20:00 09:00 17:00"
}

test "f cuts a stay to the port's least, and not a minute further" {
  var worksheet = desk(example())
  _ = worksheet.press("jjjjjjlll2027-03-12 06:00\rpjj22:00\rp{to_terms}l")
  expect worksheet.press("5h35\rf").contains("Moved the arrival at Nouméa.")
  expect worksheet.state.plan.legs[3].arrival.local == local("2027-03-13 16:25")

  _ = worksheet.press("u5h36\r")
  plan = copy worksheet.state.plan
  expect worksheet.press("f").contains("The pinned departure from Nouméa is 1m too soon")
  expect worksheet.state.plan == plan
}
