// Moving, pinning and fitting times, by their keys.
import ./desks { desk, screen }
import ./samples { coastal, example }
import ./voyage { Voyage }

// Keys that don't type over a time, take away a pin or a port, or undo.
const adjusting_keys = "hjkl+-<>[]fe"

fn pinned_times(plan: Voyage) -> List<Text> {
  List
    .filled_by(plan.slot_count(), slot => slot)
    .filter(slot => plan.time(slot).is_pinned)
    .map(slot => "{plan.slot_name(slot)} {plan.time(slot).local}")
}

test "moving a call updates the speed and the fuel on both sides" {
  shown = screen(coastal(), "jjll>>>>")
  expect shown.contains("16h 15.0 58.7\nBow +00:00 Tue 02 Mar 09:00 Tue 02 Mar 18:00 9h\n")
  expect shown.contains("14h 17.2 68.0\nCay")
  expect screen(coastal(), "lll<").contains("Aby +00:00 Mon 01 Mar 16:45")
  expect screen(coastal(), "\x1b[Fll>").contains("Dee +00:00 Thu 04 Mar 08:15")
}

test "one time moves by a quarter of an hour, and the later ones by a day" {
  expect screen(coastal(), "jjlll++-").contains("Tue 02 Mar 08:00 Tue 02 Mar 17:15")
  expect screen(coastal(), "jjll]][").contains("Dee +00:00 Fri 05 Mar 08:00")
}

test "= does what + does" {
  shown = screen(example(), "jjlll{each("+", "=")}")
  expect shown.contains("Sun 07 Mar 22:15") and shown.contains("Moved 15m later: -0.1 t of fuel.")
}

test "a pinned time changes only when it's typed over" {
  shown = screen(coastal(), "jjlllp{each("+", "-", "]", "h>")}")
  expect shown.contains("08:00 Tue 02 Mar 17:00*")
  expect shown.contains("The departure from Bow is pinned.")
  expect screen(coastal(), "jjlllp18\r").contains("Tue 02 Mar 18:00*")
  expect screen(coastal(), "jjlllpp+").contains("Tue 02 Mar 17:15 ")
}

test "f mends an impossible leg, or says which pin is in the way" {
  expect screen(coastal(), "f").contains("Every time fits already.")
  expect screen(coastal(), "j360\rf").contains("Moved 2 times, starting with the arrival at Bow.")
  expect screen(coastal(), "j360\rfu").contains("IMPOSSIBLE")
  expect screen(coastal(), "lllpj360\rjhpf").contains("The pinned arrival at Bow is 3h too soon.")
}

test "f may cut a stay without naming it, and leave its legs at top speed" {
  shown = screen(example(), "lll2027-03-03 05:00\rf")
  expect shown.contains("\nMoved 8 times, starting with the arrival at Pago Pago.\n")
  expect shown.contains("Fuel 1,531.2 t") and not shown.contains("problem")
  lines = shown.lines()
  call = lines.find("Nouméa +11:00 Sun 14 Mar 01:25 Sun 14 Mar 04:42 3h17") else panic("it's there")
  expect lines[call - 1].contains(" 22.0 ") and lines[call + 1].contains(" 22.0 ")
}

test "no adjusting keys move a pinned time" (pins: [Bool; 10], choices: List<u8>) {
  var plan = example()
  for slot, is_pinned in pins {
    if is_pinned != plan.time(slot).is_pinned { plan.toggle_pin(slot) }
  }

  var worksheet = desk(plan)
  _ = worksheet.frame_after("ll")
  for choice in choices.first_items(40) {
    _ = worksheet.frame_after("{Char(adjusting_keys[choice % adjusting_keys.size])}")
  }

  for slot, is_pinned in pins {
    if is_pinned { expect worksheet.state.plan.time(slot) == plan.time(slot) }
  }
}

test "adding or deleting a port leaves the other ports' pins as they were" {
  var plan = coastal()
  for slot in 0..6 { plan.toggle_pin(slot) }
  to_port = "jj".repeat(each(0..4))
  var worksheet = desk(plan)
  _ = worksheet.press("{to_port}{each("n", "N")}Oslo\r")
  expect worksheet.state.plan.ports.size == 5
  expect pinned_times(worksheet.state.plan) == pinned_times(plan)
  _ = worksheet.press("d")
  expect worksheet.state.plan.ports == plan.ports
  expect pinned_times(worksheet.state.plan) == pinned_times(plan)
}

test "typing in any other cell, or on the ship's page, leaves the pins as they were" {
  var plan = coastal()
  for slot in 0..6 { plan.toggle_pin(slot) }
  var worksheet = desk(plan)
  _ = worksheet.press(
    each("jjl-3\r", "jjllll12-13\r", "j999\r", "jl50@2\r", "\tjjjd", "\tn22 200\r")
  )

  expect worksheet.state.plan != plan and pinned_times(worksheet.state.plan) == pinned_times(plan)
}
