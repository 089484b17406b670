// Typing into cells, adding and deleting ports, and undoing it, by their keys.
import ./desks { desk, screen }
import ./samples { coastal, example }
import ./voyage { Voyage }

fn port_names(plan: Voyage, keys: Str) -> Text {
  var worksheet = desk(plan)
  _ = worksheet.press(keys)
  worksheet.state.plan.ports.map(port => "{port.name}").join(" ")
}

test "a typed time updates its leg, and says what it cost" {
  shown = screen(coastal(), "jjlll18:00\r")
  expect shown.contains("│ 240 · · 14h 17.2 68.0\n") and shown.contains("Fuel 188.0 t")
  expect shown.contains("Departure set: +8.0 t of fuel.")
}

test "a new offset keeps the local times, and changes the legs on both sides" {
  shown = screen(coastal(), "jjl-1\r")
  expect shown.contains("16h 15.0 58.7 -1h\nBow -01:00 Tue 02 Mar 08:00 Tue 02 Mar 17:00 9h\n")
  expect shown.contains("14h 17.2 68.0 +1h\nCay")
}

test "Enter edits what's there, and letters don't act as commands" {
  expect screen(coastal(), "\r quay\r").contains("Aby quay +00:00")
}

test "refused text stays to be corrected, and Escape drops it" {
  var worksheet = desk(coastal())
  expect worksheet.press("j24x\r").contains("Distance: 24x\nTry again.")
  expect not worksheet.press("\x1b").contains("24x") and worksheet.state.plan == coastal()
}

test "edits are undone and redone in order, and a new one ends the redoing" {
  var worksheet = desk(coastal())
  _ = worksheet.press("j100\r200\ruu")
  expect worksheet.state.plan == coastal()
  expect worksheet.press("u").contains("nothing to undo")
  expect worksheet.press("U").contains("│ 100 ")
  expect worksheet.press("150\rU").contains("nothing to redo")
  expect not worksheet.press("j").contains("nothing to redo")
}

test "ports are added after or before the cursor, and deleted under it" {
  expect port_names(Voyage {}, "nOslo\rnKiel\rNRiga\r") == "Oslo Riga Kiel"
  expect port_names(coastal(), "NOslo\r") == "Oslo Aby Bow Cay Dee"
  expect port_names(coastal(), "j{each("n", "N")}Oslo\r") == "Aby Oslo Bow Cay Dee"
  expect port_names(coastal(), "n \r\x1b") == "Aby Bow Cay Dee"
  expect port_names(coastal(), "jjd") == "Aby Cay Dee"
  expect port_names(coastal(), "jd") == "Aby Bow Cay Dee"
  expect port_names(coastal(), "\x1b[Fddddduu") == "Aby Bow"
}

test "deleting an end port takes its neighbor's pin and slow approach, until it's undone" {
  var worksheet = desk(example())
  expect worksheet.press("jjllpkkd").contains("Honolulu deleted: -585.9 t of fuel.")
  expect worksheet.press("NHilo\r").contains("Pago Pago -11:00 Sun 07 Mar 08:00 Sun")
  expect worksheet.state.plan.legs[0].slow_in.is_empty()

  shown = worksheet.press("uu")
  expect shown.contains("Honolulu -10:00 Mon 01 Mar 17:00*\n│ 2276 2@6 3@6 ")
  expect shown.contains("Pago Pago -11:00 Sun 07 Mar 08:00* Sun")
}
