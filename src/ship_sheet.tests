// The Ship page, by its keys.
import ./desks { screen, selected }
import ./samples { coastal }

test "the ship's page lists its table" {
  expect screen(coastal(), "\t").contains("16.0 96.0 4.00 25.0\n20.0 168.0 7.00 35.0 top speed")
  expect screen(coastal(), "\t\r II\r").contains("Ship: Petrel II")
}

test "a change to the table changes the legs" {
  expect screen(coastal(), "\tjj16 120\r").contains("Consumption set: +45.0 t of fuel.")
  expect screen(coastal(), "\tjjdd\x1b[Z").contains("16.0 IMPOSSIBLE")
  expect screen(coastal(), "\tjddd\x1b[Z").contains("15h ? ?")
}

test "the rate in port is below the table, and isn't deleted with the speeds" {
  expect screen(coastal(), "\t").contains("top speed\nIn port ·\n")
  shown = screen(coastal(), "\t\x1b[F24\r")
  expect shown.contains("In port 24.0 1.00\n") and shown.contains("Fuel 198.0 t")
  expect shown.contains("Rate in port set: +18.0 t of fuel.")
  expect screen(coastal(), "\t\x1b[F24\rkddd").contains("Ship: Petrel\nIn port 24.0")
}

test "the cursor follows a speed to its place in the table" {
  expect selected(coastal(), "\tn12 60\r").words().list() == ["12.0", "60.0"]
  expect selected(coastal(), "\tj22 200\r").words().list() == ["22.0", "200.0"]
  expect screen(coastal(), "\tn16 1\r").contains("Try again.")
}

test "a speed that's pasted with a no-break space is taken" {
  keys = each("\tj", "\tn")
  expect selected(coastal(), "{keys}22 200\u{a0}\r").words().list() == ["22.0", "200.0"]
}
