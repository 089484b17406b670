import ./samples { crossing }

// Each change, as the ship's clock shows it before and after. The times are in March 2027.
fn changes(from: Str, departure: Str, to: Str, arrival: Str) -> List<Text> {
  on_leg(crossing(from, "2027-03-{departure}", to, "2027-03-{arrival}"), 0).map(change => {
    "{march(change.utc + change.from)} > {march(change.utc + change.to)}"
  })
}

fn march(reading: Int) -> Text { calendar.timestamp(reading).trim_prefix("2027-03-") }

test "ports on the same time need no change" {
  expect changes("+1", "01 17:00", "+1", "05 08:00").is_empty()
}

test "clocks move an hour a night, and the odd half hour last" {
  expect changes("+4", "01 17:00", "+5:30", "03 08:00")
    == ["02 02:00 > 02 03:00", "03 02:00 > 03 02:30"]
}

test "a long leg spaces its changes out" {
  expect changes("0", "01 17:00", "-2", "08 17:00")
    == ["03 02:00 > 03 01:00", "06 02:00 > 06 01:00"]
}

test "with too few nights, each takes more" {
  expect changes("0", "01 17:00", "+3", "03 08:00")
    == ["02 02:00 > 02 04:00", "03 02:00 > 03 03:00"]
}

test "the last night counts, however early the ship arrives after it" {
  expect changes("-5", "01 17:00", "0", "06 03:01").size == 5
  expect changes("-5", "01 17:00", "0", "06 03:00").size == 4
  expect changes("0", "01 17:00", "-1", "02 01:01") == ["02 02:00 > 02 01:00"]
}

test "a day crossing changes its clocks on arrival" {
  expect changes("0", "01 08:00", "+1", "01 18:00") == ["01 17:00 > 01 18:00"]
  expect changes_on_arrival(crossing("0", "2027-03-01 08:00", "+1", "2027-03-01 18:00"), 0)
  expect not changes_on_arrival(crossing("0", "2027-03-01 08:00", "+1", "2027-03-02 18:00"), 0)
}

test "westward over the date line, a day is skipped" {
  expect changes("-10", "01 17:00", "+10", "06 20:00")
    == ["02 02:00 > 02 01:00", "03 02:00 > 03 01:00", "04 02:00 > 05 01:00", "06 02:00 > 06 01:00"]
  expect changes("-10", "01 17:00", "+14", "04 08:00") == ["02 02:00 > 03 02:00"]
}

test "eastward over the date line, a day is repeated" {
  expect changes("+12", "01 17:00", "-10", "02 08:00")
    == ["02 02:00 > 01 03:00", "02 02:00 > 02 03:00"]
}

test "the date changes only once the clocks are past 12 hours from UTC" {
  expect changes("+11", "01 17:00", "-11", "02 08:00")
    == ["02 02:00 > 02 03:00", "03 02:00 > 02 03:00"]
}

test "a change of just 12 hours doesn't cross the date line" {
  expect summary(0, 720) == "+12h" and summary(0, 721) == "-11h59, skip a day"
  expect summary(0, -720) == "-12h" and summary(1, -720) == "+11h59, repeat a day"
}

expect summary(0, 0) == "" and summary(0, -90) == "-1h30"
expect summary(780, -600) == "+1h, repeat a day" and summary(-600, 840) == "skip a day"

type Sailing = Int where -day <= it <= 30 * day

test "the changes are in order, and no larger than they need be" (
  departure: i32,
  minutes: Sailing,
  from: OffsetMinutes,
  to: OffsetMinutes,
) {
  placed = place(Crossing { departure, arrival: Int(departure) + minutes, from, to })
  moves = placed.map(change => hand_minutes(change.from, change.to))
  expect every i in 1..placed.size { placed[i - 1].utc < placed[i].utc }
  expect placed.all(change => change.from != change.to and OffsetMinutes.of(change.to) is not none)
  expect moves.sum(move => move.abs()) == hand_minutes(from, to).abs()
  expect placed.sum(change => days_skipped(change.from, change.to).abs())
    == days_skipped(from, to).abs()

  // A leg with a whole day for each hour never needs more than an hour in a night.
  if minutes >= (hand_minutes(from, to).abs() / hour + 2) * day {
    expect moves.all(move => move.abs() <= hour)
  }
}
