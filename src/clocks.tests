import ./calendar { Date }
import ./samples { FarEast, FarWest, crossing, with_quiet }

// Each change, as the ship's clock shows it before and after. The times are in March 2027.
fn changes(from: Str, departure: Str, to: Str, arrival: Str) -> List<Text> {
  on_leg(crossing(from, "2027-03-{departure}", to, "2027-03-{arrival}"), 0).map(change => {
    "{march(change.utc + change.from)} > {march(change.utc + change.to)}"
  })
}

fn march(reading: Int) -> Text { calendar.timestamp(reading).trim_prefix("2027-03-") }

test "ports on the same time need no change" {
  expect changes("+1", "01 17:00", "+1", "05 08:00").is_empty()
}

test "clocks move an hour a night, and the odd half hour last" {
  expect changes("+4", "01 17:00", "+5:30", "03 08:00")
    == ["02 02:00 > 02 03:00", "03 02:00 > 03 02:30"]
}

test "a long leg spaces its changes out" {
  expect changes("0", "01 17:00", "-2", "08 17:00")
    == ["03 02:00 > 03 01:00", "06 02:00 > 06 01:00"]
}

test "with too few nights, each takes more" {
  expect changes("0", "01 17:00", "+3", "03 08:00")
    == ["02 02:00 > 02 04:00", "03 02:00 > 03 03:00"]
}

test "the last night counts, however early the ship arrives after it" {
  expect changes("-5", "01 17:00", "0", "06 03:01").size == 5
  expect changes("-5", "01 17:00", "0", "06 03:00").size == 4
  expect changes("0", "01 17:00", "-1", "02 01:01") == ["02 02:00 > 02 01:00"]
}

test "a day crossing changes its clocks on arrival" {
  expect changes("0", "01 08:00", "+1", "01 18:00") == ["01 17:00 > 01 18:00"]
  expect changes_on_arrival(crossing("0", "2027-03-01 08:00", "+1", "2027-03-01 18:00"), 0)
  expect not changes_on_arrival(crossing("0", "2027-03-01 08:00", "+1", "2027-03-02 18:00"), 0)
}

test "westward over the date line, a day is skipped" {
  expect changes("-10", "01 17:00", "+10", "06 20:00")
    == ["02 02:00 > 02 01:00", "03 02:00 > 03 01:00", "04 02:00 > 05 01:00", "06 02:00 > 06 01:00"]
  expect changes("-10", "01 17:00", "+14", "04 08:00") == ["02 02:00 > 03 02:00"]
}

test "eastward over the date line, a day is repeated" {
  expect changes("+12", "01 17:00", "-10", "02 08:00")
    == ["02 02:00 > 01 03:00", "02 02:00 > 02 03:00"]
}

test "the date changes only once the clocks are past 12 hours from UTC" {
  expect changes("+11", "01 17:00", "-11", "02 08:00")
    == ["02 02:00 > 02 03:00", "03 02:00 > 02 03:00"]
}

test "a change of just 12 hours doesn't cross the date line" {
  expect summary(0, 720) == "+12h" and summary(0, 721) == "-11h59, skip a day"
  expect summary(0, -720) == "-12h" and summary(1, -720) == "+11h59, repeat a day"
}

expect summary(0, 0) == "" and summary(0, -90) == "-1h30"
expect summary(780, -600) == "+1h, repeat a day" and summary(-600, 840) == "skip a day"

type Sailing = Int where -day <= it <= 30 * day

test "the changes are in order, and no larger than they need be" (
  departure: i32,
  minutes: Sailing,
  from: OffsetMinutes,
  to: OffsetMinutes,
) {
  placed = Crossing { departure, arrival: Int(departure) + minutes, from, to }.usual_changes()
  moves = placed.map(change => hand_minutes(change.from, change.to))
  expect every i in 1..placed.size { placed[i - 1].utc < placed[i].utc }
  expect placed.all(change => change.from != change.to and OffsetMinutes.of(change.to) is not none)
  expect moves.sum(move => move.abs()) == hand_minutes(from, to).abs()
  expect placed.sum(change => days_skipped(change.from, change.to).abs())
    == days_skipped(from, to).abs()

  // A leg with a whole day for each hour never needs more than an hour in a night.
  if minutes >= (hand_minutes(from, to).abs() / hour + 2) * day {
    expect moves.all(move => move.abs() <= hour)
  }
}

// The evening of each change, and what it does. The times and the quiet nights are in March 2027.
fn nights(from: Str, departure: Str, to: Str, arrival: Str, quiet: [Str]) -> Text {
  plan = crossing(from, "2027-03-{departure}", to, "2027-03-{arrival}")
  dates = quiet.map(date => "2027-03-{date}")
  on_leg(with_quiet(plan, dates.map(date => date[..])), 0)
    .map(change => "{march(change.evening())[..2]} {summary(change.from, change.to)}")
    .join("; ")
}

test "a leg keeps its spacing unless one of its own nights is quiet" {
  expect nights("0", "01 17:00", "-2", "08 17:00", ["01", "03", "04", "08"]) == "02 -1h; 05 -1h"
  expect nights("0", "01 17:00", "-2", "08 17:00", ["05"]) == "01 -1h; 02 -1h"
  expect nights("0", "01 17:00", "-2", "08 17:00", ["02"]) == "01 -1h; 03 -1h"
}

test "around quiet nights, the odd half hour is last, and too few nights each take more" {
  expect nights("0", "01 17:00", "+2:30", "05 08:00", ["01"]) == "02 +1h; 03 +1h; 04 +30m"
  expect nights("0", "01 17:00", "+2:30", "05 08:00", ["01", "03"]) == "02 +2h; 04 +30m"
  expect nights("0", "01 17:00", "+2:30", "05 08:00", ["01", "02", "03"]) == "04 +2h30"
}

test "a night goes by its evening, even if the ship sails after midnight" {
  expect nights("0", "02 01:00", "+1", "03 08:00", ["02"]) == "01 +1h"
  expect nights("0", "02 01:00", "+1", "03 08:00", ["01"]) == "02 +1h"
}

test "the last night counts after a quiet one, however early the ship arrives after it" {
  expect nights("0", "01 17:00", "+2", "04 03:01", ["02"]) == "01 +1h; 03 +1h"
  expect nights("0", "01 17:00", "+2", "04 03:00", ["02"]) == "01 +2h"
}

test "a skipped day keeps off a quiet night, and isn't a quiet date" {
  expect nights("-10", "01 17:00", "+14", "04 08:00", ["01"]) == "02 skip a day"
  expect nights("-12", "01 17:00", "+10", "06 08:00", ["02"]) == "03 -1h, skip a day; 05 -1h"
  expect nights("-12", "01 17:00", "+10", "06 08:00", ["01", "03"]) == "04 -2h, skip a day"
}

test "a leg that can't help skipping a quiet date keeps the nights that it had" {
  expect nights("-12", "01 17:00", "+10", "06 08:00", ["01", "03", "05"])
    == "02 -1h, skip a day; 04 -1h"
}

test "a repeated day keeps off a quiet night, and its date has two nights to use" {
  expect nights("+12", "01 17:00", "-10", "03 08:00", ["01"]) == "02 +1h, repeat a day; 02 +1h"
  expect nights("+12", "01 17:00", "-9", "04 08:00", ["02"])
    == "01 +1h, repeat a day; 01 +1h; 03 +1h"
}

test "if every night at sea is quiet, the clocks still change at night and at sea" {
  expect nights("0", "01 17:00", "+3", "03 08:00", ["01", "02"]) == "01 +2h; 02 +1h"
  expect nights("-11", "07 22:00", "+13", "09 07:00", ["07"]) == "07 skip a day"

  // The second night comes before the arrival only if the first has put the clocks forward.
  expect nights("0", "01 17:00", "+2", "03 03:30", ["01"]) == "01 +1h; 02 +1h"
}

test "a change on arrival stays there, whatever nights are quiet" {
  plan = crossing("0", "2027-03-01 08:00", "+1", "2027-03-01 23:00")
  expect on_leg(with_quiet(plan, ["2027-02-28", "2027-03-01"]), 0) == on_leg(plan, 0)

  over_line = crossing("-11", "2027-03-01 08:00", "+13", "2027-03-02 18:00")
  quiet = with_quiet(over_line, ["2027-03-01"])
  expect on_leg(quiet, 0) == on_leg(over_line, 0) and skipped_quiet_date(quiet, 0) is none
}

// A slow model of the rules for quiet nights, which watches the ship's clock minute by minute. A
// leg leaves its usual nights only if one is quiet or would skip a quiet date, and others would do.
fn by_watching(leg: Crossing, quiet: [Date]) -> List<Change> {
  usual = leg.usual_changes()
  is_disturbed = usual.any(change => is_listed(change.utc + change.from, quiet))
  placed = if is_disturbed { watch(leg, quiet, kept: []) else usual } else { copy usual }
  is_date_lost = placed.any(change => {
    change.utc < leg.arrival
      and is_skip(change)
      and is_listed(change.utc + change.from + day, quiet)
  })

  if is_date_lost { watch(leg, quiet, kept: quiet) else placed } else { placed }
}

fn is_skip(change: Change) -> Bool { summary(change.from, change.to).contains("skip") }

// Takes the earliest nights that aren't quiet, and skips none of the dates that are to be kept.
fn watch(leg: Crossing, quiet: [Date], kept: [Date]) -> List<Change>? {
  for count in reverse 1..=12 {
    // These are the steps of a leg that has just this many nights, or fewer if fewer will do.
    short = Crossing {
      ..leg,
      departure: 3 * hour - leg.from,
      arrival: count * day + 14 * hour - leg.from,
    }

    steps = short.usual_changes()
    var made = List<Change>(), offset: Int = leg.from, resting_until = leg.departure
    for utc in leg.departure + 1..leg.arrival {
      reading = utc + offset
      if reading.floor_mod(day) != 2 * hour or utc < resting_until { continue }
      if is_listed(reading, quiet) { continue }
      if is_skip(steps[made.size]) and is_listed(reading + day, kept) { continue }

      made.push(Change { ..steps[made.size], utc })
      if made.size == steps.size { return made }

      // Clocks that have gone back show 02:00 again on the same night.
      (offset, resting_until) = (steps[made.size].from, utc + 12 * hour)
    }
  }

  none
}

// Whether the day before this reading is one of the dates.
fn is_listed(reading: Int, quiet: [Date]) -> Bool {
  quiet.any(date => date.days == reading.floor_div(day) - 1)
}

type Fortnight = Int where 0 <= it < 14 * day

test "the changes around quiet nights are those that watching the clock gives" (
  departure: calendar.MinuteOfDay,
  minutes: Fortnight,
  from: OffsetMinutes,
  to: OffsetMinutes,
  are_quiet: [Bool; 18],
) {
  expect_as_watched(departure, minutes, from, to, are_quiet)
}

test "so are those of a leg that skips a day" (
  departure: calendar.MinuteOfDay,
  minutes: Fortnight,
  from: FarWest,
  to: FarEast,
  are_quiet: [Bool; 18],
) {
  expect_as_watched(departure, minutes, from, to, are_quiet)
}

fn expect_as_watched(
  departure: Int,
  minutes: Int,
  from: OffsetMinutes,
  to: OffsetMinutes,
  are_quiet: [Bool],
) {
  // The leg leaves just before 1970, so that its dates have both signs.
  leg = Crossing {
    departure: departure - 3 * day,
    arrival: departure - 3 * day + minutes,
    from,
    to,
  }

  quiet = List.filled_by(18, at => Date { days: at - 5 }).filter(date => are_quiet[date.days + 5])
  expect leg.changes(quiet) == by_watching(leg, quiet)
}
