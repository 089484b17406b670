// The bridge's schedule and the passengers', as plain text.
import codec
import json
import sha256
import ./calendar { clock_text, date_text, day, day_text, duration_text, offset_text, start_of_day }
import ./cells { number_text }
import ./clocks
import ./passage
import ./problems
import ./ship { fuel_text }
import ./timeline { Event }
import ./voyage { Voyage }

pub fn bridge(plan: Voyage) -> List<Text> {
  var lines = heading("Bridge schedule", plan)
  total = passage.total_fuel(plan).map(fuel => "{fuel_text(fuel)} t") else "no total"
  lines.push("Fuel at sea: {total}. Distances are in nautical miles.")
  for leg in 0..plan.legs.size {
    lines.append(["", leg_heading(plan, leg), "Ship's time            Zone    UTC"])
    for event in timeline.of_leg(plan, leg) {
      lines.push(bridge_line(event.utc, event.offset, bridge_text(plan, leg, event)))
      if event.kind is :clock_change(to) { lines.push(bridge_line(event.utc, to, "Clocks set")) }
    }
  }

  lines
}

fn leg_heading(plan: Voyage, leg: Size) -> Text {
  miles = plan.legs[leg].miles.map(miles => number_text(miles)) else "?"
  fuel = match passage.of_leg(plan, leg) {
    :possible(_, fuel) => "{fuel_text(fuel)} t"
    :impossible(_, _) => "IMPOSSIBLE"
    :unknown(gap) => "{gap.message}"
  }

  "{plan.leg_name(leg)}: {miles} miles in {duration_text(plan.sailing_minutes(leg))}, {fuel}"
}

fn bridge_line(utc: Int, offset: Int, text: Str) -> Text {
  on_board = "{date_text(utc + offset)} {clock_text(utc + offset)}"
  "{on_board}  {offset_text(offset)}  {day_text(utc)} {clock_text(utc)}  {text}"
}

fn bridge_text(plan: Voyage, leg: Size, event: Event) -> Text {
  match event.kind {
    :depart => "Depart {plan.ports[leg].name}"
    :slow(stretch) =>
      "Slow: {number_text(stretch.miles)} miles, limit {number_text(stretch.knots)} kn"
    :open_sea(miles, knots) => "Sea: {number_text(miles)} miles at {knots} kn"
    :clock_change(to) => "Clocks: {clocks.summary(event.offset, to)}"
    :arrive => "Arrive {plan.ports[leg + 1].name}"
  }
}

pub fn passenger(plan: Voyage) -> List<Text> {
  var lines = heading("Passenger schedule", plan)
  lines.append(["All times are ship's time, which is local time in port.", ""])

  // The start of the first day that has no line yet.
  var unlisted: Int? = none
  for leg in 0..plan.legs.size {
    for event in timeline.of_leg(plan, leg) {
      texts = passenger_texts(plan, leg, event)
      if texts.is_empty() { continue }

      today = start_of_day(event.reading())
      if unlisted is some(first) and first < today {
        place = if event.kind is :depart { "In {plan.ports[leg].name}" } else { "At sea" }
        lines.push(whole_days(place, first, today - day))
      }

      for text in texts {
        lines.push("{date_text(today)} {clock_text(event.reading())}  {text}")
      }

      unlisted = if event.kind is :clock_change(to) {
        day_after_change(event, to)
      } else {
        today + day
      }
    }
  }

  lines
}

// Clocks that go back past midnight don't bring back the day before.
fn day_after_change(change: Event, to: Int) -> Int {
  same_hour = change.reading() + clocks.days_skipped(change.offset, to) * day
  start_of_day(max(same_hour, change.utc + to))
}

fn whole_days(place: Str, first: Int, last: Int) -> Text {
  span = if last > first {
    " through {day_text(last)} ({(last - first) / day + 1} days)"
  } else {
    ""
  }

  "{date_text(first)}        {place}{span}"
}

// Passengers aren't told about speeds.
fn passenger_texts(plan: Voyage, leg: Size, event: Event) -> List<Text> {
  match event.kind {
    :depart => ["Depart {plan.ports[leg].name}"]
    :arrive => ["Arrive {plan.ports[leg + 1].name}"]
    :slow(_) | :open_sea(_, _) => []
    :clock_change(to) => clock_texts(
      clocks.Change { utc: event.utc, from: event.offset, to },
      is_on_arrival: event.utc == plan.arrival_utc(leg),
    )
  }
}

fn clock_texts(change: clocks.Change, is_on_arrival: Bool) -> List<Text> {
  var texts = List<Text>()
  hands = clocks.hand_minutes(change.from, change.to)
  if hands != 0 {
    direction = if hands > 0 { "forward" } else { "back" }
    occasion = if is_on_arrival {
      "as we arrive"
    } else {
      "on the night of {day_text(change.evening())}"
    }

    texts.push("Clocks go {direction} {duration_text(hands.abs())} {occasion}")
  }

  days = clocks.days_skipped(change.from, change.to)
  if days != 0 {
    after = change.utc + change.to
    verb = if days > 0 { "skip" } else { "repeat" }
    texts.push("Date line: we {verb} a day, to {day_text(after)} {clock_text(after)}")
  }

  texts
}

// The edition lets anyone see whether two printed schedules came from the same voyage.
fn heading(title: Str, plan: Voyage) -> List<Text> {
  edition = codec.hex(sha256.sha256(json.encode(plan))[..4])
  ship_name = if plan.ship.name.is_empty() { "" } else { ": {plan.ship.name}" }
  var lines: List<Text> = ["{title}{ship_name}", "Edition {edition}"]
  found = problems.all(plan)
  if not found.is_empty() {
    lines.append(["", "DRAFT, NOT FOR ISSUE"])
    for problem in found { lines.push("- {problem}") }
    lines.push("")
  }

  lines
}
