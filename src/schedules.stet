// The bridge's schedule and the passengers', as plain text.
import codec
import json
import sha256
import ./calendar { clock_text, date_text, day, day_text, duration_text, offset_text, start_of_day }
import ./cells { number_text }
import ./clocks
import ./passage
import ./problems
import ./ship { Tonnes, fuel_text }
import ./timeline { Event }
import ./voyage { Voyage }

// A schedule before it's written out. Only an event has a time of day.
type Part = note(Text) | event(Event)

spec fn events_in(parts: [Part]) -> [Event] {
  parts.filter_map(part => if part is :event(event) { event } else { none })
}

// Passengers aren't told about speeds.
spec fn concerns_passengers(event: Event) -> Bool {
  event.kind is :depart | :arrive | :clock_change(_)
}

// The bridge and the passengers are never given different times. Their schedules have the same
// departures, arrivals and clock changes in the same order, and each is written with the same time.
pub proof fn schedules_agree(plan: Voyage, event: Event) {
  claim if bridge_parts(plan) returns on_bridge and passenger_parts(plan) returns in_cabins {
    events_in(in_cabins) == events_in(on_bridge).filter(each => concerns_passengers(each))
  }

  claim if bridge_lines(plan, event) returns on_bridge
      and passenger_lines(plan, event) returns in_cabins
      and time_text(event.reading()) returns time {
    on_bridge[0].starts_with(time) and in_cabins.all(line => line.starts_with(time))
  }
}

fn written(parts: [Part], lines_of: fn(Event) -> List<Text>) -> List<Text> {
  parts.flat_map(part => match part {
    :note(text) => [text]
    :event(event) => lines_of(event)
  })
}

// As in "Mon 01 Mar 2027 17:00".
fn time_text(reading: Int) -> Text { "{date_text(reading)} {clock_text(reading)}" }

pub fn bridge(plan: Voyage) -> List<Text> {
  claim every event in timeline.of_voyage(plan) {
    if bridge_lines(plan, event) returns lines { lines.all(line => result.has(line)) }
  }

  written(bridge_parts(plan), event => bridge_lines(plan, event))
}

fn bridge_parts(plan: Voyage) -> List<Part> {
  claim events_in(result) == timeline.of_voyage(plan)

  var parts = (heading("Bridge schedule", plan) + fuel_lines(plan)).map(line => Part.note(line))
  for event in timeline.of_voyage(plan) {
    if event.kind is :depart {
      parts.append([
        :note(""),
        :note(leg_heading(plan, event.leg)),
        :note("Ship's time            Zone    UTC"),
      ])
    }

    parts.push(:event(event))
  }

  parts
}

fn fuel_lines(plan: Voyage) -> List<Text> {
  at_sea = "Fuel at sea: {total_text(passage.fuel_at_sea(plan))}."
  units = "Distances are in nautical miles."
  if plan.ship.rate_in_port is none { return ["{at_sea} {units}"] }

  alongside = total_text(passage.fuel_alongside(plan))
  ["{at_sea} Alongside: {alongside}. In all: {total_text(passage.total_fuel(plan))}.", units]
}

fn total_text(total: Tonnes?) -> Text { total.map(fuel => "{fuel_text(fuel)} t") else "no total" }

fn bridge_lines(plan: Voyage, event: Event) -> List<Text> {
  claim result.size == if event.kind is :clock_change(_) { 2 } else { 1 }
  claim result[0].starts_with(time_text(event.reading()))
  claim if event.kind is :clock_change(to) { result[1].starts_with(time_text(event.utc + to)) }

  var lines: List<Text> = [bridge_line(event.utc, event.offset, bridge_text(plan, event))]
  if event.kind is :clock_change(to) { lines.push(bridge_line(event.utc, to, "Clocks set")) }
  lines
}

fn leg_heading(plan: Voyage, leg: Size) -> Text {
  miles = plan.legs[leg].miles.map(miles => number_text(miles)) else "?"
  fuel = match passage.of_leg(plan, leg) {
    :possible(_, fuel) => "{fuel_text(fuel)} t"
    :impossible(_, _) => "IMPOSSIBLE"
    :unknown(gap) => "{gap.message}"
  }

  "{plan.leg_name(leg)}: {miles} miles in {duration_text(plan.sailing_minutes(leg))}, {fuel}"
}

fn bridge_line(utc: Int, offset: Int, text: Str) -> Text {
  "{time_text(utc + offset)}  {offset_text(offset)}  {day_text(utc)} {clock_text(utc)}  {text}"
}

fn bridge_text(plan: Voyage, event: Event) -> Text {
  match event.kind {
    :depart => "Depart {plan.ports[event.leg].name}"
    :slow(stretch, to_make) => {
      speed = to_make.map(knots => ", make {knots} kn") else ""
      "Slow: {number_text(stretch.miles)} miles, limit {number_text(stretch.knots)} kn{speed}"
    }
    :open_sea(miles, knots) => "Sea: {number_text(miles)} miles at {knots} kn"
    :clock_change(to) => "Clocks: {clocks.summary(event.offset, to)}"
    :arrive => "Arrive {plan.ports[event.leg + 1].name}"
  }
}

pub fn passenger(plan: Voyage) -> List<Text> {
  claim every event in timeline.of_voyage(plan) {
    if concerns_passengers(event) and passenger_lines(plan, event) returns lines {
      lines.all(line => result.has(line))
    }
  }

  written(passenger_parts(plan), event => passenger_lines(plan, event))
}

fn passenger_parts(plan: Voyage) -> List<Part> {
  claim events_in(result) == timeline.of_voyage(plan).filter(event => concerns_passengers(event))

  var parts = heading("Passenger schedule", plan).map(line => Part.note(line))
  parts.append([:note("All times are ship's time, which is local time in port."), :note("")])

  // The start of the first day that has no line yet.
  var unlisted: Int? = none
  events = timeline.of_voyage(plan)
  for done, event in events {
    invariant events_in(parts) == events[..done].filter(each => concerns_passengers(each))

    if event.kind is :slow(_, _) | :open_sea(_, _) { continue }

    today = start_of_day(event.reading())
    if unlisted is some(first) and first < today {
      place = if event.kind is :depart { "In {plan.ports[event.leg].name}" } else { "At sea" }
      parts.push(:note(whole_days(place, first, today - day)))
    }

    parts.push(:event(event))
    unlisted = if event.kind is :clock_change(to) {
      day_after_change(event, to)
    } else {
      today + day
    }
  }

  parts
}

fn passenger_lines(plan: Voyage, event: Event) -> List<Text> {
  claim result.all(line => line.starts_with(time_text(event.reading())))

  // It's never left out.
  claim if event.kind is :depart | :arrive { result.size == 1 }
  claim if event.kind is :clock_change(to) and to != event.offset { result.size >= 1 }

  passenger_texts(plan, event).map(text => "{time_text(event.reading())}  {text}")
}

// Clocks that go back past midnight don't bring back the day before.
fn day_after_change(change: Event, to: Int) -> Int {
  same_hour = change.reading() + clocks.days_skipped(change.offset, to) * day
  start_of_day(max(same_hour, change.utc + to))
}

fn whole_days(place: Str, first: Int, last: Int) -> Text {
  span = if last > first {
    " through {day_text(last)} ({(last - first) / day + 1} days)"
  } else {
    ""
  }

  "{date_text(first)}        {place}{span}"
}

fn passenger_texts(plan: Voyage, event: Event) -> List<Text> {
  // Both are told of the same port.
  claim if event.kind is :depart | :arrive { result == [bridge_text(plan, event)] }

  match event.kind {
    :depart => ["Depart {plan.ports[event.leg].name}"]
    :arrive => ["Arrive {plan.ports[event.leg + 1].name}"]
    :slow(_, _) | :open_sea(_, _) => []
    :clock_change(to) => clock_texts(
      clocks.Change { utc: event.utc, from: event.offset, to },
      arrival: plan.arrival_utc(event.leg),
    )
  }
}

fn clock_texts(change: clocks.Change, arrival: Int) -> List<Text> {
  var texts = List<Text>()
  hands = clocks.hand_minutes(change.from, change.to)
  if hands != 0 {
    direction = if hands > 0 { "forward" } else { "back" }
    occasion = if change.is_at_sea(arrival) {
      "on the night of {day_text(change.evening())}"
    } else {
      "as we arrive"
    }

    texts.push("Clocks go {direction} {duration_text(hands.abs())} {occasion}")
  }

  days = clocks.days_skipped(change.from, change.to)
  if days != 0 {
    after = change.utc + change.to
    verb = if days > 0 { "skip" } else { "repeat" }
    texts.push("Date line: we {verb} a day, to {day_text(after)} {clock_text(after)}")
  }

  texts
}

// The edition lets anyone see whether two printed schedules came from the same voyage.
pub fn edition_line(plan: Voyage) -> Text {
  "Edition {codec.hex(sha256.sha256(json.encode(plan))[..4])}"
}

fn heading(title: Str, plan: Voyage) -> List<Text> {
  ship_name = if plan.ship.name.is_empty() { "" } else { ": {plan.ship.name}" }
  var lines: List<Text> = ["{title}{ship_name}", edition_line(plan)]
  found = problems.all(plan)
  if not found.is_empty() {
    lines.append(["", "DRAFT, NOT FOR ISSUE"])
    for problem in found { lines.push("- {problem}") }
    lines.push("")
  }

  lines
}
