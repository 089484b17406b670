// Explains the port or the leg under the cursor.
import ./calendar { duration_text, hour }
import ./cells { Cell, number_text }
import ./clocks
import ./passage { Passage }
import ./problems
import ./ship { Tonnes, difference_text, fuel_text }
import ./voyage { Voyage }

pub data Line { text: Text, is_problem: Bool = false }

// The legs on both sides, and what an extra hour in port would do to each and to the stay.
pub fn of_port(plan: Voyage, port: Size) -> List<Line> {
  var lines = problems.at_port(plan, port).map(text => Line { text, is_problem: true })
  in_port = extra_hour_alongside(plan, port)
  if port > 0 {
    lines.push(side(plan, port - 1, "In: ", "Arriving an hour earlier", in_port))
  }

  if port < plan.legs.size {
    lines.push(side(plan, port, "Out:", "Leaving an hour later", in_port))
  }

  if plan.legs.is_empty() { lines.push(Line { text: "Press n to add the next port." }) }

  if when_and_windows(plan, port) is some(text) { lines.push(Line { text }) }
  if stay_text(plan, port) is some(text) { lines.push(Line { text }) }
  lines
}

fn extra_hour_alongside(plan: Voyage, port: Size) -> Tonnes {
  stay = plan.stay_minutes(port) else return 0
  plan.ship.fuel_alongside(stay + hour) - plan.ship.fuel_alongside(stay)
}

// This leaves out any term that does nothing, at an end of the voyage.
fn stay_text(plan: Voyage, port: Size) -> Text? {
  var sentences = List<Text>()
  if plan.stay_minutes(port) is some(stay) {
    if plan.ship.rate_in_port is not none {
      sentences.push("Alongside: {fuel_text(plan.ship.fuel_alongside(stay))} t.")
    }

    if plan.ports[port].least_stay is some(least) {
      sentences.push("Stay {duration_text(stay)}, least {least}.")
    }
  }

  if port < plan.legs.size and not plan.ports[port].departure_windows.is_empty() {
    sentences.push("Departures at {Cell.departure_windows(port).text(plan)}.")
  }

  if sentences.is_empty() { none } else { sentences.join(" ") }
}

// The sheet has no room for the year, or for a long list of windows.
fn when_and_windows(plan: Voyage, port: Size) -> Text? {
  if plan.legs.is_empty() { return none }
  date = calendar.date_text(plan.time(max(2 * port - 1, 0)).local.minutes)
  windows = Cell.arrival_windows(port).text(plan)
  hours = if windows.is_empty() { "" } else { " Arrivals are taken at {windows}." }
  "{plan.ports[port].name}, {date}.{hours}"
}

fn side(plan: Voyage, leg: Size, title: Str, what_if: Str, in_port: Tonnes) -> Line {
  now = passage.of_leg(plan, leg)
  text = "{title} {passage_text(now)}."
  fuel = now.fuel() else return Line { text, is_problem: true }

  hurried = passage.assess(plan.ship, plan.legs[leg], plan.sailing_minutes(leg) - hour)
  outcome = match hurried {
    :possible(knots, more) => "{knots} kn, {difference_text(more - fuel + in_port)}"
    :impossible(_, _) | :unknown(_) => "impossible"
  }

  Line { text: "{text.pad_end(26)} {what_if}: {outcome}." }
}

fn passage_text(outcome: Passage) -> Text {
  match outcome {
    :possible(knots, fuel) => "{knots} kn, {fuel_text(fuel)} t"
    :impossible(_, minutes_short) => "impossible, {duration_text(minutes_short)} short at top speed"
    :unknown(gap) => gap.message
  }
}

pub fn of_leg(plan: Voyage, leg: Size) -> List<Line> {
  outcome = passage.of_leg(plan, leg)
  var lines: List<Line> = [
    Line {
      text: "{plan.leg_name(leg)}: {passage_text(outcome)}.",
      is_problem: outcome.fuel() is none,
    },
  ]

  if course_text(plan, leg) is some(text) { lines.push(Line { text }) }
  if clocks_text(plan, leg) is some(text) { lines.push(Line { text }) }
  for text in quiet_warnings(plan, leg) { lines.push(Line { text }) }
  lines
}

pub fn quiet_warnings(plan: Voyage, leg: Size) -> List<Text> {
  // No change at sea skips a quiet date without a warning.
  claim clocks.spares(clocks.on_leg(plan, leg), plan.quiet_nights, plan.arrival_utc(leg))
    or (clocks.skipped_quiet_date(plan, leg) is some(reading)
      and result.has(skip_text(plan, leg, reading)))

  var warnings = List<Text>()
  if clocks.changes_on_quiet_night(plan, leg) {
    warnings.push("{plan.leg_name(leg)} has too few nights at sea to keep off the quiet ones.")
  }

  if clocks.skipped_quiet_date(plan, leg) is some(reading) {
    warnings.push(skip_text(plan, leg, reading))
  }

  warnings
}

fn skip_text(plan: Voyage, leg: Size, reading: Int) -> Text {
  date = calendar.day_text(reading)
  "{plan.leg_name(leg)}: {date} is skipped at the date line, though it's quiet."
}

fn course_text(plan: Voyage, leg: Size) -> Text? {
  course = passage.course(plan.ship, plan.legs[leg]) catch _ { return none }
  slow = if course.slow_minutes > 0 {
    " and {duration_text(course.slow_minutes)} of slow water"
  } else {
    ""
  }

  fastest = "{duration_text(course.least_minutes())} at {number_text(course.top_speed)} kn"
  "{number_text(course.open_miles)} miles of open sea{slow} take {fastest}."
}

fn clocks_text(plan: Voyage, leg: Size) -> Text? {
  changes = clocks.on_leg(plan, leg)
  first = try changes.first()
  if clocks.changes_on_arrival(plan, leg) {
    return "There's no night at sea, so clocks change on arrival: {clocks.summary(first.from, first.to)}."
  }

  nights = changes.map(change => {
    "{calendar.day_text(change.evening())} ({clocks.summary(change.from, change.to)})"
  })

  "Clocks change on the night of {nights.join(", ")}."
}
