// Draws the itinerary: a row for each port, and between them a row for each leg.
import extra/tui { Style }
import ./app { App }
import ./calendar { duration_text }
import ./cells { Cell }
import ./clocks
import ./cursor { Row }
import ./details
import ./grid { Box, Label, alarm, caution, label, muted }
import ./passage
import ./ship { fuel_text }
import ./voyage { PortTime, Voyage }

const leg_style = Style { color: :cyan }

// These are the widths of the columns at 80, and the ones that hold lists share any more room.
fn port_widths(screen: Size) -> List<Int> {
  spare = max(screen - 80, 0) / 2
  [15 + spare, 6, 17, 17, 13 + spare, 7]
}

fn leg_widths(screen: Size) -> List<Int> {
  spare = max(screen - 80, 0) / 3
  [2, 7, 9 + spare, 11 + spare, 7, 6, 10, 21 + spare]
}

pub fn show(state: App) {
  grid.show(
    cursor.row_count(state.plan),
    state.cursor.row.position(),
    headings,
    (at, screen) => boxes(state, Row.at(at), screen),
  )
}

fn boxes(state: App, row: Row, screen: Size) -> List<Box> {
  selected: Size? = if row == state.cursor.row { state.cursor.column() } else { none }
  match row {
    :port(port) => grid.in_columns(port_row(state.plan, port), port_widths(screen), selected)
    // A leg's row begins with the line that joins its ports.
    :leg(leg) =>
      grid.in_columns(leg_row(state.plan, leg), leg_widths(screen), selected.map(at => at + 1))
  }
}

fn headings(screen: Size) -> List<List<Box>> {
  ports = ["Port", "UTC", "Arrive", "Depart", "Windows", "Stay"]
  legs = ["", "Miles", "Slow out", "Slow in", "Sailing", " Knots", "    Fuel t", " Clocks"]
  leg_heading = Style { ..leg_style, bold: true }
  [
    grid.in_columns(ports.map(title => label(title, Style { bold: true })), port_widths(screen)),
    grid.in_columns(legs.map(title => label(title, leg_heading)), leg_widths(screen)),
  ]
}

fn port_row(plan: Voyage, port: Size) -> List<Label> {
  arrival_style = if plan.misses_arrival_window(port) { alarm } else { Style {} }
  departure_style = if plan.misses_departure_window(port) { alarm } else { Style {} }
  stay_style = if plan.misses_least_stay(port) { alarm } else { Style {} }
  windows = Cell.arrival_windows(port).text(plan)
  [
    label(plan.ports[port].name, Style { bold: true }),
    label(Cell.offset(port).text(plan)),
    label(if port > 0 { time_text(plan.legs[port - 1].arrival) } else { "" }, arrival_style),
    label(
      if port < plan.legs.size { time_text(plan.legs[port].departure) } else { "" },
      departure_style,
    ),
    label(if plan.misses_arrival_window(port) { "!{windows}" } else { windows }, arrival_style),
    match plan.stay_minutes(port) {
      some(stay) => label(duration_text(stay), if stay < 0 { alarm } else { stay_style })
      none => label("")
    },
  ]
}

fn time_text(time: PortTime) -> Text {
  reading = time.local.minutes
  "{calendar.day_text(reading)} {calendar.clock_text(reading)}{if time.is_pinned { "*" } else { "" }}"
}

fn leg_row(plan: Voyage, leg: Size) -> List<Label> {
  (knots, fuel, style) = match passage.of_leg(plan, leg) {
    :possible(knots, fuel) => ("{knots}", fuel_text(fuel), leg_style)
    :impossible(some(knots), _) => ("{knots}", "IMPOSSIBLE", alarm)
    :impossible(none, _) => ("", "IMPOSSIBLE", alarm)
    :unknown(_) => ("?", "?", caution)
  }

  change = clocks.summary(plan.ports[leg].offset.minutes, plan.ports[leg + 1].offset.minutes)
  [
    label(" │", muted),
    entry_label(Cell.miles(leg).text(plan)),
    entry_label(Cell.slow_out(leg).text(plan)),
    entry_label(Cell.slow_in(leg).text(plan)),
    label(duration_text(plan.sailing_minutes(leg)), leg_style),
    label(knots.pad_start(6), style),
    label(fuel.pad_start(10), style),
    if clocks.changes_on_arrival(plan, leg) {
      label(" In port: {change}", caution)
    } else {
      has_warning = not details.quiet_warnings(plan, leg).is_empty()
      label(" {change}", if has_warning { caution } else { leg_style })
    },
  ]
}

fn entry_label(text: Str) -> Label {
  if text.is_empty() { label("·", muted) } else { label(text, leg_style) }
}
