// Draws the itinerary: a row for each port, and between them a row for each leg.
import extra/tui { Style }
import ./app { App }
import ./calendar { duration_text }
import ./cells { Cell }
import ./clocks
import ./cursor { Row }
import ./details
import ./grid { Box, alarm, caution, muted }
import ./passage
import ./ship { fuel_text }
import ./voyage { PortTime, Voyage }

const leg_style = Style { color: :cyan }

// These are the widths of the columns at 80, and the ones that hold lists share any more room.
fn port_widths(screen: Size) -> List<Int> {
  spare = max(screen - 80, 0) / 2
  [15 + spare, 6, 17, 17, 13 + spare, 7]
}

fn leg_widths(screen: Size) -> List<Int> {
  spare = max(screen - 80, 0) / 3
  [2, 7, 9 + spare, 11 + spare, 7, 6, 10, 21 + spare]
}

pub fn show(state: App) {
  grid.show(
    cursor.row_count(state.plan),
    state.cursor.row.position(),
    headings,
    (position, screen) => {
      row = Row.at(position)
      is_port = row is :port(_)
      var boxes = match row {
        :port(port) => port_row(state.plan, port)
        :leg(leg) => leg_row(state.plan, leg)
      }

      fit(edit boxes, if is_port { port_widths(screen) } else { leg_widths(screen) })

      // A leg's row begins with the line that joins its ports.
      if row == state.cursor.row {
        boxes[state.cursor.column() + (if is_port { 0 } else { 1 })].is_selected = true
      }

      boxes
    },
  )
}

fn headings(screen: Size) -> List<List<Box>> {
  var ports = ["Port", "UTC", "Arrive", "Depart", "Windows", "Stay"].map(title => box(title, Style {
    bold: true,
  }))

  var legs = ["", "Miles", "Slow out", "Slow in", "Sailing", " Knots", "    Fuel t", " Clocks"].map(
    title => box(title, Style { ..leg_style, bold: true })
  )
  fit(edit ports, port_widths(screen))
  fit(edit legs, leg_widths(screen))
  [ports, legs]
}

fn box(text: Str, style: Style = Style {}) -> Box { Box { text, style, width: 0 } }

fn fit(edit boxes: List<Box>, widths: [Int]) {
  for at, width in widths { boxes[at].width = width }
}

fn port_row(plan: Voyage, port: Size) -> List<Box> {
  arrival_style = if plan.misses_arrival_window(port) { alarm } else { Style {} }
  departure_style = if plan.misses_departure_window(port) { alarm } else { Style {} }
  stay_style = if plan.misses_least_stay(port) { alarm } else { Style {} }
  windows = Cell.arrival_windows(port).text(plan)
  [
    box(plan.ports[port].name, Style { bold: true }),
    box(Cell.offset(port).text(plan)),
    box(if port > 0 { time_text(plan.legs[port - 1].arrival) } else { "" }, arrival_style),
    box(
      if port < plan.legs.size { time_text(plan.legs[port].departure) } else { "" },
      departure_style,
    ),
    box(if plan.misses_arrival_window(port) { "!{windows}" } else { windows }, arrival_style),
    match plan.stay_minutes(port) {
      some(stay) => box(duration_text(stay), if stay < 0 { alarm } else { stay_style })
      none => box("")
    },
  ]
}

fn time_text(time: PortTime) -> Text {
  reading = time.local.minutes
  "{calendar.day_text(reading)} {calendar.clock_text(reading)}{if time.is_pinned { "*" } else { "" }}"
}

fn leg_row(plan: Voyage, leg: Size) -> List<Box> {
  (knots, fuel, style) = match passage.of_leg(plan, leg) {
    :possible(knots, fuel) => ("{knots}", fuel_text(fuel), leg_style)
    :impossible(some(knots), _) => ("{knots}", "IMPOSSIBLE", alarm)
    :impossible(none, _) => ("", "IMPOSSIBLE", alarm)
    :unknown(_) => ("?", "?", caution)
  }

  change = clocks.summary(plan.ports[leg].offset.minutes, plan.ports[leg + 1].offset.minutes)
  [
    box(" │", muted),
    entry_box(Cell.miles(leg).text(plan)),
    entry_box(Cell.slow_out(leg).text(plan)),
    entry_box(Cell.slow_in(leg).text(plan)),
    box(duration_text(plan.sailing_minutes(leg)), leg_style),
    box(knots.pad_start(6), style),
    box(fuel.pad_start(10), style),
    if clocks.changes_on_arrival(plan, leg) {
      box(" In port: {change}", caution)
    } else {
      has_warning = not details.quiet_warnings(plan, leg).is_empty()
      box(" {change}", if has_warning { caution } else { leg_style })
    },
  ]
}

fn entry_box(text: Str) -> Box {
  if text.is_empty() { box("·", muted) } else { box(text, leg_style) }
}
