// Draws every port's terms: when a ship may arrive, how long it has to stay, and when it may leave.
import extra/tui { Style }
import ./app { App }
import ./cells { Cell }
import ./grid { Box, Label, alarm, label, muted }
import ./voyage { Port, Voyage, Window }

// This many fit at 80 columns, so a port with more takes more lines.
const windows_per_line = 2

// The ports' names take any room beyond 80 columns.
fn widths(screen: Size) -> List<Int> { [15 + max(screen - 80, 0) / 2, 26, 10, 26] }

pub fn show(state: App) {
  var lines = List<(Size, Size)>(), selected = 0
  for port, terms in state.plan.ports {
    if port == state.cursor.port() { selected = lines.size }
    for line in 0..line_count(terms) { lines.push((port, line)) }
  }

  grid.show(
    lines.size,
    selected,
    screen => [headings(screen)],
    (at, screen) => {
      (port, line) = lines[at]

      // The names can't be edited here.
      column: Size? = if port == state.cursor.port() { 1 + state.cursor.column() } else { none }
      grid.in_columns(port_line(state.plan, port, line), widths(screen), column)
    },
  )
}

fn line_count(port: Port) -> Size {
  max(max(port.windows.size, port.departure_windows.size).ceil_div(windows_per_line), 1)
}

fn headings(screen: Size) -> List<Box> {
  titles = ["Port", "Arrival windows", "Least stay", "Departure windows"]
  grid.in_columns(titles.map(title => label(title, Style { bold: true })), widths(screen))
}

fn port_line(plan: Voyage, port: Size, line: Size) -> List<Label> {
  terms = plan.ports[port]
  (arrives, leaves) = (port > 0, port < plan.legs.size)
  least_stay = if line == 0 { Cell.least_stay(port).text(plan) } else { "" }
  [
    label(if line == 0 { "{terms.name}" } else { "" }, Style { bold: true }),
    term(windows_on(terms.windows, line), line, arrives, plan.misses_arrival_window(port)),
    term(least_stay, line, arrives and leaves, plan.misses_least_stay(port)),
    term(
      windows_on(terms.departure_windows, line),
      line,
      leaves,
      plan.misses_departure_window(port),
    ),
  ]
}

fn windows_on(windows: [Window], line: Size) -> Text {
  rest = windows[min(line * windows_per_line, windows.size)..]
  text = rest.first_items(windows_per_line).map(window => "{window}").join(", ")
  if rest.size > windows_per_line { "{text}," } else { text }
}

// A term that does nothing, at an end of the voyage, is muted.
fn term(text: Str, line: Size, applies: Bool, is_missed: Bool) -> Label {
  if line == 0 and text.is_empty() { return label("·", muted) }
  Label {
    text: if line == 0 and is_missed { "!{text}" } else { text },
    style: if is_missed { alarm } else if applies { Style {} } else { muted },
  }
}
