// Draws the ship's name, its table of speed against consumption, and its rate in port.
import extra/tui { Style }
import ./app { App }
import ./cursor
import ./grid { Box, muted }
import ./ship { Rate, Ship }

const column_width = 15

pub fn show(state: App) {
  vessel = state.plan.ship
  grid.show(
    cursor.ship_row_count(state.plan),
    state.cursor.ship_row,
    _ => [headings()],
    (row, screen) => {
      var boxes = if row == 0 {
        [name_box(vessel, screen)]
      } else if row <= vessel.rates.size {
        rate_row(vessel, row - 1)
      } else {
        port_row(vessel)
      }

      boxes[0].is_selected = row == state.cursor.ship_row
      boxes
    },
  )
}

fn headings() -> List<Box> {
  title = columns("Knots", "Tonnes a day") + " " + columns("Tonnes an hour", "Per 100 miles")
  [Box { text: title, width: title.size, style: Style { bold: true } }]
}

fn name_box(vessel: Ship, screen: Size) -> Box {
  name = if vessel.name.is_empty() { "(no name)" } else { "{vessel.name}" }
  Box { text: "Ship: {name}", width: screen }
}

fn rate_row(vessel: Ship, position: Size) -> List<Box> {
  rate = vessel.rates[position]
  entered = columns("{rate.knots}", "{rate.tonnes_per_day}")
  hourly = F64(rate.tonnes_per_day) / 24.0
  per_distance = if rate.knots > 0 { (hourly * 100.0 / F64(rate.knots)).to_fixed(1) } else { "" }
  worked_out = columns(hourly.to_fixed(2), per_distance)
  is_top = vessel.top_speed() == rate.knots
  [
    Box { text: entered, width: entered.size },
    Box { text: worked_out, width: worked_out.size, style: muted },
    Box { text: if is_top { "  top speed" } else { "" }, width: column_width },
  ]
}

fn port_row(vessel: Ship) -> List<Box> {
  entered = columns("In port", vessel.rate_in_port.map(rate => "{rate}") else "·")
  hourly = vessel.rate_in_port.map(rate => (F64(rate) / 24.0).to_fixed(2)) else ""
  worked_out = columns(hourly, "")
  [
    Box { text: entered, width: entered.char_count() },
    Box { text: worked_out, width: worked_out.size, style: muted },
  ]
}

fn columns(first: Str, second: Str) -> Text {
  "{first.pad_start(column_width)}  {second.pad_start(column_width)}"
}
