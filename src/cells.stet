// The values that the planner can enter, and how each is written.
import ./ship { Tenths }
import ./voyage { Stretch, Voyage }

// Each holds the position of its port or its leg.
pub type Cell =
  | port_name(Size)
  | offset(Size)
  | windows(Size)
  | departure(Size)
  | arrival(Size)
  | miles(Size)
  | slow_out(Size)
  | slow_in(Size)

// The first port has no arrival, and the last has no departure.
pub fn of_port(plan: Voyage, port: Size) -> List<Cell?> {
  arrival: Cell? = if port > 0 { :arrival(port - 1) } else { none }
  departure: Cell? = if port < plan.legs.size { :departure(port) } else { none }
  [Cell.port_name(port), Cell.offset(port), arrival, departure, Cell.windows(port)]
}

pub fn of_leg(leg: Size) -> List<Cell?> { [Cell.miles(leg), Cell.slow_out(leg), Cell.slow_in(leg)] }

// The cell's value, as it would be typed.
pub fn Cell.text(self, plan: Voyage) -> Text {
  match self {
    :port_name(port) => plan.ports[port].name
    :offset(port) => "{plan.ports[port].offset}"
    :windows(port) => plan.ports[port].windows.map(window => "{window}").join(", ")
    :departure(leg) => "{plan.legs[leg].departure.local}"
    :arrival(leg) => "{plan.legs[leg].arrival.local}"
    :miles(leg) => if plan.legs[leg].miles is some(miles) { number_text(miles) } else { "" }
    :slow_out(leg) => stretches_text(plan.legs[leg].slow_out)
    :slow_in(leg) => stretches_text(plan.legs[leg].slow_in)
  }
}

pub fn number_text(number: Tenths) -> Text { number.text().without_trailing_zeros() }

fn stretches_text(stretches: [Stretch]) -> Text {
  stretches.map(stretch => "{number_text(stretch.miles)}@{number_text(stretch.knots)}").join(", ")
}
