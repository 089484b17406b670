// The values that the planner can enter, and how each is written and read.
import unicode
import ./calendar { Date, Offset }
import ./ship { Headway, Miles, Knots, Name, Rate, Tenths, TonnesPerDay }
import ./voyage { LeastStay, QuietNights, Stretch, Voyage, Window }

// Each holds the position of its port, its leg or its row of the ship's table.
pub type Cell =
  | port_name(Size)
  | offset(Size)
  | arrival_windows(Size)
  | least_stay(Size)
  | departure_windows(Size)
  | departure(Size)
  | arrival(Size)
  | miles(Size)
  | slow_out(Size)
  | slow_in(Size)
  | ship_name
  | rate(Size)
  | rate_in_port
  | quiet_nights

// The first port has no arrival, and the last has no departure.
pub fn of_port(plan: Voyage, port: Size) -> List<Cell?> {
  arrival: Cell? = if port > 0 { :arrival(port - 1) } else { none }
  departure: Cell? = if port < plan.legs.size { :departure(port) } else { none }
  [Cell.port_name(port), Cell.offset(port), arrival, departure, Cell.arrival_windows(port)]
}

pub fn of_leg(leg: Size) -> List<Cell?> { [Cell.miles(leg), Cell.slow_out(leg), Cell.slow_in(leg)] }

pub fn of_terms(port: Size) -> List<Cell?> {
  [Cell.arrival_windows(port), Cell.least_stay(port), Cell.departure_windows(port)]
}

// The cell's value, as it would be typed.
pub fn Cell.text(self, plan: Voyage) -> Text {
  match self {
    :port_name(port) => plan.ports[port].name
    :offset(port) => "{plan.ports[port].offset}"
    :arrival_windows(port) => windows_text(plan.ports[port].windows)
    :least_stay(port) => plan.ports[port].least_stay.map(least => "{least}") else ""
    :departure_windows(port) => windows_text(plan.ports[port].departure_windows)
    :departure(leg) => "{plan.legs[leg].departure.local}"
    :arrival(leg) => "{plan.legs[leg].arrival.local}"
    :miles(leg) => if plan.legs[leg].miles is some(miles) { number_text(miles) } else { "" }
    :slow_out(leg) => stretches_text(plan.legs[leg].slow_out)
    :slow_in(leg) => stretches_text(plan.legs[leg].slow_in)
    :ship_name => plan.ship.name
    :rate(row) => rate_text(plan.ship.rates[row])
    :rate_in_port => plan.ship.rate_in_port.map(rate => number_text(rate)) else ""
    :quiet_nights => plan.quiet_nights.map(date => "{date}").join(", ")
  }
}

pub table Cell.title(self) -> Str {
  :port_name(_)         => "Port"
  :offset(_)            => "Offset from UTC"
  :arrival_windows(_)   => "Arrival windows"
  :least_stay(_)        => "Least stay"
  :departure_windows(_) => "Departure windows"
  :departure(_)         => "Departure"
  :arrival(_)           => "Arrival"
  :miles(_)             => "Distance"
  :slow_out(_)          => "Slow on leaving"
  :slow_in(_)           => "Slow on approach"
  :ship_name            => "Ship"
  :rate(_)              => "Consumption"
  :rate_in_port         => "Rate in port"
  :quiet_nights         => "Quiet nights"
}

pub const rate_hint = "Knots and tonnes a day, as in 18 119.5. Each speed is listed once"

// What may be typed.
pub table Cell.hint(self) -> Str {
  :port_name(_)                                => "The port's name"
  :offset(_)                                   => "The port's clock on that day, from -12:00 to +14:00, as in -10 or +5:30"
  :least_stay(_)                               => "From 0m to 999h, as in 8h, 7h30 or 45m. Leave it empty for none"
  :arrival_windows(_) or :departure_windows(_) => "Local times, as in 06:00-09:00, 22:00-01:00. Leave it empty for any time"
  :departure(_) or :arrival(_)                 => "Local time, as in 17:30, 2027-03-01 or 2027-03-01 17:30"
  :miles(_)                                    => "Nautical miles from berth to berth, to a tenth, up to 99999.9"
  :slow_out(_) or :slow_in(_)                  => "Miles@knots, as in 20@12, 2.5@6. Leave it empty for none"
  :ship_name                                   => "The ship's name"
  :rate(_)                                     => rate_hint
  :rate_in_port                                => "Tonnes a day alongside, to a tenth, up to 9999.9. Leave it empty for none"
  :quiet_nights                                => "The evenings' dates, as in 2027-12-24, 2027-12-31. Leave it empty for none"
}

// An offset says which instant a port's times are, so only typing over it changes it.
spec fn keeps_other_offsets(cell: Cell, before: Voyage, after: Voyage) -> Bool {
  after.ports.size == before.ports.size and every i, port in before.ports {
    after.ports[i].offset == port.offset or (cell is :offset(typed) and typed == i)
  }
}

// No pin has come or gone, and no time has changed but the one in this cell, if it holds one.
pub spec fn retimes_only(cell: Cell, before: Voyage, after: Voyage) -> Bool {
  keeps_other_offsets(cell, before, after)
    and after.legs.size == before.legs.size
    and every i, leg in before.legs {
      after.legs[i].departure.is_pinned == leg.departure.is_pinned
        and after.legs[i].arrival.is_pinned == leg.arrival.is_pinned
        and (after.legs[i].departure == leg.departure or (cell is :departure(typed) and typed == i))
        and (after.legs[i].arrival == leg.arrival or (cell is :arrival(typed) and typed == i))
    }
}

// Returns the voyage with this text typed into the cell, or none if the text doesn't suit it.
pub fn Cell.entered(self, take plan: Voyage, typed: Str) -> Voyage? {
  claim if result is some(after) { retimes_only(self, old plan, after) }

  // Typing the quiet nights changes nothing else, and typing anything else leaves them alone.
  claim if result is some(after) {
    if self is :quiet_nights {
      voyage.differs_by_quiet_nights(old plan, after)
    } else {
      after.quiet_nights == (old plan).quiet_nights
    }
  }

  var changed = plan
  text = unicode.trim(typed)
  match self {
    :port_name(port) => changed.ports[port].name = try read_name(text)
    :offset(port) => changed.ports[port].offset = try Offset.read(text)
    :arrival_windows(port) => changed.ports[port].windows = try read_windows(text)
    :least_stay(port) => changed.ports[port].least_stay = if text.is_empty() {
      none
    } else {
      try LeastStay.read(text)
    }
    :departure_windows(port) => changed.ports[port].departure_windows = try read_windows(text)
    :departure(leg) =>
      changed.legs[leg].departure.local = try changed.legs[leg].departure.local.amended(text)
    :arrival(leg) =>
      changed.legs[leg].arrival.local = try changed.legs[leg].arrival.local.amended(text)
    :miles(leg) => changed.legs[leg].miles = if text.is_empty() {
      none
    } else {
      try read_miles(text)
    }
    :slow_out(leg) => changed.legs[leg].slow_out = try read_list(text, read_stretch)
    :slow_in(leg) => changed.legs[leg].slow_in = try read_list(text, read_stretch)
    :ship_name => changed.ship.name = try Name.of(text)
    :rate(row) => {
      changed.ship.remove_rate(row)
      _ = try changed.ship.add_rate(try read_rate(text))
    }
    :rate_in_port => changed.ship.rate_in_port = if text.is_empty() {
      none
    } else {
      try TonnesPerDay.of(try Tenths.read(text))
    }
    :quiet_nights => changed.quiet_nights = try read_quiet_nights(text)
  }

  changed
}

pub fn read_name(text: Str) -> Name? {
  if text.is_empty() { none } else { Name.of(text) }
}

pub fn read_rate(text: Str) -> Rate? {
  [knots, tonnes] = unicode.trim(text).words().list() else return none
  Rate {
    knots: try Knots.of(try Tenths.read(knots)),
    tonnes_per_day: try TonnesPerDay.of(try Tenths.read(tonnes)),
  }
}

fn read_miles(text: Str) -> Miles? { Miles.of(try Tenths.read(text)) }

fn read_windows(text: Str) -> List<Window>? { read_list(text, item => Window.read(item)) }

fn read_quiet_nights(text: Str) -> QuietNights? {
  var dates = try read_list(text, item => Date.read(item))
  dates.sort_by(date => date.days)
  dates.dedup()
  dates
}

fn read_stretch(text: Str) -> Stretch? {
  (miles, knots) = text.cut('@')
  Stretch {
    miles: try read_miles(miles.trim()),
    knots: try Headway.of(try Tenths.read((try knots).trim())),
  }
}

fn read_list<T: Owned>(text: Str, read_item: fn(Str) -> T?) -> List<T>? {
  var items = List<T>()
  if text.is_empty() { return items }
  for item in text.split(',') { items.push(try read_item(item.trim())) }
  items
}

pub fn number_text(number: Tenths) -> Text { number.text().without_trailing_zeros() }

fn windows_text(windows: [Window]) -> Text { windows.map(window => "{window}").join(", ") }

fn stretches_text(stretches: [Stretch]) -> Text {
  stretches.map(stretch => "{number_text(stretch.miles)}@{number_text(stretch.knots)}").join(", ")
}

fn rate_text(rate: Rate) -> Text {
  "{number_text(rate.knots)} {number_text(rate.tonnes_per_day)}"
}
