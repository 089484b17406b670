// Where the planner is on the worksheet: the page, and the cell on it.
import ./cells { Cell }
import ./voyage { Slot, Voyage }

pub table Page | title: Str {
  itinerary    | "Itinerary"
  ship         | "Ship"
  bridge       | "Bridge"
  passengers   | "Passengers"
  terms        | "Terms"
}

// A row of the itinerary. Ports and legs take turns down the sheet, and each leg is below the port
// that it leaves.
pub type Row = port(Size) | leg(Size)

pub fn Row.at(position: Size) -> Row {
  if position % 2 == 0 { :port(position / 2) } else { :leg(position / 2) }
}

pub table Row.position(self) -> Size {
  :port(port) => 2 * port
  :leg(leg)   => 2 * leg + 1
}

pub fn row_count(plan: Voyage) -> Size { plan.ports.size + plan.legs.size }

pub fn ship_row_count(plan: Voyage) -> Size { plan.ship.rates.size + 2 }

pub type Cursor {
  pub readonly page: Page = :itinerary,
  // The itinerary and the Terms page share this, so that they keep to the same port.
  pub readonly row: Row = :port(0),
  // Ports, legs and terms have different columns, and the cursor keeps its place in each.
  port_column: Size = 0,
  leg_column: Size = 0,
  terms_column: Size = 0,
  // The ship's name is on row 0, above its table, and its rate in port is on the last.
  pub readonly ship_row: Size = 0,
}

pub fn Cursor.new() -> Cursor { Cursor {} }

// The port that the cursor is on, or the one that its leg leaves.
pub fn Cursor.port(self) -> Size {
  match @row {
    :port(port) | :leg(port) => port
  }
}

// The port or the leg that's selected. The Terms page has no legs.
pub fn Cursor.subject(self) -> Row {
  if @page is :terms { :port(@port()) } else { @row }
}

pub fn Cursor.column(self) -> Size {
  if @page is :terms { return @terms_column }
  if @row is :port(_) { @port_column } else { @leg_column }
}

fn Cursor.cells_in_row(self, plan: Voyage) -> List<Cell?> {
  if @page is :terms { return cells.of_terms(@port()) }
  match @row {
    :port(port) => cells.of_port(plan, port)
    :leg(leg) => cells.of_leg(leg)
  }
}

// The cell under the cursor, unless the cursor is on a blank.
pub fn Cursor.cell(self, plan: Voyage) -> Cell? {
  if @page is :passengers { return :quiet_nights }
  if @page is :ship {
    if @ship_row == 0 { return :ship_name }
    return if @ship_row <= plan.ship.rates.size { :rate(@ship_row - 1) } else { :rate_in_port }
  }

  if plan.ports.is_empty() { none } else { @cells_in_row(plan)[@column()] }
}

// The time under the cursor, if it's on one.
pub fn Cursor.slot(self, plan: Voyage) -> Slot? {
  match try @cell(plan) {
    :departure(leg) => 2 * leg
    :arrival(leg) => 2 * leg + 1
    else => none
  }
}

pub fn Cursor.turn_page(edit self, pages: Int) {
  @page = Page.all[(Int(@page) + pages).floor_mod(Page.all.size)]
}

pub fn Cursor.move_down(edit self, plan: Voyage, rows: Int) {
  if @page is :ship { @ship_row = step(@ship_row, rows, ship_row_count(plan)) }
  if @page is :itinerary { @row = Row.at(step(@row.position(), rows, row_count(plan))) }
  if @page is :terms { @row = :port(step(@port(), rows, plan.ports.size)) }
}

pub fn Cursor.move_right(edit self, plan: Voyage, columns: Int) {
  column = step(@column(), columns, @cells_in_row(plan).size)
  if @page is :terms {
    @terms_column = column
  } else if @row is :port(_) {
    @port_column = column
  } else {
    @leg_column = column
  }
}

pub fn Cursor.go_to_port_name(edit self, port: Size) { (@row, @port_column) = (:port(port), 0) }

pub fn Cursor.go_to_rate(edit self, rate: Size) { @ship_row = 1 + rate }

// Keeps the cursor from dropping off the end of the ship's table, onto the rate in port.
pub fn Cursor.keep_to_table(edit self, plan: Voyage) {
  @ship_row = min(@ship_row, plan.ship.rates.size)
}

// Brings the cursor back onto a voyage that may have lost some rows.
pub fn Cursor.keep_within(edit self, plan: Voyage) {
  @row = Row.at(step(@row.position(), 0, row_count(plan)))
  @ship_row = step(@ship_row, 0, ship_row_count(plan))
}

// The cursor stops at the edges.
fn step(position: Size, by: Int, count: Size) -> Size { max(min(position + by, count - 1), 0) }
