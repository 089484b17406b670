// The state of the worksheet, and what the planner can do to it. Nothing here draws or saves.
import ./cells { Cell }
import ./voyage { Voyage }

pub data App {
  plan: Voyage,
  // Ports and legs take turns down the sheet, so port i is on row 2i.
  row: Size = 0,
  // Ports and legs have different columns, and the cursor keeps its place in each.
  port_column: Size = 0,
  leg_column: Size = 0,
}

pub fn App.row_count(self) -> Size { @plan.ports.size + @plan.legs.size }

pub fn App.is_on_port(self) -> Bool { @row % 2 == 0 }

pub fn App.column(self) -> Size {
  if @is_on_port() { @port_column } else { @leg_column }
}

fn App.cells_in_row(self) -> List<Cell?> {
  if @is_on_port() { cells.of_port(@plan, @row / 2) } else { cells.of_leg(@row / 2) }
}

// The cell under the cursor, unless the cursor is on a blank.
pub fn App.cell(self) -> Cell? {
  if @plan.ports.is_empty() { none } else { @cells_in_row()[@column()] }
}

pub fn App.move_down(edit self, rows: Int) { @row = step(@row, rows, @row_count()) }

pub fn App.move_right(edit self, columns: Int) {
  column = step(@column(), columns, @cells_in_row().size)
  if @is_on_port() { @port_column = column } else { @leg_column = column }
}

// The cursor stops at the edges.
fn step(position: Size, by: Int, count: Size) -> Size { max(min(position + by, count - 1), 0) }
