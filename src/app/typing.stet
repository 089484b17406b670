// Typing into a cell, or the name or the figures for a new row.
part of app

// A value that's being typed.
pub data Entry { target: Target, text: Text = "", is_refused: Bool = false }

// A new port holds the position that it will have.
pub type Target = cell(Cell) | new_port(Size) | new_rate

// The title and the hint for what's being typed.
pub fn Target.prompt(self) -> (Str, Str) {
  match self {
    :cell(cell) => (cell.title(), cell.hint())
    :new_port(_) => ("New port", "The port's name")
    :new_rate => ("New speed", cells.rate_hint)
  }
}

// Starts to edit the cell under the cursor. A first character replaces what's there.
pub fn App.begin_entry(edit self, first: Char? = none) {
  cell = @cursor.cell(@plan) else return
  @entry = Entry {
    target: :cell(cell),
    text: if first is some(char) { "{char}" } else { cell.text(@plan) },
  }
}

// Asks for the name of a port to go after the cursor, or before it.
pub fn App.begin_new_port(edit self, is_before: Bool) {
  goes_first = @plan.ports.is_empty() or (is_before and @cursor.row is :port(_))
  position = if goes_first { @cursor.port() } else { @cursor.port() + 1 }
  @entry = Entry { target: :new_port(position) }
}

// Text that's refused stays, to be corrected.
pub fn App.finish_entry(edit self) {
  claim @plan == old @plan or match (old @entry)?.target {
    some(:cell(cell)) => cells.retimes_only(cell, old @plan, @plan)
    some(:new_port(position)) => route.differs_by_port(old @plan, @plan, position)
    some(:new_rate) => @plan.legs == (old @plan).legs and @plan.ports == (old @plan).ports
    none => false
  }

  entry = @entry.take() else return
  is_accepted = match entry.target {
    :cell(cell) => @set_cell(cell, entry.text)
    :new_port(position) => @add_port(position, entry.text)
    :new_rate => @add_rate(entry.text)
  }

  if not is_accepted { @entry = Entry { ..entry, is_refused: true } }
}

fn App.set_cell(edit self, cell: Cell, typed: Str) -> Bool {
  changed = cell.entered(@plan, typed) else return false
  @change(changed, :set(cell))
  if cell is :rate(_) { @go_to_rate(typed) }
  true
}

fn App.add_port(edit self, position: Size, typed: Str) -> Bool {
  name = cells.read_name(unicode.trim(typed)) else return false
  match route.with_port(@plan, position, name, @opened) {
    some(changed) => {
      @change(changed, :add_port(position))
      @cursor.go_to_port_name(position)
    }
    none => @tell(notices.off_calendar)
  }

  true
}

fn App.add_rate(edit self, typed: Str) -> Bool {
  rate = cells.read_rate(typed) else return false
  var changed = copy @plan
  if changed.ship.add_rate(rate) is none { return false }
  @change(changed, :add_rate)
  @go_to_rate(typed)
  true
}

// The table is kept in order, so the cursor follows a row to its place.
fn App.go_to_rate(edit self, typed: Str) {
  row = @plan.ship.rates.find_where(rate => rate == cells.read_rate(typed))
  @cursor.go_to_rate(row else panic("it was just entered"))
}
