// The state of the worksheet, and what the planner can do to it. Nothing here draws or saves.
import unicode
import ./adjust
import ./cells { Cell }
import ./cursor { Cursor }
import ./economy
import ./fit
import ./notices { Edit, Notice }
import ./passage
import ./problems
import ./route
import ./voyage { Voyage }
import ./warnings { FileStatus }

// Only these methods can change the voyage, so the rule below holds for every key.
pub type App {
  pub readonly plan: Voyage,
  // When the sheet was opened, as a reading in UTC. A new voyage starts from there.
  pub opened: Int = 0,
  pub cursor: Cursor = Cursor(),
  pub entry: Entry? = none,
  pub is_showing_help: Bool = false,
  pub is_export_requested: Bool = false,
  // What the last key did, or why it did nothing.
  pub notice: Notice? = none,
  pub files: FileStatus = FileStatus {},
  pub readonly past: List<Frozen<Voyage>> = [],
  pub readonly undone: List<Frozen<Voyage>> = [],
}
  // No command moves or drops a pinned time. Those that are let off say what they do instead.
  claim every method except [
    finish_entry,
    set_cell,
    add_port,
    remove_port,
    toggle_pin,
    undo,
    redo,
    change,
    replace_plan,
  ] { adjust.keeps_pins(old @plan, @plan) }

  // Whatever a command replaces can be had back.
  claim every method except [undo, replace_plan] {
    @plan == old @plan
      or (@past.size == (old @past).size + 1
        and @past[..@past.size - 1] == old @past
        and @past.last()?.value == old @plan)
  }

pub fn App.new(take plan: Voyage, opened: Int = 0) -> App { App { plan, opened } }

// A value that's being typed.
pub data Entry { target: Target, text: Text = "", is_refused: Bool = false }

// A new port holds the position that it will have.
pub type Target = cell(Cell) | new_port(Size) | new_rate

// The title and the hint for what's being typed.
pub fn Target.prompt(self) -> (Str, Str) {
  match self {
    :cell(cell) => (cell.title(), cell.hint())
    :new_port(_) => ("New port", "The port's name")
    :new_rate => ("New speed", cells.rate_hint)
  }
}

// Starts to edit the cell under the cursor. A first character replaces what's there.
pub fn App.begin_entry(edit self, first: Char? = none) {
  cell = @cursor.cell(@plan) else return
  @entry = Entry {
    target: :cell(cell),
    text: if first is some(char) { "{char}" } else { cell.text(@plan) },
  }
}

// Asks for the name of a port to go after the cursor, or before it.
pub fn App.begin_new_port(edit self, is_before: Bool) {
  goes_first = @plan.ports.is_empty() or (is_before and @cursor.row is :port(_))
  position = if goes_first { @cursor.port() } else { @cursor.port() + 1 }
  @entry = Entry { target: :new_port(position) }
}

// Text that's refused stays, to be corrected.
pub fn App.finish_entry(edit self) {
  claim @plan == old @plan or match (old @entry)?.target {
    some(:cell(cell)) => cells.retimes_only(cell, old @plan, @plan)
    some(:new_port(position)) => route.differs_by_port(old @plan, @plan, position)
    some(:new_rate) => @plan.legs == (old @plan).legs and @plan.ports == (old @plan).ports
    none => false
  }

  entry = @entry.take() else return
  is_accepted = match entry.target {
    :cell(cell) => @set_cell(cell, entry.text)
    :new_port(position) => @add_port(position, entry.text)
    :new_rate => @add_rate(entry.text)
  }

  if not is_accepted { @entry = Entry { ..entry, is_refused: true } }
}

fn App.set_cell(edit self, cell: Cell, typed: Str) -> Bool {
  changed = cell.entered(@plan, typed) else return false
  @change(changed, :set(cell))
  if cell is :rate(_) { @go_to_rate(typed) }
  true
}

fn App.add_port(edit self, position: Size, typed: Str) -> Bool {
  name = cells.read_name(unicode.trim(typed)) else return false
  match route.with_port(@plan, position, name, @opened) {
    some(changed) => {
      @change(changed, :add_port(position))
      @cursor.go_to_port_name(position)
    }
    none => @tell(notices.off_calendar)
  }

  true
}

pub fn App.remove_port(edit self) {
  claim @plan == old @plan
    or (old @cursor.row is :port(deleted) and route.differs_by_port(@plan, old @plan, deleted))

  if @plan.ports.is_empty() or @cursor.row is :leg(_) { return @tell(notices.no_port_to_delete) }

  port = @cursor.port()
  @change(route.without_port(@plan, port), :remove_port(port))
}

fn App.add_rate(edit self, typed: Str) -> Bool {
  rate = cells.read_rate(typed) else return false
  var changed = copy @plan
  if changed.ship.add_rate(rate) is none { return false }
  @change(changed, :add_rate)
  @go_to_rate(typed)
  true
}

// The table is kept in order, so the cursor follows a row to its place.
fn App.go_to_rate(edit self, typed: Str) {
  row = @plan.ship.rates.find_where(rate => rate == cells.read_rate(typed))
  @cursor.go_to_rate(row else panic("it was just entered"))
}

pub fn App.remove_rate(edit self) {
  some(:rate(row)) = @cursor.cell(@plan) else return @tell(notices.no_rate_to_delete)
  var changed = copy @plan
  changed.ship.remove_rate(row)
  @change(changed, :remove_rate)
  @cursor.keep_to_table(@plan)
}

// What moves along with the cursor: the time that it's on, both of its port's, or all that follow.
pub type Reach = time | call | onward

pub fn App.toggle_pin(edit self) {
  claim match (old @cursor).slot(old @plan) {
    some(slot) => voyage.differs_by_pin(old @plan, @plan, slot)
    none => @plan == old @plan
  }

  slot = @cursor.slot(@plan) else return @tell(notices.no_time_to_pin)
  var changed = copy @plan
  changed.toggle_pin(slot)
  @change(changed, :toggle_pin(slot))
}

pub fn App.shift(edit self, reach: Reach, minutes: Int) {
  claim adjust.only_moves_unpinned(old @plan, @plan)

  slot = @cursor.slot(@plan) else return @tell(notices.no_time_to_shift)
  changed = match reach {
    :time => adjust.shifted(@plan, slot, slot, minutes)
    :call => adjust.shifted_call(@plan, @cursor.port(), minutes)
    :onward => adjust.shifted_onward(@plan, slot, minutes)
  } catch refusal {
    return @tell(notices.not_shifted(@plan, refusal))
  }

  @change(changed, :shift(minutes))
}

pub fn App.fit_times(edit self) {
  claim adjust.only_moves_unpinned(old @plan, @plan)
  claim problems.is_sound(@plan) or @plan == old @plan

  changed = fit.fitted(@plan) catch obstacle { return @tell(notices.not_fitted(@plan, obstacle)) }
  if changed == @plan { @tell(notices.fits_already) } else { @change(changed, :fit) }
}

pub fn App.economize(edit self) {
  claim adjust.only_moves_unpinned(old @plan, @plan)
  claim @plan == old @plan
    or (problems.is_sound(@plan) and passage.total_tenths(@plan) < passage.total_tenths(old @plan))
  claim if economy.economized(old @plan) returns best { @plan == best }

  changed = economy.economized(@plan) catch refusal {
    return @tell(notices.not_economized(refusal))
  }

  if changed == @plan { @tell(notices.no_saving) } else { @change(changed, :economize) }
}

pub fn App.request_export(edit self) {
  if @plan.legs.is_empty() { return @tell(notices.nothing_to_export) }
  @is_export_requested = true
}

pub fn App.note_export(edit self, failure: Text?) {
  @is_export_requested = false
  @tell(
    if failure is some(reason) { notices.not_exported(reason) } else { notices.exported(@plan) }
  )
}

pub fn App.undo(edit self) {
  claim @plan == ((old @past).last()?.value else old @plan)
  claim (old @past).is_empty() or @undone.last()?.value == old @plan

  earlier = @past.pop() else return @tell(notices.nothing_to_undo)
  @undone.push(Frozen.of(@plan))
  @replace_plan(earlier.into_owned(), :undo)
}

pub fn App.redo(edit self) {
  claim @plan == ((old @undone).last()?.value else old @plan)

  later = @undone.pop() else return @tell(notices.nothing_to_redo)
  @past.push(Frozen.of(@plan))
  @replace_plan(later.into_owned(), :redo)
}

// Every edit goes through here, so that it can be undone.
fn App.change(edit self, take changed: Voyage, action: Edit) {
  claim @plan == old changed

  if changed == @plan { return }
  @past.push(Frozen.of(@plan))
  @undone.clear()
  @replace_plan(changed, action)
}

// Puts a voyage on the sheet, and says so. It's for the caller to keep the one that's replaced.
fn App.replace_plan(edit self, take changed: Voyage, action: Edit) {
  @notice = notices.edited(action, @plan, changed)
  @plan = changed
  @cursor.keep_within(@plan)
}

fn App.tell(edit self, take notice: Notice) { @notice = notice }
