// The state of the worksheet, and what the planner can do to it. Nothing here draws or saves.
import unicode
import ./adjust
import ./calendar { duration_text }
import ./cells { Cell }
import ./cursor { Cursor }
import ./economy
import ./file_names
import ./fit
import ./passage
import ./problems
import ./route
import ./ship
import ./voyage { Slot, Voyage }
import ./warnings { FileStatus }

const off_calendar = "That would run off the calendar"

// Only these methods can change the voyage, so the rule below holds for every key.
pub type App {
  pub readonly plan: Voyage,
  // When the sheet was opened, as a reading in UTC. A new voyage starts from there.
  pub opened: Int = 0,
  pub cursor: Cursor = Cursor(),
  pub entry: Entry? = none,
  pub is_showing_help: Bool = false,
  pub is_export_requested: Bool = false,
  // What the last key did, or why it did nothing.
  pub notice: Notice? = none,
  pub files: FileStatus = FileStatus {},
  pub readonly past: List<Frozen<Voyage>> = [],
  pub readonly undone: List<Frozen<Voyage>> = [],
}
  // No command moves or drops a pinned time. Those that are let off say what they do instead.
  claim every method except [
    finish_entry,
    set_cell,
    add_port,
    remove_port,
    toggle_pin,
    undo,
    redo,
    change,
    show,
  ] { adjust.keeps_pins(old @plan, @plan) }

  // Whatever a command replaces can be had back.
  claim every method except [undo, show] {
    @plan == old @plan
      or (@past.size == (old @past).size + 1
        and @past[..@past.size - 1] == old @past
        and @past.last()?.value == old @plan)
  }

pub fn App.new(take plan: Voyage, opened: Int = 0) -> App { App { plan, opened } }

// A value that's being typed.
pub data Entry { target: Target, text: Text = "", is_refused: Bool = false }

// A new port holds the position that it will have.
pub type Target = cell(Cell) | new_port(Size) | new_rate

// The title and the hint for what's being typed.
pub fn Target.prompt(self) -> (Str, Str) {
  match self {
    :cell(cell) => (cell.title(), cell.hint())
    :new_port(_) => ("New port", "The port's name")
    :new_rate => ("New speed", cells.rate_hint)
  }
}

pub data Notice { text: Text, is_refusal: Bool = false }

// Starts to edit the cell under the cursor. A first character replaces what's there.
pub fn App.begin_entry(edit self, first: Char? = none) {
  cell = @cursor.cell(@plan) else return
  @entry = Entry {
    target: :cell(cell),
    text: if first is some(char) { "{char}" } else { cell.text(@plan) },
  }
}

// Asks for the name of a port to go after the cursor, or before it.
pub fn App.begin_new_port(edit self, is_before: Bool) {
  goes_first = @plan.ports.is_empty() or (is_before and @cursor.row is :port(_))
  position = if goes_first { @cursor.port() } else { @cursor.port() + 1 }
  @entry = Entry { target: :new_port(position) }
}

// Text that's refused stays, to be corrected.
pub fn App.finish_entry(edit self) {
  claim @plan == old @plan or match (old @entry)?.target {
    some(:cell(cell)) => cells.retimes_only(cell, old @plan, @plan)
    some(:new_port(position)) => route.differs_by_port(old @plan, @plan, position)
    some(:new_rate) => @plan.legs == (old @plan).legs and @plan.ports == (old @plan).ports
    none => false
  }

  entry = @entry.take() else return
  is_accepted = match entry.target {
    :cell(cell) => @set_cell(cell, entry.text)
    :new_port(position) => @add_port(position, entry.text)
    :new_rate => @add_rate(entry.text)
  }

  if not is_accepted { @entry = Entry { ..entry, is_refused: true } }
}

fn App.set_cell(edit self, cell: Cell, typed: Str) -> Bool {
  changed = cell.entered(@plan, typed) else return false
  @change(changed, "{cell.title()} set")
  if cell is :rate(_) { @go_to_rate(typed) }
  true
}

fn App.add_port(edit self, position: Size, typed: Str) -> Bool {
  name = cells.read_name(unicode.trim(typed)) else return false
  match route.with_port(@plan, position, name, @opened) {
    some(changed) => {
      @change(changed, "{name} added")
      @cursor.go_to_port_name(position)
    }
    none => @refuse(off_calendar)
  }

  true
}

pub fn App.remove_port(edit self) {
  claim @plan == old @plan
    or (old @cursor.row is :port(deleted) and route.differs_by_port(@plan, old @plan, deleted))

  if @plan.ports.is_empty() or @cursor.row is :leg(_) {
    return @refuse("Move to a port to delete it")
  }

  port = @cursor.port()
  @change(route.without_port(@plan, port), "{@plan.ports[port].name} deleted")
}

fn App.add_rate(edit self, typed: Str) -> Bool {
  rate = cells.read_rate(typed) else return false
  var changed = copy @plan
  if changed.ship.add_rate(rate) is none { return false }
  @change(changed, "Speed added")
  @go_to_rate(typed)
  true
}

// The table is kept in order, so the cursor follows a row to its place.
fn App.go_to_rate(edit self, typed: Str) {
  row = @plan.ship.rates.find_where(rate => rate == cells.read_rate(typed))
  @cursor.go_to_rate(row else panic("it was just entered"))
}

pub fn App.remove_rate(edit self) {
  some(:rate(row)) = @cursor.cell(@plan) else return @refuse("Move to a speed to delete it")
  var changed = copy @plan
  changed.ship.remove_rate(row)
  @change(changed, "Speed deleted")
  @cursor.keep_to_table(@plan)
}

// What moves along with the cursor: the time that it's on, both of its port's, or all that follow.
pub type Reach = time | call | onward

pub fn App.toggle_pin(edit self) {
  claim match (old @cursor).slot(old @plan) {
    some(slot) => voyage.differs_by_pin(old @plan, @plan, slot)
    none => @plan == old @plan
  }

  slot = @cursor.slot(@plan) else return @refuse("Move to a time to pin it")
  var changed = copy @plan
  changed.toggle_pin(slot)
  @change(changed, if @plan.time(slot).is_pinned { "Unpinned" } else { "Pinned" })
}

pub fn App.shift(edit self, reach: Reach, minutes: Int) {
  claim adjust.only_moves_unpinned(old @plan, @plan)

  slot = @cursor.slot(@plan) else return @refuse("Move to an arrival or a departure first")
  changed = match reach {
    :time => adjust.shifted(@plan, slot, slot, minutes)
    :call => adjust.shifted_call(@plan, @cursor.port(), minutes)
    :onward => adjust.shifted_onward(@plan, slot, minutes)
  } catch refusal {
    return @refuse(match refusal {
      :pinned(pinned) => "The {@plan.slot_name(pinned)} is pinned"
      :off_calendar => off_calendar
    })
  }

  direction = if minutes > 0 { "later" } else { "earlier" }
  @change(changed, "Moved {duration_text(minutes.abs())} {direction}")
}

pub fn App.fit_times(edit self) {
  claim adjust.only_moves_unpinned(old @plan, @plan)
  claim problems.is_sound(@plan) or @plan == old @plan

  changed = fit.fitted(@plan) catch obstacle {
    return @refuse(match obstacle {
      :unknown(leg, gap) => "Nothing moved. {@plan.leg_name(leg)}: {gap.message}"
      :too_soon(slot, minutes) =>
        "Nothing moved. The pinned {@plan.slot_name(slot)} is {duration_text(minutes)} too soon"
      :pinned_outside_window(slot) =>
        "Nothing moved. The pinned {@plan.slot_name(slot)} is outside its windows"
      :off_calendar => off_calendar
    })
  }

  moved = moved_slots(@plan, changed)
  match moved {
    [] => @notice = Notice { text: "Every time fits already." }
    [only] => @change(changed, "Moved the {changed.slot_name(only)}")
    [first, ..] =>
      @change(changed, "Moved {moved.size} times, starting with the {changed.slot_name(first)}")
  }
}

pub fn App.economize(edit self) {
  claim adjust.only_moves_unpinned(old @plan, @plan)
  claim @plan == old @plan
    or (problems.is_sound(@plan) and passage.total_tenths(@plan) < passage.total_tenths(old @plan))
  claim if economy.economized(old @plan) returns best { @plan == best }

  changed = economy.economized(@plan) catch refusal {
    return @refuse(match refusal {
      :no_leg => "There's nothing to economize until there are two ports"
      :problem(first) => "Nothing moved, since there's a problem to mend first. {first}"
    })
  }

  count = moved_slots(@plan, changed).size
  saving = saving_text(@plan, changed)
  @change(changed, "Economized")
  @notice = Notice {
    text: if count == 0 {
      "Nothing to save: no other times that are allowed burn less fuel."
    } else {
      "Moved {count.with_noun("time", "times")} and saved {saving}."
    },
  }
}

// With no rate in port, the total leaves out what longer stays would burn.
fn saving_text(before: Voyage, after: Voyage) -> Text {
  fuel = "{ship.fuel_text(sound_total(before) - sound_total(after))} t of fuel"
  added = after.minutes_in_port() - before.minutes_in_port()
  if after.ship.rate_in_port is not none or added <= 0 { return fuel }
  "{fuel} at sea, with {duration_text(added)} more in port that was counted as free because there's no rate in port"
}

fn moved_slots(before: Voyage, after: Voyage) -> List<Slot> {
  var moved = List<Slot>()
  for slot in 0..after.slot_count() {
    if after.time(slot) != before.time(slot) { moved.push(slot) }
  }

  moved
}

fn sound_total(plan: Voyage) -> ship.Tonnes {
  passage.total_fuel(plan) else panic("a voyage with no problems has a total")
}

pub fn App.request_export(edit self) {
  if @plan.legs.is_empty() {
    return @refuse("There's nothing to export until there are two ports")
  }

  @is_export_requested = true
}

pub fn App.note_export(edit self, failure: Text?) {
  @is_export_requested = false
  if failure is some(reason) { return @refuse("Not exported: {reason}") }
  exported = "Exported {file_names.bridge} and {file_names.passenger}"
  if problems.all(@plan).is_empty() {
    @notice = Notice { text: "{exported}." }
  } else {
    @refuse("{exported} as DRAFTS, since there are problems")
  }
}

pub fn App.undo(edit self) {
  claim @plan == ((old @past).last()?.value else old @plan)
  claim (old @past).is_empty() or @undone.last()?.value == old @plan

  earlier = @past.pop() else return @refuse("There's nothing to undo")
  @undone.push(Frozen.of(@plan))
  @show(earlier.into_owned(), "Undone")
}

pub fn App.redo(edit self) {
  claim @plan == ((old @undone).last()?.value else old @plan)

  later = @undone.pop() else return @refuse("There's nothing to redo")
  @past.push(Frozen.of(@plan))
  @show(later.into_owned(), "Redone")
}

// Every edit goes through here, so that it can be undone.
fn App.change(edit self, take changed: Voyage, action: Str) {
  claim @plan == old changed

  if changed == @plan { return }
  @past.push(Frozen.of(@plan))
  @undone.clear()
  @show(changed, action)
}

// Puts a voyage on the sheet, and says what that did to the fuel.
fn App.show(edit self, take changed: Voyage, action: Str) {
  var text = "{action}."
  if passage.total_fuel(@plan) is some(before)
      and passage.total_fuel(changed) is some(after)
      and after != before {
    text = "{action}: {ship.difference_text(after - before)} of fuel."
  }

  @plan = changed
  @notice = Notice { text }
  @cursor.keep_within(@plan)
}

fn App.refuse(edit self, reason: Str) { @notice = Notice { text: "{reason}.", is_refusal: true } }
