// The state of the worksheet, and the commands that take one key. Nothing here draws or saves.
part app/typing, app/undo

import unicode
import ./adjust
import ./cells { Cell }
import ./cursor { Cursor }
import ./economy
import ./fit
import ./notices { Edit, Notice }
import ./passage
import ./problems
import ./route
import ./voyage { Voyage }
import ./warnings { FileStatus }

// Only these methods can change the voyage, so the rule below holds for every key.
pub type App {
  pub readonly plan: Voyage,
  // When the sheet was opened, as a reading in UTC. A new voyage starts from there.
  pub opened: Int = 0,
  pub cursor: Cursor = Cursor(),
  pub entry: Entry? = none,
  pub is_showing_help: Bool = false,
  pub is_export_requested: Bool = false,
  // What the last key did, or why it did nothing.
  pub notice: Notice? = none,
  pub files: FileStatus = FileStatus {},
  pub readonly past: List<Frozen<Voyage>> = [],
  pub readonly undone: List<Frozen<Voyage>> = [],
}
  // No command moves or drops a pinned time. Those that are let off say what they do instead.
  claim every method except [
    finish_entry,
    set_cell,
    add_port,
    remove_port,
    toggle_pin,
    undo,
    redo,
    change,
    replace_plan,
  ] { adjust.keeps_pins(old @plan, @plan) }

  // Whatever a command replaces can be had back.
  claim every method except [undo, replace_plan] {
    @plan == old @plan
      or (@past.size == (old @past).size + 1
        and @past[..@past.size - 1] == old @past
        and @past.last()?.value == old @plan)
  }

pub fn App.new(take plan: Voyage, opened: Int = 0) -> App { App { plan, opened } }

pub fn App.remove_port(edit self) {
  claim @plan == old @plan
    or (old @cursor.row is :port(deleted) and route.differs_by_port(@plan, old @plan, deleted))

  if @plan.ports.is_empty() or @cursor.row is :leg(_) { return @tell(notices.no_port_to_delete) }

  port = @cursor.port()
  @change(route.without_port(@plan, port), :remove_port(port))
}

pub fn App.remove_rate(edit self) {
  some(:rate(row)) = @cursor.cell(@plan) else return @tell(notices.no_rate_to_delete)
  var changed = copy @plan
  changed.ship.remove_rate(row)
  @change(changed, :remove_rate)
  @cursor.keep_to_table(@plan)
}

// What moves along with the cursor: the time that it's on, both of its port's, or all that follow.
pub type Reach = time | call | onward

pub fn App.toggle_pin(edit self) {
  claim match (old @cursor).slot(old @plan) {
    some(slot) => voyage.differs_by_pin(old @plan, @plan, slot)
    none => @plan == old @plan
  }

  slot = @cursor.slot(@plan) else return @tell(notices.no_time_to_pin)
  var changed = copy @plan
  changed.toggle_pin(slot)
  @change(changed, :toggle_pin(slot))
}

pub fn App.shift(edit self, reach: Reach, minutes: Int) {
  claim adjust.only_moves_unpinned(old @plan, @plan)

  slot = @cursor.slot(@plan) else return @tell(notices.no_time_to_shift)
  changed = match reach {
    :time => adjust.shifted(@plan, slot, slot, minutes)
    :call => adjust.shifted_call(@plan, @cursor.port(), minutes)
    :onward => adjust.shifted_onward(@plan, slot, minutes)
  } catch refusal {
    return @tell(notices.not_shifted(@plan, refusal))
  }

  @change(changed, :shift(minutes))
}

pub fn App.fit_times(edit self) {
  claim adjust.only_moves_unpinned(old @plan, @plan)
  claim problems.is_sound(@plan) or @plan == old @plan

  changed = fit.fitted(@plan) catch obstacle { return @tell(notices.not_fitted(@plan, obstacle)) }
  if changed == @plan { @tell(notices.fits_already) } else { @change(changed, :fit) }
}

pub fn App.economize(edit self) {
  claim adjust.only_moves_unpinned(old @plan, @plan)
  claim @plan == old @plan
    or (problems.is_sound(@plan) and passage.total_tenths(@plan) < passage.total_tenths(old @plan))
  claim if economy.economized(old @plan) returns best { @plan == best }

  changed = economy.economized(@plan) catch refusal {
    return @tell(notices.not_economized(refusal))
  }

  if changed == @plan { @tell(notices.no_saving) } else { @change(changed, :economize) }
}

pub fn App.request_export(edit self) {
  if @plan.legs.is_empty() { return @tell(notices.nothing_to_export) }
  @is_export_requested = true
}

pub fn App.note_export(edit self, failure: Text?) {
  @is_export_requested = false
  @tell(
    if failure is some(reason) { notices.not_exported(reason) } else { notices.exported(@plan) }
  )
}

fn App.tell(edit self, take notice: Notice) { @notice = notice }
