// What the sheet says that a command did, or why it did nothing.
import ./adjust
import ./calendar { duration_text }
import ./cells { Cell }
import ./economy
import ./file_names
import ./fit
import ./passage
import ./problems
import ./ship
import ./voyage { Slot, Voyage }

// An alarm is for a refusal, or for something that was done but needs a second look.
pub data Notice { text: Text, is_alarm: Bool = false }

fn refusal(reason: Str) -> Notice { Notice { text: "{reason}.", is_alarm: true } }

pub const off_calendar = refusal("That would run off the calendar")
pub const no_port_to_delete = refusal("Move to a port to delete it")
pub const no_rate_to_delete = refusal("Move to a speed to delete it")
pub const no_time_to_pin = refusal("Move to a time to pin it")
pub const no_time_to_shift = refusal("Move to an arrival or a departure first")
pub const nothing_to_export = refusal("There's nothing to export until there are two ports")
pub const nothing_to_undo = refusal("There's nothing to undo")
pub const nothing_to_redo = refusal("There's nothing to redo")

pub const fits_already = Notice { text: "Every time fits already." }

pub const no_saving = Notice {
  text: "Nothing to save: no other times that are allowed burn less fuel.",
}

pub fn not_shifted(plan: Voyage, reason: adjust.Refusal) -> Notice {
  match reason {
    :pinned(slot) => refusal("The {plan.slot_name(slot)} is pinned")
    :off_calendar => off_calendar
  }
}

pub fn not_fitted(plan: Voyage, obstacle: fit.Obstacle) -> Notice {
  cause = match obstacle {
    :unknown(leg, gap) => "{plan.leg_name(leg)}: {gap.message}"
    :too_soon(slot, minutes) =>
      "The pinned {plan.slot_name(slot)} is {duration_text(minutes)} too soon"
    :pinned_outside_window(slot) => "The pinned {plan.slot_name(slot)} is outside its windows"
    :off_calendar => return off_calendar
  }

  refusal("Nothing moved. {cause}")
}

pub fn not_economized(reason: economy.Refusal) -> Notice {
  refusal(match reason {
    :no_leg => "There's nothing to economize until there are two ports"
    :problem(first) => "Nothing moved, since there's a problem to mend first. {first}"
  })
}

pub fn not_exported(reason: Str) -> Notice { refusal("Not exported: {reason}") }

pub fn exported(plan: Voyage) -> Notice {
  done = "Exported {file_names.bridge} and {file_names.passenger}"
  if problems.all(plan).is_empty() { return Notice { text: "{done}." } }
  Notice { text: "{done} as DRAFTS, since there are problems.", is_alarm: true }
}

// The ways in which one voyage comes to replace another on the sheet.
pub type Edit =
  | set(Cell)
  | add_port(position: Size)
  | remove_port(position: Size)
  | add_rate
  | remove_rate
  | toggle_pin(Slot)
  | shift(minutes: Int)
  | fit
  | economize
  | undo
  | redo

// Says what was done, and what that did to the fuel.
pub fn edited(action: Edit, before: Voyage, after: Voyage) -> Notice {
  done = match action {
    :set(cell) => "{cell.title()} set"
    :add_port(position) => "{after.ports[position].name} added"
    :remove_port(position) => "{before.ports[position].name} deleted"
    :add_rate => "Speed added"
    :remove_rate => "Speed deleted"
    :toggle_pin(slot) => if after.time(slot).is_pinned { "Pinned" } else { "Unpinned" }
    :shift(minutes) => shift_text(minutes)
    :fit => fit_text(before, after)
    // This has its own way to give the fuel.
    :economize => return economized(before, after)
    :undo => "Undone"
    :redo => "Redone"
  }

  if passage.total_fuel(before) is some(was)
      and passage.total_fuel(after) is some(now)
      and now != was {
    return Notice { text: "{done}: {ship.difference_text(now - was)} of fuel." }
  }

  Notice { text: "{done}." }
}

fn shift_text(minutes: Int) -> Text {
  direction = if minutes > 0 { "later" } else { "earlier" }
  "Moved {duration_text(minutes.abs())} {direction}"
}

fn fit_text(before: Voyage, after: Voyage) -> Text {
  moved = moved_slots(before, after)
  first = after.slot_name(moved.first() else panic("a fit that moves nothing isn't an edit"))
  if moved.size == 1 {
    "Moved the {first}"
  } else {
    "Moved {moved.size} times, starting with the {first}"
  }
}

fn economized(before: Voyage, after: Voyage) -> Notice {
  count = moved_slots(before, after).size.with_noun("time", "times")
  Notice { text: "Moved {count} and saved {saving_text(before, after)}." }
}

// With no rate in port, the total leaves out what longer stays would burn.
fn saving_text(before: Voyage, after: Voyage) -> Text {
  fuel = "{ship.fuel_text(sound_total(before) - sound_total(after))} t of fuel"
  added = after.minutes_in_port() - before.minutes_in_port()
  if after.ship.rate_in_port is not none or added <= 0 { return fuel }
  "{fuel} at sea, with {duration_text(added)} more in port that was counted as free because there's no rate in port"
}

fn moved_slots(before: Voyage, after: Voyage) -> List<Slot> {
  var moved = List<Slot>()
  for slot in 0..after.slot_count() {
    if after.time(slot) != before.time(slot) { moved.push(slot) }
  }

  moved
}

fn sound_total(plan: Voyage) -> ship.Tonnes {
  passage.total_fuel(plan) else panic("a voyage with no problems has a total")
}
