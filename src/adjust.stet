// Moves port times, but never one that's pinned.
import ./calendar { LocalTime }
import ./voyage { Leg, PortTime, Slot, Voyage }

pub type Refusal = pinned(Slot) | off_calendar

// Every pinned time is the same instant as before, and nothing but the times has changed.
pub spec fn only_moves_unpinned(before: Voyage, after: Voyage) -> Bool {
  after.ship == before.ship
    and after.ports == before.ports
    and after.legs.size == before.legs.size
    and every i in 0..before.legs.size { is_retimed(before.legs[i], after.legs[i]) }
}

pub spec fn is_retimed(before: Leg, after: Leg) -> Bool {
  keeps_pin(before.departure, after.departure)
    and keeps_pin(before.arrival, after.arrival)
    and after.miles == before.miles
    and after.slow_out == before.slow_out
    and after.slow_in == before.slow_in
}

pub spec fn keeps_pin(before: PortTime, after: PortTime) -> Bool {
  if before.is_pinned { after == before } else { not after.is_pinned }
}

// Moves the times from `first` to `last`, including both. If one is pinned, none moves.
pub fn shifted(plan: Voyage, first: Slot, last: Slot, minutes: Int) -> Voyage {
  claim if succeeds { only_moves_unpinned(plan, result) }

  var legs = List<Leg>()
  for i, leg in plan.legs {
    var moved = leg
    if first <= 2 * i <= last { moved.departure = shift(leg.departure, 2 * i, minutes) }
    if first <= 2 * i + 1 <= last { moved.arrival = shift(leg.arrival, 2 * i + 1, minutes) }
    legs.push(moved)
  }

  Voyage { ..plan, legs }
}

// Moves a time and those after it, as far as the next one that's pinned.
pub fn shifted_onward(plan: Voyage, first: Slot, minutes: Int) -> Voyage {
  claim if succeeds { only_moves_unpinned(plan, result) }

  var last = first
  while last + 1 < plan.slot_count() and not plan.time(last + 1).is_pinned { last += 1 }
  shifted(plan, first, last, minutes)
}

fn shift(time: PortTime, slot: Slot, minutes: Int) -> PortTime {
  if time.is_pinned { fail Refusal.pinned(slot) }
  local = LocalTime.of(time.local.minutes + minutes) else fail Refusal.off_calendar
  PortTime { local }
}
