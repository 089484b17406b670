// Moves port times, but never one that's pinned.
import ./calendar { LocalTime }
import ./voyage { Leg, PortTime, Slot, Voyage }

pub type Refusal = pinned(Slot) | off_calendar

// Every pinned time is the same instant as before, and nothing but the times has changed.
pub spec fn only_moves_unpinned(before: Voyage, after: Voyage) -> Bool {
  after.ship == before.ship
    and after.ports == before.ports
    and after.quiet_nights == before.quiet_nights
    and after.legs.size == before.legs.size
    and every i in 0..before.legs.size { is_retimed(before.legs[i], after.legs[i]) }
}

// The ports are the same, and so is which times are pinned, and what those times are.
pub spec fn keeps_pins(before: Voyage, after: Voyage) -> Bool {
  after.ports == before.ports and pins(after.legs) == pins(before.legs)
}

spec fn pins(legs: [Leg]) -> [(LocalTime?, LocalTime?)] {
  opaque
  legs.map(leg => (pin(leg.departure), pin(leg.arrival)))
}

spec fn pin(time: PortTime) -> LocalTime? {
  if time.is_pinned { time.local } else { none }
}

pub spec fn is_retimed(before: Leg, after: Leg) -> Bool {
  keeps_pin(before.departure, after.departure)
    and keeps_pin(before.arrival, after.arrival)
    and after.miles == before.miles
    and after.slow_out == before.slow_out
    and after.slow_in == before.slow_in
}

pub spec fn keeps_pin(before: PortTime, after: PortTime) -> Bool {
  if before.is_pinned { after == before } else { not after.is_pinned }
}

// The times in these slots are this much later, and every other is where it was.
spec fn moves_just(before: Voyage, after: Voyage, first: Int, last: Int, minutes: Int) -> Bool {
  after.legs.size == before.legs.size and every i, leg in before.legs {
    after.legs[i].departure.local.minutes - leg.departure.local.minutes
        == (if first <= 2 * i <= last { minutes } else { 0 })
      and after.legs[i].arrival.local.minutes - leg.arrival.local.minutes
        == (if first <= 2 * i + 1 <= last { minutes } else { 0 })
  }
}

spec fn can_move(time: PortTime, minutes: Int) -> Bool {
  not time.is_pinned and -719_162 * 1440 <= time.local.minutes + minutes < 2_932_532 * 1440
}

// Moves the times from `first` to `last`, including both. If one is pinned, none moves.
pub fn shifted(plan: Voyage, first: Slot, last: Slot, minutes: Int) -> Voyage {
  claim if succeeds { only_moves_unpinned(plan, result) }
  claim if succeeds { moves_just(plan, result, first, last, minutes) }
  claim succeeds == every i, leg in plan.legs {
    (not (first <= 2 * i <= last) or can_move(leg.departure, minutes))
      and (not (first <= 2 * i + 1 <= last) or can_move(leg.arrival, minutes))
  }

  var legs = List<Leg>()
  for i, leg in plan.legs {
    var moved = leg
    if first <= 2 * i <= last { moved.departure = shift(leg.departure, 2 * i, minutes) }
    if first <= 2 * i + 1 <= last { moved.arrival = shift(leg.arrival, 2 * i + 1, minutes) }
    legs.push(moved)
  }

  Voyage { ..plan, legs }
}

// Moves a port's arrival and its departure, or the one of them that an end port has.
pub fn shifted_call(plan: Voyage, port: Size, minutes: Int) -> Voyage {
  claim if succeeds { only_moves_unpinned(plan, result) }

  // The port's own leg leaves from this slot, and the leg before it arrives in the slot before.
  departure = 2 * port
  shifted(plan, max(departure - 1, 0), departure, minutes)
}

// Moves a time and those after it, as far as the next one that's pinned.
pub fn shifted_onward(plan: Voyage, first: Slot, minutes: Int) -> Voyage {
  claim if succeeds { only_moves_unpinned(plan, result) }
  claim if succeeds {
    any end in first + 1..=max(2 * plan.legs.size, first + 1) {
      moves_just(plan, result, first, end - 1, minutes)
        and (end >= 2 * plan.legs.size or plan.time(end).is_pinned)
    }
  }

  var last = first
  while last + 1 < plan.slot_count() and not plan.time(last + 1).is_pinned { last += 1 }
  shifted(plan, first, last, minutes)
}

fn shift(time: PortTime, slot: Slot, minutes: Int) -> PortTime {
  if time.is_pinned { fail Refusal.pinned(slot) }
  local = LocalTime.of(time.local.minutes + minutes) else fail Refusal.off_calendar
  PortTime { local }
}
