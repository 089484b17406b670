// Why economizing finds the best times. Nothing here is built.
part of economy

// The rules come to one on each time, and one on each gap between two neighbors.
spec fn is_choice(plan: Voyage, slot: Int, reading: Int) -> Bool {
  if not (0 <= slot < 2 * plan.legs.size) { return false }
  i = slot / 2
  reading == reading_at(plan, slot)
    or (may_go_to(plan, slot, reading)
      and if slot % 2 == 0 {
        not plan.legs[i].departure.is_pinned
          and is_permitted(plan.ports[i].departure_windows, reading)
      } else {
        not plan.legs[i].arrival.is_pinned and is_permitted(plan.ports[i + 1].windows, reading)
      })
}

spec fn sailing_time(plan: Voyage, i: Int, gap: Int) -> Int {
  if not (0 <= i < plan.legs.size) { return 0 }
  gap - (plan.ports[i + 1].offset.minutes - plan.ports[i].offset.minutes)
}

spec fn is_long_enough(plan: Voyage, slot: Int, gap: Int) -> Bool {
  opaque
  if not (0 <= slot < 2 * plan.legs.size - 1) { return false }
  i = slot / 2
  if slot % 2 == 0 {
    passage.can_be_sailed(plan.ship, plan.legs[i], sailing_time(plan, i, gap))
  } else {
    gap >= (plan.ports[i + 1].least_stay?.minutes else gap_after(plan, slot))
  }
}

spec fn fuel_over(plan: Voyage, slot: Int, gap: Int) -> Int {
  opaque
  if not (0 <= slot < 2 * plan.legs.size - 1) { return 0 }
  if slot % 2 == 0 {
    passage.fuel_tenths(plan.ship, plan.legs[slot / 2], sailing_time(plan, slot / 2, gap))
  } else {
    ship.tenths_alongside(plan.ship, gap)
  }
}

spec fn is_path(plan: Voyage, other: Voyage) -> Bool {
  (every slot in 0..2 * plan.legs.size { is_choice(plan, slot, reading_at(other, slot)) })
    and every slot in 0..2 * plan.legs.size - 1 {
      is_long_enough(plan, slot, gap_after(other, slot))
    }
}

spec fn fuel_from(plan: Voyage, other: Voyage, slot: Int) -> Int {
  decreases 2 * plan.legs.size - slot

  if slot >= 2 * plan.legs.size - 1 { return 0 }
  fuel_over(plan, slot, gap_after(other, slot)) + fuel_from(plan, other, slot + 1)
}

// What the sheet says of a leg is what the search finds for its gap.
proof fn leg_agrees(plan: Voyage, other: Voyage, i: Int) {
  require only_moves_unpinned(plan, other), 0 <= i < plan.legs.size

  claim passage.is_possible(other, i) == is_long_enough(plan, 2 * i, gap_after(other, 2 * i))
  claim if passage.is_possible(other, i) {
    passage.fuel_on(other, i) == fuel_over(plan, 2 * i, gap_after(other, 2 * i))
  }
}

proof fn stay_agrees(plan: Voyage, other: Voyage, port: Int) {
  require is_sound(plan), only_moves_unpinned(plan, other), 0 < port < plan.legs.size

  claim is_long_enough(plan, 2 * port - 1, gap_after(other, 2 * port - 1))
    == (keeps_stay(plan, other, port)
      and not voyage.leaves_before_arriving(other, port)
      and not voyage.stays_too_briefly(other, port))
  claim passage.fuel_in(other, port)
    == fuel_over(plan, 2 * port - 1, gap_after(other, 2 * port - 1))
}

proof fn allowed_at(plan: Voyage, other: Voyage, slot: Int) {
  require is_sound(plan), is_allowed(plan, other), 0 <= slot < 2 * plan.legs.size

  claim is_choice(plan, slot, reading_at(other, slot))
  claim slot == 2 * plan.legs.size - 1 or is_long_enough(plan, slot, gap_after(other, slot))

  // A slot begins either a leg or a stay.
  i = slot / 2
  leg_agrees(plan, other, i)

  // The last leg has no stay after it.
  if i + 1 < plan.legs.size { stay_agrees(plan, other, i + 1) }
}

proof fn allowed_is_path(plan: Voyage, other: Voyage) {
  require is_sound(plan), is_allowed(plan, other)

  claim is_path(plan, other)

  prove every slot in 0..2 * plan.legs.size - 1 {
    is_long_enough(plan, slot, gap_after(other, slot))
  } by {
    allowed_at(plan, other, slot)
  }
}

proof fn path_is_sound_at(plan: Voyage, other: Voyage, port: Int) {
  require is_sound(plan), only_moves_unpinned(plan, other), is_path(plan, other)
  require 0 <= port < plan.ports.size

  claim problems.is_sound_at(other, port)
  claim if 0 < port < plan.legs.size { keeps_stay(plan, other, port) }

  if port > 0 {
    prove is_choice(plan, 2 * port - 1, reading_at(other, 2 * port - 1))
  }

  if port < plan.legs.size {
    prove is_choice(plan, 2 * port, reading_at(other, 2 * port))
    leg_agrees(plan, other, port)
    if port > 0 { stay_agrees(plan, other, port) }
  }
}

proof fn path_is_allowed(plan: Voyage, other: Voyage) {
  require is_sound(plan), only_moves_unpinned(plan, other), is_path(plan, other)

  claim is_allowed(plan, other)

  prove every port in 0..other.ports.size { problems.is_sound_at(other, port) } by {
    path_is_sound_at(plan, other, port)
  }
}

// The legs and the stays before this port's departure, and all that follow it, make up the total.
proof fn adds_up(plan: Voyage, other: Voyage, i: Int) {
  require is_sound(plan), is_allowed(plan, other), 0 <= i < plan.legs.size
  decreases plan.legs.size - i

  claim passage.total_tenths(other)
    == range_list(0, i).sum(leg => passage.fuel_on(other, leg))
      + range_list(0, i + 1).sum(port => passage.fuel_in(other, port))
      + fuel_from(plan, other, 2 * i)

  leg_agrees(plan, other, i)
  prove fuel_from(plan, other, 2 * i)
    == passage.fuel_on(other, i) + fuel_from(plan, other, 2 * i + 1)
  if i + 1 < plan.legs.size {
    adds_up(plan, other, i + 1)
    stay_agrees(plan, other, i + 1)
  }
}

spec fn is_fuel_over(plan: Voyage, slot: Int, gap: Int, fuel: Tonnes?) -> Bool {
  if fuel is some(tonnes) {
    is_long_enough(plan, slot, gap) and tonnes.units == fuel_over(plan, slot, gap)
  } else {
    not is_long_enough(plan, slot, gap)
  }
}

spec fn is_remembered(plan: Voyage, slot: Int, fuel_by_gap: Map<Int, Tonnes?>) -> Bool {
  every gap, fuel in fuel_by_gap { is_fuel_over(plan, slot, gap, fuel) }
}

// The finish goes on to one of `onward`, and adds this step's fuel and minutes to that one's.
spec fn leads_on(plan: Voyage, slot: Int, reading: Int, finish: Finish, onward: Finishes) -> Bool {
  onward.get(finish.next) is some(rest)
    and is_long_enough(plan, slot, finish.next - reading)
    and finish.fuel.units == fuel_over(plan, slot, finish.next - reading) + rest.fuel.units
    and finish.minutes_moved == (reading - reading_at(plan, slot)).abs() + rest.minutes_moved
}

// Going on to `next` would do no better than `best`.
spec fn is_unbeaten_by(
  plan: Voyage,
  slot: Int,
  reading: Int,
  best: Finish?,
  next: Int,
  rest: Finish,
) -> Bool {
  fuel = fuel_over(plan, slot, next - reading) + rest.fuel.units
  moved = (reading - reading_at(plan, slot)).abs() + rest.minutes_moved
  not is_long_enough(plan, slot, next - reading)
    or (best is some(finish)
      and ranks_first(finish.fuel.units, fuel, finish.minutes_moved, moved, finish.next <= next))
}

spec fn is_best(plan: Voyage, slot: Int, reading: Int, best: Finish?, onward: Finishes) -> Bool {
  opaque
  (if best is some(finish) { leads_on(plan, slot, reading, finish, onward) } else { true })
    and every next, rest in onward { is_unbeaten_by(plan, slot, reading, best, next, rest) }
}

spec fn are_best(plan: Voyage, slot: Int, found: Finishes, onward: Finishes) -> Bool {
  opaque
  every reading: Reading {
    if is_choice(plan, slot, reading) {
      is_best(plan, slot, reading, found.get(reading), onward)
    } else {
      not found.has(reading)
    }
  }
}

spec fn is_end(plan: Voyage, found: Finishes) -> Bool {
  end = reading_at(plan, 2 * plan.legs.size - 1)
  found.has(end) and every reading, finish in found {
    reading == end and finish.fuel == 0 and finish.minutes_moved == 0
  }
}

// What the backward pass finds, from this slot on.
spec fn are_best_from(plan: Voyage, finishes: [Finishes], first: Int) -> Bool {
  0 <= first < finishes.size
    and finishes.size == 2 * plan.legs.size
    and is_end(plan, finishes[finishes.size - 1])
    and every slot in first..finishes.size - 1 {
      are_best(plan, slot, finishes[slot], finishes[slot + 1])
    }
}

// Every finish leads to another, until the last arrival.
proof fn goes_on(plan: Voyage, finishes: [Finishes], slot: Int, reading: Reading) {
  require are_best_from(plan, finishes, 0), 0 <= slot < finishes.size, finishes[slot].has(reading)

  claim slot == finishes.size - 1 or finishes[slot + 1].has(finishes[slot][reading].next)
}

// What the forward pass finds for one time.
spec fn follows(finishes: [Finishes], slot: Int, reading: Reading, next: Int) -> Bool {
  0 <= slot < finishes.size and finishes[slot].get(reading) is some(finish) and finish.next == next
}

spec fn follows_all(finishes: [Finishes], best: Voyage) -> Bool {
  every slot in 0..finishes.size - 1 {
    follows(finishes, slot, reading_at(best, slot), reading_at(best, slot + 1))
  }
}

spec fn is_leg_found(plan: Voyage, finishes: [Finishes], i: Int, leg: Leg) -> Bool {
  0 <= i < plan.legs.size
    and leg == Leg {
      ..plan.legs[i],
      departure: PortTime { ..plan.legs[i].departure, local: leg.departure.local },
      arrival: PortTime { ..plan.legs[i].arrival, local: leg.arrival.local },
    }
    and follows(finishes, 2 * i, leg.departure.local.minutes, leg.arrival.local.minutes)
}

proof fn legs_follow(plan: Voyage, finishes: [Finishes], best: Voyage) {
  require are_best_from(plan, finishes, 0)
  require best.ship == plan.ship, best.ports == plan.ports, best.legs.size == plan.legs.size
  require best.quiet_nights == plan.quiet_nights
  require every k in 0..best.legs.size { is_leg_found(plan, finishes, k, best.legs[k]) }
  require every k in 1..best.legs.size {
    follows(
      finishes,
      2 * k - 1,
      best.legs[k - 1].arrival.local.minutes,
      best.legs[k].departure.local.minutes,
    )
  }

  claim follows_all(finishes, best) and only_moves_unpinned(plan, best)

  // A pinned time's only choice is where it is.
  prove every i in 0..plan.legs.size { adjust.is_retimed(plan.legs[i], best.legs[i]) } by {
    // That goes for the leg's departure and for its arrival.
    costs_as_found(plan, finishes, best, 2 * i)
    costs_as_found(plan, finishes, best, 2 * i + 1)
  }
}

// The times that follow the finishes keep the rules, and cost what the finishes say.
proof fn costs_as_found(plan: Voyage, finishes: [Finishes], best: Voyage, slot: Int) {
  require are_best_from(plan, finishes, 0), follows_all(finishes, best), 0 <= slot < finishes.size
  decreases finishes.size - slot

  claim is_choice(plan, slot, reading_at(best, slot))
  claim slot == finishes.size - 1 or is_long_enough(plan, slot, gap_after(best, slot))
  claim finishes[slot].get(reading_at(best, slot)) is some(finish)
    and finish.fuel.units == fuel_from(plan, best, slot)
    and finish.minutes_moved == minutes_moved_from(plan, best, slot)

  if slot < finishes.size - 1 {
    costs_as_found(plan, finishes, best, slot + 1)
    takes_a_step(plan, finishes, best, slot)
  }
}

proof fn takes_a_step(plan: Voyage, finishes: [Finishes], best: Voyage, slot: Int) {
  require are_best_from(plan, finishes, 0),
    follows_all(finishes, best),
    0 <= slot < finishes.size - 1

  spec reading = reading_at(best, slot)
  claim is_choice(plan, slot, reading)
  claim finishes[slot].get(reading) is some(finish)
    and finish.next == reading_at(best, slot + 1)
    and leads_on(plan, slot, reading, finish, finishes[slot + 1])
}

// No times that keep the rules finish better than the search found, or as well with an earlier next
// time.
proof fn none_is_better(plan: Voyage, finishes: [Finishes], other: Voyage, slot: Int) {
  require are_best_from(plan, finishes, 0), is_path(plan, other), 0 <= slot < finishes.size
  decreases finishes.size - slot

  claim finishes[slot].get(reading_at(other, slot)) is some(finish)
    and ranks_first(
      finish.fuel.units,
      fuel_from(plan, other, slot),
      finish.minutes_moved,
      minutes_moved_from(plan, other, slot),
      slot == finishes.size - 1 or finish.next <= reading_at(other, slot + 1),
    )

  reading = reading_at(other, slot)
  if slot < finishes.size - 1 {
    none_is_better(plan, finishes, other, slot + 1)
    prove is_best(plan, slot, reading, finishes[slot].get(reading), finishes[slot + 1])
  }
}

proof fn wins_from(plan: Voyage, finishes: [Finishes], best: Voyage, other: Voyage, slot: Int) {
  require are_best_from(plan, finishes, 0), follows_all(finishes, best), is_path(plan, other)
  require 0 <= slot < finishes.size, reading_at(best, slot) == reading_at(other, slot)
  require best.legs.size == plan.legs.size
  decreases finishes.size - slot

  claim ranks_first(
    fuel_from(plan, best, slot),
    fuel_from(plan, other, slot),
    minutes_moved_from(plan, best, slot),
    minutes_moved_from(plan, other, slot),
    is_no_later(best, other, slot),
  )

  costs_as_found(plan, finishes, best, slot)
  none_is_better(plan, finishes, other, slot)
  if slot < finishes.size - 1 and reading_at(best, slot + 1) == reading_at(other, slot + 1) {
    wins_from(plan, finishes, best, other, slot + 1)
  }
}

proof fn found_is_allowed(plan: Voyage, finishes: [Finishes], best: Voyage) {
  require is_sound(plan), only_moves_unpinned(plan, best)
  require are_best_from(plan, finishes, 0), follows_all(finishes, best)

  claim is_allowed(plan, best)

  prove every slot in 0..2 * plan.legs.size { is_choice(plan, slot, reading_at(best, slot)) } by {
    costs_as_found(plan, finishes, best, slot)
  }

  prove every slot in 0..2 * plan.legs.size - 1 {
    is_long_enough(plan, slot, gap_after(best, slot))
  }

  path_is_allowed(plan, best)
}

proof fn found_wins(plan: Voyage, finishes: [Finishes], best: Voyage, other: Voyage) {
  require is_sound(plan), is_allowed(plan, best), is_allowed(plan, other)
  require are_best_from(plan, finishes, 0), follows_all(finishes, best)

  claim is_as_good(plan, best, other)

  allowed_is_path(plan, other)
  wins_from(plan, finishes, best, other, 0)
  adds_up(plan, best, 0)
  adds_up(plan, other, 0)
}

proof fn moves_nothing(plan: Voyage, other: Voyage, slot: Int) {
  require 0 <= slot
  decreases 2 * plan.legs.size - slot

  claim minutes_moved_from(plan, other, slot) >= 0 and minutes_moved_from(plan, plan, slot) == 0
  claim if minutes_moved_from(plan, other, slot) == 0 {
    every later in slot..2 * plan.legs.size { reading_at(other, later) == reading_at(plan, later) }
  }

  if slot < 2 * plan.legs.size { moves_nothing(plan, other, slot + 1) }
}

// The voyage's own times move no minutes, so only a lower total can beat them.
proof fn saves_or_stays(plan: Voyage, best: Voyage) {
  require only_moves_unpinned(plan, best), is_as_good(plan, best, plan)

  claim passage.total_tenths(best) < passage.total_tenths(plan) or best == plan

  moves_nothing(plan, best, 0)
  if passage.total_tenths(best) == passage.total_tenths(plan) {
    prove every i in 0..plan.legs.size { best.legs[i] == plan.legs[i] } by {
      prove reading_at(best, 2 * i) == reading_at(plan, 2 * i)
      prove reading_at(best, 2 * i + 1) == reading_at(plan, 2 * i + 1)
    }
  }
}

spec fn is_best_of_all(plan: Voyage, best: Voyage) -> Bool {
  is_allowed(plan, best) and every other: Voyage {
    if is_allowed(plan, other) { is_as_good(plan, best, other) }
  }
}

proof fn allowed_for_both(plan: Voyage, other: Voyage, best: Voyage, swapped: Voyage) {
  require voyage.differs_by_quiet_nights(plan, other), is_allowed(plan, best)
  require swapped == Voyage { ..best, quiet_nights: other.quiet_nights }

  claim is_allowed(other, swapped) and passage.total_tenths(swapped) == passage.total_tenths(best)
}

// If each of two sets of times is no later than the other, they're the same.
proof fn neither_is_later(a: Voyage, b: Voyage, like_a: Voyage, like_b: Voyage, slot: Int) {
  require like_a.legs == a.legs, like_b.legs == b.legs, a.legs.size == b.legs.size
  require is_no_later(a, like_b, slot), is_no_later(b, like_a, slot)
  decreases 2 * a.legs.size - slot

  claim every later in slot..2 * a.legs.size { reading_at(a, later) == reading_at(b, later) }

  if slot < 2 * a.legs.size { neither_is_later(a, b, like_a, like_b, slot + 1) }
}

// Each voyage's best times are allowed for the other, so neither can rank above the other.
proof fn bests_agree(plan: Voyage, other: Voyage, best: Voyage, other_best: Voyage) {
  require voyage.differs_by_quiet_nights(plan, other)
  require is_best_of_all(plan, best), is_best_of_all(other, other_best)

  claim other_best.legs == best.legs

  for_other = Voyage { ..best, quiet_nights: other.quiet_nights }
  for_plan = Voyage { ..other_best, quiet_nights: plan.quiet_nights }
  allowed_for_both(plan, other, best, for_other)
  allowed_for_both(other, plan, other_best, for_plan)
  prove is_as_good(plan, best, for_plan) and is_as_good(other, other_best, for_other)
  neither_is_later(best, other_best, for_other, for_plan, 0)
  prove every i in 0..plan.legs.size { other_best.legs[i] == best.legs[i] } by {
    prove reading_at(other_best, 2 * i) == reading_at(best, 2 * i)
    prove reading_at(other_best, 2 * i + 1) == reading_at(best, 2 * i + 1)
  }
}
