// Why a fit is right. Nothing here is built.
part of fit

spec fn least_time(vessel: Ship, leg: Leg) -> Int {
  opaque
  passage.slow_time(vessel, leg)
    + (passage.open_tenths(leg) * 60).ceil_div(max(passage.top_tenths(vessel), 1))
}

// The least that a leg's arrival can be ahead of its departure, each on its own port's clock.
spec fn lead_on(plan: Voyage, i: Int) -> Int {
  if not (0 <= i < plan.legs.size) { return 0 }
  least_time(plan.ship, plan.legs[i])
    + plan.ports[i + 1].offset.minutes
    - plan.ports[i].offset.minutes
}

// With the times that `leg` has, the plan's leg `i` can be sailed.
spec fn has_time(plan: Voyage, i: Int, leg: Leg) -> Bool {
  0 <= i < plan.legs.size
    and passage.is_complete(plan.ship, plan.legs[i])
    and leg.departure.local.minutes + lead_on(plan, i) <= leg.arrival.local.minutes
}

proof fn possible_with_time(plan: Voyage, other: Voyage, i: Int) {
  require only_moves_unpinned(plan, other), 0 <= i < plan.legs.size

  claim passage.is_possible(other, i) == has_time(plan, i, other.legs[i])
}

spec fn is_by(reading: Int, latest: Int?) -> Bool {
  if latest is some(limit) { reading <= limit } else { true }
}

spec fn is_from(reading: Int, soonest: Int?) -> Bool {
  if soonest is some(limit) { reading >= limit } else { true }
}

spec fn limit_at(latest: [Int?], slot: Int) -> Int? {
  if 0 <= slot < latest.size { latest[slot] } else { none }
}

// The latest that the ship can reach a port and have its shortest stay, if there were no windows.
spec fn latest_to_arrive(plan: Voyage, latest: [Int?], port: Int) -> Int? {
  (try limit_at(latest, 2 * port)) - shortest_allowed(plan, port)
}

spec fn is_last_permitted(windows: [Window], reading: Int, found: Int) -> Bool {
  found <= reading
    and is_permitted(windows, found)
    and every passed in found + 1..=reading { not is_permitted(windows, passed) }
}

// What the backward pass finds for one leg.
spec fn are_latest_on(plan: Voyage, latest: [Int?], i: Int) -> Bool {
  if not (0 <= i < plan.legs.size) { return false }
  (departure, arrival) = (limit_at(latest, 2 * i), limit_at(latest, 2 * i + 1))
  departure_is_right = if plan.legs[i].departure.is_pinned {
    departure == leaves(plan.legs, i)
  } else if arrival is some(reading) {
    departure is some(found)
      and is_last_permitted(plan.ports[i].departure_windows, reading - lead_on(plan, i), found)
  } else {
    departure is none
  }

  departure_is_right
    and if plan.legs[i].arrival.is_pinned {
      arrival == arrives(plan.legs, i)
    } else if latest_to_arrive(plan, latest, i + 1) is some(reading) {
      arrival is some(found) and is_last_permitted(plan.ports[i + 1].windows, reading, found)
    } else {
      arrival is none
    }
}

spec fn are_latest(plan: Voyage, latest: [Int?], first: Int) -> Bool {
  latest.size == 2 * plan.legs.size
    and every i in first..plan.legs.size { are_latest_on(plan, latest, i) }
}

// No pin of this leg is outside its windows, or too late for the pins that follow.
spec fn is_feasible_on(plan: Voyage, latest: [Int?], i: Int) -> Bool {
  0 <= i < plan.legs.size
    and passage.is_complete(plan.ship, plan.legs[i])
    and (not plan.legs[i].departure.is_pinned
      or (is_permitted(plan.ports[i].departure_windows, leaves(plan.legs, i))
        and is_by(leaves(plan.legs, i) + lead_on(plan, i), limit_at(latest, 2 * i + 1))))
    and (not plan.legs[i].arrival.is_pinned
      or (is_permitted(plan.ports[i + 1].windows, arrives(plan.legs, i))
        and is_by(arrives(plan.legs, i), latest_to_arrive(plan, latest, i + 1))))
}

spec fn is_feasible(plan: Voyage, latest: [Int?]) -> Bool {
  every i in 0..plan.legs.size { is_feasible_on(plan, latest, i) }
}

spec fn is_in_time(latest: [Int?], legs: [Leg], i: Int) -> Bool {
  is_by(leaves(legs, i), limit_at(latest, 2 * i))
    and is_by(arrives(legs, i), limit_at(latest, 2 * i + 1))
}

// What the forward pass finds for one leg: the best times that aren't after the latest.
spec fn is_best_by(plan: Voyage, latest: [Int?], legs: [Leg], i: Int) -> Bool {
  if not (0 <= i < plan.legs.size) { return false }
  is_in_time(latest, legs, i)
    and (plan.legs[i].departure.is_pinned
      or is_best_time(
        plan.ports[i].departure_windows,
        leaves(legs, i),
        wanted_departure(plan, legs, i),
        if i > 0 { arrives(legs, i - 1) + shortest_allowed(plan, i) } else { none },
        limit_at(latest, 2 * i),
      ))
    and (plan.legs[i].arrival.is_pinned
      or is_best_time(
        plan.ports[i + 1].windows,
        arrives(legs, i),
        arrives(plan.legs, i),
        leaves(legs, i) + lead_on(plan, i),
        limit_at(latest, 2 * i + 1),
      ))
}

spec fn is_best_time(
  windows: [Window],
  chosen: Int,
  wanted: Int,
  soonest: Int?,
  latest: Int?,
) -> Bool {
  every other: Int {
    if is_from(other, soonest) and is_by(other, latest) and is_permitted(windows, other) {
      is_as_good(chosen, other, wanted)
    }
  }
}

// No solution has a time that's after the latest.
proof fn solution_is_in_time(plan: Voyage, latest: [Int?], other: Voyage, i: Int) {
  require are_latest(plan, latest, 0), is_solution(plan, other), 0 <= i < plan.legs.size
  decreases plan.legs.size - i

  claim is_in_time(latest, other.legs, i) and is_feasible_on(plan, latest, i)
  claim has_time(plan, i, other.legs[i])
    and is_permitted(plan.ports[i].departure_windows, leaves(other.legs, i))
    and is_permitted(plan.ports[i + 1].windows, arrives(other.legs, i))

  if i + 1 < plan.legs.size { solution_is_in_time(plan, latest, other, i + 1) }
  possible_with_time(plan, other, i)

  // It leaves the next port in time, and keeps its stay there, so it arrives in time too.
  prove is_by(arrives(other.legs, i), latest_to_arrive(plan, latest, i + 1))
}

proof fn solution_is_feasible(plan: Voyage, latest: [Int?], other: Voyage) {
  require are_latest(plan, latest, 0), is_solution(plan, other)

  claim is_feasible(plan, latest)

  prove every i in 0..plan.legs.size { is_feasible_on(plan, latest, i) } by {
    solution_is_in_time(plan, latest, other, i)
  }
}

proof fn best_is_nearest(plan: Voyage, latest: [Int?], fit: [Leg], other: Voyage) {
  require are_latest(plan, latest, 0), is_solution(plan, other), fit.size == plan.legs.size
  require every i in 0..fit.size {
    adjust.is_retimed(plan.legs[i], fit[i]) and is_best_by(plan, latest, fit, i)
  }

  claim every i in 0..plan.legs.size { is_nearest(plan, fit, other.legs, i) } by {
    solution_is_in_time(plan, latest, other, i)
  }
}

spec fn is_best_fit(plan: Voyage, fit: Voyage) -> Bool {
  is_solution(plan, fit) and every other: Voyage {
    if is_solution(plan, other) {
      every i in 0..plan.legs.size { is_nearest(plan, fit.legs, other.legs, i) }
    }
  }
}

proof fn solves_both(plan: Voyage, other: Voyage, fit: Voyage) {
  require voyage.differs_by_quiet_nights(plan, other), is_solution(plan, fit)

  claim is_solution(other, Voyage { ..fit, quiet_nights: other.quiet_nights })
}

// Each fit's times would do for the other voyage, so neither can have the better choice of any.
proof fn fits_agree(plan: Voyage, other: Voyage, fit: Voyage, other_fit: Voyage) {
  require voyage.differs_by_quiet_nights(plan, other)
  require is_best_fit(plan, fit), is_best_fit(other, other_fit)

  claim other_fit.legs == fit.legs

  solves_both(plan, other, fit)
  solves_both(other, plan, other_fit)
  prove every i in 0..plan.legs.size { other_fit.legs[i] == fit.legs[i] } by {
    nearest_agree(plan, other, fit.legs, other_fit.legs, i)
  }
}

proof fn nearest_agree(plan: Voyage, other: Voyage, fit: [Leg], other_fit: [Leg], i: Int) {
  require voyage.differs_by_quiet_nights(plan, other), 0 <= i < plan.legs.size
  require every k in 0..plan.legs.size { is_nearest(plan, fit, other_fit, k) }
  require every k in 0..plan.legs.size { is_nearest(other, other_fit, fit, k) }
  decreases i

  claim leaves(fit, i) == leaves(other_fit, i) and arrives(fit, i) == arrives(other_fit, i)

  if i > 0 { nearest_agree(plan, other, fit, other_fit, i - 1) }
}
