// Moves the unpinned times so that every leg is possible and every port's terms are met.
//
// A pass backward finds the latest that each time can be, if the next pin is to be kept. A pass
// forward then leaves each time where it is, or else takes the nearest minute that works.
part proofs/fit

import ./adjust { only_moves_unpinned }
import ./calendar { LocalTime, hour }
import ./passage { Gap }
import ./problems { is_sound }
import ./ship { Ship }
import ./voyage { Leg, Port, PortTime, Slot, Voyage, Window, is_permitted, permits }

// At a port with no least stay, a stay is never cut below this.
const shortest_cut_stay = hour

pub type Obstacle =
  | unknown(leg: Size, gap: Gap)
  // A pinned time that the ship can't keep, because of an earlier pin.
  | too_soon(slot: Slot, minutes_short: Int)
  | pinned_outside_window(Slot)
  | off_calendar

spec fn leaves(legs: [Leg], i: Int) -> Int {
  if 0 <= i < legs.size { legs[i].departure.local.minutes } else { 0 }
}

spec fn arrives(legs: [Leg], i: Int) -> Int {
  if 0 <= i < legs.size { legs[i].arrival.local.minutes } else { 0 }
}

spec fn stay_at(legs: [Leg], port: Int) -> Int {
  if not (0 < port < legs.size) { return 0 }
  leaves(legs, port) - arrives(legs, port - 1)
}

// It's the port's least stay. With none, no stay is cut to less than an hour, and a shorter one
// isn't cut at all, unless it ends before it begins.
spec fn shortest_allowed(plan: Voyage, port: Int) -> Int {
  if not (0 < port < plan.legs.size) { return 60 }
  if plan.ports[port].least_stay is some(least) { return least.minutes }
  if 0 <= stay_at(plan.legs, port) < 60 { stay_at(plan.legs, port) } else { 60 }
}

spec fn planned_stay(plan: Voyage, port: Int) -> Int {
  max(stay_at(plan.legs, port), shortest_allowed(plan, port))
}

spec fn keeps_stays(plan: Voyage, legs: [Leg]) -> Bool {
  every port in 1..legs.size { stay_at(legs, port) >= shortest_allowed(plan, port) }
}

// Of two readings that are as near as each other to the one that's wanted, the earlier is better.
spec fn is_as_good(chosen: Int, other: Int, wanted: Int) -> Bool {
  (chosen - wanted).abs() < (other - wanted).abs()
    or ((chosen - wanted).abs() == (other - wanted).abs() and chosen <= other)
}

// Times that would do: they keep the pins and the stays, and leave no problem.
spec fn is_solution(plan: Voyage, other: Voyage) -> Bool {
  only_moves_unpinned(plan, other) and keeps_stays(plan, other.legs) and is_sound(other)
}

// A departure aims for its planned time, or later if that's needed to keep the length of the stay.
spec fn wanted_departure(plan: Voyage, legs: [Leg], i: Int) -> Int {
  if i <= 0 { return leaves(plan.legs, i) }
  max(leaves(plan.legs, i), arrives(legs, i - 1) + planned_stay(plan, i))
}

// Wherever the two agree on a time, `fit` has the better choice of the next one.
spec fn is_nearest(plan: Voyage, fit: [Leg], other: [Leg], i: Int) -> Bool {
  (if i == 0 or arrives(fit, i - 1) == arrives(other, i - 1) {
    is_as_good(leaves(fit, i), leaves(other, i), wanted_departure(plan, fit, i))
  } else {
    true
  })
    and (if leaves(fit, i) == leaves(other, i) {
      is_as_good(arrives(fit, i), arrives(other, i), arrives(plan.legs, i))
    } else {
      true
    })
}

pub fn fitted(plan: Voyage) -> Voyage {
  claim if succeeds { only_moves_unpinned(plan, result) }

  claim if succeeds { keeps_stays(plan, result.legs) }

  // It leaves no problem behind: no impossible leg, missed window or stay that's too short.
  claim if succeeds { is_sound(result) }

  // It meets the terms that the planner entered, whatever `is_sound` counts as a problem.
  claim if succeeds {
    every i, leg in result.legs {
      is_permitted(plan.ports[i].departure_windows, leg.departure.local.minutes)
        and (i == 0 or stay_at(result.legs, i) >= (plan.ports[i].least_stay?.minutes else 0))
    }
  }

  // It gives up only if no times would do, or at the ends of the calendar.
  claim if any other: Voyage { is_solution(plan, other) } {
    succeeds or fails Obstacle.off_calendar
  }

  // It blames the calendar only if a time that it chose is outside the years 0001 to 9998.
  claim if fails Obstacle.off_calendar {
    any unpinned(reading) failed _ { not (-719_162 * 1440 <= reading < 2_932_532 * 1440) }
  }

  // Each time goes to the nearest minute that any solution has, given the time before it.
  claim if succeeds {
    every other: Voyage {
      if is_solution(plan, other) {
        every i in 0..plan.legs.size { is_nearest(plan, result.legs, other.legs, i) }
      }
    }
  }

  // A voyage that works is left alone.
  claim if is_sound(plan) { succeeds and result == plan }

  latest = latest_times(plan)
  prove if is_sound(plan) { is_solution(plan, plan) }
  spec can_fit = is_feasible(plan, latest)
  prove every other: Voyage {
    if is_solution(plan, other) { can_fit }
  } by {
    solution_is_feasible(plan, latest, other)
  }

  var legs = List<Leg>()
  for i, leg in plan.legs {
    invariant legs.size == i
    invariant every k in 0..i { adjust.is_retimed(plan.legs[k], legs[k]) }
    invariant every k in 0..i {
      is_permitted(plan.ports[k].departure_windows, leaves(legs, k))
        and is_permitted(plan.ports[k + 1].windows, arrives(legs, k))
    }

    invariant keeps_stays(plan, legs)
    invariant every k in 0..i { has_time(plan, k, legs[k]) }
    invariant if can_fit {
      every k in 0..i { is_best_by(plan, latest, legs, k) }
    }

    invariant if is_sound(plan) { legs == plan.legs[..i] }

    prove if is_sound(plan) {
      is_in_time(latest, plan.legs, i)
        and has_time(plan, i, leg)
        and is_permitted(plan.ports[i].departure_windows, leaves(plan.legs, i))
        and is_permitted(plan.ports[i + 1].windows, arrives(plan.legs, i))
    } by {
      solution_is_in_time(plan, latest, plan, i)
    }

    (from, to) = (plan.ports[i], plan.ports[i + 1])
    arrived = legs.last()?.arrival.local.minutes
    departure = fit_departure(plan, i, arrived, latest[2 * i])
    soonest = departure.local.to_utc(from.offset) + least_minutes(plan, i) + to.offset.minutes
    planned = leg.arrival.local.minutes
    arrival = fit_time(leg.arrival, 2 * i + 1, to.windows, planned, soonest, latest[2 * i + 1])
    legs.push(Leg { ..leg, departure, arrival })
  }

  fit = Voyage { ..plan, legs }
  prove every k in 0..fit.legs.size { passage.is_possible(fit, k) } by {
    possible_with_time(plan, fit, k)
  }

  prove every other: Voyage {
    if is_solution(plan, other) {
      every i in 0..plan.legs.size { is_nearest(plan, fit.legs, other.legs, i) }
    }
  } by {
    best_is_nearest(plan, latest, fit.legs, other)
  }

  fit
}

// Quiet nights change none of the times that a fit picks.
pub proof fn ignores_quiet_nights(plan: Voyage, other: Voyage) {
  require voyage.differs_by_quiet_nights(plan, other)

  claim if fitted(plan) returns fit and fitted(other) returns other_fit {
    other_fit.legs == fit.legs
  }

  // Nor do they stop it, since it succeeds whenever any times would do.
  claim if fitted(plan) returns fit {
    is_solution(other, Voyage { ..fit, quiet_nights: other.quiet_nights })
  }

  if fitted(plan) returns fit {
    // The one's times would do for the other.
    solves_both(plan, other, fit)
    if fitted(other) returns other_fit { fits_agree(plan, other, fit, other_fit) }
  }
}

// Returns a reading of the port's clock for each slot, or none if no pin follows it.
fn latest_times(plan: Voyage) -> List<Int?> {
  claim succeeds == plan.legs.all(leg => passage.is_complete(plan.ship, leg))
  claim if succeeds { are_latest(plan, result, 0) }

  var latest: List<Int?> = List.filled(plan.slot_count(), none), limit: Int? = none
  for i, leg in reverse plan.legs {
    invariant are_latest(plan, latest, i)
    invariant limit == latest_to_arrive(plan, latest, i)

    (from, to) = (plan.ports[i], plan.ports[i + 1])
    arrival =
      pinned_reading(leg.arrival) else limit.map(reading => at_or_before(to.windows, reading))
    lead = least_minutes(plan, i) + to.offset.minutes - from.offset.minutes
    departure = pinned_reading(leg.departure)
      else arrival.map(reading => at_or_before(from.departure_windows, reading - lead))
    latest[2 * i + 1] = arrival
    latest[2 * i] = departure
    limit = departure.map(reading => reading - shortest_stay(plan, i))
  }

  latest
}

fn pinned_reading(time: PortTime) -> Int? {
  if time.is_pinned { time.local.minutes } else { none }
}

fn least_minutes(plan: Voyage, leg: Size) -> Int {
  claim succeeds == passage.is_complete(plan.ship, plan.legs[leg])
  claim if succeeds { result == least_time(plan.ship, plan.legs[leg]) }

  course = passage.course(plan.ship, plan.legs[leg]) catch gap { fail Obstacle.unknown(leg, gap) }
  course.least_minutes()
}

// A stay that ends before it begins has no length to keep.
fn shortest_stay(plan: Voyage, port: Size) -> Size {
  claim result == shortest_allowed(plan, port)

  stay = plan.stay_minutes(port) else return shortest_cut_stay
  if plan.ports[port].least_stay is some(least) { return least.minutes }
  if stay >= 0 { min(stay, shortest_cut_stay) } else { shortest_cut_stay }
}

// A late arrival delays the departure as well, so that the stay keeps its length if there's room.
fn fit_departure(plan: Voyage, leg: Size, arrived: Int?, latest: Int?) -> PortTime {
  time = plan.legs[leg].departure
  var wanted: Int = time.local.minutes, soonest: Int? = none
  if arrived is some(start) and plan.stay_minutes(leg) is some(stay) {
    shortest = shortest_stay(plan, leg)
    wanted = max(wanted, start + max(stay, shortest))
    soonest = start + shortest
  }

  fit_time(time, 2 * leg, plan.ports[leg].departure_windows, wanted, soonest, latest)
}

// If `soonest` is after `latest`, this is late, and the pin that it misses is what's reported.
fn fit_time(
  time: PortTime,
  slot: Slot,
  windows: [Window],
  wanted: Int,
  soonest: Int?,
  latest: Int?,
) -> PortTime {
  claim if succeeds {
    adjust.keeps_pin(time, result)
      and is_from(result.local.minutes, soonest)
      and is_permitted(windows, result.local.minutes)
  }

  // It's the best time from `soonest` to `latest`.
  claim if succeeds
      and not time.is_pinned
      and (latest is none
        or latest is some(limit) and is_from(limit, soonest) and is_permitted(windows, limit)) {
    is_by(result.local.minutes, latest)
      and is_best_time(windows, result.local.minutes, wanted, soonest, latest)
  }

  if time.is_pinned {
    reading = time.local.minutes
    if not permits(windows, reading) { fail Obstacle.pinned_outside_window(slot) }
    if soonest is some(limit) and reading < limit { fail Obstacle.too_soon(slot, limit - reading) }
    return time
  }

  target = no_sooner(no_later(wanted, latest), soonest)
  (earlier, later) = (at_or_before(windows, target), at_or_after(windows, target))
  is_reachable = earlier >= (soonest else earlier)
  unpinned(if is_reachable and target - earlier <= later - target { earlier } else { later })
}

fn unpinned(reading: Int) -> PortTime {
  PortTime { local: LocalTime.of(reading) else fail Obstacle.off_calendar }
}

fn no_sooner(reading: Int, soonest: Int?) -> Int { max(reading, soonest else reading) }

fn no_later(reading: Int, latest: Int?) -> Int { min(reading, latest else reading) }

// Every window comes round once a day, so these two searches end.
fn at_or_after(windows: [Window], reading: Int) -> Int {
  claim result >= reading and is_permitted(windows, result)
  claim every passed in reading..result { not is_permitted(windows, passed) }

  var found = reading
  while not permits(windows, found) { found += 1 }
  found
}

fn at_or_before(windows: [Window], reading: Int) -> Int {
  claim result <= reading and is_permitted(windows, result)
  claim every passed in result + 1..=reading { not is_permitted(windows, passed) }

  var found = reading
  while not permits(windows, found) { found -= 1 }
  found
}
