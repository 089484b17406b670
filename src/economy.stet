// Finds the times that burn least fuel.
//
// A leg's fuel and a stay's each depend on just two neighboring times. So a pass backward finds the
// best way to finish the voyage from each reading that a time may have, and a pass forward follows
// those from the first departure. Rounding makes the fuel uneven, so every pair is tried.
part proofs/economy

import ./adjust { only_moves_unpinned }
import ./calendar { LocalTime, Reading, day }
import ./passage
import ./problems { is_sound }
import ./ship { Tonnes }
import ./voyage { Leg, PortTime, Slot, Voyage, is_permitted, permits }

const quarter_hour = 15

// A voyage with problems gives its first.
pub type Refusal = no_leg | problem(Text)

// A way to finish the voyage from one time. `next` is the reading of the time after that one.
data Finish { fuel: Tonnes, minutes_moved: Int, next: Reading }

// The best finish from each reading of one time. A reading that has none is left out.
type Finishes = Map<Reading, Finish>

spec fn reading_at(plan: Voyage, slot: Int) -> Reading {
  if not (0 <= slot < 2 * plan.legs.size) { return 0 }
  leg = plan.legs[slot / 2]
  if slot % 2 == 0 { leg.departure.local.minutes } else { leg.arrival.local.minutes }
}

spec fn gap_after(plan: Voyage, slot: Int) -> Int {
  reading_at(plan, slot + 1) - reading_at(plan, slot)
}

// Any time but the first and the last may go to a quarter hour of the same local date.
spec fn may_go_to(plan: Voyage, slot: Int, reading: Int) -> Bool {
  0 < slot < 2 * plan.legs.size - 1
    and reading.floor_mod(15) == 0
    and reading.floor_div(1440) == reading_at(plan, slot).floor_div(1440)
}

// A port with no least stay keeps a stay at least as long as it has.
spec fn keeps_stay(plan: Voyage, other: Voyage, port: Int) -> Bool {
  plan.ports.get(port)?.least_stay is not none
    or gap_after(other, 2 * port - 1) >= gap_after(plan, 2 * port - 1)
}

// The rules that economizing has to keep.
spec fn is_allowed(plan: Voyage, other: Voyage) -> Bool {
  only_moves_unpinned(plan, other)
    and is_sound(other)
    and (every port in 1..plan.legs.size { keeps_stay(plan, other, port) })
    and every slot in 0..2 * plan.legs.size {
      reading_at(other, slot) == reading_at(plan, slot)
        or may_go_to(plan, slot, reading_at(other, slot))
    }
}

spec fn minutes_moved_from(plan: Voyage, other: Voyage, slot: Int) -> Int {
  decreases 2 * plan.legs.size - slot

  if slot >= 2 * plan.legs.size { return 0 }
  (reading_at(other, slot) - reading_at(plan, slot)).abs()
    + minutes_moved_from(plan, other, slot + 1)
}

// From this slot on, `best` is the earlier at the first time where the two differ, if they do.
spec fn is_no_later(best: Voyage, other: Voyage, slot: Int) -> Bool {
  decreases 2 * best.legs.size - slot

  if slot >= 2 * best.legs.size { return true }
  if reading_at(best, slot) == reading_at(other, slot) { return is_no_later(best, other, slot + 1) }
  reading_at(best, slot) < reading_at(other, slot)
}

// The lower total comes first, then the fewer minutes moved, and then the earlier times.
spec fn ranks_first(
  fuel: Int,
  other_fuel: Int,
  moved: Int,
  other_moved: Int,
  is_earlier: Bool,
) -> Bool {
  fuel < other_fuel
    or (fuel == other_fuel and (moved < other_moved or (moved == other_moved and is_earlier)))
}

spec fn is_as_good(plan: Voyage, best: Voyage, other: Voyage) -> Bool {
  ranks_first(
    passage.total_tenths(best),
    passage.total_tenths(other),
    minutes_moved_from(plan, best, 0),
    minutes_moved_from(plan, other, 0),
    is_no_later(best, other, 0),
  )
}

pub fn economized(plan: Voyage) -> Voyage {
  claim succeeds == (plan.legs.size > 0 and is_sound(plan))

  // It picks the best of all the times that its rules allow.
  claim if succeeds { is_allowed(plan, result) }
  claim if succeeds {
    every other: Voyage {
      if is_allowed(plan, other) { is_as_good(plan, result, other) }
    }
  }

  // It never moves a pin or leaves a problem, and moves nothing unless that lowers the total.
  claim if succeeds { only_moves_unpinned(plan, result) and is_sound(result) }
  claim if succeeds {
    passage.total_tenths(result) < passage.total_tenths(plan) or result == plan
  }

  if plan.legs.is_empty() { fail Refusal.no_leg }
  if problems.all(plan).first() is some(problem) { fail Refusal.problem(problem) }

  finishes = best_finishes(plan)

  // The voyage's own times are one way to finish it, so the search never comes up empty.
  prove finishes[0].has(reading_at(plan, 0)) by {
    allowed_is_path(plan, plan)
    none_is_better(plan, finishes, plan, 0)
  }

  var legs = List<Leg>(), reading = plan.legs[0].departure.local.minutes
  for i, leg in plan.legs {
    invariant legs.size == i
    invariant i == plan.legs.size or finishes[2 * i].has(reading)
    invariant every k in 0..i { is_leg_found(plan, finishes, k, legs[k]) }
    invariant every k in 1..i {
      follows(
        finishes,
        2 * k - 1,
        legs[k - 1].arrival.local.minutes,
        legs[k].departure.local.minutes,
      )
    }

    invariant i == 0 or follows(finishes, 2 * i - 1, legs[i - 1].arrival.local.minutes, reading)

    arrival = next_reading(finishes[2 * i], reading)
    proof goes_on(plan, finishes, 2 * i, reading)
    legs.push(Leg {
      ..leg,
      departure: moved_to(leg.departure, reading),
      arrival: moved_to(leg.arrival, arrival),
    })

    proof goes_on(plan, finishes, 2 * i + 1, arrival)
    reading = next_reading(finishes[2 * i + 1], arrival)
  }

  best = Voyage { ..plan, legs }
  proof legs_follow(plan, finishes, best)
  proof found_is_allowed(plan, finishes, best)
  prove every other: Voyage {
    if is_allowed(plan, other) { is_as_good(plan, best, other) }
  } by {
    found_wins(plan, finishes, best, other)
  }

  prove is_allowed(plan, plan)
  proof saves_or_stays(plan, best)
  best
}

// Quiet nights change none of the times that economizing picks.
pub proof fn ignores_quiet_nights(plan: Voyage, other: Voyage) {
  require voyage.differs_by_quiet_nights(plan, other)

  claim if economized(plan) returns best and economized(other) returns other_best {
    other_best.legs == best.legs
  }

  if economized(plan) returns best and economized(other) returns other_best {
    bests_agree(plan, other, best, other_best)
  }
}

fn next_reading(finishes: Finishes, reading: Reading) -> Reading {
  proved require finishes.has(reading)

  finishes[reading].next
}

fn moved_to(time: PortTime, reading: Reading) -> PortTime {
  PortTime { ..time, local: LocalTime { minutes: reading } }
}

// There's one entry for each slot.
fn best_finishes(plan: Voyage) -> List<Finishes> {
  proved require plan.legs.size > 0

  claim are_best_from(plan, result, 0)

  last = plan.slot_count() - 1
  end = plan.time(last).local.minutes
  var finishes = List.filled(plan.slot_count(), Finishes())
  finishes[last][end] = Finish { fuel: 0, minutes_moved: 0, next: end }
  for slot in reverse 0..last {
    invariant are_best_from(plan, finishes, slot)

    finishes[slot] = finishes_from(plan, slot, finishes[slot + 1])
  }

  finishes
}

fn finishes_from(plan: Voyage, slot: Slot, onward: Finishes) -> Finishes {
  proved require slot < 2 * plan.legs.size - 1

  claim are_best(plan, slot, result, onward)

  // The thousands of pairs of readings have only a few hundred gaps between them.
  var found = Finishes(), fuel_by_gap = Map<Int, Tonnes?>()
  readings = choices(plan, slot)
  for done, reading in readings {
    invariant every other, finish in found {
      readings.has(other) and is_best(plan, slot, other, finish, onward)
    }

    invariant every other in readings[..done] {
      found.has(other) or is_best(plan, slot, other, none, onward)
    }

    if best_finish(plan, slot, reading, onward, edit fuel_by_gap) is some(finish) {
      found[reading] = finish
    }
  }

  found
}

fn best_finish(
  plan: Voyage,
  slot: Slot,
  reading: Reading,
  onward: Finishes,
  edit fuel_by_gap: Map<Int, Tonnes?>,
) -> Finish? {
  proved require slot < 2 * plan.legs.size - 1 and is_remembered(plan, slot, fuel_by_gap)

  claim is_best(plan, slot, reading, result, onward) and is_remembered(plan, slot, fuel_by_gap)

  minutes_moved = (reading - plan.time(slot).local.minutes).abs()
  var best: Finish? = none
  for next, rest in onward {
    invariant is_remembered(plan, slot, fuel_by_gap)
    invariant if best is some(finish) { leads_on(plan, slot, reading, finish, onward) }
    invariant every tried, after in onward {
      _rest.has(tried) or is_unbeaten_by(plan, slot, reading, best, tried, after)
    }

    gap = next - reading
    fuel = fuel_by_gap.get_or_insert_by(gap, () => fuel_after(plan, slot, gap)) else continue
    finish = Finish {
      fuel: fuel + rest.fuel,
      minutes_moved: minutes_moved + rest.minutes_moved,
      next,
    }

    if best is some(other) and not finish.beats(other) { continue }
    best = finish
  }

  best
}

fn Finish.beats(self, other: Finish) -> Bool {
  if @fuel != other.fuel { return @fuel < other.fuel }
  if @minutes_moved != other.minutes_moved { return @minutes_moved < other.minutes_moved }
  @next < other.next
}

// The readings that any time but the last may have.
fn choices(plan: Voyage, slot: Slot) -> List<Reading> {
  proved require slot < 2 * plan.legs.size - 1

  claim every reading: Reading { result.has(reading) == is_choice(plan, slot, reading) }

  time = plan.time(slot)
  var readings: List<Reading> = [time.local.minutes]
  if slot == 0 or time.is_pinned { return readings }

  port = plan.ports[(slot + 1) / 2]
  windows = if slot % 2 == 0 { port.departure_windows } else { port.windows }
  midnight = calendar.start_of_day(time.local.minutes)
  for quarter in 0..day / quarter_hour {
    invariant every other: Reading {
      readings.has(other)
        == (other == time.local.minutes
          or (midnight <= other < midnight + 15 * quarter
            and other.floor_mod(15) == 0
            and is_permitted(windows, other)))
    }

    reading = midnight + quarter * quarter_hour
    if permits(windows, reading) { readings.push(reading) }
  }

  readings
}

// What the leg or the stay that follows this slot burns, if the next time's reading is this many
// minutes later. Returns none if that's too few.
fn fuel_after(plan: Voyage, slot: Slot, gap: Int) -> Tonnes? {
  proved require slot < 2 * plan.legs.size - 1

  claim is_fuel_over(plan, slot, gap, result)

  port = (slot + 1) / 2
  if slot % 2 == 0 {
    gain = plan.ports[port + 1].offset.minutes - plan.ports[port].offset.minutes
    return passage.assess(plan.ship, plan.legs[port], gap - gain).fuel()
  }

  shortest = plan.ports[port].least_stay?.minutes else try plan.stay_minutes(port)
  if gap < shortest { none } else { plan.ship.fuel_alongside(gap) }
}
