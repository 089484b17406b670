// Finds the times that burn least fuel.
//
// A leg's fuel and a stay's each depend on just two neighboring times. So a pass backward finds the
// best way to finish the voyage from each reading that a time may have, and a pass forward follows
// those from the first departure. Rounding makes the fuel uneven, so every pair is tried.
import ./calendar { LocalTime, Reading, day }
import ./passage
import ./problems
import ./ship { Tonnes }
import ./voyage { Leg, PortTime, Slot, Voyage, permits }

const quarter_hour = 15

// A voyage with problems gives its first.
pub type Refusal = no_leg | problem(Text)

// A way to finish the voyage from one time. `next` is the reading of the time after that one.
data Finish { fuel: Tonnes, minutes_moved: Int, next: Reading }

// The best finish from each reading of one time. A reading that has none is left out.
type Finishes = Map<Reading, Finish>

pub fn economized(plan: Voyage) -> Voyage {
  if plan.legs.is_empty() { fail Refusal.no_leg }
  if problems.all(plan).first() is some(problem) { fail Refusal.problem(problem) }

  finishes = best_finishes(plan)
  var legs = List<Leg>(), reading = plan.legs[0].departure.local.minutes
  for i, leg in plan.legs {
    arrival = next_reading(finishes[2 * i], reading)
    legs.push(Leg {
      ..leg,
      departure: moved_to(leg.departure, reading),
      arrival: moved_to(leg.arrival, arrival),
    })

    reading = next_reading(finishes[2 * i + 1], arrival)
  }

  Voyage { ..plan, legs }
}

fn next_reading(finishes: Finishes, reading: Reading) -> Reading {
  finishes.get(reading)?.next else panic("the voyage's own times are one way to finish it")
}

fn moved_to(time: PortTime, reading: Reading) -> PortTime {
  PortTime { ..time, local: LocalTime { minutes: reading } }
}

// There's one entry for each slot.
fn best_finishes(plan: Voyage) -> List<Finishes> {
  last = plan.slot_count() - 1
  end = plan.time(last).local.minutes
  var finishes = List.filled(plan.slot_count(), Finishes())
  finishes[last][end] = Finish { fuel: 0, minutes_moved: 0, next: end }
  for slot in reverse 0..last {
    finishes[slot] = finishes_from(plan, slot, finishes[slot + 1])
  }

  finishes
}

fn finishes_from(plan: Voyage, slot: Slot, onward: Finishes) -> Finishes {
  // The thousands of pairs of readings have only a few hundred gaps between them.
  var found = Finishes(), fuel_by_gap = Map<Int, Tonnes?>()
  for reading in choices(plan, slot) {
    if best_finish(plan, slot, reading, onward, edit fuel_by_gap) is some(finish) {
      found[reading] = finish
    }
  }

  found
}

fn best_finish(
  plan: Voyage,
  slot: Slot,
  reading: Reading,
  onward: Finishes,
  edit fuel_by_gap: Map<Int, Tonnes?>,
) -> Finish? {
  minutes_moved = (reading - plan.time(slot).local.minutes).abs()
  var best: Finish? = none
  for next, rest in onward {
    gap = next - reading
    fuel = fuel_by_gap.get_or_insert_by(gap, () => fuel_after(plan, slot, gap)) else continue
    finish = Finish {
      fuel: fuel + rest.fuel,
      minutes_moved: minutes_moved + rest.minutes_moved,
      next,
    }

    if best is some(other) and not finish.beats(other) { continue }
    best = finish
  }

  best
}

fn Finish.beats(self, other: Finish) -> Bool {
  if @fuel != other.fuel { return @fuel < other.fuel }
  if @minutes_moved != other.minutes_moved { return @minutes_moved < other.minutes_moved }
  @next < other.next
}

// The readings that any time but the last may have.
fn choices(plan: Voyage, slot: Slot) -> List<Reading> {
  time = plan.time(slot)
  var readings: List<Reading> = [time.local.minutes]
  if slot == 0 or time.is_pinned { return readings }

  port = plan.ports[(slot + 1) / 2]
  windows = if slot % 2 == 0 { port.departure_windows } else { port.windows }
  midnight = calendar.start_of_day(time.local.minutes)
  for quarter in 0..day / quarter_hour {
    reading = midnight + quarter * quarter_hour
    if permits(windows, reading) { readings.push(reading) }
  }

  readings
}

// What the leg or the stay that follows this slot burns, if the next time's reading is this many
// minutes later. Returns none if that's too few.
fn fuel_after(plan: Voyage, slot: Slot, gap: Int) -> Tonnes? {
  port = (slot + 1) / 2
  if slot % 2 == 0 {
    gain = plan.ports[port + 1].offset.minutes - plan.ports[port].offset.minutes
    return passage.assess(plan.ship, plan.legs[port], gap - gain).fuel()
  }

  shortest = plan.ports[port].least_stay?.minutes else try plan.stay_minutes(port)
  if gap < shortest { none } else { plan.ship.fuel_alongside(gap) }
}
