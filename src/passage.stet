// What a leg asks of the ship: its speed on the open sea and its fuel, or why it can't be sailed.
part proofs/passage

import ./calendar { hour }
import ./ship { FineTonnes, Headway, Miles, Ship, Tenths, Tonnes }
import ./voyage { Leg, Stretch, Voyage }

pub type Passage =
  | possible(knots: Tenths, fuel: Tonnes)
  // There's no speed to give if no time is left for the open sea.
  | impossible(knots: Tenths?, minutes_short: Int)
  | unknown(Gap)

// What the planner has to enter before a leg can be worked out.
pub table Gap   | message: Str {
  no_distance   | "needs a distance"
  too_much_slow | "slow miles exceed the distance"
  no_table      | "needs the ship's fuel table"
}

// The facts about a leg that don't depend on its times. `slow_minutes` is the least that its
// stretches can take.
pub data Course { top_speed: Headway, open_miles: Miles, slow_minutes: Int }

// The claims measure a leg with these, in tenths of a mile and of a knot.
pub spec fn top_tenths(ship: Ship) -> Int {
  if ship.rates.last() is some(fastest) { fastest.knots.units } else { 0 }
}

pub spec fn open_tenths(leg: Leg) -> Int {
  (if leg.miles is some(whole) { whole.units } else { 0 })
    - leg.slow_out.sum(stretch => stretch.miles.units)
    - leg.slow_in.sum(stretch => stretch.miles.units)
}

pub spec fn time_in(stretch: Stretch, top: Int) -> Int {
  (stretch.miles.units * 60).ceil_div(max(min(stretch.knots.units, top), 1))
}

pub spec fn time_through(stretches: [Stretch], top: Int) -> Int {
  stretches.sum(stretch => time_in(stretch, top))
}

pub spec fn slow_time(ship: Ship, leg: Leg) -> Int {
  time_through(leg.slow_out, top_tenths(ship)) + time_through(leg.slow_in, top_tenths(ship))
}

// The planner has entered all that it takes to work the leg out.
pub spec fn is_complete(ship: Ship, leg: Leg) -> Bool {
  leg.miles is not none and open_tenths(leg) >= 0 and top_tenths(ship) > 0
}

// The open sea, in the time that the slow stretches leave, takes no more than the top speed.
pub spec fn can_be_sailed(ship: Ship, leg: Leg, minutes: Int) -> Bool {
  is_complete(ship, leg)
    and open_tenths(leg) * 60 <= top_tenths(ship) * (minutes - slow_time(ship, leg))
}

pub fn course(ship: Ship, leg: Leg) -> Course {
  claim succeeds == is_complete(ship, leg)
  claim if succeeds {
    result.top_speed.units == top_tenths(ship)
      and result.open_miles.units == open_tenths(leg)
      and result.slow_minutes == slow_time(ship, leg)
  }

  claim if succeeds {
    ship.rates.last() is some(fastest)
      and result.top_speed == fastest.knots
      and leg.miles is some(whole)
      and whole.units * hour
        <= result.open_miles.units * hour + result.top_speed.units * result.slow_minutes
  }

  claim if succeeds and leg.miles is some(whole) {
    result.open_miles == whole - (leg.slow_out + leg.slow_in).sum(stretch => stretch.miles)
  }

  miles = leg.miles else fail Gap.no_distance
  open_miles = Miles.of(miles - total_miles(leg.slow_out) - total_miles(leg.slow_in))
    else fail Gap.too_much_slow
  top_speed = ship.top_speed() else fail Gap.no_table
  slow_minutes = total_minutes(leg.slow_out, top_speed) + total_minutes(leg.slow_in, top_speed)
  Course { top_speed, open_miles, slow_minutes }
}

// The shortest sailing time in which the leg is possible.
pub fn Course.least_minutes(self) -> Int { @slow_minutes + minutes_at(@open_miles, @top_speed) }

// The least time for a stretch: at its limit, or at the ship's top speed if that's lower.
pub fn stretch_minutes(stretch: Stretch, top_speed: Headway) -> Size {
  // It's the fewest whole minutes that break neither limit.
  claim stretch.miles.units * hour <= stretch.knots.units * result
  claim stretch.miles.units * hour <= top_speed.units * result
  claim stretch.miles.units * hour > min(stretch.knots, top_speed).units * (result - 1)
  claim result == time_in(stretch, top_speed.units)

  minutes_at(stretch.miles, min(stretch.knots, top_speed))
}

// This rounds up, so that keeping to the time never means going faster.
fn minutes_at(miles: Miles, knots: Headway) -> Size { (miles.units * hour).ceil_div(knots.units) }

fn total_miles(stretches: [Stretch]) -> Tenths { stretches.sum(stretch => stretch.miles) }

pub fn total_minutes(stretches: [Stretch], top_speed: Headway) -> Int {
  claim result == time_through(stretches, top_speed.units)

  // Slow water is never a short cut.
  claim total_miles(stretches).units * hour <= top_speed.units * result

  var minutes = 0
  for done, stretch in stretches {
    invariant stretches[..done].sum(each => each.miles).units * hour <= top_speed.units * minutes

    minutes += stretch_minutes(stretch, top_speed)
  }

  minutes
}

pub spec fn kilograms_through(vessel: Ship, stretches: [Stretch], top: Int) -> Int {
  stretches.sum(stretch => ship.kilograms(vessel, stretch.miles.units, time_in(stretch, top)))
}

// At this speed on the open sea, the stretches with lower limits are held to them.
pub spec fn held(stretches: [Stretch], knots: Int) -> [Stretch] {
  stretches.filter(stretch => stretch.knots.units < knots)
}

pub spec fn tenths_through(stretches: [Stretch]) -> Int {
  stretches.sum(stretch => stretch.miles.units)
}

// The miles that aren't held, and the time that's left for them.
pub spec fn free_tenths(leg: Leg, knots: Int) -> Int {
  (if leg.miles is some(whole) { whole.units } else { 0 })
    - tenths_through(held(leg.slow_out + leg.slow_in, knots))
}

pub spec fn free_time(ship: Ship, leg: Leg, minutes: Int, knots: Int) -> Int {
  minutes - time_through(held(leg.slow_out + leg.slow_in, knots), top_tenths(ship))
}

pub spec fn is_fast_enough(ship: Ship, leg: Leg, minutes: Int, knots: Int) -> Bool {
  free_tenths(leg, knots) * 60 <= knots * free_time(ship, leg, minutes, knots)
}

pub spec fn is_slowest(ship: Ship, leg: Leg, minutes: Int, knots: Int) -> Bool {
  knots >= 0
    and is_fast_enough(ship, leg, minutes, knots)
    and every slower in 0..knots { not is_fast_enough(ship, leg, minutes, slower) }
}

pub spec fn steady_tenths(ship: Ship, leg: Leg, minutes: Int) -> Int {
  range_list(0, top_tenths(ship) + 1).find_where(knots => is_fast_enough(ship, leg, minutes, knots))
    else 0
}

// The open sea and the stretches that aren't held are one run, at one speed. `knots` is that speed
// rounded up, which is above a limit just when the exact speed is.
pub data Pace { knots: Tenths, miles: Miles, minutes: Size }

// How long some of its miles take, to the nearest minute, or the later of two.
pub fn Pace.minutes_for(self, miles: Tenths) -> Int {
  claim if miles >= 0 and @miles > 0 {
    result == ship.nearest(miles.units * @minutes, @miles.units)
  }

  if @miles == 0 { return 0 }
  miles.units.mul_div(@minutes, @miles.units, :half_up) else panic("it's part of the run's time")
}

pub fn is_held(stretch: Stretch, knots: Tenths) -> Bool { stretch.knots < knots }

fn held_at(leg: Leg, knots: Tenths) -> List<Stretch> {
  claim result == held(leg.slow_out + leg.slow_in, knots.units)

  (leg.slow_out + leg.slow_in).filter(stretch => is_held(stretch, knots))
}

// Holding a stretch only makes the rest faster, so each round can hold all that the last one's
// speed would break. That comes to the same as taking them one by one from the lowest limit up.
pub fn pace(ship: Ship, leg: Leg, minutes: Int) -> Pace {
  proved require can_be_sailed(ship, leg, minutes)

  claim is_slowest(ship, leg, minutes, result.knots.units)
  claim result.knots.units == steady_tenths(ship, leg, minutes)
  claim is_pace_holding(ship, leg, minutes, result.knots.units, result)

  var knots: Tenths = 0
  loop {
    // No round skips a speed that would have done.
    invariant every slower in 0..knots.units { not is_fast_enough(ship, leg, minutes, slower) }

    rest = pace_holding(ship, leg, minutes, knots)
    if rest.knots <= knots {
      proof settles(ship, leg, minutes, knots.units, rest)
      proof slowest_is_steady(ship, leg, minutes, knots.units)
      return rest
    }

    prove every slower in knots.units..rest.knots.units {
      not is_fast_enough(ship, leg, minutes, slower)
    } by {
      is_too_slow(ship, leg, minutes, knots.units, rest, slower)
    }

    knots = rest.knots
  }
}

// It's what the rest of the leg needs, once the limits below `knots` are held.
pub spec fn is_pace_holding(ship: Ship, leg: Leg, minutes: Int, knots: Int, rest: Pace) -> Bool {
  rest.miles.units == free_tenths(leg, knots)
    and rest.minutes == free_time(ship, leg, minutes, knots)
    and 0 <= rest.knots.units <= top_tenths(ship)
    and rest.miles.units * 60 <= rest.knots.units * rest.minutes
    and (rest.knots.units == 0 or rest.miles.units * 60 > (rest.knots.units - 1) * rest.minutes)
}

fn pace_holding(ship: Ship, leg: Leg, minutes: Int, knots: Tenths) -> Pace {
  proved require can_be_sailed(ship, leg, minutes) and knots.units <= top_tenths(ship)

  claim is_pace_holding(ship, leg, minutes, knots.units, result)

  proof stays_possible(ship, leg, minutes, knots.units)
  whole = leg.miles else panic("a possible leg has a distance")
  top_speed = ship.top_speed() else panic("a possible leg's ship has a table")
  slow = held_at(leg, knots)
  miles = Miles(whole - total_miles(slow))
  time_left = minutes - total_minutes(slow, top_speed)
  Pace { knots: if time_left > 0 { speed(miles, time_left) } else { 0 }, miles, minutes: time_left }
}

// Each stretch that's held burns fuel, as does the rest of the leg, and their sum is rounded to
// tenths of a tonne.
pub spec fn fuel_tenths(vessel: Ship, leg: Leg, minutes: Int) -> Int {
  knots = steady_tenths(vessel, leg, minutes)
  slow = kilograms_through(vessel, held(leg.slow_out + leg.slow_in, knots), top_tenths(vessel))
  rest = ship.kilograms(vessel, free_tenths(leg, knots), free_time(vessel, leg, minutes, knots))
  ship.nearest(slow + rest, 100)
}

// Works out a leg that has this much sailing time.
pub fn assess(ship: Ship, leg: Leg, minutes: Int) -> Passage {
  // Once it has all of its entries, a leg is impossible just when it needs more than the top speed.
  claim (result is :possible(_, _)) == can_be_sailed(ship, leg, minutes)
  claim (result is :unknown(_)) == not is_complete(ship, leg)

  // What it's short by is the least extra time that would make it possible.
  claim if result is :impossible(_, short) {
    can_be_sailed(ship, leg, minutes + short) and not can_be_sailed(ship, leg, minutes + short - 1)
  }

  // The speed is the slowest, in tenths of a knot, that gets there in time and breaks no limit.
  claim if result is :possible(knots, _) {
    knots.units == steady_tenths(ship, leg, minutes) and is_slowest(ship, leg, minutes, knots.units)
  }

  // An impossible leg has what the open sea would need, with every stretch at its fastest.
  spec open_time = minutes - slow_time(ship, leg)
  claim if result is :impossible(some(knots), _) {
    open_time > 0
      and (knots.units - 1) * open_time < open_tenths(leg) * 60 <= knots.units * open_time
  }

  claim if result is :possible(_, fuel) {
    fuel.units == fuel_tenths(ship, leg, minutes) and fuel >= 0
  }

  // No ship is sent out on a leg that it couldn't finish even at top speed from berth to berth.
  claim if result is :possible(knots, _) {
    leg.miles is some(miles)
      and ship.rates.last() is some(fastest)
      and miles.units * hour <= fastest.knots.units * minutes
      and knots <= fastest.knots
  }

  route = course(ship, leg) catch gap { return :unknown(gap) }
  if minutes < route.least_minutes() {
    open_minutes = minutes - route.slow_minutes
    return :impossible(
      knots: if open_minutes > 0 { speed(route.open_miles, open_minutes) } else { none },
      minutes_short: route.least_minutes() - minutes,
    )
  }

  steady = pace(ship, leg, minutes)
  fuel = burn(ship, steady.miles, steady.minutes)
    + slow_fuel(ship, held_at(leg, steady.knots), route.top_speed)
  :possible(
    knots: steady.knots,
    fuel: Tonnes.from_decimal(fuel, :half_up) else panic("it has fewer places"),
  )
}

pub spec fn is_possible(plan: Voyage, leg: Int) -> Bool {
  0 <= leg < plan.legs.size and can_be_sailed(plan.ship, plan.legs[leg], voyage.elapsed(plan, leg))
}

pub spec fn fuel_on(plan: Voyage, leg: Int) -> Int {
  if not is_possible(plan, leg) { return 0 }
  fuel_tenths(plan.ship, plan.legs[leg], voyage.elapsed(plan, leg))
}

pub fn of_leg(plan: Voyage, leg: Size) -> Passage {
  claim (result is :possible(_, _)) == is_possible(plan, leg)
  claim if result is :possible(_, fuel) { fuel.units == fuel_on(plan, leg) }

  // So all that's claimed of `assess`, such as the speed, holds for the voyage's own legs.
  claim result == assess(plan.ship, plan.legs[leg], voyage.elapsed(plan, leg))

  assess(plan.ship, plan.legs[leg], plan.sailing_minutes(leg))
}

pub fn Passage.fuel(self) -> Tonnes? {
  if self is :possible(_, fuel) { fuel } else { none }
}

// There's no sum unless every leg has a figure, since a part would look like a saving.
pub fn fuel_at_sea(plan: Voyage) -> Tonnes? {
  claim (result is not none)
    == every leg in 0..plan.legs.size { of_leg(plan, leg) is :possible(_, _) }
  claim if result is some(sum) {
    sum.units == range_list(0, plan.legs.size).sum(leg => fuel_on(plan, leg))
  }

  var total: Tonnes = 0
  for leg in 0..plan.legs.size { total += try of_leg(plan, leg).fuel() }
  total
}

// Nothing is counted before the first departure, or after the last arrival.
pub spec fn fuel_in(plan: Voyage, port: Int) -> Int {
  if not (0 < port < plan.legs.size) { return 0 }
  stay = plan.legs[port].departure.local.minutes - plan.legs[port - 1].arrival.local.minutes
  ship.tenths_alongside(plan.ship, stay)
}

pub fn fuel_alongside(plan: Voyage) -> Tonnes {
  claim result.units == range_list(0, plan.legs.size).sum(port => fuel_in(plan, port))

  var total: Tonnes = 0
  for port in 0..plan.legs.size {
    if plan.stay_minutes(port) is some(stay) { total += plan.ship.fuel_alongside(stay) }
  }

  total
}

// The legs' figures and the stays', in tenths of a tonne.
pub spec fn total_tenths(plan: Voyage) -> Int {
  range_list(0, plan.legs.size).sum(leg => fuel_on(plan, leg))
    + range_list(0, plan.legs.size).sum(port => fuel_in(plan, port))
}

pub fn total_fuel(plan: Voyage) -> Tonnes? {
  claim (result is not none)
    == every leg in 0..plan.legs.size { of_leg(plan, leg) is :possible(_, _) }
  claim if result is some(sum) { sum.units == total_tenths(plan) }

  (try fuel_at_sea(plan)) + fuel_alongside(plan)
}

// Quiet nights change no speed and no fuel figure.
pub proof fn ignores_quiet_nights(plan: Voyage, other: Voyage) {
  require voyage.differs_by_quiet_nights(plan, other)

  claim every leg in 0..plan.legs.size { of_leg(other, leg) == of_leg(plan, leg) }
  claim fuel_at_sea(other) == fuel_at_sea(plan) and fuel_alongside(other) == fuel_alongside(plan)
  claim total_fuel(other) == total_fuel(plan)
}

// This rounds up, so a speed that's just over the top speed doesn't look equal to it.
fn speed(miles: Miles, minutes: Int) -> Tenths {
  Tenths.units((miles.units * hour).ceil_div(minutes))
}

fn slow_fuel(ship: Ship, stretches: [Stretch], top_speed: Headway) -> FineTonnes {
  claim result.units == kilograms_through(ship, stretches, top_speed.units) and result >= 0

  stretches.sum(stretch => burn(ship, stretch.miles, stretch_minutes(stretch, top_speed)))
}

fn burn(ship: Ship, miles: Miles, minutes: Size) -> FineTonnes {
  ship.fuel(miles, minutes) else panic("no part of a possible leg is above the top speed")
}
