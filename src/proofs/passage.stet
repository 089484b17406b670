// Why holding stretches to their limits only raises the speed, and never above the top speed.
part of passage

// The stretches that are held at `high` and not at `low` are sailed at `knots` or less.
proof fn newly_held_are_slow(stretches: [Stretch], top: Int, low: Int, high: Int, knots: Int) {
  require top > 0, low <= high, high <= knots + 1 or top <= knots

  spec miles = tenths_through(held(stretches, high)) - tenths_through(held(stretches, low))
  spec time = time_through(held(stretches, high), top) - time_through(held(stretches, low), top)
  claim miles >= 0 and time >= 0 and miles * 60 <= knots * time

  last = stretches.last() else return
  rest = stretches[..stretches.size - 1]
  newly_held_are_slow(rest, top, low, high, knots)
  holds_in_turn(rest, last, top, low)
  holds_in_turn(rest, last, top, high)
  if low <= last.knots.units < high { is_no_faster(last, top, knots) }
}

proof fn holds_in_turn(rest: [Stretch], last: Stretch, top: Int, knots: Int) {
  spec is_last_held = last.knots.units < knots
  claim tenths_through(held(rest + [last], knots))
    == tenths_through(held(rest, knots)) + if is_last_held { last.miles.units } else { 0 }
  claim time_through(held(rest + [last], knots), top)
    == time_through(held(rest, knots), top) + if is_last_held { time_in(last, top) } else { 0 }
}

proof fn is_no_faster(stretch: Stretch, top: Int, knots: Int) {
  require top > 0, min(stretch.knots.units, top) <= knots

  claim time_in(stretch, top) >= 0 and stretch.miles.units * 60 <= knots * time_in(stretch, top)
}

// If `knots` is too slow with the limits below `low` held, it's too slow with more of them held.
proof fn holding_never_helps(ship: Ship, leg: Leg, minutes: Int, low: Int, high: Int, knots: Int) {
  require top_tenths(ship) > 0, low <= high <= knots + 1

  claim if free_tenths(leg, low) * 60 > knots * free_time(ship, leg, minutes, low) {
    free_tenths(leg, high) * 60 > knots * free_time(ship, leg, minutes, high)
  }

  newly_held_are_slow(leg.slow_out + leg.slow_in, top_tenths(ship), low, high, knots)
}

// Whichever limits are held, the rest of a possible leg takes no more than the top speed.
proof fn stays_possible(ship: Ship, leg: Leg, minutes: Int, knots: Int) {
  require can_be_sailed(ship, leg, minutes), knots <= 1000

  claim 0 <= free_tenths(leg, knots) * 60 <= top_tenths(ship) * free_time(ship, leg, minutes, knots)

  // Every limit is below 100 knots.
  stretches = leg.slow_out + leg.slow_in
  prove held(stretches, 1000) == stretches
  newly_held_are_slow(stretches, top_tenths(ship), knots, 1000, top_tenths(ship))
}

proof fn is_too_slow(ship: Ship, leg: Leg, minutes: Int, knots: Int, rest: Pace, slower: Int) {
  require top_tenths(ship) > 0, is_pace_holding(ship, leg, minutes, knots, rest)
  require 0 <= knots <= slower < rest.knots.units

  claim not is_fast_enough(ship, leg, minutes, slower)

  holding_never_helps(ship, leg, minutes, knots, slower, slower)
}

// A round that needs no more speed than the last one needs exactly as much.
proof fn settles(ship: Ship, leg: Leg, minutes: Int, knots: Int, rest: Pace) {
  require top_tenths(ship) > 0, is_pace_holding(ship, leg, minutes, knots, rest)
  require rest.knots.units <= knots
  require every slower in 0..knots { not is_fast_enough(ship, leg, minutes, slower) }

  claim rest.knots.units == knots and is_slowest(ship, leg, minutes, knots)

  if rest.knots.units < knots {
    holding_never_helps(ship, leg, minutes, knots - 1, knots, knots - 1)

    // The speed just below would then have been fast enough.
    prove rest.knots.units * rest.minutes <= (knots - 1) * rest.minutes
  }
}

proof fn slowest_is_steady(ship: Ship, leg: Leg, minutes: Int, knots: Int) {
  require is_slowest(ship, leg, minutes, knots), knots <= top_tenths(ship)

  claim steady_tenths(ship, leg, minutes) == knots

  prove range_list(0, top_tenths(ship) + 1)[knots] == knots
}
