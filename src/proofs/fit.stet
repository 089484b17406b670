// Why a fit is right. Nothing here is built.
part of fit

spec fn least_time(vessel: Ship, leg: Leg) -> Int {
  opaque
  passage.slow_time(vessel, leg)
    + (passage.open_tenths(leg) * 60).ceil_div(max(passage.top_tenths(vessel), 1))
}

// The least that a leg's arrival can be ahead of its departure, each on its own port's clock.
spec fn lead_on(plan: Voyage, i: Int) -> Int {
  if not (0 <= i < plan.legs.size) { return 0 }
  least_time(plan.ship, plan.legs[i])
    + plan.ports[i + 1].offset.minutes
    - plan.ports[i].offset.minutes
}

// With the times that `leg` has, the plan's leg `i` can be sailed.
spec fn has_time(plan: Voyage, i: Int, leg: Leg) -> Bool {
  0 <= i < plan.legs.size
    and passage.is_complete(plan.ship, plan.legs[i])
    and leg.departure.local.minutes + lead_on(plan, i) <= leg.arrival.local.minutes
}

proof fn possible_with_time(plan: Voyage, other: Voyage, i: Int) {
  require only_moves_unpinned(plan, other), 0 <= i < plan.legs.size

  claim passage.is_possible(other, i) == has_time(plan, i, other.legs[i])
}
