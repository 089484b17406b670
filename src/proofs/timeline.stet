// Why sorting a leg's events loses none, and keeps its clock changes in turn.
part of timeline

spec fn is_in_time_order(entries: [(Int, Kind)]) -> Bool {
  every j in 0..entries.size {
    every i in 0..j { entries[i].0 <= entries[j].0 }
  }
}

proof fn clocks_stay_in_order(entries: [(Int, Kind)]) {
  require is_in_time_order(entries)

  claim is_in_time_order(entries.filter(entry => is_clock(entry.1)))

  if entries.size > 0 { clocks_stay_in_order(entries[..entries.size - 1]) }
}

proof fn sort_keeps_both(speeds: [(Int, Kind)], nights: [(Int, Kind)], sorted: [(Int, Kind)]) {
  require speeds.all(entry => not is_clock(entry.1)), nights.all(entry => is_clock(entry.1))
  require every i in 1..nights.size { nights[i - 1].0 < nights[i].0 }
  require is_permutation(sorted, speeds + nights), is_in_time_order(sorted)

  claim sorted.filter(entry => is_clock(entry.1)) == nights by {
    prove (speeds + nights).filter(entry => is_clock(entry.1)) == nights
    clocks_stay_in_order(sorted)
    permutation_sorted(sorted.filter(entry => is_clock(entry.1)), nights, (a, b) => a.0 < b.0)
  }

  claim is_permutation(sorted.filter(entry => not is_clock(entry.1)), speeds)
}

proof fn orders_add_up(stretches: [Stretch], knots: Tenths) {
  claim free_tenths(stretches.map(stretch => slow_order(stretch, knots)))
    == passage.tenths_through(stretches)
      - passage.tenths_through(passage.held(stretches, knots.units))
  claim every top: Int {
    held_time(stretches.map(stretch => slow_order(stretch, knots)), top)
      == passage.time_through(passage.held(stretches, knots.units), top)
  }

  if stretches.size > 0 { orders_add_up(stretches[..stretches.size - 1], knots) }
}

proof fn runs_to_the_end(pace: Pace) {
  claim pace.miles == 0
    or ship.nearest(pace.miles.units * pace.minutes, pace.miles.units) == pace.minutes
}
