// What happens on a leg, and when. Both schedules are written from this, so that they agree.
part proofs/timeline

import ./clocks { Change }
import ./passage { Pace }
import ./ship { Miles, Tenths }
import ./voyage { Leg, Stretch, Voyage }

// `offset` is what the ship's clocks keep as the event begins.
pub data Event { leg: Size, utc: Int, offset: Int, kind: Kind }

pub type Kind =
  | depart
  // A stretch that's held to its limit has no speed of its own to make.
  | slow(Stretch, knots: Tenths?)
  | open_sea(miles: Miles, knots: Tenths)
  | clock_change(to: Int)
  | arrive

// What the ship's clocks show.
pub fn Event.reading(self) -> Int {
  claim result == @utc + @offset

  @utc + @offset
}

pub spec fn offset_after(event: Event) -> Int {
  if event.kind is :clock_change(to) { to } else { event.offset }
}

spec fn as_change(event: Event) -> Change {
  Change { utc: event.utc, from: event.offset, to: offset_after(event) }
}

spec fn is_clock(kind: Kind) -> Bool { kind is :clock_change(_) }

pub fn of_voyage(plan: Voyage) -> List<Event> {
  // It has each leg's events in turn, and no others.
  claim every leg in 0..plan.legs.size {
    result.filter(event => event.leg == leg) == of_leg(plan, leg)
  }

  claim result.all(event => event.leg < plan.legs.size)
  claim every i in 1..result.size { result[i - 1].leg <= result[i].leg }

  var events = List<Event>()
  for leg in 0..plan.legs.size {
    invariant events.all(event => event.leg < leg)

    // Each leg that's done has just its own events.
    invariant every done in 0..leg {
      events.filter(event => event.leg == done) == of_leg(plan, done)
    }

    added = of_leg(plan, leg)
    prove every done in 0..=leg {
      (events + added).filter(event => event.leg == done)
        == if done == leg { added } else { events.filter(event => event.leg == done) }
    } by {
      if done == leg {
        filter_none(events, event => event.leg == done)
        filter_all(added, event => event.leg == done)
      }
    }

    events.append(added)
  }

  events
}

pub fn of_leg(plan: Voyage, leg: Size) -> List<Event> {
  // It begins and ends at the sheet's two times, and the ship's clocks agree with each port's.
  claim result.size >= 2 and result.all(event => event.leg == leg)
  claim result.first() is some(first)
    and first.kind is :depart
    and first.offset == plan.ports[leg].offset.minutes
    and first.utc + first.offset == plan.legs[leg].departure.local.minutes
  claim result.last() is some(last)
    and last.kind is :arrive
    and last.offset == plan.ports[leg + 1].offset.minutes
    and last.utc + last.offset == plan.legs[leg].arrival.local.minutes

  // Between them come the changes of speed and of clocks, each once and in order of time.
  claim every i in 1..result.size - 1 { result[i].kind is not :depart | :arrive }
  claim every i in 2..result.size - 1 { result[i - 1].utc <= result[i].utc }
  claim result.filter(event => is_clock(event.kind)).map(event => as_change(event))
    == clocks.on_leg(plan, leg)
  claim is_permutation(
    result[1..result.size - 1]
      .map(event => (event.utc, event.kind))
      .filter(entry => not is_clock(entry.1)),
    speed_changes(plan, leg),
  )

  // Each is timed by the clocks as the last change left them.
  claim every i in 1..result.size { result[i].offset == offset_after(result[i - 1]) }

  var under_way = speed_changes(plan, leg)
  spec speeds = under_way
  changes = clocks.on_leg(plan, leg)
  spec nights = changes.map(change => (change.utc, Kind.clock_change(change.to)))
  for done, change in changes {
    invariant under_way == speeds + nights[..done]

    under_way.push((change.utc, :clock_change(change.to)))
  }

  under_way.sort_by(((utc, _)) => utc)
  proof sort_keeps_both(speeds, nights, under_way)

  var offset: Int = plan.ports[leg].offset.minutes
  var events: List<Event> = [Event { leg, utc: plan.departure_utc(leg), offset, kind: :depart }]
  for done, (utc, kind) in under_way {
    spec made = under_way[..done].filter(entry => is_clock(entry.1)).size

    invariant events.size == done + 1 and made <= changes.size
    invariant events[1..].map(event => (event.utc, event.kind)) == under_way[..done]
    invariant offset == offset_after(events[done])
    invariant offset
      == if made == 0 { plan.ports[leg].offset.minutes } else { changes[made - 1].to }
    invariant events.filter(event => is_clock(event.kind)).map(event => as_change(event))
      == changes[..made]

    prove if is_clock(kind) { made < nights.size and nights[made] == (utc, kind) } by {
      filter_join(under_way[..done + 1], under_way[done + 1..], entry => is_clock(entry.1))
    }

    events.push(Event { leg, utc, offset, kind })
    if kind is :clock_change(to) { offset = to }
  }

  events.push(Event { leg, utc: plan.arrival_utc(leg), offset, kind: :arrive })
  events
}

// What these orders spend held to limits, in minutes, and what they sail at the leg's speed.
spec fn held_time(orders: [Kind], top: Int) -> Int {
  orders.sum(kind => if kind is :slow(stretch, none) { passage.time_in(stretch, top) } else { 0 })
}

spec fn free_tenths(orders: [Kind]) -> Int {
  orders.sum(kind => match kind {
    :slow(stretch, some(_)) => stretch.miles.units
    :open_sea(miles, _) => miles.units
    else => 0
  })
}

// When the ship has carried out these orders, in minutes from the berth.
spec fn time_after(orders: [Kind], top: Int, pace: Pace) -> Int {
  held_time(orders, top)
    + if pace.miles == 0 {
      0
    } else {
      ship.nearest(free_tenths(orders) * pace.minutes, pace.miles.units)
    }
}

// The ship breaks no limit, and sails no stretch faster than it does the open sea.
spec fn is_safe(kind: Kind, knots: Tenths) -> Bool {
  match kind {
    :slow(stretch, none) => stretch.knots < knots
    :slow(stretch, some(to_make)) => to_make == knots and to_make <= stretch.knots
    :open_sea(_, to_make) => to_make == knots
    else => false
  }
}

// A leg that can't be sailed has none.
fn speed_changes(plan: Voyage, leg: Size) -> List<(Int, Kind)> {
  claim every (_, kind) in result { kind is :slow(_, _) | :open_sea(_, _) }
  claim if passage.of_leg(plan, leg) is :possible(knots, _) {
    every (_, kind) in result { is_safe(kind, knots) }
  } else {
    result.is_empty()
  }

  // Each order comes when the ship has carried out the ones before it, and the last ends on
  // arrival.
  claim if passage.is_possible(plan, leg)
      and passage.pace(plan.ship, plan.legs[leg], plan.sailing_minutes(leg)) returns steady
      and passage.course(plan.ship, plan.legs[leg]) returns route
      and speed_orders(plan.legs[leg], route.open_miles, steady) returns all_orders {
    result.size == all_orders.size
      and every i, (utc, kind) in result {
        kind == all_orders[i]
          and utc
            == plan.departure_utc(leg) + time_after(all_orders[..i], route.top_speed.units, steady)
      }
      and (steady.miles == 0
        or time_after(all_orders, route.top_speed.units, steady) == voyage.elapsed(plan, leg))
  }

  if passage.of_leg(plan, leg) is not :possible(_, _) { return [] }
  course = passage.course(plan.ship, plan.legs[leg]) catch _ {
    panic("a possible leg has a course")
  }

  pace = passage.pace(plan.ship, plan.legs[leg], plan.sailing_minutes(leg))

  proof runs_to_the_end(pace)

  // The run at the leg's speed is timed from its start, so that rounding doesn't add up.
  var changes = List<(Int, Kind)>(), held_minutes = 0, sailed: Tenths = 0
  orders = speed_orders(plan.legs[leg], course.open_miles, pace)
  for done, kind in orders {
    invariant held_minutes == held_time(orders[..done], course.top_speed.units)
    invariant sailed.units == free_tenths(orders[..done]) and sailed >= 0
    invariant changes.size == done
    invariant every i in 0..done {
      changes[i].1 == orders[i]
        and changes[i].0
          == plan.departure_utc(leg) + time_after(orders[..i], course.top_speed.units, pace)
    }

    changes.push((plan.departure_utc(leg) + held_minutes + pace.minutes_for(sailed), kind))
    match kind {
      :slow(stretch, none) => held_minutes += passage.stretch_minutes(stretch, course.top_speed)
      :slow(stretch, some(_)) => sailed += stretch.miles
      :open_sea(miles, _) => sailed += miles
      :depart | :clock_change(_) | :arrive => {}
    }
  }

  changes
}

fn speed_orders(leg: Leg, open_miles: Miles, pace: Pace) -> List<Kind> {
  claim result.all(kind => is_safe(kind, pace.knots))

  // The stretches are sailed in the order they were entered, with any open sea between.
  spec has_sea = open_miles > 0 or (pace.miles == 0 and pace.minutes > 0)
  claim result.size == leg.slow_out.size + leg.slow_in.size + (if has_sea { 1 } else { 0 })
  claim every i, stretch in leg.slow_out { result[i] is :slow(listed, _) and listed == stretch }
  claim if has_sea {
    result[leg.slow_out.size] == :open_sea(open_miles, pace.knots)
  }

  claim every i, stretch in leg.slow_in {
    result[result.size - leg.slow_in.size + i] is :slow(listed, _) and listed == stretch
  }

  // They add up to the leg's held time and its other miles, so the last ends at the arrival.
  spec slow = passage.held(leg.slow_out + leg.slow_in, pace.knots.units)
  claim every top: Int { held_time(result, top) == passage.time_through(slow, top) }
  claim free_tenths(result)
    == open_miles.units
      + passage.tenths_through(leg.slow_out + leg.slow_in)
      - passage.tenths_through(slow)

  proof orders_add_up(leg.slow_out, pace.knots)
  proof orders_add_up(leg.slow_in, pace.knots)
  var orders = leg.slow_out.map(stretch => slow_order(stretch, pace.knots))

  // A leg of no miles spends its time on the open sea.
  if open_miles > 0 or (pace.miles == 0 and pace.minutes > 0) {
    orders.push(:open_sea(open_miles, pace.knots))
  }

  orders + leg.slow_in.map(stretch => slow_order(stretch, pace.knots))
}

fn slow_order(stretch: Stretch, knots: Tenths) -> Kind {
  :slow(stretch, if passage.is_held(stretch, knots) { none } else { knots })
}
