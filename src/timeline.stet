// What happens on a leg, and when. Both schedules are written from this, so that they agree.
part proofs/timeline

import ./clocks { Change }
import ./passage
import ./ship { Miles, Tenths }
import ./voyage { Stretch, Voyage }

// `offset` is what the ship's clocks keep as the event begins.
pub data Event { leg: Size, utc: Int, offset: Int, kind: Kind }

pub type Kind =
  | depart
  | slow(Stretch)
  | open_sea(miles: Miles, knots: Tenths)
  | clock_change(to: Int)
  | arrive

// What the ship's clocks show.
pub fn Event.reading(self) -> Int {
  claim result == @utc + @offset

  @utc + @offset
}

pub spec fn offset_after(event: Event) -> Int {
  if event.kind is :clock_change(to) { to } else { event.offset }
}

spec fn as_change(event: Event) -> Change {
  Change { utc: event.utc, from: event.offset, to: offset_after(event) }
}

spec fn is_clock(kind: Kind) -> Bool { kind is :clock_change(_) }

pub fn of_voyage(plan: Voyage) -> List<Event> {
  // It has each leg's events in turn, and no others.
  claim every leg in 0..plan.legs.size {
    result.filter(event => event.leg == leg) == of_leg(plan, leg)
  }

  claim result.all(event => event.leg < plan.legs.size)
  claim every i in 1..result.size { result[i - 1].leg <= result[i].leg }

  var events = List<Event>()
  for leg in 0..plan.legs.size {
    invariant events.all(event => event.leg < leg)
    invariant every done in 0..leg {
      events.filter(event => event.leg == done) == of_leg(plan, done)
    }

    added = of_leg(plan, leg)
    prove every done in 0..=leg {
      (events + added).filter(event => event.leg == done)
        == if done == leg { added } else { events.filter(event => event.leg == done) }
    } by {
      if done == leg {
        filter_none(events, event => event.leg == done)
        filter_all(added, event => event.leg == done)
      }
    }

    events.append(added)
  }

  events
}

pub fn of_leg(plan: Voyage, leg: Size) -> List<Event> {
  // It begins and ends at the sheet's two times, and the ship's clocks agree with each port's.
  claim result.size >= 2 and result.all(event => event.leg == leg)
  claim result.first() is some(first)
    and first.kind is :depart
    and first.offset == plan.ports[leg].offset.minutes
    and first.utc + first.offset == plan.legs[leg].departure.local.minutes
  claim result.last() is some(last)
    and last.kind is :arrive
    and last.offset == plan.ports[leg + 1].offset.minutes
    and last.utc + last.offset == plan.legs[leg].arrival.local.minutes

  // Between them come the changes of speed and of clocks, each once and in order of time.
  claim every i in 1..result.size - 1 { result[i].kind is not :depart | :arrive }
  claim every i in 2..result.size - 1 { result[i - 1].utc <= result[i].utc }
  claim result.filter(event => is_clock(event.kind)).map(event => as_change(event))
    == clocks.on_leg(plan, leg)
  claim is_permutation(
    result[1..result.size - 1]
      .map(event => (event.utc, event.kind))
      .filter(entry => not is_clock(entry.1)),
    speed_changes(plan, leg),
  )

  // Each is timed by the clocks as the last change left them.
  claim every i in 1..result.size { result[i].offset == offset_after(result[i - 1]) }

  var under_way = speed_changes(plan, leg)
  spec speeds = under_way
  changes = clocks.on_leg(plan, leg)
  spec nights = changes.map(change => (change.utc, Kind.clock_change(change.to)))
  for done, change in changes {
    invariant under_way == speeds + nights[..done]

    under_way.push((change.utc, :clock_change(change.to)))
  }

  under_way.sort_by(((utc, _)) => utc)
  proof sort_keeps_both(speeds, nights, under_way)

  var offset: Int = plan.ports[leg].offset.minutes
  var events: List<Event> = [Event { leg, utc: plan.departure_utc(leg), offset, kind: :depart }]
  for done, (utc, kind) in under_way {
    spec made = under_way[..done].filter(entry => is_clock(entry.1)).size

    invariant events.size == done + 1 and made <= changes.size
    invariant events[1..].map(event => (event.utc, event.kind)) == under_way[..done]
    invariant offset == offset_after(events[done])
    invariant offset
      == if made == 0 { plan.ports[leg].offset.minutes } else { changes[made - 1].to }
    invariant events.filter(event => is_clock(event.kind)).map(event => as_change(event))
      == changes[..made]

    prove if is_clock(kind) { made < nights.size and nights[made] == (utc, kind) } by {
      filter_join(under_way[..done + 1], under_way[done + 1..], entry => is_clock(entry.1))
    }

    events.push(Event { leg, utc, offset, kind })
    if kind is :clock_change(to) { offset = to }
  }

  events.push(Event { leg, utc: plan.arrival_utc(leg), offset, kind: :arrive })
  events
}

// A leg that can't be sailed has none.
fn speed_changes(plan: Voyage, leg: Size) -> List<(Int, Kind)> {
  spec out = plan.legs[leg].slow_out
  spec back = plan.legs[leg].slow_in
  spec top = passage.top_tenths(plan.ship)
  spec open_time = voyage.elapsed(plan, leg) - passage.slow_time(plan.ship, plan.legs[leg])
  claim result.size
    == if passage.is_possible(plan, leg) {
      out.size + back.size + (if open_time > 0 { 1 } else { 0 })
    } else {
      0
    }

  claim every (_, kind) in result { kind is :slow(_) | :open_sea(_, _) }

  // The stretches are sailed in the order they were entered, from the berth and up to the next one.
  claim if passage.is_possible(plan, leg) {
    every i, stretch in out {
      result[i].1 == :slow(stretch)
        and result[i].0 == plan.departure_utc(leg) + passage.time_through(out[..i], top)
    }
  }

  claim if passage.is_possible(plan, leg) {
    every i, stretch in back {
      result[result.size - back.size + i].1 == :slow(stretch)
        and result[result.size - back.size + i].0
          == plan.arrival_utc(leg) - passage.time_through(back[i..], top)
    }
  }

  // The open sea comes between them, at a speed that covers it in time and that the ship can make.
  claim if passage.is_possible(plan, leg) and open_time > 0 {
    result[out.size] is (utc, :open_sea(miles, knots))
      and utc == plan.departure_utc(leg) + passage.time_through(out, top)
      and miles.units == passage.open_tenths(plan.legs[leg])
      and miles.units * 60 <= knots.units * open_time
      and knots.units <= top
  }

  :possible(knots, _) = passage.of_leg(plan, leg) else return []
  course = passage.course(plan.ship, plan.legs[leg]) catch _ {
    panic("a possible leg has a course")
  }

  var changes = List<(Int, Kind)>(), utc = plan.departure_utc(leg)
  for done, stretch in plan.legs[leg].slow_out {
    invariant utc == plan.departure_utc(leg) + passage.time_through(out[..done], top)

    changes.push((utc, :slow(stretch)))
    utc += passage.stretch_minutes(stretch, course.top_speed)
  }

  open_minutes = plan.sailing_minutes(leg) - course.slow_minutes
  if open_minutes > 0 { changes.push((utc, :open_sea(course.open_miles, knots))) }
  utc += open_minutes
  spec first_back = changes.size
  for done, stretch in plan.legs[leg].slow_in {
    invariant changes.size == first_back + done
    invariant every i in 0..done { changes[first_back + i].1 == :slow(back[i]) }
    invariant every i in 0..done {
      changes[first_back + i].0 == plan.arrival_utc(leg) - passage.time_through(back[i..], top)
    }

    invariant utc == plan.arrival_utc(leg) - passage.time_through(back[done..], top)

    changes.push((utc, :slow(stretch)))
    utc += passage.stretch_minutes(stretch, course.top_speed)
  }

  changes
}
