// What happens on a leg, and when. Both schedules are written from this, so that they agree.
import ./clocks
import ./passage
import ./ship { Miles, Tenths }
import ./voyage { Stretch, Voyage }

// `offset` is what the ship's clocks keep as the event begins.
pub data Event { utc: Int, offset: Int, kind: Kind }

pub type Kind =
  | depart
  | slow(Stretch)
  | open_sea(miles: Miles, knots: Tenths)
  | clock_change(to: Int)
  | arrive

// What the ship's clocks show.
pub fn Event.reading(self) -> Int { @utc + @offset }

pub fn of_leg(plan: Voyage, leg: Size) -> List<Event> {
  var under_way = speed_changes(plan, leg)
  for change in clocks.on_leg(plan, leg) { under_way.push((change.utc, :clock_change(change.to))) }
  under_way.sort_by(((utc, _)) => utc)

  var offset: Int = plan.ports[leg].offset.minutes
  var events: List<Event> = [Event { utc: plan.departure_utc(leg), offset, kind: :depart }]
  for (utc, kind) in under_way {
    events.push(Event { utc, offset, kind })
    if kind is :clock_change(to) { offset = to }
  }

  events.push(Event { utc: plan.arrival_utc(leg), offset, kind: :arrive })
  events
}

// A leg that can't be sailed has none.
fn speed_changes(plan: Voyage, leg: Size) -> List<(Int, Kind)> {
  spec out = plan.legs[leg].slow_out
  spec back = plan.legs[leg].slow_in
  spec top = passage.top_tenths(plan.ship)
  spec open_time = voyage.elapsed(plan, leg) - passage.slow_time(plan.ship, plan.legs[leg])
  claim result.size
    == if passage.is_possible(plan, leg) {
      out.size + back.size + (if open_time > 0 { 1 } else { 0 })
    } else {
      0
    }

  claim every (_, kind) in result { kind is :slow(_) | :open_sea(_, _) }

  // The stretches are sailed in the order they were entered, from the berth and up to the next one.
  claim if passage.is_possible(plan, leg) {
    every i, stretch in out {
      result[i].1 == :slow(stretch)
        and result[i].0 == plan.departure_utc(leg) + passage.time_through(out[..i], top)
    }
  }

  claim if passage.is_possible(plan, leg) {
    every i, stretch in back {
      result[result.size - back.size + i].1 == :slow(stretch)
        and result[result.size - back.size + i].0
          == plan.arrival_utc(leg) - passage.time_through(back[i..], top)
    }
  }

  // The open sea comes between them, at a speed that covers it in time and that the ship can make.
  claim if passage.is_possible(plan, leg) and open_time > 0 {
    result[out.size] is (utc, :open_sea(miles, knots))
      and utc == plan.departure_utc(leg) + passage.time_through(out, top)
      and miles.units == passage.open_tenths(plan.legs[leg])
      and miles.units * 60 <= knots.units * open_time
      and knots.units <= top
  }

  :possible(knots, _) = passage.of_leg(plan, leg) else return []
  course = passage.course(plan.ship, plan.legs[leg]) catch _ {
    panic("a possible leg has a course")
  }

  var changes = List<(Int, Kind)>(), utc = plan.departure_utc(leg)
  for done, stretch in plan.legs[leg].slow_out {
    invariant utc == plan.departure_utc(leg) + passage.time_through(out[..done], top)

    changes.push((utc, :slow(stretch)))
    utc += passage.stretch_minutes(stretch, course.top_speed)
  }

  open_minutes = plan.sailing_minutes(leg) - course.slow_minutes
  if open_minutes > 0 { changes.push((utc, :open_sea(course.open_miles, knots))) }
  utc += open_minutes
  spec first_back = changes.size
  for done, stretch in plan.legs[leg].slow_in {
    invariant changes.size == first_back + done
    invariant every i in 0..done {
      changes[first_back + i].0 == plan.arrival_utc(leg) - passage.time_through(back[i..], top)
    }

    invariant utc == plan.arrival_utc(leg) - passage.time_through(back[done..], top)

    changes.push((utc, :slow(stretch)))
    utc += passage.stretch_minutes(stretch, course.top_speed)
  }

  changes
}
