// What happens on a leg, and when. Both schedules are written from this, so that they agree.
import ./clocks
import ./passage
import ./ship { Miles, Tenths }
import ./voyage { Stretch, Voyage }

// `offset` is what the ship's clocks keep as the event begins.
pub data Event { utc: Int, offset: Int, kind: Kind }

pub type Kind =
  | depart
  | slow(Stretch)
  | open_sea(miles: Miles, knots: Tenths)
  | clock_change(to: Int)
  | arrive

// What the ship's clocks show.
pub fn Event.reading(self) -> Int { @utc + @offset }

pub fn of_leg(plan: Voyage, leg: Size) -> List<Event> {
  var under_way = speed_changes(plan, leg)
  for change in clocks.on_leg(plan, leg) { under_way.push((change.utc, :clock_change(change.to))) }
  under_way.sort_by(((utc, _)) => utc)

  var offset: Int = plan.ports[leg].offset.minutes
  var events: List<Event> = [Event { utc: plan.departure_utc(leg), offset, kind: :depart }]
  for (utc, kind) in under_way {
    events.push(Event { utc, offset, kind })
    if kind is :clock_change(to) { offset = to }
  }

  events.push(Event { utc: plan.arrival_utc(leg), offset, kind: :arrive })
  events
}

// A leg that can't be sailed has none.
fn speed_changes(plan: Voyage, leg: Size) -> List<(Int, Kind)> {
  :possible(knots, _) = passage.of_leg(plan, leg) else return []
  course = passage.course(plan.ship, plan.legs[leg]) catch _ {
    panic("a possible leg has a course")
  }

  var changes = List<(Int, Kind)>(), utc = plan.departure_utc(leg)
  for stretch in plan.legs[leg].slow_out {
    changes.push((utc, :slow(stretch)))
    utc += passage.stretch_minutes(stretch, course.top_speed)
  }

  open_minutes = plan.sailing_minutes(leg) - course.slow_minutes
  if open_minutes > 0 { changes.push((utc, :open_sea(course.open_miles, knots))) }
  utc += open_minutes
  for stretch in plan.legs[leg].slow_in {
    changes.push((utc, :slow(stretch)))
    utc += passage.stretch_minutes(stretch, course.top_speed)
  }

  changes
}
