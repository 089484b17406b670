// Adds ports to a voyage, and takes them out. No other port's times change. A leg that now joins
// different ports loses its distance, so that an old one can't give a wrong speed.
import ./calendar { LocalTime, Offset, day, hour, next_time_of_day }
import ./ship { Name }
import ./voyage { Leg, Port, PortTime, Voyage }

// A new leg is overnight, until the planner says otherwise.
const usual_departure = 17 * hour
const usual_arrival = 8 * hour

// The ports that both voyages have keep their details, their times and their pins. Only `longer`
// has the one at `position`.
pub spec fn differs_by_port(shorter: Voyage, longer: Voyage, position: Int) -> Bool {
  0 <= position < longer.ports.size
    and shorter.ship == longer.ship
    and shorter.quiet_nights == longer.quiet_nights
    and shorter.ports == longer.ports.without(position)
    and every i, leg in shorter.legs {
      leg.departure == longer.legs[if i < position { i } else { i + 1 }].departure
        and leg.arrival == longer.legs[if i + 1 < position { i } else { i + 1 }].arrival
    }
}

// Returns the voyage with a new port at this position, on its neighbor's clock. The first leg of
// all leaves after the reading `now`. Returns none if a new time would be off the calendar.
pub fn with_port(plan: Voyage, position: Size, name: Name, now: Int) -> Voyage? {
  require position <= plan.ports.size

  claim if result is some(longer) {
    differs_by_port(plan, longer, position) and longer.ports[position].name == name
  }

  // The new legs have no distance, and the others are as they were.
  claim if result is some(longer) {
    every i, leg in longer.legs {
      if i < position - 1 {
        leg == plan.legs[i]
      } else if i > position {
        leg == plan.legs[i - 1]
      } else {
        leg.miles is none
      }
    }
  }

  neighbor = plan.ports.get(max(position - 1, 0))
  var ports = copy plan.ports, legs = copy plan.legs
  offset = neighbor?.offset else Offset { minutes: 0 }
  ports.insert(position, Port { name, offset })
  if plan.ports.size == 1 {
    legs.push(try overnight_after(now))
  } else if position == plan.ports.size and position > 0 {
    legs.push(try overnight_after(legs[position - 2].arrival.local.minutes))
  } else if position > 0 {
    (first, second) = try split(legs[position - 1], plan.sailing_minutes(position - 1))
    legs[position - 1] = first
    legs.insert(position, second)
  } else if not legs.is_empty() {
    legs.insert(0, try overnight_before(legs[0].departure.local.minutes))
  }

  Voyage { ..plan, ports, legs }
}

pub fn without_port(plan: Voyage, position: Size) -> Voyage {
  require position < plan.ports.size

  claim differs_by_port(result, plan, position)

  // The leg that now passes the port has no distance, and the others are as they were.
  claim every i, leg in result.legs {
    if i < position - 1 {
      leg == plan.legs[i]
    } else if i >= position {
      leg == plan.legs[i + 1]
    } else {
      leg.miles is none
    }
  }

  var ports = copy plan.ports, legs = copy plan.legs
  _ = ports.remove(position)
  if 0 < position < legs.size {
    onward = legs.remove(position)
    edit merged = legs[position - 1]
    merged = Leg { ..merged, arrival: onward.arrival, slow_in: onward.slow_in, miles: none }
  } else if not legs.is_empty() {
    _ = legs.remove(max(position - 1, 0))
  }

  Voyage { ..plan, ports, legs }
}

fn unpinned(reading: Int) -> PortTime? { PortTime { local: try LocalTime.of(reading) } }

fn overnight_after(reading: Int) -> Leg? {
  departure = next_time_of_day(reading, usual_departure)
  Leg {
    departure: try unpinned(departure),
    arrival: try unpinned(next_time_of_day(departure, usual_arrival)),
  }
}

fn overnight_before(reading: Int) -> Leg? {
  arrival = next_time_of_day(reading - day, usual_arrival)
  overnight_after(arrival - day)
}

// The new call takes the middle third of the leg's time.
fn split(leg: Leg, minutes: Int) -> (Leg, Leg)? {
  start = leg.departure.local.minutes
  third = minutes / 3 / hour * hour
  (
    Leg { departure: leg.departure, slow_out: leg.slow_out, arrival: try unpinned(start + third) },
    Leg { departure: try unpinned(start + 2 * third), slow_in: leg.slow_in, arrival: leg.arrival },
  )
}
