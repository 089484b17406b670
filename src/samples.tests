// Voyages for the tests of several modules.
import json
import ./calendar { Date, LocalTime, Offset, OffsetMinutes, hour }
import ./ship { Headway, Miles, Rate, Ship }
import ./voyage { LeastStay, Leg, Port, PortTime, Stretch, Voyage, Window }

// A leg from the first of these to the second crosses the date line, and skips a day.
pub type FarWest = OffsetMinutes where it < -4 * hour
pub type FarEast = OffsetMinutes where it >= 8 * hour

pub fn local(text: Str) -> LocalTime { LocalTime.read(text) else panic("that's a time") }

pub fn window(text: Str) -> Window { Window.read(text) else panic("that's a window") }

pub fn least(text: Str) -> LeastStay { LeastStay.read(text) else panic("that's a least stay") }

// The dates have to be in order.
pub fn with_quiet(plan: Voyage, dates: [Str]) -> Voyage {
  Voyage { ..plan, quiet_nights: dates.map(text => Date.read(text) else panic("that's a date")) }
}

pub fn port_at(name: Str, offset: Str) -> Port {
  Port { name, offset: Offset.read(offset) else panic("that's an offset") }
}

pub fn leg_of(departure: Str, arrival: Str, miles: Miles) -> Leg {
  Leg {
    departure: PortTime { local: local(departure) },
    arrival: PortTime { local: local(arrival) },
    miles,
  }
}

// It burns 2, 4 and 7 tonnes an hour at 10, 16 and 20 knots.
pub fn sample_ship() -> Ship {
  Ship {
    name: "Petrel",
    rates: [
      Rate { knots: 10, tonnes_per_day: 48 },
      Rate { knots: 16, tonnes_per_day: 96 },
      Rate { knots: 20, tonnes_per_day: 168 },
    ],
  }
}

pub fn crossing(from: Str, departure: Str, to: Str, arrival: Str, miles: Miles = 100) -> Voyage {
  Voyage {
    ship: sample_ship(),
    ports: [port_at("Here", from), port_at("There", to)],
    legs: [leg_of(departure, arrival, miles)],
  }
}

// Three nights of 15 hours at 16 knots, with 9 hours in each port between.
pub fn coastal() -> Voyage {
  Voyage {
    ship: sample_ship(),
    ports: ["Aby", "Bow", "Cay", "Dee"].map(name => port_at(name, "0")),
    legs: [
      leg_of("2027-03-01 17:00", "2027-03-02 08:00", 240),
      leg_of("2027-03-02 17:00", "2027-03-03 08:00", 240),
      leg_of("2027-03-03 17:00", "2027-03-04 08:00", 240),
    ],
  }
}

pub const example_file: [u8] = embed "../example/voyage.json"

// Honolulu to Sydney, as in the README.
pub fn example() -> Voyage {
  json.decode<Voyage>(example_file) catch _ { panic("that's a voyage") }
}

// The example's ship on one leg that leaves at 17:00, with stretches as (miles, knots).
pub fn limited(
  miles: Miles,
  arrival: Str,
  out: [(Miles, Headway)] = [],
  back: [(Miles, Headway)] = [],
) -> Voyage {
  var plan = crossing("0", "2027-03-01 17:00", "0", "2027-03-{arrival}", miles)
  plan.ship = example().ship
  plan.legs[0].slow_out = out.map(((length, knots)) => Stretch { miles: length, knots })
  plan.legs[0].slow_in = back.map(((length, knots)) => Stretch { miles: length, knots })
  plan
}
