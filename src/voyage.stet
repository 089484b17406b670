// What the planner enters: the ship, the ports, and the legs between them.
import json { Json }
import ./calendar { Date, LocalTime, MinuteOfDay, Offset, hour }
import ./ship { Headway, Miles, Name, Ship }

// Leg i runs from port i to port i + 1.
pub data Voyage is Json {
  ship: Ship = Ship {},
  ports: List<Port> = [],
  legs: List<Leg> = [],
  quiet_nights: QuietNights = [],
} where legs.size == max(ports.size - 1, 0), "must have one leg between each two ports"

// The nights to keep clock changes off, each by the date of its evening on the ship's calendar.
pub type QuietNights = List<Date>
  where every i in 1..it.size { it[i - 1].days < it[i].days }, "must list each date once, in order"

// `windows` are for arrivals. They keep that name because voyage.json and the edition code have it.
pub data Port {
  name: Name,
  offset: Offset,
  windows: List<Window> = [],
  least_stay: LeastStay? = none,
  departure_windows: List<Window> = [],
}

pub type StayMinutes = Int where 0 <= it <= 999 * hour

// How long a call at a port has to last.
pub data LeastStay { minutes: StayMinutes }

// The times of day at which a ship may arrive, or leave, including both ends. It may span midnight.
pub data Window { opens: MinuteOfDay, closes: MinuteOfDay }

// `miles` is from berth to berth, so it includes the slow stretches at both ends.
pub data Leg {
  departure: PortTime,
  arrival: PortTime,
  miles: Miles? = none,
  slow_out: List<Stretch> = [],
  slow_in: List<Stretch> = [],
}

pub data PortTime { local: LocalTime, is_pinned: Bool = false }

// Numbers the port times in the order of sailing. Leg i leaves at slot 2i, and arrives at 2i + 1.
pub type Slot = Size

// A part of a leg that has a speed limit.
pub data Stretch { miles: Miles, knots: Headway }

pub LeastStay is Shown {
  fn text(self) -> Text { calendar.duration_text(@minutes) }
}

pub LeastStay is FromText {
  misfit = "must be from 0m to 999h, such as 8h, 7h30 or 45m"

  fn read(text: Str) -> LeastStay? {
    LeastStay { minutes: try StayMinutes.of(try calendar.read_duration(text)) }
  }
}

pub Window is Shown {
  fn text(self) -> Text {
    "{calendar.clock_text(@opens)}-{calendar.clock_text(@closes)}"
  }
}

pub Window is FromText {
  misfit = "must be two times of day, such as 06:00-09:00"

  fn read(text: Str) -> Window? {
    (opens, closes) = text.cut('-')
    Window {
      opens: try calendar.read_time_of_day(opens.trim()),
      closes: try calendar.read_time_of_day((try closes).trim()),
    }
  }
}

// Counting from when the window last opened, this reading comes no later than its closing.
pub spec fn is_in_window(window: Window, reading: Int) -> Bool {
  (reading - window.opens).floor_mod(1440) <= (window.closes - window.opens).floor_mod(1440)
}

pub spec fn is_permitted(windows: [Window], reading: Int) -> Bool {
  windows.size == 0 or any window in windows { is_in_window(window, reading) }
}

pub fn Window.has(self, minute: MinuteOfDay) -> Bool {
  if @opens <= @closes {
    @opens <= minute <= @closes
  } else {
    minute >= @opens or minute <= @closes
  }
}

// Whether this reading of the port's clock is allowed. With no windows, any is.
pub fn permits(windows: [Window], reading: Int) -> Bool {
  claim result == is_permitted(windows, reading)

  windows.is_empty() or windows.any(window => window.has(calendar.minute_of_day(reading)))
}

pub fn Voyage.departure_utc(self, leg: Size) -> Int {
  @legs[leg].departure.local.to_utc(@ports[leg].offset)
}

pub fn Voyage.arrival_utc(self, leg: Size) -> Int {
  @legs[leg].arrival.local.to_utc(@ports[leg + 1].offset)
}

// The difference between the two ports' readings, less the amount that the clocks gain.
pub spec fn elapsed(plan: Voyage, leg: Int) -> Int {
  if not (0 <= leg < plan.legs.size) { return 0 }
  plan.legs[leg].arrival.local.minutes
    - plan.legs[leg].departure.local.minutes
    - (plan.ports[leg + 1].offset.minutes - plan.ports[leg].offset.minutes)
}

// This is negative if the leg ends before it begins.
pub fn Voyage.sailing_minutes(self, leg: Size) -> Int {
  claim result == elapsed(self, leg)

  @arrival_utc(leg) - @departure_utc(leg)
}

// The first port and the last have no stay.
pub fn Voyage.stay_minutes(self, port: Size) -> Int? {
  claim (result is not none) == (0 < port < @legs.size)
  claim if result is some(stay) {
    stay == @legs[port].departure.local.minutes - @legs[port - 1].arrival.local.minutes
  }

  if port == 0 or port >= @legs.size { return none }
  @departure_utc(port) - @arrival_utc(port - 1)
}

pub fn Voyage.minutes_in_port(self) -> Int {
  var total = 0
  for port in 0..@ports.size {
    if @stay_minutes(port) is some(stay) { total += stay }
  }

  total
}

// The first port has no arrival, so its windows don't matter.
pub spec fn arrives_in_window(plan: Voyage, port: Int) -> Bool {
  if 0 < port <= plan.legs.size {
    is_permitted(plan.ports[port].windows, plan.legs[port - 1].arrival.local.minutes)
  } else {
    true
  }
}

// The last port has no departure, so its departure windows don't matter.
pub spec fn leaves_in_window(plan: Voyage, port: Int) -> Bool {
  if 0 <= port < plan.legs.size {
    is_permitted(plan.ports[port].departure_windows, plan.legs[port].departure.local.minutes)
  } else {
    true
  }
}

// The first port and the last have no stay, so a least stay there doesn't matter.
pub spec fn stays_too_briefly(plan: Voyage, port: Int) -> Bool {
  0 < port < plan.legs.size
    and plan.ports[port].least_stay is some(least)
    and plan.legs[port].departure.local.minutes
      < plan.legs[port - 1].arrival.local.minutes + least.minutes
}

pub spec fn leaves_before_arriving(plan: Voyage, port: Int) -> Bool {
  0 < port < plan.legs.size
    and plan.legs[port].departure.local.minutes < plan.legs[port - 1].arrival.local.minutes
}

pub fn Voyage.misses_arrival_window(self, port: Size) -> Bool {
  claim result == not arrives_in_window(self, port)

  port > 0 and not permits(@ports[port].windows, @legs[port - 1].arrival.local.minutes)
}

pub fn Voyage.misses_departure_window(self, port: Size) -> Bool {
  claim result == not leaves_in_window(self, port)

  port < @legs.size
    and not permits(@ports[port].departure_windows, @legs[port].departure.local.minutes)
}

pub fn Voyage.misses_least_stay(self, port: Size) -> Bool {
  claim result == stays_too_briefly(self, port)

  @stay_minutes(port) is some(stay)
    and @ports[port].least_stay is some(least)
    and stay < least.minutes
}

pub fn Voyage.leg_name(self, leg: Size) -> Text { "{@ports[leg].name} to {@ports[leg + 1].name}" }

pub fn Voyage.slot_count(self) -> Size { 2 * @legs.size }

pub fn Voyage.time(self, slot: Slot) -> PortTime {
  if slot % 2 == 0 { @legs[slot / 2].departure } else { @legs[slot / 2].arrival }
}

pub spec fn differs_by_quiet_nights(plan: Voyage, other: Voyage) -> Bool {
  other.ship == plan.ship and other.ports == plan.ports and other.legs == plan.legs
}

// Nothing differs but whether the time in this slot is pinned.
pub spec fn differs_by_pin(before: Voyage, after: Voyage, slot: Int) -> Bool {
  after.ship == before.ship
    and after.ports == before.ports
    and after.quiet_nights == before.quiet_nights
    and after.legs.size == before.legs.size
    and every i, leg in before.legs {
      after.legs[i] == Leg {
        ..leg,
        departure: PortTime {
          ..leg.departure,
          is_pinned: leg.departure.is_pinned != (slot == 2 * i),
        },
        arrival: PortTime {
          ..leg.arrival,
          is_pinned: leg.arrival.is_pinned != (slot == 2 * i + 1),
        },
      }
    }
}

pub fn Voyage.toggle_pin(edit self, slot: Slot) {
  claim differs_by_pin(old self, self, slot)

  edit leg = @legs[slot / 2]
  edit time = if slot % 2 == 0 { leg.departure } else { leg.arrival }
  time.is_pinned = not time.is_pinned
}

// As in "arrival at Suva".
pub fn Voyage.slot_name(self, slot: Slot) -> Text {
  "{if slot % 2 == 0 { "departure from" } else { "arrival at" }} {@ports[(slot + 1) / 2].name}"
}
