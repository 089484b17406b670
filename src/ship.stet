// The ship's table of speed against consumption, and the fuel that it gives for a run.
import json { Json }
import ./calendar { day, hour }

// These ranges are far beyond any ship's, and keep the arithmetic exact.
pub type Tenths = Decimal(1)
pub type Knots = Tenths where 0 <= it <= 99.9
pub type Miles = Tenths where 0 <= it <= 99_999.9
pub type TonnesPerDay = Tenths where 0 <= it <= 9_999.9

// A speed that gets the ship somewhere.
pub type Headway = Tenths where 0.1 <= it <= 99.9

pub type Tonnes = Decimal(1)

// Tonnes to the kilogram, for the parts of a leg, so that only their sum is rounded to a tenth.
pub type FineTonnes = Decimal(3)

// A name goes into the schedules as it is, so it can't hold a line break or an escape.
pub type Name = Text
  where it.char_list().all(char => char >= ' ' and not char.is_unsafe_to_print()),
    "can't have a control character"

pub data Rate { knots: Knots, tonnes_per_day: TonnesPerDay }

pub data Ship is Json {
  name: Name = "",
  rates: List<Rate> = [],
  rate_in_port: TonnesPerDay? = none,
}
  where every i in 1..rates.size { rates[i - 1].knots < rates[i].knots },
    "must list each speed once, slowest first"

// The top speed is the fastest in the table.
pub fn Ship.top_speed(self) -> Headway? { Headway.of((try @rates.last()).knots) }

// Adds a row in its place, and returns its position. Returns none if its speed is already listed.
pub fn Ship.add_rate(edit self, rate: Rate) -> Size? {
  if @rates.any(listed => listed.knots == rate.knots) { return none }
  position = @rates.count(listed => listed.knots < rate.knots)
  @rates.insert(position, rate)

  // allow(slow-guard): a table has a few dozen rows at most.
  position
}

pub fn Ship.remove_rate(edit self, position: Size) { _ = @rates.remove(position) }

// The whole number that's nearest to a fraction. A half goes up.
pub spec fn nearest(numerator: Int, denominator: Int) -> Int {
  (2 * numerator + denominator).floor_div(max(2 * denominator, 1))
}

// What a run burns at one row's rate, whatever its speed.
pub spec fn kilograms_at(rate: Rate, minutes: Int) -> Int {
  nearest(100 * rate.tonnes_per_day.units * minutes, 1440)
}

// The slower row's rate, plus the part of the rise to the faster row that the run's speed has made.
pub spec fn kilograms_between(slower: Rate, faster: Rate, tenths: Int, minutes: Int) -> Int {
  span = faster.knots.units - slower.knots.units
  rise = faster.tonnes_per_day.units - slower.tonnes_per_day.units
  beyond = tenths * 60 - slower.knots.units * minutes
  nearest(100 * (slower.tonnes_per_day.units * minutes * span + rise * beyond), 1440 * span)
}

// What the table gives for a run of this many tenths of a mile, or 0 if it gives nothing.
pub spec fn kilograms(vessel: Ship, tenths: Int, minutes: Int) -> Int {
  row = vessel.rates.find_where(rate => rate.knots.units * minutes >= tenths * 60) else return 0
  if row == 0 { return kilograms_at(vessel.rates[0], minutes) }
  kilograms_between(vessel.rates[row - 1], vessel.rates[row], tenths, minutes)
}

// Returns the fuel for a run at a steady speed. Consumption follows a straight line between two
// rows, and below the slowest row it stays at that row's. Returns none if the run is faster than
// the table goes.
pub fn Ship.fuel(self, miles: Miles, minutes: Size) -> FineTonnes? {
  claim (result is not none) == @rates.any(rate => rate.knots.units * minutes >= miles.units * 60)
  claim if result is some(fuel) { fuel.units == kilograms(self, miles.units, minutes) }

  // No run gives fuel back.
  claim if result is some(fuel) { fuel >= 0 }

  // Speeds are compared as the distances that they cover, so that none is ever rounded.
  distance = miles.units * hour
  above = try @rates.find_where(rate => rate.knots.units * minutes >= distance)
  faster = @rates[above]
  if above == 0 { return rounded(faster.tonnes_per_day.units * minutes, day) }

  slower = @rates[above - 1]
  slower_share = faster.knots.units * minutes - distance
  faster_share = distance - slower.knots.units * minutes
  rounded(
    slower.tonnes_per_day.units * slower_share + faster.tonnes_per_day.units * faster_share,
    (faster.knots - slower.knots).units * day,
  )
}

// Rounds a fraction that counts tenths of a tonne.
fn rounded(numerator: Int, denominator: Int) -> FineTonnes {
  claim if numerator >= 0 and denominator > 0 {
    result.units == nearest(100 * numerator, denominator)
  }

  FineTonnes.from_ratio(numerator, denominator * 10, :half_up) else panic("a run's fuel fits")
}

// What a stay of this length burns, in tenths of a tonne. One that ends before it begins burns
// none.
pub spec fn tenths_alongside(vessel: Ship, minutes: Int) -> Int {
  rate = vessel.rate_in_port else return 0
  if minutes < 0 { 0 } else { nearest(rate.units * minutes, 1440) }
}

pub fn Ship.fuel_alongside(self, minutes: Int) -> Tonnes {
  claim result.units == tenths_alongside(self, minutes) and result >= 0

  rate = @rate_in_port else return 0
  if minutes < 0 { return 0 }
  Tonnes.from_ratio(rate.units * minutes, day * 10, :half_up) else panic("a stay's fuel fits")
}

// As in "1,263.2".
pub fn fuel_text(fuel: Tonnes) -> Text { fuel.text().with_commas() }

// As in "+8.0 t".
pub fn difference_text(fuel: Tonnes) -> Text {
  "{if fuel >= 0 { "+" } else { "" }}{fuel_text(fuel)} t"
}
