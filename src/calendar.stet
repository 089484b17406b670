// Dates, times of day and clock offsets, all counted in whole minutes.
//
// A *reading* is what some clock shows, as minutes since that clock showed 1970-01-01 00:00. Take
// the clock's offset from it, and you have the reading in UTC.
import time

pub const hour = 60
pub const day = 1440

// The years 0001 to 9998, so that a port's time has a four-digit year on every other clock too.
pub type Reading = Int where -719_162 * day <= it < 2_932_532 * day
pub type DayNumber = Int where -719_162 <= it < 2_932_532
pub type MinuteOfDay = Int where 0 <= it < day

// The world's clocks run from UTC-12 to UTC+14.
pub type OffsetMinutes = Int where -12 * hour <= it <= 14 * hour

// A date and time on a port's clock.
pub data LocalTime { minutes: Reading }

// A date, as days since 1970-01-01.
pub data Date { days: DayNumber }

// How far a port's clock is ahead of UTC.
pub data Offset { minutes: OffsetMinutes }

pub LocalTime is Shown {
  fn text(self) -> Text { timestamp(@minutes) }
}

pub LocalTime is FromText {
  misfit = "must be a date and time, such as 2027-03-01 17:00"

  fn read(text: Str) -> LocalTime? {
    (date, clock) = text.cut(' ')
    midnight = try read_date(date)
    LocalTime.of(midnight + try read_time_of_day((try clock).trim()))
  }
}

pub fn LocalTime.of(reading: Int) -> LocalTime? { LocalTime { minutes: try Reading.of(reading) } }

pub fn LocalTime.to_utc(self, offset: Offset) -> Int { @minutes - offset.minutes }

// Reads a date, a time of day or both. Whichever is left out stays as it is.
pub fn LocalTime.amended(self, text: Str) -> LocalTime? {
  if read_time_of_day(text) is some(minute) { return LocalTime.of(start_of_day(@minutes) + minute) }
  if read_date(text) is some(midnight) { return LocalTime.of(midnight + minute_of_day(@minutes)) }
  LocalTime.read(text)
}

pub Date is Shown {
  fn text(self) -> Text { "{date_of(@days * day)}" }
}

pub Date is FromText {
  misfit = "must be a date, such as 2027-12-24"

  fn read(text: Str) -> Date? { Date { days: try DayNumber.of((try read_date(text)) / day) } }
}

pub Offset is Shown {
  fn text(self) -> Text { offset_text(@minutes) }
}

pub Offset is FromText {
  misfit = "must be an offset from -12:00 to +14:00"

  // Reads "-10", "+5:30" or "13".
  fn read(text: Str) -> Offset? {
    is_behind = text.starts_with("-")
    size =
      try read_time_of_day(if is_behind { text.trim_prefix("-") } else { text.trim_prefix("+") })
    Offset { minutes: try OffsetMinutes.of(if is_behind { -size } else { size }) }
  }
}

pub fn minute_of_day(reading: Int) -> MinuteOfDay { reading.floor_mod(day) }

pub fn start_of_day(reading: Int) -> Int { reading - minute_of_day(reading) }

// Returns the first reading after this one that has the given time of day.
pub fn next_time_of_day(reading: Int, minute: MinuteOfDay) -> Int {
  claim reading < result <= reading + day and result.floor_mod(day) == minute

  same_day = start_of_day(reading) + minute
  if same_day > reading { same_day } else { same_day + day }
}

// Reads "08:30", "8:30", "0830", "830" or "8".
pub fn read_time_of_day(text: Str) -> MinuteOfDay? {
  (before, after) = text.cut(':')
  if after is some(digits) and (digits.size != 2 or not (1 <= before.size <= 2)) { return none }
  digits = "{before}{after else ""}"
  if digits.size > 4 { return none }

  number = try digits.parse_digits(10)
  (hours, minutes) = if digits.size <= 2 { (number, 0) } else { (number / 100, number % 100) }
  if minutes >= hour { return none }
  MinuteOfDay.of(hours * hour + minutes)
}

// Returns the reading at the start of a date such as 2027-03-01.
fn read_date(text: Str) -> Int? { (try time.Date.parse(text)).day_number() * day }

fn date_of(reading: Int) -> time.Date { time.Date.from_day_number(reading.floor_div(day)) }

// As in "17:00".
pub fn clock_text(reading: Int) -> Text {
  minute = minute_of_day(reading)
  "{(minute / hour).zero_pad(2)}:{(minute % hour).zero_pad(2)}"
}

// As in "2027-03-01 17:00".
pub fn timestamp(reading: Int) -> Text { "{date_of(reading)} {clock_text(reading)}" }

// As in "Mon 01 Mar".
pub fn day_text(reading: Int) -> Text {
  date = date_of(reading)
  weekday = ["Mon", "Tue", "Wed", "Thu", "Fri", "Sat", "Sun"][date.weekday() - 1]
  "{weekday} {date.day.zero_pad(2)} {time.month_names[date.month - 1].first_bytes(3)}"
}

// As in "Mon 01 Mar 2027".
pub fn date_text(reading: Int) -> Text { "{day_text(reading)} {date_of(reading).year.zero_pad(4)}" }

// As in "+05:30".
pub fn offset_text(minutes: Int) -> Text {
  "{if minutes < 0 { "-" } else { "+" }}{clock_text(minutes.abs())}"
}

// As in "45m", "9h" or "134h05". There's no unit of days, since a ship's days differ in length.
pub fn duration_text(minutes: Int) -> Text {
  sign = if minutes < 0 { "-" } else { "" }
  (hours, rest) = (minutes.abs() / hour, minutes.abs() % hour)
  if hours == 0 { return "{sign}{rest}m" }
  if rest == 0 { "{sign}{hours}h" } else { "{sign}{hours}h{rest.zero_pad(2)}" }
}

// Reads "45m", "9h" or "134h05", as minutes.
pub fn read_duration(text: Str) -> Int? {
  if text.strip_suffix("m") is some(digits) { return digits.parse_digits(10) }

  (before, some(after)) = text.cut('h') else return none
  hours = try before.parse_digits(10)
  minutes = if after.is_empty() { 0 } else { try after.parse_digits(10) }
  if after.size is not 0 | 2 or minutes >= hour { return none }
  (try hours.checked_mul(hour)).checked_add(minutes)
}
