// When the ship's clocks change, on the way from one port's time to the next. `Crossing.changes`
// says how a leg's nights are chosen.
import ./calendar { Date, OffsetMinutes, day, hour }
import ./voyage { QuietNights, Voyage }

// Clocks are changed when they show 02:00.
const change_time = 2 * hour

const half_day = 12 * hour

// At `utc`, the ship's offset goes from `from` to `to`.
pub data Change { utc: Int, from: Int, to: Int }

// A night goes by the date of the evening before it. This is a reading on that date.
pub fn Change.evening(self) -> Int { @utc + @from - half_day }

// A change that isn't made at sea is made on arrival.
pub fn Change.is_at_sea(self, arrival: Int) -> Bool { @utc < arrival }

// A change at this reading of the ship's clock is in the small hours after one of these dates.
spec fn is_quiet(quiet: [Date], reading: Int) -> Bool {
  quiet.any(date => date.days == (reading - 720).floor_div(1440))
}

fn Change.is_on_quiet_night(self, quiet: QuietNights) -> Bool {
  claim result == is_quiet(quiet, @utc + @from)

  has_date_of(quiet, @evening())
}

// A change that skips a day skips the date on which it's made.
fn Change.skips_quiet_date(self, quiet: QuietNights) -> Bool {
  claim result == skips_one_of(quiet, self)

  days_skipped(@from, @to) > 0 and has_date_of(quiet, @utc + @from)
}

// What the changes have to keep off: the quiet nights, or also those that would skip a quiet date.
type Avoiding = quiet_nights | quiet_nights_and_skips

fn Change.is_barred(self, quiet: QuietNights, avoiding: Avoiding) -> Bool {
  @is_on_quiet_night(quiet) or (avoiding is :quiet_nights_and_skips and @skips_quiet_date(quiet))
}

fn has_date_of(quiet: QuietNights, reading: Int) -> Bool {
  claim result == quiet.any(date => date.days == reading.floor_div(1440))

  days = reading.floor_div(day)
  quiet.get(quiet.partition_point(date => date.days < days))?.days == days
}

// A leg's two ends, in UTC, and the offsets there.
data Crossing { departure: Int, arrival: Int, from: OffsetMinutes, to: OffsetMinutes }

// How far the hands move. A change of more than 12 hours is a shorter one the other way, along with
// a day that's skipped or repeated at the date line.
pub fn hand_minutes(from: Int, to: Int) -> Int {
  difference = to - from
  if difference > half_day { return difference - day }
  if difference < -half_day { difference + day } else { difference }
}

// 1 if the calendar skips a day, and -1 if it repeats one.
pub fn days_skipped(from: Int, to: Int) -> Int { (to - from - hand_minutes(from, to)) / day }

// Whether the ship keeps this leg's change for its arrival, for want of a night at sea.
pub fn changes_on_arrival(plan: Voyage, leg: Size) -> Bool {
  on_leg(plan, leg).any(change => not change.is_at_sea(plan.arrival_utc(leg)))
}

// Whether this leg has to change its clocks on a quiet night, for want of another at sea.
pub fn changes_on_quiet_night(plan: Voyage, leg: Size) -> Bool {
  on_leg(plan, leg).any(change => {
    change.is_at_sea(plan.arrival_utc(leg)) and change.is_on_quiet_night(plan.quiet_nights)
  })
}

// The quiet date that this leg has to skip at sea, if there is one, as a reading on that date.
pub fn skipped_quiet_date(plan: Voyage, leg: Size) -> Int? {
  claim (result is none) == spares(on_leg(plan, leg), plan.quiet_nights, plan.arrival_utc(leg))
  claim if result is some(reading) {
    on_leg(plan, leg).any(change => {
      skips_one_of(plan.quiet_nights, change) and reading == change.utc + change.from
    })
  }

  changes = on_leg(plan, leg)
  skip = try changes.first_where(change => {
    change.is_at_sea(plan.arrival_utc(leg)) and change.skips_quiet_date(plan.quiet_nights)
  })

  skip.utc + skip.from
}

// Each change starts where the last one ended, and together they lead from one offset to the other.
pub spec fn leads_between(changes: [Change], from: Int, to: Int) -> Bool {
  if changes.is_empty() { return from == to }
  changes[0].from == from
    and changes[changes.size - 1].to == to
    and every i in 1..changes.size { changes[i].from == changes[i - 1].to }
}

// Each comes after the one before it, and really changes the clocks.
pub spec fn are_in_order(changes: [Change]) -> Bool {
  changes.all(change => change.from != change.to)
    and every i in 1..changes.size { changes[i - 1].utc < changes[i].utc }
}

// Each is made at sea, when the ship's clocks show 02:00.
pub spec fn are_on_sea_nights(changes: [Change], departure: Int, arrival: Int) -> Bool {
  every change in changes {
    departure < change.utc < arrival and (change.utc + change.from).floor_mod(1440) == 120
  }
}

// There's one change, on arrival, and the clocks never showed 02:00 on the way.
pub spec fn is_for_want_of_a_night(
  changes: [Change],
  departure: Int,
  arrival: Int,
  offset: Int,
) -> Bool {
  changes.size == 1
    and changes[0].utc == arrival
    and every utc in departure + 1..arrival { (utc + offset).floor_mod(1440) != 120 }
}

// This holds of a leg's changes whichever nights they take.
spec fn are_valid(changes: [Change], crossing: Crossing) -> Bool {
  changes.is_empty() == (crossing.from == crossing.to)
    and leads_between(changes, crossing.from, crossing.to)
    and are_in_order(changes)
    and (are_on_sea_nights(changes, crossing.departure, crossing.arrival)
      or is_for_want_of_a_night(changes, crossing.departure, crossing.arrival, crossing.from))
}

spec fn keeps_off(changes: [Change], quiet: [Date]) -> Bool {
  changes.all(change => not is_quiet(quiet, change.utc + change.from))
}

// Between these two instants, clocks that keep this offset show 02:00 only on quiet nights.
spec fn are_all_quiet(quiet: [Date], start: Int, end: Int, offset: Int) -> Bool {
  every utc in start + 1..end {
    if (utc + offset).floor_mod(1440) == 120 { is_quiet(quiet, utc + offset) }
  }
}

// Likewise, but a night also counts if the day after it is quiet.
spec fn are_all_quiet_or_eves(quiet: [Date], start: Int, end: Int, offset: Int) -> Bool {
  every utc in start + 1..end {
    if (utc + offset).floor_mod(1440) == 120 {
      is_quiet(quiet, utc + offset) or is_quiet(quiet, utc + offset + 1440)
    }
  }
}

// It skips a day, which is the date on which it's made, and that's one of these dates.
pub spec fn skips_one_of(quiet: [Date], change: Change) -> Bool {
  change.to - change.from > 720
    and quiet.any(date => date.days == (change.utc + change.from).floor_div(1440))
}

// No change at sea skips a quiet date.
pub spec fn spares(changes: [Change], quiet: [Date], arrival: Int) -> Bool {
  changes.all(change => change.utc == arrival or not skips_one_of(quiet, change))
}

spec fn avoids(changes: [Change], quiet: [Date], arrival: Int, avoiding: Avoiding) -> Bool {
  keeps_off(changes, quiet) and (avoiding is :quiet_nights or spares(changes, quiet, arrival))
}

// There's no night between these two instants for a change from one offset to the other.
spec fn has_no_night(
  quiet: [Date],
  start: Int,
  end: Int,
  from: Int,
  to: Int,
  avoiding: Avoiding,
) -> Bool {
  if avoiding is :quiet_nights_and_skips and to - from > 720 {
    are_all_quiet_or_eves(quiet, start, end, from)
  } else {
    are_all_quiet(quiet, start, end, from)
  }
}

// No night that the next change could have used goes by before it. Clocks that have gone back may
// show 02:00 again within 12 hours, which is the same night.
spec fn are_earliest(changes: [Change], quiet: [Date], departure: Int, avoiding: Avoiding) -> Bool {
  every i, change in changes {
    start = if i == 0 { departure } else { changes[i - 1].utc + 720 }
    has_no_night(quiet, start, change.utc, change.from, change.to, avoiding)
  }
}

pub fn on_leg(plan: Voyage, leg: Size) -> List<Change> {
  spec from = plan.ports[leg].offset.minutes
  spec to = plan.ports[leg + 1].offset.minutes
  claim leads_between(result, from, to) and are_in_order(result)
  claim are_on_sea_nights(result, plan.departure_utc(leg), plan.arrival_utc(leg))
    or is_for_want_of_a_night(result, plan.departure_utc(leg), plan.arrival_utc(leg), from)

  // Nobody's quiet night is disturbed, unless the ship would reach no other before it arrives.
  claim keeps_off(result, plan.quiet_nights)
    or are_all_quiet(plan.quiet_nights, plan.departure_utc(leg), plan.arrival_utc(leg), from)

  // Nor is a quiet date taken out of the voyage, if the day could be skipped on some other night.
  claim spares(result, plan.quiet_nights, plan.arrival_utc(leg))
    or are_all_quiet_or_eves(
      plan.quiet_nights,
      plan.departure_utc(leg),
      plan.arrival_utc(leg),
      from,
    )

  crossing = Crossing {
    departure: plan.departure_utc(leg),
    arrival: plan.arrival_utc(leg),
    from: plan.ports[leg].offset.minutes,
    to: plan.ports[leg + 1].offset.minutes,
  }

  crossing.changes(plan.quiet_nights)
}

// Chooses a leg's nights, in three steps. If the second or the third can't be done even with one
// change, the leg keeps the nights that it had, since its clocks still have to change at sea.
fn Crossing.changes(self, quiet: QuietNights) -> List<Change> {
  claim are_valid(result, self)

  // A step moves a leg only if the last one left it on a quiet night, or skipping a quiet date.
  spec first = @usual_changes()
  spec second = if keeps_off(first, quiet) {
    first
  } else {
    @earliest_changes(quiet, :quiet_nights) else first
  }

  claim if spares(second, quiet, @arrival) {
    result == second
  } else {
    (avoids(result, quiet, @arrival, :quiet_nights_and_skips)
        and are_earliest(result, quiet, @departure, :quiet_nights_and_skips))
      or (result == second and are_all_quiet_or_eves(quiet, @departure, @arrival, @from))
  }

  // Clocks move an hour a night, spaced out on a long leg, or on arrival if there's no sea night.
  var changes = @usual_changes()

  // If any of those nights is quiet, the leg takes its earliest nights that aren't.
  if changes.any(change => change.is_at_sea(@arrival) and change.is_on_quiet_night(quiet))
      and @earliest_changes(quiet, :quiet_nights) is some(moved) {
    changes = moved
  }

  // If it now skips a quiet date, it takes the earliest, and puts off the skip until it doesn't.
  if changes.any(change => change.is_at_sea(@arrival) and change.skips_quiet_date(quiet))
      and @earliest_changes(quiet, :quiet_nights_and_skips) is some(moved) {
    changes = moved
  }

  changes
}

// Moves the clocks an hour a night, or as little more as the leg's nights allow.
fn Crossing.usual_changes(self) -> List<Change> {
  claim are_valid(result, self)

  if @from == @to { return [] }

  for nights in reverse 1..=@most_nights() {
    changes = @spread_over(nights)
    if changes.all(change => change.is_at_sea(@arrival)) { return changes }
  }

  [Change { utc: @arrival, from: @from, to: @to }]
}

// Takes as many as it can of the earliest nights that aren't barred, if the leg has any.
fn Crossing.earliest_changes(self, quiet: QuietNights, avoiding: Avoiding) -> List<Change>? {
  proved require @from != @to

  claim match result {
    some(found) => are_valid(found, self)
      and avoids(found, quiet, @arrival, avoiding)
      and are_earliest(found, quiet, @departure, avoiding)
    none => has_no_night(quiet, @departure, @arrival, @from, @to, avoiding)
  }

  claim if are_all_quiet(quiet, @departure, @arrival, @from) { result is none }

  for nights in reverse 1..=@most_nights() {
    if @on_earliest(nights, quiet, avoiding) is some(changes) { return changes }
  }

  none
}

// There's a night for each hour, or one if only the date changes.
fn Crossing.most_nights(self) -> Int { max(@hours(), 1) }

// The hours that the hands move, counting a part of one as a whole.
fn Crossing.hours(self) -> Int { hand_minutes(@from, @to).abs().ceil_div(hour) }

// Shares the change among this many nights. On a long leg they're spaced out, to follow the sun.
// The last ones may fall after the arrival.
fn Crossing.spread_over(self, nights: Int) -> List<Change> {
  spacing = max((@arrival - @departure) / day / nights, 1)
  first = @first_night() + (spacing - 1) / 2 * day
  List.filled_by(nights, done => @change_on(first + done * spacing * day, done, nights))
}

// Shares the change among this many of the earliest nights that aren't barred. Returns none if the
// leg has too few.
fn Crossing.on_earliest(
  self,
  nights: Int,
  quiet: QuietNights,
  avoiding: Avoiding,
) -> List<Change>? {
  proved require @from != @to and 1 <= nights <= @most_nights()

  claim if result is some(found) {
    leads_between(found, @from, @to)
      and are_in_order(found)
      and are_on_sea_nights(found, @departure, @arrival)
      and avoids(found, quiet, @arrival, avoiding)
      and are_earliest(found, quiet, @departure, avoiding)
  }

  claim if nights == 1 {
    (result is none) == has_no_night(quiet, @departure, @arrival, @from, @to, avoiding)
  }

  var changes = List<Change>(), night = @first_night()
  while changes.size < nights {
    spec done = changes.size
    spec next = night - @from - @hands_after(done, nights)
    spec offset = @offset_after(done, nights)
    spec start = if done == 0 { @departure } else { changes[done - 1].utc + 720 }

    invariant changes.size <= nights and night.floor_mod(1440) == 120
    invariant leads_between(changes, @from, offset)
    invariant are_in_order(changes) and are_on_sea_nights(changes, @departure, @arrival)

    // The changes so far keep the rules for quiet dates, and no night since then could be used.
    invariant avoids(changes, quiet, @arrival, avoiding)
      and are_earliest(changes, quiet, @departure, avoiding)
    invariant done == nights
      or (start < next
        and has_no_night(quiet, start, next, offset, @offset_after(done + 1, nights), avoiding))

    change = @change_on(night, changes.size, nights)
    if not change.is_at_sea(@arrival) { return none }
    is_barred = change.is_barred(quiet, avoiding)

    // The clocks show 02:00 once a day, so passing over this night passes over a whole day.
    prove (next + offset).floor_mod(1440) == 120
    prove if is_barred {
      has_no_night(quiet, next - 1, next + 1440, offset, change.to, avoiding)
    }

    // The hands move at most 12 hours, so the next 02:00 that isn't tonight's is on the next night.
    spec following = night + 1440 - @from - @hands_after(done + 1, nights)
    prove if done + 1 < nights {
      next + 720 < following <= next + 2160 and (following + change.to).floor_mod(1440) == 120
    }

    prove if done + 1 < nights {
      every utc in next + 721..following { (utc + change.to).floor_mod(1440) != 120 }
    }

    if not is_barred { changes.push(change) }
    night += day
  }

  changes
}

// When the first port's clock next shows 02:00, as a reading of that clock.
fn Crossing.first_night(self) -> Int { calendar.next_time_of_day(@departure + @from, change_time) }

// The next change, once some of the nights are done, if it's made on this night.
fn Crossing.change_on(self, night: Int, done: Int, nights: Int) -> Change {
  // The nights are counted on the first port's calendar, so only the hands bring one nearer.
  utc = night - @from - @hands_after(done, nights)
  Change { utc, from: @offset_after(done, nights), to: @offset_after(done + 1, nights) }
}

// How far the hands have moved once some of the nights are done. An odd part of an hour comes last.
fn Crossing.hands_after(self, done: Int, nights: Int) -> Int {
  total = hand_minutes(@from, @to)
  moved = min((@hours() * done).ceil_div(nights) * hour, total.abs())
  if total < 0 { -moved } else { moved }
}

// The date changes on the night that takes the clocks past 12 hours from UTC, or else on the last.
fn Crossing.offset_after(self, done: Int, nights: Int) -> Int {
  if done == 0 { return @from }
  if done == nights { return @to }

  offset = @from + @hands_after(done, nights)
  days = days_skipped(@from, @to)
  if days > 0 and offset < -half_day { return offset + day }
  if days < 0 and offset > half_day { offset - day } else { offset }
}

// As in "-2h", "+1h, repeat a day" or "skip a day". It's empty if nothing changes.
pub fn summary(from: Int, to: Int) -> Text {
  var parts = List<Text>()
  hands = hand_minutes(from, to)
  if hands != 0 {
    parts.push("{if hands > 0 { "+" } else { "" }}{calendar.duration_text(hands)}")
  }

  if days_skipped(from, to) > 0 { parts.push("skip a day") }
  if days_skipped(from, to) < 0 { parts.push("repeat a day") }
  parts.join(", ")
}
