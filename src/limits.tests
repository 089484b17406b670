// Checks drawn legs against a plain model of how speed limits are sailed.
import ./calendar { LocalTime, clock_text, day_text }
import ./cells { number_text }
import ./passage
import ./samples { limited }
import ./schedules
import ./ship { FineTonnes, Miles, Tenths, Tonnes }
import ./voyage { Stretch, Voyage }

type Length = Tenths where 0 <= it <= 80
type Limit = Tenths where 0.1 <= it <= 25
type SpareMinutes = Int where 0 <= it <= 2000

data Drawn {
  out: List<(Length, Limit)>,
  open_miles: Length,
  back: List<(Length, Limit)>,
  spare_minutes: SpareMinutes,
}

// The leg is always possible, and may have no time to spare.
fn voyage_of(drawn: Drawn) -> Voyage {
  var plan = limited(0, "01 17:00")
  edit leg = plan.legs[0]
  leg.slow_out = drawn.out.map(((miles, knots)) => Stretch { miles, knots })
  leg.slow_in = drawn.back.map(((miles, knots)) => Stretch { miles, knots })
  leg.miles = Miles(drawn.open_miles + (leg.slow_out + leg.slow_in).sum(stretch => stretch.miles))
  least = passage.course(plan.ship, leg).least_minutes()
  leg.arrival.local = LocalTime.of(leg.departure.local.minutes + least + drawn.spare_minutes)
    else panic("it's on the calendar")
  plan
}

// A piece of the leg, in tenths. The open sea has no limit, and a piece that's held has its
// minutes.
data Piece { miles: Int, limit: Int?, held_minutes: Int? = none }

// The pieces in sailing order, and the miles and minutes of those that aren't held.
fn model(drawn: Drawn, minutes: Int) -> (List<Piece>, Int, Int) {
  var pieces = drawn.out.map(((miles, knots)) => Piece { miles: miles.units, limit: knots.units })
  pieces.push(Piece { miles: drawn.open_miles.units, limit: none })
  for (miles, knots) in drawn.back {
    pieces.push(Piece { miles: miles.units, limit: knots.units })
  }

  var miles_left = pieces.sum(piece => piece.miles), time_left = minutes
  for at in List.filled_by(pieces.size, at => at).sorted_by(at => pieces[at].limit else 0) {
    limit = pieces[at].limit else continue
    if miles_left * 60 <= limit * time_left { break }
    time = (pieces[at].miles * 60).ceil_div(limit)
    pieces[at].held_minutes = time
    miles_left -= pieces[at].miles
    time_left -= time
  }

  (pieces, miles_left, time_left)
}

fn shown_speed(miles: Int, minutes: Int) -> Tenths {
  Tenths.units(if miles == 0 { 0 } else { (miles * 60).ceil_div(minutes) })
}

fn fuel(plan: Voyage, miles: Int, minutes: Int) -> FineTonnes {
  plan.ship.fuel(Miles(Tenths.units(miles)), minutes) else panic("it's under the top speed")
}

test "a leg's speed and fuel are the model's" (drawn: Drawn) {
  plan = voyage_of(drawn)
  (pieces, miles, minutes) = model(drawn, plan.sailing_minutes(0))
  var burned = fuel(plan, miles, minutes)
  for piece in pieces {
    if piece.held_minutes is some(time) { burned += fuel(plan, piece.miles, time) }
  }

  expect passage.of_leg(plan, 0) is :possible(knots, tonnes)
    and knots == shown_speed(miles, minutes)
    and tonnes == Tonnes.from_decimal(burned, :half_up)
}

test "the bridge's lines are the model's" (drawn: Drawn) {
  plan = voyage_of(drawn)
  (pieces, miles, minutes) = model(drawn, plan.sailing_minutes(0))
  knots = shown_speed(miles, minutes)
  var expected = List<Text>(), clock = plan.departure_utc(0), sailed = 0
  for piece in pieces {
    utc = clock + if sailed == 0 { 0 } else { (2 * sailed * minutes + miles) / (2 * miles) }
    time = "{day_text(utc)} {clock_text(utc)}"
    length = number_text(Tenths.units(piece.miles))
    if piece.limit is some(limit) {
      advice = if piece.held_minutes is none { ", make {knots} kn" } else { "" }
      expected.push(
        "{time}  Slow: {length} miles, limit {number_text(Tenths.units(limit))} kn{advice}"
      )
    } else if piece.miles > 0 or (miles == 0 and minutes > 0) {
      expected.push("{time}  Sea: {length} miles at {knots} kn")
    }

    if piece.held_minutes is some(held) { clock += held } else { sailed += piece.miles }
  }

  lines = schedules.bridge(plan)
  expect lines[7..lines.size - 1].map(line => "{line[31..]}") == expected
}

test "a limit never slows the open sea, and one that isn't reached costs nothing" (drawn: Drawn) {
  plan = voyage_of(drawn)
  var unlimited = copy plan
  (unlimited.legs[0].slow_out, unlimited.legs[0].slow_in) = ([], [])
  :possible(knots, _) = passage.of_leg(plan, 0) else panic("it has the time")
  :possible(steady, _) = passage.of_leg(unlimited, 0) else panic("it has the time")
  expect knots >= steady
  if (drawn.out + drawn.back).all(((_, limit)) => limit >= steady) {
    expect passage.of_leg(plan, 0) == passage.of_leg(unlimited, 0)
  }
}
