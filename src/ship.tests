import ./samples { sample_ship }

test "a listed speed burns its listed rate" {
  expect sample_ship().fuel(160, 10 * hour) == 40.0 and sample_ship().fuel(480, day) == 168.0
}

test "a speed between two rows is interpolated" { expect sample_ship().fuel(432, day) == 132.0 }

test "a speed below the table burns the slowest row's rate" {
  expect sample_ship().fuel(each(0, 24, 240), day) == 48.0
}

test "there's no figure above the top speed" {
  expect sample_ship().top_speed() == 20.0 and sample_ship().fuel(480.1, day) is none
  expect sample_ship().fuel(0.1, 0) is none
}

test "a table with no headway has no top speed" {
  expect Ship {}.top_speed() is none
  expect Ship { rates: [Rate { knots: 0, tonnes_per_day: 20 }] }.top_speed() is none
}

test "rows stay in order, and a speed is listed once" {
  var ship = sample_ship()
  expect ship.add_rate(Rate { knots: 12, tonnes_per_day: 60 }) == 1
  expect ship.add_rate(Rate { knots: 12, tonnes_per_day: 61 }) is none
  ship.remove_rate(3)
  expect ship.rates.map(rate => rate.knots.units) == [100, 120, 160]
}

test "the longest run at the highest rate doesn't overflow" {
  ship = Ship {
    rates: [
      Rate { knots: 0, tonnes_per_day: 9_999.9 },
      Rate { knots: 99.9, tonnes_per_day: 9_999.9 },
    ],
  }

  expect ship.fuel(99_999.9, 3_660_000 * day) == 36_599_634_000.0
}

// The textbook way, in floats.
fn plain_fuel(ship: Ship, miles: F64, hours: F64) -> F64 {
  speed = miles / hours
  var per_day = F64(ship.rates[0].tonnes_per_day)
  for i in 1..ship.rates.size {
    (low, high) = (ship.rates[i - 1], ship.rates[i])
    if speed > F64(low.knots) {
      slope = F64(high.tonnes_per_day - low.tonnes_per_day) / F64(high.knots - low.knots)
      per_day = F64(low.tonnes_per_day) + slope * (speed - F64(low.knots))
    }
  }

  per_day * hours / 24.0
}

test "fuel agrees with a plain calculation" (rates: List<Rate>, miles: Miles, extra: u16) {
  var ship = sample_ship()
  for rate in rates { _ = ship.add_rate(rate) }
  top = ship.top_speed() else panic("it has rows")
  minutes = (miles.units * hour).ceil_div(top.units) + Int(extra) + 1
  fuel = ship.fuel(miles, minutes) else panic("that's below the top speed")
  expect (F64(fuel) - plain_fuel(ship, F64(miles), F64(minutes) / 60.0)).abs() < 0.000501
}

test "a stay burns the rate in port, to the nearest tenth of a tonne, with halves going up" {
  vessel = Ship { rate_in_port: 24 }
  expect [-60, 0, 2, 3, 8, 9, 660].map(minutes => vessel.fuel_alongside(minutes))
    == [0.0, 0.0, 0.0, 0.1, 0.1, 0.2, 11.0]
  expect Ship {}.fuel_alongside(660) == 0.0
}
