import ./samples { coastal, example, leg_of, limited, local, sample_ship }

fn leg_of_miles(miles: Miles) -> Leg { leg_of("2027-03-01 17:00", "2027-03-02 08:00", miles) }

// 240 miles of open sea, and two hours of slow water that burn 4 tonnes.
fn leg_with_stretches() -> Leg {
  Leg {
    ..leg_of_miles(255),
    slow_out: [Stretch { miles: 5, knots: 5 }],
    slow_in: [Stretch { miles: 10, knots: 10 }],
  }
}

test "an hour less at sea costs speed and fuel" {
  expect assess(sample_ship(), leg_of_miles(240), 15 * hour) == :possible(16, 60)
  expect assess(sample_ship(), leg_of_miles(240), 14 * hour) == :possible(17.2, 68)
}

test "the top speed itself is possible, and a minute less isn't" {
  expect assess(sample_ship(), leg_of_miles(240), 720) == :possible(20, 84)
  expect assess(sample_ship(), leg_of_miles(240), 719) == :impossible(20.1, 1)
}

test "slow stretches take their time and fuel first" {
  expect assess(sample_ship(), leg_with_stretches(), 17 * hour) == :possible(16, 64)
  expect assess(sample_ship(), leg_with_stretches(), 13 * hour) == :impossible(21.9, 60)
}

// 240 miles of open sea. The stretches take 30, 9 and 20 minutes out, and 60 and 13 minutes in.
fn winding_leg() -> Leg {
  Leg {
    ..leg_of_miles(265.5),
    slow_out: [
      Stretch { miles: 2, knots: 4 },
      Stretch { miles: 1, knots: 7 },
      Stretch { miles: 6, knots: 18 },
    ],
    slow_in: [Stretch { miles: 15, knots: 15 }, Stretch { miles: 1.5, knots: 7 }],
  }
}

test "each slow stretch takes its own time, rounded up, and not a minute more" {
  var leg = winding_leg()
  (out, minutes_out) = each((0, 0), (1, 30), (2, 39), (3, 59))
  (back, minutes_in) = each((0, 0), (1, 60), (2, 73))
  leg.slow_out.truncate(out)
  leg.slow_in.truncate(back)
  expect course(sample_ship(), leg).slow_minutes == minutes_out + minutes_in
}

test "a leg with several stretches is possible in just their time and the open sea's" {
  expect assess(sample_ship(), winding_leg(), 132 + 720) is :possible(_, _)
  expect assess(sample_ship(), winding_leg(), 132 + 719) == :impossible(20.1, 1)
}

test "every slow stretch burns its own fuel" {
  // Those that are held burn 1 and 0.3 tonnes out, and 3.667 and 0.433 in. That leaves 920 minutes
  // for the other and the open sea, which burn 61.833.
  expect assess(sample_ship(), winding_leg(), 132 + 900) == :possible(16.1, 67.2)
}

test "the total is the sum of the legs' figures, as they're shown" {
  var plan = coastal()
  plan.legs[0] = winding_leg()
  plan.legs[2].miles = 100.1

  // The first has 768 minutes for the open sea, at 18.75 knots and 145.5 tonnes a day: 77.6 tonnes.
  expect [0, 1, 2].map(leg => of_leg(plan, leg).fuel()) == [84.8, 60.0, 30.0]
  expect total_fuel(plan) == 174.8
}

test "a leg with no time for the open sea has no speed" {
  minutes = each(120, 0, -600)
  expect assess(sample_ship(), leg_with_stretches(), minutes) == :impossible(none, 840 - minutes)
}

test "a leg can be slow all the way" {
  canal = Leg { ..leg_with_stretches(), miles: 15 }
  expect assess(sample_ship(), canal, 120) == :possible(10, 4)
  expect assess(sample_ship(), canal, 180) == :possible(5, 6)
  expect assess(sample_ship(), canal, 119) == :impossible(none, 1)
}

test "a speed limit above the top speed doesn't make the ship faster" {
  leg = Leg { ..leg_of_miles(40), slow_in: [Stretch { miles: 40, knots: 40 }] }
  expect assess(sample_ship(), leg, 119) == :impossible(none, 1)
}

test "a leg says what it lacks" {
  leg = leg_with_stretches()
  expect assess(sample_ship(), Leg { ..leg, miles: none }, 900) == :unknown(:no_distance)
  expect assess(sample_ship(), Leg { ..leg, miles: 14.9 }, 900) == :unknown(:too_much_slow)
  expect assess(Ship {}, leg, 900) == :unknown(:no_table)
}

test "one impossible leg leaves the voyage with no total" {
  var plan = coastal()
  expect total_fuel(plan) == 180.0
  plan.legs[1].arrival.local = local("2027-03-03 04:59")
  expect total_fuel(plan) is none
}

test "the speed that's shown is above the top speed just when the leg is impossible" (
  leg: Leg,
  minutes: i32,
) {
  match assess(sample_ship(), leg, minutes) {
    :possible(knots, fuel) => expect knots <= 20 and fuel >= 0
    :impossible(knots, minutes_short) => {
      expect (knots else 99) > 20
      expect assess(sample_ship(), leg, minutes + minutes_short) is :possible(_, _)
      expect assess(sample_ship(), leg, minutes + minutes_short - 1) is :impossible(_, 1)
    }
    :unknown(_) => {}
  }
}

test "a leg's fuel is rounded once, and not part by part" {
  // Each stretch burns 0.233 tonnes.
  short = Stretch { miles: 0.7, knots: 6 }
  leg = Leg { ..leg_of_miles(2.1), slow_in: [short, short, short] }
  expect assess(sample_ship(), leg, 21) == :possible(6, 0.7)
  expect assess(sample_ship(), Leg { ..leg, miles: 12.1 }, 81) == :possible(10, 2.7)
}

test "a limit above the speed that the leg needs changes nothing" {
  expect of_leg(limited(150, "02 08:00"), 0) == :possible(10, 29.4)
  expect of_leg(limited(150, "02 08:00", out: [(60, 20)]), 0) == :possible(10, 29.4)
  expect of_leg(limited(10, "01 22:00", out: [(10, 6)]), 0) == :possible(2, 6.4)
}

test "stretches are held to their limits from the lowest up, for as long as they'd be broken" {
  expect of_leg(limited(150, "02 08:00", [(2, 6)], [(38, 12), (2, 6)]), 0) == :possible(10.2, 29.6)
  expect of_leg(limited(150, "02 08:00", [(30, 5)], [(40, 12)]), 0) == :possible(14.2, 33.7)
  expect total_fuel(example()) == 1263.2
}

test "a limit that's just under the top speed still decides whether the leg is possible" {
  expect of_leg(limited(150, "02 00:06", out: [(60, 20)]), 0) == :possible(22, 53.4)
  expect of_leg(limited(150, "02 00:05", out: [(60, 20)]), 0) == :impossible(22.1, 1)
}

test "the total includes each stay's own figure, and nothing at the ends" {
  var plan = coastal()
  plan.ship.rate_in_port = 0.4  // Nine hours burn 0.15 t.
  expect fuel_at_sea(plan) == 180.0 and fuel_alongside(plan) == 0.4 and total_fuel(plan) == 180.4
  plan.legs[0].miles = none
  expect total_fuel(plan) is none
}
