import ./samples { coastal, crossing }

// How far each time has moved from the coastal voyage's.
fn moves(plan: Voyage) -> List<Int> {
  List.filled_by(6, slot => plan.time(slot).local.minutes - coastal().time(slot).local.minutes)
}

fn pinned_at(slot: Slot) -> Voyage {
  var plan = coastal()
  plan.toggle_pin(slot)
  plan
}

test "just the chosen times move" {
  expect moves(shifted(coastal(), 2, 2, 15)) == [0, 0, 15, 0, 0, 0]
  expect moves(shifted(pinned_at(3), 1, 2, -15)) == [0, -15, -15, 0, 0, 0]
}

test "a pinned time refuses to move" {
  slot = each(1, 2)
  expect shifted(pinned_at(slot), 1, 2, 15) fails Refusal.pinned(_)
  expect shifted_onward(pinned_at(slot), slot, 15) fails Refusal.pinned(_)
}

test "later times follow, as far as a pin" {
  expect moves(shifted_onward(coastal(), 3, 60)) == [0, 0, 0, 60, 60, 60]
  expect moves(shifted_onward(pinned_at(4), 1, 60)) == [0, 60, 60, 60, 0, 0]
}

test "no time moves off the calendar" {
  plan = crossing("0", "0001-01-01 00:10", "0", "0001-01-02 08:00")
  expect shifted_onward(plan, 0, -15) fails Refusal.off_calendar
}
