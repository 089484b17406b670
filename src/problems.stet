// What's wrong with a voyage, in words.
import ./calendar { duration_text }
import ./passage
import ./voyage {
  Voyage, arrives_in_window, leaves_before_arriving, leaves_in_window, stays_too_briefly,
}

// The ship arrives when it may, stays long enough and leaves when it may, and the leg that follows
// can be sailed.
pub spec fn is_sound_at(plan: Voyage, port: Int) -> Bool {
  arrives_in_window(plan, port)
    and not leaves_before_arriving(plan, port)
    and not stays_too_briefly(plan, port)
    and leaves_in_window(plan, port)
    and (port == plan.legs.size or passage.is_possible(plan, port))
}

pub spec fn is_sound(plan: Voyage) -> Bool {
  every port in 0..plan.ports.size { is_sound_at(plan, port) }
}

// Quiet nights neither make a problem nor mend one.
pub proof fn ignores_quiet_nights(plan: Voyage, other: Voyage) {
  require voyage.differs_by_quiet_nights(plan, other)

  claim is_sound(other) == is_sound(plan)
}

// In the order of sailing.
pub fn all(plan: Voyage) -> List<Text> {
  claim result.is_empty() == is_sound(plan)

  var found = List<Text>()
  for port in 0..plan.ports.size {
    // Nothing is listed for as long as every port so far is sound.
    invariant found.is_empty() == every done in 0..port { is_sound_at(plan, done) }

    found.append(at_port(plan, port))
    if port < plan.legs.size and on_leg(plan, port) is some(problem) { found.push(problem) }
  }

  found
}

pub fn at_port(plan: Voyage, port: Size) -> List<Text> {
  // There's one line for each of the arrival, the stay and the departure that's wrong.
  claim result.size
    == (if arrives_in_window(plan, port) { 0 } else { 1 })
      + (if leaves_before_arriving(plan, port) or stays_too_briefly(plan, port) { 1 } else { 0 })
      + (if leaves_in_window(plan, port) { 0 } else { 1 })

  var found = List<Text>()
  name = plan.ports[port].name
  if plan.misses_arrival_window(port) {
    found.push("{name}: the arrival is outside the port's windows")
  }

  if plan.stay_minutes(port) is some(stay) and stay < 0 {
    found.push("{name}: the ship leaves before it arrives")
  } else if plan.misses_least_stay(port) {
    found.push("{name}: the stay is shorter than the port's least stay")
  }

  if plan.misses_departure_window(port) {
    found.push("{name}: the departure is outside the port's departure windows")
  }

  found
}

pub fn on_leg(plan: Voyage, leg: Size) -> Text? {
  claim (result is none) == passage.is_possible(plan, leg)

  match passage.of_leg(plan, leg) {
    :possible(_, _) => none
    :impossible(_, minutes_short) =>
      "{plan.leg_name(leg)}: impossible, {duration_text(minutes_short)} short at top speed"
    :unknown(gap) => "{plan.leg_name(leg)}: {gap.message}"
  }
}
