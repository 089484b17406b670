// What's wrong with a voyage, in words.
import ./calendar { duration_text }
import ./passage
import ./voyage { Voyage, arrives_in_window, leaves_before_arriving }

// In the order of sailing.
pub fn all(plan: Voyage) -> List<Text> {
  var found = List<Text>()
  for port in 0..plan.ports.size {
    found.append(at_port(plan, port))
    if port < plan.legs.size and on_leg(plan, port) is some(problem) { found.push(problem) }
  }

  found
}

pub fn at_port(plan: Voyage, port: Size) -> List<Text> {
  // There's one line for each thing that's wrong.
  claim result.size
    == (if arrives_in_window(plan, port) { 0 } else { 1 })
      + (if leaves_before_arriving(plan, port) { 1 } else { 0 })

  var found = List<Text>()
  name = plan.ports[port].name
  if plan.misses_window(port) {
    found.push("{name}: the arrival is outside the port's windows")
  }

  if plan.stay_minutes(port) is some(stay) and stay < 0 {
    found.push("{name}: the ship leaves before it arrives")
  }

  found
}

pub fn on_leg(plan: Voyage, leg: Size) -> Text? {
  match passage.of_leg(plan, leg) {
    :possible(_, _) => none
    :impossible(_, minutes_short) =>
      "{plan.leg_name(leg)}: impossible, {duration_text(minutes_short)} short at top speed"
    :unknown(gap) => "{plan.leg_name(leg)}: {gap.message}"
  }
}
