import ./samples { coastal }

test "an export is an alarm only if it's a draft" {
  var plan = coastal()
  expect exported(plan) == Notice { text: "Exported bridge.txt and passenger.txt." }
  plan.legs[0].miles = none
  expect exported(plan) == Notice {
    text: "Exported bridge.txt and passenger.txt as DRAFTS, since there are problems.",
    is_alarm: true,
  }
}
