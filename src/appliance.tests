import ./samples { guest, oven }

test "an appliance takes 200 grants at a time" {
  var appliance = oven()
  for i in 0..200 { appliance.add_grant(guest("{i}", "phone-{i}", "light")) }
  expect appliance.plan.placed.size == 1 + 7 * 4
  expect appliance.add_grant(guest("more", "bo", "light")) fails error.Error { status: 409, .. }
}
