import ./samples { entry, guest, owner }

// A link that has just handed out edit 1, which lets Bo bake.
fn granting() -> Link {
  var link = Link(3, entry("ann", "manage"))
  link.prepare_edit(
    [entry("ann", "manage"), entry("bo", "bake")],
    [owner("ann"), guest("a", "bo", "bake")],
  )
  link
}

fn Link.withdraw_bo(edit self) { @prepare_edit([entry("ann", "manage")], [owner("ann")]) }

test "an edit is handed out again until it's acknowledged" {
  var link = granting()
  expect link.may_allow("bo", "bake") and not link.surely_allows("bo", "bake")

  link.acknowledge(0)
  plan = [entry("ann", "manage"), entry("bo cy", "bake")]
  link.prepare_edit(plan, [owner("ann"), guest("a", "bo", "bake"), guest("b", "cy", "bake")])
  expect link == granting()

  link.acknowledge(1)
  expect link.pending is none and link.surely_allows("bo", "bake")
}

test "an edit that's out of date is overwritten, and counts until that's acknowledged" {
  var link = granting()
  link.withdraw_bo()
  expect link.pending?.number == 2 and link.pending?.change == Edit { slot: 1, entry: Entry {} }

  link.acknowledge(1)
  expect link.may_allow("bo", "bake")
  link.acknowledge(2)
  expect not link.may_allow("bo", "bake")
}

test "what an unacknowledged edit takes away is no longer sure" {
  var link = granting()
  link.acknowledge(1)
  link.withdraw_bo()
  expect link.may_allow("bo", "bake") and not link.surely_allows("bo", "bake")
  expect link.surely_allows("ann", "manage")
}

test "what an edit puts back isn't sure while the edit that took it away may have arrived" {
  var link = granting()
  link.acknowledge(1)
  plan = [entry("ann", "manage"), entry("cy", "bake")]
  link.prepare_edit(plan, [owner("ann"), guest("b", "cy", "bake")])
  link.prepare_edit(
    [entry("ann", "manage"), entry("bo", "bake")],
    [owner("ann"), guest("c", "bo", "bake")],
  )

  expect link.pending?.change.entry == entry("bo", "bake") and not link.surely_allows("bo", "bake")
  link.acknowledge(3)
  expect link.surely_allows("bo", "bake")
}

test "only the numbers from the last confirmed edit to the latest are expected" {
  var link = granting()
  link.acknowledge(1)
  link.withdraw_bo()
  expect [0, 1, 2, 3].map(applied => link.expects(applied)) == [false, true, true, false]
}
