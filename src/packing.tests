import random
import ./samples { booked, capacity, entry, guest, owner }

// Plans again after each grant, as the service does.
fn plan_in_turn(grants: [Grant], size: Capacity) -> Plan {
  var latest = Plan {}
  for count in 1..=grants.size { latest = plan(grants[..count], size, latest) }
  latest
}

fn waiting(made: Plan, grants: [Grant]) -> List<Text> {
  grants.filter(each => not made.placed.has(each.id)).map(each => copy each.id)
}

test "phones with the same functions share an entry, and others don't" {
  grants = [
    owner("ann"),
    guest("a", "bo", "bake light"),
    guest("b", "cy", "light bake"),
    guest("c", "di", "light"),
  ]

  expect plan_in_turn(grants, capacity(8, 4, 3)).entries
    == [entry("ann", "manage"), entry("bo cy", "bake light"), entry("di", "light")]
}

test "entries are regrouped to make room" {
  grants = [
    owner("ann"),
    guest("a", "bo", "bake light"),
    guest("b", "cy", "light"),
    guest("c", "di", "bake"),
  ]

  entries = plan_in_turn(grants, capacity(3, 4, 3)).entries
  expect entries.has(entry("bo cy", "light")) and entries.has(entry("bo di", "bake"))
}

test "a grant that doesn't fit waits whole, and a later one that fits goes past it" {
  grants = [
    owner("ann"),
    guest("a", "bo", "bake"),
    guest("b", "cy", "bake clean"),
    guest("c", "di", "bake"),
  ]

  made = plan_in_turn(grants, capacity(2, 4, 3))
  expect waiting(made, grants) == ["b"]
  expect made.entries == [entry("ann", "manage"), entry("bo di", "bake")]
}

test "a grant keeps its place against an older one that's waiting" {
  grants = [owner("ann"), guest("older", "bo", "bake"), guest("newer", "cy", "clean")]
  previous = plan([grants[0], grants[2]], capacity(2, 4, 3), Plan {})
  expect waiting(plan(grants, capacity(2, 4, 3), previous), grants) == ["older"]
}

test "a new owner displaces the newest grant" {
  grants = [owner("ann"), guest("a", "bo", "bake"), guest("b", "cy", "clean"), owner("di")]
  expect waiting(plan_in_turn(grants, capacity(3, 1, 3)), grants) == ["b"]
}

test "a new owner who can't get a seat displaces nobody" {
  size = capacity(1, 2, 3)
  grants = [
    owner("ann"),
    owner("bo"),
    guest("a", "ann", "bake"),
    guest("b", "bo", "bake"),
    owner("cy"),
    guest("c", "di", "light"),
  ]
  expect waiting(plan_in_turn(grants[..4], size), grants[..4]).is_empty()
  expect waiting(plan_in_turn(grants, size), grants) == ["cy", "c"]
}

test "a withdrawal that splits an entry can make the newest grant wait" {
  size = capacity(2, 4, 3)
  grants = [
    owner("ann"),
    guest("a", "bo", "bake"),
    guest("b", "cy", "bake light"),
    guest("c", "bo", "light"),
  ]

  previous = plan_in_turn(grants, size)
  expect waiting(previous, grants).is_empty()
  expect waiting(plan(grants[..3], size, previous), grants[..3]) == ["b"]
}

test "the check rejects each kind of unsound plan" {
  size = capacity(3, 2, 2)
  grants = [owner("ann"), guest("a", "bo", "bake grill light"), guest("b", "cy", "bake")]
  control = entry("ann", "manage")
  expect Plan { entries: [control, entry("bo cy", "bake")], placed: ["b"] }.is_sound(grants, size)
  for unsound in [
    Plan { entries: [control, entry("bo cy", "bake light")] },
    Plan { entries: [control, entry("bo", "bake grill light")] },
    Plan { entries: [control, entry("", "bake")] },
    Plan { entries: [control, control, control, control] },
    Plan { entries: [control, entry("bo", "bake light")], placed: ["a"] },
    Plan { entries: [entry("bo cy", "bake")] },
  ] {
    expect not unsound.is_sound(grants, size)
  }
}

type Few = Int where 1 <= it <= 4
type Choice = Int where 1 <= it <= 31

test "another guest never displaces anyone, and is placed if there are slots to spare" (
  wishes: [(Few, Choice); 10],
  slots: Few,
  phones: Few,
  functions: Few,
) {
  size = capacity(slots + 1, phones, functions)
  var grants: List<Grant> = [owner("ann")], previous = plan(grants, size, Plan {})
  for id, (phone, choice) in wishes {
    names = cover.bits(u64(choice)).map(at => "f{at}")
    grants.push(guest("{id}", "p{phone}", names.join(" ")))
    next = plan(grants, size, previous)
    expect previous.placed.all(each => next.placed.has(each))
    if previous.entries.size + names.size.ceil_div(functions) <= size.slots {
      expect next.placed.has("{id}")
    }

    previous = next
  }
}

test "a grant's rivals are the earlier ones that would fit, but not along with it" {
  size = capacity(2, 4, 3)
  asked = guest("asked", "cy", "service")
  grants = [
    owner("ann"),
    guest("rival", "di", "light"),
    guest("sharer", "eve", "service"),
    guest("too-large", "fay", "bake light service clean"),
    asked,
    guest("later", "gus", "bake"),
  ]

  expect rivals(asked, grants, size, plan(grants[..1], size, Plan {})) == ["rival"]
}

// Whether a search succeeds on a tight table depends on those that came before it.
test "rivals are the same as when a whole plan is made for each grant in the queue" {
  set_time_limit(120s)
  size = capacity(8, 4, 3)
  var rng = random.new(1), names = List.filled_by(8, at => "f{at}")

  // With this at the end of the queue, a plan can't place everyone at once.
  too_large = guest("too-large", "bo", List.filled_by(25, at => "f{at}").join(" "))
  for _ in 0..40 {
    var grants: List<Grant> = [owner("ann")]
    for i in 0..30 {
      rng.shuffle(edit names)
      grants.push(guest("{i}", "p{rng.below(30)}", names[..4].join(" ")))
    }

    (asked, previous) = (grants[30], plan(grants[..4], size, Plan {}))
    var spared = copy grants[..4], expected = List<Text>()
    for ahead in grants[4..30] {
      first_turns = propose(spared + [ahead, asked, too_large], size, previous, max_retries: 0)
      if first_turns.placed.has(asked.id) { spared.push(ahead) } else { expected.push(ahead.id) }
    }

    expect rivals(asked, grants, size, previous) == expected
  }
}

test "the check rejects a plan that leaves a booking waiting, or serves a scheduled grant" {
  (size, control) = (capacity(3, 2, 2), entry("ann", "manage"))
  cy = booked("cy", "bake", 1, 2)
  with_cy = Plan { entries: [control, entry("cy", "bake")], placed: ["ann", "cy"] }
  without_cy = Plan { entries: [control], placed: ["ann"] }
  for is_scheduled in [false, true] {
    grants = [owner("ann"), Grant { ..cy, is_scheduled }]
    expect with_cy.is_sound(grants, size) == not is_scheduled
    expect without_cy.is_sound(grants, size) == is_scheduled
  }
}

// Ann's grant, and others that fill every seat of a table of 32 slots, 6 phones and 8 functions.
// The search can't find that table from scratch.
fn tight_grants(seed: u64) -> List<Grant> {
  var rng = random.new(seed), grants: List<Grant> = [owner("ann")]
  (phones, names) = (List.filled_by(36, at => "p{at}"), List.filled_by(48, at => "f{at}"))
  for slot in 1..32 {
    functions = rng.sample(names, 8).join(" ")
    grants += rng.sample(phones, 6).map(phone => guest("{slot}-{phone}", phone, functions))
  }

  grants
}

test "bookings that the count accepts all get a place, even if the search misses the fit" {
  set_time_limit(120s)
  size = capacity(32, 6, 8)
  grants = tight_grants(1).map(each => Grant { ..each, is_booked: not each.is_owner() })
  expect booking.refused(grants, size).is_empty()
  expect fit(grants, size, [], steps_to_plan(size)) is none
  expect waiting(plan(grants, size, Plan {}), grants).is_empty()
}

test "those who gave way get their places back, even if the search can't find their table again" {
  set_time_limit(120s)
  (size, grants) = (capacity(32, 6, 8), tight_grants(1))
  before = Plan { entries: booking.layout(grants, size), placed: grants.map(each => copy each.id) }
  functions = List.filled_by(8, at => "f{at}").join(" ")
  visits = List.filled_by(6 * 31, i => booked("visitor-{i}", functions, 1, 2))
  during = plan(grants + visits, size, before)
  expect waiting(during, grants).size > 150
  expect fit(grants, size, during.entries, steps_to_plan(size)) is none
  expect waiting(plan(grants, size, during), grants).is_empty()
}
