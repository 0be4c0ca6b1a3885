import ./appliance { Appliance }
import ./samples { booked, capacity, hour, oven, owner, wish }

// An oven that's given these grants at hour 0.
fn oven_with(slots: Int, phones_per_entry: Int, grants: [Grant]) -> Appliance {
  var appliance = oven(capacity(slots, phones_per_entry, 3))
  for each in grants { appliance.add_grant(each.as_of(hour(0))) }
  appliance
}

// Who has a place at each of these hours in turn, apart from Ann.
fn places_at(edit appliance: Appliance, hours: [Int]) -> List<Text> {
  hours.map(number => {
    appliance.catch_up(hour(number))
    appliance.plan.placed.filter(id => id != "ann").sorted().join(" ")
  })
}

test "a claim goes before a grant that has started since, even one that has a place" {
  var appliance = oven_with(2, 4, [
    wish("di", "service", from: hour(2)),
    wish("bo", "bake"),
    booked("cy", "service", 1, 3),
  ])

  expect places_at(edit appliance, [0, 1, 2, 3]) == ["bo", "cy", "cy di", "bo"]
  expect appliance.plan.standing == Standing {}
}

test "a claim doesn't go before a grant that kept its place" {
  var appliance = oven_with(3, 4, [
    wish("di", "service", from: hour(2)),
    wish("ed", "grill"),
    wish("bo", "bake"),
    booked("cy", "service", 1, 3),
  ])

  expect places_at(edit appliance, [1, 2, 3]) == ["cy ed", "cy di ed", "bo ed"]
}

test "a claim lasts through one booking after another, and the earlier of two claims wins" {
  var appliance = oven_with(2, 4, [
    wish("di", "service", from: hour(1)),
    wish("bo", "bake"),
    booked("cy", "service", 1, 2),
    booked("fay", "clean", 2, 3),
  ])

  expect places_at(edit appliance, [1, 2, 3]) == ["cy di", "fay", "bo"]
}

test "a claim goes before one that was already waiting with a claim of its own" {
  var appliance = oven_with(4, 1, [
    wish("bo", "bake grill light timer"),
    wish("al", "grill"),
    booked("cy", "service", 1, 5),
    booked("fay", "clean", 2, 3),
  ])

  // Al is the newest, so he gives way first. Bo then gives way to Fay, and his room lets Al back.
  expect places_at(edit appliance, [1, 2, 3, 5]) == ["bo cy", "al cy fay", "bo cy", "al bo"]
}

test "a claim counts only when a booking ends, and lapses with the last" {
  var appliance = oven_with(3, 1, [
    wish("di", "grill", from: hour(1)),
    wish("al", "timer"),
    wish("bo", "bake"),
    booked("cy", "service", 1, 3),
  ])

  expect places_at(edit appliance, [1]) == ["al cy"]
  appliance.withdraw(["al"], hour(2))
  expect places_at(edit appliance, [2]) == ["cy di"]
  appliance.add_owner(owner("bea"))
  expect places_at(edit appliance, [2, 3]) == ["bea cy", "bea bo"]

  appliance.add_owner(owner("gus"))
  appliance.withdraw(["gus"], hour(3))
  expect places_at(edit appliance, [3]) == ["bea di"]
}

test "a grant that gives way twice keeps its first claim" {
  var appliance = oven_with(4, 1, [
    wish("di", "grill", from: hour(1)),
    wish("al", "bake grill light timer"),
    wish("bo", "bake"),
    booked("cy", "service", 1, 4),
    booked("fay", "clean", 3, 4),
    booked("gus", "timer", 4, 5),
    booked("hal", "light", 4, 5),
  ])

  expect places_at(edit appliance, [1]) == ["al cy"]
  appliance.withdraw(["al"], hour(2))
  expect places_at(edit appliance, [2, 3, 4]) == ["bo cy di", "cy di fay", "bo gus hal"]
}

test "a claim against a grant dates from giving way while that grant had no place" {
  var appliance = oven_with(4, 1, [
    wish("bo", "bake grill light timer"),
    wish("al", "grill"),
    booked("cy", "service", 1, 5),
    booked("fay", "clean", 2, 4),
    booked("gus", "timer", 3, 4),
  ])

  // Al gives way first, but he has no claim against Bo until hour 3, and Bo's is from hour 2.
  expect places_at(edit appliance, [1, 2, 3, 4]) == ["bo cy", "al cy fay", "cy fay gus", "bo cy"]
}

test "a booking that a new owner's phone unbooks has ended" {
  var appliance = oven_with(3, 1, [
    wish("di", "grill", from: hour(1)),
    wish("bo", "bake"),
    booked("cy", "bake grill light timer", 1, 3),
  ])

  expect places_at(edit appliance, [1]) == ["cy"]
  appliance.add_owner(owner("bea"))
  expect places_at(edit appliance, [1]) == ["bea bo"]
}
