import random
import ./samples { booked, capacity, guest, hour, oven, owner }

test "a booking may start as another ends, and no sooner" {
  (ann, cy) = (owner("ann"), booked("cy", "bake light grill service", 1, 2))
  di = booked("di", "light", 2, 3)
  expect refused([ann, cy, di], capacity(3, 4, 3)).is_empty()
  expect refused([ann, cy, Grant { ..di, from: hour(2) - 1ms }], capacity(3, 4, 3)) == ["di"]
}

test "a phone counts once in its group, whatever the order of its functions" {
  grants = [
    owner("ann"),
    Grant { ..owner("ann"), id: "again" },
    booked("cy", "bake light", 1, 3),
    Grant { ..booked("cy", "light bake", 2, 4), id: "longer" },
    guest("unbooked", "di", "grill"),
  ]

  expect refused(grants, capacity(2, 1, 3)).is_empty()
}

// README.md's count, for grants that are all in force.
fn plain_total(grants: [Grant], size: Capacity) -> Int {
  owners = Set.of(grants.filter(wish => wish.role is :owner(_)).map(wish => copy wish.phone))
  var total = owners.size.ceil_div(size.phones_per_entry)
  var left = grants.filter(wish => wish.is_booked)
  while left.pop() is some(last) {
    functions = Set.of(last.functions)
    group = left.filter(wish => Set.of(wish.functions) == functions) + [last]
    left.retain(wish => not group.has(wish))
    total += Set.of(group.map(wish => copy wish.phone)).size.ceil_div(size.phones_per_entry)
      * functions.size.ceil_div(size.functions_per_entry)
  }

  total
}

fn is_on(wish: Grant, at: Moment) -> Bool {
  (wish.from else at) <= at and at < (wish.until else at + 1h)
}

test "the count is README.md's at every hour from now on, and its layout fits" (seed: u64) {
  var rng = random.new(seed)
  size = capacity(rng.between(1, 6), rng.between(1, 3), rng.between(1, 3))
  var grants = List.filled_by(rng.between(1, 4), i => owner("owner-{i}"))
  var accepted = copy grants, expected = List<Text>()

  // It's now hour 3.
  hours = List.filled_by(7, i => hour(3 + i))
  for i in 0..20 {
    (count, from) = (rng.between(1, 3), rng.between(0, 8))
    functions = rng.sample(["bake", "grill", "light"], count).join(" ")
    var wish = booked("p{rng.below(5)}", functions, from, rng.between(max(from, 3) + 1, 9))
    wish.id = "{i}"
    if from == 0 { wish.from = none }
    grants.push(wish)
    fits = hours.filter(at => is_on(wish, at)).all(at => {
      plain_total(accepted.filter(other => is_on(other, at)) + [wish], size) <= size.slots
    })

    if fits { accepted.push(wish) } else { expected.push(wish.id) }
  }

  expect refused(grants, size) == expected
  for at in hours {
    in_force = accepted.filter(wish => is_on(wish, at))
    entries = layout(in_force, size)
    expect entries.size == plain_total(in_force, size)
    expect entries.all(entry => entry.fits(size) and grant.justify(in_force, entry))
    expect in_force.all(wish => wish.is_served_by(entries))
  }
}

test "a booking's end is moved exactly when the count allows, and it keeps its place" (seed: u64) {
  var rng = random.new(seed)
  size = capacity(rng.between(2, 5), rng.between(1, 3), rng.between(1, 3))
  var appliance = oven(size)
  for now in 0..8 {
    appliance.catch_up(hour(now))
    for i in 0..4 {
      (count, from) = (rng.between(1, 3), now + rng.between(0, 3))
      functions = rng.sample(["bake", "grill", "light"], count).join(" ")
      wish = Grant { ..booked("p{rng.below(5)}", functions, from, from + 1), id: "{now}-{i}" }
      appliance.add_grant(wish.as_of(hour(now))) catch e { expect e.code == "no_room" }
      if appliance.live.size == 1 { continue }

      var wanted = copy appliance.live
      at = rng.between(1, wanted.size - 1)
      until = max(start_of(wanted[at]), hour(now)) + 1h * rng.between(1, 4)
      wanted[at].until = until
      fits = every ahead in 0..8 {
        plain_total(wanted.filter(each => is_on(each, hour(now + ahead))), size) <= size.slots
      }

      _ = appliance.move_end(wanted[at].id, until, hour(now)) catch e {
        expect e.code == "no_room" and not fits
        continue
      }

      expect fits and appliance.live == wanted
    }

    expect appliance.live.all(wish => appliance.status_of(wish) is not :waiting)
  }
}
