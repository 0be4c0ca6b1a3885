import random
import ./appliance { Model }
import ./grant { Functions }
import ./samples { capacity, hour, owner }

// As long as the service's own.
fn id_of(number: Int) -> Text { number.zero_pad(32) }

fn Appliance.take_an_edit(edit self, now: Moment) {
  @sync(@link.pending?.number else @link.confirmed, now)
}

// An appliance whose names may be short or long. Its grants may be alike, share phones, start later
// or be booked, and it has taken some of its edits.
fn drawn_appliance(edit rng: random.Rng) -> Appliance {
  size = capacity(rng.between(1, 32), rng.between(1, 8), rng.between(1, 8))
  name_size = rng.between(2, 32)
  functions: Functions = List.filled_by(rng.between(1, 63), i => Function(i.zero_pad(name_size)))
  first = Grant { ..owner("ann"), id: id_of(0) }
  var appliance = Appliance(Model { name: "Oven", functions, capacity: size }, "key", first)

  (are_alike, share_phones, plans_ahead) = (rng.chance(0.3), rng.chance(0.3), rng.chance(0.5))
  (most, update_rate) = (rng.between(1, functions.size), rng.between(0, 8))
  for i in 1..=(if rng.chance(0.5) { rng.between(1, 4) } else { rng.between(5, 40) }) {
    phone = (if share_phones { rng.below(4) } else { i }).zero_pad(2 * name_size)
    if rng.chance(0.1) {
      appliance.add_owner(Grant { ..owner(phone), id: id_of(i) })
      continue
    }

    count = rng.between(1, most)
    start = if plans_ahead { rng.below(6) } else { 0 }
    wish = Grant {
      id: id_of(i),
      holder: "Guest",
      role: :guest,
      phone,
      functions: if are_alike { copy functions[..most] } else { rng.sample(functions, count) },
      from: if start > 0 { hour(start) } else { none },
      until: hour(start + rng.between(1, 8)),
      is_booked: plans_ahead and rng.chance(0.4),
    }

    appliance.add_grant(wish.as_of(hour(0))) catch e { expect e.code == "no_room" }
    for _ in 0..update_rate { appliance.take_an_edit(hour(0)) }
  }

  appliance
}

test "a record never outgrows what was set aside for it at any earlier time" {
  set_time_limit(120s)
  var closest = 0
  for seed in 0..400 {
    var rng = random.new(u64(seed))
    var appliance = drawn_appliance(edit rng), now = hour(0)
    (first_size, set_aside) = (size_of(appliance), still_to_come(appliance))
    var allowed = first_size + set_aside
    acknowledges = rng.chance(0.7)
    for _ in 0..60 {
      match rng.below(6) {
        0 => {
          now += 1h
          appliance.catch_up(now)
        }
        1 => {
          id = copy appliance.live[rng.below(appliance.live.size)].id
          appliance.withdraw([id], now) catch e { expect e.code == "last_owner" }
        }
        2 | 3 if acknowledges => for _ in 0..rng.between(1, 8) { appliance.take_an_edit(now) }
        else => appliance.sync(copy appliance.link.confirmed, now)
      }

      size = size_of(appliance)
      expect size <= allowed
      allowed = min(allowed, size + still_to_come(appliance))
      closest = max(closest, 100 * (size - first_size) / set_aside)
    }
  }

  expect closest >= 33  // Or the estimate would be wasting memory, or these draws too quiet.
}

const long_names: Functions = List.filled_by(63, i => Function(i.zero_pad(32)))

fn largest_oven() -> Appliance {
  model = Model { name: "Oven", functions: long_names, capacity: capacity(32, 8, 8) }
  Appliance(model, "key", owner("ann"))
}

fn guest_with(number: Int, functions: [Function]) -> Grant {
  Grant { id: id_of(number), holder: "Guest", role: :guest, phone: "p{number}", functions }
}

test "there's room for each booking in turn to leave others with a claim" {
  var appliance = largest_oven()
  for i in 0..155 { appliance.add_grant(guest_with(i, [long_names[i % 31]])) }
  for i in 31..62 {
    booking = guest_with(200 + i, [long_names[i]])
    appliance.add_grant(
      Grant { ..booking, from: hour(i), until: hour(99), is_booked: true }.as_of(hour(0))
    )
  }

  allowed = size_of(appliance) + still_to_come(appliance)
  for i in 31..62 { appliance.catch_up(hour(i)) }
  expect appliance.plan.standing.claims.size == 31 and size_of(appliance) <= allowed
}

test "there's room for a waiting grant to take the place of a smaller one" {
  model = Model { name: "Oven", functions: long_names, capacity: capacity(9, 1, 8) }
  var appliance = Appliance(model, "key", owner("ann"))
  appliance.add_grant(guest_with(1, long_names[..1]))
  appliance.add_grant(guest_with(2, long_names))

  allowed = size_of(appliance) + still_to_come(appliance)
  appliance.withdraw([id_of(1)], hour(0))
  for _ in 0..9 { appliance.take_an_edit(hour(0)) }
  expect appliance.status_of(appliance.live[1]) == :active and size_of(appliance) <= allowed
}
