import tasks
import ./samples { booked, capacity, entry, guest, hour, oven, owner }
import ./views

test "an appliance takes 200 grants at a time" {
  var appliance = oven()
  for i in 0..200 { appliance.add_grant(guest("{i}", "phone-{i}", "light")) }
  expect appliance.plan.placed.size == 1 + 7 * 4
  expect appliance.add_grant(guest("more", "bo", "light")) fails error.Error { status: 409, .. }
}

const monday = Moment.from_seconds(1_800_000_000)

// Acknowledges edits until there are no more.
fn Appliance.update(edit self) {
  @sync(@link.confirmed, monday)
  while @link.pending is some(sent) { @sync(copy sent.number, monday) }
}

fn Appliance.outcome(self, id: Str) -> removal.Outcome? {
  @finished.first_where(done => done.ended.grant.id == id)?.outcome
}

test "a withdrawal is finished by the acknowledgment of its last edit, and no sooner" {
  var appliance = oven()
  appliance.add_grant(guest("a", "bo", "bake grill light timer"))
  appliance.update()
  appliance.withdraw(["a"], monday)
  for applied in [2, 2, 3] {
    appliance.sync(applied, monday)
    expect appliance.outcome("a") is none
  }

  appliance.sync(4, monday)
  expect appliance.outcome("a") == :removed and appliance.ending.is_empty()
}

test "a grant that was never handed out is removed at once, but not one whose edit may have arrived" {
  var appliance = oven()
  appliance.add_grant(guest("sent", "bo", "bake"))
  appliance.sync(0, monday)
  appliance.add_grant(guest("unsent", "cy", "bake"))
  appliance.withdraw(["sent", "unsent"], monday)
  expect appliance.outcome("unsent") == :removed and appliance.outcome("sent") is none

  appliance.sync(0, monday)
  expect appliance.outcome("sent") is none
  appliance.sync(2, monday)
  expect appliance.outcome("sent") == :removed
}

test "a grant isn't called removed while another keeps one of its functions" {
  var appliance = oven()
  appliance.add_grant(guest("a", "bo", "bake light"))
  appliance.add_grant(guest("b", "bo", "light"))
  appliance.update()
  appliance.withdraw(["a"], monday)
  expect appliance.outcome("a") is none
  appliance.update()
  expect appliance.outcome("a") == :superseded
}

test "a withdrawal lets a waiting grant in" {
  var appliance = oven(capacity(2, 4, 3))
  appliance.add_grant(guest("a", "bo", "bake"))
  appliance.add_grant(guest("b", "cy", "clean"))
  appliance.withdraw(["a"], monday)
  expect appliance.plan.placed == ["ann", "b"]
}

test "a withdrawal that names the last owner or an unknown grant withdraws nothing" {
  var appliance = oven()
  appliance.add_grant(guest("a", "bo", "bake"))
  expect appliance.withdraw(["a", "ann"], monday) fails error.Error { status: 409, .. }
  expect appliance.withdraw(["a", "b"], monday) fails error.Error { status: 404, .. }
  expect appliance.live.size == 2
}

test "the latest 250 finished grants are kept" {
  var appliance = oven()
  for i in 0..251 {
    appliance.add_grant(guest("{i}", "bo", "bake"))
    appliance.withdraw(["{i}"], monday)
  }

  expect appliance.outcome("0") is none and appliance.finished.size == 250
}

test "a grant expires at its time, and its edit is then no longer handed out" {
  var appliance = oven()
  appliance.add_grant(Grant { ..guest("a", "bo", "bake"), until: monday + 1h })
  appliance.sync(0, monday + 1h - 1ms)
  expect appliance.link.pending?.change.entry == entry("bo", "bake")
  expect appliance.next_expiry() == monday + 1h

  appliance.sync(0, monday + 1h)
  expect appliance.link.pending?.change.entry == Entry {} and appliance.next_expiry() is none
  expect appliance.ending[0].reason == :expired
}

test "a refused report doesn't even save an expiry" {
  var appliance = oven()
  appliance.add_grant(Grant { ..guest("a", "bo", "bake"), until: monday })
  appliance.sync(each(-1, 1, Int.max_value()), monday + 1h)
  expect appliance.link.out_of_step and appliance.link.pending is none and appliance.live.size == 2
}

test "a table with one seat passes straight from one owner to the next" {
  var appliance = oven(capacity(1, 1, 1))
  appliance.add_owner(owner("bo"))
  expect appliance.status_of(owner("bo")) == :waiting
  appliance.withdraw(["ann"], monday)
  appliance.sync(0, monday)
  expect appliance.link.pending?.change.entry == entry("bo", "manage")
}

test "an edit isn't handed out again once the owner whom it relied on has gone" {
  var appliance = oven()
  appliance.add_grant(guest("a", "cy", "bake"))
  appliance.sync(0, monday)
  appliance.add_owner(owner("bo"))
  appliance.withdraw(["ann"], monday)
  appliance.sync(0, monday)
  expect appliance.link.pending?.change.entry == entry("bo", "manage")
}

test "if it isn't known who was shown the key, any owner's leaving exposes it" {
  (leaver, stayer) = each(("ann", "bo"), ("bo", "ann"))
  var appliance = oven()
  appliance.add_owner(owner("bo"))
  appliance.add_owner(Grant { ..owner(leaver), id: "spare", phone: "spare" })
  appliance.add_grant(guest("a", "cy", "bake"))
  appliance.withdraw(["spare", "a"], monday)
  expect not appliance.is_key_exposed(none) and not appliance.is_key_exposed(leaver)

  appliance.withdraw([leaver], monday)
  expect appliance.is_key_exposed(none) and appliance.is_key_exposed(leaver)
  expect not appliance.is_key_exposed(stayer)
}

test "an appliance takes 50 owners' phones" {
  var appliance = oven()
  for i in 1..50 { appliance.add_owner(owner("owner-{i}")) }
  expect appliance.add_owner(owner("more")) fails error.Error { status: 409, .. }
}

// The largest appliance, once it has been handed an edit for each part of 199 grants in turn, and
// has acknowledged none. They've all been withdrawn since.
fn far_behind() -> Appliance {
  functions: Functions = List.filled_by(63, i => Function("f{i}"))
  model = Model { name: "Oven", functions, capacity: capacity(32, 8, 8) }
  var appliance = Appliance(model, "oven-key", owner("ann"))
  appliance.add_owner(owner("bo"))
  appliance.update()

  gone = List.filled_by(199, i => guest("{i}", "phone-{i}", functions.join(" ")))
  for group in gone.chunks(8) {
    for part in functions.chunks(8) {
      shared = Entry { phones: group.map(each => copy each.phone), functions: copy part }
      grants = group.map(each => Grant { ..each, functions: shared.functions })
      appliance.link.prepare_edit(appliance.plan.entries + [shared], appliance.live + grants)
    }
  }

  appliance.ending = gone.map(each => Ended { grant: each, reason: :withdrawn, at: monday })
  appliance
}

// Fails the test if the change takes more than a request may, which a test measures in steps.
fn changed_in_time(before: Appliance, change: fn(edit Appliance) fails error.Error) -> Appliance {
  tasks.isolated(limits: tasks.Limits { cpu: :total(250ms) }, () => {
    var appliance = copy before
    change(edit appliance)
    appliance
  })
}

test "an owner can be removed from an appliance that has left many edits unacknowledged" {
  after = changed_in_time(far_behind(), appliance => appliance.withdraw(["bo"], monday))
  expect not after.is_owned_by("bo") and after.ending.size == 200
}

type Step = new_guest | new_owner | withdrawal | expiry | repeated_report | acknowledgment | view

test "nothing takes long on the largest appliance, however far behind it is" {
  step = each(Step.all)
  before = far_behind()
  expect changed_in_time(before, appliance => match step {
    :new_guest => appliance.add_grant(guest("new", "phone-0", appliance.model.functions.join(" ")))
    :new_owner => appliance.add_owner(owner("cy"))
    :withdrawal => appliance.withdraw(["0"], monday)
    :expiry => appliance.catch_up(monday)
    :repeated_report => appliance.sync(copy appliance.link.confirmed, monday)
    :acknowledgment => appliance.sync(appliance.link.pending?.number else 0, monday)
    :view => _ = views.of_appliance("oven", appliance)
  }) succeeds
}

// A grant that's made on Monday, to start that many hours later.
fn later(wish: Grant, hours: Int) -> Grant {
  Grant { ..wish, from: monday + 1h * hours }.as_of(monday)
}

test "a grant starts exactly at its time, and is scheduled again if the clock is set back" {
  var appliance = oven()
  appliance.add_grant(later(guest("a", "bo", "bake"), 1))
  appliance.sync(0, monday + 1h - 1ms)
  expect appliance.link.pending is none and appliance.next_expiry() == monday + 1h

  appliance.sync(0, monday + 1h)
  expect appliance.link.pending?.change.entry == entry("bo", "bake")
  expect appliance.next_expiry() is none

  appliance.sync(0, monday)
  expect appliance.link.pending?.change.entry == Entry {}
  expect appliance.status_of(appliance.live[1]) == :scheduled
}

test "a scheduled grant's age counts from when it was made" {
  var appliance = oven(capacity(2, 4, 3))
  appliance.add_grant(guest("placed", "bo", "bake"))
  appliance.add_grant(later(guest("older", "cy", "clean"), 1))
  appliance.add_grant(guest("newer", "di", "light"))
  appliance.catch_up(monday + 1h)
  expect appliance.plan.placed == ["ann", "placed"]
  appliance.withdraw(["placed"], monday + 1h)
  expect appliance.plan.placed == ["ann", "older"]
}

test "a scheduled grant counts toward the 200, and holds back deleting the appliance" {
  var appliance = oven()
  for i in 0..200 { appliance.add_grant(later(guest("{i}", "bo", "light"), 1)) }
  expect appliance.plan == oven().plan and not appliance.is_left_to_owners()
  expect appliance.add_grant(guest("more", "bo", "light")) fails error.Error { status: 409, .. }
}

// The error's code, or "" if the end is moved. The time is hour 0 unless it's given.
fn Appliance.refusal(edit self, id: Text, until: Moment?, now: Moment = hour(0)) -> Text {
  before = copy self
  _ = @move_end(id, until, now) catch e {
    expect self == before
    return "{e.code}"
  }

  ""
}

test "a grant ends at exactly the last end that was accepted" {
  (first, last) = each((1, 3), (3, 1))
  var appliance = oven()
  appliance.add_grant(Grant { ..guest("a", "bo", "bake"), until: hour(2) })
  expect appliance.move_end("a", hour(first), hour(0)) == hour(2)
  expect appliance.move_end("a", hour(last), hour(0)) == hour(first)
  expect appliance.refusal("a", hour(0)) == "past_until"

  appliance.catch_up(hour(last) - 1ms)
  expect appliance.live.size == 2
  appliance.catch_up(hour(last))
  expect appliance.live.size == 1 and appliance.finished[0].ended.at == hour(last)
}

test "an end can't be moved once it has come, even if the record hasn't caught up" {
  var appliance = oven()
  appliance.add_grant(Grant { ..guest("a", "bo", "bake"), until: hour(1) })
  expect appliance.refusal("a", hour(2), hour(1)) == "ended"
  expect appliance.refusal("a", hour(2), hour(1) - 1ms) == ""
}

test "a booking may run on until another needs its place, whichever is older" {
  is_older = each(true, false)
  var appliance = oven(capacity(2, 4, 3))
  both = [booked("cy", "service", 1, 2), booked("di", "light", 3, 4)]
  for wish in if is_older { copy both[..] } else { both.reversed() } {
    appliance.add_grant(wish.as_of(hour(0)))
  }

  expect appliance.refusal("cy", hour(3) + 1ms) == "no_room"
  expect appliance.refusal("cy", hour(5)) == "no_room"
  expect appliance.refusal("cy", hour(3)) == ""
}

test "a booking that ends sooner leaves that time to others" {
  var appliance = oven(capacity(2, 4, 3))
  appliance.add_grant(booked("cy", "service", 0, 4))
  di = booked("di", "light", 2, 3).as_of(hour(0))
  expect appliance.add_grant(di) fails error.Error { status: 409, .. }
  expect appliance.refusal("cy", hour(2)) == ""
  appliance.add_grant(di)
  expect appliance.refusal("cy", hour(4)) == "no_room"
}

test "a grant that was unbooked needs neither an end nor room" {
  var appliance = oven(capacity(2, 1, 3))
  appliance.add_grant(booked("cy", "service", 0, 1))
  appliance.add_owner(owner("bea"))
  expect appliance.refusal("cy", hour(2)) == "" and appliance.refusal("cy", none) == ""
}
