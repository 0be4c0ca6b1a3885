// Tries the built server on real sockets and files.
import exec
import json { Json }
import web
import ./built { start, update }

data Registered is Json { id: Text, key: Text }
data Grant is Json { id: Text, status: Text }
data Appliance is Json { grants: List<Grant> }
data Way is Json { withdraw: List<Text>, lets_in: List<Text> }
data Shortage is Json { waiting: List<Grant>, ways: List<Way> }

fn longest_phone(number: Int) -> Text { number.zero_pad(64) }

// Takes the largest appliance, with all the owners and grants that it may have, through a shortage,
// a withdrawal and a crash, and then through the longest forecast and some moved ends.
fn main() {
  var server = start()
  ann = built.member("/join", "ann")

  functions = List.filled_by(63, i => i.zero_pad(32))
  registration = json.object()
    .put("name", "Oven")
    .put("phone", longest_phone(0))
    .put("functions", functions)
    .put("slots", 32)
    .put("phones_per_entry", 8)
    .put("functions_per_entry", 8)
  registered = ann.post_json<Registered>("/appliances", registration.finish())
  id = registered.id
  oven = built.client(registered.key)

  for i in 1..50 {
    owner = json.object().put("holder", "Ann").put("phone", longest_phone(i))
    _ = ann.post_json<Grant>("/appliances/{id}/owners", owner.finish())
  }

  for i in 50..250 {
    grant = json.object()
      .put("holder", "h".repeat(100))
      .put("role", "guest")
      .put("phone", longest_phone(i))
      .put("functions", functions)
      .put("until", "9999-01-01T00:00:00Z")
    _ = ann.post_json<Grant>("/appliances/{id}/grants", grant.finish())
  }

  // The owners take 7 slots, and each 8 guests take 8 more.
  var applied = update(oven, 0)
  shortage = ann.get_json<Shortage>("/appliances/{id}/waiting")
  if shortage.waiting.size != 200 - 24 { panic("{shortage.waiting.size} grants are waiting") }
  first = shortage.waiting[0].id
  way = ann.get_json<Shortage>("/appliances/{id}/waiting?grant={first}").ways[0]
  if not way.lets_in.has(first) { panic("the advice doesn't help") }

  // The last in line needs a seat, and any of the 175 before it would take that first. This takes
  // about a second, and the limit allows for a slow machine.
  (last, asked_at) = (shortage.waiting[175].id, Clock.monotonic())
  longest = ann.get_json<Shortage>("/appliances/{id}/waiting?grant={last}").ways[0]
  took = Clock.monotonic() - asked_at
  if took > 5s { panic("the advice took {took}") }
  if longest.lets_in != [last] or longest.withdraw.size != 1 + 175 {
    panic("the advice withdraws {longest.withdraw.size} grants, and lets in {longest.lets_in}")
  }

  guests = ann.get_json<Appliance>("/appliances/{id}").grants[50..].map(grant => copy grant.id)
  _ = ann.post_json<Appliance>(
    "/appliances/{id}/withdrawals",
    json.object().put("grants", guests).finish(),
  )

  _ = exec.stop(server, :kill, 0s)
  server = start()
  if count(ann, id, "removing") != 24 { panic("the withdrawal is lost, or is complete too soon") }
  applied = update(oven, applied)
  if count(ann, id, "removed") != 200 or count(ann, id, "active") != 50 {
    panic("the update didn't finish by edit {applied}")
  }

  patient = web.Client { ..ann, timeout: 40s }
  look_ahead(patient, id, functions)
  move_ends(patient, id)
  built.stop(server)
}

// 175 guests want the table, and 25 bookings with 50 starts and ends take it in turn.
fn look_ahead(owner: web.Client, id: Str, functions: [Text]) {
  tomorrow = Clock.now().round_down(1s) + 24h
  for i in 0..200 {
    is_booked = i >= 175
    from: Moment? = if is_booked { tomorrow + 2h * (i - 175) } else { none }
    grant = json.object()
      .put("holder", "h".repeat(100))
      .put("role", "guest")
      .put("phone", longest_phone(50 + i))
      .put("functions", functions)
      .put("from", from)
      .put("until", from.map(start => start + 1h))
      .put("booked", is_booked)
    _ = owner.post_json<Grant>("/appliances/{id}/grants", grant.finish())
  }

  // Everyone who gave way has their place back by then. This takes about three seconds.
  now = owner.get_json<Shortage>("/appliances/{id}/waiting")
  later = owner.get_json<Shortage>("/appliances/{id}/waiting?at={tomorrow + 50h}")
  if later.waiting != now.waiting { panic("{later.waiting.size} grants would be waiting") }
}

// The last booking can run on for as long as it likes, since it has nobody to run into.
fn move_ends(owner: web.Client, id: Str) {
  before = owner.get_json<Appliance>("/appliances/{id}")
  body = `{"until":"9999-12-31T23:59:59.999Z"}`
  for at in [50, 249] {
    moved = before.grants[at].id
    _ = owner.request("/appliances/{id}/grants/{moved}", web.Request {
      method: "PATCH",
      body: :bytes("application/json", body),
    })
  }

  if owner.get_json<Appliance>("/appliances/{id}") != before { panic("a status has changed") }
}

fn count(owner: web.Client, id: Str, status: Str) -> Int {
  owner.get_json<Appliance>("/appliances/{id}").grants.count(grant => grant.status == status)
}
