// Tries the built server on real sockets and files. It runs in an empty folder, with the program's
// path in PROGRAM, a free port in PORT, and its address in URL.
import exec
import json { Json }
import settings
import web

data Login is Json { name: Text, password: Text }
data Joined is Json { token: Text }
data Registered is Json { id: Text, key: Text }
data Grant is Json { id: Text, status: Text }
data Appliance is Json { grants: List<Grant> }
data Report is Json { applied: Int }
data Edit is Json { number: Int }
data Instruction { next: Edit? }
Instruction is Json { next as "edit" }
data Way is Json { withdraw: List<Text>, lets_in: List<Text> }
data Shortage is Json { waiting: List<Grant>, ways: List<Way> }

// Starts the server, and waits until it says that it's ready.
fn start() -> exec.Child {
  program = settings.program("PROGRAM") else panic("PROGRAM isn't set")
  options = exec.Start { output: :pipe, error: :inherit, overrides: exec.any_environment() }
  :started(server) = exec.start(program, options) else panic("the server didn't start")
  if Exec.stream(server, :output)?.next() is none { panic("the server didn't start") }
  server
}

// Acknowledges edits until there are no more, and returns the last one's number.
fn update(oven: web.Client, from: Int) -> Int {
  var applied = from
  while oven.post_json<Instruction>("/sync", json.encode(Report { applied })).next is some(next) {
    applied = next.number
  }

  applied
}

fn longest_phone(number: Int) -> Text { number.zero_pad(64) }

// Takes the largest appliance, with all the owners and grants that it may have, through a shortage,
// a withdrawal and a crash.
fn main() {
  url = settings.url("URL") else panic("URL isn't set")
  var ann = web.Client { site: web.site(url) }, server = start()
  login = Login { name: "ann", password: "a long password" }
  ann.auth = web.bearer_from_secret(ann.post_json<Joined>("/join", json.encode(login)).token, url)

  functions = List.filled_by(63, i => i.zero_pad(32))
  registration = json.object()
    .put("name", "Oven")
    .put("phone", longest_phone(0))
    .put("functions", functions)
    .put("slots", 32)
    .put("phones_per_entry", 8)
    .put("functions_per_entry", 8)
  registered = ann.post_json<Registered>("/appliances", registration.finish())
  id = registered.id
  oven = web.Client { site: web.site(url), auth: web.bearer_from_secret(copy registered.key, url) }

  for i in 1..50 {
    owner = json.object().put("holder", "Ann").put("phone", longest_phone(i))
    _ = ann.post_json<Grant>("/appliances/{id}/owners", owner.finish())
  }

  for i in 50..250 {
    grant = json.object()
      .put("holder", "h".repeat(100))
      .put("role", "guest")
      .put("phone", longest_phone(i))
      .put("functions", functions)
      .put("until", "9999-01-01T00:00:00Z")
    _ = ann.post_json<Grant>("/appliances/{id}/grants", grant.finish())
  }

  // The owners take 7 slots, and each 8 guests take 8 more.
  var applied = update(oven, 0)
  shortage = ann.get_json<Shortage>("/appliances/{id}/waiting")
  if shortage.waiting.size != 200 - 24 { panic("{shortage.waiting.size} grants are waiting") }
  first = shortage.waiting[0].id
  way = ann.get_json<Shortage>("/appliances/{id}/waiting?grant={first}").ways[0]
  if not way.lets_in.has(first) { panic("the advice doesn't help") }

  // The last in line needs a seat, and any of the 175 before it would take that first. This takes
  // about a second, and the limit allows for a slow machine.
  (last, asked_at) = (shortage.waiting[175].id, Clock.monotonic())
  longest = ann.get_json<Shortage>("/appliances/{id}/waiting?grant={last}").ways[0]
  took = Clock.monotonic() - asked_at
  if took > 5s { panic("the advice took {took}") }
  if longest.lets_in != [last] or longest.withdraw.size != 1 + 175 {
    panic("the advice withdraws {longest.withdraw.size} grants, and lets in {longest.lets_in}")
  }

  guests = ann.get_json<Appliance>("/appliances/{id}").grants[50..].map(grant => copy grant.id)
  _ = ann.post_json<Appliance>(
    "/appliances/{id}/withdrawals",
    json.object().put("grants", guests).finish(),
  )

  _ = exec.stop(server, :kill, 0s)
  server = start()
  if count(ann, id, "removing") != 24 { panic("the withdrawal is lost, or is complete too soon") }
  applied = update(oven, applied)
  if count(ann, id, "removed") != 200 or count(ann, id, "active") != 50 {
    panic("the update didn't finish by edit {applied}")
  }

  if exec.stop(server, :term, 10s) is not :exited(0) { panic("the server didn't stop cleanly") }
}

fn count(owner: web.Client, id: Str, status: Str) -> Int {
  owner.get_json<Appliance>("/appliances/{id}").grants.count(grant => grant.status == status)
}
