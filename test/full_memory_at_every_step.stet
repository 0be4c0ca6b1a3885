// Takes access away in each way that there is, and has a booking start, with the built server's
// memory filled up again before each step.
//
// It runs at 54MB, where memory fills in a few seconds. That's enough for the small appliances
// here. README.md only promises it from 128MB, which the largest needs, and the other full_memory
// scripts test that.
import json { Json }
import web
import ./built
import ./crowd { grant_body, long_names, post }

data Registered is Json { id: Text, key: Text }
data Invitation is Json { code: Text }
data Replaced is Json { key: Text }
data Grant is Json { id: Text, member: Text?, phone: Text, status: Text }
data Appliance is Json { grants: List<Grant>, out_of_step: Bool }

fn register(owner: web.Client, functions: [Text]) -> Registered {
  body = json.object().put("name", "Oven").put("phone", "ann-phone").put("functions", functions)
  owner.post_json<Registered>("/appliances", body.finish())
}

// Books a technician for five minutes, in spells so short that one starts whenever memory is full.
// Returns the appliance, on which Bo has to give way.
fn book_spells(owner: web.Client) -> Registered {
  body = json.object()
    .put("name", "Hob")
    .put("phone", "ann-phone")
    .put("functions", ["bake", "service"])
    .put("slots", 2)
  hob = owner.post_json<Registered>("/appliances", body.finish())
  _ = owner.post_json<Grant>("/appliances/{hob.id}/grants", grant_body("bo-phone", ["bake"]))
  first = Clock.now() + 4s
  for i in 0..75 {
    spell = json.object()
      .put("holder", "Cy")
      .put("role", "technician")
      .put("phone", "cy-phone")
      .put("functions", ["service"])
      .put("from", first + 4s * i)
      .put("until", first + 4s * (i + 1))
      .put("booked", true)
    _ = owner.post_json<Grant>("/appliances/{hob.id}/grants", spell.finish())
  }

  hob
}

// A spell that's over is only shown as removed once the job has saved that, with the next's start.
fn expect_a_start(owner: web.Client, hob: Registered, edit neighbors: Neighbors) {
  grants = owner.get_json<Appliance>("/appliances/{hob.id}").grants
  next = grants.first_where(grant => grant.status == "scheduled") else panic("no spell is left")
  deadline = Clock.monotonic() + 30s
  while not owner.get_json<Appliance>("/appliances/{hob.id}").grants
      .any(grant => grant.id == next.id and grant.status == "removed") {
    if Clock.monotonic() > deadline { panic("the start wasn't saved") }
    neighbors.fill()
    _ = Timer.sleep(500ms)
  }

  _ = built.update(built.client(hob.key), 0)
  expect_status(owner, hob.id, "cy-phone", "active")
  expect_status(owner, hob.id, "bo-phone", "waiting")
}

// Other households.
type Neighbors { appliances: List<(web.Client, Text)> = [], tries: Int = 0 }

fn Neighbors.join() -> Neighbors {
  var neighbors = Neighbors {}
  for i in 0..6 {
    member = built.member("/join", "neighbor-{i}")
    for _ in 0..100 {
      neighbors.appliances.push((copy member, register(member, long_names).id))
    }
  }

  neighbors
}

// Adds grants until ten in a row get 507. A little memory is freed now and then, so this goes
// before each step.
fn Neighbors.fill(edit self) {
  var refused = 0
  while refused < 10 {
    if @tries > 30_000 { panic("memory didn't fill up") }
    (member, id) = @appliances[@tries % @appliances.size]
    status = post(member, "/appliances/{id}/grants", grant_body("guest", long_names))
    refused = if status == 507 { refused + 1 } else { 0 }
    @tries += 1
  }
}

fn main() {
  server = built.start(memory: "54MB")
  (ann, bea) = (built.member("/join", "ann"), built.member("/join", "bea"))
  var neighbors = Neighbors.join()

  // Bea has the key, so that removing her ends it, and a new one has to be stored.
  id = register(ann, ["bake", "light", "grill", "service"]).id
  code = ann.post_json<Invitation>("/appliances/{id}/invitation", "\{}").code
  owner = json.object().put("holder", "Bea").put("phone", "bea-phone").put("code", code)
  beas = bea.post_json<Grant>("/appliances/{id}/owners", owner.finish())
  var oven = built.client(bea.post_json<Replaced>("/appliances/{id}/key", "\{}").key)
  bos = ann.post_json<Grant>("/appliances/{id}/grants", grant_body("bo-phone", ["bake"]))
  applied = built.update(oven, 0)
  expect_status(ann, id, "bo-phone", "active")

  hob = book_spells(ann)
  neighbors.fill()
  expect_a_start(ann, hob, edit neighbors)

  // Bo's grant gets an end, and then a sooner one. A key makes each change store its reply too.
  for hours in [2, 1] {
    neighbors.fill()
    _ = ann.request("/appliances/{id}/grants/{bos.id}", web.Request {
      method: "PATCH",
      headers: [("idempotency-key", "move-{hours}")],
      body: :bytes(
        "application/json",
        json.object().put("until", Clock.now() + 1h * hours).finish(),
      ),
    })
  }

  neighbors.fill()
  withdrawal = json.object().put("grants", [bos.id]).finish()
  _ = ann.post_json<Appliance>("/appliances/{id}/withdrawals", withdrawal)

  neighbors.fill()
  member = beas.member else panic("Bea is an owner")
  _ = ann.request("/appliances/{id}/owners/{member}", web.Request { method: "DELETE" })

  neighbors.fill()
  oven = built.client(ann.post_json<Replaced>("/appliances/{id}/key", "\{}").key)

  neighbors.fill()
  _ = built.update(oven, applied)
  expect_status(ann, id, "bo-phone", "removed")
  expect_status(ann, id, "bea-phone", "removed")

  neighbors.fill()
  if post(oven, "/sync", `{"applied":99}`) != 409
      or not ann.get_json<Appliance>("/appliances/{id}").out_of_step {
    panic("a refused report wasn't recorded")
  }

  built.stop(server)
}

fn expect_status(owner: web.Client, id: Str, phone: Str, status: Str) {
  grants = owner.get_json<Appliance>("/appliances/{id}").grants
  if not grants.any(grant => grant.phone == phone and grant.status == status) {
    panic("the grant for {phone} isn't {status}")
  }
}
