// What the scripts that fill the built server's memory share. A scene can't do that.
import error
import json { Json }
import random
import settings
import tasks
import web
import ./built

data Registered is Json { id: Text, key: Text }
data Replaced is Json { key: Text }
data Invitation is Json { code: Text }
data Grant is Json { id: Text, member: Text?, phone: Text, status: Text }
data Entry is Json { phones: List<Text> }
data Shown is Json { grants: List<Grant>, confirmed_table: List<Entry?> }

pub const long_names = List.filled_by(63, i => i.zero_pad(32))

// An appliance, and the clients of its first owner and of the appliance itself.
pub data Oven { owner: web.Client, id: Text, itself: web.Client, applied: Int = 0 }

pub type Table = default | largest

pub fn register(owner: web.Client, size: Table, functions: [Text] = long_names) -> Oven {
  var body = json.object().put("name", "Oven").put("phone", "ann-phone").put("functions", functions)
  if size is :largest {
    body = body.put("slots", 32).put("phones_per_entry", 8).put("functions_per_entry", 8)
  }

  registered = owner.post_json<Registered>("/appliances", body.finish())
  Oven { owner, id: registered.id, itself: built.client(registered.key) }
}

pub fn grant_body(phone: Str, functions: [Text], from: Moment? = none) -> Text {
  endless: Moment? = none
  json.object()
    .put("holder", "Guest")
    .put("role", "guest")
    .put("phone", phone)
    .put("functions", functions)
    .put("from", from)
    .put("until", endless)
    .finish()
}

pub fn large_grant(number: Int, from: Moment? = none) -> Text {
  grant_body(number.zero_pad(64), long_names, from)
}

// Draws a grant that leaves the record room to grow: it may start in five seconds, be booked, or
// share its phone with another.
pub fn drawn_grant(number: Int) -> Text {
  var rng = random.new(u64(number))
  from: Moment? = if rng.chance(0.5) { Clock.now() + 5s } else { none }
  count = rng.between(1, 63)
  is_booked = from is not none and count <= 8
  json.object()
    .put("holder", "Guest")
    .put("role", "guest")
    .put("phone", rng.below(12).zero_pad(64))
    .put("functions", rng.sample(long_names, count))
    .put("from", from)
    .put("until", Clock.now() + 1h)
    .put("booked", is_booked)
    .finish()
}

pub fn post(client: web.Client, path: Url, body: Str) -> u16? {
  client.send(path, web.Request { method: "POST", body: :bytes("application/json", body) }).status()
}

// Returns the grant's id.
pub fn Oven.grant(self, body: Text) -> Text {
  @owner.post_json<Grant>("/appliances/{@id}/grants", body).id
}

pub fn Oven.withdraw(self, ids: [Text]) {
  _ = @owner.post_json<Shown>(
    "/appliances/{@id}/withdrawals",
    json.object().put("grants", ids).finish(),
  )
}

// Makes Bea a second owner, and returns the id of her control.
pub fn Oven.share(self) -> Text {
  code = @owner.post_json<Invitation>("/appliances/{@id}/invitation", "\{}").code
  body = json.object().put("holder", "Bea").put("phone", "bea-phone").put("code", code)
  built.member("/join", "bea").post_json<Grant>("/appliances/{@id}/owners", body.finish()).id
}

pub fn Oven.update(edit self) { @applied = built.update(@itself, @applied) }

// Withdraws its guests one by one, and acknowledges none of the edits that it's handed meanwhile.
pub fn Oven.fall_behind(self) {
  for grant in @owner.get_json<Shown>("/appliances/{@id}").grants {
    if grant.member is not none { continue }
    @withdraw([grant.id])
    _ = @itself.post("/sync", :json(json.object().put("applied", @applied).finish()))
  }
}

fn Oven.shown(self, id: Str) -> Grant {
  grants = @owner.get_json<Shown>("/appliances/{@id}").grants
  grants.first_where(grant => grant.id == id) else panic("there's no grant {id}")
}

pub fn Oven.expect_status(self, id: Str, status: Str) {
  grant = @shown(id)
  if grant.status != status { panic("the grant for {grant.phone} is {grant.status}") }
}

// Withdraws one grant, has another expire, removes an owner and replaces the key. Each request and
// each of the appliance's calls has to succeed the first time.
pub fn Oven.take_access_away(edit self, withdrawn: Text, expiring: Text, control: Text) {
  @withdraw([withdrawn])
  _ = @owner.request("/appliances/{@id}/grants/{expiring}", web.Request {
    method: "PATCH",
    body: :json(json.object().put("until", Clock.now() + 2s).finish()),
  })

  member = @shown(control).member else panic("that's not an owner's grant")
  _ = @owner.request("/appliances/{@id}/owners/{member}", web.Request { method: "DELETE" })
  @itself = built.client(@owner.post_json<Replaced>("/appliances/{@id}/key", "\{}").key)
  @update()
  _ = Timer.sleep(2s)
  @update()

  _ = @owner.get("/appliances/{@id}/waiting")
  table = @owner.get_json<Shown>("/appliances/{@id}").confirmed_table
  for id in [withdrawn, expiring, control] {
    @expect_status(id, "removed")
    phone = @shown(id).phone
    if table.any(slot => slot is some(entry) and entry.phones.has(phone)) {
      panic("{phone} is still in the table")
    }
  }
}

// Other households.
pub data Crowd { ovens: List<Oven>, tries: Int = 0, accepted: Int = 0 }

// Each member registers 100 appliances.
pub fn join(members: Int, size: Table) -> Crowd {
  clients = List.filled_by(members, i => built.member("/join", "neighbor-{i}"))
  Crowd { ovens: tasks.map_index(100 * members, 4, i => register(clients[i % members], size)) }
}

// Adds a grant to each appliance in turn, until ten in a row get 507.
pub fn Crowd.fill(edit self, body_of: fn(Int) -> Text) {
  var refused = 0
  while refused < 10 {
    oven = @ovens[@tries % @ovens.size]
    status = post(oven.owner, "/appliances/{oven.id}/grants", body_of(@tries))
    if status != 201 and status != 507 { panic("a grant got {status else 0}") }
    refused = if status == 507 { refused + 1 } else { 0 }
    @tries += 1
    if status == 201 { @accepted += 1 }
  }
}

pub fn Crowd.fill_with_large_grants(edit self) {
  @fill(number => large_grant(number))
  if @accepted < 4000 { panic("only {@accepted} grants were accepted") }
}

// Each appliance takes all of its edits.
pub fn Crowd.update(edit self) {
  @ovens =
    tasks.map(@ovens, 8, oven => Oven { ..oven, applied: built.update(oven.itself, oven.applied) })
}

// Takes some steps while the appliances call, about 100 times a second between them.
pub fn Crowd.keep_calling(self, steps: fn() fails error.Error | settings.Invalid) {
  _ = tasks.race(
    () => steps() catch e { panic("{e}") },
    () => for i in 0..6000 {
      oven = @ovens[i % @ovens.size]
      status = post(oven.itself, "/sync", json.object().put("applied", oven.applied).finish())
      _ = Timer.sleep(10ms)
      if tasks.is_canceled() { break }
      if status != 200 { panic("another appliance got {status else 0}") }
    },
  )
}
