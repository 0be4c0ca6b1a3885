// What the scenes share. A scene runs the real server on a simulated network, disk and clock.
//
// A helper whose name begins with `try_` returns the reply, whatever it is. Its namesake without
// that expects the request to be accepted.
import json { Json }
import server/scenarios {
  Reply, TestClient, anonymous, as_user, checkpoint, move_clock, power_loss, start,
}
import /src/advice { Shortage }
import /src/main
import /src/samples { capacity }
import /src/table { Capacity }
import /src/views { ApplianceView, GrantView }

pub fn with_server(scene: fn()) { scenarios.run(main.main, scene) }

// Starts the server, where Ann then registers an oven and holds its key.
pub fn with_oven(slots: Int = 8, phones_per_entry: Int = 4, scene: fn(edit Oven)) {
  with_server(() => {
    var oven = Oven(sign_up("ann"), capacity(slots, phones_per_entry, 3))
    scene(edit oven)
  })
}

// The same, once Bea is a second owner and the oven has confirmed that as edit 1. The scene gets
// the oven as Ann calls it, the oven as Bea does, and Bea's control of "bea-phone".
pub fn with_two_owners(scene: fn(Oven, Oven, Control)) {
  with_oven(oven => {
    bea = oven.by(sign_up("bea"))
    beas = bea.add_owner("bea-phone", oven.invite())
    expect oven.update().size == 1
    scene(oven, bea, beas)
  })
}

// Scenes begin at 09:00 that day.
pub const noon = Moment.from_seconds(1_803_902_400)
pub const one_pm = noon + 1h
pub const two_pm = noon + 2h

pub fn server_time() -> Moment { Moment.from_ms(checkpoint().at) }

pub fn go_to(time: Moment) { move_clock(time - server_time()) }

pub fn restart() {
  power_loss()
  start([])
}

pub fn sign_up(name: Str) -> TestClient { new_session("/join", name) }
pub fn log_in(name: Str) -> TestClient { new_session("/login", name) }

fn new_session(route: Str, name: Str) -> TestClient {
  as_user(name).with_login(anonymous().post(route, "name={name}&password={name}+password", :form))
}

// Describes a refusal, as in "409 ended".
pub fn refusal_in(reply: Reply) -> Text { "{reply.status()} {reply.text_at("error")}" }

// A phone that was put in control: the id of that grant, and of its member.
pub data Control is Json { id: Text, member: Text }

// A registered appliance.
pub data Oven {
  caller: TestClient,  // Who makes the owner's requests.
  path: Text,
  first_control: Control,  // The phone that it was registered with.
  itself: TestClient,      // A client that has its key.
  applied: Int = 0,        // The last edit that `update` took.
}

const default_size = capacity(8, 4, 3)

// This leaves out each size that's the default. Ann's phone is "ann-phone" unless it's given.
pub fn try_register(
  owner: TestClient,
  size: Capacity = default_size,
  phone: Text? = none,
) -> Reply {
  var body = json.object()
    .put("name", "{owner.name}'s oven")
    .put("phone", phone else "{owner.name}-phone")
    .put("functions", ["bake", "grill", "light", "timer", "clean", "service"])
  if size.slots != default_size.slots { body = body.put("slots", size.slots) }
  if size.phones_per_entry != default_size.phones_per_entry {
    body = body.put("phones_per_entry", size.phones_per_entry)
  }

  if size.functions_per_entry != default_size.functions_per_entry {
    body = body.put("functions_per_entry", size.functions_per_entry)
  }

  owner.post("/appliances", body.finish())
}

pub fn Oven.new(owner: TestClient, size: Capacity = default_size, phone: Text? = none) -> Oven {
  reply = try_register(owner, size, phone)
  Oven {
    caller: owner,
    path: "/appliances/{reply.text_at("id")}",
    first_control: decoded<Control>(reply.json_at("grants.0")),
    itself: as_user("{owner.name}'s oven").with_login(reply, token_at: "key"),
  }
}

// The same oven, with someone else making the owner's requests.
pub fn Oven.by(self, caller: TestClient) -> Oven { Oven { ..self, caller } }

pub fn Oven.with_idempotency_key(self, key: Str) -> Oven {
  @by(@caller.with_header("idempotency-key", key))
}

// `more` is what follows the appliance's own path.
pub fn Oven.get(self, more: Str = "") -> Reply { @caller.get("{@path}{more}") }
pub fn Oven.post(self, more: Str, body: Str) -> Reply { @caller.post("{@path}{more}", body) }
pub fn Oven.delete(self, more: Str = "") -> Reply { @caller.delete("{@path}{more}") }

// Grants

// Begins a body with a grant's times. It leaves out a start that's none.
pub fn times(from: Moment? = none, until: Moment? = none) -> json.Writer {
  body = json.object().put("until", until)
  if from is none { body } else { body.put("from", from) }
}

// The grant is a guest's, unless `fields` says otherwise. `functions` are separated by spaces.
pub fn Oven.try_grant_with(self, phone: Str, functions: Str, take fields: json.Writer) -> Reply {
  body = fields
    .put("holder", "{@caller.name}'s guest")
    .put("role", "guest")
    .put("phone", phone)
    .put("functions", functions.words().list())
  @post("/grants", body.finish())
}

pub fn Oven.try_grant(
  self,
  phone: Str,
  functions: Str,
  from: Moment? = none,
  until: Moment? = none,
) -> Reply {
  @try_grant_with(phone, functions, times(from, until))
}

// Returns the grant's id.
pub fn Oven.grant(
  self,
  phone: Str,
  functions: Str,
  from: Moment? = none,
  until: Moment? = none,
) -> Text {
  with_status(201, @try_grant(phone, functions, from, until)).text_at("id")
}

pub fn Oven.try_book(self, phone: Str, functions: Str, from: Moment?, until: Moment?) -> Reply {
  @try_grant_with(phone, functions, times(from, until).put("booked", true))
}

// Returns the booking's id.
pub fn Oven.book(self, phone: Str, functions: Str, from: Moment?, until: Moment?) -> Text {
  with_status(201, @try_book(phone, functions, from, until)).text_at("id")
}

pub fn Oven.try_withdraw(self, ids: [Text]) -> Reply {
  @post("/withdrawals", json.object().put("grants", ids).finish())
}

pub fn Oven.withdraw(self, ids: [Text]) { _ = with_status(200, @try_withdraw(ids)) }

pub fn ending_at(until: Moment?) -> Text { json.object().put("until", until).finish() }

pub fn Oven.try_move_end_with(self, id: Str, body: Str) -> Reply {
  @caller.patch("{@path}/grants/{id}", body)
}

pub fn Oven.try_move_end(self, id: Str, until: Moment?) -> Reply {
  @try_move_end_with(id, ending_at(until))
}

// Expects the move to change nothing that's shown but that grant's end.
pub fn Oven.move_end(self, id: Str, until: Moment?) -> GrantView {
  (before, was) = (@get().body, json.encode(@shown(id)))
  reply = with_status(200, @try_move_end(id, until))
  expect @get().body == before.replace(was, reply.body)
  moved = decoded<GrantView>(reply.body)
  expect moved.id == id and moved.until == until and without_end(reply.body) == without_end(was)
  moved
}

fn without_end(view: Str) -> List<Str> {
  view.split(',').filter(field => not field.starts_with(`"until":`))
}

// Expects the request to change nothing that's shown, and describes how it was refused.
pub fn Oven.refused_move_with(self, id: Str, body: Str) -> Text {
  before = @get().body
  reply = @try_move_end_with(id, body)
  expect @get().body == before
  refusal_in(reply)
}

pub fn Oven.refused_move(self, id: Str, until: Moment?) -> Text {
  @refused_move_with(id, ending_at(until))
}

// Owners and keys

// Returns the invitation's code.
pub fn Oven.invite(self) -> Text { @post("/invitation", "").text_at("code") }

pub fn Oven.try_add_owner(self, phone: Str, code: Text? = none) -> Reply {
  body = json.object().put("code", code).put("holder", @caller.name).put("phone", phone)
  @post("/owners", body.finish())
}

pub fn Oven.add_owner(self, phone: Str, code: Text? = none) -> Control {
  decoded<Control>(with_status(201, @try_add_owner(phone, code)).body)
}

pub fn Oven.try_remove_owner(self, member: Str) -> Reply { @delete("/owners/{member}") }

pub fn Oven.try_replace_key(self) -> Reply { @post("/key", "") }

// Returns the oven as it is once it has been given the key in this reply.
pub fn Oven.with_key_from(self, reply: Reply) -> Oven {
  Oven { ..self, itself: as_user(@itself.name).with_login(reply, token_at: "key") }
}

pub fn Oven.with_new_key(self) -> Oven { @with_key_from(@try_replace_key()) }

// The appliance's own calls

pub fn Oven.try_sync(self, applied: Int) -> Reply {
  @itself.post("/sync", json.object().put("applied", applied).finish())
}

pub fn Oven.sync(self, applied: Int) { _ = with_status(200, @try_sync(applied)) }

// Takes and confirms edits, and adds them to `edits`, until there are no more or a call fails.
// Returns whether it got to the end.
pub fn Oven.take_edits(edit self, edit edits: List<Text>) -> Bool {
  loop {
    reply = @try_sync(@applied)
    if reply.end is not :status(200) { return false }
    if reply.json_at("edit") == "null" { return true }
    edits.push(reply.json_at("edit"))
    @applied = reply.int_at("edit.number")
  }
}

// Takes and confirms every edit, and returns them.
pub fn Oven.update(edit self) -> List<Text> {
  var edits = List<Text>()
  expect @take_edits(edit edits)
  edits
}

// What owners are shown

// The reply is any that shows the whole appliance.
pub fn view_in(reply: Reply) -> ApplianceView { decoded<ApplianceView>(reply.body) }

pub fn grant_in(reply: Reply, id: Str) -> GrantView {
  view_in(reply).grants.first_where(view => view.id == id) else panic("there's no grant {id}")
}

pub fn statuses_in(reply: Reply, ids: [Text]) -> Text {
  ids.map(id => "{grant_in(reply, id).status.name}").join(" ")
}

pub fn Oven.shown(self, id: Str) -> GrantView { grant_in(@get(), id) }

// The grants' statuses once the oven has confirmed every edit.
pub fn Oven.settled(edit self, ids: [Text]) -> Text {
  _ = @update()
  statuses_in(@get(), ids)
}

pub fn Oven.shortage(self, query: Str = "") -> Shortage {
  decoded<Shortage>(@get("/waiting{query}").body)
}

// Returns the ids of the grants that are forecast to be waiting.
pub fn Oven.waiting_at(self, time: Moment) -> List<Text> {
  told = @shortage("?at={time}")
  expect told.ways.is_empty() and told.waiting.all(view => view.status is :waiting)
  ids_of(told.waiting)
}

pub fn waiting_in(reply: Reply) -> List<Text> {
  ids_of(view_in(reply).grants.filter(view => view.status is :waiting))
}

pub fn ids_of(grants: [GrantView]) -> List<Text> { grants.map(view => copy view.id) }

pub fn decoded<T: Json + Owned>(text: Str) -> T {
  json.decode<T>(text) catch e { panic("{e}") }
}

fn with_status(status: Int, take reply: Reply) -> Reply {
  expect reply.status() == status
  reply
}
