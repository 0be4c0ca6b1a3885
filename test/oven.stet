// An appliance on the built server, and the requests that the scripts make about it. A request
// fails the script if it's refused, unless its name begins with `try_`.
import json { Json }
import web
import ./built

pub data Grant is Json { id: Text, member: Text?, phone: Text, booked: Bool, status: Text }
pub data Entry is Json { phones: List<Text> }

pub data View is Json {
  grants: List<Grant>,
  confirmed_table: List<Entry?>,
  needs_key: Bool,
  out_of_step: Bool,
}

pub data Way is Json { withdraw: List<Text>, lets_in: List<Text> }
pub data Shortage is Json { waiting: List<Grant>, ways: List<Way> }

data Registered is Json { id: Text, key: Text }
data Replaced is Json { key: Text }
data Invitation is Json { code: Text }
data Edit is Json { number: Int }
data Instruction { next: Edit? }
Instruction is Json { next as "edit" }

pub const kitchen_functions: List<Text> = ["bake", "light", "grill", "service"]

// As many functions as an appliance may have, with names as long as they may be.
pub const longest_functions = List.filled_by(63, i => i.zero_pad(32))

pub fn longest_phone(number: Int) -> Text { number.zero_pad(64) }

pub type Table = default | two_slots | largest

// `owner` makes the owner's requests, and `itself` has the appliance's key.
pub data Oven { owner: web.Client, id: Text, itself: web.Client, applied: Int = 0 }

pub fn Oven.new(
  owner: web.Client,
  size: Table,
  functions: [Text] = longest_functions,
  phone: Str = "ann-phone",
) -> Oven {
  named = json.object().put("name", "Oven").put("phone", phone).put("functions", functions)
  body = match size {
    :default => named
    :two_slots => named.put("slots", 2)
    :largest => named.put("slots", 32).put("phones_per_entry", 8).put("functions_per_entry", 8)
  }

  registered = owner.post_json<Registered>("/appliances", body.finish())
  Oven { owner, id: registered.id, itself: built.client(registered.key) }
}

// The body of a request for a grant.
pub data Wish {
  holder: Text = "Guest",
  role: Text = "guest",
  phone: Text,
  functions: List<Text>,
  from: Moment? = none,
  until: Moment? = none,
  booked: Bool = false,
}

pub Wish is Json { writes_null = true }

pub fn large_wish(number: Int) -> Wish {
  Wish { phone: longest_phone(number), functions: longest_functions }
}

// Returns the grant's id.
pub fn Oven.grant(self, wish: Wish) -> Text {
  @owner.post_json<Grant>("/appliances/{@id}/grants", json.encode(wish)).id
}

pub fn Oven.try_grant(self, wish: Wish) -> u16? {
  built.try_post(@owner, "/appliances/{@id}/grants", json.encode(wish))
}

pub fn Oven.with_idempotency_key(self, key: Str) -> Oven {
  Oven { ..self, owner: web.Client { ..@owner, headers: [("idempotency-key", key)] } }
}

pub fn Oven.withdraw(self, ids: [Text]) {
  body = json.object().put("grants", ids).finish()
  _ = @owner.post_json<View>("/appliances/{@id}/withdrawals", body)
}

pub fn Oven.move_end(self, id: Str, until: Moment) {
  _ = @owner.request("/appliances/{@id}/grants/{id}", web.Request {
    method: "PATCH",
    body: :json(json.object().put("until", until).finish()),
  })
}

// Puts another phone of the owner's in control.
pub fn Oven.add_phone(self, phone: Str) {
  body = json.object().put("holder", "Ann").put("phone", phone)
  _ = @owner.post_json<Grant>("/appliances/{@id}/owners", body.finish())
}

// Makes Bea a second owner, and returns the id of her control.
pub fn Oven.share_with(self, bea: web.Client) -> Text {
  code = @owner.post_json<Invitation>("/appliances/{@id}/invitation", "\{}").code
  body = json.object().put("holder", "Bea").put("phone", "bea-phone").put("code", code)
  bea.post_json<Grant>("/appliances/{@id}/owners", body.finish()).id
}

pub fn Oven.remove_owner(self, control: Str) {
  member = @shown(control).member else panic("that's not an owner's grant")
  _ = @owner.request("/appliances/{@id}/owners/{member}", web.Request { method: "DELETE" })
}

// The appliance is given the new key.
pub fn Oven.replace_key(edit self, by: web.Client) {
  @itself = built.client(by.post_json<Replaced>("/appliances/{@id}/key", "\{}").key)
}

pub fn Oven.try_sync(self, applied: Int) -> u16? {
  built.try_post(@itself, "/sync", report_of(applied))
}

// Takes and confirms edits until there are no more.
pub fn Oven.update(edit self) {
  while @itself.post_json<Instruction>("/sync", report_of(@applied)).next is some(next) {
    @applied = next.number
  }
}

fn report_of(applied: Int) -> Text { json.object().put("applied", applied).finish() }

pub fn Oven.view(self) -> View { @owner.get_json<View>("/appliances/{@id}") }

pub fn Oven.shown(self, id: Str) -> Grant {
  @view().grants.first_where(grant => grant.id == id) else panic("there's no grant {id}")
}

pub fn Oven.expect_status(self, id: Str, status: Str) {
  grant = @shown(id)
  if grant.status != status { panic("the grant for {grant.phone} is {grant.status}") }
}

pub fn Oven.shortage(self) -> Shortage { @owner.get_json<Shortage>("/appliances/{@id}/waiting") }

pub fn Oven.ways_for(self, id: Str) -> List<Way> {
  @owner.get_json<Shortage>("/appliances/{@id}/waiting?grant={id}").ways
}

pub fn Oven.waiting_at(self, time: Moment) -> List<Grant> {
  @owner.get_json<Shortage>("/appliances/{@id}/waiting?at={time}").waiting
}
