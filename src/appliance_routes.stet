// The routes by which owners register their appliances and look after them.
import error
import json { Json }
import server/api_keys
import server/auth
import server/http { Created, Reply, Request, Response, SignedIn }
import server/verbs { Verbs }
import ./access
import ./appliance { Appliance, Model }
import ./grant { Functions, Label }
import ./memory
import ./state { database }
import ./table { Capacity, EntrySize, Phone, SlotCount, manage }
import ./views

pub fn add_routes(edit router: http.Router<Text>) {
  router.write("POST /appliances", register)
  router.read("GET /appliances", list)
  router.read("GET /appliances/:id", show)
  router.write("POST /appliances/:id/key", replace_key)
  router.write("DELETE /appliances/:id", delete)
}

data Registration is Json {
  name: Label,
  phone: Phone,  // The owner's.
  holder: Label = "Owner",
  functions: Functions,
  slots: SlotCount = 8,
  phones_per_entry: EntrySize = 4,
  functions_per_entry: EntrySize = 3,
}

fn Registration.model(self) -> Model {
  error.check(
    not @functions.has(manage),
    "leave out manage, which is built in",
    "reserved_function",
  )
  capacity = Capacity {
    slots: @slots,
    phones_per_entry: @phones_per_entry,
    functions_per_entry: @functions_per_entry,
  }

  Model { name: @name, functions: @functions, capacity }
}

// The reply has the appliance's key, and that's the only time it's shown.
fn register(caller: SignedIn<Text>, request: Request, new: Registration) -> Response {
  model = new.model()
  token = auth.new_token()
  memory.write_addition(request, caller, (state, tx) => {
    id = tx.new_id()
    key = api_keys.add(edit tx, caller, "appliance", token, rights: :team(id))
    owner = grant.for_owner(tx.new_id(), tx.user_id, new.holder, new.phone)
    appliance = Appliance(model, key.id, owner)
    access.register(edit state, id, appliance)
    Created(views.of_appliance(id, appliance)).respond().with_token("key", token)
  })
}

data Summary is Json { id: Text, name: Text }
data Summaries is Json { appliances: List<Summary> }

fn list(caller: SignedIn<Text>, request: Request) -> Summaries {
  claim before access.viewed(_, member_id, _, _) { member_id == caller.id }

  now = Clock.now()
  database.read(request, state => {
    ids = state.appliances.all_with_key(it => it.owner, caller.id).keys()
    appliances =
      ids.map(id => Summary { id, name: access.viewed(state, caller.id, id, now).model.name })
    Summaries { appliances }
  })
}

fn show(caller: SignedIn<Text>, request: Request, id: Str) -> views.ApplianceView {
  claim before access.viewed(_, member_id, asked, _) { member_id == caller.id and asked == id }
  claim if succeeds {
    any access.viewed returned seen { result.shows(seen) }
  }

  now = Clock.now()
  database.read(request, state => views.of_appliance(id, access.viewed(state, caller.id, id, now)))
}

// The old key stops working at once. The table and its edit numbers carry on. This counts as
// taking access away, since an owner's removal may be waiting for the new key.
fn replace_key(caller: SignedIn<Text>, request: Request, id: Str) -> Response {
  token = auth.new_token()
  memory.write_taking_away(request, caller, (state, tx) => {
    var appliance = access.owned(state, tx, id)
    api_keys.revoke_team_keys(edit tx, id)
    key = api_keys.add(edit tx, caller, "appliance", token, rights: :team(id))
    appliance.replace_key(key.id)
    _ = access.save_owned(edit state, edit tx, id, appliance)
    http.empty(201).with_token("key", token)
  })
}

data Deletion is http.Query { abandon: Bool = false }

// The appliance keeps whatever its table holds, with nothing left to withdraw it. So this waits
// until only owners have access, unless it's told to abandon one that will never call again.
fn delete(caller: SignedIn<Text>, request: Request, id: Str, deletion: Deletion) -> Response {
  database.write(request, caller, (state, tx) => {
    appliance = access.owned(state, tx, id)
    if not deletion.abandon and not appliance.is_left_to_owners() {
      fail error.conflict("withdraw its grants first, and wait for it to confirm", "access_remains")
    }

    access.delete_owned(edit state, edit tx, id)
    http.empty(204)
  })
}
