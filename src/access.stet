// Who may do what. Handlers reach an appliance's row only through these functions.
import error
import server/api_keys
import server/http { SignedIn }
import server/private_rows { Private }
import server/saved_state { Tx }
import ./appliance { Appliance }
import ./state { State }

pub fn register(edit state: State, id: Str, take appliance: Appliance) {
  state.appliances.insert(id, Private(id, appliance))
}

// Someone else's appliance gets 404, as if it didn't exist.
pub fn owned(state: State, member_id: Str, id: Str) -> Appliance {
  claim if succeeds { result.is_owned_by(member_id) }

  stored = error.found(state.appliances.get(id))
  appliance = error.found(stored.read(private_rows.read_as(id)))
  if not appliance.is_owned_by(member_id) { fail error.not_found() }
  appliance
}

// Saves an owner's change, and returns the appliance as it then is.
pub fn change_owned(
  edit state: State,
  tx: Tx,
  id: Str,
  change: fn(edit Appliance) fails error.Error,
) -> Appliance {
  var appliance = owned(state, tx.user_id, id)
  change(edit appliance)
  state.appliances.put(id, Private(id, appliance))
  appliance
}

// The same for the appliance whose key the caller signed in with.
pub fn change_own_row(
  edit state: State,
  tx: Tx,
  caller: SignedIn<Text>,
  change: fn(edit Appliance) fails error.Error,
) -> Appliance {
  id = api_keys.team_of(tx.members, caller) else fail error.new(401, code: "key_revoked")
  stored = error.found(state.appliances.get(id))
  var appliance =
    copy (stored.read(private_rows.read_as(id)) else panic("a row is private to its id"))
  change(edit appliance)

  // Most calls find nothing to do, and those needn't write to the disk.
  changed = Private(id, appliance)
  if changed != stored { state.appliances.put(id, changed) }
  appliance
}
