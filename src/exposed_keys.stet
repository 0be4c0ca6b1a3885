// Ends an appliance's key once the member who was shown it is no longer an owner.
import server/api_keys
import server/members { Members }
import server/saved_state { Tx }
import ./appliance { Appliance }

pub fn end_if_any(edit tx: Tx, id: Str, edit appliance: Appliance) {
  if not has_any(tx.members, id, appliance) { return }
  api_keys.revoke_team_keys(edit tx, id)
  appliance.end_key()
}

// A key is shown once, to its creator.
pub fn has_any(all: Members, id: Str, appliance: Appliance) -> Bool {
  api_keys.list(all, :team(id)).any(key => appliance.is_key_exposed(key.creator))
}
