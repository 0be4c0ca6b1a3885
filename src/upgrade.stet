// What the server does to an earlier release's data as it starts.
import server/members { Members }
import server/rules
import server/saved_state { Tx }
import ./exposed_keys
import ./rows
import ./state { State, database }

// A key used to outlast the owner who was shown it.
pub fn end_exposed_keys() {
  for id in with_exposed_keys(database.state(), database.members()) {
    database.change(rules.no_caller(), (state, tx) => end_exposed_key(edit state, edit tx, id))
  }
}

fn with_exposed_keys(state: State, all: Members) -> List<Text> {
  state.appliances.all().keys().filter(id => exposed_keys.has_any(all, id, rows.load(state, id)))
}

// This has no caller, and shows nothing.
fn end_exposed_key(edit state: State, edit tx: Tx, id: Str) {
  claim Tx.allow_when_full called

  tx.allow_when_full()
  var appliance = rows.load(state, id)
  appliance.catch_up(tx.now)
  exposed_keys.end_if_any(edit tx, id, edit appliance)
  rows.save(edit state, id, appliance)
}
