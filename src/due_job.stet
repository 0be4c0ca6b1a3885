// The job that saves each start and end as it comes, though nobody calls.
import server/jobs
import server/saved_state { Tx }
import ./rows { record }
import ./state { State, database }

pub fn run() {
  jobs.when_due(database, state => state.appliances.times(it => it.expiry), catch_up)
}

// This has no caller, and shows nothing.
pub fn catch_up(edit state: State, edit tx: Tx, id: Str) {
  claim tx.now == old tx.now and tx.user_id == old tx.user_id
  claim if record(old state, id) is some(saved) {
    succeeds and record(state, id) is some(left) and left.is_advanced_from(saved, tx.now)
  }

  // It changes nothing else that only an owner may.
  claim if succeeds {
    record(old state, id) is some(saved)
      and record(state, id) is some(left)
      and left.key_id == saved.key_id
  }

  claim state.appliances.differs_only_at(old state.appliances, id)
  claim identical(state.invitations, old state.invitations)

  claim Tx.allow_when_full called

  tx.allow_when_full()
  var appliance = rows.load(state, id)
  appliance.catch_up(tx.now)
  rows.save(edit state, id, appliance)
}
