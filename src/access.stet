// Who may do what with an appliance: its owners, and the appliance itself. invitations.stet has the
// one thing that anyone else may do.
import error
import server/api_keys
import server/http { SignedIn }
import server/private_rows { Private }
import server/saved_state { Tx }
import ./appliance { Appliance }
import ./exposed_keys
import ./rows { record }
import ./state { State }

pub fn register(edit state: State, id: Str, take appliance: Appliance) {
  claim if succeeds { record(state, id) == old appliance }

  state.appliances.insert(id, Private(id, appliance))
}

// Returns the appliance for a read. Someone else's gets 404, as if it didn't exist. Its grants
// start and expire on time even if the job that saves that is late. But only a change undoes a
// start when the clock is set back, since a change's time may stand still while `now` goes back.
pub fn viewed(state: State, member_id: Str, id: Str, now: Moment) -> Appliance {
  claim if succeeds { result.is_owned_by(member_id) }
  claim succeeds == (record(state, id) is some(saved) and saved.is_owned_by(member_id))
  claim if succeeds {
    record(state, id) is some(saved)
      and result.is_advanced_if_due_from(saved, now)
      and result.link == saved.link
      and result.finished == saved.finished
  }

  var appliance = load_owned(state, member_id, id)
  if appliance.is_due(now) { appliance.advance_to(now) }
  appliance
}

// Returns the appliance for an owner to change and pass to `save_owned`. Someone else's gets 404.
// It has caught up with the change's time, even if the clock has been set back.
pub fn owned(state: State, tx: Tx, id: Str) -> Appliance {
  claim if succeeds { result.is_owned_by(tx.user_id) }
  claim succeeds == (record(state, id) is some(saved) and saved.is_owned_by(tx.user_id))
  claim if succeeds {
    record(state, id) is some(saved) and result.is_advanced_from(saved, tx.now)
  }

  var appliance = load_owned(state, tx.user_id, id)
  appliance.catch_up(tx.now)
  appliance
}

// Like `owned`, but it has the grants and the plan that `viewed` shows, so a clock that has been
// set back doesn't change them. A withdrawal starts from this, so that a way does what it said.
pub fn owned_as_viewed(state: State, tx: Tx, id: Str) -> Appliance {
  claim if succeeds { result.is_owned_by(tx.user_id) }
  claim succeeds == (record(state, id) is some(saved) and saved.is_owned_by(tx.user_id))
  claim if succeeds {
    record(state, id) is some(saved) and result.is_advanced_if_due_from(saved, tx.now)
  }

  var appliance = load_owned(state, tx.user_id, id)
  if appliance.is_due(tx.now) { appliance.catch_up(tx.now) }
  appliance
}

// Saves an owner's change, and returns the appliance as it then is.
pub fn save_owned(edit state: State, edit tx: Tx, id: Str, take changed: Appliance) -> Appliance {
  claim if succeeds {
    record(state, id) == result and result.live == (old changed).live
  }

  claim succeeds == (record(old state, id) is some(saved) and saved.is_owned_by(old tx.user_id))
  claim state.appliances.differs_only_at(old state.appliances, id)
  claim identical(state.invitations, old state.invitations) and tx.user_id == old tx.user_id

  // Someone who is no longer an owner mustn't see the appliance by repeating an old request.
  for grant in load_owned(state, tx.user_id, id).live {
    if grant.role is :owner(member_id) and not changed.is_owned_by(member_id) {
      tx.withhold_stored_responses(member_id)
    }
  }

  var appliance = changed
  exposed_keys.end_if_any(edit tx, id, edit appliance)
  rows.save(edit state, id, appliance)
  appliance
}

pub fn delete_owned(edit state: State, edit tx: Tx, id: Str) {
  _ = owned(state, tx, id)
  state.appliances.remove(id)
  state.invitations.remove(id)
  api_keys.revoke_team_keys(edit tx, id)
}

// Takes a report by the appliance whose key the caller signed in with, and returns its new record.
pub fn sync(edit state: State, tx: Tx, caller: SignedIn<Text>, applied: Int) -> Appliance {
  claim before api_keys.team_of(_, signed_in) { identical(signed_in, caller) }
  claim before Appliance.sync(loaded, _, _) {
    last api_keys.team_of(_, _) returned some(id) and record(old state, id) == loaded
  }

  claim if succeeds {
    any Appliance.sync(synced, reported, now) returned _ {
      synced == result and reported == applied and now == tx.now
    }
  }

  claim if succeeds {
    last api_keys.team_of(_, _) returned some(id) and record(state, id) == result
  }

  id = api_keys.team_of(tx.members, caller) else fail error.new(401, code: "key_revoked")
  var appliance = rows.load(state, id)
  appliance.sync(applied, tx.now)
  rows.save(edit state, id, appliance)
  appliance
}

fn load_owned(state: State, member_id: Str, id: Str) -> Appliance {
  appliance = rows.load(state, id)
  if not appliance.is_owned_by(member_id) { fail error.not_found() }
  appliance
}
