// Who may do what. Handlers reach an appliance's row only through these functions.
import error
import sha256
import server/api_keys
import server/http { SignedIn }
import server/members { Members }
import server/private_rows { Private }
import server/saved_state { Tx }
import ./appliance { Appliance }
import ./grant { Grant }
import ./state { Invitation, State }

// The appliance that's stored under this id.
pub spec fn record(state: State, id: Str) -> Appliance? {
  stored = try state.appliances.row(id)
  stored.read(private_rows.read_as(id))
}

pub fn register(edit state: State, id: Str, take appliance: Appliance) {
  claim if succeeds { record(state, id) == old appliance }

  state.appliances.insert(id, Private(id, appliance))
}

// Returns the appliance for a read. Someone else's gets 404, as if it didn't exist. Its grants
// start and expire on time even if the job that saves that is late. But only a change undoes a
// start when the clock is set back, since a change's time may stand still while `now` goes back.
pub fn viewed(state: State, member_id: Str, id: Str, now: Moment) -> Appliance {
  claim if succeeds { result.is_owned_by(member_id) }
  claim succeeds == (record(state, id) is some(saved) and saved.is_owned_by(member_id))
  claim if succeeds {
    record(state, id) is some(saved)
      and result.is_advanced_if_due_from(saved, now)
      and result.link == saved.link
      and result.finished == saved.finished
  }

  var appliance = load_owned(state, member_id, id)
  if appliance.is_due(now) { appliance.advance_to(now) }
  appliance
}

// Returns the appliance for an owner to change and pass to `save_owned`. Someone else's gets 404.
// It has caught up with the change's time, even if the clock has been set back.
pub fn owned(state: State, tx: Tx, id: Str) -> Appliance {
  claim if succeeds { result.is_owned_by(tx.user_id) }
  claim succeeds == (record(state, id) is some(saved) and saved.is_owned_by(tx.user_id))
  claim if succeeds {
    record(state, id) is some(saved) and result.is_advanced_from(saved, tx.now)
  }

  var appliance = load_owned(state, tx.user_id, id)
  appliance.catch_up(tx.now)
  appliance
}

// Like `owned`, but it has the grants and the plan that `viewed` shows, so a clock that has been
// set back doesn't change them. A withdrawal starts from this, so that a way does what it said.
pub fn owned_as_viewed(state: State, tx: Tx, id: Str) -> Appliance {
  claim if succeeds { result.is_owned_by(tx.user_id) }
  claim succeeds == (record(state, id) is some(saved) and saved.is_owned_by(tx.user_id))
  claim if succeeds {
    record(state, id) is some(saved) and result.is_advanced_if_due_from(saved, tx.now)
  }

  var appliance = load_owned(state, tx.user_id, id)
  if appliance.is_due(tx.now) { appliance.catch_up(tx.now) }
  appliance
}

// Saves an owner's change, and returns the appliance as it then is.
pub fn save_owned(edit state: State, edit tx: Tx, id: Str, take changed: Appliance) -> Appliance {
  claim if succeeds {
    record(state, id) == result and result.live == (old changed).live
  }

  claim succeeds == (record(old state, id) is some(saved) and saved.is_owned_by(old tx.user_id))
  claim state.appliances.differs_only_at(old state.appliances, id)
  claim identical(state.invitations, old state.invitations) and tx.user_id == old tx.user_id

  // Someone who is no longer an owner mustn't see the appliance by repeating an old request.
  for grant in load_owned(state, tx.user_id, id).live {
    if grant.role is :owner(member_id) and not changed.is_owned_by(member_id) {
      tx.withhold_stored_responses(member_id)
    }
  }

  var appliance = changed
  end_key_if_exposed(edit tx, id, edit appliance)
  save(edit state, id, appliance)
  appliance
}

fn end_key_if_exposed(edit tx: Tx, id: Str, edit appliance: Appliance) {
  if not has_exposed_key(tx.members, id, appliance) { return }
  api_keys.revoke_team_keys(edit tx, id)
  appliance.end_key()
}

// A key is shown once, to its creator.
fn has_exposed_key(all: Members, id: Str, appliance: Appliance) -> Bool {
  api_keys.list(all, :team(id)).any(key => appliance.is_key_exposed(key.creator))
}

pub fn delete_owned(edit state: State, edit tx: Tx, id: Str) {
  _ = owned(state, tx, id)
  state.appliances.remove(id)
  state.invitations.remove(id)
  api_keys.revoke_team_keys(edit tx, id)
}

const invitation_lifetime = 24h

// Replaces any earlier invitation, and returns when this one ends.
pub fn invite(edit state: State, tx: Tx, id: Str, code: Str) -> Moment {
  _ = owned(state, tx, id)
  until = tx.now + invitation_lifetime
  state.invitations.put(id, Invitation {
    code_hash: sha256.sha256(code),
    inviter: tx.user_id,
    until,
  })

  until
}

// Uses up the appliance's invitation, and returns the appliance with its new owner.
pub fn accept_invitation(edit state: State, tx: Tx, id: Str, code: Str, owner: Grant) -> Appliance {
  proved require owner.role == :owner(tx.user_id)
  claim if succeeds {
    record(state, id) == result and state.invitations.row(id) is none
  }

  claim state.appliances.differs_only_at(old state.appliances, id)
  claim state.invitations.differs_only_at(old state.invitations, id)

  // It takes the right code, in time, and from someone who is still an owner.
  claim if succeeds {
    (old state).invitations.row(id) is some(used)
      and record(old state, id) is some(saved)
      and used.code_hash == sha256.sha256(code)
      and tx.now < used.until
      and saved.is_owned_by(used.inviter)
  }

  // The invitee adds only themselves, though that can unbook some grants.
  claim if succeeds {
    record(old state, id) is some(saved)
      and result.model == saved.model
      and result.key_id == saved.key_id
      and (saved.is_owned_by(tx.user_id)
        or grant.are_same_or_unbooked(
          result.live.filter(grant => grant.role != :owner(tx.user_id)),
          grant.left_at(saved.live, tx.now),
        ))
  }

  invitation = error.found(state.invitations.get(id))
  var appliance = load(state, id)
  if invitation.code_hash != sha256.sha256(code) or not invitation.is_open(appliance, tx.now) {
    fail error.not_found()
  }

  state.invitations.remove(id)
  appliance = with_invitee(appliance, owner, tx.user_id, tx.now)
  save(edit state, id, appliance)
  appliance
}

fn with_invitee(saved: Appliance, owner: Grant, member_id: Text, now: Moment) -> Appliance {
  proved require owner.role == :owner(member_id)
  claim if succeeds {
    result.model == saved.model and result.key_id == saved.key_id and result.link == saved.link
  }

  claim if succeeds and not saved.is_owned_by(member_id) {
    grant.are_same_or_unbooked(
      result.live.filter(grant => grant.role != :owner(member_id)),
      grant.left_at(saved.live, now),
    )
  }

  var appliance = copy saved
  appliance.catch_up(now)
  spec before = appliance
  prove before.live == grant.left_at(saved.live, now)
  prove if before.is_owned_by(member_id) { saved.is_owned_by(member_id) }
  appliance.add_owner(owner)
  prove if not before.is_owned_by(member_id) {
    grant.are_same_or_unbooked(
      appliance.live.filter(grant => grant.role != :owner(member_id)),
      before.live,
    )
  } by {
    only_the_last_is_theirs(before.live, appliance.live, member_id)
  }

  appliance
}

proof fn only_the_last_is_theirs(earlier: [Grant], later: [Grant], member_id: Text) {
  require later.size == earlier.size + 1 and later[earlier.size].role == :owner(member_id)
  require every at, grant in earlier {
    grant.role != :owner(member_id) and (later[at] == grant or later[at] == grant.unbooked())
  }

  claim later.filter(grant => grant.role != :owner(member_id)) == later[..earlier.size]
}

// Takes a report by the appliance whose key the caller signed in with, and returns its new record.
pub fn sync(edit state: State, tx: Tx, caller: SignedIn<Text>, applied: Int) -> Appliance {
  claim before api_keys.team_of(_, signed_in) { identical(signed_in, caller) }
  claim before Appliance.sync(loaded, _, _) {
    last api_keys.team_of(_, _) returned some(id) and record(old state, id) == loaded
  }

  claim if succeeds {
    any Appliance.sync(synced, reported, now) returned _ {
      synced == result and reported == applied and now == tx.now
    }
  }

  claim if succeeds {
    last api_keys.team_of(_, _) returned some(id) and record(state, id) == result
  }

  id = api_keys.team_of(tx.members, caller) else fail error.new(401, code: "key_revoked")
  var appliance = load(state, id)
  appliance.sync(applied, tx.now)
  save(edit state, id, appliance)
  appliance
}

// This is for a job, so it has no caller, and shows nothing.
pub fn catch_up(edit state: State, edit tx: Tx, id: Str) {
  claim tx.now == old tx.now and tx.user_id == old tx.user_id
  claim if record(old state, id) is some(saved) {
    succeeds and record(state, id) is some(left) and left.is_advanced_from(saved, tx.now)
  }

  // It changes nothing else that only an owner may.
  claim if succeeds {
    record(old state, id) is some(saved)
      and record(state, id) is some(left)
      and left.key_id == saved.key_id
  }

  claim state.appliances.differs_only_at(old state.appliances, id)
  claim identical(state.invitations, old state.invitations)

  claim Tx.allow_when_full called

  tx.allow_when_full()
  var appliance = load(state, id)
  appliance.catch_up(tx.now)
  save(edit state, id, appliance)
}

// The appliances whose keys outlasted the owners who were shown them, under an earlier release.
pub fn with_exposed_keys(state: State, all: Members) -> List<Text> {
  state.appliances.all().keys().filter(id => has_exposed_key(all, id, load(state, id)))
}

// This is for the server's start, so it has no caller, and shows nothing.
pub fn end_exposed_key(edit state: State, edit tx: Tx, id: Str) {
  claim Tx.allow_when_full called

  tx.allow_when_full()
  var appliance = load(state, id)
  appliance.catch_up(tx.now)
  end_key_if_exposed(edit tx, id, edit appliance)
  save(edit state, id, appliance)
}

fn load_owned(state: State, member_id: Str, id: Str) -> Appliance {
  appliance = load(state, id)
  if not appliance.is_owned_by(member_id) { fail error.not_found() }
  appliance
}

fn load(state: State, id: Str) -> Appliance {
  claim if succeeds { record(state, id) == result } else { record(state, id) is none }

  stored = error.found(state.appliances.get(id))
  stored.read(private_rows.read_as(id)) else panic("a row is private to its id")
}

// Most of an appliance's calls change nothing, and those needn't write to the disk.
fn save(edit state: State, id: Str, appliance: Appliance) {
  claim record(state, id) == appliance
  claim state.appliances.differs_only_at(old state.appliances, id)

  changed = Private(id, copy appliance)
  if state.appliances.get(id) != changed { state.appliances.put(id, changed) }
}
