// How a member who isn't an owner becomes one: by the code of an owner's invitation.
import error
import sha256
import server/saved_state { Tx }
import ./access
import ./appliance { Appliance }
import ./grant { Grant }
import ./rows { record }
import ./state { Invitation, State }

const lifetime = 24h

// Replaces any earlier invitation, and returns when this one ends.
pub fn invite(edit state: State, tx: Tx, id: Str, code: Str) -> Moment {
  _ = access.owned(state, tx, id)
  until = tx.now + lifetime
  state.invitations.put(id, Invitation {
    code_hash: sha256.sha256(code),
    inviter: tx.user_id,
    until,
  })

  until
}

// Uses up the appliance's invitation, and returns the appliance with its new owner.
pub fn accept(edit state: State, tx: Tx, id: Str, code: Str, owner: Grant) -> Appliance {
  proved require owner.role == :owner(tx.user_id)
  claim if succeeds {
    record(state, id) == result and state.invitations.row(id) is none
  }

  claim state.appliances.differs_only_at(old state.appliances, id)
  claim state.invitations.differs_only_at(old state.invitations, id)

  // It takes the right code, in time, and from someone who is still an owner.
  claim if succeeds {
    (old state).invitations.row(id) is some(used)
      and record(old state, id) is some(saved)
      and used.code_hash == sha256.sha256(code)
      and tx.now < used.until
      and saved.is_owned_by(used.inviter)
  }

  // The invitee adds only themselves, though that can unbook some grants.
  claim if succeeds {
    record(old state, id) is some(saved)
      and result.model == saved.model
      and result.key_id == saved.key_id
      and (saved.is_owned_by(tx.user_id)
        or grant.are_same_or_unbooked(
          result.live.filter(grant => grant.role != :owner(tx.user_id)),
          grant.left_at(saved.live, tx.now),
        ))
  }

  invitation = error.found(state.invitations.get(id))
  var appliance = rows.load(state, id)
  if invitation.code_hash != sha256.sha256(code) or not invitation.is_open(appliance, tx.now) {
    fail error.not_found()
  }

  state.invitations.remove(id)
  appliance = with_invitee(appliance, owner, tx.user_id, tx.now)
  rows.save(edit state, id, appliance)
  appliance
}

fn with_invitee(saved: Appliance, owner: Grant, member_id: Text, now: Moment) -> Appliance {
  proved require owner.role == :owner(member_id)
  claim if succeeds {
    result.model == saved.model and result.key_id == saved.key_id and result.link == saved.link
  }

  claim if succeeds and not saved.is_owned_by(member_id) {
    grant.are_same_or_unbooked(
      result.live.filter(grant => grant.role != :owner(member_id)),
      grant.left_at(saved.live, now),
    )
  }

  var appliance = copy saved
  appliance.catch_up(now)
  spec before = appliance
  prove before.live == grant.left_at(saved.live, now)
  prove if before.is_owned_by(member_id) { saved.is_owned_by(member_id) }
  appliance.add_owner(owner)
  prove if not before.is_owned_by(member_id) {
    grant.are_same_or_unbooked(
      appliance.live.filter(grant => grant.role != :owner(member_id)),
      before.live,
    )
  } by {
    only_the_last_is_theirs(before.live, appliance.live, member_id)
  }

  appliance
}

proof fn only_the_last_is_theirs(earlier: [Grant], later: [Grant], member_id: Text) {
  require later.size == earlier.size + 1 and later[earlier.size].role == :owner(member_id)
  require every at, grant in earlier {
    grant.role != :owner(member_id) and (later[at] == grant or later[at] == grant.unbooked())
  }

  claim later.filter(grant => grant.role != :owner(member_id)) == later[..earlier.size]
}
