// Proves that someone else's appliance can't be told from one that doesn't exist. Nothing calls
// this code. It covers the routes that name an appliance, each of which gets it from `viewed`,
// `owned`, `owned_as_viewed` or an invitation.
import error
import sha256
import server/private_rows { Private }
import server/saved_state { Tx }
import ./access
import ./appliance { Appliance }
import ./grant { Label }
import ./invitations
import ./rows
import ./state { State }
import ./table { Phone }

pub type Attempt =
  | read(Moment)
  | change
  | withdrawal
  | join(code: Text, holder: Label, phone: Phone)

type Outcome = got(Appliance) | refused(error.Error)

fn outcome_of(state: State, tx: Tx, id: Str, attempt: Attempt) -> Outcome {
  found = match attempt {
    :read(now) => access.viewed(state, tx.user_id, id, now)
    :change => access.owned(state, tx, id)
    :withdrawal => access.owned_as_viewed(state, tx, id)
    :join(code, holder, phone) => {
      var draft = copy state

      // allow(lost-edit): each try starts from the same state.
      invitations.accept(edit draft, tx, id, code, grant.for_owner("", tx.user_id, holder, phone))
    }
  } catch refusal {
    return :refused(refusal)
  }

  :got(found)
}

// Adding, changing or deleting an appliance makes no difference to what a stranger gets or how
// they're refused, whichever appliance they ask for, unless they have its invitation's code.
pub fn a_stranger_learns_nothing(
  edit state: State,
  tx: Tx,
  asked_id: Str,
  attempt: Attempt,
  hidden_id: Str,
  other: Appliance?,
) -> ProofOnly<Bool> fails nothing {
  claim result

  spec is_stranger =
    is_closed_to(rows.record(state, hidden_id), tx.user_id) and is_closed_to(other, tx.user_id)
  if attempt is :join(code, _, _)
      and state.invitations.get(hidden_id)?.code_hash == sha256.sha256(code) {
    return proof_only(true)
  }

  before = outcome_of(state, tx, asked_id, attempt)
  match other {
    some(appliance) => state.appliances.put(hidden_id, Private(hidden_id, copy appliance))
    none => state.appliances.remove(hidden_id)
  }

  after = outcome_of(state, tx, asked_id, attempt)
  proof_only(if is_stranger { identical(before, after) })
}

// This doesn't call `is_owned_by`, or a mistake there would change the rule along with the code.
spec fn is_closed_to(appliance: Appliance?, member_id: Str) -> Bool {
  held = appliance else return true
  every grant in held.live { not (grant.role is :owner(id) and id == member_id) }
}
