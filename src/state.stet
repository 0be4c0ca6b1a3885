// The stored data, and the rules that every change to it has to pass.
import server/api_keys
import server/private_rows { Private }
import server/saved_state { Tx }
import server/store
import ./appliance { Appliance }
import ./grant
import ./growth

pub data ApplianceIndexes {
  owner: store.Index<Text>,
  expiry: store.Due,
  growth: store.Index<Int>,  // Its one key is 0, and its total is the bytes that rows may grow by.
  grown_size: store.Index<Int>,  // The bytes that each row may come to take.
}

pub ApplianceIndexes is store.Indexes<Text, Private<Appliance>> {
  fn add_keys(edit self, _id: Text, stored: Private<Appliance>) {
    for grant in stored.read_for_index(@owner).live {
      if grant.role is :owner(member_id) { @owner.add(member_id) }
    }

    @expiry.add(stored.read_for_index(@expiry).next_expiry())

    more = growth.still_to_come(stored.read_for_index(@growth))
    @growth.add_amount(0, more)
    @grown_size.add(growth.size_of(stored.read_for_index(@grown_size)) + more)
  }
}

// Lets whoever has its code become an owner, once.
pub data Invitation { code_hash: [u8; 32], inviter: Text, until: Moment }

pub fn Invitation.is_open(self, appliance: Appliance, now: Moment) -> Bool {
  now < @until and appliance.is_owned_by(@inviter)
}

// Each appliance's row is private to the appliance's own id, and access.stet says who may read it.
pub type State {
  pub appliances: store.Table<Text, Private<Appliance>, store.InMemory, ApplianceIndexes> =
    store.Table(),
  pub invitations: store.Table<Text, Invitation> = store.Table(),  // By appliance.
}

pub State is store.Tables

pub const database = saved_state.Database<State>.new()

const max_appliances_per_owner = 100

pub State is saved_state.Stored {
  keeps_members = true

  fn rules(before: State, after: State, edit tx: Tx) {
    State { appliances, invitations } = after  // A new table won't compile until it's listed here.

    by_owner = appliances.all_changes(before.appliances, (id, was, now) => match (was, now) {
      (some(earlier), some(later)) => {
        used = if invitations.has(id) { none } else { before.invitations.get(id) }
        keeps_to_owners(contents(earlier), contents(later), used, tx)
      }
      (some(only), none) | (none, some(only)) => contents(only).is_owned_by(tx.user_id)
      (none, none) => true
    })

    kept_by_owner = tx.keeps_rule("only an owner changes an appliance or its grants", by_owner)
    proved require kept_by_owner

    by_appliance = appliances.all_changes(before.appliances, (_, was, now) => {
      (some(earlier), some(later)) = (was, now) else return true
      contents(later).link == contents(earlier).link
        or (contents(earlier).key_id is some(key_id) and tx.user_id == "key:{key_id}")
    })

    tx.guard_rule("only the appliance takes an edit or confirms one", by_appliance)

    key_is_private = appliances.all_changes(before.appliances, (id, was, now) => {
      api_keys.list(tx.members, :team(id)).all(key => {
        later = now else return false
        key.id == contents(later).key_id
          and is_known_only_to_owners(key, contents(was else later), contents(later))
      })
    })

    tx.guard_rule("only an appliance's owners have been shown a key that works", key_is_private)

    invited_by_owner = invitations.all_changes(before.invitations, (id, _, now) => {
      invitation = now else return true
      stored = appliances.get(id) else return false
      invitation.inviter == tx.user_id and contents(stored).is_owned_by(tx.user_id)
    })

    kept_invited_by_owner = tx.keeps_rule("only an owner invites another", invited_by_owner)
    proved require kept_invited_by_owner

    within_quota = appliances.all_changes(before.appliances, (_, _, now) => {
      stored = now else return true
      contents(stored).live.all(grant => {
        :owner(member_id) = grant.role else return true
        appliances.count_by(it => it.owner, member_id) <= max_appliances_per_owner
      })
    })

    tx.guard_rule(
      "a member owns at most 100 appliances",
      within_quota,
      message: "A member can own at most 100 appliances.",
    )
  }
}

// Anyone else's change may only take the starts and ends that are due, and make them an owner if it
// has `used` up an invitation, which can unbook some grants. The server itself may also end a key,
// but can't replace one.
fn keeps_to_owners(earlier: Appliance, later: Appliance, used: Invitation?, tx: Tx) -> Bool {
  if earlier.is_owned_by(tx.user_id) { return true }
  unexpired = grant.left_at(earlier.live, tx.now)
  keeps_grants = if used is some(invitation) and invitation.is_open(earlier, tx.now) {
    grant.are_same_or_unbooked(
      later.live.filter(grant => grant.role != :owner(tx.user_id)),
      unexpired,
    )
  } else {
    later.live == unexpired or later.live == earlier.live
  }

  keeps_grants
    and later.model == earlier.model
    and (later.key_id == earlier.key_id or (tx.user_id == "" and later.key_id is none))
}

// A key is shown once, to its creator. If they aren't known, it may have been any of the owners.
fn is_known_only_to_owners(key: api_keys.Key, earlier: Appliance, later: Appliance) -> Bool {
  if key.creator is some(member_id) { return later.is_owned_by(member_id) }
  earlier.live.all(grant => if grant.role is :owner(id) { later.is_owned_by(id) } else { true })
}

// Only the rules may call this, as a claim in main.stet says.
fn contents(stored: Private<Appliance>) -> read Appliance {
  stored.read(private_rows.read_as(stored.owner)) else panic("a row's owner can read it")
}
