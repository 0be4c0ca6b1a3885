// The stored data, and the rules that every change to it has to pass.
import server/private_rows { Private }
import server/saved_state { Tx }
import server/store
import ./appliance { Appliance }

pub data ApplianceIndexes { owner: store.Index<Text>, expiry: store.Due }

pub ApplianceIndexes is store.Indexes<Text, Private<Appliance>> {
  fn add_keys(edit self, _id: Text, stored: Private<Appliance>) {
    for grant in stored.read_for_index(@owner).live {
      if grant.role is :owner(member_id) { @owner.add(member_id) }
    }

    @expiry.add(stored.read_for_index(@expiry).next_expiry())
  }
}

// Each row is private to the appliance's own id, and access.stet says who may read it.
pub type State {
  pub appliances: store.Table<Text, Private<Appliance>, store.InMemory, ApplianceIndexes> =
    store.Table(),
}

pub State is store.Tables

pub const database = saved_state.Database<State>.new()

const max_appliances_per_owner = 100

pub State is saved_state.Stored {
  keeps_members = true

  fn rules(before: State, after: State, edit tx: Tx) {
    State { appliances } = after  // A new table won't compile until it's listed here.

    by_owner = appliances.all_changes(before.appliances, (_, was, now) => match (was, now) {
      (some(earlier), some(later)) => keeps_to_owners(contents(earlier), contents(later), tx)
      (some(only), none) | (none, some(only)) => contents(only).is_owned_by(tx.user_id)
      (none, none) => true
    })

    tx.guard_rule("only an owner changes an appliance or its grants", by_owner)

    by_appliance = appliances.all_changes(before.appliances, (_, was, now) => {
      (some(earlier), some(later)) = (was, now) else return true
      contents(later).link == contents(earlier).link
        or tx.user_id == "key:{contents(earlier).key_id}"
    })

    tx.guard_rule("only the appliance takes an edit or confirms one", by_appliance)

    within_quota = appliances.all_changes(before.appliances, (_, _, now) => {
      stored = now else return true
      contents(stored).live.all(grant => {
        :owner(member_id) = grant.role else return true
        appliances.count_by(it => it.owner, member_id) <= max_appliances_per_owner
      })
    })

    tx.guard_rule(
      "a member owns at most 100 appliances",
      within_quota,
      message: "A member can own at most 100 appliances.",
    )
  }
}

// Anyone else's change may only drop the grants that have expired.
fn keeps_to_owners(earlier: Appliance, later: Appliance, tx: Tx) -> Bool {
  if earlier.is_owned_by(tx.user_id) { return true }
  later.live == earlier.live.filter(grant => not grant.has_expired(tx.now))
    and later.model == earlier.model
    and later.key_id == earlier.key_id
}

// Only the rules may call this, as a claim in main.stet says.
fn contents(stored: Private<Appliance>) -> read Appliance {
  stored.read(private_rows.read_as(stored.owner)) else panic("a row's owner can read it")
}
