// These tests break each rule in `State.rules` on purpose. The routes never do, so nothing else
// would notice if a rule were weakened or removed.
import error
import ./samples { guest, oven, owner }

// Returns whether the rules let `user_id` make this edit, when Ann owns the appliance "oven".
fn is_allowed(user_id: Str, make_edit: fn(edit State)) -> Bool {
  var before = State {}
  register(edit before, "oven")
  change_oven(edit before, appliance => appliance.add_grant(guest("a", "bo", "bake")))
  invite(edit before, "ann", Moment.epoch() + 1h)
  var after = copy before, tx = saved_state.fake_tx(user_id, Moment.epoch())
  make_edit(edit after)
  saved_state.run_rules(before, after, edit tx)
  tx.broken_rule is none
}

fn register(edit state: State, id: Str) { state.appliances.insert(id, Private(id, oven())) }

fn invite(edit state: State, inviter: Str, until: Moment) {
  state.invitations.put("oven", Invitation { code_hash: [0; 32], inviter, until })
}

fn change_oven(edit state: State, change: fn(edit Appliance) fails error.Error) {
  var appliance = copy contents(state.appliances.get("oven") else panic("there's an oven"))
  change(edit appliance) catch e { panic("the change was refused: {e}") }
  state.appliances.put("oven", Private("oven", appliance))
}

test "only an owner adds a grant" {
  for user_id in ["ann", "bo", "key:oven-key", ""] {
    is_saved = is_allowed(user_id, state => {
      change_oven(edit state, appliance => appliance.add_grant(guest("b", "cy", "bake")))
    })

    expect is_saved == (user_id == "ann")
  }
}

test "only an owner ends a grant early" {
  for user_id in ["ann", "bo", "key:oven-key", ""] {
    is_saved = is_allowed(user_id, state => {
      change_oven(edit state, appliance => appliance.withdraw(["a"], Moment.epoch()))
    })

    expect is_saved == (user_id == "ann")
  }
}

test "only an owner replaces the key" {
  for user_id in ["ann", "bo", "key:oven-key", ""] {
    is_saved = is_allowed(
      user_id,
      state => change_oven(edit state, appliance => appliance.replace_key("new")),
    )
    expect is_saved == (user_id == "ann")
  }
}

test "only an owner or the server itself ends the key" {
  for user_id in ["ann", "bo", "key:oven-key", ""] {
    is_saved =
      is_allowed(user_id, state => change_oven(edit state, appliance => appliance.end_key()))
    expect is_saved == (user_id is "ann" | "")
  }
}

test "a key can't outlast whoever was shown it, or any owner if that isn't known" {
  var both = oven()
  both.add_owner(owner("bo"))
  var without_ann = copy both
  without_ann.withdraw(["ann"], Moment.epoch())

  creators: List<Text?> = ["ann", "bo", none]
  for creator in creators {
    key = api_keys.Key { id: "oven-key", label: "appliance", created_at: Moment.epoch(), creator }
    expect is_known_only_to_owners(key, both, both)
    expect is_known_only_to_owners(key, both, without_ann) == (creator == "bo")
  }
}

test "only the appliance takes an edit" {
  for user_id in ["ann", "key:oven-key", "key:other", ""] {
    is_saved = is_allowed(
      user_id,
      state => change_oven(edit state, appliance => appliance.sync(0, Moment.epoch())),
    )
    expect is_saved == (user_id == "key:oven-key")
  }
}

test "only the appliance puts itself out of step" {
  for user_id in ["ann", "key:oven-key", "key:other", ""] {
    is_saved = is_allowed(
      user_id,
      state => change_oven(edit state, appliance => appliance.sync(7, Moment.epoch())),
    )
    expect is_saved == (user_id == "key:oven-key")
  }
}

test "only an owner registers or deletes an appliance" {
  expect is_allowed("ann", state => register(edit state, "hob"))
  expect not is_allowed("bo", state => register(edit state, "hob"))
  expect is_allowed("ann", state => state.appliances.remove("oven"))
  expect not is_allowed("bo", state => state.appliances.remove("oven"))
}

test "a member owns at most 100 appliances" {
  expect is_allowed("ann", state => for i in 0..99 { register(edit state, "{i}") })
  expect not is_allowed("ann", state => for i in 0..100 { register(edit state, "{i}") })
}

test "only an owner invites another, and in their own name" {
  expect is_allowed("ann", state => invite(edit state, "ann", Moment.epoch()))
  expect not is_allowed("ann", state => invite(edit state, "bo", Moment.epoch()))
  expect not is_allowed("bo", state => invite(edit state, "bo", Moment.epoch()))
}

test "a stranger becomes an owner only by using up an invitation" {
  for (user_id, uses_it_up) in [("bo", true), ("bo", false), ("cy", true)] {
    is_saved = is_allowed(user_id, state => {
      change_oven(edit state, appliance => appliance.add_owner(owner("bo")))
      if uses_it_up { state.invitations.remove("oven") }
    })

    expect is_saved == (user_id == "bo" and uses_it_up)
  }
}

test "an invitee may unbook a grant, but not book one or change it" {
  (plain, cy) = (guest("a", "bo", "bake"), samples.booked("cy", "light", 1, 2))
  expect grant.are_same_or_unbooked([plain, cy.unbooked()], [plain, cy])
  expect not grant.are_same_or_unbooked([plain, cy], [plain, cy.unbooked()])
  expect not grant.are_same_or_unbooked([plain, cy.as_of(Moment.epoch())], [plain, cy])
  expect not grant.are_same_or_unbooked([plain], [plain, cy])
}

test "nobody but an owner starts a grant early" {
  for user_id in ["bo", "key:oven-key", ""] {
    for hours in [0, 1] {
      var before = State {}
      register(edit before, "oven")
      scheduled = samples.booked("cy", "light", 1, 2).as_of(Moment.epoch())
      change_oven(edit before, appliance => appliance.add_grant(scheduled))
      var after = copy before, tx = saved_state.fake_tx(user_id, samples.hour(hours))
      change_oven(edit after, appliance => appliance.catch_up(samples.hour(1)))
      saved_state.run_rules(before, after, edit tx)
      expect (tx.broken_rule is none) == (hours == 1)
    }
  }
}
