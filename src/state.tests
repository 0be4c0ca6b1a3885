// These tests break each rule in `State.rules` on purpose. The routes never do, so nothing else
// would notice if a rule were weakened or removed.
import ./samples { oven }

// Returns whether the rules let `user_id` make this edit, when Ann owns the appliance "oven".
fn is_allowed(user_id: Str, make_edit: fn(edit State)) -> Bool {
  var before = State {}
  register(edit before, "oven")
  var after = copy before, tx = saved_state.fake_tx(user_id, Moment.epoch())
  make_edit(edit after)
  saved_state.run_rules(before, after, edit tx)
  tx.broken_rule is none
}

fn register(edit state: State, id: Str) { state.appliances.insert(id, Private(id, oven())) }

test "only an owner registers or deletes an appliance" {
  expect is_allowed("ann", state => register(edit state, "hob"))
  expect not is_allowed("bo", state => register(edit state, "hob"))
  expect is_allowed("ann", state => state.appliances.remove("oven"))
  expect not is_allowed("bo", state => state.appliances.remove("oven"))
}

test "a member owns at most 100 appliances" {
  expect is_allowed("ann", state => for i in 0..99 { register(edit state, "{i}") })
  expect not is_allowed("ann", state => for i in 0..100 { register(edit state, "{i}") })
}
