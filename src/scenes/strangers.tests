// Keeping households apart, on every route.
import server/access_test { Customer }
import server/request_search
import server/scenarios { anonymous, day }
import server/two_worlds
import /src/samples { capacity }
import ./helpers { Oven, noon, sign_up, with_server }

with scenarios

// The next two tests find each route by themselves, and copy the requests that are made here.
fn set_up_customer(name: Str) -> Customer {
  (owner, spare) = (sign_up(name), sign_up("{name}2"))
  oven = Oven(owner, capacity(2, 4, 3))
  _ = oven.grant("{name}-guest", "bake light", until: noon)
  friend = oven.grant("{name}-friend", "clean")
  _ = oven.try_move_end(friend, noon + day)
  for applied in 0..2 { oven.sync(applied) }
  oven.withdraw([oven.grant("{name}-cook", "bake light")])
  for abandon in [false, true] { _ = Oven(owner).delete("?abandon={abandon}") }
  spares_id = oven.by(spare).add_owner("{spare.name}-phone", oven.invite()).member
  Customer {
    people: [owner, oven.itself],
    leavers: [(spare, owner.new_request("DELETE", "{oven.path}/owners/{spares_id}", ""))],
  }
}

test "each route keeps households apart" {
  set_time_limit(5m)

  // An invitation's code is meant to work for whoever has it.
  access_test.run(with_server, set_up_customer, [
    :shared_input("POST /appliances/:id/owners", "code"),
  ])
}

test "no sequence of requests breaks a rule" (seed: request_search.Seed) {
  set_time_limit(120s)
  request_search.run(with_server, seed, set_up_customer)
}

test "nobody else can tell that Ann has made a grant" {
  set_time_limit(5m)
  two_worlds.run(with_server, worlds => {
    (ann, bo) = (sign_up("ann"), set_up_customer("bo").people[0])
    oven = Oven(ann)
    _ = worlds.secretly(
      owner: ann,
      outsiders: [bo, anonymous()],
      () => oven.try_grant("cy", "bake"),
    )
  })
}
