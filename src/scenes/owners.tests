// Inviting owners, and handing an appliance over.
import tasks
import server/scenarios { count_writes_containing, day, move_clock }
import ./helpers { refusal_in, sign_up, view_in, with_oven, with_two_owners }

with scenarios

test "an invitation works once, for a day, and only while its inviter is an owner" {
  with_oven(oven => {
    (bea, cy) = (oven.by(sign_up("bea")), oven.by(sign_up("cy")))
    (replaced, late) = (oven.invite(), oven.invite())
    expect bea.try_add_owner("bea-phone", replaced).status() == 404
    expect bea.try_add_owner("bea-phone").status() == 404
    move_clock(day)
    expect bea.try_add_owner("bea-phone", late).status() == 404

    code = oven.invite()
    beas = bea.add_owner("bea-phone", code)
    expect cy.try_add_owner("cy-phone", code).status() == 404 and count_writes_containing(code) == 0

    spare = bea.invite()
    _ = bea.add_owner("bea-tablet")
    for _ in 0..2 { expect oven.try_remove_owner(beas.member).status() == 200 }

    expect oven.try_remove_owner("nobody").status() == 404
    expect bea.try_add_owner("bea-phone", spare).status() == 404
  })
}

test "an owner replaces a lost phone" {
  with_oven(oven => {
    _ = oven.add_owner("ann-new")
    oven.withdraw([oven.first_control.id])
    expect oven.try_sync(0).json_at("edit.entry") == `{"phones":["ann-new"],"functions":["manage"]}`
  })
}

test "an appliance is handed over, and its first owner then has no say" {
  with_oven(oven => {
    bea = oven.by(sign_up("bea"))
    repeating = oven.with_idempotency_key("k")
    unwanted = oven.grant("cy", "bake")
    repeating.withdraw([unwanted])
    expect oven.try_withdraw([oven.first_control.id]).status() == 409

    expect bea.try_add_owner("bea-phone", oven.invite()).text_at("status") == "installing"
    expect bea.try_withdraw([oven.first_control.id]).text_at("grants.1.status") == "removing"
    expect oven.get().status() == 404
    expect oven.caller.get("/appliances").int_at("appliances.size") == 0
    expect repeating.try_withdraw([unwanted]).status() == 409

    rekeyed = bea.with_new_key()
    expect rekeyed.try_sync(0).json_at("edit.entry")
      == `{"phones":["bea-phone"],"functions":["manage"]}`
    rekeyed.sync(1)
    expect bea.get().text_at("grants.2.status") == "removed"
  })
}

test "when two owners leave at the same time, one has to stay" {
  with_two_owners((oven, bea, beas) => {
    (first, second) = simulate(only: [], () => {
      tasks.all(() => oven.try_withdraw([oven.first_control.id]), () => bea.try_withdraw([beas.id]))
    })

    expect (first.status(), second.status()) is (200, 409) | (409, 200)
  })
}

test "a code that's refused for too many owners' phones works once one has been removed" {
  with_oven(oven => {
    others = List.filled_by(49, i => oven.add_owner("ann-{i + 2}").id)
    _ = oven.update()
    expect view_in(oven.get()).grants.count(view => view.status is :active) == 32
    (bea, code) = (oven.by(sign_up("bea")), oven.invite())
    expect refusal_in(bea.try_add_owner("bea-phone", code)) == "409 too_many_owners"

    oven.withdraw([others[0]])
    expect oven.shown(others[0]).status == :removing
    expect refusal_in(bea.try_add_owner("bea-phone", code)) == "409 too_many_owners"

    expect oven.settled([others[0]]) == "removed"
    expect bea.try_add_owner("bea-phone", code).status() == 201
  })
}
