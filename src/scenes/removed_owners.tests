// What goes with an owner who is removed.
import tasks
import server/scenarios { day }
import ./helpers {
  grant_in, noon, one_pm, refusal_in, server_time, sign_up, statuses_in, view_in, with_oven,
  with_two_owners,
}

with scenarios

test "a removed owner's phone loses all its grants, once, unless another owner shares it" {
  with_oven(oven => {
    bea = oven.by(sign_up("bea"))
    control = bea.add_owner("bea-phone", oven.invite())
    (tablet, anns_tablet) = (bea.add_owner("tablet").id, oven.add_owner("tablet").id)
    bake = bea.grant("bea-phone", "bake")
    service = oven.book("bea-phone", "service", noon + day, one_pm + day)
    (light, grill) = (bea.grant("tablet", "light"), bea.grant("fay", "grill"))
    _ = oven.update()

    (reply, hers) = (oven.try_remove_owner(control.member), [control.id, bake, service, tablet])
    expect statuses_in(reply, hers) == "removing removing removed superseded"
    expect hers.all(id => grant_in(reply, id).ended_because == :withdrawn)

    _ = oven.update()
    shown = oven.get()
    expect statuses_in(shown, [control.id, bake]) == "removed removed"
    expect not shown.json_at("confirmed_table").contains("bea-phone")
    expect statuses_in(shown, [anns_tablet, light, grill]) == "active active active"

    later = oven.grant("bea-phone", "light")
    _ = oven.update()
    again = oven.try_remove_owner(control.member)
    expect again.status() == 200 and statuses_in(again, [later]) == "active"
  })
}

test "an owner who leaves frees her phone's slot, but /withdrawals ends just her control" {
  leaves = each(true, false)
  with_oven(2, oven => {
    bea = oven.by(sign_up("bea"))
    control = bea.add_owner("bea-phone", oven.invite())
    both = [oven.grant("bea-phone", "bake"), oven.grant("cy", "service")]
    _ = oven.update()
    reply = if leaves {
      bea.try_remove_owner(control.member)
    } else {
      oven.try_withdraw([control.id])
    }

    expect reply.status() == 200
    expect oven.settled(both) == if leaves { "removed active" } else { "active waiting" }
  })
}

test "the last owner can't leave, and her phone keeps its grants" {
  with_oven(oven => {
    bake = oven.grant("ann-phone", "bake")
    _ = oven.update()
    expect refusal_in(oven.try_remove_owner(oven.first_control.member)) == "409 last_owner"
    expect statuses_in(oven.get(), [bake]) == "active"
  })
}

test "an owner who grants to her own phone while she's being removed is left with nothing" {
  with_two_owners((oven, bea, beas) => {
    (granted, removed) = simulate(only: [], () => {
      tasks.all(() => bea.try_grant("bea-phone", "bake"), () => oven.try_remove_owner(beas.member))
    })

    expect removed.status() == 200 and granted.status() is 201 | 404
    grants = view_in(oven.get()).grants
    expect grants.all(view => view.phone != "bea-phone" or view.ended_because == :withdrawn)
  })
}

test "whoever gave way to a removed owner's booking gets their place back" {
  with_oven(2, oven => {
    beas = oven.by(sign_up("bea")).add_owner("bea-phone", oven.invite())
    al = oven.grant("al", "light")
    (di, bo) = (oven.grant("di", "grill"), oven.grant("bo", "light"))
    _ = oven.update()
    oven.withdraw([al])
    expect oven.settled([bo, di]) == "active waiting"
    booking = oven.book("bea-phone", "service", server_time(), server_time() + 1h)
    expect oven.settled([bo, di]) == "waiting waiting"

    expect oven.try_remove_owner(beas.member).status() == 200
    expect oven.settled([booking, bo, di]) == "removed active waiting"
  })
}

test "a remaining owner shares a phone even if her control of it is waiting" {
  with_oven(2, phones_per_entry: 1, oven => {
    bea = oven.by(sign_up("bea"))
    beas = bea.add_owner("bea-phone", oven.invite())
    (beas_tablet, anns_tablet) = (bea.add_owner("tablet").id, oven.add_owner("tablet").id)
    light = oven.grant("tablet", "light")
    expect oven.settled([beas_tablet, anns_tablet, light]) == "waiting waiting waiting"

    expect oven.try_remove_owner(beas.member).status() == 200
    expect oven.settled([anns_tablet, light]) == "active active"
  })
}
