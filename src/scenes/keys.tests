// The key by which an appliance signs in.
import tasks
import server/scenarios { checkpoint, count_writes_containing }
import ./helpers { log_in, restart, sign_up, try_register, with_oven, with_server, with_two_owners }

with scenarios

test "a new key ends the old one, and the update carries on" {
  with_oven(oven => {
    _ = oven.grant("bo", "bake")
    oven.sync(0)
    rekeyed = oven.with_new_key()
    expect oven.try_sync(1).status() == 401
    expect rekeyed.try_sync(1).status() == 200
    expect oven.get().text_at("grants.1.status") == "active"
  })
}

test "an owner who was shown the key can't confirm their own removal" {
  with_two_owners((oven, bea, _) => {
    expect bea.get().json_at("needs_key") == "false"
    expect bea.try_remove_owner(oven.first_control.member).json_at("needs_key") == "true"
    for _ in 0..2 {
      expect oven.try_sync(1).status() == 401 and oven.try_sync(2).status() == 401
      expect bea.get().json_at("needs_key") == "true"
      expect bea.get().json_at("out_of_step") == "false"
      expect bea.shown(oven.first_control.id).status == :removing
      restart()
    }

    rekeyed = bea.with_new_key()
    expect bea.get().json_at("needs_key") == "false"
    expect rekeyed.try_sync(1).json_at("edit")
      == `{"number":2,"slot":0,"entry":{"phones":["bea-phone"],"functions":["manage"]}}`
    expect rekeyed.try_sync(2).json_at("edit") == "null"
    expect bea.shown(oven.first_control.id).status == :removed
  })
}

test "the key ends with the last phone of the owner who was shown it, and for good" {
  with_two_owners((oven, bea, _) => {
    second = oven.add_owner("ann-tablet").id
    oven.withdraw([oven.first_control.id])
    expect oven.try_sync(1).status() == 200

    left = oven.try_withdraw([second])
    expect oven.try_sync(1).status() == 401
    expect left.body == bea.get().body and not left.contains(`"key"`)
    expect left.json_at("needs_key") == "true"

    _ = oven.add_owner("ann-phone", bea.invite())
    expect oven.try_sync(1).status() == 401 and oven.get().json_at("needs_key") == "true"
  })
}

test "the key outlasts an owner who wasn't shown it" {
  is_replaced = each(true, false)
  with_two_owners((oven, bea, beas) => {
    current = if is_replaced { bea.with_new_key() } else { copy oven }
    (stays, leaves) = if is_replaced { (bea, oven.first_control) } else { (oven, beas) }
    expect stays.try_remove_owner(leaves.member).json_at("needs_key") == "false"
    expect current.try_sync(1).status() == 200
  })
}

test "an owner who replaces the key while they're being removed is left without one" {
  with_two_owners((oven, bea, beas) => {
    (replaced, removed) = simulate(only: [], () => {
      tasks.all(() => bea.try_replace_key(), () => oven.try_remove_owner(beas.member))
    })

    expect removed.status() == 200
    if replaced.status() == 201 {
      expect oven.with_key_from(replaced).try_sync(1).status() == 401
      expect oven.try_sync(1).status() == 401
    } else {
      expect replaced.status() == 404 and oven.try_sync(1).status() == 200
    }

    expect removed.json_at("needs_key") == "{replaced.status() == 201}"
  })
}

test "an appliance's key never reaches the disk or the log" {
  with_server(() => {
    (ann, since) = (sign_up("ann").with_header("idempotency-key", "first"), checkpoint())
    registered = try_register(ann)
    replaced = ann.with_header("idempotency-key", "second")
      .post("/appliances/{registered.text_at("id")}/key", "")
    expect count_writes_containing(registered.text_at("name")) > 0
    for key in [registered.text_at("key"), replaced.text_at("key")] {
      expect count_writes_containing(key) == 0 and since.places_reached(key).is_empty()
    }
  })
}

test "the key outlasts the session in which it was shown" {
  with_oven(oven => {
    again = oven.by(log_in("ann"))
    expect oven.caller.post("/logout", "").status() == 204
    expect oven.get().status() == 401
    expect again.get().json_at("needs_key") == "false" and oven.try_sync(0).status() == 200
  })
}
