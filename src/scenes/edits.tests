// The appliance's edits, and when a grant or a withdrawal is shown as complete.
import tasks
import server/scenarios
import ./helpers { restart, with_oven }

with scenarios

test "the appliance gets one edit at a time, and a grant is active once it has them all" {
  with_oven(oven => {
    expect oven.try_sync(0).json_at("edit") == "null"
    _ = oven.grant("bo", "bake grill light timer")

    for _ in 0..2 { expect oven.try_sync(0).int_at("edit.number") == 1 }
    expect oven.try_sync(1).int_at("edit.number") == 2
    expect oven.get().text_at("grants.1.status") == "installing"
    expect oven.try_sync(2).json_at("edit") == "null"

    shown = oven.get()
    expect shown.text_at("grants.1.status") == "active" and shown.int_at("confirmed_edit") == 2
    expect shown.json_at("confirmed_table.0") == `{"phones":["ann-phone"],"functions":["manage"]}`
    expect shown.text_at("confirmed_table.2.phones.0") == "bo"
      and shown.json_at("confirmed_table.3") == "null"
    expect oven.try_sync(1).status() == 409 and oven.try_sync(3).status() == 409
  })
}

test "an owner can't confirm an edit, and an appliance can't grant" {
  with_oven(oven => {
    expect oven.caller.post("/sync", `{"applied":0}`).status() == 401
    expect oven.by(oven.itself).try_grant("bo", "bake").status() == 401
  })
}

test "a withdrawal is shown as complete only after the appliance confirms it" {
  with_oven(oven => {
    id = oven.grant("bo", "bake")
    for applied in 0..=1 { oven.sync(applied) }

    for _ in 0..2 {
      expect oven.try_withdraw([id]).text_at("grants.1.status") == "removing"
    }

    expect oven.try_sync(1).json_at("edit") == `{"number":2,"slot":1,"entry":null}`
    expect oven.get().text_at("grants.1.status") == "removing"

    oven.sync(2)
    shown = oven.get()
    expect shown.text_at("grants.1.status") == "removed"
    expect shown.text_at("grants.1.ended_because") == "withdrawn"
  })
}

test "whatever fails during an update, it carries on from where the appliance is" {
  with_oven(oven => {
    id = oven.grant("bo", "bake")
    var edits = oven.update()

    withdrawal = simulate(() => {
      reply = oven.try_withdraw([id])
      _ = oven.take_edits(edit edits)
      reply
    })

    status = oven.get().text_at("grants.1.status")
    if withdrawal.end is :status(200) { expect status == "removing" or status == "removed" }
    if status == "removed" { expect oven.applied == 2 }

    oven.withdraw([id])
    edits += oven.update()
    restart()
    expect oven.get().text_at("grants.1.status") == "removed"
    expect edits == [
      `{"number":1,"slot":1,"entry":{"phones":["bo"],"functions":["bake"]}}`,
      `{"number":2,"slot":1,"entry":null}`,
    ]
  })
}

test "a withdrawal that races with its grant's edit is complete only if that wasn't sent" {
  with_oven(oven => {
    id = oven.grant("bo", "bake")
    replies = simulate(only: [], () => {
      tasks.map_index(2, i => if i == 0 { oven.try_withdraw([id]) } else { oven.try_sync(0) })
    })

    was_sent = replies[1].json_at("edit") != "null"
    expect replies[0].text_at("grants.1.status") == if was_sent { "removing" } else { "removed" }
  })
}
