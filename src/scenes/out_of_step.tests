// An appliance whose report is refused.
import server/scenarios {
  becomes_true, consistently, move_clock, read_file_bytes, send_sigterm, start, stored_rows,
  write_file,
}
import ./helpers { noon, refusal_in, restart, with_oven }

with scenarios

// Backs up the server's data, takes some steps, and then restores the backup.
fn undone_by_a_restore(steps: fn()) {
  send_sigterm()
  paths = ["data/state.0", "data/state.1", "data/state.end", "data/state.repeats"]
  backup = paths.map(path => read_file_bytes(path) else panic("there's no {path}"))
  start([])
  steps()
  send_sigterm()
  for at, path in paths { write_file(path, backup[at]) }
  start([])
}

test "after a restore from a backup, the owner is told, and a withdrawal isn't shown as complete" {
  with_oven(oven => {
    id = oven.grant("bo", "bake")
    undone_by_a_restore(() => for applied in 0..=1 { oven.sync(applied) })

    expect refusal_in(oven.try_sync(1)) == "409 out_of_step"
    restart()
    expect oven.try_withdraw([id]).text_at("grants.1.status") == "removing"
    expect oven.get().json_at("out_of_step") == "true"

    expect refusal_in(oven.delete()) == "409 access_remains"
    expect oven.delete("?abandon=true").status() == 204
  })
}

test "a late report holds up removals until the next one that's accepted" {
  with_oven(oven => {
    bo = oven.grant("bo", "bake")
    for applied in 0..=1 { oven.sync(applied) }
    before = oven.get().body
    expect oven.try_sync(0).status() == 409 and oven.shown(bo).status == :active
    refused = oven.get().body

    cy = oven.grant("cy", "light")
    oven.withdraw([cy])
    expect oven.shown(cy).status == :removing
    expect refused != before
      and refused == before.replace(`"out_of_step":false`, `"out_of_step":true`)

    expect oven.try_sync(1).json_at("edit") == "null"
    expect oven.get().json_at("out_of_step") == "false"
    expect oven.shown(cy).status == :removed
  })
}

test "an expiry isn't complete while the appliance is out of step, even with a new key" {
  with_oven(oven => {
    bo = oven.grant("bo", "bake", until: noon)
    expect oven.try_sync(7).status() == 409
    rekeyed = oven.with_new_key()
    saved = stored_rows("appliances")
    move_clock(4h)
    expect becomes_true(5s, () => stored_rows("appliances") != saved)
    expect oven.shown(bo).status == :removing

    expect rekeyed.try_sync(0).status() == 200 and oven.shown(bo).status == :removed
  })
}

test "a refused report is recorded even if an expiry has yet to be saved" {
  with_oven(oven => {
    bo = oven.grant("bo", "bake", until: noon)
    move_clock(4h)
    expect oven.try_sync(7).status() == 409 and oven.get().json_at("out_of_step") == "true"
    expect consistently(5s, () => oven.shown(bo).status == :removing)
  })
}

test "an appliance that's out of step isn't deleted, even if it only has an owner" {
  with_oven(oven => {
    expect oven.try_sync(1).status() == 409 and oven.delete().status() == 409
    expect oven.try_sync(0).status() == 200 and oven.delete().status() == 204
  })
}
