// Grants that end by themselves.
import json
import tasks
import server/scenarios { becomes_true, day, move_clock, set_disk_fault, wait }
import ./helpers { noon, server_time, with_oven }

with scenarios

test "a grant has to say when it ends, and that can't have passed" {
  with_oven(oven => {
    expect oven.try_grant("bo", "bake", until: noon - day).status() == 400
    endless = `{"holder":"Bo","role":"guest","phone":"bo","functions":["bake"]}`
    expect oven.post("/grants", endless).status() == 400
  })
}

test "a grant can't end later than RFC 3339 can say in UTC" {
  with_oven(oven => {
    for end in ["9999-12-31T23:59:59-08:00", "9999-12-31T23:59:60Z", "+012000-01-01T00:00:00Z"] {
      expect oven.try_grant_with("bo", "bake", json.object().put("until", end)).status() == 400
    }

    last = json.object().put("until", "9999-12-31T23:59:59.9999999Z")
    expect oven.try_grant_with("bo", "bake", last).status() == 201
    expect oven.try_sync(0).text_at("next_expiry") == "9999-12-31T23:59:59.999Z"
  })
}

test "an expired grant is being removed until the appliance confirms, and makes room" {
  with_oven(2, oven => {
    _ = oven.grant("bo", "service", until: noon)
    _ = oven.grant("cy", "bake", until: noon + day * 2_900_000)
    oven.sync(0)
    expect oven.try_sync(1).text_at("next_expiry") == "2027-03-01T12:00:00.000Z"

    // Setting the clock back doesn't revive it.
    wait(4h, jumps: 10)
    move_clock(-4h)
    shown = oven.get()
    expect shown.text_at("grants.1.phone") == "cy"
      and shown.text_at("grants.1.status") == "installing"
    expect shown.text_at("grants.2.status") == "removing"
    expect shown.text_at("grants.2.ended_because") == "expired"
    expect shown.text_at("grants.2.ended_at") == "2027-03-01T12:00:00.000Z"

    expect oven.try_sync(1).text_at("edit.entry.phones.0") == "cy"
    oven.sync(2)
    expect oven.get().text_at("grants.2.status") == "removed"
  })
}

test "a grant that expires while its edit is being saved isn't shown as removed" {
  with_oven(oven => {
    _ = oven.grant("bo", "bake", until: server_time() + 1s)
    set_disk_fault(:slow(3s))
    (told, shown) = tasks.all(
      () => oven.try_sync(0),
      () => {
        wait(2s)
        oven.get()
      },
    )

    expect told.text_at("edit.entry.phones.0") == "bo"
    expect shown.text_at("grants.1.status") == "removing"
  })
}

test "a grant isn't shown as removed while setting the clock back could still hand it out" {
  with_oven(oven => {
    _ = oven.grant("bo", "bake", until: noon)
    move_clock(4h)
    shown = oven.get().text_at("grants.1.status")
    move_clock(-4h)
    expect shown == "removing" and oven.try_sync(0).text_at("edit.entry.phones.0") == "bo"
  })
}

test "an expired grant that was never handed out is removed for good once that's saved" {
  with_oven(oven => {
    _ = oven.grant("bo", "bake", until: noon)
    move_clock(4h)
    expect becomes_true(5s, () => oven.get().text_at("grants.1.status") == "removed")
    move_clock(-4h)
    expect oven.try_sync(0).json_at("edit") == "null"
  })
}
