// Grants that start later.
import json
import server/scenarios { day, wait }
import ./helpers { go_to, noon, one_pm, refusal_in, restart, times, with_oven }

with scenarios

test "a grant is scheduled until its start, and is then installed" {
  with_oven(oven => {
    bo = oven.grant("bo", "bake", noon, one_pm)
    for _ in 0..2 {
      expect oven.shown(bo).status == :scheduled and oven.shown(bo).from == noon
      expect oven.get().json_at("grants.1.booked") == "false"
      expect oven.get("/waiting").body == `{"waiting":[],"ways":[]}`
      expect oven.get("/waiting?grant={bo}").status() == 404
      expect oven.try_sync(0).body == `{"edit":null,"next_expiry":"2027-03-01T12:00:00.000Z"}`
      expect oven.delete().status() == 409
      restart()
    }

    go_to(noon)
    expect oven.shown(bo).status == :installing
    told = oven.try_sync(0)
    expect told.json_at("edit")
      == `{"number":1,"slot":1,"entry":{"phones":["bo"],"functions":["bake"]}}`
    expect told.text_at("next_expiry") == "{one_pm}"
    oven.sync(1)
    expect oven.shown(bo).status == :active
    go_to(one_pm)
    expect oven.shown(bo).status == :removing
  })
}

test "a start is saved though nobody calls" {
  with_oven(2, oven => {
    // If both starts were taken at once, Bo's older grant would get the slot.
    (bo, cy) = (oven.grant("bo", "bake", one_pm), oven.grant("cy", "light", noon))
    wait(5h, jumps: 10)
    expect oven.settled([bo, cy]) == "waiting active"
  })
}

test "a scheduled grant supersedes nothing" {
  with_oven(oven => {
    (first, second) = (oven.grant("bo", "bake"), oven.grant("bo", "bake", noon))
    _ = oven.update()
    oven.withdraw([first])
    expect oven.shown(first).status == :removing
    expect oven.update() == [`{"number":2,"slot":1,"entry":null}`]
    expect oven.settled([first, second]) == "removed scheduled"
  })
}

test "a grant that starts as another ends takes over with no edit" {
  with_oven(oven => {
    (first, second) = (oven.grant("bo", "bake", until: noon), oven.grant("bo", "bake", noon))
    _ = oven.update()
    go_to(noon)
    expect oven.update().is_empty() and oven.settled([first, second]) == "superseded active"
  })
}

test "a grant has to start before it ends, and a past start means now" {
  with_oven(oven => {
    for until in [noon, noon - 1h] {
      expect refusal_in(oven.try_grant("bo", "bake", noon, until)) == "400 bad_from"
    }

    within_1ms = json.object()
      .put("from", "2027-03-01T12:00:00.0001Z")
      .put("until", "2027-03-01T12:00:00.0019Z")
    expect refusal_in(oven.try_grant_with("bo", "bake", within_1ms)) == "400 bad_from"

    for from in [
      "9999-12-31T23:59:59.9991Z",
      "9999-12-31T23:59:59-08:00",
      "+012000-01-01T00:00:00Z",
      "0000-01-01T00:00:00+08:00",
      "Tuesday",
    ] {
      expect refusal_in(oven.try_grant_with("bo", "bake", times().put("from", from)))
        == "400 bad_from"
    }

    bo = oven.shown(oven.grant("bo", "bake", noon - day))
    expect bo.status == :installing and bo.from == noon - day
  })
}

test "a start is rounded up to the millisecond" {
  fraction = each("0000001", "000001", "0005", "001")
  with_oven(oven => {
    fields = times().put("from", "2027-03-01T12:00:00.{fraction}Z")
    expect oven.try_grant_with("bo", "bake", fields).text_at("from") == "2027-03-01T12:00:00.001Z"
  })
}
