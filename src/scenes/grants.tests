// Adding grants, and who then gets a place.
import tasks
import server/scenarios
import ./helpers { sign_up, waiting_in, with_oven }

with scenarios

test "grants share entries, and one that doesn't fit is shown as waiting" {
  with_oven(2, oven => {
    expect oven.try_grant("bo", "bake").text_at("status") == "installing"
    expect oven.try_grant("cy", "bake").text_at("status") == "installing"
    expect oven.try_grant("di", "clean").text_at("status") == "waiting"

    shown = oven.get()
    expect shown.json_at("plan.1") == `{"phones":["bo","cy"],"functions":["bake"]}`
    expect shown.text_at("grants.0.role") == "owner"
      and shown.text_at("grants.3.status") == "waiting"
    expect oven.caller.get("/appliances").int_at("appliances.size") == 1
  })
}

test "only an owner grants, and only the appliance's own functions" {
  with_oven(oven => {
    bo = sign_up("bo")
    expect oven.by(bo).try_grant("bo", "bake").status() == 404 and oven.by(bo).get().status() == 404
    for functions in ["manage", "bake toast", "bake bake", ""] {
      expect oven.try_grant("bo", functions).status() == 400
    }

    expect oven.get().int_at("grants.size") == 1
  })
}

test "a waiting grant gets its place as soon as a later one lets it share an entry" {
  with_oven(2, oven => {
    _ = oven.grant("cy", "bake")
    di = oven.grant("di", "service")
    expect oven.try_grant("bo", "bake light").text_at("status") == "waiting"
    expect oven.try_grant("cy", "light").text_at("status") == "installing"

    shown = oven.get()
    expect waiting_in(shown) == [di]
    expect shown.json_at("plan.1") == `{"phones":["bo","cy"],"functions":["bake","light"]}`
  })
}

test "of three grants at the same time, one gets the last slot and two wait" {
  with_oven(2, oven => {
    functions = ["bake", "grill", "clean"]
    statuses = simulate(only: [], () => {
      tasks.map_index(3, i => oven.try_grant("phone-{i}", functions[i]).text_at("status"))
    })

    expect statuses.sorted() == ["installing", "waiting", "waiting"]
  })
}
