// Adding grants, and who then gets a place.
import tasks
import server/scenarios
import ./helpers { noon, refusal_in, sign_up, times, waiting_in, with_oven }

with scenarios

test "grants share entries, and one that doesn't fit is shown as waiting" {
  with_oven(2, oven => {
    expect oven.try_grant("bo", "bake").text_at("status") == "installing"
    expect oven.try_grant("cy", "bake").text_at("status") == "installing"
    expect oven.try_grant("di", "clean").text_at("status") == "waiting"

    shown = oven.get()
    expect shown.json_at("plan.1") == `{"phones":["bo","cy"],"functions":["bake"]}`
    expect shown.text_at("grants.0.role") == "owner"
      and shown.text_at("grants.3.status") == "waiting"
    expect oven.caller.get("/appliances").int_at("appliances.size") == 1
  })
}

test "only an owner grants, and only the appliance's own functions" {
  with_oven(oven => {
    bo = sign_up("bo")
    expect oven.by(bo).try_grant("bo", "bake").status() == 404 and oven.by(bo).get().status() == 404
    for functions in ["manage", "bake toast", "bake bake", ""] {
      expect oven.try_grant("bo", functions).status() == 400
    }

    expect oven.get().int_at("grants.size") == 1
  })
}

test "a waiting grant gets its place as soon as a later one lets it share an entry" {
  with_oven(2, oven => {
    _ = oven.grant("cy", "bake")
    di = oven.grant("di", "service")
    expect oven.try_grant("bo", "bake light").text_at("status") == "waiting"
    expect oven.try_grant("cy", "light").text_at("status") == "installing"

    shown = oven.get()
    expect waiting_in(shown) == [di]
    expect shown.json_at("plan.1") == `{"phones":["bo","cy"],"functions":["bake","light"]}`
  })
}

test "of three grants at the same time, one gets the last slot and two wait" {
  with_oven(2, oven => {
    functions = ["bake", "grill", "clean"]
    statuses = simulate(only: [], () => {
      tasks.map_index(3, i => oven.try_grant("phone-{i}", functions[i]).text_at("status"))
    })

    expect statuses.sorted() == ["installing", "waiting", "waiting"]
  })
}

test "a role is shown, but gives no priority" {
  with_oven(2, oven => {
    bo = oven.grant("bo", "bake")
    _ = oven.update()
    queue = [("al", "light", "guest"), ("di", "grill", "family"), ("cy", "service", "technician")]
    ids = queue.map(((phone, function, role)) => {
      reply = oven.try_grant_with(phone, function, times().put("role", role))
      expect reply.text_at("role") == role
      reply.text_at("id")
    })

    oven.withdraw([bo])
    expect oven.settled(ids) == "active waiting waiting"
  })
}

test "a phone's two grants that only fit together wait while anyone else does" {
  with_oven(2, oven => {
    (_, al) = (oven.grant("bo", "bake light"), oven.grant("al", "service"))
    expect oven.settled([al]) == "waiting"
    cys = [oven.grant("cy", "bake"), oven.grant("cy", "light")]
    expect oven.settled(cys) == "waiting waiting"

    oven.withdraw([al])
    expect oven.settled(cys) == "active active"
    expect oven.get().json_at("confirmed_table.1")
      == `{"phones":["bo","cy"],"functions":["bake","light"]}`
  })
}

test "a grant that's older than the latest 250 finished ones is unknown" {
  with_oven(oven => {
    bos = List.filled_by(251, _ => {
      id = oven.grant("bo", "bake")
      oven.withdraw([id])
      id
    })

    expect oven.refused_move(bos[0], noon) == "404 not_found"
    expect oven.refused_move(bos[1], noon) == "409 ended"

    cy = oven.grant("cy", "light")
    expect oven.try_withdraw([cy, bos[0]]).status() == 404 and oven.settled([cy]) == "active"
  })
}

test "a holder has 1 to 100 bytes" {
  (letters, status) = each((50, 201), (51, 400), (0, 400))
  with_oven(oven => {
    fields = times().put("holder", "é".repeat(letters))
    expect oven.try_grant_with("bo", "bake", fields).status() == status
  })
}

test "case matters in a function's name" {
  with_oven(oven => expect refusal_in(oven.try_grant("bo", "Bake")) == "400 unknown_function")
}
