// Bookings, and the grants that give way to them.
import json
import tasks
import server/scenarios { becomes_true, power_loss, start }
import ./helpers { go_to, noon, one_pm, refusal_in, restart, sign_up, times, two_pm, with_oven }

with scenarios

test "a booking needs an end" {
  with_oven(oven => {
    for fields in [times(), json.object()] {
      refused = oven.try_grant_with("cy", "service", fields.put("booked", true))
      expect refusal_in(refused) == "400 needs_until"
    }
  })
}

test "a grant gives way to a booking for just its time" {
  with_oven(2, oven => {
    both = [oven.grant("bo", "bake"), oven.book("cy", "service", noon, one_pm)]
    expect oven.settled(both) == "active scheduled" and oven.shown(both[1]).booked
    expect oven.waiting_at(noon - 1ms).is_empty() and oven.waiting_at(noon) == [both[0]]
    expect oven.waiting_at(one_pm).is_empty()
    go_to(noon)
    expect oven.settled(both) == "waiting active"
    go_to(one_pm)
    expect oven.settled(both) == "active removed"
  })
}

test "nobody gives way to a grant that isn't booked" {
  with_oven(2, oven => {
    both = [oven.grant("bo", "bake"), oven.grant("cy", "service", noon, one_pm)]
    expect oven.waiting_at(noon) == [both[1]]
    go_to(noon)
    expect oven.settled(both) == "active waiting"
  })
}

test "a booking with no start takes its place at once, and a way may name it" {
  with_oven(2, oven => {
    bo = oven.grant("bo", "bake")
    cy = oven.book("cy", "service", none, one_pm)
    expect oven.settled([bo, cy]) == "waiting active"
    way = json.object()
      .put("withdraw", [cy])
      .put("ends_by", one_pm)
      .put("lets_in", [bo])
      .put("sends_back", List<Text>())
    expect oven.get("/waiting?grant={bo}").json_at("ways") == "[{way.finish()}]"
  })
}

test "a booking that would overlap another by a millisecond is refused" {
  with_oven(3, oven => {
    expect oven.try_book("cy", "bake light grill service", noon, one_pm).status() == 201
    before = oven.get().body
    refused = oven.try_book("di", "light", one_pm - 1ms, two_pm)
    expect refusal_in(refused) == "409 no_room"
    expect oven.get().body == before
    expect oven.try_book("di", "light", one_pm, two_pm).status() == 201
  })
}

test "a fifth phone is booked once one of four has been withdrawn" {
  with_oven(2, oven => {
    four = List.filled_by(4, i => oven.book("phone-{i}", "bake", noon, one_pm))
    expect oven.try_book("fifth", "bake", noon, one_pm).text_at("error") == "no_room"
    oven.withdraw([four[1]])
    expect oven.shown(four[1]).status == :removed
    expect oven.try_book("fifth", "bake", noon, one_pm).status() == 201
  })
}

test "of three bookings at the same time, just one gets the last slot" {
  with_oven(2, oven => {
    functions = ["bake", "grill", "light"]
    statuses = simulate(only: [], () => {
      tasks.map_index(3, i => oven.try_book("phone-{i}", functions[i], noon, one_pm).status())
    })

    expect statuses.sorted() == [201, 409, 409]
  })
}

test "a new owner's phone unbooks the newer booking, for good" {
  is_invited = each(false, true)
  with_oven(3, 1, oven => {
    cy = oven.book("cy", "service", noon, one_pm)
    di = oven.book("di", "light", noon, one_pm)
    second = if is_invited {
      oven.by(sign_up("bea")).add_owner("second", oven.invite())
    } else {
      oven.add_owner("second")
    }

    expect oven.shown(cy).booked and not oven.shown(di).booked
    expect oven.settled([cy, di]) == "scheduled scheduled"
    go_to(noon)
    expect oven.settled([cy, di]) == "active waiting"
    oven.withdraw([second.id])
    expect oven.settled([cy, di]) == "active active" and not oven.shown(di).booked
  })
}

test "a booking that came and went while the server was down is in no edit" {
  with_oven(2, oven => {
    both = [oven.grant("bo", "bake"), oven.book("cy", "service", noon, one_pm)]
    _ = oven.update()
    power_loss()
    go_to(two_pm)
    start([])
    expect becomes_true(5s, () => oven.shown(both[1]).status == :removed)
    expect oven.update().is_empty() and oven.settled(both) == "active removed"
  })
}

type Ending = expiry | restart_and_expiry | withdrawal

test "whoever gave way goes before an older grant that was waiting" {
  ending = each(Ending.all)
  with_oven(2, oven => {
    al = oven.grant("al", "light")
    both = [oven.grant("di", "grill"), oven.grant("bo", "light")]
    oven.withdraw([al])
    cy = oven.book("cy", "service", noon, one_pm)
    expect oven.settled(both) == "waiting active"
    go_to(noon)
    expect oven.settled(both) == "waiting waiting"
    if ending is :restart_and_expiry { restart() }
    if ending is :withdrawal { oven.withdraw([cy]) } else { go_to(one_pm) }
    expect oven.settled(both) == "waiting active"
  })
}

test "a way that ends a booking says who then goes first" {
  with_oven(2, oven => {
    al = oven.grant("al", "light")
    (di, bo) = (oven.grant("di", "grill"), oven.grant("bo", "light"))
    oven.withdraw([al])
    cy = oven.book("cy", "service", none, one_pm)
    ed = oven.grant("ed", "service")
    expect oven.settled([di, bo, ed]) == "waiting waiting active"

    ways = oven.shortage("?grant={bo}").ways
    expect ways.size == 1 and ways[0].withdraw == [cy]
    expect ways[0].lets_in == [bo] and ways[0].sends_back == [ed]
    expect oven.shortage("?grant={di}").ways[0].withdraw == [bo, cy, ed]
    oven.withdraw([cy])
    expect oven.settled([di, bo, ed]) == "waiting active waiting"
  })
}
