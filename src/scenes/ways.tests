// What owners are told about waiting grants, and the ways to make room for them.
import json
import random
import server/scenarios { becomes_true, move_clock, stored_rows }
import /src/advice { Shortage }
import ./helpers { Oven, ids_of, noon, restart, waiting_in, with_oven }

with scenarios

fn one_way(withdrawn: [Text], lets_in: [Text], sends_back: [Text]) -> Text {
  way = json.object()
    .put("withdraw", withdrawn)
    .put("lets_in", lets_in)
    .put("sends_back", sends_back)
  "[{way.finish()}]"
}

test "an owner is told which grants are waiting, and what would free a slot" {
  with_oven(2, oven => {
    guest = oven.grant("bo", "bake", until: noon)
    expect oven.get("/waiting").body == `{"waiting":[],"ways":[]}`
    expect oven.get("/waiting?grant={guest}").status() == 404

    technician = oven.grant("cy", "service")
    for query in ["", "?grant={technician}"] {
      told = oven.get("/waiting{query}")
      expect told.text_at("waiting.0.id") == technician
        and told.text_at("ways.0.withdraw.0") == guest
      expect told.text_at("ways.0.lets_in.0") == technician
      expect told.text_at("ways.0.ends_by") == "2027-03-01T12:00:00.000Z"
    }

    expect oven.try_withdraw([guest]).text_at("grants.1.status") == "installing"
  })
}

test "following the advice for a grant that's second in line gets it a place" {
  with_oven(2, oven => {
    bo = oven.grant("bo", "bake")
    di = oven.grant("di", "light")
    cy = oven.grant("cy", "service")
    _ = oven.update()

    before = oven.get().body
    expect oven.get("/waiting?grant={cy}").json_at("ways")
      == one_way(withdrawn: [bo, di], lets_in: [cy], sends_back: [])
    expect oven.get().body == before

    shown = oven.try_withdraw([bo, di])
    expect shown.text_at("grants.1.id") == cy and shown.text_at("grants.1.status") == "installing"
    _ = oven.update()
    expect oven.get().text_at("grants.1.status") == "active"
  })
}

test "a way says whom it would send back to waiting" {
  with_oven(2, oven => {
    a = oven.grant("cy", "grill")
    _ = oven.grant("ed", "grill light")
    c = oven.grant("cy", "light")
    d = oven.grant("ed", "bake light")
    expect waiting_in(oven.get()) == [d]

    told = oven.get("/waiting?grant={d}")
    expect waiting_in(oven.try_withdraw([a])) == [c]
    expect told.json_at("ways") == one_way(withdrawn: [a], lets_in: [d], sends_back: [c])
  })
}

test "a way that sends nobody back says so" {
  with_oven(2, oven => {
    bo = oven.grant("bo", "bake light")
    cy = oven.grant("cy", "service")
    for query in ["", "?grant={cy}"] {
      expect oven.get("/waiting{query}").json_at("ways")
        == one_way(withdrawn: [bo], lets_in: [cy], sends_back: [])
    }
  })
}

// What may save an expiry between the advice and the withdrawal. None of them changes a grant.
type Meanwhile = nothing_at_all | job | sync | restart

// Lets noon pass, and asks for advice before the job has saved that.
fn ask_after_noon(oven: Oven, query: fn() -> Text, meanwhile: Meanwhile) -> Shortage {
  saved = stored_rows("appliances")
  move_clock(4h)
  told = oven.shortage(query())
  expect stored_rows("appliances") == saved
  match meanwhile {
    :nothing_at_all => {}
    :job => expect becomes_true(5s, () => stored_rows("appliances") != saved)
    :sync => oven.sync(0)
    :restart => restart()
  }

  told
}

test "advice allows for a grant that has expired since the last saved change" {
  meanwhile = each(Meanwhile.all)
  with_oven(2, oven => {
    _ = oven.grant("bo", "bake", until: noon)
    di = oven.grant("di", "light")
    cy = oven.grant("cy", "service")

    // Di has Bo's slot by now, so Bo's grant isn't named and she isn't waiting.
    told = ask_after_noon(oven, () => "?grant={cy}", meanwhile)
    expect ids_of(told.waiting) == [cy]
    expect told.ways.map(way => (copy way.withdraw, copy way.lets_in)) == [([di], [cy])]
    expect oven.get("/waiting?grant={di}").status() == 404

    shown = oven.try_withdraw([di])
    expect shown.text_at("grants.1.id") == cy and shown.text_at("grants.1.status") == "installing"
  })
}

test "in drawn households, advice does what it says after grants have expired" {
  set_time_limit(120s)
  (meanwhile, slots, is_for_one) = (each(Meanwhile.all), each(3, 4, 8), each(true, false))
  var rng = random.new(u64(100 * slots + 10 * Int(meanwhile)) + if is_for_one { 1 } else { 0 })
  with_oven(slots, oven => {
    for i in 0..slots * 6 {
      count = rng.between(1, 4)
      functions = rng.sample(["bake", "grill", "light", "timer", "clean", "service"], count)
      until: Moment? = if i % 4 == 0 { noon - 1m * rng.below(3) } else { none }
      _ = oven.grant("p{rng.below(slots * 6)}", functions.join(" "), until: until)
    }

    var asked: Text? = none
    told = ask_after_noon(oven, () => {
      if not is_for_one { return "" }
      queue = waiting_in(oven.get())
      asked = queue[rng.below(queue.size)]
      "?grant={asked else ""}"
    }, meanwhile)

    way = told.ways[rng.below(told.ways.size)]
    before = waiting_in(oven.get())
    expect ids_of(told.waiting) == before
    after = waiting_in(oven.try_withdraw(way.withdraw))
    expect way.lets_in.sorted()
      == before.filter(id => not after.has(id) and not way.withdraw.has(id))
    expect way.sends_back == after.filter(id => not before.has(id))
    if asked is some(id) { expect way.lets_in.has(id) }
  })
}
