// Runs grants that start later, bookings and moved ends through the real server. The numbered cases
// are the tickets'.
import json
import random
import runtime
import tasks
import server/scenarios {
  Reply, TestClient, anonymous, as_user, becomes_true, checkpoint, consistently, day, move_clock,
  power_loss, set_disk_fault, start, stored_rows, wait,
}
import ./advice { Shortage }
import ./main
import ./views { ApplianceView, GrantView }

// Scenes begin at 09:00 that day, and these are 12:00, 13:00 and 14:00.
const t = Moment.from_seconds(1_803_902_400)
const u = t + 1h
const v = t + 2h

// Ann and her oven. A grant is known by its phone.
data Home { ann: TestClient, path: Text, oven: TestClient, applied: Int = 0 }

fn sign_up(name: Str) -> TestClient {
  as_user(name).with_login(anonymous().post("/join", "name={name}&password={name}+password", :form))
}

fn at_home(slots: Int, phones_per_entry: Int = 4, scene: fn(edit Home)) {
  scenarios.run(main.main, () => {
    ann = sign_up("ann")
    body = json.object()
      .put("name", "Oven")
      .put("phone", "ann")
      .put("functions", ["bake", "light", "grill", "service"])
      .put("slots", slots)
      .put("phones_per_entry", phones_per_entry)
    registered = ann.post("/appliances", body.finish())
    oven = as_user("oven").with_login(registered, token_at: "key")
    var home = Home { ann, path: "/appliances/{registered.text_at("id")}", oven }
    scene(edit home)
  })
}

// `times` are more of the body's fields, as JSON.
fn Home.ask(self, phone: Str, functions: Str, times: Str) -> Reply {
  names = json.encode(functions.words().list())
  who = "\"holder\":\"Guest\",\"role\":\"guest\",\"phone\":\"{phone}\""
  @ann.post("{@path}/grants", "\{{who},\"functions\":{names},{times}}")
}

fn span(from: Moment?, until: Moment?) -> Text {
  "\"from\":{json.encode(from)},\"until\":{json.encode(until)}"
}

// Returns the grant's id.
fn Home.grant(
  self,
  phone: Str,
  functions: Str,
  from: Moment? = none,
  until: Moment? = none,
) -> Text {
  @ask(phone, functions, span(from, until)).text_at("id")
}

fn Home.book(self, phone: Str, functions: Str, from: Moment?, until: Moment?) -> Reply {
  @ask(phone, functions, "\"booked\":true,{span(from, until)}")
}

fn Home.withdraw(self, id: Text) {
  expect @ann.post("{@path}/withdrawals", json.object().put("grants", [id]).finish()).status()
    == 200
}

fn Home.report(self, applied: Int) -> Reply {
  @oven.post("/sync", json.object().put("applied", applied).finish())
}

// The oven takes and confirms every edit. This returns their entries.
fn Home.update(edit self) -> List<Text> {
  var entries = List<Text>()
  loop {
    reply = @report(@applied)
    if reply.json_at("edit") == "null" { return entries }
    entries.push(reply.json_at("edit.entry"))
    @applied = reply.int_at("edit.number")
  }
}

fn Home.shown(self, id: Str) -> GrantView {
  grants = json.decode<ApplianceView>(@ann.get(@path).body).grants
  grants.first_where(view => view.id == id) else panic("there's no grant {id}")
}

fn Home.shortage(self, query: Str) -> Shortage {
  json.decode<Shortage>(@ann.get("{@path}/waiting{query}").body)
}

fn Home.waiting_at(self, time: Moment) -> List<Text> {
  told = @shortage("?at={time}")
  expect told.ways.is_empty() and told.waiting.all(view => view.status is :waiting)
  told.waiting.map(view => copy view.id)
}

// The grants' statuses once the oven is up to date.
fn Home.statuses(edit self, ids: [Text]) -> Text {
  _ = @update()
  ids.map(id => "{@shown(id).status.name}").join(" ")
}

fn go_to(time: Moment) { move_clock(time - Moment.from_ms(checkpoint().at)) }

fn restart() {
  power_loss()
  start([])
}

test "1: a grant is scheduled until its start, and is then installed" with scenarios {
  at_home(8, home => {
    bo = home.grant("bo", "bake", t, u)
    for _ in 0..2 {
      expect home.shown(bo).status == :scheduled and home.shown(bo).from == t
      expect home.ann.get(home.path).json_at("grants.1.booked") == "false"
      expect home.ann.get("{home.path}/waiting").body == `{"waiting":[],"ways":[]}`
      expect home.ann.get("{home.path}/waiting?grant={bo}").status() == 404
      expect home.report(0).body == `{"edit":null,"next_expiry":"2027-03-01T12:00:00.000Z"}`
      expect home.ann.delete(home.path).status() == 409
      restart()
    }

    go_to(t)
    expect home.shown(bo).status == :installing
    told = home.report(0)
    expect told.json_at("edit")
      == `{"number":1,"slot":1,"entry":{"phones":["bo"],"functions":["bake"]}}`
    expect told.text_at("next_expiry") == "{u}"
    _ = home.report(1)
    expect home.shown(bo).status == :active
    go_to(u)
    expect home.shown(bo).status == :removing
  })
}

test "a start is saved though nobody calls" with scenarios {
  at_home(2, home => {
    // If both starts were taken at once, Bo's older grant would get the slot.
    (bo, cy) = (home.grant("bo", "bake", u), home.grant("cy", "light", t))
    wait(5h, jumps: 10)
    expect home.statuses([bo, cy]) == "waiting active"
  })
}

test "6: a scheduled grant supersedes nothing" with scenarios {
  at_home(8, home => {
    (first, second) = (home.grant("bo", "bake"), home.grant("bo", "bake", t))
    _ = home.update()
    home.withdraw(first)
    expect home.shown(first).status == :removing and home.update() == ["null"]
    expect home.statuses([first, second]) == "removed scheduled"
  })
}

test "6: a grant that starts as another ends takes over with no edit" with scenarios {
  at_home(8, home => {
    (first, second) = (home.grant("bo", "bake", until: t), home.grant("bo", "bake", t))
    _ = home.update()
    go_to(t)
    expect home.update().is_empty() and home.statuses([first, second]) == "superseded active"
  })
}

test "7: a grant has to start before it ends, and a past start means now" with scenarios {
  at_home(8, home => {
    for times in [
      span(t, t),
      span(u, t),
      `"from":"2027-03-01T12:00:00.0001Z","until":"2027-03-01T12:00:00.0019Z"`,
      `"from":"9999-12-31T23:59:59.9991Z","until":null`,
      `"from":"9999-12-31T23:59:59-08:00","until":null`,
      `"from":"+012000-01-01T00:00:00Z","until":null`,
      `"from":"0000-01-01T00:00:00+08:00","until":null`,
      `"from":"Tuesday","until":null`,
    ] {
      refused = home.ask("bo", "bake", times)
      expect refused.status() == 400 and refused.text_at("error") == "bad_from"
    }

    bo = home.shown(home.grant("bo", "bake", t - day))
    expect bo.status == :installing and bo.from == t - day
  })
}

test "a start is rounded up to the millisecond" with scenarios {
  fraction = each("0000001", "000001", "0005", "001")
  at_home(8, home => {
    added = home.ask("bo", "bake", "\"from\":\"2027-03-01T12:00:00.{fraction}Z\",\"until\":null")
    expect added.text_at("from") == "2027-03-01T12:00:00.001Z"
  })
}

test "2: a grant gives way to a booking for just its time" with scenarios {
  at_home(2, home => {
    both = [home.grant("bo", "bake"), home.book("cy", "service", t, u).text_at("id")]
    expect home.statuses(both) == "active scheduled" and home.shown(both[1]).booked
    expect home.waiting_at(t - 1ms).is_empty() and home.waiting_at(t) == [both[0]]
    expect home.waiting_at(u).is_empty()
    go_to(t)
    expect home.statuses(both) == "waiting active"
    go_to(u)
    expect home.statuses(both) == "active removed"
  })
}

test "2: nobody gives way to a grant that isn't booked" with scenarios {
  at_home(2, home => {
    both = [home.grant("bo", "bake"), home.grant("cy", "service", t, u)]
    expect home.waiting_at(t) == [both[1]]
    go_to(t)
    expect home.statuses(both) == "active waiting"
  })
}

test "4: a booking that would overlap another by a millisecond is refused" with scenarios {
  at_home(3, home => {
    expect home.book("cy", "bake light grill service", t, u).status() == 201
    before = home.ann.get(home.path).body
    refused = home.book("di", "light", u - 1ms, v)
    expect refused.status() == 409 and refused.text_at("error") == "no_room"
    expect home.ann.get(home.path).body == before
    expect home.book("di", "light", u, v).status() == 201
  })
}

test "4: a fifth phone is booked once one of four has been withdrawn" with scenarios {
  at_home(2, home => {
    four = List.filled_by(4, i => home.book("phone-{i}", "bake", t, u).text_at("id"))
    expect home.book("fifth", "bake", t, u).text_at("error") == "no_room"
    home.withdraw(four[1])
    expect home.shown(four[1]).status == :removed
    expect home.book("fifth", "bake", t, u).status() == 201
  })
}

test "of three bookings at the same time, just one gets the last slot" with scenarios {
  at_home(2, home => {
    functions = ["bake", "grill", "light"]
    statuses = simulate(only: [], () => {
      tasks.map_index(3, i => home.book("phone-{i}", functions[i], t, u).status())
    })

    expect statuses.sorted() == [201, 409, 409]
  })
}

test "5: a new owner's phone unbooks the newer booking, for good" with scenarios {
  is_invited = each(false, true)
  at_home(3, 1, home => {
    cy = home.book("cy", "service", t, u).text_at("id")
    di = home.book("di", "light", t, u).text_at("id")
    var body = json.object().put("holder", "Owner").put("phone", "second")
    if is_invited {
      body = body.put("code", home.ann.post("{home.path}/invitation", "").text_at("code"))
    }

    member = if is_invited { sign_up("bea") } else { copy home.ann }
    second = member.post("{home.path}/owners", body.finish()).text_at("id")
    expect home.shown(cy).booked and not home.shown(di).booked
    expect home.statuses([cy, di]) == "scheduled scheduled"
    go_to(t)
    expect home.statuses([cy, di]) == "active waiting"
    home.withdraw(second)
    expect home.statuses([cy, di]) == "active active" and not home.shown(di).booked
  })
}

test "7: a booking needs an end" with scenarios {
  at_home(8, home => {
    for times in [`"booked":true,"until":null`, `"booked":true`] {
      refused = home.ask("cy", "service", times)
      expect refused.status() == 400 and refused.text_at("error") == "needs_until"
    }
  })
}

test "7: a booking with no start takes its place at once, and a way may name it" with scenarios {
  at_home(2, home => {
    bo = home.grant("bo", "bake")
    cy = home.ask("cy", "service", "\"booked\":true,\"until\":\"{u}\"").text_at("id")
    expect home.statuses([bo, cy]) == "waiting active"
    way = json.object()
      .put("withdraw", [cy])
      .put("ends_by", u)
      .put("lets_in", [bo])
      .put("sends_back", List<Text>())
    expect home.ann.get("{home.path}/waiting?grant={bo}").json_at("ways") == "[{way.finish()}]"
  })
}

test "8: a booking that came and went while the server was down is in no edit" with scenarios {
  at_home(2, home => {
    both = [home.grant("bo", "bake"), home.book("cy", "service", t, u).text_at("id")]
    _ = home.update()
    power_loss()
    go_to(v)
    start([])
    expect becomes_true(5s, () => home.shown(both[1]).status == :removed)
    expect home.update().is_empty() and home.statuses(both) == "active removed"
  })
}

type Ending = expiry | restart_and_expiry | withdrawal

test "3: whoever gave way goes before an older grant that was waiting" with scenarios {
  ending = each(Ending.all)
  at_home(2, home => {
    al = home.grant("al", "light")
    both = [home.grant("di", "grill"), home.grant("bo", "light")]
    home.withdraw(al)
    cy = home.book("cy", "service", t, u).text_at("id")
    expect home.statuses(both) == "waiting active"
    go_to(t)
    expect home.statuses(both) == "waiting waiting"
    if ending is :restart_and_expiry { restart() }
    if ending is :withdrawal { home.withdraw(cy) } else { go_to(u) }
    expect home.statuses(both) == "waiting active"
  })
}

test "a way that ends a booking says who then goes first" with scenarios {
  at_home(2, home => {
    al = home.grant("al", "light")
    (di, bo) = (home.grant("di", "grill"), home.grant("bo", "light"))
    home.withdraw(al)
    cy = home.book("cy", "service", none, u).text_at("id")
    ed = home.grant("ed", "service")
    expect home.statuses([di, bo, ed]) == "waiting waiting active"

    ways = home.shortage("?grant={bo}").ways
    expect ways.size == 1 and ways[0].withdraw == [cy]
    expect ways[0].lets_in == [bo] and ways[0].sends_back == [ed]
    expect home.shortage("?grant={di}").ways[0].withdraw == [bo, cy, ed]
    home.withdraw(cy)
    expect home.statuses([di, bo, ed]) == "waiting active waiting"
  })
}

test "a forecast takes each start at its time, though a server that's down takes them at once"
    with scenarios {
  at_home(2, home => {
    (bo, cy) = (home.grant("bo", "bake", u), home.grant("cy", "light", t))
    saved = stored_rows("appliances")
    expect home.waiting_at(v) == [bo] and stored_rows("appliances") == saved
    power_loss()
    go_to(v)
    start([])
    expect home.statuses([bo, cy]) == "active waiting"
  })
}

test "a forecast for a past time is of now, and one for a grant is refused" with scenarios {
  at_home(2, home => {
    _ = home.grant("bo", "bake")
    cy = home.grant("cy", "light", t)
    go_to(u)
    expect home.waiting_at(t - day) == [cy]
    for query in ["at={v}&grant={cy}", "at=Tuesday"] {
      expect home.ann.get("{home.path}/waiting?{query}").status() == 400
    }

    expect sign_up("bea").get("{home.path}/waiting?at={v}").status() == 404
  })
}

test "a forecast goes through 50 different moments at most" with scenarios {
  at_home(8, home => {
    // Each ends as the next starts, so these have 51 moments.
    for i in 0..50 { _ = home.grant("bo", "bake", t + 1m * i, t + 1m * (i + 1)) }
    expect home.waiting_at(t + 50m - 1ms).is_empty()
    refused = home.ann.get("{home.path}/waiting?at={t + 50m}")
    expect refused.status() == 400 and refused.text_at("error") == "too_far"
    go_to(t)
    expect home.waiting_at(t + 50m).is_empty()
  })
}

// The rest is about moving a grant's end.

fn Home.patch(self, id: Str, body: Str) -> Reply { @ann.patch("{@path}/grants/{id}", body) }

fn ending_at(until: Moment?) -> Text { json.object().put("until", until).finish() }

// Expects the move to change nothing that's shown but that grant's end.
fn Home.move_end(self, id: Str, until: Moment?) -> GrantView {
  (before, was) = (@ann.get(@path).body, json.encode(@shown(id)))
  reply = @patch(id, ending_at(until))
  expect reply.status() == 200 and @ann.get(@path).body == before.replace(was, reply.body)
  moved = json.decode<GrantView>(reply.body)
  expect moved.id == id and moved.until == until and without_end(reply.body) == without_end(was)
  moved
}

fn without_end(view: Str) -> List<Str> {
  view.split(',').filter(field => not field.starts_with(`"until":`))
}

// Expects the request to change nothing, and returns its status and error.
fn Home.refusal(self, id: Str, body: Str) -> Text {
  before = @ann.get(@path).body
  reply = @patch(id, body)
  expect @ann.get(@path).body == before
  "{reply.status()} {reply.text_at("error")}"
}

test "moved 1: a grant outlasts its old end, and ends at the new one" with scenarios {
  at_home(8, home => {
    bo = home.grant("bo", "bake", until: t)
    _ = home.update()
    expect home.move_end(bo, u).status == :active
    for _ in 0..2 {
      expect home.report(1).body == `{"edit":null,"next_expiry":"2027-03-01T13:00:00.000Z"}`
      restart()
    }

    go_to(t)
    expect home.statuses([bo]) == "active"
    go_to(u)
    expect home.statuses([bo]) == "removed"
    expect home.shown(bo).ended_because == :expired and home.shown(bo).ended_at == u
  })
}

test "moved 2: an endless grant gets an end, which can be taken away again" with scenarios {
  is_undone = each(false, true)
  at_home(8, home => {
    bo = home.grant("bo", "bake")
    _ = home.update()
    _ = home.move_end(bo, t)
    expect home.report(1).text_at("next_expiry") == "{t}"
    if is_undone {
      _ = home.move_end(bo, none)
      expect home.report(1).json_at("next_expiry") == "null"
    }

    go_to(if is_undone { u } else { t })
    expect home.statuses([bo]) == if is_undone { "active" } else { "removed" }
  })
}

test "moved 3: a waiting grant keeps its turn, and the advice follows the new ends" with scenarios {
  at_home(2, home => {
    bo = home.grant("bo", "bake", until: v)
    (di, al) = (home.grant("di", "grill", until: t), home.grant("al", "light"))
    expect home.statuses([bo, di, al]) == "active waiting waiting"
    _ = home.move_end(di, none)
    _ = home.move_end(bo, u)
    expect home.statuses([bo, di, al]) == "active waiting waiting"

    ways = home.shortage("?grant={di}").ways
    expect ways.size == 1 and ways[0].withdraw == [bo] and ways[0].ends_by == u
    expect home.waiting_at(u) == [al]
    go_to(u)
    expect home.statuses([di, al]) == "active waiting"
  })
}

test "moved 4: whoever gave way to a booking waits until its new end" with scenarios {
  at_home(2, home => {
    (bo, cy) = (home.grant("bo", "bake"), home.book("cy", "service", t, u).text_at("id"))
    go_to(t + 30m)
    _ = home.update()
    moved = home.move_end(cy, v)
    expect moved.status == :active and moved.booked
    expect home.waiting_at(u) == [bo] and home.waiting_at(v).is_empty()
    go_to(u)
    expect home.statuses([bo, cy]) == "waiting active"
    go_to(v)
    expect home.statuses([bo, cy]) == "active removed"
  })
}

test "moved 5: the new end has to come after the start, and only a booking needs one"
    with scenarios {
  at_home(8, home => {
    cy = home.grant("cy", "service", u, v)
    for end in [t, u] { expect home.refusal(cy, ending_at(end)) == "400 bad_from" }
    expect home.refusal(cy, ending_at(t - day)) == "400 past_until"
    for body in ["\{}", "\{{span(t, v + 1h)}}"] { expect home.refusal(cy, body).starts_with("400") }
    expect home.shown(cy).until == v
    expect home.move_end(cy, none).status == :scheduled

    di = home.book("di", "service", u, v).text_at("id")
    expect home.refusal(di, ending_at(none)) == "400 needs_until"
  })
}

test "moved 6: an ended grant, an owner's phone and a stranger are refused" with scenarios {
  at_home(8, home => {
    (bo, cy) = (home.grant("bo", "bake", until: t), home.grant("cy", "bake"))
    _ = home.update()
    go_to(t + 1m)
    expect home.shown(bo).status == :removing and home.refusal(bo, ending_at(v)) == "409 ended"
    expect home.statuses([bo]) == "removed" and home.refusal(bo, ending_at(v)) == "409 ended"

    anns = home.ann.get(home.path).text_at("grants.0.id")
    expect home.refusal(anns, ending_at(v)) == "409 owner_grant"
    expect home.refusal("unknown", ending_at(v)) == "404 not_found"
    bea = sign_up("bea")
    for id in [bo, cy, anns] {
      expect bea.patch("{home.path}/grants/{id}", ending_at(v)).status() == 404
    }
  })
}

test "of several refusals to move an end, the first is given" with scenarios {
  at_home(2, home => {
    for body in ["", "\{}", `{"until":"Tuesday"}`, `{"until":null,"booked":false}`] {
      expect home.refusal("unknown", body).starts_with("400")
      expect home.ann.patch("/appliances/unknown/grants/unknown", body).status() == 400
    }

    spare = home.ann.post("{home.path}/owners", `{"holder":"Ann","phone":"spare"}`).text_at("id")
    cy = home.book("cy", "service", t, u).text_at("id")
    _ = home.book("di", "light", u, v)
    (past, far) = (ending_at(t - day), `{"until":"9999-12-31T23:59:59-08:00"}`)
    expect home.refusal(cy, far) == "400 far_until"
    expect home.refusal(cy, ending_at(v)) == "409 no_room"

    bodies = [ending_at(none), past, far, ending_at(t)]
    for body in bodies { expect home.refusal(spare, body) == "409 owner_grant" }
    for id in [spare, cy] {
      home.withdraw(id)
      for body in bodies { expect home.refusal(id, body) == "409 ended" }
    }
  })
}

test "a moved end is rounded down to the millisecond before it's judged" with scenarios {
  at_home(8, home => {
    cy = home.grant("cy", "service", t)
    expect home.refusal(cy, `{"until":"2027-03-01T12:00:00.0009999Z"}`) == "400 bad_from"
    expect home.patch(cy, `{"until":"2027-03-01T12:00:00.0019Z"}`).text_at("until") == "{t + 1ms}"
    expect home.patch(cy, `{"until":"9999-12-31T23:59:59.9999999Z"}`).text_at("until")
      == "9999-12-31T23:59:59.999Z"
    for end in ["9999-12-31T23:59:60Z", "+012000-01-01T00:00:00Z"] {
      expect home.refusal(cy, "\{\"until\":\"{end}\"}") == "400 far_until"
    }
  })
}

test "an end that's moved sooner is saved though nobody calls, and is then final" with scenarios {
  at_home(8, home => {
    bo = home.grant("bo", "bake", until: t + day)
    wait(1m)
    _ = home.move_end(bo, t)
    wait(4h, jumps: 10)
    move_clock(-4h)
    expect home.refusal(bo, ending_at(v)) == "409 ended" and home.shown(bo).ended_at == t
  })
}

test "an end that has come can't be moved, though the job has yet to save it" with scenarios {
  at_home(8, home => {
    bo = home.grant("bo", "bake", until: t)
    saved = stored_rows("appliances")
    go_to(t)
    expect home.patch(bo, ending_at(v)).text_at("error") == "ended"
    expect stored_rows("appliances") == saved
  })
}

test "a move that's being saved as the old end comes isn't undone by the job" with scenarios {
  at_home(2, home => {
    soon = Moment.from_ms(checkpoint().at) + 1s
    (bo, di) = (home.grant("bo", "bake", until: soon), home.grant("di", "grill"))
    _ = home.update()
    set_disk_fault(:slow(3s))
    (moved, (shown, told)) = tasks.all(
      () => home.patch(bo, ending_at(t)),
      () => {
        wait(2s)
        (home.shown(bo), home.report(1))
      },
    )

    expect moved.text_at("status") == "active" and told.json_at("edit") == "null"
    expect shown.status == :removing  // The read doesn't wait for the disk, as NOTES.md says.
    set_disk_fault(:ok)
    expect consistently(10s, () => home.shown(bo).status == :active)
    expect home.statuses([bo, di]) == "active waiting"
  })
}

test "a move that races with a withdrawal never brings the grant back" with scenarios {
  at_home(8, home => {
    bo = home.grant("bo", "bake", until: t)
    _ = home.update()
    (moved, _) = simulate(only: [], () => {
      tasks.all(() => home.patch(bo, ending_at(v)), () => home.withdraw(bo))
    })

    expect home.statuses([bo]) == "removed" and home.shown(bo).ended_because == :withdrawn
    if home.shown(bo).until == v {
      expect moved.status() == 200
    } else {
      expect moved.text_at("error") == "ended" and home.shown(bo).until == t
    }
  })
}

test "of a move and a booking at the same time, just one gets the last slot" with scenarios {
  at_home(2, home => {
    cy = home.book("cy", "service", t, u).text_at("id")
    (moved, added) = simulate(only: [], () => {
      tasks.all(() => home.patch(cy, ending_at(v)), () => home.book("di", "light", u, v))
    })

    expect (moved.status(), added.status()) is (200, 409) | (409, 201)
  })
}

test "a late retry of one move doesn't undo the next" with scenarios {
  at_home(8, home => {
    bo = home.grant("bo", "bake", until: t)
    retrying = Home { ..home, ann: home.ann.with_header("idempotency-key", "first") }
    expect retrying.patch(bo, ending_at(v)).status() == 200
    _ = home.move_end(bo, u)
    expect retrying.patch(bo, ending_at(v)).status() == 200 and home.shown(bo).until == u
  })
}

test "whatever fails during a move, the grant ends at the end that it shows" with scenarios {
  at_home(8, home => {
    bo = home.grant("bo", "bake", until: t)
    _ = home.update()
    reply = simulate(() => home.patch(bo, ending_at(u)))
    restart()
    is_moved = home.shown(bo).until == u
    if not is_moved {
      expect reply.end is not :status(200) and home.shown(bo).until == t
    }

    go_to(t)
    expect home.statuses([bo]) == if is_moved { "active" } else { "removed" }
  })
}

// The rest is about a clock that's set back.

// Returns Bo's grant and Cy's booking, four seconds after he gave way to it.
fn Home.just_after_a_start(edit self) -> List<Text> {
  both = [@grant("bo", "bake"), @book("cy", "service", t, u).text_at("id")]
  _ = @update()
  go_to(t + 4s)
  expect @statuses(both) == "waiting active"
  copy both[..]
}

fn Home.planned_phones(self) -> Text {
  plan = json.decode<ApplianceView>(@ann.get(@path).body).plan
  plan.flat_map(entry => copy entry.phones).join(" ")
}

test "set back 7: a step of up to a minute undoes no start" with scenarios {
  step = each(5s, 50s, 60s)
  at_home(2, home => {
    both = home.just_after_a_start()
    move_clock(-step)
    for _ in 0..2 {
      expect home.shown(both[1]).status == :active
      expect home.report(home.applied).body
        == `{"edit":null,"next_expiry":"2027-03-01T13:00:00.000Z"}`
      expect home.statuses(both) == "waiting active" and home.planned_phones() == "ann cy"
      expect home.shortage("").waiting.map(view => copy view.id) == [both[0]]
      expect home.waiting_at(t + 30m) == [both[0]]
      wait(30s)
    }

    go_to(u)
    expect home.statuses(both) == "active removed"
  })
}

test "set back 8: two hours makes a grant scheduled again" with scenarios {
  at_home(2, home => {
    both = home.just_after_a_start()
    move_clock(-2h)
    told = home.report(home.applied)
    expect told.json_at("edit.entry") == `{"phones":["bo"],"functions":["bake"]}`
    expect told.text_at("next_expiry") == "{t}"
    expect home.statuses(both) == "active scheduled" and home.planned_phones() == "ann bo"
  })
}

const steps: List<Duration> = [1s, 20s, 40s, 50s, 60s, 61s, 90s, 2h]

test "however the clock is set back, an oven that has no edit has the plan that's shown"
    with scenarios {
  set_time_limit(120s)
  var rng = random.new(u64(each(0..6)))
  at_home(3, home => {
    for round in 0..40 {
      now = Moment.from_ms(checkpoint().at)
      function = ["bake", "light", "grill", "service"][rng.below(4)]
      from = now + 10s * rng.between(-3, 3)
      until = now + 2m + steps[rng.below(steps.size)]
      _ = home.ask("p{round}", function, "\"booked\":{rng.chance(0.5)},{span(from, until)}")

      move_clock(steps[rng.below(steps.size)])
      if rng.chance(0.7) { _ = home.update() }
      for _ in 0..rng.between(1, 2) { move_clock(-steps[rng.below(steps.size)]) }
      if rng.chance(0.1) { restart() }

      _ = home.update()
      shown = json.decode<ApplianceView>(home.ann.get(home.path).body)
      expect shown.plan.map(entry => json.encode(entry)).sorted()
        == shown.confirmed_table.filter_map(slot => slot.map(entry => json.encode(entry))).sorted()
      expect not shown.grants.any(view => view.status is :installing | :removing)
      expect home.shortage("").waiting == shown.grants.filter(view => view.status is :waiting)
    }
  })
}

test "a way does what it says after the clock is set back, before the oven has called"
    with scenarios {
  step = each(50s, 2h)
  at_home(3, home => {
    (al, bo) = (home.grant("al", "light"), home.grant("bo", "bake", t))
    go_to(t + 4s)
    (cy, di) = (home.grant("cy", "grill"), home.grant("di", "service"))
    expect home.statuses([al, bo, cy, di]) == "active active waiting waiting"
    move_clock(-step)

    way = home.shortage("?grant={cy}").ways.first_where(way => way.withdraw == [al])
    expect way?.lets_in == [cy]
    home.withdraw(al)
    expect home.shortage("").waiting.map(view => copy view.id) == [di]
  })
}

// The scripts in test/ fill real memory.
test "with no room for idempotency keys, an end can be made sooner but a late retry can't undo that"
    with scenarios {
  at_home(8, home => {
    bo = home.grant("bo", "bake", until: t + day)
    runtime.simulate_memory_shortage(true)
    expect home.ask("cy", "bake", span(none, none)).text_at("error") == "memory"

    retrying = Home { ..home, ann: home.ann.with_header("idempotency-key", "first") }
    for _ in 0..2 { expect retrying.patch(bo, ending_at(v)).status() == 200 }
    _ = home.move_end(bo, t)
    expect retrying.refusal(bo, ending_at(v)) == "507 memory"
    _ = home.move_end(bo, u)
  })
}
