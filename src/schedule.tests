// Runs grants that start later through the real server. The numbered cases are the ticket's.
import json
import server/scenarios {
  Reply, TestClient, anonymous, as_user, checkpoint, day, move_clock, power_loss, start, wait,
}
import ./main
import ./views { ApplianceView, GrantView }

// Scenes begin at 09:00 that day, and these are 12:00, 13:00 and 14:00.
const t = Moment.from_seconds(1_803_902_400)
const u = t + 1h
const v = t + 2h

// Ann and her oven. A grant is known by its phone.
data Home { ann: TestClient, path: Text, oven: TestClient, applied: Int = 0 }

fn at_home(slots: Int, phones_per_entry: Int = 4, scene: fn(edit Home)) {
  scenarios.run(main.main, () => {
    ann = as_user("ann")
      .with_login(anonymous().post("/join", "name=ann&password=ann+password", :form))
    body = json.object()
      .put("name", "Oven")
      .put("phone", "ann")
      .put("functions", ["bake", "light", "grill", "service"])
      .put("slots", slots)
      .put("phones_per_entry", phones_per_entry)
    registered = ann.post("/appliances", body.finish())
    oven = as_user("oven").with_login(registered, token_at: "key")
    var home = Home { ann, path: "/appliances/{registered.text_at("id")}", oven }
    scene(edit home)
  })
}

// `times` are more of the body's fields, as JSON.
fn Home.ask(self, phone: Str, functions: Str, times: Str) -> Reply {
  names = json.encode(functions.words().list())
  who = "\"holder\":\"Guest\",\"role\":\"guest\",\"phone\":\"{phone}\""
  @ann.post("{@path}/grants", "\{{who},\"functions\":{names},{times}}")
}

fn span(from: Moment?, until: Moment?) -> Text {
  "\"from\":{json.encode(from)},\"until\":{json.encode(until)}"
}

// Returns the grant's id.
fn Home.grant(
  self,
  phone: Str,
  functions: Str,
  from: Moment? = none,
  until: Moment? = none,
) -> Text {
  @ask(phone, functions, span(from, until)).text_at("id")
}

fn Home.withdraw(self, id: Text) {
  expect @ann.post("{@path}/withdrawals", json.object().put("grants", [id]).finish()).status()
    == 200
}

fn Home.report(self, applied: Int) -> Reply {
  @oven.post("/sync", json.object().put("applied", applied).finish())
}

// The oven takes and confirms every edit. This returns their entries.
fn Home.update(edit self) -> List<Text> {
  var entries = List<Text>()
  loop {
    reply = @report(@applied)
    if reply.json_at("edit") == "null" { return entries }
    entries.push(reply.json_at("edit.entry"))
    @applied = reply.int_at("edit.number")
  }
}

fn Home.shown(self, id: Str) -> GrantView {
  grants = json.decode<ApplianceView>(@ann.get(@path).body).grants
  grants.first_where(view => view.id == id) else panic("there's no grant {id}")
}

// The grants' statuses once the oven is up to date.
fn Home.statuses(edit self, ids: [Text]) -> Text {
  _ = @update()
  ids.map(id => "{@shown(id).status.name}").join(" ")
}

fn go_to(time: Moment) { move_clock(time - Moment.from_ms(checkpoint().at)) }

fn restart() {
  power_loss()
  start([])
}

test "1: a grant is scheduled until its start, and is then installed" with scenarios {
  at_home(8, home => {
    bo = home.grant("bo", "bake", t, u)
    for _ in 0..2 {
      expect home.shown(bo).status == :scheduled and home.shown(bo).from == t
      expect home.ann.get("{home.path}/waiting").body == `{"waiting":[],"ways":[]}`
      expect home.ann.get("{home.path}/waiting?grant={bo}").status() == 404
      expect home.report(0).body == `{"edit":null,"next_expiry":"2027-03-01T12:00:00.000Z"}`
      expect home.ann.delete(home.path).status() == 409
      restart()
    }

    go_to(t)
    expect home.shown(bo).status == :installing
    told = home.report(0)
    expect told.json_at("edit")
      == `{"number":1,"slot":1,"entry":{"phones":["bo"],"functions":["bake"]}}`
    expect told.text_at("next_expiry") == "{u}"
    _ = home.report(1)
    expect home.shown(bo).status == :active
    go_to(u)
    expect home.shown(bo).status == :removing
  })
}

test "a start is saved though nobody calls" with scenarios {
  at_home(2, home => {
    // If both starts were taken at once, Bo's older grant would get the slot.
    (bo, cy) = (home.grant("bo", "bake", u), home.grant("cy", "light", t))
    wait(5h, jumps: 10)
    expect home.statuses([bo, cy]) == "waiting active"
  })
}

test "6: a scheduled grant supersedes nothing" with scenarios {
  at_home(8, home => {
    (first, second) = (home.grant("bo", "bake"), home.grant("bo", "bake", t))
    _ = home.update()
    home.withdraw(first)
    expect home.shown(first).status == :removing and home.update() == ["null"]
    expect home.statuses([first, second]) == "removed scheduled"
  })
}

test "6: a grant that starts as another ends takes over with no edit" with scenarios {
  at_home(8, home => {
    (first, second) = (home.grant("bo", "bake", until: t), home.grant("bo", "bake", t))
    _ = home.update()
    go_to(t)
    expect home.update().is_empty() and home.statuses([first, second]) == "superseded active"
  })
}

test "7: a grant has to start before it ends, and a past start means now" with scenarios {
  at_home(8, home => {
    for times in [
      span(t, t),
      span(u, t),
      `"from":"2027-03-01T12:00:00.0001Z","until":"2027-03-01T12:00:00.0019Z"`,
      `"from":"9999-12-31T23:59:59.9991Z","until":null`,
      `"from":"9999-12-31T23:59:59-08:00","until":null`,
      `"from":"+012000-01-01T00:00:00Z","until":null`,
      `"from":"0000-01-01T00:00:00+08:00","until":null`,
      `"from":"Tuesday","until":null`,
    ] {
      refused = home.ask("bo", "bake", times)
      expect refused.status() == 400 and refused.text_at("error") == "bad_from"
    }

    bo = home.shown(home.grant("bo", "bake", t - day))
    expect bo.status == :installing and bo.from == t - day
  })
}

test "a start is rounded up to the millisecond" with scenarios {
  fraction = each("0000001", "000001", "0005", "001")
  at_home(8, home => {
    added = home.ask("bo", "bake", "\"from\":\"2027-03-01T12:00:00.{fraction}Z\",\"until\":null")
    expect added.text_at("from") == "2027-03-01T12:00:00.001Z"
  })
}
