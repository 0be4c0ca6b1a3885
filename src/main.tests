// These tests run the real server on a simulated network, disk and clock.
import json
import random
import tasks
import server/access_test { Customer }
import server/request_search
import server/scenarios {
  Reply, TestClient, anonymous, as_user, becomes_true, checkpoint, consistently,
  count_writes_containing, day, move_clock, power_loss, read_file_bytes, send_sigterm,
  set_disk_fault, start, stored_rows, wait, write_file,
}
import server/two_worlds
import ./advice { Shortage }

fn with_server(scenario: fn()) { scenarios.run(main, scenario) }

fn sign_up(name: Str) -> TestClient {
  as_user(name).with_login(anonymous().post("/join", "name={name}&password={name}+password", :form))
}

fn register(owner: TestClient, slots: Int = 8) -> Reply {
  body = json.object()
    .put("name", "{owner.name}'s oven")
    .put("phone", "{owner.name}-phone")
    .put("functions", ["bake", "grill", "light", "timer", "clean", "service"])
    .put("slots", slots)
  owner.post("/appliances", body.finish())
}

// A registered appliance: its path, and a client that has its key.
data Oven { path: Text, itself: TestClient }

fn oven_of(owner: TestClient, slots: Int = 8) -> Oven {
  reply = register(owner, slots)
  itself = as_user("{owner.name}'s oven").with_login(reply, token_at: "key")
  Oven { path: "/appliances/{reply.text_at("id")}", itself }
}

fn Oven.sync(self, applied: Int) -> Reply { @itself.post("/sync", "\{\"applied\":{applied}}") }

fn add_grant(
  owner: TestClient,
  oven: Oven,
  phone: Str,
  functions: Str,
  until: Moment? = none,
) -> Reply {
  body = json.object()
    .put("holder", "{owner.name}'s guest")
    .put("role", "guest")
    .put("phone", phone)
    .put("functions", functions.words().list())
    .put("until", until)
  owner.post("{oven.path}/grants", body.finish())
}

fn invite(owner: TestClient, oven: Oven) -> Text {
  owner.post("{oven.path}/invitation", "").text_at("code")
}

fn add_owner(member: TestClient, oven: Oven, code: Text?, phone: Str = "phone") -> Reply {
  body =
    json.object().put("code", code).put("holder", member.name).put("phone", "{member.name}-{phone}")
  member.post("{oven.path}/owners", body.finish())
}

fn withdraw(owner: TestClient, oven: Oven, ids: [Text]) -> Reply {
  owner.post("{oven.path}/withdrawals", json.object().put("grants", ids).finish())
}

test "a member registers an appliance" with scenarios {
  with_server(() => {
    reply = register(sign_up("ann"))
    expect reply.status() == 201 and reply.text_at("name") == "ann's oven"
    expect register(anonymous()).status() == 401
  })
}

test "an appliance that makes no sense is refused" with scenarios {
  with_server(() => {
    ann = sign_up("ann")
    for fields in [
      `"phone":"p","functions":[]`,
      `"phone":"p","functions":["bake","bake"]`,
      `"phone":"p","functions":["manage"]`,
      `"phone":"p","functions":["*"]`,
      `"phone":"","functions":["bake"]`,
      `"phone":"p","functions":["bake"],"slots":0`,
      `"phone":"p","functions":["bake"],"phones_per_entry":9`,
    ] {
      expect ann.post("/appliances", "\{\"name\":\"Oven\",{fields}}").status() == 400
    }
  })
}

test "grants share entries, and one that doesn't fit is shown as waiting" with scenarios {
  with_server(() => {
    ann = sign_up("ann")
    oven = oven_of(ann, 2)
    expect add_grant(ann, oven, "bo", "bake").text_at("status") == "installing"
    expect add_grant(ann, oven, "cy", "bake").text_at("status") == "installing"
    expect add_grant(ann, oven, "di", "clean").text_at("status") == "waiting"

    shown = ann.get(oven.path)
    expect shown.json_at("plan.1") == `{"phones":["bo","cy"],"functions":["bake"]}`
    expect shown.text_at("grants.0.role") == "owner"
      and shown.text_at("grants.3.status") == "waiting"
    expect ann.get("/appliances").int_at("appliances.size") == 1
  })
}

test "only an owner grants, and only the appliance's own functions" with scenarios {
  with_server(() => {
    (ann, bo) = (sign_up("ann"), sign_up("bo"))
    oven = oven_of(ann)
    expect add_grant(bo, oven, "bo", "bake").status() == 404 and bo.get(oven.path).status() == 404
    for functions in ["manage", "bake toast", "bake bake", ""] {
      expect add_grant(ann, oven, "bo", functions).status() == 400
    }

    expect ann.get(oven.path).int_at("grants.size") == 1
  })
}

test "the appliance gets one edit at a time, and a grant is active once it has them all"
    with scenarios {
  with_server(() => {
    ann = sign_up("ann")
    oven = oven_of(ann)
    expect oven.sync(0).json_at("edit") == "null"
    _ = add_grant(ann, oven, "bo", "bake grill light timer")

    for _ in 0..2 { expect oven.sync(0).int_at("edit.number") == 1 }
    expect oven.sync(1).int_at("edit.number") == 2
    expect ann.get(oven.path).text_at("grants.1.status") == "installing"
    expect oven.sync(2).json_at("edit") == "null"

    shown = ann.get(oven.path)
    expect shown.text_at("grants.1.status") == "active" and shown.int_at("confirmed_edit") == 2
    expect shown.json_at("confirmed_table.0") == `{"phones":["ann-phone"],"functions":["manage"]}`
    expect shown.text_at("confirmed_table.2.phones.0") == "bo"
      and shown.json_at("confirmed_table.3") == "null"
    expect oven.sync(1).status() == 409 and oven.sync(3).status() == 409
  })
}

test "an owner can't confirm an edit, and an appliance can't grant" with scenarios {
  with_server(() => {
    ann = sign_up("ann")
    oven = oven_of(ann)
    expect ann.post("/sync", `{"applied":0}`).status() == 401
    expect add_grant(oven.itself, oven, "bo", "bake").status() == 401
  })
}

test "a withdrawal is shown as complete only after the appliance confirms it" with scenarios {
  with_server(() => {
    ann = sign_up("ann")
    oven = oven_of(ann)
    id = add_grant(ann, oven, "bo", "bake").text_at("id")
    for applied in 0..=1 { _ = oven.sync(applied) }

    for _ in 0..2 {
      expect withdraw(ann, oven, [id]).text_at("grants.1.status") == "removing"
    }

    expect oven.sync(1).json_at("edit") == `{"number":2,"slot":1,"entry":null}`
    expect ann.get(oven.path).text_at("grants.1.status") == "removing"

    _ = oven.sync(2)
    shown = ann.get(oven.path)
    expect shown.text_at("grants.1.status") == "removed"
    expect shown.text_at("grants.1.ended_because") == "withdrawn"
  })
}

// Scenes begin at 09:00 that day.
const noon = Moment.from_seconds(1_803_902_400)

test "an expired grant is being removed until the appliance confirms, and makes room"
    with scenarios {
  with_server(() => {
    ann = sign_up("ann")
    oven = oven_of(ann, 2)
    _ = add_grant(ann, oven, "bo", "service", noon)
    _ = add_grant(ann, oven, "cy", "bake", noon + day * 2_900_000)
    _ = oven.sync(0)
    expect oven.sync(1).text_at("next_expiry") == "2027-03-01T12:00:00.000Z"

    // Setting the clock back doesn't revive it.
    wait(4h, jumps: 10)
    move_clock(-4h)
    shown = ann.get(oven.path)
    expect shown.text_at("grants.1.phone") == "cy"
      and shown.text_at("grants.1.status") == "installing"
    expect shown.text_at("grants.2.status") == "removing"
    expect shown.text_at("grants.2.ended_because") == "expired"
    expect shown.text_at("grants.2.ended_at") == "2027-03-01T12:00:00.000Z"

    expect oven.sync(1).text_at("edit.entry.phones.0") == "cy"
    _ = oven.sync(2)
    expect ann.get(oven.path).text_at("grants.2.status") == "removed"
  })
}

test "a grant has to say when it ends, and that can't have passed" with scenarios {
  with_server(() => {
    ann = sign_up("ann")
    oven = oven_of(ann)
    expect add_grant(ann, oven, "bo", "bake", noon - day).status() == 400
    endless = `{"holder":"Bo","role":"guest","phone":"bo","functions":["bake"]}`
    expect ann.post("{oven.path}/grants", endless).status() == 400
  })
}

test "a grant can't end later than RFC 3339 can say in UTC" with scenarios {
  with_server(() => {
    ann = sign_up("ann")
    oven = oven_of(ann)
    body = json.object()
      .put("holder", "Bo")
      .put("role", "family")
      .put("phone", "bo")
      .put("functions", ["bake"])
      .put("until", "END")
      .finish()
    for end in ["9999-12-31T23:59:59-08:00", "9999-12-31T23:59:60Z", "+012000-01-01T00:00:00Z"] {
      expect ann.post("{oven.path}/grants", body.replace("END", end)).status() == 400
    }

    last = body.replace("END", "9999-12-31T23:59:59.9999999Z")
    expect ann.post("{oven.path}/grants", last).status() == 201
    expect oven.sync(0).text_at("next_expiry") == "9999-12-31T23:59:59.999Z"
  })
}

test "an invitation works once, for a day, and only while its inviter is an owner" with scenarios {
  with_server(() => {
    (ann, bo, cy) = (sign_up("ann"), sign_up("bo"), sign_up("cy"))
    oven = oven_of(ann)
    (replaced, late) = (invite(ann, oven), invite(ann, oven))
    expect add_owner(bo, oven, replaced).status() == 404
      and add_owner(bo, oven, none).status() == 404
    move_clock(day)
    expect add_owner(bo, oven, late).status() == 404

    code = invite(ann, oven)
    bos_id = add_owner(bo, oven, code).text_at("member")
    expect add_owner(cy, oven, code).status() == 404 and count_writes_containing(code) == 0

    spare = invite(bo, oven)
    expect add_owner(bo, oven, none, "tablet").status() == 201
    for _ in 0..2 {
      expect ann.delete("{oven.path}/owners/{bos_id}").status() == 200
    }

    expect ann.delete("{oven.path}/owners/nobody").status() == 404
    expect add_owner(bo, oven, spare).status() == 404
  })
}

test "an owner replaces a lost phone" with scenarios {
  with_server(() => {
    ann = sign_up("ann")
    oven = oven_of(ann)
    expect add_owner(ann, oven, none, "new").status() == 201
    _ = withdraw(ann, oven, [ann.get(oven.path).text_at("grants.0.id")])
    expect oven.sync(0).json_at("edit.entry") == `{"phones":["ann-new"],"functions":["manage"]}`
  })
}

test "an appliance is handed over, and its first owner then has no say" with scenarios {
  with_server(() => {
    (ann, bo) = (sign_up("ann"), sign_up("bo"))
    oven = oven_of(ann)
    anns_grant = ann.get(oven.path).text_at("grants.0.id")
    repeating = ann.with_header("idempotency-key", "k")
    unwanted = add_grant(ann, oven, "cy", "bake").text_at("id")
    expect withdraw(repeating, oven, [unwanted]).status() == 200
    expect withdraw(ann, oven, [anns_grant]).status() == 409

    expect add_owner(bo, oven, invite(ann, oven)).text_at("status") == "installing"
    expect withdraw(bo, oven, [anns_grant]).text_at("grants.1.status") == "removing"
    expect ann.get(oven.path).status() == 404
      and ann.get("/appliances").int_at("appliances.size") == 0
    expect withdraw(repeating, oven, [unwanted]).status() == 409

    rekeyed = with_new_key(bo, oven)
    expect rekeyed.sync(0).json_at("edit.entry") == `{"phones":["bo-phone"],"functions":["manage"]}`
    _ = rekeyed.sync(1)
    expect bo.get(oven.path).text_at("grants.2.status") == "removed"
  })
}

test "when two owners leave at the same time, one has to stay" with scenarios {
  with_server(() => {
    (ann, bo) = (sign_up("ann"), sign_up("bo"))
    oven = oven_of(ann)
    leavers = [
      (copy ann, ann.get(oven.path).text_at("grants.0.id")),
      (copy bo, add_owner(bo, oven, invite(ann, oven)).text_at("id")),
    ]

    statuses = simulate(only: [], () => {
      tasks.map_index(2, i => withdraw(leavers[i].0, oven, [leavers[i].1]).status())
    })

    expect statuses.has(200) and statuses.has(409)
  })
}

test "an owner is told which grants are waiting, and what would free a slot" with scenarios {
  with_server(() => {
    ann = sign_up("ann")
    oven = oven_of(ann, 2)
    guest = add_grant(ann, oven, "bo", "bake", noon).text_at("id")
    expect ann.get("{oven.path}/waiting").body == `{"waiting":[],"ways":[]}`
    expect ann.get("{oven.path}/waiting?grant={guest}").status() == 404

    technician = add_grant(ann, oven, "cy", "service").text_at("id")
    for query in ["", "?grant={technician}"] {
      told = ann.get("{oven.path}/waiting{query}")
      expect told.text_at("waiting.0.id") == technician
        and told.text_at("ways.0.withdraw.0") == guest
      expect told.text_at("ways.0.lets_in.0") == technician
      expect told.text_at("ways.0.ends_by") == "2027-03-01T12:00:00.000Z"
    }

    expect withdraw(ann, oven, [guest]).text_at("grants.1.status") == "installing"
  })
}

test "following the advice for a grant that's second in line gets it a place" with scenarios {
  with_server(() => {
    ann = sign_up("ann")
    oven = oven_of(ann, 2)
    bo = add_grant(ann, oven, "bo", "bake").text_at("id")
    di = add_grant(ann, oven, "di", "light").text_at("id")
    cy = add_grant(ann, oven, "cy", "service").text_at("id")
    var applied = 0
    _ = oven.update(edit applied)

    before = ann.get(oven.path).body
    expect ann.get("{oven.path}/waiting?grant={cy}").json_at("ways")
      == one_way(withdrawn: [bo, di], lets_in: [cy], sends_back: [])
    expect ann.get(oven.path).body == before

    shown = withdraw(ann, oven, [bo, di])
    expect shown.text_at("grants.1.id") == cy and shown.text_at("grants.1.status") == "installing"
    _ = oven.update(edit applied)
    expect ann.get(oven.path).text_at("grants.1.status") == "active"
  })
}

test "a way says whom it would send back to waiting" with scenarios {
  with_server(() => {
    ann = sign_up("ann")
    oven = oven_of(ann, 2)
    a = add_grant(ann, oven, "cy", "grill").text_at("id")
    _ = add_grant(ann, oven, "ed", "grill light")
    c = add_grant(ann, oven, "cy", "light").text_at("id")
    d = add_grant(ann, oven, "ed", "bake light").text_at("id")
    expect waiting_ids(ann.get(oven.path)) == [d]

    told = ann.get("{oven.path}/waiting?grant={d}")
    expect waiting_ids(withdraw(ann, oven, [a])) == [c]
    expect told.json_at("ways") == one_way(withdrawn: [a], lets_in: [d], sends_back: [c])
  })
}

test "a way that sends nobody back says so" with scenarios {
  with_server(() => {
    ann = sign_up("ann")
    oven = oven_of(ann, 2)
    bo = add_grant(ann, oven, "bo", "bake light").text_at("id")
    cy = add_grant(ann, oven, "cy", "service").text_at("id")
    for query in ["", "?grant={cy}"] {
      expect ann.get("{oven.path}/waiting{query}").json_at("ways")
        == one_way(withdrawn: [bo], lets_in: [cy], sends_back: [])
    }
  })
}

fn one_way(withdrawn: [Text], lets_in: [Text], sends_back: [Text]) -> Text {
  way = json.object()
    .put("withdraw", withdrawn)
    .put("lets_in", lets_in)
    .put("sends_back", sends_back)
  "[{way.finish()}]"
}

test "a waiting grant gets its place as soon as a later one lets it share an entry" with scenarios {
  with_server(() => {
    ann = sign_up("ann")
    oven = oven_of(ann, 2)
    _ = add_grant(ann, oven, "cy", "bake")
    di = add_grant(ann, oven, "di", "service").text_at("id")
    expect add_grant(ann, oven, "bo", "bake light").text_at("status") == "waiting"
    expect add_grant(ann, oven, "cy", "light").text_at("status") == "installing"

    shown = ann.get(oven.path)
    expect waiting_ids(shown) == [di]
    expect shown.json_at("plan.1") == `{"phones":["bo","cy"],"functions":["bake","light"]}`
  })
}

// What may save an expiry between the advice and the withdrawal. None of them changes a grant.
type Meanwhile = nothing_at_all | job | sync | restart

// Lets noon pass, and asks for advice before the job has saved that.
fn ask_after_noon(
  owner: TestClient,
  oven: Oven,
  query: fn() -> Text,
  meanwhile: Meanwhile,
) -> Shortage {
  saved = stored_rows("appliances")
  move_clock(4h)
  reply = owner.get("{oven.path}/waiting{query()}")
  expect stored_rows("appliances") == saved
  match meanwhile {
    :nothing_at_all => {}
    :job => expect becomes_true(5s, () => stored_rows("appliances") != saved)
    :sync => expect oven.sync(0).status() == 200
    :restart => {
      power_loss()
      start([])
    }
  }

  json.decode<Shortage>(reply.body)
}

fn waiting_ids(shown: Reply) -> List<Text> {
  grants = json.decode<views.ApplianceView>(shown.body).grants
  grants.filter(view => view.status is :waiting).map(view => copy view.id)
}

test "advice allows for a grant that has expired since the last saved change" with scenarios {
  meanwhile = each(Meanwhile.all)
  with_server(() => {
    ann = sign_up("ann")
    oven = oven_of(ann, 2)
    _ = add_grant(ann, oven, "bo", "bake", noon)
    di = add_grant(ann, oven, "di", "light").text_at("id")
    cy = add_grant(ann, oven, "cy", "service").text_at("id")

    // Di has Bo's slot by now, so Bo's grant isn't named and she isn't waiting.
    told = ask_after_noon(ann, oven, () => "?grant={cy}", meanwhile)
    expect told.waiting.map(view => copy view.id) == [cy]
    expect told.ways.map(way => (copy way.withdraw, copy way.lets_in)) == [([di], [cy])]
    expect ann.get("{oven.path}/waiting?grant={di}").status() == 404

    shown = withdraw(ann, oven, [di])
    expect shown.text_at("grants.1.id") == cy and shown.text_at("grants.1.status") == "installing"
  })
}

test "in drawn households, advice does what it says after grants have expired" with scenarios {
  set_time_limit(120s)
  (meanwhile, slots, is_for_one) = (each(Meanwhile.all), each(3, 4, 8), each(true, false))
  var rng = random.new(u64(100 * slots + 10 * Int(meanwhile)) + if is_for_one { 1 } else { 0 })
  with_server(() => {
    ann = sign_up("ann")
    oven = oven_of(ann, slots)
    for i in 0..slots * 6 {
      count = rng.between(1, 4)
      functions = rng.sample(["bake", "grill", "light", "timer", "clean", "service"], count)
      until: Moment? = if i % 4 == 0 { noon - 1m * rng.below(3) } else { none }
      _ = add_grant(ann, oven, "p{rng.below(slots * 6)}", functions.join(" "), until)
    }

    var asked: Text? = none
    told = ask_after_noon(ann, oven, () => {
      if not is_for_one { return "" }
      queue = waiting_ids(ann.get(oven.path))
      asked = queue[rng.below(queue.size)]
      "?grant={asked else ""}"
    }, meanwhile)

    way = told.ways[rng.below(told.ways.size)]
    before = waiting_ids(ann.get(oven.path))
    expect told.waiting.map(view => copy view.id) == before
    after = waiting_ids(withdraw(ann, oven, way.withdraw))
    expect way.lets_in.sorted()
      == before.filter(id => not after.has(id) and not way.withdraw.has(id))
    expect way.sends_back == after.filter(id => not before.has(id))
    if asked is some(id) { expect way.lets_in.has(id) }
  })
}

test "a new key ends the old one, and the update carries on" with scenarios {
  with_server(() => {
    ann = sign_up("ann")
    oven = oven_of(ann)
    _ = add_grant(ann, oven, "bo", "bake")
    _ = oven.sync(0)
    rekeyed = with_new_key(ann, oven)
    expect oven.sync(1).status() == 401
    expect rekeyed.sync(1).status() == 200
    expect ann.get(oven.path).text_at("grants.1.status") == "active"
  })
}

// Replaces the key, and returns the oven once it has been given the new one.
fn with_new_key(owner: TestClient, oven: Oven) -> Oven {
  reply = owner.post("{oven.path}/key", "")
  Oven { ..oven, itself: as_user("rekeyed").with_login(reply, token_at: "key") }
}

// The grant that's listed first for this phone.
fn grant_for(owner: TestClient, oven: Oven, phone: Str) -> views.GrantView {
  grants = json.decode<views.ApplianceView>(owner.get(oven.path).body).grants
  grants.first_where(view => view.phone == phone) else panic("{phone} has no grant")
}

fn remove_owner(owner: TestClient, oven: Oven, phone: Str) -> Reply {
  member = grant_for(owner, oven, phone).member else panic("{phone} isn't an owner's")
  owner.delete("{oven.path}/owners/{member}")
}

// Ann registers an oven, Bea becomes its second owner, and it confirms that as edit 1.
fn shared_oven() -> (TestClient, TestClient, Oven) {
  (ann, bea) = (sign_up("ann"), sign_up("bea"))
  oven = oven_of(ann)
  expect add_owner(bea, oven, invite(ann, oven)).status() == 201
  for applied in 0..=1 { expect oven.sync(applied).status() == 200 }
  (ann, bea, oven)
}

test "an owner who was shown the key can't confirm their own removal" with scenarios {
  with_server(() => {
    (_, bea, oven) = shared_oven()
    expect bea.get(oven.path).json_at("needs_key") == "false"
    expect remove_owner(bea, oven, "ann-phone").json_at("needs_key") == "true"
    for _ in 0..2 {
      expect oven.sync(1).status() == 401 and oven.sync(2).status() == 401
      expect bea.get(oven.path).json_at("needs_key") == "true"
      expect bea.get(oven.path).json_at("out_of_step") == "false"
      expect grant_for(bea, oven, "ann-phone").status == :removing
      power_loss()
      start([])
    }

    rekeyed = with_new_key(bea, oven)
    expect bea.get(oven.path).json_at("needs_key") == "false"
    expect rekeyed.sync(1).json_at("edit")
      == `{"number":2,"slot":0,"entry":{"phones":["bea-phone"],"functions":["manage"]}}`
    expect rekeyed.sync(2).json_at("edit") == "null"
    expect grant_for(bea, oven, "ann-phone").status == :removed
  })
}

test "the key ends with the last phone of the owner who was shown it, and for good" with scenarios {
  with_server(() => {
    (ann, bea, oven) = shared_oven()
    second = add_owner(ann, oven, none, "2").text_at("id")
    expect withdraw(ann, oven, [grant_for(ann, oven, "ann-phone").id]).status() == 200
    expect oven.sync(1).status() == 200

    left = withdraw(ann, oven, [second])
    expect oven.sync(1).status() == 401
    expect left.body == bea.get(oven.path).body and not left.contains(`"key"`)
    expect left.json_at("needs_key") == "true"

    expect add_owner(ann, oven, invite(bea, oven)).status() == 201
    expect oven.sync(1).status() == 401 and ann.get(oven.path).json_at("needs_key") == "true"
  })
}

test "the key outlasts an owner who wasn't shown it" with scenarios {
  is_replaced = each(true, false)
  with_server(() => {
    (ann, bea, oven) = shared_oven()
    current = if is_replaced { with_new_key(bea, oven) } else { copy oven }
    (stays, leaves) = if is_replaced { (bea, "ann-phone") } else { (ann, "bea-phone") }
    expect remove_owner(stays, oven, leaves).json_at("needs_key") == "false"
    expect current.sync(1).status() == 200
  })
}

test "an owner who replaces the key while they're being removed is left without one"
    with scenarios {
  with_server(() => {
    (ann, bea, oven) = shared_oven()
    member = grant_for(ann, oven, "bea-phone").member else panic("Bea is an owner")
    (replaced, removed) = simulate(only: [], () => {
      tasks.all(
        () => bea.post("{oven.path}/key", ""),
        () => ann.delete("{oven.path}/owners/{member}"),
      )
    })

    expect removed.status() == 200
    if replaced.status() == 201 {
      itself = as_user("bea's key").with_login(replaced, token_at: "key")
      expect Oven { ..oven, itself }.sync(1).status() == 401 and oven.sync(1).status() == 401
    } else {
      expect replaced.status() == 404 and oven.sync(1).status() == 200
    }

    expect removed.json_at("needs_key") == "{replaced.status() == 201}"
  })
}

test "an appliance's key never reaches the disk or the log" with scenarios {
  with_server(() => {
    (ann, since) = (sign_up("ann").with_header("idempotency-key", "first"), checkpoint())
    registered = register(ann)
    replaced = ann.with_header("idempotency-key", "second")
      .post("/appliances/{registered.text_at("id")}/key", "")
    expect count_writes_containing(registered.text_at("name")) > 0
    for key in [registered.text_at("key"), replaced.text_at("key")] {
      expect count_writes_containing(key) == 0 and since.places_reached(key).is_empty()
    }
  })
}

test "an appliance isn't deleted while a guest may have access, unless it's abandoned"
    with scenarios {
  with_server(() => {
    ann = sign_up("ann")
    (oven, broken) = (oven_of(ann), oven_of(ann))
    id = add_grant(ann, oven, "bo", "bake").text_at("id")
    _ = oven.sync(0)
    expect ann.delete(oven.path).status() == 409
    _ = withdraw(ann, oven, [id])
    expect ann.delete(oven.path).status() == 409
    for applied in 1..=2 { _ = oven.sync(applied) }
    expect ann.delete(oven.path).status() == 204 and oven.sync(2).status() == 401

    _ = add_grant(ann, broken, "bo", "bake")
    expect ann.delete("{broken.path}?abandon=true").status() == 204
    expect ann.get("/appliances").int_at("appliances.size") == 0
  })
}

// Backs up the server's data, takes some steps, and then restores the backup.
fn undone_by_a_restore(steps: fn()) {
  send_sigterm()
  paths = ["data/state.0", "data/state.1", "data/state.end", "data/state.repeats"]
  backup = paths.map(path => read_file_bytes(path) else panic("there's no {path}"))
  start([])
  steps()
  send_sigterm()
  for at, path in paths { write_file(path, backup[at]) }
  start([])
}

test "after a restore from a backup, the owner is told, and a withdrawal isn't shown as complete"
    with scenarios {
  with_server(() => {
    ann = sign_up("ann")
    oven = oven_of(ann)
    id = add_grant(ann, oven, "bo", "bake").text_at("id")
    undone_by_a_restore(() => for applied in 0..=1 { expect oven.sync(applied).status() == 200 })

    refused = oven.sync(1)
    expect refused.status() == 409 and refused.text_at("error") == "out_of_step"
    power_loss()
    start([])
    expect withdraw(ann, oven, [id]).text_at("grants.1.status") == "removing"
    expect ann.get(oven.path).json_at("out_of_step") == "true"

    kept = ann.delete(oven.path)
    expect kept.status() == 409 and kept.text_at("error") == "access_remains"
    expect ann.delete("{oven.path}?abandon=true").status() == 204
  })
}

test "a late report holds up removals until the next one that's accepted" with scenarios {
  with_server(() => {
    ann = sign_up("ann")
    oven = oven_of(ann)
    _ = add_grant(ann, oven, "bo", "bake")
    for applied in 0..=1 { _ = oven.sync(applied) }
    before = ann.get(oven.path).body
    expect oven.sync(0).status() == 409 and grant_for(ann, oven, "bo").status == :active
    refused = ann.get(oven.path).body

    _ = withdraw(ann, oven, [add_grant(ann, oven, "cy", "light").text_at("id")])
    expect grant_for(ann, oven, "cy").status == :removing
    expect refused != before
      and refused == before.replace(`"out_of_step":false`, `"out_of_step":true`)

    expect oven.sync(1).json_at("edit") == "null"
    expect ann.get(oven.path).json_at("out_of_step") == "false"
    expect grant_for(ann, oven, "cy").status == :removed
  })
}

test "an expiry isn't complete while the appliance is out of step, even with a new key"
    with scenarios {
  with_server(() => {
    ann = sign_up("ann")
    oven = oven_of(ann)
    _ = add_grant(ann, oven, "bo", "bake", noon)
    expect oven.sync(7).status() == 409
    rekeyed = with_new_key(ann, oven)
    saved = stored_rows("appliances")
    move_clock(4h)
    expect becomes_true(5s, () => stored_rows("appliances") != saved)
    expect grant_for(ann, oven, "bo").status == :removing

    expect rekeyed.sync(0).status() == 200 and grant_for(ann, oven, "bo").status == :removed
  })
}

test "a refused report is recorded even if an expiry has yet to be saved" with scenarios {
  with_server(() => {
    ann = sign_up("ann")
    oven = oven_of(ann)
    _ = add_grant(ann, oven, "bo", "bake", noon)
    move_clock(4h)
    expect oven.sync(7).status() == 409 and ann.get(oven.path).json_at("out_of_step") == "true"
    expect consistently(5s, () => grant_for(ann, oven, "bo").status == :removing)
  })
}

test "an appliance that's out of step isn't deleted, even if it only has an owner" with scenarios {
  with_server(() => {
    ann = sign_up("ann")
    oven = oven_of(ann)
    expect oven.sync(1).status() == 409 and ann.delete(oven.path).status() == 409
    expect oven.sync(0).status() == 200 and ann.delete(oven.path).status() == 204
  })
}

// Plays an appliance until it has no more edits or a call fails, and returns the edits that it got.
fn Oven.update(self, edit applied: Int) -> List<Text> {
  var edits = List<Text>()
  loop {
    reply = @sync(applied)
    if reply.end is not :status(200) or reply.json_at("edit") == "null" { return edits }
    edits.push(reply.json_at("edit"))
    applied = reply.int_at("edit.number")
  }
}

test "whatever fails during an update, it carries on from where the appliance is" with scenarios {
  with_server(() => {
    ann = sign_up("ann")
    oven = oven_of(ann)
    id = add_grant(ann, oven, "bo", "bake").text_at("id")
    var applied = 0, edits = oven.update(edit applied)

    withdrawal = simulate(() => {
      reply = withdraw(ann, oven, [id])
      edits += oven.update(edit applied)
      reply
    })

    status = ann.get(oven.path).text_at("grants.1.status")
    if withdrawal.end is :status(200) { expect status == "removing" or status == "removed" }
    if status == "removed" { expect applied == 2 }

    _ = withdraw(ann, oven, [id])
    edits += oven.update(edit applied)
    power_loss()
    start([])
    expect ann.get(oven.path).text_at("grants.1.status") == "removed"
    expect edits == [
      `{"number":1,"slot":1,"entry":{"phones":["bo"],"functions":["bake"]}}`,
      `{"number":2,"slot":1,"entry":null}`,
    ]
  })
}

test "a withdrawal that races with its grant's edit is complete only if that wasn't sent"
    with scenarios {
  with_server(() => {
    ann = sign_up("ann")
    oven = oven_of(ann)
    id = add_grant(ann, oven, "bo", "bake").text_at("id")
    replies = simulate(only: [], () => {
      tasks.map_index(2, i => if i == 0 { withdraw(ann, oven, [id]) } else { oven.sync(0) })
    })

    was_sent = replies[1].json_at("edit") != "null"
    expect replies[0].text_at("grants.1.status") == if was_sent { "removing" } else { "removed" }
  })
}

test "of three grants at the same time, one gets the last slot and two wait" with scenarios {
  with_server(() => {
    ann = sign_up("ann")
    oven = oven_of(ann, 2)
    functions = ["bake", "grill", "clean"]
    statuses = simulate(only: [], () => {
      tasks.map_index(3, i => add_grant(ann, oven, "phone-{i}", functions[i]).text_at("status"))
    })

    expect statuses.sorted() == ["installing", "waiting", "waiting"]
  })
}

test "nobody else can tell that Ann has made a grant" with scenarios {
  set_time_limit(5m)
  two_worlds.run(with_server, worlds => {
    (ann, bo) = (sign_up("ann"), set_up_customer("bo").people[0])
    oven = oven_of(ann)
    _ = worlds.secretly(
      owner: ann,
      outsiders: [bo, anonymous()],
      () => add_grant(ann, oven, "cy", "bake"),
    )
  })
}

// The next two tests find each route by themselves, and copy the requests that are made here.
fn set_up_customer(name: Str) -> Customer {
  (owner, spare) = (sign_up(name), sign_up("{name}2"))
  oven = oven_of(owner, 2)
  _ = add_grant(owner, oven, "{name}-guest", "bake light", noon)
  friend = add_grant(owner, oven, "{name}-friend", "clean").text_at("id")
  _ = owner.patch("{oven.path}/grants/{friend}", json.object().put("until", noon + day).finish())
  for applied in 0..2 { _ = oven.sync(applied) }
  _ = withdraw(owner, oven, [add_grant(owner, oven, "{name}-cook", "bake light").text_at("id")])
  for abandon in [false, true] { _ = owner.delete("{oven_of(owner).path}?abandon={abandon}") }
  spares_id = add_owner(spare, oven, invite(owner, oven)).text_at("member")
  Customer {
    people: [owner, oven.itself],
    leavers: [(spare, owner.new_request("DELETE", "{oven.path}/owners/{spares_id}", ""))],
  }
}

test "each route keeps households apart" with scenarios {
  set_time_limit(5m)

  // An invitation's code is meant to work for whoever has it.
  access_test.run(with_server, set_up_customer, [
    :shared_input("POST /appliances/:id/owners", "code"),
  ])
}

test "no sequence of requests breaks a rule" (seed: request_search.Seed) with scenarios {
  set_time_limit(120s)
  request_search.run(with_server, seed, set_up_customer)
}

test "a grant that expires while its edit is being saved isn't shown as removed" with scenarios {
  with_server(() => {
    ann = sign_up("ann")
    oven = oven_of(ann)
    _ = add_grant(ann, oven, "bo", "bake", Moment.from_ms(checkpoint().at) + 1s)
    set_disk_fault(:slow(3s))
    (told, shown) = tasks.all(
      () => oven.sync(0),
      () => {
        wait(2s)
        ann.get(oven.path)
      },
    )

    expect told.text_at("edit.entry.phones.0") == "bo"
    expect shown.text_at("grants.1.status") == "removing"
  })
}

test "a grant isn't shown as removed while setting the clock back could still hand it out"
    with scenarios {
  with_server(() => {
    ann = sign_up("ann")
    oven = oven_of(ann)
    _ = add_grant(ann, oven, "bo", "bake", noon)
    move_clock(4h)
    shown = ann.get(oven.path).text_at("grants.1.status")
    move_clock(-4h)
    expect shown == "removing" and oven.sync(0).text_at("edit.entry.phones.0") == "bo"
  })
}

test "an expired grant that was never handed out is removed for good once that's saved"
    with scenarios {
  with_server(() => {
    ann = sign_up("ann")
    oven = oven_of(ann)
    _ = add_grant(ann, oven, "bo", "bake", noon)
    move_clock(4h)
    expect becomes_true(5s, () => ann.get(oven.path).text_at("grants.1.status") == "removed")
    move_clock(-4h)
    expect oven.sync(0).json_at("edit") == "null"
  })
}

// The rest is about what goes with an owner who is removed. The numbered cases are the ticket's.

// Returns the grant's id.
fn put_in_control(member: TestClient, oven: Oven, phone: Str, code: Text? = none) -> Text {
  body = json.object().put("code", code).put("holder", member.name).put("phone", phone)
  member.post("{oven.path}/owners", body.finish()).text_at("id")
}

fn views_of(shown: Reply, ids: [Text]) -> List<views.GrantView> {
  grants = json.decode<views.ApplianceView>(shown.body).grants
  ids.map(id => grants.first_where(view => view.id == id) else panic("there's no grant {id}"))
}

fn statuses_of(shown: Reply, ids: [Text]) -> Text {
  views_of(shown, ids).map(view => "{view.status.name}").join(" ")
}

test "removed 3 and 4: an owner's phone loses all its grants, once, unless another shares it"
    with scenarios {
  with_server(() => {
    (ann, bea) = (sign_up("ann"), sign_up("bea"))
    oven = oven_of(ann)
    control = put_in_control(bea, oven, "bea-phone", invite(ann, oven))
    tablet = put_in_control(bea, oven, "tablet")
    anns_tablet = put_in_control(ann, oven, "tablet")
    bake = add_grant(bea, oven, "bea-phone", "bake").text_at("id")
    booking = json.object()
      .put("holder", "Bea")
      .put("role", "family")
      .put("phone", "bea-phone")
      .put("functions", ["service"])
      .put("from", noon + day)
      .put("until", noon + day + 1h)
      .put("booked", true)
    service = ann.post("{oven.path}/grants", booking.finish()).text_at("id")
    light = add_grant(bea, oven, "tablet", "light").text_at("id")
    grill = add_grant(bea, oven, "fay", "grill").text_at("id")
    var applied = 0
    _ = oven.update(edit applied)

    removal = "{oven.path}/owners/{grant_for(ann, oven, "bea-phone").member else ""}"
    (reply, hers) = (ann.delete(removal), [control, bake, service, tablet])
    expect statuses_of(reply, hers) == "removing removing removed superseded"
    expect views_of(reply, hers).all(view => view.ended_because == :withdrawn)

    _ = oven.update(edit applied)
    shown = ann.get(oven.path)
    expect statuses_of(shown, [control, bake]) == "removed removed"
    expect not shown.json_at("confirmed_table").contains("bea-phone")
    expect statuses_of(shown, [anns_tablet, light, grill]) == "active active active"

    later = add_grant(ann, oven, "bea-phone", "light").text_at("id")
    _ = oven.update(edit applied)
    again = ann.delete(removal)
    expect again.status() == 200 and statuses_of(again, [later]) == "active"
  })
}

test "removed 5: an owner who leaves frees her phone's slot, but /withdrawals ends just her control"
    with scenarios {
  leaves = each(true, false)
  with_server(() => {
    (ann, bea) = (sign_up("ann"), sign_up("bea"))
    oven = oven_of(ann, 2)
    control = put_in_control(bea, oven, "bea-phone", invite(ann, oven))
    both = [
      add_grant(ann, oven, "bea-phone", "bake").text_at("id"),
      add_grant(ann, oven, "cy", "service").text_at("id"),
    ]

    var applied = 0
    _ = oven.update(edit applied)
    reply = if leaves {
      remove_owner(bea, oven, "bea-phone")
    } else {
      withdraw(ann, oven, [control])
    }

    expect reply.status() == 200
    _ = oven.update(edit applied)
    expect statuses_of(ann.get(oven.path), both)
      == if leaves { "removed active" } else { "active waiting" }
  })
}

test "removed 6: the last owner can't leave, and her phone keeps its grants" with scenarios {
  with_server(() => {
    ann = sign_up("ann")
    oven = oven_of(ann)
    bake = add_grant(ann, oven, "ann-phone", "bake").text_at("id")
    var applied = 0
    _ = oven.update(edit applied)
    refused = remove_owner(ann, oven, "ann-phone")
    expect refused.status() == 409 and refused.text_at("error") == "last_owner"
    expect statuses_of(ann.get(oven.path), [bake]) == "active"
  })
}

test "an owner who grants to her own phone while she's being removed is left with nothing"
    with scenarios {
  with_server(() => {
    (ann, bea, oven) = shared_oven()
    member = grant_for(ann, oven, "bea-phone").member else panic("Bea is an owner")
    (granted, removed) = simulate(only: [], () => {
      tasks.all(
        () => add_grant(bea, oven, "bea-phone", "bake"),
        () => ann.delete("{oven.path}/owners/{member}"),
      )
    })

    expect removed.status() == 200 and granted.status() is 201 | 404
    grants = json.decode<views.ApplianceView>(ann.get(oven.path).body).grants
    expect grants.all(view => view.phone != "bea-phone" or view.ended_because == :withdrawn)
  })
}
