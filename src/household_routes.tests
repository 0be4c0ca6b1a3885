// Runs household.tests' drawn households through the routes of the real server, which also loses
// power now and then.
import json
import random
import server/scenarios {
  Reply, TestClient, anonymous, as_user, checkpoint, move_clock, power_loss, start, wait,
}
import ./grant { Grant }
import ./household { Answer, Household, Service, Sight, members }
import ./main
import ./samples { capacity }
import ./table { Capacity }
import ./views { ApplianceView, EditView, GrantView }

data Routes {
  clients: List<TestClient>,
  path: Text,
  oven: TestClient,
  key_holder: Text = "ann",  // Who was shown the oven's key.
  old_keys: List<TestClient> = [],
  rng: random.Rng,
}

fn join() -> List<TestClient> {
  members.map(name => {
    as_user(name)
      .with_login(anonymous().post("/join", "name={name}&password={name}+password", :form))
  })
}

fn Routes.new(take clients: List<TestClient>, size: Capacity, seed: u64) -> Routes {
  var body = json.object()
    .put("name", "Oven")
    .put("phone", "ann")
    .put("functions", ["bake", "grill", "light", "timer", "clean", "service"])
  if size != capacity(8, 4, 3) {
    body = body
      .put("slots", size.slots)
      .put("phones_per_entry", size.phones_per_entry)
      .put("functions_per_entry", size.functions_per_entry)
  }

  registered = clients[0].post("/appliances", body.finish())
  oven = as_user("oven").with_login(registered, token_at: "key")
  Routes { clients, path: "/appliances/{registered.text_at("id")}", oven, rng: random.new(seed) }
}

fn Routes.client(self, name: Str) -> TestClient {
  @clients.first_where(client => client.name == name) else panic("{name} has joined")
}

// Whatever was just answered has to outlast this.
fn Routes.maybe_lose_power(edit self) {
  if @rng.chance(0.05) {
    power_loss()
    start([])
  }
}

fn Routes.replace_key(edit self, by: Str) {
  rekeyed = as_user("oven").with_login(@client(by).post("{@path}/key", ""), token_at: "key")
  @old_keys.push(replace(edit @oven, rekeyed))
  @key_holder = by
}

// This sends no report, so it changes nothing.
fn works(key: TestClient) -> Bool {
  status = key.post("/sync", "").status()
  expect status == 400 or status == 401
  status == 400
}

// Only the latest key works, and only while whoever was shown it is an owner. One of the owners
// then replaces it if they have to, and sometimes if they don't.
fn Routes.check_keys(edit self, owners: [GrantView]) {
  has_holder = owners.any(view => view.phone == @key_holder)
  expect works(@oven) == has_holder and not @old_keys.any(works)

  by = owners[@rng.below(owners.size)].phone
  expect @client(by).get(@path).json_at("needs_key") == "{not has_holder}"
  if not has_holder or @rng.chance(0.2) { @replace_key(by) }
}

fn owners_in(shown: ApplianceView) -> List<GrantView> {
  shown.grants.filter(view => view.role == "owner" and view.ended_at is none)
}

// Returns false if the request was refused with 409.
fn Routes.took_away(edit self, reply: Reply) -> Bool {
  if reply.status() == 409 { return false }

  // The reply is what the owners who are left now see, and nobody else sees anything.
  expect reply.status() == 200
  @maybe_lose_power()
  owners = owners_in(decoded(reply))
  for client in @clients {
    seen = client.get(@path)
    if owners.any(view => view.phone == client.name) {
      expect seen.body == reply.body
    } else {
      expect seen.status() == 404
    }
  }

  @check_keys(owners)
  true
}

Routes is Service {
  fn add(edit self, by: Str, wish: Grant) -> Text? {
    body = json.object().put("holder", wish.holder).put("phone", wish.phone)
    reply = if wish.role is :owner(name) {
      code = @client(by).post("{@path}/invitation", "").text_at("code")
      @client(name).post("{@path}/owners", body.put("code", code).finish())
    } else {
      asked = body
        .put("role", "guest")
        .put("functions", wish.functions)
        .put("until", wish.until)
        .put("from", wish.from)
        .put("booked", wish.is_booked)
      @client(by).post("{@path}/grants", asked.finish())
    }

    if reply.status() == 409 and reply.text_at("error") == "no_room" { return none }
    expect reply.status() == 201
    expect @show(by).grants.any(view => json.encode(view) == reply.body)
    @maybe_lose_power()
    reply.text_at("id")
  }

  fn withdraw(edit self, by: Str, id: Text) -> Bool {
    body = json.object().put("grants", [id]).finish()
    @took_away(@client(by).post("{@path}/withdrawals", body))
  }

  fn remove_owner(edit self, by: Str, name: Text) -> Bool {
    member = owners_in(@show(by)).first_where(view => view.phone == name)?.member
    @took_away(@client(by).delete("{@path}/owners/{member else panic("{name} is an owner")}"))
  }

  fn move_end(edit self, by: Str, id: Text, until: Moment?) -> Text? {
    reply = @client(by).patch("{@path}/grants/{id}", json.object().put("until", until).finish())
    @maybe_lose_power()
    if reply.status() != 200 { return reply.text_at("error") }
    expect @show(by).grants.any(view => view.id == id and json.encode(view) == reply.body)
    none
  }

  // The job takes a moment to notice, so the next requests may come before it has saved anything.
  fn pass_an_hour(edit self) {
    move_clock(1h)
    if @rng.chance(0.3) { wait(3s) }
  }

  fn sync(edit self, applied: Int) -> Answer {
    reply = @oven.post("/sync", json.object().put("applied", applied).finish())
    @maybe_lose_power()
    if reply.status() == 409 { return :out_of_step }
    :accepted(json.decode<EditView?>(reply.json_at("edit")) catch e { panic("{e}") })
  }

  fn show(self, by: Str) -> ApplianceView { decoded(@client(by).get(@path)) }
}

fn decoded(reply: Reply) -> ApplianceView {
  json.decode<ApplianceView>(reply.body) catch e { panic("{e}") }
}

fn household_of(
  clients: List<TestClient>,
  size: Capacity,
  phone_count: Int,
  seed: u64,
) -> Household<Routes> {
  Household(
    Routes(clients, size, seed),
    random.new(seed),
    size,
    phone_count,
    Moment.from_ms(checkpoint().at),
  )
}

test "the rules hold through the routes, on a crowded table of the default size" with scenarios {
  set_time_limit(5m)
  scenarios.run(main.main, () => {
    clients = join()
    var seen = Set<Sight>()
    for seed in 0..3 {
      var household = household_of(clients, capacity(8, 4, 3), 24, u64(seed))
      household.run(rounds: 2, steps: 100, arrivals: 16)
      seen.add_all(household.seen)
    }

    expect seen == Set.of(Sight.all)
  })
}

test "the rules hold through the routes, when grants start later and are booked" with scenarios {
  set_time_limit(5m)
  scenarios.run(main.main, () => {
    clients = join()
    for seed in 0..4 {
      var household = household_of(clients, capacity(2 + seed, 2, 3), 8, u64(seed))
      household.plans_ahead = true
      household.run(rounds: 2, steps: 80, arrivals: 6)
    }
  })
}

test "the rules hold through the routes, when ends are moved" with scenarios {
  set_time_limit(5m)
  scenarios.run(main.main, () => {
    clients = join()
    for seed in 0..4 {
      var household = household_of(clients, capacity(2 + seed, 2, 3), 8, u64(seed))
      household.plans_ahead = true
      household.moves_ends = true
      household.run(rounds: 2, steps: 80, arrivals: 6)
      expect household.move_outcomes.has("moved") and household.move_outcomes.has("ended")
    }
  })
}

type Few = Int where 1 <= it <= 3

test "the rules hold through the routes, on a small table" (
  seed: u64,
  slots: Few,
  phones: Few,
  functions: Few,
) with scenarios {
  set_time_limit(120s)
  scenarios.run(main.main, () => {
    var household = household_of(join(), capacity(slots, phones, functions), 4, seed)
    household.run(rounds: 1, steps: 50, arrivals: 2)
  })
}
