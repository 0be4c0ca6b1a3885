// Runs household.tests' drawn households through the routes of the real server, which also loses
// power now and then.
import json
import random
import server/scenarios { Reply, TestClient, move_clock, wait }
import /src/grant { Grant }
import /src/household { Answer, Household, Service, Sight, members }
import /src/samples { capacity }
import /src/table { Capacity }
import /src/views { ApplianceView, EditView, GrantView }
import ./helpers { Oven, decoded, restart, server_time, sign_up, view_in, with_server }

data Routes {
  clients: List<TestClient>,
  oven: Oven,
  key_holder: Text = "ann",  // Who was shown the oven's key.
  old_keys: List<TestClient> = [],
  rng: random.Rng,
}

fn join() -> List<TestClient> { members.map(name => sign_up(name)) }

fn Routes.new(take clients: List<TestClient>, size: Capacity, seed: u64) -> Routes {
  Routes { oven: Oven(clients[0], size, phone: "ann"), clients, rng: random.new(seed) }
}

fn Routes.by(self, name: Str) -> Oven {
  @oven.by(@clients.first_where(client => client.name == name) else panic("{name} has joined"))
}

// Whatever was just answered has to outlast this.
fn Routes.maybe_lose_power(edit self) {
  if @rng.chance(0.05) { restart() }
}

fn Routes.replace_key(edit self, by: Str) {
  @old_keys.push(@oven.itself)
  @oven = @by(by).with_new_key()
  @key_holder = by
}

// This sends no report, so it changes nothing.
fn works(key: TestClient) -> Bool {
  status = key.post("/sync", "").status()
  expect status == 400 or status == 401
  status == 400
}

// Only the latest key works, and only while whoever was shown it is an owner. One of the owners
// then replaces it if they have to, and sometimes if they don't.
fn Routes.check_keys(edit self, owners: [GrantView]) {
  has_holder = owners.any(view => view.phone == @key_holder)
  expect works(@oven.itself) == has_holder and not @old_keys.any(works)

  by = owners[@rng.below(owners.size)].phone
  expect @by(by).get().json_at("needs_key") == "{not has_holder}"
  if not has_holder or @rng.chance(0.2) { @replace_key(by) }
}

fn owners_in(shown: ApplianceView) -> List<GrantView> {
  shown.grants.filter(view => view.role == "owner" and view.ended_at is none)
}

// Returns false if the request was refused with 409.
fn Routes.took_away(edit self, reply: Reply) -> Bool {
  if reply.status() == 409 { return false }

  // The reply is what the owners who are left now see, and nobody else sees anything.
  expect reply.status() == 200
  @maybe_lose_power()
  owners = owners_in(view_in(reply))
  for client in @clients {
    seen = @oven.by(client).get()
    if owners.any(view => view.phone == client.name) {
      expect seen.body == reply.body
    } else {
      expect seen.status() == 404
    }
  }

  @check_keys(owners)
  true
}

Routes is Service {
  fn add(edit self, by: Str, wish: Grant) -> Text? {
    reply = if wish.role is :owner(name) {
      @by(name).try_add_owner(wish.phone, @by(by).invite())
    } else {
      // This sends every field, even a start that's null.
      fields =
        json.object().put("from", wish.from).put("until", wish.until).put("booked", wish.is_booked)
      @by(by).try_grant_with(wish.phone, wish.functions.join(" "), fields)
    }

    if reply.status() == 409 and reply.text_at("error") == "no_room" { return none }
    expect reply.status() == 201
    expect @show(by).grants.any(view => json.encode(view) == reply.body)
    @maybe_lose_power()
    reply.text_at("id")
  }

  fn withdraw(edit self, by: Str, id: Text) -> Bool { @took_away(@by(by).try_withdraw([id])) }

  fn remove_owner(edit self, by: Str, name: Text) -> Bool {
    member = owners_in(@show(by)).first_where(view => view.phone == name)?.member
    @took_away(@by(by).try_remove_owner(member else panic("{name} is an owner")))
  }

  fn move_end(edit self, by: Str, id: Text, until: Moment?) -> Text? {
    reply = @by(by).try_move_end(id, until)
    @maybe_lose_power()
    if reply.status() != 200 { return reply.text_at("error") }
    expect @show(by).grants.any(view => view.id == id and json.encode(view) == reply.body)
    none
  }

  // The job takes a moment to notice, so the next requests may come before it has saved anything.
  fn pass_an_hour(edit self) {
    move_clock(1h)
    if @rng.chance(0.3) { wait(3s) }
  }

  fn sync(edit self, applied: Int) -> Answer {
    reply = @oven.try_sync(applied)
    @maybe_lose_power()
    if reply.status() == 409 { return :out_of_step }
    :accepted(decoded<EditView?>(reply.json_at("edit")))
  }

  fn show(self, by: Str) -> ApplianceView { view_in(@by(by).get()) }
}

fn household_of(
  clients: List<TestClient>,
  size: Capacity,
  phone_count: Int,
  seed: u64,
) -> Household<Routes> {
  Household(Routes(clients, size, seed), random.new(seed), size, phone_count, server_time())
}

test "the rules hold through the routes, on a crowded table of the default size" with scenarios {
  set_time_limit(5m)
  with_server(() => {
    clients = join()
    var seen = Set<Sight>()
    for seed in 0..3 {
      var household = household_of(clients, capacity(8, 4, 3), 24, u64(seed))
      household.run(rounds: 2, steps: 100, arrivals: 16)
      seen.add_all(household.seen)
    }

    expect seen == Set.of(Sight.all)
  })
}

test "the rules hold through the routes, when grants start later and are booked" with scenarios {
  set_time_limit(5m)
  with_server(() => {
    clients = join()
    for seed in 0..4 {
      var household = household_of(clients, capacity(2 + seed, 2, 3), 8, u64(seed))
      household.plans_ahead = true
      household.run(rounds: 2, steps: 80, arrivals: 6)
    }
  })
}

test "the rules hold through the routes, when ends are moved" with scenarios {
  set_time_limit(5m)
  with_server(() => {
    clients = join()
    for seed in 0..4 {
      var household = household_of(clients, capacity(2 + seed, 2, 3), 8, u64(seed))
      household.plans_ahead = true
      household.moves_ends = true
      household.run(rounds: 2, steps: 80, arrivals: 6)
      expect household.move_outcomes.has("moved") and household.move_outcomes.has("ended")
    }
  })
}

type Few = Int where 1 <= it <= 3

test "the rules hold through the routes, on a small table" (
  seed: u64,
  slots: Few,
  phones: Few,
  functions: Few,
) with scenarios {
  set_time_limit(120s)
  with_server(() => {
    var household = household_of(join(), capacity(slots, phones, functions), 4, seed)
    household.run(rounds: 1, steps: 50, arrivals: 2)
  })
}
