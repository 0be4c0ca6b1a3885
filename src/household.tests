// Runs households at random against a model of a real appliance, over a network that loses, delays
// and repeats messages. The rules are checked on that appliance's own table, from the brief's
// words. scenes/households.tests runs the same households through the real server.
import random
import ./appliance { Appliance, Status }
import ./grant { Grant }
import ./samples { capacity, entry, guest, oven, owner }
import ./table { Capacity, Entry }
import ./views { ApplianceView, EditView, GrantView }

// The service, for one appliance that Ann has registered. `by` is the name of one of its owners.
pub trait Service {
  add(edit self, by: Str, wish: Grant) -> Text?  // Returns its id, or none if there's no room.
  withdraw(edit self, by: Str, id: Text) -> Bool  // Returns false if it's refused with 409.
  remove_owner(edit self, by: Str, name: Text) -> Bool  // The same.
  move_end(edit self, by: Str, id: Text, until: Moment?) -> Text?  // Returns the error's code.
  pass_an_hour(edit self)
  sync(edit self, applied: Int) -> Answer
  show(self, by: Str) -> ApplianceView
}

pub type Answer = accepted(EditView?) | out_of_step

// Calls the service's record directly, which is quick enough for hundreds of households.
data Record { appliance: Appliance, now: Moment = Moment.epoch() }

Record is Service {
  fn add(edit self, _by: Str, wish: Grant) -> Text? {
    {
      if wish.is_owner() {
        @appliance.add_owner(wish)
      } else {
        @appliance.add_grant(wish.as_of(@now))
      }
    } catch e {
      expect e.code == "no_room"
      return none
    }

    wish.id
  }

  fn withdraw(edit self, _by: Str, id: Text) -> Bool {
    @appliance.withdraw([id], @now) catch e {
      expect e.status == 409
      return false
    }

    true
  }

  fn remove_owner(edit self, _by: Str, name: Text) -> Bool {
    @appliance.remove_owner(name, @now) catch e {
      expect e.status == 409
      return false
    }

    true
  }

  fn move_end(edit self, _by: Str, id: Text, until: Moment?) -> Text? {
    _ = @appliance.move_end(id, until, @now) catch e { return "{e.code}" }
    none
  }

  fn pass_an_hour(edit self) {
    @now += 1h
    @appliance.catch_up(@now)
  }

  fn sync(edit self, applied: Int) -> Answer {
    @appliance.sync(applied, @now)
    if @appliance.link.out_of_step { return :out_of_step }
    :accepted(@appliance.link.pending.map(views.of_edit))
  }

  fn show(self, _by: Str) -> ApplianceView { views.of_appliance("oven", @appliance) }
}

// The appliance, as README.md says that it has to behave.
data Device { slots: List<List<(Text, Text)>>, applied: Int = 0 }

fn Device.allowed(self) -> List<(Text, Text)> { @slots.flat_map(pairs => copy pairs) }

fn Device.receive(edit self, sent: EditView) {
  if sent.number <= @applied { return }
  @slots[sent.slot] = pairs_in(sent)
  @applied = sent.number
}

fn pairs_in(sent: EditView) -> List<(Text, Text)> {
  written = sent.entry else return []
  written.phones.flat_map(phone => written.functions.map(function => ("{phone}", "{function}")))
}

fn pairs_of(wish: Grant) -> List<(Text, Text)> {
  wish.functions.map(function => ("{wish.phone}", "{function}"))
}

// A reply on its way, with the owners' phones at the time that it was sent.
data Delivery { sent: EditView, owners: List<(Text, Text)> }

pub type Household<S: Service> {
  rng: random.Rng,
  size: Capacity,
  phones: List<Text>,
  service: S,
  device: Device,
  wishes: List<Grant>,  // What the owners have granted and not withdrawn.
  now: Moment,
  reports: List<Int> = [],
  deliveries: List<Delivery> = [],
  finished: Set<Text> = Set(),
  is_refused: Bool = false,  // Whether the latest report was.
  pub seen: Set<Sight> = Set(),
  pub plans_ahead: Bool = false,  // Whether some of its grants start later, or are booked.
  pub moves_ends: Bool = false,
  pub move_outcomes: Set<Text> = Set(),
}

// What a run has to come across, or else it's too quiet to show much.
pub type Sight = full_table | full_entry | queue | skipped_edit | late_edit | stale_report

// The first four phones are those of the people who may become owners.
pub fn Household.new<S: Service>(
  take service: S,
  take rng: random.Rng,
  size: Capacity,
  phone_count: Int,
  now: Moment = Moment.epoch(),
) -> Household<S> {
  first = Grant { ..owner("ann"), id: service.show("ann").grants[0].id }
  var slots = List.filled(size.slots, List<(Text, Text)>())
  slots[0] = [("ann", "manage")]
  phones = members + List.filled_by(phone_count - members.size, i => "guest-{i}")
  Household { rng, size, phones, service, device: Device { slots }, wishes: [first], now }
}

pub const members: List<Text> = ["ann", "bo", "cy", "di"]

fn Household.unexpired(self) -> List<Grant> {
  @wishes.filter(wish => (wish.until else @now + 1h) > @now)
}

fn Household.in_force(self) -> List<Grant> {
  @unexpired().filter(wish => (wish.from else @now) <= @now)
}

fn Household.granted(self) -> List<(Text, Text)> { @in_force().flat_map(pairs_of) }

// The longest-standing owner makes each request.
fn Household.caller(self) -> Text {
  first = @wishes.first_where(wish => wish.role is :owner(_)) else panic("there's an owner")
  first.phone
}

fn Household.add(edit self, wish: Grant) {
  id = @service.add(@caller(), wish) else {
    expect wish.is_booked
    return
  }

  @wishes.push(Grant { ..wish, id })
  if wish.is_owner() {
    shown = @service.show(@caller()).grants
    for edit each in @wishes {
      if shown.any(view => view.id == each.id and not view.booked) { each.is_booked = false }
    }
  }
}

fn Household.add_grant(edit self, id: Str) {
  phone = copy @phones[@rng.below(@phones.size)]
  names = ["bake", "grill", "light", "timer", "clean", "service"]

  // A larger household has more functions, and some grants that need two entries.
  (choices, most) = if @phones.size > members.size { (6, 4) } else { (4, 3) }
  count = @rng.between(1, most)
  functions = @rng.sample(names[..choices], count).join(" ")
  until: Moment? = if @rng.chance(0.5) { @now + 1h * @rng.between(1, 3) } else { none }
  var wish = Grant { ..guest(id, phone, functions), until }
  if @plans_ahead {
    delay = 1h * @rng.between(0, 2)
    wish.from = @now + delay
    wish.until = until.map(end => end + delay)
    wish.is_booked = until is not none and @rng.chance(0.7)
  }

  @add(wish)
}

fn Household.step(edit self, id: Str) {
  match @rng.below(21) {
    0..=2 => @add_grant(id)
    3 => @add(Grant { ..owner(members[@rng.below(members.size)]), id })
    4..=6 => @withdraw_one()
    7 => {
      @now += 1h
      @service.pass_an_hour()
    }
    8..=11 => @reports.push(@device.applied)
    12..=15 => if pick(edit @reports, edit @rng) is some(applied) { @answer(applied) }
    16 => @misreport()
    else => if pick(edit @deliveries, edit @rng) is some(delivery) { @deliver(delivery) }
  }
}

// Takes a message, usually the latest. It may be left behind as well, to arrive again.
fn pick<T: Copy + Owned>(edit messages: List<T>, edit rng: random.Rng) -> T? {
  if messages.is_empty() { return none }
  at = if rng.chance(0.7) { messages.size - 1 } else { rng.below(messages.size) }
  if rng.chance(0.2) { copy messages[at] } else { messages.remove(at) }
}

fn Household.withdraw_one(edit self) {
  chosen = copy @wishes[@rng.below(@wishes.size)]

  // An owner's phone has their name, and is nobody else's.
  removes_owner = chosen.is_owner() and @rng.chance(0.5)
  rest = @wishes.filter(wish => if removes_owner {
    wish.phone != chosen.phone
  } else {
    wish.id != chosen.id
  })

  leaves_an_owner = rest.any(wish => wish.role is :owner(_))
  is_done = if removes_owner {
    @service.remove_owner(@caller(), chosen.phone)
  } else {
    @service.withdraw(@caller(), chosen.id)
  }

  expect is_done == leaves_an_owner
  if leaves_an_owner { @wishes = rest }
}

// Picks any grant that's shown, and an end within the next few hours, or now, or none.
fn Household.move_an_end(edit self) {
  before = @service.show(@caller())
  id = copy before.grants[@rng.below(before.grants.size)].id
  until: Moment? = if @rng.chance(0.2) { none } else { @now + 1h * @rng.between(0, 5) }
  wish = @unexpired().first_where(each => each.id == id).map(each => copy each)
  refusal = @service.move_end(@caller(), id, until)
  @move_outcomes.add(refusal else "moved")

  // booking.tests has just when there's no room.
  if refusal == "no_room" {
    expect wish is some(booking)
      and booking.is_booked
      and (until else @now) > (booking.until else @now)
    expect refusal_for(wish, until, @now) is none
  } else {
    expect refusal == refusal_for(wish, until, @now)
  }

  for edit each in @wishes {
    if each.id == id and refusal is none { each.until = until }
  }

  after = @service.show(@caller())
  expect after.plan == before.plan and after.unconfirmed_edit == before.unconfirmed_edit
  expect statuses_in(after) == statuses_in(before)
}

// `wish` is none if the grant has ended.
fn refusal_for(wish: Grant?, until: Moment?, now: Moment) -> Text? {
  current = wish else return "ended"
  if current.role is :owner(_) { return "owner_grant" }
  end = until else return if current.is_booked { "needs_until" } else { none }
  if end <= now { return "past_until" }
  if end <= (current.from else now) { return "bad_from" }
  none
}

// This leaves out the grants that have ended, since any change may finish one that has expired.
fn statuses_in(shown: ApplianceView) -> List<(Text, Status)> {
  shown.grants.filter(view => view.ended_at is none).map(view => (copy view.id, view.status))
}

fn Household.answer(edit self, applied: Int) {
  :accepted(next) = @service.sync(applied) else {
    expect applied < @device.applied  // Only a report that's out of date is refused.
    @seen.add(:stale_report)
    @is_refused = true
    return
  }

  @is_refused = false
  expect next == @service.show(@caller()).unconfirmed_edit
  sent = next else return
  granted = @granted()
  expect pairs_in(sent).all(pair => granted.has(pair))
  if sent.entry is some(written) {
    expect 1 <= written.phones.size <= @size.phones_per_entry
    expect 1 <= written.functions.size <= @size.functions_per_entry
    if pairs_in(sent).size == @size.phones_per_entry * @size.functions_per_entry {
      @seen.add(:full_entry)
    }
  }

  @deliveries.push(Delivery {
    sent,
    owners: granted.filter(((_, function)) => function == "manage"),
  })
}

// Reports an edit that the service never handed out, as after a restore from a backup.
fn Household.misreport(edit self) {
  shown = @service.show(@caller())
  latest = shown.unconfirmed_edit?.number else shown.confirmed_edit
  expect @service.sync(latest + @rng.between(1, 3)) is :out_of_step
  @is_refused = true
}

fn Household.deliver(edit self, delivery: Delivery) {
  is_new = delivery.sent.number > @device.applied
  if delivery.sent.number > @device.applied + 1 { @seen.add(:skipped_edit) }
  if delivery.sent.number < @device.applied { @seen.add(:late_edit) }
  @device.receive(delivery.sent)
  if @device.slots.all(pairs => not pairs.is_empty()) { @seen.add(:full_table) }
  if is_new {
    expect @device.allowed().any(pair => delivery.owners.has(pair))
  }
}

// Compares what the owners are shown with what the appliance really allows.
fn Household.check(edit self) {
  whole = @service.show(@caller())
  expect whole.out_of_step == @is_refused
  shown = whole.grants
  (allowed, granted) = (@device.allowed(), @granted())
  var explained = List<(Text, Text)>()
  for view in shown {
    pairs = view.functions.map(function => (copy view.phone, "{function}"))
    if view.status is :removed | :superseded { expect @finished.has(view.id) or not @is_refused }
    match view.status {
      :removed => if @finished.add(view.id) { expect not pairs.any(pair => allowed.has(pair)) }
      :superseded => if @finished.add(view.id) {
        expect pairs.all(pair => granted.has(pair) or not allowed.has(pair))
      }
      :active => expect pairs.all(pair => allowed.has(pair))
      :waiting => {
        @seen.add(:queue)
        expect not view.booked and not has_seats_for(view, whole)
      }
      :scheduled | :installing | :removing => {}
    }

    if view.ended_because == :expired
        and @wishes.first_where(it => it.id == view.id) is some(wish) {
      expect view.ended_at == wish.until
    }

    if view.status is not :scheduled | :removed | :superseded { explained.extend(pairs) }
  }

  expect allowed.all(pair => explained.has(pair))
  expect shown
      .filter(view => view.ended_at is none)
      .map(view => (copy view.id, view.from, view.booked))
    == @unexpired().map(wish => (copy wish.id, wish.from, wish.is_booked))
  live = shown.filter(view => view.status is :waiting | :installing | :active)
  expect live.map(view => (copy view.id, copy view.phone, copy view.functions, view.until))
    == @in_force()
      .map(wish => (copy wish.id, "{wish.phone}", wish.functions.map(f => copy f), wish.until))
}

// Whether the plan would serve this grant if its phone just took the free seats that it may.
fn has_seats_for(wish: GrantView, shown: ApplianceView) -> Bool {
  held = shown.plan.filter(planned => planned.phones.has(wish.phone))
  wanted = held.flat_map(planned => copy planned.functions) + wish.functions
  open = shown.plan.filter(planned => {
    planned.phones.size < shown.phones_per_entry and planned.functions.all(f => wanted.has(f))
  })

  wish.functions.all(function => (held + open).any(planned => planned.functions.has(function)))
}

// Once the network works, one edit for each slot and one that was on its way finish the update.
fn Household.settle(edit self) {
  for _ in 0..@size.slots + 2 {
    @deliveries.clear()
    @answer(copy @device.applied)
    if @deliveries.pop() is some(delivery) { @deliver(delivery) }
    @check()
  }

  shown = @service.show(@caller())
  expect shown.unconfirmed_edit is none
  expect not shown.grants.any(view => view.status is :installing | :removing)
  active =
    @wishes.filter(wish => shown.grants.any(view => view.id == wish.id and view.status is :active))
  expect Set.of(@device.allowed()) == Set.of(active.flat_map(pairs_of))
}

// Each round begins with that many new grants, so that a large table stays crowded.
pub fn Household.run(edit self, rounds: Int, steps: Int, arrivals: Int) {
  for round in 0..rounds {
    for arrival in 0..arrivals { @add_grant("{round}-arrival-{arrival}") }
    for step in 0..steps {
      if @moves_ends and @rng.chance(0.3) { @move_an_end() }
      @step("{round}-{step}")
      @check()
    }

    @settle()
  }
}

test "the rules hold on the real appliance, whatever happens to the messages" {
  set_time_limit(120s)
  var seen = Set<Sight>()
  for seed in 0..300 {
    var rng = random.new(u64(seed))
    size = capacity(rng.between(1, 5), rng.between(1, 3), rng.between(1, 3))
    var household = Household(Record { appliance: oven(size) }, rng, size, phone_count: 4)
    household.run(rounds: 2, steps: 100, arrivals: 0)
    seen.add_all(household.seen)
  }

  expect seen == Set.of(Sight.all)
}

test "the rules hold on a crowded table of the default size" {
  set_time_limit(120s)
  var seen = Set<Sight>()
  for seed in 0..8 {
    var household = Household(
      Record { appliance: oven() },
      random.new(u64(seed)),
      capacity(8, 4, 3),
      phone_count: 24,
    )
    household.run(rounds: 3, steps: 80, arrivals: 14)
    seen.add_all(household.seen)
  }

  expect seen == Set.of(Sight.all)
}

test "the rules hold on a table of any size" (seed: u64, size: Capacity) {
  set_time_limit(120s)
  var household =
    Household(Record { appliance: oven(size) }, random.new(seed), size, phone_count: 12)
  household.run(rounds: 1, steps: 60, arrivals: 6)
}

test "the rules hold when grants start later, and are booked" {
  set_time_limit(120s)
  var seen = Set<Sight>()
  for seed in 0..60 {
    var rng = random.new(u64(seed))
    size = capacity(rng.between(1, 8), rng.between(1, 4), rng.between(1, 3))
    var household = Household(Record { appliance: oven(size) }, rng, size, phone_count: 8)
    household.plans_ahead = true
    household.run(rounds: 2, steps: 80, arrivals: 6)
    seen.add_all(household.seen)
  }

  expect seen == Set.of(Sight.all)
}

test "the rules hold when ends are moved" {
  set_time_limit(120s)
  var seen = Set<Sight>(), outcomes = Set<Text>()
  for seed in 0..60 {
    var rng = random.new(u64(seed))
    size = capacity(rng.between(1, 8), rng.between(1, 4), rng.between(1, 3))
    var household = Household(Record { appliance: oven(size) }, rng, size, phone_count: 8)
    household.plans_ahead = true
    household.moves_ends = true
    household.run(rounds: 2, steps: 80, arrivals: 6)
    seen.add_all(household.seen)
    outcomes.add_all(household.move_outcomes)
  }

  expect seen == Set.of(Sight.all)
  expect outcomes.keys().sorted().join(" ")
    == "bad_from ended moved needs_until no_room owner_grant past_until"
}
