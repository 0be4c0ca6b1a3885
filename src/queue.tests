// Tests who has a place and who waits, as grants come, go and expire and owners change. It judges
// by NOTES.md, and decides what fits by trying every table, so it shares nothing with the planner.
import random
import ./appliance { Appliance }
import ./grant { Grant }
import ./samples { capacity, guest, oven, owner }
import ./table { Capacity }
import ./room

const phones: List<Text> = ["ann", "bo", "cy", "di"]
const functions: List<Text> = ["manage", "bake", "grill", "light"]

// What the grants give, as a grid of bits with four for each phone.
fn grid_of(grants: [Grant]) -> Int {
  var grid = 0
  for wish in grants {
    row = phones.find(wish.phone) else panic("it's one of the phones")
    for column, function in functions {
      if wish.functions.has(function) { grid |= 1 << (4 * row + column) }
    }
  }

  grid
}

// Every entry that a slot could hold, as such a grid.
fn entries_for(size: Capacity) -> List<Int> {
  var entries = List<Int>()
  for rows in 1..16 {
    for columns in 1..16 {
      if rows.count_ones() > size.phones_per_entry { continue }
      if columns.count_ones() > size.functions_per_entry { continue }
      entries.push(List.filled_by(4, row => ((rows >> row) & 1) * (columns << (4 * row))).sum())
    }
  }

  entries
}

fn can_cover(left: Int, entries: [Int], slots: Int) -> Bool {
  if left == 0 { return true }
  first = 1 << left.trailing_zeros()
  slots > 0
    and entries.any(entry => (entry & first) != 0 and can_cover(left & ~entry, entries, slots - 1))
}

fn fit(grants: [Grant], size: Capacity) -> Bool {
  grid = grid_of(grants)
  can_cover(grid, entries_for(size).filter(entry => (entry & grid) == entry), size.slots)
}

fn placed(appliance: Appliance) -> List<Grant> {
  appliance.live.filter(wish => appliance.status_of(wish) is :installing | :active)
}

type Event = new_guest | new_owner | withdrawal | expiry
type Effect = let_in | displaced

// Returns what the change did to the grants that were there before it and still are.
fn expect_fair(before: Appliance, after: Appliance) -> List<Effect> {
  size = after.model.capacity
  (had, has) = (placed(before), placed(after))
  if after.live == before.live {
    expect has == had  // A waiting grant is only tried again when a grant is added or ends.
    return []
  }

  if fit(after.live, size) { expect has == after.live }

  // None waits that could have a place without anyone giving way.
  expect after.live.all(wish => has.has(wish) or not fit(has + [wish], size))

  // Owners come first, then grants that had a place, then the rest, oldest first. None waits that
  // would fit along with those ahead of it that got a place, unless a later grant let those in.
  queue = after.live.sorted_by(wish => (wish.role is not :owner(_), not had.has(wish)))
  var kept =
    queue.filter(wish => if wish.role is :owner(_) { has.has(wish) } else { had.has(wish) })
  while not fit(kept, size) { _ = kept.pop() }
  var ahead = List<Grant>()
  for wish in queue {
    if kept.has(wish) or fit(ahead + [wish], size) {
      expect has.has(wish)
      ahead.push(wish)
    }
  }

  // Only a new owner, or the end of one of a phone's several grants, can cost anyone their place.
  staying = had.filter(wish => after.live.has(wish))
  displaced = staying.filter(wish => not has.has(wish))
  if not displaced.is_empty() {
    splits =
      had.any(gone => not staying.has(gone) and staying.any(wish => wish.phone == gone.phone))
    admits_owner = has.any(wish => wish.role is :owner(_) and not had.has(wish))
    expect splits or admits_owner
    expect not fit(after.live.filter(wish => had.has(wish) or wish.role is :owner(_)), size)
  }

  var effects = List<Effect>()
  if not displaced.is_empty() { effects.push(:displaced) }
  if has.any(wish => before.live.has(wish) and not had.has(wish)) { effects.push(:let_in) }
  effects
}

fn happen(edit appliance: Appliance, edit rng: random.Rng, id: Str, edit now: Moment) -> Event {
  phone = phones[rng.below(4)]
  match rng.below(10) {
    0..=4 => {
      count = rng.between(1, 2)
      wish = guest(id, phone, rng.sample(functions[1..], count).join(" "))
      until: Moment? = if rng.chance(0.5) { now + 1h * rng.between(1, 3) } else { none }
      appliance.add_grant(Grant { ..wish, until })
      :new_guest
    }
    5 => {
      appliance.add_owner(Grant { ..owner(phone), id })
      :new_owner
    }
    6..=8 => {
      chosen = rng.sample(appliance.live, min(appliance.live.size, rng.between(1, 2)))
      if appliance.live.any(wish => wish.is_owner() and not chosen.has(wish)) {
        appliance.withdraw(chosen.map(wish => copy wish.id), now)
      }

      :withdrawal
    }
    else => {
      now += 1h
      appliance.catch_up(now)
      :expiry
    }
  }
}

fn play(seed: u64) -> List<(Event, Effect)> {
  var rng = random.new(seed), now = Moment.epoch(), seen = List<(Event, Effect)>()
  var appliance = oven(capacity(rng.between(1, 4), rng.between(1, 3), rng.between(1, 3)))
  for step in 0..30 {
    before = copy appliance
    event = happen(edit appliance, edit rng, "{step}", edit now)
    seen += expect_fair(before, appliance).map(effect => (event, effect))
  }

  seen
}

test "places go by the queue, after any new grant, new owner, withdrawal or expiry" {
  set_time_limit(120s)
  var seen = Set<(Event, Effect)>()
  for seed in 0..500 { seen.extend(play(u64(seed))) }
  for event in [Event.new_owner, :withdrawal, :expiry] {
    expect seen.has((event, :displaced)) and seen.has((event, :let_in))
  }
}

test "places go by the queue in any household" (seed: u64) { _ = play(seed) }

test "following a way to free a slot leaves those who have a place needing fewer slots" {
  var rng = random.new(1), way_count = 0
  for _ in 0..200 {
    var now = Moment.epoch()
    var appliance = oven(capacity(rng.between(2, 4), rng.between(1, 3), rng.between(1, 3)))
    for step in 0..15 { _ = happen(edit appliance, edit rng, "{step}", edit now) }

    (size, had) = (appliance.model.capacity, placed(appliance))
    for way in room.to_free_a_slot(appliance.live, size, appliance.plan) {
      needed = fewest_slots(had, size)
      expect fewest_slots(had.filter(wish => not way.withdraw.has(wish.id)), size) < needed
      way_count += 1
    }
  }

  expect way_count >= 100
}

fn fewest_slots(grants: [Grant], size: Capacity) -> Int {
  var slots = 1
  while not fit(grants, Capacity { ..size, slots }) { slots += 1 }
  slots
}

// The rest does the same for households that also schedule and book.

fn in_force(appliance: Appliance) -> List<Grant> {
  appliance.live.filter(wish => appliance.status_of(wish) is not :scheduled)
}

fn ids_of(grants: [Grant]) -> List<Text> { grants.map(wish => copy wish.id) }

fn bookings_of(appliance: Appliance) -> List<Text> {
  ids_of(in_force(appliance).filter(wish => wish.is_booked))
}

// Each time that a grant gave way, and the grants that had a place until then.
data GaveWay { id: Text, had: List<Text> }

// The position of `a`'s first claim against `b`.
fn claim_against(claims: [GaveWay], a: Grant, b: Grant) -> Int? {
  if b.is_owner() or b.is_booked { return none }
  claims.find_where(each => each.id == a.id and not each.had.has(b.id))
}

// Of two claims against each other, the earlier wins.
fn wins_against(claims: [GaveWay], a: Grant, b: Grant) -> Bool {
  (claim_against(claims, a, b) else claims.size) < (claim_against(claims, b, a) else claims.size)
}

// Returns none if the rules' order goes round in a circle.
fn queue_by_rules(grants: [Grant], had: [Text], claims: [GaveWay]) -> List<Grant>? {
  usual = grants.sorted_by(wish => (not wish.is_owner(), not wish.is_booked, not had.has(wish.id)))
  var ranked = List<(Int, Grant)>()
  for at, wish in usual {
    var ahead = 0
    for other_at, other in usual {
      (wins, loses) = (wins_against(claims, wish, other), wins_against(claims, other, wish))
      if loses or (other_at < at and not wins) { ahead += 1 }
    }

    if ranked.any(((rank, _)) => rank == ahead) { return none }
    ranked.push((ahead, copy wish))
  }

  ranked.sorted_by(((rank, _)) => rank).map(((_, wish)) => copy wish)
}

type Sight = gave_way | claim_changed_the_order | unbooked | no_room

fn expect_fair_with_bookings(
  before: Appliance,
  after: Appliance,
  edit claims: List<GaveWay>,
  edit seen: Set<Sight>,
) {
  (size, grants) = (after.model.capacity, in_force(after))
  (had, has) = (ids_of(placed(before)), ids_of(placed(after)))
  (were_booked, are_booked) = (bookings_of(before), bookings_of(after))
  expect are_booked.all(id => has.has(id))
  if after.live.any(
    wish => not wish.is_booked and before.live.has(Grant { ..wish, is_booked: true })
  ) {
    expect grants.any(wish => wish.is_owner() and not before.live.has(wish))
    seen.add(:unbooked)
  }

  if grants == in_force(before) {
    expect after.plan == before.plan
    return
  }

  expect grants.all(wish => has.has(wish.id) or not fit(placed(after) + [wish], size))
  due = if were_booked.all(id => are_booked.has(id)) { List<GaveWay>() } else { copy claims }
  if queue_by_rules(grants, had, due) is some(queue) {
    if queue != queue_by_rules(grants, had, []) { seen.add(:claim_changed_the_order) }
    var ahead = List<Grant>()
    for wish in queue {
      // A grant can also get a place along with a later one, and then the later turns are unknown.
      if not fit(ahead + [wish], size) {
        if has.has(wish.id) { break }
        continue
      }

      expect has.has(wish.id)
      ahead.push(wish)
    }
  }

  if are_booked.any(id => not were_booked.has(id)) {
    for wish in grants.filter(each => had.has(each.id) and not has.has(each.id)) {
      claims.push(GaveWay { id: wish.id, had })
      seen.add(:gave_way)
    }
  }

  if are_booked.is_empty() { claims.clear() }
}

fn drawn_wish(edit rng: random.Rng, id: Str, now: Moment) -> Grant {
  (phone, count) = (phones[rng.below(4)], rng.between(1, 2))
  wish = guest(id, phone, rng.sample(functions[1..], count).join(" "))
  from = now + 1h * rng.between(0, 2)
  is_booked = rng.chance(0.5)
  until: Moment? = if is_booked or rng.chance(0.2) { from + 1h * rng.between(1, 3) } else { none }
  Grant { ..wish, from, until, is_booked }.as_of(now)
}

// Half an hour's booking passes, and nothing else happens meanwhile.
fn expect_places_back(before: Appliance, visit: Grant, now: Moment) {
  var appliance = copy before
  appliance.add_grant(
    Grant { ..visit, from: now + 1m, until: now + 31m, is_booked: true }.as_of(now)
  ) catch _ {
    return
  }

  appliance.catch_up(now + 1m)
  expect appliance.plan.placed.has(visit.id)

  // If nobody gave way there's no claim, and its end can split an entry as any grant's can.
  if placed(before).all(wish => placed(appliance).has(wish)) { return }
  appliance.catch_up(now + 31m)
  expect placed(before).all(wish => placed(appliance).has(wish))
}

// Every start and end is on the hour.
fn expect_forecast(current: Appliance, now: Moment) {
  var appliance = copy current
  for hours in 1..=3 { appliance.catch_up(now + 1h * hours) }
  told = current.forecast(now + 3h)
  expect told.live == appliance.live and told.plan == appliance.plan
}

fn move_an_end(edit appliance: Appliance, edit rng: random.Rng, now: Moment) {
  before = copy appliance
  id = before.live[rng.below(before.live.size)].id
  until: Moment? = if rng.chance(0.2) { none } else { now + 1h * rng.between(1, 4) }
  _ = appliance.move_end(id, until, now) catch _ { return }
  expect appliance.plan == before.plan and ids_of(appliance.live) == ids_of(before.live)
}

fn play_with_bookings(seed: u64, edit seen: Set<Sight>, moves_ends: Bool = false) {
  var rng = random.new(seed), now = Moment.epoch(), claims = List<GaveWay>()
  var appliance = oven(capacity(rng.between(2, 4), rng.between(1, 3), rng.between(1, 3)))
  for step in 0..40 {
    if moves_ends { move_an_end(edit appliance, edit rng, now) }
    before = copy appliance
    wish = drawn_wish(edit rng, "{step}", now)
    if bookings_of(before).is_empty() { expect_places_back(before, wish, now) }
    match rng.below(10) {
      0..=4 => appliance.add_grant(wish) catch e {
        expect e.status == 409 and wish.is_booked and appliance == before
        seen.add(:no_room)
      }
      5 | 6 => {
        now += 1h
        appliance.catch_up(now)
        expect_forecast(appliance, now)
      }
      else => _ = happen(edit appliance, edit rng, "{step}", edit now)
    }

    expect_fair_with_bookings(before, appliance, edit claims, edit seen)
  }
}

test "places go by the queue and by claims, as grants start and bookings come and go" {
  set_time_limit(120s)
  var seen = Set<Sight>()
  for seed in 0..400 { play_with_bookings(u64(seed), edit seen) }
  expect seen == Set.of(Sight.all)
}

test "places go by the queue and by claims in any household" (seed: u64) {
  var seen = Set<Sight>()
  play_with_bookings(seed, edit seen)
}

test "places go by the queue and by claims when ends are moved" (seed: u64) {
  var seen = Set<Sight>()
  play_with_bookings(seed, edit seen, moves_ends: true)
}
