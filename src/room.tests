import random
import time
import ./appliance { Appliance, Model }
import ./samples { booked, capacity, guest, oven, owner, wish }

// An appliance of Ann's, which has just the functions that these grants ask for.
fn filled(size: Capacity, grants: [Grant]) -> Appliance {
  functions = Set.of(grants.flat_map(each => copy each.functions)).keys()
  var appliance = Appliance(Model { name: "Oven", functions, capacity: size }, "key", owner("ann"))
  for each in grants { appliance.add_grant(each) }
  appliance
}

fn slot_ways(full: Appliance) -> List<Way> {
  to_free_a_slot(full.live, full.model.capacity, full.plan)
}

fn grant_ways(full: Appliance, waiting: Grant) -> List<Way> {
  to_fit(waiting, full.live, full.model.capacity, full.plan)
}

test "a slot is freed by withdrawing all who share it, and the smallest way comes first" {
  friday = Moment.from_seconds(1_800_000_000)
  full = filled(capacity(3, 4, 3), [
    Grant { ..guest("a", "bo", "bake"), until: friday },
    guest("b", "cy", "bake"),
    Grant { ..guest("c", "di", "clean"), until: friday },
    guest("waiting", "eve", "service"),
  ])

  expect slot_ways(full) == [
    Way { withdraw: ["c"], ends_by: friday, lets_in: ["waiting"], sends_back: [] },
    Way { withdraw: ["a", "b"], ends_by: none, lets_in: ["waiting"], sends_back: [] },
  ]
}

test "a grant that could share an entry needs only a seat in it" {
  waiting = guest("waiting", "di", "bake")
  full = filled(capacity(2, 2, 3), [guest("a", "bo", "bake"), guest("b", "cy", "bake"), waiting])
  expect grant_ways(full, waiting).map(way => way.withdraw.join(" ")) == ["b", "a"]
}

test "a grant that needs two slots is told how to get both" {
  waiting = guest("waiting", "eve", "grill light timer service")
  grants = [guest("a", "bo", "bake"), guest("b", "cy", "clean"), guest("c", "di", "light"), waiting]
  expect grant_ways(filled(capacity(4, 1, 3), grants), waiting).map(way => way.withdraw.size) == [2]
}

test "there's no way for a grant that's too large for the table" {
  waiting = guest("waiting", "cy", "grill light timer service")
  full = filled(capacity(2, 4, 3), [guest("a", "bo", "bake"), waiting])
  expect grant_ways(full, waiting).is_empty()
  expect slot_ways(filled(capacity(1, 4, 3), [waiting])).is_empty()
}

fn in_words(advice: [Way]) -> List<Text> {
  advice.map(way => "{way.withdraw.join(" ")} -> {way.lets_in.join(" ")}")
}

test "a way withdraws a waiting grant that would take the room first" {
  (di, cy) = (wish("di", "light"), wish("cy", "service"))
  full = filled(capacity(2, 4, 3), [wish("bo", "bake"), di, cy])
  expect in_words(grant_ways(full, cy)) == ["bo di -> cy"]
  expect in_words(grant_ways(full, di)) == ["bo -> di"]
  expect in_words(slot_ways(full)) == ["bo -> di"]
}

test "a way ends by itself only when its waiting grants have ended too" {
  dis_end = each(time.parse("2099-01-02T12:00:00Z"), none)
  cy = wish("cy", "service")
  full = filled(capacity(2, 4, 3), [
    wish("bo", "bake", until: time.parse("2099-01-01T12:00:00Z")),
    wish("di", "light", until: dis_end),
    cy,
  ])

  expect grant_ways(full, cy)
    == [Way { withdraw: ["bo", "di"], ends_by: dis_end, lets_in: ["cy"], sends_back: [] }]
}

test "with two grants placed and one ahead, any two of them make a way" {
  cy = wish("cy", "service")
  full =
    filled(capacity(3, 4, 3), [wish("bo", "bake"), wish("eve", "clean"), wish("di", "light"), cy])
  advice = in_words(grant_ways(full, cy))
  expect not advice.is_empty() and Set.of(advice).size == advice.size
  expect advice.all(way => way is "bo eve -> di cy" | "bo di -> cy" | "eve di -> cy")
}

test "a waiting grant that can share the room is spared" {
  cy = wish("cy", "service")
  full = filled(capacity(2, 4, 3), [wish("bo", "bake"), wish("di", "service"), cy])
  expect in_words(grant_ways(full, cy)) == ["bo -> di cy"]
}

test "a waiting grant that's too large for the room is spared" {
  (di, cy) = (wish("di", "bake light service clean"), wish("cy", "service"))
  full = filled(capacity(2, 4, 3), [wish("bo", "bake"), di, cy])
  expect in_words(grant_ways(full, cy)) == ["bo -> cy"]
  expect grant_ways(full, di).is_empty()
}

test "a phone that can share an entry only with both of its grants keeps them both" {
  cy = wish("cy", "bake light")
  full = filled(capacity(2, 4, 3), [
    wish("bo", "bake"),
    guest("di-1", "di", "bake"),
    guest("di-2", "di", "light"),
    cy,
  ])

  expect in_words(grant_ways(full, cy)) == ["bo -> di-2 cy"]
}

test "the ninth guest on eight slots needs two withdrawals" {
  grants = List.filled_by(9, i => wish("guest-{i + 1}", "f{i + 1}"))
  advice = grant_ways(filled(capacity(8, 4, 3), grants), grants[8])
  expect not advice.is_empty()
  expect advice.all(way => way.withdraw.size == 2 and way.lets_in.has("guest-9"))
}

test "with no time to spare, there's still one way, and it passes over harmless grants" {
  cy = wish("cy", "service")
  full = filled(capacity(3, 4, 3), [
    wish("bo", "bake"),
    wish("eve", "clean"),
    wish("di", "light"),
    wish("fay", "f1 f2 f3 f4 f5 f6 f7"),
    wish("gus", "service"),
    cy,
    wish("hal", "light"),
  ])

  expect in_words(grant_ways(full, cy)) == ["eve di -> gus cy", "bo di -> gus cy"]
  expect in_words(to_fit(cy, full.live, full.model.capacity, full.plan, max_work: 0))
    == ["eve di -> gus cy"]
}

type Few = Int where 1 <= it <= 4
type Choice = Int where 1 <= it <= 15

test "following the advice does what it says" (wishes: [(Few, Choice); 8], slots: Few, width: Few) {
  grants = List.filled_by(wishes.size, i => {
    names = ["bake", "grill", "light", "timer"]
    chosen = List.filled_by(4, at => at).filter(at => ((wishes[i].1 >> at) & 1) == 1)
    guest("{i}", "p{wishes[i].0}", chosen.map(at => names[at]).join(" "))
  })

  full = filled(capacity(slots + 1, 2, width), grants)
  waiting = grants.filter(each => not full.plan.placed.has(each.id))
  for way in slot_ways(full) + waiting.flat_map(each => grant_ways(full, each)) {
    var after = copy full
    after.withdraw(way.withdraw, Moment.epoch())
    expect waiting.all(each => after.plan.placed.has(each.id) == way.lets_in.has(each.id))
    displaced =
      after.live.filter(each => after.status_of(each) is :waiting and not waiting.has(each))
    expect way.sends_back == displaced.map(each => copy each.id)
  }

  // The first in line has a way unless it's too large, and nobody else can take the room from it.
  if waiting.first() is some(first) and first.functions.size <= slots * width {
    advice = grant_ways(full, first)
    expect not advice.is_empty() and advice.all(way => way.lets_in.has(first.id))
  }
}

// The waiting grants that get a place when these are really withdrawn.
fn let_in_by(full: Appliance, ids: [Text]) -> List<Text> {
  var after = copy full
  after.withdraw(ids, Moment.epoch())
  admitted = after.live.filter(
    each => full.status_of(each) is :waiting and after.status_of(each) is not :waiting
  )
  admitted.map(each => copy each.id).sorted()
}

// Judges the advice for a grant only by what real withdrawals do.
fn expect_good_advice(full: Appliance, asked: Grant) {
  advice = grant_ways(full, asked)
  others = full.live.filter(each => not each.is_owner() and each.id != asked.id)
  if advice.is_empty() {
    expect not let_in_by(full, others.map(each => copy each.id)).has(asked.id)
  }

  expect advice.size <= 5 and advice.map(way => way.withdraw.size).is_sorted()
  expect Set.of(advice.map(way => way.withdraw.sorted())).size == advice.size
  for way in advice {
    named = others.filter(each => way.withdraw.has(each.id))
    expect named.size == way.withdraw.size
    expect way.lets_in.has(asked.id) and way.lets_in.sorted() == let_in_by(full, way.withdraw)
    expect (way.ends_by is none) == named.any(each => each.until is none)
    if way.ends_by is some(end) {
      expect named.all(each => each.has_expired(end)) and named.any(each => each.until == end)
    }

    for spared in named {
      expect not let_in_by(full, way.withdraw.filter(id => id != spared.id)).has(asked.id)
      other_phones = named.filter(each => each.phone != spared.phone).map(each => copy each.id)
      expect not let_in_by(full, other_phones).has(asked.id)
    }
  }
}

// A phone may have several grants, or be an owner's. Some grants end, and some were withdrawn.
fn drawn_household(edit rng: random.Rng, size: Capacity, count: Int) -> Appliance {
  var names: List<Text> = ["bake", "grill", "light", "timer", "clean", "service"]
  var full = oven(size)
  for i in 0..count {
    rng.shuffle(edit names)
    phone = if rng.below(10) == 0 { "ann" } else { "p{rng.below(count)}" }
    until: Moment? = if rng.below(3) == 0 { none } else { Moment.from_seconds(1 + rng.below(5)) }
    full.add_grant(Grant { ..guest("{i}", phone, names[..1 + rng.below(4)].join(" ")), until })
    if rng.below(12) == 0 { full.add_owner(owner("owner-{i}")) }
    if rng.below(8) == 0 { full.withdraw(["{rng.below(i + 1)}"], Moment.epoch()) }
  }

  full
}

test "on a small table, every waiting grant gets advice that works and spares whom it can" {
  set_time_limit(120s)
  var rng = random.new(1)
  for _ in 0..60 {
    size = capacity(1 + rng.below(4), 1 + rng.below(4), 1 + rng.below(3))
    full = drawn_household(edit rng, size, 7)
    for asked in full.live {
      if full.status_of(asked) is :waiting { expect_good_advice(full, asked) }
    }
  }
}

test "on eight slots, the newest waiting grant gets advice that works and spares whom it can" {
  set_time_limit(120s)
  var rng = random.new(1)
  for _ in 0..8 {
    full = drawn_household(edit rng, capacity(8, 4, 3), 30)
    newest = full.live.last_where(each => full.status_of(each) is :waiting)
    expect_good_advice(full, newest else panic("the table isn't full"))
  }
}

test "a scheduled grant is named in no way" {
  cy = wish("cy", "service")
  di = wish("di", "light", from: Moment.epoch() + 1h).as_of(Moment.epoch())
  full = filled(capacity(2, 4, 3), [di, wish("bo", "bake"), cy])
  expect in_words(grant_ways(full, cy)) == ["bo -> cy"]
    and in_words(slot_ways(full)) == ["bo -> cy"]
}

test "while bookings are in force, every waiting grant gets advice that works and spares whom it can" {
  set_time_limit(120s)
  var rng = random.new(1), with_claims = 0
  for _ in 0..40 {
    var full =
      drawn_household(edit rng, capacity(2 + rng.below(3), 1 + rng.below(4), 1 + rng.below(3)), 5)
    for i in 0..4 {
      functions = rng.sample(["bake", "grill", "light"], 1).join(" ")
      visit = booked("visitor-{i}", functions, if i == 3 { 1 } else { 0 }, 2).as_of(Moment.epoch())
      full.add_grant(Grant { ..visit, is_booked: i != 2 }) catch e { expect e.code == "no_room" }
    }

    if not full.plan.standing.claims.is_empty() { with_claims += 1 }
    for asked in full.live {
      if full.status_of(asked) is :waiting { expect_good_advice(full, asked) }
    }
  }

  expect with_claims >= 20
}
