// Works out which withdrawals would make room in a full table. It never suggests an owner's grant,
// or one that's scheduled.
import ./grant { Grant }
import ./packing { Plan }
import ./table { Capacity, Entry }

pub data Way {
  withdraw: List<Text>,
  ends_by: Moment?,        // When those grants will all have expired anyway.
  lets_in: List<Text>,     // The waiting grants that get a place if they're withdrawn together now.
  sends_back: List<Text>,  // The other grants that then lose theirs, oldest first.
}

const max_ways = 5

// About a second, in the units of `packing.work_to_plan`.
const work_to_advise = 150_000_000

// Advice takes hundreds of searches, so each is short.
fn max_steps(capacity: Capacity) -> Size { packing.steps_to_plan(capacity) / 10 }

// Returns a few ways to leave one more slot empty, smallest first.
pub fn to_free_a_slot(grants: [Grant], capacity: Capacity, plan: Plan) -> List<Way> {
  claim every way in result {
    way.is_true_of(grants, capacity, plan) and may_name(way.withdraw, grants)
  }

  in_use = fewest_entries(placed(grants, plan), capacity, plan.entries)
  if in_use.size == 1 { return [] }

  smaller = Capacity { ..capacity, slots: in_use.size - 1 }
  evictions = enough_to_withdraw(grants, plan, kept => {
    packing.fit(kept, smaller, in_use, max_steps(capacity)) is not none
  })

  evictions.map(ids => describe(ids, grants, capacity, plan))
}

// Returns a few ways to get a waiting grant a place, smallest first. After `max_work`, it makes do
// with those that it has finished, or else with the first as it stands.
pub fn to_fit(
  waiting: Grant,
  grants: [Grant],
  capacity: Capacity,
  plan: Plan,
  max_work: Int = work_to_advise,
) -> List<Way> {
  require grants.has(waiting) and not plan.placed.has(waiting.id)

  // Following a way gets the grant a place, and lets in just those that the way says.
  claim every way in result {
    way.is_true_of(grants, capacity, plan) and way.lets_in.has(waiting.id)
  }

  claim every way in result {
    not way.withdraw.is_empty() and every id in way.withdraw {
      id != waiting.id and any grant in grants { grant.id == id and grant.is_movable() }
    }
  }

  // There's a way unless the grant would wait even with all the others withdrawn.
  claim if result.is_empty() {
    ids = grants
      .filter(grant => grant.is_movable() and grant.id != waiting.id)
      .map(grant => copy grant.id)
    ids.is_empty() or not packing.plan(without(grants, ids), capacity, plan).placed.has(waiting.id)
  }

  others = grants
    .filter(grant => grant.is_movable() and grant.id != waiting.id)
    .map(grant => copy grant.id)
  evictions = enough_to_withdraw(grants, plan, kept => {
    packing.fit(kept + [waiting], capacity, plan.entries, max_steps(capacity)) is not none
  })

  // Room isn't enough, since the grants that have waited longer are offered it first.
  var found = List<Way>(), work_left = max_work
  for evicted in evictions {
    invariant every way in found {
      way.is_true_of(grants, capacity, plan) and way.lets_in.has(waiting.id)
    }

    invariant every way in found {
      not way.withdraw.is_empty() and way.withdraw.all(id => others.has(id))
    }

    if work_left < 0 and not found.is_empty() { break }
    rivals = packing.rivals(waiting, without(grants, evicted), capacity, plan)
    work_left -= rivals.size * packing.work_to_plan(capacity, 0) / 3
    ids = others.filter(id => evicted.has(id) or rivals.has(id))
    way = way_within(ids, waiting, grants, capacity, plan, edit work_left) else continue
    if work_left < 0 and not found.is_empty() { break }
    if found.any(other => other.is_part_of(way)) { continue }
    found.retain(other => not way.is_part_of(other))
    found.push(way)
  }

  // The short searches above can miss a fit that the planner finds.
  if found.is_empty()
      and way_within(others, waiting, grants, capacity, plan, edit work_left) is some(way) {
    found.push(way)
  }

  found.sorted_by(way => way.withdraw.size)
}

// Returns none unless withdrawing all of `ids` lets the waiting grant in. Then it spares each that
// needn't go, oldest first. Sparing one can make another needless, so it goes round until none is.
fn way_within(
  ids: [Text],
  waiting: Grant,
  grants: [Grant],
  capacity: Capacity,
  plan: Plan,
  edit work_left: Int,
) -> Way? {
  claim if result is none and not ids.is_empty() and not plan.placed.has(waiting.id) {
    not packing.plan(without(grants, ids), capacity, plan).placed.has(waiting.id)
  }

  claim if result is some(way) {
    way.is_true_of(grants, capacity, plan) and way.lets_in.has(waiting.id)
  }

  claim if result is some(way) {
    not way.withdraw.is_empty() and way.withdraw.all(id => ids.has(id))
  }

  var way = describe(ids, grants, capacity, plan)
  work_left -= way.work(grants, capacity, plan)
  if ids.is_empty() or not way.lets_in.has(waiting.id) { return none }
  loop {
    invariant not way.withdraw.is_empty() and way.withdraw.all(id => ids.has(id))

    named = copy way.withdraw
    for spared in alone_and_by_phone(grants.filter(grant => named.has(grant.id))) {
      rest = way.withdraw.filter(id => not spared.any(grant => grant.id == id))
      if rest.is_empty() { continue }
      if work_left < 0 { return way }
      fewer = describe(rest, grants, capacity, plan)
      work_left -= fewer.work(grants, capacity, plan)
      if fewer.lets_in.has(waiting.id) { way = fewer }
    }

    if way.withdraw.size == named.size { return way }
  }
}

// A phone may be able to share an entry only if it keeps all of its grants.
fn alone_and_by_phone(grants: [Grant]) -> List<List<Grant>> {
  by_phone = grants.group_by(grant => copy grant.phone).values()
  grants.map(grant => List.filled(1, grant)) + by_phone.filter(group => group.size > 1)
}

// Whether `lets_in` is just the waiting grants that get a place when this way is followed, and
// `sends_back` is just the others that lose theirs.
spec fn Way.is_true_of(self, grants: [Grant], capacity: Capacity, plan: Plan) -> Bool {
  after = packing.plan(grants.filter(grant => not @withdraw.has(grant.id)), capacity, plan)
  @lets_in == after.placed.filter(id => not plan.placed.has(id))
    and @sends_back
      == grants
        .filter(grant => not @withdraw.has(grant.id))
        .filter(
          grant => not grant.is_scheduled
            and plan.placed.has(grant.id)
            and not after.placed.has(grant.id)
        )
        .map(grant => copy grant.id)
}

// Whether these are some of the grants' ids, and none is an owner's or scheduled.
spec fn may_name(ids: [Text], grants: [Grant]) -> Bool {
  not ids.is_empty() and every id in ids {
    any grant in grants { grant.id == id and grant.is_movable() }
  }
}

// What it took to describe this way.
fn Way.work(self, grants: [Grant], capacity: Capacity, plan: Plan) -> Int {
  queue = grants.count(
    grant => not grant.is_scheduled
      and not plan.placed.has(grant.id)
      and not @withdraw.has(grant.id)
  )
  packing.work_to_plan(capacity, queue)
}

fn Way.is_part_of(self, other: Way) -> Bool { @withdraw.all(id => other.withdraw.has(id)) }

fn placed(grants: [Grant], plan: Plan) -> List<Grant> {
  grants.filter(grant => plan.placed.has(grant.id))
}

// A plan isn't regrouped while it fits, so it may use more slots than it has to.
fn fewest_entries(grants: [Grant], capacity: Capacity, start: [Entry]) -> List<Entry> {
  var entries = copy start
  while entries.size > 1 {
    smaller = Capacity { ..capacity, slots: entries.size - 1 }
    entries = packing.fit(grants, smaller, entries, max_steps(capacity)) else break
  }

  entries
}

// Returns a few sets of grants that have a place, smallest first. `is_enough` is given the grants
// that would keep theirs.
fn enough_to_withdraw(
  grants: [Grant],
  plan: Plan,
  is_enough: fn([Grant]) -> Bool,
) -> List<List<Text>> {
  claim every ids in result { may_name(ids, grants) }

  occupants = placed(grants, plan)
  var found = List<List<Text>>()
  for candidate in candidates(occupants, plan) {
    if found.any(ids => ids.all(id => candidate.has(id))) { continue }
    if not is_enough(without(occupants, candidate)) { continue }

    // Spare each grant that needn't go, oldest first.
    var needed = copy candidate
    for spared in candidate {
      fewer = needed.filter(id => id != spared)
      if not fewer.is_empty() and is_enough(without(occupants, fewer)) { needed = fewer }
    }

    found.push(needed)
    if found.size == max_ways { break }
  }

  found.sorted_by(ids => ids.size)
}

// Each grant alone, soonest to end first. Then those that share each entry, and at last all of
// them.
fn candidates(occupants: [Grant], plan: Plan) -> List<List<Text>> {
  claim every ids in result { may_name(ids, occupants) }

  movable = occupants.filter(grant => grant.is_movable())
  by_end =
    movable.reversed().sorted_by(grant => (grant.until is none, grant.until else Moment.epoch()))
  sharers = plan.entries.map(entry => {
    movable.filter(grant => grant.functions.any(function => entry.allows(grant.phone, function)))
  })

  prove every grant in movable { occupants.has(grant) and grant.is_movable() }
  prove every grant in by_end { movable.has(grant) }
  prove every group in sharers {
    every grant in group { movable.has(grant) }
  }

  groups =
    by_end.map(grant => List.filled(1, grant)) + sharers.sorted_by(group => group.size) + [movable]
  prove every group in groups {
    every grant in group { occupants.has(grant) and grant.is_movable() }
  }

  groups.filter(group => not group.is_empty()).map(group => group.map(grant => copy grant.id))
}

fn without(grants: [Grant], ids: [Text]) -> List<Grant> {
  claim result == grants.filter(grant => not ids.has(grant.id))

  grants.filter(grant => not ids.has(grant.id))
}

// This plans just as a withdrawal would, so it says what will really happen.
fn describe(ids: [Text], grants: [Grant], capacity: Capacity, plan: Plan) -> Way {
  claim result.withdraw == ids and result.is_true_of(grants, capacity, plan)

  withdrawn = grants.filter(grant => ids.has(grant.id))
  ends = withdrawn.filter_map(grant => grant.until)
  left = without(grants, ids)
  after = packing.plan(left, capacity, plan)
  displaced = left.filter(
    grant => not grant.is_scheduled and plan.placed.has(grant.id) and not after.placed.has(grant.id)
  )
  Way {
    withdraw: copy ids,
    ends_by: if ends.size == withdrawn.size { ends.max() } else { none },
    lets_in: after.placed.filter(id => not plan.placed.has(id)),
    sends_back: displaced.map(grant => copy grant.id),
  }
}
