// What owners are told about the grants that are waiting, and the proof that following it works.
import error
import json { Json }
import server/saved_state { Tx }
import ./access
import ./appliance { Appliance }
import ./due_job
import ./packing
import ./room { Way }
import ./rows
import ./state { State }
import ./views { GrantView }

pub data WayView is Json {
  withdraw: List<Text>,
  ends_by: Moment?,
  lets_in: List<Text>,
  sends_back: List<Text>,
}

pub data Shortage is Json { waiting: List<GrantView>, ways: List<WayView> }

// The ways are to free a slot, or else to make room for the waiting grant that's asked about.
pub fn of_appliance(appliance: Appliance, asked_id: Text?) -> Shortage {
  claim succeeds
    == if asked_id is some(id) {
      appliance.live.any(grant => grant.id == id and appliance.status_of(grant) is :waiting)
    }

  // It lists every waiting grant, and no other.
  claim if succeeds {
    queue = appliance.live.filter(grant => appliance.status_of(grant) is :waiting)
    result.waiting.size == queue.size
      and every at, grant in queue { result.waiting[at].shows(grant, :waiting) }
  }

  claim if succeeds {
    every way in result.ways {
      way.is_true_of(appliance)
        and if asked_id is some(id) { way.lets_in.has(id) and not way.withdraw.has(id) }
    }
  }

  // There's a way unless the grant would wait even with all the others withdrawn.
  claim if succeeds and asked_id is some(id) and result.ways.is_empty() {
    others = appliance.live
      .filter(grant => grant.is_movable() and grant.id != id)
      .map(grant => copy grant.id)
    left = appliance.live.filter(grant => not others.has(grant.id))
    others.is_empty()
      or not packing.plan(left, appliance.model.capacity, appliance.plan).placed.has(id)
  }

  (live, capacity, plan) = (appliance.live, appliance.model.capacity, appliance.plan)
  waiting = live.filter(grant => appliance.status_of(grant) is :waiting)
  ways = if asked_id is some(id) {
    room.to_fit(error.found(waiting.first_where(grant => grant.id == id)), live, capacity, plan)
  } else if waiting.is_empty() {
    List<Way>()
  } else {
    room.to_free_a_slot(live, capacity, plan)
  }

  Shortage {
    waiting: waiting.map(grant => views.of_live_grant(appliance, grant)),
    ways: ways.map(way => WayView {
      withdraw: way.withdraw,
      ends_by: way.ends_by,
      lets_in: way.lets_in,
      sends_back: way.sends_back,
    }),
  }
}

// Who would be waiting at a later time.
pub fn forecast(appliance: Appliance, at: Moment) -> Shortage {
  claim if succeeds {
    result.ways.is_empty()
      and any Appliance.forecast(current, asked) returned later {
        queue = later.live.filter(grant => later.status_of(grant) is :waiting)
        current == appliance
          and asked == at
          and result.waiting.size == queue.size
          and every i, grant in queue { result.waiting[i].shows(grant, :waiting) }
      }
  }

  later = appliance.forecast(at)
  waiting = later.live.filter(grant => later.status_of(grant) is :waiting)
  Shortage { waiting: waiting.map(grant => views.of_live_grant(later, grant)), ways: [] }
}

spec fn WayView.is_true_of(self, appliance: Appliance) -> Bool {
  (live, plan) = (appliance.live, appliance.plan)
  after =
    packing.plan(live.filter(grant => not @withdraw.has(grant.id)), appliance.model.capacity, plan)
  @lets_in == after.placed.filter(id => not plan.placed.has(id))
    and @sends_back
      == live
        .filter(grant => not @withdraw.has(grant.id))
        .filter(
          grant => not grant.is_scheduled
            and plan.placed.has(grant.id)
            and not after.placed.has(grant.id)
        )
        .map(grant => copy grant.id)
    and not @withdraw.is_empty()
    and every id in @withdraw {
      any grant in live { grant.id == id and grant.is_movable() }
    }
}

// The rest proves rule 8, in two halves. Nothing calls it.

// A withdrawal starts from the very grants and plan that the advice was for, unless another grant
// starts or ends in between. Some may have done so since the record was saved, and the job may save
// that.
pub fn a_change_starts_from_what_was_read(
  edit state: State,
  edit tx: Tx,
  id: Str,
  read_at: Moment,
  job_runs: Bool,
) -> ProofOnly<Bool> fails nothing {
  // The job only takes an appliance whose time has come.
  proved require if job_runs { rows.record(state, id) is some(due) and due.is_due(tx.now) }
  claim result

  seen = access.viewed(state, tx.user_id, id, read_at) catch _ { return proof_only(true) }
  spec saved = rows.record(state, id) else seen
  spec is_unchanged = every grant in saved.live {
    grant.has_expired(read_at) == grant.has_expired(tx.now)
      and grant.starts_after(read_at) == grant.starts_after(tx.now)
  }

  if job_runs {
    due_job.catch_up(edit state, edit tx, id) catch _ { return proof_only(false) }
  }

  spec stored = rows.record(state, id) else seen
  prove every grant in saved.live {
    if grant.is_owner() { stored.live.has(grant) }
  }

  current = access.owned_as_viewed(state, tx, id) catch _ { return proof_only(false) }
  prove current.is_advanced_if_due_from(saved, tx.now) by {
    if job_runs { nothing_is_left_due(saved, stored, tx.now) }
  }

  prove if is_unchanged { are_alike(current, seen) } by {
    if saved.is_due(read_at) { nothing_comes_between(saved, seen, current, read_at, tx.now) }
  }

  proof_only(if is_unchanged { are_alike(current, seen) })
}

spec fn are_alike(a: Appliance, b: Appliance) -> Bool {
  a.live == b.live and a.plan == b.plan and a.model == b.model
}

proof fn nothing_comes_between(
  saved: Appliance,
  a: Appliance,
  b: Appliance,
  then: Moment,
  now: Moment,
) {
  require a.is_advanced_from(saved, then) and b.is_advanced_from(saved, now)
  require every grant in saved.live {
    grant.has_expired(then) == grant.has_expired(now)
      and grant.starts_after(then) == grant.starts_after(now)
  }

  claim are_alike(b, a)

  prove saved.live.filter(grant => not grant.has_expired(then))
    == saved.live.filter(grant => not grant.has_expired(now))

  spec left = saved.live.filter(grant => not grant.has_expired(now))
  prove every grant in left { grant.as_of(then) == grant.as_of(now) }
  prove every at in 0..left.size { a.live[at] == b.live[at] }
  prove a.live == b.live
}

proof fn nothing_is_left_due(saved: Appliance, left: Appliance, now: Moment) {
  require left.is_advanced_from(saved, now)
  claim not left.is_due(now)
}

// Withdrawing what a way names is accepted, and lets in and sends back just those that it says.
pub fn following_a_way_does_what_it_says(
  seen: Appliance,
  edit current: Appliance,
  asked_id: Text?,
  which: Int,
  now: Moment,
) -> ProofOnly<Bool> fails nothing {
  proved require are_alike(current, seen)
  proved require every a in seen.live {
    every b in seen.live { a.id != b.id or a == b }
  }

  claim result

  told = of_appliance(seen, asked_id) catch _ { return proof_only(true) }
  way = told.ways.get(which) else return proof_only(true)
  prove way.is_true_of(seen)
  prove current.live.any(grant => grant.id == way.withdraw[0])
  prove current.live.any(grant => way.withdraw.has(grant.id) and not grant.is_scheduled)
  prove every grant in current.live {
    if grant.is_owner() { not way.withdraw.has(grant.id) }
  }

  current.withdraw(way.withdraw, now) catch _ { return proof_only(false) }

  prove way.lets_in == current.plan.placed.filter(placed => not seen.plan.placed.has(placed))
  spec displaced = current.live.filter(grant => {
    seen.status_of(grant) is not :waiting and current.status_of(grant) is :waiting
  })

  prove displaced == current.live.filter(grant => {
    not grant.is_scheduled
      and seen.plan.placed.has(grant.id)
      and not current.plan.placed.has(grant.id)
  })

  prove every id in way.lets_in { current.plan.placed.has(id) }
  prove every grant in seen.live {
    if grant.is_scheduled { not way.withdraw.has(grant.id) }
  }

  prove every grant in seen.live {
    if grant.is_scheduled { not way.lets_in.has(grant.id) }
  }

  prove every grant in seen.live {
    if asked_id == grant.id { not grant.is_scheduled }
  }

  proof_only(
    way.sends_back == displaced.map(grant => copy grant.id) and every grant in seen.live {
      is_let_in = seen.status_of(grant) is :waiting and current.status_of(grant) is not :waiting
      way.lets_in.has(grant.id) == is_let_in and (asked_id != grant.id or is_let_in)
    }
  )
}
