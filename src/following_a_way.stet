// Proves rule 8, that following a way does what it says. It has two halves: a withdrawal starts
// from what the advice was for, and from there it has the effect that the way says. Nothing calls
// this code.
import server/saved_state { Tx }
import ./access
import ./advice
import ./appliance { Appliance }
import ./due_job
import ./rows { record }
import ./state { State }

// A withdrawal starts from the very grants and plan that the advice was for, unless another grant
// starts or ends in between. Some may have done so since the record was saved, and the job may save
// that.
pub fn a_change_starts_from_what_was_read(
  edit state: State,
  edit tx: Tx,
  id: Str,
  read_at: Moment,
  job_runs: Bool,
) -> ProofOnly<Bool> fails nothing {
  // The job only takes an appliance whose time has come.
  proved require if job_runs { record(state, id) is some(due) and due.is_due(tx.now) }
  claim result

  seen = access.viewed(state, tx.user_id, id, read_at) catch _ { return proof_only(true) }
  spec saved = record(state, id) else seen
  spec is_unchanged = every grant in saved.live {
    grant.has_expired(read_at) == grant.has_expired(tx.now)
      and grant.starts_after(read_at) == grant.starts_after(tx.now)
  }

  if job_runs {
    due_job.catch_up(edit state, edit tx, id) catch _ { return proof_only(false) }
  }

  // The job never ends an owner's grant, so the caller may still withdraw.
  spec stored = record(state, id) else seen
  prove every grant in saved.live {
    if grant.is_owner() { stored.live.has(grant) }
  }

  current = access.owned_as_viewed(state, tx, id) catch _ { return proof_only(false) }

  // If the job has run, it left nothing due. So either way the record was advanced just once.
  prove current.is_advanced_if_due_from(saved, tx.now) by {
    if job_runs { nothing_is_left_due(saved, stored, tx.now) }
  }

  // The read advanced the same record, past the same starts and ends.
  prove if is_unchanged { are_alike(current, seen) } by {
    if saved.is_due(read_at) { nothing_comes_between(saved, seen, current, read_at, tx.now) }
  }

  proof_only(if is_unchanged { are_alike(current, seen) })
}

spec fn are_alike(a: Appliance, b: Appliance) -> Bool {
  a.live == b.live and a.plan == b.plan and a.model == b.model
}

proof fn nothing_comes_between(
  saved: Appliance,
  a: Appliance,
  b: Appliance,
  then: Moment,
  now: Moment,
) {
  require a.is_advanced_from(saved, then) and b.is_advanced_from(saved, now)
  require every grant in saved.live {
    grant.has_expired(then) == grant.has_expired(now)
      and grant.starts_after(then) == grant.starts_after(now)
  }

  claim are_alike(b, a)

  // The same grants are left at both times, and each is scheduled at both or at neither. The plan
  // follows from those.
  prove saved.live.filter(grant => not grant.has_expired(then))
    == saved.live.filter(grant => not grant.has_expired(now))

  spec left = saved.live.filter(grant => not grant.has_expired(now))
  prove every grant in left { grant.as_of(then) == grant.as_of(now) }
  prove every at in 0..left.size { a.live[at] == b.live[at] }
  prove a.live == b.live
}

proof fn nothing_is_left_due(saved: Appliance, left: Appliance, now: Moment) {
  require left.is_advanced_from(saved, now)
  claim not left.is_due(now)
}

// Withdrawing what a way names is accepted, and lets in and sends back just those that it says.
pub fn following_a_way_does_what_it_says(
  seen: Appliance,
  edit current: Appliance,
  asked_id: Text?,
  which: Int,
  now: Moment,
) -> ProofOnly<Bool> fails nothing {
  proved require are_alike(current, seen)
  proved require every a in seen.live {
    every b in seen.live { a.id != b.id or a == b }
  }

  claim result

  told = advice.of_appliance(seen, asked_id) catch _ { return proof_only(true) }
  way = told.ways.get(which) else return proof_only(true)

  // The way names a grant that's in force and no owner's, so withdrawing it is accepted, and makes
  // the very plan that the way was worked out from.
  prove way.is_true_of(seen)
  prove current.live.any(grant => grant.id == way.withdraw[0])
  prove current.live.any(grant => way.withdraw.has(grant.id) and not grant.is_scheduled)
  prove every grant in current.live {
    if grant.is_owner() { not way.withdraw.has(grant.id) }
  }

  current.withdraw(way.withdraw, now) catch _ { return proof_only(false) }

  // The way speaks of places in a plan, and the rule of statuses. These steps match the two.
  prove way.lets_in == current.plan.placed.filter(placed => not seen.plan.placed.has(placed))
  spec displaced = current.live.filter(grant => {
    seen.status_of(grant) is not :waiting and current.status_of(grant) is :waiting
  })

  prove displaced == current.live.filter(grant => {
    not grant.is_scheduled
      and seen.plan.placed.has(grant.id)
      and not current.plan.placed.has(grant.id)
  })

  prove every id in way.lets_in { current.plan.placed.has(id) }

  // A scheduled grant has no place and yet isn't waiting, so it has to be ruled out: it isn't
  // withdrawn, let in or asked about.
  prove every grant in seen.live {
    if grant.is_scheduled { not way.withdraw.has(grant.id) }
  }

  prove every grant in seen.live {
    if grant.is_scheduled { not way.lets_in.has(grant.id) }
  }

  prove every grant in seen.live {
    if asked_id == grant.id { not grant.is_scheduled }
  }

  proof_only(
    way.sends_back == displaced.map(grant => copy grant.id) and every grant in seen.live {
      is_let_in = seen.status_of(grant) is :waiting and current.status_of(grant) is not :waiting
      way.lets_in.has(grant.id) == is_let_in and (asked_id != grant.id or is_let_in)
    }
  )
}
