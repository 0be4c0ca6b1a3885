// Proves that owners are shown what the appliance was told, however the clock is set back. A read's
// time and a change's can differ, since the store's stands still through a small step back. Nothing
// calls this code.
import server/http { SignedIn }
import server/saved_state { Tx }
import ./access
import ./rows
import ./state { State }

// Once the appliance has been told that there's no edit, a read at any time before the next start
// or end shows a plan that's just the entries of its table.
pub fn the_plan_shown_is_the_table(
  edit state: State,
  tx: Tx,
  oven: SignedIn<Text>,
  applied: Int,
  member_id: Str,
  id: Str,
  read_at: Moment,
) -> ProofOnly<Bool> fails nothing {
  claim result

  told = access.sync(edit state, tx, oven, applied) catch _ { return proof_only(true) }
  if told.link.out_of_step or told.link.pending is not none { return proof_only(true) }
  seen = access.viewed(state, member_id, id, read_at) catch _ { return proof_only(true) }

  next = told.next_expiry()
  spec is_in_time = read_at <= tx.now or if next is some(due) { read_at < due }
  proof_only(
    if rows.record(state, id) == told and is_in_time {
      seen.live == told.live
        and seen.plan.entries.all(entry => told.link.slots.has(entry))
        and told.link.slots.all(entry => entry.is_blank() or seen.plan.entries.has(entry))
    }
  )
}
