// The one route that an appliance calls. It acknowledges an edit and asks for the next.
import json { Json }
import server/http { SignedIn }
import server/verbs { Verbs }
import ./access
import ./state { database }
import ./views { EditView }

pub fn add_routes(edit router: http.Router<Text>) {
  router.with(http.Options { caller_kinds: ["team_key"] }, group => group.write("POST /sync", sync))
}

data Report is Json { applied: Int }

// An entry has no end of its own, so the appliance should call again at `next_expiry`.
data Instruction { next: EditView?, next_expiry: Moment? }

Instruction is Json {
  writes_null = true
  next as "edit"
}

// An edit is saved before it's sent. This ignores idempotency keys, since a report is safe to
// repeat, and a stored reply could hand out an edit that has gone out of date.
fn sync(caller: SignedIn<Text>, report: Report) -> Instruction {
  database.change(caller, (state, tx) => {
    tx.allow_when_full()  // The edit may be a withdrawal.
    changed = access.change_own_row(
      edit state,
      tx,
      caller,
      appliance => appliance.sync(report.applied, tx.now),
    )
    Instruction {
      next: changed.link.pending.map(views.of_edit),
      next_expiry: changed.next_expiry(),
    }
  })
}
