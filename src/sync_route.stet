// The one route that an appliance calls. It acknowledges an edit and asks for the next.
import error
import json { Json }
import server/http { SignedIn }
import server/verbs { Verbs }
import ./access
import ./state { database }
import ./views { EditView }

pub fn add_routes(edit router: http.Router<Text>) {
  router.with(http.Options { caller_kinds: ["team_key"] }, group => group.write("POST /sync", sync))
}

data Report is Json { applied: Int }

// An entry has no start or end of its own, so the appliance should call again at `next_expiry`.
data Instruction { next: EditView?, next_expiry: Moment? }

Instruction is Json {
  writes_null = true
  next as "edit"
}

// An edit is saved before it's sent. This ignores idempotency keys, since a report is safe to
// repeat, and a stored reply could hand out an edit that has gone out of date.
fn sync(caller: SignedIn<Text>, report: Report) -> Instruction {
  claim if succeeds {
    any access.sync(_, _, _, applied) returned saved {
      applied == report.applied
        and not saved.link.out_of_step
        and views.shows_pending(result.next, saved.link.pending)
        and result.next_expiry == saved.next_expiry()
    }
  }

  // A change that fails saves nothing, so a report is only refused once that has been recorded.
  instruction = database.change(caller, (state, tx) => {
    tx.allow_when_full()  // The edit may be a withdrawal.
    changed = access.sync(edit state, tx, caller, report.applied)
    if changed.link.out_of_step { return none }
    some(Instruction {
      next: changed.link.pending.map(views.of_edit),
      next_expiry: changed.next_expiry(),
    })
  })

  instruction else fail error.conflict("that's not the number of a recent edit", "out_of_step")
}
