// What each kind of request may do when memory is full, so that additions are refused while there's
// still room to take access away. `/sync` and the server's own changes store no idempotency key, so
// all that they need is `tx.allow_when_full()`.
//
// The store refuses additions once three quarters of the limit is in use. But that's also where a
// request gets almost no memory to work in, and rows that it has accepted keep growing. So these
// refuse them sooner.
import error
import runtime
import server/http { Request, Response, SignedIn }
import server/marks
import server/rules
import server/saved_state { Edit, Tx }
import ./grant
import ./state { State, database }

// These are percentages of the limit. The rest, up to 75, is for small requests and connections.
const mark_for_additions = 65
const mark_for_idempotency_keys = 68

// A change takes up to ten times its row's size, mostly in the store's own copies. The estimate of
// a large row's growth is loose, and the largest real ones need no more than this.
const copies_per_change = 10
const most_for_a_change = 32 << 20

// Makes a change that adds something, or refuses it with 507 if it would leave too little room.
pub fn write_addition(
  request: Request,
  caller: SignedIn<Text>,
  add: Edit<State, Response>,
) -> Response {
  gauge = Gauge.read()
  database.write(request, caller, (state, tx) => {
    claim if succeeds { Gauge.refuse_if_full returned _ }

    response = add(edit state, edit tx)
    gauge.refuse_if_full(state)  // This comes last, so that what was added is allowed for.
    response
  })
}

// This is for an addition whose change the library makes, such as a sign-up.
pub fn refuse_if_full() { Gauge.read().refuse_if_full(database.state()) }

// Makes a change that takes access away, which is never refused for lack of memory.
pub fn write_taking_away(
  request: Request,
  caller: SignedIn<Text>,
  take_away: Edit<State, Response>,
) -> Response {
  (actor, _) = ignore_idempotency_key_if_full(request, caller)
  database.write(request, actor, (state, tx) => {
    tx.allow_when_full()
    take_away(edit state, edit tx)
  })
}

// Makes a change that moves a grant's end. Whether that takes access away is only known once it has
// seen the old end, so it gets a Move, whose `admit` it then calls.
pub fn write_move(
  request: Request,
  caller: SignedIn<Text>,
  move_end: pure fn(edit State, edit Tx, Move) -> Response fails error.Error allowing marks.InTx,
) -> Response {
  (actor, may_be_a_retry) = ignore_idempotency_key_if_full(request, caller)
  database.write(request, actor, (state, tx) => move_end(edit state, edit tx, Move {
    may_be_a_retry,
  }))
}

pub type Move { may_be_a_retry: Bool }

// An end that's no later is never refused for lack of memory. A later one is left for the store to
// judge, unless it may be a late retry, which would undo a sooner end.
pub fn Move.admit(self, edit tx: Tx, old_end: Moment?, new_end: Moment?) {
  if not grant.is_later(new_end, old_end) {
    tx.allow_when_full()
  } else if @may_be_a_retry {
    fail full()
  }
}

// A request that's never refused can be repeated without end, so its idempotency key is ignored
// when there's no room to store it. Returns who to make the change for, and whether a key was
// ignored.
fn ignore_idempotency_key_if_full(
  request: Request,
  caller: SignedIn<Text>,
) -> (rules.Actor<Text>, Bool) {
  actor = rules.caller(caller)
  if not Gauge.read().is_past(mark_for_idempotency_keys, database.state()) { return (actor, false) }
  (actor.ignore_idempotency_key(), request.header("idempotency-key") is not none)
}

// It's worded as the store's own refusal is.
fn full() -> error.Error {
  refusal = error.new(507, "what's left of memory is kept for taking access away", code: "memory")
  error.with_client_message(refusal, "there's no room to save it")
}

// How memory stood when a request began. A change can't ask the runtime itself.
type Gauge { limit: Int?, in_use: Int }

fn Gauge.read() -> Gauge {
  Gauge { limit: runtime.read(:memory_limit), in_use: runtime.read(:memory_long_lived) else 0 }
}

fn Gauge.refuse_if_full(self, state: State) {
  if @is_past(mark_for_additions, state) { fail full() }
}

fn Gauge.is_past(self, percent: Int, state: State) -> Bool {
  limit = @limit else return false
  by_size = state.appliances.all_by(it => it.grown_size)
  largest = by_size.reversed().limit(1).map(row => row.walk_key()).first() else 0
  set_aside = state.appliances.sum_by(it => it.growth, 0)
    + min(copies_per_change * largest, most_for_a_change)
  @in_use + set_aside > limit / 100 * percent
}
