// Keeps enough memory free for taking access away, by refusing additions before the store would.
//
// The store refuses them once three quarters of the limit is in use. But that's also where a
// request gets almost no memory to work in, and rows that it has accepted keep growing.
import error
import runtime
import server/http { SignedIn }
import server/rules
import ./state { State, database }

// These are percentages of the limit. The rest, up to 75, is for small requests and connections.
const mark_for_additions = 65
const mark_for_keys = 68

// A change takes up to ten times its row's size, mostly in the store's own copies. The estimate of
// a large row's growth is loose, and the largest real ones need no more than this.
const copies_per_change = 10
const most_for_a_change = 32 << 20

// How memory stood when a request began. A change can't ask the runtime itself.
pub type Gauge {
  limit: Int?,
  in_use: Int,
  pub readonly keeps_keys: Bool = true,  // Whether there's room for more idempotency keys.
}

pub fn gauge() -> Gauge {
  limit = runtime.read(:memory_limit)
  read = Gauge { limit, in_use: runtime.read(:memory_long_lived) else 0 }
  Gauge { ..read, keeps_keys: not read.is_past(mark_for_keys, database.state()) }
}

// A change that adds something calls this last, so that what it has added is allowed for.
pub fn Gauge.check_room(self, state: State) {
  if @is_past(mark_for_additions, state) { fail full() }
}

// Who a change that takes access away is made for. It mustn't be refused, and can be repeated
// without end, so its idempotency key is ignored when there's no room for that.
pub fn Gauge.author(self, caller: SignedIn<Text>) -> rules.Actor<Text> {
  if @keeps_keys { rules.caller(caller) } else { rules.caller(caller).ignore_idempotency_key() }
}

// It's worded as the store's own refusal is.
pub fn full() -> error.Error {
  refusal = error.new(507, "what's left of memory is kept for taking access away", code: "memory")
  error.with_client_message(refusal, "there's no room to save it")
}

fn Gauge.is_past(self, percent: Int, state: State) -> Bool {
  limit = @limit else return false
  by_size = state.appliances.all_by(it => it.grown_size)
  largest = by_size.reversed().limit(1).map(row => row.walk_key()).first() else 0
  set_aside = state.appliances.sum_by(it => it.growth, 0)
    + min(copies_per_change * largest, most_for_a_change)
  @in_use + set_aside > limit / 100 * percent
}
