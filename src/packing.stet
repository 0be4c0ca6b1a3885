// Decides which grants get a place, and the entries that serve them. cover.stet proposes the
// entries, and `is_sound` has the last word.
import ./booking
import ./cover { Block }
import ./give_way { Layout, Standing }
import ./grant { Grant }
import ./table { Capacity, Entry, Function, Phone }

// The table that an appliance should end up with, in any order, and the ids of the grants that it
// serves. Any other grant is waiting or scheduled.
pub data Plan {
  entries: List<Entry> = [],
  placed: List<Text> = [],
  standing: Standing = Standing {},
}

// Other writers wait for a plan, so a larger table, whose steps take longer, gets fewer of them.
// That's about 2,000 for eight small entries, and 400 for the largest table.
pub fn steps_to_plan(capacity: Capacity) -> Size {
  1_000_000 / (400 + capacity.slots * capacity.phones_per_entry * capacity.functions_per_entry)
}

// Roughly how long a plan can take, if that many grants wait. A step weighs every slot, and each
// search gets fewer steps than the last. In the slowest cases measured, a million was about 8 ms.
pub fn work_to_plan(capacity: Capacity, waiting: Size) -> Int {
  step = capacity.slots * (16 + capacity.phones_per_entry * capacity.functions_per_entry)
  step * steps_to_plan(capacity) * (1 + waiting.bit_width())
}

// `grants` are oldest first. They include an owner's, and have at most 64 functions between them.
// The count in booking.stet accepts all of their bookings.
pub fn plan(grants: [Grant], capacity: Capacity, previous: Plan) -> Plan {
  claim result.entries.size <= capacity.slots
  claim every entry in result.entries {
    1 <= entry.phones.size <= capacity.phones_per_entry
      and 1 <= entry.functions.size <= capacity.functions_per_entry
  }

  // Sharing an entry never gives a phone a function that it wasn't granted.
  claim every entry in result.entries {
    every phone in entry.phones {
      every function in entry.functions {
        any grant in grants {
          not grant.is_scheduled and grant.phone == phone and grant.functions.has(function)
        }
      }
    }
  }

  // A grant that isn't waiting or scheduled gets all of its functions.
  claim every grant in grants {
    if not grant.is_scheduled and result.placed.has(grant.id) {
      every function in grant.functions {
        any entry in result.entries {
          entry.phones.has(grant.phone) and entry.functions.has(function)
        }
      }
    }
  }

  claim every grant in grants {
    if grant.is_booked and not grant.is_scheduled { result.placed.has(grant.id) }
  }

  claim every grant in grants {
    if grant.is_scheduled { not result.placed.has(grant.id) }
  }

  claim any entry in result.entries { grant.has_owner_in(grants, entry) }

  proposed = propose(grants, capacity, previous)
  if not proposed.is_sound(grants, capacity) { panic("the search proposed an unsound plan") }
  if grants.any(grant => grant.is_scheduled and proposed.placed.has(grant.id)) {
    panic("the search placed a scheduled grant")
  }

  proposed
}

pub fn Plan.is_sound(self, grants: [Grant], capacity: Capacity) -> Bool {
  @entries.size <= capacity.slots
    and @entries.all(entry => entry.fits(capacity) and grant.justify(grants, entry))
    and grants.all(
      each => each.is_scheduled or not @placed.has(each.id) or each.is_served_by(@entries)
    )
    and grants.all(each => each.is_scheduled or not each.is_booked or @placed.has(each.id))
    and @entries.any(entry => grant.has_owner_in(grants, entry))
}

pub proof fn scheduled_grants_dont_matter(
  made: Plan,
  grants: [Grant],
  left: [Grant],
  capacity: Capacity,
) {
  require made.is_sound(grants, capacity)
  require every each in left { grants.has(each) }
  require every each in grants {
    left.has(each) or (each.is_scheduled and not each.is_owner())
  }

  claim made.is_sound(left, capacity)

  prove every phone: Phone, function: Function {
    if grant.gives(grants, phone, function) { grant.gives(left, phone, function) }
  }
}

// The usual `max_retries` is enough to go round the longest queue once more, or a short one often.
fn propose(grants: [Grant], capacity: Capacity, previous: Plan, max_retries: Size = 250) -> Plan {
  (settled, waiting) = in_turn(grants, capacity, previous)
  queue = settled + waiting
  var packer = Packer(queue, capacity, previous.entries, steps_to_plan(capacity))
  packer.known = known_layouts(queue, capacity, previous)
  if not packer.try_all(queue.size) {
    packer.place_in_turn(min(settled.size, queue.size - 1))
    packer.retry_passed_over(max_retries)
  }

  made = packer.layout()

  // allow(repeated-copy): it's small beside the search.
  before = Layout { entries: previous.entries, placed: previous.placed }
  standing = previous.standing.next(queue, before, made.placed)
  Plan { entries: made.entries, placed: made.placed, standing }
}

// The search can miss a fit, so there's a table to fall back on for those who were promised a
// place: the bookings, and the grants that gave way to one.
fn known_layouts(in_force: [Grant], capacity: Capacity, previous: Plan) -> List<Layout> {
  var known = List<Layout>()
  if previous.standing.is_due(in_force) { known += previous.standing.layouts }
  if in_force.any(grant => grant.is_booked) {
    promised = in_force.filter(grant => grant.is_owner() or grant.is_booked)
    placed = promised.map(grant => copy grant.id)
    known.push(Layout { entries: booking.layout(promised, capacity), placed })
  }

  known
}

// Returns the owners' grants, the bookings and those that had a place or have a claim that's due,
// and then the rest that are in force. If there are more owners' phones than the table has seats,
// the extra ones go last, or others would give way to them in vain.
fn in_turn(grants: [Grant], capacity: Capacity, previous: Plan) -> (List<Grant>, List<Grant>) {
  var queue = grants.filter(grant => not grant.is_scheduled)
  queue.sort_by(
    grant => (not grant.is_owner(), not grant.is_booked, not previous.placed.has(grant.id))
  )
  owners = Set.of(queue.filter(grant => grant.is_owner()).map(grant => copy grant.phone)).keys()
  seated = owners.first_items(capacity.slots * capacity.phones_per_entry)
  queue.sort_by(grant => grant.is_owner() and not seated.has(grant.phone))
  var settled = queue.count(grant => {
    if grant.is_owner() {
      seated.has(grant.phone)
    } else {
      grant.is_booked or previous.placed.has(grant.id)
    }
  })

  if previous.standing.is_due(queue) {
    promised = queue[..settled].count(grant => grant.is_owner() or grant.is_booked)
    others = queue.split_off(promised)
    queue += previous.standing.in_order(others, previous.placed)
    last_claim = queue.find_last_where(grant => {
      previous.placed.has(grant.id) or previous.standing.has_claim(grant.id)
    })

    if last_claim is some(at) { settled = max(settled, at + 1) }
  }

  rest = queue.split_off(settled)
  (queue, rest)
}

// Returns the ids of the waiting grants that would keep `asked` out on its first turn, by going
// before it. This goes down the queue once, with the very searches that `propose` would make if
// they were withdrawn. It doesn't count on a retry, since later grants go before that.
pub fn rivals(asked: Grant, grants: [Grant], capacity: Capacity, previous: Plan) -> List<Text> {
  var (settled, waiting) = in_turn(grants, capacity, previous)

  // A waiting grant that has a claim may be a rival too, or be the one that's asked about.
  claimant = settled.find_where(
    grant => grant.is_movable() and not grant.is_booked and not previous.placed.has(grant.id)
  )
  if claimant is some(at) { waiting = settled.split_off(at) + waiting }

  var packer = Packer(settled, capacity, previous.entries, steps_to_plan(capacity))
  packer.known = known_layouts(settled, capacity, previous)
  packer.searches += 1  // For the one that tries everyone at once.
  packer.place_in_turn(settled.size)

  var found = List<Text>()
  for ahead in waiting {
    if ahead.id == asked.id { break }
    var if_spared = copy packer
    _ = if_spared.offer_place(ahead)
    var trial = copy if_spared
    if trial.offer_place(asked) { packer = if_spared } else { found.push(ahead.id) }
  }

  found
}

// Searches for entries that serve all of these grants. They're unchecked, so they're only for
// advice.
pub fn fit(grants: [Grant], capacity: Capacity, start: [Entry], max_steps: Size) -> List<Entry>? {
  var packer = Packer(grants, capacity, start, max_steps)
  if packer.try_all(grants.size) { packer.layout().entries } else { none }
}

// Holds the grants as cover.stet's numbers, and the last blocks that were found.
type Packer {
  capacity: Capacity,
  phones: Set<Phone> = Set(),
  functions: Set<Function> = Set(),
  wishes: List<Wish> = [],  // One for each grant.
  placed: List<Int> = [],   // Positions in `wishes`.
  blocks: List<Block> = [],
  known: List<Layout> = [],
  max_steps: Size,
  searches: Int = 0,
}

data Wish { id: Text, phone: Int, functions: u64 }

fn Packer.new(grants: [Grant], capacity: Capacity, start: [Entry], max_steps: Size) -> Packer {
  var packer = Packer { capacity, max_steps }
  for grant in grants { packer.enqueue(grant) }
  packer.blocks = packer.as_blocks(start)
  packer
}

fn Packer.as_blocks(self, entries: [Entry]) -> List<Block> {
  entries.map(entry => Block {
    phones: entry.phones.filter_map(phone => @phones.position(phone)),
    functions: as_bits(entry.functions, @functions),
  })
}

fn Packer.enqueue(edit self, grant: Grant) {
  @phones.add(grant.phone)
  @functions.extend(grant.functions)
  @wishes.push(Wish {
    id: grant.id,
    phone: @phones.position(grant.phone) else panic("the phone was added"),
    functions: as_bits(grant.functions, @functions),
  })
}

// Leaves out a function that no grant gives any more.
fn as_bits(functions: [Function], granted: Set<Function>) -> u64 {
  var bits: u64 = 0
  for function in functions {
    if granted.position(function) is some(at) { bits |= cover.bit(at) }
  }

  bits
}

fn Packer.try_all(edit self, count: Int) -> Bool {
  chosen = List.filled_by(count, i => i)
  if @try_placing(chosen) { return true }
  for known in @known {
    if not @wishes[..count].all(wish => known.placed.has(wish.id)) { continue }
    @blocks = cover.find(@wanted_by(chosen), @capacity, @as_blocks(known.entries), 0) else continue
    @placed = chosen
    return true
  }

  false
}

fn Packer.try_adding(edit self, next: Int) -> Bool { @try_placing(@placed + [next]) }

// A new owner, a booking, or a withdrawal that splits a shared entry, can leave too little room for
// those who had a place. The newest of them then go back to the front of the queue.
fn Packer.place_in_turn(edit self, settled: Int) {
  var kept = settled
  while not @try_all(kept) { kept -= 1 }
  for next in kept..@wishes.size { _ = @try_adding(next) }
}

// A grant that gets a place can let an earlier one share an entry. So this goes round the queue
// until each that's waiting has been tried since the last one got a place.
fn Packer.retry_passed_over(edit self, max_retries: Size) {
  var next = 0, retries = 0
  while @placed.last() != next and retries < max_retries {
    if not @placed.has(next) {
      retries += 1
      _ = @try_adding(next)
    }

    next = (next + 1) % @wishes.size
  }
}

fn Packer.offer_place(edit self, grant: Grant) -> Bool {
  @enqueue(grant)
  @try_adding(@wishes.size - 1)
}

// Each search gets fewer steps than the last, so that a long queue doesn't take much longer.
fn Packer.try_placing(edit self, take chosen: List<Int>) -> Bool {
  @searches += 1
  steps = @max_steps / @searches
  @blocks = cover.find(@wanted_by(chosen), @capacity, @blocks, steps) else return false
  @placed = chosen
  true
}

fn Packer.wanted_by(self, chosen: [Int]) -> List<u64> {
  var wanted = List.filled(@phones.size, u64(0))
  for at in chosen { wanted[@wishes[at].phone] |= @wishes[at].functions }
  wanted
}

// An entry's lists are sorted, so that entries which allow the same are equal.
fn Packer.layout(self) -> Layout {
  entries = @blocks.map(block => Entry {
    phones: block.phones.map(at => copy @phones.key_at(at)).sorted(),
    functions: cover.bits(block.functions).map(at => copy @functions.key_at(at)).sorted(),
  })

  Layout { entries, placed: @placed.map(at => copy @wishes[at].id) }
}
