// Decides which grants get a place, and the entries that serve them. cover.stet proposes the
// entries, and `is_sound` has the last word.
import ./booking
import ./cover { Block }
import ./give_way { Layout, Standing }
import ./grant { Grant }
import ./table { Capacity, Entry, Function, Phone }

// The table that an appliance should end up with, in any order, and the ids of the grants that it
// serves. Any other grant is waiting or scheduled.
pub data Plan {
  entries: List<Entry> = [],
  placed: List<Text> = [],
  standing: Standing = Standing {},
}

// Other writers wait for a plan, so a larger table, whose steps take longer, gets fewer of them.
// That's about 2,000 for eight small entries, and 400 for the largest table.
pub fn steps_to_plan(capacity: Capacity) -> Size {
  1_000_000 / (400 + capacity.slots * capacity.phones_per_entry * capacity.functions_per_entry)
}

// Roughly how long a plan can take, if that many grants wait. A step weighs every slot, and each
// search gets fewer steps than the last. In the slowest cases measured, a million was about 8 ms.
pub fn work_to_plan(capacity: Capacity, waiting: Size) -> Int {
  step = capacity.slots * (16 + capacity.phones_per_entry * capacity.functions_per_entry)
  step * steps_to_plan(capacity) * (1 + waiting.bit_width())
}

// `grants` are oldest first. They include an owner's, and have at most 64 functions between them.
// The count in booking.stet accepts all of their bookings.
pub fn plan(grants: [Grant], capacity: Capacity, previous: Plan) -> Plan {
  claim result.entries.size <= capacity.slots
  claim every entry in result.entries {
    1 <= entry.phones.size <= capacity.phones_per_entry
      and 1 <= entry.functions.size <= capacity.functions_per_entry
  }

  // Sharing an entry never gives a phone a function that it wasn't granted.
  claim every entry in result.entries {
    every phone in entry.phones {
      every function in entry.functions {
        any grant in grants {
          not grant.is_scheduled and grant.phone == phone and grant.functions.has(function)
        }
      }
    }
  }

  // A grant that isn't waiting or scheduled gets all of its functions.
  claim every grant in grants {
    if not grant.is_scheduled and result.placed.has(grant.id) {
      every function in grant.functions {
        any entry in result.entries {
          entry.phones.has(grant.phone) and entry.functions.has(function)
        }
      }
    }
  }

  claim every grant in grants {
    if grant.is_booked and not grant.is_scheduled { result.placed.has(grant.id) }
  }

  claim every grant in grants {
    if grant.is_scheduled { not result.placed.has(grant.id) }
  }

  claim any entry in result.entries { grant.has_owner_in(grants, entry) }

  proposed = propose(grants, capacity, previous)
  if not proposed.is_sound(grants, capacity) { panic("the search proposed an unsound plan") }
  if grants.any(grant => grant.is_scheduled and proposed.placed.has(grant.id)) {
    panic("the search placed a scheduled grant")
  }

  proposed
}

pub fn Plan.is_sound(self, grants: [Grant], capacity: Capacity) -> Bool {
  @entries.size <= capacity.slots
    and @entries.all(entry => entry.fits(capacity) and grant.justify(grants, entry))
    and grants.all(
      each => each.is_scheduled or not @placed.has(each.id) or each.is_served_by(@entries)
    )
    and grants.all(each => each.is_scheduled or not each.is_booked or @placed.has(each.id))
    and @entries.any(entry => grant.has_owner_in(grants, entry))
}

pub proof fn scheduled_grants_dont_matter(
  made: Plan,
  grants: [Grant],
  left: [Grant],
  capacity: Capacity,
) {
  require made.is_sound(grants, capacity)
  require every each in left { grants.has(each) }
  require every each in grants {
    left.has(each) or (each.is_scheduled and not each.is_owner())
  }

  claim made.is_sound(left, capacity)

  prove every phone: Phone, function: Function {
    if grant.gives(grants, phone, function) { grant.gives(left, phone, function) }
  }
}

// The usual `max_retries` is enough to go round the longest queue once more, or a short one often.
//
// `rivals` has to make the very searches that this makes for each grant's first turn, so change the
// two together. packing.tests compares them.
fn propose(grants: [Grant], capacity: Capacity, previous: Plan, max_retries: Size = 250) -> Plan {
  Queue { front, contested, back } = Queue(grants, capacity, previous)
  together = front.size + contested.size
  queue = front + contested + back
  var packer = Packer.for_plan(queue, capacity, previous)
  if not packer.try_everyone() {
    packer.place_in_turn(min(together, queue.size - 1))
    packer.retry_passed_over(max_retries)
  }

  made = packer.layout()

  // allow(repeated-copy): it's small beside the search.
  before = Layout { entries: previous.entries, placed: previous.placed }
  standing = previous.standing.next(queue, before, made.placed)
  Plan { entries: made.entries, placed: made.placed, standing }
}

// Returns the ids of the waiting grants that would keep `asked` out on its first turn, by going
// before it. This goes down the queue once, with the very searches that `propose` would make if
// they were withdrawn. It doesn't count on a retry, since later grants go before that.
pub fn rivals(asked: Grant, grants: [Grant], capacity: Capacity, previous: Plan) -> List<Text> {
  Queue { front, contested, back } = Queue(grants, capacity, previous)
  var packer = Packer.for_plan(front, capacity, previous)
  packer.place_in_turn(front.size)

  // A waiting grant that has a claim may be a rival too, or be the one that's asked about.
  var found = List<Text>()
  for ahead in contested + back {
    if ahead.id == asked.id { break }
    var if_spared = copy packer
    _ = if_spared.offer_place(ahead)
    var trial = copy if_spared
    if trial.offer_place(asked) { packer = if_spared } else { found.push(ahead.id) }
  }

  found
}

// The grants that are in force, in the order in which they're offered a place:
// 1. The owners' phones that the table has seats for.
// 2. The bookings.
// 3. The other grants that have a place.
// 4. The other grants that are waiting.
// 5. The owners' phones that it has no seat for, since others would give way to them in vain.
//
// Within each, those that have a place go first, and then the oldest. When claims apply, they
// reorder the last three. A plan tries `front` and `contested` together, and the rest one by one.
data Queue {
  front: List<Grant>,           // All that come before the first ordinary grant that's waiting.
  contested: List<Grant> = [],  // From there to the last that has a place or a claim that applies.
  back: List<Grant>,
}

fn Queue.new(grants: [Grant], capacity: Capacity, previous: Plan) -> Queue {
  var in_force = grants.filter(grant => not grant.is_scheduled)
  in_force.sort_by(grant => not previous.placed.has(grant.id))
  claims_apply = previous.standing.claims_apply(in_force)
  owners = Set.of(in_force.filter(grant => grant.is_owner()).map(grant => copy grant.phone)).keys()
  with_seats = owners.first_items(capacity.slots * capacity.phones_per_entry)

  var seated = List<Grant>(), bookings = List<Grant>(), placed = List<Grant>()
  var waiting = List<Grant>(), unseated = List<Grant>()
  for grant in take in_force {
    if grant.is_owner() {
      if with_seats.has(grant.phone) { seated.push(grant) } else { unseated.push(grant) }
    } else if grant.is_booked {
      bookings.push(grant)
    } else if previous.placed.has(grant.id) {
      placed.push(grant)
    } else {
      waiting.push(grant)
    }
  }

  if claims_apply {
    return Queue.by_claims(seated + bookings, placed + waiting + unseated, previous)
  }

  Queue { front: seated + bookings + placed, back: waiting + unseated }
}

// No claim goes before those who were `promised` a place.
fn Queue.by_claims(take promised: List<Grant>, others: [Grant], previous: Plan) -> Queue {
  var ordered = previous.standing.in_order(others, previous.placed)
  last = ordered.find_last_where(
    grant => previous.placed.has(grant.id) or previous.standing.has_claim(grant.id)
  )
  back = ordered.split_off(last.map(at => at + 1) else 0)
  first = ordered.find_where(grant => not grant.is_owner() and not previous.placed.has(grant.id))
  contested = ordered.split_off(first else ordered.size)
  Queue { front: promised + ordered, contested, back }
}

// Searches for entries that serve all of these grants. They're unchecked, so they're only for
// advice.
pub fn fit(grants: [Grant], capacity: Capacity, start: [Entry], max_steps: Size) -> List<Entry>? {
  var packer = Packer(grants, capacity, start, max_steps)
  if packer.try_everyone() { packer.layout().entries } else { none }
}

// Holds the grants as cover.stet's numbers, and the last blocks that were found.
type Packer {
  capacity: Capacity,
  phones: Set<Phone> = Set(),
  functions: Set<Function> = Set(),
  wishes: List<Wish> = [],  // One for each grant.
  placed: List<Int> = [],   // Positions in `wishes`.
  blocks: List<Block> = [],
  known: List<Layout> = [],
  max_steps: Size,
  turns: Int = 0,  // The searches that have been made for part of the queue.
}

data Wish { id: Text, phone: Int, functions: u64 }

fn Packer.new(grants: [Grant], capacity: Capacity, start: [Entry], max_steps: Size) -> Packer {
  var packer = Packer { capacity, max_steps }
  for grant in grants { packer.enqueue(grant) }
  packer.blocks = packer.as_blocks(start)
  packer
}

fn Packer.for_plan(in_force: [Grant], capacity: Capacity, previous: Plan) -> Packer {
  var packer = Packer(in_force, capacity, previous.entries, steps_to_plan(capacity))
  packer.known = known_layouts(in_force, capacity, previous)
  packer
}

// The search can miss a fit, so there's a table to fall back on for those who were promised a
// place: the bookings, and the grants that gave way to one.
fn known_layouts(in_force: [Grant], capacity: Capacity, previous: Plan) -> List<Layout> {
  var known = List<Layout>()
  if previous.standing.claims_apply(in_force) { known += previous.standing.layouts }
  if in_force.any(grant => grant.is_booked) {
    promised = in_force.filter(grant => grant.is_owner() or grant.is_booked)
    placed = promised.map(grant => copy grant.id)
    known.push(Layout { entries: booking.layout(promised, capacity), placed })
  }

  known
}

fn Packer.as_blocks(self, entries: [Entry]) -> List<Block> {
  entries.map(entry => Block {
    phones: entry.phones.filter_map(phone => @phones.position(phone)),
    functions: as_bits(entry.functions, @functions),
  })
}

fn Packer.enqueue(edit self, grant: Grant) {
  @phones.add(grant.phone)
  @functions.extend(grant.functions)
  @wishes.push(Wish {
    id: grant.id,
    phone: @phones.position(grant.phone) else panic("the phone was added"),
    functions: as_bits(grant.functions, @functions),
  })
}

// Leaves out a function that no grant gives any more.
fn as_bits(functions: [Function], granted: Set<Function>) -> u64 {
  var bits: u64 = 0
  for function in functions {
    if granted.position(function) is some(at) { bits |= cover.bit(at) }
  }

  bits
}

// This gets all of the steps. If it fails it changes nothing, so `rivals` can do without it.
fn Packer.try_everyone(edit self) -> Bool { @try_first(@wishes.size, copy @max_steps) }

// Each later search gets fewer steps than the last, so that a long queue doesn't take much longer.
fn Packer.start_turn(edit self) -> Size {
  @turns += 1
  @max_steps / (@turns + 1)
}

fn Packer.try_first(edit self, count: Int, steps: Size) -> Bool {
  chosen = List.filled_by(count, i => i)
  if @try_placing(chosen, steps) { return true }
  for known in @known {
    if not @wishes[..count].all(wish => known.placed.has(wish.id)) { continue }
    @blocks = cover.find(@wanted_by(chosen), @capacity, @as_blocks(known.entries), 0) else continue
    @placed = chosen
    return true
  }

  false
}

fn Packer.try_adding(edit self, next: Int) -> Bool { @try_placing(@placed + [next], @start_turn()) }

// A new owner, a booking, or a withdrawal that splits a shared entry, can leave too little room for
// those who had a place. The newest of them then go back to the front of the queue.
fn Packer.place_in_turn(edit self, together: Int) {
  var kept = together
  while not @try_first(kept, @start_turn()) { kept -= 1 }
  for next in kept..@wishes.size { _ = @try_adding(next) }
}

// A grant that gets a place can let an earlier one share an entry. So this goes round the queue
// until each that's waiting has been tried since the last one got a place.
fn Packer.retry_passed_over(edit self, max_retries: Size) {
  var next = 0, retries = 0
  while @placed.last() != next and retries < max_retries {
    if not @placed.has(next) {
      retries += 1
      _ = @try_adding(next)
    }

    next = (next + 1) % @wishes.size
  }
}

fn Packer.offer_place(edit self, grant: Grant) -> Bool {
  @enqueue(grant)
  @try_adding(@wishes.size - 1)
}

fn Packer.try_placing(edit self, take chosen: List<Int>, steps: Size) -> Bool {
  @blocks = cover.find(@wanted_by(chosen), @capacity, @blocks, steps) else return false
  @placed = chosen
  true
}

fn Packer.wanted_by(self, chosen: [Int]) -> List<u64> {
  var wanted = List.filled(@phones.size, u64(0))
  for at in chosen { wanted[@wishes[at].phone] |= @wishes[at].functions }
  wanted
}

// An entry's lists are sorted, so that entries which allow the same are equal.
fn Packer.layout(self) -> Layout {
  entries = @blocks.map(block => Entry {
    phones: block.phones.map(at => copy @phones.key_at(at)).sorted(),
    functions: cover.bits(block.functions).map(at => copy @functions.key_at(at)).sorted(),
  })

  Layout { entries, placed: @placed.map(at => copy @wishes[at].id) }
}
