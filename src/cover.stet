// Searches for a few blocks that together cover each phone's wanted functions, and no others.
//
// Here a phone is a position in `wanted`, and a function is a bit. The problem is NP-hard, so this
// is a local search that may give up. Each step picks a wanted function that no block covers, and
// reshapes one block to take it. What stays uncovered grows in weight, until it displaces
// something that's easier to cover elsewhere.
import random
import ./table { Capacity }

// Gives each of these phones each of these functions.
pub data Block { phones: List<Int> = [], functions: u64 = 0 }

// Returns at most `capacity.slots` blocks, and keeps those of `start` as far as it can. Only a step
// that has to displace something counts toward `max_steps`. The same arguments always give the same
// answer.
pub fn find(wanted: [u64], capacity: Capacity, start: [Block], max_steps: Size) -> List<Block>? {
  if is_plainly_too_much(wanted, capacity) { return none }

  var search = Search(wanted, capacity, start), steps_left = max_steps
  while search.pick_uncovered() is some(cell) {
    step = search.growing_step(cell) else {
      if steps_left == 0 { return none }
      steps_left -= 1
      search.displacing_step(cell)
    }

    search.apply(step)
    search.weights[cell.index()] += 1
  }

  search.needed_blocks()
}

// A phone with many functions needs a seat in several blocks, and a table has only so many seats.
fn is_plainly_too_much(wanted: [u64], capacity: Capacity) -> Bool {
  seats = wanted.map(functions => functions.count_ones().ceil_div(capacity.functions_per_entry))
  seats.any(count => count > capacity.slots)
    or seats.sum() > capacity.slots * capacity.phones_per_entry
}

pub fn bit(function: Int) -> u64 { u64(1) << function }

// Loops over the functions in a set of them.
pub data Bits { left: u64 }

pub Bits is Iterator {
  fn next(edit self) -> Int? {
    if @left == 0 { return none }
    function = @left.trailing_zeros()
    @left &= @left - 1
    function
  }
}

pub fn bits(functions: u64) -> Bits { Bits { left: functions } }

// One function of one phone.
data Cell { phone: Int, function: Int }

fn Cell.index(self) -> Int { @phone * 64 + @function }

// Replaces a slot's block. `gain` and `loss` weigh the cells that this covers and uncovers.
data Step { slot: Int, block: Block, gain: Int, loss: Int }

type Search {
  wanted: [u64],
  capacity: Capacity,
  blocks: List<Block>,   // One for each slot.
  uncovered: List<u64>,  // By phone.
  counts: List<u8>,      // By cell, how many blocks cover it.
  weights: List<i32>,    // By cell.
  last_slot: Int? = none,
  rng: random.Rng = random.new(1),
}

fn Search.new(wanted: [u64], capacity: Capacity, start: [Block]) -> Search {
  var search = Search {
    wanted,
    capacity,
    blocks: List.filled(capacity.slots, Block {}),
    uncovered: copy wanted,
    counts: List.filled(wanted.size * 64, u8(0)),
    weights: List.filled(wanted.size * 64, i32(1)),
  }

  kept = start.filter_map(block => trimmed(block, wanted))
  for slot, block in kept.first_items(capacity.slots) { search.put(slot, block) }
  search
}

// Returns a part of the block that's all wanted. Removing whole phones never uncovers another's.
fn trimmed(block: Block, wanted: [u64]) -> Block? {
  var functions: u64 = 0
  for phone in block.phones { functions |= block.functions & wanted[phone] }
  phones = block.phones.filter(phone => (wanted[phone] & functions) == functions)
  if functions == 0 or phones.is_empty() { none } else { Block { phones, functions } }
}

fn Search.put(edit self, slot: Int, take block: Block) {
  for phone in block.phones {
    for function in bits(block.functions) { @counts[Cell { phone, function }.index()] += 1 }
    @uncovered[phone] &= ~block.functions
  }

  previous = replace(edit @blocks[slot], block)
  for phone in previous.phones {
    for function in bits(previous.functions) {
      at = Cell { phone, function }.index()
      @counts[at] -= 1
      if @counts[at] == 0 { @uncovered[phone] |= bit(function) }
    }
  }
}

fn Search.apply(edit self, step: Step) {
  @put(step.slot, step.block)
  @last_slot = step.slot
}

fn Search.pick_uncovered(edit self) -> Cell? {
  total = @uncovered.sum(functions => functions.count_ones())
  if total == 0 { return none }

  var skip = @rng.below(total)
  for phone, functions in @uncovered {
    for function in bits(functions) {
      if skip == 0 { return Cell { phone, function } }
      skip -= 1
    }
  }

  panic("the cell was counted")
}

// Finds a block that can take the cell and keep all that it has. An empty slot is the last resort.
fn Search.growing_step(self, cell: Cell) -> Step? {
  var best: Step? = none
  for slot, block in @blocks {
    if block.functions == 0 or not @has_room(block, cell) { continue }
    step = @step_to_cover(cell, slot)
    if step.gain > (best?.gain else 0) { best = step }
  }

  best else @step_to_cover(cell, try @blocks.find_where(block => block.functions == 0))
}

fn Search.has_room(self, block: Block, cell: Cell) -> Bool {
  functions = block.functions | bit(cell.function)
  (@wanted[cell.phone] & functions) == functions
    and functions.count_ones() <= @capacity.functions_per_entry
    and (block.phones.size < @capacity.phones_per_entry or block.phones.has(cell.phone))
    and block.phones.all(phone => (@wanted[phone] & functions) == functions)
}

// Unless it costs nothing, this avoids the slot that has just changed, so as not to undo that.
fn Search.displacing_step(edit self, cell: Cell) -> Step {
  first = @rng.below(@blocks.size)
  steps = List.filled_by(@blocks.size, i => @step_to_cover(cell, (first + i) % @blocks.size))
  best = steps.max_by(step => (step.loss == 0, @last_slot != step.slot, step.gain - step.loss))
  best else panic("a table has a slot")
}

// Adds the cell to the slot's block, and drops whatever is then unwanted or doesn't fit.
fn Search.step_to_cover(self, cell: Cell, slot: Int) -> Step {
  previous = @blocks[slot]
  added = bit(cell.function)
  var phones =
    previous.phones.filter(phone => phone != cell.phone and (@wanted[phone] & added) != 0)
  var functions = previous.functions & @wanted[cell.phone] & ~added

  if phones.size == @capacity.phones_per_entry {
    cheapest = phones.find_min_by(phone => @worth(previous, phone, functions | added))
    _ = phones.remove(cheapest else panic("a full block has a phone"))
  }

  phones.push(cell.phone)
  if functions.count_ones() == @capacity.functions_per_entry {
    cheapest = bits(functions)
      .list()
      .min_by(function => { phones.sum(phone => @worth(previous, phone, bit(function))) })
    functions &= ~bit(cheapest else panic("a full block has a function"))
  }

  functions |= added
  gain = phones.sum(phone => @worth(previous, phone, functions & @uncovered[phone]))
  loss = previous.phones.sum(phone => {
    kept = if phones.has(phone) { functions } else { 0 }
    @worth(previous, phone, previous.functions & ~kept)
  })

  Step { slot, block: Block { phones, functions }, gain, loss }
}

// Weighs those of a phone's `functions` that no block covers, apart from `block`.
fn Search.worth(self, block: Block, phone: Int, functions: u64) -> Int {
  own = if block.phones.has(phone) { block.functions } else { 0 }
  var total = 0
  for function in bits(functions) {
    at = Cell { phone, function }.index()
    if @counts[at] == u8((own >> function) & 1) { total += @weights[at] }
  }

  total
}

// Leaves out the empty blocks, and those that the others have made needless.
fn Search.needed_blocks(edit self) -> List<Block> {
  for slot in reverse 0..@blocks.size {
    block = @blocks[slot]
    if block.phones.all(phone => @worth(block, phone, block.functions) == 0) {
      @put(slot, Block {})
    }
  }

  @blocks.filter(block => block.functions != 0)
}
