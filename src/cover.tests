import ./samples { capacity }

fn is_exact(blocks: [Block], wanted: [u64], size: Capacity) -> Bool {
  var given = List.filled(wanted.size, u64(0))
  for block in blocks {
    if not 1 <= block.phones.size <= size.phones_per_entry { return false }
    if not 1 <= block.functions.count_ones() <= size.functions_per_entry { return false }
    for phone in block.phones { given[phone] |= block.functions }
  }

  blocks.size <= size.slots and given == wanted
}

fn fits(wanted: [u64], size: Capacity, max_steps: Int = 2_000) -> Bool {
  blocks = find(wanted, size, [], max_steps) else return false
  expect is_exact(blocks, wanted, size)
  true
}

test "a table can be filled to its last cell, and no further" {
  size = capacity(8, 4, 3)
  expect fits(List.filled(32, u64(0b111)), size) and not fits(List.filled(33, u64(0b111)), size)
  expect fits(List.filled(8, u64(0xfff)), size) and not fits(List.filled(8, u64(0x1fff)), size)
  expect fits([u64.max_value()], capacity(8, 1, 8))
  expect fits([], size)
}

test "phones share the functions that they have in common" {
  // An entry for each phone would take three slots.
  expect fits([0b0011, 0b1100, 0b1111], capacity(2, 4, 3))
}

test "it finds a fit that's known to exist" {
  var rng = random.new(7)
  for (phone_count, function_count) in [(8, 6), (12, 8), (20, 6), (10, 14), (30, 4)] {
    for _ in 0..100 {
      var wanted = List.filled(phone_count, u64(0))
      for _ in 0..8 {
        functions = rng.sample(List.filled_by(function_count, i => i), rng.between(2, 3))
        for phone in rng.sample(List.filled_by(phone_count, i => i), rng.between(2, 4)) {
          for function in functions { wanted[phone] |= bit(function) }
        }
      }

      expect fits(wanted, capacity(8, 4, 3))
    }
  }
}

// Tries every way to cover `left` with 2-by-2 blocks inside `wanted`. Both are 4-by-3 grids of
// bits.
fn can_cover(wanted: Int, left: Int, slots: Int) -> Bool {
  if left == 0 { return true }
  if slots == 0 { return false }
  first = left.trailing_zeros()
  for row in 0..4 {
    for column in 0..3 {
      columns = (1 << (first % 3)) | (1 << column)
      block = (columns << (first / 3 * 3)) | (columns << (row * 3))
      if (block & wanted) == block and can_cover(wanted, left & ~block, slots - 1) { return true }
    }
  }

  false
}

test "with four phones and three functions, it finds a fit whenever there is one" {
  for grid in 0..4096 {
    wanted = List.filled_by(4, row => u64((grid >> (row * 3)) & 0b111))
    for slots in 1..=4 {
      expect fits(wanted, capacity(slots, 2, 2), 100) == can_cover(grid, grid, slots)
    }
  }
}

test "with no steps to spare, a new phone still gets the empty slots and moves nobody" {
  start = [Block { phones: [0, 1], functions: 0b0011 }]
  blocks = find([0b0011, 0b0011, 0b111_1101], capacity(3, 4, 3), start, 0)
  expect blocks is some(found) and found.size == 3 and found[0] == start[0]
}

test "whatever it starts from, its answer is exact" (
  wanted: [u8; 5],
  earlier: [u8; 5],
  size: Capacity,
) {
  start = find(earlier.map(functions => u64(functions)), size, [], 50) else []
  now = wanted.map(functions => u64(functions))
  if find(now, size, start, 50) is some(blocks) { expect is_exact(blocks, now, size) }
}
