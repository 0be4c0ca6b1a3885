import ./samples { entry, owner }

// Returns every edit of an update, having checked the table after each.
fn update(take slots: List<Entry>, plan: [Entry], owner_id: Str = "ann") -> List<Edit> {
  var edits = List<Edit>(), now = slots
  while next_edit(now, plan, [owner(owner_id)]) is some(next) {
    now[next.slot] = next.entry
    edits.push(next)
    expect table.allows(now, Phone(owner_id), "manage") and edits.size <= now.size
  }

  expect plan.all(each => now.has(each)) and now.count(each => not each.is_blank()) == plan.size
  edits
}

fn write(slot: Size, phones: Str, functions: Str) -> Edit {
  Edit { slot, entry: entry(phones, functions) }
}

test "a withdrawal goes before an addition" {
  slots: List<Entry> = [entry("ann", "manage"), Entry {}, entry("bo cy", "bake")]
  plan = [entry("ann", "manage"), entry("di", "clean"), entry("bo", "bake")]
  expect update(slots, plan) == [write(2, "bo", "bake"), write(1, "di", "clean")]
}

test "an entry is split by way of an empty slot, so that nobody is interrupted" {
  slots: List<Entry> = [entry("ann", "manage"), entry("bo cy", "bake light"), Entry {}]
  plan = [entry("ann", "manage"), entry("bo", "bake"), entry("cy", "bake light")]
  expect update(slots, plan) == [write(2, "bo", "bake"), write(1, "cy", "bake light")]
}

test "an owner's entry isn't overwritten until another has taken its place" {
  slots: List<Entry> = [entry("ann", "bake light manage"), entry("ann", "timer")]
  plan = [entry("ann", "bake light"), entry("ann", "manage timer")]
  expect update(slots, plan) == [write(1, "ann", "manage timer"), write(0, "ann", "bake light")]
}

test "a new owner is put in control first, even in a full table" {
  slots: List<Entry> = [entry("bo cy", "bake light"), entry("ann", "manage")]
  plan = [entry("di", "clean"), entry("eve", "manage")]
  expect update(slots, plan, "eve")[0].entry == entry("eve", "manage")
}

test "any small table gets to any small plan, and any of its slots can be overwritten" {
  pool = [
    entry("ann", "manage"),
    entry("ann", "bake manage"),
    entry("old", "manage"),
    entry("ann bo", "bake"),
    entry("bo", "bake light"),
    Entry {},
  ]

  // Every list of three of those that has no entry twice.
  var tables = List<List<Entry>>()
  for n in 0..216 {
    three: List<Entry> = [pool[n % 6], pool[n / 6 % 6], pool[n / 36]]
    if three.all(a => a.is_blank() or three.count(b => a == b) == 1) { tables.push(three) }
  }

  for target in tables {
    plan = target.filter(each => not each.is_blank())
    if not table.allows(plan, "ann", "manage") { continue }
    for slots in tables {
      _ = update(slots, plan)
      for slot in 0..3 {
        var after = copy slots
        after[slot] = edit_of(slot, slots, plan, [owner("ann")]).entry
        expect table.allows(after, "ann", "manage") and tables.has(after)
      }
    }
  }
}
