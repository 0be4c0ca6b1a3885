// Estimates how much more memory an appliance's record can come to take, if nothing is added to it.
// It grows by starts, ends, withdrawals and the appliance's calls, none of which may be refused.
import bytes
import ./appliance { Appliance }
import ./grant { Grant }
import ./table { Capacity, Entry, Function, Phone, manage }

pub fn size_of<T: Owned>(value: T) -> Int {
  bytes.memory_size(value) else panic("a record holds only plain data")
}

// In bytes. It's meant never to be too low, which growth.tests checks.
pub fn still_to_come(appliance: Appliance) -> Int {
  (live, capacity, link) = (appliance.live, appliance.model.capacity, appliance.link)
  phones =
    live.filter_map(grant => if could_fit(grant, capacity) { copy grant.phone } else { none })
  widest = Entry {
    phones: longest(Set.of(phones).keys(), capacity.phones_per_entry),
    functions: longest<Function>(
      appliance.model.functions + [manage],
      capacity.functions_per_entry,
    ),
  }

  // A plan can only shrink if nobody is left to come in, and no end can split an entry. Otherwise
  // it and the confirmed table may each fill up.
  can_only_shrink = appliance.plan.placed.size == phones.size
    and Set.of(phones).size == phones.size
    and live.all(grant => grant.from is none)
  (tables, pairs_per_edit) = if can_only_shrink {
    entries = appliance.plan.entries
    unconfirmed = entries.sum(entry => if link.slots.has(entry) { 0 } else { size_of(entry) })
    (unconfirmed, entries.map(pairs_in).max() else panic("a plan has an owner's entry"))
  } else {
    (2 * capacity.slots * size_of(widest), pairs_in(widest))
  }

  // What an edit allows is remembered if it's replaced before it's acknowledged. That can happen to
  // the one that's pending, and again as each grant but the last owner's ends.
  granted = live.sum(grant => if could_fit(grant, capacity) { grant.functions.size } else { 0 })
  pending = link.pending.map(sent => pairs_in(sent.change.entry)) else 0
  pairs = pending + min((phones.size - 1) * pairs_per_edit, granted)
  edits = size_of(widest) + pairs * (size_of(widest.phones[0]) + size_of(widest.functions[0]))

  // Each grant may give way to a booking with a claim that lists the rest, and two tables are kept.
  ids = live.sum(grant => size_of(grant.id))
  has_bookings = live.any(grant => grant.is_booked and grant.from is not none)
  standing = if has_bookings { (phones.size + 2) * ids + tables } else { 0 }

  // A grant takes a little more as it's placed, and as it moves from one list to the next.
  lists = 128 * (live.size + appliance.ending.size + appliance.finished.size)

  // A table that grows also leaves gaps in the heap, which were measured at under half as much.
  tables * 3 / 2 + edits + standing + lists
}

// Any other grant waits until it ends.
fn could_fit(grant: Grant, capacity: Capacity) -> Bool {
  grant.functions.size <= capacity.slots * capacity.functions_per_entry
}

fn longest<T: Copy + Owned>(names: [T], count: Size) -> List<T> {
  copy names.sorted_by(name => -size_of(name)).first_items(count)
}

fn pairs_in(entry: Entry) -> Int { entry.phones.size * entry.functions.size }
