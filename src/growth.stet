// Estimates how much more memory an appliance's record can come to take, if nothing is added to it.
// It grows by starts, ends, withdrawals and the appliance's calls, none of which may be refused.
import bytes
import ./appliance { Appliance }
import ./grant { Grant }
import ./table { Capacity, Entry, Function, Phone, manage }

pub fn size_of<T: Owned>(value: T) -> Int {
  bytes.memory_size(value) else panic("a record holds only plain data")
}

// In bytes. It's meant never to be too low, which growth.tests checks.
pub fn still_to_come(appliance: Appliance) -> Int {
  outlook = Outlook(appliance)
  tables = for_tables(appliance, outlook)

  // A table that grows also leaves gaps in the heap, which were measured at under half as much.
  tables * 3 / 2
    + for_edits(appliance, outlook)
    + for_claims(appliance, outlook, tables)
    + for_lists(appliance)
}

// What the estimates share.
data Outlook {
  candidates: Int,        // How many grants could have a place.
  widest: Entry,          // The largest entry that they could come to need.
  can_only_shrink: Bool,  // Whether nobody is left to come in, and no end can split an entry.
}

fn Outlook.new(appliance: Appliance) -> Outlook {
  (live, capacity) = (appliance.live, appliance.model.capacity)
  phones =
    live.filter_map(grant => if could_fit(grant, capacity) { copy grant.phone } else { none })
  different = Set.of(phones).keys()
  widest = Entry {
    phones: longest(different, capacity.phones_per_entry),
    functions: longest<Function>(
      appliance.model.functions + [manage],
      capacity.functions_per_entry,
    ),
  }

  can_only_shrink = appliance.plan.placed.size == phones.size
    and different.size == phones.size
    and live.all(grant => grant.from is none)
  Outlook { candidates: phones.size, widest, can_only_shrink }
}

// The plan and the confirmed table may each fill up. If the plan can only shrink, all that's to
// come is the entries that the appliance has yet to confirm.
fn for_tables(appliance: Appliance, outlook: Outlook) -> Int {
  if not outlook.can_only_shrink {
    return 2 * appliance.model.capacity.slots * size_of(outlook.widest)
  }

  confirmed = appliance.link.slots
  appliance.plan.entries.sum(entry => if confirmed.has(entry) { 0 } else { size_of(entry) })
}

// What an edit allows is remembered if it's replaced before it's acknowledged. That can happen to
// the one that's pending, and again as each grant but the last owner's ends.
fn for_edits(appliance: Appliance, outlook: Outlook) -> Int {
  (widest, capacity) = (outlook.widest, appliance.model.capacity)
  pairs_per_edit = if outlook.can_only_shrink {
    appliance.plan.entries.map(pairs_in).max() else panic("a plan has an owner's entry")
  } else {
    pairs_in(widest)
  }

  granted =
    appliance.live.sum(grant => if could_fit(grant, capacity) { grant.functions.size } else { 0 })
  pending = appliance.link.pending.map(sent => pairs_in(sent.change.entry)) else 0
  pairs = pending + min((outlook.candidates - 1) * pairs_per_edit, granted)
  size_of(widest) + pairs * (size_of(widest.phones[0]) + size_of(widest.functions[0]))
}

// Each grant may give way to a booking with a claim that lists the rest, and two tables are kept.
fn for_claims(appliance: Appliance, outlook: Outlook, tables: Int) -> Int {
  if not appliance.live.any(grant => grant.is_booked and grant.from is not none) { return 0 }
  ids = appliance.live.sum(grant => size_of(grant.id))
  (outlook.candidates + 2) * ids + tables
}

// A grant takes a little more as it's placed, and as it moves from one list to the next.
fn for_lists(appliance: Appliance) -> Int {
  128 * (appliance.live.size + appliance.ending.size + appliance.finished.size)
}

// Any other grant waits until it ends.
fn could_fit(grant: Grant, capacity: Capacity) -> Bool {
  grant.functions.size <= capacity.slots * capacity.functions_per_entry
}

fn longest<T: Copy + Owned>(names: [T], count: Size) -> List<T> {
  copy names.sorted_by(name => -size_of(name)).first_items(count)
}

fn pairs_in(entry: Entry) -> Int { entry.phones.size * entry.functions.size }
