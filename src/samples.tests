// Values that the tests of several modules share.
import ./appliance { Appliance, Model }
import ./grant { Grant }
import ./table { Capacity, Entry, Function, Phone }

pub fn capacity(slots: Int, phones_per_entry: Int, functions_per_entry: Int) -> Capacity {
  Capacity { slots, phones_per_entry, functions_per_entry }
}

// The member's id is also the grant's id and the phone's.
pub fn owner(member_id: Str) -> Grant {
  grant.for_owner(member_id, member_id, member_id, member_id)
}

// An appliance that Ann owns.
pub fn oven(
  size: Capacity = Capacity { slots: 8, phones_per_entry: 4, functions_per_entry: 3 },
) -> Appliance {
  functions: grant.Functions = ["bake", "grill", "light", "timer", "clean", "service"]
  Appliance(Model { name: "Oven", functions, capacity: size }, "oven-key", owner("ann"))
}

// `functions` are separated by spaces.
pub fn guest(id: Str, phone: Str, functions: Str) -> Grant {
  Grant { id, holder: "Guest", role: :guest, phone, functions: names(functions) }
}

// A guest's grant whose id is also its phone's.
pub fn wish(phone: Str, functions: Str, from: Moment? = none, until: Moment? = none) -> Grant {
  Grant { ..guest(phone, phone, functions), from, until }
}

pub fn hour(number: Int) -> Moment { Moment.epoch() + 1h * number }

// A booking between two hours, which `as_of` can schedule.
pub fn booked(phone: Str, functions: Str, from: Int, until: Int) -> Grant {
  Grant { ..wish(phone, functions, hour(from), hour(until)), is_booked: true }
}

pub fn entry(phones: Str, functions: Str) -> Entry {
  Entry { phones: phones.words().map(word => Phone(word)), functions: names(functions) }
}

fn names(functions: Str) -> List<Function> { functions.words().map(word => Function(word)) }
