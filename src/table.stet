// An appliance's access table, and the names that appear in it.

const name_characters = ascii_set_where(c => c.is_letter() or c.is_digit() or "-_.:".has(c))

fn is_name(text: Str) -> Bool { text.bytes.all(c => name_characters.has(c)) }

// The id that a phone was given when it was paired.
pub type Phone = Text where 1 <= it.size <= 64 and is_name(it)
pub type Function = Text where 1 <= it.size <= 32 and is_name(it)

// The function that puts a phone in control of the appliance. Only owners get it.
pub const manage: Function = "manage"

pub type SlotCount = Int where 1 <= it <= 32
pub type EntrySize = Int where 1 <= it <= 8

// How much an appliance's table can hold.
pub data Capacity { slots: SlotCount, phones_per_entry: EntrySize, functions_per_entry: EntrySize }

// Gives each of these phones each of these functions. An empty slot holds `Entry {}`.
pub data Entry { phones: List<Phone> = [], functions: List<Function> = [] }

pub fn Entry.is_blank(self) -> Bool { @phones.is_empty() and @functions.is_empty() }

pub fn Entry.allows(self, phone: Phone, function: Function) -> Bool {
  @phones.has(phone) and @functions.has(function)
}

// Some appliances read an empty list as "all", so neither list may be empty.
pub fn Entry.fits(self, capacity: Capacity) -> Bool {
  1 <= @phones.size <= capacity.phones_per_entry
    and 1 <= @functions.size <= capacity.functions_per_entry
}

pub fn allows(entries: [Entry], phone: Phone, function: Function) -> Bool {
  entries.any(entry => entry.allows(phone, function))
}
