// An appliance's access table, and the names that appear in it.

const name_characters = ascii_set_where(c => c.is_letter() or c.is_digit() or "-_.:".has(c))

fn is_name(text: Str) -> Bool { text.bytes.all(c => name_characters.has(c)) }

// The id that a phone was given when it was paired.
pub type Phone = Text where 1 <= it.size <= 64 and is_name(it)
pub type Function = Text where 1 <= it.size <= 32 and is_name(it)

// The function that puts a phone in control of the appliance. Only owners get it.
pub const manage: Function = "manage"

pub type SlotCount = Int where 1 <= it <= 32
pub type EntrySize = Int where 1 <= it <= 8

// How much an appliance's table can hold.
pub data Capacity { slots: SlotCount, phones_per_entry: EntrySize, functions_per_entry: EntrySize }
