// What owners ask for: that one phone may use some functions.
import ./table { Function, Phone, manage }

pub type Label = Text where 1 <= it.size <= 100

// An owner is a member of the service, and is named by their member id.
pub type Role = owner(Text) | family | guest | technician

// With `manage`, an appliance has at most 64 functions.
pub type Functions = List<Function> where 1 <= it.size <= 63

pub data Grant {
  id: Text,
  holder: Label,
  role: Role,
  phone: Phone,
  functions: Functions,
  until: Moment? = none,
}

pub fn for_owner(id: Str, member_id: Str, take holder: Label, take phone: Phone) -> Grant {
  Grant { id, holder, role: :owner(member_id), phone, functions: [manage] }
}

pub fn Grant.is_owner(self) -> Bool { @role is :owner(_) }
