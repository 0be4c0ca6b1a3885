// What owners ask for: that one phone may use some functions.
import error
import ./table { Entry, Function, Phone, manage }

pub type Label = Text where 1 <= it.size <= 100

// An owner is a member of the service, and is named by their member id.
pub type Role = owner(Text) | family | guest | technician

// With `manage`, an appliance has at most 64 functions.
pub type Functions = List<Function>
  where 1 <= it.size <= 63 and has_no_repeats(it), "must list 1 to 63 different functions"

fn has_no_repeats(functions: [Function]) -> Bool {
  every i in 0..functions.size { not functions[..i].has(functions[i]) }
}

pub data Grant {
  id: Text,
  holder: Label,
  role: Role,
  phone: Phone,
  functions: Functions,
  from: Moment? = none,
  until: Moment? = none,
  is_booked: Bool = false,
  is_scheduled: Bool = false,  // Whether it was waiting for `from`, as of the record's last change.
}

pub fn for_owner(id: Str, member_id: Str, take holder: Label, take phone: Phone) -> Grant {
  Grant { id, holder, role: :owner(member_id), phone, functions: [manage] }
}

pub fn Grant.is_owner(self) -> Bool {
  claim result != (@role is :family | :guest | :technician)

  @role is :owner(_)
}

// An owner's grant has to be.
pub fn Grant.is_permanent(self) -> Bool {
  claim if result { @from is none and @until is none }

  @from is none and @until is none and not @is_scheduled and not @is_booked
}

// Whether withdrawing it may be suggested as a way to make room.
pub fn Grant.is_movable(self) -> Bool {
  claim result == (@role is :family | :guest | :technician and not @is_scheduled)

  not @is_owner() and not @is_scheduled
}

pub fn Grant.starts_after(self, now: Moment) -> Bool {
  claim result != (@from is none or (@from is some(start) and start <= now))

  @from is some(start) and now < start
}

pub fn Grant.has_expired(self, now: Moment) -> Bool {
  claim result != (@until is none or (@until is some(end) and now < end))

  @until is some(end) and end <= now
}

// Compares two ends, where none is never.
pub fn is_later(end: Moment?, other: Moment?) -> Bool {
  other is some(time) and (end is none or (end is some(own) and time < own))
}

pub const year_10000 = Moment.from_seconds(253_402_300_800)

pub fn bad_from() -> error.Error {
  error.bad_request("from has to be a time before until, and before the year 10000", "bad_from")
}

// Refuses a start and an end that an owner can't ask for.
pub fn Grant.check_times(self, now: Moment) {
  error.check(not @has_expired(now), "that time has passed", "past_until")
  if @until is some(end) and end >= year_10000 {
    fail error.bad_request("that's after the year 9999, so send null for no end", "far_until")
  }

  if @from is some(start) and start >= (@until else year_10000) { fail bad_from() }
}

// A grant that has started is scheduled again if the clock has been set back to before its start.
pub fn Grant.as_of(self, now: Moment) -> Grant {
  claim Grant { ..result, is_scheduled: @is_scheduled } == self

  Grant { ..self, is_scheduled: @starts_after(now) }
}

pub fn Grant.unbooked(self) -> Grant {
  claim not result.is_booked and Grant { ..result, is_booked: @is_booked } == self

  Grant { ..self, is_booked: false }
}

pub fn are_same_or_unbooked(later: [Grant], earlier: [Grant]) -> Bool {
  later.size == earlier.size
    and every at, grant in earlier { later[at] == grant or later[at] == grant.unbooked() }
}

// Whether it has come into force by now, or gone out of it.
pub fn Grant.turns_by(self, now: Moment) -> Bool {
  @is_scheduled != (@starts_after(now) or @has_expired(now))
}

// The grants that haven't expired, as they stand at that time.
pub fn left_at(grants: [Grant], now: Moment) -> List<Grant> {
  claim every grant in grants { grant.has_expired(now) or result.has(grant.as_of(now)) }
  claim every grant in grants {
    if grant.is_permanent() { result.has(grant) }
  }

  claim every left in result { not left.has_expired(now) }
  claim every left in result {
    any grant in grants { left == grant.as_of(now) }
  }

  grants.filter(grant => not grant.has_expired(now)).map(grant => grant.as_of(now))
}

pub fn Grant.is_for(self, phone: Phone, function: Function) -> Bool {
  claim result == (phone == @phone and any given in @functions { given == function })

  @phone == phone and @functions.has(function)
}

pub fn Grant.gives(self, phone: Phone, function: Function) -> Bool {
  not @is_scheduled and @is_for(phone, function)
}

pub fn Grant.is_served_by(self, entries: [Entry]) -> Bool {
  @functions.all(function => table.allows(entries, @phone, function))
}

pub fn gives(grants: [Grant], phone: Phone, function: Function) -> Bool {
  claim result == any grant in grants {
    not grant.is_scheduled and grant.phone == phone and grant.functions.has(function)
  }

  grants.any(grant => grant.gives(phone, function))
}

// Whether the entry allows only what these grants give.
pub fn justify(grants: [Grant], entry: Entry) -> Bool {
  entry.phones.all(phone => entry.functions.all(function => gives(grants, phone, function)))
}

// Whether the entry puts one of these grants' owners in control.
pub fn has_owner_in(grants: [Grant], entry: Entry) -> Bool {
  claim result == any grant in grants {
    grant.role is :owner(_) and entry.allows(grant.phone, manage)
  }

  entry.functions.has(manage)
    and grants.any(grant => grant.is_owner() and entry.phones.has(grant.phone))
}
