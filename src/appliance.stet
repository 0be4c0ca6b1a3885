// All that the service knows about one appliance, and every way that it can change.
import error
import server/store
import ./booking
import ./grant { Functions, Grant, Label }
import ./link { Link }
import ./packing { Plan }
import ./removal { Ended, Finished, Reason }
import ./table { Capacity, Entry, Function, Phone, manage }

// Owners have a quota of their own, so that a lost phone can be replaced however many guests there
// are.
const max_grants = 200
const max_owner_grants = 50
const max_finished = 250
const max_forecast_moments = 50

pub data Model { name: Label, functions: Functions, capacity: Capacity }
  where not functions.has(manage)

pub type Appliance {
  pub readonly model: Model,
  pub readonly key_id: Text?,  // The key by which the appliance signs in, unless that has ended.
  pub readonly live: List<Grant>,  // The grants that are in force or scheduled, oldest first.
  pub readonly ending: List<Ended> = [],  // Those that the appliance has yet to confirm are gone.
  pub readonly finished: List<Finished> = [],  // The latest that it has confirmed.
  pub readonly plan: Plan,
  pub readonly link: Link,
}
  claim @plan.is_sound(@live, @model.capacity)
  claim @link.slots.size == @model.capacity.slots
  claim if @link.pending is some(sent) {
    sent.change.entry.is_blank() or sent.change.entry.fits(@model.capacity)
  }
  claim every grant in @live {
    if grant.is_owner() { grant.is_permanent() } else { not grant.functions.has(manage) }
  }

  // A booking has a place for as long as it's in force.
  // allow(slow-guard): there are at most 250 grants.
  claim every grant in @live {
    if grant.is_booked and not grant.is_scheduled { @plan.placed.has(grant.id) }
  }

  // A grant only counts as finished once the appliance's acknowledgments bear that out.
  claim every method {
    every done in @finished {
      (old @finished).has(done)
        or removal.outcome_of(done.ended.grant, @link, @live) == done.outcome
    }
  }

  // While its latest report stands refused, no grant is finished, and each that's ending stays so.
  claim every method {
    if @link.out_of_step {
      @finished == old @finished and every ended in old @ending { @ending.has(ended) }
    }
  }

  // Only a withdrawal or an expiry ends a grant. `move_end` has claims of its own for these two.
  claim every method except [move_end, withdraw, remove_owner, catch_up, advance_to, sync] {
    every grant in old @live { @live.has(grant) or @live.has(grant.unbooked()) }
  }

  // Only a new owner's phone unbooks one.
  claim every method except [
    add_owner,
    move_end,
    withdraw,
    remove_owner,
    catch_up,
    advance_to,
    sync,
  ] {
    every grant in old @live { @live.has(grant) }
  }

  // Only the appliance's own call moves the record of its table.
  claim every method except [sync] { @link == old @link }

  claim every method { @model == old @model }
  claim every method except [replace_key, end_key] { @key_id == old @key_id }

  claim every method {
    if (old self).has_no_hidden_access() { @has_no_hidden_access() }
  }

// Whatever the appliance may allow, its owners can see a grant for that isn't finished.
pub spec fn Appliance.has_no_hidden_access(self) -> Bool {
  every phone: Phone, function: Function {
    if @link.may_allow(phone, function) {
      @live.any(grant => grant.is_for(phone, function))
        or @ending.any(ended => ended.grant.is_for(phone, function))
    }
  }
}

pub Appliance is store.Row
pub Appliance is Equal

pub fn Appliance.new(take model: Model, key_id: Str, take owner: Grant) -> Appliance {
  require owner.is_owner() and owner.functions.has(manage) and owner.is_permanent()
  claim result.has_no_hidden_access()

  link = Link(model.capacity.slots, Entry { phones: [owner.phone], functions: [manage] })
  live: List<Grant> = [owner]
  Appliance { model, key_id, live, plan: packing.plan(live, model.capacity, Plan {}), link }
}

pub fn Appliance.is_owned_by(self, member_id: Str) -> Bool {
  claim result == any grant in @live { grant.role is :owner(id) and id == member_id }

  @live.any(grant => grant.role is :owner(id) and id == member_id)
}

// Whether the appliance has confirmed that nobody but its owners has any access.
pub fn Appliance.is_left_to_owners(self) -> Bool {
  claim if result and @has_no_hidden_access() {
    every phone: Phone, function: Function {
      if @link.may_allow(phone, function) {
        any owner in @live { owner.role is :owner(_) and owner.gives(phone, function) }
      }
    }
  }

  claim if result { not @link.out_of_step }

  not @link.out_of_step and @ending.is_empty() and @live.all(grant => grant.is_owner())
}

pub fn Appliance.replace_key(edit self, key_id: Str) { @key_id = key_id }

pub fn Appliance.end_key(edit self) { @key_id = none }

// Whether a member who was shown a key is no longer an owner. If it isn't known who was shown it,
// any owner may have been.
pub fn Appliance.is_key_exposed(self, shown_to: Text?) -> Bool {
  if shown_to is some(member_id) { return not @is_owned_by(member_id) }
  @all_grants().any(grant => grant.role is :owner(member_id) and not @is_owned_by(member_id))
}

// Adds a grant for someone who isn't being made an owner. If it doesn't fit, it waits, unless
// it's booked.
pub fn Appliance.add_grant(edit self, take new: Grant) {
  require not new.is_owner()
  claim if succeeds { @live == old @live + [new] } else { self == old self }

  // Only a booking is ever refused for lack of room in the table.
  claim succeeds
    == (new.functions.all(function => @model.functions.has(function))
      and (old @live).count(grant => not grant.is_owner())
          + (old @ending).count(ended => not ended.grant.is_owner())
        < 200
      and if new.is_booked {
        booking.refused(old @live + [new], @model.capacity).is_empty()
      })

  error.check(
    new.functions.all(function => @model.functions.has(function)),
    "the appliance has no such function to grant",
    "unknown_function",
  )

  if @unfinished().count(grant => not grant.is_owner()) >= max_grants {
    fail error.conflict("an appliance can have {max_grants} grants at a time", "too_many_grants")
  }

  if new.is_booked { check_bookings_fit(@live + [new], @model.capacity) }

  is_in_force = not new.is_scheduled
  @live.push(new)
  if is_in_force { @plan = packing.plan(@live, @model.capacity, @plan) }
  @finish_removals()
}

fn check_bookings_fit(grants: [Grant], capacity: Capacity) {
  if not booking.refused(grants, capacity).is_empty() {
    fail error.conflict("owners and other bookings need the table for some of that time", "no_room")
  }
}

// Gives a grant a new end, or none, and returns the one that it had. Nobody's place changes.
pub fn Appliance.move_end(edit self, id: Text, until: Moment?, now: Moment) -> Moment? {
  claim if fails { self == old self }

  // Nothing changes but that grant's end, and neither the old end nor the new one has come.
  claim self == Appliance { ..old self, live: @live } and @live.size == (old @live).size
  claim if succeeds {
    any at, was in old @live {
      was.id == id
        and was.until == result
        and not was.has_expired(now)
        and not @live[at].has_expired(now)
        and @live[at] == Grant { ..was, until }
        and every other in 0..@live.size { other == at or @live[other] == (old @live)[other] }
    }
  }

  // It's refused for these reasons, and no other.
  spec position = (old @live).find_where(grant => grant.id == id and not grant.has_expired(now))
  claim succeeds == (position is some(at) and (old self).may_end_at(at, until, now))

  found = @live.find_where(grant => grant.id == id and not grant.has_expired(now))
  at = found else {
    if @all_grants().any(grant => grant.id == id) {
      fail error.conflict("that grant has ended, so add a new one", "ended")
    }

    fail error.not_found("the appliance has no such grant")
  }

  was = copy @live[at]
  if was.is_owner() {
    fail error.conflict("an owner's phone has no end", "owner_grant")
  }

  error.check(not was.is_booked or until is not none, "a booking has to end", "needs_until")

  var live = copy @live
  live[at].until = until
  live[at].check_times(now)

  // A booking that runs on could take the place that another was promised.
  if was.is_booked and grant.is_later(until, was.until) {
    check_bookings_fit(live, @model.capacity)
  }

  @live = live
  was.until
}

spec fn Appliance.may_end_at(self, at: Int, until: Moment?, now: Moment) -> Bool {
  was = @live.get(at) else return false
  if was.role is :owner(_) { return false }
  end = until
    else return not was.is_booked and if was.from is some(start) { start < grant.year_10000 }
  moved = @live[..at] + [Grant { ..was, until }] + @live[at + 1..]
  now < end < grant.year_10000
    and (was.from else now) < end
    and if was.is_booked and end > (was.until else end) {
      booking.refused(moved, @model.capacity).is_empty()
    }
}

// Puts a member's phone in control. A member can have several phones. Bookings that it leaves no
// room for become ordinary grants.
pub fn Appliance.add_owner(edit self, take new: Grant) {
  require new.is_owner() and new.functions.has(manage) and new.is_permanent()
  claim if succeeds {
    @live == booking.recounted(old @live + [new], @model.capacity)
  }

  claim if succeeds { @live.size == (old @live).size + 1 }
  claim if fails { self == old self }
  claim succeeds
    == ((old @live).count(grant => grant.is_owner())
        + (old @ending).count(ended => ended.grant.is_owner())
      < 50)

  if @unfinished().count(grant => grant.is_owner()) >= max_owner_grants {
    fail error.conflict(
      "an appliance can have {max_owner_grants} owners' phones",
      "too_many_owners",
    )
  }

  @live = booking.recounted(@live + [new], @model.capacity)
  prove every at, wish in old @live { @live[at] == wish or @live[at] == wish.unbooked() }
  prove if (old self).has_no_hidden_access() { @has_no_hidden_access() }
  @plan = packing.plan(@live, @model.capacity, @plan)
  @finish_removals()
}

fn Appliance.unfinished(self) -> List<Grant> { @live + @ending.map(ended => copy ended.grant) }

pub fn Appliance.all_grants(self) -> List<Grant> {
  @unfinished() + @finished.map(done => copy done.ended.grant)
}

spec fn Appliance.knows(self, id: Text) -> Bool {
  @live.any(grant => grant.id == id)
    or @ending.any(ended => ended.grant.id == id)
    or @finished.any(done => done.ended.grant.id == id)
}

// Withdraws all of these grants or none. It passes over any that has already ended.
pub fn Appliance.withdraw(edit self, ids: [Text], now: Moment) {
  claim if succeeds { @live == (old @live).filter(grant => not ids.has(grant.id)) }
  claim if fails { self == old self }

  // It's only refused for an unknown grant or the last owner, and never for lack of room.
  claim succeeds
    == (ids.all(id => (old self).knows(id))
      and (old @live).any(grant => grant.is_owner() and not ids.has(grant.id)))

  // room.stet's advice relies on this to say what a withdrawal would do.
  claim if succeeds and (old @live).any(grant => ids.has(grant.id) and not grant.is_scheduled) {
    @plan == packing.plan(@live, @model.capacity, old @plan) and every grant in @live {
      if grant.is_scheduled { not @plan.placed.has(grant.id) }
    }
  }

  known = @all_grants().map(grant => copy grant.id)
  if not ids.all(id => known.has(id)) { fail error.not_found("the appliance has no such grant") }
  prove ids.all(id => @knows(id))

  if not @live.any(grant => grant.is_owner() and not ids.has(grant.id)) {
    fail error.conflict("add another owner first", "last_owner")
  }

  named = @live.filter(grant => ids.has(grant.id))
  @ending += named.map(grant => removal.end(grant, :withdrawn, now))
  @live = @live.filter(grant => not ids.has(grant.id))

  // No grant is lost on the way from one list to the other.
  prove every wish in old @live { @live.has(wish) or @ending.any(ended => ended.grant == wish) }

  prove if (old self).has_no_hidden_access() { @has_no_hidden_access() }

  if named.any(grant => not grant.is_scheduled) {
    @plan = packing.plan(@live, @model.capacity, @plan)
  } else {
    proof packing.scheduled_grants_dont_matter(@plan, old @live, @live, @model.capacity)
  }

  @finish_removals()
}

// Ends a member's control, and every grant to a phone that's then no owner's.
pub fn Appliance.remove_owner(edit self, member_id: Text, now: Moment) {
  claim if succeeds { not @is_owned_by(member_id) } else { self == old self }

  // None of their phones is left with a grant, unless a remaining owner has it in control.
  claim if succeeds {
    every left in @live {
      (old @live).has(left)
        and if (old @live).any(own => own.role == :owner(member_id) and own.phone == left.phone) {
          any other in old @live {
            other.role is :owner(id) and id != member_id and other.phone == left.phone
          }
        }
    }
  }

  // Every other grant stays, and it's only refused for a stranger or the last owner.
  spec ids_differ = every a in old @live {
    every b in old @live { a.id != b.id or a == b }
  }

  claim if ids_differ {
    every wish in old @live {
      @live.has(wish)
        or wish.role == :owner(member_id)
        or ((old @live).any(own => own.role == :owner(member_id) and own.phone == wish.phone)
          and every own in old @live {
            if own.role is :owner(id) and own.phone == wish.phone { id == member_id }
          })
    }
  }

  claim if ids_differ and (old self).is_owned_by(member_id) {
    succeeds == (old @live).any(other => other.role is :owner(id) and id != member_id)
  }

  if not @all_grants().any(grant => grant.role == :owner(member_id)) {
    fail error.not_found("that member isn't an owner")
  }

  leaving = @live.filter(
    grant => grant.role == :owner(member_id) or @is_only_held_by(member_id, grant.phone)
  )
  @withdraw(leaving.map(grant => copy grant.id), now)
}

// Whether this member has the phone in control, and no other owner does.
fn Appliance.is_only_held_by(self, member_id: Text, phone: Phone) -> Bool {
  @live.any(own => own.phone == phone and own.role == :owner(member_id))
    and not @live.any(own => own.phone == phone and own.role is :owner(id) and id != member_id)
}

// Time doesn't change a record by itself. `advance_to` brings its grants and its plan up to a time,
// and `catch_up` does that and then finishes the removals that it can.

// Whether a start or an end has come that the record has yet to take.
pub fn Appliance.is_due(self, now: Moment) -> Bool {
  claim result != every grant in @live {
    (if grant.until is some(end) { now < end })
      and if grant.is_scheduled { grant.from is some(start) and now < start }
  }

  @live.any(grant => grant.has_expired(now) or (grant.is_scheduled and not grant.starts_after(now)))
}

// Takes every start and end that's due, as a single change. If the clock has been set back to
// before a grant's start, that grant is scheduled again, which `is_due` doesn't count as due.
//
// It leaves expired grants `removing`, so a read can use it on a copy. Until their end is saved,
// the stored record can still hand them out, in a call that's under way or after the clock is set
// back.
pub fn Appliance.advance_to(edit self, now: Moment) {
  claim @is_advanced_from(old self, now)
  claim @link == old @link and @finished == old @finished

  // A grant is scheduled until exactly its start.
  claim every grant in @live {
    grant.is_scheduled == (grant.from is some(start) and now < start)
  }

  // It ends at exactly its end.
  claim every grant in @live { not grant.has_expired(now) }
  claim every grant in old @live {
    if grant.until is some(end) and end <= now {
      @ending.has(Ended { grant, reason: :expired, at: end })
    } else {
      @live.has(grant.as_of(now))
    }
  }

  needs_plan = @live.any(grant => grant.turns_by(now))
  expired = @live.filter(grant => grant.has_expired(now))
  if not needs_plan and expired.is_empty() { return }

  @ending += expired.map(grant => removal.end(grant, :expired, now))
  @live = grant.left_at(@live, now)

  // No grant is lost on the way from one list to the other.
  prove every wish in old @live {
    @live.has(wish.as_of(now)) or @ending.has(removal.end(wish, :expired, now))
  }

  prove every phone: Phone, function: Function {
    if (old @live).any(wish => wish.is_for(phone, function)) {
      @live.any(wish => wish.is_for(phone, function))
        or @ending.any(ended => ended.grant.is_for(phone, function))
    }
  }

  prove every ended in old @ending { @ending.has(ended) }
  if needs_plan { @plan = packing.plan(@live, @model.capacity, @plan) }
}

// This is only for a record that will be saved, since it may finish a grant that has just expired.
pub fn Appliance.catch_up(edit self, now: Moment) {
  claim @is_advanced_from(old self, now)

  @advance_to(now)
  @finish_removals()
}

// Whether these are the grants and the plan that `earlier` has once it's advanced to `now`.
pub spec fn Appliance.is_advanced_from(self, earlier: Appliance, now: Moment) -> Bool {
  @live == grant.left_at(earlier.live, now)
    and @model == earlier.model
    and @plan
      == if earlier.live.any(grant => grant.turns_by(now)) {
        packing.plan(@live, @model.capacity, earlier.plan)
      } else {
        earlier.plan
      }
}

// Whether this is `earlier` as a read sees it: advanced to `now` if a start or an end is due, and
// otherwise untouched. So setting the clock back doesn't by itself change what a read sees.
pub spec fn Appliance.is_advanced_if_due_from(self, earlier: Appliance, now: Moment) -> Bool {
  if earlier.is_due(now) { @is_advanced_from(earlier, now) } else { self == earlier }
}

// The next start or end.
pub fn Appliance.next_expiry(self) -> Moment? {
  claim every grant in @live {
    if grant.until is some(end) { result is some(next) and next <= end }
  }

  claim every grant in @live {
    if grant.is_scheduled and grant.from is some(start) { result is some(next) and next <= start }
  }

  claim result is none
    or @live.any(grant => grant.until == result or (grant.is_scheduled and grant.from == result))

  @starts_and_ends().min()
}

// The record as it would be at a later time, if each start and end were taken as it came.
pub fn Appliance.forecast(self, at: Moment) -> Appliance {
  moments = Set.of(@starts_and_ends().filter(moment => moment <= at)).keys().sorted()
  error.check(
    moments.size <= max_forecast_moments,
    "too many starts and ends come by then",
    "too_far",
  )

  var later = copy self
  for moment in moments { later.advance_to(moment) }
  later
}

fn Appliance.starts_and_ends(self) -> List<Moment> {
  @live.filter_map(grant => if grant.is_scheduled { grant.from } else { none })
    + @live.filter_map(grant => grant.until)
}

fn Appliance.finish_removals(edit self) {
  done = @ending.filter_map(ended => {
    Finished { ended, outcome: try removal.outcome_of(ended.grant, @link, @live) }
  })

  if done.is_empty() { return }
  @ending = @ending.filter(ended => removal.outcome_of(ended.grant, @link, @live) is none)
  @finished = copy (@finished + done).last_items(max_finished)
}

// Takes the appliance's report of the last edit that it applied, and leaves the edit to hand it in
// `link.pending`. A report that's refused sets `link.out_of_step`, which has to be saved too.
pub fn Appliance.sync(edit self, applied: Int, now: Moment) {
  spec is_accepted = (old @link).expects(applied)
  claim @link.out_of_step == not is_accepted
  claim if is_accepted { @live == grant.left_at(old @live, now) }

  // A refused report changes nothing else.
  claim if not is_accepted {
    self == Appliance { ..old self, link: @link }
      and @link.slots == (old @link).slots
      and @link.confirmed == (old @link).confirmed
      and @link.pending == (old @link).pending
  }

  // An accepted one finishes every grant that it can.
  claim if is_accepted {
    every ended in @ending { removal.outcome_of(ended.grant, @link, @live) is none }
  }

  // The edit allows only what's granted now.
  claim if is_accepted and @link.pending is some(sent) {
    every phone in sent.change.entry.phones {
      every function in sent.change.entry.functions {
        any grant in @live {
          grant.phone == phone
            and grant.functions.has(function)
            and (grant.from is none or (grant.from is some(start) and start <= now))
            and (grant.until is none or (grant.until is some(end) and now < end))
        }
      }
    }
  }

  // If the update stops after this edit, someone who is an owner now is in control.
  claim if is_accepted and @link.pending is some(sent) {
    grant.has_owner_in(@live, sent.change.entry) or any slot in 0..@link.slots.size {
      slot != sent.change.slot and grant.has_owner_in(@live, @link.slots[slot])
    }
  }

  // The appliance is only told that there's no edit once its confirmed table is the plan.
  claim if is_accepted and @link.pending is none {
    @plan.entries.all(entry => @link.slots.has(entry))
      and @link.slots.all(entry => entry.is_blank() or @plan.entries.has(entry))
  }

  // Nothing counts as taken away until the appliance acknowledges the latest edit.
  claim if (old @link).pending?.number != applied {
    @link.slots == (old @link).slots and every phone: Phone, function: Function {
      if (old @link).may_allow(phone, function) { @link.may_allow(phone, function) }
    }
  }

  // Wherever the update stops, the appliance allows only what it did before or what's granted now.
  claim every phone: Phone, function: Function {
    if @link.may_allow(phone, function) {
      (old @link).may_allow(phone, function) or grant.gives(@live, phone, function)
    }
  }

  @link.judge_report(applied)
  if @link.out_of_step { return }

  @advance_to(now)
  prove every wish in @live {
    wish.is_scheduled or not (wish.starts_after(now) or wish.has_expired(now))
  }

  @link.acknowledge(applied)
  @link.prepare_edit(@plan.entries, @live)
  @finish_removals()
}

pub type Status = scheduled | waiting | installing | active | removing | removed | superseded

// The status of a grant that hasn't ended.
pub fn Appliance.status_of(self, grant: Grant) -> Status {
  claim result is :scheduled | :waiting | :installing | :active
  claim result is :scheduled | :waiting or not @live.has(grant) or grant.is_served_by(@plan.entries)
  claim (result is :scheduled) == grant.is_scheduled
  claim (result is :waiting) == (not grant.is_scheduled and not @plan.placed.has(grant.id))
  claim (result is :active)
    == (not grant.is_scheduled
      and @plan.placed.has(grant.id)
      and every function in grant.functions { @link.surely_allows(grant.phone, function) })

  // Once an update has finished, no grant is left installing.
  claim if @link.pending is none
      and @live.has(grant)
      and @plan.entries.all(entry => @link.slots.has(entry)) {
    result is not :installing
  }

  if grant.is_scheduled { return :scheduled }
  if not @plan.placed.has(grant.id) { return :waiting }
  is_installed = grant.functions.all(function => @link.surely_allows(grant.phone, function))
  if is_installed { :active } else { :installing }
}
