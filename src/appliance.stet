// All that the service knows about one appliance, and every way that it can change.
import error
import server/store
import ./grant { Functions, Grant, Label }
import ./link { Link }
import ./packing { Plan }
import ./table { Capacity, Entry, Function, Phone, manage }

pub const max_grants = 200

pub data Model { name: Label, functions: Functions, capacity: Capacity }
  where not functions.has(manage)

pub type Appliance {
  pub readonly model: Model,
  pub readonly key_id: Text,       // The key by which the appliance itself signs in.
  pub readonly live: List<Grant>,  // The grants that are in force, oldest first.
  pub readonly plan: Plan,
  pub readonly link: Link,
}
  claim @plan.is_sound(@live, @model.capacity)
  claim @link.slots.size == @model.capacity.slots
  claim if @link.pending is some(sent) {
    sent.change.entry.is_blank() or sent.change.entry.fits(@model.capacity)
  }
  claim every grant in @live { grant.is_owner() or not grant.functions.has(manage) }

pub Appliance is store.Row
pub Appliance is Equal

pub fn Appliance.new(take model: Model, key_id: Str, take owner: Grant) -> Appliance {
  require owner.is_owner()

  link = Link(model.capacity.slots, Entry { phones: [owner.phone], functions: [manage] })
  live: List<Grant> = [owner]
  Appliance { model, key_id, live, plan: packing.plan(live, model.capacity, Plan {}), link }
}

pub fn Appliance.is_owned_by(self, member_id: Str) -> Bool {
  @live.any(grant => grant.role is :owner(id) and id == member_id)
}

// Adds a grant for someone who isn't being made an owner. If it doesn't fit, it waits.
pub fn Appliance.add_grant(edit self, take new: Grant) {
  require not new.is_owner()

  error.check(
    new.functions.all(function => @model.functions.has(function)),
    "the appliance has no such function to grant",
    "unknown_function",
  )

  if @live.count(grant => not grant.is_owner()) >= max_grants {
    fail error.conflict("an appliance can have {max_grants} grants at a time", "too_many_grants")
  }

  @live.push(new)
  @plan = packing.plan(@live, @model.capacity, @plan)
}

// Takes the appliance's report of the last edit that it applied, and leaves the edit to hand it in
// `link.pending`.
pub fn Appliance.sync(edit self, applied: Int) {
  claim fails == not (old @link).expects(applied)

  // The edit allows only what's granted now.
  claim if succeeds and @link.pending is some(sent) {
    every phone in sent.change.entry.phones {
      every function in sent.change.entry.functions {
        any grant in @live { grant.phone == phone and grant.functions.has(function) }
      }
    }
  }

  // If the update stops after this edit, someone who is an owner now is in control.
  claim if succeeds and @link.pending is some(sent) {
    grant.has_owner_in(@live, sent.change.entry) or any slot in 0..@link.slots.size {
      slot != sent.change.slot and grant.has_owner_in(@live, @link.slots[slot])
    }
  }

  if not @link.expects(applied) {
    fail error.conflict("that's not the number of a recent edit", "out_of_step")
  }

  @link.acknowledge(applied)
  @link.prepare_edit(@plan.entries, @live)
}

pub type Status = waiting | installing | active

// The status of a grant that's in force.
pub fn Appliance.status_of(self, grant: Grant) -> Status {
  if not @plan.placed.has(grant.id) { return :waiting }
  is_installed = grant.functions.all(function => @link.surely_allows(grant.phone, function))
  if is_installed { :active } else { :installing }
}
