// All that the service knows about one appliance, and every way that it can change.
import error
import server/store
import ./grant { Functions, Grant, Label }
import ./packing { Plan }
import ./table { Capacity }

pub const max_grants = 200

pub data Model { name: Label, functions: Functions, capacity: Capacity }

pub type Appliance {
  pub readonly model: Model,
  pub readonly live: List<Grant>,  // The grants that are in force, oldest first.
  pub readonly plan: Plan,
}

pub Appliance is store.Row
pub Appliance is Equal

pub fn Appliance.new(take model: Model, take owner: Grant) -> Appliance {
  require owner.is_owner()

  live: List<Grant> = [owner]
  Appliance { model, live, plan: packing.plan(live, model.capacity, Plan {}) }
}

pub fn Appliance.is_owned_by(self, member_id: Str) -> Bool {
  @live.any(grant => grant.role is :owner(id) and id == member_id)
}

// Adds a grant for someone who isn't being made an owner. If it doesn't fit, it waits.
pub fn Appliance.add_grant(edit self, take new: Grant) {
  require not new.is_owner()

  error.check(
    new.functions.all(function => @model.functions.has(function)),
    "the appliance has no such function to grant",
    "unknown_function",
  )

  if @live.count(grant => not grant.is_owner()) >= max_grants {
    fail error.conflict("an appliance can have {max_grants} grants at a time", "too_many_grants")
  }

  @live.push(new)
  @plan = packing.plan(@live, @model.capacity, @plan)
}

pub type Status = waiting | installing

// The status of a grant that's in force.
pub fn Appliance.status_of(self, grant: Grant) -> Status {
  if @plan.placed.has(grant.id) { :installing } else { :waiting }
}
