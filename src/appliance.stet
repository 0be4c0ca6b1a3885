// All that the service knows about one appliance, and every way that it can change.
import server/store
import ./grant { Functions, Grant, Label }
import ./table { Capacity }

pub data Model { name: Label, functions: Functions, capacity: Capacity }

pub type Appliance {
  pub readonly model: Model,
  pub readonly live: List<Grant>,  // The grants that are in force, oldest first.
}

pub Appliance is store.Row
pub Appliance is Equal

pub fn Appliance.new(take model: Model, take owner: Grant) -> Appliance {
  require owner.is_owner()

  Appliance { model, live: [owner] }
}

pub fn Appliance.is_owned_by(self, member_id: Str) -> Bool {
  @live.any(grant => grant.role is :owner(id) and id == member_id)
}
