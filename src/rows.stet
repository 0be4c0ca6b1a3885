// Loads and saves an appliance's row, for anyone. So a handler goes through access.stet or
// invitations.stet instead, and claims in main.stet list the functions that may call these.
import error
import server/private_rows { Private }
import ./appliance { Appliance }
import ./state { State }

// The appliance that's stored under this id.
pub spec fn record(state: State, id: Str) -> Appliance? {
  stored = try state.appliances.row(id)
  stored.read(private_rows.read_as(id))
}

pub fn load(state: State, id: Str) -> Appliance {
  claim if succeeds { record(state, id) == result } else { record(state, id) is none }

  stored = error.found(state.appliances.get(id))
  stored.read(private_rows.read_as(id)) else panic("a row is private to its id")
}

// Most of an appliance's calls change nothing, and those needn't write to the disk.
pub fn save(edit state: State, id: Str, appliance: Appliance) {
  claim record(state, id) == appliance
  claim state.appliances.differs_only_at(old state.appliances, id)

  changed = Private(id, copy appliance)
  if state.appliances.get(id) != changed { state.appliances.put(id, changed) }
}
