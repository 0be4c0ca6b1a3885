// Who may do what. Handlers reach an appliance's row only through these functions.
import server/private_rows { Private }
import ./appliance { Appliance }
import ./state { State }

pub fn register(edit state: State, id: Str, take appliance: Appliance) {
  state.appliances.insert(id, Private(id, appliance))
}
