// Starts the built server on data from the last release that had no bookings. Ann's oven has a
// grant of every status there, and the .json file is what that release showed of it.
import json
import ./built
import ./oven { View }

const earlier_data = embed "old_data/before_bookings/"
const earlier_view: [u8] = embed "old_data/before_bookings.json"

fn main() {
  server = built.start_on_old_data(earlier_data)
  ann = built.member("/login", "ann")

  id = json.parse(earlier_view).at("id").text()
  shown = json.encode(ann.get_json<json.RawJson>("/appliances/{id}"))
  if shown.replace(`"booked":false,`, "").bytes != earlier_view { panic("it now shows {shown}") }
  if json.decode<View>(shown).grants.any(grant => grant.booked) { panic("a grant is booked") }
  built.stop(server)
}
