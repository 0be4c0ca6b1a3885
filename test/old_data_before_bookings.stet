// Starts the built server on data from the last release that had no bookings. Ann's oven has a
// grant of every status there, and the .json file is what that release showed of it.
import io
import json { Json }
import ./built

const earlier_data = embed "old_data/before_bookings/"
const earlier_view: [u8] = embed "old_data/before_bookings.json"

data Grant is Json { booked: Bool }
data Appliance is Json { grants: List<Grant> }

fn main() {
  io.make_folders("data")
  for (name, bytes) in earlier_data { io.save("data/{name}", bytes) }
  server = built.start()
  ann = built.member("/login", "ann")

  id = json.parse(earlier_view).at("id").text()
  shown = json.encode(ann.get_json<json.RawJson>("/appliances/{id}"))
  if shown.replace(`"booked":false,`, "").bytes != earlier_view { panic("it now shows {shown}") }
  if json.decode<Appliance>(shown).grants.any(grant => grant.booked) { panic("a grant is booked") }
  built.stop(server)
}
