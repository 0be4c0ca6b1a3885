// Starts the built server on data from the last release in which a key outlasted its owner. Ann
// registered two ovens, Bea became an owner of each, and each confirmed that as edit 1. Bea then
// removed Ann from the first.
import io
import json { Json }
import web
import ./built

const earlier_data = embed "old_data/with_exposed_key/"

// Each oven's id, and the key that Ann was shown.
const left = ("0664a4674b2cd0d92a370a50cbc6d2c3", "5b69319e0644b6eca60b777cac011aa9")
const shared = ("0664a4674b44407b5f63f39f1df38a0d", "215fe3af5b5d4552bca3e2d3de5cf0b7")

data Grant is Json { id: Text, phone: Text, status: Text }
data Appliance is Json { grants: List<Grant>, needs_key: Bool }
data Replaced is Json { key: Text }

fn main() {
  io.make_folders("data")
  for (name, bytes) in earlier_data { io.save("data/{name}", bytes) }
  server = built.start()
  (ann, bea) = (built.member("/login", "ann"), built.member("/login", "bea"))

  if not has_ended(bea, left) { panic("Ann's key outlasted her removal") }
  oven = built.client(bea.post_json<Replaced>("/appliances/{left.0}/key", "\{}").key)
  if built.update(oven, 1) != 2 or grant_for(bea, left.0, "ann-phone").status != "removed" {
    panic("the update didn't carry on")
  }

  // It's known that Bea wasn't shown the other key.
  leaving = json.object().put("grants", [grant_for(ann, shared.0, "bea-phone").id])
  _ = ann.post_json<Appliance>("/appliances/{shared.0}/withdrawals", leaving.finish())
  if has_ended(ann, shared) { panic("Ann's key ended though she's an owner") }
  built.stop(server)
}

fn has_ended(owner: web.Client, oven: (Str, Str)) -> Bool {
  (id, key) = oven
  needs_key = owner.get_json<Appliance>("/appliances/{id}").needs_key
  report = web.Request { method: "POST", body: :json(`{"applied":1}`) }
  answer = built.client(key).send("/sync", report)
  if answer.status() != if needs_key { 401 } else { 200 } { panic("the key got {answer}") }
  needs_key
}

fn grant_for(owner: web.Client, id: Str, phone: Str) -> Grant {
  grants = owner.get_json<Appliance>("/appliances/{id}").grants
  grants.first_where(grant => grant.phone == phone) else panic("{phone} has no grant")
}
