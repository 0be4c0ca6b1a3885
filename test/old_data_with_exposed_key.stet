// Starts the built server on data from the last release in which a key outlasted its owner. Ann
// registered two ovens, Bea became an owner of each, and each confirmed that as edit 1. Bea then
// removed Ann from the first.
import web
import ./built
import ./oven { Grant, Oven }

const earlier_data = embed "old_data/with_exposed_key/"

fn main() {
  server = built.start_on_old_data(earlier_data)
  (ann, bea) = (built.member("/login", "ann"), built.member("/login", "bea"))

  var left = saved_oven(bea, "0664a4674b2cd0d92a370a50cbc6d2c3", "5b69319e0644b6eca60b777cac011aa9")
  if not has_lost_its_key(left) { panic("Ann's key outlasted her removal") }
  left.replace_key(bea)
  left.update()
  if left.applied != 2 or grant_for(left, "ann-phone").status != "removed" {
    panic("the update didn't carry on")
  }

  // It's known that Bea wasn't shown the other key.
  shared = saved_oven(ann, "0664a4674b44407b5f63f39f1df38a0d", "215fe3af5b5d4552bca3e2d3de5cf0b7")
  shared.withdraw([grant_for(shared, "bea-phone").id])
  if has_lost_its_key(shared) { panic("Ann's key ended though she's an owner") }
  built.stop(server)
}

// `key` is the one that Ann was shown.
fn saved_oven(owner: web.Client, id: Str, key: Text) -> Oven {
  Oven { owner, id, itself: built.client(key), applied: 1 }
}

fn has_lost_its_key(oven: Oven) -> Bool {
  needs_key = oven.view().needs_key
  status = oven.try_sync(1)
  if status != if needs_key { 401 } else { 200 } { panic("the key got {status else 0}") }
  needs_key
}

fn grant_for(oven: Oven, phone: Str) -> Grant {
  oven.view().grants.first_where(grant => grant.phone == phone) else panic("{phone} has no grant")
}
