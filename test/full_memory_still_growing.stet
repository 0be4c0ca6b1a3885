// Once memory is full, tries each way that strangers have left to take more of it. The largest
// appliance then still has to lose access.
import random
import tasks
import ./built { try_post }
import ./crowd
import ./oven { Oven, Wish, large_wish, longest_functions, longest_phone }

fn main() {
  server = built.start(memory: "128MB")
  var oven = Oven(built.member("/join", "ann"), :largest)
  bea = oven.share_with(built.member("/join", "bea"))
  for _ in 0..2 {
    oven.withdraw(List.filled_by(125, i => oven.grant(large_wish(i))))
  }

  guests = List.filled_by(200, i => oven.grant(large_wish(i)))
  oven.update()

  // Its view is just small enough to be stored with each idempotency key.
  hob = Oven(built.member("/join", "mal"), :default, longest_functions[..16])
  gone = hob.grant(Wish { phone: "guest", functions: longest_functions[..16] })

  var others = crowd.join(2, :largest)
  others.fill(drawn_wish)

  // Grants start, others give way to them, and the tables take all that.
  _ = Timer.sleep(5s)
  others.update()
  tasks.each_index(others.ovens.size, 4, i => fall_behind(others.ovens[i]))

  tasks.each_index(20_000, 6, i => hob.with_idempotency_key("{i}").withdraw([gone]))

  expect_no_additions(hob)
  crowd.take_access_away(edit oven, guests[0], guests[1], bea)
  built.stop(server)
}

// Draws a grant that leaves the record room to grow: it may start in five seconds, be booked, or
// share its phone with another.
fn drawn_wish(number: Int) -> Wish {
  var rng = random.new(u64(number))
  from: Moment? = if rng.chance(0.5) { Clock.now() + 5s } else { none }
  count = rng.between(1, 63)
  Wish {
    phone: longest_phone(rng.below(12)),
    functions: rng.sample(longest_functions, count),
    from,
    until: Clock.now() + 1h,
    booked: from is not none and count <= 8,
  }
}

// Withdraws its guests one by one, and acknowledges none of the edits that it's handed meanwhile.
fn fall_behind(other: Oven) {
  for grant in other.view().grants {
    if grant.member is not none { continue }
    other.withdraw([grant.id])
    if other.try_sync(other.applied) != 200 { panic("a report was refused") }
  }
}

fn expect_no_additions(hob: Oven) {
  before = all_shown(hob)
  statuses = [
    try_post(built.client(none), "/join", `{"name":"new","password":"a long password"}`),
    try_post(hob.owner, "/appliances", `{"name":"Hob","phone":"new","functions":["bake"]}`),
    hob.try_grant(Wish { phone: "new", functions: longest_functions[..1] }),
    try_post(hob.owner, "/appliances/{hob.id}/invitation", "\{}"),
    try_post(hob.owner, "/appliances/{hob.id}/owners", `{"holder":"Mal","phone":"new"}`),
  ]

  if statuses.any(status => status != 507) { panic("additions got {statuses}") }
  if all_shown(hob) != before { panic("a refused addition changed something") }
}

fn all_shown(hob: Oven) -> List<u8> {
  hob.owner.get("/appliances/{hob.id}").body + hob.owner.get("/appliances").body
}
