// Takes access away in each way that there is, and has a booking start, with the built server's
// memory filled up again before each step.
//
// It runs at 54MB, where memory fills in a few seconds. That's enough for the small appliances
// here. README.md only promises it from 128MB, which the largest needs, and the other full_memory
// scripts test that.
import ./built
import ./crowd { Crowd }
import ./oven { Oven, Wish, kitchen_functions, longest_functions }

fn main() {
  server = built.start(memory: "54MB")
  (ann, bea) = (built.member("/join", "ann"), built.member("/join", "bea"))
  var others = crowd.join(6, :default)

  // Bea has the key, so that removing her ends it, and a new one has to be stored.
  var oven = Oven(ann, :default, kitchen_functions)
  beas = oven.share_with(bea)
  oven.replace_key(bea)
  bos = oven.grant(Wish { phone: "bo-phone", functions: ["bake"] })
  oven.update()
  oven.expect_status(bos, "active")

  var hob = Oven(ann, :two_slots, ["bake", "service"])
  giving_way = hob.grant(Wish { phone: "bo-phone", functions: ["bake"] })
  book_spells(hob)
  refill(edit others)
  expect_a_start(edit hob, edit others)
  hob.expect_status(giving_way, "waiting")

  // Bo's grant gets an end, and then a sooner one. An idempotency key makes each change store its
  // reply too.
  for hours in [2, 1] {
    refill(edit others)
    oven.with_idempotency_key("move-{hours}").move_end(bos, Clock.now() + 1h * hours)
  }

  refill(edit others)
  oven.withdraw([bos])

  refill(edit others)
  oven.remove_owner(beas)

  refill(edit others)
  oven.replace_key(ann)

  refill(edit others)
  oven.update()
  for id in [bos, beas] { oven.expect_status(id, "removed") }

  refill(edit others)
  if oven.try_sync(99) != 409 or not oven.view().out_of_step {
    panic("a refused report wasn't recorded")
  }

  built.stop(server)
}

// A little memory is freed now and then, so this goes before each step.
fn refill(edit others: Crowd) {
  others.fill(_ => Wish { phone: "guest", functions: longest_functions })
}

// Books a technician for five minutes, in spells so short that one starts whenever memory is full.
fn book_spells(hob: Oven) {
  first = Clock.now() + 4s
  for i in 0..75 {
    _ = hob.grant(Wish {
      holder: "Cy",
      role: "technician",
      phone: "cy-phone",
      functions: ["service"],
      from: first + 4s * i,
      until: first + 4s * (i + 1),
      booked: true,
    })
  }
}

// A spell that's over is only shown as removed once the job has saved that, with the next's start.
fn expect_a_start(edit hob: Oven, edit others: Crowd) {
  next = hob.view().grants.first_where(grant => grant.status == "scheduled")
    else panic("no spell is left")
  deadline = Clock.monotonic() + 30s
  while hob.shown(next.id).status != "removed" {
    if Clock.monotonic() > deadline { panic("the start wasn't saved") }
    refill(edit others)
    _ = Timer.sleep(500ms)
  }

  hob.update()
  if not hob.view().grants.any(grant => grant.phone == "cy-phone" and grant.status == "active") {
    panic("no spell is active")
  }
}
