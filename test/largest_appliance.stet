// Takes the largest appliance, with all the owners and grants that it may have, through a shortage,
// a withdrawal and a crash on the built server, and then through the longest forecast and some
// moved ends.
import exec
import ./built
import ./oven { Oven, Wish, large_wish, longest_phone }

// The last millisecond of the year 9999.
const latest_end = Moment.from_ms(253_402_300_799_999)

fn largest_wish(number: Int) -> Wish { Wish { ..large_wish(number), holder: "h".repeat(100) } }

fn main() {
  var server = built.start()
  var oven = Oven(built.member("/join", "ann"), :largest, phone: longest_phone(0))
  for i in 1..50 { oven.add_phone(longest_phone(i)) }
  guests = List.filled_by(200, i => oven.grant(Wish { ..largest_wish(50 + i), until: latest_end }))
  oven.update()
  ask_for_advice(oven)

  oven.withdraw(guests)
  _ = exec.stop(server, :kill, 0s)
  server = built.start()
  if count(oven, "removing") != 24 { panic("the withdrawal is lost, or is complete too soon") }
  oven.update()
  if count(oven, "removed") != 200 or count(oven, "active") != 50 {
    panic("the update didn't finish by edit {oven.applied}")
  }

  oven.owner.timeout = 40s
  look_ahead(oven)
  move_ends(oven)
  built.stop(server)
}

fn ask_for_advice(oven: Oven) {
  // The owners take 7 slots, and each 8 guests take 8 more.
  waiting = oven.shortage().waiting
  if waiting.size != 200 - 24 { panic("{waiting.size} grants are waiting") }
  first = waiting[0].id
  if not oven.ways_for(first)[0].lets_in.has(first) { panic("the advice doesn't help") }

  // The last in line needs a seat, and any of the 175 before it would take that first. This takes
  // about a second, and the limit allows for a slow machine.
  (last, asked_at) = (waiting[175].id, Clock.monotonic())
  longest = oven.ways_for(last)[0]
  took = Clock.monotonic() - asked_at
  if took > 5s { panic("the advice took {took}") }
  if longest.lets_in != [last] or longest.withdraw.size != 1 + 175 {
    panic("the advice withdraws {longest.withdraw.size} grants, and lets in {longest.lets_in}")
  }
}

// 175 guests want the table, and 25 bookings with 50 starts and ends take it in turn.
fn look_ahead(oven: Oven) {
  tomorrow = Clock.now().round_down(1s) + 24h
  for i in 0..175 { _ = oven.grant(largest_wish(50 + i)) }
  for i in 0..25 {
    from = tomorrow + 2h * i
    _ = oven.grant(Wish { ..largest_wish(225 + i), from, until: from + 1h, booked: true })
  }

  // Everyone who gave way has their place back by then. This takes about three seconds.
  (now, later) = (oven.shortage().waiting, oven.waiting_at(tomorrow + 50h))
  if later != now { panic("{later.size} grants would be waiting") }
}

// The last booking can run on for as long as it likes, since it has nobody to run into.
fn move_ends(oven: Oven) {
  before = oven.view()
  for at in [50, 249] { oven.move_end(before.grants[at].id, latest_end) }
  if oven.view() != before { panic("a status has changed") }
}

fn count(oven: Oven, status: Str) -> Int {
  oven.view().grants.count(grant => grant.status == status)
}
