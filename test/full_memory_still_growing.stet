// Once memory is full, tries each way that strangers have left to take more of it. The largest
// appliance then still has to lose access.
import json
import tasks
import web
import ./built
import ./crowd { Oven }

fn main() {
  server = built.start(memory: "128MB")
  var oven = crowd.register(built.member("/join", "ann"), :largest)
  bea = oven.share()
  for _ in 0..2 {
    oven.withdraw(List.filled_by(125, i => oven.grant(crowd.large_grant(i))))
  }

  guests = List.filled_by(200, i => oven.grant(crowd.large_grant(i)))
  oven.update()

  // Its view is just small enough to be stored with each idempotency key.
  hob = crowd.register(built.member("/join", "mal"), :default, crowd.long_names[..16])
  gone = hob.grant(crowd.grant_body("guest", crowd.long_names[..16]))

  var others = crowd.join(2, :largest)
  others.fill(crowd.drawn_grant)

  // Grants start, others give way to them, and the tables take all that.
  _ = Timer.sleep(5s)
  others.update()
  tasks.each_index(others.ovens.size, 4, i => others.ovens[i].fall_behind())

  tasks.each_index(20_000, 6, i => {
    _ = hob.owner.request("/appliances/{hob.id}/withdrawals", web.Request {
      method: "POST",
      headers: [("idempotency-key", "{i}")],
      body: :json(json.object().put("grants", [gone]).finish()),
    })
  })

  expect_no_additions(hob)
  oven.take_access_away(guests[0], guests[1], bea)
  built.stop(server)
}

fn expect_no_additions(hob: Oven) {
  before = shown(hob)
  statuses = [
    crowd.post(built.client(none), "/join", `{"name":"new","password":"a long password"}`),
    crowd.post(hob.owner, "/appliances", `{"name":"Hob","phone":"new","functions":["bake"]}`),
    crowd.post(
      hob.owner,
      "/appliances/{hob.id}/grants",
      crowd.grant_body("new", crowd.long_names[..1]),
    ),
    crowd.post(hob.owner, "/appliances/{hob.id}/invitation", "\{}"),
    crowd.post(hob.owner, "/appliances/{hob.id}/owners", `{"holder":"Mal","phone":"new"}`),
  ]

  if statuses.any(status => status != 507) { panic("additions got {statuses}") }
  if shown(hob) != before { panic("a refused addition changed something") }
}

fn shown(hob: Oven) -> List<u8> {
  hob.owner.get("/appliances/{hob.id}").body + hob.owner.get("/appliances").body
}
