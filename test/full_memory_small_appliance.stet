// Takes access away from a small oven, once others have filled memory and while their appliances
// keep calling.
import ./built
import ./crowd

fn main() {
  server = built.start(memory: "128MB")
  var oven =
    crowd.register(built.member("/join", "ann"), :default, ["bake", "light", "grill", "service"])
  bea = oven.share()
  guests = List.filled_by(4, i => {
    oven.grant(crowd.grant_body("123e4567-e89b-12d3-a456-42661417400{i}", ["bake", "light"]))
  })

  oven.update()

  var others = crowd.join(15, :largest)
  others.fill_with_large_grants()
  others.update()
  others.keep_calling(() => oven.take_access_away(guests[0], guests[1], bea))
  for id in guests[2..] { oven.expect_status(id, "active") }
  built.stop(server)
}
