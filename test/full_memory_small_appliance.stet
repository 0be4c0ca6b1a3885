// Takes access away from a small oven, once others have filled memory and while their appliances
// keep calling.
import ./built
import ./crowd
import ./oven { Oven, Wish, kitchen_functions }

fn main() {
  server = built.start(memory: "128MB")
  var oven = Oven(built.member("/join", "ann"), :default, kitchen_functions)
  bea = oven.share_with(built.member("/join", "bea"))
  guests = List.filled_by(4, i => {
    oven.grant(Wish {
      phone: "123e4567-e89b-12d3-a456-42661417400{i}",
      functions: ["bake", "light"],
    })
  })

  oven.update()

  var others = crowd.join(15, :largest)
  others.fill_with_large_grants()
  others.update()
  others.keep_calling(() => crowd.take_access_away(edit oven, guests[0], guests[1], bea))
  for id in guests[2..] { oven.expect_status(id, "active") }
  built.stop(server)
}
