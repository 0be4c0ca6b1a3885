// Takes access away from a large appliance once others have filled memory, with and without a
// restart.
import io
import ./built
import ./crowd
import ./oven { Oven, large_wish }

fn main() {
  for restarts in [false, true] {
    var server = built.start(memory: "128MB")
    var oven = Oven(built.member("/join", "ann"), :largest)
    bea = oven.share_with(built.member("/join", "bea"))
    guests = List.filled_by(200, i => oven.grant(large_wish(i)))
    oven.update()
    for id in guests[..2] { oven.expect_status(id, "active") }

    var others = crowd.join(6, :default)
    others.fill_with_large_grants()
    if restarts {
      built.stop(server)
      server = built.start(memory: "128MB")
    }

    crowd.take_access_away(edit oven, guests[0], guests[1], bea)
    built.stop(server)
    io.remove_tree("data")
  }
}
