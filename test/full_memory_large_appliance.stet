// Takes access away from a large appliance once others have filled memory, with and without a
// restart.
import io
import ./built
import ./crowd

fn main() {
  for restarts in [false, true] {
    var server = built.start(memory: "128MB")
    var oven = crowd.register(built.member("/join", "ann"), :largest)
    bea = oven.share()
    guests = List.filled_by(200, i => oven.grant(crowd.large_grant(i)))
    oven.update()
    for id in guests[..2] { oven.expect_status(id, "active") }

    var others = crowd.join(6, :default)
    others.fill_with_large_grants()
    if restarts {
      built.stop(server)
      server = built.start(memory: "128MB")
    }

    oven.take_access_away(guests[0], guests[1], bea)
    built.stop(server)
    io.remove_tree("data")
  }
}
