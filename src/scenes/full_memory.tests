// A server that's short of memory. The scripts in test/ fill real memory.
import runtime
import server/scenarios { day }
import ./helpers { noon, one_pm, two_pm, with_oven }

with scenarios

test "with no room for idempotency keys, an end can be made sooner but a late retry can't undo that" {
  with_oven(oven => {
    bo = oven.grant("bo", "bake", until: noon + day)
    runtime.simulate_memory_shortage(true)
    expect oven.try_grant("cy", "bake").text_at("error") == "memory"

    retrying = oven.with_idempotency_key("first")
    for _ in 0..2 { expect retrying.try_move_end(bo, two_pm).status() == 200 }
    _ = oven.move_end(bo, noon)
    expect retrying.refused_move(bo, two_pm) == "507 memory"
    _ = oven.move_end(bo, one_pm)
  })
}
