// Asking who would be waiting at a later time.
import server/scenarios { day, power_loss, start, stored_rows }
import ./helpers { go_to, noon, one_pm, refusal_in, sign_up, two_pm, with_oven }

with scenarios

test "a forecast takes each start at its time, though a server that's down takes them at once" {
  with_oven(2, oven => {
    (bo, cy) = (oven.grant("bo", "bake", one_pm), oven.grant("cy", "light", noon))
    saved = stored_rows("appliances")
    expect oven.waiting_at(two_pm) == [bo] and stored_rows("appliances") == saved
    power_loss()
    go_to(two_pm)
    start([])
    expect oven.settled([bo, cy]) == "active waiting"
  })
}

test "a forecast for a past time is of now, and one for a grant is refused" {
  with_oven(2, oven => {
    _ = oven.grant("bo", "bake")
    cy = oven.grant("cy", "light", noon)
    go_to(one_pm)
    expect oven.waiting_at(noon - day) == [cy]
    for query in ["at={two_pm}&grant={cy}", "at=Tuesday"] {
      expect oven.get("/waiting?{query}").status() == 400
    }

    expect oven.by(sign_up("bea")).get("/waiting?at={two_pm}").status() == 404
  })
}

test "a forecast goes through 50 different moments at most" {
  with_oven(oven => {
    // Each ends as the next starts, so these have 51 moments.
    for i in 0..50 {
      _ = oven.grant("bo", "bake", noon + 1m * i, noon + 1m * (i + 1))
    }

    expect oven.waiting_at(noon + 50m - 1ms).is_empty()
    refused = oven.get("/waiting?at={noon + 50m}")
    expect refusal_in(refused) == "400 too_far"
    go_to(noon)
    expect oven.waiting_at(noon + 50m).is_empty()
  })
}
