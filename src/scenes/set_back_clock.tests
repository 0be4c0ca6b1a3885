// A server whose clock is set back.
import json
import random
import server/scenarios { move_clock, wait }
import ./helpers {
  Oven, go_to, ids_of, noon, one_pm, restart, server_time, times, view_in, with_oven,
}

with scenarios

// Returns Bo's grant and Cy's booking, four seconds after he gave way to it.
fn Oven.just_after_a_start(edit self) -> List<Text> {
  both = [@grant("bo", "bake"), @book("cy", "service", noon, one_pm)]
  _ = @update()
  go_to(noon + 4s)
  expect @settled(both) == "waiting active"
  copy both[..]
}

fn Oven.planned_phones(self) -> Text {
  plan = view_in(@get()).plan
  plan.flat_map(entry => copy entry.phones).join(" ")
}

test "a step of up to a minute undoes no start" {
  step = each(5s, 50s, 60s)
  with_oven(2, oven => {
    both = oven.just_after_a_start()
    move_clock(-step)
    for _ in 0..2 {
      expect oven.shown(both[1]).status == :active
      expect oven.try_sync(oven.applied).body
        == `{"edit":null,"next_expiry":"2027-03-01T13:00:00.000Z"}`
      expect oven.settled(both) == "waiting active" and oven.planned_phones() == "ann-phone cy"
      expect ids_of(oven.shortage().waiting) == [both[0]]
      expect oven.waiting_at(noon + 30m) == [both[0]]
      wait(30s)
    }

    go_to(one_pm)
    expect oven.settled(both) == "active removed"
  })
}

test "a step of two hours makes a grant scheduled again" {
  with_oven(2, oven => {
    both = oven.just_after_a_start()
    move_clock(-2h)
    told = oven.try_sync(oven.applied)
    expect told.json_at("edit.entry") == `{"phones":["bo"],"functions":["bake"]}`
    expect told.text_at("next_expiry") == "{noon}"
    expect oven.settled(both) == "active scheduled" and oven.planned_phones() == "ann-phone bo"
  })
}

const steps: List<Duration> = [1s, 20s, 40s, 50s, 60s, 61s, 90s, 2h]

test "however the clock is set back, an oven that has no edit has the plan that's shown" {
  set_time_limit(120s)
  var rng = random.new(u64(each(0..6)))
  with_oven(3, oven => {
    for round in 0..40 {
      now = server_time()
      function = ["bake", "light", "grill", "service"][rng.below(4)]
      from = now + 10s * rng.between(-3, 3)
      until = now + 2m + steps[rng.below(steps.size)]
      _ = oven.try_grant_with(
        "p{round}",
        function,
        times(from, until).put("booked", rng.chance(0.5)),
      )

      move_clock(steps[rng.below(steps.size)])
      if rng.chance(0.7) { _ = oven.update() }
      for _ in 0..rng.between(1, 2) { move_clock(-steps[rng.below(steps.size)]) }
      if rng.chance(0.1) { restart() }

      _ = oven.update()
      shown = view_in(oven.get())
      expect shown.plan.map(entry => json.encode(entry)).sorted()
        == shown.confirmed_table.filter_map(slot => slot.map(entry => json.encode(entry))).sorted()
      expect not shown.grants.any(view => view.status is :installing | :removing)
      expect oven.shortage().waiting == shown.grants.filter(view => view.status is :waiting)
    }
  })
}

test "a way does what it says after the clock is set back, before the oven has called" {
  step = each(50s, 2h)
  with_oven(3, oven => {
    (al, bo) = (oven.grant("al", "light"), oven.grant("bo", "bake", noon))
    go_to(noon + 4s)
    (cy, di) = (oven.grant("cy", "grill"), oven.grant("di", "service"))
    expect oven.settled([al, bo, cy, di]) == "active active waiting waiting"
    move_clock(-step)

    way = oven.shortage("?grant={cy}").ways.first_where(way => way.withdraw == [al])
    expect way?.lets_in == [cy]
    oven.withdraw([al])
    expect ids_of(oven.shortage().waiting) == [di]
  })
}
