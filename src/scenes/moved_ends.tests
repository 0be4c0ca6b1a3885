// Moving a grant's end.
import tasks
import server/scenarios { consistently, day, move_clock, set_disk_fault, stored_rows, wait }
import ./helpers {
  ending_at, go_to, noon, one_pm, restart, server_time, sign_up, times, two_pm, with_oven,
}

with scenarios

test "a grant outlasts its old end, and ends at the new one" {
  with_oven(oven => {
    bo = oven.grant("bo", "bake", until: noon)
    _ = oven.update()
    expect oven.move_end(bo, one_pm).status == :active
    for _ in 0..2 {
      expect oven.try_sync(1).body == `{"edit":null,"next_expiry":"2027-03-01T13:00:00.000Z"}`
      restart()
    }

    go_to(noon)
    expect oven.settled([bo]) == "active"
    go_to(one_pm)
    expect oven.settled([bo]) == "removed"
    expect oven.shown(bo).ended_because == :expired and oven.shown(bo).ended_at == one_pm
  })
}

test "an endless grant gets an end, which can be taken away again" {
  is_undone = each(false, true)
  with_oven(oven => {
    bo = oven.grant("bo", "bake")
    _ = oven.update()
    _ = oven.move_end(bo, noon)
    expect oven.try_sync(1).text_at("next_expiry") == "{noon}"
    if is_undone {
      _ = oven.move_end(bo, none)
      expect oven.try_sync(1).json_at("next_expiry") == "null"
    }

    go_to(if is_undone { one_pm } else { noon })
    expect oven.settled([bo]) == if is_undone { "active" } else { "removed" }
  })
}

test "a waiting grant keeps its turn, and the advice follows the new ends" {
  with_oven(2, oven => {
    bo = oven.grant("bo", "bake", until: two_pm)
    (di, al) = (oven.grant("di", "grill", until: noon), oven.grant("al", "light"))
    expect oven.settled([bo, di, al]) == "active waiting waiting"
    _ = oven.move_end(di, none)
    _ = oven.move_end(bo, one_pm)
    expect oven.settled([bo, di, al]) == "active waiting waiting"

    ways = oven.shortage("?grant={di}").ways
    expect ways.size == 1 and ways[0].withdraw == [bo] and ways[0].ends_by == one_pm
    expect oven.waiting_at(one_pm) == [al]
    go_to(one_pm)
    expect oven.settled([di, al]) == "active waiting"
  })
}

test "whoever gave way to a booking waits until its new end" {
  with_oven(2, oven => {
    (bo, cy) = (oven.grant("bo", "bake"), oven.book("cy", "service", noon, one_pm))
    go_to(noon + 30m)
    _ = oven.update()
    moved = oven.move_end(cy, two_pm)
    expect moved.status == :active and moved.booked
    expect oven.waiting_at(one_pm) == [bo] and oven.waiting_at(two_pm).is_empty()
    go_to(one_pm)
    expect oven.settled([bo, cy]) == "waiting active"
    go_to(two_pm)
    expect oven.settled([bo, cy]) == "active removed"
  })
}

test "the new end has to come after the start, and only a booking needs one" {
  with_oven(oven => {
    cy = oven.grant("cy", "service", one_pm, two_pm)
    for end in [noon, one_pm] { expect oven.refused_move(cy, end) == "400 bad_from" }
    expect oven.refused_move(cy, noon - day) == "400 past_until"
    for body in ["\{}", times(noon, two_pm + 1h).finish()] {
      expect oven.refused_move_with(cy, body).starts_with("400")
    }

    expect oven.shown(cy).until == two_pm
    expect oven.move_end(cy, none).status == :scheduled

    di = oven.book("di", "service", one_pm, two_pm)
    expect oven.refused_move(di, none) == "400 needs_until"
  })
}

test "an ended grant, an owner's phone and a stranger are refused" {
  with_oven(oven => {
    (bo, cy) = (oven.grant("bo", "bake", until: noon), oven.grant("cy", "bake"))
    _ = oven.update()
    go_to(noon + 1m)
    expect oven.shown(bo).status == :removing and oven.refused_move(bo, two_pm) == "409 ended"
    expect oven.settled([bo]) == "removed" and oven.refused_move(bo, two_pm) == "409 ended"

    anns = oven.first_control.id
    expect oven.refused_move(anns, two_pm) == "409 owner_grant"
    expect oven.refused_move("unknown", two_pm) == "404 not_found"
    stranger = oven.by(sign_up("bea"))
    for id in [bo, cy, anns] { expect stranger.try_move_end(id, two_pm).status() == 404 }
  })
}

test "of several refusals to move an end, the first is given" {
  with_oven(2, oven => {
    for body in ["", "\{}", `{"until":"Tuesday"}`, `{"until":null,"booked":false}`] {
      expect oven.refused_move_with("unknown", body).starts_with("400")
      expect oven.caller.patch("/appliances/unknown/grants/unknown", body).status() == 400
    }

    spare = oven.add_owner("spare").id
    cy = oven.book("cy", "service", noon, one_pm)
    _ = oven.book("di", "light", one_pm, two_pm)
    (past, far) = (ending_at(noon - day), `{"until":"9999-12-31T23:59:59-08:00"}`)
    expect oven.refused_move_with(cy, far) == "400 far_until"
    expect oven.refused_move(cy, two_pm) == "409 no_room"

    bodies = [ending_at(none), past, far, ending_at(noon)]
    for body in bodies {
      expect oven.refused_move_with(spare, body) == "409 owner_grant"
    }

    for id in [spare, cy] {
      oven.withdraw([id])
      for body in bodies { expect oven.refused_move_with(id, body) == "409 ended" }
    }
  })
}

test "a moved end is rounded down to the millisecond before it's judged" {
  with_oven(oven => {
    cy = oven.grant("cy", "service", noon)
    expect oven.refused_move_with(cy, `{"until":"2027-03-01T12:00:00.0009999Z"}`) == "400 bad_from"
    expect oven.try_move_end_with(cy, `{"until":"2027-03-01T12:00:00.0019Z"}`).text_at("until")
      == "{noon + 1ms}"
    expect oven.try_move_end_with(cy, `{"until":"9999-12-31T23:59:59.9999999Z"}`).text_at("until")
      == "9999-12-31T23:59:59.999Z"
    for end in ["9999-12-31T23:59:60Z", "+012000-01-01T00:00:00Z"] {
      expect oven.refused_move_with(cy, "\{\"until\":\"{end}\"}") == "400 far_until"
    }
  })
}

test "an end that's moved sooner is saved though nobody calls, and is then final" {
  with_oven(oven => {
    bo = oven.grant("bo", "bake", until: noon + day)
    wait(1m)
    _ = oven.move_end(bo, noon)
    wait(4h, jumps: 10)
    move_clock(-4h)
    expect oven.refused_move(bo, two_pm) == "409 ended" and oven.shown(bo).ended_at == noon
  })
}

test "an end that has come can't be moved, though the job has yet to save it" {
  with_oven(oven => {
    bo = oven.grant("bo", "bake", until: noon)
    saved = stored_rows("appliances")
    go_to(noon)
    expect oven.try_move_end(bo, two_pm).text_at("error") == "ended"
    expect stored_rows("appliances") == saved
  })
}

test "a move that's being saved as the old end comes isn't undone by the job" {
  with_oven(2, oven => {
    soon = server_time() + 1s
    (bo, di) = (oven.grant("bo", "bake", until: soon), oven.grant("di", "grill"))
    _ = oven.update()
    set_disk_fault(:slow(3s))
    (moved, (shown, told)) = tasks.all(
      () => oven.try_move_end(bo, noon),
      () => {
        wait(2s)
        (oven.shown(bo), oven.try_sync(1))
      },
    )

    expect moved.text_at("status") == "active" and told.json_at("edit") == "null"
    expect shown.status == :removing  // The read doesn't wait for the disk, as NOTES.md says.
    set_disk_fault(:ok)
    expect consistently(10s, () => oven.shown(bo).status == :active)
    expect oven.settled([bo, di]) == "active waiting"
  })
}

test "a move that races with a withdrawal never brings the grant back" {
  with_oven(oven => {
    bo = oven.grant("bo", "bake", until: noon)
    _ = oven.update()
    (moved, _) = simulate(only: [], () => {
      tasks.all(() => oven.try_move_end(bo, two_pm), () => oven.withdraw([bo]))
    })

    expect oven.settled([bo]) == "removed" and oven.shown(bo).ended_because == :withdrawn
    if oven.shown(bo).until == two_pm {
      expect moved.status() == 200
    } else {
      expect moved.text_at("error") == "ended" and oven.shown(bo).until == noon
    }
  })
}

test "of a move and a booking at the same time, just one gets the last slot" {
  with_oven(2, oven => {
    cy = oven.book("cy", "service", noon, one_pm)
    (moved, added) = simulate(only: [], () => {
      tasks.all(
        () => oven.try_move_end(cy, two_pm),
        () => oven.try_book("di", "light", one_pm, two_pm),
      )
    })

    expect (moved.status(), added.status()) is (200, 409) | (409, 201)
  })
}

test "a late retry of one move doesn't undo the next" {
  with_oven(oven => {
    bo = oven.grant("bo", "bake", until: noon)
    retrying = oven.with_idempotency_key("first")
    expect retrying.try_move_end(bo, two_pm).status() == 200
    _ = oven.move_end(bo, one_pm)
    expect retrying.try_move_end(bo, two_pm).status() == 200 and oven.shown(bo).until == one_pm
  })
}

test "whatever fails during a move, the grant ends at the end that it shows" {
  with_oven(oven => {
    bo = oven.grant("bo", "bake", until: noon)
    _ = oven.update()
    reply = simulate(() => oven.try_move_end(bo, one_pm))
    restart()
    is_moved = oven.shown(bo).until == one_pm
    if not is_moved {
      expect reply.end is not :status(200) and oven.shown(bo).until == noon
    }

    go_to(noon)
    expect oven.settled([bo]) == if is_moved { "active" } else { "removed" }
  })
}
