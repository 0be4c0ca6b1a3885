// The routes by which owners say who may do what.
import error
import json { Json }
import time { Timestamp }
import server/http { Created, Reply, Request, Response, SignedIn }
import server/saved_state
import server/verbs { Verbs }
import ./access
import ./advice { Shortage }
import ./grant { Functions, Grant, Label, Role, bad_from, year_10000 }
import ./memory
import ./state { database }
import ./table { Phone }
import ./views
import ./appliance { Appliance }

pub fn add_routes(edit router: http.Router<Text>) {
  router.write("POST /appliances/:id/grants", add_grant)
  router.write("PATCH /appliances/:id/grants/:grant_id", move_end)
  router.write("POST /appliances/:id/withdrawals", withdraw)

  // A forecast makes up to 50 plans, which can take seconds.
  router.with(
    http.Options { slow: :cut },
    group => group.read("GET /appliances/:id/waiting", show_waiting),
  )
}

type Kind = family | guest | technician

table role_of(kind: Kind) -> Role {
  :family     => :family
  :guest      => :guest
  :technician => :technician
}

data NewGrant is Json {
  holder: Label,
  role: Kind,
  phone: Phone,
  functions: Functions,
  from: Text?,      // A Moment would drop its nanoseconds, and so could be rounded down.
  until: Moment??,  // It has to be sent, so that no grant is endless by oversight.
  booked: Bool = false,
}

fn start_of(text: Str) -> Moment {
  rounded_up(Timestamp.parse(text) catch _ { fail bad_from() })
}

fn rounded_up(exact: Timestamp) -> Moment {
  spec parts = exact.to_parts()
  claim 0 <= result.micros() * 1000 - (parts.0 * 1_000_000_000 + parts.1) < 1_000_000

  (seconds, nanos) = exact.to_parts()
  Moment.from_ms(seconds * 1000 + nanos.ceil_div(1_000_000))
}

fn end_of(sent: Moment??) -> Moment? {
  exact = error.check_field("until", sent, "is needed, and is null for no end")
  exact.map(end => end.round_down(1ms))  // A change's time is in whole milliseconds.
}

fn add_grant(caller: SignedIn<Text>, request: Request, id: Str, new: NewGrant) -> Response {
  // What's recorded is what the owner asked for, and it never lasts longer.
  claim before Appliance.add_grant(_, added) {
    added.phone == new.phone and added.functions == new.functions and match new.until {
      some(some(asked)) => added.until is some(end) and asked - 1ms < end <= asked
      else => added.until is none
    }
  }

  claim before Appliance.add_grant(_, added) {
    added.is_booked == new.booked and if new.booked { added.until is not none }
  }

  // It never starts sooner.
  claim before Appliance.add_grant(_, added) {
    match new.from {
      some(asked) => added.from is some(start) and start_of(text: asked) returned start
      none => added.from is none
    }
  }

  // Replies have its times, and RFC 3339 has only four digits for a year.
  claim before Appliance.add_grant(_, added) {
    (if added.until is some(end) { end < year_10000 })
      and if added.from is some(start) { start < (added.until else year_10000) }
  }

  claim before views.of_live_grant(shown, added) {
    access.save_owned(id: id) returned shown
      and Appliance.add_grant(new: added) returned _
      and shown.live.has(added)
  }

  error.check(not new.booked or new.until is some(some(_)), "a booking has to end", "needs_until")
  until = end_of(new.until)
  from = new.from.map(text => start_of(text))
  memory.write_addition(request, caller, (state, tx) => {
    NewGrant { holder, role, phone, functions, booked, .. } = new
    added = Grant {
      id: tx.new_id(),
      holder,
      role: role_of(role),
      phone,
      functions,
      from,
      until,
      is_booked: booked,
    }.as_of(tx.now)

    added.check_times(tx.now)
    var appliance = access.owned(state, tx, id)
    appliance.add_grant(added)
    changed = access.save_owned(edit state, edit tx, id, appliance)
    Created(views.of_live_grant(changed, added)).respond()
  })
}

data NewEnd is Json { until: Moment?? }

fn move_end(
  caller: SignedIn<Text>,
  request: Request,
  id: Str,
  grant_id: Text,
  new: NewEnd,
) -> Response {
  // The end is the one that the owner asked for, and never a later one.
  claim before views.of_live_grant(_, _) {
    any Appliance.move_end(_, moved_id, recorded, _) returned _ {
      moved_id == grant_id and match new.until {
        some(some(asked)) => recorded is some(end) and asked - 1ms < end <= asked
        some(none) => recorded is none
        none => false
      }
    }
  }

  claim before views.of_live_grant(shown, moved) {
    access.save_owned(id: id) returned shown and shown.live.has(moved) and moved.id == grant_id
  }

  until = end_of(new.until)
  memory.write_move(request, caller, (state, tx, move) => {
    // An end that's sooner is let through when memory is full.
    claim after Appliance.move_end(_, _, recorded, _) returned replaced {
      if recorded is some(end) and (replaced is none or (replaced is some(was) and end < was)) {
        saved_state.Tx.allow_when_full called
      }
    }

    var appliance = access.owned(state, tx, id)
    old_end = appliance.move_end(grant_id, until, tx.now)
    move.admit(edit tx, old_end, until)
    changed = access.save_owned(edit state, edit tx, id, appliance)
    moved = changed.live.first_where(grant => grant.id == grant_id) else panic("it hasn't ended")
    http.json_of(200, views.of_live_grant(changed, moved))
  })
}

type GrantIds = List<Text> where 1 <= it.size <= 250
data Withdrawal is Json { grants: GrantIds }

// The reply shows the whole appliance, since other grants may have gained or lost their place.
fn withdraw(caller: SignedIn<Text>, request: Request, id: Str, withdrawal: Withdrawal) -> Response {
  claim before views.of_appliance(_, shown) {
    access.save_owned(id: id) returned shown
      and Appliance.withdraw(ids: withdrawal.grants) returned _
      and not shown.live.any(grant => withdrawal.grants.has(grant.id))
  }

  memory.write_taking_away(request, caller, (state, tx) => {
    var appliance = access.owned_as_viewed(state, tx, id)
    appliance.withdraw(withdrawal.grants, tx.now)
    changed = access.save_owned(edit state, edit tx, id, appliance)
    http.json_of(200, views.of_appliance(id, changed))
  })
}

data Question is http.Query { grant: Text?, at: Moment? }

fn show_waiting(caller: SignedIn<Text>, request: Request, id: Str, question: Question) -> Shortage {
  claim before access.viewed(_, member_id, asked, _) { member_id == caller.id and asked == id }
  claim if succeeds and question.at is none {
    any advice.of_appliance(seen, asked_id) returned told {
      told == result and asked_id == question.grant and access.viewed returned seen
    }
  }

  claim if succeeds and question.at is some(at) {
    question.grant is none and any advice.forecast(seen, asked) returned told {
      told == result and asked == at and access.viewed returned seen
    }
  }

  if question.at is not none and question.grant is not none {
    fail error.bad_request("a forecast has no ways, so leave out either at or grant")
  }

  now = Clock.now()
  database.read(request, state => {
    seen = access.viewed(state, caller.id, id, now)
    match question.at {
      some(at) => advice.forecast(seen, at)
      none => advice.of_appliance(seen, question.grant)
    }
  })
}
