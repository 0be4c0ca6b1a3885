// What owners are told about the grants that are waiting. following_a_way.stet proves that the
// advice works.
import error
import json { Json }
import ./appliance { Appliance }
import ./packing
import ./room { Way }
import ./views { GrantView }
import ./following_a_way

pub data WayView is Json {
  withdraw: List<Text>,
  ends_by: Moment?,
  lets_in: List<Text>,
  sends_back: List<Text>,
}

pub data Shortage is Json { waiting: List<GrantView>, ways: List<WayView> }

// The ways are to free a slot, or else to make room for the waiting grant that's asked about.
pub fn of_appliance(appliance: Appliance, asked_id: Text?) -> Shortage {
  claim succeeds
    == if asked_id is some(id) {
      appliance.live.any(grant => grant.id == id and appliance.status_of(grant) is :waiting)
    }

  // It lists every waiting grant, and no other.
  claim if succeeds {
    queue = appliance.live.filter(grant => appliance.status_of(grant) is :waiting)
    result.waiting.size == queue.size
      and every at, grant in queue { result.waiting[at].shows(grant, :waiting) }
  }

  claim if succeeds {
    every way in result.ways {
      way.is_true_of(appliance)
        and if asked_id is some(id) { way.lets_in.has(id) and not way.withdraw.has(id) }
    }
  }

  // There's a way unless the grant would wait even with all the others withdrawn.
  claim if succeeds and asked_id is some(id) and result.ways.is_empty() {
    others = appliance.live
      .filter(grant => grant.is_movable() and grant.id != id)
      .map(grant => copy grant.id)
    left = appliance.live.filter(grant => not others.has(grant.id))
    others.is_empty()
      or not packing.plan(left, appliance.model.capacity, appliance.plan).placed.has(id)
  }

  (live, capacity, plan) = (appliance.live, appliance.model.capacity, appliance.plan)
  waiting = live.filter(grant => appliance.status_of(grant) is :waiting)
  ways = if asked_id is some(id) {
    room.to_fit(error.found(waiting.first_where(grant => grant.id == id)), live, capacity, plan)
  } else if waiting.is_empty() {
    List<Way>()
  } else {
    room.to_free_a_slot(live, capacity, plan)
  }

  Shortage {
    waiting: waiting.map(grant => views.of_live_grant(appliance, grant)),
    ways: ways.map(way => WayView {
      withdraw: way.withdraw,
      ends_by: way.ends_by,
      lets_in: way.lets_in,
      sends_back: way.sends_back,
    }),
  }
}

// Who would be waiting at a later time.
pub fn forecast(appliance: Appliance, at: Moment) -> Shortage {
  claim if succeeds {
    result.ways.is_empty()
      and any Appliance.forecast(current, asked) returned later {
        queue = later.live.filter(grant => later.status_of(grant) is :waiting)
        current == appliance
          and asked == at
          and result.waiting.size == queue.size
          and every i, grant in queue { result.waiting[i].shows(grant, :waiting) }
      }
  }

  later = appliance.forecast(at)
  waiting = later.live.filter(grant => later.status_of(grant) is :waiting)
  Shortage { waiting: waiting.map(grant => views.of_live_grant(later, grant)), ways: [] }
}

pub spec fn WayView.is_true_of(self, appliance: Appliance) -> Bool {
  (live, plan) = (appliance.live, appliance.plan)
  after =
    packing.plan(live.filter(grant => not @withdraw.has(grant.id)), appliance.model.capacity, plan)
  @lets_in == after.placed.filter(id => not plan.placed.has(id))
    and @sends_back
      == live
        .filter(grant => not @withdraw.has(grant.id))
        .filter(
          grant => not grant.is_scheduled
            and plan.placed.has(grant.id)
            and not after.placed.has(grant.id)
        )
        .map(grant => copy grant.id)
    and not @withdraw.is_empty()
    and every id in @withdraw {
      any grant in live { grant.id == id and grant.is_movable() }
    }
}
