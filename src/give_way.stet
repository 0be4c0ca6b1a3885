// Remembers the grants that gave way to a booking, so that they go first when a booking ends.
import ./grant { Grant }
import ./table { Entry }

// Entries that are known to serve these grants.
pub data Layout { entries: List<Entry>, placed: List<Text> }

// These grants go before all that aren't in `placed`, which had a place each time that they gave
// way, or else had an earlier claim against them. Those with the same history share one, or a
// single start could take megabytes to record.
pub data Claim { grants: List<Text>, placed: List<Text> }

// What a plan hands on to the next. It's empty unless a booking is in force.
pub data Standing {
  bookings: List<Text> = [],
  claims: List<Claim> = [],    // Earliest first. A grant is in one at most.
  layouts: List<Layout> = [],  // The tables from just before the first and the latest giving way.
}

// Whether the claims count in a plan for these grants, because one of the bookings is over.
pub fn Standing.claims_apply(self, in_force: [Grant]) -> Bool {
  not @claims.is_empty()
    and @bookings.any(id => not in_force.any(grant => grant.id == id and grant.is_booked))
}

pub fn Standing.has_claim(self, id: Text) -> Bool { @claims.any(each => each.grants.has(id)) }

// The standing once the table has gone from `before` to serving the grants in `placed`.
pub fn Standing.next(self, in_force: [Grant], before: Layout, placed: [Text]) -> Standing {
  bookings = in_force.filter(grant => grant.is_booked).map(grant => copy grant.id)
  if bookings.is_empty() { return Standing {} }

  ids = Set.of(in_force.map(grant => copy grant.id))
  has_started = bookings.any(id => not @bookings.has(id))
  gave_way = before.placed.filter(id => has_started and ids.has(id) and not placed.has(id))

  var claims = List<Claim>()
  for earlier in @claims {
    again = earlier.grants.filter(id => gave_way.has(id))
    rest = earlier.grants.filter(id => ids.has(id) and not again.has(id))
    if not again.is_empty() { claims += @renewed(earlier, again, before.placed) }
    if not rest.is_empty() { claims.push(Claim { ..earlier, grants: rest }) }
  }

  var layouts = if claims.is_empty() { List<Layout>() } else { copy @layouts }
  if not gave_way.is_empty() {
    layouts.truncate(1)
    layouts.push(before)
  }

  first_timers = gave_way.filter(id => not @has_claim(id))
  if not first_timers.is_empty() {
    claims.push(Claim { grants: first_timers, placed: before.placed })
  }

  Standing { bookings, claims, layouts }
}

// The claims of grants that give way again, when `placed` have a place. They now go before the rest
// too, except for any that already has a claim against them, since the earlier claim wins.
fn Standing.renewed(self, earlier: Claim, again: [Text], placed: [Text]) -> List<Claim> {
  lost = Set.of(earlier.placed.filter(id => not placed.has(id)))
  by_winners = again.group_by(id => @claimants_against(id).filter(other => lost.has(other)))
  by_winners.map((winners, grants) => Claim {
    grants,
    placed: earlier.placed.filter(id => not lost.has(id) or winners.has(id)),
  })
}

fn Standing.claimants_against(self, id: Text) -> List<Text> {
  @claims.flat_map(each => if each.placed.has(id) { List<Text>() } else { copy each.grants })
}

// What decides a grant's turn. Grants and claims are known by their positions.
data Turn { at: Int, has_place: Bool, own_claim: Int?, is_outranked_by: List<Bool> }

// Puts each grant that has a claim before those that it has it against, and otherwise keeps to the
// queue's order as far as it can. `placed` are the grants that have a place now.
pub fn Standing.in_order(self, queue: [Grant], placed: [Text]) -> List<Grant> {
  exempt = @claims.map(each => Set.of(each.placed))
  var left = List.filled_by(queue.size, at => Turn {
    at,
    has_place: placed.has(queue[at].id),
    own_claim: @claims.find_where(each => each.grants.has(queue[at].id)),
    is_outranked_by: exempt.map(ids => not ids.has(queue[at].id)),
  })

  var ordered = List<Grant>()
  while not left.is_empty() {
    // If claims go round in a circle, the earliest breaks it.
    next = left.find_where(turn => not left.any(other => other.goes_before(turn)))
      else left.find_min_by(turn => turn.own_claim else @claims.size)
    ordered.push(queue[left.remove(next else panic("a grant is left")).at])
  }

  ordered
}

fn Turn.goes_before(self, other: Turn) -> Bool {
  // A waiting grant never goes past one that has a place unless it has a claim.
  if @has_place and not other.has_place and other.own_claim is none { return true }
  mine = @own_claim else return false
  is_answered = other.own_claim is some(theirs) and theirs < mine and @is_outranked_by[theirs]
  other.is_outranked_by[mine] and not is_answered
}
