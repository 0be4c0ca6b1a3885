// The count that decides whether a booking is accepted, and the table that bears it out.
//
// Phones that want the same set of functions form a group, and so do the owners'. The count gives
// each group entries of its own, so it never depends on a search.
import ./grant { Grant }
import ./table { Capacity, Entry, Function, Phone }

// Counts the bookings oldest first, and returns the ids of those that aren't accepted. `grants` are
// those that haven't ended.
pub fn refused(grants: [Grant], capacity: Capacity) -> List<Text> {
  bookings = grants.filter(grant => grant.is_booked)
  owners = phones_of(grants.filter(grant => grant.is_owner()))

  // The total only rises when a booking starts, so those are the moments to count at. A past one
  // does no harm, since whatever was booked then and hasn't ended is booked now too.
  var tallies = Set.of(bookings.map(start_of))
    .map(at => Tally { at, total: entries_for(owners.size, 1, capacity) })
  var groups = Set<List<Function>>(), found = List<Text>()
  for booking in bookings {
    functions = booking.functions.sorted()
    groups.add(functions)
    group = groups.position(functions) else panic("the group was added")
    is_accepted = tallies.all(tally => {
      not tally.is_during(booking) or tally.total_with(booking, group, capacity) <= capacity.slots
    })

    if not is_accepted {
      found.push(booking.id)
      continue
    }

    for edit tally in tallies {
      if tally.is_during(booking) { tally.add(booking, group, capacity) }
    }
  }

  found
}

// Makes an ordinary grant of each booking that's no longer accepted.
pub fn recounted(grants: [Grant], capacity: Capacity) -> List<Grant> {
  claim grant.are_same_or_unbooked(result, grants)

  ids = refused(grants, capacity)
  grants.map(grant => if ids.has(grant.id) { grant.unbooked() } else { copy grant })
}

// Entries that serve these grants, and are as many as the count says.
pub fn layout(grants: [Grant], capacity: Capacity) -> List<Entry> {
  var entries = List<Entry>()
  for functions, group in grants.group_by(grant => grant.functions.sorted()) {
    for phones in phones_of(group).chunks(capacity.phones_per_entry) {
      for part in functions.chunks(capacity.functions_per_entry) {
        entries.push(Entry { phones: copy phones, functions: copy part })
      }
    }
  }

  entries
}

fn entries_for(phones: Size, functions: Size, capacity: Capacity) -> Int {
  phones.ceil_div(capacity.phones_per_entry) * functions.ceil_div(capacity.functions_per_entry)
}

fn phones_of(grants: [Grant]) -> List<Phone> {
  Set.of(grants.map(grant => copy grant.phone)).keys()
}

fn start_of(booking: Grant) -> Moment { booking.from else Moment.epoch() }

// The count at one moment. A group is known by a number, since its functions are slow to compare.
data Tally { at: Moment, total: Int, phones: Map<Int, Set<Phone>> = Map() }

fn Tally.is_during(self, booking: Grant) -> Bool {
  start_of(booking) <= @at and not booking.has_expired(@at)
}

fn Tally.total_with(self, booking: Grant, group: Int, capacity: Capacity) -> Int {
  if @phones.get(group) is some(phones) and phones.has(booking.phone) { return @total }
  (count, functions) = (@phones.get(group)?.size else 0, booking.functions.size)
  @total - entries_for(count, functions, capacity) + entries_for(count + 1, functions, capacity)
}

fn Tally.add(edit self, booking: Grant, group: Int, capacity: Capacity) {
  @total = @total_with(booking, group, capacity)
  @phones.get_or_insert(group, Set()).add(booking.phone)
}
