// What the service knows of an appliance's real table, given that any message may be lost, late or
// repeated.
//
// Edits are numbered, and the appliance applies one only if its number is above the last that it
// applied. An edit that isn't acknowledged may have been applied or not. So if that edit goes out
// of date, it isn't dropped, but is overwritten by a later edit of the same slot. Once the
// appliance acknowledges that one, its table is the same either way.
import server/store
import ./grant { Grant }
import ./ordering { Edit }
import ./table { Entry, Function, Phone, SlotCount }

pub data Pending {
  number: Int,
  change: Edit,
  overwrites: List<(Phone, Function)> = [],  // What the edits that this one replaced would allow.
}

pub type Link {
  pub readonly slots: List<Entry>,  // The table as of the edit numbered `confirmed`.
  pub readonly confirmed: Int = 0,
  pub readonly pending: Pending? = none,
  pub readonly out_of_step: Bool = false,  // Whether its latest report was refused.
}
  claim if @pending is some(sent) { sent.change.slot < @slots.size and sent.number > @confirmed }

pub Link is store.Row
pub Link is Equal

// Pairing leaves an appliance with its owner's entry in the first slot, and the others empty.
pub fn Link.new(slot_count: SlotCount, take owner: Entry) -> Link {
  var slots = List.filled(slot_count, Entry {})
  slots[0] = owner
  Link { slots }
}

// Whether the appliance allows this now, or could come to by an edit that it has been handed.
pub fn Link.may_allow(self, phone: Phone, function: Function) -> Bool {
  claim result
    == ((any entry in @slots { entry.phones.has(phone) and entry.functions.has(function) })
      or (@pending is some(sent)
        and sent.change.entry.phones.has(phone)
        and sent.change.entry.functions.has(function))
      or (@pending is some(sent) and sent.overwrites.has((phone, function))))

  table.allows(@slots, phone, function)
    or (@pending is some(sent) and sent.may_allow(phone, function))
}

// Those of a grant's functions that the appliance may allow its phone. `overwrites` can hold all of
// every unfinished grant, so this goes through it once, and not once for each function.
pub fn Link.may_allow_of(self, grant: Grant) -> List<Function> {
  claim every function: Function {
    result.has(function) == (grant.functions.has(function) and @may_allow(grant.phone, function))
  }

  var allowed =
    @slots.filter(entry => entry.phones.has(grant.phone)).flat_map(entry => copy entry.functions)
  if @pending is some(sent) {
    if sent.change.entry.phones.has(grant.phone) { allowed += sent.change.entry.functions }
    allowed += sent.overwrites
      .filter(((phone, _)) => phone == grant.phone)
      .map(((_, function)) => copy function)
  }

  grant.functions.filter(function => allowed.has(function))
}

pub fn Pending.may_allow(self, phone: Phone, function: Function) -> Bool {
  @change.entry.allows(phone, function) or @overwrites.has((phone, function))
}

// Whether the appliance allows this, whichever of its unacknowledged edits it has applied.
pub fn Link.surely_allows(self, phone: Phone, function: Function) -> Bool {
  // A confirmed slot allows it, and at most one edit of that slot is out, which allows it too.
  claim result == any slot in 0..@slots.size {
    @slots[slot].phones.has(phone)
      and @slots[slot].functions.has(function)
      and if @pending is some(sent) and sent.change.slot == slot {
        sent.number == @confirmed + 1
          and sent.change.entry.phones.has(phone)
          and sent.change.entry.functions.has(function)
      }
  }

  any slot in 0..@slots.size {
    @slots[slot].allows(phone, function) and not @may_take_away(slot, phone, function)
  }
}

fn Link.may_take_away(self, slot: Size, phone: Phone, function: Function) -> Bool {
  sent = @pending else return false
  has_replaced_others = sent.number - 1 > @confirmed
  sent.change.slot == slot
    and (has_replaced_others or not sent.change.entry.allows(phone, function))
}

// Whether an appliance that's in step could have this as its last edit.
pub fn Link.expects(self, applied: Int) -> Bool {
  claim result
    == (applied == @confirmed or (@pending is some(sent) and @confirmed < applied <= sent.number))

  @confirmed <= applied <= (@pending?.number else @confirmed)
}

// Records whether this report has to be refused. If so, the appliance's table may hold anything.
pub fn Link.judge_report(edit self, applied: Int) { @out_of_step = not @expects(applied) }

// Takes the appliance's word that the last edit it applied has this number.
pub fn Link.acknowledge(edit self, applied: Int) {
  claim if old @pending is some(sent) and sent.number == applied {
    @confirmed == applied
      and @pending is none
      and @slots.size == (old @slots).size
      and every slot in 0..@slots.size {
        @slots[slot]
          == if slot == sent.change.slot { sent.change.entry } else { (old @slots)[slot] }
      }
  } else {
    self == old self
  }

  sent = @pending else return
  if sent.number != applied { return }
  @slots[sent.change.slot] = sent.change.entry
  @confirmed = applied
  @pending = none
}

// Leaves in `pending` the edit that the appliance should be handed now, if it needs one.
pub fn Link.prepare_edit(edit self, plan: [Entry], grants: [Grant]) {
  proved require plan.all(entry => grant.justify(grants, entry))
  claim @slots == old @slots and @confirmed == old @confirmed
  claim if @pending is some(sent) {
    grant.justify(grants, sent.change.entry) and sent.change.keeps_control(@slots, grants)
  }

  claim if @pending is some(sent) {
    @pending == old @pending or sent.change.entry.is_blank() or plan.has(sent.change.entry)
  }

  claim if @pending is none {
    plan.all(entry => @slots.has(entry))
      and @slots.all(entry => entry.is_blank() or plan.has(entry))
  }

  // An edit that was handed out is never forgotten, and its number is never used for another.
  claim if old @pending is some(earlier) {
    @pending is some(sent)
      and sent.change.slot == earlier.change.slot
      and (sent == earlier or sent.number > earlier.number)
      and every phone: Phone, function: Function {
        if earlier.may_allow(phone, function) { sent.may_allow(phone, function) }
      }
  }

  earlier = @pending else {
    change = ordering.next_edit(@slots, plan, grants) else return
    @pending = Pending { number: @confirmed + 1, change }
    return
  }

  if grant.justify(grants, earlier.change.entry) and earlier.change.keeps_control(@slots, grants) {
    return
  }

  change = ordering.edit_of(earlier.change.slot, @slots, plan, grants)
  @pending = Pending { number: earlier.number + 1, change, overwrites: earlier.all_allowed() }
}

fn Pending.all_allowed(self) -> List<(Phone, Function)> {
  claim every phone: Phone, function: Function {
    result.has((phone, function)) == @may_allow(phone, function)
  }

  entry = @change.entry
  own = entry.phones.flat_map(phone => entry.functions.map(function => (phone, function)))
  @overwrites.filter(((phone, function)) => not entry.allows(phone, function)) + own
}
