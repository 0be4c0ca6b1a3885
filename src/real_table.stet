// Proves that the service's record is true of the appliance's real table, however messages are
// lost, late or repeated. Nothing calls this code.
//
// A World is the record, an appliance that behaves as README.md says, and every edit that was ever
// handed out. Its methods are all that can happen, so its claims hold after any sequence of them.
import ./appliance { Appliance, Model }
import ./grant { Grant }
import ./link { Link, Pending }
import ./table { Entry, Function, Phone, manage }

// An edit, and the grants as they stood when it was handed out.
data Handout { sent: Pending, grants: List<Grant> }

pub type World {
  service: Appliance,
  slots: List<Entry>,  // The real table.
  applied: Int = 0,
  handouts: List<Handout> = [],
  granted: List<Grant>,  // The grants as they stood when edit `applied` was handed out.
}
  // Rule 1: whatever the appliance allows belongs to a grant that isn't finished.
  claim every phone: Phone, function: Function {
    if table.allows(@slots, phone, function) {
      @service.live.any(wish => wish.is_for(phone, function))
        or @service.ending.any(ended => ended.grant.is_for(phone, function))
    }
  }

  // Rule 2: every edit is for a slot that exists, and fits it.
  claim every handout in @handouts {
    (change, capacity) = (handout.sent.change, @service.model.capacity)
    change.slot < capacity.slots and (change.entry.is_blank() or change.entry.fits(capacity))
  }

  // Rule 3: an owner is in control.
  claim any entry in @slots { grant.has_owner_in(@granted, entry) }

  // Rule 4: an edit allows only what was granted, and had started, when it was handed out.
  claim every handout in @handouts { grant.justify(handout.grants, handout.sent.change.entry) }

  // Rule 5: when a grant becomes `removed`, the appliance allows none of it, and no edit that's
  // still on its way could change that. If it's `superseded`, another grant gives what's left.
  claim every method {
    every done in @service.finished {
      gone = done.ended.grant
      (old @service).finished.has(done) or every function in gone.functions {
        if @could_allow(gone.phone, function) {
          done.outcome is :superseded and grant.gives(@service.live, gone.phone, function)
        }
      }
    }
  }

  // The appliance really allows all of an `active` grant.
  claim every wish in @service.live {
    if @service.status_of(wish) is :active {
      every function in wish.functions { table.allows(@slots, wish.phone, function) }
    }
  }

  // The rest is why those hold.
  claim @service.has_no_hidden_access()
  claim is_in_step(@service.link, @slots, @applied)
  claim every handout in @handouts { is_remembered(@service.link, handout) }

spec fn World.could_allow(self, phone: Phone, function: Function) -> Bool {
  table.allows(@slots, phone, function) or any handout in @handouts {
    handout.sent.number > @applied and handout.sent.change.entry.allows(phone, function)
  }
}

// The real table is the confirmed one, except perhaps in the slot that's being edited.
spec fn is_in_step(link: Link, slots: [Entry], applied: Int) -> Bool {
  slots.size == link.slots.size
    and if applied == link.confirmed {
      every slot in 0..slots.size { slots[slot] == link.slots[slot] }
    } else {
      link.pending is some(latest)
        and link.confirmed < applied
        and accounts_for(latest, applied, slots[latest.change.slot])
        and every slot in 0..slots.size {
          slot == latest.change.slot or slots[slot] == link.slots[slot]
        }
    }
}

// An edit that the appliance could still apply is the pending one, or one that it overwrites.
spec fn is_remembered(link: Link, handout: Handout) -> Bool {
  sent = handout.sent
  sent.number <= link.confirmed
    or (link.pending is some(latest)
      and sent.change.slot == latest.change.slot
      and accounts_for(latest, sent.number, sent.change.entry)
      and sent.change.keeps_control(link.slots, handout.grants))
}

spec fn accounts_for(latest: Pending, number: Int, entry: Entry) -> Bool {
  if number == latest.number { return entry == latest.change.entry }
  number < latest.number and every phone: Phone, function: Function {
    if entry.allows(phone, function) { latest.may_allow(phone, function) }
  }
}

proof fn record_covers(link: Link, slots: [Entry], applied: Int) {
  require is_in_step(link, slots, applied)
  claim every phone: Phone, function: Function {
    if table.allows(slots, phone, function) { link.may_allow(phone, function) }
  }
}

pub fn World.new(take model: Model, key_id: Str, take owner: Grant) -> World {
  require owner.is_owner() and owner.functions.has(manage) and owner.is_permanent()

  service = Appliance(model, key_id, owner)
  World { service, slots: service.link.slots, granted: service.live }
}

// A report reaches the service. It may be an old one, and the reply may never arrive.
pub fn World.report(edit self, applied: Int, now: Moment) {
  require applied <= @applied
  claim if applied == @applied { not @service.link.out_of_step }

  // Once there's no edit left, the real table is the plan.
  claim if not @service.link.out_of_step and @service.link.pending is none {
    every phone: Phone, function: Function {
      table.allows(@slots, phone, function) == table.allows(@service.plan.entries, phone, function)
    }
  }

  // What's remembered as granted with an edit is what was unexpired and not withdrawn then.
  claim if not @service.link.out_of_step and @service.link.pending is some(sent) {
    @handouts == old @handouts + [Handout { sent, grants: grant.left_at((old @service).live, now) }]
  }

  var service = copy @service
  service.sync(applied, now)

  // The record still covers the real table, whether or not that acknowledged an edit.
  prove is_in_step(service.link, @slots, @applied)
  proof record_covers(service.link, @slots, @applied)
  prove service.has_no_hidden_access()

  if not service.link.out_of_step and service.link.pending is some(sent) {
    @handouts.push(Handout { sent, grants: service.live })
  }

  @service = service
}

// Any edit that was ever handed out reaches the appliance, perhaps not for the first time.
pub fn World.deliver(edit self, which: Size) {
  require which < @handouts.size

  Handout { sent, grants } = copy @handouts[which]
  if sent.number <= @applied { return }
  @slots[sent.change.slot] = sent.change.entry
  @applied = sent.number
  @granted = grants
}

pub type Change =
  | add_grant(Grant)
  | add_owner(Grant)
  | move_end(id: Text, until: Moment?)
  | withdraw(List<Text>)
  | remove_owner(Text)
  | catch_up
  | advance_to
  | replace_key(Text)
  | end_key

// Anything else that happens to the record.
pub fn World.change(edit self, change: Change, now: Moment) {
  var service = copy @service
  match change {
    :add_grant(new) => service.add_grant(new)
    // allow(slow-guard): this never runs.
    :add_owner(new) => service.add_owner(new)
    :move_end(id, until) => _ = service.move_end(id, until, now)
    :withdraw(ids) => service.withdraw(ids, now)
    :remove_owner(member_id) => service.remove_owner(member_id, now)
    :catch_up => service.catch_up(now)
    :advance_to => service.advance_to(now)
    :replace_key(key_id) => service.replace_key(key_id)
    :end_key => service.end_key()
  }

  @service = service
}
