// What callers are shown. These types are separate from the stored ones, so that a new stored field
// isn't sent by accident. Other modules can't build or edit them, so the claims here cover them
// all.
import json { Json }
import ./appliance { Appliance, Status }
import ./grant { Grant }
import ./link { Pending }
import ./removal { Ended, Finished, Reason }
import ./table { Entry, Function, Phone }

pub type EntryView { pub readonly phones: List<Phone>, pub readonly functions: List<Function> }
pub EntryView is Json

spec fn EntryView.shows(self, entry: Entry) -> Bool {
  @phones == entry.phones and @functions == entry.functions
}

spec fn shows_slot(view: EntryView?, entry: Entry) -> Bool {
  match view {
    some(shown) => shown.shows(entry) and not entry.is_blank()
    none => entry.phones.is_empty() and entry.functions.is_empty()
  }
}

pub fn of_entry(entry: Entry) -> EntryView {
  EntryView { phones: entry.phones, functions: entry.functions }
}

// An empty slot is null, and never an entry with empty lists.
fn of_slot(entry: Entry) -> EntryView? {
  if entry.is_blank() { none } else { of_entry(entry) }
}

pub type EditView {
  pub readonly number: Int,
  pub readonly slot: Int,
  pub readonly entry: EntryView?,
}

pub EditView is Json { writes_null = true }

// Whether the view is the pending edit, or is none because there isn't one.
pub spec fn shows_pending(view: EditView?, pending: Pending?) -> Bool {
  sent = pending else return view is none
  view is some(shown)
    and shown.number == sent.number
    and shown.slot == sent.change.slot
    and shows_slot(shown.entry, sent.change.entry)
}

pub fn of_edit(sent: Pending) -> EditView {
  claim shows_pending(result, sent)

  EditView { number: sent.number, slot: sent.change.slot, entry: of_slot(sent.change.entry) }
}

pub type GrantView {
  pub readonly id: Text,
  pub readonly holder: Text,
  pub readonly role: Text,
  pub readonly member: Text?,
  pub readonly phone: Text,
  pub readonly functions: List<Function>,
  pub readonly from: Moment?,
  pub readonly until: Moment?,
  pub readonly booked: Bool,
  pub readonly status: Status,
  pub readonly ended_because: Reason? = none,
  pub readonly ended_at: Moment? = none,
}

pub GrantView is Json

pub spec fn GrantView.shows(self, grant: Grant, status: Status) -> Bool {
  @status == status
    and @id == grant.id
    and @holder == grant.holder
    and @phone == grant.phone
    and @functions == grant.functions
    and @from == grant.from
    and @until == grant.until
    and @booked == grant.is_booked
    and (@role == "owner") == grant.is_owner()
}

fn of_grant(grant: Grant, status: Status) -> GrantView {
  (role, member): (Text, Text?) = match grant.role {
    :owner(id) => ("owner", id)
    :family => ("family", none)
    :guest => ("guest", none)
    :technician => ("technician", none)
  }

  GrantView {
    id: grant.id,
    holder: grant.holder,
    role,
    member,
    phone: grant.phone,
    functions: grant.functions,
    from: grant.from,
    until: grant.until,
    booked: grant.is_booked,
    status,
  }
}

pub fn of_live_grant(appliance: Appliance, grant: Grant) -> GrantView {
  claim result.shows(grant, appliance.status_of(grant))

  of_grant(grant, appliance.status_of(grant))
}

fn of_ended(ended: Ended, status: Status) -> GrantView {
  GrantView { ..of_grant(ended.grant, status), ended_because: ended.reason, ended_at: ended.at }
}

fn of_finished(done: Finished) -> GrantView {
  of_ended(done.ended, match done.outcome {
    :removed => :removed
    :superseded => :superseded
  })
}

pub type ApplianceView {
  pub readonly id: Text,
  pub readonly name: Text,
  pub readonly functions: List<Function>,
  pub readonly slots: Int,
  pub readonly phones_per_entry: Int,
  pub readonly functions_per_entry: Int,
  pub readonly grants: List<GrantView>,
  pub readonly plan: List<EntryView>,
  pub readonly confirmed_table: List<EntryView?>,  // By slot.
  pub readonly confirmed_edit: Int,
  pub readonly unconfirmed_edit: EditView?,
  pub readonly needs_key: Bool,
  pub readonly out_of_step: Bool,
}

pub ApplianceView is Json

// Every grant of the record is listed once, with its status there, and so is every slot.
pub spec fn ApplianceView.shows(self, appliance: Appliance) -> Bool {
  (live, ending, finished) = (appliance.live, appliance.ending, appliance.finished)
  (entries, link) = (appliance.plan.entries, appliance.link)
  @grants.size == live.size + ending.size + finished.size
    and (every at, wish in live { @grants[at].shows(wish, appliance.status_of(wish)) })
    and (every at, ended in ending { @grants[live.size + at].shows(ended.grant, :removing) })
    and (every at, done in finished {
      status: Status = if done.outcome is :removed { :removed } else { :superseded }
      @grants[live.size + ending.size + at].shows(done.ended.grant, status)
    })
    and @plan.size == entries.size
    and (every at, entry in entries { @plan[at].shows(entry) })
    and @confirmed_table.size == link.slots.size
    and (every slot, entry in link.slots { shows_slot(@confirmed_table[slot], entry) })
    and @confirmed_edit == link.confirmed
    and shows_pending(@unconfirmed_edit, link.pending)
    and @needs_key == (appliance.key_id is none)
    and @out_of_step == link.out_of_step
}

pub fn of_appliance(id: Str, appliance: Appliance) -> ApplianceView {
  claim result.id == id and result.shows(appliance)

  model = appliance.model
  ApplianceView {
    id,
    name: model.name,
    functions: model.functions,
    slots: model.capacity.slots,
    phones_per_entry: model.capacity.phones_per_entry,
    functions_per_entry: model.capacity.functions_per_entry,
    grants: appliance.live.map(grant => of_live_grant(appliance, grant))
      + appliance.ending.map(ended => of_ended(ended, :removing))
      + appliance.finished.map(of_finished),
    plan: appliance.plan.entries.map(of_entry),
    confirmed_table: appliance.link.slots.map(of_slot),
    confirmed_edit: appliance.link.confirmed,
    unconfirmed_edit: appliance.link.pending.map(of_edit),
    needs_key: appliance.key_id is none,
    out_of_step: appliance.link.out_of_step,
  }
}
