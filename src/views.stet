// What callers are shown. These types are separate from the stored ones, so that a new stored field
// isn't sent by accident.
import json { Json }
import ./appliance { Appliance, Status }
import ./grant { Grant }
import ./link { Pending }
import ./removal { Ended, Finished, Reason }
import ./table { Entry, Function, Phone }

pub data EntryView is Json { phones: List<Phone>, functions: List<Function> }

pub fn of_entry(entry: Entry) -> EntryView {
  EntryView { phones: entry.phones, functions: entry.functions }
}

// An empty slot is null, and never an entry with empty lists.
fn of_slot(entry: Entry) -> EntryView? {
  if entry.is_blank() { none } else { of_entry(entry) }
}

pub data EditView { number: Int, slot: Int, entry: EntryView? }
pub EditView is Json { writes_null = true }

pub fn of_edit(sent: Pending) -> EditView {
  EditView { number: sent.number, slot: sent.change.slot, entry: of_slot(sent.change.entry) }
}

pub data GrantView is Json {
  id: Text,
  holder: Text,
  role: Text,
  member: Text?,
  phone: Text,
  functions: List<Function>,
  until: Moment?,
  status: Status,
  ended_because: Reason? = none,
  ended_at: Moment? = none,
}

fn of_grant(grant: Grant, status: Status) -> GrantView {
  (role, member): (Text, Text?) = match grant.role {
    :owner(id) => ("owner", id)
    :family => ("family", none)
    :guest => ("guest", none)
    :technician => ("technician", none)
  }

  GrantView {
    id: grant.id,
    holder: grant.holder,
    role,
    member,
    phone: grant.phone,
    functions: grant.functions,
    until: grant.until,
    status,
  }
}

pub fn of_live_grant(appliance: Appliance, grant: Grant) -> GrantView {
  of_grant(grant, appliance.status_of(grant))
}

fn of_ended(ended: Ended, status: Status) -> GrantView {
  GrantView { ..of_grant(ended.grant, status), ended_because: ended.reason, ended_at: ended.at }
}

fn of_finished(done: Finished) -> GrantView {
  of_ended(done.ended, match done.outcome {
    :removed => :removed
    :superseded => :superseded
  })
}

pub data ApplianceView is Json {
  id: Text,
  name: Text,
  functions: List<Function>,
  slots: Int,
  phones_per_entry: Int,
  functions_per_entry: Int,
  grants: List<GrantView>,
  plan: List<EntryView>,
  confirmed_table: List<EntryView?>,  // By slot.
  confirmed_edit: Int,
  unconfirmed_edit: EditView?,
}

pub fn of_appliance(id: Str, appliance: Appliance) -> ApplianceView {
  model = appliance.model
  ApplianceView {
    id,
    name: model.name,
    functions: model.functions,
    slots: model.capacity.slots,
    phones_per_entry: model.capacity.phones_per_entry,
    functions_per_entry: model.capacity.functions_per_entry,
    grants: appliance.live.map(grant => of_live_grant(appliance, grant))
      + appliance.ending.map(ended => of_ended(ended, :removing))
      + appliance.finished.map(of_finished),
    plan: appliance.plan.entries.map(of_entry),
    confirmed_table: appliance.link.slots.map(of_slot),
    confirmed_edit: appliance.link.confirmed,
    unconfirmed_edit: appliance.link.pending.map(of_edit),
  }
}
