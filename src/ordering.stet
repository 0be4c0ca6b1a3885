// Chooses the edits that take an appliance's slots to a plan's entries.
//
// An edit only ever writes one of the plan's entries or clears a slot, so it can't allow anything
// that the plan doesn't. What's left to choose is the order, which has to keep an owner in control.
import ./grant { Grant }
import ./table { Entry, Function, Phone }

// Replaces all that a slot holds.
pub data Edit { slot: Size, entry: Entry }

// Whether one of these grants' owners is in control once the edit is applied.
pub fn Edit.keeps_control(self, slots: [Entry], grants: [Grant]) -> Bool {
  grant.has_owner_in(grants, @entry)
    or any other in 0..slots.size { other != @slot and grant.has_owner_in(grants, slots[other]) }
}

// Returns none once the slots hold the plan and nothing else. Each edit puts one slot right for
// good, so an update takes at most one edit for each slot.
pub fn next_edit(slots: [Entry], plan: [Entry], grants: [Grant]) -> Edit? {
  claim (result is none)
    == (plan.all(entry => slots.has(entry))
      and slots.all(entry => entry.is_blank() or plan.has(entry)))
  claim if result is some(chosen) {
    chosen.slot < slots.size
      and (chosen.entry.is_blank() or plan.has(chosen.entry))
      and chosen.keeps_control(slots, grants)
  }

  missing = plan.filter(entry => not slots.has(entry))
  is_tidy = slots.all(entry => entry.is_blank() or plan.has(entry))
  if missing.is_empty() and is_tidy { return none }

  spare = List.filled_by(slots.size, slot => slot).filter(slot => not plan.has(slots[slot]))
  if missing.is_empty() {
    gentlest(slots, spare.filter(slot => not slots[slot].is_blank()), [Entry {}], plan, grants)
  } else {
    gentlest(slots, spare, missing, plan, grants)
  }
}

// Chooses an edit of one slot, to overwrite an earlier edit that may or may not have been applied.
pub fn edit_of(slot: Size, slots: [Entry], plan: [Entry], grants: [Grant]) -> Edit {
  claim result.slot == slot and result.keeps_control(slots, grants)
  claim result.entry.is_blank() or plan.has(result.entry)

  var entries = plan.filter(entry => entry == slots[slot] or not slots.has(entry))
  entries.push(Entry {})
  gentlest(slots, [slot], entries, plan, grants)
}

// Of the ways to put one of `entries` in one of the `spare` slots that keep an owner in control,
// picks the one that interrupts least of what's meant to stay. After that it picks the one that
// takes away most of what's meant to go, and then one that saves clearing a slot later.
//
// There's always a way. The plan has an owner's entry, which is either in a slot that isn't spare,
// or else is one of `entries`.
fn gentlest(
  slots: [Entry],
  spare: [Int],
  entries: [Entry],
  plan: [Entry],
  grants: [Grant],
) -> Edit {
  claim spare.has(result.slot) and result.slot < slots.size
  claim entries.has(result.entry) and result.keeps_control(slots, grants)

  var ranked = List<((Int, Int, Bool), Edit)>()
  for slot in spare {
    stakes = stakes_of(slot, slots, plan)
    for entry in entries {
      interrupted = stakes.relied_on.count(((phone, function)) => not entry.allows(phone, function))
      ranked.push(((interrupted, -stakes.unwanted, slots[slot].is_blank()), Edit { slot, entry }))
    }
  }

  ranked.sort_by(((rank, _)) => rank)
  best = ranked.first_where(((_, way)) => way.keeps_control(slots, grants))
  (best else panic("some edit keeps an owner in control")).1
}

data Stakes {
  relied_on: List<(Phone, Function)> = [],  // What the plan keeps, and only this slot allows.
  unwanted: Int = 0,                        // How much the slot allows that the plan doesn't.
}

fn stakes_of(slot: Size, slots: [Entry], plan: [Entry]) -> Stakes {
  var stakes = Stakes {}
  for phone in slots[slot].phones {
    for function in slots[slot].functions {
      if not table.allows(plan, phone, function) {
        stakes.unwanted += 1
      } else if slots.count(entry => entry.allows(phone, function)) == 1 {
        stakes.relied_on.push((phone, function))
      }
    }
  }

  stakes
}
