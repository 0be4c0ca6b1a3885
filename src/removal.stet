// Follows a grant from when it ends until the appliance has confirmed that it's gone.
import ./grant { Grant }
import ./link { Link }

pub type Reason = withdrawn | expired

pub data Ended { grant: Grant, reason: Reason, at: Moment }

pub fn end(grant: Grant, reason: Reason, now: Moment) -> Ended {
  Ended { grant, reason, at: min(grant.until else now, now) }
}

// A grant is `superseded` if its phone keeps some of its functions by another grant.
pub type Outcome = removed | superseded

pub data Finished { ended: Ended, outcome: Outcome }

// Returns none while the appliance may still allow something that only this grant gave.
pub fn outcome_of(ended: Grant, link: Link, live: [Grant]) -> Outcome? {
  claim (result is some(:removed))
    == (not link.out_of_step
      and every function in ended.functions { not link.may_allow(ended.phone, function) })
  claim (result is none)
    == (link.out_of_step or any function in ended.functions {
      link.may_allow(ended.phone, function) and not grant.gives(live, ended.phone, function)
    })

  if link.out_of_step { return none }
  lingering = link.may_allow_of(ended)
  if lingering.is_empty() { return :removed }
  if lingering.all(function => grant.gives(live, ended.phone, function)) {
    :superseded
  } else {
    none
  }
}
