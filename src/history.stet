// The record of an order's steps, which is the evidence in a dispute.
import json { Json }
import ./order { Details, Order, Stage }

// `replace` begins the history of a remade order's replacement, and `earlier` that of an order
// which was saved before histories were kept.
pub type Step =
  | submit
  | amend
  | confirm
  | correct
  | approve
  | cut
  | remake
  | replace
  | earlier
  | readdress

pub Step is Json

// A step, with the order's stage and details just after it.
pub data Entry { step: Step, by: Text?, at: Moment?, stage: Stage, details: Details }

pub fn entry(step: Step, by: Str, at: Moment, after: Order) -> Entry {
  Entry { step, by, at, stage: after.stage, details: after.details }
}

// Nobody knows who took the steps that came before this, or when.
pub fn earlier(saved: Order) -> Entry {
  Entry { step: :earlier, by: none, at: none, stage: saved.stage, details: saved.details }
}
