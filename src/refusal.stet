// The reasons for which the shop's rules turn a request down. Each is sent as a 409, with its name
// as the error's code, except that `stale_rules` is sent as `stale_revision` too.
import error

pub table Refusal    | message: Literal {
  stale_revision     | "The order has changed since that revision."
  stale_rules        | "That isn't the latest revision of the hazard rules."
  unchanged          | "The order already has those details."
  too_many_changes   | "You have made 1,000 amendments and readdresses today. Try after 00:00 UTC."
  already_surveyed   | "Those measurements have already been surveyed."
  not_surveyed       | "A surveyor has to confirm or correct the measurements first."
  already_approved   | "The order has already been approved."
  no_hazard_rules    | "The shop has to supply its hazard rules first."
  needs_safety_glass | "The opening is in a hazard zone, so it needs tempered or laminated glass."
  not_approved       | "The order has to be approved before it's cut."
  already_cut        | "The order has already been cut."
  frozen             | "A tempered unit has been cut for this order, so any change means a remake."
  needs_remake       | "The pane has been cut, so it can't become larger or another kind of glass."
  not_cut            | "Nothing has been cut for this order, so amend it instead."
  already_remade     | "The order has been remade. Use its replacement."
  pane_fits          | "The pane fits and can still be used, so it needs no remake."
  already_disputed   | "The debit has already been disputed."
  not_disputed       | "The debit hasn't been disputed."
  already_ruled      | "The dispute has already been settled."
  already_payer      | "The debit is already theirs."
  not_involved       | "They weren't involved in that remake, so the debit can't be passed to them."
}

pub fn Refusal.error(self) -> error.Error {
  sent_as = if self is :stale_rules { Refusal.stale_revision } else { self }
  error.conflict("{@message}", code: "{sent_as}")
}
