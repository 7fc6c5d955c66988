// A payer's objection to a debit. If the owner passes the debit on, the dispute is removed, and its
// reason is kept in the debit's `passes`.
import json { Json }

pub type Reason = Text
  where not it.is_blank() and it.char_count() <= 2_000, "must have 1 to 2,000 characters"

// The rulings that are final. A debit that's waived is written off.
pub type Ruling = upheld | waived
pub Ruling is Json

pub data Dispute { reason: Reason, ruling: Ruling? = none }
pub Dispute is Json
