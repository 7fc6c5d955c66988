// A payer's objection to a debit. The debit itself is never changed.
import json { Json }

pub type Reason = Text
  where not it.is_blank() and it.char_count() <= 2_000, "must have 1 to 2,000 characters"

// A debit that's waived is written off, and isn't passed to anyone else.
pub type Ruling = upheld | waived
pub Ruling is Json

pub data Dispute { reason: Reason, ruling: Ruling? = none }
pub Dispute is Json
