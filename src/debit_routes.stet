// How debits are shown.
import json { Json }
import ./blame { Cause, Inspection }
import ./debit { Debit }
import ./glass { Money }
import ./opening { Dimensions }

pub data DebitReply {
  id: Text,  // that of the order which was remade
  payer: Text,
  amount: Money,
  cause: Cause,
  cut_to: Dimensions,
  found: Inspection,
  debited_at: Moment,
}

pub DebitReply is Json

pub fn reply_for(id: Str, shown: Debit) -> DebitReply {
  Debit { payer, amount, cause, cut_to, found, debited_at } = shown
  DebitReply { id, payer: payer.id(), amount, cause, cut_to, found, debited_at }
}
