# Notes

## Open questions
None.

The owner has settled these:
- A figure that a surveyor confirms stays with whoever supplied it.
- If a pane that doesn't fit was both miscut and mismeasured, the shop pays.
- New hazard rules block a cut, and recall nothing.
- A `change` is debited to the installer, who can dispute it.
- A broken or lost pane that fitted isn't remade.
- A surveyor whom an order named when it was saved before histories were kept still took part after a later step takes their name off it. One whose name was already gone gets `not_involved`.
- A cut tempered unit's address stays frozen, so the only way to change it is a remake.

## Rules that must always hold
1. An opening in a hazard zone is never approved or cut without safety glass.
2. Nothing is cut unless a surveyor has checked those very measurements, and the shop has approved them.
3. Once a tempered unit is cut, its order's details never change, not even the address. Any other cut pane can only be trimmed: larger glass, or another kind, takes a remake.
4. Every remake has a replacement order and is debited, and nobody is charged twice for one pane, or for one that fits and can still be used.
5. At the remake, a wrong size is debited to the shop if it miscut, and otherwise only to someone whose figure was cut to, on a side that doesn't fit. Nobody pays for a figure that was right, or that somebody else put in, unless the owner passes the debit to them by rule 12. Whoever amends an order to another address puts in all of its figures afresh, including its pane's, so nobody else pays for them. In data that was saved with a single measurer, that one answers for both sides.
6. People do only their own role's work, and an installer can't see or change another's orders or debits. A debit's former payer can still read it.
7. What the service has acknowledged survives a crash.
8. A step is taken only on the revision that its sender looked at, and a valid one is accepted.
9. A list of hazard rules is replaced only by someone who named its latest revision.
10. Every accepted step adds exactly one true entry to its order's history, and no entry is ever changed or removed.
11. A remake's debit is always in exactly one account, for its original amount.
12. A debit moves only by the owner's ruling on its payer's dispute, and each person disputes it once at most. It moves only to the shop, to the remade order's installer, or to a surveyor who was involved: for `mismeasured`, the pane's measurer of a side that didn't fit, and for a `change`, one who took part in that order or in any that it replaces.
13. Mending an address changes nothing about an order but its address, its revision and its history.
14. Mending an address debits nobody, and makes nobody responsible for a measurement.
15. A debit is never less than the price of its pane as last cut, nor more than its price as first cut.
16. No installer has more than 1,000 amendments and readdresses accepted in one UTC day, and their count never causes anyone else's request to be refused.

## Other rules that a user would notice
- Staff and the owner both act for the shop. A figure that either types in is the shop's responsibility, and never theirs personally.
- An amendment or a correction that changes nothing is refused (`unchanged`). A surveyor who agrees with the figures confirms them.
- A surveyor may correct an order that's already surveyed or approved, which withdraws the approval.
- Readdressing a cut tempered unit to the address that it already has gets `unchanged`, and not `frozen`.
- An address can be mended even if newer hazard rules would refuse the order's glass. They still block its cut.
- Measuring an opening again and getting a slightly different size isn't a change by itself. If the pane fits, the remake is refused (`pane_fits`).
- A replacement's side is new if it differs from the remade order's latest details, which may not be what the pane was cut to.
- An installer's daily count leaves out steps that were saved before there was a limit.
- An order's `hazards` follow today's rules, even once it's cut.
- An empty list of hazard rules is allowed, and means that nothing is a hazard zone.
- A ruling's `to` can't be null. That gets 400, whatever the ruling is.
- A debit that's passed on takes its place in its new payer's list by its id, and not by when it was passed.
- Orders, people and debits are never deleted, and an order can't be canceled.
- A person's role never changes. Someone who does two jobs is added twice.
- The log shows the id in a write's path just as it was sent, so a token that's put there by mistake has to be replaced.
- The owner sees each token when it's made, so has to be trusted not to act as someone else.
