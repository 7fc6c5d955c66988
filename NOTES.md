# Notes

## Open questions
None.

## Rules that must always hold
1. An opening in a hazard zone is never approved or cut without safety glass.
2. Nothing is cut unless a surveyor has checked those very measurements, and the shop has approved them.
3. Once a tempered unit is cut, its order's details never change, not even the address. Any other cut pane can only be trimmed: larger glass, or another kind, takes a remake.
4. Every remake has a replacement order and is debited, and nobody is charged twice for one pane, or for one that fits and can still be used.
5. At the remake, a wrong size is debited to the shop if it miscut, and otherwise only to someone whose figure was cut to, on a side that doesn't fit. Nobody pays for a figure that was right, or that somebody else put in, unless the owner passes the debit to them by rule 7. Whoever amends an order to another address puts in all of its figures afresh, including its pane's, so nobody else pays for them.
6. A debit is always in exactly one account, for its original amount. That's never less than the price of its pane as last cut, nor more than its price as first cut.
7. A debit moves only by the owner's ruling on its payer's dispute, and each person disputes it once at most. It moves only to the shop, to the remade order's installer, or to a surveyor who was involved: for `mismeasured`, the pane's measurer of a side that didn't fit, and for a `change`, one who took part in that order or in any that it replaces.
8. Mending an address changes nothing about an order but its address, its revision and its history. It debits nobody, and makes nobody responsible for a measurement.
9. A step is taken with an order, or the hazard rules are replaced, only by someone who named the latest revision. A valid step is accepted.
10. Every accepted step adds exactly one true entry to its order's history, and no entry is ever changed or removed.
11. People do only their own role's work, and an installer can't see or change another's orders or debits. A debit's former payer can still read it.
12. No installer has more than 1,000 amendments and readdresses accepted in one UTC day, and their count never causes anyone else's request to be refused.
13. What the service has acknowledged survives a crash.

## Other rules that a user would notice
- A figure that staff or the owner types in is the shop's responsibility, and never theirs personally.
- An amendment or a correction that changes nothing is refused (`unchanged`). A surveyor who agrees with the figures confirms them.
- An order's `hazards` follow today's rules, even once it's cut. Its address can be mended even if those rules would refuse its glass.
- An empty list of hazard rules is allowed, and means that nothing is a hazard zone.
- A replacement's side is new if it differs from the remade order's latest details, which may not be what the pane was cut to.
- A ruling's `to` can't be null. That gets 400, whatever the ruling is.
- A debit that's passed on takes its place in its new payer's list by its id, and not by when it was passed.
- An order can't be canceled.
- Someone who does two jobs is added twice, once in each role.
- The log shows the id in a write's path just as it was sent, so a token that's put there by mistake has to be replaced.
- The owner sees each token when it's made, so has to be trusted not to act as someone else.
