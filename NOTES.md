# Notes

## Open questions
- **Who is responsible for a size that a surveyor confirmed?** The spec doesn't say. Here it stays with whoever supplied the figures, and a surveyor becomes responsible only by correcting the size. Every order has to be surveyed, so under the other reading no installer could ever be charged.
- **Who pays if the size was wrong and the shop also miscut?** Here the shop does, since a remake is debited once and the spec names the shop whenever it miscut.
- **Who pays for a remake that's for a change, and not for a wrong size?** Here the order's installer does, and can dispute it. That's so even if the shop had amended the order to the wrong glass, a surveyor's wrong sill height hid a hazard, or a new hazard rule calls for other glass. The alternative is to record who supplied the glass and the location, and charge them.
- **Can a pane be remade because it broke, was lost, or was made in the wrong glass?** Here it can't, if it fits and nothing has changed. The alternative is another cause, with a rule for who pays.
- **Do new hazard rules apply to an order that's already approved?** Here they do until it's cut, so it can't be cut in ordinary glass. Panes that are already cut aren't recalled.

## Rules that must always hold
1. An opening in a hazard zone is never approved or cut without safety glass.
2. Nothing is cut unless a surveyor has checked those very measurements, and the shop has approved them.
3. Once a tempered unit is cut, its order's details never change. Any other cut pane can only be trimmed: larger glass, or another kind, takes a remake.
4. Every remake has a replacement order and is debited, and nobody is charged twice for one pane, or for one that fits and can still be used.
5. A remake for a wrong size is debited to the shop if it miscut, and otherwise only to someone whose figure was cut to, on a side that doesn't fit. Nobody pays for a figure that was right, or that somebody else put in.
6. People do only their own role's work, and an installer can't see or change another's orders or debits.
7. What the service has acknowledged survives a crash.
8. A step is taken only on the revision that its sender looked at, and a valid one is accepted.
9. A list of hazard rules is replaced only by someone who named its latest revision.

## Other rules that a user would notice
- Staff and the owner both act for the shop. A figure that either types in is the shop's responsibility, and never theirs personally.
- An amendment or a correction that changes nothing is refused (`unchanged`). A surveyor who agrees with the figures confirms them.
- A surveyor may correct an order that's already surveyed or approved, which withdraws the approval.
- Measuring an opening again and getting a slightly different size isn't a change by itself. If the pane fits, the remake is refused (`pane_fits`).
- A replacement's side is new if it differs from the remade order's latest details, which may not be what the pane was cut to.
- An order's `hazards` follow today's rules, even once it's cut.
- An empty list of hazard rules is allowed, and means that nothing is a hazard zone.
- Orders, people and debits are never deleted, and an order can't be canceled.
- A person's role never changes. Someone who does two jobs is added twice.
- The log shows the id in a write's path just as it was sent, so a token that's put there by mistake has to be replaced.
- The owner sees each token when it's made, so has to be trusted not to act as someone else.
