# Reviews

## 2027-01-06, at 8526902
**No bug was found.** All of this was tried on the built server:
- Odd addresses, bodies, ids and cursors, the edges of hazard rules, strangers, revoked tokens, and an `Idempotency-Key` that was repeated, reused or borrowed.
- 28,000 random writes from eight callers at once, with the server killed five times. No acknowledged step was lost, and the histories, lists, debits and accounts agreed.
- Mending addresses in both sets of old data, a second server on the same data, data reached through a link, and a journal that was cut short, altered or removed.
- A chain of 2,000 remakes, and a history of 20,000 entries. Writes took 1 to 3 ms.

### For the owner to decide
Each of these was seen, and could hurt someone. They follow the written rules, or come from the store.
1. **A readdress can carry a survey to another house.** Sue corrected an order to 810 x 1200, and it was approved. Ann readdressed it from "1 Elm Sr" to "99 Oak Ave", and it was cut with no new survey. That opening was 900 wide, and Sue was debited 58.32 for a house that she never saw. She can dispute it, and the history shows the move.
2. **A typo in a cut tempered unit's address costs a pane.** Mending "1 Elm Sr" got 409 `frozen`, though the ticket wants slips mended as late as labeling. The remake debited Ann 115.20 for a pane that fitted, and its replacement needed a survey. This is the open question in NOTES.md.
3. **One installer can stop everyone's writes,** since nothing limits a history. With `STET_MEMORY=128M`, about 41,000 readdresses of one order, with the longest addresses, filled the memory in 35 s. Another installer's submission, a confirmation and an approval then got 507. Reads still worked, and a restart made room again.
4. **The installer pays first for other people's slips.** Cy readdressed an approved tempered order to a wrong address and cut it, and the remake was debited to Ann. She had to dispute it to have it passed to the shop.
5. **A journal that's cut short after a crash still opens.** The server was killed, and its journal was cut to half, as by a copy that didn't finish. It started with 92 of 202 orders, and logged only that it dropped 333 bytes. After a clean stop, it refuses such a journal.
6. **A former payer reads the next payer's dispute.** After Ann's debit was passed to Sue, Ann could read Sue's reason while the dispute was still open.
7. **A token that's put in a path is logged.** `DELETE /people/:id/token` with the token in place of the id got 404. The token still worked, and was in the log.

The owner has already settled two more, which work as NOTES.md says. The shop paid for a 3 mm miscut on one side though the other was mismeasured by 100 mm, and a pane that fitted can't be remade if it breaks.
