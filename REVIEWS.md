# Reviews

## 2027-01-06, at 8526902
**No bug was found.** All of this was tried on the built server:
- Odd addresses, bodies, ids and cursors, the edges of hazard rules, strangers, revoked tokens, and an `Idempotency-Key` that was repeated, reused or borrowed.
- 28,000 random writes from eight callers at once, with the server killed five times. No acknowledged step was lost, and the histories, lists, debits and accounts agreed.
- Mending addresses in both sets of old data, a second server on the same data, data reached through a link, and a journal that was cut short, altered or removed.
- A chain of 2,000 remakes, and a history of 20,000 entries. Writes took 1 to 3 ms.

### For the owner to decide
Each of these was seen, and could hurt someone. They follow the written rules, or come from the store.
1. **A readdress can carry a survey to another house.** Sue corrected an order to 810 x 1200, and it was approved. Ann readdressed it from "1 Elm Sr" to "99 Oak Ave", and it was cut with no new survey. That opening was 900 wide, and Sue was debited 58.32 for a house that she never saw. She can dispute it, and the history shows the move.
2. **A typo in a cut tempered unit's address costs a pane.** Mending "1 Elm Sr" got 409 `frozen`, though the ticket wants slips mended as late as labeling. The remake debited Ann 115.20 for a pane that fitted, and its replacement needed a survey. This is the open question in NOTES.md.
3. **One installer can stop everyone's writes,** since nothing limits a history. With `STET_MEMORY=128M`, about 41,000 readdresses of one order, with the longest addresses, filled the memory in 35 s. Another installer's submission, a confirmation and an approval then got 507. Reads still worked, and a restart made room again.
4. **The installer pays first for other people's slips.** Cy readdressed an approved tempered order to a wrong address and cut it, and the remake was debited to Ann. She had to dispute it to have it passed to the shop.
5. **A journal that's cut short after a crash still opens.** The server was killed, and its journal was cut to half, as by a copy that didn't finish. It started with 92 of 202 orders, and logged only that it dropped 333 bytes. After a clean stop, it refuses such a journal.
6. **A former payer reads the next payer's dispute.** After Ann's debit was passed to Sue, Ann could read Sue's reason while the dispute was still open.
7. **A token that's put in a path is logged.** `DELETE /people/:id/token` with the token in place of the id got 404. The token still worked, and was in the log.

The owner has already settled two more, which work as NOTES.md says. The shop paid for a 3 mm miscut on one side though the other was mismeasured by 100 mm, and a pane that fitted can't be remade if it breaks.

## 2027-01-06, at 3765265
**No bug was found.** This looked where the review above didn't, on the built server:
- 60,000 random writes, compared with a new model of README.md's rules, at the edges of the tolerances and with changing hazard rules. They included 215 second cuts, 3,655 remakes and 212 passes. Every payer, price, history and account agreed.
- Data written by four earlier releases, upgraded directly and one release at a time, with a retry across each upgrade. Each older release then refused the newer data, and lost none of it.
- A journal that couldn't grow, and a journal or a data folder that was replaced while in use. Writes were refused, and nothing acknowledged was lost. A journal that was emptied or overwritten while in use took one more write, and was refused as damaged at the next start.
- Revoking a token with the memory full, or halfway through a request's body, and changing `OWNER_TOKEN`. Each took effect.
- Pipelined, chunked and unfinished requests, odd hazard rules, and working through a list while paging it.
- Sixteen callers racing for an installer's 10,000 places, and an account of 20,000 of the largest debits, which added up exactly in 19 ms.

### For the owner to decide
Each of these was seen, and could hurt someone. The debits all follow README.md's table, but the first two go against the plain words of a rule in NOTES.md, so either the table or that rule needs changing.
1. **A pane that fits is debited if the opening was altered at all.** An annealed pane was cut to 800 x 1200. Its remake for an opening of 801 x 1200 got 409 `pane_fits`. With `opening_was_altered`, the same remake debited Ann 57.60. Rule 4 says that nobody pays for a pane that fits and can still be used.
2. **A surveyor pays for a house that she never saw, even after a new survey.** Sue corrected an order's width to 810. Ann amended only its address, to "99 Oak", and Sam confirmed it. That opening was 900 wide. Sue was debited 58.32, and passing it to Sam got 409 `not_involved`. Sue also paid when a pane already cut to her 810 was amended to 700 for that house, and remade before its trim. Rule 5 says that nobody pays for a figure that was right.
3. **A typo in a remake can leave the shop paying for good.** An 800 x 1200 pane didn't fit an opening 830 wide, but Cy typed it in as 1200 x 800. The shop was debited 57.60, as `miscut`, in place of Ann. The owner's dispute got 403, and a ruling 409 `not_disputed`.
4. **A wrong trim is debited at the trimmed size.** Ann had a laminated pane of 2000 x 2000, priced at 560.00, trimmed to 200 x 2000 by mistake. The remake at its first size debited her 56.00.
5. **The installer pays when the shop adds a hazard rule.** An annealed bathroom pane was approved and cut, and the shop then added a rule for bathrooms. Remaking it in tempered debited Ann 57.60. She can dispute it.
6. **The debit of someone who has left can't be waived.** Bob's token was revoked, so he couldn't dispute a later debit, and waiving it got 409 `not_disputed`. He would need a new token first.
7. **`OWNER_TOKEN` may be one letter.** With `a`, the server logged a warning, started, and let that token add staff.
8. **`/healthz` says `ok` while nothing can be saved.** It did so while writes got 507 for lack of room, and while they got 503 because the data folder had been replaced.
