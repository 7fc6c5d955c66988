# Glass Order Verifier

Replacement glass is cut to size, so when a pane doesn't fit, somebody has to pay for another. This HTTP service keeps a glass shop's orders, and settles who that is.

An installer submits an opening's measurements, and a surveyor confirms or corrects them. The shop then approves the order and cuts the pane, in safety glass if the opening is a hazard. If the pane has to be remade, the service debits whoever was responsible. They can dispute that, and the shop's owner has the last word.

## Running it
You need Stet to build it, and the example also uses curl and Python 3. Run these commands in bash, from the project's folder. The first build takes a few minutes.

    stet build
    export OWNER_TOKEN=$(python3 -c 'import secrets; print(secrets.token_hex(16))')
    tmp/main > server.log 2>&1 &
    curl -s --retry 10 --retry-connrefused 127.0.0.1:8080/healthz; echo    # waits until it's listening

The service listens on 127.0.0.1:8080, unless you set `HOST` or `PORT`. It keeps its data in data/, unless you set `DATA` to another folder. The shop's owner signs in with `OWNER_TOKEN`, and gives everyone else a token.

This example takes a door from its submission to a remake, on a service that has no data yet. Ann orders a pane 800 mm wide, Sue confirms that, and Cy cuts it. The opening turns out to take 820 mm.

    call() { curl -s -X "$2" "127.0.0.1:8080$3" -H "Authorization: Bearer $1" ${4:+--json} ${4:+"$4"}; echo; }
    field() { python3 -c "import json, sys; print(json.load(sys.stdin)['$1'])"; }
    door() {
      echo '{"glass": "tempered", "opening": {"kind": "door", "size": {"width_mm": '$1', "height_mm": 2000},
        "location": {"address": "1 Elm St", "setting": "ordinary", "sill_mm": 50, "door_distance_mm": 0}}}'
    }

    ANN=$(call $OWNER_TOKEN POST /people '{"name": "Ann", "role": "installer"}' | field token)
    SUE=$(call $OWNER_TOKEN POST /people '{"name": "Sue", "role": "surveyor"}' | field token)
    CY=$(call $OWNER_TOKEN POST /people '{"name": "Cy", "role": "staff"}' | field token)
    call $CY PUT /hazard-rules '{"revision": 0, "rules": [{"name": "door", "kind": "door"}, {"name": "low", "max_sill_mm": 800}]}'

    ID=$(call $ANN POST /orders "$(door 800)" | field id)
    call $SUE POST /orders/$ID/confirm '{"revision": 1}'
    call $CY POST /orders/$ID/approve '{"revision": 2}'
    call $CY POST /orders/$ID/cut '{"revision": 3}'
    call $CY POST /orders/$ID/remake '{"revision": 4, "details": '"$(door 820)"', "measured_pane": {"width_mm": 800, "height_mm": 2000}}'
    call $ANN GET /debits/$ID

The last reply is Ann's debit. Its `cause` is `mismeasured`, since the wrong width was hers, and its `amount` is 192.00, the price of the wasted pane. Run `kill %1` to stop the service.

## Routes
"The shop" is staff and the owner. An installer sees only their own orders.

| Route | Who | Body |
|-|-|-|
| `POST /people` | owner | `name`, and `role`: installer, surveyor or staff. The reply has their token, which is shown just once |
| `POST`, `DELETE /people/:id/token` | owner | None. These replace and revoke a token |
| `GET /people` | the shop | |
| `PUT /hazard-rules` | the shop | `revision`, `rules` |
| `GET /hazard-rules` | everyone | |
| `POST /orders` | installer | The order's details: `opening` and `glass` |
| `GET /orders?stage=`, `/orders/:id` | everyone | |
| `GET /orders/:id/history` | whoever may see the order | |
| `POST /orders/:id/amend` | its installer, the shop | `revision`, `details` |
| `POST /orders/:id/readdress` | its installer, the shop | `revision`, `address` |
| `POST /orders/:id/confirm` | surveyor | `revision` |
| `POST /orders/:id/correct` | surveyor | `revision`, `opening` |
| `POST /orders/:id/approve`, `/cut` | the shop | `revision` |
| `POST /orders/:id/remake` | the shop | `revision`, `details`, `measured_pane`, and optionally `opening_was_altered` |
| `GET /debits/:id` | its payer, its former payers, the shop | A debit has the id of the order that was remade |
| `GET /accounts/:id`, `/accounts/:id/debits` | that payer, the shop | The id is a person's, or `shop` |
| `POST /debits/:id/dispute` | its payer | `reason` |
| `GET /disputes` | owner | It lists those that aren't settled |
| `POST /debits/:id/ruling` | owner | `ruling`: upheld, waived or passed. Only passed has `to`, a person's id or `shop` |
| `GET /healthz` | no token needed | |

- An opening's `kind` is window or door. Its `setting` is ordinary, bathroom, stairway, balcony, poolside or overhead. Its `address` has up to 500 characters, and can't be blank. Its `size` is that of the glass that it takes, at 1 to 20,000 mm a side. `sill_mm` is the glass's height above the floor, and `door_distance_mm` is how far it is from the nearest door.
- Each step names the `revision` that its sender looked at, and is refused if the order has changed since. So record a cut just before making it.
- The hazard rules have a `revision` too, which `GET` and `PUT` show beside `rules`. A `PUT` names the one that its sender looked at, or 0 while `GET` still gets 404. Any but the latest gets 409 `stale_revision`. Each list that's accepted raises it by one, even if it's the same list.
- A list takes `from`, which is the previous page's `next`, and a `limit` of 1 to 200, which is 50 if it's left out. A page of very large rows may end sooner, so follow `next` until there is none.
- A write may have an `Idempotency-Key` header, which makes it safe to retry for a day. A repeat gets 409 `already_done` in place of the first reply if that had a token, or if memory was too short to keep it.
- An error is `{"error": code, "message": text}`. src/refusal.stet lists the shop's reasons for a 409.
- An installer may have 10,000 orders waiting for a survey, and the shop 100 hazard rules.
- An installer may make 1,000 amendments and readdresses in each UTC day, counted together over all their orders. A further one that would otherwise be accepted gets 409 `too_many_changes`. Refusals, and retries under the same `Idempotency-Key`, don't count.

## The shop's rules
**Stages.** An order is `submitted`, `surveyed`, `approved`, `cut`, and perhaps `remade`. An amendment or a correction withdraws its approval, and an amendment to the opening needs a new survey, even if only the address differs. Any step with a remade order gets 409 `already_remade`, unless it gets `stale_revision` first.

**Mending an address.** `readdress` is for a slip in the address of the same opening. The order takes the address just as it was sent, and keeps its stage, surveyor, measurers and pane. An order that it replaces isn't touched. It gets the first 409 that applies: `stale_revision`, `already_remade`, `unchanged` for the very same address, or `frozen` for a cut tempered unit.

**Measurers.** Width and height are two measurements. An order's `width_measurer` and `height_measurer` are each whoever last supplied a different figure for that side. Repeating or confirming a figure changes nothing. Its `pane` takes both of them when it's first cut, and at a later cut only that of a side that's cut to another length.

**Amending to another address.** Whoever amends an order to an address that differs at all offers its figures for another opening. They become the measurer of both sides, on the order and at once on any pane that it has. For staff and the owner, that's the shop.

**Hazard zones.** A rule has a `name`, and any of `kind`, `setting`, `max_sill_mm`, `max_door_distance_mm` and `min_area_cm2`. An opening is in a hazard zone if it meets all of the conditions of any one rule. Limits are inclusive, and a door is always at a door. Such an opening needs tempered or laminated glass, both to be approved and to be cut. Nothing is approved until the shop has supplied its rules.

**After cutting.** A tempered unit's order is frozen, including its address. An annealed or laminated one can still be changed, in the same glass and to no larger a size, and then goes through its stages again to be trimmed. Anything else means a remake.

**Remakes.** Staff measure the pane, and give the details that are needed now, with the opening's real size. That closes the order, opens a replacement that has to be approved in its turn, and makes one debit. A pane fits if each side is within 5 mm of the opening's.

| What was found (the first that applies) | Cause | Who pays |
|-|-|-|
| The pane fits, but the glass changes, or a tempered unit's kind or location does | `change` | The order's installer |
| The pane fits, even if the opening was altered | | It's refused. An annealed or laminated order can be amended to another kind or location |
| A side is more than 2 mm from the size that it was cut to | `miscut` | The shop |
| The opening was altered after it was measured | `change` | The order's installer |
| Otherwise | `mismeasured` | The pane's measurer of the side on which it's furthest from the opening, as measured. In a tie, that's the width |

If a side of the replacement is new, the shop is that side's measurer until someone changes it.

**Histories.** An order's history has an entry for each revision, oldest first, with `revision`, `step`, `by`, `at`, and the order's `stage` and `details` just after that step. A `step` is submit, amend, readdress, confirm, correct, approve, cut or remake, and a replacement's history begins with replace. `by` is a person's id, or `owner`.

**Prices.** A square meter costs 60.00 in annealed glass, 120.00 in tempered and 140.00 in laminated, rounded up to a cent for each pane. A debit is the price of the wasted pane, along with as much of what was trimmed off as the opening needs. Whatever the cause, each side is priced at the opening's length, but no shorter than the pane's last cut and no longer than its first. The debit's `cut_to` is the last cut.

**Disputes.** A debit's payer may dispute it, unless they have before or it's the shop's. The owner upholds it, waives it, which takes it out of the account's `total`, or passes it to one of these, whether or not their token has been revoked:
- The shop.
- The remade order's installer.
- For `mismeasured`, a surveyor who is the pane's measurer of a side that didn't fit.
- For a `change`, a surveyor who took part in the remade order, or in one that it replaces, however far back. They took part if they confirmed or corrected it, or if it or its pane names them.

The present payer gets 409 `already_payer`, and any other id `not_involved`. A debit that's passed is the same debit in another account, and has no `dispute` until its new payer opens one. Its `passes` list each move, oldest first, with `from`, `to`, `at` and the dispute's `reason`.

## Limits
Some debits can be unfair, because the service knows only what people type in:
- A `change` is always debited to the installer, who can dispute it. The service can't tell a slip, even the shop's or a surveyor's, from a customer's change of mind, so the owner judges that from the history.
- A remake that a new hazard rule forces is a `change` too, and so is debited to the installer.
- A mistyped `measured_pane` can look like a miscut, and debit the shop for good. Nobody can dispute the shop's debit, so the owner can't pass it on or waive it.
- Changing the address by a readdress, a correction or a remake makes nobody a measurer, since the service can't tell a slip from another house. So a figure that's carried to another house in one of those ways is still debited to whoever gave it, who can dispute it.
- A cut tempered unit's address can't be mended. Changing it takes a remake.
- A broken or lost pane that fitted isn't remade. The installer submits a new order.

Disputes have two limits:
- A payer whose token is revoked needs a new one before their debit can be disputed, and so before it can be waived.
- A former payer can still read a debit, including the next payer's dispute.

Whoever runs the service should know these:
- A short `OWNER_TOKEN` gets only a warning in the log, so make a long random one, as the example does.
- `/healthz` says `ok` even while writes fail, as they do when the memory or the disk is full.
- If the journal in the data folder is cut short after a crash, as by a copy that didn't finish, it still opens, without what was lost.
- Histories are kept in memory with the rest of the data, and grow over time. The daily limit only slows how fast an installer adds to them, and surveyors and the shop have none.

## Older data
Data that an earlier release saved still opens. Back it up first, since the earlier release may not be able to open it afterward. Where it lacks something that's kept now, it's read like this:
- An order or a pane that has a single `measurer` has that one for both sides.
- An order that was amended to another address before that moved the blame keeps the measurers that it had.
- A pane that has no record of its first cut counts as first cut at its saved size.
- An order that has no history begins one with an `earlier` entry, which shows it as it was saved, and has no `by` or `at`. A surveyor counts as having taken part in it only if it or its pane still named them then, and goes on counting after a later step takes their name off.
- Hazard rules that have no revision are at revision 1.
- A debit that was saved before debits could be passed on has no passes.
- An installer's daily count leaves out the steps that were saved before there was a limit.

## What's proved
A promise that's proved holds for every request, and not just for those that a test tried. `stet prove` checks them all, and `stet prove --list-claims` prints their exact wording.

### The main promises
These six are proved for every route, and are checked again before each change is saved.

1. **A hazard zone is never approved or cut without safety glass.** That goes by the hazard rules at that moment, so a new rule doesn't recall a pane that's already cut.
2. **Nothing is cut unless a surveyor checked the opening and the shop approved those very details.** The address is the exception. Mending it keeps the survey and the approval, even if it then names another house.
3. **Once a tempered unit is cut, its order's details never change.** Any other cut pane can be trimmed, but its order can't ask for a larger size or another kind of glass.
4. **A remake is debited once, to whoever was responsible.** An order is remade at most once, and its replacement and its one debit are saved with it. The cause, the first payer and the amount are as under Remakes and Prices above. A pane that fits is debited only if the glass changes, or a tempered unit's kind or location does.
5. **Each side is the responsibility of whoever supplied its figure.** A pane keeps a side's measurer until that side is trimmed. The exception is an amendment to another address, whose sender answers for both sides of the order and of its pane.
6. **A debit is never removed, and its amount never changes.** It moves only by the owner's ruling on an open dispute, and only to someone who's listed under Disputes above. Each move is recorded, and nobody disputes a debit twice.

### The rest
These are also proved for every route, and checked before each change is saved:
- People change only what their role allows, and no installer changes another's order. No order or person is removed, and nobody's role changes.
- Each change to an order raises its revision and adds one true entry to its history, which is never changed or removed. This proof doesn't tell `amend` from `readdress` when only the address of an unsurveyed order changes.
- A step that's recorded as `readdress` changes nothing in its order but the address and the revision, and doesn't debit it.
- A surveyor still counts as having taken part in an order after a later step takes their name off it.
- An installer's amendments and readdresses are counted exactly, and no more than 1,000 are accepted in a UTC day.

These are proved of the functions that do today's routes' work. They don't cover reading the request or sending the reply, or a route that's added later.
- A write to an order, a dispute or the hazard rules is accepted exactly when it meets the rules above and any revision that it names is the latest. It saves what was sent, and changes no unrelated record. The store can still refuse it for a revoked token, the limit on waiting orders, full memory, or a disk that's full or failing.
- An installer is shown only their own orders and those orders' histories. An installer or a surveyor is shown only their own account, and only debits that are or once were theirs. Asking for any other gets the same 404 as if it didn't exist. Only the owner is shown the list of disputes.
- The reply to an installer's write to an order or a dispute gives away nothing about anyone else's orders, debits, disputes or daily count. This doesn't cover how long the reply takes, or a new order's id, which the store makes from the time and a counter.
- An account adds up to exactly its payer's debits, split by whether they were waived.

The functions that decide blame and hazards are also proved not to do these kinds of harm:
- A size that was right to within 3 mm is never blamed as mismeasured, and a surveyor is a debit's first payer only for a wrong figure of their own.
- A debit is never passed to another order's installer, or to a member of staff personally. One for a wrong size is never passed to a surveyor whose sides fit.
- Making a pane lower, larger or nearer to a door never takes it out of a hazard zone.

All of the proofs take the store and sign-in on trust, and some assume that the data was saved by this program. Nothing can check that the measurements which people type in are true, which is what disputes are for.

## What's only tested
`stet test --scripts` runs the tests. They try each of these, but not for every request:
- What the service acknowledged survives a crash or a failing disk, and requests that race are taken one at a time.
- A retry under the same `Idempotency-Key` isn't saved or counted twice.
- A token stops working once it's replaced or revoked, even for a write that has already signed in. Only the shop can list people.
- Each route passes on its request, and shows each saved field in the right place. Reads don't panic, and nor does saving the hazard rules.
- A refused request gets the right error, and a bad body gets 400.
- A survey is kept when only the glass changes, or when a replacement is for the same opening.
- Each kind of glass has the right price for a square meter.
- A list or a history is in order and leaves nothing out, and its pages give nothing away.
- Data from earlier releases is read as under Older data above.

The limit on waiting orders isn't proved, but is checked on every write.
