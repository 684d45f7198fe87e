# Carving Sent Out

An HTTP service on Postgres for a furniture workshop that sends pieces out to carvers, inlayers and polishers. It numbers a slip for each batch, matches returns to slips, sends faulty pieces back to the stage at fault, lists the next stage's work, and works out piece pay less advances. The owner sees who holds each order's remaining pieces, and how many have to be started again.

## Running it
Build it with `stet release`, which writes out/main. It needs Postgres 14 or later, and creates its tables when it starts. Several copies can share a database. Upgrade all of them before the first correction, fault or cancellation of a kind that the older build lacks. That build can't list a correction that it doesn't know. It doesn't show such a fault's or cancellation's pieces, and can refuse requests about their line with a 500. An older build that's still serving also still pays repairs as new work, where this one gives `holds_repairs`.

    export OWNER_TOKEN=$(openssl rand -hex 16)
    DATABASE_URL=postgres://workshop@localhost/workshop out/main

It listens on 127.0.0.1:8080, unless you set HOST or PORT. If it's called by a domain name, list that in HOSTS. In another shell with the same OWNER_TOKEN:

    api() { curl -s "127.0.0.1:8080$1" -H "Authorization: Bearer $OWNER_TOKEN" ${2:+--json} ${2:+"$2"}; echo; }

    api /artisans '{"name": "Ramesh", "crafts": ["carving"]}'
    api /orders '{"customer": "Hotel Amber", "lines": [{"item": "chair back", "pieces": 12, "stages":
      [{"craft": "carving", "rate": 150}, {"craft": "inlay", "rate": 80.50}, {"craft": "polishing", "rate": 40}]}]}'
    api /artisans/1/advances '{"amount": 500}'
    api /slips '{"line_id": 1, "stage": "carving", "artisan_id": 1, "pieces": 12}'
    api /slips/1/returns '{"accepted": 5, "rework": 2, "written_off": 1, "note": "cut the leaves deeper"}'

    api /orders/1              # Ramesh holds 6, on slips 1 and 2, and 1 has to be started again
    api /work                  # 5 are ready for inlay
    api /artisans/1/account    # he has earned 750, so 250 is due
    api /artisans/1/payments '{"amount": 250}'
    api /lines/1/restarts '{"pieces": 1}'

## Routes
| Route | Body or query | What it does |
|-|-|-|
| `POST /artisans`, `PUT /artisans/:id` | `name`, `crafts` | Adds or edits an artisan. The crafts are `carving`, `inlay` and `polishing` |
| `GET /artisans` | | Lists them, with what's due to each |
| `POST /orders` | `customer`, `lines` | Takes an order. A line has an `item`, `pieces` and its `stages` in order, each with a `craft` and a `rate` |
| `GET /orders` | `open` | Lists orders, with how many pieces are finished, `in_repair`, `to_restart` and `canceled`. An order is open until all are finished or canceled |
| `GET /orders/:id` | | Shows each line's stages, its `holders`, its `in_repair`, its `to_restart` and its `canceled` |
| `GET /work` | `stage`, `order_id` | Lists the pieces that are ready to send |
| `POST /slips` | `line_id`, `stage`, `artisan_id`, `pieces`, and a `rate` if it isn't the stage's | Sends a batch |
| `GET /slips`, `GET /slips/:number` | `artisan_id`, `line_id`, `open` | Lists slips, or shows one |
| `POST /slips/:number/returns` | Any of `accepted`, `rework`, `unworked`, `written_off` | Books a return, and issues a slip for any rework |
| `POST /artisans/:id/returns` | The same, with `line_id`, `stage` and for repairs a `fault_id` | Books a return that has no slip number, on their oldest ordinary slips, or that fault's |
| `GET /slips/:number/returns` | | Lists a slip's returns |
| `POST /slips/:number/corrections` | Either or both of `accepted`, `written_off` | Takes mistyped pieces off a slip's counts, so that they're still out, and takes back their pay |
| `GET /slips/:number/corrections` | | Lists a slip's corrections |
| `POST /lines/:id/spoilage` | `after_stage`, `pieces` | Writes off accepted pieces that were ruined in the workshop |
| `POST /lines/:id/spoilage-corrections` | `after_stage`, `pieces` | Puts pieces that were booked as spoiled by mistake back in the workshop |
| `POST /lines/:id/restarts` | `pieces` | Makes fresh pieces ready for the first stage, in place of those written off |
| `POST /lines/:id/cancellations` | `pieces`, and optionally `fault_id` | Cancels unfinished pieces that the customer no longer wants, or that fault's waiting ones |
| `GET /lines/:id/adjustments` | | Lists a line's spoilage, spoilage corrections, restarts and cancellations |
| `POST /lines/:id/faults` | `after_stage`, `stage`, `pieces`, and optionally `redo_from` | Sets aside pieces in the workshop whose accepted work is faulty |
| `GET /faults`, `GET /faults/:id` | `line_id`, `stage`, `open` | Lists faults, or shows one |
| `POST /faults/:id/slips` | `artisan_id`, `pieces`, and any `rate` | Sends waiting pieces for repair |
| `POST /faults/:id/releases` | `pieces` | Puts waiting pieces back where they were found, after a false alarm |
| `POST /artisans/:id/advances`, `/repayments`, `/payments` | `amount` | Records an advance, an advance that's handed back, or pay |
| `POST /artisans/:id/payment-corrections` | `amount` | Lowers `paid`, to put a mistaken payment right |
| `GET /artisans/:id/account`, `/entries` | | Shows their totals and what's `due`, or lists each earning, sum of cash and correction of those |
| `GET /healthz` | | Says that the server is up, with no token |

Money is in rupees, with up to two places. Slips, returns, adjustments, faults, corrections and cash can have a `note`. A `name`, `customer` or `item` is kept exactly as typed, but one made only of spaces, control characters and Unicode's default-ignorable characters counts as blank, and gets 400.

A list gives up to 100 `items`, or `limit`, and a `next` to pass as `after`. A query name that a list doesn't know, like an unknown field in a body, gets 400 with that name as its `field`, and so does a filter with no value. Bad input gets 400, an unknown id 404, and a request that the books don't allow gets 409 with a `code`.

**Send an `Idempotency-Key` header with each write.** A retry with the same key within a day is then done only once. It gets the first reply, or if that was over 1 MiB, a 409 whose `code` is `already_done`. Without the key, a return or an advance that's sent twice counts twice.

## Repairing accepted work
A fault sets aside pieces that are in the workshop after `after_stage`, finished ones included, and names the `stage` that caused it. Say that 4 inlaid panels turn out to have loose inlay:

    api /lines/1/faults '{"after_stage": "inlay", "stage": "inlay", "pieces": 4, "note": "loose inlay"}'
    api /faults/1/releases '{"pieces": 1}'                 # that one was sound, and is ready for polishing
    api /faults/1/slips '{"artisan_id": 2, "pieces": 3}'   # a repair slip, with the fault's note

A fault is refused with 409 and the first of these that applies:

| `code` | Why |
|-|-|
| `no_such_stage` | The line lacks a stage that's named |
| `wrong_order` | `stage` or `redo_from` is later than `after_stage`, or `redo_from` isn't later than `stage` |
| `not_in_workshop` | Too few are in the workshop after `after_stage` |

It counts its pieces as `waiting`, `still_out`, `repaired`, `written_off`, `released` and `canceled`. While any are waiting or still out, it's open, and they're the line's `in_repair`. Those aren't finished or in `/work`, and can't be spoiled or used for an ordinary slip's correction.

Whoever has accepted pieces on their ordinary slips for that line and stage repairs at 0, unless the slip gives a `rate`. Anyone else needs the craft (`wrong_craft`), and then a rate (`rate_needed`). Sending or releasing more than are waiting gets `not_ready`. A repair slip shows its `fault_id`, and is returned like any other:
- Accepted pieces earn its rate, and go back where they were found. With `redo_from`, they're ready for that stage instead, and pass it and each later one on ordinary slips, paid as usual.
- Rework goes out on another repair slip, unworked pieces wait in the fault again, and written-off ones join `to_restart`.

While an artisan has repairs out for a line and stage, at any rate, each of their returns for it needs a slip's number or a `fault_id`. One with neither gets 409 `holds_repairs`, which comes before `rates_differ` and `more_than_out`.

Holders and lists of slips include repair slips. A stage's `still_out`, `accepted` and `written_off` count only ordinary ones, so with redone work a stage can accept more than were ordered.

## Canceling pieces
    api /lines/1/cancellations '{"pieces": 2, "note": "hotel wants 10"}'

To waste the least work, a cancellation takes first from `to_restart`, then from the pieces that are ready for the first stage, and then from each later stage in turn. The line's `canceled` rises, and its `ordered` stays what was first ordered. Artisans keep their pay, and each stage's `accepted`, `written_off` and `spoiled` stay as they were. If the customer changes their mind, enter a new order.

It's refused whole, with 409 and the first of these that applies:

| `code` | Why |
|-|-|
| `more_than_unfinished` | It's more than `ordered`, less those that are finished or already canceled |
| `not_in_workshop` | It would need pieces that are out on a slip or in repair. The message says how many can be canceled now |

To cancel pieces that are out, book their return first. Any that this finishes can't be canceled.

To cancel faulty pieces, name their fault. Don't release them first, since they'd then count as sound.

    api /lines/1/cancellations '{"pieces": 1, "fault_id": 3}'

That takes only the fault's waiting pieces. They leave `in_repair`, and join both the line's `canceled` and the fault's. Only such a cancellation's record shows a `fault_id`. A fault that isn't this line's gets 404, and the only 409 is `not_ready`, for more than are waiting.

**A cancellation has no correction, and it can stop a mistyped return or spoilage from being corrected.** Those corrections need their pieces to be in the workshop or in `to_restart` still, and a cancellation takes from both. So put any mistake on the line right before you cancel.

## Putting a mistake right
A correction is a new record, and the mistake stays in the history. If 50 were typed as accepted for 5, correct 45. They're then still out on the slip, to be returned as usual, and the artisan's `earned` falls by the slip's rate for each. Their entries gain an `earning_correction`, or for a payment a `payment_correction`. Both show an amount that was taken off, with no sign.

A slip's correction is refused whole, with 409 and the first of these that applies:

| `code` | Why |
|-|-|
| `more_than_booked` | Either count is more than the slip now shows |
| `not_in_workshop` | Fewer than `accepted` pieces are ready for the next stage, or finished if this is the last. For a repair slip, fewer are where its fault's repaired pieces go |
| `not_written_off` | The line's `to_restart` is less than `written_off` |
| `already_paid` | `earned` would fall below `paid` |

A payment correction of more than `paid` gets `more_than_paid`. Rework, unworked pieces, restarts, cancellations and releases have no correction.

**Pieces aren't told apart, so a correction goes by the counts alone.** If a slip's own pieces have moved on, or been spoiled, replaced or canceled, it can still be corrected while enough of the line's other pieces are waiting in the same place. So check that it's the right slip, most of all for a repair with `redo_from`, whose pieces can then be released past the stages that they were to redo.

If pay was really handed over for a mistyped return, correct the payment, book that cash as an advance, and correct the slip. Say that Ramesh was paid in full for 10 pieces at 150, and only 8 had come back:

    api /artisans/1/payment-corrections '{"amount": 300}'   # paid is 1,200
    api /artisans/1/advances '{"amount": 300}'              # he still has that cash
    api /slips/1/corrections '{"accepted": 2}'              # earned is 1,200, and later work covers the 300

### Mistyped spoilage
If 50 were spoiled for 5, correct 45:

    api /lines/1/spoilage-corrections '{"after_stage": "carving", "pieces": 45}'

They leave `to_restart` for the workshop after that stage, and the stage's `spoiled` falls. The line's adjustments gain a `spoilage_correction`, and nobody's account changes. It's refused whole, with 409 and the first of these that applies:

| `code` | Why |
|-|-|
| `no_such_stage` | The line lacks that stage |
| `more_than_booked` | It's more than the stage's `spoiled` |
| `not_written_off` | It's more than the line's `to_restart` |

**This goes by the counts alone too.** If the spoiled pieces have already been restarted or canceled, it's still allowed while enough of the line's other losses are in `to_restart`, and it takes those in their place. Nor can it tell real spoilage from mistyped. So check that the pieces are on the shelf and sound, since they're then ready for the next stage, or finished. A mistaken correction is put right by new spoilage.

## What's proved
The rules below are proved of the code in src/rules/, which changes one slip, line, fault or account in memory. The proofs have three limits.
- **They're about counts, since pieces aren't told apart.** So after a correction, one piece's acceptance can stand in for another's. "Putting a mistake right" says when that matters.
- **They don't cover the routes or the SQL,** apart from what's under "Requests" below. It isn't proved that a request loads and saves the right rows, gives a rule the right pieces, rate or amount, or updates a slip, its line, its fault and its artisan's account together. The next two sections say how that's checked.
- **They don't rule out a 500.** A request gets one, and saves nothing, if the saved counts of a line, its slips and its faults don't add up.

**Lines and slips**
- A piece moves on only after its previous stage is accepted: no more are past a stage than it has accepted, counting those in repair. A line sends pieces exactly when that many are ready for the stage.
- The pieces sent on a slip always equal those returned, written off and still out. A slip refuses a return exactly when it's for more than are out. Pieces for rework make a new batch, for the same stage and rate.
- Every piece that was ordered is ready for a stage, out, in repair, finished, to be started again or canceled. A line's `to_restart` is just the pieces that were lost and haven't been replaced or canceled.
- Spoilage is refused exactly when the line lacks that stage or has too few in the workshop after it. A restart is refused exactly when it's for more than `to_restart`.
- A spoilage correction moves just its pieces from `to_restart` to the workshop after its stage. It's refused exactly when the line lacks that stage, or it's for more than the stage's `spoiled` or than `to_restart`. Only spoilage and its correction change a stage's `spoiled`, each by just its pieces.
- Each change to a line moves just the pieces that it names. None changes its stages, its rates or how many were ordered, and only a slip's correction lowers a stage's `accepted`.
- A return with no slip number is split among the slips that were found, in order and with accepted pieces first. No piece is dropped or counted twice.
- A saved line is loaded unchanged if its counts add up and no stage was skipped, and otherwise it's refused.

**Cancellations**
- A cancellation adds just its pieces to the line's `canceled`, and nothing else changes that total. It doesn't touch pieces that are finished or out, or any stage's `accepted`, `written_off` and `spoiled`.
- With no fault, it's refused exactly when it's for more than `to_restart` and the ready pieces together. It takes from a stage only once `to_restart` is 0 and none are ready for an earlier stage, and it leaves those in repair alone.
- With a fault, it takes only waiting pieces, and the fault refuses it exactly when too few are waiting. They join the fault's `canceled`, which nothing else changes. What's ready and `to_restart` stay as they were. That the fault is this line's is only tested, and checked by Postgres.
- A canceled piece is never offered as work or started again, even in exchange for another. The pieces that were canceled from each stage, from the faults found after each, and from `to_restart` are counted apart, and none of those counts ever falls.

**Faults and repairs**
- A fault's pieces always equal those waiting, still out, repaired, written off, released and canceled. They can be sent, released or canceled exactly when they're waiting, and a repair is for the stage at fault.
- A fault is refused exactly when the line lacks a stage that it names, those are in the wrong order, or too few are in the workshop.
- Pieces leave repair only when they're accepted, written off, released or canceled. Released and repaired ones go back where they were found. With `redo_from`, repaired ones go to that stage instead, and have to be accepted there again, unless the repair is corrected.
- A fault, a release, and a repair's return or correction leave every stage's `still_out`, `accepted` and `written_off` alone.
- A repair's rate is the one that was given, or else 0. An artisan is refused exactly when they didn't do the work, and either lack the craft or weren't given a rate. Finding out whether they did it is only tested.

**Pay and corrections**
- A return earns the rate for each accepted piece, and nothing for the others. Only a slip's correction lowers what an artisan has earned, by the rate for each accepted piece that it takes back.
- What's due is earnings, less earlier payments and advances that weren't handed back, and never below 0. A payment is refused exactly when it's more than that, and a repayment when it would bring the repayments above the advances.
- Only a payment correction lowers what was paid, by just its amount. It's refused exactly when that's more than was paid.
- A slip's correction makes its pieces still out again, on the slip and at its stage or in its fault. It's refused exactly when the slip shows too few, the line has too few in the workshop or to be started again, or earnings would fall below what was paid.

**Requests.** These are proved of the routes. They're about which rules a request uses, so they wouldn't notice SQL that changed the books directly.
- Every route but /healthz requires a staff role.
- Only a slip's correction uses the rules that lower earnings, a stage's `accepted` or a fault's `repaired`. It uses each at most once, for the pieces that it took off the slip, and at that slip's rate. It lowers `accepted` only at an ordinary slip's own stage, and `repaired` only for a repair slip.
- A return with no slip number or fault is never booked if a repair is among the open slips that were found for its artisan, line and stage. Finding them is only tested.
- Only a return, a release or a cancellation uses the rules that take pieces out of repair.
- Only a cancellation uses the rules that cancel pieces, and only a spoilage correction the one that lowers `spoiled`. If either succeeds, it has used its rule once, for the pieces that it names, and asked for a record of as many. A cancellation that names a fault never uses the rule that cancels sound pieces.
- Whatever a route does to a line between loading and saving it, none of its counts of canceled pieces falls.
- Canceling, spoilage and its correction, finding a fault, releasing its pieces and sending them for repair never use the function that updates an account.
- Each try at a request updates a line, a fault or an account only once, however many slips it covers.
- A slip is shown with the counts and the rate that were loaded, and a fault with its counts. Both add up. An account is shown with its totals, and what's due from them.

## What's checked at run time
Postgres checks these before each commit, whichever program wrote it. The rules are in src/database.stet, and a test has each of them refuse a bad write.
- Slips and lines add up. Each stage has just the pieces that the one before passed on or that a repair sent back to it, less those canceled there, and the finished pieces are those that the last stage passed on.
- A stage's counts agree with its ordinary slips, and its `spoiled` with its spoilage less its spoilage corrections. A slip's agree with its returns less its corrections, and restarts with their records.
- A line's `canceled` equals the pieces in its cancellations. Those that were canceled at its stages and in its faults are no more than that, and no stage's count of them falls. Only a cancellation names a fault, and only one of its own line's.
- A fault adds up, and agrees with its repair slips, its releases and its cancellations. Its stages are the line's, and in order, and its slips are for its line and the stage at fault.
- A line's pieces that are in repair, lost or canceled in repair, or sent to redo a stage agree with its faults.
- Every piece that's booked as rework is on a rework slip, for the same line, stage, artisan, rate and fault.
- An artisan's earnings agree with their slips, and their account with its entries. A new earning is at the rate of one of their own slips.
- A correction of accepted pieces has one `earning_correction`, for those pieces at its slip's rate, and no such entry is without its correction.
- A payment was due, and isn't corrected in the transaction that adds it. What's paid is never below zero or above what's earned, and repayments are never more than advances.
- No return, adjustment, entry, correction or release is changed or deleted. No slip, stage or fault is deleted or has its terms changed, and a line keeps its order and its number of pieces.

If the stored counts already break one of these, a build that adds it won't start until they're put right. The rules about new and changed rows don't look back at older ones.

## What's only tested
- Loading and saving. That each request is booked on the right slip, line, fault and artisan, with the pieces, rate or amount that it gave, and that an artisan's slips are found oldest first.
- Sending new work only to an artisan of that craft, and the limits on what a request may hold. Every Unicode character is tried as a name.
- Which `code` a refusal has, and which comes first.
- The owner's view, an order's totals, whether it's open, and the lists with their filters and pages. That every list refuses an unknown query name, and a filter with no value.
- That books from before corrections, faults, cancellations or spoilage corrections open with the same figures and names.
- That only the owner's token gives the staff role, and that a stranger's replies don't depend on the books.
- Races, and retries after a crash.

Two tests compare the server with a model that follows each piece, one of them on several orders whose stages come in any order. A search sends generated requests and fails at any 500, and a script runs two built servers on one database.
