# Carving Sent Out

This is an HTTP service for a furniture workshop that sends pieces out to carvers, inlayers and polishers. Each batch goes out on a numbered slip. The service matches returns to slips, sends faulty pieces back, lists the next stage's work, and works out piece pay less advances. The owner sees who holds each order's remaining pieces, and how many have to be started again.

## Running it
Build it with `stet release`, which writes out/main. It needs Postgres 14 or later, and creates its tables when it starts.

    export OWNER_TOKEN=$(openssl rand -hex 16)
    DATABASE_URL=postgres://workshop@localhost/workshop out/main

It listens on 127.0.0.1:8080, unless you set HOST or PORT. If it's called by a domain name, list that in HOSTS.

## Following an order
The examples on this page run in order, on empty books. Open another shell with the same OWNER_TOKEN, and define `api`:

    api() { curl -s "127.0.0.1:8080$1" -H "Authorization: Bearer $OWNER_TOKEN" ${2:+--json} ${2:+"$2"}; echo; }

A hotel orders 12 chair backs. Ramesh takes an advance, is sent all 12 to carve, and brings some back:

    api /artisans '{"name": "Ramesh", "crafts": ["carving"]}'
    api /orders '{"customer": "Hotel Amber", "lines": [{"item": "chair back", "pieces": 12, "stages":
      [{"craft": "carving", "rate": 150}, {"craft": "inlay", "rate": 80.50}, {"craft": "polishing", "rate": 40}]}]}'
    api /artisans/1/advances '{"amount": 500}'
    api /slips '{"line_id": 1, "stage": "carving", "artisan_id": 1, "pieces": 12}'
    api /slips/1/returns '{"accepted": 5, "rework": 2, "written_off": 1, "note": "cut the leaves deeper"}'

    api /orders/1              # Ramesh holds 6, on slips 1 and 2, and 1 has to be started again.
    api /work                  # 5 are ready for inlay.
    api /artisans/1/account    # He has earned 750, so 250 is due.

The owner pays him, replaces the ruined piece, and has Suresh inlay the 5 that were accepted:

    api /artisans/1/payments '{"amount": 250}'
    api /lines/1/restarts '{"pieces": 1}'
    api /artisans '{"name": "Suresh", "crafts": ["inlay"]}'
    api /slips '{"line_id": 1, "stage": "inlay", "artisan_id": 2, "pieces": 5}'
    api /slips/3/returns '{"accepted": 5}'

**Send an `Idempotency-Key` header with each real write.** Without one, a return or an advance that's sent twice counts twice. A retry with the same key within a day gets the first reply, or 409 `already_done` if that was over 1 MiB. A different request with a used key gets 409 `key_reused`. A write that's refused doesn't use up its key.

## Repairing accepted work
A fault sets aside pieces that are in the workshop after `after_stage`, finished ones included, and names the `stage` that caused it. Say that 4 of Suresh's pieces seem to have loose inlay:

    api /lines/1/faults '{"after_stage": "inlay", "stage": "inlay", "pieces": 4, "note": "loose inlay"}'
    api /faults/1/releases '{"pieces": 1}'                 # That one was sound after all.
    api /faults/1/slips '{"artisan_id": 2, "pieces": 2}'   # Slip 4 is a repair, with the fault's note.
    api /slips/4/returns '{"accepted": 2}'                 # 4 are ready for polishing, and 1 is waiting.

While a fault has pieces `waiting` or `still_out`, it's open, and they're the line's `in_repair`. They aren't finished or in `/work`, and can't be spoiled or used for an ordinary slip's correction.

Whoever has accepted pieces on their ordinary slips for that line and stage repairs at 0, unless the slip gives a `rate`. Anyone else needs the craft and a rate. Accepted pieces go back where they were found. With `redo_from`, they pass that stage and each later one again, on ordinary slips that are paid as usual. Rework goes out on another repair slip, unworked pieces wait in the fault again, and written-off ones join `to_restart`.

While an artisan has repairs out for a line and stage, each of their returns for it needs a slip's number or a `fault_id`. Holders and lists of slips include repair slips, but a stage's `still_out`, `accepted` and `written_off` count only ordinary ones. With redone work, a stage can accept more than were ordered.

## Putting a mistake right
A correction is a new record, and the mistake stays in the history. Correcting a slip makes its pieces still out again, and takes back the slip's rate for each accepted one. If that pay was really handed over, correct the payment and book the cash as an advance first:

    api /artisans/2/payments '{"amount": 402.50}'             # Suresh is paid for 5, but he kept 1.
    api /artisans/2/payment-corrections '{"amount": 80.50}'   # He has now been paid 322.
    api /artisans/2/advances '{"amount": 80.50}'              # Later work will cover this cash.
    api /slips/3/corrections '{"accepted": 1}'                # He has now earned 322.

His entries gain a `payment_correction` and an `earning_correction`, which show the amounts that were taken off, with no sign. Rework, unworked pieces, restarts, cancellations and releases have no correction.

Spoilage writes off accepted pieces that were ruined in the workshop. Correcting it moves them from `to_restart` back to the workshop. Neither changes anyone's pay.

    api /lines/1/spoilage '{"after_stage": "inlay", "pieces": 3}'
    api /lines/1/spoilage-corrections '{"after_stage": "inlay", "pieces": 2}'   # Only 1 was ruined.

**Pieces aren't told apart, so a correction goes by the counts alone.** If its own pieces have moved on, or been spoiled, replaced or canceled, it's still allowed while enough of the line's others are in the same place, and it takes those instead.
- Check that it's the right slip, most of all for a repair with `redo_from`, whose pieces can then be released past the stages that they were to redo.
- Check that spoiled pieces are really on the shelf and sound, since they're then ready for the next stage, or finished.

## Canceling pieces
To waste the least work, a cancellation takes first from `to_restart`, and then from the pieces that are ready for each stage in turn. With a `fault_id`, it takes only that fault's waiting pieces, and its record shows the fault. Don't release faulty pieces to cancel them, since they'd then count as sound.

    api /lines/1/cancellations '{"pieces": 1, "note": "hotel wants 10"}'   # This takes the ruined one.
    api /lines/1/cancellations '{"pieces": 1, "fault_id": 1}'              # This closes the fault.

The line's `canceled` rises, while its `ordered`, each stage's `accepted`, `written_off` and `spoiled`, and everyone's pay stay as they were. To cancel pieces that are out, book their return first. Any that this finishes can't be canceled. If the customer changes their mind, enter a new order.

**A cancellation has no correction, and it can stop a mistyped return or spoilage from being corrected,** because it takes the pieces that those need. So put any mistake on the line right before you cancel.

## Routes
| Route | Body or query | What it does |
|-|-|-|
| `POST /artisans`, `PUT /artisans/:id` | `name`, `crafts` | Adds or edits an artisan. The crafts are `carving`, `inlay` and `polishing` |
| `GET /artisans` | | Lists them, with what's due to each |
| `POST /orders` | `customer`, `lines` | Takes an order |
| `GET /orders` | `open` | Lists orders. One is open until all of its pieces are finished or canceled |
| `GET /orders/:id` | | Shows each line's totals, stages and `holders` |
| `GET /work` | `stage`, `order_id` | Lists the pieces that are ready to send |
| `POST /slips` | `line_id`, `stage`, `artisan_id`, `pieces`, and a `rate` if it isn't the stage's | Sends a batch |
| `GET /slips`, `/slips/:number` | `artisan_id`, `line_id`, `open` | Lists slips, or shows one |
| `POST /slips/:number/returns` | Any of `accepted`, `rework`, `unworked`, `written_off` | Books a return, and issues a slip for any rework |
| `POST /artisans/:id/returns` | The same, with `line_id`, `stage` and for repairs a `fault_id` | Books a return that has no slip number, on their oldest ordinary slips, or that fault's |
| `POST /slips/:number/corrections` | Either or both of `accepted`, `written_off` | Corrects a mistyped return |
| `GET /slips/:number/returns`, `/corrections` | | Lists a slip's returns, or its corrections |
| `POST /lines/:id/spoilage`, `/spoilage-corrections` | `after_stage`, `pieces` | Books spoilage, or takes it back |
| `POST /lines/:id/restarts` | `pieces` | Makes fresh pieces ready for the first stage, in place of those written off |
| `POST /lines/:id/cancellations` | `pieces`, and optionally `fault_id` | Cancels unfinished pieces |
| `GET /lines/:id/adjustments` | | Lists a line's spoilage, spoilage corrections, restarts and cancellations |
| `POST /lines/:id/faults` | `after_stage`, `stage`, `pieces`, and optionally `redo_from` | Sets faulty pieces aside |
| `GET /faults`, `/faults/:id` | `line_id`, `stage`, `open` | Lists faults, or shows one |
| `POST /faults/:id/slips` | `artisan_id`, `pieces`, and any `rate` | Sends waiting pieces for repair |
| `POST /faults/:id/releases` | `pieces` | Puts waiting pieces back where they were found |
| `POST /artisans/:id/advances`, `/repayments`, `/payments`, `/payment-corrections` | `amount` | Records an advance, one that's handed back, pay, or pay that was entered by mistake |
| `GET /artisans/:id/account`, `/entries` | | Shows their totals and what's `due`, or lists the entries behind them |
| `GET /healthz` | | Says that the server is up, with no token |

Money is in rupees, with up to two places. Slips, returns, adjustments, faults, corrections and cash can have a `note`. A `name`, `customer` or `item` is kept exactly as typed, but is refused if it has only spaces, control characters and Unicode's default-ignorable characters. A list gives up to 100 `items`, or `limit`, and a `next` to pass as `after`. NOTES.md has the other limits and the finer rules.

### Refusals
Bad input gets 400. That includes an unknown name in a body or a list's query, and a filter with no value, and the reply's `field` names it. An unknown id gets 404, and so does a cancellation that names another line's fault. A request that the books don't allow is refused whole, with 409 and the first `code` that applies:

| Request | Its codes, in order |
|-|-|
| A slip | `wrong_craft`, `no_such_stage`, `not_ready` |
| A return | With no slip number, `holds_repairs` and `rates_differ`. Then `more_than_out` and `account_full` |
| A slip's correction | `more_than_booked`, `not_in_workshop`, `not_written_off`, and `already_paid` if `earned` would fall below `paid` |
| Spoilage | `no_such_stage`, `not_in_workshop` |
| A spoilage correction | `no_such_stage`, `more_than_booked`, `not_written_off` |
| A restart | `not_written_off` |
| A cancellation | `more_than_unfinished`, and `not_in_workshop` if it would need pieces that are out or in repair. With a `fault_id`, only `not_ready` |
| A fault | `no_such_stage`, `wrong_order`, `not_in_workshop` |
| A repair slip | `wrong_craft`, `rate_needed`, `not_ready` |
| A release | `not_ready` |
| Cash | `account_full` for an advance, `more_than_advanced` for a repayment, `more_than_due` for a payment, and `more_than_paid` for its correction |

`not_ready` means that too few are ready for the stage or waiting in the fault, and `not_written_off` that too few are in `to_restart`. `not_in_workshop` means that too few are in the workshop after the stage, or for a repair's correction, where its fault's repaired pieces go. `wrong_order` means that `stage` or `redo_from` is later than `after_stage`, or that `redo_from` isn't later than `stage`.

## Upgrading
Several copies can share a database. Upgrade all of them before the first correction, fault or cancellation of a kind that the older build lacks. That build can't list such a correction, doesn't show such a fault's or cancellation's pieces, and can give 500 for requests about their line. An older build may also pay repairs as new work, where this one gives `holds_repairs`.

## What's proved
The rules below are proved of the code in src/rules/, which changes one slip, line, fault or account in memory. The proofs have three limits.
- **They're about counts.** After a correction, one piece's acceptance can stand in for another's, as "Putting a mistake right" warns.
- **They don't cover the SQL, or most of what the routes do.** It isn't proved that a request loads and saves the right rows, gives a rule the right pieces, rate or amount, or updates a slip, its line, its fault and its artisan's account together.
- **They don't rule out a 500.** A request gets one, and saves nothing, if the saved counts of a line, its slips and its faults don't add up.

**Pieces.** No more pieces are past a stage than it has accepted. Every piece that was ordered is ready, out, in repair, finished, to be started again or canceled, and `to_restart` is just the lost ones that haven't been replaced or canceled. The pieces sent on a slip always equal those returned, written off and still out, and a fault's pieces add up too. Rework makes a new batch for the same stage and rate. A return with no slip number is split in order among the slips that were found, and no piece is dropped or counted twice.

**Changes.** Each change to a line moves just the pieces that it names, and never alters its stages, its rates or how many were ordered. Only a slip's correction lowers a stage's `accepted`, and only spoilage and its correction change its `spoiled`.

**Refusals.** A slip refuses a return exactly when it's for more than are out. A line or a fault refuses to send, spoil, restart, set aside, release or cancel pieces exactly when too few are in the right place, or the stages that are named don't fit. A correction of a slip or of spoilage is refused exactly when it names a stage that the line lacks, it's for more than was booked, too few pieces are left to take back, or earnings would fall below what was paid.

**Repairs.** Pieces leave repair only when they're accepted, written off, released or canceled. Released and repaired ones go back where they were found. With `redo_from`, repaired ones have to be accepted at that stage again, unless the repair is corrected. An artisan who didn't do the work can't be sent a repair without the craft and a rate.

**Cancellations.** With no fault, a cancellation takes the pieces with the least work first. With one, it takes only the fault's waiting pieces. It never takes pieces that are finished or out. A canceled piece is never offered as work or started again, even in exchange for another.

**Pay.** A return earns the rate for each accepted piece, and nothing for the others. Only a slip's correction lowers earnings, by the rate for each accepted piece that it takes back. What's due is earnings, less payments and advances that weren't handed back. A payment is refused exactly when it's more than that, and a repayment or a payment correction exactly when it's for more than was advanced and kept, or paid.

These few things are proved of the routes. They're about which rules a request uses, so they wouldn't notice SQL that changed the books directly.
- Every route but /healthz requires a staff role.
- Only a slip's correction lowers earnings or undoes an acceptance, and it does each at most once, for the pieces that it took off the slip and at that slip's rate.
- Only a return, a release or a cancellation takes pieces out of repair. Only a cancellation cancels pieces, and only a spoilage correction lowers `spoiled`. Each of those two does so once, for the pieces that it names, and asks for a record of as many.
- Between loading a line and saving it, no route lowers any of its counts of canceled pieces.
- Only returns, slips' corrections and cash update an account, and each try at a request updates a line, a fault or an account only once.
- A return that names no slip or fault is never booked if a repair is among the open slips that were found for it.
- A slip, a fault and an account are shown with the counts and totals that were loaded.

## What's checked at run time
Before each commit, whichever program wrote it, Postgres checks that slips, lines and faults add up, that no piece skips a stage, that counts and totals agree with their records, and that no payment is more than was due. It refuses to change or delete a return, an adjustment, an entry, a correction or a release, or to change the terms of a slip, a line or a fault. src/database.tests lists the rules that are in force, and a test has each of them refuse a bad write.

If the stored counts already break a rule, a build that adds it won't start until they're put right. The rules about new and changed rows don't look back at older ones.

## What's only tested
- That each request is booked on the right slip, line, fault and artisan, with the pieces, rate or amount that it gave.
- Finding an artisan's open slips, oldest first, and finding out whether they did the work that's at fault.
- That a cancellation's fault is its own line's, which Postgres checks too.
- Sending new work only to an artisan of that craft, and the limits on what a request may hold.
- Which `code` a refusal has, and which comes first.
- The owner's view of an order, and the lists with their filters and pages.
- That older books open with the same figures and names.
- That only the owner's token gives the staff role, and that a stranger's replies don't depend on the books.
- Races, and retries after a crash.

Those tests are in src/scenes/, with a file for each subject. Two of them compare the server with a model that follows each piece, one sends generated requests and fails at any 500, and one runs this page's examples. test/workshop.py runs two built servers on one database. `stet prove` checks the proofs, and `stet test --scripts` runs the tests.
