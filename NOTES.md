# Notes

## Open questions
None.

## What must always hold
1. A piece moves on only after its previous stage is accepted. Only a slip's correction undoes an acceptance, and it leaves no piece past a stage that it isn't accepted at.
2. The pieces sent on a slip always equal those returned, written off and still out.
3. Every piece that was ordered is in exactly one place: ready for a stage, out on an ordinary slip, in repair, finished, to be started again, or canceled. No repair or release carries one past a stage that it wasn't accepted at.
4. An artisan earns the slip's rate, once, for each piece that's accepted, and nothing for any other.
5. An artisan keeps the pay for accepted work, even if the piece is ruined later. Finding a fault, or ruining a piece in repair, never lowers anyone's earnings or accepted counts. Only a slip's correction lowers what an artisan has earned, by exactly the slip's rate for each accepted piece that it takes back.
6. A payment is never more than what the artisan has earned, less their advances and earlier payments. A correction never leaves `earned` below `paid`, or `paid` below zero.
7. Nobody but the owner sees or changes the books.
8. Every piece that's booked as rework goes out again on a rework slip.
9. An artisan never repays more than they were advanced.
10. The books are only added to. A return, an adjustment, an entry, a correction or a release is never changed or deleted, and nor are the terms of a slip, a line or a fault. Counts and totals agree with those records.
11. A fault's pieces always equal those waiting, still out, repaired, written off, released and canceled. None is worked on further or finished until its repair is accepted or the owner releases it.
12. A line's `canceled` always equals the pieces in its cancellations, and a fault's those in the cancellations that name it.
13. A canceled piece is never offered as work, started again or swapped for another, and a finished piece is never canceled.
14. Neither canceling, nor spoilage or its correction, ever changes anyone's account.
15. A return that names no slip or fault is never booked while its artisan holds repairs for that line and stage.
16. A stage's `spoiled` always equals its spoilage less its spoilage corrections.

## Other rules
- Only the owner signs in. Clerks and artisans have no tokens of their own.
- A line's unfinished pieces can be canceled, and nothing else about an order can be changed. `ordered` stays what was first ordered, and a cancellation has no correction.
- A cancellation takes from `to_restart`, and then from the pieces that are ready for each stage, first stage first. With a `fault_id`, it takes only that fault's waiting pieces instead. It leaves every stage's `accepted`, `written_off` and `spoiled` alone.
- Pieces that are out have to be returned before they're canceled. A cancellation can stop a mistyped return or spoilage from being corrected, and README.md has to warn of that.
- A line has at least one stage, and each craft at most once. Its stages are done in the order that they're listed.
- A slip is for one line and one stage. An ordinary one goes only to an artisan who does that craft. Dropping a craft doesn't affect slips that are already out, and their faulty pieces still go back to that artisan.
- The service numbers the slips. Their numbers, like all ids, rise but can have gaps, most often when writes arrive at the same moment.
- On a slip, `returned` is the pieces accepted, sent for rework and brought back unworked. A piece that's ruined or lost is `written_off`, whether or not it came back.
- Rework goes only to the artisan who has just returned it. To send a piece back to an earlier stage, the owner records a fault, once the piece is in the workshop.
- A piece is paid for when it's accepted, however often it went back as rework. A repair is paid at its own slip's rate, and a stage that's redone after one is paid again. An artisan earns nothing for a piece that they ruin, and nothing is deducted.
- A rework slip has the artisan, the rate and any fault of the slip that it follows, and the return's note.
- Unworked pieces earn nothing, and are ready for the same stage again, or wait in their fault again. That's how to undo a mistaken slip, or to give rework to someone else.
- A return with no slip number fills the oldest slip first, with accepted pieces, then rework, unworked and written off. With a `fault_id` it matches only that fault's slips, and it names the line and the stage either way. It's refused if the open slips that it matches have different rates, since a guess would decide their pay.
- Who repairs at 0 goes by what their ordinary slips show when the repair is sent, after any corrections. An earlier repair doesn't count.
- A fault's `repaired` and `written_off` are what its slips show after any corrections. Its waiting pieces can only be sent, released or canceled, so to write one off, release it and book it as spoilage.
- A release has no note and no correction. A mistaken one is put right by a new fault.
- An artisan who holds both repairs and ordinary work for a line's stage is one holder, with all of those slips.
- A piece that's written off stays in `to_restart` until the owner restarts or cancels it, or corrects its loss. Its replacement goes through every stage, and each is paid again.
- An order is open until all of its pieces are finished or canceled. It opens again if a finished piece is spoiled or set aside for a fault, or its acceptance is corrected.
- A correction is of a slip's counts, and not of one return. It goes by the counts alone, even for a repair with `redo_from`, and README.md has to warn of that. Its pieces are out on that slip again, at its rate, even if the artisan has since dropped the craft. A mistaken correction is put right by a new return of those pieces.
- A spoilage correction is of a stage's `spoiled`, and not of one spoilage. It goes by the counts alone, and README.md has to give that limit. A mistaken one is put right by new spoilage.
- Advances don't stop a correction. Any part of them that the corrected earnings no longer cover is outstanding again.
- A payment correction is of the total `paid`, and not of one payment.
- An advance comes out of the first pay that's earned. To leave the artisan some cash, the owner gives a new advance.
- A payment may be any part of what's due. Cash beyond that has to be given as an advance.
- Repayments can add up to all that was ever advanced, so a mistaken advance can be put right even after pay has covered it.
- A line has at most 1,000,000 pieces, and a rate is 0 to 1,000,000 rupees. An account's totals stay under 10,000,000,000,000 rupees. A name has at most 200 characters, a note 2,000, and a request's body 64 KiB. A name or a note with a NUL character is refused.
- An invisible name that's already in the books is shown as it was. Editing that artisan needs a visible one.
- An empty `after` means the first page, but an empty `limit` gets 400.
- `Idempotency-Key` is optional. A write that's sent twice without one counts twice, if the books allow both.
- A write that takes over about 2 seconds, such as one return over several thousand slips, can get 503 while others are writing. Nothing is saved, and it can be sent in parts.
