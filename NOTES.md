# Notes

## Open questions
- **Should a filter with no value be refused?** Here `GET /slips?artisan_id=` counts as no filter, so it lists everyone's slips. Only a name that the list doesn't know gets 400.

## What must always hold
1. A piece moves on only after its previous stage is accepted. Only a slip's correction undoes an acceptance, and it leaves no piece past a stage that it isn't accepted at.
2. The pieces sent on a slip always equal those returned, written off and still out.
3. Every piece that was ordered is in one place: ready for a stage, with an artisan, finished, or to be started again.
4. An artisan earns the slip's rate, once, for each piece that's accepted, and nothing for any other.
5. An artisan keeps the pay for accepted work, even if the piece is ruined later. Only a slip's correction lowers what they've earned, by exactly the slip's rate for each accepted piece that it takes back.
6. A payment is never more than what the artisan has earned, less their advances and earlier payments. A correction never leaves `earned` below `paid`, or `paid` below zero.
7. Nobody but the owner sees or changes the books.
8. Every piece that's booked as rework goes out again on a rework slip.
9. An artisan never repays more than they were advanced.
10. The books are only added to. A return, an adjustment, an entry or a correction is never changed or deleted, and nor are the terms of a slip or a line. Counts and totals agree with those records.

## Other rules
- Only the owner signs in. Clerks and artisans have no tokens of their own.
- An order can't be changed or canceled.
- A line has at least one stage, and each craft at most once. Its stages are done in the order that they're listed.
- A slip is for one line and one stage, and goes only to an artisan who does that craft. Dropping a craft doesn't affect slips that are already out, and their faulty pieces still go back to that artisan.
- The service numbers the slips. Their numbers, like all ids, rise but can have gaps, most often when writes arrive at the same moment.
- On a slip, `returned` is the pieces accepted, sent for rework and brought back unworked. A piece that's ruined or lost is `written_off`, whether or not it came back.
- A piece never goes back to an earlier stage for rework. A faulty one goes only to the artisan who has just returned it, so if a polisher finds a fault in accepted carving, the piece is polished anyway or written off.
- A stage is paid once, when the piece is accepted, however often it went back. An artisan earns nothing for a piece that they ruin, and nothing is deducted.
- A rework slip has the artisan and the rate of the slip that it follows, and the return's note.
- Unworked pieces earn nothing, and are ready for the same stage again. That's how to undo a mistaken slip, or to give rework to someone else.
- A return with no slip number fills the oldest slip first, with accepted pieces, then rework, unworked and written off. It's refused if the artisan's open slips for that line and stage have different rates, since a guess would decide their pay.
- A piece that's written off stays in `to_restart` until the owner restarts it. Its replacement goes through every stage, and each is paid again.
- An order is open until all of its pieces are finished. It opens again if a finished piece is spoiled, or its acceptance is corrected.
- A correction is of a slip's counts, and not of one return. Its pieces are out on that slip again, at its rate, even if the artisan has since dropped the craft. A mistaken correction is put right by a new return of those pieces.
- Advances don't stop a correction. Any part of them that the corrected earnings no longer cover is outstanding again.
- A payment correction is of the total `paid`, and not of one payment.
- An advance comes out of the first pay that's earned. To leave the artisan some cash, the owner gives a new advance.
- A payment may be any part of what's due. Cash beyond that has to be given as an advance.
- Repayments can add up to all that was ever advanced, so a mistaken advance can be put right even after pay has covered it.
- A line has at most 1,000,000 pieces, and a rate is 0 to 1,000,000 rupees. An account's totals stay under 10,000,000,000,000 rupees. A name has at most 200 characters, a note 2,000, and a request's body 64 KiB. A name or a note with a NUL character is refused.
- `Idempotency-Key` is optional. A write that's sent twice without one counts twice, if the books allow both.
- A write that takes over about 2 seconds, such as one return over several thousand slips, can get 503 while others are writing. Nothing is saved, and it can be sent in parts.
