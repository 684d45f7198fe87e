# Notes

## Open questions
None.

## What must always hold
1. Every piece that was ordered is in exactly one place: ready for a stage, out on an ordinary slip, in repair, finished, to be started again, or canceled.
2. A piece moves on only after its previous stage is accepted. Only a slip's correction undoes an acceptance, and no correction, repair or release leaves a piece past a stage that it isn't accepted at.
3. The pieces sent on a slip always equal those returned, written off and still out. Every piece that's booked as rework goes out again on a rework slip.
4. A fault's pieces always equal those waiting, still out, repaired, written off, released and canceled. None is worked on further or finished until its repair is accepted or the owner releases it.
5. A line's `canceled` always equals the pieces in its cancellations, and a fault's those in the cancellations that name it. A canceled piece is never offered as work, started again or swapped for another, and a finished piece is never canceled.
6. An artisan earns the slip's rate, once, for each piece that's accepted, and nothing for any other. Only a slip's correction lowers their earnings or accepted counts, and it takes back exactly the slip's rate for each accepted piece. So they keep their pay if a piece is later found faulty or ruined, and neither canceling, nor spoilage or its correction, ever changes an account.
7. A payment is never more than what the artisan has earned, less their advances and earlier payments. They never repay more than they were advanced, and a correction never leaves `earned` below `paid`, or `paid` below zero.
8. A return that names no slip or fault is never booked while its artisan holds repairs for that line and stage, at any rate.
9. The books are only added to. A return, an adjustment, an entry, a correction or a release is never changed or deleted, and nor are the terms of a slip, a line or a fault. Counts and totals agree with those records, so a stage's `spoiled` is its spoilage less its spoilage corrections.
10. Nobody but the owner sees or changes the books. Clerks and artisans have no tokens of their own.

## Other rules
**Orders and slips**
- A line has at least one stage, and each craft at most once. Its stages are done in the order that they're listed.
- A closed order opens again if a finished piece is spoiled or set aside for a fault, or its acceptance is corrected.
- The replacement for a lost piece goes through every stage, and each is paid again.
- The service numbers the slips. Their numbers, like all ids, rise but can have gaps, most often when writes arrive at the same moment.
- On a slip, `returned` is the pieces accepted, sent for rework and brought back unworked. A piece that's ruined or lost is `written_off`, whether or not it came back.
- A rework slip has the artisan, the rate and any fault of the slip that it follows, and the return's note. To send a piece back to an earlier stage, the owner records a fault, once the piece is in the workshop.
- Unworked pieces are ready for the same stage again. That's how to undo a mistaken slip, or to give rework to someone else.
- An artisan who drops a craft still returns their slips for it, and gets their rework and corrected pieces back.
- A return with no slip number fills the oldest slip first, with accepted pieces, then rework, unworked and written off. It's refused if the open slips that it matches have different rates, since a guess would decide their pay.

**Repairs**
- Who repairs at 0 goes by what their ordinary slips show when the repair is sent, after any corrections, even if they've dropped the craft. An earlier repair doesn't count.
- A fault's `repaired` and `written_off` are what its slips show after any corrections. To write off one of its waiting pieces, release it and book it as spoilage.
- An artisan who holds both repairs and ordinary work for a line's stage is one holder, with all of those slips.

**Corrections and cash**
- A correction is of a slip's counts, a stage's `spoiled` or an artisan's `paid`, and not of one return, spoilage or payment.
- A mistaken correction is put right by a new return or new spoilage, and a mistaken release, which has no note, by a new fault.
- An advance comes out of the first pay that's earned. It doesn't stop a correction, and any part of it that the corrected earnings no longer cover is outstanding again.
- A payment may be any part of what's due. Cash beyond that has to be given as an advance.
- Repayments can add up to all that was ever advanced, so a mistaken advance can be put right even after pay has covered it.

**Limits**
- A line has at most 1,000,000 pieces, and a rate is 0 to 1,000,000 rupees. An account's totals stay under 10,000,000,000,000 rupees. A name has at most 200 characters, a note 2,000, and a request's body 64 KiB. A name or a note with a NUL character is refused.
- Older books can have an invisible name, and editing that artisan needs a visible one.
- An empty `after` means the first page, but a `limit` that's empty, 0 or over 100 gets 400.
- A write that takes over about 2 seconds, such as one return over several thousand slips, can get 503 while others are writing. Nothing is saved, and it can be sent in parts.
