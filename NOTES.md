# Notes

## Open questions
SPEC.md is a short brief. These are the guesses that the owner should check first.

- **Can a piece go back to an earlier stage?** Here a faulty piece goes back only to the artisan who has just returned it. If a polisher finds a fault in carving that was accepted, the piece is polished anyway or written off.
- **Is rework paid?** Here a stage is paid once, when the piece is accepted, however often it went back.
- **Does an artisan bear the cost of a piece that they ruin?** Here they earn nothing for it, and nothing is deducted.
- **Is an advance recovered all at once, or in instalments?** Here it comes out of the first pay that's earned. To leave the artisan some cash, the owner gives a new advance.
- **Can an order be changed or canceled?** Here it can't.
- **How is a mistaken return or payment put right?** Here it can't be. An acceptance stays paid, a written-off piece that turns up can't be booked in again, and a payment to the wrong artisan stays on their account. The alternative is an entry that reverses it.
- **Should a write with no `Idempotency-Key` be refused?** Here it's taken, so a return or a payment that's sent twice counts twice, if the books allow both. Requiring the key would stop a retry from doing that, but every client would have to send one.
- **Must slip numbers run without gaps?** Here they can skip when writes arrive together, so a missing number doesn't mean a lost slip. Without gaps, slips would have to be issued one at a time.
- **Who else signs in?** Here only the owner does. Clerks and artisans have no tokens of their own.

## What must always hold
1. A piece moves on only after its previous stage is accepted.
2. The pieces sent on a slip always equal those returned, written off and still out.
3. Every piece that was ordered is in one place: ready for a stage, with an artisan, finished, or to be started again.
4. An artisan earns the slip's rate, once, for each piece that's accepted, and nothing for any other.
5. An artisan keeps the pay for accepted work, even if the piece is ruined later.
6. A payment is never more than what the artisan has earned, less their advances and earlier payments.
7. Nobody but the owner sees or changes the books.
8. Every piece that's booked as rework goes out again on a rework slip.
9. An artisan never repays more than they were advanced.
10. The books are only added to. A return, an adjustment or an entry is never changed or deleted, and nor are the terms of a slip or a line. Counts and totals agree with those records.

## Other rules
- A line has at least one stage, and each craft at most once. Its stages are done in the order that they're listed.
- A slip is for one line and one stage, and goes only to an artisan who does that craft. Dropping a craft doesn't affect slips that are already out, and their faulty pieces still go back to that artisan.
- The service numbers the slips. Their numbers, like all ids, rise but can have gaps, most often when writes arrive at the same moment.
- On a slip, `returned` is the pieces accepted, sent for rework and brought back unworked. A piece that's ruined or lost is `written_off`, whether or not it came back.
- A rework slip has the artisan and the rate of the slip that it follows, and the return's note.
- Unworked pieces earn nothing, and are ready for the same stage again. That's how to undo a mistaken slip, or to give rework to someone else.
- A return with no slip number fills the oldest slip first, with accepted pieces, then rework, unworked and written off. It's refused if the artisan's open slips for that line and stage have different rates, since a guess would decide their pay.
- A piece that's written off stays in `to_restart` until the owner restarts it. Its replacement goes through every stage, and each is paid again.
- An order is open until all of its pieces are finished. It opens again if a finished piece is spoiled.
- A payment may be any part of what's due. Cash beyond that has to be given as an advance.
- Repayments can add up to all that was ever advanced, so a mistaken advance can be put right even after pay has covered it.
- A line has at most 1,000,000 pieces, and a rate is 0 to 1,000,000 rupees. An account's totals stay under 10,000,000,000,000 rupees. A name has at most 200 characters, a note 2,000, and a request's body 64 KiB. A name or a note with a NUL character is refused.
- A write that takes over about 2 seconds, such as one return over several thousand slips, can get 503 while others are writing. Nothing is saved, and it can be sent in parts.
