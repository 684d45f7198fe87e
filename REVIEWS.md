# Reviews

## 2027-01-09, of faf5483 (with cancellations)
**No bug was found.**

### What was tried
All of it was on the built program and Postgres, with no panic or 500.
- About 34,000 random writes on 250 lines, against a new model written from the tickets. They mixed slips, returns, corrections, spoilage, restarts, faults, repairs, releases, cancellations and cash. Every refusal code, count, holder and balance that was compared agreed.
- Odd amounts, names, ids, filters and pages, repeated or unknown fields, missing and nearly right tokens, reused keys, and a full account.
- Two copies racing to cancel, send, set aside and correct the same pieces, and to pay and correct the same earnings. Each race had one winner, and 12 cancellations at once under one key counted once.
- Killing a copy 8 times during 3,000 writes that were retried under their keys. None was lost or counted twice.
- Books of over 7,000 orders and 50,000 slips, where no request took 0.2 s. One return over 6,000 slips took 4 s.

### For the owner to decide
README.md or NOTES.md names each of these gaps. Each was seen, and could hurt.
1. **Pieces that are out can't be canceled.** This is the open question in NOTES.md. Send all 10 of a carving-only line, and accept 8. Canceling 1 gets `not_in_workshop`, though 2 are unfinished. Once those are accepted it gets `more_than_unfinished`, and the order shows 10 finished and none canceled. On a longer line, a cancellation takes carved pieces that have earned their pay, while uncarved ones that are out carry on.
2. **A cancellation can make a mistyped return permanent.** Of 10 pieces at 150, send 5, and type 3 accepted and 2 written off when all 5 were good. The customer cuts 2. Those come from `to_restart`, though 5 are untouched, so correcting the 2 gets `not_written_off`, and the carver can't be credited with their 300 on that slip. It can go the other way too: with carving and then polishing, type 10 accepted for 1, and cancel 4. Only 6 of the 9 can be corrected, so 450 stays earned for no work.
3. **A piece that's waiting in a fault has to be released before it's canceled.** If it was found after the last stage, that finishes it, and a faulty piece then counts as fit to deliver. Releasing it, spoiling it and then canceling it works, but shows it as spoiled. README.md doesn't give that way.
4. **A correction can take one artisan's pay by using another's pieces.** Accept 2 from carver A at 100, spoil them, and accept 2 from carver B. Correcting 2 on A's slip succeeds, and A has earned 0. The owner has already chosen to go by the counts.
5. **Correcting a repair with `redo_from` can finish a piece that was never polished.** Carve 2 and polish 1. Repair that one's carving with `redo_from` polishing, and polish it again. Correct the repair slip, return the piece unworked, and release it: 2 are finished. The owner has already accepted this, with a warning.

### What's called proved
`stet prove` still passed on a scratch copy with all of the slips below, so README.md said more than the claims do. None of them is in the program.
- A restart made a canceled piece ready again, and canceled one at the next stage in its place. The claims fix only a line's total of canceled pieces.
- A cancellation went to the wrong line, and it changed an account by SQL of its own.
- A return earned, and a repair was sent, at the wrong rate, and a payment was for the wrong amount.

## 2027-01-09, a second review, of 93bb101 (the same code)
**No bug was found.** This one looked where the first didn't, and didn't go over what's called proved again.

### What was tried
All of it was on built programs and Postgres 15.
- Upgrades from the real builds before corrections, faults and cancellations, one at a time and straight to this one. Two new copies started at once while the old one took writes. Every figure stayed the same, and 2,543 retries of the old builds' writes got their first replies.
- Cutting the database's connections 521 times during 3,000 writes, 300 of them just after a commit. The 1,500 that had keys were retried, and each counted once. Every write that got 201 was saved. Cuts got 503, or twice 500, and the server came back by itself after an outage.
- A dump and restore, with another time zone and date style, and a retry after the token was changed. The books were the same, and Postgres still refused a wrong `earned`.
- 12 callers making 9,500 mixed writes to the same few orders on two copies, with no 500 or 503. All 9,400 views of an order that were read meanwhile added up.
- Every list in pages of 1, 2, 7 and 100, and all of a `/work` with 95,000 items. Nothing was missed or repeated. On those books, an order of 450 lines took under a second.
- Long histories: 9,000 returns and 1,500 corrections on one slip, 3,000 faults and 3,000 cancellations on one line, and one piece reworked 3,000 times, which was paid once. Writes still averaged under 20 ms.
- One return over 4,000 slips while that artisan was being given advances. It got 503 after 19 s and saved nothing, as NOTES.md warns. Its retry succeeded, and the next got `already_done`.
- Odd ways to write numbers, JSON, queries and keys, and README.md's first example on the release build.

### For the owner to decide
These add to the five above. README.md or NOTES.md names each, and the owner's tickets chose 6 to 9. Each was seen, and could hurt.

6. **Mistyped spoilage can't be taken back.** Accept 50 carved pieces, and spoil 50 when 5 was meant. The 45 good ones can't be sent for polishing, and the owner is told to start 50 again. The way round is to restart 45, send them for carving at a `rate` of 0, and accept them. Pay is then right, but carving shows 95 accepted and 50 spoiled for good.
7. **Repairs that come back with no slip number and no `fault_id` are paid as new work.** A carver holds 4 new pieces at 150, and 3 repairs at 0, which the order shows as one holder with 7. Returning the 3 repairs by line and stage alone books them on the ordinary slip, and earns 450 with no warning. A correction can put it right. Two ordinary slips at different rates would get `rates_differ`.
8. **One accepted piece is enough to repair anyone's work for nothing.** Accept 9 from carver A and 1 from carver B, and set 9 aside. Sending all 9 to B with no `rate` makes a slip at 0, though at least 8 are A's work.
9. **A write with no `Idempotency-Key` may be saved though it gets 503.** With connections being cut, 141 of the 146 that got "it may have been done" had been saved. Sending such an advance or return again would count it twice.
10. **An older build starts on newer books without a warning.** Cancel all 10 of an order, and start the build from before cancellations. It lists the order as open, and its line's adjustments get 500. In 1,500 random writes through the three older builds, a third got 500, and the orders that were checked afterwards still added up.
