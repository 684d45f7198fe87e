# Reviews

## 2027-01-09, of faf5483 (with cancellations)
**No bug was found.**

### What was tried
All of it was on the built program and Postgres, with no panic or 500.
- About 34,000 random writes on 250 lines, against a new model written from the tickets. They mixed slips, returns, corrections, spoilage, restarts, faults, repairs, releases, cancellations and cash. Every refusal code, count, holder and balance that was compared agreed.
- Odd amounts, names, ids, filters and pages, repeated or unknown fields, missing and nearly right tokens, reused keys, and a full account.
- Two copies racing to cancel, send, set aside and correct the same pieces, and to pay and correct the same earnings. Each race had one winner, and 12 cancellations at once under one key counted once.
- Killing a copy 8 times during 3,000 writes that were retried under their keys. None was lost or counted twice.
- Books of over 7,000 orders and 50,000 slips, where no request took 0.2 s. One return over 6,000 slips took 4 s.

### For the owner to decide
README.md or NOTES.md names each of these gaps. Each was seen, and could hurt.
1. **Pieces that are out can't be canceled.** This is the open question in NOTES.md. Send all 10 of a carving-only line, and accept 8. Canceling 1 gets `not_in_workshop`, though 2 are unfinished. Once those are accepted it gets `more_than_unfinished`, and the order shows 10 finished and none canceled. On a longer line, a cancellation takes carved pieces that have earned their pay, while uncarved ones that are out carry on.
2. **A cancellation can make a mistyped return permanent.** Of 10 pieces at 150, send 5, and type 3 accepted and 2 written off when all 5 were good. The customer cuts 2. Those come from `to_restart`, though 5 are untouched, so correcting the 2 gets `not_written_off`, and the carver can't be credited with their 300 on that slip. It can go the other way too: with carving and then polishing, type 10 accepted for 1, and cancel 4. Only 6 of the 9 can be corrected, so 450 stays earned for no work.
3. **A piece that's waiting in a fault has to be released before it's canceled.** If it was found after the last stage, that finishes it, and a faulty piece then counts as fit to deliver. Releasing it, spoiling it and then canceling it works, but shows it as spoiled. README.md doesn't give that way.
4. **A correction can take one artisan's pay by using another's pieces.** Accept 2 from carver A at 100, spoil them, and accept 2 from carver B. Correcting 2 on A's slip succeeds, and A has earned 0. The owner has already chosen to go by the counts.
5. **Correcting a repair with `redo_from` can finish a piece that was never polished.** Carve 2 and polish 1. Repair that one's carving with `redo_from` polishing, and polish it again. Correct the repair slip, return the piece unworked, and release it: 2 are finished. The owner has already accepted this, with a warning.

### What's called proved
`stet prove` still passed on a scratch copy with all of the slips below, so README.md said more than the claims do. None of them is in the program.
- A restart made a canceled piece ready again, and canceled one at the next stage in its place. The claims fix only a line's total of canceled pieces.
- A cancellation went to the wrong line, and it changed an account by SQL of its own.
- A return earned, and a repair was sent, at the wrong rate, and a payment was for the wrong amount.
