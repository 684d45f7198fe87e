# Notes

## Open questions
SPEC.md is a short brief. These are the guesses that the owner should check first.

- **Can a piece go back to an earlier stage?** Here a faulty piece goes back only to the artisan who has just returned it. If a polisher finds a fault in carving that was accepted, the piece is polished anyway or written off.
- **Is rework paid?** Here a stage is paid once, when the piece is accepted, however often it went back.
- **Does an artisan bear the cost of a piece that they ruin?** Here they earn nothing for it, and nothing is deducted.
- **Is an advance recovered all at once, or in instalments?** Here it comes out of the first pay that's earned. To leave the artisan some cash, the owner gives a new advance.
- **Can an order be changed or canceled, or an acceptance undone?** Here they can't.
- **Who else signs in?** Here only the owner does. Clerks and artisans have no tokens of their own.

## What must always hold
1. A piece moves on only after its previous stage is accepted.
2. The pieces sent on a slip always equal those returned, written off and still out.
3. Every piece that was ordered is in one place: ready for a stage, with an artisan, finished, or to be started again.
4. An artisan earns the slip's rate, once, for each piece that's accepted, and nothing for any other.
5. An artisan keeps the pay for accepted work, even if the piece is ruined later.
6. A payment is never more than what the artisan has earned, less their advances and earlier payments.
7. Nobody but the owner sees or changes the books.
