// Matches pieces that come back without a slip number to the slips that their artisan holds.

import error
import ./amounts { Count }
import ./batch { Batch, Outcome }

// Splits an outcome among `held`, which is oldest first, and returns a share for each.
pub fn share_out(held: [Batch], outcome: Outcome) -> List<Outcome> {
  claim succeeds
    == (outcome.total() <= held.sum(batch => batch.still_out)
      and every batch in held { batch.rate == held[0].rate })

  // Each piece is booked once, as what it was, on a slip that has it out.
  claim if succeeds {
    result.size == held.size
      and result.sum(share => share.accepted) == outcome.accepted
      and result.sum(share => share.rework) == outcome.rework
      and result.sum(share => share.unworked) == outcome.unworked
      and result.sum(share => share.written_off) == outcome.written_off
      and every at, share in result { share.total() <= held[at].still_out }
  }

  // A slip gets pieces only once the older ones are cleared.
  claim if succeeds {
    every later, share in result {
      share.total() == 0 or every at in 0..later { result[at].total() == held[at].still_out }
    }
  }

  // Accepted pieces go on the oldest slips, then rework, unworked and written off.
  claim if succeeds {
    every later, share in result {
      every at in 0..later { comes_before(result[at], share) }
    }
  }

  // Otherwise a guess about the slip would decide the artisan's pay.
  if held.any(batch => batch.rate != held[0].rate) {
    fail error.conflict(
      "their slips have different rates, so give the slip's number",
      code: "rates_differ",
    )
  }

  var shares = List<Outcome>(), left = outcome
  for done, batch in held {
    invariant shares.size == done
    invariant shares.sum(share => share.accepted) + left.accepted == outcome.accepted
    invariant shares.sum(share => share.rework) + left.rework == outcome.rework
    invariant shares.sum(share => share.unworked) + left.unworked == outcome.unworked
    invariant shares.sum(share => share.written_off) + left.written_off == outcome.written_off
    invariant every share in shares { comes_before(share, left) }
    invariant left.total() == max(outcome.total() - held[..done].sum(each => each.still_out), 0)

    shares.push(take_up_to(edit left, batch.still_out))
  }

  if left.total() > 0 {
    fail error.conflict("they hold only {outcome.total() - left.total()}", code: "more_than_out")
  }

  shares
}

spec fn comes_before(first: Outcome, second: Outcome) -> Bool {
  (first.rework == 0 or second.accepted == 0)
    and (first.unworked == 0 or second.accepted + second.rework == 0)
    and (first.written_off == 0 or second.accepted + second.rework + second.unworked == 0)
}

fn take_up_to(edit left: Outcome, room: Count) -> Outcome {
  accepted = min(left.accepted, room)
  rework = min(left.rework, room - accepted)
  unworked = min(left.unworked, room - accepted - rework)
  written_off = min(left.written_off, room - accepted - rework - unworked)

  left.accepted -= accepted
  left.rework -= rework
  left.unworked -= unworked
  left.written_off -= written_off
  Outcome { accepted, rework, unworked, written_off }
}
