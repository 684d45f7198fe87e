// The pieces on one slip, and what has become of them.

import error
import sql { Row }
import ./amounts { Count, Pieces, Rate }
import ./craft { Craft }

// What was decided about some pieces that were out.
pub data Outcome {
  accepted: Count = 0,
  rework: Count = 0,       // came back faulty, and go out again on a new slip
  unworked: Count = 0,     // came back untouched, and can be sent to anyone
  written_off: Count = 0,  // ruined or lost
}

pub fn Outcome.total(self) -> Int { @accepted + @rework + @unworked + @written_off }

// Pieces that were booked as accepted or written off by mistake, and are really still out.
pub data Correction { accepted: Count = 0, written_off: Count = 0 }

pub fn Correction.total(self) -> Int { @accepted + @written_off }

pub type Batch {
  pub readonly stage: Craft,
  pub readonly rate: Rate,
  pub readonly sent: Pieces,
  pub readonly accepted: Count = 0,
  pub readonly rework: Count = 0,
  pub readonly unworked: Count = 0,
  pub readonly written_off: Count = 0,
  pub readonly still_out: Count,
}
  // The pieces sent always equal those returned, written off and still out.
  claim @sent == (@accepted + @rework + @unworked) + @written_off + @still_out

pub Batch is Row

pub fn Batch.new(stage: Craft, rate: Rate, sent: Pieces) -> Batch {
  claim result.stage == stage and result.rate == rate
  claim result.sent == sent and result.still_out == sent

  Batch { stage, rate, sent, still_out: sent }
}

pub fn Batch.returned(self) -> Int {
  claim @sent == result + @written_off + @still_out

  @accepted + @rework + @unworked
}

// Books the outcome against this slip. Returns the batch for a new slip, if any pieces go back.
pub fn Batch.receive(edit self, outcome: Outcome) -> Batch? {
  claim fails
    == (outcome.accepted + outcome.rework + outcome.unworked + outcome.written_off > old @still_out)
  claim if fails { self == old self }
  claim @stage == old @stage and @rate == old @rate and @sent == old @sent
  claim if succeeds {
    @accepted == old @accepted + outcome.accepted
      and @rework == old @rework + outcome.rework
      and @unworked == old @unworked + outcome.unworked
      and @written_off == old @written_off + outcome.written_off
  }

  // Every faulty piece goes out again, for the same stage and at the same rate.
  claim if succeeds { (result is none) == (outcome.rework == 0) }
  claim if succeeds and result is some(again) {
    again.stage == @stage
      and again.rate == @rate
      and again.sent == outcome.rework
      and again.still_out == outcome.rework
  }

  if outcome.total() > @still_out {
    fail error.conflict("the slip has only {@still_out} still out", code: "more_than_out")
  }

  @still_out -= outcome.total()
  @accepted += outcome.accepted
  @rework += outcome.rework
  @unworked += outcome.unworked
  @written_off += outcome.written_off
  if outcome.rework == 0 { none } else { Batch(@stage, @rate, outcome.rework) }
}

// Takes pieces off this slip's counts, so that they're still out on it.
pub fn Batch.correct(edit self, correction: Correction) {
  claim fails == (correction.accepted > old @accepted or correction.written_off > old @written_off)
  claim if fails { self == old self }
  claim @stage == old @stage and @rate == old @rate and @sent == old @sent
  claim @rework == old @rework and @unworked == old @unworked
  claim if succeeds {
    @accepted == old @accepted - correction.accepted
      and @written_off == old @written_off - correction.written_off
      and @still_out == old @still_out + correction.accepted + correction.written_off
  }

  if correction.accepted > @accepted or correction.written_off > @written_off {
    fail error.conflict(
      "the slip has only {@accepted} accepted and {@written_off} written off",
      code: "more_than_booked",
    )
  }

  @accepted -= correction.accepted
  @written_off -= correction.written_off
  @still_out += correction.total()
}
