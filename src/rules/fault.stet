// Pieces that were set aside as faulty after they'd been accepted, and what has become of them.

import error
import sql { Row }
import ./amounts { Count, Pieces, Rate }
import ./batch { Batch, Correction, Outcome }
import ./craft { Craft }

pub data Finding {
  after_stage: Craft,        // the last stage that the pieces had passed
  stage: Craft,              // the one at fault
  redo_from: Craft? = none,  // the first that they have to pass again once they're repaired
}

pub type Fault {
  pub readonly finding: Finding,
  pub readonly pieces: Pieces,
  pub readonly waiting: Count,
  pub readonly still_out: Count = 0,
  pub readonly repaired: Count = 0,
  pub readonly written_off: Count = 0,
  pub readonly released: Count = 0,
  pub readonly canceled: Count = 0,
}
  claim @pieces == @waiting + @still_out + @repaired + @written_off + @released + @canceled
  claim every method { @finding == old @finding and @pieces == old @pieces }

  // Only a correction undoes a repair or a write-off, and nothing undoes a release.
  claim every method except [correct] {
    @repaired >= old @repaired and @written_off >= old @written_off
  }
  claim every method { @released >= old @released }

  // Nothing brings a canceled piece back, and only a cancellation adds to them.
  claim every method except [cancel] { @canceled == old @canceled }

pub Fault is Row

pub fn Fault.new(finding: Finding, pieces: Pieces) -> Fault {
  claim result.finding == finding and result.pieces == pieces and result.waiting == pieces

  Fault { finding, pieces, waiting: pieces }
}

// Lets waiting pieces go without a repair, after a false alarm.
pub fn Fault.release(edit self, pieces: Pieces) {
  claim fails == (pieces > old @waiting)
  claim if fails { self == old self }
  claim if succeeds {
    self == Fault { ..old self, waiting: old @waiting - pieces, released: old @released + pieces }
  }

  @check_waiting(pieces)
  @waiting -= pieces
  @released += pieces
}

// Gives up waiting pieces that the customer no longer wants.
pub fn Fault.cancel(edit self, pieces: Pieces) {
  claim fails == (pieces > old @waiting)
  claim if fails { self == old self }
  claim if succeeds {
    self == Fault { ..old self, waiting: old @waiting - pieces, canceled: old @canceled + pieces }
  }

  @check_waiting(pieces)
  @waiting -= pieces
  @canceled += pieces
}

fn Fault.check_waiting(self, pieces: Pieces) {
  if pieces > @waiting {
    fail error.conflict("only {@waiting} are waiting", code: "not_ready")
  }
}

// Whoever was paid for a stage's work puts it right for nothing, unless a rate was agreed.
pub fn repair_rate(did_the_work: Bool, has_the_craft: Bool, agreed_rate: Rate?) -> Rate {
  claim succeeds == (did_the_work or (has_the_craft and agreed_rate is not none))
  claim if succeeds { result == (agreed_rate else 0) }

  // Nobody is made to mend another's work unpaid, unless the owner says so.
  claim if succeeds and result == 0 { did_the_work or agreed_rate == 0 }

  if did_the_work { return agreed_rate else 0 }
  if not has_the_craft {
    fail error.conflict("that artisan doesn't do the craft that's at fault", code: "wrong_craft")
  }

  agreed_rate else fail error.conflict(
    "that artisan didn't do this work, so give a rate",
    code: "rate_needed",
  )
}

// Sends waiting pieces to be repaired at the stage that's at fault.
pub fn Fault.send(edit self, pieces: Pieces, rate: Rate) -> Batch {
  claim fails == (pieces > old @waiting)
  claim if fails { self == old self }
  claim if succeeds {
    result == Batch(@finding.stage, rate, pieces)
      and self
        == Fault { ..old self, waiting: old @waiting - pieces, still_out: old @still_out + pieces }
  }

  @check_waiting(pieces)
  @waiting -= pieces
  @still_out += pieces
  Batch(@finding.stage, rate, pieces)
}

// Books the outcome of one of this fault's batches. Pieces for rework stay out, since they leave
// again at once.
pub fn Fault.receive(edit self, outcome: Outcome) {
  claim @waiting == old @waiting + outcome.unworked
  claim @repaired == old @repaired + outcome.accepted
  claim @written_off == old @written_off + outcome.written_off
  claim @released == old @released

  if outcome.total() > @still_out { panic("a slip has more out than its fault has") }

  @still_out -= outcome.accepted + outcome.unworked + outcome.written_off
  @waiting += outcome.unworked
  @repaired += outcome.accepted
  @written_off += outcome.written_off
}

// Moves pieces that were booked by mistake, on one of this fault's batches, back to being out.
pub fn Fault.correct(edit self, correction: Correction) {
  claim @repaired == old @repaired - correction.accepted
  claim @written_off == old @written_off - correction.written_off
  claim @waiting == old @waiting and @released == old @released

  if correction.accepted > @repaired or correction.written_off > @written_off {
    panic("a slip has more booked than its fault has")
  }

  @repaired -= correction.accepted
  @written_off -= correction.written_off
  @still_out += correction.total()
}
