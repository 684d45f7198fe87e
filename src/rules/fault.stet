// Pieces that were set aside as faulty after they'd been accepted, and what has become of them.

import error
import sql { Row }
import ./amounts { Count, Pieces }
import ./craft { Craft }

pub data Finding {
  after_stage: Craft,        // the last stage that the pieces had passed
  stage: Craft,              // the one at fault
  redo_from: Craft? = none,  // the first that they have to pass again once they're repaired
}

pub type Fault {
  pub readonly finding: Finding,
  pub readonly pieces: Pieces,
  pub readonly waiting: Count,
  pub readonly still_out: Count = 0,
  pub readonly repaired: Count = 0,
  pub readonly written_off: Count = 0,
  pub readonly released: Count = 0,
}
  claim @pieces == @waiting + @still_out + @repaired + @written_off + @released
  claim every method { @finding == old @finding and @pieces == old @pieces }

pub Fault is Row

pub fn Fault.new(finding: Finding, pieces: Pieces) -> Fault {
  claim result.finding == finding and result.pieces == pieces and result.waiting == pieces

  Fault { finding, pieces, waiting: pieces }
}

// Lets waiting pieces go without a repair, after a false alarm.
pub fn Fault.release(edit self, pieces: Pieces) {
  claim fails == (pieces > old @waiting)
  claim if fails { self == old self }
  claim if succeeds {
    self == Fault { ..old self, waiting: old @waiting - pieces, released: old @released + pieces }
  }

  @check_waiting(pieces)
  @waiting -= pieces
  @released += pieces
}

fn Fault.check_waiting(self, pieces: Pieces) {
  if pieces > @waiting {
    fail error.conflict("only {@waiting} are waiting", code: "not_ready")
  }
}
