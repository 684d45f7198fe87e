// Pieces that were set aside as faulty after they'd been accepted, and what has become of them.

import sql { Row }
import ./amounts { Count, Pieces }
import ./craft { Craft }

pub data Finding {
  after_stage: Craft,        // the last stage that the pieces had passed
  stage: Craft,              // the one at fault
  redo_from: Craft? = none,  // the first that they have to pass again once they're repaired
}

pub type Fault {
  pub readonly finding: Finding,
  pub readonly pieces: Pieces,
  pub readonly waiting: Count,
  pub readonly still_out: Count = 0,
  pub readonly repaired: Count = 0,
  pub readonly written_off: Count = 0,
  pub readonly released: Count = 0,
}
  claim @pieces == @waiting + @still_out + @repaired + @written_off + @released

pub Fault is Row

pub fn Fault.new(finding: Finding, pieces: Pieces) -> Fault {
  claim result.finding == finding and result.pieces == pieces and result.waiting == pieces

  Fault { finding, pieces, waiting: pieces }
}
