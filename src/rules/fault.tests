fn loose_inlay(pieces: Pieces) -> Fault {
  Fault(Finding { after_stage: :polishing, stage: :inlay }, pieces)
}

test "a fault's pieces go out for the stage at fault, and unworked ones wait again" {
  var fault = loose_inlay(12)
  expect fault.send(11, 30) == Batch(:inlay, 30, 11)
  expect fault.send(2, 30) fails error.Error { status: 409, .. }

  fault.receive(Outcome { accepted: 4, rework: 1, unworked: 2, written_off: 3 })
  expect fault == Fault { ..loose_inlay(12), waiting: 3, still_out: 2, repaired: 4, written_off: 3 }
  expect fault.release(4) fails error.Error { status: 409, .. }
  before = fault
  fault.release(3)
  expect fault == Fault { ..before, waiting: 0, released: 3 }
}

test "only whoever did the work repairs it with no rate, or without the craft" {
  expect repair_rate(did_the_work: true, has_the_craft: false, agreed_rate: none) == 0
  expect repair_rate(did_the_work: true, has_the_craft: false, agreed_rate: 12.50) == 12.50
  expect repair_rate(did_the_work: false, has_the_craft: true, agreed_rate: 0) == 0
  expect repair_rate(
    did_the_work: false,
    has_the_craft: true,
    agreed_rate: none,
  ) fails error.Error { status: 409, .. }
  expect repair_rate(did_the_work: false, has_the_craft: false, agreed_rate: 30) fails error.Error {
    status: 409,
    ..,
  }
}
