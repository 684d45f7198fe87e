fn loose_inlay(pieces: Pieces) -> Fault {
  Fault(Finding { after_stage: :polishing, stage: :inlay }, pieces)
}

fn Fault.counts(self) -> List<Int> { [@waiting, @still_out, @repaired, @written_off, @released] }

test "a fault's pieces go out for the stage at fault, and unworked ones wait again" {
  var fault = loose_inlay(12)
  expect fault.send(11, 30) == Batch(:inlay, 30, 11)
  expect fault.send(2, 30) fails error.Error { status: 409, .. }

  fault.receive(Outcome { accepted: 4, rework: 1, unworked: 2, written_off: 3 })
  expect fault.counts() == [3, 2, 4, 3, 0]
  expect fault.release(4) fails error.Error { status: 409, .. }
  fault.release(3)
  expect fault.counts() == [0, 2, 4, 3, 3]
}

test "only whoever did the work repairs it with no rate, or without the craft" {
  expect repair_rate(did_the_work: true, has_the_craft: false, agreed_rate: none) == 0
  expect repair_rate(did_the_work: true, has_the_craft: false, agreed_rate: 12.50) == 12.50
  expect repair_rate(did_the_work: false, has_the_craft: true, agreed_rate: 0) == 0
  expect repair_rate(
    did_the_work: false,
    has_the_craft: true,
    agreed_rate: none,
  ) fails error.Error { status: 409, .. }
  expect repair_rate(did_the_work: false, has_the_craft: false, agreed_rate: 30) fails error.Error {
    status: 409,
    ..,
  }
}
