test "pieces come back a few at a time" {
  var batch = Batch(:carving, 150, 10)
  expect batch.receive(Outcome { accepted: 3 }) is none
  expect batch.receive(Outcome { accepted: 1, unworked: 2, written_off: 1 }) is none
  expect (batch.returned(), batch.written_off, batch.still_out) == (6, 1, 3)
}

test "faulty pieces make a new batch at the same rate" {
  var batch = Batch(:inlay, 80.50, 5)
  expect batch.receive(Outcome { accepted: 3, rework: 2 }) == Batch(:inlay, 80.50, 2)
  expect batch.still_out == 0
}

test "no more come back than are out" {
  var batch = Batch(:carving, 150, 2)
  expect batch.receive(Outcome { accepted: 2, written_off: 1 }) fails error.Error {
    status: 409,
    ..,
  }

  expect batch == Batch(:carving, 150, 2)
}

test "corrected pieces are out again, and each count is held to its own limit" {
  var batch = Batch(:carving, 150, 10)
  _ = batch.receive(Outcome { accepted: 3, rework: 1, unworked: 1, written_off: 2 })
  for too_many in [Correction { accepted: 4 }, Correction { written_off: 3 }] {
    expect batch.correct(too_many) fails error.Error { status: 409, .. }
  }

  batch.correct(Correction { accepted: 3, written_off: 1 })
  expect (batch.returned(), batch.written_off, batch.still_out) == (2, 1, 7)
}
