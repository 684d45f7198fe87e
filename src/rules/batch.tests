test "pieces come back a few at a time" {
  var batch = Batch(:carving, 150, 10)
  expect batch.receive(Outcome { accepted: 3 }) is none
  expect batch.receive(Outcome { accepted: 1, unworked: 2, written_off: 1 }) is none
  expect (batch.returned(), batch.written_off, batch.still_out) == (6, 1, 3)
}

test "faulty pieces make a new batch at the same rate" {
  var batch = Batch(:inlay, 80.50, 5)
  expect batch.receive(Outcome { accepted: 3, rework: 2 }) == Batch(:inlay, 80.50, 2)
  expect batch.still_out == 0
}

test "no more come back than are out" {
  var batch = Batch(:carving, 150, 2)
  expect batch.receive(Outcome { accepted: 2, written_off: 1 }) fails error.Error {
    status: 409,
    ..,
  }

  expect batch == Batch(:carving, 150, 2)
}
