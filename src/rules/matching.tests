test "the oldest slip is cleared first" {
  held = [Batch(:carving, 150, 3), Batch(:carving, 150, 4), Batch(:carving, 150, 5)]
  expect share_out(held, Outcome { accepted: 2, rework: 2, written_off: 1 })
    == [Outcome { accepted: 2, rework: 1 }, Outcome { rework: 1, written_off: 1 }, Outcome {}]
  expect share_out(held, Outcome { accepted: 13 }) fails error.Error { status: 409, .. }
  expect share_out([], Outcome { accepted: 1 }) fails error.Error { status: 409, .. }
}

test "slips at different rates aren't guessed between" {
  held = [Batch(:carving, 150, 3), Batch(:carving, 175, 4)]
  expect share_out(held, Outcome { accepted: 1 }) fails error.Error { status: 409, .. }
}
