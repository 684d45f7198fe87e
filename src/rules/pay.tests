test "only accepted pieces earn, and to the paisa" {
  var account = Account {}
  expect account.earn(80.35, Outcome { accepted: 3, rework: 2, unworked: 1, written_off: 4 })
    == 241.05
  expect account.earn(80.35, Outcome { written_off: 1 }) == 0
  expect account.earned == 241.05
}

test "an account refuses more than it can show exactly" {
  var account = Account {}
  for _ in 0..9 { _ = account.earn(1_000_000, Outcome { accepted: 1_000_000 }) }
  expect account.earn(1_000_000, Outcome { accepted: 1_000_000 }) fails error.Error {
    status: 409,
    ..,
  }
}
