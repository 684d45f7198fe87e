test "only accepted pieces earn, and to the paisa" {
  var account = Account {}
  expect account.earn(80.35, Outcome { accepted: 3, rework: 2, unworked: 1, written_off: 4 })
    == 241.05
  expect account.earn(80.35, Outcome { written_off: 1 }) == 0
  expect account.earned == 241.05
}

test "an account refuses more than it can show exactly" {
  var account = Account {}
  for _ in 0..9 { _ = account.earn(1_000_000, Outcome { accepted: 1_000_000 }) }
  expect account.earn(1_000_000, Outcome { accepted: 1_000_000 }) fails error.Error {
    status: 409,
    ..,
  }
}

test "an advance is carried forward until work covers it" {
  var account = Account {}
  account.advance(500)
  _ = account.earn(150, Outcome { accepted: 2 })
  expect (account.due(), account.advance_outstanding()) == (0, 200)
  expect account.pay(0.01) fails error.Error { status: 409, .. }

  _ = account.earn(150, Outcome { accepted: 2 })
  expect (account.due(), account.advance_outstanding()) == (100, 0)
  account.pay(100)
  expect (account.due(), account.advance_outstanding()) == (0, 0)
}

test "a mistaken advance can be put right after pay has covered it" {
  var account = Account {}
  _ = account.earn(100, Outcome { accepted: 10 })
  account.advance(500)
  account.repay(450)
  expect account.due() == 950
  expect account.repay(50.01) fails error.Error { status: 409, .. }
}

test "a payment that's corrected is due again" {
  var account = Account {}
  _ = account.earn(100, Outcome { accepted: 10 })
  account.pay(600)
  expect account.correct_payment(600.01) fails error.Error { status: 409, .. }
  account.correct_payment(600)
  expect (account.paid, account.due()) == (0, 1000)
}

test "earnings can be corrected down to what was paid, whatever was advanced" {
  var account = Account {}
  _ = account.earn(80.35, Outcome { accepted: 3 })
  account.pay(80.35)
  account.advance(100)
  expect account.correct_earning(80.35, Correction { accepted: 3 }) fails error.Error {
    status: 409,
    ..,
  }

  expect account.correct_earning(80.35, Correction { accepted: 2, written_off: 4 }) == 160.70
  expect (account.earned, account.due(), account.advance_outstanding()) == (80.35, 0, 100)
}
