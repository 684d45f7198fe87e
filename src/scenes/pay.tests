// What artisans earn, and the cash that changes hands.

import keys
import server/scenarios
import ./helpers/replies { account_of, expect_fields, expect_list, is_refused }
import ./helpers/requests { NewLine, bring_back, hand_over, owner, place_order, send }
import ./helpers/setups { ramesh, suresh, test_keys, with_workshop, work_on }

with scenarios
with Keys, keys.KeyChecks = test_keys()

test "a reworked piece is paid for once, when it's accepted" {
  with_workshop(() => {
    _ = send(ramesh, :carving, 5)
    expect bring_back(1, `{"accepted":2,"rework":2,"written_off":1}`).json_at("earned") == "300.00"
    expect bring_back(2, `{"rework":2}`).json_at("earned") == "0.00"
    expect bring_back(3, `{"accepted":2}`).json_at("earned") == "300.00"
    expect account_of(ramesh).json_at("earned") == "600.00"

    entries = owner().get("/artisans/{ramesh}/entries")
    expect entries.int_at("items.size") == 2 and entries.text_at("items.1.kind") == "earning"
    expect entries.int_at("items.1.slip_number") == 3 and entries.int_at("items.1.pieces") == 2
    expect account_of(9).status() == 404 and owner().get("/artisans/9/entries").status() == 404
  })
}

test "the carver keeps their pay when the inlayer ruins the pieces" {
  with_workshop(() => {
    _ = send(ramesh, :carving, 4)
    _ = bring_back(1, `{"accepted":4}`)
    _ = send(suresh, :inlay, 4)
    expect bring_back(2, `{"written_off":4}`).status() == 201
    expect account_of(ramesh).json_at("earned") == "600.00"
    expect account_of(suresh).json_at("earned") == "0.00"
  })
}

test "an artisan is paid their piece pay less advances, and no more" {
  with_workshop(() => {
    expect hand_over(ramesh, "advances", "500").json_at("account.advance_outstanding") == "500.00"
    expect hand_over(ramesh, "repayments", "99.50").status() == 201
    expect is_refused(hand_over(ramesh, "repayments", "400.51"), "more_than_advanced")
    expect is_refused(hand_over(ramesh, "payments", "1"), "more_than_due")

    _ = send(ramesh, :carving, 4)
    _ = bring_back(1, `{"accepted":4}`)
    expect account_of(ramesh).json_at("due") == "199.50"
    expect is_refused(hand_over(ramesh, "payments", "199.51"), "more_than_due")
    expect hand_over(ramesh, "payments", "100").json_at("account.due") == "99.50"
    expect hand_over(ramesh, "payments", "99.50").status() == 201
    expect account_of(ramesh).body
      == `{"earned":600.00,"advanced":500.00,"repaid":99.50,"paid":199.50,"due":0.00,"advance_outstanding":0.00}`

    entries = owner().get("/artisans/{ramesh}/entries")
    expect List.filled_by(5, at => entries.text_at("items.{at}.kind"))
      == ["advance", "repayment", "earning", "payment", "payment"]
  })
}

test "the list of artisans says what's due to each" {
  with_workshop(() => {
    _ = send(ramesh, :carving, 2)
    _ = bring_back(1, `{"accepted":2}`)
    _ = hand_over(suresh, "advances", "50")
    listed = owner().get("/artisans")
    expect listed.text_at("items.0.name") == "Ramesh"
      and listed.json_at("items.0.account.due") == "300.00"
    expect listed.json_at("items.1.account.advance_outstanding") == "50.00"
  })
}

test "a mistaken payment is corrected by a new entry, and no further than what was paid" {
  with_workshop(() => {
    work_on(1, :carving, 4, `{"accepted":4}`)
    _ = hand_over(ramesh, "advances", "50")
    expect is_refused(hand_over(ramesh, "payment-corrections", "0.01"), "more_than_paid")
    for amount in ["300", "200"] { _ = hand_over(ramesh, "payments", amount) }

    corrected = hand_over(ramesh, "payment-corrections", "349.50")
    expect corrected.status() == 201 and corrected.json_at("account") == account_of(ramesh).body
    expect_fields(
      corrected,
      `recorded.kind: "payment_correction", recorded.amount: 349.50, account.paid: 150.50, account.due: 399.50`,
    )
    expect is_refused(hand_over(ramesh, "payment-corrections", "150.51"), "more_than_paid")
    expect hand_over(ramesh, "payment-corrections", "150.50").json_at("account.paid") == "0.00"
    expect hand_over(ramesh, "payments", "550").status() == 201
    expect_list("/artisans/{ramesh}/entries", [
      "amount: 600.00",
      "amount: 50.00",
      "amount: 300.00",
      "amount: 200.00",
      "amount: 349.50",
      "amount: 150.50",
      "amount: 550.00",
    ])
  })
}

test "cash has to be a whole number of paise, above zero" {
  with_workshop(() => {
    for kind in ["advances", "repayments", "payments", "payment-corrections"] {
      for amount in ["0", "-5", "0.001", "1e30"] {
        expect hand_over(ramesh, kind, amount).status() == 400
      }

      expect hand_over(9, kind, "5").status() == 404
    }

    expect hand_over(ramesh, "advances", "9999999999999.99").status() == 201
    expect is_refused(hand_over(ramesh, "advances", "0.01"), "account_full")
  })
}

test "a return that the account can't hold is refused whole" {
  with_workshop(() => {
    costly = NewLine("throne", 1_000_000, [(:carving, 1_000_000), (:inlay, 80.5)])
    for line_id in 2..=11 {
      _ = place_order([costly])
      _ = send(ramesh, :carving, 1_000_000, line_id)
    }

    for number in 1..=9 {
      expect bring_back(number, `{"accepted":1000000}`).status() == 201
    }

    before = owner().get("/orders/11").body
    expect is_refused(bring_back(10, `{"accepted":1000000}`), "account_full")
    expect owner().get("/orders/11").body == before
    expect bring_back(10, `{"accepted":999999}`).status() == 201
  })
}
