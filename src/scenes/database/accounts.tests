// What the database refuses of an account and its entries, whoever writes them.

import keys
import sql
import server/scenarios
import /src/scenes/helpers/by_hand { expect_broken, expect_saved, refusal_of }
import /src/scenes/helpers/requests { bring_back, hand_over, send }
import /src/scenes/helpers/setups { ramesh, test_keys, with_workshop, work_on }

with scenarios
with Keys, keys.KeyChecks = test_keys()

test "the database keeps an account in step with its slips and its entries" {
  with_workshop(() => {
    _ = send(ramesh, :carving, 6)
    _ = bring_back(1, `{"accepted":2}`)
    _ = hand_over(ramesh, "advances", "100")

    expect_broken(:earnings_match_slips, ["update slip set rate = 1"])
    expect_broken(:account_matches_net_entries, ["update account set advanced = 0"])
    expect_broken(:entry_is_final, ["update entry set note = 'changed'"])
    expect_broken(:entry_is_kept, ["delete from entry where kind = 'advance'"])
    expect refusal_of([
      "update slip set rate = 0",
      "update account set earned = 0",
      "insert into entry (artisan_id, kind, amount) values (1, 'earning', -300)",
    ]) == "entry_amount_check"
    expect_broken(:payment_was_due, [
      "insert into entry (artisan_id, kind, amount) values (1, 'payment', 201)",
      "update account set paid = 201 where artisan_id = 1",
    ])
  })
}

// Enters cash for the carver, and adds it to the matching total.
fn cash_by_hand(kind: Str, total: Sql, amount: Int) -> List<Sql> {
  [
    "insert into entry (artisan_id, kind, amount) values (1, {kind}, {amount})",
    "update account set {total} = {total} + {amount} where artisan_id = 1",
  ]
}

test "the database refuses cash that the account doesn't cover" {
  with_workshop(() => {
    expect_broken(:repaid_was_advanced, cash_by_hand("repayment", "repaid", 900))
    work_on(1, :carving, 2, `{"accepted":2}`)
    _ = hand_over(ramesh, "advances", "100")
    expect_broken(:repaid_was_advanced, cash_by_hand("repayment", "repaid", 101))
    expect_broken(:paid_was_earned, cash_by_hand("payment", "paid", 301))
    expect_broken(:payment_is_covered, [
      "insert into entry (artisan_id, kind, amount) values (1, 'payment', 201)",
      "update account set advanced = 0, paid = 201 where artisan_id = 1",
      "update account set advanced = 100 where artisan_id = 1",
    ])

    expect_saved(cash_by_hand("payment", "paid", 200))
    expect_saved(cash_by_hand("repayment", "repaid", 100))
  })
}

test "the database refuses an entry that isn't cash, or pay for its artisan's slip" {
  with_workshop(() => {
    work_on(1, :carving, 2, `{"accepted":2}`)

    // None of these changes a total.
    entries: List<Sql> = [
      "1, 'bonus', 50, null, null",
      "1, 'earning', 0, null, null",
      "1, 'earning', 0, 1, 2",
      "2, 'earning', 0, 1, 0",
    ]

    for entry in entries {
      expect_broken(:entry_is_cash_or_from_a_slip, [
        "insert into entry (artisan_id, kind, amount, slip_number, pieces) values ({entry})",
      ])
    }
  })
}

fn payment_correction_by_hand(amount: Int) -> List<Sql> {
  [
    "insert into entry (artisan_id, kind, amount) values (1, 'payment_correction', {amount})",
    "update account set paid = paid - {amount} where artisan_id = 1",
  ]
}

test "the database lowers what was paid only by a correction, and never below zero" {
  with_workshop(() => {
    work_on(1, :carving, 2, `{"accepted":2}`)
    _ = hand_over(ramesh, "payments", "100")
    expect_broken(:account_matches_net_entries, ["update account set paid = 0"])
    expect_broken(:account_matches_net_entries, payment_correction_by_hand(1)[..1])
    expect_broken(:paid_is_not_negative, payment_correction_by_hand(101))

    // Neither order changes a total, but 900 wasn't due, and hadn't been paid.
    kinds: List<Str> = ["payment", "payment_correction"]
    for pair in [kinds, kinds.reversed()] {
      expect_broken(:payment_is_corrected_apart, [
        "insert into entry (artisan_id, kind, amount) values (1, {pair[0]}, 900), (1, {pair[1]}, 900)",
      ])
    }

    expect_saved(payment_correction_by_hand(100))
  })
}
