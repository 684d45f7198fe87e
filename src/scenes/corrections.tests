// Putting a slip's mistyped return right.

import keys
import server/scenarios { anonymous }
import ./helpers/replies {
  FaultCounts, Totals, account_of, counts_of, earned_by, expect_fields, expect_items, expect_list,
  expect_refused, ids_in, is_refused, open_orders, totals_of, work_to_send,
}
import ./helpers/requests {
  NewLine, bring_back, bring_back_unmatched, correct, edit_artisan, hand_over, owner, place_order,
  post_twice, restart, send, send_for_repair, set_aside, spoil,
}
import ./helpers/setups {
  find_loose_inlay, gopal, ramesh, suresh, test_keys, with_artisans, with_panels, with_workshop,
  work_on,
}

with scenarios
with Keys, keys.KeyChecks = test_keys()

// Line 1 is 60 chair backs. Ramesh has 50 to carve on slip 1, and Gopal has 10 on slip 2.
fn with_two_carvers(scene: fn()) {
  with_artisans(() => {
    _ = place_order([NewLine("chair back", 60, [(:carving, 150), (:inlay, 80)])])
    expect send(ramesh, :carving, 50).status() == 201 and send(gopal, :carving, 10).status() == 201
    scene()
  })
}

test "a mistyped return is put right, and the mistake stays in the history" {
  with_two_carvers(() => {
    // 50 is typed for 5.
    _ = bring_back(1, `{"accepted":50}`)
    _ = send(gopal, :inlay, 5)
    expect_refused("more_than_booked", () => correct(1, `{"accepted":51}`))
    expect_refused("not_in_workshop", () => correct(1, `{"accepted":46}`))

    receipt = correct(1, `{"accepted":45}`)
    expect receipt.status() == 201 and receipt.json_at("slip") == owner().get("/slips/1").body
    expect_fields(receipt, "slip.accepted: 5, slip.returned: 5, slip.still_out: 45")
    expect_items(owner().get("/orders/1"), "lines.0.holders", [
      `name: "Ramesh", stage: "carving", pieces: 45`,
      `name: "Gopal", stage: "carving", pieces: 10`,
      `name: "Gopal", stage: "inlay", pieces: 5`,
    ])
    expect work_to_send("/work?stage=inlay") == [] and earned_by(ramesh) == "750.00"
    expect receipt.json_at("account") == account_of(ramesh).body

    expect_list("/slips/1/returns", ["accepted: 50"])
    expect_fields(receipt, "recorded.accepted: 45, recorded.written_off: 0")
    expect owner().get("/slips/1/corrections").json_at("items") == "[{receipt.json_at("recorded")}]"
    expect_list("/artisans/{ramesh}/entries", [
      `kind: "earning", amount: 7500.00, pieces: 50, slip_number: 1`,
      `kind: "earning_correction", amount: 6750.00, pieces: 45, slip_number: 1`,
    ])
  })
}

test "pieces that were written off can turn up, until they've been replaced" {
  with_two_carvers(() => {
    _ = bring_back(1, `{"accepted":5,"written_off":3}`)
    _ = send(gopal, :inlay, 5)
    _ = restart(1)
    expect_refused("not_written_off", () => correct(1, `{"written_off":3}`))
    expect_refused("not_in_workshop", () => correct(1, `{"written_off":2,"accepted":1}`))

    expect_fields(correct(1, `{"written_off":2}`), "slip.written_off: 1, slip.still_out: 44")
    expect_fields(owner().get("/orders/1"), "lines.0.to_restart: 0, lines.0.restarted: 1")
    expect earned_by(ramesh) == "750.00"
    expect_list("/artisans/{ramesh}/entries", [
      `kind: "earning", amount: 750.00, pieces: 5, slip_number: 1`,
    ])
  })
}

test "pay that was handed over for a mistyped return becomes an advance" {
  with_two_carvers(() => {
    _ = bring_back(2, `{"accepted":10}`)
    _ = hand_over(gopal, "payments", "1500")
    expect_refused("already_paid", () => correct(2, `{"accepted":2}`))
    expect is_refused(hand_over(gopal, "payment-corrections", "1500.01"), "more_than_paid")

    corrected = hand_over(gopal, "payment-corrections", "300")
    expect_fields(corrected, "account.paid: 1200.00, account.due: 300.00")
    _ = hand_over(gopal, "advances", "300")
    expect correct(2, `{"accepted":2}`).status() == 201
    account = account_of(gopal)
    expect_fields(account, "earned: 1200.00, paid: 1200.00, due: 0.00, advance_outstanding: 300.00")
    expect work_to_send("/work?stage=inlay") == ["inlay: 8"]
  })
}

test "a correction can't take back the pay for pieces that were spoiled" {
  with_two_carvers(() => {
    _ = bring_back(1, `{"accepted":5}`)
    _ = send(gopal, :inlay, 5)
    _ = bring_back(2, `{"accepted":8}`)
    expect spoil(:carving, 8).status() == 201
    expect_refused("not_in_workshop", () => correct(1, `{"accepted":1}`))
    expect earned_by(ramesh) == "750.00" and earned_by(gopal) == "1200.00"
  })
}

test "a correction opens a finished order again, and takes back pay at its slip's own rate" {
  with_two_carvers(() => {
    _ = place_order([NewLine("panel", 2, [(:carving, 100)])])
    _ = send(ramesh, :carving, 2, line_id: 2, rate: 120)
    _ = bring_back(3, `{"accepted":2}`)
    expect earned_by(ramesh) == "240.00" and open_orders() == [1]

    _ = post_twice("/slips/3/corrections", `{"accepted":1}`)
    expect earned_by(ramesh) == "120.00"
    expect_list("/orders?open=true", ["id: 1, finished: 0", "id: 2, finished: 1"])

    matched = bring_back_unmatched(ramesh, 2, :carving, `{"accepted":1}`)
    expect_items(matched, "returns", ["slip.number: 3"])
    expect earned_by(ramesh) == "240.00"
  })
}

test "a correction works at a rate of nothing, and after the artisan has dropped the craft" {
  with_workshop(() => {
    _ = send(ramesh, :carving, 2, rate: 0)
    _ = bring_back(1, `{"accepted":2}`)
    _ = edit_artisan(ramesh, "Ramesh", [:inlay])
    expect correct(1, `{"accepted":2}`).int_at("slip.still_out") == 2
    expect_list("/artisans/{ramesh}/entries", [
      `kind: "earning", amount: 0.00, pieces: 2, slip_number: 1`,
      `kind: "earning_correction", amount: 0.00, pieces: 2, slip_number: 1`,
    ])
  })
}

test "a correction gets the first refusal that applies" {
  with_two_carvers(() => {
    _ = bring_back(1, `{"accepted":3,"written_off":2}`)
    _ = send(gopal, :inlay, 1)
    _ = restart(1)
    _ = hand_over(ramesh, "payments", "300")

    // All of the later refusals apply to each of these too.
    expect_refused("more_than_booked", () => correct(1, `{"accepted":4,"written_off":2}`))
    expect_refused("more_than_booked", () => correct(1, `{"accepted":3,"written_off":3}`))
    expect_refused("not_in_workshop", () => correct(1, `{"accepted":3,"written_off":2}`))
    expect_refused("not_written_off", () => correct(1, `{"accepted":2,"written_off":2}`))
    expect_refused("already_paid", () => correct(1, `{"accepted":2,"written_off":1}`))
    expect correct(1, `{"accepted":1,"written_off":1}`).status() == 201
  })
}

test "a correction needs pieces, a slip or an artisan, and the owner's token" {
  with_two_carvers(() => {
    _ = bring_back(1, `{"accepted":5,"rework":1,"unworked":1}`)
    for body in [
      `{}`,
      `{"accepted":-1}`,
      `{"rework":1}`,
      `{"accepted":1,"unworked":1}`,
      `{"accepted":2,"written_off":-1}`,
      `{"accepted":1000001}`,
    ] {
      expect correct(1, body).status() == 400
    }

    expect correct(99, `{"accepted":1}`).status() == 404
    expect owner().get("/slips/99/corrections").status() == 404
    expect hand_over(99, "payment-corrections", "1").status() == 404

    expect anonymous().post("/slips/1/corrections", `{"accepted":1}`).status() == 401
    expect anonymous().get("/slips/1/corrections").status() == 401
    expect anonymous().post("/artisans/1/payment-corrections", `{"amount":1}`).status() == 401
  })
}

// ## Repair slips

test "correcting a repair opens its fault again, and takes back its pay" {
  with_panels(() => {
    _ = find_loose_inlay()
    _ = send_for_repair(1, suresh, 3)
    _ = send_for_repair(1, gopal, 1, rate: 30)
    _ = bring_back(4, `{"accepted":2,"written_off":1}`)
    _ = bring_back(5, `{"accepted":1}`)
    work_on(1, :polishing, 3, `{"accepted":3}`)
    expect ids_in("/faults?open=true") == []

    expect correct(4, `{"written_off":1}`).status() == 201
    expect_list("/faults?open=true", ["id: 1, still_out: 1"])
    expect totals_of(1) == Totals { ordered: 10, finished: 9, in_repair: 1 }

    // Suresh's last piece is now the only one in the workshop, and it stands in for Gopal's.
    expect bring_back(4, `{"accepted":1}`).status() == 201
    expect hand_over(gopal, "payments", "30").status() == 201
    expect_refused("already_paid", () => correct(5, `{"accepted":1}`))
    expect hand_over(gopal, "payment-corrections", "30").status() == 201
    expect correct(5, `{"accepted":1}`).status() == 201
    expect earned_by(gopal) == "0.00" and work_to_send() == []
    expect counts_of(1) == FaultCounts { still_out: 1, repaired: 3 }
  })
}

test "a repair's correction gets the first refusal that applies, and looks where its pieces went" {
  with_panels(() => {
    _ = set_aside(5, :polishing, :carving, redo_from: :inlay)
    _ = send_for_repair(1, ramesh, 5, rate: 10)
    _ = bring_back(4, `{"accepted":3,"written_off":2}`)
    _ = send(suresh, :inlay, 1)
    _ = restart(1)
    _ = hand_over(ramesh, "payments", "1520")

    // All of the later refusals apply to each of these too.
    expect_refused("more_than_booked", () => correct(4, `{"accepted":4,"written_off":2}`))
    expect_refused("not_in_workshop", () => correct(4, `{"accepted":3,"written_off":2}`))
    expect_refused("not_written_off", () => correct(4, `{"accepted":2,"written_off":2}`))
    expect_refused("already_paid", () => correct(4, `{"accepted":2,"written_off":1}`))
    expect correct(4, `{"accepted":1,"written_off":1}`).json_at("account.earned") == "1520.00"
    expect counts_of(1) == FaultCounts { still_out: 2, repaired: 2, written_off: 1 }
    expect totals_of(1) == Totals { ordered: 10, finished: 1, in_repair: 2 }
    expect work_to_send() == ["carving: 1", "inlay: 1", "polishing: 4"]
  })
}
