// Uses the features together on the same pieces. Each rule also has tests of its own, by subject.

import keys
import server/scenarios
import /src/rules/craft { Craft }
import ./helpers/replies {
  FaultCounts, Totals, account_of, counts_of, earned_by, expect_fields, expect_items, expect_list,
  expect_refused, is_refused, ready_on, totals_of,
}
import ./helpers/requests {
  NewLine, add_artisan, bring_back, bring_back_unmatched, cancel, correct, correct_spoilage, owner,
  place_order, post_twice, post_with_key, send, send_for_repair, spoil,
}
import ./helpers/setups { ramesh, test_keys, with_server }

with scenarios
with Keys, keys.KeyChecks = test_keys()

test "nine panels and two stools go through rework, corrections, repairs and cancellations" {
  with_server(() => {
    expect add_artisan("Ramesh", Craft.all) == ramesh
    polisher = add_artisan("Kamla", [:polishing])
    _ = place_order([NewLine("panel", 9, [(:carving, 150), (:inlay, 80.5), (:polishing, 40)])])
    _ = place_order([NewLine("stool", 2, [(:carving, 100)])])

    // One return is shared among three slips, and each one's rework gets a slip of its own.
    for pieces in [2, 3, 4] { _ = send(ramesh, :carving, pieces) }
    mixed = `"accepted":1,"rework":3,"unworked":1,"written_off":1,"note":"shallow"`
    matched = owner().post("/artisans/1/returns", "\{\"line_id\":1,\"stage\":\"carving\",{mixed}}")
    expect matched.status() == 201
    expect_list("/slips", [
      "number: 1, accepted: 1, rework: 1, unworked: 0, written_off: 0",
      "number: 2, accepted: 0, rework: 2, unworked: 1, written_off: 0",
      "number: 3, accepted: 0, rework: 0, unworked: 0, written_off: 1",
      `number: 4, rework_of: 1, sent: 1, note: "shallow"`,
      `number: 5, rework_of: 2, sent: 2, note: "shallow"`,
    ])
    expect_items(owner().get("/orders/1"), "lines.0.holders", ["pieces: 6, slips: [3,4,5]"])
    expect earned_by(ramesh) == "150.00"

    // The next fills the oldest slips first.
    expect_items(bring_back_unmatched(ramesh, 1, :carving, `{"accepted":5}`), "returns", [
      "slip.number: 3, recorded.accepted: 3",
      "slip.number: 4, recorded.accepted: 1",
      "slip.number: 5, recorded.accepted: 1",
    ])
    expect bring_back(5, `{"accepted":1}`).status() == 201 and earned_by(ramesh) == "1050.00"
    expect ready_on(1) == "carving: 1, inlay: 7, polishing: 0" and totals_of(1).to_restart == 1

    // Spoilage has to be corrected before the return that accepted its pieces.
    expect send(ramesh, :inlay, 7).int_at("number") == 6
    expect bring_back(6, `{"accepted":7}`).status() == 201 and spoil(:inlay, 7).status() == 201
    expect_refused("not_in_workshop", () => correct(6, `{"accepted":1}`))
    expect correct_spoilage(:inlay, 7).status() == 201
    expect correct(6, `{"accepted":1}`).status() == 201 and earned_by(ramesh) == "1533.00"
    expect bring_back(6, `{"accepted":1}`).status() == 201 and earned_by(ramesh) == "1613.50"
    expect ready_on(1) == "carving: 1, inlay: 0, polishing: 7"

    // A repair slip has its fault's note unless it's given one, and rework has its return's.
    fault =
      `{"after_stage":"inlay","stage":"carving","redo_from":"inlay","pieces":3,"note":"cracked"}`
    expect owner().post("/lines/1/faults", fault).int_at("id") == 1
    expect_fields(send_for_repair(1, ramesh, 1), `number: 7, note: "cracked"`)
    unnoted = owner().post("/faults/1/slips", `{"artisan_id":1,"pieces":1,"note":""}`)
    expect_fields(unnoted, `number: 8, note: ""`)
    expect bring_back(7, `{"rework":1}`).status() == 201
    expect_fields(owner().get("/slips/9"), `note: "", fault_id: 1, rate: 0.00`)

    // A repaired piece can still be canceled as faulty, once its repair is corrected.
    expect cancel(1, fault_id: 1).status() == 201
    for number in [8, 9] { expect bring_back(number, `{"accepted":1}`).status() == 201 }
    expect ready_on(1) == "carving: 1, inlay: 2, polishing: 4"
    expect correct(9, `{"accepted":1}`).status() == 201
    expect bring_back(9, `{"unworked":1}`).status() == 201
    expect cancel(1, fault_id: 1).status() == 201
    expect counts_of(1) == FaultCounts { repaired: 1, canceled: 2 }
    expect ready_on(1) == "carving: 1, inlay: 1, polishing: 4"
    expect totals_of(1) == Totals { ordered: 9, to_restart: 1, canceled: 2 }
    expect earned_by(ramesh) == "1613.50"

    // Another line's fault, or a stage that the line lacks, matches no slip.
    expect send(ramesh, :carving, 2, line_id: 2).int_at("number") == 10
    one = `{"accepted":1}`
    expect_refused(
      "more_than_out",
      () => bring_back_unmatched(ramesh, 2, :carving, one, fault_id: 1),
    )
    expect_refused("more_than_out", () => bring_back_unmatched(ramesh, 2, :inlay, one))
    expect bring_back_unmatched(99, 2, :carving, `{}`).status() == 400
    expect_refused("wrong_craft", () => send(polisher, :inlay, 1, line_id: 2))
    expect owner().get("/slips/10").int_at("still_out") == 2

    // A refusal doesn't use up its key, but a write that's made does.
    (payments, advances) = ("/artisans/1/payments", "/artisans/1/advances")
    expect is_refused(post_with_key(payments, `{"amount":1700}`), "more_than_due")
    expect bring_back(10, `{"accepted":2}`).status() == 201
    _ = post_twice(payments, `{"amount":1700}`)
    expect is_refused(post_with_key(payments, `{"amount":100}`), "key_reused")
    expect is_refused(post_with_key(advances, `{"amount":1700}`), "key_reused")
    expect_fields(account_of(ramesh), "earned: 1813.50, paid: 1700.00, advanced: 0.00, due: 113.50")

    // A `fault_id` of null is the same as none.
    receipt = owner().post("/lines/1/cancellations", `{"pieces":2,"fault_id":null}`)
    expect receipt.status() == 201 and not receipt.contains("fault_id")
    expect totals_of(1) == Totals { ordered: 9, canceled: 4 } and counts_of(1).canceled == 2
    expect ready_on(1) == "carving: 0, inlay: 1, polishing: 4"
  })
}
