// Pieces that are ruined in the workshop, correcting that, and starting lost pieces again.

import keys
import server/scenarios { anonymous }
import ./helpers/replies {
  StageCounts, Totals, account_of, carving_counts, earned_by, expect_fields, expect_list,
  is_refused, open_orders, ready_on, totals_of,
}
import ./helpers/requests {
  NewLine, bring_back, bring_back_unmatched, cancel, correct_spoilage, owner, place_order,
  post_twice, restart, send, spoil,
}
import ./helpers/setups { ramesh, suresh, test_keys, with_artisans, with_workshop, work_on }

with scenarios
with Keys, keys.KeyChecks = test_keys()

test "ruined pieces are counted until they're started again, and cost the carver nothing" {
  with_workshop(() => {
    _ = send(ramesh, :carving, 10)
    _ = bring_back(1, `{"accepted":8,"written_off":2}`)
    _ = send(suresh, :inlay, 5)
    expect is_refused(spoil(:carving, 4), "not_in_workshop")
    expect spoil(:carving, 3).int_at("line.to_restart") == 5
    expect account_of(ramesh).json_at("earned") == "1200.00"

    expect is_refused(send(ramesh, :carving, 1), "not_ready")
    expect is_refused(restart(6), "not_written_off")
    expect restart(4).int_at("line.to_restart") == 1
    expect send(ramesh, :carving, 4).status() == 201

    history = owner().get("/lines/1/adjustments")
    expect history.text_at("items.0.after_stage") == "carving"
    expect history.text_at("items.1.kind") == "restart" and history.int_at("items.size") == 2
    expect not history.json_at("items.1").contains("after_stage")
    expect restart(1, line_id: 9).status() == 404
      and owner().get("/lines/9/adjustments").status() == 404
  })
}

test "mistyped spoilage is taken back, and gets the first refusal that applies" {
  with_artisans(() => {
    _ = place_order([NewLine("panel", 50, [(:carving, 150), (:polishing, 40)])])
    _ = send(ramesh, :carving, 50)
    expect bring_back_unmatched(ramesh, 1, :carving, `{"accepted":50}`).status() == 201
    expect earned_by(ramesh) == "7500.00" and spoil(:carving, 50).status() == 201

    receipt = correct_spoilage(:carving, 45)
    expect receipt.status() == 201
    expect_fields(receipt, `recorded.kind: "spoilage_correction", recorded.after_stage: "carving"`)
    expect_fields(receipt, "recorded.pieces: 45, line.to_restart: 5")
    expect totals_of(1) == Totals { ordered: 50, to_restart: 5 }
    expect ready_on(1) == "carving: 0, polishing: 45"
    expect carving_counts() == StageCounts { accepted: 50, spoiled: 5 }

    // All of the later refusals apply to each of these too.
    for pieces in [1, 6] {
      expect is_refused(correct_spoilage(:inlay, pieces), "no_such_stage")
    }

    expect is_refused(correct_spoilage(:carving, 6), "more_than_booked")
    expect restart(3).status() == 201
    expect is_refused(correct_spoilage(:carving, 3), "not_written_off")

    expect correct_spoilage(:carving, 2).status() == 201
    expect ready_on(1) == "carving: 3, polishing: 47" and totals_of(1) == Totals { ordered: 50 }
    expect carving_counts() == StageCounts { accepted: 50, spoiled: 3 }
    expect_list("/lines/1/adjustments", ["pieces: 50", "pieces: 45", "pieces: 3", "pieces: 2"])
    expect not owner().get("/lines/1/adjustments").contains("fault_id")
    expect earned_by(ramesh) == "7500.00"
  })
}

test "taking back the spoilage of finished pieces closes their order again" {
  with_workshop(() => {
    _ = place_order([NewLine("tray", 10, [(:carving, 100)])])
    work_on(2, :carving, 10, `{"accepted":10}`)
    expect spoil(:carving, 2, line_id: 2).status() == 201 and open_orders() == [1, 2]

    _ = post_twice("/lines/2/spoilage-corrections", `{"after_stage":"carving","pieces":2}`)
    expect totals_of(2) == Totals { ordered: 10, finished: 10 } and open_orders() == [1]
    expect carving_counts(2) == StageCounts { accepted: 10 }
    expect_list("/lines/2/adjustments", [`kind: "spoilage"`, `kind: "spoilage_correction"`])
  })
}

test "a spoilage correction goes by the counts, and can't bring back a canceled piece" {
  with_workshop(() => {
    work_on(1, :carving, 6, `{"accepted":4}`)
    _ = spoil(:carving, 2)
    _ = cancel(2)
    expect is_refused(correct_spoilage(:carving, 1), "not_written_off")

    // A piece that's written off on a slip stands in for one of those that were spoiled.
    _ = bring_back(1, `{"written_off":1}`)
    expect is_refused(correct_spoilage(:inlay, 1), "more_than_booked")
    expect correct_spoilage(:carving, 1).status() == 201
    expect totals_of(1) == Totals { ordered: 10, canceled: 2 }
    expect ready_on(1) == "carving: 4, inlay: 3, polishing: 0"
    expect carving_counts() == StageCounts { accepted: 4, written_off: 1, spoiled: 1 }
  })
}

test "a spoilage correction needs pieces, a line, and the owner's token" {
  with_workshop(() => {
    for pieces in [0, 1_000_001] { expect correct_spoilage(:carving, pieces).status() == 400 }
    expect correct_spoilage(:carving, 1, line_id: 99).status() == 404
    body = `{"after_stage":"carving","pieces":2}`
    expect anonymous().post("/lines/1/spoilage-corrections", body).status() == 401
  })
}
