// Pieces that the customer no longer wants.

import keys
import sql
import server/scenarios { anonymous }
import server/test_db
import /src/rules/craft { Craft }
import ./helpers/replies {
  FaultCounts, StageCounts, Totals, carving_counts, counts_of, earned_by, earnings, expect_fields,
  expect_list, expect_refused, ids_in, is_refused, open_orders, ready_on, totals_of, work_to_send,
}
import ./helpers/requests {
  NewLine, bring_back, cancel, correct, owner, place_order, post_twice, release, restart, send,
  send_for_repair, set_aside, spoil,
}
import ./helpers/setups {
  earned_on_panels, kamla, panels, ramesh, test_keys, with_artisans, with_panels, with_workshop,
  work_on,
}

with scenarios
with Keys, keys.KeyChecks = test_keys()

// Line 1 is 20 panels, to be carved and then polished.
fn with_twenty_panels(scene: fn()) {
  with_artisans(() => {
    order = place_order([NewLine("panel", 20, [(:carving, 150), (:polishing, 40)])])
    expect order.int_at("canceled") == 0
    scene()
  })
}

test "a customer cuts an order before any work, and the canceled pieces can't be sent" {
  with_twenty_panels(() => {
    receipt = owner().post("/lines/1/cancellations", `{"pieces":4,"note":"hotel wants 16"}`)
    expect receipt.status() == 201 and not receipt.contains("after_stage")
    expect_fields(receipt, `recorded.kind: "cancellation", recorded.note: "hotel wants 16"`)
    expect_fields(receipt, "recorded.pieces: 4, line.ordered: 20, line.canceled: 4")
    expect work_to_send() == ["carving: 16"] and open_orders() == [1]
    expect is_refused(send(ramesh, :carving, 17), "not_ready")
  })
}

test "cancellations take the pieces with the least work, until the rest are finished" {
  with_twenty_panels(() => {
    _ = cancel(4)
    work_on(1, :carving, 12, `{"accepted":10,"written_off":2}`)
    expect cancel(3).status() == 201 and totals_of(1) == Totals { ordered: 20, canceled: 7 }
    expect work_to_send() == ["carving: 3", "polishing: 10"]
    expect carving_counts() == StageCounts { accepted: 10, written_off: 2 }
    expect is_refused(restart(1), "not_written_off")

    work_on(1, :polishing, 6, `{"accepted":6}`)
    expect cancel(5).status() == 201 and work_to_send() == ["polishing: 2"]
    expect totals_of(1) == Totals { ordered: 20, finished: 6, canceled: 12 }
    expect carving_counts() == StageCounts { accepted: 10, written_off: 2 }
    expect earned_by(ramesh) == "1500.00" and earned_by(kamla) == "240.00"

    expect_refused("more_than_unfinished", () => cancel(3))
    _ = post_twice("/lines/1/cancellations", `{"pieces":2}`)
    expect totals_of(1) == Totals { ordered: 20, finished: 6, canceled: 14 }
    expect work_to_send() == [] and open_orders() == []
    expect_list("/lines/1/adjustments", [4, 3, 5, 2].map(pieces => {
      "kind: \"cancellation\", pieces: {pieces}"
    }))
  })
}

test "a finished piece that's spoiled opens its order again, until it's canceled too" {
  with_twenty_panels(() => {
    for stage in [Craft.carving, :polishing] { work_on(1, stage, 6, `{"accepted":6}`) }
    expect cancel(14).status() == 201 and open_orders() == []

    expect spoil(:polishing, 1).int_at("line.canceled") == 14 and open_orders() == [1]
    expect totals_of(1) == Totals { ordered: 20, finished: 5, to_restart: 1, canceled: 14 }
    expect cancel(1).status() == 201 and open_orders() == []
    expect totals_of(1) == Totals { ordered: 20, finished: 5, canceled: 15 }
    expect earned_by(ramesh) == "900.00" and earned_by(kamla) == "240.00"
  })
}

test "an order closes once all of its lines are canceled" {
  with_twenty_panels(() => {
    _ = cancel(20)
    _ = place_order([NewLine("stool", 3, [(:carving, 100)]), NewLine("tray", 2, [(:carving, 100)])])
    expect cancel(3, line_id: 2).status() == 201
    expect_list("/orders?open=true", ["id: 2, ordered: 5, canceled: 3"])
    expect_list("/work", [`item: "tray", pieces: 2`])

    expect cancel(2, line_id: 3).status() == 201 and open_orders() == []
    expect_list("/orders?open=false", ["id: 1, canceled: 20", "id: 2, canceled: 5"])
  })
}

test "pieces on a slip can be canceled only once they're back, and their pay is kept" {
  with_workshop(() => {
    _ = send(ramesh, :carving, 6)
    expect_refused("more_than_unfinished", () => cancel(11))
    for pieces in [10, 5] { expect_refused("not_in_workshop", () => cancel(pieces)) }
    expect cancel(4).status() == 201 and open_orders() == [1]
    expect_refused("more_than_unfinished", () => cancel(7))

    _ = bring_back(1, `{"accepted":3,"rework":1,"unworked":1,"written_off":1}`)
    expect_refused("not_in_workshop", () => cancel(6))
    expect cancel(5).status() == 201 and work_to_send() == []

    _ = bring_back(2, `{"accepted":1}`)
    expect cancel(1).status() == 201
    expect totals_of(1) == Totals { ordered: 10, canceled: 10 }
    expect open_orders() == []
    expect earned_by(ramesh) == "600.00"
  })
}

test "a cancellation needs pieces, a line, and the owner's token" {
  with_twenty_panels(() => {
    path = "/lines/1/cancellations"
    expect cancel(0).status() == 400 and cancel(1_000_001).status() == 400
    expect owner().post(path, `{"pieces":1,"after_stage":"carving"}`).status() == 400
    expect cancel(1, line_id: 99).status() == 404
    expect anonymous().post(path, `{"pieces":1}`).status() == 401
  })
}

// ## Faulty pieces

test "with no fault named, pieces in repair can be canceled only once they're released or repaired" {
  with_panels(() => {
    _ = set_aside(3, :inlay, :carving, redo_from: :inlay)
    _ = send_for_repair(1, ramesh, 2)
    expect_refused("more_than_unfinished", () => cancel(5))
    expect_refused("not_in_workshop", () => cancel(2))
    expect cancel(1).status() == 201
    expect counts_of(1) == FaultCounts { waiting: 1, still_out: 2 }

    _ = release(1, 1)
    _ = bring_back(4, `{"accepted":1,"written_off":1}`)
    expect cancel(2).status() == 201 and work_to_send() == ["polishing: 1"]
    for body in [`{"accepted":1}`, `{"written_off":1}`] { expect correct(4, body).status() == 409 }
    expect cancel(1).status() == 201
    expect totals_of(1) == Totals { ordered: 10, finished: 6, canceled: 4 }
    expect open_orders() == []
    expect counts_of(1) == FaultCounts { repaired: 1, written_off: 1, released: 1 }
    expect earnings() == earned_on_panels
  })
}

// Line 2 is 10 carved trays. Fault 2 has 3 of them: 2 are waiting, and 1 is out on slip 3. Fault 1
// is line 1's, and has 1 waiting.
fn with_faulty_trays(scene: fn()) {
  with_workshop(() => {
    _ = place_order([NewLine("tray", 10, [(:carving, 100)])])
    work_on(1, :carving, 1, `{"accepted":1}`)
    work_on(2, :carving, 10, `{"accepted":10}`)
    _ = set_aside(1, :carving, :carving)
    expect_fields(set_aside(3, :carving, :carving, line_id: 2), "id: 2, canceled: 0")
    expect send_for_repair(2, ramesh, 1).int_at("number") == 3
    scene()
  })
}

test "faulty pieces are canceled only by naming their own line's fault, and only if they're waiting" {
  with_faulty_trays(() => {
    before = test_db.read_rows()
    expect is_refused(cancel(1, line_id: 2), "not_in_workshop")
    for (pieces, line_id, fault_id) in [(1, 2, 1), (2, 2, 1), (1, 2, 99), (1, 99, 2)] {
      expect cancel(pieces, line_id, fault_id).status() == 404
    }

    for pieces in [3, 4, 11] {
      expect is_refused(cancel(pieces, line_id: 2, fault_id: 2), "not_ready")
    }

    expect cancel(0, line_id: 2, fault_id: 2).status() == 400 and test_db.read_rows() == before
  })
}

test "canceling a fault's last pieces closes it and its order, and their pay is kept" {
  with_faulty_trays(() => {
    receipt = cancel(2, line_id: 2, fault_id: 2)
    expect receipt.status() == 201 and not receipt.contains("after_stage")
    expect_fields(receipt, `recorded.kind: "cancellation", recorded.fault_id: 2`)
    expect_fields(receipt, "line.in_repair: 1, line.canceled: 2")
    expect counts_of(2) == FaultCounts { still_out: 1, canceled: 2 }

    expect bring_back(3, `{"unworked":1}`).status() == 201
    expect cancel(1, line_id: 2, fault_id: 2).status() == 201
    expect totals_of(2) == Totals { ordered: 10, finished: 7, canceled: 3 }
    expect carving_counts(2) == StageCounts { accepted: 10 }
    expect ids_in("/faults?open=true") == [1] and open_orders() == [1]
    expect earned_by(ramesh) == "1150.00"
  })
}

test "a cancellation takes faulty pieces or sound ones, and its record says which" {
  with_artisans(() => {
    _ = place_order([NewLine("panel", 7, [(:carving, 150), (:polishing, 40)])])
    work_on(1, :carving, 7, `{"accepted":7}`)
    _ = set_aside(3, :carving, :carving)
    _ = bring_back(send_for_repair(1, ramesh, 3).int_at("number"), `{"accepted":2,"unworked":1}`)

    expect cancel(1, fault_id: 1).status() == 201 and ready_on(1) == "carving: 0, polishing: 6"
    expect counts_of(1) == FaultCounts { repaired: 2, canceled: 1 }
    expect is_refused(release(1, 1), "not_ready")

    receipt = cancel(1)
    expect receipt.int_at("line.canceled") == 2 and not receipt.contains("fault_id")
    expect ready_on(1) == "carving: 0, polishing: 5" and counts_of(1).canceled == 1

    history = owner().get("/lines/1/adjustments")
    expect history.int_at("items.0.fault_id") == 1
    expect history.json_at("items.1") == receipt.json_at("recorded")
  })
}

// ## Canceled pieces stay canceled

test "a correction can't bring back a canceled piece, or take back its pay" {
  with_workshop(() => {
    work_on(1, :carving, 10, `{"accepted":8,"written_off":2}`)
    _ = cancel(7)
    expect_refused("not_written_off", () => correct(1, `{"written_off":1}`))
    expect_refused("not_in_workshop", () => correct(1, `{"accepted":4}`))
    expect correct(1, `{"accepted":3}`).json_at("account.earned") == "750.00"
    expect totals_of(1) == Totals { ordered: 10, canceled: 7 }
    expect work_to_send() == []
  })
}

test "a restart beside a canceled piece makes a fresh one, and doesn't bring that one back" {
  with_artisans(() => {
    _ = place_order([panels(4)])
    work_on(1, :carving, 4, `{"accepted":4}`)
    work_on(1, :inlay, 3, `{"accepted":3}`)
    expect cancel(1).status() == 201 and spoil(:inlay, 1).status() == 201
    expect restart(1).status() == 201 and ready_on(1) == "carving: 1, inlay: 0, polishing: 2"
    expect totals_of(1) == Totals { ordered: 4, canceled: 1 }
  })
}

// Line 2 has 2 pieces canceled from each place that they can be, and 8 ready for each stage. Slips
// 1 to 3 are its stages', and slip 4 is a repair.
fn with_canceled_everywhere(scene: fn()) {
  with_workshop(() => {
    _ = place_order([panels(100)])
    work_on(2, :carving, 100, `{"accepted":70,"unworked":2,"written_off":2}`)
    work_on(2, :inlay, 68, `{"accepted":50}`)
    work_on(2, :polishing, 48, `{"accepted":30}`)
    expect cancel(8, line_id: 2).status() == 201
    expect ready_on(2) == "carving: 0, inlay: 0, polishing: 0"

    for number in 1..=3 { _ = bring_back(number, `{"unworked":8}`) }
    _ = bring_back(1, `{"written_off":8}`)
    _ = set_aside(12, :polishing, :carving, redo_from: :inlay, line_id: 2)
    _ = send_for_repair(1, ramesh, 6)
    expect cancel(2, line_id: 2, fault_id: 1).status() == 201
    expect ready_on(2) == "carving: 8, inlay: 8, polishing: 8"
    scene()
  })
}

// Line 2's canceled pieces. Each list has a count for each stage.
data Canceled { in_all: Int, while_ready: List<Int>, in_faults_after: List<Int> }

fn where_canceled() -> Canceled {
  Canceled {
    in_all: counts_from("select canceled from order_line where id = 2")[0],
    while_ready: counts_from("select canceled from stage where line_id = 2 order by position"),
    in_faults_after: counts_from(
      "select canceled_in_repair from stage where line_id = 2 order by position"
    ),
  }
}

fn counts_from(query: Sql) -> List<Int> {
  test_db.rows(query).map(row => row[0]?.to_int() else panic("it's a count"))
}

test "no write swaps a canceled piece for another, wherever it was canceled" {
  with_canceled_everywhere(() => {
    var writes: List<(Text, Text)> = [
      ("/lines/2/restarts", `"pieces":1`),
      ("/faults/1/slips", `"artisan_id":1,"pieces":1`),
      ("/faults/1/releases", `"pieces":1`),
      ("/artisans/1/returns", `"line_id":2,"stage":"carving","fault_id":1,"accepted":1`),
      ("/artisans/2/returns", `"line_id":2,"stage":"inlay","accepted":1`),
    ]

    for at, craft in Craft.all {
      spoilage = "\"after_stage\":\"{craft}\",\"pieces\":1"
      writes += [
        ("/slips", "\"line_id\":2,\"stage\":\"{craft}\",\"artisan_id\":{at + 1},\"pieces\":1"),
        ("/lines/2/spoilage", spoilage),
        ("/lines/2/spoilage-corrections", spoilage),
        ("/lines/2/faults", "{spoilage},\"stage\":\"carving\""),
      ]
    }

    for number in 1..=4 {
      writes += [
        ("/slips/{number}/returns", `"accepted":1,"rework":1,"unworked":1,"written_off":1`),
        ("/slips/{number}/corrections", `"accepted":1,"written_off":1`),
      ]
    }

    for (path, fields) in writes {
      expect owner().post(path, "\{{fields}}").status() == 201
      expect where_canceled()
        == Canceled { in_all: 10, while_ready: [2, 2, 2], in_faults_after: [0, 0, 2] }
    }

    // Seven are to be started again, so only the eighth comes from a stage.
    expect cancel(1, line_id: 2, fault_id: 2).status() == 201
    expect cancel(8, line_id: 2).status() == 201
    expect where_canceled()
      == Canceled { in_all: 19, while_ready: [3, 2, 2], in_faults_after: [1, 0, 2] }
  })
}
