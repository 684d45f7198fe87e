// Faults in accepted work: setting pieces aside, and then releasing or repairing them.

import keys
import server/scenarios { anonymous }
import ./helpers/replies {
  FaultCounts, Totals, counts_of, earned_by, earnings, expect_fields, expect_items, expect_list,
  expect_refused, ids_in, is_refused, open_orders, totals_of, work_to_send,
}
import ./helpers/requests {
  NewLine, bring_back, bring_back_unmatched, correct, edit_artisan, owner, place_order, post_twice,
  release, send, send_for_repair, set_aside, spoil,
}
import ./helpers/setups {
  chair_backs, earned_on_panels, find_loose_inlay, gopal, kamla, order_for_haveli, ramesh, suresh,
  test_keys, with_panels, with_workshop, work_on,
}

with scenarios
with Keys, keys.KeyChecks = test_keys()

test "a fault takes its pieces out of the workshop, and leaves everyone's pay alone" {
  with_panels(() => {
    fault = find_loose_inlay()
    expect fault.status() == 201 and fault.body == owner().get("/faults/1").body
    expect_fields(fault, `id: 1, line_id: 1, after_stage: "inlay", stage: "inlay", pieces: 4`)
    expect fault.text_at("note") == "loose inlay" and not fault.contains("redo_from")
    expect fault.text_at("made_at").starts_with("2027-03-01")

    expect counts_of(1) == FaultCounts { waiting: 4 }
    expect totals_of(1) == Totals { ordered: 10, finished: 6, in_repair: 4 }
    expect_list("/orders", ["in_repair: 4"])
    expect work_to_send() == [] and is_refused(send(kamla, :polishing, 1), "not_ready")
    expect earnings() == earned_on_panels
  })
}

test "a fault leaves the figures that are shown for the stage before it alone" {
  with_panels(() => {
    _ = set_aside(4, :inlay, :carving)
    expect owner().get("/orders/1").json_at("lines.0.stages.1")
      == `{"craft":"inlay","rate":80.00,"ready":0,"still_out":0,"accepted":10,"written_off":0,"spoiled":0}`
  })
}

test "a fault in finished pieces opens their order again, until they're repaired" {
  with_workshop(() => {
    _ = place_order([NewLine("stool", 2, [(:carving, 100)])])
    work_on(2, :carving, 2, `{"accepted":2}`)
    expect open_orders() == [1]
    expect is_refused(set_aside(2, :carving, :inlay, line_id: 2), "no_such_stage")

    fault = post_twice("/lines/2/faults", `{"after_stage":"carving","stage":"carving","pieces":2}`)
    expect fault.int_at("id") == 1 and ids_in("/faults") == [1] and open_orders() == [1, 2]
    expect is_refused(spoil(:carving, 1, line_id: 2), "not_in_workshop")
    expect_refused("not_in_workshop", () => correct(1, `{"accepted":1}`))

    _ = bring_back(send_for_repair(1, ramesh, 2).int_at("number"), `{"accepted":2}`)
    expect totals_of(2) == Totals { ordered: 2, finished: 2 } and open_orders() == [1]
    expect earned_by(ramesh) == "200.00"
  })
}

test "a fault needs its stages in order, and its pieces in the workshop" {
  with_panels(() => {
    expect is_refused(set_aside(1, :inlay, :polishing), "wrong_order")
    expect is_refused(set_aside(1, :inlay, :inlay, redo_from: :inlay), "wrong_order")
    expect is_refused(set_aside(1, :inlay, :carving, redo_from: :polishing), "wrong_order")
    expect is_refused(set_aside(5, :inlay, :inlay), "not_in_workshop")
  })
}

test "a fault gets the first refusal that applies" {
  with_workshop(() => {
    _ = order_for_haveli()

    // Line 2 is polished and then carved. All of the later refusals apply to each of these too.
    expect is_refused(set_aside(1, :inlay, :carving, :carving, line_id: 2), "no_such_stage")
    expect is_refused(set_aside(1, :polishing, :inlay, :carving, line_id: 2), "no_such_stage")
    expect is_refused(set_aside(1, :polishing, :carving, :inlay, line_id: 2), "no_such_stage")
    expect is_refused(set_aside(1, :polishing, :carving, line_id: 2), "wrong_order")
    expect is_refused(set_aside(1, :carving, :polishing, line_id: 2), "not_in_workshop")
  })
}

test "a fault that makes no sense is refused" {
  with_panels(() => {
    body = `{"after_stage":"inlay","stage":"carving","redo_from":"inlay","pieces":1}`
    for (good, bad) in [
      (":1", ":0"),
      (":1", ":1000001"),
      ("carving", "gilding"),
      ("redo_from", "redo"),
      (`"stage":"carving",`, ""),
    ] {
      expect owner().post("/lines/1/faults", body.replace(good, bad)).status() == 400
    }

    expect owner().post("/lines/1/faults", body).text_at("redo_from") == "inlay"
  })
}

test "a fault, a repair and a release need pieces, ids that exist, and the owner's token" {
  with_panels(() => {
    _ = find_loose_inlay()
    for reply in [set_aside(0, :carving, :carving), send_for_repair(1, suresh, 0), release(1, 0)] {
      expect reply.status() == 400
    }

    for reply in [
      set_aside(1, :carving, :carving, line_id: 99),
      owner().get("/faults/99"),
      send_for_repair(99, suresh, 1),
      send_for_repair(1, 99, 1),
      release(99, 1),
      bring_back_unmatched(gopal, 1, :inlay, `{"accepted":1}`, fault_id: 99),
    ] {
      expect reply.status() == 404
    }

    for path in ["/faults", "/faults/1"] { expect anonymous().get(path).status() == 401 }
    for path in ["/lines/1/faults", "/faults/1/slips", "/faults/1/releases"] {
      expect anonymous().post(path, `{"pieces":1}`).status() == 401
    }
  })
}

test "faults are listed by their line and the stage at fault" {
  with_panels(() => {
    _ = place_order([NewLine("stool", 2, [(:carving, 100)])])
    work_on(2, :carving, 2, `{"accepted":2}`)
    _ = find_loose_inlay()
    _ = set_aside(3, :polishing, :carving)
    _ = set_aside(2, :carving, :carving, line_id: 2)
    expect ids_in("/faults") == [1, 2, 3] and ids_in("/faults?line_id=1&stage=carving") == [2]
  })
}

test "released pieces go back where they were found, even if a repair would have redone a stage" {
  with_panels(() => {
    _ = set_aside(3, :inlay, :carving, redo_from: :inlay)
    _ = set_aside(2, :polishing, :carving, redo_from: :inlay)
    expect is_refused(release(1, 4), "not_ready") and release(1, 0).status() == 400

    released = release(1, 2)
    expect released.status() == 201 and released.body == owner().get("/faults/1").body
    expect counts_of(1) == FaultCounts { waiting: 1, released: 2 }
    expect work_to_send() == ["polishing: 3"]
    expect release(2, 2).status() == 201
    expect totals_of(1) == Totals { ordered: 10, finished: 6, in_repair: 1 }
    expect is_refused(release(2, 1), "not_ready")
    expect ids_in("/faults?open=true") == [1]
    expect ids_in("/faults?open=false") == [2]
    expect earnings() == earned_on_panels
  })
}

// ## Repairs

test "whoever did the work repairs it for nothing, even if they've dropped the craft" {
  with_panels(() => {
    _ = find_loose_inlay()
    _ = edit_artisan(suresh, "Suresh", [:carving])
    expect is_refused(send_for_repair(1, suresh, 5), "not_ready")

    slip = send_for_repair(1, suresh, 4)
    expect slip.status() == 201 and slip.body == owner().get("/slips/4").body
    expect_fields(slip, `stage: "inlay", rate: 0.00, fault_id: 1, note: "loose inlay"`)
    expect not owner().get("/slips/2").contains("fault_id")
    order = owner().get("/orders/1")
    expect_items(order, "lines.0.holders", [`name: "Suresh", pieces: 4`])
    expect_fields(order, "lines.0.stages.1.still_out: 0, lines.0.stages.1.accepted: 10")

    receipt = bring_back(4, `{"accepted":1,"rework":1,"unworked":1,"written_off":1}`)
    expect_fields(receipt, "rework_slip.number: 5, rework_slip.rate: 0.00, rework_slip.fault_id: 1")
    expect counts_of(1) == FaultCounts { waiting: 1, still_out: 1, repaired: 1, written_off: 1 }
    expect totals_of(1) == Totals { ordered: 10, finished: 6, in_repair: 2, to_restart: 1 }
    expect work_to_send() == ["polishing: 1"] and earnings() == earned_on_panels
  })
}

test "anyone else needs the craft and a rate, and is paid for the repair" {
  with_panels(() => {
    _ = find_loose_inlay()
    _ = send_for_repair(1, suresh, 4)
    _ = bring_back(4, `{"accepted":1,"rework":1,"unworked":1,"written_off":1}`)
    expect is_refused(send_for_repair(1, kamla, 1), "wrong_craft")
    expect is_refused(send_for_repair(1, gopal, 1), "rate_needed")

    expect send_for_repair(1, gopal, 1, rate: 30).int_at("number") == 6
    expect is_refused(bring_back_unmatched(gopal, 1, :inlay, `{"accepted":1}`), "holds_repairs")
    matched = bring_back_unmatched(gopal, 1, :inlay, `{"accepted":1}`, fault_id: 1)
    expect_items(matched, "returns", ["slip.number: 6"])
    expect earned_by(gopal) == "30.00"

    // Suresh's rework is the fault's last piece.
    expect bring_back(5, `{"accepted":1}`).status() == 201
    expect work_to_send() == ["polishing: 3"] and ids_in("/faults?open=true") == []
  })
}

test "only accepted ordinary work on that line and stage lets an artisan repair with no rate" {
  with_workshop(() => {
    _ = place_order([chair_backs])
    work_on(1, :carving, 6, `{"accepted":6}`)
    _ = set_aside(4, :carving, :carving)

    // Each of these misses in one way: the line, the stage, a correction, or being a repair.
    accept = `{"accepted":1}`
    _ = bring_back(send(gopal, :carving, 1, line_id: 2).int_at("number"), accept)
    _ = bring_back(send(gopal, :inlay, 1).int_at("number"), accept)
    mistyped = send(gopal, :carving, 1).int_at("number")
    expect bring_back(mistyped, accept).status() == 201
      and correct(mistyped, accept).status() == 201
    _ = bring_back(send_for_repair(1, gopal, 1, rate: 0).int_at("number"), accept)

    // Too few are waiting for these, but that's the last refusal.
    expect is_refused(send_for_repair(1, gopal, 9), "rate_needed")
    expect is_refused(send_for_repair(1, kamla, 9, rate: 5), "wrong_craft")

    _ = bring_back(mistyped, accept)
    expect send_for_repair(1, gopal, 1).json_at("rate") == "0.00"
    expect send_for_repair(1, ramesh, 1, rate: 20).json_at("rate") == "20.00"
  })
}

test "a stage that's redone after a repair is accepted again, and paid again" {
  with_panels(() => {
    expect set_aside(3, :polishing, :carving, redo_from: :polishing).int_at("id") == 1
    expect totals_of(1) == Totals { ordered: 10, finished: 3, in_repair: 3 }
    expect is_refused(release(1, 4), "not_ready") and release(1, 1).status() == 201
    expect totals_of(1) == Totals { ordered: 10, finished: 4, in_repair: 2 }

    expect send_for_repair(1, ramesh, 2).int_at("number") == 4
    expect bring_back(4, `{"accepted":2}`).status() == 201 and earned_by(ramesh) == "1500.00"
    expect totals_of(1) == Totals { ordered: 10, finished: 4 }
    expect work_to_send() == ["polishing: 6"]

    expect send(kamla, :polishing, 6).int_at("number") == 5
    expect bring_back(5, `{"accepted":6}`).status() == 201 and earned_by(kamla) == "480.00"
    expect owner().get("/orders/1").int_at("lines.0.stages.2.accepted") == 12
    expect totals_of(1) == Totals { ordered: 10, finished: 10 }

    // The repaired pieces have moved on.
    expect_refused("not_in_workshop", () => correct(4, `{"accepted":1}`))
  })
}
