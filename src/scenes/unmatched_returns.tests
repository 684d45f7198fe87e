// Returns that come with no slip number, and are matched to the slips that their artisan holds.

import json
import keys
import sql
import server/scenarios
import server/test_db
import /src/rules/craft { Craft }
import ./helpers/by_hand { expect_saved }
import ./helpers/replies {
  FaultCounts, Totals, account_of, counts_of, earned_by, expect_fields, expect_items, expect_list,
  is_refused, ready_on, totals_of,
}
import ./helpers/requests {
  NewLine, bring_back, bring_back_unmatched, correct, edit_artisan, owner, place_order, send,
  send_for_repair, set_aside,
}
import ./helpers/setups {
  chair_backs, gopal, order_for_haveli, ramesh, test_keys, with_artisans, with_workshop, work_on,
}

with scenarios
with Keys, keys.KeyChecks = test_keys()

test "pieces with no slip number are matched to their artisan's oldest slips" {
  with_workshop(() => {
    _ = send(gopal, :carving, 2)
    for pieces in [2, 3, 3] { _ = send(ramesh, :carving, pieces) }

    outcome = `{"accepted":3,"rework":1}`
    matched = bring_back_unmatched(ramesh, 1, :carving, outcome)
    expect matched.int_at("returns.size") == 2
    expect matched.int_at("returns.0.slip.number") == 2
      and matched.int_at("returns.0.slip.still_out") == 0
    expect matched.int_at("returns.1.slip.still_out") == 1
    expect matched.int_at("returns.1.rework_slip.rework_of") == 3
    expect account_of(ramesh).json_at("earned") == "450.00"

    expect is_refused(bring_back_unmatched(gopal, 1, :carving, outcome), "more_than_out")
    expect bring_back_unmatched(9, 1, :carving, outcome).status() == 404
    expect owner().get("/slips/1").int_at("still_out") == 2
  })
}

test "a return with no slip number stays on its own line and stage" {
  with_workshop(() => {
    _ = order_for_haveli()
    _ = edit_artisan(ramesh, "Ramesh", [:carving, :polishing])
    _ = send(ramesh, :carving, 3)
    _ = send(ramesh, :carving, 3, line_id: 4)
    work_on(2, :polishing, 3, `{"accepted":3}`)
    _ = send(ramesh, :polishing, 3, line_id: 2)
    _ = send(ramesh, :carving, 2, line_id: 2)
    _ = send(ramesh, :carving, 3)

    expect is_refused(bring_back_unmatched(ramesh, 2, :carving, `{"accepted":3}`), "more_than_out")
    expect bring_back_unmatched(ramesh, 9, :carving, `{"accepted":2}`).status() == 404
    matched = bring_back_unmatched(ramesh, 2, :carving, `{"accepted":2}`)
    expect_items(matched, "returns", ["slip.number: 5, earned: 300.00"])
    expect_list("/slips?open=true", [
      "number: 1, still_out: 3",
      "number: 2, still_out: 3",
      "number: 4, still_out: 3",
      "number: 6, still_out: 3",
    ])
  })
}

test "a return with no slip number needs pieces, and open slips at one rate" {
  with_workshop(() => {
    _ = send(ramesh, :carving, 2)
    _ = send(ramesh, :carving, 2, rate: 0)
    expect bring_back_unmatched(ramesh, 1, :carving, `{"accepted":0}`).status() == 400
    expect is_refused(bring_back_unmatched(ramesh, 1, :carving, `{"accepted":2}`), "rates_differ")

    _ = bring_back(1, `{"accepted":2}`)
    matched = bring_back_unmatched(ramesh, 1, :carving, `{"accepted":2}`)
    expect_items(matched, "returns", ["slip.number: 2, earned: 0.00"])
  })
}

// Each update of a row is slower than the one before it in the same transaction, and a slow
// transaction loses to every other write. A scene takes no time, so this counts the updates.
test "a return over many slips updates its line and its artisan's account only once" {
  with_workshop(() => {
    for _ in 0..5 { _ = send(ramesh, :carving, 2) }
    var logging: List<Sql> = [
      "create table updated (name text)",
      """
        create function log_update() returns trigger language plpgsql
        as 'begin insert into updated values (tg_table_name); return null; end'
        """,
    ]

    names: List<Sql> = ["account", "order_line", "stage"]
    for name in names {
      logging.push(
        "create trigger log after update on {name} for each row execute function log_update()"
      )
    }

    expect_saved(logging)
    matched = bring_back_unmatched(ramesh, 1, :carving, `{"accepted":5,"rework":2,"written_off":3}`)
    expect_items(matched, "returns", [
      "earned: 300.00",
      "earned: 300.00",
      "earned: 150.00",
      "earned: 0.00",
      "earned: 0.00",
    ])

    // Two stages change, since the accepted pieces are now ready for inlay.
    expect test_db.rows("select name, count(*) from updated group by name order by name")
      == [["account", "1"], ["order_line", "1"], ["stage", "2"]]
  })
}

// ## Beside repairs

test "repairs that are held beside new work aren't paid as new work" {
  with_artisans(() => {
    _ = place_order([NewLine("panel", 7, [(:carving, 150), (:polishing, 40)])])
    work_on(1, :carving, 3, `{"accepted":3}`)
    expect send(ramesh, :carving, 4).int_at("number") == 2
    expect set_aside(3, :carving, :carving).int_at("id") == 1
    expect_fields(send_for_repair(1, ramesh, 3), "number: 3, rate: 0.00")

    before = test_db.read_rows()
    for outcome in [`{"accepted":3}`, `{"accepted":8}`] {
      refusal = bring_back_unmatched(ramesh, 1, :carving, outcome)
      expect is_refused(refusal, "holds_repairs")
      expect refusal.contains("slip's number") and refusal.contains("fault_id")
    }

    expect test_db.read_rows() == before and earned_by(ramesh) == "450.00"
    expect bring_back_unmatched(ramesh, 1, :carving, `{"accepted":2}`, fault_id: 1).status() == 201
    expect bring_back(2, `{"accepted":1}`).status() == 201 and earned_by(ramesh) == "600.00"
    expect is_refused(bring_back_unmatched(ramesh, 1, :carving, `{"accepted":1}`), "holds_repairs")

    expect bring_back(3, `{"unworked":1}`).status() == 201
    matched = bring_back_unmatched(ramesh, 1, :carving, `{"accepted":3}`)
    expect_items(matched, "returns", ["slip.number: 2"])
    expect earned_by(ramesh) == "1050.00" and ready_on(1) == "carving: 0, polishing: 6"
    expect totals_of(1) == Totals { ordered: 7, in_repair: 1 }
  })
}

test "a repair at the stage's own rate still has to be named, but only by whoever holds it" {
  with_workshop(() => {
    _ = place_order([NewLine("stool", 4, [(:carving, 100)])])
    work_on(2, :carving, 2, `{"accepted":2}`)
    _ = set_aside(2, :carving, :carving, line_id: 2)
    expect send_for_repair(1, ramesh, 2, rate: 100).status() == 201
    expect is_refused(bring_back_unmatched(ramesh, 2, :carving, `{"accepted":1}`), "holds_repairs")

    expect send(gopal, :carving, 2, line_id: 2).status() == 201
    matched = bring_back_unmatched(gopal, 2, :carving, `{"accepted":2}`)
    expect_items(matched, "returns", ["earned: 200.00"])
  })
}

test "a return with no slip number matches one fault's slips, or else ordinary ones" {
  with_workshop(() => {
    work_on(1, :carving, 6, `{"accepted":6}`)
    for _ in 0..2 { _ = set_aside(3, :carving, :carving) }
    _ = send_for_repair(1, ramesh, 1, rate: 5)
    _ = send_for_repair(2, ramesh, 2, rate: 7)
    _ = send_for_repair(1, ramesh, 2, rate: 5)
    _ = send(ramesh, :carving, 4)
    expect_items(owner().get("/orders/1"), "lines.0.holders", ["pieces: 9, slips: [2,3,4,5]"])
    expect_list("/slips?open=true", ["number: 2", "number: 3", "number: 4", "number: 5"])

    three = `{"accepted":2,"rework":1}`
    for (stage, fault_id) in [(Craft.inlay, 1), (Craft.carving, 2)] {
      expect is_refused(bring_back_unmatched(ramesh, 1, stage, three, fault_id), "more_than_out")
    }

    repairs = bring_back_unmatched(ramesh, 1, :carving, three, fault_id: 1)
    expect_items(repairs, "returns", [
      "slip.number: 2, earned: 5.00",
      "slip.number: 4, earned: 5.00",
    ])
    expect counts_of(1) == FaultCounts { still_out: 1, repaired: 2 }
    expect counts_of(2) == FaultCounts { waiting: 1, still_out: 2 }

    // Slip 6 has the rework of a repair.
    for (number, outcome) in [(3, `{"unworked":2}`), (6, `{"unworked":1}`)] {
      expect is_refused(bring_back_unmatched(ramesh, 1, :carving, three), "holds_repairs")
      expect bring_back(number, outcome).status() == 201
    }

    ordinary = bring_back_unmatched(ramesh, 1, :carving, three)
    expect_items(ordinary, "returns", ["slip.number: 5, earned: 300.00"])
    expect counts_of(1) == FaultCounts { waiting: 1, repaired: 2 }
    expect counts_of(2) == FaultCounts { waiting: 3 }
  })
}

test "a return that names no slip or fault is booked only if none of its pieces could be repairs" {
  with_workshop(() => {
    _ = edit_artisan(ramesh, "Ramesh", [:carving, :inlay])
    _ = place_order([chair_backs])
    (holder, line_id, stage) = each(
      (ramesh, 1, Craft.carving),
      (gopal, 1, Craft.carving),
      (ramesh, 2, Craft.carving),
      (ramesh, 1, Craft.inlay),
    )
    for craft in [Craft.carving, :inlay] { work_on(line_id, craft, 1, `{"accepted":1}`) }
    _ = set_aside(1, :inlay, stage, line_id: line_id)

    // Each of these is what has become of the repair, and whether that leaves it in their hands.
    (outcome, is_corrected, is_out) = each(
      (`{"rework":1}`, false, true),
      (`{"accepted":1}`, true, true),
      (`{"accepted":1}`, false, false),
      (`{"unworked":1}`, false, false),
      (`{"written_off":1}`, false, false),
    )
    repair = send_for_repair(1, holder, 1, rate: each(0, 150)).int_at("number")
    expect bring_back(repair, outcome).status() == 201
    if is_corrected { expect correct(repair, outcome).status() == 201 }

    is_unclear = is_out and (holder, line_id, stage) == (ramesh, 1, Craft.carving)
    _ = send(ramesh, :carving, 5)
    for verdict in ["accepted", "rework", "unworked", "written_off"] {
      reply = bring_back_unmatched(ramesh, 1, :carving, json.object().put(verdict, 1).finish())
      expect if is_unclear { is_refused(reply, "holds_repairs") } else { reply.status() == 201 }
    }

    // Their ordinary slips now have different rates, and too few pieces.
    _ = send(ramesh, :carving, 1, rate: 9)
    expect is_refused(
      bring_back_unmatched(ramesh, 1, :carving, `{"accepted":9}`),
      if is_unclear { "holds_repairs" } else { "rates_differ" },
    )
  })
}
