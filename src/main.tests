// These tests run the real server beside an empty database, on a simulated network and clock.

import sql
import server/db { Schema }
import server/scenarios
import server/test_db
import ./rules/craft { Craft }
import ./scenes/helpers/by_hand { expect_broken, expect_saved, refusal_of, slip_by_hand }
import ./scenes/helpers/replies {
  FaultCounts, StageCounts, Totals, account_of, carving_counts, counts_of, expect_fields,
  expect_items, open_orders, totals_of, work_to_send,
}
import ./scenes/helpers/requests {
  bring_back, bring_back_unmatched, cancel, correct, correct_spoilage, edit_artisan, hand_over,
  owner, place_order, send, send_for_repair, set_aside,
}
import ./scenes/helpers/setups { chair_backs, ramesh, test_keys, with_workshop, work_on }

with scenarios
with Keys, KeyChecks = test_keys()

// ## Strangers

test "the server doesn't start with a token that could be guessed"
    with Keys, KeyChecks = test_keys("fifteen bytes..") {
  test_db.run(main, database.Migrations.steps, autostart: false, () => {
    ended = scenarios.run_command("")
    expect ended.exit_code == 2 and ended.stderr.contains("OWNER_TOKEN")
  })
}

// ## Races, retries and other writers

// Enters cash for the carver, and adds it to the matching total.
fn cash_by_hand(kind: Str, total: Sql, amount: Int) -> List<Sql> {
  [
    "insert into entry (artisan_id, kind, amount) values (1, {kind}, {amount})",
    "update account set {total} = {total} + {amount} where artisan_id = 1",
  ]
}

test "the database refuses cash that the account doesn't cover" {
  with_workshop(() => {
    expect_broken(:repaid_was_advanced, cash_by_hand("repayment", "repaid", 900))
    work_on(1, :carving, 2, `{"accepted":2}`)
    _ = hand_over(ramesh, "advances", "100")
    expect_broken(:repaid_was_advanced, cash_by_hand("repayment", "repaid", 101))
    expect_broken(:paid_was_earned, cash_by_hand("payment", "paid", 301))
    expect_broken(:payment_is_covered, [
      "insert into entry (artisan_id, kind, amount) values (1, 'payment', 201)",
      "update account set advanced = 0, paid = 201 where artisan_id = 1",
      "update account set advanced = 100 where artisan_id = 1",
    ])

    expect_saved(cash_by_hand("payment", "paid", 200))
    expect_saved(cash_by_hand("repayment", "repaid", 100))
  })
}

test "the database refuses an entry that isn't cash, or pay for its artisan's slip" {
  with_workshop(() => {
    work_on(1, :carving, 2, `{"accepted":2}`)

    // None of these changes a total.
    entries: List<Sql> = [
      "1, 'bonus', 50, null, null",
      "1, 'earning', 0, null, null",
      "1, 'earning', 0, 1, 2",
      "2, 'earning', 0, 1, 0",
    ]

    for entry in entries {
      expect_broken(:entry_is_cash_or_from_a_slip, [
        "insert into entry (artisan_id, kind, amount, slip_number, pieces) values ({entry})",
      ])
    }
  })
}

test "the database lowers what was paid only by a correction, and never below zero" {
  with_workshop(() => {
    work_on(1, :carving, 2, `{"accepted":2}`)
    _ = hand_over(ramesh, "payments", "100")
    expect_broken(:account_matches_net_entries, ["update account set paid = 0"])
    expect_broken(:account_matches_net_entries, payment_correction_by_hand(1)[..1])
    expect_broken(:paid_is_not_negative, payment_correction_by_hand(101))

    // Neither order changes a total, but 900 wasn't due, and hadn't been paid.
    kinds: List<Str> = ["payment", "payment_correction"]
    for pair in [kinds, kinds.reversed()] {
      expect_broken(:payment_is_corrected_apart, [
        "insert into entry (artisan_id, kind, amount) values (1, {pair[0]}, 900), (1, {pair[1]}, 900)",
      ])
    }

    expect_saved(payment_correction_by_hand(100))
  })
}

fn payment_correction_by_hand(amount: Int) -> List<Sql> {
  [
    "insert into entry (artisan_id, kind, amount) values (1, 'payment_correction', {amount})",
    "update account set paid = paid - {amount} where artisan_id = 1",
  ]
}

// Four pieces are ready for polishing.
fn with_inlaid_pieces(scene: fn()) {
  with_workshop(() => {
    for stage in [Craft.carving, :inlay] { work_on(1, stage, 4, `{"accepted":4}`) }
    scene()
  })
}

// Takes pieces that are ready for polishing into repair, or puts them back if `pieces` is negative.
fn set_aside_by_hand(pieces: Int) -> List<Sql> {
  [
    "update order_line set in_repair = in_repair + {pieces}",
    "update stage set in_repair = in_repair + {pieces} where position = 1",
    "update stage set ready = ready - {pieces} where position = 2",
  ]
}

// Records fault 1, of two pieces that were found after inlay. `stages` is its stage, its redo_from
// and that one's position.
fn fault_by_hand(stages: Sql, after_position: Int = 1) -> List<Sql> {
  record: Sql = """
    insert into fault
      (id, line_id, after_stage, after_position, stage, redo_from, redo_position, pieces, waiting, note)
    values (1, 1, 'inlay', {after_position}, {stages}, 2, 2, '')
    """

  [record] + set_aside_by_hand(2)
}

test "the database takes pieces into repair only for a fault whose stages are in order" {
  with_inlaid_pieces(() => {
    fault = fault_by_hand("'carving', 'inlay', 1")
    expect_broken(:stage_matches_faults_with_canceled, fault[..1])
    expect_broken(:stage_matches_faults_with_canceled, set_aside_by_hand(2))
    expect_broken(
      :line_adds_up_with_canceled_faults,
      fault + ["update order_line set in_repair = 0, to_restart = 2"],
    )
    expect_broken(
      :pieces_move_in_order_less_canceled,
      fault + ["update stage set ready = 4 where position in (0, 2)"],
    )

    wrong_orders: List<Sql> = [
      "'polishing', null, null",
      "'inlay', 'inlay', 1",
      "'carving', 'polishing', 2",
      "'carving', 'inlay', 2",
    ]
    for stages in wrong_orders {
      expect_broken(:fault_stages_are_in_order, fault_by_hand(stages))
    }

    expect_broken(
      :fault_stages_are_in_order,
      fault_by_hand("'carving', null, null", after_position: 0),
    )
    expect_broken(:fault_redoes_from_a_stage, fault_by_hand("'carving', null, 1"))
    expect refusal_of(fault_by_hand("'carving', 'gilding', 1")) == "fault_line_id_redo_from_fkey"
    expect_saved(fault)

    // Each of these leaves all of the line's counts in agreement.
    expect_broken(:stage_matches_faults_with_canceled, [
      "update stage set redone = 1, ready = 1 where position = 1",
      "update stage set ready = 1 where position = 2",
    ])
    expect_broken(:stage_matches_faults_with_canceled, [
      "update order_line set to_restart = 1",
      "update stage set lost_in_repair = 1 where position = 1",
      "update stage set ready = 1 where position = 2",
    ])
  })
}

test "the database keeps a fault's terms and its releases" {
  with_inlaid_pieces(() => {
    expect_saved(fault_by_hand("'carving', null, null"))
    expect_broken(:fault_adds_up, ["update fault set waiting = 1"])
    changes: List<Sql> = [
      "stage = 'inlay'",
      "redo_from = 'inlay', redo_position = 1",
      "after_position = 2",
      "note = 'a'",
      "id = 2",
    ]
    for change in changes {
      expect_broken(:fault_terms_are_final, ["update fault set {change}"])
    }

    expect_broken(
      :fault_terms_are_final,
      ["update fault set pieces = 1, waiting = 1"] + set_aside_by_hand(-1),
    )
    expect_broken(:fault_is_kept, ["delete from fault"] + set_aside_by_hand(-2))

    release = set_aside_by_hand(-1) + ["update fault set waiting = 1, released = 1"]
    record: Sql = "insert into fault_release (fault_id, pieces) values (1, 1)"
    expect_broken(:fault_matches_releases, release)
    expect_broken(:fault_matches_releases, [record])
    expect_saved(release + [record])
    expect_broken(:release_is_final, ["update fault_release set id = 9"])
    expect_broken(:release_is_kept, ["delete from fault_release", record])
    expect refusal_of(["truncate fault_release"]) == "it failed"
  })
}

// Records an adjustment of one piece. The values are a line's id, a kind and a fault's id.
fn adjustment_by_hand(values: Sql) -> Sql {
  "insert into adjustment (line_id, kind, fault_id, pieces, note) values ({values}, 1, '')"
}

test "the database cancels a fault's pieces only on record, and never gives them back" {
  with_inlaid_pieces(() => {
    expect_saved(fault_by_hand("'carving', null, null"))
    expect_broken(:fault_adds_up, ["update fault set canceled = 1"])

    // These cancel one of the two pieces that are waiting.
    record = adjustment_by_hand("1, 'cancellation', 1")
    from_fault: Sql = "update fault set waiting = 1, canceled = 1"
    from_line: Sql = "update order_line set in_repair = 1, canceled = 1"
    from_stage: Sql = "update stage set in_repair = 1, canceled_in_repair = 1 where position = 1"

    // Each of these leaves all of the line's counts in agreement.
    unnamed = adjustment_by_hand("1, 'cancellation', null")
    expect_broken(:fault_matches_cancellations, [unnamed, from_fault, from_line, from_stage])
    sound: Sql = "update stage set ready = ready - 1, canceled = 1 where position = 2"
    expect_broken(:fault_matches_cancellations, [
      record,
      "update order_line set canceled = 1",
      sound,
    ])
    expect_saved([record, from_fault, from_line, from_stage])
    expect_broken(:stage_matches_faults_with_canceled, [
      "update stage set canceled_in_repair = 0 where position = 1",
      "update stage set canceled = 1 where position = 2",
    ])

    // This would start the piece again, and cancel a sound one in its place.
    expect_broken(:line_adds_up_with_canceled_faults, [
      sound,
      "update order_line set to_restart = 1",
    ])
  })
}

test "the database lets only a cancellation name a fault, and only one of its own line's" {
  with_inlaid_pieces(() => {
    expect_saved(fault_by_hand("'carving', null, null"))
    _ = place_order([chair_backs])
    from_fault: List<Sql> = [
      adjustment_by_hand("1, 'cancellation', null"),
      "update fault set waiting = 1, canceled = 1",
      "update order_line set in_repair = 1, canceled = 1 where id = 1",
      "update stage set in_repair = 1, canceled_in_repair = 1 where line_id = 1 and position = 1",
    ]

    from_line_2: List<Sql> = [
      "update order_line set canceled = 1 where id = 2",
      "update stage set ready = 9, canceled = 1 where line_id = 2 and position = 0",
    ]

    // Each of these leaves all of the counts in agreement.
    for statements in [
      from_fault + [adjustment_by_hand("1, 'gift', 1")],
      from_fault + from_line_2 + [adjustment_by_hand("2, 'cancellation', 1")],
      from_line_2 + [adjustment_by_hand("2, 'cancellation', 9")],
    ] {
      expect_broken(:only_cancellations_name_a_fault, statements)
    }
  })
}

test "the database keeps a repair slip, and its rework, with their fault" {
  with_inlaid_pieces(() => {
    expect_saved(fault_by_hand("'carving', null, null"))
    sent: Sql = "update fault set waiting = 1, still_out = 1"
    slip = slip_by_hand(3, "'carving', 1, null")
    expect_broken(:fault_matches_slips, [sent])
    expect_broken(:fault_matches_slips, [slip])
    expect_broken(:repair_is_for_its_fault, [sent, slip_by_hand(3, "'inlay', 1, null")])
    expect_saved([sent, slip])

    // The rest leave all of the line's counts in agreement.
    expect_broken(
      :fault_matches_slips,
      set_aside_by_hand(-1) + ["update fault set waiting = 0, repaired = 1"],
    )
    expect_broken(:fault_matches_slips, [
      "update fault set waiting = 0, written_off = 1",
      "update stage set in_repair = 1, lost_in_repair = 1 where position = 1",
      "update order_line set in_repair = 1, to_restart = 1",
    ])

    as_ordinary: List<Sql> = [
      "update fault set waiting = 2, still_out = 0",
      "update stage set ready = 5, still_out = 1 where position = 0",
    ]

    expect_broken(:slip_keeps_its_fault, as_ordinary + ["update slip set fault_id = null"])
    rework: List<Sql> = [
      "update slip set rework = 1, still_out = 0 where number = 3",
      "insert into slip_return values (9, 3, 0, 1, 0, 0, '')",
    ]

    expect_broken(
      :rework_keeps_its_terms_and_fault,
      rework + as_ordinary + [slip_by_hand(4, "'carving', null, 3")],
    )
    expect_saved(rework + [slip_by_hand(4, "'carving', 1, 3")])
  })
}

// ## Older books

// Ramesh has had 3 of 6 accepted and 1 written off, and has been paid 100 of his 450.
fn with_older_books(migrations: Int, later_rows: [Sql] = [], scene: fn()) {
  // One statement is one transaction, as the database's rules need.
  rows: Sql = """
    do $$ begin
    insert into artisan (name, crafts) values ('Ramesh', array['carving']);
    insert into customer_order (customer) values ('Hotel Amber');
    insert into order_line (order_id, item, ordered, finished, to_restart)
      values (1, 'panel', 10, 3, 1);
    insert into stage values (1, 0, 'carving', 150, 4, 2, 3, 1);
    insert into slip (line_id, stage, artisan_id, rate, note, sent, accepted, written_off, still_out)
      values (1, 'carving', 1, 150, '', 6, 3, 1, 2);
    insert into slip_return (slip_number, accepted, rework, unworked, written_off, note)
      values (1, 3, 0, 0, 1, '');
    insert into account (artisan_id, earned, paid) values (1, 450, 100);
    insert into entry (artisan_id, kind, amount, slip_number, pieces)
      values (1, 'earning', 450, 1, 3), (1, 'payment', 100, null, null);
    end $$
    """

  // The later migrations take more simulated time than the 10 s that `autostart` waits.
  steps = database.Migrations.steps[..migrations]
  test_db.run(
    main,
    steps,
    autostart: false,
    settings: ["PORT=8090"],
    inserts: [rows] + later_rows,
    () => {
      scenarios.main_host().start_service("")
      scene()
    },
  )
}

test "books from before corrections open with the same figures, and can be corrected" {
  with_older_books(migrations: 38, () => {
    expect test_db.rows("select count(*) from slip_correction") == [["0"]]
    expect_fields(account_of(ramesh), "earned: 450.00, paid: 100.00, due: 350.00")
    expect_fields(owner().get("/slips/1"), "accepted: 3, written_off: 1, still_out: 2")
    expect_fields(owner().get("/orders/1"), "ordered: 10, finished: 3, to_restart: 1")

    expect hand_over(ramesh, "payment-corrections", "100").status() == 201
    expect correct(1, `{"accepted":3,"written_off":1}`).json_at("account.earned") == "0.00"
  })
}

test "books from before faults open with the same figures, and their pieces can be repaired" {
  with_older_books(migrations: 50, () => {
    expect_fields(account_of(ramesh), "earned: 450.00, paid: 100.00, due: 350.00")
    expect totals_of(1) == Totals { ordered: 10, finished: 3, to_restart: 1 }
    expect not owner().get("/slips/1").contains("fault_id")
    expect_items(owner().get("/orders/1"), "lines.0.stages", [
      "ready: 4, still_out: 2, accepted: 3, written_off: 1",
    ])

    _ = set_aside(3, :carving, :carving)
    expect send_for_repair(1, ramesh, 3).json_at("rate") == "0.00"
    expect bring_back(2, `{"accepted":2}`).status() == 201
    expect totals_of(1) == Totals { ordered: 10, finished: 2, in_repair: 1, to_restart: 1 }
  })
}

test "books from before cancellations open with the same figures, and none canceled" {
  with_older_books(migrations: 75, () => {
    expect totals_of(1) == Totals { ordered: 10, finished: 3, to_restart: 1 }
    expect open_orders() == [1]
    expect work_to_send() == ["carving: 4"]
    expect carving_counts() == StageCounts { accepted: 3, written_off: 1 }

    expect cancel(5).status() == 201
    expect totals_of(1) == Totals { ordered: 10, finished: 3, canceled: 5 }
    expect work_to_send() == []
    expect_fields(account_of(ramesh), "earned: 450.00, paid: 100.00, due: 350.00")
  })
}

test "older books keep their invisible names, and their spoilage and faults can be put right" {
  // Of the 3 finished pieces, 1 has been spoiled and 2 set aside. One lost piece was canceled.
  rows: Sql = """
    do $$ begin
    update artisan set name = chr(8203);
    update customer_order set customer = chr(8203);
    update order_line set item = chr(8203), finished = 0, in_repair = 2, canceled = 1;
    update stage set spoiled = 1, in_repair = 2;
    insert into adjustment (line_id, kind, after_stage, pieces, note)
      values (1, 'spoilage', 'carving', 1, ''), (1, 'cancellation', null, 1, '');
    insert into fault (line_id, after_stage, stage, after_position, pieces, waiting, note)
      values (1, 'carving', 'carving', 0, 2, 2, '');
    end $$
    """

  with_older_books(migrations: 83, later_rows: [rows], () => {
    expect totals_of(1) == Totals { ordered: 10, in_repair: 2, to_restart: 1, canceled: 1 }
    expect carving_counts() == StageCounts { accepted: 3, written_off: 1, spoiled: 1 }
    expect counts_of(1) == FaultCounts { waiting: 2 }
    expect not owner().get("/lines/1/adjustments").contains("fault_id")
    for (path, field) in [
      ("/artisans", "items.0.name"),
      ("/orders", "items.0.customer"),
      ("/orders/1", "lines.0.item"),
      ("/orders/1", "lines.0.holders.0.name"),
      ("/work", "items.0.item"),
    ] {
      expect owner().get(path).text_at(field) == "\u{200b}"
    }

    expect correct_spoilage(:carving, 1).status() == 201 and cancel(2, fault_id: 1).status() == 201
    expect totals_of(1) == Totals { ordered: 10, finished: 1, canceled: 3 }
      and bring_back_unmatched(ramesh, 1, :carving, `{"accepted":2}`).status() == 201
    expect edit_artisan(ramesh, "Ramesh", [:carving]).status() == 200
    expect_fields(account_of(ramesh), "earned: 750.00, paid: 100.00, due: 650.00")
  })
}

// ## The cost of a large request

// Each update of a row is slower than the one before it in the same transaction, and a slow
// transaction loses to every other write. A scene takes no time, so this counts the updates.
test "a return over many slips updates its line and its artisan's account only once" {
  with_workshop(() => {
    for _ in 0..5 { _ = send(ramesh, :carving, 2) }
    var logging: List<Sql> = [
      "create table updated (name text)",
      """
        create function log_update() returns trigger language plpgsql
        as 'begin insert into updated values (tg_table_name); return null; end'
        """,
    ]

    names: List<Sql> = ["account", "order_line", "stage"]
    for name in names {
      logging.push(
        "create trigger log after update on {name} for each row execute function log_update()"
      )
    }

    expect_saved(logging)
    matched = bring_back_unmatched(ramesh, 1, :carving, `{"accepted":5,"rework":2,"written_off":3}`)
    expect_items(matched, "returns", [
      "earned: 300.00",
      "earned: 300.00",
      "earned: 150.00",
      "earned: 0.00",
      "earned: 0.00",
    ])

    // Two stages change, since the accepted pieces are now ready for inlay.
    expect test_db.rows("select name, count(*) from updated group by name order by name")
      == [["account", "1"], ["order_line", "1"], ["stage", "2"]]
  })
}

test "the database keeps an account in step with its slips and its entries" {
  with_workshop(() => {
    _ = send(ramesh, :carving, 6)
    _ = bring_back(1, `{"accepted":2}`)
    _ = hand_over(ramesh, "advances", "100")

    expect_broken(:earnings_match_slips, ["update slip set rate = 1"])
    expect_broken(:account_matches_net_entries, ["update account set advanced = 0"])
    expect_broken(:entry_is_final, ["update entry set note = 'changed'"])
    expect_broken(:entry_is_kept, ["delete from entry where kind = 'advance'"])
    expect refusal_of([
      "update slip set rate = 0",
      "update account set earned = 0",
      "insert into entry (artisan_id, kind, amount) values (1, 'earning', -300)",
    ]) == "entry_amount_check"
    expect_broken(:payment_was_due, [
      "insert into entry (artisan_id, kind, amount) values (1, 'payment', 201)",
      "update account set paid = 201 where artisan_id = 1",
    ])
  })
}
