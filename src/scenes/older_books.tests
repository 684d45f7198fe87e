// Books that an older build wrote, which the server migrates when it starts.

import keys
import sql
import server/db { Schema }
import server/scenarios
import server/test_db
import /src/database
import /src/main
import ./helpers/replies {
  FaultCounts, StageCounts, Totals, account_of, carving_counts, counts_of, expect_fields,
  expect_items, open_orders, totals_of, work_to_send,
}
import ./helpers/requests {
  bring_back, bring_back_unmatched, cancel, correct, correct_spoilage, edit_artisan, hand_over,
  owner, post_with_key, send_for_repair, set_aside,
}
import ./helpers/setups { ramesh, test_keys }

with scenarios
with Keys, keys.KeyChecks = test_keys()

// Each older build had run the migrations up to the first one of the next feature, which is named
// beside it. Steps are only added at the end, so these counts never change.
table Build                   | migrations: Size {
  before_corrections          | 38  // create_slip_correction
  before_faults               | 50  // add_line_in_repair
  before_cancellations        | 75  // add_line_canceled
  before_spoilage_corrections | 83  // spoilage_matches_net_adjustments
}

// Ramesh has had 3 of 6 accepted and 1 written off, and has been paid 100 of his 450.
fn with_older_books(build: Build, later_rows: [Sql] = [], scene: fn()) {
  // One statement is one transaction, as the database's rules need.
  rows: Sql = """
    do $$ begin
    insert into artisan (name, crafts) values ('Ramesh', array['carving']);
    insert into customer_order (customer) values ('Hotel Amber');
    insert into order_line (order_id, item, ordered, finished, to_restart)
      values (1, 'panel', 10, 3, 1);
    insert into stage values (1, 0, 'carving', 150, 4, 2, 3, 1);
    insert into slip (line_id, stage, artisan_id, rate, note, sent, accepted, written_off, still_out)
      values (1, 'carving', 1, 150, '', 6, 3, 1, 2);
    insert into slip_return (slip_number, accepted, rework, unworked, written_off, note)
      values (1, 3, 0, 0, 1, '');
    insert into account (artisan_id, earned, paid) values (1, 450, 100);
    insert into entry (artisan_id, kind, amount, slip_number, pieces)
      values (1, 'earning', 450, 1, 3), (1, 'payment', 100, null, null);
    end $$
    """

  // The later migrations take more simulated time than the 10 s that `autostart` waits.
  steps = database.Migrations.steps[..build.migrations]
  test_db.run(
    main.main,
    steps,
    autostart: false,
    settings: ["PORT=8090"],
    inserts: [rows] + later_rows,
    () => {
      scenarios.main_host().start_service("")
      scene()
    },
  )
}

test "books from before corrections open with the same figures, and can be corrected" {
  with_older_books(:before_corrections, () => {
    expect test_db.rows("select count(*) from slip_correction") == [["0"]]
    expect_fields(account_of(ramesh), "earned: 450.00, paid: 100.00, due: 350.00")
    expect_fields(owner().get("/slips/1"), "accepted: 3, written_off: 1, still_out: 2")
    expect_fields(owner().get("/orders/1"), "ordered: 10, finished: 3, to_restart: 1")

    expect hand_over(ramesh, "payment-corrections", "100").status() == 201
    expect correct(1, `{"accepted":3,"written_off":1}`).json_at("account.earned") == "0.00"
  })
}

test "books from before faults open with the same figures, and their pieces can be repaired" {
  with_older_books(:before_faults, () => {
    expect_fields(account_of(ramesh), "earned: 450.00, paid: 100.00, due: 350.00")
    expect totals_of(1) == Totals { ordered: 10, finished: 3, to_restart: 1 }
    expect not owner().get("/slips/1").contains("fault_id")
    expect_items(owner().get("/orders/1"), "lines.0.stages", [
      "ready: 4, still_out: 2, accepted: 3, written_off: 1",
    ])

    _ = set_aside(3, :carving, :carving)
    expect send_for_repair(1, ramesh, 3).json_at("rate") == "0.00"
    expect bring_back(2, `{"accepted":2}`).status() == 201
    expect totals_of(1) == Totals { ordered: 10, finished: 2, in_repair: 1, to_restart: 1 }
  })
}

test "books from before cancellations open with the same figures, and none canceled" {
  with_older_books(:before_cancellations, () => {
    expect totals_of(1) == Totals { ordered: 10, finished: 3, to_restart: 1 }
    expect open_orders() == [1]
    expect work_to_send() == ["carving: 4"]
    expect carving_counts() == StageCounts { accepted: 3, written_off: 1 }

    expect cancel(5).status() == 201
    expect totals_of(1) == Totals { ordered: 10, finished: 3, canceled: 5 }
    expect work_to_send() == []
    expect_fields(account_of(ramesh), "earned: 450.00, paid: 100.00, due: 350.00")
  })
}

test "older books keep their invisible names, and their spoilage and faults can be put right" {
  // Of the 3 finished pieces, 1 has been spoiled and 2 set aside. One lost piece was canceled.
  rows: Sql = """
    do $$ begin
    update artisan set name = chr(8203);
    update customer_order set customer = chr(8203);
    update order_line set item = chr(8203), finished = 0, in_repair = 2, canceled = 1;
    update stage set spoiled = 1, in_repair = 2;
    insert into adjustment (line_id, kind, after_stage, pieces, note)
      values (1, 'spoilage', 'carving', 1, ''), (1, 'cancellation', null, 1, '');
    insert into fault (line_id, after_stage, stage, after_position, pieces, waiting, note)
      values (1, 'carving', 'carving', 0, 2, 2, '');
    end $$
    """

  with_older_books(:before_spoilage_corrections, later_rows: [rows], () => {
    expect totals_of(1) == Totals { ordered: 10, in_repair: 2, to_restart: 1, canceled: 1 }
    expect carving_counts() == StageCounts { accepted: 3, written_off: 1, spoiled: 1 }
    expect counts_of(1) == FaultCounts { waiting: 2 }
    expect not owner().get("/lines/1/adjustments").contains("fault_id")
    for (path, field) in [
      ("/artisans", "items.0.name"),
      ("/orders", "items.0.customer"),
      ("/orders/1", "lines.0.item"),
      ("/orders/1", "lines.0.holders.0.name"),
      ("/work", "items.0.item"),
    ] {
      expect owner().get(path).text_at(field) == "\u{200b}"
    }

    expect correct_spoilage(:carving, 1).status() == 201 and cancel(2, fault_id: 1).status() == 201
    expect totals_of(1) == Totals { ordered: 10, finished: 1, canceled: 3 }
      and bring_back_unmatched(ramesh, 1, :carving, `{"accepted":2}`).status() == 201
    expect edit_artisan(ramesh, "Ramesh", [:carving]).status() == 200
    expect_fields(account_of(ramesh), "earned: 750.00, paid: 100.00, due: 650.00")
  })
}

// A kept reply names its rows by their types and modules, so moving one of those can lose it. This
// one is encrypted, just as the build that had its routes in losses.stet saved it.
test "a retry of an adjustment that an older build made gets its first reply" {
  rows: Sql = """
    do $$ begin
    update order_line set to_restart = 0, canceled = 1;
    insert into adjustment (line_id, kind, pieces, note) values (1, 'cancellation', 1, '');
    insert into acted_once (who, key, sum, status, rank, response) values (
      'owner',
      chr(10) || chr(10) || '5cc9ea7d9d58c026ab3ccd865299e3dba4aebecd44a5e2844426fe9b1281464e',
      decode('7df113f212a9893d783013a60062a4afe23cd08de59a86ab7619a02db296f038', 'hex'),
      201,
      1,
      decode('
      a2VwdDHze88Ns/9yxpv7KpjsEPJ2imZq417S4uHLkwdfMS6e8wnFkPyGYuOni0RQBoxR0p8QWFAu
      aS0hjH06nVhz+QjZ5LhGg5OsP8pmDyv2IeFX5chjRj2FzAimtfCh01sz8tT1C93TGjDBt1Ifs/aM
      9qgOgqAthLyNfuL8fdskbDEBg89w0amBOxdRmmDDgVIpX3GM+3r/GzBTGVXZklHHhpENNVrLExZB
      5B9ams2kE8DG0tKzIQWqFCIdqerDLieTeTUxbucUzd4/IY6xrNhm5gQMoshN/rkPf6qp5ufb/j+N
      JEQ9oc4R2MovajfXXhDkLL7+8y1N9ppcdSY4rG6GtXffDl97P/iFlBycweiFJoKESA5UqibXOuAt
      CD9PQ9lM1aMvX2ILJua/cRcDZXDyGOvpoI5uzACBdA+J3we6BZi2Qev6', 'base64'));
    end $$
    """

  with_older_books(:before_spoilage_corrections, later_rows: [rows], () => {
    reply = post_with_key("/lines/1/cancellations", `{"pieces":1}`)
    expect reply.status() == 201 and reply.text_at("recorded.made_at").starts_with("2027-01-09")
    expect totals_of(1) == Totals { ordered: 10, finished: 3, canceled: 1 }
  })
}
