// What the database refuses of a slip, its returns and its corrections, whoever writes them.

import keys
import sql
import server/scenarios
import /src/scenes/helpers/by_hand { expect_broken, expect_saved, refusal_of, slip_by_hand }
import /src/scenes/helpers/requests { bring_back, hand_over, send }
import /src/scenes/helpers/setups { ramesh, suresh, test_keys, with_workshop, work_on }

with scenarios
with Keys, keys.KeyChecks = test_keys()

test "the database refuses a slip that doesn't add up, or doesn't agree with its stage" {
  with_workshop(() => {
    _ = send(ramesh, :carving, 6)
    _ = bring_back(1, `{"accepted":2}`)

    expect_broken(:slip_adds_up, ["update slip set still_out = 3"])
    expect_broken(:slip_terms_are_final, ["update slip set sent = 7, still_out = 5"])
    expect_broken(:stage_matches_ordinary_slips, [
      "update stage set ready = 3, still_out = 5 where position = 0",
    ])
    expect_broken(:stage_matches_ordinary_slips, [slip_by_hand(2, "'carving', null, null")])
  })
}

// Takes one faulty piece off slip 1, and sends it to this artisan at this rate.
fn rework_by_hand(artisan_id: Int, rate: Int) -> List<Sql> {
  [
    "update slip set rework = 1, still_out = 3 where number = 1",
    "insert into slip_return values (9, 1, 0, 1, 0, 0, '')",
    """
      insert into slip (line_id, stage, artisan_id, rate, note, sent, still_out, rework_of)
      values (1, 'carving', {artisan_id}, {rate}, '', 1, 1, 1)
      """,
  ]
}

test "the database keeps a slip's terms, its returns and its rework" {
  with_workshop(() => {
    work_on(1, :carving, 6, `{"accepted":2}`)
    _ = send(ramesh, :carving, 1)

    expect_broken(:rework_is_sent_back, [
      "update slip set sent = sent + 4, rework = rework + 4 where number = 1",
    ])
    expect_broken(:return_is_kept, ["delete from slip_return"])
    extra_returns: List<Sql> = ["1, 0, 0, 0", "0, 1, 0, 0", "0, 0, 1, 0", "0, 0, 0, 1"]
    for counts in extra_returns {
      expect_broken(:slip_matches_net_returns, [
        "insert into slip_return values (9, 1, {counts}, '')",
      ])
    }

    expect refusal_of(["truncate slip_return"]) == "it failed"  // This refusal names no rule.
    expect_broken(:return_is_final, ["update slip_return set note = 'changed'"])

    // Each of these leaves all of the counts in agreement.
    expect_broken(:return_is_kept, [
      "delete from slip_return",
      "insert into slip_return values (9, 1, 2, 0, 0, 0, 'rewritten')",
    ])
    expect_broken(:slip_terms_are_final, ["update slip set artisan_id = 2 where number = 2"])
    expect_broken(:slip_terms_are_final, [
      "update slip set sent = 5, still_out = 3 where number = 1",
      "update slip set sent = 2, still_out = 2 where number = 2",
    ])
    expect_broken(:slip_is_kept, [
      "delete from slip where number = 2",
      "update stage set ready = 4, still_out = 4 where position = 0",
    ])

    expect_broken(:rework_keeps_its_terms_and_fault, rework_by_hand(suresh, 150))
    expect_broken(:rework_keeps_its_terms_and_fault, rework_by_hand(ramesh, 1))
    expect_saved(rework_by_hand(ramesh, 150))
  })
}

// ## Corrections

// Each of these takes a piece off slip 1's counts and its line's, and makes no record of that.
fn unaccept_by_hand() -> List<Sql> {
  [
    "update slip set accepted = accepted - 1, still_out = still_out + 1 where number = 1",
    "update stage set accepted = accepted - 1, still_out = still_out + 1 where position = 0",
    "update stage set ready = ready - 1 where position = 1",
    "update account set earned = earned - (select rate from slip where number = 1) where artisan_id = 1",
  ]
}

fn undo_write_off_by_hand() -> List<Sql> {
  [
    "update slip set written_off = written_off - 1, still_out = still_out + 1 where number = 1",
    "update stage set written_off = written_off - 1, still_out = still_out + 1 where position = 0",
    "update order_line set to_restart = to_restart - 1",
  ]
}

fn entry_by_hand(values: Sql) -> Sql {
  "insert into entry (id, artisan_id, kind, amount, slip_number, pieces) values (90, {values})"
}

// The values are an id, a slip's number, accepted, written off, and an entry's id.
fn correction_by_hand(values: Sql) -> Sql { "insert into slip_correction values ({values}, '')" }

test "the database lowers a slip's counts only by a correction, which it keeps" {
  with_workshop(() => {
    work_on(1, :carving, 6, `{"accepted":2,"written_off":2}`)
    record = correction_by_hand("1, 1, 0, 1, null")
    expect_broken(:slip_matches_net_returns, undo_write_off_by_hand())
    expect_broken(:slip_matches_net_returns, unaccept_by_hand())
    expect_broken(:slip_matches_net_returns, [record])
    expect_broken(:correction_has_pieces, [correction_by_hand("1, 1, 0, 0, null")])
    expect_saved(undo_write_off_by_hand() + [record])

    expect_broken(:correction_is_final, ["update slip_correction set note = 'a'"])
    expect_broken(:correction_is_kept, ["delete from slip_correction", record])
    expect refusal_of(["truncate slip_correction"]) == "it failed"
  })
}

test "the database lowers earnings only for a correction's pieces, at its slip's rate" {
  with_workshop(() => {
    work_on(1, :carving, 2, `{"accepted":2}`)
    work_on(1, :carving, 2, `{"accepted":2}`)
    entry = entry_by_hand("1, 'earning_correction', 150, 1, 1")
    record = correction_by_hand("1, 1, 1, 0, 90")

    expect_broken(
      :account_matches_net_entries,
      [entry_by_hand("2, 'earning_correction', 150, 1, 1"), record] + unaccept_by_hand(),
    )

    // Each of these leaves all of the totals in agreement.
    extra: Sql = "insert into entry (artisan_id, kind, amount, slip_number, pieces) values (1, 'earning', 150, 1, 1)"
    expect_broken(:entry_is_cash_or_from_a_slip, [entry, extra])
    wrong_entries: List<List<Sql>> = [
      [entry_by_hand("1, 'earning_correction', 150, 2, 1")],
      [entry_by_hand("1, 'earning_correction', 300, 1, 1"), extra],
      [entry_by_hand("1, 'earning_correction', 300, 1, 2"), extra],
    ]

    for wrong in wrong_entries {
      expect_broken(:entry_is_cash_or_from_a_slip, wrong + [record] + unaccept_by_hand())
    }

    // Entry 1 is an earning.
    wrong_records: List<Sql> = ["1, 1, 1, 0, null", "1, 1, 1, 0, 1"]
    for wrong in wrong_records {
      expect_broken(:correction_has_its_entry, [correction_by_hand(wrong)] + unaccept_by_hand())
    }

    expect_saved([entry, record] + unaccept_by_hand())
    expect refusal_of([correction_by_hand("2, 1, 1, 0, 90")] + unaccept_by_hand())
      == "slip_correction_entry_id_key"
  })
}

test "the database refuses a correction of a piece that has moved on, or been paid for" {
  with_workshop(() => {
    work_on(1, :carving, 1, `{"accepted":1}`)
    records = [
      entry_by_hand("1, 'earning_correction', 150, 1, 1"),
      correction_by_hand("1, 1, 1, 0, 90"),
    ]

    _ = hand_over(ramesh, "payments", "0.01")
    expect_broken(:paid_was_earned, unaccept_by_hand() + records)
    _ = send(suresh, :inlay, 1)
    expect refusal_of(unaccept_by_hand() + records) == "stage_ready_check"
  })
}
