// What the database refuses of a line, its stages and its adjustments, whoever writes them.

import keys
import sql
import server/scenarios
import /src/scenes/helpers/by_hand { expect_broken, expect_saved, refusal_of }
import /src/scenes/helpers/requests { bring_back, restart, send, spoil }
import /src/scenes/helpers/setups { ramesh, test_keys, with_workshop, work_on }

with scenarios
with Keys, keys.KeyChecks = test_keys()

test "the database refuses a line whose pieces don't add up" {
  with_workshop(() => {
    _ = send(ramesh, :carving, 6)
    _ = bring_back(1, `{"accepted":2}`)

    expect_broken(:line_adds_up_with_canceled_faults, ["update order_line set to_restart = 1"])
    expect_broken(:finished_passed_last_stage_less_canceled, ["update order_line set finished = 1"])
    expect_broken(:pieces_move_in_order_less_canceled, [
      "update stage set ready = ready + position - 1 where position <> 1",
    ])
  })
}

test "the database refuses a piece that skips a stage, or is no longer ordered" {
  with_workshop(() => {
    work_on(1, :carving, 6, `{"accepted":4,"written_off":2}`)
    work_on(1, :inlay, 3, `{"accepted":3}`)

    expect_broken(:finished_passed_last_stage_less_canceled, [
      "update order_line set finished = 1, to_restart = 1",
    ])
    expect_broken(:stage_is_kept, [
      "delete from stage where craft = 'polishing'",
      "update order_line set finished = 3",
    ])
    expect_broken(:stage_terms_are_final, [
      "update stage set craft = 'gilding' where craft = 'polishing'",
    ])
    expect_broken(:stage_terms_are_final, ["update stage set rate = 0"])
    expect_broken(:line_terms_are_final, [
      "update order_line set ordered = 9",
      "update stage set ready = 3 where craft = 'carving'",
    ])
    expect_broken(:stage_follows_another, [
      "insert into order_line (order_id, item, ordered) values (1, 'panel', 5)",
      "insert into stage values (2, 1, 'inlay', 80, 5, 0, 0, 0)",
    ])
  })
}

test "the database refuses spoilage or a restart that isn't on record" {
  with_workshop(() => {
    work_on(1, :carving, 6, `{"accepted":6}`)
    _ = spoil(:carving, 2)

    expect_broken(:restarts_match_adjustments, [
      "update order_line set to_restart = 0, restarted = 2",
      "update stage set ready = 6 where position = 0",
    ])
    expect_broken(:spoilage_matches_net_adjustments, [
      "update order_line set to_restart = 3",
      "update stage set spoiled = 3 where position = 0",
      "update stage set ready = 3 where position = 1",
    ])
    expect_broken(:adjustment_is_final, ["update adjustment set note = 'changed'"])
    expect_broken(:adjustment_is_kept, [
      "delete from adjustment",
      "insert into adjustment values (9, 1, 'spoilage', 'carving', 2, 'rewritten')",
    ])
  })
}

// Moves pieces from those to be started again to the workshop after carving, and makes no record.
fn unspoil_by_hand(pieces: Int) -> List<Sql> {
  [
    "update stage set spoiled = spoiled - {pieces} where position = 0",
    "update stage set ready = ready + {pieces} where position = 1",
    "update order_line set to_restart = to_restart - {pieces}",
  ]
}

fn spoilage_correction_by_hand(after_stage: Str, pieces: Int) -> Sql {
  "insert into adjustment values (9, 1, 'spoilage_correction', {after_stage}, {pieces}, '')"
}

test "the database takes spoilage back only on record, and only while it's to be started again" {
  with_workshop(() => {
    work_on(1, :carving, 6, `{"accepted":6}`)
    _ = spoil(:carving, 2)
    _ = restart(1)

    record = spoilage_correction_by_hand("carving", 1)
    elsewhere = spoilage_correction_by_hand("inlay", 1)
    for statements in [[record], unspoil_by_hand(1), unspoil_by_hand(1) + [elsewhere]] {
      expect_broken(:spoilage_matches_net_adjustments, statements)
    }

    for (pieces, constraint) in [(3, "stage_spoiled_check"), (2, "order_line_to_restart_check")] {
      expect refusal_of(unspoil_by_hand(pieces) + [spoilage_correction_by_hand("carving", pieces)])
        == constraint
    }

    expect_saved(unspoil_by_hand(1) + [record])
  })
}

test "the database cancels pieces only on record, and never gives them back" {
  with_workshop(() => {
    work_on(1, :carving, 6, `{"accepted":4,"written_off":2}`)

    // These cancel both of the pieces that were written off, and one that's ready for carving.
    record: Sql = "insert into adjustment values (9, 1, 'cancellation', null, 3, '')"
    from_line: Sql = "update order_line set to_restart = 0, canceled = 3"
    from_stage: Sql = "update stage set ready = 3, canceled = 1 where position = 0"
    expect_broken(:cancellations_match_adjustments, [record])
    expect_broken(:cancellations_match_adjustments, [from_line, from_stage])
    expect_broken(:line_adds_up_with_canceled_faults, [record, from_line])
    expect_broken(:pieces_move_in_order_less_canceled, [
      record,
      from_line,
      "update stage set ready = 3 where position = 0",
    ])
    expect_broken(:line_adds_up_with_canceled_faults, [
      from_stage,
      "update order_line set to_restart = 3",
    ])
    expect_saved([record, from_line, from_stage])

    expect_broken(:cancellations_match_adjustments, [
      "update order_line set to_restart = 2, canceled = 1",
    ])

    // This leaves all of the counts in agreement.
    expect_broken(:stage_keeps_its_cancellations, [
      "update stage set ready = 4, canceled = 0 where position = 0",
      "update stage set ready = 3, canceled = 1 where position = 1",
    ])
  })
}
