// What the database refuses of a fault, its releases and its repair slips, whoever writes them.

import keys
import sql
import server/scenarios
import /src/rules/craft { Craft }
import /src/scenes/helpers/by_hand { expect_broken, expect_saved, refusal_of, slip_by_hand }
import /src/scenes/helpers/requests { place_order }
import /src/scenes/helpers/setups { chair_backs, test_keys, with_workshop, work_on }

with scenarios
with Keys, keys.KeyChecks = test_keys()

// Four pieces are ready for polishing.
fn with_inlaid_pieces(scene: fn()) {
  with_workshop(() => {
    for stage in [Craft.carving, :inlay] { work_on(1, stage, 4, `{"accepted":4}`) }
    scene()
  })
}

// Takes pieces that are ready for polishing into repair, or puts them back if `pieces` is negative.
fn set_aside_by_hand(pieces: Int) -> List<Sql> {
  [
    "update order_line set in_repair = in_repair + {pieces}",
    "update stage set in_repair = in_repair + {pieces} where position = 1",
    "update stage set ready = ready - {pieces} where position = 2",
  ]
}

// Records fault 1, of two pieces that were found after inlay. `stages` is its stage, its redo_from
// and that one's position.
fn fault_by_hand(stages: Sql, after_position: Int = 1) -> List<Sql> {
  record: Sql = """
    insert into fault
      (id, line_id, after_stage, after_position, stage, redo_from, redo_position, pieces, waiting, note)
    values (1, 1, 'inlay', {after_position}, {stages}, 2, 2, '')
    """

  [record] + set_aside_by_hand(2)
}

test "the database takes pieces into repair only for a fault whose stages are in order" {
  with_inlaid_pieces(() => {
    fault = fault_by_hand("'carving', 'inlay', 1")
    expect_broken(:stage_matches_faults_with_canceled, fault[..1])
    expect_broken(:stage_matches_faults_with_canceled, set_aside_by_hand(2))
    expect_broken(
      :line_adds_up_with_canceled_faults,
      fault + ["update order_line set in_repair = 0, to_restart = 2"],
    )
    expect_broken(
      :pieces_move_in_order_less_canceled,
      fault + ["update stage set ready = 4 where position in (0, 2)"],
    )

    wrong_orders: List<Sql> = [
      "'polishing', null, null",
      "'inlay', 'inlay', 1",
      "'carving', 'polishing', 2",
      "'carving', 'inlay', 2",
    ]
    for stages in wrong_orders {
      expect_broken(:fault_stages_are_in_order, fault_by_hand(stages))
    }

    expect_broken(
      :fault_stages_are_in_order,
      fault_by_hand("'carving', null, null", after_position: 0),
    )
    expect_broken(:fault_redoes_from_a_stage, fault_by_hand("'carving', null, 1"))
    expect refusal_of(fault_by_hand("'carving', 'gilding', 1")) == "fault_line_id_redo_from_fkey"
    expect_saved(fault)

    // Each of these leaves all of the line's counts in agreement.
    expect_broken(:stage_matches_faults_with_canceled, [
      "update stage set redone = 1, ready = 1 where position = 1",
      "update stage set ready = 1 where position = 2",
    ])
    expect_broken(:stage_matches_faults_with_canceled, [
      "update order_line set to_restart = 1",
      "update stage set lost_in_repair = 1 where position = 1",
      "update stage set ready = 1 where position = 2",
    ])
  })
}

test "the database keeps a fault's terms and its releases" {
  with_inlaid_pieces(() => {
    expect_saved(fault_by_hand("'carving', null, null"))
    expect_broken(:fault_adds_up, ["update fault set waiting = 1"])
    changes: List<Sql> = [
      "stage = 'inlay'",
      "redo_from = 'inlay', redo_position = 1",
      "after_position = 2",
      "note = 'a'",
      "id = 2",
    ]
    for change in changes {
      expect_broken(:fault_terms_are_final, ["update fault set {change}"])
    }

    expect_broken(
      :fault_terms_are_final,
      ["update fault set pieces = 1, waiting = 1"] + set_aside_by_hand(-1),
    )
    expect_broken(:fault_is_kept, ["delete from fault"] + set_aside_by_hand(-2))

    release = set_aside_by_hand(-1) + ["update fault set waiting = 1, released = 1"]
    record: Sql = "insert into fault_release (fault_id, pieces) values (1, 1)"
    expect_broken(:fault_matches_releases, release)
    expect_broken(:fault_matches_releases, [record])
    expect_saved(release + [record])
    expect_broken(:release_is_final, ["update fault_release set id = 9"])
    expect_broken(:release_is_kept, ["delete from fault_release", record])
    expect refusal_of(["truncate fault_release"]) == "it failed"
  })
}

test "the database keeps a repair slip, and its rework, with their fault" {
  with_inlaid_pieces(() => {
    expect_saved(fault_by_hand("'carving', null, null"))
    sent: Sql = "update fault set waiting = 1, still_out = 1"
    slip = slip_by_hand(3, "'carving', 1, null")
    expect_broken(:fault_matches_slips, [sent])
    expect_broken(:fault_matches_slips, [slip])
    expect_broken(:repair_is_for_its_fault, [sent, slip_by_hand(3, "'inlay', 1, null")])
    expect_saved([sent, slip])

    // The rest leave all of the line's counts in agreement.
    expect_broken(
      :fault_matches_slips,
      set_aside_by_hand(-1) + ["update fault set waiting = 0, repaired = 1"],
    )
    expect_broken(:fault_matches_slips, [
      "update fault set waiting = 0, written_off = 1",
      "update stage set in_repair = 1, lost_in_repair = 1 where position = 1",
      "update order_line set in_repair = 1, to_restart = 1",
    ])

    as_ordinary: List<Sql> = [
      "update fault set waiting = 2, still_out = 0",
      "update stage set ready = 5, still_out = 1 where position = 0",
    ]

    expect_broken(:slip_keeps_its_fault, as_ordinary + ["update slip set fault_id = null"])
    rework: List<Sql> = [
      "update slip set rework = 1, still_out = 0 where number = 3",
      "insert into slip_return values (9, 3, 0, 1, 0, 0, '')",
    ]

    expect_broken(
      :rework_keeps_its_terms_and_fault,
      rework + as_ordinary + [slip_by_hand(4, "'carving', null, 3")],
    )
    expect_saved(rework + [slip_by_hand(4, "'carving', 1, 3")])
  })
}

// Records an adjustment of one piece. The values are a line's id, a kind and a fault's id.
fn adjustment_by_hand(values: Sql) -> Sql {
  "insert into adjustment (line_id, kind, fault_id, pieces, note) values ({values}, 1, '')"
}

test "the database cancels a fault's pieces only on record, and never gives them back" {
  with_inlaid_pieces(() => {
    expect_saved(fault_by_hand("'carving', null, null"))
    expect_broken(:fault_adds_up, ["update fault set canceled = 1"])

    // These cancel one of the two pieces that are waiting.
    record = adjustment_by_hand("1, 'cancellation', 1")
    from_fault: Sql = "update fault set waiting = 1, canceled = 1"
    from_line: Sql = "update order_line set in_repair = 1, canceled = 1"
    from_stage: Sql = "update stage set in_repair = 1, canceled_in_repair = 1 where position = 1"

    // Each of these leaves all of the line's counts in agreement.
    unnamed = adjustment_by_hand("1, 'cancellation', null")
    expect_broken(:fault_matches_cancellations, [unnamed, from_fault, from_line, from_stage])
    sound: Sql = "update stage set ready = ready - 1, canceled = 1 where position = 2"
    expect_broken(:fault_matches_cancellations, [
      record,
      "update order_line set canceled = 1",
      sound,
    ])
    expect_saved([record, from_fault, from_line, from_stage])
    expect_broken(:stage_matches_faults_with_canceled, [
      "update stage set canceled_in_repair = 0 where position = 1",
      "update stage set canceled = 1 where position = 2",
    ])

    // This would start the piece again, and cancel a sound one in its place.
    expect_broken(:line_adds_up_with_canceled_faults, [
      sound,
      "update order_line set to_restart = 1",
    ])
  })
}

test "the database lets only a cancellation name a fault, and only one of its own line's" {
  with_inlaid_pieces(() => {
    expect_saved(fault_by_hand("'carving', null, null"))
    _ = place_order([chair_backs])
    from_fault: List<Sql> = [
      adjustment_by_hand("1, 'cancellation', null"),
      "update fault set waiting = 1, canceled = 1",
      "update order_line set in_repair = 1, canceled = 1 where id = 1",
      "update stage set in_repair = 1, canceled_in_repair = 1 where line_id = 1 and position = 1",
    ]

    from_line_2: List<Sql> = [
      "update order_line set canceled = 1 where id = 2",
      "update stage set ready = 9, canceled = 1 where line_id = 2 and position = 0",
    ]

    // Each of these leaves all of the counts in agreement.
    for statements in [
      from_fault + [adjustment_by_hand("1, 'gift', 1")],
      from_fault + from_line_2 + [adjustment_by_hand("2, 'cancellation', 1")],
      from_line_2 + [adjustment_by_hand("2, 'cancellation', 9")],
    ] {
      expect_broken(:only_cancellations_name_a_fault, statements)
    }
  })
}
