// Changes to a line that involve no slip: spoilage and its correction, restarts and cancellations.
// Each is kept as a record.

import error
import json { Json }
import sql { Row }
import server/db { Page, Tx }
import server/http { Created }
import server/row
import server/row_ids { Id }
import server/tables
import server/verbs { Verbs }
import ./access { Owner }
import ./faults
import ./fields { KnownNames, NoFilter, Note, Paging }
import ./lines
import ./losses
import ./rules/amounts { Pieces }
import ./rules/craft { Craft }
import ./rules/fault { Fault }
import ./rules/line { Line, Totals }

pub fn add_routes(edit router: http.Router<Text>) {
  router.change("POST /lines/:id/spoilage", spoil)
  router.change("POST /lines/:id/spoilage-corrections", correct_spoilage)
  router.change("POST /lines/:id/restarts", restart)
  router.change("POST /lines/:id/cancellations", cancel)
  router.query("GET /lines/:id/adjustments", list_adjustments)
}

pub type Adjustments {}
Adjustments is tables.Shared { name = "adjustment" }

pub fn id_column() -> row_ids.Column { Adjustments.whole().ids_in("id") }

type Kind = spoilage | restart | cancellation | spoilage_correction
Kind is Row

data Adjustment is Json, Row {
  id: Id<losses.Adjustments>,
  kind: Kind,
  after_stage: Craft?,
  fault_id: Int?,  // Only a cancellation of a fault's pieces has one.
  pieces: Int,
  note: Text,
  made_at: Moment,
}

data Receipt is Json { recorded: Adjustment, line: Totals }

data Unrecorded {
  kind: Kind,
  after_stage: Craft? = none,
  fault_id: Int? = none,
  pieces: Int,
  note: Text,
}

// Calls `move` on a line, and records that as `new`.
fn adjust(
  edit tx: Tx,
  line_id: Int,
  new: Unrecorded,
  move: pure fn(edit Line) fails error.Error,
) -> Created<Receipt> {
  totals = lines.change(edit tx, line_id, line => {
    move(edit line)
    line.totals
  })

  record(edit tx, line_id, new, totals)
}

fn record(edit tx: Tx, line_id: Int, new: Unrecorded, totals: Totals) -> Created<Receipt> {
  recorded = row.required(tx.execute_one<Adjustment>("""
    insert into {Adjustments.rows()} (line_id, kind, after_stage, fault_id, pieces, note)
    values ({line_id}, {new.kind}, {new.after_stage}, {new.fault_id}, {new.pieces}, {new.note})
    returning *
    """))

  Created(Receipt { recorded, line: totals })
}

// ## Routes

data Spoilage is Json { after_stage: Craft, pieces: Pieces, note: Note = "" }

fn spoil(_: Owner, edit tx: Tx, id: Int, new: Spoilage) -> Created<Receipt> {
  Spoilage { after_stage, pieces, note } = new
  adjustment = Unrecorded { kind: :spoilage, after_stage, pieces, note }
  adjust(edit tx, id, adjustment, line => line.spoil(after_stage, pieces))
}

fn correct_spoilage(_: Owner, edit tx: Tx, id: Int, new: Spoilage) -> Created<Receipt> {
  claim if succeeds {
    Line.correct_spoilage(after_stage: new.after_stage, pieces: new.pieces) returned _
      and any record(_, line_id, asked, _) returned _ {
        line_id == id
          and asked.kind == :spoilage_correction
          and asked.after_stage == new.after_stage
          and asked.pieces == new.pieces
      }
  }

  Spoilage { after_stage, pieces, note } = new
  adjustment = Unrecorded { kind: :spoilage_correction, after_stage, pieces, note }
  adjust(edit tx, id, adjustment, line => line.correct_spoilage(after_stage, pieces))
}

data Restart is Json { pieces: Pieces, note: Note = "" }

fn restart(_: Owner, edit tx: Tx, id: Int, new: Restart) -> Created<Receipt> {
  Restart { pieces, note } = new
  adjust(edit tx, id, Unrecorded { kind: :restart, pieces, note }, line => line.restart(pieces))
}

data Cancellation is Json { pieces: Pieces, fault_id: Int? = none, note: Note = "" }

fn cancel(_: Owner, edit tx: Tx, id: Int, new: Cancellation) -> Created<Receipt> {
  claim if succeeds {
    any record(_, line_id, asked, _) returned _ {
      line_id == id
        and asked.kind == :cancellation
        and asked.pieces == new.pieces
        and asked.fault_id == new.fault_id
    }
  }

  claim if new.fault_id is some(fault_id) {
    Line.cancel never called
      and if succeeds {
        faults.change(id: fault_id) returned _
          and Fault.cancel(pieces: new.pieces) returned _
          and Line.cancel_faulty(pieces: new.pieces) returned _
      }
  } else {
    Fault.cancel never called and if succeeds { Line.cancel(pieces: new.pieces) returned _ }
  }

  match new.fault_id {
    none => cancel_sound(edit tx, id, new.pieces, new.note)
    some(fault_id) => cancel_faulty(edit tx, id, fault_id, new.pieces, new.note)
  }
}

fn cancel_sound(edit tx: Tx, line_id: Int, pieces: Pieces, note: Str) -> Created<Receipt> {
  adjustment = Unrecorded { kind: :cancellation, pieces, note }
  adjust(edit tx, line_id, adjustment, line => line.cancel(pieces))
}

fn cancel_faulty(
  edit tx: Tx,
  line_id: Int,
  fault_id: Int,
  pieces: Pieces,
  note: Str,
) -> Created<Receipt> {
  if faults.find(edit tx, fault_id).line_id != line_id {
    fail error.not_found("the line has no such fault")
  }

  totals = faults.change_with_line(
    edit tx,
    fault_id,
    fault => fault.cancel(pieces),
    (line, updated) => {
      line.cancel_faulty(updated.fault.finding, pieces)
      line.totals
    },
  )

  record(edit tx, line_id, Unrecorded { kind: :cancellation, fault_id, pieces, note }, totals)
}

fn list_adjustments(
  _: Owner,
  edit tx: Tx,
  id: Int,
  paging: Paging,
  _: KnownNames<NoFilter>,
) -> Page<Adjustment> {
  lines.check_exists(edit tx, id)
  tx.page<Adjustment>(Adjustments.rows().where("line_id = {id}"), "id", paging.page())
}
