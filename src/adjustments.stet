// Changes to a line that involve no slip: spoilage and its correction, restarts and cancellations.
// Each is kept as a record.

import error
import json { Json }
import sql { Row }
import server/db { Page, Tx }
import server/http { Created }
import server/row
import server/row_ids { Id }
import server/tables
import server/verbs { Verbs }
import ./access { Owner }
import ./faults
import ./fields { KnownNames, NoFilter, Note, Paging }
import ./lines
import ./rules/amounts { Pieces }
import ./rules/craft { Craft }
import ./rules/fault { Fault }
import ./rules/line { Line, Totals }

pub fn add_routes(edit router: http.Router<Text>) {
  router.change("POST /lines/:id/spoilage", spoil)
  router.change("POST /lines/:id/spoilage-corrections", correct_spoilage)
  router.change("POST /lines/:id/restarts", restart)
  router.change("POST /lines/:id/cancellations", cancel)
  router.query("GET /lines/:id/adjustments", list_adjustments)
}

pub type Adjustments {}
Adjustments is tables.Shared { name = "adjustment" }

pub Adjustments is row_ids.Table {
  Key = Int
  fn column() -> row_ids.Column { Adjustments.whole().ids_in("id") }
}

type Kind = spoilage | restart | cancellation | spoilage_correction
Kind is Row

data Adjustment is Json, Row {
  id: Id<Adjustments>,
  kind: Kind,
  after_stage: Craft?,
  fault_id: Int?,  // Only a cancellation of a fault's pieces has one.
  pieces: Int,
  note: Text,
  made_at: Moment,
}

data Receipt is Json { recorded: Adjustment, line: Totals }

data Spoilage is Json { after_stage: Craft, pieces: Pieces, note: Note = "" }

fn spoil(_: Owner, edit tx: Tx, id: Int, new: Spoilage) -> Created<Receipt> {
  totals = lines.change(edit tx, id, line => {
    line.spoil(new.after_stage, new.pieces)
    line.totals
  })

  Created(Receipt {
    recorded: record(edit tx, id, :spoilage, new.after_stage, new.pieces, new.note),
    line: totals,
  })
}

fn correct_spoilage(_: Owner, edit tx: Tx, id: Int, new: Spoilage) -> Created<Receipt> {
  claim if succeeds {
    Line.correct_spoilage(after_stage: new.after_stage, pieces: new.pieces) returned _
      and record(
        line_id: id,
        kind: Kind.spoilage_correction,
        after_stage: some(new.after_stage),
        pieces: new.pieces,
      ) returned _
  }

  totals = lines.change(edit tx, id, line => {
    line.correct_spoilage(new.after_stage, new.pieces)
    line.totals
  })

  Created(Receipt {
    recorded: record(edit tx, id, :spoilage_correction, new.after_stage, new.pieces, new.note),
    line: totals,
  })
}

data Restart is Json { pieces: Pieces, note: Note = "" }

fn restart(_: Owner, edit tx: Tx, id: Int, new: Restart) -> Created<Receipt> {
  totals = lines.change(edit tx, id, line => {
    line.restart(new.pieces)
    line.totals
  })

  Created(Receipt {
    recorded: record(edit tx, id, :restart, none, new.pieces, new.note),
    line: totals,
  })
}

data Cancellation is Json { pieces: Pieces, fault_id: Int? = none, note: Note = "" }

fn cancel(_: Owner, edit tx: Tx, id: Int, new: Cancellation) -> Created<Receipt> {
  claim if succeeds {
    record(
      line_id: id,
      kind: Kind.cancellation,
      pieces: new.pieces,
      fault_id: new.fault_id,
    ) returned _
  }

  claim if new.fault_id is some(fault_id) {
    Line.cancel never called
      and if succeeds {
        faults.change(id: fault_id) returned _
          and Fault.cancel(pieces: new.pieces) returned _
          and Line.cancel_faulty(pieces: new.pieces) returned _
      }
  } else {
    Fault.cancel never called and if succeeds { Line.cancel(pieces: new.pieces) returned _ }
  }

  totals = if new.fault_id is some(fault_id) {
    cancel_faulty(edit tx, id, fault_id, new.pieces)
  } else {
    lines.change(edit tx, id, line => {
      line.cancel(new.pieces)
      line.totals
    })
  }

  Created(Receipt {
    recorded: record(edit tx, id, :cancellation, none, new.pieces, new.note, new.fault_id),
    line: totals,
  })
}

fn cancel_faulty(edit tx: Tx, line_id: Int, fault_id: Int, pieces: Pieces) -> Totals {
  if faults.find(edit tx, fault_id).line_id != line_id {
    fail error.not_found("the line has no such fault")
  }

  faults.change_with_line(
    edit tx,
    fault_id,
    fault => fault.cancel(pieces),
    (line, updated) => {
      line.cancel_faulty(updated.fault.finding, pieces)
      line.totals
    },
  )
}

fn record(
  edit tx: Tx,
  line_id: Int,
  kind: Kind,
  after_stage: Craft?,
  pieces: Int,
  note: Str,
  fault_id: Int? = none,
) -> Adjustment {
  row.required(tx.execute_one<Adjustment>("""
    insert into {Adjustments.rows()} (line_id, kind, after_stage, fault_id, pieces, note)
    values ({line_id}, {kind}, {after_stage}, {fault_id}, {pieces}, {note})
    returning *
    """))
}

fn list_adjustments(
  _: Owner,
  edit tx: Tx,
  id: Int,
  paging: Paging,
  _: KnownNames<NoFilter>,
) -> Page<Adjustment> {
  lines.check_exists(edit tx, id)
  tx.page<Adjustment>(Adjustments.rows().where("line_id = {id}"), "id", paging.page())
}
