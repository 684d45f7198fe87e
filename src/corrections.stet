// Puts a mistyped return right with a new record, and leaves the mistake in the history.

import error
import format
import json { Json }
import sql { Row }
import server/db { Page, Tx }
import server/http { Created }
import server/row
import server/row_ids { Id }
import server/tables
import server/verbs { Verbs }
import ./access { Owner }
import ./accounts { AccountView }
import ./faults
import ./fields { KnownNames, NoFilter, Note, Paging }
import ./lines
import ./rules/batch { Correction }
import ./slips { SlipView }

pub fn add_routes(edit router: http.Router<Text>) {
  router.change("POST /slips/:number/corrections", correct_slip)
  router.query("GET /slips/:number/corrections", list_corrections)
}

pub type Corrections {}
Corrections is tables.Shared { name = "slip_correction" }

pub Corrections is row_ids.Table {
  Key = Int
  fn column() -> row_ids.Column { Corrections.whole().ids_in("id") }
}

data Recorded is Json, Row {
  id: Id<Corrections>,
  accepted: Int,
  written_off: Int,
  note: Text,
  made_at: Moment,
}

data NewCorrection is Json { correction: format.Flat<Correction>, note: Note = "" }
data Receipt is Json { recorded: Recorded, slip: SlipView, account: AccountView }

fn correct_slip(_: Owner, edit tx: Tx, number: Int, new: NewCorrection) -> Created<Receipt> {
  correction = new.correction.value
  error.check(correction.total() > 0, "a correction needs at least one piece")

  // The order of the slip, the line and the account decides which refusal the caller gets.
  slip = slips.correct(edit tx, slips.find(edit tx, number), correction)
  if slip.fault_id is some(fault_id) {
    faults.change_with_line(
      edit tx,
      fault_id,
      fault => fault.correct(correction),
      (line, updated) => line.correct_repair(updated.fault.finding, correction),
    )
  } else {
    lines.change(edit tx, slip.line_id, line => line.correct(slip.batch.stage, correction))
  }

  entry_id = accounts.correct_earning(edit tx, slip, correction)

  recorded = row.required(tx.execute_one<Recorded>("""
    insert into {Corrections.rows()} (slip_number, accepted, written_off, entry_id, note)
    values ({slip.number}, {correction.accepted}, {correction.written_off}, {entry_id}, {new.note})
    returning *
    """))

  Created(Receipt {
    recorded,
    slip: slip.view(),
    account: accounts.view_of(edit tx, slip.artisan_id),
  })
}

fn list_corrections(
  _: Owner,
  edit tx: Tx,
  number: Int,
  paging: Paging,
  _: KnownNames<NoFilter>,
) -> Page<Recorded> {
  slip = slips.find(edit tx, number)
  tx.page<Recorded>(Corrections.rows().where("slip_number = {slip.number}"), "id", paging.page())
}
