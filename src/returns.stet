// Pieces that come back from artisans, and what's decided about them.

import error
import format
import json { Json }
import sql { Row }
import server/db { Page, Tx }
import server/http { Created }
import server/row
import server/row_ids { Id }
import server/tables
import server/verbs { Verbs }
import ./access { Owner }
import ./accounts
import ./artisans
import ./fields { Note, Paging }
import ./lines
import ./rules/amounts { Rupees }
import ./rules/batch { Outcome }
import ./rules/craft { Craft }
import ./rules/matching
import ./slips { Slip, SlipView }

pub fn add_routes(edit router: http.Router<Text>) {
  router.change("POST /slips/:number/returns", return_on_slip)
  router.query("GET /slips/:number/returns", list_returns)
  router.change("POST /artisans/:id/returns", return_without_slip)
}

pub type Returns {}
Returns is tables.Shared { name = "slip_return" }

pub Returns is row_ids.Table {
  Key = Int
  fn column() -> row_ids.Column { Returns.whole().ids_in("id") }
}

data Return is Json, Row {
  id: Id<Returns>,
  accepted: Int,
  rework: Int,
  unworked: Int,
  written_off: Int,
  note: Text,
  returned_at: Moment,
}

data Receipt is Json { recorded: Return, earned: Rupees, slip: SlipView, rework_slip: SlipView? }

// Every return is booked here, so that the slip, its line and the pay always move together.
fn book(edit tx: Tx, slip: Slip, outcome: Outcome, note: Str) -> Receipt {
  (updated, rework_slip) = slips.receive(edit tx, slip, outcome, note)
  lines.change(edit tx, slip.line_id, line => line.receive(slip.batch.stage, outcome))
  earned = accounts.earn(edit tx, slip, outcome)
  recorded = row.required(tx.execute_one<Return>("""
    insert into {Returns.rows()} (slip_number, accepted, rework, unworked, written_off, note)
    values ({slip.number}, {outcome.accepted}, {outcome.rework}, {outcome.unworked},
      {outcome.written_off}, {note})
    returning *
    """))

  Receipt {
    recorded,
    earned,
    slip: updated.view(),
    rework_slip: rework_slip.map(again => again.view()),
  }
}

fn check_has_pieces(outcome: Outcome) {
  error.check(outcome.total() > 0, "a return needs at least one piece")
}

data NewReturn is Json { outcome: format.Flat<Outcome>, note: Note = "" }

fn return_on_slip(_: Owner, edit tx: Tx, number: Int, new: NewReturn) -> Created<Receipt> {
  check_has_pieces(new.outcome.value)
  Created(book(edit tx, slips.find(edit tx, number), new.outcome.value, new.note))
}

fn list_returns(_: Owner, edit tx: Tx, number: Int, paging: Paging) -> Page<Return> {
  slip = slips.find(edit tx, number)
  tx.page<Return>(Returns.rows().where("slip_number = {slip.number}"), "id", paging.page())
}

data UnmatchedReturn is Json {
  line_id: Int,
  stage: Craft,
  outcome: format.Flat<Outcome>,
  note: Note = "",
}

data Matched is Json { returns: List<Receipt> }

fn return_without_slip(_: Owner, edit tx: Tx, id: Int, new: UnmatchedReturn) -> Created<Matched> {
  check_has_pieces(new.outcome.value)
  artisan = artisans.find(edit tx, id)
  lines.check_exists(edit tx, new.line_id)
  held = slips.held_by(edit tx, artisan.id.value, new.line_id, new.stage)

  var receipts = List<Receipt>()
  for at, share in matching.share_out(held.map(slip => slip.batch), new.outcome.value) {
    if share.total() > 0 { receipts.push(book(edit tx, held[at], share, new.note)) }
  }

  Created(Matched { returns: receipts })
}
