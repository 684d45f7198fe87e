// Pieces that come back from artisans, and what's decided about them.

import error
import format
import json { Json }
import sql { Row }
import server/db { Page, Tx }
import server/http { Created }
import server/row
import server/row_ids { Id }
import server/tables
import server/verbs { Verbs }
import ./access { Owner }
import ./accounts
import ./artisans
import ./faults
import ./fields { KnownNames, NoFilter, Note, Paging }
import ./lines
import ./rules/amounts { Rupees }
import ./rules/batch { Outcome }
import ./rules/craft { Craft }
import ./rules/matching
import ./slips { Share, Slip, SlipView }

pub fn add_routes(edit router: http.Router<Text>) {
  router.change("POST /slips/:number/returns", return_on_slip)
  router.query("GET /slips/:number/returns", list_returns)
  router.change("POST /artisans/:id/returns", return_without_slip)
}

pub type Returns {}
Returns is tables.Shared { name = "slip_return" }

pub Returns is row_ids.Table {
  Key = Int
  fn column() -> row_ids.Column { Returns.whole().ids_in("id") }
}

data Return is Json, Row {
  id: Id<Returns>,
  accepted: Int,
  rework: Int,
  unworked: Int,
  written_off: Int,
  note: Text,
  returned_at: Moment,
}

data Receipt is Json { recorded: Return, earned: Rupees, slip: SlipView, rework_slip: SlipView? }

// Every return is booked here, so that its slips, any fault, their line and the pay always move
// together. Returns a receipt for each share.
fn book(edit tx: Tx, shares: [Share], note: Str) -> List<Receipt> {
  require shares.size > 0
  require shares.all(share => share.slip.line_id == shares[0].slip.line_id)
  require shares.all(share => share.slip.fault_id == shares[0].slip.fault_id)

  // The slips come first, since it's they that refuse more pieces than are out.
  received = shares.map(share => slips.receive(edit tx, share.slip, share.outcome, note))
  if shares[0].slip.fault_id is some(fault_id) {
    faults.change_with_line(
      edit tx,
      fault_id,
      fault => {
        for share in shares { fault.receive(share.outcome) }
      },
      (line, updated) => {
        for share in shares { line.receive_repair(updated.fault.finding, share.outcome) }
      },
    )
  } else {
    lines.change(edit tx, shares[0].slip.line_id, line => {
      for share in shares { line.receive(share.slip.batch.stage, share.outcome) }
    })
  }

  earnings = accounts.earn(edit tx, shares[0].slip.artisan_id, shares)

  var receipts = List<Receipt>()
  for at, (updated, rework_slip) in received {
    receipts.push(Receipt {
      recorded: record(edit tx, shares[at], note),
      earned: earnings[at],
      slip: updated.view(),
      rework_slip: rework_slip.map(again => again.view()),
    })
  }

  receipts
}

fn record(edit tx: Tx, share: Share, note: Str) -> Return {
  Share { slip, outcome } = share
  row.required(tx.execute_one<Return>("""
    insert into {Returns.rows()} (slip_number, accepted, rework, unworked, written_off, note)
    values ({slip.number}, {outcome.accepted}, {outcome.rework}, {outcome.unworked},
      {outcome.written_off}, {note})
    returning *
    """))
}

fn check_has_pieces(outcome: Outcome) {
  error.check(outcome.total() > 0, "a return needs at least one piece")
}

data NewReturn is Json { outcome: format.Flat<Outcome>, note: Note = "" }

fn return_on_slip(_: Owner, edit tx: Tx, number: Int, new: NewReturn) -> Created<Receipt> {
  check_has_pieces(new.outcome.value)
  whole = Share { slip: slips.find(edit tx, number), outcome: new.outcome.value }
  Created(book(edit tx, [whole], new.note)[0])
}

fn list_returns(
  _: Owner,
  edit tx: Tx,
  number: Int,
  paging: Paging,
  _: KnownNames<NoFilter>,
) -> Page<Return> {
  slip = slips.find(edit tx, number)
  tx.page<Return>(Returns.rows().where("slip_number = {slip.number}"), "id", paging.page())
}

data UnmatchedReturn is Json {
  line_id: Int,
  stage: Craft,
  fault_id: Int? = none,
  outcome: format.Flat<Outcome>,
  note: Note = "",
}

data Matched is Json { returns: List<Receipt> }

fn return_without_slip(_: Owner, edit tx: Tx, id: Int, new: UnmatchedReturn) -> Created<Matched> {
  // Pieces are booked only if every slip that they could be from is for the work that was named.
  claim before book(_, _, _) {
    if new.fault_id is some(fault_id) {
      last slips.held_for_fault(_, id, new.line_id, new.stage, fault_id) returned _
    } else {
      last slips.held_by(_, id, new.line_id, new.stage) returned held
        and every slip in held { slip.fault_id is none }
    }
  }

  check_has_pieces(new.outcome.value)
  _ = artisans.find(edit tx, id)
  lines.check_exists(edit tx, new.line_id)
  held = match new.fault_id {
    none => ordinary_slips(edit tx, id, new)
    some(fault_id) => repair_slips(edit tx, id, new, fault_id)
  }

  Created(Matched { returns: book(edit tx, shares_of(held, new.outcome.value), new.note) })
}

// Refuses if the artisan holds repairs too, since the pieces could then be either.
fn ordinary_slips(edit tx: Tx, artisan_id: Int, new: UnmatchedReturn) -> List<Slip> {
  held = slips.held_by(edit tx, artisan_id, new.line_id, new.stage)
  if held.any(slip => slip.fault_id is not none) {
    fail error.conflict(
      "they hold repairs for that line and stage, so give the slip's number or the fault_id",
      code: "holds_repairs",
    )
  }

  held
}

fn repair_slips(edit tx: Tx, artisan_id: Int, new: UnmatchedReturn, fault_id: Int) -> List<Slip> {
  _ = faults.find(edit tx, fault_id)
  slips.held_for_fault(edit tx, artisan_id, new.line_id, new.stage, fault_id)
}

// Splits an outcome among the slips, and leaves out those that get none of it.
fn shares_of(held: [Slip], whole: Outcome) -> List<Share> {
  var shares = List<Share>()
  for at, outcome in matching.share_out(held.map(slip => slip.batch), whole) {
    if outcome.total() > 0 { shares.push(Share { slip: held[at], outcome }) }
  }

  shares
}
