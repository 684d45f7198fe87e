// Numbered slips. Each sends one batch of a line's pieces to one artisan, for one stage.

import error
import json { Json }
import sql { Row }
import server/db { Page, Tx }
import server/http { Created }
import server/row
import server/row_ids { Id }
import server/tables
import server/verbs { Verbs }
import ./access { Owner }
import ./artisans
import ./faults
import ./fields { KnownNames, Note, Paging }
import ./lines
import ./rules/amounts { Pieces, Rate }
import ./rules/batch { Batch, Correction, Outcome }
import ./rules/craft { Craft }
import ./rules/fault { repair_rate }

pub fn add_routes(edit router: http.Router<Text>) {
  router.change("POST /slips", send)
  router.change("POST /faults/:id/slips", send_for_repair)
  router.query("GET /slips", list_slips)
  router.query("GET /slips/:number", show_slip)
}

pub type Slips {}
Slips is tables.Shared { name = "slip" }

pub Slips is row_ids.Table {
  Key = Int
  fn column() -> row_ids.Column { Slips.whole().ids_in("number") }
}

pub data Slip {
  number: Id<Slips>,
  line_id: Int,
  artisan_id: Int,
  rework_of: Int?,  // the slip on which these pieces came back faulty
  fault_id: Int?,   // Only a repair slip has one.
  note: Text,
  sent_at: Moment,
  batch: Batch,
}

pub Slip is Row { keyed_by = ["number"] }

// The part of a return that's booked on one slip.
pub data Share { slip: Slip, outcome: Outcome }

pub fn open_rows() -> sql.Rows<Slips> { Slips.rows().where("still_out > 0").read_only() }

pub fn find(edit tx: Tx, number: Int) -> Slip {
  tx.find<Slip>(Slips.rows(), number) else fail error.not_found("there's no such slip")
}

// The slips on which an artisan still has pieces of a line for this stage, oldest first. They
// include any repair slips.
pub fn held_by(edit tx: Tx, artisan_id: Int, line_id: Int, stage: Craft) -> List<Slip> {
  oldest_first(edit tx, held_rows(artisan_id, line_id, stage))
}

// Like `held_by`, but just one fault's repair slips.
pub fn held_for_fault(
  edit tx: Tx,
  artisan_id: Int,
  line_id: Int,
  stage: Craft,
  fault_id: Int,
) -> List<Slip> {
  oldest_first(edit tx, held_rows(artisan_id, line_id, stage).where("fault_id = {fault_id}"))
}

fn held_rows(artisan_id: Int, line_id: Int, stage: Craft) -> sql.Rows<Slips> {
  open_rows().where("artisan_id = {artisan_id} and line_id = {line_id} and stage = {stage}")
}

fn oldest_first(edit tx: Tx, rows: sql.Rows<Slips>) -> List<Slip> {
  tx.all<Slip>("select * from {rows} order by number")
}

// Whether an artisan's ordinary slips show accepted pieces for this line and stage.
fn has_accepted_work(edit tx: Tx, artisan_id: Int, line_id: Int, stage: Craft) -> Bool {
  tx.one<Int>("""
    select number from {Slips.rows()}
    where artisan_id = {artisan_id} and line_id = {line_id} and stage = {stage}
      and fault_id is null and accepted > 0
    limit 1
    """)
    is not none
}

data Unnumbered {
  line_id: Int,
  artisan_id: Int,
  rework_of: Int? = none,
  fault_id: Int? = none,
  note: Text,
  batch: Batch,
}

fn issue(edit tx: Tx, new: Unnumbered) -> Slip {
  row.required(tx.execute_one<Slip>("""
    insert into {Slips.rows()}
      (line_id, artisan_id, rework_of, fault_id, note, stage, rate, sent, still_out)
    values ({new.line_id}, {new.artisan_id}, {new.rework_of}, {new.fault_id}, {new.note},
      {new.batch.stage}, {new.batch.rate}, {new.batch.sent}, {new.batch.still_out})
    returning *
    """))
}

// Books an outcome against a slip. Returns the slip as it now is, and the new one that takes any
// faulty pieces back to the same artisan, with this note.
pub fn receive(edit tx: Tx, slip: Slip, outcome: Outcome, note: Str) -> (Slip, Slip?) {
  var updated = copy slip
  faulty = updated.batch.receive(outcome)
  tx.save(Slips.rows(), slip, updated)

  batch = faulty else return (updated, none)
  again = Unnumbered {
    line_id: slip.line_id,
    artisan_id: slip.artisan_id,
    rework_of: slip.number.value,
    fault_id: slip.fault_id,
    note,
    batch,
  }

  (updated, issue(edit tx, again))
}

// Takes pieces off a slip's counts, and returns the slip as it now is.
pub fn correct(edit tx: Tx, slip: Slip, correction: Correction) -> Slip {
  claim if succeeds {
    result.batch.rate == slip.batch.rate
      and result.batch.stage == slip.batch.stage
      and result.batch.accepted == slip.batch.accepted - correction.accepted
      and result.batch.written_off == slip.batch.written_off - correction.written_off
  }

  var updated = copy slip
  updated.batch.correct(correction)
  tx.save(Slips.rows(), slip, updated)
  updated
}

// ## Routes

pub data SlipView is Json {
  number: Id<Slips>,
  line_id: Int,
  stage: Craft,
  artisan_id: Int,
  rate: Rate,
  rework_of: Int?,
  fault_id: Int?,
  note: Text,
  sent_at: Moment,
  sent: Int,
  returned: Int,  // accepted, rework and unworked together
  accepted: Int,
  rework: Int,
  unworked: Int,
  written_off: Int,
  still_out: Int,
}

pub fn Slip.view(self) -> SlipView {
  claim result.sent == result.returned + result.written_off + result.still_out
  claim result.sent == @batch.sent and result.rate == @batch.rate
  claim result.accepted == @batch.accepted and result.rework == @batch.rework
  claim result.unworked == @batch.unworked and result.written_off == @batch.written_off
  claim result.returned == result.accepted + result.rework + result.unworked

  SlipView {
    number: @number,
    line_id: @line_id,
    stage: @batch.stage,
    artisan_id: @artisan_id,
    rate: @batch.rate,
    rework_of: @rework_of,
    fault_id: @fault_id,
    note: @note,
    sent_at: @sent_at,
    sent: @batch.sent,
    returned: @batch.returned(),
    accepted: @batch.accepted,
    rework: @batch.rework,
    unworked: @batch.unworked,
    written_off: @batch.written_off,
    still_out: @batch.still_out,
  }
}

data NewSlip is Json {
  line_id: Int,
  stage: Craft,
  artisan_id: Int,
  pieces: Pieces,
  rate: Rate? = none,
  note: Note = "",
}

fn send(_: Owner, edit tx: Tx, new: NewSlip) -> Created<SlipView> {
  if not artisans.find(edit tx, new.artisan_id).crafts.has(new.stage) {
    fail error.conflict("that artisan doesn't do {new.stage}", code: "wrong_craft")
  }

  batch = lines.change(edit tx, new.line_id, line => line.send(new.stage, new.pieces, new.rate))
  slip = issue(edit tx, Unnumbered {
    line_id: new.line_id,
    artisan_id: new.artisan_id,
    note: new.note,
    batch,
  })

  Created(slip.view())
}

data NewRepair is Json { artisan_id: Int, pieces: Pieces, rate: Rate? = none, note: Note? = none }

fn send_for_repair(_: Owner, edit tx: Tx, id: Int, new: NewRepair) -> Created<SlipView> {
  found = faults.find(edit tx, id)
  stage = found.fault.finding.stage
  rate = repair_rate(
    did_the_work: has_accepted_work(edit tx, new.artisan_id, found.line_id, stage),
    has_the_craft: artisans.find(edit tx, new.artisan_id).crafts.has(stage),
    agreed_rate: new.rate,
  )

  batch = faults.send(edit tx, id, new.pieces, rate)
  slip = issue(edit tx, Unnumbered {
    line_id: found.line_id,
    artisan_id: new.artisan_id,
    fault_id: id,
    note: new.note else found.note,
    batch,
  })

  Created(slip.view())
}

fn show_slip(_: Owner, edit tx: Tx, number: Int) -> SlipView { find(edit tx, number).view() }

data Filter is http.Query { artisan_id: Int? = none, line_id: Int? = none, open: Bool? = none }

fn list_slips(
  _: Owner,
  edit tx: Tx,
  filter: Filter,
  paging: Paging,
  _: KnownNames<Filter>,
) -> Page<SlipView> {
  var found = Slips.rows()
  if filter.artisan_id is some(id) { found = found.where("artisan_id = {id}") }
  if filter.line_id is some(id) { found = found.where("line_id = {id}") }
  if filter.open is some(is_open) { found = found.where("(still_out > 0) = {is_open}") }
  page = tx.page<Slip>(found, "number", paging.page())
  Page { items: page.items.map(slip => slip.view()), next: page.next }
}
