// Faults that are found in accepted work. Each sets some of a line's pieces aside for repair.

import error
import format
import json { Json }
import sql { Row }
import server/db { Page, Tx }
import server/http { Created }
import server/row
import server/row_ids { Id }
import server/tables
import server/verbs { Verbs }
import ./access { Owner }
import ./fields { KnownNames, Note, Paging }
import ./lines
import ./rules/amounts { Pieces, Rate }
import ./rules/batch { Batch }
import ./rules/craft { Craft }
import ./rules/fault { Fault, Finding }
import ./rules/line { Line }

pub fn add_routes(edit router: http.Router<Text>) {
  router.change("POST /lines/:id/faults", add_fault)
  router.query("GET /faults", list_faults)
  router.query("GET /faults/:id", show_fault)
  router.change("POST /faults/:id/releases", release)
}

pub type Faults {}
Faults is tables.Shared { name = "fault" }

pub Faults is row_ids.Table {
  Key = Int
  fn column() -> row_ids.Column { Faults.whole().ids_in("id") }
}

pub type Releases {}
Releases is tables.Shared { name = "fault_release" }

pub data FaultRow is Row { id: Id<Faults>, line_id: Int, note: Text, made_at: Moment, fault: Fault }

fn no_such_fault() -> error.Error { error.not_found("there's no such fault") }

pub fn find(edit tx: Tx, id: Int) -> FaultRow {
  tx.find<FaultRow>(Faults.rows(), id) else fail no_such_fault()
}

// Loads a fault, calls `update` on it, and saves it.
fn change<T: Owned>(
  edit tx: Tx,
  id: Int,
  update: pure fn(edit FaultRow) -> T fails error.Error,
) -> T {
  saved = tx.find_for_update<FaultRow>(Faults.rows(), id) else fail no_such_fault()
  var updated = copy saved
  answer = update(edit updated)
  tx.save(Faults.rows(), saved, updated)
  answer
}

// The line doesn't change, since its pieces are in repair whether they're waiting or out.
pub fn send(edit tx: Tx, id: Int, pieces: Pieces, rate: Rate) -> Batch {
  change(edit tx, id, found => found.fault.send(pieces, rate))
}

// Calls `update` on a fault, and then `move` on its line, with the fault as it now is. The fault
// comes first, since it's the one that refuses pieces that it doesn't have.
pub fn change_with_line<T: Owned>(
  edit tx: Tx,
  id: Int,
  update: pure fn(edit Fault) fails error.Error,
  move: pure fn(edit Line, FaultRow) -> T fails error.Error,
) -> T {
  updated = change(edit tx, id, found => {
    update(edit found.fault)
    found
  })

  lines.change(edit tx, updated.line_id, line => move(edit line, updated))
}

// ## Routes

data FaultView is Json {
  id: Id<Faults>,
  line_id: Int,
  finding: format.Flat<Finding>,
  note: Text,
  made_at: Moment,
  pieces: Int,
  waiting: Int,
  still_out: Int,
  repaired: Int,
  written_off: Int,
  released: Int,
  canceled: Int,
}

fn FaultRow.view(self) -> FaultView {
  claim result.pieces
    == result.waiting
      + result.still_out
      + result.repaired
      + result.written_off
      + result.released
      + result.canceled
  claim result.waiting == @fault.waiting and result.still_out == @fault.still_out
  claim result.repaired == @fault.repaired and result.written_off == @fault.written_off
  claim result.released == @fault.released and result.canceled == @fault.canceled

  FaultView {
    id: @id,
    line_id: @line_id,
    finding: format.Flat(@fault.finding),
    note: @note,
    made_at: @made_at,
    pieces: @fault.pieces,
    waiting: @fault.waiting,
    still_out: @fault.still_out,
    repaired: @fault.repaired,
    written_off: @fault.written_off,
    released: @fault.released,
    canceled: @fault.canceled,
  }
}

data NewFault is Json { finding: format.Flat<Finding>, pieces: Pieces, note: Note = "" }

fn add_fault(_: Owner, edit tx: Tx, id: Int, new: NewFault) -> Created<FaultView> {
  fault = lines.change(edit tx, id, line => line.set_aside(new.finding.value, new.pieces))
  Finding { after_stage, stage, redo_from } = fault.finding
  stages = lines.stage_rows().where("line_id = {id}")
  added = row.required(tx.execute_one<FaultRow>("""
    insert into {Faults.rows()}
      (line_id, after_stage, stage, redo_from, pieces, waiting, note, after_position, redo_position)
    values ({id}, {after_stage}, {stage}, {redo_from}, {fault.pieces}, {fault.waiting}, {new.note},
      (select position from {stages} where craft = {after_stage}),
      (select position from {stages} where craft = {redo_from}))
    returning *
    """))

  Created(added.view())
}

data Release is Json { pieces: Pieces }

fn release(_: Owner, edit tx: Tx, id: Int, new: Release) -> Created<FaultView> {
  view = change_with_line(
    edit tx,
    id,
    fault => fault.release(new.pieces),
    (line, updated) => {
      line.release(updated.fault.finding, new.pieces)
      updated.view()
    },
  )

  tx.execute("insert into {Releases.rows()} (fault_id, pieces) values ({id}, {new.pieces})")
  Created(view)
}

fn show_fault(_: Owner, edit tx: Tx, id: Int) -> FaultView { find(edit tx, id).view() }

data Filter is http.Query { line_id: Int? = none, stage: Craft? = none, open: Bool? = none }

fn list_faults(
  _: Owner,
  edit tx: Tx,
  filter: Filter,
  paging: Paging,
  _: KnownNames<Filter>,
) -> Page<FaultView> {
  var found = Faults.rows()
  if filter.line_id is some(id) { found = found.where("line_id = {id}") }
  if filter.stage is some(craft) { found = found.where("stage = {craft}") }
  if filter.open is some(is_open) { found = found.where("(waiting + still_out > 0) = {is_open}") }
  page = tx.page<FaultRow>(found, "id", paging.page())
  Page { items: page.items.map(each => each.view()), next: page.next }
}
