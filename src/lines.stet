// Stores order lines and their stages. Only this module writes them, and it saves only a `Line`,
// whose counts are proved to add up.

import error
import sql { Row }
import server/db { Tx }
import server/row
import server/row_ids
import server/tables
import ./rules/line { Line, Stage, Totals, keeps_canceled }

pub type Lines {}
Lines is tables.Shared { name = "order_line" }

pub Lines is row_ids.Table {
  Key = Int
  fn column() -> row_ids.Column { Lines.whole().ids_in("id") }
}

pub type Stages {}
Stages is tables.Shared { name = "stage" }

pub fn rows() -> sql.Rows<Lines> { Lines.rows().read_only() }
pub fn stage_rows() -> sql.Rows<Stages> { Stages.rows().read_only() }

pub data StageRow { line_id: Int, position: Int, stage: Stage }
pub StageRow is Row { keyed_by = ["line_id", "position"] }

pub fn add(edit tx: Tx, order_id: Int, item: Str, new: Line) {
  line_id = row.required(tx.execute_one<Int>("""
    insert into {Lines.rows()} (order_id, item, ordered)
    values ({order_id}, {item}, {new.totals.ordered}) returning id
    """))

  for position, stage in new.stages {
    tx.insert(Stages.rows(), StageRow { line_id, position, stage })
  }
}

data TotalsRow is Row { id: Int, totals: Totals }

fn no_such_line() -> error.Error { error.not_found("there's no such line") }

pub fn check_exists(edit tx: Tx, id: Int) {
  if tx.find<TotalsRow>(Lines.rows(), id) is none { fail no_such_line() }
}

// Loads a line, calls `move` on it, and saves the counts that changed.
pub fn change<T: Owned>(
  edit tx: Tx,
  id: Int,
  move: pure fn(edit Line) -> T fails error.Error,
) -> T {
  saved = tx.find_for_update<TotalsRow>(Lines.rows(), id) else fail no_such_line()
  stages = tx.all<StageRow>("select * from {Stages.rows()} where line_id = {id} order by position")
  var line = Line.of(saved.totals, stages.map(each => each.stage))
    else panic("a saved line's counts don't add up")

  answer = apply(edit line, move)
  tx.save(Lines.rows(), saved, TotalsRow { id, totals: line.totals })
  for at, before in stages {
    tx.save(Stages.rows(), before, StageRow { ..before, stage: line.stages[at] })
  }

  answer
}

// The claim is proved for each `move` in the program, so it also covers one that goes around the
// line's own methods.
fn apply<T: Owned>(edit line: Line, move: pure fn(edit Line) -> T fails error.Error) -> T {
  claim if succeeds { keeps_canceled(old line, line) }

  move(edit line)
}
