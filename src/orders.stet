// Customers' orders, and the owner's view of how far each has got.

import error
import format
import json { Json }
import sql { Row }
import server/db { Page, Tx }
import server/http { Created }
import server/row
import server/row_ids { Id }
import server/tables
import server/verbs { Verbs }
import ./access { Owner }
import ./artisans { Artisans }
import ./fields { KnownNames, Name, Paging }
import ./lines { Lines, StageRow }
import ./rules/amounts { Pieces, Rate }
import ./rules/craft { Craft }
import ./rules/line { Line, Stage, Totals }
import ./slips

pub fn add_routes(edit router: http.Router<Text>) {
  router.change("POST /orders", add_order)
  router.query("GET /orders", list_orders)
  router.query("GET /orders/:id", show_order)
  router.query("GET /work", list_work)
}

pub type Orders {}
Orders is tables.Shared { name = "customer_order" }

pub Orders is row_ids.Table {
  Key = Int
  fn column() -> row_ids.Column { Orders.whole().ids_in("id") }
}

// ## Taking an order

data NewStage { craft: Craft, rate: Rate }

// A slip names its stage by the craft, so a line has each craft at most once.
type Plan = List<NewStage>
  where it.size > 0 and it.all(stage => it.count(other => other.craft == stage.craft) == 1),
    "must have at least one stage, and no craft twice"

data NewLine { item: Name, pieces: Pieces, stages: Plan }
type NewLines = List<NewLine> where it.size > 0, "must have at least one line"
data NewOrder is Json { customer: Name, lines: NewLines }

fn add_order(owner: Owner, edit tx: Tx, new: NewOrder) -> Created<OrderView> {
  id = row.required(
    tx.execute_one<Int>(
      "insert into {Orders.rows()} (customer) values ({new.customer}) returning id"
    )
  )

  for wanted in new.lines {
    plan = wanted.stages.map(stage => (stage.craft, stage.rate))
    lines.add(edit tx, id, wanted.item, Line(wanted.pieces, plan))
  }

  Created(show_order(owner, edit tx, id))
}

// ## Looking at orders

data Summary is Json, Row {
  id: Id<Orders>,
  customer: Text,
  placed_at: Moment,
  ordered: Int,
  finished: Int,
  to_restart: Int,
  in_repair: Int,
  canceled: Int,
}

fn summaries() -> sql.Rows<Summary> {
  """
    select customer_order.*, totals.*
    from {Orders.rows()}, lateral (
      select coalesce(sum(ordered), 0) as ordered, coalesce(sum(finished), 0) as finished,
        coalesce(sum(to_restart), 0) as to_restart, coalesce(sum(in_repair), 0) as in_repair,
        coalesce(sum(canceled), 0) as canceled
      from {lines.rows()} where order_line.order_id = customer_order.id) totals
    """
}

data Filter is http.Query { open: Bool? = none }

fn list_orders(
  _: Owner,
  edit tx: Tx,
  filter: Filter,
  paging: Paging,
  _: KnownNames<Filter>,
) -> Page<Summary> {
  var rows = summaries()
  if filter.open is some(is_open) {
    rows = rows.where("(finished + canceled < ordered) = {is_open}")
  }

  tx.page<Summary>(rows, "id", paging.page())
}

data LineRow is Row { id: Id<Lines>, item: Text, totals: Totals }

// What one artisan holds of a line, for one stage.
data Holder is Row {
  artisan_id: Id<Artisans>,
  name: Text,
  stage: Craft,
  pieces: Int,
  slips: List<Int>,
  since: Moment,  // when the oldest of those slips was sent
}

data HolderRow is Row { line_id: Int, holder: Holder }

data LineView {
  id: Id<Lines>,
  item: Text,
  totals: format.Flat<Totals>,
  stages: List<Stage>,
  holders: List<Holder>,
}

data OrderView is Json { summary: format.Flat<Summary>, lines: List<LineView> }

fn show_order(_: Owner, edit tx: Tx, id: Int) -> OrderView {
  summary = error.found(tx.find<Summary>(summaries(), id))
  own_lines = lines.rows().where("order_id = {id}")
  stages = tx.all<StageRow>("""
    select * from {lines.stage_rows()} where line_id in (select id from {own_lines})
    order by line_id, position
    """)
    .group_by(each => each.line_id)

  holders = tx.all<HolderRow>("""
    select line_id, artisan_id, name, stage, sum(still_out) as pieces,
      array_agg(number order by number) as slips, min(sent_at) as since
    from {slips.open_rows()} join {artisans.rows()} on artisan.id = slip.artisan_id
    where line_id in (select id from {own_lines})
    group by line_id, artisan_id, name, stage
    order by min(number)
    """)
    .group_by(each => each.line_id)

  views = tx.all<LineRow>("select * from {own_lines} order by id").map(each => LineView {
    id: each.id,
    item: each.item,
    totals: format.Flat(each.totals),
    stages: (stages.get(each.id.value) else panic("a line has stages")).map(found => found.stage),
    holders: holders.get(each.id.value)?.map(found => found.holder) else [],
  })

  OrderView { summary: format.Flat(summary), lines: views }
}

// ## Work that's ready to send

// Pieces of one line that are waiting for the same stage. It has what a new slip needs, apart from
// the artisan.
data Work is Json, Row {
  order_id: Int,
  customer: Text,
  line_id: Int,
  item: Text,
  stage: Craft,
  rate: Rate,
  pieces: Int,
}

data WorkFilter is http.Query { stage: Craft? = none, order_id: Int? = none }

fn list_work(
  _: Owner,
  edit tx: Tx,
  filter: WorkFilter,
  paging: Paging,
  _: KnownNames<WorkFilter>,
) -> Page<Work> {
  var work: sql.Rows<Work> = """
    select order_id, customer, line_id, item, craft as stage, rate, ready as pieces
    from {lines.stage_rows()}
      join {lines.rows()} on order_line.id = stage.line_id
      join {Orders.rows()} on customer_order.id = order_line.order_id
    where ready > 0
    """

  if filter.stage is some(craft) { work = work.where("stage = {craft}") }
  if filter.order_id is some(id) { work = work.where("order_id = {id}") }
  tx.page<Work>(work, "line_id, stage", paging.page())
}
