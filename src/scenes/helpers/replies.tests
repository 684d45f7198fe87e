// Ways to check a reply, and to read the books through the owner's routes.

import json
import server/scenarios { Reply }
import server/test_db
import ./requests { owner }

// ## Refusals

pub fn is_refused(reply: Reply, code: Str) -> Bool {
  reply.status() == 409 and reply.text_at("code") == code
}

// Expects a request to be refused, and to leave every row of the books as it was.
pub fn expect_refused(code: Str, request: fn() -> Reply) {
  before = test_db.read_rows()
  expect is_refused(request(), code)
  expect test_db.read_rows() == before
}

// ## Fields and lists

// The given fields of a reply, with spaces between them.
pub fn figures(reply: Reply, fields: [Str]) -> Text {
  fields.map(field => reply.json_at(field)).join(" ")
}

// The given fields of each item in one of a reply's lists, with spaces between them.
pub fn table_of(reply: Reply, list: Str, fields: [Str]) -> List<Text> {
  List.filled_by(reply.int_at("{list}.size"), at => {
    fields.map(field => reply.json_at("{list}.{at}.{field}")).join(" ")
  })
}

// The fields of every item in a list, as `table_of` gives them, however many pages that takes.
pub fn all_items(path: Str, fields: [Str], limit: Int = 100) -> List<Text> {
  first_page = "{path}{if path.contains("?") { "&" } else { "?" }}limit={limit}"
  var page = owner().get(first_page), items = List<Text>()
  loop {
    expect page.int_at("items.size") <= limit
    items.append(table_of(page, "items", fields))
    next = json.parse(page.body).at("next").opt_text() else return items
    page = owner().get("{first_page}&after={next}")
  }
}

pub fn rupees(paise: Int) -> Text { "{paise / 100}.{(paise % 100).zero_pad(2)}" }

// ## Pieces

pub data Totals {
  ordered: Int,
  finished: Int = 0,
  in_repair: Int = 0,
  to_restart: Int = 0,
  canceled: Int = 0,
}

// The totals of an order of one line, which has to show the same ones.
pub fn totals_of(order_id: Int) -> Totals {
  order = owner().get("/orders/{order_id}")
  [totals, of_line] = ["", "lines.0."].map(at => Totals {
    ordered: order.int_at("{at}ordered"),
    finished: order.int_at("{at}finished"),
    in_repair: order.int_at("{at}in_repair"),
    to_restart: order.int_at("{at}to_restart"),
    canceled: order.int_at("{at}canceled"),
  }) else panic("there are two")

  expect order.int_at("lines.size") == 1 and of_line == totals
  totals
}

// The pieces that are ready for each stage of an order's first line, as "carving: 0, inlay: 6".
pub fn ready_on(order_id: Int) -> Text {
  order = owner().get("/orders/{order_id}")
  List
    .filled_by(order.int_at("lines.0.stages.size"), at => {
      "{order.text_at("lines.0.stages.{at}.craft")}: {order.int_at("lines.0.stages.{at}.ready")}"
    })
    .join(", ")
}

pub data StageCounts { accepted: Int, written_off: Int = 0, spoiled: Int = 0 }

// The counts of an order's first stage.
pub fn carving_counts(order_id: Int = 1) -> StageCounts {
  order = owner().get("/orders/{order_id}")
  StageCounts {
    accepted: order.int_at("lines.0.stages.0.accepted"),
    written_off: order.int_at("lines.0.stages.0.written_off"),
    spoiled: order.int_at("lines.0.stages.0.spoiled"),
  }
}

pub data FaultCounts {
  waiting: Int = 0,
  still_out: Int = 0,
  repaired: Int = 0,
  written_off: Int = 0,
  released: Int = 0,
  canceled: Int = 0,
}

pub fn counts_of(fault_id: Int) -> FaultCounts {
  fault = owner().get("/faults/{fault_id}")
  FaultCounts {
    waiting: fault.int_at("waiting"),
    still_out: fault.int_at("still_out"),
    repaired: fault.int_at("repaired"),
    written_off: fault.int_at("written_off"),
    released: fault.int_at("released"),
    canceled: fault.int_at("canceled"),
  }
}

// Each item of the list of work, as "inlay: 6".
pub fn work_to_send(path: Str = "/work") -> List<Text> {
  work = owner().get(path)
  List.filled_by(work.int_at("items.size"), at => {
    "{work.text_at("items.{at}.stage")}: {work.int_at("items.{at}.pieces")}"
  })
}

pub fn open_orders() -> List<Text> { all_items("/orders?open=true", ["id"]) }

// ## Money

pub fn account_of(artisan_id: Int) -> Reply { owner().get("/artisans/{artisan_id}/account") }

pub fn earned_by(artisan_id: Int) -> Text { account_of(artisan_id).json_at("earned") }

// What every artisan has earned, as "Ramesh: 1500.00, Suresh: 0.00".
pub fn earnings() -> Text {
  listed = owner().get("/artisans")
  List
    .filled_by(listed.int_at("items.size"), at => {
      "{listed.text_at("items.{at}.name")}: {listed.json_at("items.{at}.account.earned")}"
    })
    .join(", ")
}

pub fn entries_of(artisan_id: Int) -> List<Text> {
  entries = owner().get("/artisans/{artisan_id}/entries")
  table_of(entries, "items", ["kind", "amount", "pieces", "slip_number"])
}
