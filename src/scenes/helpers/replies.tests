// Ways to check a reply, and to read the books through the owner's routes.

import json
import server/scenarios { Reply }
import server/test_db
import ./requests { owner }

// ## Refusals

pub fn is_refused(reply: Reply, code: Str) -> Bool {
  reply.status() == 409 and reply.text_at("code") == code
}

// Expects a request to be refused, and to leave every row of the books as it was.
pub fn expect_refused(code: Str, request: fn() -> Reply) {
  before = test_db.read_rows()
  expect is_refused(request(), code)
  expect test_db.read_rows() == before
}

// ## Fields and lists

// These three take the fields that they expect as `slip.accepted: 5, note: "loose inlay"`. Each
// value is JSON, and has to match exactly.

pub fn expect_fields(reply: Reply, wanted: Str) { expect fields_like(wanted, reply, "") == wanted }

// `wanted` has the fields of every item in one of the reply's lists.
pub fn expect_items(reply: Reply, list: Str, wanted: [Text]) {
  expect reply.int_at("{list}.size") == wanted.size
  for at, fields in wanted { expect fields_like(fields, reply, "{list}.{at}.") == fields }
}

// `wanted` has the fields of every item that a route lists, however many pages that takes.
pub fn expect_list(path: Str, wanted: [Text], limit: Int = 100) {
  var seen = 0
  for page in pages_of(path, limit) {
    size = page.int_at("items.size")
    expect size <= limit and seen + size <= wanted.size
    expect_items(page, "items", wanted[seen..seen + size])
    seen += size
  }

  expect seen == wanted.size
}

// The fields that `wanted` names, written in the same way, but with the reply's values.
fn fields_like(wanted: Str, reply: Reply, prefix: Str) -> Text {
  wanted.split_text(", ")
    .map(field => {
      (name, _) = field.cut(':')
      "{name}: {reply.json_at("{prefix}{name}")}"
    })
    .join(", ")
}

fn pages_of(path: Str, limit: Int = 100) -> List<Reply> {
  first_page = "{path}{if path.contains("?") { "&" } else { "?" }}limit={limit}"
  var pages: List<Reply> = [owner().get(first_page)]
  while json.parse(pages[pages.size - 1].body).at("next").opt_text() is some(next) {
    pages.push(owner().get("{first_page}&after={next}"))
  }

  pages
}

// Calls `read_item` for each item in one of a reply's lists, with the prefix of that item's fields.
fn each_in<T: Owned>(reply: Reply, list: Str, read_item: fn(Str) -> T) -> List<T> {
  List.filled_by(reply.int_at("{list}.size"), at => read_item("{list}.{at}."))
}

pub fn ids_in(path: Str) -> List<Int> {
  pages_of(path).flat_map(page => each_in(page, "items", item => page.int_at("{item}id")))
}

pub fn rupees(paise: Int) -> Text { "{paise / 100}.{(paise % 100).zero_pad(2)}" }

// ## Pieces

pub data Totals {
  ordered: Int,
  finished: Int = 0,
  in_repair: Int = 0,
  to_restart: Int = 0,
  canceled: Int = 0,
}

// The totals of an order of one line, which has to show the same ones.
pub fn totals_of(order_id: Int) -> Totals {
  order = owner().get("/orders/{order_id}")
  expect each_in(order, "lines", line => totals_at(order, line)) == [totals_at(order, "")]
  totals_at(order, "")
}

fn totals_at(order: Reply, prefix: Str) -> Totals {
  Totals {
    ordered: order.int_at("{prefix}ordered"),
    finished: order.int_at("{prefix}finished"),
    in_repair: order.int_at("{prefix}in_repair"),
    to_restart: order.int_at("{prefix}to_restart"),
    canceled: order.int_at("{prefix}canceled"),
  }
}

// The pieces that are ready for each stage of an order's first line, as "carving: 0, inlay: 6".
pub fn ready_on(order_id: Int) -> Text {
  order = owner().get("/orders/{order_id}")
  stages = each_in(order, "lines.0.stages", stage => {
    "{order.text_at("{stage}craft")}: {order.int_at("{stage}ready")}"
  })

  stages.join(", ")
}

pub data StageCounts { accepted: Int, written_off: Int = 0, spoiled: Int = 0 }

// The counts of an order's first stage.
pub fn carving_counts(order_id: Int = 1) -> StageCounts {
  order = owner().get("/orders/{order_id}")
  StageCounts {
    accepted: order.int_at("lines.0.stages.0.accepted"),
    written_off: order.int_at("lines.0.stages.0.written_off"),
    spoiled: order.int_at("lines.0.stages.0.spoiled"),
  }
}

pub data FaultCounts {
  waiting: Int = 0,
  still_out: Int = 0,
  repaired: Int = 0,
  written_off: Int = 0,
  released: Int = 0,
  canceled: Int = 0,
}

pub fn counts_of(fault_id: Int) -> FaultCounts {
  fault = owner().get("/faults/{fault_id}")
  FaultCounts {
    waiting: fault.int_at("waiting"),
    still_out: fault.int_at("still_out"),
    repaired: fault.int_at("repaired"),
    written_off: fault.int_at("written_off"),
    released: fault.int_at("released"),
    canceled: fault.int_at("canceled"),
  }
}

// Each item of the list of work, as "inlay: 6".
pub fn work_to_send(path: Str = "/work") -> List<Text> {
  work = owner().get(path)
  each_in(work, "items", item => "{work.text_at("{item}stage")}: {work.int_at("{item}pieces")}")
}

pub fn open_orders() -> List<Int> { ids_in("/orders?open=true") }

// ## Money

pub fn account_of(artisan_id: Int) -> Reply { owner().get("/artisans/{artisan_id}/account") }

pub fn earned_by(artisan_id: Int) -> Text { account_of(artisan_id).json_at("earned") }

// What every artisan has earned, as "Ramesh: 1500.00, Suresh: 0.00".
pub fn earnings() -> Text {
  listed = owner().get("/artisans")
  artisans = each_in(listed, "items", item => {
    "{listed.text_at("{item}name")}: {listed.json_at("{item}account.earned")}"
  })

  artisans.join(", ")
}
