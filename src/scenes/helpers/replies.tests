// Ways to check a reply, and to read the books through the owner's routes.

import json
import server/scenarios { Reply }
import server/test_db
import ./requests { cancel, correct, owner }

// ## Refusals

pub fn is_refused(reply: Reply, code: Str) -> Bool {
  reply.status() == 409 and reply.text_at("code") == code
}

// Expects a correction to be refused, and to leave every row of the books as it was.
pub fn expect_uncorrected(number: Int, body: Str, code: Str) {
  before = test_db.read_rows()
  expect is_refused(correct(number, body), code)
  expect test_db.read_rows() == before
}

// Expects a cancellation to be refused, and to leave every row of the books as it was.
pub fn expect_uncanceled(pieces: Int, code: Str) {
  before = test_db.read_rows()
  expect is_refused(cancel(pieces), code)
  expect test_db.read_rows() == before
}

// ## Fields and lists

// The given fields of a reply, with spaces between them.
pub fn figures(reply: Reply, fields: [Str]) -> Text {
  fields.map(field => reply.json_at(field)).join(" ")
}

// The given fields of each item in one of a reply's lists, with spaces between them.
pub fn table_of(reply: Reply, list: Str, fields: [Str]) -> List<Text> {
  List.filled_by(reply.int_at("{list}.size"), at => {
    fields.map(field => reply.json_at("{list}.{at}.{field}")).join(" ")
  })
}

// The fields of every item in a list, as `table_of` gives them, however many pages that takes.
pub fn all_items(path: Str, fields: [Str], limit: Int = 100) -> List<Text> {
  first_page = "{path}{if path.contains("?") { "&" } else { "?" }}limit={limit}"
  var page = owner().get(first_page), items = List<Text>()
  loop {
    expect page.int_at("items.size") <= limit
    items.append(table_of(page, "items", fields))
    next = json.parse(page.body).at("next").opt_text() else return items
    page = owner().get("{first_page}&after={next}")
  }
}

pub fn rupees(paise: Int) -> Text { "{paise / 100}.{(paise % 100).zero_pad(2)}" }

// ## Pieces

// The pieces that are finished, in repair and to be started again, on an order of one line.
pub fn progress_of(order_id: Int) -> Text {
  order = owner().get("/orders/{order_id}")
  names: List<Str> = ["finished", "in_repair", "to_restart"]
  expect table_of(order, "lines", names) == [figures(order, names)]
  figures(order, names)
}

// The pieces that were ordered, finished, canceled and to be started again, on an order of one
// line.
pub fn totals_of(order_id: Int) -> Text {
  order = owner().get("/orders/{order_id}")
  names: List<Str> = ["ordered", "finished", "canceled", "to_restart"]
  expect table_of(order, "lines", names) == [figures(order, names)]
  figures(order, names)
}

// The pieces that are ready for each stage, on an order of one line.
pub fn ready_on(order_id: Int) -> Text {
  table_of(owner().get("/orders/{order_id}"), "lines.0.stages", ["ready"]).join(" ")
}

pub fn carving_counts(order_id: Int = 1) -> Text {
  order = owner().get("/orders/{order_id}")
  table_of(order, "lines.0.stages", ["accepted", "written_off", "spoiled"])[0]
}

// A fault's pieces that are waiting, still out, repaired, written off and released.
pub fn counts_of(fault_id: Int) -> Text {
  fault = owner().get("/faults/{fault_id}")
  figures(fault, ["waiting", "still_out", "repaired", "written_off", "released"])
}

pub fn work_to_send() -> List<Text> { all_items("/work", ["stage", "pieces"]) }

pub fn ready_for_inlay() -> List<Text> {
  table_of(owner().get("/work?stage=inlay"), "items", ["pieces"])
}

pub fn open_orders() -> List<Text> { all_items("/orders?open=true", ["id"]) }

// ## Money

pub fn account_of(artisan_id: Int) -> Reply { owner().get("/artisans/{artisan_id}/account") }

pub fn earned_by(artisan_id: Int) -> Text { account_of(artisan_id).json_at("earned") }

pub fn earnings() -> Text { all_items("/artisans", ["account.earned"]).join(" ") }

pub fn entries_of(artisan_id: Int) -> List<Text> {
  entries = owner().get("/artisans/{artisan_id}/entries")
  table_of(entries, "items", ["kind", "amount", "pieces", "slip_number"])
}
