// Compares what the server shows with the model.

import json
import server/scenarios { Reply }
import /src/model { ModelFault, Verdict, Workshop }
import /src/rules/craft { Craft }
import ./replies { account_of, rupees }
import ./requests { owner }

pub fn range_of(size: Int) -> List<Int> { List.filled_by(size, at => at) }

// The given fields of each item in one of a reply's lists, with spaces between them.
fn table_of(reply: Reply, list: Str, fields: [Str]) -> List<Text> {
  List.filled_by(reply.int_at("{list}.size"), at => {
    fields.map(field => reply.json_at("{list}.{at}.{field}")).join(" ")
  })
}

// The fields of every item in a list, as `table_of` gives them, however many pages that takes.
fn all_items(path: Str, fields: [Str], limit: Int = 100) -> List<Text> {
  first_page = "{path}{if path.contains("?") { "&" } else { "?" }}limit={limit}"
  var page = owner().get(first_page), items = List<Text>()
  loop {
    expect page.int_at("items.size") <= limit
    items.append(table_of(page, "items", fields))
    next = json.parse(page.body).at("next").opt_text() else return items
    page = owner().get("{first_page}&after={next}")
  }
}

// Each artisan and stage with pieces of the line out, in the order of their oldest slips.
fn holders_in(model: Workshop, line: Int) -> List<Text> {
  open_slips = range_of(model.slips.size)
    .filter(index => model.slips[index].line == line and model.still_out(index) > 0)

  open_slips
    .group_by(index => (model.slips[index].artisan, model.slips[index].stage))
    .map(((artisan, stage), held) => {
      craft = json.quote(model.lines[line].stages[stage].craft)
      numbers = json.encode(held.map(index => index + 1))
      "{artisan} {craft} {held.sum(index => model.still_out(index))} {numbers}"
    })
}

fn expect_same_order(model: Workshop, order_id: Int) {
  order = owner().get("/orders/{order_id}")
  own = model.lines.filter(line => line.order_id == order_id)
  expect order.int_at("ordered") == own.sum(line => line.pieces.size)
  expect order.int_at("finished") == own.sum(line => line.finished())
  expect order.int_at("to_restart") == own.sum(line => line.count(:lost))
  expect order.int_at("in_repair") == own.sum(line => model.in_repair(line))
  expect order.int_at("canceled") == own.sum(line => line.count(:canceled))
  expect table_of(order, "lines", ["canceled"]) == own.map(line => "{line.count(:canceled)}")
  expect table_of(order, "lines", ["ordered", "finished", "to_restart", "in_repair"]) == own.map(
    line => "{line.pieces.size} {line.finished()} {line.count(:lost)} {model.in_repair(line)}"
  )

  for at, line in own {
    expect table_of(order, "lines.{at}.stages", ["craft", "rate", "ready", "spoiled"])
      == List.filled_by(line.stages.size, position => {
        stage = line.stages[position]
        counts = "{line.count(:passed(position))} {line.spoiled.count(each => each == position)}"
        "{json.quote(stage.craft)} {rupees(stage.rate)} {counts}"
      })

    index = order.int_at("lines.{at}.id") - 1
    expect table_of(order, "lines.{at}.stages", ["accepted", "written_off", "still_out"])
      == List.filled_by(line.stages.size, position => {
        slips = model.ordinary_slips(index, position)
        totals = Verdict.all.map(verdict => slips.sum(slip => slip.count(verdict)))
        "{totals[0]} {totals[3]} {slips.sum(slip => slip.sent) - totals.sum()}"
      })

    expect table_of(order, "lines.{at}.holders", ["artisan_id", "stage", "pieces", "slips"])
      == holders_in(model, index)
  }
}

pub fn expect_same_books(model: Workshop) {
  for order_id in Set.of(model.lines.map(line => line.order_id)) {
    expect_same_order(model, order_id)
  }

  fields: List<Str> = [
    "line_id", "artisan_id", "rate", "sent", "returned", "written_off", "still_out",
  ]
  expect all_items("/slips", fields) == List.filled_by(model.slips.size, index => {
    slip = model.slips[index]
    returned = slip.count(:accepted) + slip.count(:rework) + slip.count(:unworked)
    counts = "{slip.sent} {returned} {slip.count(:written_off)} {model.still_out(index)}"
    "{slip.line + 1} {slip.artisan} {rupees(slip.rate)} {counts}"
  })

  counts: List<Str> = ["waiting", "still_out", "repaired", "written_off", "released", "canceled"]
  expect all_items("/faults", counts) == List.filled_by(model.faults.size, fault => {
    slips = model.slips.filter(slip => slip.fault == fault)
    booked = [Verdict.accepted, :written_off].map(kind => "{slips.sum(slip => slip.count(kind))}")
    still_out = model.unsettled(fault) - model.waiting(fault)
    ModelFault { released, canceled, .. } = model.faults[fault]
    "{model.waiting(fault)} {still_out} {booked.join(" ")} {released} {canceled}"
  })

  for artisan in 1..=2 {
    account = account_of(artisan)
    expect account.json_at("earned") == rupees(model.earned(artisan))
    expect account.json_at("due") == rupees(max(model.balance(artisan), 0))
    expect account.json_at("advance_outstanding") == rupees(max(-model.balance(artisan), 0))
  }
}

// Tries each list with each of its filters, in short pages.
pub fn expect_same_lists(model: Workshop) {
  for is_open in [true, false] {
    for artisan in 1..=2 {
      for line in 0..model.lines.size {
        wanted = range_of(model.slips.size).filter(index => {
          slip = model.slips[index]
          slip.artisan == artisan and slip.line == line and (model.still_out(index) > 0) == is_open
        })

        path = "/slips?artisan_id={artisan}&line_id={line + 1}&open={is_open}"
        expect all_items(path, ["number"], limit: 7) == wanted.map(index => "{index + 1}")
      }
    }

    for at, line in model.lines {
      for position, stage in line.stages {
        wanted = range_of(model.faults.size).filter(index => {
          fault = model.faults[index]
          fault.line == at and fault.stage == position and (model.unsettled(index) > 0) == is_open
        })

        path = "/faults?line_id={at + 1}&stage={stage.craft}&open={is_open}"
        expect all_items(path, ["id"], limit: 3) == wanted.map(index => "{index + 1}")
      }
    }

    expect all_items("/orders?open={is_open}", ["id"], limit: 1)
      == model.lines.group_by(line => line.order_id).filter_map((id, own) => {
        if own.any(line => line.unfinished() > 0) == is_open { "{id}" } else { none }
      })
  }

  expect all_items("/artisans", ["id", "account.due"], limit: 1)
    == [1, 2].map(artisan => "{artisan} {rupees(max(model.balance(artisan), 0))}")

  work = work_in(model)
  fields: List<Str> = ["order_id", "line_id", "stage", "rate", "pieces"]
  expect all_items("/work", fields, limit: 2) == work
  for craft in Craft.all {
    for order_id in 1..=2 {
      expect all_items("/work?stage={craft}&order_id={order_id}", fields)
        == work.filter(row => row.starts_with("{order_id} ") and row.contains(craft.name))
    }
  }
}

// What's ready to send, by line and then by the name of the craft.
fn work_in(model: Workshop) -> List<Text> {
  var rows = List<Text>()
  for at, line in model.lines {
    for position in range_of(line.stages.size).sorted_by(each => line.stages[each].craft[..]) {
      (stage, ready) = (line.stages[position], line.count(:passed(position)))
      if ready == 0 { continue }
      rows.push("{line.order_id} {at + 1} {json.quote(stage.craft)} {rupees(stage.rate)} {ready}")
    }
  }

  rows
}

pub fn expect_same_history(model: Workshop) {
  verdict_names = Verdict.all.map(verdict => verdict.name)
  for index, slip in model.slips {
    shown = owner().get("/slips/{index + 1}")
    expect shown.text_at("stage") == model.lines[slip.line].stages[slip.stage].craft
    expect json.parse(shown.body).at("rework_of").opt_int() == slip.rework_of.map(at => at + 1)
    expect json.parse(shown.body).at("fault_id").opt_int() == slip.fault.map(at => at + 1)
    expect Verdict.all.all(verdict => shown.int_at(verdict.name) == slip.count(verdict))
    expect all_items("/slips/{index + 1}/returns", verdict_names, limit: 2) == slip.returns.map(
      verdicts => Verdict.all.map(kind => "{verdicts.count(each => each == kind)}").join(" ")
    )

    expect all_items("/slips/{index + 1}/corrections", ["accepted", "written_off"], limit: 1)
      == slip.corrections.map(verdicts => {
        accepted = verdicts.count(each => each == :accepted)
        "{accepted} {verdicts.size - accepted}"
      })
  }

  for at, line in model.lines {
    expect all_items("/lines/{at + 1}/adjustments", ["kind", "pieces"], limit: 2)
      == line.adjustments.map(((kind, pieces)) => "{json.quote(kind)} {pieces}")
  }

  for artisan in 1..=2 {
    expect all_items("/artisans/{artisan}/entries", ["kind", "amount"], limit: 7)
      == model.entries
        .filter(entry => entry.artisan == artisan)
        .map(entry => "{json.quote(entry.kind)} {rupees(entry.amount)}")
    expect ["advanced", "repaid", "paid"].map(name => account_of(artisan).json_at(name))
      == [
        model.total(artisan, "advance"),
        model.total(artisan, "repayment"),
        model.paid(artisan),
      ].map(paise => rupees(paise))
  }
}
