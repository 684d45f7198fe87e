// Compares what the server shows with the model.

import json
import /src/model { ModelLine, Verdict, Workshop }
import /src/rules/craft { Craft }
import ./replies { account_of, expect_fields, expect_items, expect_list, rupees }
import ./requests { owner }

pub fn range_of(size: Int) -> List<Int> { List.filled_by(size, at => at) }

// ## The books as they stand

pub fn expect_same_books(model: Workshop) {
  for order_id in Set.of(model.lines.map(line => line.order_id)) {
    expect_same_order(model, order_id)
  }

  expect_list("/slips", List.filled_by(model.slips.size, index => slip_in(model, index)))
  expect_list("/faults", List.filled_by(model.faults.size, fault => fault_in(model, fault)))
  for artisan in 1..=2 {
    account = account_of(artisan)
    expect account.json_at("earned") == rupees(model.earned(artisan))
    expect account.json_at("due") == rupees(max(model.balance(artisan), 0))
    expect account.json_at("advance_outstanding") == rupees(max(-model.balance(artisan), 0))
  }
}

fn expect_same_order(model: Workshop, order_id: Int) {
  order = owner().get("/orders/{order_id}")
  own = model.lines.filter(line => line.order_id == order_id)
  expect_fields(order, totals_in(model, own))
  expect_items(order, "lines", own.map(line => totals_in(model, [line])))
  for at, line in own {
    index = order.int_at("lines.{at}.id") - 1
    stages = List.filled_by(line.stages.size, position => stage_in(model, index, position))
    expect model.lines[index] == line
    expect_items(order, "lines.{at}.stages", stages)
    expect_items(order, "lines.{at}.holders", holders_in(model, index))
  }
}

fn totals_in(model: Workshop, lines: [ModelLine]) -> Text {
  [
    "ordered: {lines.sum(line => line.pieces.size)}",
    "finished: {lines.sum(line => line.finished())}",
    "to_restart: {lines.sum(line => line.count(:lost))}",
    "in_repair: {lines.sum(line => model.in_repair(line))}",
    "canceled: {lines.sum(line => line.count(:canceled))}",
  ].join(", ")
}

fn stage_in(model: Workshop, index: Int, position: Int) -> Text {
  line = model.lines[index]
  slips = model.ordinary_slips(index, position)
  [
    "craft: {json.quote(line.stages[position].craft)}",
    "rate: {rupees(line.stages[position].rate)}",
    "ready: {line.count(:passed(position))}",
    "spoiled: {line.spoiled.count(each => each == position)}",
    "accepted: {slips.sum(slip => slip.count(:accepted))}",
    "written_off: {slips.sum(slip => slip.count(:written_off))}",
    "still_out: {slips.sum(slip => slip.sent - Verdict.all.sum(verdict => slip.count(verdict)))}",
  ].join(", ")
}

// Each artisan and stage with pieces of the line out, in the order of their oldest slips.
fn holders_in(model: Workshop, line: Int) -> List<Text> {
  open_slips = range_of(model.slips.size)
    .filter(index => model.slips[index].line == line and model.still_out(index) > 0)

  open_slips
    .group_by(index => (model.slips[index].artisan, model.slips[index].stage))
    .map(((artisan, stage), held) => {
      craft = json.quote(model.lines[line].stages[stage].craft)
      pieces = held.sum(index => model.still_out(index))
      numbers = json.encode(held.map(index => index + 1))
      "artisan_id: {artisan}, stage: {craft}, pieces: {pieces}, slips: {numbers}"
    })
}

fn slip_in(model: Workshop, index: Int) -> Text {
  slip = model.slips[index]
  [
    "line_id: {slip.line + 1}",
    "artisan_id: {slip.artisan}",
    "rate: {rupees(slip.rate)}",
    "sent: {slip.sent}",
    "returned: {slip.count(:accepted) + slip.count(:rework) + slip.count(:unworked)}",
    "written_off: {slip.count(:written_off)}",
    "still_out: {model.still_out(index)}",
  ].join(", ")
}

fn fault_in(model: Workshop, fault: Int) -> Text {
  slips = model.slips.filter(slip => slip.fault == fault)
  [
    "waiting: {model.waiting(fault)}",
    "still_out: {model.unsettled(fault) - model.waiting(fault)}",
    "repaired: {slips.sum(slip => slip.count(:accepted))}",
    "written_off: {slips.sum(slip => slip.count(:written_off))}",
    "released: {model.faults[fault].released}",
    "canceled: {model.faults[fault].canceled}",
  ].join(", ")
}

// ## Lists

// Tries each list with each of its filters, in short pages.
pub fn expect_same_lists(model: Workshop) {
  for is_open in [true, false] {
    for artisan in 1..=2 {
      for line in 0..model.lines.size {
        wanted = range_of(model.slips.size).filter(index => {
          slip = model.slips[index]
          slip.artisan == artisan and slip.line == line and (model.still_out(index) > 0) == is_open
        })

        path = "/slips?artisan_id={artisan}&line_id={line + 1}&open={is_open}"
        expect_list(path, wanted.map(index => "number: {index + 1}"), limit: 7)
      }
    }

    for at, line in model.lines {
      for position, stage in line.stages {
        wanted = range_of(model.faults.size).filter(index => {
          fault = model.faults[index]
          fault.line == at and fault.stage == position and (model.unsettled(index) > 0) == is_open
        })

        path = "/faults?line_id={at + 1}&stage={stage.craft}&open={is_open}"
        expect_list(path, wanted.map(index => "id: {index + 1}"), limit: 3)
      }
    }

    orders = model.lines.group_by(line => line.order_id).filter_map((id, own) => {
      if own.any(line => line.unfinished() > 0) == is_open { "id: {id}" } else { none }
    })

    expect_list("/orders?open={is_open}", orders, limit: 1)
  }

  dues = [1, 2].map(id => "id: {id}, account.due: {rupees(max(model.balance(id), 0))}")
  expect_list("/artisans", dues, limit: 1)

  work = work_in(model)
  expect_list("/work", work, limit: 2)
  for craft in Craft.all {
    for order_id in 1..=2 {
      wanted =
        work.filter(row => row.starts_with("order_id: {order_id},") and row.contains(craft.name))
      expect_list("/work?stage={craft}&order_id={order_id}", wanted)
    }
  }
}

// What's ready to send, by line and then by the name of the craft.
fn work_in(model: Workshop) -> List<Text> {
  var rows = List<Text>()
  for at, line in model.lines {
    for position in range_of(line.stages.size).sorted_by(each => line.stages[each].craft[..]) {
      (stage, ready) = (line.stages[position], line.count(:passed(position)))
      if ready == 0 { continue }
      terms = "stage: {json.quote(stage.craft)}, rate: {rupees(stage.rate)}"
      rows.push("order_id: {line.order_id}, line_id: {at + 1}, {terms}, pieces: {ready}")
    }
  }

  rows
}

// ## History

pub fn expect_same_history(model: Workshop) {
  for index, slip in model.slips {
    shown = owner().get("/slips/{index + 1}")
    expect shown.text_at("stage") == model.lines[slip.line].stages[slip.stage].craft
    expect json.parse(shown.body).at("rework_of").opt_int() == slip.rework_of.map(at => at + 1)
    expect json.parse(shown.body).at("fault_id").opt_int() == slip.fault.map(at => at + 1)
    expect Verdict.all.all(verdict => shown.int_at(verdict.name) == slip.count(verdict))

    returns = slip.returns.map(verdicts => tally(verdicts, Verdict.all))
    corrections = slip.corrections.map(verdicts => tally(verdicts, [:accepted, :written_off]))
    expect_list("/slips/{index + 1}/returns", returns, limit: 2)
    expect_list("/slips/{index + 1}/corrections", corrections, limit: 1)
  }

  for at, line in model.lines {
    wanted = line.adjustments.map(((kind, pieces)) => "kind: {json.quote(kind)}, pieces: {pieces}")
    expect_list("/lines/{at + 1}/adjustments", wanted, limit: 2)
  }

  for artisan in 1..=2 {
    entries = model.entries
      .filter(entry => entry.artisan == artisan)
      .map(entry => "kind: {json.quote(entry.kind)}, amount: {rupees(entry.amount)}")
    expect_list("/artisans/{artisan}/entries", entries, limit: 7)

    account = account_of(artisan)
    expect account.json_at("advanced") == rupees(model.total(artisan, "advance"))
    expect account.json_at("repaid") == rupees(model.total(artisan, "repayment"))
    expect account.json_at("paid") == rupees(model.paid(artisan))
  }
}

fn tally(verdicts: [Verdict], kinds: [Verdict]) -> Text {
  kinds.map(kind => "{kind.name}: {verdicts.count(each => each == kind)}").join(", ")
}
