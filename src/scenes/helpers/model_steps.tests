// Random steps. A function here that returns a `Step` sends a request to the server, and does the
// same to the model. The model counts from 0, so an id is one more than its index. Artisans 1 and 2
// both do every craft.

import json
import random
import server/scenarios { Reply }
import /src/model { ModelFault, ModelLine, Verdict, Workshop }
import /src/rules/craft { Craft }
import ./model_checks { range_of }
import ./replies { is_refused, rupees }
import ./requests {
  TypedRate, bring_back, bring_back_unmatched, cancel, correct, correct_spoilage, hand_over,
  release, restart, send, send_for_repair, set_aside, spoil,
}

// The server's reply, and whether the model allowed the same request.
pub data Step { reply: Reply, is_allowed: Bool }

pub fn Step.new(take reply: Reply, is_allowed: Bool) -> Step { Step { reply, is_allowed } }

pub fn one_in(chances: Int, edit rng: random.Rng) -> Bool { rng.below(chances) == 0 }

pub fn crafts_of(line: ModelLine) -> List<Craft> {
  line.stages.map(stage => {
    Craft.from_name(stage.craft) else panic("the model's crafts are the server's")
  })
}

pub fn typed_rate(paise: Int) -> TypedRate { TypedRate.units(10 * paise) }

fn draw_artisan(edit rng: random.Rng) -> Int { 1 + rng.below(2) }
fn draw_craft(edit rng: random.Rng) -> Craft { Craft.all[rng.below(3)] }
fn draw_paise(edit rng: random.Rng) -> Int { 1 + rng.below(20_000) }

// Half are accepted, so that pieces get as far as the last stage.
fn draw_verdicts(count: Int, edit rng: random.Rng) -> List<Verdict> {
  var verdicts = List<Verdict>()
  for _ in 0..count { verdicts.push(Verdict.all[max(rng.below(6) - 2, 0)]) }
  verdicts
}

fn outcome_of(verdicts: [Verdict]) -> Text {
  var counts = json.object()
  for kind in Verdict.all {
    counts = counts.put(kind.name, verdicts.count(each => each == kind))
  }

  counts.finish()
}

// ## Ordinary work

// Sends, returns, spoils or restarts pieces, or hands over cash.
pub fn do_ordinary_work(edit model: Workshop, edit rng: random.Rng) -> Step {
  line = rng.below(model.lines.size)
  line_id = line + 1

  // The stage is usually one that some piece is waiting for, or most steps would be refused.
  craft = if rng.choice(model.lines[line].pieces) is some(:passed(next))
      and crafts_of(model.lines[line]).get(next) is some(awaited) {
    awaited
  } else {
    draw_craft(edit rng)
  }

  (artisan, count, paise) = (draw_artisan(edit rng), 1 + rng.below(3), draw_paise(edit rng))
  verdicts = draw_verdicts(count, edit rng)
  open_slips = model.lines[line].pieces.filter_map(place => if place is :on_slip(index) {
    index
  } else {
    none
  })

  match rng.below(20) {
    0..=5 =>
      Step(send(artisan, craft, count, line_id), model.send(line, craft.name, artisan, count))
    6 => Step(
      send(artisan, craft, count, line_id, rate: 7),
      model.send(line, craft.name, artisan, count, agreed_rate: 700),
    )
    7..=11 if rng.choice(open_slips) is some(index) => return_on_slip(edit model, index, verdicts)
    7..=14 => return_by_stage(edit model, line, craft, artisan, verdicts)
    15 => Step(spoil(craft, count, line_id), model.lines[line].spoil(craft.name, count))
    16 => Step(restart(count, line_id), model.lines[line].restart(count))
    17 => Step(hand_over(artisan, "advances", rupees(paise)), model.advance(artisan, paise))
    18 => Step(hand_over(artisan, "repayments", rupees(paise)), model.repay(artisan, paise))
    else => Step(hand_over(artisan, "payments", rupees(paise)), model.pay(artisan, paise))
  }
}

fn return_on_slip(edit model: Workshop, index: Int, verdicts: [Verdict]) -> Step {
  Step(bring_back(index + 1, outcome_of(verdicts)), model.bring_back(index, verdicts))
}

// Names neither a slip nor a fault.
fn return_by_stage(
  edit model: Workshop,
  line: Int,
  craft: Craft,
  artisan: Int,
  verdicts: [Verdict],
) -> Step {
  reply = bring_back_unmatched(artisan, line + 1, craft, outcome_of(verdicts))
  expect is_refused(reply, "holds_repairs") == model.holds_repairs(line, craft.name, artisan)
  Step(reply, model.bring_back_unmatched(line, craft.name, artisan, verdicts))
}

// ## Corrections

// Corrects spoilage, a payment or a slip.
pub fn correct_something(edit model: Workshop, edit rng: random.Rng) -> Step {
  if one_in(4, edit rng) { return spoil_and_correct(edit model, edit rng) }
  if one_in(4, edit rng) {
    (artisan, paise) = (draw_artisan(edit rng), draw_paise(edit rng))
    reply = hand_over(artisan, "payment-corrections", rupees(paise))
    return Step(reply, model.correct_payment(artisan, paise))
  }

  correct_one_of(range_of(model.slips.size), edit model, edit rng)
}

// There's seldom any spoilage to correct, so this often books some first.
fn spoil_and_correct(edit model: Workshop, edit rng: random.Rng) -> Step {
  (line, count) = (rng.below(model.lines.size), [1, 1, 2, 3][rng.below(4)])
  crafts = crafts_of(model.lines[line])
  if rng.choice(model.lines[line].pieces) is some(:passed(next))
      and crafts.get(next - 1) is some(done) {
    expect spoil(done, 1, line + 1).status() == 201 and model.lines[line].spoil(done.name, 1)
  }

  // The stage is usually one that has some.
  spoiled = model.lines[line].spoiled.map(stage => crafts[stage])
  craft = rng.choice(spoiled + [draw_craft(edit rng)]) else panic("it isn't empty")
  reply = correct_spoilage(craft, count, line + 1)
  if model.lines[line].why_spoilage_stays(craft.name, count) is some(code) {
    expect is_refused(reply, code)
  }

  Step(reply, model.lines[line].correct_spoilage(craft.name, count))
}

fn correct_one_of(slips: [Int], edit model: Workshop, edit rng: random.Rng) -> Step {
  (accepted, written_off) = [(1, 0), (1, 0), (2, 0), (0, 1), (0, 1), (1, 1)][rng.below(6)]

  // The slip usually has those pieces, or most corrections would get the first refusal.
  booked = slips.filter(at => {
    slip = model.slips[at]
    slip.count(:accepted) >= accepted and slip.count(:written_off) >= written_off
  })

  index = rng.choice(booked + [slips[rng.below(slips.size)]]) else panic("it isn't empty")
  body = json.object().put("accepted", accepted).put("written_off", written_off).finish()
  Step(correct(index + 1, body), model.correct(index, accepted, written_off))
}

// ## Faults

// Corrects a repair, moves an open fault's pieces, or works toward a new fault.
pub fn do_repair_work(edit model: Workshop, edit rng: random.Rng) -> Step {
  repairs = range_of(model.slips.size).filter(at => model.slips[at].fault is not none)
  if repairs.size > 0 and one_in(6, edit rng) {
    return correct_one_of(repairs, edit model, edit rng)
  }

  // The more faults are open, the less often another is found.
  open_faults = range_of(model.faults.size).filter(fault => model.unsettled(fault) > 0)
  if rng.below(open_faults.size + 2) < 2 { return accept_or_find_fault(edit model, edit rng) }

  fault = rng.choice(open_faults) else panic("it isn't empty")
  move_faulty_pieces(fault, edit model, edit rng)
}

// Pieces pile up on slips, where no fault can be found. So this draws a piece, and if it's out, has
// it accepted instead.
fn accept_or_find_fault(edit model: Workshop, edit rng: random.Rng) -> Step {
  // Only a line with several stages can redo one, so this takes the longer of two.
  line = [rng.below(model.lines.size), rng.below(model.lines.size)].max_by(
    at => model.lines[at].stages.size
  ) else panic("it isn't empty")

  count = 1 + rng.below(2)
  if rng.choice(model.lines[line].pieces) is some(:on_slip(index)) {
    return_on_slip(edit model, index, [:accepted])
  } else {
    find_fault(line, count, edit model, edit rng)
  }
}

// The stages are usually in order, and some piece is usually there.
fn find_fault(line: Int, count: Int, edit model: Workshop, edit rng: random.Rng) -> Step {
  crafts = crafts_of(model.lines[line])
  occupied = range_of(crafts.size).filter(at => model.lines[line].count(:passed(at + 1)) > 0)
  after = occupied.last() else rng.below(crafts.size)
  (stage, redo_from): (Craft, Craft?) = match rng.below(8) {
    0 => (draw_craft(edit rng), some(draw_craft(edit rng)))
    1..=5 if after > 0 => {
      redo = 1 + rng.below(after)
      (crafts[rng.below(redo)], some(crafts[redo]))
    }
    else => (crafts[rng.below(after + 1)], none)
  }

  redo_name = redo_from.map(craft => craft.name)
  Step(
    set_aside(count, crafts[after], stage, redo_from, line + 1),
    model.set_aside(line, count, crafts[after].name, stage.name, redo_name),
  )
}

// Releases them, sends them for repair, or returns them by their fault.
fn move_faulty_pieces(fault: Int, edit model: Workshop, edit rng: random.Rng) -> Step {
  (artisan, count) = (draw_artisan(edit rng), 1 + rng.below(2))
  match rng.below(8) {
    0..=1 => Step(release(fault + 1, count), model.release(fault, count))
    2..=6 if model.waiting(fault) > 0 => {
      rate = if one_in(2, edit rng) { some(700 * rng.below(2)) } else { none }
      Step(
        send_for_repair(fault + 1, artisan, count, rate.map(paise => typed_rate(paise))),
        model.send_for_repair(fault, artisan, count, rate),
      )
    }
    else => {
      ModelFault { line, stage, .. } = model.faults[fault]
      (craft, verdicts) = (crafts_of(model.lines[line])[stage], draw_verdicts(count, edit rng))
      Step(
        bring_back_unmatched(artisan, line + 1, craft, outcome_of(verdicts), fault + 1),
        model.bring_back_unmatched(line, craft.name, artisan, verdicts, fault),
      )
    }
  }
}

// ## Cancellations

// Nothing brings canceled pieces back, so this usually asks for few.
pub fn cancel_sound_pieces(edit model: Workshop, edit rng: random.Rng) -> Step {
  line = rng.below(model.lines.size)
  unfinished = model.lines[line].unfinished()
  count = [1, 1, 2, 3, max(unfinished, 1), unfinished + 1][rng.below(6)]
  step = Step(cancel(count, line + 1), model.lines[line].cancel(count))
  code = if count > unfinished { "more_than_unfinished" } else { "not_in_workshop" }
  expect step.is_allowed or is_refused(step.reply, code)
  step
}

// The fault usually has pieces waiting.
pub fn cancel_faulty_pieces(edit model: Workshop, edit rng: random.Rng) -> Step {
  with_waiting = range_of(model.faults.size).filter(fault => model.waiting(fault) > 0)
  fault = rng.choice(with_waiting) else rng.below(model.faults.size)
  count = [1, 1, max(model.waiting(fault), 1), model.waiting(fault) + 1][rng.below(4)]
  reply = cancel(count, model.faults[fault].line + 1, fault + 1)
  expect reply.status() == 201 or is_refused(reply, "not_ready")
  Step(reply, model.cancel_faulty(fault, count))
}
