// Random steps, each of which is taken on both the server and the model.

import json
import random
import server/scenarios { Reply }
import /src/model { ModelFault, ModelLine, Verdict, Workshop }
import /src/rules/craft { Craft }
import ./model_checks { range_of }
import ./replies { is_refused, rupees }
import ./requests {
  TypedRate, bring_back, bring_back_unmatched, cancel, correct, correct_spoilage, hand_over,
  release, restart, send, send_for_repair, set_aside, spoil,
}

pub fn crafts_of(line: ModelLine) -> List<Craft> {
  line.stages.map(stage => {
    Craft.from_name(stage.craft) else panic("the model's crafts are the server's")
  })
}

pub fn typed_rate(paise: Int) -> TypedRate { TypedRate.units(10 * paise) }

// Half are accepted, so that pieces get as far as the last stage.
fn draw_verdicts(count: Int, edit rng: random.Rng) -> List<Verdict> {
  var verdicts = List<Verdict>()
  for _ in 0..count { verdicts.push(Verdict.all[max(rng.below(6) - 2, 0)]) }
  verdicts
}

fn counts_in(verdicts: [Verdict]) -> json.Writer {
  var counts = json.object()
  for kind in Verdict.all {
    counts = counts.put(kind.name, verdicts.count(each => each == kind))
  }

  counts
}

// Takes one random step on both the server and the model. Returns the server's reply, and whether
// the model allowed it. Both artisans do every craft.
pub fn take_step(edit model: Workshop, edit rng: random.Rng) -> (Reply, Bool) {
  line = rng.below(model.lines.size)
  line_id = line + 1

  // The stage is usually one that some piece is waiting for, or most steps would be refused.
  craft = if rng.choice(model.lines[line].pieces) is some(:passed(next))
      and model.lines[line].stages.get(next) is some(stage) {
    Craft.from_name(stage.craft) else panic("the model's crafts are the server's")
  } else {
    Craft.all[rng.below(3)]
  }

  (artisan, count) = (1 + rng.below(2), 1 + rng.below(3))
  paise = 1 + rng.below(20_000)

  verdicts = draw_verdicts(count, edit rng)
  counts = counts_in(verdicts)
  open_slips = model.lines[line].pieces.filter_map(place => if place is :on_slip(index) {
    index
  } else {
    none
  })

  match rng.below(20) {
    0..=5 => (send(artisan, craft, count, line_id), model.send(line, craft.name, artisan, count))
    6 => (
      send(artisan, craft, count, line_id, rate: 7),
      model.send(line, craft.name, artisan, count, agreed_rate: 700),
    )
    7..=11 if rng.choice(open_slips) is some(index) => {
      (bring_back(index + 1, counts.finish()), model.bring_back(index, verdicts))
    }
    7..=14 => return_by_stage(edit model, line, craft, artisan, verdicts)
    15 => (spoil(craft, count, line_id), model.lines[line].spoil(craft.name, count))
    16 => (restart(count, line_id), model.lines[line].restart(count))
    17 => (hand_over(artisan, "advances", rupees(paise)), model.advance(artisan, paise))
    18 => (hand_over(artisan, "repayments", rupees(paise)), model.repay(artisan, paise))
    else => (hand_over(artisan, "payments", rupees(paise)), model.pay(artisan, paise))
  }
}

// Like `take_step`, but it returns pieces with neither a slip number nor a fault.
fn return_by_stage(
  edit model: Workshop,
  line: Int,
  craft: Craft,
  artisan: Int,
  verdicts: [Verdict],
) -> (Reply, Bool) {
  reply = bring_back_unmatched(artisan, line + 1, craft, counts_in(verdicts).finish())
  expect is_refused(reply, "holds_repairs") == model.holds_repairs(line, craft.name, artisan)
  (reply, model.bring_back_unmatched(line, craft.name, artisan, verdicts))
}

// Like `take_step`, but it corrects spoilage, usually after a stage that has some.
fn take_spoilage_correction(edit model: Workshop, edit rng: random.Rng) -> (Reply, Bool) {
  (line, count) = (rng.below(model.lines.size), [1, 1, 2, 3][rng.below(4)])
  crafts = crafts_of(model.lines[line])

  // There's seldom any to correct, so this often books some first.
  if rng.choice(model.lines[line].pieces) is some(:passed(next))
      and crafts.get(next - 1) is some(done) {
    expect spoil(done, 1, line + 1).status() == 201 and model.lines[line].spoil(done.name, 1)
  }

  spoiled = model.lines[line].spoiled.map(stage => crafts[stage])
  craft = rng.choice(spoiled + [Craft.all[rng.below(3)]]) else panic("it isn't empty")
  reply = correct_spoilage(craft, count, line + 1)
  refusal = model.lines[line].correct_spoilage(craft.name, count)
  if refusal is some(code) { expect is_refused(reply, code) }
  (reply, refusal is none)
}

// Like `take_step`, but it corrects a slip, a payment or spoilage.
pub fn take_correction(edit model: Workshop, edit rng: random.Rng) -> (Reply, Bool) {
  if rng.below(4) == 0 { return take_spoilage_correction(edit model, edit rng) }
  if rng.below(4) == 0 {
    (artisan, paise) = (1 + rng.below(2), 1 + rng.below(20_000))
    reply = hand_over(artisan, "payment-corrections", rupees(paise))
    return (reply, model.correct_payment(artisan, paise))
  }

  correct_one_of(range_of(model.slips.size), edit model, edit rng)
}

fn correct_one_of(slips: [Int], edit model: Workshop, edit rng: random.Rng) -> (Reply, Bool) {
  (accepted, written_off) = [(1, 0), (1, 0), (2, 0), (0, 1), (0, 1), (1, 1)][rng.below(6)]

  // The slip usually has those pieces, or most corrections would get the first refusal.
  booked = slips.filter(at => {
    slip = model.slips[at]
    slip.count(:accepted) >= accepted and slip.count(:written_off) >= written_off
  })

  index = rng.choice(booked + [slips[rng.below(slips.size)]]) else panic("it isn't empty")
  body = json.object().put("accepted", accepted).put("written_off", written_off).finish()
  (correct(index + 1, body), model.correct(index, accepted, written_off))
}

// Like `take_step`, but it finds a fault in a piece that's in the workshop.
fn find_fault(edit model: Workshop, edit rng: random.Rng) -> (Reply, Bool) {
  // Only a line with several stages can redo one, so this takes the longer of two.
  line = [rng.below(model.lines.size), rng.below(model.lines.size)].max_by(
    at => model.lines[at].stages.size
  ) else panic("it isn't empty")
  count = 1 + rng.below(2)

  // Pieces pile up on slips, so this often has one accepted instead.
  if rng.choice(model.lines[line].pieces) is some(:on_slip(index)) {
    return (bring_back(index + 1, `{"accepted":1}`), model.bring_back(index, [:accepted]))
  }

  crafts = crafts_of(model.lines[line])

  // The stages are usually in order, and some piece is usually there.
  occupied = range_of(crafts.size).filter(at => model.lines[line].count(:passed(at + 1)) > 0)
  after = occupied.last() else rng.below(crafts.size)
  (stage, redo_from): (Craft, Craft?) = match rng.below(8) {
    0 => (Craft.all[rng.below(3)], some(Craft.all[rng.below(3)]))
    1..=5 if after > 0 => {
      redo = 1 + rng.below(after)
      (crafts[rng.below(redo)], some(crafts[redo]))
    }
    else => (crafts[rng.below(after + 1)], none)
  }

  (
    set_aside(count, crafts[after], stage, redo_from, line + 1),
    model.set_aside(
      line,
      count,
      crafts[after].name,
      stage.name,
      redo_from.map(craft => craft.name),
    ),
  )
}

// Like `take_step`, but it corrects a repair, finds a fault, or moves an open one's pieces.
pub fn take_repair_step(edit model: Workshop, edit rng: random.Rng) -> (Reply, Bool) {
  repairs = range_of(model.slips.size).filter(at => model.slips[at].fault is not none)
  if repairs.size > 0 and rng.below(6) == 0 { return correct_one_of(repairs, edit model, edit rng) }

  open_faults = range_of(model.faults.size).filter(fault => model.unsettled(fault) > 0)
  if rng.below(open_faults.size + 2) < 2 { return find_fault(edit model, edit rng) }

  fault = rng.choice(open_faults) else panic("it isn't empty")
  (artisan, count) = (1 + rng.below(2), 1 + rng.below(2))
  match rng.below(8) {
    0..=1 => (release(fault + 1, count), model.release(fault, count))
    2..=6 if model.waiting(fault) > 0 => {
      rate = if rng.below(2) == 0 { some(700 * rng.below(2)) } else { none }
      (
        send_for_repair(fault + 1, artisan, count, rate.map(paise => typed_rate(paise))),
        model.send_for_repair(fault, artisan, count, rate),
      )
    }
    else => {
      ModelFault { line, stage, .. } = model.faults[fault]
      (craft, verdicts) = (crafts_of(model.lines[line])[stage], draw_verdicts(count, edit rng))
      (
        bring_back_unmatched(artisan, line + 1, craft, counts_in(verdicts).finish(), fault + 1),
        model.bring_back_unmatched(line, craft.name, artisan, verdicts, fault),
      )
    }
  }
}

// Like `take_step`, but it cancels pieces. Nothing brings them back, so it usually asks for few.
pub fn take_cancellation(edit model: Workshop, edit rng: random.Rng) -> (Reply, Bool) {
  line = rng.below(model.lines.size)
  unfinished = model.lines[line].unfinished()
  count = [1, 1, 2, 3, max(unfinished, 1), unfinished + 1][rng.below(6)]
  (reply, is_allowed) = (cancel(count, line + 1), model.lines[line].cancel(count))
  if not is_allowed {
    expect is_refused(
      reply,
      if count > unfinished { "more_than_unfinished" } else { "not_in_workshop" },
    )
  }

  (reply, is_allowed)
}

// Like `take_cancellation`, but it names a fault, which usually has pieces waiting.
pub fn take_faulty_cancellation(edit model: Workshop, edit rng: random.Rng) -> (Reply, Bool) {
  with_waiting = range_of(model.faults.size).filter(fault => model.waiting(fault) > 0)
  fault = rng.choice(with_waiting) else rng.below(model.faults.size)
  count = [1, 1, max(model.waiting(fault), 1), model.waiting(fault) + 1][rng.below(4)]
  reply = cancel(count, model.faults[fault].line + 1, fault + 1)
  expect reply.status() == 201 or is_refused(reply, "not_ready")
  (reply, model.cancel_faulty(fault, count))
}
