// Long random runs, in which the server has to agree with the plain workshop in src/model.tests.

import keys
import random
import server/scenarios
import /src/model { ModelLine, ModelStage, Workshop }
import /src/rules/craft { Craft }
import ./helpers/model_checks { expect_same_books, expect_same_history, expect_same_lists }
import ./helpers/model_steps {
  Step, cancel_faulty_pieces, cancel_sound_pieces, correct_something, crafts_of, do_ordinary_work,
  do_repair_work, one_in, typed_rate,
}
import ./helpers/requests { NewLine, add_artisan, place_order }
import ./helpers/setups { test_keys, with_server }

with scenarios
with Keys, keys.KeyChecks = test_keys()

test "the server agrees with a workshop that follows each piece of one line" {
  set_time_limit(5m)
  var rng = random.new(each(1, 2, 3, 4, 5, 6))
  stages = [("carving", 15_000), ("inlay", 8_050), ("polishing", 4_000)].map(
    ((craft, rate)) => ModelStage { craft, rate }
  )

  line = ModelLine { order_id: 1, stages, pieces: List.filled(10, :passed(0)) }
  compare_with_model([line], edit rng, ordinary_steps: 300)
}

test "the server agrees with a workshop that follows each piece of several orders" {
  set_time_limit(5m)
  var rng = random.new(each(1, 2, 3, 4, 5, 6)), lines = List<ModelLine>()
  for (order_id, stage_count) in [(1, 3), (1, 1), (2, 2), (2, 3)] {
    // There are few rates, so that slips of different lines often have the same one.
    var stages =
      Craft.all.map(craft => ModelStage { craft: craft.name, rate: 4_025 * rng.below(3) })
    rng.shuffle(edit stages)
    stages.truncate(stage_count)
    lines.push(ModelLine { order_id, stages, pieces: List.filled(5 + rng.below(4), :passed(0)) })
  }

  compare_with_model(lines, edit rng, ordinary_steps: 600)
}

// A run begins with ordinary work alone. Corrections, faults and cancellations pull pieces back, so
// they join in one after another, this many steps after that has got pieces to the last stage.
const corrections_begin = 0
const repairs_begin = 150
const faulty_cancellations_begin = 400
const sound_cancellations_begin = 450
const run_ends = 650

// Trying every filter of every list is slow, so it's done once in this many steps.
const steps_between_lists = 100

fn compare_with_model(lines: [ModelLine], edit rng: random.Rng, ordinary_steps: Int) {
  with_server(() => {
    for name in ["Ramesh", "Suresh"] { _ = add_artisan(name, Craft.all) }
    for _, own in lines.group_by(line => line.order_id) {
      expect place_order(own.map(line => as_ordered(line))).status() == 201
    }

    var model = Workshop { lines }
    for taken in 0..ordinary_steps + run_ends {
      if taken == ordinary_steps {
        expect model.slips.any(slip => slip.stage == 2 and slip.count(:accepted) > 0)
      }

      step = take_step(taken - ordinary_steps, edit model, edit rng)
      expect step.reply.status() == if step.is_allowed { 201 } else { 409 }
      if step.is_allowed { expect_same_books(model) }
      if taken % steps_between_lists == steps_between_lists / 2 { expect_same_lists(model) }
    }

    expect_same_books(model)
    expect_same_lists(model)
    expect_same_history(model)
    expect_rare_steps_were_taken(model)
  })
}

// `at` counts from the end of the ordinary steps, so it's negative during those.
fn take_step(at: Int, edit model: Workshop, edit rng: random.Rng) -> Step {
  if at >= sound_cancellations_begin and one_in(10, edit rng) {
    cancel_sound_pieces(edit model, edit rng)
  } else if at >= faulty_cancellations_begin and one_in(12, edit rng) {
    cancel_faulty_pieces(edit model, edit rng)
  } else if at >= repairs_begin and not one_in(3, edit rng) {
    do_repair_work(edit model, edit rng)
  } else if at >= corrections_begin and one_in(3, edit rng) {
    correct_something(edit model, edit rng)
  } else {
    do_ordinary_work(edit model, edit rng)
  }
}

// A run in which these were always refused would agree with the model, and show little.
fn expect_rare_steps_were_taken(model: Workshop) {
  for kind in ["earning_correction", "payment_correction"] {
    expect model.entries.any(entry => entry.kind == kind)
  }

  expect model.faults.any(fault => fault.released > 0)
  expect model.faults.any(fault => fault.canceled > 0)
  expect model.lines.any(line => line.adjustments.any(((kind, _)) => kind == "spoilage_correction"))
  expect model.lines.sum(line => line.count(:canceled)) > model.faults.sum(fault => fault.canceled)
  expect model.slips.any(slip => slip.fault is not none and slip.corrections.size > 0)
  expect model.slips.any(slip => {
    fault = model.faults[slip.fault else return false]
    fault.repaired != fault.found and slip.returns.any(verdicts => verdicts.has(:accepted))
  })
}

fn as_ordered(line: ModelLine) -> NewLine {
  crafts = crafts_of(line)
  stages = List.filled_by(crafts.size, at => (crafts[at], typed_rate(line.stages[at].rate)))
  NewLine("panel", line.pieces.size, stages)
}
