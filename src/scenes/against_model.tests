// Long random runs, in which the server has to agree with the plain workshop in src/model.tests.

import keys
import random
import server/scenarios
import /src/model { ModelLine, ModelStage, Workshop }
import /src/rules/craft { Craft }
import ./helpers/model_checks { expect_same_books, expect_same_history, expect_same_lists }
import ./helpers/model_steps {
  crafts_of, take_cancellation, take_correction, take_faulty_cancellation, take_repair_step,
  take_step, typed_rate,
}
import ./helpers/requests { NewLine, add_artisan, place_order }
import ./helpers/setups { test_keys, with_server }

with scenarios
with Keys, keys.KeyChecks = test_keys()

test "the server agrees with a workshop that follows each piece of one line" {
  set_time_limit(5m)
  var rng = random.new(each(1, 2, 3, 4, 5, 6))
  stages = [("carving", 15_000), ("inlay", 8_050), ("polishing", 4_000)].map(
    ((craft, rate)) => ModelStage { craft, rate }
  )

  line = ModelLine { order_id: 1, stages, pieces: List.filled(10, :passed(0)) }
  compare_with_model([line], edit rng, steps: 300)
}

test "the server agrees with a workshop that follows each piece of several orders" {
  set_time_limit(5m)
  var rng = random.new(each(1, 2, 3, 4, 5, 6)), lines = List<ModelLine>()
  for (order_id, stage_count) in [(1, 3), (1, 1), (2, 2), (2, 3)] {
    // There are few rates, so that slips of different lines often have the same one.
    var stages =
      Craft.all.map(craft => ModelStage { craft: craft.name, rate: 4_025 * rng.below(3) })
    rng.shuffle(edit stages)
    stages.truncate(stage_count)
    lines.push(ModelLine { order_id, stages, pieces: List.filled(5 + rng.below(4), :passed(0)) })
  }

  compare_with_model(lines, edit rng, steps: 600)
}

fn compare_with_model(lines: [ModelLine], edit rng: random.Rng, steps: Int) {
  with_server(() => {
    for name in ["Ramesh", "Suresh"] { _ = add_artisan(name, Craft.all) }
    for _, own in lines.group_by(line => line.order_id) {
      expect place_order(own.map(line => as_ordered(line))).status() == 201
    }

    var model = Workshop { lines }
    for step in 0..steps + 650 {
      // Corrections, faults and cancellations pull pieces back, so they begin in turn once the work
      // has got far enough.
      if step == steps {
        expect model.slips.any(slip => slip.stage == 2 and slip.count(:accepted) > 0)
      }

      (reply, is_allowed) = if step >= steps + 450 and rng.below(10) == 0 {
        take_cancellation(edit model, edit rng)
      } else if step >= steps + 400 and rng.below(12) == 0 {
        take_faulty_cancellation(edit model, edit rng)
      } else if step >= steps + 150 and rng.below(3) > 0 {
        take_repair_step(edit model, edit rng)
      } else if step >= steps and rng.below(3) == 0 {
        take_correction(edit model, edit rng)
      } else {
        take_step(edit model, edit rng)
      }

      expect reply.status() == if is_allowed { 201 } else { 409 }
      if is_allowed { expect_same_books(model) }
      if step % 100 == 50 { expect_same_lists(model) }
    }

    expect_same_books(model)
    expect_same_lists(model)
    expect_same_history(model)
    for kind in ["earning_correction", "payment_correction"] {
      expect model.entries.any(entry => entry.kind == kind)
    }

    expect model.faults.any(fault => fault.released > 0)
    expect model.faults.any(fault => fault.canceled > 0)
    expect model.lines.any(
      line => line.adjustments.any(((kind, _)) => kind == "spoilage_correction")
    )
    expect model.lines.sum(line => line.count(:canceled))
      > model.faults.sum(fault => fault.canceled)
    expect model.slips.any(slip => slip.fault is not none and slip.corrections.size > 0)
    expect model.slips.any(slip => {
      fault = model.faults[slip.fault else return false]
      fault.repaired != fault.found and slip.returns.any(verdicts => verdicts.has(:accepted))
    })
  })
}

fn as_ordered(line: ModelLine) -> NewLine {
  crafts = crafts_of(line)
  stages = List.filled_by(crafts.size, at => (crafts[at], typed_rate(line.stages[at].rate)))
  NewLine("panel", line.pieces.size, stages)
}
