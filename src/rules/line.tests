fn chair_backs(ordered: Pieces) -> Line {
  Line(ordered, [(:carving, 150), (:inlay, 80), (:polishing, 40)])
}

fn Line.ready(self) -> List<Int> { @stages.map(stage => Int(stage.ready)) }

test "only accepted pieces can go to the next stage" {
  var line = chair_backs(10)
  expect line.send(:carving, 8) == Batch(:carving, 150, 8)
  expect line.send(:inlay, 1) fails error.Error { status: 409, .. }

  line.receive(:carving, Outcome { accepted: 3, rework: 2, unworked: 1, written_off: 1 })
  expect line.ready() == [3, 3, 0] and line.stages[0].still_out == 3
  expect line.totals == Totals { ordered: 10, to_restart: 1 }
  expect line.send(:inlay, 4) fails error.Error { status: 409, .. }
  expect line.send(:polishing, 1) fails error.Error { status: 409, .. }
  expect line.send(:inlay, 3, agreed_rate: 95) == Batch(:inlay, 95, 3)
}

test "a piece is finished when its line's last stage is accepted" {
  var line = Line(2, [(:carving, 150), (:polishing, 40)])
  for craft in [Craft.carving, :polishing] {
    expect line.totals.finished == 0
    _ = line.send(craft, 2)
    line.receive(craft, Outcome { accepted: 2 })
  }

  expect line.totals.finished == 2
  expect line.send(:inlay, 1) fails error.Error { status: 409, .. }
}

test "a saved line whose pieces skipped a stage isn't believed" {
  line = chair_backs(10)
  expect Line.of(line.totals, line.stages) == line

  var stages = copy line.stages
  stages[0].ready = 9
  stages[1].ready = 1
  expect Line.of(line.totals, stages) is none
}

test "a piece that's ruined at any point starts again from the first stage" {
  var line = Line(3, [(:carving, 150), (:polishing, 40)])
  _ = line.send(:carving, 3)
  line.receive(:carving, Outcome { accepted: 3 })
  _ = line.send(:polishing, 2)
  line.receive(:polishing, Outcome { accepted: 1, written_off: 1 })
  line.spoil(:carving, 1)
  line.spoil(:polishing, 1)
  expect line.spoil(:polishing, 1) fails error.Error { status: 409, .. }
  expect line.totals == Totals { ordered: 3, to_restart: 3 }

  line.restart(2)
  expect line.restart(2) fails error.Error { status: 409, .. }
  expect line.ready() == [2, 0] and line.totals.to_restart == 1
}

test "a correction undoes a return, at any stage" {
  var line = chair_backs(10)
  for craft in Craft.all {
    _ = line.send(craft, 5)
    before = copy line
    line.receive(craft, Outcome { accepted: 3, written_off: 2 })
    line.correct(craft, Correction { accepted: 3, written_off: 2 })
    expect line == before
    line.receive(craft, Outcome { accepted: 5 })
  }
}

test "a correction can't take back a piece that has moved on, or been replaced" {
  var line = chair_backs(10)
  _ = line.send(:carving, 10)
  line.receive(:carving, Outcome { accepted: 5, written_off: 3 })
  _ = line.send(:inlay, 2)
  line.restart(2)
  for too_many in [Correction { accepted: 4 }, Correction { accepted: 1, written_off: 2 }] {
    expect line.correct(:carving, too_many) fails error.Error { status: 409, .. }
  }

  line.correct(:carving, Correction { accepted: 3, written_off: 1 })
  expect line.ready() == [2, 0, 0] and line.stages[0].still_out == 6
  expect line.totals == Totals { ordered: 10, restarted: 2 }
}

test "a spoilage correction undoes spoilage, at any stage" {
  var line = chair_backs(10)
  for craft in Craft.all {
    _ = line.send(craft, 5)
    line.receive(craft, Outcome { accepted: 5 })
    before = copy line
    line.spoil(craft, 3)
    for pieces in [1, 2] { line.correct_spoilage(craft, pieces) }
    expect line == before
  }
}

// Every piece has been accepted at the first `stages` stages.
fn worked_on(ordered: Pieces, stages: Int) -> Line {
  var line = chair_backs(ordered)
  for craft in Craft.all[..stages] {
    _ = line.send(craft, ordered)
    line.receive(craft, Outcome { accepted: ordered })
  }

  line
}

test "pieces that are set aside can't be sent, spoiled or corrected" {
  var line = worked_on(5, stages: 2)
  finding = Finding { after_stage: :inlay, stage: :carving }
  expect line.set_aside(finding, 6) fails error.Error { status: 409, .. }
  expect line.set_aside(finding, 4) == Fault(finding, 4)
  expect line.ready() == [0, 0, 1] and line.totals == Totals { ordered: 5, in_repair: 4 }
  expect Line.of(line.totals, line.stages) == line

  expect line.send(:polishing, 2) fails error.Error { status: 409, .. }
  expect line.spoil(:inlay, 2) fails error.Error { status: 409, .. }
  expect line.correct(:inlay, Correction { accepted: 2 }) fails error.Error { status: 409, .. }
}

test "a fault's stages go by the line's own order" {
  var line = Line(1, [(:polishing, 5), (:carving, 150)])
  for craft in [Craft.polishing, :carving] {
    _ = line.send(craft, 1)
    line.receive(craft, Outcome { accepted: 1 })
  }

  backward = Finding { after_stage: :carving, stage: :carving, redo_from: :polishing }
  expect line.set_aside(backward, 1) fails error.Error { status: 409, .. }
  _ = line.set_aside(Finding { after_stage: :carving, stage: :polishing, redo_from: :carving }, 1)
  expect line.totals == Totals { ordered: 1, in_repair: 1 }
}

test "a repaired piece goes back where it was found, or to the first stage that it has to redo" {
  var line = worked_on(4, stages: 3)
  (redo_from, ready, finished) = each(
    (none, [0, 0, 0], 1),
    (some(Craft.polishing), [0, 0, 1], 0),
    (some(Craft.inlay), [0, 1, 0], 0),
  )
  finding = Finding { after_stage: :polishing, stage: :carving, redo_from }
  _ = line.set_aside(finding, 4)
  line.receive_repair(finding, Outcome { accepted: 1, rework: 1, unworked: 1, written_off: 1 })

  expect line.ready() == ready
  expect line.totals == Totals { ordered: 4, finished, in_repair: 2, to_restart: 1 }
  expect line.stages.all(stage => stage.accepted == 4 and stage.written_off == 0)
  expect Line.of(line.totals, line.stages) == line
}

test "a correction undoes a repair's return, wherever its pieces went" {
  var line = worked_on(5, stages: 3)
  redo_from = each(none, some(Craft.inlay), some(Craft.polishing))
  finding = Finding { after_stage: :polishing, stage: :carving, redo_from }
  _ = line.set_aside(finding, 5)
  before = copy line
  line.receive_repair(finding, Outcome { accepted: 3, written_off: 2 })
  line.correct_repair(finding, Correction { accepted: 3, written_off: 2 })
  expect line == before
}

// Of 12 pieces, 2 are to be started again, 2 are ready for each stage, and 2 are finished. One is
// out for carving, and one is in repair.
fn spread_out() -> Line {
  var line = chair_backs(12)
  _ = line.send(:carving, 10)
  line.receive(:carving, Outcome { accepted: 7, written_off: 2 })
  for (craft, pieces) in [(Craft.inlay, 5), (Craft.polishing, 2)] {
    _ = line.send(craft, pieces)
    line.receive(craft, Outcome { accepted: pieces })
  }

  _ = line.set_aside(Finding { after_stage: :inlay, stage: :inlay }, 1)
  line
}

test "a cancellation takes the pieces that have had the least work" {
  var line = spread_out()
  (canceled, to_restart, ready) = each(
    (1, 1, [2, 2, 2]),
    (2, 0, [2, 2, 2]),
    (3, 0, [1, 2, 2]),
    (5, 0, [0, 1, 2]),
    (8, 0, [0, 0, 0]),
  )
  line.cancel(canceled)

  expect line.ready() == ready
  expect line.totals == Totals { ordered: 12, finished: 2, in_repair: 1, to_restart, canceled }
  expect Line.of(line.totals, line.stages) == line
}

test "pieces that are out, in repair or finished can't be canceled" {
  var line = spread_out()
  expect line.cancel(each(9..=11)) fails error.Error { status: 409, .. }
  expect line == spread_out()
}

test "canceling a fault's pieces leaves the sound ones, wherever the fault was found" {
  stages = each(1..=3)
  var line = worked_on(5, stages)
  finding = Finding { after_stage: Craft.all[stages - 1], stage: :carving }
  _ = line.set_aside(finding, 3)
  before = copy line
  line.cancel_faulty(finding, 2)

  expect line.ready() == before.ready()
  expect line.totals == Totals { ..before.totals, in_repair: 1, canceled: 2 }
  expect Line.of(line.totals, line.stages) == line
}

test "a canceled piece can't be sent, restarted, spoiled, set aside or corrected" {
  var line = spread_out()
  line.cancel(8)
  for craft in Craft.all {
    expect line.send(craft, 1) fails error.Error { status: 409, .. }
  }

  expect line.restart(1) fails error.Error { status: 409, .. }
  expect line.spoil(:carving, 1) fails error.Error { status: 409, .. }
  finding = Finding { after_stage: :carving, stage: :carving }
  expect line.set_aside(finding, 1) fails error.Error { status: 409, .. }
  for correction in [Correction { accepted: 1 }, Correction { written_off: 1 }] {
    expect line.correct(:carving, correction) fails error.Error { status: 409, .. }
  }
}
