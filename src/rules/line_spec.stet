// The terms that a line's claims are written in. Only claims use these. The code does its own sums,
// so that one slip can't change both a rule and its check.
part of line

// Every piece that was ordered is in exactly one place.
spec fn adds_up(totals: Totals, stages: [Stage]) -> Bool {
  totals.in_repair == stages.sum(stage => stage.in_repair)
    and totals.canceled >= stages.sum(stage => stage.canceled + stage.canceled_in_repair)
    and totals.ordered
      == stages.sum(stage => stage.ready + stage.still_out)
        + totals.in_repair
        + totals.finished
        + totals.to_restart
        + totals.canceled
}

// The pieces that have reached a stage, or are finished, are just those that the stage before it
// has passed on.
spec fn moves_in_order(totals: Totals, stages: [Stage]) -> Bool {
  totals.finished == supplied_to(stages.size, totals, stages) and every at, stage in stages {
    stage.ready + stage.still_out + standing(stage) + stage.written_off + stage.canceled
      == supplied_to(at, totals, stages)
  }
}

spec fn supplied_to(at: Int, totals: Totals, stages: [Stage]) -> Int {
  earlier = stages.get(at - 1) else return totals.ordered + totals.restarted
  standing(earlier)
    - earlier.spoiled
    - earlier.in_repair
    - earlier.lost_in_repair
    - earlier.canceled_in_repair
}

// The acceptances that still count. A piece that has to pass a stage again can't use its old one.
spec fn standing(stage: Stage) -> Int { stage.accepted - stage.redone }

// The pieces in the workshop that were last accepted at this stage.
spec fn in_workshop_after(at: Int, line: Line) -> Int {
  next = line.stages.get(at + 1) else return line.totals.finished
  next.ready
}

// Whether the counts that come from slips are all as they were.
spec fn keeps_slip_counts(before: [Stage], after: [Stage]) -> Bool {
  before.size == after.size and every at, stage in after {
    stage.still_out == before[at].still_out
      and stage.accepted == before[at].accepted
      and stage.written_off == before[at].written_off
  }
}

// ## Spoilage

// Whether just this many pieces have left the workshop after a stage, as spoiled there.
spec fn adds_spoilage(pieces: Int, after_stage: Int, before: Line, after: Line) -> Bool {
  in_workshop_after(after_stage, after) == in_workshop_after(after_stage, before) - pieces
    and after.totals.to_restart == before.totals.to_restart + pieces
    and before.stages.size == after.stages.size
    and every at, stage in after.stages {
      stage.spoiled == before.stages[at].spoiled + if at == after_stage { pieces } else { 0 }
    }
}

// ## Repairs

// Whether the line has every stage that a finding names, and in an order that makes sense.
spec fn fits(finding: Finding, stages: [Stage]) -> Bool {
  stages.find_where(stage => stage.craft == finding.after_stage) is some(found)
    and stages.find_where(stage => stage.craft == finding.stage) is some(cause)
    and cause <= found
    and match finding.redo_from {
      none => true
      some(craft) =>
        stages.find_where(stage => stage.craft == craft) is some(redo) and cause < redo <= found
    }
}

// This and the next are positions, and mean nothing unless the finding fits.
spec fn found_after(finding: Finding, stages: [Stage]) -> Int {
  stages.find_where(stage => stage.craft == finding.after_stage) else 0
}

spec fn repaired_after(finding: Finding, stages: [Stage]) -> Int {
  redo_from = finding.redo_from else return found_after(finding, stages)
  (stages.find_where(stage => stage.craft == redo_from) else 0) - 1
}

// Whether just this many pieces have joined those in repair, all of them found after this stage.
spec fn adds_to_repair(pieces: Int, after_stage: Int, before: Line, after: Line) -> Bool {
  after.totals.in_repair == before.totals.in_repair + pieces
    and before.stages.size == after.stages.size
    and every at, stage in after.stages {
      stage.in_repair == before.stages[at].in_repair + if at == after_stage { pieces } else { 0 }
    }
}

// Whether just these pieces of a fault have left repair, for the workshop or to be started again.
// The repaired ones can't use their acceptances at the stages that they have to redo.
spec fn ends_repair(repaired: Int, lost: Int, finding: Finding, before: Line, after: Line) -> Bool {
  found = found_after(finding, before.stages)
  back = repaired_after(finding, before.stages)
  adds_to_repair(-repaired - lost, found, before, after)
    and in_workshop_after(back, after) == in_workshop_after(back, before) + repaired
    and after.totals.to_restart == before.totals.to_restart + lost
    and every at, stage in after.stages {
      was = before.stages[at]
      stage.lost_in_repair == was.lost_in_repair + (if at == found { lost } else { 0 })
        and stage.redone == was.redone + (if back < at <= found { repaired } else { 0 })
    }
}

// ## Cancellations

// Whether every piece that was canceled still is. Pieces aren't told apart, so this goes by where
// each was canceled from: a stage that it was ready for, a fault, or `to_restart`.
pub spec fn keeps_canceled(before: Line, after: Line) -> Bool {
  canceled_losses(after) >= canceled_losses(before)
    and before.stages.size == after.stages.size
    and every at, stage in after.stages {
      stage.canceled >= before.stages[at].canceled
        and stage.canceled_in_repair >= before.stages[at].canceled_in_repair
    }
}

// The pieces that were canceled when they'd otherwise have been started again.
spec fn canceled_losses(line: Line) -> Int {
  line.totals.canceled - line.stages.sum(stage => stage.canceled + stage.canceled_in_repair)
}
