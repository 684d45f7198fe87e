// How a line's pieces leave its stages for a fault, and come back.
part of line

// Whether the line has every stage that a finding names, and in an order that makes sense.
spec fn fits(finding: Finding, stages: [Stage]) -> Bool {
  stages.find_where(stage => stage.craft == finding.after_stage) is some(found)
    and stages.find_where(stage => stage.craft == finding.stage) is some(cause)
    and cause <= found
    and match finding.redo_from {
      none => true
      some(craft) =>
        stages.find_where(stage => stage.craft == craft) is some(redo) and cause < redo <= found
    }
}

// This is a position, and means nothing unless the finding fits.
spec fn found_after(finding: Finding, stages: [Stage]) -> Int {
  stages.find_where(stage => stage.craft == finding.after_stage) else 0
}

// Whether just this many pieces have joined those in repair, all of them found after this stage.
spec fn adds_to_repair(pieces: Int, after_stage: Int, before: Line, after: Line) -> Bool {
  after.totals.in_repair == before.totals.in_repair + pieces
    and before.stages.size == after.stages.size
    and every at, stage in after.stages {
      stage.in_repair == before.stages[at].in_repair + if at == after_stage { pieces } else { 0 }
    }
}

// Returns the position of the stage that a fault's pieces were found after, and of the one that
// they're put after once they're repaired.
fn Line.locate(self, finding: Finding) -> (Int, Int) {
  (found, cause) = (@position(finding.after_stage), @position(finding.stage))
  redo = finding.redo_from.map(craft => @position(craft))
  if cause > found or (redo is some(at) and not (cause < at <= found)) {
    fail error.conflict(
      "stage and redo_from can't be later than after_stage, and redo_from has to be later than stage",
      code: "wrong_order",
    )
  }

  (found, if redo is some(at) { at - 1 } else { found })
}

// Takes faulty pieces out of the workshop, so that nothing more is done to them until they're
// repaired or released.
pub fn Line.set_aside(edit self, finding: Finding, pieces: Pieces) -> Fault {
  spec found = found_after(finding, old @stages)
  claim succeeds == (fits(finding, old @stages) and pieces <= in_workshop_after(found, old self))
  claim if fails { self == old self }
  claim if succeeds {
    result == Fault(finding, pieces)
      and in_workshop_after(found, self) == in_workshop_after(found, old self) - pieces
      and adds_to_repair(pieces, found, old self, self)
  }

  claim keeps_slip_counts(old @stages, @stages) and keeps_spoilage_and_restarts(old self, self)
  claim @totals.to_restart == old @totals.to_restart

  (at, _) = @locate(finding)
  @check_in_workshop(at, pieces)
  add_to_workshop(edit @totals, edit @stages, at, -pieces)
  @stages[at].in_repair += pieces
  @totals.in_repair += pieces
  Fault(finding, pieces)
}

// Puts pieces of one of this line's faults back where they were found.
pub fn Line.release(edit self, finding: Finding, pieces: Pieces) {
  spec found = found_after(finding, old @stages)
  claim succeeds == fits(finding, old @stages)
  claim if fails { self == old self }
  claim if succeeds {
    in_workshop_after(found, self) == in_workshop_after(found, old self) + pieces
      and adds_to_repair(-pieces, found, old self, self)
  }

  claim keeps_slip_counts(old @stages, @stages) and keeps_spoilage_and_restarts(old self, self)
  claim @totals.to_restart == old @totals.to_restart

  (at, _) = @locate(finding)
  if pieces > @stages[at].in_repair { panic("a fault has more in repair than its line has") }

  @stages[at].in_repair -= pieces
  @totals.in_repair -= pieces
  add_to_workshop(edit @totals, edit @stages, at, pieces)
}

spec fn keeps_spoilage_and_restarts(before: Line, after: Line) -> Bool {
  after.totals.restarted == before.totals.restarted
    and before.stages.size == after.stages.size
    and every at, stage in after.stages { stage.spoiled == before.stages[at].spoiled }
}
