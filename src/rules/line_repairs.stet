// How a line's pieces leave its stages for a fault, and come back.
part of line

// Returns the position of the stage that a fault's pieces were found after, and of the one that
// they're put after once they're repaired.
fn Line.locate(self, finding: Finding) -> (Int, Int) {
  (found, cause) = (@position(finding.after_stage), @position(finding.stage))
  redo = finding.redo_from.map(craft => @position(craft))
  if cause > found or (redo is some(at) and not (cause < at <= found)) {
    fail error.conflict(
      "stage and redo_from can't be later than after_stage, and redo_from has to be later than stage",
      code: "wrong_order",
    )
  }

  (found, if redo is some(at) { at - 1 } else { found })
}

// The caller has to put the pieces somewhere else, or the line won't add up.
fn take_out_of_repair(edit totals: Totals, edit stage: Stage, pieces: Size) {
  if pieces > stage.in_repair { panic("a fault has more in repair than its line has") }

  stage.in_repair -= pieces
  totals.in_repair -= pieces
}

// Takes faulty pieces out of the workshop, so that nothing more is done to them until they're
// repaired or released.
pub fn Line.set_aside(edit self, finding: Finding, pieces: Pieces) -> Fault {
  spec found = found_after(finding, old @stages)
  claim succeeds == (fits(finding, old @stages) and pieces <= in_workshop_after(found, old self))
  claim if fails { self == old self }
  claim if succeeds {
    result == Fault(finding, pieces)
      and in_workshop_after(found, self) == in_workshop_after(found, old self) - pieces
      and adds_to_repair(pieces, found, old self, self)
  }

  claim keeps_slip_counts(old @stages, @stages)
  claim @totals.to_restart == old @totals.to_restart

  (at, _) = @locate(finding)
  @check_in_workshop(at, pieces)
  add_to_workshop(edit @totals, edit @stages, at, -pieces)
  @stages[at].in_repair += pieces
  @totals.in_repair += pieces
  Fault(finding, pieces)
}

// Puts pieces of one of this line's faults back where they were found.
pub fn Line.release(edit self, finding: Finding, pieces: Pieces) {
  spec found = found_after(finding, old @stages)
  claim succeeds == fits(finding, old @stages)
  claim if fails { self == old self }
  claim if succeeds {
    in_workshop_after(found, self) == in_workshop_after(found, old self) + pieces
      and adds_to_repair(-pieces, found, old self, self)
  }

  claim keeps_slip_counts(old @stages, @stages)
  claim @totals.to_restart == old @totals.to_restart

  (at, _) = @locate(finding)
  take_out_of_repair(edit @totals, edit @stages[at], pieces)
  add_to_workshop(edit @totals, edit @stages, at, pieces)
}

// Moves the pieces of a repair batch that were accepted or written off. The others stay in repair.
pub fn Line.receive_repair(edit self, finding: Finding, outcome: Outcome) {
  claim succeeds == fits(finding, old @stages)
  claim if fails { self == old self }
  claim if succeeds {
    ends_repair(outcome.accepted, outcome.written_off, finding, old self, self)
  }

  claim keeps_slip_counts(old @stages, @stages)

  // A repair never puts a piece further on than where it was found.
  claim every at in found_after(finding, old @stages) + 1..@stages.size {
    in_workshop_after(at, self) == in_workshop_after(at, old self)
  }

  (found, back) = @locate(finding)
  take_out_of_repair(edit @totals, edit @stages[found], outcome.accepted + outcome.written_off)
  @stages[found].lost_in_repair += outcome.written_off
  @totals.to_restart += outcome.written_off
  add_to_workshop(edit @totals, edit @stages, back, outcome.accepted)
  for at in back + 1..=found { @stages[at].redone += outcome.accepted }
}

// Moves pieces that were booked by mistake, on a repair batch, back into repair.
pub fn Line.correct_repair(edit self, finding: Finding, correction: Correction) {
  claim succeeds
    == (fits(finding, old @stages)
      and correction.accepted <= in_workshop_after(repaired_after(finding, old @stages), old self)
      and correction.written_off <= old @totals.to_restart)
  claim if fails { self == old self }
  claim if succeeds {
    ends_repair(-correction.accepted, -correction.written_off, finding, old self, self)
  }

  claim keeps_slip_counts(old @stages, @stages)

  (found, back) = @locate(finding)
  @check_in_workshop(back, correction.accepted)
  @check_to_restart(correction.written_off)
  if correction.written_off > @stages[found].lost_in_repair {
    panic("a fault has more written off than its line has")
  }

  add_to_workshop(edit @totals, edit @stages, back, -correction.accepted)
  for at in back + 1..=found { @stages[at].redone -= correction.accepted }
  @stages[found].lost_in_repair -= correction.written_off
  @totals.to_restart -= correction.written_off
  @stages[found].in_repair += correction.total()
  @totals.in_repair += correction.total()
}
