// How pieces that the customer no longer wants leave a line.
part of line

// Cancels the pieces that have had the least work: those that would have to be started again, and
// then those that are ready for each stage in turn. Pieces that are out or in repair have to stay
// on their slip or in their fault, so it refuses if it would need any of those.
pub fn Line.cancel(edit self, pieces: Pieces) {
  claim fails == (pieces > old @totals.to_restart + (old @stages).sum(stage => stage.ready))
  claim if fails { self == old self }
  claim if succeeds { @totals.canceled == old @totals.canceled + pieces }
  claim @totals.finished == old @totals.finished
  claim keeps_slip_counts(old @stages, @stages)

  // No work is thrown away while a piece with less work in it is left, and no new work is offered.
  claim @totals.to_restart <= old @totals.to_restart
  claim every at, stage in @stages {
    was = (old @stages)[at]
    stage.ready == was.ready
      or (stage.ready < was.ready
        and @totals.to_restart == 0
        and every earlier in 0..at { @stages[earlier].ready == 0 })
  }

  @check_can_cancel(pieces)
  lost = min(pieces, @totals.to_restart)
  @totals.to_restart -= lost
  @totals.canceled += pieces

  var left = pieces - lost
  for at, edit stage in @stages {
    invariant 0 <= left <= @stages[at..].sum(each => each.ready)
    invariant @stages.sum(each => each.ready + each.still_out) - left
      == (old @stages).sum(each => each.ready + each.still_out) - (pieces - lost)
    invariant @stages.sum(each => each.canceled + each.canceled_in_repair) + left
      <= @totals.canceled
    invariant left == 0
      or (@totals.to_restart == 0 and every done in 0..at { @stages[done].ready == 0 })

    taken = min(left, stage.ready)
    stage.ready -= taken
    stage.canceled += taken
    left -= taken
  }
}

fn Line.check_can_cancel(self, pieces: Pieces) {
  unfinished = @totals.ordered - @totals.finished - @totals.canceled
  if pieces > unfinished {
    fail error.conflict("only {unfinished} are unfinished", code: "more_than_unfinished")
  }

  idle = @totals.to_restart + @stages.sum(stage => stage.ready)
  if pieces > idle {
    fail error.conflict(
      "only {idle} can be canceled now, since the rest are out on slips or in repair",
      code: "not_in_workshop",
    )
  }
}

// Cancels pieces of one of this line's faults.
pub fn Line.cancel_faulty(edit self, finding: Finding, pieces: Pieces) {
  spec found = found_after(finding, old @stages)
  claim succeeds == fits(finding, old @stages)
  claim if fails { self == old self }
  claim if succeeds {
    adds_to_repair(-pieces, found, old self, self)
      and @totals.canceled == old @totals.canceled + pieces
      and every at, stage in @stages {
        stage.canceled_in_repair
          == (old @stages)[at].canceled_in_repair + if at == found { pieces } else { 0 }
      }
  }

  claim keeps_slip_counts(old @stages, @stages)

  // No sound piece is taken, and no faulty one is finished, offered as work or started again.
  claim @totals.finished == old @totals.finished and @totals.to_restart == old @totals.to_restart
  claim every at, stage in @stages { stage.ready == (old @stages)[at].ready }

  (at, _) = @locate(finding)
  take_out_of_repair(edit @totals, edit @stages[at], pieces)
  @stages[at].canceled_in_repair += pieces
  @totals.canceled += pieces
}
