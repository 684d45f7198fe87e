// What follows from Line's own claims, and so holds for every line.
part of line

// No piece is worked on at a stage, or counted as finished, without having been accepted at every
// stage before that, and accepted again at each that a repair sent it back to.
pub proof fn no_stage_is_skipped(line: Line, earlier: Size, later: Size) {
  require earlier < later < line.stages.size
  claim line.stages[later].still_out + line.stages[later].ready + standing(line.stages[later])
    <= standing(line.stages[earlier])

  if earlier + 1 < later { no_stage_is_skipped(line, earlier, later - 1) }
}

pub proof fn finished_pieces_passed_every_stage(line: Line, at: Size) {
  require at < line.stages.size
  claim line.totals.finished <= standing(line.stages[at]) <= line.stages[at].accepted

  // A finished piece was accepted at the last stage, and so at each one before it.
  if at + 1 < line.stages.size { no_stage_is_skipped(line, at, line.stages.size - 1) }
}

// However pieces have been repaired or released, no more are past a stage than it has accepted.
// That includes those in repair, which can be put back where they were found.
pub proof fn pieces_past_a_stage_were_accepted(line: Line, at: Size) {
  require at < line.stages.size
  claim line.stages[at + 1..].sum(stage => stage.ready + stage.still_out)
      + line.stages[at..].sum(stage => stage.in_repair)
      + line.totals.finished
    <= standing(line.stages[at])
  claim 0 <= standing(line.stages[at]) <= line.stages[at].accepted
  decreases line.stages.size - at

  if at + 1 < line.stages.size { pieces_past_a_stage_were_accepted(line, at + 1) }
}

// The owner is told to start again just the pieces that were lost and haven't been replaced or
// canceled.
pub proof fn every_loss_is_to_be_restarted(line: Line) {
  claim line.totals.to_restart
    == line.stages.sum(stage => stage.written_off + stage.spoiled + stage.lost_in_repair)
      - line.totals.restarted
      - canceled_losses(line)

  accounted_for(line, line.stages.size)
}

proof fn accounted_for(line: Line, upto: Size) {
  require upto <= line.stages.size
  claim line.totals.ordered + line.totals.restarted
    == line.stages[..upto].sum(stage => stage.ready + stage.still_out)
      + line.stages[..upto].sum(stage => stage.in_repair)
      + line.stages[..upto].sum(stage => stage.written_off + stage.spoiled + stage.lost_in_repair)
      + line.stages[..upto].sum(stage => stage.canceled + stage.canceled_in_repair)
      + supplied_to(upto, line.totals, line.stages)

  if upto > 0 { accounted_for(line, upto - 1) }
}
