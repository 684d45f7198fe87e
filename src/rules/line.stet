// Where the pieces of one order line are, as they pass through its stages.
part line_cancellations, line_proofs, line_repairs, line_spec

import error
import json { Json }
import sql { Row }
import ./amounts { Count, Pieces, Rate }
import ./batch { Batch, Correction, Outcome }
import ./craft { Craft }
import ./fault { Fault, Finding }

// A stage's `still_out`, `accepted` and `written_off` count only its ordinary slips.
pub data Stage {
  craft: Craft,
  rate: Rate,
  ready: Count = 0,               // in the workshop, waiting to be sent for this stage
  still_out: Count = 0,           // with artisans
  accepted: Size = 0,             // so far, wherever they are now
  written_off: Size = 0,          // so far, on this stage's slips
  spoiled: Size = 0,              // accepted at this stage, and then ruined in the workshop
  in_repair: Count = 0,           // found faulty after this stage, and waiting or out for repair
  lost_in_repair: Size = 0,       // found faulty after this stage, and then written off
  redone: Size = 0,               // accepted at this stage, and then sent by a repair to redo it
  canceled: Count = 0,            // canceled while they were ready for this stage
  canceled_in_repair: Count = 0,  // found faulty after this stage, and then canceled
}

pub Stage is Row

pub Stage is Json {
  skip in_repair, lost_in_repair, redone, canceled, canceled_in_repair
}

pub data Totals {
  ordered: Pieces,
  finished: Count = 0,
  to_restart: Count = 0,  // written off, and not yet replaced
  restarted: Size = 0,    // replacements so far
  in_repair: Count = 0,   // waiting in a fault, or out on a repair slip
  canceled: Count = 0,    // taken from `to_restart`, those ready for a stage, or a fault
}

pub Totals is Row

pub type Line { pub readonly totals: Totals, pub readonly stages: List<Stage> }
  claim @stages.size > 0
  claim adds_up(@totals, @stages)
  claim moves_in_order(@totals, @stages)

  // What was ordered, its stages and their rates never change.
  claim every method {
    @totals.ordered == old @totals.ordered
      and @stages.size == (old @stages).size
      and every at, was in old @stages {
        @stages[at].craft == was.craft and @stages[at].rate == was.rate
      }
  }

  // Only a correction undoes an acceptance.
  claim every method except [correct] {
    @stages.size == (old @stages).size
      and every at, was in old @stages { @stages[at].accepted >= was.accepted }
  }

  // Pieces in repair can't be sent, spoiled, restarted, used by an ordinary slip's correction, or
  // canceled without naming their fault.
  claim every method except [set_aside, release, receive_repair, correct_repair, cancel_faulty] {
    adds_to_repair(0, 0, old self, self)
  }

  // Only a repair's outcome sends a piece back to redo a stage, or counts it as lost in repair.
  claim every method except [receive_repair, correct_repair] {
    @stages.size == (old @stages).size and every at, was in old @stages {
      @stages[at].redone == was.redone and @stages[at].lost_in_repair == was.lost_in_repair
    }
  }

  // Only spoilage and its correction change a stage's `spoiled`.
  claim every method except [spoil, correct_spoilage] {
    @stages.size == (old @stages).size
      and every at, was in old @stages { @stages[at].spoiled == was.spoiled }
  }

  // Only a restart replaces a piece.
  claim every method except [restart] { @totals.restarted == old @totals.restarted }

  // Nothing brings a canceled piece back, even in exchange for another, and only a cancellation
  // adds to them.
  claim every method { keeps_canceled(old self, self) }
  claim every method except [cancel, cancel_faulty] { @totals.canceled == old @totals.canceled }

// ## Making a line

// Starts a line with all of its pieces ready for the first stage.
pub fn Line.new(ordered: Pieces, plan: [(Craft, Rate)]) -> Line {
  require plan.size > 0
  claim result.totals == Totals { ordered } and result.stages[0].ready == ordered
  claim result.stages.map(stage => (stage.craft, stage.rate)) == plan

  var stages = plan.map(((craft, rate)) => Stage { craft, rate })
  stages[0].ready = ordered
  Line { totals: Totals { ordered }, stages }
}

// Puts a saved line together again. Returns none if its counts don't add up.
pub fn Line.of(totals: Totals, take stages: List<Stage>) -> Line? {
  claim (result is not none)
    == ((old stages).size > 0
      and adds_up(totals, old stages)
      and moves_in_order(totals, old stages))
  claim if result is some(line) { line.totals == totals and line.stages == old stages }

  if totals.in_repair != stages.sum(stage => stage.in_repair) { return none }
  if totals.canceled < stages.sum(stage => stage.canceled + stage.canceled_in_repair) {
    return none
  }

  in_progress = stages.sum(stage => stage.ready + stage.still_out) + totals.in_repair
  still_wanted = in_progress + totals.finished + totals.to_restart
  if still_wanted + totals.canceled != totals.ordered { return none }
  if not is_in_order(totals, stages) { return none }
  Line { totals, stages }
}

fn is_in_order(totals: Totals, stages: [Stage]) -> Bool {
  last = stages.last() else return false
  stages[0].reached() == totals.ordered + totals.restarted
    and totals.finished == last.passed_on()
    and every at in 1..stages.size { stages[at].reached() == stages[at - 1].passed_on() }
}

fn Stage.reached(self) -> Int {
  @ready + @still_out + @accepted - @redone + @written_off + @canceled
}

fn Stage.passed_on(self) -> Int {
  @accepted - @redone - @spoiled - @in_repair - @lost_in_repair - @canceled_in_repair
}

// ## Ordinary slips

// Sends pieces that are ready for a stage, at the stage's rate unless another was agreed.
pub fn Line.send(edit self, craft: Craft, pieces: Pieces, agreed_rate: Rate? = none) -> Batch {
  claim succeeds
    == ((old @stages).first_where(stage => stage.craft == craft) is some(was)
      and pieces <= was.ready)
  claim if fails { self == old self }
  claim every at, stage in @stages { stage.accepted == (old @stages)[at].accepted }
  claim if succeeds and (old @stages).find_where(stage => stage.craft == craft) is some(at) {
    result == Batch(craft, agreed_rate else @stages[at].rate, pieces)
      and @stages[at].ready == (old @stages)[at].ready - pieces
      and @stages[at].still_out == (old @stages)[at].still_out + pieces
      and every other, stage in @stages { other == at or stage == (old @stages)[other] }
  }

  claim @totals == old @totals

  edit stage = @stages[@position(craft)]
  if pieces > stage.ready {
    fail error.conflict("only {stage.ready} are ready for {craft}", code: "not_ready")
  }

  stage.ready -= pieces
  stage.still_out += pieces
  Batch(craft, agreed_rate else stage.rate, pieces)
}

// Moves pieces of one of this line's batches to where the outcome puts them. Those for rework stay
// out, since they leave again at once.
pub fn Line.receive(edit self, craft: Craft, outcome: Outcome) {
  claim succeeds == (old @stages).any(stage => stage.craft == craft)
  claim if fails { self == old self }
  claim if succeeds and (old @stages).find_where(stage => stage.craft == craft) is some(at) {
    @stages[at].ready == (old @stages)[at].ready + outcome.unworked
      and @stages[at].still_out == (old @stages)[at].still_out - outcome.total() + outcome.rework
      and @stages[at].written_off == (old @stages)[at].written_off + outcome.written_off
      and in_workshop_after(at, self) == in_workshop_after(at, old self) + outcome.accepted
      and @totals.to_restart == old @totals.to_restart + outcome.written_off
      and every other, stage in @stages {
        was = (old @stages)[other]
        other == at or (stage.still_out == was.still_out and stage.written_off == was.written_off)
      }
  }

  // Only an acceptance moves a piece on, and only past its own stage.
  claim if succeeds and (old @stages).find_where(stage => stage.craft == craft) is some(done) {
    every at, stage in @stages {
      stage.accepted == (old @stages)[at].accepted + if at == done { outcome.accepted } else { 0 }
    }
  }

  at = @position(craft)
  edit stage = @stages[at]
  if outcome.total() > stage.still_out { panic("a slip has more out than its stage has") }

  stage.still_out -= outcome.accepted + outcome.unworked + outcome.written_off
  stage.ready += outcome.unworked
  stage.accepted += outcome.accepted
  stage.written_off += outcome.written_off
  @totals.to_restart += outcome.written_off
  add_to_workshop(edit @totals, edit @stages, at, outcome.accepted)
}

// Moves pieces that were booked by mistake, on one of this line's batches, back to being out.
pub fn Line.correct(edit self, craft: Craft, correction: Correction) {
  claim succeeds
    == ((old @stages).find_where(stage => stage.craft == craft) is some(at)
      and correction.accepted <= in_workshop_after(at, old self)
      and correction.written_off <= old @totals.to_restart)
  claim if fails { self == old self }
  claim if succeeds and (old @stages).find_where(stage => stage.craft == craft) is some(at) {
    @stages[at].accepted == (old @stages)[at].accepted - correction.accepted
      and @stages[at].written_off == (old @stages)[at].written_off - correction.written_off
      and @stages[at].still_out
        == (old @stages)[at].still_out + correction.accepted + correction.written_off
      and in_workshop_after(at, self) == in_workshop_after(at, old self) - correction.accepted
      and @totals.to_restart == old @totals.to_restart - correction.written_off
      and every other, stage in @stages {
        was = (old @stages)[other]
        other == at
          or (stage.still_out == was.still_out
            and stage.accepted == was.accepted
            and stage.written_off == was.written_off)
      }
  }

  at = @position(craft)
  @check_in_workshop(at, correction.accepted)
  @check_to_restart(correction.written_off)

  edit stage = @stages[at]
  if correction.written_off > stage.written_off {
    panic("a slip has more written off than its stage has")
  }

  stage.accepted -= correction.accepted
  stage.written_off -= correction.written_off
  stage.still_out += correction.total()
  @totals.to_restart -= correction.written_off
  add_to_workshop(edit @totals, edit @stages, at, -correction.accepted)
}

// ## Spoilage and restarts

// Writes off pieces that were accepted at a stage and have been in the workshop since.
pub fn Line.spoil(edit self, after_stage: Craft, pieces: Pieces) {
  claim succeeds
    == ((old @stages).find_where(stage => stage.craft == after_stage) is some(at)
      and pieces <= in_workshop_after(at, old self))
  claim if fails { self == old self }
  claim if succeeds and (old @stages).find_where(stage => stage.craft == after_stage) is some(at) {
    adds_spoilage(pieces, at, old self, self)
  }

  claim keeps_slip_counts(old @stages, @stages)

  at = @position(after_stage)
  @check_in_workshop(at, pieces)
  add_to_workshop(edit @totals, edit @stages, at, -pieces)
  @stages[at].spoiled += pieces
  @totals.to_restart += pieces
}

// Puts pieces that were booked as spoiled by mistake back in the workshop.
pub fn Line.correct_spoilage(edit self, after_stage: Craft, pieces: Pieces) {
  claim succeeds
    == ((old @stages).first_where(stage => stage.craft == after_stage) is some(was)
      and pieces <= was.spoiled
      and pieces <= old @totals.to_restart)
  claim if fails { self == old self }
  claim if succeeds and (old @stages).find_where(stage => stage.craft == after_stage) is some(at) {
    adds_spoilage(-pieces, at, old self, self)
  }

  claim keeps_slip_counts(old @stages, @stages)

  at = @position(after_stage)
  if pieces > @stages[at].spoiled {
    fail error.conflict(
      "only {@stages[at].spoiled} are booked as spoiled after {after_stage}",
      code: "more_than_booked",
    )
  }

  @check_to_restart(pieces)
  @totals.to_restart -= pieces
  @stages[at].spoiled -= pieces
  add_to_workshop(edit @totals, edit @stages, at, pieces)
}

// Replaces pieces that were written off with fresh ones, which begin at the first stage.
pub fn Line.restart(edit self, pieces: Pieces) {
  claim fails == (pieces > old @totals.to_restart)
  claim if fails { self == old self }
  claim if succeeds {
    @totals.to_restart == old @totals.to_restart - pieces
      and @totals.restarted == old @totals.restarted + pieces
      and @stages[0].ready == (old @stages)[0].ready + pieces
  }

  claim keeps_slip_counts(old @stages, @stages)

  @check_to_restart(pieces)
  @totals.to_restart -= pieces
  @totals.restarted += pieces
  @stages[0].ready += pieces
}

// ## What the changes share

fn Line.position(self, craft: Craft) -> Int {
  @stages.find_where(stage => stage.craft == craft)
    else fail error.conflict("the line has no {craft} stage", code: "no_such_stage")
}

fn Line.check_in_workshop(self, after: Size, pieces: Count) {
  waiting = if after + 1 < @stages.size { @stages[after + 1].ready } else { @totals.finished }
  if pieces > waiting {
    fail error.conflict(
      "only {waiting} are in the workshop after {@stages[after].craft}",
      code: "not_in_workshop",
    )
  }
}

fn Line.check_to_restart(self, pieces: Count) {
  if pieces > @totals.to_restart {
    fail error.conflict(
      "only {@totals.to_restart} have to be started again",
      code: "not_written_off",
    )
  }
}

// The pieces in the workshop after a stage are ready for the next, or finished if it's the last.
fn add_to_workshop(edit totals: Totals, edit stages: [Stage], after: Size, pieces: Int) {
  if after + 1 < stages.size {
    stages[after + 1].ready += pieces
  } else {
    totals.finished += pieces
  }
}
