// A slow, plain workshop that follows each piece by itself. It's written from SPEC.md and NOTES.md,
// and uses none of the server's code. Money is in paise, lines, stages, slips and faults are
// counted from 0, and each method that changes it returns false if the workshop would refuse.

pub type Verdict = accepted | rework | unworked | written_off

// A piece that has passed every stage is finished.
pub type Place = passed(Int) | on_slip(Int) | in_fault(Int) | lost | canceled

pub data ModelStage { craft: Text, rate: Int }

pub data ModelLine {
  order_id: Int,
  stages: List<ModelStage>,
  pieces: List<Place>,
  adjustments: List<(Text, Int)> = [],  // a kind and its pieces
  spoiled: List<Int> = [],              // a stage for each piece that's booked as spoiled after it
}

pub data ModelSlip {
  line: Int,
  artisan: Int,
  stage: Int,
  rate: Int,
  sent: Int,
  rework_of: Int? = none,
  fault: Int? = none,
  returns: List<List<Verdict>> = [],
  corrections: List<List<Verdict>> = [],
}

pub fn ModelSlip.count(self, verdict: Verdict) -> Int {
  @returns.sum(verdicts => verdicts.count(each => each == verdict))
    - @corrections.sum(verdicts => verdicts.count(each => each == verdict))
}

// `found` and `repaired` are where its pieces were found, and where they go once they're repaired.
pub data ModelFault {
  line: Int,
  stage: Int,
  found: Place,
  repaired: Place,
  released: Int = 0,
  canceled: Int = 0,
}

pub data ModelEntry { artisan: Int, kind: Text, amount: Int }

pub data Workshop {
  lines: List<ModelLine>,
  slips: List<ModelSlip> = [],
  faults: List<ModelFault> = [],
  entries: List<ModelEntry> = [],
}

pub fn ModelLine.count(self, place: Place) -> Int { @pieces.count(each => each == place) }
pub fn ModelLine.finished(self) -> Int { @count(:passed(@stages.size)) }
pub fn ModelLine.unfinished(self) -> Int { @pieces.size - @finished() - @count(:canceled) }

fn ModelLine.stage_of(self, craft: Str) -> Int? {
  @stages.find_where(stage => stage.craft == craft)
}

fn ModelLine.move(edit self, count: Int, from: Place, to: Place) -> Bool {
  if @count(from) < count { return false }
  for _ in 0..count {
    at = @pieces.find(from) else panic("they were counted")
    @pieces[at] = to
  }

  true
}

pub fn Workshop.still_out(self, index: Int) -> Int {
  @lines[@slips[index].line].count(:on_slip(index))
}

pub fn Workshop.send(
  edit self,
  line: Int,
  craft: Str,
  artisan: Int,
  sent: Int,
  agreed_rate: Int? = none,
) -> Bool {
  stage = @lines[line].stage_of(craft) else return false
  if not @lines[line].move(sent, :passed(stage), :on_slip(@slips.size)) { return false }
  rate = agreed_rate else @lines[line].stages[stage].rate
  @slips.push(ModelSlip { line, artisan, stage, rate, sent })
  true
}

fn Workshop.once_accepted(self, slip: ModelSlip) -> Place {
  if slip.fault is some(fault) { @faults[fault].repaired } else { :passed(slip.stage + 1) }
}

pub fn Workshop.bring_back(edit self, index: Int, verdicts: [Verdict]) -> Bool {
  if @still_out(index) < verdicts.size { return false }
  slip = copy @slips[index]
  accepted_to = @once_accepted(slip)
  @slips[index].returns.push(verdicts)
  for verdict in verdicts {
    _ = @lines[slip.line].move(1, :on_slip(index), match verdict {
      :accepted => accepted_to
      :rework => :on_slip(@slips.size)
      :unworked => if slip.fault is some(fault) { :in_fault(fault) } else { :passed(slip.stage) }
      :written_off => :lost
    })
  }

  faulty = verdicts.count(verdict => verdict == :rework)
  if faulty > 0 {
    @slips.push(ModelSlip { ..slip, sent: faulty, rework_of: index, returns: [], corrections: [] })
  }

  accepted = verdicts.count(verdict => verdict == :accepted)
  if accepted > 0 {
    @entries.push(ModelEntry {
      artisan: slip.artisan,
      kind: "earning",
      amount: accepted * slip.rate,
    })
  }

  true
}

// Whether any piece in the artisan's hands is a repair of this line's work in that craft.
pub fn Workshop.holds_repairs(self, line: Int, craft: Str, artisan: Int) -> Bool {
  @lines[line].pieces.any(place => {
    :on_slip(index) = place else return false
    slip = @slips[index]
    slip.fault is not none
      and slip.artisan == artisan
      and @lines[line].stage_of(craft) == slip.stage
  })
}

pub fn Workshop.bring_back_unmatched(
  edit self,
  line: Int,
  craft: Str,
  artisan: Int,
  verdicts: [Verdict],
  fault: Int? = none,
) -> Bool {
  stage = @lines[line].stage_of(craft) else return false
  if fault is none and @holds_repairs(line, craft, artisan) { return false }

  var held = List<Int>()  // a slip's index for each piece
  for index, slip in @slips {
    if slip.line == line
        and slip.artisan == artisan
        and slip.stage == stage
        and slip.fault == fault {
      held.grow_by(@still_out(index), index)
    }
  }

  if held.size < verdicts.size or Set.of(held.map(index => @slips[index].rate)).size > 1 {
    return false
  }

  var by_slip = Map<Int, List<Verdict>>()
  for at, verdict in verdicts.sorted_by(verdict => Int(verdict)) {
    by_slip.get_or_insert(held[at], []).push(verdict)
  }

  for index, some_verdicts in by_slip { _ = @bring_back(index, some_verdicts) }
  true
}

// Tries the correction on a copy, and keeps that only if nothing is wrong with it.
pub fn Workshop.correct(edit self, index: Int, accepted: Int, written_off: Int) -> Bool {
  var after = copy self
  ModelSlip { line, artisan, rate, .. } = @slips[index]
  after.slips[index].corrections.push(
    List.filled(accepted, Verdict.accepted) + List.filled(written_off, Verdict.written_off)
  )

  is_allowed = Verdict.all.all(verdict => after.slips[index].count(verdict) >= 0)
    and after.lines[line].move(accepted, @once_accepted(@slips[index]), :on_slip(index))
    and after.lines[line].move(written_off, :lost, :on_slip(index))
    and after.earned(artisan) >= after.paid(artisan)
  if not is_allowed { return false }

  if accepted > 0 {
    after.entries.push(ModelEntry { artisan, kind: "earning_correction", amount: accepted * rate })
  }

  self = after
  true
}

pub fn Workshop.set_aside(
  edit self,
  line: Int,
  count: Int,
  after_craft: Str,
  craft: Str,
  redo_craft: Str?,
) -> Bool {
  after = @lines[line].stage_of(after_craft) else return false
  stage = @lines[line].stage_of(craft) else return false
  if stage > after { return false }

  found = Place.passed(after + 1)
  var repaired = found
  if redo_craft is some(name) {
    redo = @lines[line].stage_of(name) else return false
    if redo > after or redo <= stage { return false }
    repaired = :passed(redo)
  }

  if not @lines[line].move(count, found, :in_fault(@faults.size)) { return false }
  @faults.push(ModelFault { line, stage, found, repaired })
  true
}

pub fn Workshop.release(edit self, fault: Int, count: Int) -> Bool {
  ModelFault { line, found, .. } = @faults[fault]
  if not @lines[line].move(count, :in_fault(fault), found) { return false }
  @faults[fault].released += count
  true
}

pub fn Workshop.cancel_faulty(edit self, fault: Int, count: Int) -> Bool {
  edit line = @lines[@faults[fault].line]
  if not line.move(count, :in_fault(fault), :canceled) { return false }
  line.adjustments.push(("cancellation", count))
  @faults[fault].canceled += count
  true
}

pub fn Workshop.send_for_repair(
  edit self,
  fault: Int,
  artisan: Int,
  sent: Int,
  agreed_rate: Int?,
) -> Bool {
  ModelFault { line, stage, .. } = @faults[fault]
  did_it =
    @ordinary_slips(line, stage).any(slip => slip.artisan == artisan and slip.count(:accepted) > 0)
  if agreed_rate is none and not did_it { return false }
  if not @lines[line].move(sent, :in_fault(fault), :on_slip(@slips.size)) { return false }
  @slips.push(ModelSlip { line, artisan, stage, rate: agreed_rate else 0, sent, fault })
  true
}

pub fn Workshop.ordinary_slips(self, line: Int, stage: Int) -> List<ModelSlip> {
  @slips.filter(slip => slip.line == line and slip.stage == stage and slip.fault is none)
}

pub fn Workshop.waiting(self, fault: Int) -> Int {
  @lines[@faults[fault].line].count(:in_fault(fault))
}

// The fault that a piece is waiting in, or is out for repair from.
pub fn Workshop.fault_at(self, place: Place) -> Int? {
  match place {
    :in_fault(fault) => fault
    :on_slip(index) => @slips[index].fault
    :passed(_) | :lost | :canceled => none
  }
}

pub fn Workshop.in_repair(self, line: ModelLine) -> Int {
  line.pieces.count(place => @fault_at(place) is not none)
}

// A fault's pieces that are waiting or still out.
pub fn Workshop.unsettled(self, fault: Int) -> Int {
  @lines[@faults[fault].line].pieces.count(place => @fault_at(place) == fault)
}

pub fn ModelLine.spoil(edit self, craft: Str, count: Int) -> Bool {
  stage = @stage_of(craft) else return false
  if not @move(count, :passed(stage + 1), :lost) { return false }
  @spoiled.grow_by(count, stage)
  @adjustments.push(("spoilage", count))
  true
}

// The code of the first reason to refuse a spoilage correction, if there is one.
pub fn ModelLine.why_spoilage_stays(self, craft: Str, count: Int) -> Text? {
  stage = @stage_of(craft) else return "no_such_stage"
  if @spoiled.count(each => each == stage) < count { return "more_than_booked" }
  if @count(:lost) < count { "not_written_off" } else { none }
}

pub fn ModelLine.correct_spoilage(edit self, craft: Str, count: Int) -> Bool {
  stage = @stage_of(craft) else return false
  var spoiled = copy @spoiled
  for _ in 0..count { _ = spoiled.remove(spoiled.find(stage) else return false) }
  if not @move(count, :lost, :passed(stage + 1)) { return false }

  @spoiled = spoiled
  @adjustments.push(("spoilage_correction", count))
  true
}

pub fn ModelLine.restart(edit self, count: Int) -> Bool {
  if not @move(count, :lost, :passed(0)) { return false }
  @adjustments.push(("restart", count))
  true
}

// Takes one piece at a time, from the first place that has any.
pub fn ModelLine.cancel(edit self, count: Int) -> Bool {
  var after = copy self
  places = [Place.lost] + List.filled_by(@stages.size, stage => Place.passed(stage))
  for _ in 0..count {
    from = places.first_where(place => after.count(place) > 0) else return false
    _ = after.move(1, from, :canceled)
  }

  after.adjustments.push(("cancellation", count))
  self = after
  true
}

pub fn Workshop.total(self, artisan: Int, kind: Str) -> Int {
  @entries
    .filter(entry => entry.artisan == artisan and entry.kind == kind)
    .sum(entry => entry.amount)
}

pub fn Workshop.earned(self, artisan: Int) -> Int {
  @slips.filter(slip => slip.artisan == artisan).sum(slip => slip.rate * slip.count(:accepted))
}

pub fn Workshop.paid(self, artisan: Int) -> Int {
  @total(artisan, "payment") - @total(artisan, "payment_correction")
}

fn Workshop.advances_kept(self, artisan: Int) -> Int {
  @total(artisan, "advance") - @total(artisan, "repayment")
}

pub fn Workshop.balance(self, artisan: Int) -> Int {
  @earned(artisan) - @advances_kept(artisan) - @paid(artisan)
}

pub fn Workshop.advance(edit self, artisan: Int, amount: Int) -> Bool {
  @entries.push(ModelEntry { artisan, kind: "advance", amount })
  true
}

pub fn Workshop.repay(edit self, artisan: Int, amount: Int) -> Bool {
  if amount > @advances_kept(artisan) { return false }
  @entries.push(ModelEntry { artisan, kind: "repayment", amount })
  true
}

pub fn Workshop.pay(edit self, artisan: Int, amount: Int) -> Bool {
  if amount > @balance(artisan) { return false }
  @entries.push(ModelEntry { artisan, kind: "payment", amount })
  true
}

pub fn Workshop.correct_payment(edit self, artisan: Int, amount: Int) -> Bool {
  if amount > @paid(artisan) { return false }
  @entries.push(ModelEntry { artisan, kind: "payment_correction", amount })
  true
}
