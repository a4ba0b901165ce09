// Cuts a stream of samples into cycles and gaps, one sample at a time.
//
// The claims on `push` and `finish` are the rules that users rely on, and cutter_rules.stet spells
// them out. Those on private functions are only steps of the proof, which is in proofs/cutter.stet.

part cutter_rules, proofs/cutter

import ./center_line { Basis, CenterLine, surrounds_center }
import ./crossing { crossing, last_fall }
import ./events { Boundary, Cycle, Event, Gap, GapReason, advances, is_genuine }
import ./history { History, keeps_last_readable }
import ./measurement { Cut, boundary }
import ./pace { Pace }
import ./settings { InvalidSetting, Patience, Settings, is_readable }
import ./tape { Tape }
import ./trace { Trace }
import ./trigger { Trigger }

// What the samples since the last boundary amount to so far. A cycle has the fraction of an
// interval at which its first crossing fell.
type Span = cycle(F64) | gap(GapReason)

pub type Cutter {
  pub readonly settings: Settings,
  pub readonly patience: Patience,
  line: CenterLine,
  trigger: Trigger = Trigger(),
  span: Span = :gap(:partial),
  pace: Pace = Pace(),

  // How many samples the open span may have before it's lost. Only a pace makes it less than
  // `patience`.
  pub readonly deadline: Size,

  // The sample at which the signal was last lost.
  lost_at: Int = 0,

  // Everything before this has been cut off.
  pub readonly start: Boundary = Boundary { sample: 0, time: 0.0 },
  pub readonly sample_count: Size = 0,

  // The latest samples, from the one before the open cycle, or from the first of a rise in a gap.
  kept: Tape = Tape(),
  pub readonly history: ProofOnly<History> = proof_only(History { samples: [], breaks: [0] }),
}

pub fn Cutter.new(settings: Settings) -> Cutter fails InvalidSetting {
  claim if succeeds { result.is_valid() }

  settings.validate()
  basis: Basis = if settings.center is :fixed(level) { :fixed(level) } else { :unknown }
  patience = settings.checked_patience()
  Cutter { settings, patience, line: CenterLine(basis, settings.dead_band), deadline: patience }
}

pub fn Cutter.is_lost(self) -> Bool { @span is :gap(:stopped | :unreadable) }

// Whether the signal is lost because a cycle outlasted its pace, sooner than `lost_after`.
pub fn Cutter.has_stalled(self) -> Bool { @span is :gap(:stopped) and @deadline < @patience }

pub fn Cutter.has_center(self) -> Bool { @line.basis is not :unknown }

// Whether a tracked center has yet to be found, or is out of date because nothing has crossed it
// for `lost_after`. A stall alone is no reason to doubt it.
pub fn Cutter.needs_center(self) -> Bool {
  not @has_center() or (@outlasts(@patience) and @line.basis is not :fixed(_))
}

// Starts afresh from another center.
pub fn Cutter.recenter(edit self, take basis: Basis) {
  proved require @is_valid() and @needs_center()

  claim @is_valid()

  @line.reset(basis)

  // There's no telling how long the signal has been above this band, or whether it's climbing from
  // below. But a stream may begin with a rise.
  if @start.sample == @sample_count { @forget() } else { @trigger.disarm() }
}

// Takes back the center's last move, because the loss at the latest sample has dropped its cycle.
pub fn Cutter.untrack(edit self, dropped: Cycle) {
  proved require @is_valid() and @is_lost()

  claim @is_valid() and @has_center() == (old self).has_center()

  if @line.take_back(dropped) { @trigger.disarm() }
}

// Takes the next sample, and returns the cycle or gap that it ends, or the loss that it brings.
pub fn Cutter.push(
  edit self,
  sample: F64,
  second: F64 = F64.nan(),
  is_filled: Bool = false,
) -> Event? {
  proved require @is_valid()

  claim @is_valid() and @sample_count == old @sample_count + 1
  claim identical(@history, (old @history).with_samples([sample]))
  claim @finds_truly(old self, result)
  claim @cuts_at_rises(old self, sample, result) and @waits_for_crest(old self, result)
  claim @loses_on_time(old self, sample) and @announces_losses(old self, result)
  claim @keeps_pace(old self, result) and @keeps_center(old self, result)

  // A sample inside the dead band never starts a cycle.
  claim if (old @line.band).has(sample) { identical(@start, old @start) }

  found = @step(sample, second, is_filled)
  if @span is :cycle(_) { @move_center() }
  found
}

// Takes a sample, and leaves the center where it is.
fn Cutter.step(edit self, sample: F64, second: F64, is_filled: Bool) -> Event? {
  proved require @is_valid()

  claim @is_valid() by { is_valid_by_parts(self) }
  claim @finds_truly(old self, result) and @waits_for_crest(old self, result) by {
    finds_truly_by_parts(old self, self, result)
  }

  @history = proof_only(@history.with_samples([sample]))
  proof {
    keeps_last_readable(old @history, @history, @sample_count)
    surrounds_center(@line.band, sample)
  }

  @sample_count += 1
  if not is_readable(sample) {
    @kept.keep_last(0)
    @trigger.skip()
    return @lose(:unreadable)
  }

  @kept.push(sample, second, is_filled)
  if @trigger.step(sample, @line.band) is some(climbed) {
    finished = @cut(climbed)
    prove if @settings.center is :fixed(level) {
      not @history.has_trough(@start.sample, @sample_count, level, @settings)
    }

    @line.aim(finished, @settings)
    return finished
  }

  event = if @outlasts(@deadline) { @lose(:stopped) } else { none }
  if @span is :gap(_) {
    if not @crest_counts() { @trigger.disarm() }
    @kept.keep_last(@trigger.climbed() + 1)
  }

  event
}

// Reports the samples that are left as a gap. No cycle will span this point.
pub fn Cutter.finish(edit self) -> Event? {
  proved require @is_valid()

  claim @is_valid() and @start.sample == @sample_count and not @is_lost()
  claim identical(@history, (old @history).with_break())
  claim result is none or result is some(:gap(_))
  claim @finds_truly(old self, result) and @announces_losses(old self, result)

  @history = proof_only(@history.with_break())
  if @start.sample == @sample_count { return none }
  end = Boundary { sample: @sample_count, time: @settings.seconds(F64(@sample_count)) }
  reason: GapReason = if @span is :gap(known) { known } else { :partial }
  gap = Gap { start: @start, end, reason }
  @start = end
  @span = :gap(:partial)
  @pace.clear()
  @deadline = @patience
  _ = @line.drop_guess()
  @forget()
  :gap(gap)
}

// Lets a tracked center move, if the open cycle's latest sample is the one that it's waiting for.
fn Cutter.move_center(edit self) {
  proved require @is_valid() and not @is_in_gap()

  claim @is_valid()

  if @line.follow(@kept.first) { @trigger.keep_crest() }
}

// Whether the open span has more than this many samples.
fn Cutter.outlasts(self, limit: Int) -> Bool { @sample_count - @start.sample > limit }

// Whether a rise that the next sample completes would follow the last crest soon enough. A lost
// signal may come back with a jump to the middle of a wave, which would invent a short cycle.
fn Cutter.crest_counts(self) -> Bool {
  is_before_loss = @sample_count - @trigger.since_crest <= @lost_at
  @trigger.since_crest < @patience and not (is_before_loss and @outlasts(@deadline))
}

// Ends the open span where the rise of the last `climbed` steps crosses, and starts a cycle there.
fn Cutter.cut(edit self, climbed: Size) -> Event {
  require 0 < climbed < @kept.size(), climbed <= @sample_count
  require @span is :gap(_) or climbed + 3 <= @kept.size()
  require @settings.pace_cycles > 0
  proved require @is_in_gap() or @has_swung(@kept.size() - climbed - 1)

  claim if (old self).keeps_rise(climbed) {
    @history.crosses_before(@start.sample, @line.band.center, @settings)
  }

  claim if result is :cycle(cycle) and (old self).keeps_open_span() {
    @history.has_extremes(old @start.sample, @start.sample, cycle.low, cycle.high)
  }

  claim if result is :cycle(cycle) { @pace.follows(old @pace, cycle, @settings) }
  claim if result is :cycle(cycle)
      and @sample_count - 1 - old @start.sample <= @settings.deadline(old @pace.longest) {
    @settings.allows(cycle)
  }

  trough = @kept.size() - climbed - 1
  rise = crossing(@kept.first[trough..], @line.band, :rise)
  (after, fraction) = (trough + rise.next, rise.fraction)
  end = boundary(@sample_count - (@kept.size() - after), fraction, @settings)
  event: Event = match @span {
    :gap(reason) => :gap(Gap { start: @start, end, reason })
    :cycle(start) => {
      wave = Trace { samples: @kept.first[..after + 1], start, end: fraction }
      fall = last_fall(@kept.first[..trough + 1], @line.band)
      whole = Cut { start: @start, end, wave, center: @line.band.center, fall, pace: @pace.longest }
      cycle = whole.measure(@kept, @settings)
      @pace.add(wave.length(), @settings.pace_cycles)
      :cycle(cycle)
    }
  }

  @start = end
  @span = :cycle(fraction)

  // If the rise itself took longer than the pace allows, the loss comes at the next sample.
  @deadline = max(@pace.deadline(@settings, @patience), @sample_count - end.sample)
  @kept.keep_last(@kept.size() - after + 1)
  event
}

// Turns the open span into a gap, and announces the loss, unless that's been done already.
fn Cutter.lose(edit self, reason: GapReason) -> Event? {
  if @is_lost() { return none }
  @span = :gap(reason)
  @lost_at = @sample_count - 1
  @pace.clear()
  if @line.drop_guess() { @trigger.disarm() }
  :lost(@settings.seconds(F64(@sample_count - 1)))
}

// After this, the next crossing is found from later samples alone.
fn Cutter.forget(edit self) {
  @trigger = Trigger()
  @kept.keep_last(0)
}
