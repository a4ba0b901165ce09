// Cuts a stream of samples into cycles and gaps, one sample at a time.

import ./center_line { Basis, CenterLine, surrounds_center }
import ./crossing { crossing, last_fall }
import ./events { Boundary, Cycle, Event, Gap, GapReason, advances, is_genuine }
import ./history { History, keeps_last_readable }
import ./measurement { Cut, boundary }
import ./pace { Pace }
import ./settings { InvalidSetting, Patience, Settings, is_readable }
import ./tape { Tape }
import ./trace { Trace }
import ./trigger { Trigger }

// What the samples since the last boundary amount to so far. A cycle has the fraction of an
// interval at which its first crossing fell.
type Span = cycle(F64) | gap(GapReason)

pub type Cutter {
  pub readonly settings: Settings,
  pub readonly patience: Patience,
  line: CenterLine,
  trigger: Trigger = Trigger(),
  span: Span = :gap(:partial),
  pace: Pace = Pace(),

  // How many samples the open span may have before it's lost. Only a pace makes it less than
  // `patience`.
  pub readonly deadline: Size,

  // The sample at which the signal was last lost.
  lost_at: Int = 0,

  // Everything before this has been cut off.
  pub readonly start: Boundary = Boundary { sample: 0, time: 0.0 },
  pub readonly sample_count: Size = 0,

  // The latest samples, from the one before the open cycle, or from the first of a rise in a gap.
  kept: Tape = Tape(),
  pub readonly history: ProofOnly<History> = proof_only(History { samples: [], breaks: [0] }),
}

pub fn Cutter.new(settings: Settings) -> Cutter fails InvalidSetting {
  claim if succeeds { result.is_valid() }

  settings.validate()
  basis: Basis = if settings.center is :fixed(level) { :fixed(level) } else { :unknown }
  patience = settings.checked_patience()
  Cutter { settings, patience, line: CenterLine(basis, settings.dead_band), deadline: patience }
}

pub fn Cutter.is_lost(self) -> Bool { @span is :gap(:stopped | :unreadable) }

// Whether the signal is lost because a cycle outlasted its pace, sooner than `lost_after`.
pub fn Cutter.has_stalled(self) -> Bool { @span is :gap(:stopped) and @deadline < @patience }

pub fn Cutter.has_center(self) -> Bool { @line.basis is not :unknown }

// Whether a tracked center has yet to be found, or is out of date because nothing has crossed it
// for `lost_after`. A stall alone is no reason to doubt it.
pub fn Cutter.needs_center(self) -> Bool {
  not @has_center() or (@outlasts(@patience) and @line.basis is not :fixed(_))
}

// Starts afresh from another center.
pub fn Cutter.recenter(edit self, take basis: Basis) {
  proved require @is_valid() and @needs_center()

  claim @is_valid()

  @line = CenterLine(basis, @settings.dead_band)

  // There's no telling how long the signal has been above this band, or whether it's climbing from
  // below. But a stream may begin with a rise.
  if @start.sample == @sample_count { @forget() } else { @trigger.disarm() }
}

pub fn Cutter.push(
  edit self,
  sample: F64,
  second: F64 = F64.nan(),
  is_filled: Bool = false,
) -> Event? {
  proved require @is_valid()

  claim @is_valid() and @sample_count == old @sample_count + 1
  claim @has_center()
    == ((old self).has_center()
      and not (old @line.basis is :guessed(_) and result is some(:lost(_))))
  claim advances(result, old @start, @start)
  claim identical(@settings, old @settings) and @patience == old @patience
  claim if result is some(event) { is_genuine(event, @settings.dead_band, @patience) }

  // A sample inside the dead band never starts a cycle.
  claim if (old @line.band).bottom() <= sample <= (old @line.band).top() {
    identical(@start, old @start)
  }

  // With any center, a rise that the trigger awaited makes a cut, and otherwise a loss comes at
  // exactly the first unreadable sample or the deadline.
  spec is_sound = -1e100 <= sample <= 1e100
  spec rises =
    is_sound and old @trigger.stage is :awaiting_rise(_) and sample > (old @line.band).top()
  claim (result is some(:cycle(_) | :gap(_))) == rises
  claim @is_lost()
    == (not rises
      and ((old self).is_lost()
        or not is_sound
        or @sample_count - old @start.sample > old @deadline))

  // No signal is lost as stopped before the deadline that its pace sets.
  claim if result is some(:lost(_)) and is_sound {
    @sample_count - @start.sample > @settings.deadline(old @pace.longest)
  }

  // Each cycle has the pace so far, and then counts toward it. Nothing else does.
  claim match result {
    some(:cycle(cycle)) => @pace.follows(old @pace, cycle, @settings)
    else => @is_in_gap() or identical(@pace, old @pace)
  }

  // Each loss is announced, and only once.
  claim (result is some(:lost(_))) == (@is_lost() and not (old self).is_lost())
  claim (result is some(:gap(gap)) and gap.reason != :partial)
    == ((old self).is_lost() and not @is_lost())

  // A rise ends what was open, and starts a cycle. A loss keeps its first reason.
  claim (result is some(:cycle(_))) == (rises and not (old self).is_in_gap())
  claim @is_in_gap() == (not rises and ((old self).is_in_gap() or @is_lost()))
  claim if result is some(:gap(gap)) { (gap.reason == :stopped) == (old self).has_stopped() }
  claim if @is_lost() {
    @has_stopped() == if (old self).is_lost() { (old self).has_stopped() } else { is_sound }
  }

  claim if result is some(:cycle(cycle)) { @history.stays_high(cycle, @sample_count, @settings) }

  // The state and the event are true of the samples. The rules of a fixed center come singly first,
  // which keeps their proofs short.
  claim identical(@history, (old @history).with_samples([sample]))
    and @history.extends(old @history)
  claim if @settings.center is :fixed(level) { identical(@line.band.center, level) }

  claim if @settings.center is :fixed(level) { @misses_no_rise(level) }

  claim if @settings.center is :fixed(level) { @misses_no_return(level) }

  claim if @settings.center is :fixed(level) { @misses_no_early_return(level) }

  claim @keeps_latest()
  claim @dates_crest()
  claim @hides_no_rise()
  claim if result is some(:cycle(cycle)) { @history.confirms_cycle(cycle, @settings) }

  claim if result is some(:gap(gap)) {
    @history.follows_crest(
      gap.start.sample,
      gap.end.sample,
      old @deadline,
      old @line.band.center,
      @settings,
    )
  }

  claim if result is some(:gap(gap)) { @history.confirms_gap(gap, old @deadline, @settings) }

  @history = proof_only(@history.with_samples([sample]))
  proof rise_follows_crest(old self, @history)
  proof keeps_last_readable(old @history, @history, @sample_count)
  @sample_count += 1
  if not is_readable(sample) {
    @kept.keep_last(0)
    @trigger.skip()
    return @lose(:unreadable)
  }

  proof surrounds_center(@line.band, sample)

  @kept.push(sample, second, is_filled)
  if @trigger.step(sample, @line.band) is some(climbed) {
    finished = @cut(climbed)
    proof {
      if @settings.center is :fixed(level) {
        prove not @history.has_trough(@start.sample, @sample_count, level, @settings)
      }
    }

    @line.aim(finished, @settings)
    @move_center()
    return finished
  }

  event = if @outlasts(@deadline) { @lose(:stopped) } else { none }
  if @span is :gap(_) {
    if not @crest_counts() { @trigger.disarm() }
    @kept.keep_last(@trigger.climbed() + 1)
  } else {
    @move_center()
  }

  event
}

// Reports the samples that are left as a gap. No cycle will span this point.
pub fn Cutter.finish(edit self) -> Event? {
  proved require @is_valid()

  claim @is_valid() and @start.sample == @sample_count
  claim advances(result, old @start, @start)
  claim if result is some(event) { is_genuine(event, @settings.dead_band, @patience) }
  claim identical(@history, (old @history).with_break()) and @history.extends(old @history)
  claim result is none or result is some(:gap(_))
  claim if result is some(:gap(gap)) { @history.confirms_gap(gap, old @deadline, @settings) }

  // A loss ends with its gap.
  claim not @is_lost()
    and (result is some(:gap(gap)) and gap.reason != :partial) == (old self).is_lost()

  @history = proof_only(@history.with_break())
  if @start.sample == @sample_count { return none }
  end = Boundary { sample: @sample_count, time: @settings.seconds(F64(@sample_count)) }
  reason: GapReason = if @span is :gap(known) { known } else { :partial }
  gap = Gap { start: @start, end, reason }
  @start = end
  @span = :gap(:partial)
  @pace.clear()
  @deadline = @patience
  @drop_guess()
  @forget()
  :gap(gap)
}

// Whether the open span has more than this many samples.
fn Cutter.outlasts(self, limit: Int) -> Bool { @sample_count - @start.sample > limit }

// Whether a rise that the next sample completes would follow the last crest soon enough. A lost
// signal may come back with a jump to the middle of a wave, which would invent a short cycle.
fn Cutter.crest_counts(self) -> Bool {
  is_before_loss = @sample_count - @trigger.since_crest <= @lost_at
  @trigger.since_crest < @patience and not (is_before_loss and @outlasts(@deadline))
}

// Ends the open span where the rise of the last `climbed` steps crosses, and starts a cycle there.
fn Cutter.cut(edit self, climbed: Size) -> Event {
  require 0 < climbed < @kept.size(), climbed <= @sample_count
  require @span is :gap(_) or climbed + 3 <= @kept.size()
  require @settings.pace_cycles > 0
  proved require @is_in_gap() or @has_swung(@kept.size() - climbed - 1)

  claim if (old self).keeps_rise(climbed) {
    @history.crosses_before(@start.sample, @line.band.center, @settings)
  }

  claim if result is :cycle(cycle) and (old self).keeps_open_span() {
    @history.has_extremes(old @start.sample, @start.sample, cycle.low, cycle.high)
  }

  claim if result is :cycle(cycle) { @pace.follows(old @pace, cycle, @settings) }
  claim if result is :cycle(cycle)
      and @sample_count - 1 - old @start.sample <= @settings.deadline(old @pace.longest) {
    @settings.allows(cycle)
  }

  trough = @kept.size() - climbed - 1
  rise = crossing(@kept.first[trough..], @line.band, :rise)
  (after, fraction) = (trough + rise.next, rise.fraction)
  end = boundary(@sample_count - (@kept.size() - after), fraction, @settings)
  event: Event = match @span {
    :gap(reason) => :gap(Gap { start: @start, end, reason })
    :cycle(start) => {
      wave = Trace { samples: @kept.first[..after + 1], start, end: fraction }
      fall = last_fall(@kept.first[..trough + 1], @line.band)
      whole = Cut { start: @start, end, wave, center: @line.band.center, fall, pace: @pace.longest }

      cycle = whole.measure(@kept, @settings)
      @pace.add(wave.length(), @settings.pace_cycles)
      :cycle(cycle)
    }
  }

  @start = end
  @span = :cycle(fraction)

  // If the rise itself took longer than the pace allows, the loss comes at the next sample.
  @deadline = max(@pace.deadline(@settings, @patience), @sample_count - end.sample)
  @kept.keep_last(@kept.size() - after + 1)
  event
}

// Takes back the center's last move, because the loss at the latest sample has dropped its cycle.
pub fn Cutter.untrack(edit self, dropped: Cycle) {
  proved require @is_valid() and @is_lost()

  claim @is_valid()

  if @line.take_back(dropped) { @trigger.disarm() }
}

// Lets a tracked center move, if the open cycle's latest sample is the one that it's waiting for.
fn Cutter.move_center(edit self) {
  proved require @is_valid() and not @is_in_gap()

  claim @is_valid()

  if @line.follow(@kept.first) { @trigger.keep_crest() }
}

// A guess would skew the cycles of whatever comes next.
fn Cutter.drop_guess(edit self) {
  if @line.basis is :guessed(_) {
    @line = CenterLine(:unknown, @settings.dead_band)
    @trigger.disarm()
  }
}

// Turns the open span into a gap, and announces the loss, unless that's been done already.
fn Cutter.lose(edit self, reason: GapReason) -> Event? {
  if @is_lost() { return none }
  @span = :gap(reason)
  @lost_at = @sample_count - 1
  @pace.clear()
  @drop_guess()
  :lost(@settings.seconds(F64(@sample_count - 1)))
}

// After this, the next crossing is found from later samples alone.
fn Cutter.forget(edit self) {
  @trigger = Trigger()
  @kept.keep_last(0)
}

pub spec fn Cutter.is_in_gap(self) -> Bool { @span is :gap(_) }

pub spec fn Cutter.has_stopped(self) -> Bool { @span is :gap(:stopped) }

// What holds between calls.
pub spec fn Cutter.is_valid(self) -> Bool { @is_consistent() and @fits_history() }

// The fields agree with each other.
spec fn Cutter.is_consistent(self) -> Bool {
  open = @sample_count - @start.sample
  if open < 0 or (@outlasts(@deadline) and not @is_lost()) { return false }
  if @settings.tracking_cycles < 1 or not (0.0 <= @settings.dead_band <= 1e100) { return false }
  if @settings.pace_cycles < 1 or not (2 <= @deadline <= @patience) { return false }
  if @is_in_gap() and not @pace.is_clear() { return false }
  if not identical(@line.band.reach, @settings.dead_band) { return false }

  // Memory doesn't grow with the stream.
  if @kept.size() > @patience + 1 or @pace.lengths.size > @settings.pace_cycles { return false }

  // A rise has a sample before its crossing, and all of it is kept.
  rise = if @trigger.stage is :awaiting_rise(climbed) { climbed + 1 } else { 0 }
  if rise > min(open, @kept.size()) { return false }
  if rise > 0 and not (rise <= @trigger.since_crest < @patience) { return false }

  if @is_in_gap() { return true }
  if @trigger.since_crest >= open { return false }
  if rise >= open or @kept.size() != open + 1 or @needs_center() { return false }

  // The open cycle has the crest and the trough that the trigger has seen.
  match @trigger.stage {
    :awaiting_crest => false
    :awaiting_trough => @has_crest_before(@kept.size())
    :awaiting_rise(climbed) => @has_swung(@kept.size() - climbed - 1)
  }
}

spec fn Cutter.has_crest_before(self, end: Int) -> Bool {
  end <= @kept.size() and any index in 1..end { @kept.first[index] > @line.band.top() }
}

// The kept samples have a crest, and then this trough.
spec fn Cutter.has_swung(self, trough: Int) -> Bool {
  0 <= trough < @kept.size()
    and @has_crest_before(trough)
    and @kept.first[trough] < @line.band.bottom()
}

// The last `climbed` steps are a rise, and are kept.
spec fn Cutter.keeps_rise(self, climbed: Int) -> Bool {
  last = @sample_count - 1
  @kept.size() <= @sample_count == @history.samples.size
    and identical(@kept.first, @history.samples[@sample_count - @kept.size()..])
    and @history.is_rise(last - climbed, last, @line.band.center, @settings)
    and @history.samples[last - climbed] < @line.band.center < @history.samples[last]
}

spec fn Cutter.keeps_open_span(self) -> Bool {
  0 < @start.sample <= @sample_count == @history.samples.size
    and identical(@kept.first, @history.samples[@start.sample - 1..])
    and @history.is_readable(@start.sample, @sample_count)
}

// The state is true of the samples that have been pushed.
spec fn Cutter.fits_history(self) -> Bool {
  opaque

  samples = @history.samples
  (from, to) = (@start.sample, @sample_count)
  dropped = to - @kept.size()
  if samples.size != to or dropped < 0 or @patience != @settings.patience() { return false }
  if not identical(@kept.first, samples[dropped..]) or not @has_true_deadline() { return false }
  if not (@keeps_latest() and @dates_crest() and @hides_no_rise()) { return false }
  if @settings.center is :fixed(level) {
    if not (-1e100 <= level <= 1e100 and identical(@line.basis, :fixed(level))) { return false }
    if not (@misses_no_rise(level) and @misses_no_return(level)) { return false }
    if not @misses_no_early_return(level) { return false }
  }

  if @trigger.stage is :awaiting_rise(climbed) {
    if climbed >= to or not (samples[to - climbed - 1] < @line.band.bottom()) { return false }
    if not (samples[to - climbed - 1] < @line.band.center) { return false }
    if not @history.is_readable(to - climbed, to) { return false }
    if any at in to - climbed..to { not @line.band.has(samples[at]) } { return false }
  }

  match @span {
    :cycle(_) => @history.is_readable(from, to)
    :gap(:partial) => @history.is_readable(from, to) and @history.breaks.has(from)
    :gap(:stopped) =>
      from + @deadline < to - @trigger.climbed() and @history.is_readable(from, from + @deadline)
    :gap(:unreadable) => not @history.is_readable(from, to - @trigger.climbed())
  }
}

// The deadline is the one that the pace sets. It's only later if that passed during the rise which
// the latest sample completed, and then the next sample can't complete another.
spec fn Cutter.has_true_deadline(self) -> Bool {
  paced = @settings.deadline(@pace.longest)
  @settings.least_deadline() <= @deadline
    and (@is_lost()
      or @deadline == paced
      or (paced < @deadline == @sample_count - @start.sample
        and @trigger.stage is not :awaiting_rise(_)))
}

// The trigger has the stream's last readable sample.
spec fn Cutter.keeps_latest(self) -> Bool {
  identical(@trigger.latest, @history.last_readable(@sample_count))
    and every position in @history.breaks { position <= @sample_count }
}

// A loss is dated truly, and so is a crest since then, or any crest about a fixed center. After the
// deadline, only one since the loss leads to a rise.
spec fn Cutter.dates_crest(self) -> Bool {
  opaque

  (from, crest) = (@start.sample, @sample_count - 1 - @trigger.since_crest)
  if @settings.center is :fixed(level) and not @history.starts_swing(crest, level, @settings) {
    return false
  }

  if not @is_lost() { return true }
  from <= @lost_at < @sample_count
    and @history.is_readable(from, @lost_at)
    and (if @has_stopped() {
      @lost_at == from + @deadline
    } else {
      not @history.is_readable(@lost_at, @lost_at + 1)
    })
    and if crest >= @lost_at {
      @trigger.stage is :awaiting_crest or @history.comes_up(crest, @line.band.center, @settings)
    } else {
      @trigger.stage is not :awaiting_rise(_) or not @outlasts(@deadline)
    }
}

// With any center, once the open cycle has come down below its band, the trigger awaits a rise.
spec fn Cutter.hides_no_rise(self) -> Bool {
  opaque

  (from, to, center) = (@start.sample, @sample_count, @line.band.center)
  @is_in_gap()
    or if @trigger.stage is :awaiting_rise(_) {
      not @history.rises_again(from, to, center, @settings)
    } else {
      not @history.comes_below(from, to, center, @settings)
    }
}

// Until the signal is lost, the open span has no rise, and after a trough the trigger awaits one.
spec fn Cutter.misses_no_rise(self, level: F64) -> Bool {
  opaque

  (from, to) = (@start.sample, @sample_count)
  match @span {
    :gap(:unreadable) => true
    :gap(:stopped) => not @history.has_rise(from, from + @deadline, level, @settings)
    :gap(:partial) | :cycle(_) => not @history.has_rise(from, to, level, @settings)
      and @trigger.since_crest <= to - from
      and match @trigger.stage {
        :awaiting_crest => to - from >= @patience
        :awaiting_trough => not @history.has_trough(from, to, level, @settings)
        :awaiting_rise(_) => true
      }
  }
}

// A lost signal has made no whole swing, and the trigger is following any that it has begun.
spec fn Cutter.misses_no_return(self, level: F64) -> Bool {
  opaque

  if not @is_lost() { return true }
  from = @start.sample + if @span is :gap(:stopped) { @deadline } else { 0 }
  to = @sample_count
  not @history.has_swing(from, to, level, @settings) and every at in from..to {
    if @history.is_recent_crest(at, to, level, @settings) {
      @trigger.since_crest < to - at and match @trigger.stage {
        :awaiting_crest => false
        :awaiting_trough => not @history.has_trough(at, to, level, @settings)
        :awaiting_rise(_) => true
      }
    }
  }
}

// Until its deadline, an unreadable gap needs no new crest, so it has no readable rise.
spec fn Cutter.misses_no_early_return(self, level: F64) -> Bool {
  opaque

  if @span is not :gap(:unreadable) { return true }
  (from, to) = (@start.sample, @sample_count)
  if @history.has_readable_rise(from, min(to, from + @deadline), level, @settings) { return false }
  to - from >= @deadline
    or (@trigger.since_crest <= to - from and match @trigger.stage {
      :awaiting_crest => false
      :awaiting_trough => not @history.climbs_from_trough(from, to, level, @settings)
      :awaiting_rise(_) => true
    })
}

// The rise that the trigger awaits follows a crest that still counts.
proof fn rise_follows_crest(cutter: Cutter, later: History) {
  spec (now, center) = (cutter.sample_count, cutter.line.band.center)

  require cutter.is_valid(), later.extends(cutter.history)

  claim if cutter.trigger.stage is :awaiting_rise(climbed)
      and later.is_rise(now - climbed - 1, now, center, cutter.settings) {
    every at in now - climbed..=now {
      later.follows_crest(cutter.start.sample, at, cutter.deadline, center, cutter.settings)
    }
  }
}
