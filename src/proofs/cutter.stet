// The proof that a cutter keeps its rules: what's true of it between calls, and some lemmas. Users
// rely on none of this directly.

part of cutter

// What holds between calls.
pub spec fn Cutter.is_valid(self) -> Bool { @is_consistent() and @fits_history() }

// The fields agree with each other.
spec fn Cutter.is_consistent(self) -> Bool {
  open = @sample_count - @start.sample
  if open < 0 or (@outlasts(@deadline) and not @is_lost()) { return false }
  if @settings.tracking_cycles < 1 or not (0.0 <= @settings.dead_band <= 1e100) { return false }
  if @settings.pace_cycles < 1 or not (2 <= @deadline <= @patience) { return false }
  if @is_in_gap() and not @pace.is_clear() { return false }
  if not identical(@line.band.reach, @settings.dead_band) { return false }

  // Memory doesn't grow with the stream.
  if @kept.size() > @patience + 1 or @pace.lengths.size > @settings.pace_cycles { return false }

  // A rise has a sample before its crossing, and all of it is kept.
  rise = if @trigger.stage is :awaiting_rise(climbed) { climbed + 1 } else { 0 }
  if rise > min(open, @kept.size()) { return false }
  if rise > 0 and not (rise <= @trigger.since_crest < @patience) { return false }
  if rise > 0 and @trigger.latest > @line.band.top() { return false }

  if @is_in_gap() { return true }
  if @trigger.since_crest >= open { return false }
  if rise >= open or @kept.size() != open + 1 or @needs_center() { return false }

  // The open cycle has the crest and the trough that the trigger has seen.
  match @trigger.stage {
    :awaiting_crest => false
    :awaiting_trough => @has_crest_before(@kept.size())
    :awaiting_rise(climbed) => @has_swung(@kept.size() - climbed - 1)
  }
}

spec fn Cutter.has_crest_before(self, end: Int) -> Bool {
  end <= @kept.size() and any index in 1..end { @kept.first[index] > @line.band.top() }
}

// The kept samples have a crest, and then this trough.
spec fn Cutter.has_swung(self, trough: Int) -> Bool {
  0 <= trough < @kept.size()
    and @has_crest_before(trough)
    and @kept.first[trough] < @line.band.bottom()
}

// The last `climbed` steps are a rise, and are kept.
spec fn Cutter.keeps_rise(self, climbed: Int) -> Bool {
  last = @sample_count - 1
  @kept.size() <= @sample_count == @history.samples.size
    and identical(@kept.first, @history.samples[@sample_count - @kept.size()..])
    and @history.is_rise(last - climbed, last, @line.band.center, @settings)
    and @history.samples[last - climbed] < @line.band.center < @history.samples[last]
}

spec fn Cutter.keeps_open_span(self) -> Bool {
  0 < @start.sample <= @sample_count == @history.samples.size
    and identical(@kept.first, @history.samples[@start.sample - 1..])
    and @history.is_readable(@start.sample, @sample_count)
}

// The state is true of the samples that have been pushed.
spec fn Cutter.fits_history(self) -> Bool {
  opaque

  samples = @history.samples
  (from, to) = (@start.sample, @sample_count)
  dropped = to - @kept.size()
  if samples.size != to or dropped < 0 or @patience != @settings.patience() { return false }
  if not identical(@kept.first, samples[dropped..]) or not @has_true_deadline() { return false }
  if not (@keeps_latest() and @dates_crest() and @hides_no_rise()) { return false }
  if @settings.center is :fixed(level) {
    if not (-1e100 <= level <= 1e100 and identical(@line.basis, :fixed(level))) { return false }
    if not (@misses_no_rise(level) and @misses_no_return(level)) { return false }
    if not @misses_no_early_return(level) { return false }
  }

  if @trigger.stage is :awaiting_rise(climbed) {
    if climbed >= to or not (samples[to - climbed - 1] < @line.band.bottom()) { return false }
    if not (samples[to - climbed - 1] < @line.band.center) { return false }
    if not @history.is_readable(to - climbed, to) { return false }
    if any at in to - climbed..to { not @line.band.has(samples[at]) } { return false }
  }

  match @span {
    :cycle(_) => @history.is_readable(from, to)
    :gap(:partial) => @history.is_readable(from, to) and @history.breaks.has(from)
    :gap(:stopped) =>
      from + @deadline < to - @trigger.climbed() and @history.is_readable(from, from + @deadline)
    :gap(:unreadable) => not @history.is_readable(from, to - @trigger.climbed())
  }
}

// The deadline is the one that the pace sets. It's only later if that passed during the rise which
// the latest sample completed, and then the next sample can't complete another.
spec fn Cutter.has_true_deadline(self) -> Bool {
  paced = @settings.deadline(@pace.longest)
  @settings.least_deadline() <= @deadline
    and (@is_lost()
      or @deadline == paced
      or (paced < @deadline == @sample_count - @start.sample
        and @trigger.stage is not :awaiting_rise(_)))
}

// The trigger has the stream's last readable sample.
spec fn Cutter.keeps_latest(self) -> Bool {
  identical(@trigger.latest, @history.last_readable(@sample_count))
    and every position in @history.breaks { position <= @sample_count }
}

// A loss is dated truly, and so is a crest since then, or any crest about a fixed center. After the
// deadline, only one since the loss leads to a rise.
spec fn Cutter.dates_crest(self) -> Bool {
  opaque

  (from, crest) = (@start.sample, @sample_count - 1 - @trigger.since_crest)
  if @settings.center is :fixed(level) and not @history.starts_swing(crest, level, @settings) {
    return false
  }

  if not @is_lost() { return true }
  from <= @lost_at < @sample_count
    and @history.is_readable(from, @lost_at)
    and (if @has_stopped() {
      @lost_at == from + @deadline
    } else {
      not @history.is_readable(@lost_at, @lost_at + 1)
    })
    and if crest >= @lost_at {
      @trigger.stage is :awaiting_crest or @history.comes_up(crest, @line.band.center, @settings)
    } else {
      @trigger.stage is not :awaiting_rise(_) or not @outlasts(@deadline)
    }
}

// With any center, once the open cycle has come down below its band, the trigger awaits a rise.
spec fn Cutter.hides_no_rise(self) -> Bool {
  opaque

  (from, to, center) = (@start.sample, @sample_count, @line.band.center)
  @is_in_gap()
    or if @trigger.stage is :awaiting_rise(_) {
      not @history.rises_again(from, to, center, @settings)
    } else {
      not @history.comes_below(from, to, center, @settings)
    }
}

// Until the signal is lost, the open span has no rise, and after a trough the trigger awaits one.
spec fn Cutter.misses_no_rise(self, level: F64) -> Bool {
  opaque

  (from, to) = (@start.sample, @sample_count)
  match @span {
    :gap(:unreadable) => true
    :gap(:stopped) => not @history.has_rise(from, from + @deadline, level, @settings)
    :gap(:partial) | :cycle(_) => not @history.has_rise(from, to, level, @settings)
      and @trigger.since_crest <= to - from
      and match @trigger.stage {
        :awaiting_crest => to - from >= @patience
        :awaiting_trough => not @history.has_trough(from, to, level, @settings)
        :awaiting_rise(_) => true
      }
  }
}

// A lost signal has made no whole swing, and the trigger is following any that it has begun.
spec fn Cutter.misses_no_return(self, level: F64) -> Bool {
  opaque

  if not @is_lost() { return true }
  from = @start.sample + if @span is :gap(:stopped) { @deadline } else { 0 }
  to = @sample_count
  not @history.has_swing(from, to, level, @settings) and every at in from..to {
    if @history.is_recent_crest(at, to, level, @settings) {
      @trigger.since_crest < to - at and match @trigger.stage {
        :awaiting_crest => false
        :awaiting_trough => not @history.has_trough(at, to, level, @settings)
        :awaiting_rise(_) => true
      }
    }
  }
}

// Until its deadline, an unreadable gap needs no new crest, so it has no readable rise.
spec fn Cutter.misses_no_early_return(self, level: F64) -> Bool {
  opaque

  if @span is not :gap(:unreadable) { return true }
  (from, to) = (@start.sample, @sample_count)
  if @history.has_rise(from, min(to, from + @deadline), level, @settings) { return false }
  to - from >= @deadline
    or (@trigger.since_crest <= to - from and match @trigger.stage {
      :awaiting_crest => false
      :awaiting_trough => not @history.climbs_from_trough(from, to, level, @settings)
      :awaiting_rise(_) => true
    })
}

// This is the cutter's open cycle, cut at a rise that the next sample completes.
spec fn Cutter.ends_cycle_at_rise(self, cycle: Cycle, later: History) -> Bool {
  (from, to) = (@start.sample, cycle.end.sample)
  @span is :cycle(_)
    and identical(cycle.start, @start)
    and identical(cycle.center, @line.band.center)
    and from < to <= @sample_count < later.samples.size
    and later.crosses_before(to, cycle.center, @settings)
    and later.has_extremes(from, to, cycle.low, cycle.high)
    and @settings.allows(cycle)
    and cycle.is_weak == (cycle.high - cycle.low < @settings.weak_below)
}

// Such a cycle has hidden no other rise.
proof fn rise_ends_cycle(cutter: Cutter, cycle: Cycle, later: History) {
  require cutter.is_valid(), later.extends(cutter.history), cutter.ends_cycle_at_rise(cycle, later)

  claim later.confirms_cycle(cycle, cutter.settings)
}

// The next sample completes the rise that the cutter awaits, and this is its open gap, cut there.
spec fn Cutter.ends_gap_at_rise(self, gap: Gap, later: History) -> Bool {
  (now, center) = (@sample_count, @line.band.center)
  :awaiting_rise(climbed) = @trigger.stage else return false
  identical(gap.start, @start)
    and identical(@span, :gap(gap.reason))
    and now - climbed <= gap.end.sample <= now
    and later.is_rise(now - climbed - 1, now, center, @settings)
    and later.crosses_before(gap.end.sample, center, @settings)
}

// Such a rise follows a crest that still counts, and the gap has hidden no other.
proof fn rise_ends_gap(cutter: Cutter, gap: Gap, later: History) {
  spec (center, settings) = (cutter.line.band.center, cutter.settings)

  require cutter.is_valid(), later.extends(cutter.history), cutter.ends_gap_at_rise(gap, later)

  claim later.follows_crest(gap.start.sample, gap.end.sample, cutter.deadline, center, settings)
  claim later.confirms_gap(gap, cutter.deadline, settings)
}

// Asking for the parts one at a time keeps their proofs short.
proof fn is_valid_by_parts(cutter: Cutter) {
  require cutter.is_consistent()
  require if cutter.settings.center is :fixed(level) { identical(cutter.line.band.center, level) }
  require if cutter.settings.center is :fixed(level) { cutter.misses_no_rise(level) }
  require if cutter.settings.center is :fixed(level) { cutter.misses_no_return(level) }
  require if cutter.settings.center is :fixed(level) { cutter.misses_no_early_return(level) }
  require cutter.keeps_latest(), cutter.dates_crest(), cutter.hides_no_rise()
  require cutter.fits_history()

  claim cutter.is_valid()
}

proof fn finds_truly_by_parts(before: Cutter, after: Cutter, found: Event?) {
  spec (history, settings) = (after.history, after.settings)

  require identical(settings, before.settings), after.patience == before.patience
  require history.extends(before.history), advances(found, before.start, after.start)
  require if found is some(event) { is_genuine(event, settings.dead_band, after.patience) }
  require if found is some(:cycle(cycle)) {
    history.stays_high(cycle, after.sample_count, settings)
  }

  require if found is some(:cycle(cycle)) { before.ends_cycle_at_rise(cycle, history) }
  require before.is_valid(), if found is some(:gap(gap)) { before.ends_gap_at_rise(gap, history) }

  claim after.finds_truly(before, found) and after.waits_for_crest(before, found)

  if found is some(:cycle(cycle)) { rise_ends_cycle(before, cycle, history) }
  if found is some(:gap(gap)) { rise_ends_gap(before, gap, history) }
}
