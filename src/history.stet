// Judges events by the samples that they're about. Only claims use this, and it calls no code.

part history_rises, proofs/history

import ./events { Cycle, Event, Gap }
import ./settings { Settings }

// Every sample of the first channel, and the positions at which the stream began or was finished.
pub spec data History { samples: List<F64>, breaks: List<Int> }

pub spec fn History.with_samples(self, more: [F64]) -> History {
  History { ..self, samples: @samples + more }
}

pub spec fn History.with_break(self) -> History {
  History { ..self, breaks: @breaks + [@samples.size] }
}

pub spec fn History.extends(self, earlier: History) -> Bool {
  earlier.samples.size <= @samples.size
    and (every at in 0..earlier.samples.size { identical(@samples[at], earlier.samples[at]) })
    and (every position in earlier.breaks { @breaks.has(position) })
    and (every position in @breaks {
      position >= earlier.samples.size or earlier.breaks.has(position)
    })
}

// The samples bear this event out. A stopped gap may begin with a cycle, if the signal stuck high
// at its end. With a fixed center, no such cycle is reported. The samples don't give a gap's
// deadline, unless there's no stall ratio, so `Cutter.push` claims what it is.
pub spec fn History.confirms(self, event: Event, settings: Settings) -> Bool {
  opaque

  match event {
    :cycle(cycle) => @confirms_cycle(cycle, settings)
      and (settings.center is not :fixed(_) or @comes_down(cycle, settings))
    :gap(gap) => any deadline in settings.least_deadline()..=settings.patience() {
      @confirms_gap(gap, deadline, settings)
        or any cycle: Cycle { @begins_with_stuck_cycle(gap, cycle, deadline, settings) }
    }
    :lost(_) => true
  }
}

// Within `lost_after`, the signal has come down from the crest after this cycle, or has gone
// missing, or the stream has been finished.
pub spec fn History.comes_down(self, cycle: Cycle, settings: Settings) -> Bool {
  top = cycle.center + settings.dead_band
  any at in cycle.end.sample + 1..=cycle.end.sample + settings.patience() {
    @breaks.has(at)
      or (at < @samples.size and @samples[at - 1] > top and not (top < @samples[at] <= 1e100))
  }
}

// The gap is this cycle and then a stopped gap, and the signal stayed high until that was lost.
pub spec fn History.begins_with_stuck_cycle(
  self,
  gap: Gap,
  cycle: Cycle,
  deadline: Int,
  settings: Settings,
) -> Bool {
  gap.reason == :stopped
    and identical(gap.start, cycle.start)
    and cycle.end.sample - cycle.start.sample <= settings.patience()
    and @confirms_cycle(cycle, settings)
    and @confirms_gap(Gap { ..gap, start: cycle.end }, deadline, settings)
    and @stays_high(cycle, cycle.end.sample + deadline + 1, settings)
}

// The rise that ends this cycle leaves the dead band, and the samples stay above it up to `to`.
pub spec fn History.stays_high(self, cycle: Cycle, to: Int, settings: Settings) -> Bool {
  (bottom, top) = (cycle.center - settings.dead_band, cycle.center + settings.dead_band)
  from = cycle.end.sample
  from < to
    and @is_readable(from, to)
    and @samples[to - 1] > top
    and (every at in from..to { not (@samples[at] < bottom) })
    and (every at in from + 1..to {
      if @samples[at - 1] > top { @samples[at] > top }
    })
}

// The samples bear this gap out, if it could have this many of them before it was lost.
pub spec fn History.confirms_gap(self, gap: Gap, deadline: Int, settings: Settings) -> Bool {
  opaque

  @confirms_reason(gap, deadline)
    and not @hides_crossing(gap, deadline, settings)
    and (@breaks.has(gap.end.sample) or @ends_in_rise(gap, deadline, settings))
}

// A cycle's samples are readable, its pace allows that many, its extremes are theirs, and it ends
// at an upward crossing. It has no other rise once the signal has come down, so it isn't two cycles
// taken for one. With a fixed center it has none at all.
pub spec fn History.confirms_cycle(self, cycle: Cycle, settings: Settings) -> Bool {
  opaque

  (from, to) = (cycle.start.sample, cycle.end.sample)
  from < to < @samples.size
    and settings.allows(cycle)
    and @is_readable(from, to)
    and @has_extremes(from, to, cycle.low, cycle.high)
    and @crosses_before(to, cycle.center, settings)
    and not @rises_again(from, to, cycle.center, settings)
    and cycle.is_weak == (cycle.high - cycle.low < settings.weak_below)
    and if settings.center is :fixed(level) {
      identical(cycle.center, level) and not @has_rise(from, to, level, settings)
    } else {
      true
    }
}

// A gap's reason is true.
spec fn History.confirms_reason(self, gap: Gap, deadline: Int) -> Bool {
  (from, to) = (gap.start.sample, gap.end.sample)
  if to > @samples.size { return false }
  match gap.reason {
    :partial => @is_readable(from, to) and (@breaks.has(from) or @breaks.has(to))
    :stopped => from + deadline < to and @is_readable(from, from + deadline)
    :unreadable => not @is_readable(from, to)
  }
}

// Any rise before the deadline has to end a gap. Once the signal is lost, a whole swing has to.
spec fn History.hides_crossing(self, gap: Gap, deadline: Int, settings: Settings) -> Bool {
  :fixed(level) = settings.center else return false
  (from, to) = (gap.start.sample, gap.end.sample)
  loss = from + deadline
  match gap.reason {
    :partial => @has_rise(from, to, level, settings)
    :stopped => @has_rise(from, loss, level, settings) or @has_swing(loss, to, level, settings)
    :unreadable =>
      @has_rise(from, min(to, loss), level, settings) or @has_swing(from, to, level, settings)
  }
}

// The gap ends in a rise whose crest still counts. A gap doesn't give its center, so only a fixed
// one is known here, and `Cutter.push` claims what a tracked one is.
spec fn History.ends_in_rise(self, gap: Gap, deadline: Int, settings: Settings) -> Bool {
  (from, to) = (gap.start.sample, gap.end.sample)
  if settings.center is :fixed(level) {
    @crosses_before(to, level, settings) and @follows_crest(from, to, deadline, level, settings)
  } else {
    any center: F64 { @follows_crest(from, to, deadline, center, settings) }
  }
}

// The gap `from..to` ends in a rise whose crest still counts. After the deadline, that has to have
// come up since the loss. Until then it may be an earlier one, which may have been about another
// band if the center is tracked.
pub spec fn History.follows_crest(
  self,
  from: Int,
  to: Int,
  deadline: Int,
  center: F64,
  settings: Settings,
) -> Bool {
  opaque

  any trough in 0..to {
    any last in to..@samples.size {
      @is_rise(trough, last, center, settings)
        and if last > from + deadline {
          any crest in from..trough {
            @comes_up(crest, center, settings)
              and last <= crest + settings.patience()
              and (crest >= from + deadline or not @is_readable(from, crest))
          }
        } else {
          settings.center is not :fixed(_) or any crest in last - settings.patience()..trough {
            @starts_swing(crest, center, settings)
          }
        }
    }
  }
}

// The signal comes up at this sample. A switch-on needs no crest, so a stream begins as if it had
// just had one.
pub spec fn History.starts_swing(self, at: Int, center: F64, settings: Settings) -> Bool {
  @comes_up(at, center, settings) or (at >= -1 and @breaks.has(at + 1))
}

// This sample is above the dead band, and the last readable one before it wasn't.
pub spec fn History.comes_up(self, at: Int, center: F64, settings: Settings) -> Bool {
  top = center + settings.dead_band
  @is_readable(at, at + 1) and @samples[at] > top and not (@last_readable(at) > top)
}

// The last readable sample before this position, or a NaN if its stream has had none.
pub spec fn History.last_readable(self, at: Int) -> F64 {
  decreases at

  if at <= 0 or at > @samples.size or @breaks.has(at) { return F64.nan() }
  if -1e100 <= @samples[at - 1] <= 1e100 { @samples[at - 1] } else { @last_readable(at - 1) }
}

// A rise through the dead band crosses between this sample and the one before it.
pub spec fn History.crosses_before(self, at: Int, center: F64, settings: Settings) -> Bool {
  opaque

  any trough in 0..at {
    any crest in at..@samples.size {
      @is_rise(trough, crest, center, settings) and @is_cut_at(trough, crest, at, center)
    }
  }
}

// These are the last sample below the dead band and the first one above it.
pub spec fn History.is_rise(
  self,
  trough: Int,
  crest: Int,
  center: F64,
  settings: Settings,
) -> Bool {
  (bottom, top) = (center - settings.dead_band, center + settings.dead_band)
  0 <= trough < crest < @samples.size
    and @samples[trough] < bottom
    and @samples[crest] > top
    and every at in trough + 1..crest { bottom <= @samples[at] <= top }
}

// A steady rise is cut at the center. Any other is cut at its middle, whatever is in the band.
pub spec fn History.is_cut_at(self, trough: Int, crest: Int, at: Int, center: F64) -> Bool {
  if not (0 <= trough < at <= crest < @samples.size) { return false }
  if every step in trough..crest { @samples[step] < @samples[step + 1] } {
    @samples[at - 1] <= center < @samples[at]
  } else {
    2 * (at - 1) <= trough + crest <= 2 * at
  }
}

pub spec fn History.has_extremes(self, from: Int, to: Int, low: F64, high: F64) -> Bool {
  0 <= from
    and to <= @samples.size
    and (every at in from..to { low <= @samples[at] <= high })
    and (any at in from..to { @samples[at] == low })
    and (any at in from..to { @samples[at] == high })
}

pub spec fn History.is_readable(self, from: Int, to: Int) -> Bool {
  0 <= from and to <= @samples.size and every at in from..to { -1e100 <= @samples[at] <= 1e100 }
}
