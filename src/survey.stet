// Finds the center of a signal that has just begun, or has come back after a loss.

import ./center_line { Basis }
import ./cutter { Cutter }
import ./estimate { Estimate }
import ./events { Cycle, Event }
import ./reporter { Reporter }
import ./settings { is_readable }
import ./tape { Tape }
import ./trace { extremes }

// Gives a sample to the cutter, or holds it while the center is looked for.
pub inline fn accept(
  edit held: Tape,
  edit reporter: Reporter,
  sample: F64,
  second: F64,
  is_filled: Bool,
  edit reported: List<Event>,
) {
  proved require reporter.is_valid() and may_hold(held, reporter)

  claim reporter.is_valid() and may_hold(held, reporter)
  claim reporter.cutter.sample_count + held.size()
    == old reporter.cutter.sample_count + old held.size() + 1
  claim identical(
    reporter.cutter.history.with_samples(held.first),
    (old reporter.cutter.history).with_samples(old held.first).with_samples([sample]),
  )
  claim reporter.carries_on(old reporter, old reported, reported)

  if not reporter.cutter.needs_center() {
    reporter.push(sample, second, is_filled, edit reported)
    return
  }

  // A swing up to a crossing takes at most `patience` samples, and so does the cycle after it. So
  // if three times that many have no cycle, none will ever need the first third.
  held.push(sample, second, is_filled)
  if held.size() == 3 * reporter.cutter.patience {
    release(edit held, edit reporter, reporter.cutter.patience, edit reported)
  }
}

// Samples are only held while there's no center, and until there are enough to search.
pub spec fn may_hold(held: Tape, reporter: Reporter) -> Bool {
  (held.size() == 0 or reporter.cutter.needs_center())
    and held.size() < 3 * reporter.cutter.patience
}

// Looks for the center in the held samples. If it's there, they all go to the cutter, and otherwise
// only the oldest `at_least` do.
pub fn release(
  edit held: Tape,
  edit reporter: Reporter,
  at_least: Size,
  edit reported: List<Event>,
) {
  proved require 0 < at_least <= held.size()
  proved require reporter.is_valid() and reporter.cutter.needs_center()

  claim reporter.is_valid() and (held.size() == 0 or reporter.cutter.needs_center())
  claim reporter.cutter.sample_count + held.size()
    == old reporter.cutter.sample_count + old held.size()
  claim held.size() <= old held.size() - at_least
  claim identical(
    reporter.cutter.history.with_samples(held.first),
    (old reporter.cutter.history).with_samples(old held.first),
  )
  claim reporter.carries_on(old reporter, old reported, reported)

  reporter.recenter(find_center(reporter.cutter, held.first))
  var count = 0
  while count < at_least or (count < held.size() and reporter.cutter.has_center()) {
    reporter.push(held.first[count], held.second[count], held.is_filled(count), edit reported)
    count += 1
  }

  held.keep_last(held.size() - count)
}

// The center of the whole cycles in the samples that a cutter is about to get, if there are any.
//
// The samples' own mean is skewed by the partial cycles at their ends. But any level that the wave
// passes through cuts it into whole cycles, and those give the true center.
fn find_center(cutter: Cutter, samples: [F64]) -> Basis {
  proved require cutter.is_valid() and cutter.needs_center()

  readable = samples.filter(is_readable)
  if readable.is_empty() { return :unknown }
  (low, high) = extremes(readable)

  // This saves two trial runs over a silence, which has no cycles about any center.
  if high - low <= 2.0 * cutter.settings.dead_band { return :unknown }

  // The mean comes first, since a spike hardly moves it. Narrow pulses may only cross the midrange.
  // A silence at another level can pull both of them out of the wave.
  cycles = cycles_about(cutter, samples, readable.sum() / F64(readable.size))
    else cycles_about(cutter, samples, (low + high) / 2.0)
    else cycles_from_rises(cutter, samples)
    else return guess(cutter, samples)
  estimate = Estimate.of(cycles, cutter.settings)
  if cutter.settings.stall_ratio is none { return :found(estimate) }

  // A rough level may cut one cycle fewer before a stall, and so have no pace to notice it by.
  stalls = stalls_about(cutter, samples, estimate)
  healthy = cycles.filter(cycle => not is_in_stall(cycle, stalls))
  :found(if healthy.is_empty() { estimate } else { Estimate.of(healthy, cutter.settings) })
}

// The whole cycles that this level cuts, if there are any.
fn cycles_about(cutter: Cutter, samples: [F64], rough_center: F64) -> List<Cycle>? {
  proved require cutter.is_valid() and cutter.needs_center()

  var trial = Reporter(cutter), reported = List<Event>(), last: Cycle? = none
  trial.recenter(:fixed(rough_center))
  for sample in samples {
    trial.push(sample, F64.nan(), is_filled: false, edit reported)
    if trial.pending is some(cycle) { last = cycle }
  }

  trial.finish(edit reported)
  var cycles = reported.filter_map(event => if event is :cycle(cycle) { cycle } else { none })

  // A cycle that was dropped would skew the center. But with no center at all, the signal would be
  // lost sooner than if that cycle had been kept.
  if cycles.is_empty() { cycles.push(try last) }
  cycles
}

// The samples of a stall's gap.
data Stall { from: Size, to: Size }

// The stalls that the cutter would find, in order, if it tracked from this center.
fn stalls_about(cutter: Cutter, samples: [F64], center: Estimate) -> List<Stall> {
  proved require cutter.is_valid() and cutter.needs_center()

  var trial = Reporter(cutter), reported = List<Event>(), stalls = List<Stall>()
  trial.recenter(:found(center))
  for sample in samples {
    trial.push(sample, F64.nan(), is_filled: false, edit reported)
    reported.clear()
    if not trial.cutter.has_stalled() { continue }
    so_far = Stall { from: trial.start().sample, to: trial.cutter.sample_count }
    if stalls.last()?.from == so_far.from { _ = stalls.pop() }
    stalls.push(so_far)
  }

  stalls
}

// It goes by the cycle's middle, since its ends were cut at another level than the stalls' were.
fn is_in_stall(cycle: Cycle, stalls: [Stall]) -> Bool {
  middle = (cycle.start.sample + cycle.end.sample) / 2
  next = stalls.get(stalls.partition_point(stall => stall.to <= middle))
  next is some(stall) and stall.from <= middle
}

fn cycles_from_rises(cutter: Cutter, samples: [F64]) -> List<Cycle>? {
  proved require cutter.is_valid() and cutter.needs_center()

  level = try busiest_level(samples.filter(is_readable), cutter.settings.dead_band)
  rough = Estimate.of(try cycles_about(cutter, samples, level), cutter.settings)

  // That level may be at the wave's edge, or its cycles may have a spike. A center that cuts no
  // cycle itself would waste the held samples.
  cycles_about(cutter, samples, rough.level)
}

// The middle of the lowest range of levels whose dead bands the samples rise through most often.
fn busiest_level(samples: [F64], dead_band: F64) -> F64? {
  // Each rise clears the dead bands of a range of levels. These are those ranges' ends.
  var ends = List<(F64, Bool)>()
  for (trough, crest) in rises(samples, 2.0 * dead_band) {
    ends.extend([(trough + dead_band, true), (crest - dead_band, false)])
  }

  ends.sort_by(end => end)
  var open = 0, most = 0, level: F64? = none
  for index in 1..ends.size {
    (from, is_start) = ends[index - 1]
    if is_start { open += 1 } else { open -= 1 }
    if open > most { (most, level) = (open, (from + ends[index].0) / 2.0) }
  }

  level
}

// The trough and crest of each rise, ignoring any rise or fall that's no taller than `ripple`.
fn rises(samples: [F64], ripple: F64) -> List<(F64, F64)> {
  var found = List<(F64, F64)>(), trough = F64.infinity(), crest = -F64.infinity()
  for sample in samples {
    if sample < trough or crest - sample > ripple {
      if crest - trough > ripple { found.push((trough, crest)) }
      (trough, crest) = (sample, sample)
    }

    crest = max(crest, sample)
  }

  if crest - trough > ripple { found.push((trough, crest)) }
  found
}

// A stream may end or go missing after `lost_after`, but before its first whole cycle. It
// hasn't stopped if it rose in time through the midrange of what it had until then.
fn guess(cutter: Cutter, samples: [F64]) -> Basis {
  proved require cutter.is_valid() and cutter.needs_center()

  unbroken = samples[..samples.find_where(sample => not is_readable(sample)) else samples.size]
  if cutter.is_lost() or unbroken.size <= cutter.patience { return :unknown }
  (low, high) = extremes(unbroken)
  level = (low + high) / 2.0
  var trial = copy cutter
  trial.recenter(:fixed(level))
  for sample in unbroken {
    _ = trial.push(sample)
    if trial.is_lost() { return :unknown }
  }

  :guessed(Estimate(level, cycle_count: 0))
}
