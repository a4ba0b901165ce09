// Cuts a repeating waveform at its upward crossings, and measures each cycle.
//
// For a whole recording, call `measure`. For a stream, push its samples into a `Meter`.

pub module

import ./src/cutter { Cutter }
import ./src/events
import ./src/settings as options
import ./src/survey
import ./src/tape { Tape }
import ./src/totals as running

pub type Settings = options.Settings
pub type Center = options.Center
pub type InvalidSetting = options.InvalidSetting
pub type Event = events.Event
pub type Cycle = events.Cycle
pub type Comparison = events.Comparison
pub type Lead = events.Lead
pub type Gap = events.Gap
pub type GapReason = events.GapReason
pub type Boundary = events.Boundary
pub type Totals = running.Totals
pub type Regularity = running.Regularity
pub type Phase = running.Phase

// A sample beyond this size is unreadable, like a NaN.
pub const max_magnitude = options.max_magnitude

// Two channels were given different numbers of samples.
pub data UnequalChannels { first_size: Int, second_size: Int }

pub UnequalChannels is Shown {
  fn text(self) -> Text { "the channels have {@first_size} and {@second_size} samples" }
}

// Everything that was found in a recording. Each list is in order of time.
pub data Report { cycles: List<Cycle>, gaps: List<Gap>, totals: Totals }

// Measures a whole recording.
pub fn measure(samples: [F64], settings: Settings) -> Report fails InvalidSetting {
  var meter = Meter(settings)
  var reported = meter.push(samples)
  reported.append(meter.finish())
  Report.of(reported)
}

// Measures a whole recording of two channels. It's cut at the first channel's crossings.
pub fn measure_pair(first: [F64], second: [F64], settings: Settings) -> Report
    fails InvalidSetting | UnequalChannels {
  var meter = Meter(settings)
  var reported = meter.push_pair(first, second)
  reported.append(meter.finish())
  Report.of(reported)
}

fn Report.of(reported: [Event]) -> Report {
  var report = Report { cycles: [], gaps: [], totals: Totals() }
  for event in reported {
    report.totals.add(event)
    match event {
      :cycle(cycle) => report.cycles.push(cycle)
      :gap(gap) => report.gaps.push(gap)
      :lost(_) => {}  // Its gap says so too.
    }
  }

  report
}

// Measures a stream of evenly spaced samples.
pub type Meter {
  // The totals of every event that has been returned.
  pub readonly totals: Totals = Totals(),
  cutter: Cutter,

  // Samples that wait while the center is looked for, so that their cycles are measured too.
  held: Tape = Tape(),
}

pub fn Meter.new(settings: Settings) -> Meter fails InvalidSetting {
  Meter { cutter: Cutter(settings) }
}

// Takes the next samples, and returns what they complete. Pass a NaN for one that's missing.
pub fn Meter.push(edit self, samples: [F64]) -> List<Event> {
  var reported = List<Event>()
  for sample in samples { @accept(sample, F64.nan(), edit reported) }
  @totals.add_all(reported)
  reported
}

// Like `push`, for two channels that were sampled at the same moments.
pub fn Meter.push_pair(edit self, first: [F64], second: [F64]) -> List<Event>
    fails UnequalChannels {
  claim fails == (first.size != second.size)
  claim if fails { identical(self, old self) }

  if first.size != second.size {
    fail UnequalChannels { first_size: first.size, second_size: second.size }
  }

  var reported = List<Event>()
  for index, sample in first { @accept(sample, second[index], edit reported) }
  @totals.add_all(reported)
  reported
}

// Reports every sample that hasn't been yet. Call it when the stream ends. If more samples follow,
// their numbers carry on, but no cycle spans the break.
pub fn Meter.finish(edit self) -> List<Event> {
  var reported = List<Event>()
  if @held.size() > 0 {
    @cutter.recenter(survey.find_center(@cutter, @held.first))
    @release(@held.size(), edit reported)
  }

  if @cutter.finish() is some(event) { reported.push(event) }
  @totals.add_all(reported)
  reported
}

fn Meter.accept(edit self, sample: F64, second: F64, edit reported: List<Event>) {
  if @held.size() == 0 and not @cutter.needs_center() {
    if @cutter.push(sample, second) is some(event) { reported.push(event) }
    return
  }

  // A swing up to a crossing takes at most `patience` samples, and so does the cycle after it. So
  // if three times that many have no cycle, none will ever need the first third.
  @held.push(sample, second)
  if @held.size() < 3 * @cutter.patience { return }
  center = survey.find_center(@cutter, @held.first)
  @cutter.recenter(center)
  @release(if center is none { @cutter.patience } else { @held.size() }, edit reported)
}

// Passes the oldest of the held samples to the cutter.
fn Meter.release(edit self, count: Size, edit reported: List<Event>) {
  require count <= @held.size()

  for index in 0..count {
    if @cutter.push(@held.first[index], @held.second[index]) is some(event) { reported.push(event) }
  }

  @held.keep_last(@held.size() - count)
}
