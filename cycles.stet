// Cuts a repeating waveform at its upward crossings, and measures each cycle.
//
// For a whole recording, call `measure`. For a stream, push its samples into a `Meter`.

pub module

// A monitor runs unattended, so every index and contract has to be proved.
must only panic explicitly

import ./src/bridge { Bridge }
import ./src/cutter { Cutter }
import ./src/events { is_genuine }
import ./src/history
import ./src/holes { is_filling, nothing_to_fill }
import ./src/report as reports { gather }
import ./src/reporter { Reporter, follows_join }
import ./src/settings as options
import ./src/survey
import ./src/tape { Tape }
import ./src/totals as running

pub type Settings = options.Settings
pub type Center = options.Center
pub type InvalidSetting = options.InvalidSetting
pub type Event = events.Event
pub type Cycle = events.Cycle
pub type Comparison = events.Comparison
pub type Lead = events.Lead
pub type Gap = events.Gap
pub type GapReason = events.GapReason
pub type Boundary = events.Boundary
pub type Report = reports.Report
pub type Totals = running.Totals
pub type Regularity = running.Regularity
pub type Phase = running.Phase

// This is only for claims.
pub type History = history.History

// A sample beyond this size is unreadable, like a NaN.
pub const max_magnitude = options.max_magnitude

// Two channels were given different numbers of samples.
pub data UnequalChannels { first_size: Int, second_size: Int }

pub UnequalChannels is Shown {
  fn text(self) -> Text { "the channels have {@first_size} and {@second_size} samples" }
}

// Measures a whole recording.
pub fn measure(samples: [F64], settings: Settings) -> Report fails InvalidSetting {
  claim succeeds == settings.is_valid()
  claim if succeeds { is_true_once_filled(result, samples, settings) }
  claim if succeeds and settings.bridge_samples == 0 { is_true_report(result, samples, settings) }

  var meter = Meter(settings)
  reported = meter.push(samples)
  meter.complete_report(reported)
}

// Measures a whole recording of two channels. It's cut at the first channel's crossings.
pub fn measure_pair(first: [F64], second: [F64], settings: Settings) -> Report
    fails InvalidSetting | UnequalChannels {
  claim succeeds == (settings.is_valid() and first.size == second.size)
  claim if succeeds { is_true_once_filled(result, first, settings) }
  claim if succeeds and settings.bridge_samples == 0 { is_true_report(result, first, settings) }

  var meter = Meter(settings)
  reported = meter.push_pair(first, second)
  meter.complete_report(reported)
}

// Finishes a meter that has returned these events since it was new.
fn Meter.complete_report(edit self, take reported: List<Event>) -> Report {
  proved require @history().breaks == [0]
  proved require any earlier: Reporter { earlier.is_new() and @reporter.follows(earlier, reported) }

  spec given = (old self).history().samples
  spec settings = old @reporter.cutter.settings

  claim is_true_once_filled(result, given, settings)
  claim if settings.bridge_samples == 0 { is_true_report(result, given, settings) }

  spec (before, pushed) = (@reporter, reported)
  last = @finish()
  prove every earlier: Reporter {
    if before.follows(earlier, pushed) { @reporter.follows(earlier, pushed + last) }
  } by {
    follows_join(earlier, before, @reporter, pushed, last)
  }

  reported.append(last)
  report = gather(reported)
  spec samples = @filled_history().samples
  proof nothing_to_fill(samples, @history(), settings.bridge_samples)
  prove every earlier: Reporter {
    if earlier.is_new() and @reporter.follows(earlier, reported) {
      is_true_report(report, samples, @reporter.cutter.settings)
    }
  } by {
    gathers_truly(report, reported, samples, earlier, @reporter)
  }

  report
}

proof fn gathers_truly(
  report: Report,
  reported: [Event],
  samples: [F64],
  first: Reporter,
  last: Reporter,
) {
  require report.gathers(reported), first.is_new(), last.follows(first, reported)
  require identical(last.cutter.history, History { samples, breaks: [0, samples.size] })
  require last.start().sample == samples.size,
    not last.cutter.is_lost(),
    last.cutter.patience == last.cutter.settings.patience()

  claim is_true_report(report, samples, last.cutter.settings)

  prove report.reaches(last.start())
  prove every cycle in report.cycles {
    last.cutter.history.confirms(:cycle(cycle), last.cutter.settings)
  }

  prove every gap in report.gaps {
    last.cutter.history.confirms(:gap(gap), last.cutter.settings)
  }
}

// The report is true of the recording, once its short holes have been filled.
pub spec fn is_true_once_filled(report: Report, samples: [F64], settings: Settings) -> Bool {
  recording = History { samples, breaks: [0, samples.size] }
  any filled: History {
    is_filling(filled.samples, recording, settings.bridge_samples)
      and is_true_report(report, filled.samples, settings)
  }
}

// What holds of the report on a recording that has no hole left to fill.
pub spec fn is_true_report(report: Report, samples: [F64], settings: Settings) -> Bool {
  opaque

  recording = History { samples, breaks: [0, samples.size] }
  report.covers_once(samples.size)
    and report.shares_boundaries()
    and report.is_in_order()
    and report.has_true_totals()
    and report.totals.losses == report.lost_gap_count()
    and report.totals.samples_in_cycles + report.totals.samples_in_gaps == samples.size
    and (every cycle in report.cycles {
      is_genuine(:cycle(cycle), settings.dead_band, settings.patience())
        and recording.confirms(:cycle(cycle), settings)
    })
    and (every gap in report.gaps {
      is_genuine(:gap(gap), settings.dead_band, settings.patience())
        and recording.confirms(:gap(gap), settings)
    })
}

// Measures a stream of evenly spaced samples.
pub type Meter {
  // The totals of every event that has been returned.
  pub readonly totals: Totals = Totals(),
  reporter: Reporter,

  // Samples that wait while the center is looked for, so that their cycles are measured too.
  held: Tape = Tape(),

  // Later samples, which wait for the end of a hole.
  bridge: Bridge,
}
  claim @reporter.is_valid() and (@held.size() == 0 or @reporter.cutter.needs_center())
  claim @held.size() < 3 * @reporter.cutter.patience
  claim @bridge.ready() == 0 and @bridge.size() <= @bridge_samples() == @bridge.first.limit
  claim @bridge_samples() < @reporter.cutter.patience
  claim has_passed_on(@bridge, @held, @reporter)

  // Events are about the samples that were given, with just their short holes filled.
  claim is_filling(@filled_history().samples, @history(), @bridge_samples())
  claim identical(@filled_history().breaks, @history().breaks)

  // A meter never goes quiet for long without saying that the signal is lost.
  claim @reporter.cutter.is_lost()
    or @reporter.cutter.sample_count + @held.size() + @bridge.size() - @reporter.start().sample
      < 4 * @reporter.cutter.patience + @bridge_samples()

pub fn Meter.new(settings: Settings) -> Meter fails InvalidSetting {
  claim succeeds == settings.is_valid()
  claim if succeeds {
    result.sample_count() == 0 and result.reported_until().sample == 0 and not result.is_lost()
  }

  claim if succeeds {
    identical(result.history(), History { samples: [], breaks: [0] })
  }

  claim if succeeds { identical(result.totals, Totals()) }
  claim if succeeds { identical(result.reporter.cutter.settings, settings) }
  claim if succeeds {
    (settings.lost_after * settings.sample_rate).round().to_int() == result.reporter.cutter.patience
  }

  Meter { reporter: Reporter(Cutter(settings)), bridge: Bridge(settings.bridge_samples) }
}

// How many samples have been pushed.
pub fn Meter.sample_count(self) -> Int {
  @reporter.cutter.sample_count + @held.size() + @bridge.size()
}

// The end of the last cycle or gap that was returned. Later samples have yet to be reported.
pub fn Meter.reported_until(self) -> Boundary { @reporter.start() }

// Whether a loss has been announced, and its gap hasn't ended yet.
pub fn Meter.is_lost(self) -> Bool { @reporter.cutter.is_lost() }

// Takes the next samples, and returns what they complete. Pass a NaN for one that's missing. A
// cycle isn't complete until the signal has come down from the crest after it. From the start of a
// hole, samples wait until it has been filled, or is longer than `bridge_samples`.
pub fn Meter.push(edit self, samples: [F64]) -> List<Event> {
  claim @sample_count() == (old self).sample_count() + samples.size
  claim identical(@history(), (old self).history().with_samples(samples))
  claim @follows(old self, result)

  @accept_all(samples, [])
}

// Like `push`, for two channels that were sampled at the same moments.
pub fn Meter.push_pair(edit self, first: [F64], second: [F64]) -> List<Event>
    fails UnequalChannels {
  claim fails == (first.size != second.size)
  claim if fails { identical(self, old self) }
  claim if succeeds { @sample_count() == (old self).sample_count() + first.size }
  claim if succeeds {
    identical(@history(), (old self).history().with_samples(first))
  }

  claim if succeeds { @follows(old self, result) }

  if first.size != second.size {
    fail UnequalChannels { first_size: first.size, second_size: second.size }
  }

  @accept_all(first, second)
}

// Reports every sample that hasn't been yet. Call it when the stream ends. If more samples follow,
// their numbers carry on, but no cycle spans the break.
pub fn Meter.finish(edit self) -> List<Event> {
  claim @reported_until().sample == @sample_count() == (old self).sample_count()
  claim identical(@history(), (old self).history().with_break())
  claim not @is_lost()
  claim @reporter.cutter.history.extends(old @reporter.cutter.history)
  claim @follows(old self, result)

  var reported = List<Event>()
  prove @reporter.follows(@reporter, reported)
  @bridge.finish()
  pass_on(edit @bridge, edit @held, edit @reporter, edit reported)
  if @held.size() > 0 {
    survey.release(edit @held, edit @reporter, @held.size(), edit reported)
  }

  @reporter.finish(edit reported)
  @totals.add_all(reported)
  reported
}

// `second` is empty if there's only one channel.
fn Meter.accept_all(edit self, first: [F64], second: [F64]) -> List<Event> {
  claim @sample_count() == (old self).sample_count() + first.size
  claim identical(@history(), (old self).history().with_samples(first))
  claim @follows(old self, result)

  var reported = List<Event>()
  for index, sample in first {
    @accept(sample, second.get(index) else F64.nan(), edit reported)
  }

  @totals.add_all(reported)
  reported
}

fn Meter.accept(edit self, sample: F64, second: F64, edit reported: List<Event>) {
  claim @sample_count() == (old self).sample_count() + 1
  claim identical(@history(), (old self).history().with_samples([sample]))
  claim identical(@totals, old @totals)
  claim @reporter.carries_on(old @reporter, old reported, reported)

  if @bridge.let_through(sample, second) {
    survey.accept(edit @held, edit @reporter, sample, second, is_filled: false, edit reported)
    return
  }

  @bridge.push(sample, second)
  pass_on(edit @bridge, edit @held, edit @reporter, edit reported)
}

// Takes every sample that no longer waits for the end of a hole.
fn pass_on(
  edit bridge: Bridge,
  edit held: Tape,
  edit reporter: Reporter,
  edit reported: List<Event>,
) {
  proved require reporter.is_valid() and survey.may_hold(held, reporter)

  claim reporter.is_valid() and survey.may_hold(held, reporter)
  claim identical(
    reporter.cutter.history.with_samples(held.first),
    (old reporter.cutter.history)
      .with_samples(old held.first)
      .with_samples((old bridge.first.waiting)[..(old bridge).ready()]),
  )
  claim identical(reporter.cutter.settings, old reporter.cutter.settings)
  claim bridge.has_dropped_ready(old bridge)
  claim reporter.carries_on(old reporter, old reported, reported)

  for index in 0..bridge.ready() {
    (sample, second) = (bridge.first.waiting[index], bridge.second.waiting[index])
    survey.accept(
      edit held,
      edit reporter,
      sample,
      second,
      bridge.first.filled[index],
      edit reported,
    )
  }

  bridge.drop_ready()
}

// All that the meter has been given.
pub spec fn Meter.history(self) -> History { @bridge.first.given }

// The same, with the holes that have been filled. The samples that events are judged by come first.
pub spec fn Meter.filled_history(self) -> History {
  @reporter.cutter.history.with_samples(@held.first + @bridge.first.waiting)
}

pub spec fn Meter.bridge_samples(self) -> Int { @reporter.cutter.settings.bridge_samples }

// Each sample that has left the bridge has been cut, or is held.
spec fn has_passed_on(bridge: Bridge, held: Tape, reporter: Reporter) -> Bool {
  identical(bridge.first.passed, reporter.cutter.history.samples + held.first)
}

// These events account for all that the meter has reported since it was `earlier`.
pub spec fn Meter.follows(self, earlier: Meter, reported: [Event]) -> Bool {
  @reporter.follows(earlier.reporter, reported) and @totals.counts(earlier.totals, reported)
}
