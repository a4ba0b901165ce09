// Cuts a repeating waveform at its upward crossings, and measures each cycle.
//
// For a whole recording, call `measure`. For a stream, push its samples into a `Meter`.

pub module

import ./src/cutter { Cutter }
import ./src/events
import ./src/settings as options

pub type Settings = options.Settings
pub type InvalidSetting = options.InvalidSetting
pub type Event = events.Event
pub type Cycle = events.Cycle
pub type Gap = events.Gap
pub type GapReason = events.GapReason
pub type Boundary = events.Boundary

// A sample beyond this size is unreadable, like a NaN.
pub const max_magnitude = options.max_magnitude

// Everything that was found in a recording. Each list is in order of time.
pub data Report { cycles: List<Cycle>, gaps: List<Gap> }

// Measures a whole recording.
pub fn measure(samples: [F64], settings: Settings) -> Report fails InvalidSetting {
  var meter = Meter(settings)
  var reported = meter.push(samples)
  reported.append(meter.finish())
  Report.of(reported)
}

fn Report.of(reported: [Event]) -> Report {
  var report = Report { cycles: [], gaps: [] }
  for event in reported {
    match event {
      :cycle(cycle) => report.cycles.push(cycle)
      :gap(gap) => report.gaps.push(gap)
      :lost(_) => {}  // Its gap says so too.
    }
  }

  report
}

// Measures a stream of evenly spaced samples.
pub type Meter { cutter: Cutter }

pub fn Meter.new(settings: Settings) -> Meter fails InvalidSetting {
  Meter { cutter: Cutter(settings) }
}

// Takes the next samples, and returns what they complete. Pass a NaN for one that's missing.
pub fn Meter.push(edit self, samples: [F64]) -> List<Event> {
  var reported = List<Event>()
  for sample in samples {
    if @cutter.push(sample) is some(event) { reported.push(event) }
  }

  reported
}

// Reports every sample that hasn't been yet. Call it when the stream ends. If more samples follow,
// their numbers carry on, but no cycle spans the break.
pub fn Meter.finish(edit self) -> List<Event> {
  var reported = List<Event>()
  if @cutter.finish() is some(event) { reported.push(event) }
  reported
}
