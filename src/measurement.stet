// Gives the times and values of what the cutter has cut.

import ./comparison { compare }
import ./events { Boundary, Cycle }
import ./settings { Settings }
import ./tape { Tape }
import ./trace { Trace }

// A cycle that has yet to be measured.
pub data Cut {
  start: Boundary,
  end: Boundary,
  wave: Trace,
  center: F64,

  // When it fell through the dead band, in sample intervals from the wave's first sample.
  fall: F64,

  // This is in sample intervals too.
  pace: F64?,
}

// The tape has to start with the wave's samples.
pub fn Cut.measure(self, tape: Tape, settings: Settings) -> Cycle {
  require @wave.samples.size <= tape.size()

  (low, high) = @wave.extremes()
  mean = @wave.mean()
  Cycle {
    start: @start,
    end: @end,
    period: settings.seconds(@wave.length()),
    pace: @pace.map(length => settings.seconds(length)),
    center: @center,
    low,
    high,
    mean,
    rms: @wave.rms_about(0.0),
    ac_rms: @wave.rms_about(mean),
    duty: (@fall - @wave.start) / @wave.length(),
    is_weak: high - low < settings.weak_below,
    second: compare(@wave, tape.second[..@wave.samples.size], settings),
    bridged: tape.count_filled(1, @wave.samples.size - 1),
  }
}

// The boundary that's this fraction of the way to a sample from the one before it.
pub fn boundary(sample: Size, fraction: F64, settings: Settings) -> Boundary {
  // A crossing that comes a hair before the sample mustn't be rounded up to its time.
  latest = settings.seconds(F64(sample)).nextafter(0.0)
  Boundary { sample, time: min(settings.seconds(F64(sample - 1) + fraction), latest) }
}
