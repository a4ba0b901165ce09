// Compares a second channel with the first, over one of the first's cycles.

import math { tau }

import ./events { Comparison, Lead }
import ./settings { Settings, is_readable }
import ./trace { Trace }

// A fundamental under this share of a signal's effective value is mostly leakage from its
// harmonics, and its phase means nothing.
const faintest_fundamental = 0.01

// A cycle's ends fall between samples, so a harmonic can leak up to this much, divided by the
// cycle's length in samples.
const leakage = 0.8

// Returns none if any of the second channel's samples is missing.
pub fn compare(first: Trace, second_samples: [F64], settings: Settings) -> Comparison? {
  require second_samples.size == first.samples.size

  if not second_samples.all(is_readable) { return none }
  second = Trace { samples: second_samples, start: first.start, end: first.end }
  Comparison {
    rms: second.rms_about(0.0),
    mean_product: first.mean_product(second),
    lead: lead(first, second, settings),
  }
}

fn lead(first: Trace, second: Trace, settings: Settings) -> Lead? {
  (low, high) = second.extremes()
  if high - low <= 2.0 * (settings.second_dead_band else settings.dead_band) { return none }

  difference = ((try phase(second)) - (try phase(first))) / tau
  turns = difference - difference.round()
  Lead { time: turns * first.length() / settings.sample_rate, degrees: turns * 360.0 }
}

fn phase(wave: Trace) -> F64? {
  (amplitude, radians) = wave.fundamental()
  faintest = max(faintest_fundamental, leakage / wave.length())
  if amplitude > faintest * wave.rms_about(wave.mean()) { radians } else { none }
}
