// A wave with more than one hump is cut into pieces at some levels. A tracked center that finds
// itself at such a level comes back to the wave's own.

import cycles { Center, Settings }
import random

import ./support/signals { beats, mains, pressure, record, sine }

test "a pulse with a second hump has its own rate again after an outage" {
  var samples = beats(3600, 20.0, 0.25)
  for index in 1000..1400 { samples[index] = 0.0 }
  (center, level): (Center, F64) = each((:mean, 90.62), (:midrange, 100.02))
  report = cycles.measure(samples, Settings { ..pressure, center })
  expect report.totals.losses == 1
  expect report.cycles.count(cycle => cycle.start.time > 120.0) == 3479
  expect report.cycles.all(cycle => cycle.start.time <= 120.0 or cycle.period.is_near(1.0, 0.01))
  expect report.cycles.last() is some(last) and last.center.is_near(level, 0.05)
}

test "a wave with harmonics has its own rate, at whatever phase the recording begins" {
  delay = 0.00125 * F64(each(0..16))
  samples = record(10.0, time => {
    turns = 50.0 * (time + delay)
    100.0 * (sine(turns) + 0.6 * sine(2.0 * turns) + 0.4 * sine(3.0 * turns + 1.0 / 6.0))
  })

  report = cycles.measure(samples, Settings { ..mains, dead_band: 6.0 })
  expect report.totals.losses == 0 and report.cycles.size >= 498
  expect report.cycles.all(cycle => cycle.start.time <= 2.0 or cycle.period.is_near(0.02, 1e-4))
}

// One period of a sine with some harmonics.
fn humped_wave(edit rng: random.Rng, period: Size) -> List<F64> {
  harmonics = List.filled_by(rng.between(1, 4), _ => (80.0 * rng.float(), rng.float()))
  List.filled_by(period, at => {
    turns = F64(at) / F64(period)
    var sample = 100.0 * sine(turns)
    for index, (height, phase) in harmonics {
      sample += height * sine(F64(index + 2) * turns + phase)
    }

    sample
  })
}

// Whether the wave turns back within this distance of a level, or rises through it more than once.
fn has_hump_near(wave: [F64], level: F64, distance: F64) -> Bool {
  var rise_count = 0
  for at, sample in wave {
    (before, after) = (wave[(at + wave.size - 1) % wave.size], wave[(at + 1) % wave.size])
    turns_back = (sample > before) != (after > sample)
    if turns_back and sample.is_near(level, distance) { return true }
    if before <= level < sample { rise_count += 1 }
  }

  rise_count > 1
}

// What's expected here comes from how each wave was made, and not from the rules for tracking it.
test "a center comes back to a humped wave's own level, from any other" (seed: u64) {
  var rng = random.stream(seed, each(0..8))
  wave = humped_wave(edit rng, 40)
  (low, high) = (wave.min() else 0.0, wave.max() else 0.0)
  (center, level): (Center, F64) = each((:mean, 0.0), (:midrange, (low + high) / 2.0))
  if has_hump_near(wave, level, 4.0) { return }

  // A plain sine leaves the center anywhere in the wave.
  offset = low + (high - low) * rng.float()
  samples = List.filled_by(8000, at => if at < 800 {
    offset + 50.0 * sine(F64(at) / 40.0)
  } else {
    wave[at % 40]
  })

  settings = Settings {
    sample_rate: 1.0,
    dead_band: 2.0,
    lost_after: each(60.0, 250.0),
    center,
    tracking_cycles: each(1, 3, 16),
  }

  for cycle in cycles.measure(samples, settings).cycles.last_items(10) {
    expect cycle.start.time > 7500.0 and cycle.period.is_near(40.0, 0.01)
    expect cycle.center.is_near(level, 0.1)
  }
}
