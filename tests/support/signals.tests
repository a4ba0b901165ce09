// Signals that the tests share.

import cycles { Settings }
import math { tau }
import random

pub const sample_rate = 4000.0

// For waves of about 50 Hz, with an amplitude of 1 or more.
pub const usual = Settings { sample_rate, dead_band: 0.2, lost_after: 0.035 }

// For 50 Hz in volts.
pub const mains = Settings { sample_rate, dead_band: 20.0, lost_after: 0.035 }

// For `swell`, as README.md has it.
pub const buoy = Settings { sample_rate: 2.0, dead_band: 0.05, lost_after: 120.0 }

// For `beats`.
pub const pressure = Settings { sample_rate: 100.0, dead_band: 1.0, lost_after: 1.5 }

// For samples that are written out. Each takes a second, and the dead band is from -2 to 2.
pub const stepwise = Settings {
  sample_rate: 1.0,
  dead_band: 2.0,
  lost_after: 16.0,
  center: :fixed(0.0),
}

// For `stepwise`, this many waves of four samples. Each rises half a sample after its start.
pub fn strokes(count: Size) -> List<F64> {
  List.filled_by(4 * count, index => if index % 4 is 1 | 2 { 4.0 } else { -4.0 })
}

// Four strokes on each side of a pause of 20 samples.
pub fn paused() -> List<F64> { strokes(4) + flat(20, -4.0) + strokes(4) }

// For `waves`. Each sample takes a second, and the dead band is from -1 to 1.
pub const plain = Settings {
  sample_rate: 1.0,
  dead_band: 1.0,
  lost_after: 20.0,
  center: :fixed(0.0),
}

// This many waves of eight samples. Each rises half a sample after its start.
pub fn waves(count: Size) -> List<F64> {
  wave = [-2.0, 2.0, 6.0, 6.0, 2.0, -2.0, -6.0, -6.0]
  List.filled_by(8 * count, index => wave[index % 8])
}

pub fn flat(size: Size, level: F64) -> List<F64> { List.filled(size, level) }

// Samples a function of time.
pub fn record(seconds: F64, signal: fn(F64) -> F64) -> List<F64> {
  size = (seconds * sample_rate).round().to_int(0, 1_000_000) else panic("too long for a test")
  List.filled_by(size, index => signal(F64(index) / sample_rate))
}

// A sine with a period of 1.
pub fn sine(turns: F64) -> F64 { (tau * turns).sin() }

// The period of `sine_wave`, and a `lost_after` that suits it, both in samples.
pub const period = 20
pub const patience = 30

pub fn sine_wave(size: Size, level: F64, phase: F64) -> List<F64> {
  List.filled_by(size, index => level + sine(phase + F64(index) / F64(period)))
}

pub fn mains_at(time: F64) -> F64 { 325.0 * sine(50.0 * time + 0.003) }

// A pulse that beats once a second, and has a second hump this high and this long after its first.
pub fn beats(seconds: Size, hump: F64, delay: F64) -> List<F64> {
  List.filled_by(100 * seconds, index => {
    time = F64(index % 100) / 100.0
    80.0 + 40.0 * bell(time - 0.2) + hump * bell(time - 0.2 - delay)
  })
}

fn bell(time: F64) -> F64 { (-(time / 0.1).powi(2)).exp() }

// Trains of waves that each have this amplitude, and whose frequencies are spread about a mean.
pub data Sea { trains: Size, amplitude: F64, frequency: F64 = 0.1, spread: F64 = 0.02 }

// Samples an irregular sea, this many times a second.
pub fn swell(sea: Sea, size: Size, rate: F64, edit rng: random.Rng) -> List<F64> {
  trains = List.filled_by(sea.trains, _ => (sea.frequency + sea.spread * rng.normal(), rng.float()))
  List.filled_by(size, index => {
    trains.sum(((frequency, phase)) => sea.amplitude * sine(frequency * F64(index) / rate + phase))
  })
}

// Levels that often tie with a dead band from -1 to 1, with some stalls and NaNs.
pub fn rough_signal(seed: u64) -> List<F64> {
  var rng = random.new(seed), samples = List<F64>()
  for _ in 0..rng.below(100) {
    level = if rng.chance(0.03) { F64.nan() } else { F64(rng.between(-6, 6)) / 2.0 }
    samples.grow_by(if rng.chance(0.1) { rng.below(20) } else { 1 }, level)
  }

  samples
}

// These samples, with many runs of up to four replaced by NaNs.
pub fn with_holes(samples: [F64], edit rng: random.Rng) -> List<F64> {
  var holed = copy samples
  for start in 0..samples.size {
    if not rng.chance(0.06) { continue }
    for index in start..min(start + rng.between(1, 4), samples.size) { holed[index] = F64.nan() }
  }

  holed
}

// Whole numbers on an offset, of which a few are unreadable.
pub fn second_channel(seed: u64, size: Size) -> List<F64> {
  var rng = random.stream(seed, 2)
  List.filled_by(size, _ => match rng.below(60) {
    0 => F64.nan()
    1 => 1e101
    else => F64(rng.between(-1, 6))
  })
}
