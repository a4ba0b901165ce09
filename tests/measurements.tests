// Waves whose measurements are known from their formulas.

import cycles { Center, Settings }
import random

import ./support/signals { record, sine, usual }

test "a sine on an offset" {
  samples = record(0.2, time => 4.0 + 3.0 * sine(49.7 * time - 0.3))
  report = cycles.measure(samples, usual)
  expect report.cycles.size == 9
  expect report.gaps.map(gap => gap.reason) == [:partial, :partial]
  for index, cycle in report.cycles {
    expect cycle.start.time.is_near((F64(index) + 0.3) / 49.7, 1e-7)
    expect cycle.frequency().is_near(49.7, 1e-3)
    expect cycle.low.is_near(1.0, 0.003) and cycle.high.is_near(7.0, 0.003)
    expect cycle.height().is_near(6.0, 0.006)
    expect cycle.mean.is_near(4.0, 1e-4)
    expect cycle.rms.is_near(20.5.sqrt(), 1e-4)
    expect cycle.ac_rms.is_near(4.5.sqrt(), 1e-4)
    expect cycle.time_above().is_near(0.5 / 49.7, 1e-6)
  }
}

test "a small wave on a huge offset keeps its effective value" {
  samples = record(0.2, time => 1e9 + sine(49.7 * time - 0.3))
  report = cycles.measure(samples, usual)
  expect report.cycles.size == 9
  expect report.cycles.all(cycle => cycle.ac_rms.is_near(0.5.sqrt(), 1e-4))
}

test "each period follows a pace that doubles" {
  report = cycles.measure(record(1.0, time => sine(40.0 * time + 20.0 * time * time - 0.5)), usual)
  expect report.cycles.size == 59
  for index, cycle in report.cycles {
    start = (1.0 + (F64(index) + 0.5) / 20.0).sqrt() - 1.0
    end = (1.0 + (F64(index) + 1.5) / 20.0).sqrt() - 1.0
    expect cycle.period.is_near(end - start, 1e-5)
  }
}

test "noise that crosses the center again and again adds no cycles" (seed: u64) {
  var rng = random.new(seed)
  samples = record(0.2, time => sine(50.0 * time - 0.5) + 0.36 * (rng.float() - 0.5))
  report = cycles.measure(samples, usual)
  expect report.cycles.size == 9
  expect report.cycles.all(cycle => cycle.period.is_near(0.02, 0.0015))
}

test "a ripple by itself is a lost signal" {
  report = cycles.measure(record(0.5, time => 0.2 * sine(50.0 * time)), usual)
  expect report.cycles.is_empty()
  expect report.gaps.map(gap => (gap.reason, gap.start.sample, gap.end.sample))
    == [(:stopped, 0, 2000)]
}

test "an outage is one gap, and the cycles on both sides keep their period" {
  back = 0.26 + 0.02 * F64(each(0..12))
  samples = record(1.0, time => if 0.2 < time < back { 0.0 } else { sine(50.0 * time - 0.5) })
  report = cycles.measure(samples, usual)
  expect report.gaps.map(gap => gap.reason) == [:partial, :stopped, :partial]
  expect report.gaps[1].start.time.is_near(0.19, 1e-6)

  // It comes back on its way down, and the gap lasts until it has swung from crest to crest.
  expect report.gaps[1].end.time.is_near(back + 0.03, 1e-6)
  expect report.cycles.all(cycle => cycle.period.is_near(0.02, 1e-6))
}

test "no period is invented, wherever in a wave the signal freezes and comes back" {
  stop = 0.1 + 0.0025 * F64(each(0..8))
  back = 0.17 + 0.0025 * F64(each(0..8))
  frozen = each(0.0, sine(50.0 * stop - 0.4))
  samples = record(0.3, time => if stop < time < back { frozen } else { sine(50.0 * time - 0.4) })
  report = cycles.measure(samples, usual)
  expect report.gaps.map(gap => gap.reason) == [:partial, :stopped, :partial]
  expect report.cycles.count(cycle => cycle.end.time < back) >= 4

  // If it comes back on the crest where it froze, it has to come up again.
  is_still_high = min(frozen, sine(50.0 * back - 0.4)) > 0.2
  expect report.gaps[1].end.time < back + if is_still_high { 0.04 } else { 0.032 }
  expect report.cycles.all(cycle => cycle.period.is_near(0.02, 1e-6))
}

test "the largest readable samples don't overflow" {
  samples = record(0.2, time => cycles.max_magnitude * sine(50.0 * time - 0.3))
  report = cycles.measure(samples, usual)
  expect report.cycles.size == 9
  expect report.cycles.all(cycle => (cycle.rms / 1e100).is_near(0.5.sqrt(), 1e-9))
}

test "missing samples in a silence don't let its end invent a period" {
  back = 0.25 + 0.0025 * F64(each(0..8))
  spacing = each(7, 100, 150)
  center: Center = each(:mean, :fixed(5.0))
  var samples =
    record(0.4, time => if 0.105 < time < back { 0.0 } else { 5.0 + sine(50.0 * time - 0.5) })
  for index in 450..1000 by spacing { samples[index] = F64.nan() }
  report = cycles.measure(samples, Settings { ..usual, center })
  for cycle in report.cycles { expect cycle.period.is_near(0.02, 1e-6) }
  expect report.gaps.size == 3 and report.gaps[1].end.time < back + 0.032
}

test "a silence whose middle is missing doesn't let its end invent a period" {
  center: Center = each(:mean, :fixed(5.0))
  var samples =
    record(1.0, time => if 0.205 < time < 0.616 { 0.0 } else { 5.0 + sine(50.0 * time - 0.5) })
  for index in 840..2440 { samples[index] = F64.nan() }
  report = cycles.measure(samples, Settings { ..usual, center })
  for cycle in report.cycles { expect cycle.period.is_near(0.02, 1e-6) }
  expect report.cycles.size == 9 + 18
}

fn pulse(turns: F64, duty: F64) -> F64 {
  if turns.floor_mod(1.0) < duty { 1.0 } else { 0.0 }
}

test "the midrange gives the duty of pulses of any width" {
  duty = each(0.025, 0.5, 0.975)
  samples = record(0.5, time => pulse(50.0 * time - 0.506, duty))
  report = cycles.measure(samples, Settings { ..usual, center: :midrange })
  expect report.cycles.size == 24
  expect report.cycles.all(cycle => cycle.center == 0.5 and cycle.duty.is_near(duty, 1e-12))
}

test "a wave's rest counts toward its duty only if it's inside the dead band" (seed: u64) {
  var rng = random.new(seed)

  // With the higher center, the rest at the start is a trough, so there's one more cycle.
  (level, duty, count) = each((0.1, 0.4975, 8), (0.5, 0.25, 9))

  // An inverter's stepped wave, which rests at 0 for half of the time.
  samples = record(0.2, time => {
    turns = 50.0 * time + 0.006
    pulse(turns - 0.125, 0.25) - pulse(turns - 0.625, 0.25) + 0.05 * (rng.float() - 0.5)
  })

  report = cycles.measure(samples, Settings { ..usual, center: :fixed(level) })
  expect report.cycles.size == count
  for cycle in report.cycles {
    expect cycle.period.is_near(0.02, 2e-5) and cycle.duty.is_near(duty, 0.002)
  }
}
