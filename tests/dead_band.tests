// A ripple that stays inside the dead band never starts a cycle.

import cycles
import random

import ./support/signals { record, sine, usual }

test "noise that crosses the center again and again adds no cycles" (seed: u64) {
  var rng = random.new(seed)
  samples = record(0.2, time => sine(50.0 * time - 0.5) + 0.36 * (rng.float() - 0.5))
  report = cycles.measure(samples, usual)
  expect report.cycles.size == 9
  expect report.cycles.all(cycle => cycle.period.is_near(0.02, 0.0015))
}

test "a ripple by itself is a lost signal" {
  report = cycles.measure(record(0.5, time => 0.2 * sine(50.0 * time)), usual)
  expect report.cycles.is_empty()
  expect report.gaps.map(gap => (gap.reason, gap.start.sample, gap.end.sample))
    == [(:stopped, 0, 2000)]
}

test "a tracked center doesn't turn noise on a slope into cycles" (seed: u64) {
  var rng = random.new(seed)
  slope = each(-50.0, 0.0, 2.0, 50.0)
  report = cycles.measure(record(0.25, time => slope * time + 0.39 * rng.float()), usual)
  expect (report.totals.cycles, report.totals.gaps, report.totals.losses) == (0, 1, 1)
}
