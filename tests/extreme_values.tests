// Huge and tiny samples, offsets and rates, and long streams, still give sensible answers.

import cycles { Center, Meter, Report, Settings }
import random

import ./support/signals { record, sine, usual }

const awkward = [0.0, 5e-324, 1e-200, 1e-16, 1.0, 1.0000000000000002, 1e16, 1e100, 1e308]

fn awkward_signal(edit rng: random.Rng) -> List<F64> {
  List.filled_by(
    300,
    _ => awkward[rng.below(awkward.size)] * if rng.chance(0.5) { 1.0 } else { -1.0 },
  )
}

fn expect_sensible(report: Report, sample_rate: F64) {
  for cycle in report.cycles {
    intervals = cycle.period * sample_rate
    expect intervals > 0.999
    expect intervals.is_near((cycle.end.time - cycle.start.time) * sample_rate, 1e-9)
    expect (cycle.start.time * sample_rate).is_near(F64(cycle.start.sample) - 0.5, 0.5 + 1e-9)
    expect F64(cycle.end.sample - 1) / sample_rate <= cycle.end.time
    expect cycle.end.time < F64(cycle.end.sample) / sample_rate
    expect 0.0 <= cycle.duty <= 1.0
    expect [cycle.center, cycle.mean, cycle.rms, cycle.ac_rms].all(value => value.is_finite())
    if cycle.second?.lead is some(lead) { expect lead.degrees.abs() <= 180.0 }
  }

  if report.totals.regularity() is some(regularity) { expect regularity.variation().is_finite() }
  if report.totals.slowdown is some(slowdown) { expect slowdown.is_finite() and slowdown > 0.0 }
  if report.totals.mean_product() is some(product) { expect product.is_finite() }
  if report.totals.phase() is some(phase) { expect phase.degrees.abs() <= 180.0 }
}

test "extreme samples and rates give no NaN, and nothing out of range" (seed: u64) {
  var rng = random.new(seed)
  first = awkward_signal(edit rng)
  second = awkward_signal(edit rng)
  center: Center = each(:mean, :midrange, :fixed(0.0))
  bridge_samples = each(0, 2)
  for sample_rate in [1e-100, 1.0, 1e100] {
    settings = Settings {
      sample_rate,
      dead_band: 0.0,
      lost_after: 12.0 / sample_rate,
      center,
      bridge_samples,
    }

    for paced in [settings, Settings { ..settings, stall_ratio: 1.5, pace_cycles: 1 }] {
      expect_sensible(cycles.measure_pair(first, second, paced), sample_rate)
    }
  }
}

test "periods are as exact after a million samples as at the start" {
  second = record(1.0, time => sine(50.0 * time - 0.31))
  var meter = Meter(usual)
  for _ in 0..250 { _ = meter.push(second) }
  expect meter.sample_count() == 1_000_000 and meter.totals.cycles == 12_499
  expect meter.totals.regularity() is some(regularity)
    and regularity.longest - regularity.shortest < 1e-14
}

test "a small wave on a huge offset keeps its effective value" {
  samples = record(0.2, time => 1e9 + sine(49.7 * time - 0.3))
  report = cycles.measure(samples, usual)
  expect report.cycles.size == 9
  expect report.cycles.all(cycle => cycle.ac_rms.is_near(0.5.sqrt(), 1e-4))
}

test "the largest readable samples don't overflow" {
  samples = record(0.2, time => cycles.max_magnitude * sine(50.0 * time - 0.3))
  report = cycles.measure(samples, usual)
  expect report.cycles.size == 9
  expect report.cycles.all(cycle => (cycle.rms / 1e100).is_near(0.5.sqrt(), 1e-9))
}
