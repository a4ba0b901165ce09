// Works out each cycle's values, and the totals, slowly from their definitions. It covers both
// channels and every kind of center, and calls nothing of the package's.

import cycles { Center, Cycle, Report, Settings }
import math { tau }

import ../support/signals { rough_signal, second_channel }
import ./parts { Stretch, fall_time }

fn Stretch.rms_about(self, samples: [F64], level: F64) -> F64 {
  @average(samples.map(sample => (sample - level).powi(2))).sqrt()
}

// How many degrees late the fundamental is, unless it's too faint to tell.
fn Stretch.delay(self, samples: [F64]) -> F64? {
  mean = @average(samples)
  step = tau / (@to - @from)
  cos = @average(List.filled_by(samples.size, at => (samples[at] - mean) * (step * F64(at)).cos()))
  sin = @average(List.filled_by(samples.size, at => (samples[at] - mean) * (step * F64(at)).sin()))
  percent = if @to - @from < 80.0 { 80.0 / (@to - @from) } else { 1.0 }
  if 2.0 * cos.hypot(sin) <= percent / 100.0 * @rms_about(samples, mean) { return none }
  sin.atan2(cos).to_degrees()
}

// No two of these are equal, so that using the wrong one shows.
fn settings(center: Center) -> Settings {
  Settings {
    sample_rate: 4.0,
    dead_band: 0.5,
    lost_after: 3.0,
    weak_below: 4.5,
    center,
    second_dead_band: 1.5,
  }
}

fn stretch_of(cycle: Cycle) -> Stretch {
  Stretch { from: 4.0 * cycle.start.time, to: 4.0 * cycle.end.time }
}

fn is_same_angle(a: F64, b: F64) -> Bool { (a - b + 180.0).floor_mod(360.0).is_near(180.0, 1e-6) }

test "a cycle's values are those of the wave between its crossings" (seed: u64) {
  samples = rough_signal(seed)
  for cycle in cycles.measure(samples, settings(each(:mean, :midrange, :fixed(0.5)))).cycles {
    stretch = stretch_of(cycle)
    length = stretch.to - stretch.from
    own = samples[cycle.start.sample..cycle.end.sample]
    expect cycle.period.is_near(length / 4.0, 1e-9)
    expect own.min() == cycle.low and own.max() == cycle.high
    expect cycle.is_weak == (cycle.high - cycle.low < 4.5)
    expect cycle.mean.is_near(stretch.average(samples), 1e-9)
    expect cycle.rms.is_near(stretch.rms_about(samples, 0.0), 1e-9)
    expect cycle.ac_rms.is_near(stretch.rms_about(samples, cycle.mean), 1e-9)

    // While the center moves, a cycle doesn't start on its own center.
    fall = fall_time(samples, cycle.start.sample, cycle.center, 0.5)
    expect cycle.duty.is_near((fall - stretch.from) / length, 1e-9)
  }
}

test "a comparison is that of the two channels between the first's crossings" (seed: u64) {
  first = rough_signal(seed)
  second = second_channel(seed, first.size)
  products = List.filled_by(first.size, index => first[index] * second[index])
  report = cycles.measure_pair(first, second, settings(each(:mean, :midrange, :fixed(0.5))))
  for cycle in report.cycles {
    is_missing = second[cycle.start.sample - 1..cycle.end.sample + 1].any(x => not (x < 1e100))
    expect (cycle.second is none) == is_missing
    comparison = cycle.second else continue
    stretch = stretch_of(cycle)
    expect comparison.rms.is_near(stretch.rms_about(second, 0.0), 1e-9)
    expect comparison.mean_product.is_near(stretch.average(products), 1e-9)

    own = second[cycle.start.sample..cycle.end.sample]
    is_tall = own.any(high => own.any(low => high - low > 3.0))
    if is_tall and stretch.delay(first) is some(early) and stretch.delay(second) is some(late) {
      lead = comparison.lead else panic("this cycle should have a lead")
      expect is_same_angle(lead.degrees, late - early) and lead.degrees.abs() <= 180.0
      expect lead.time.is_near(lead.degrees / 360.0 * cycle.period, 1e-9)
    } else {
      expect comparison.lead is none
    }
  }
}

fn expect_regularity(report: Report) {
  periods = report.cycles.map(cycle => cycle.period)
  expect (report.totals.regularity() is none) == periods.is_empty()
  regularity = report.totals.regularity() else return
  mean = periods.sum() / F64(periods.size)
  variance = periods.sum(period => (period - mean).powi(2)) / F64(periods.size)
  expect periods.min() == regularity.shortest and periods.max() == regularity.longest
  expect regularity.mean_period.is_near(mean, 1e-9)
    and regularity.deviation.is_near(variance.sqrt(), 1e-9)
}

fn expect_mean_product(report: Report) {
  compared = report.cycles.filter(cycle => cycle.second is not none)
  expect (report.totals.mean_product() is none) == compared.is_empty()
  product = report.totals.mean_product() else return
  energy = compared.sum(cycle => cycle.period * (cycle.second?.mean_product else F64.nan()))
  expect product.is_near(energy / compared.sum(cycle => cycle.period), 1e-9)
}

fn expect_phase(report: Report) {
  leads = report.cycles.filter_map(cycle => cycle.second?.lead)
  expect (report.totals.phase() is none) == leads.is_empty()
  phase = report.totals.phase() else return
  cos = leads.sum(lead => lead.degrees.to_radians().cos()) / F64(leads.size)
  sin = leads.sum(lead => lead.degrees.to_radians().sin()) / F64(leads.size)
  expect (phase.steadiness * phase.degrees.to_radians().cos()).is_near(cos, 1e-9)
  expect (phase.steadiness * phase.degrees.to_radians().sin()).is_near(sin, 1e-9)
}

test "the running averages are those of the reported cycles" (seed: u64) {
  first = rough_signal(seed)
  report = cycles.measure_pair(first, second_channel(seed, first.size), settings(:mean))
  expect_regularity(report)
  expect_mean_product(report)
  expect_phase(report)
}
