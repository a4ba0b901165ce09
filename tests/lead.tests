// The first channel's lead over the second.

import cycles { Lead, Report, Settings }
import random

import ./support/signals { record, sine, usual }

// Measures 20 cycles of a sine beside a second channel, which is a function of the sine's turns.
fn beside(second: fn(F64) -> F64, settings: Settings = usual) -> Report {
  first = record(0.42, time => sine(49.7 * time - 0.3))
  cycles.measure_pair(first, record(0.42, time => second(49.7 * time - 0.3)), settings)
}

fn leads(report: Report) -> List<Lead> { report.cycles.filter_map(cycle => cycle.second?.lead) }

test "a lead is positive if the second channel comes later, whatever its scale and offset" {
  degrees = each(-179.0, -90.0, -0.5, 0.0, 30.0, 100.0, 179.0)
  report = beside(turns => 500.0 + 7.0 * sine(turns - degrees / 360.0))
  expect leads(report).size == 20
  for lead in leads(report) {
    expect lead.degrees.is_near(degrees, 0.001)
    expect lead.time.is_near(degrees / 360.0 / 49.7, 1e-7)
  }

  phase = report.totals.phase() else panic("there were leads")
  expect phase.degrees.is_near(degrees, 0.001) and phase.steadiness.is_near(1.0, 1e-9)
}

test "a strong harmonic doesn't move the lead" {
  report = beside(turns => sine(turns - 0.1) + 1.5 * sine(3.0 * turns + 0.2))
  expect leads(report).count(lead => lead.degrees.is_near(36.0, 0.01)) == 20
}

test "leads on both sides of a half turn average to a half turn" {
  report = beside(turns => sine(turns - 0.49 - turns / 1000.0))
  expect leads(report).count(lead => lead.degrees < 0.0) == 10
  expect report.totals.phase() is some(phase) and phase.degrees.abs().is_near(180.0, 0.05)
}

test "channels that slip past each other have no steady phase" {
  expect beside(turns => sine(1.05 * turns)).totals.phase() is some(phase)
    and phase.steadiness < 0.02
}

test "there's no lead over a flat channel, a ripple, or a wave at twice the frequency" {
  report = each(
    beside(_ => 0.1, Settings { ..usual, second_dead_band: 0.0 }),
    beside(turns => 0.19 * sine(turns)),
    beside(turns => sine(2.0 * turns)),
  )

  expect report.cycles.size == 20 and leads(report).is_empty()
  expect report.totals.phase() is none and report.totals.mean_product() is not none
}

test "a small second channel can have its own dead band" {
  report = beside(turns => 0.01 * sine(turns), Settings { ..usual, second_dead_band: 0.009 })
  expect leads(report).size == 20
}

test "a second channel needs a height of more than twice its dead band" {
  (height, lead_count) = each((0.4, 0), (0.4.nextafter(1.0), 20))
  report = beside(turns => if sine(turns) > 0.0 { height } else { 0.0 })
  expect leads(report).size == lead_count
}

test "cycles without a lead don't make the phase less steady" {
  first = record(0.42, time => sine(50.0 * time - 0.5))
  without_lead = each(0.0, F64.nan())
  second =
    List.filled_by(first.size, index => if index < 842 { first[index] } else { without_lead })
  report = cycles.measure_pair(first, second, usual)
  expect (report.cycles.size, leads(report).size) == (20, 10)
  expect report.totals.phase() is some(phase) and phase.steadiness.is_near(1.0, 1e-9)
}

// The harmonic's effective value is 0.707, so the limit is an amplitude of 0.00707.
test "each channel needs a fundamental of more than 1% of its effective value about its mean" {
  (amplitude, lead_count) = each((0.0070, 0), (0.0072, 8))
  plain = record(0.2, time => 5.0 + 2.0 * sine(50.0 * time))
  faint = record(0.2, time => 5.0 + sine(100.0 * time) + amplitude * sine(50.0 * time + 0.125))

  // Only every other crest of the harmonic leaves this band.
  settings = Settings { ..usual, center: :fixed(5.4), dead_band: 0.6 }
  report =
    each(cycles.measure_pair(plain, faint, settings), cycles.measure_pair(faint, plain, settings))
  expect (report.cycles.size, leads(report).size) == (8, lead_count)
}

// Measures a sine of this many samples a cycle beside a function of its turns.
fn coarsely_beside(period: F64, second: fn(F64) -> F64) -> Report {
  cycles.measure_pair(
    List.filled_by(600, index => 10.0 * sine(F64(index) / period + 0.013)),
    List.filled_by(600, index => second(F64(index) / period)),
    Settings { sample_rate: 1.0, dead_band: 1.0, lost_after: 200.0, center: :fixed(0.0) },
  )
}

test "a pure third harmonic has no lead, even with few samples a cycle" {
  (period, count) = each((9.7, 60), (12.4, 47), (16.3, 35))
  report = coarsely_beside(period, turns => 10.0 * sine(3.0 * turns + 0.2))
  expect (report.cycles.size, leads(report).size) == (count, 0)
  for cycle in report.cycles {
    second = cycle.second else panic("both channels were given")
    expect second.rms.is_near(50.0.sqrt(), 0.3) and second.mean_product.is_near(0.0, 1.0)
  }
}

test "a fundamental that its samples can show keeps its lead beside a third harmonic" {
  (period, amplitude, count) = each((9.7, 5.0, 60), (80.5, 0.2, 6))
  report = coarsely_beside(
    period,
    turns => 10.0 * sine(3.0 * turns + 0.2) + amplitude * sine(turns + 0.013 - 1.0 / 12.0),
  )

  expect report.cycles.size == count
  expect leads(report).count(lead => lead.degrees.is_near(30.0, 2.0)) == count
}

// What's expected here comes from how each channel was made, and not from the rule for a lead.
test "no harmonic that a cycle's samples can show has a lead by itself" (seed: u64) {
  var rng = random.stream(seed, each(0..16))
  harmonic = F64(rng.between(2, each(5, 40)))
  period = 2.0 * harmonic + 1.0 + each(1.0, 30.0) * rng.float()
  phase = rng.float()
  report = coarsely_beside(period, turns => 50.0 + 10.0 * sine(harmonic * turns + phase))
  expect report.cycles.size >= 4 and leads(report).is_empty()
}

test "a plain sine has a lead, from 2.5 samples a cycle up" (seed: u64) {
  var rng = random.new(seed)
  period = 2.5 + each(0.1, 2.0, 100.0) * rng.float()
  phase = rng.float()
  report = coarsely_beside(period, turns => 50.0 + 1000.0 * sine(turns + phase))

  // The two samples of a short cycle may be at one level, which is only a ripple.
  for cycle in report.cycles {
    own = List.filled_by(
      cycle.end.sample - cycle.start.sample,
      index => 1000.0 * sine(F64(cycle.start.sample + index) / period + phase),
    )

    is_tall = own.any(high => own.any(low => high - low > 2.0))
    expect (cycle.second?.lead is not none) == is_tall
  }
}
