// Waves that pause or turn back inside the dead band, as a dimmer's and an inverter's do.

import cycles { Center, Report, Settings }
import random

import ./support/signals { mains, mains_at, record, stepwise }

test "a dimmer's wave has a steady period and duty" (seed: u64) {
  var rng = random.new(seed)
  center: Center = each(:mean, :midrange, :fixed(0.0))
  noise = each(0.0, 2.0)
  samples = record(2.0, time => {
    turns = 50.0 * time + 0.003
    volts = if turns.floor_mod(0.5) >= 0.25 { mains_at(time) } else { 0.0 }
    volts + noise * (2.0 * rng.float() - 1.0)
  })

  report = cycles.measure(samples, Settings { ..mains, center })
  expect (report.totals.cycles, report.totals.losses) == (98, 0)
  for cycle in report.cycles {
    expect cycle.period.is_near(0.02, 1e-4) and cycle.duty.is_near(0.5, 0.01)
  }
}

fn three_times(samples: [F64]) -> Report { cycles.measure(samples + samples + samples, stepwise) }

// The sample and time of each crossing.
fn boundaries(report: Report) -> List<(Int, F64)> {
  ends = [report.gaps[0].end] + report.cycles.map(cycle => cycle.end)
  ends.map(end => (Int(end.sample), end.time))
}

fn duties(report: Report) -> List<F64> { report.cycles.map(cycle => cycle.duty) }

test "a rise or fall that pauses crosses halfway between the edges of the band" {
  report = three_times([-3.0, 1.0, 1.0, 1.0, 3.0, 3.0, -1.0, -1.0, -3.0, -3.0])
  expect boundaries(report) == [(2, 1.875), (12, 11.875), (22, 21.875)]
  expect duties(report) == [0.45, 0.45]
}

test "a rise or fall that never pauses crosses where it meets the center" {
  report = three_times([-4.0, -1.0, 1.0, 8.0, 8.0, 1.0, -1.0, -4.0])
  expect boundaries(report) == [(2, 1.5), (10, 9.5), (18, 17.5)]
  expect duties(report) == [0.5, 0.5]
}

test "a sample at the very time of a boundary belongs to what ends there" {
  report = three_times([-4.0, 0.0, 0.0, 0.0, 4.0, 4.0, -4.0, -4.0])
  expect boundaries(report) == [(3, 2.0), (11, 10.0), (19, 18.0)]
  expect duties(report) == [0.4375, 0.4375]
}

test "a dip into the band doesn't change the duty" {
  report = three_times([-4.0, 4.0, -1.0, 4.0, -4.0])
  expect boundaries(report) == [(1, 0.5), (6, 5.5), (11, 10.5)]
  expect duties(report) == [0.6, 0.6]
}

// What's expected here comes from how the wave was made, and not from the rules for cutting it.
test "whatever a steady wave does while it rests, it's cut in the middle of each rest" (seed: u64) {
  var rng = random.stream(seed, each(0..4))
  offset = F64(rng.between(-1000, 1000))
  center: Center = each(:mean, :midrange, :fixed(offset))
  noise = each(0.0, 1e-9, 15.0)
  (lobe, before_fall, before_rise) = (rng.between(4, 20), rng.between(2, 30), rng.between(2, 30))
  period = 2 * lobe + before_fall + before_rise

  var samples = List<F64>()
  for _ in 0..12 {
    for (peak, rest) in [(-300.0, before_rise), (300.0, before_fall)] {
      samples.grow_by(lobe, offset + peak)
      samples.push(offset)
      for _ in 2..rest { samples.push(offset + noise * (2.0 * rng.float() - 1.0)) }
      samples.push(offset)
    }
  }

  settings = Settings { sample_rate: 1.0, dead_band: 20.0, lost_after: 1.5 * F64(period), center }
  report = cycles.measure(samples, settings)
  expect (report.totals.cycles, report.totals.losses) == (11, 0)
  for index, cycle in report.cycles {
    expect cycle.start.time.is_near(F64(index * period + lobe) + F64(before_rise - 1) / 2.0, 0.02)
    expect cycle.period.is_near(F64(period), 0.02)
    expect cycle.duty.is_near(0.5, 0.003)
    expect cycle.ac_rms.is_near(300.0 * (2.0 * F64(lobe) / F64(period)).sqrt(), 1.5)
  }
}
