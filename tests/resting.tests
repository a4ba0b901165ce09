// Waves that pause or turn back inside the dead band, as a dimmer's and an inverter's do.

import cycles { Center, Report, Settings }
import random

import ./signals { mains, record, sine, stepwise }

test "a dimmer's wave has a steady period and duty" (seed: u64) {
  var rng = random.new(seed)
  center: Center = each(:mean, :midrange, :fixed(0.0))
  noise = each(0.0, 2.0)
  samples = record(2.0, time => {
    turns = 50.0 * time + 0.003
    volts = if turns.floor_mod(0.5) >= 0.25 { 325.0 * sine(turns) } else { 0.0 }
    volts + noise * (2.0 * rng.float() - 1.0)
  })

  report = cycles.measure(samples, Settings { ..mains, center })
  expect (report.totals.cycles, report.totals.losses) == (98, 0)
  for cycle in report.cycles {
    expect cycle.period.is_near(0.02, 1e-4) and cycle.duty.is_near(0.5, 0.01)
  }
}

fn three_times(samples: [F64]) -> Report { cycles.measure(samples + samples + samples, stepwise) }

// The sample and time of each crossing.
fn boundaries(report: Report) -> List<(Int, F64)> {
  ends = [report.gaps[0].end] + report.cycles.map(cycle => cycle.end)
  ends.map(end => (Int(end.sample), end.time))
}

fn duties(report: Report) -> List<F64> { report.cycles.map(cycle => cycle.duty) }

test "a rise or fall that pauses crosses halfway between the edges of the band" {
  report = three_times([-3.0, 1.0, 1.0, 1.0, 3.0, 3.0, -1.0, -1.0, -3.0, -3.0])
  expect boundaries(report) == [(2, 1.875), (12, 11.875), (22, 21.875)]
  expect duties(report) == [0.45, 0.45]
}

test "a rise or fall that never pauses crosses where it meets the center" {
  report = three_times([-4.0, -1.0, 1.0, 8.0, 8.0, 1.0, -1.0, -4.0])
  expect boundaries(report) == [(2, 1.5), (10, 9.5), (18, 17.5)]
  expect duties(report) == [0.5, 0.5]
}

test "a sample at the very time of a boundary belongs to what ends there" {
  report = three_times([-4.0, 0.0, 0.0, 0.0, 4.0, 4.0, -4.0, -4.0])
  expect boundaries(report) == [(3, 2.0), (11, 10.0), (19, 18.0)]
  expect duties(report) == [0.4375, 0.4375]
}

test "a dip into the band doesn't change the duty" {
  report = three_times([-4.0, 4.0, -1.0, 4.0, -4.0])
  expect boundaries(report) == [(1, 0.5), (6, 5.5), (11, 10.5)]
  expect duties(report) == [0.6, 0.6]
}
