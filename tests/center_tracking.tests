// Following the center from one cycle to the next.

import cycles { Center, Settings }
import math { tau }
import random

import ./support/outline { events_of, loss_times }
import ./support/signals { Sea, buoy, flat, mains, record, sine, swell, usual }

test "the center follows a drift that ends far beyond the wave's height" {
  report = cycles.measure(record(10.0, time => 0.5 * time + sine(50.0 * time - 0.5)), usual)
  expect report.cycles.size == 499
  expect report.cycles.all(cycle => cycle.frequency().is_near(50.0, 0.15))

  // It drifts by 0.01 in a cycle, and the center is 16 cycles behind.
  expect (report.cycles[498].mean - report.cycles[498].center).is_near(0.16, 1e-4)
}

test "a center that leaps past a climbing signal doesn't cut an extra cycle" {
  samples =
    record(1.0, time => 5.0 * sine(50.0 * time - 0.5) + if time < 0.495 { 0.0 } else { 3.0 })
  report = cycles.measure(samples, Settings { ..usual, tracking_cycles: 1 })
  expect report.cycles.size == 49
  expect report.cycles[48].center.is_near(3.0, 1e-6)
}

test "a fixed center stays where it's put" {
  samples = record(0.5, time => sine(50.0 * time - 0.5))
  report = cycles.measure(samples, Settings { ..usual, center: :fixed(0.5) })
  expect report.cycles.size == 24
  expect report.cycles.all(cycle => cycle.center == 0.5 and cycle.duty.is_near(1.0 / 3.0, 1e-3))
}

test "a spike that pulls the midrange under the wave is a loss, from which the center recovers" {
  var samples = record(0.5, time => sine(50.0 * time - 0.5))
  samples[980] = -100.0
  report = cycles.measure(samples, Settings { ..usual, center: :midrange })
  expect report.gaps.map(gap => gap.reason) == [:partial, :stopped, :partial]
  expect report.cycles.all(cycle => cycle.period.is_near(0.02, 1e-9))
}

test "one large spike costs a tracked center a whole lost_after, and a fixed one no loss" {
  var samples = List.filled_by(7200, index => sine(F64(index) / 20.0 + 0.1 / tau))
  samples[3000] = -9999.0
  settings = Settings { ..buoy, center: each(:mean, :midrange) }
  report = cycles.measure(samples, settings)
  expect report.totals.cycles == 344
  expect loss_times(events_of(samples, settings)) is [time] and time.is_near(1620.5, 0.01)
  expect report.gaps is [_, gap, _]
    and gap.reason == :stopped
    and gap.start.time.is_near(1500.5, 0.01)
    and gap.end.time.is_near(1639.84, 0.01)

  fixed = cycles.measure(samples, Settings { ..buoy, center: :fixed(0.0) }).totals
  expect (fixed.cycles, fixed.losses) == (358, 0)
}

test "a spike that would pull the midrange above the wave leaves it where it was" {
  var samples = record(1.0, time => sine(50.0 * time - 0.5))
  samples[940] = 100.0
  report = cycles.measure(samples, Settings { ..usual, center: :midrange })
  expect report.gaps.map(gap => gap.reason) == [:partial, :partial]
  expect report.cycles.all(cycle => cycle.period.is_near(0.02, 1e-9))
}

test "a spike or a pause moves the center no further than its own cycle's share" {
  var samples = record(1.0, time => 325.0 * sine(50.0 * time - 0.5))
  center: Center = each(:mean, :midrange)

  // Either puts one cycle's own level at about -325.
  if center is :mean {
    samples = samples[..2020] + flat(400, -400.0) + samples[2020..]
  } else {
    samples[2020] = -975.0
  }

  report = cycles.measure(samples, Settings { ..mains, lost_after: 0.125, center })
  expect report.totals.losses == 0
  expect report.cycles.all(cycle => -325.0 / 15.0 < cycle.center < 1e-6)
  expect report.cycles.any(cycle => cycle.center < -10.0)
}

test "a center follows a drift through noise that turns every rise back" (seed: u64) {
  var rng = random.new(seed)
  samples =
    List.filled_by(30_000, at => F64(at) / 5000.0 + sine(F64(at) / 500.0 - 0.5) + 0.1 * rng.float())
  settings = Settings { sample_rate: 1.0, dead_band: 0.2, lost_after: 750.0, tracking_cycles: 2 }
  report = cycles.measure(samples, settings)
  expect (report.totals.cycles, report.totals.losses) == (59, 0)
  expect (report.cycles[58].mean - report.cycles[58].center).is_near(0.2, 0.02)
}

test "six hours of irregular swell have as many waves with a tide as without" {
  var rng = random.new(1)
  level = swell(Sea { trains: 12, amplitude: 0.2 }, 21_600, 1.0, edit rng)
  tidal = List.filled_by(level.size, time => level[time] + 2.0 * sine(F64(time) / 44_700.0))

  settings = Settings { sample_rate: 1.0, dead_band: 0.03, lost_after: 60.0 }
  expected = cycles.measure(level, Settings { ..settings, center: :fixed(0.0) }).totals.cycles
  totals = cycles.measure(tidal, settings).totals
  expect totals.losses == 0 and (totals.cycles - expected).abs() < expected / 100
}
