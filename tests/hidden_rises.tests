// A center that moves between cycles hides no rise.

import cycles { Center, Settings }
import random

import ./support/signals { Sea, beats, flat, plain, pressure, swell, waves }

test "the rise after a crest that only just clears the band ends a cycle" {
  center: Center = each(:mean, :midrange, :fixed(0.0))
  tall: List<F64> = [-2.0, 2.0, 14.0, 14.0, 2.0, -2.0, -6.0, -6.0]
  samples = waves(20) + tall + [-2.0, 1.1, -2.0, -6.0, -6.0] + waves(4)
  settings = Settings { sample_rate: 1.0, dead_band: 1.0, lost_after: each(12.0, 20.0), center }
  report = cycles.measure(samples, settings)
  expect (report.totals.cycles, report.totals.losses) == (25, 0)
  expect report.cycles.any(cycle => cycle.start.time.is_near(173.5, 0.25))
}

test "a steady pulse whose second hump only just clears the band isn't lost" {
  expect cycles.measure(beats(100, 10.0, 0.3), pressure).totals.losses == 0
}

// The centers of the cycles after one whose midrange is 8, if each climbs through these samples.
fn centers_after_leap(climb: [F64]) -> List<F64> {
  var samples = waves(10)
  for _ in 0..5 { samples.append([-2.0] + climb + [22.0] + flat(2, -6.0)) }
  settings = Settings {
    sample_rate: 1.0,
    dead_band: 1.0,
    lost_after: 11.0,
    center: :midrange,
    tracking_cycles: 1,
  }

  cycles.measure(samples, settings).cycles.last_items(3).map(cycle => cycle.center)
}

test "a center only leaps far enough to keep a dip in its band, until that would hold it there" {
  expect centers_after_leap([2.0, 3.0, 4.0]) == [8.0, 8.0, 8.0]
  expect centers_after_leap([2.0, 4.0, 3.0]) == [4.0.nextafter(0.0), 8.0, 8.0]
}

test "a center stays under the wave's own level, if going there would hide a rise" {
  var samples = waves(10)
  for _ in 0..20 { samples.extend([-6.0, 2.0, 8.0, 3.0, 22.0, 2.0, -6.0, -6.0]) }
  settings = Settings { ..plain, lost_after: 12.0, center: :midrange, tracking_cycles: 1 }
  report = cycles.measure(samples, settings)
  expect (report.totals.cycles, report.totals.losses) == (29, 0)
  for cycle in report.cycles.last_items(17) {
    expect cycle.period.is_near(8.0, 1e-9) and cycle.center.is_near(4.0, 0.001)
    expect (cycle.low + cycle.high) / 2.0 == 8.0
  }
}

// What's expected here comes from the samples, and not from the rules for moving a center.
test "no cycle of a noisy, irregular swell has a rise after it has come down" (seed: u64) {
  var rng = random.new(seed)
  noise = each(0.0, 0.1)
  var samples = swell(Sea { trains: 12, amplitude: 0.2, frequency: 0.05 }, 2000, 1.0, edit rng)
  for edit sample in samples { sample += noise * rng.float() }

  center: Center = each(:mean, :midrange)
  tracking_cycles = each(1, 4, 16)
  settings = Settings {
    sample_rate: 1.0,
    dead_band: 0.05,
    lost_after: 240.0,
    center,
    tracking_cycles,
  }

  report = cycles.measure(samples, settings)
  expect report.cycles.size > 20
  for cycle in report.cycles {
    var has_come_down = false
    for at in cycle.start.sample..cycle.end.sample {
      if samples[at] < min(samples[at - 1], cycle.center - 0.05) { has_come_down = true }
      expect not (has_come_down and samples[at] > cycle.center + 0.05)
    }
  }
}
