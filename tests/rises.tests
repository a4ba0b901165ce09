// A center that moves between cycles hides no rise.

import cycles { Center, Settings }

import ./signals { beats, pressure, waves }

test "the rise after a crest that only just clears the band ends a cycle" {
  center: Center = each(:mean, :midrange, :fixed(0.0))
  tall: List<F64> = [-2.0, 2.0, 14.0, 14.0, 2.0, -2.0, -6.0, -6.0]
  samples = waves(20) + tall + [-2.0, 1.1, -2.0, -6.0, -6.0] + waves(4)
  settings = Settings { sample_rate: 1.0, dead_band: 1.0, lost_after: each(12.0, 20.0), center }
  report = cycles.measure(samples, settings)
  expect (report.totals.cycles, report.totals.losses) == (25, 0)
  expect report.cycles.any(cycle => cycle.start.time.is_near(173.5, 0.25))
}

test "a steady pulse whose second hump only just clears the band isn't lost" {
  expect cycles.measure(beats(100, 10.0, 0.3), pressure).totals.losses == 0
}
