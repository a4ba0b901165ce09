// The totals count exactly what was reported.

import cycles { Settings }

import ./support/signals { record, sine, usual }

test "regularity describes the cycles, and leaves out the gaps" {
  settings = Settings { sample_rate: 1.0, dead_band: 1.0, lost_after: 6.0, center: :fixed(0.0) }
  var samples: List<F64> = [-2.0, 2.0, -2.0, 2.0]
  samples.grow_by(20, 0.0)
  samples.extend([2.0, -2.0, 2.0, 2.0, 2.0, -2.0, -2.0, -2.0, 2.0])
  totals = cycles.measure(samples, settings).totals
  expect (totals.cycles, totals.weak_cycles, totals.gaps, totals.losses) == (2, 0, 3, 1)
  expect (totals.samples_in_cycles, totals.samples_in_gaps) == (8, 25)

  regularity = totals.regularity() else panic("there were cycles")
  expect (regularity.shortest, regularity.mean_period, regularity.longest) == (2.0, 4.0, 6.0)
  expect (regularity.deviation, regularity.variation()) == (2.0, 0.5)
}

test "a steady signal has no variation" {
  totals = cycles.measure(record(2.0, time => sine(50.0 * time - 0.3)), usual).totals
  expect totals.regularity() is some(regularity) and regularity.variation() < 1e-12
}

test "a dead signal has no mean period" {
  expect cycles.measure(List.filled(1000, 3.0), usual).totals.regularity() is none
}

test "every cycle of a long sag is weak" {
  samples = record(2.0, time => sine(50.0 * time) * if 0.2 < time < 1.8 { 0.7 } else { 1.0 })
  report = cycles.measure(samples, Settings { ..usual, weak_below: 1.8 })
  expect report.totals.weak_cycles == 80
  expect report.cycles.all(cycle => cycle.is_weak == (0.19 < cycle.start.time < 1.79))
}

test "a cycle whose height equals the threshold isn't weak" {
  samples = List.filled_by(10, index => F64(index % 2))
  expect cycles.measure(samples, Settings { ..usual, weak_below: 1.0 }).totals.weak_cycles == 0
  expect cycles.measure(samples, Settings { ..usual, weak_below: 1.01 }).totals.weak_cycles == 4
}
