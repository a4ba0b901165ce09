// A wave with more than one hump is cut into pieces at some levels. A tracked center that finds
// itself at such a level comes back to the wave's own.

import cycles { Center, Settings }

import ./signals { beats, mains, pressure, record, sine }

test "a pulse with a second hump has its own rate again after an outage" {
  var samples = beats(3600, 20.0, 0.25)
  for index in 1000..1400 { samples[index] = 0.0 }
  (center, level): (Center, F64) = each((:mean, 90.62), (:midrange, 100.02))
  report = cycles.measure(samples, Settings { ..pressure, center })
  expect report.totals.losses == 1
  expect report.cycles.count(cycle => cycle.start.time > 120.0) == 3479
  expect report.cycles.all(cycle => cycle.start.time <= 120.0 or cycle.period.is_near(1.0, 0.01))
  expect report.cycles.last() is some(last) and last.center.is_near(level, 0.05)
}

test "a wave with harmonics has its own rate, at whatever phase the recording begins" {
  delay = 0.00125 * F64(each(0..16))
  samples = record(10.0, time => {
    turns = 50.0 * (time + delay)
    100.0 * (sine(turns) + 0.6 * sine(2.0 * turns) + 0.4 * sine(3.0 * turns + 1.0 / 6.0))
  })

  report = cycles.measure(samples, Settings { ..mains, dead_band: 6.0 })
  expect report.totals.losses == 0 and report.cycles.size >= 498
  expect report.cycles.all(cycle => cycle.start.time <= 2.0 or cycle.period.is_near(0.02, 1e-4))
}
