// `finish` reports all that is left, and the meter carries on after it.

import cycles { Meter, Settings }

import ./support/signals { record, sine, usual }

test "a meter carries on after finish, with no cycle across the break" {
  var meter = Meter(usual)
  for _ in 0..2 {
    _ = meter.push(record(0.2, time => sine(50.0 * time - 0.49)))
    expect meter.finish().size == 1
    expect meter.finish().is_empty()
  }

  expect (meter.totals.cycles, meter.totals.gaps, meter.totals.losses) == (18, 4, 0)
}

test "the last gap ends when the next sample would have come" {
  var meter = Meter(Settings { sample_rate: 4.0, dead_band: 1.0, lost_after: 2.0 })
  _ = meter.push([0.0, 0.0, 0.0])
  expect meter.finish() is [:gap(first)] and (first.start.time, first.end.time) == (0.0, 0.75)
  _ = meter.push([0.0])
  expect meter.finish() is [:gap(next)] and (next.start.time, next.end.time) == (0.75, 1.0)
}
