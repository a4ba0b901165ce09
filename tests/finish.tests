// `finish` reports all that is left, and the meter carries on after it.

import cycles { Event, Meter, Settings, Totals }

import ./support/outline { cycles_in }
import ./support/signals { plain, record, sine, usual, waves }

test "a meter carries on after finish, with no cycle across the break" {
  var meter = Meter(usual)
  for _ in 0..2 {
    _ = meter.push(record(0.2, time => sine(50.0 * time - 0.49)))
    expect meter.finish().size == 1
    expect meter.finish().is_empty()
  }

  expect (meter.totals.cycles, meter.totals.gaps, meter.totals.losses) == (18, 4, 0)
}

test "the last gap ends when the next sample would have come" {
  var meter = Meter(Settings { sample_rate: 4.0, dead_band: 1.0, lost_after: 2.0 })
  _ = meter.push([0.0, 0.0, 0.0])
  expect meter.finish() is [:gap(first)] and (first.start.time, first.end.time) == (0.0, 0.75)
  _ = meter.push([0.0])
  expect meter.finish() is [:gap(next)] and (next.start.time, next.end.time) == (0.75, 1.0)
}

// Measures two streams of two channels, and returns what follows the first `finish`. The second
// channel has a hole at the start of the second stream.
fn second_stream(edit meter: Meter) -> List<Event> {
  _ = meter.push_pair(waves(2), waves(2))
  _ = meter.finish()
  reported = meter.push_pair(waves(3), [F64.nan()] + waves(3)[1..])
  reported + meter.finish()
}

test "a hole in the second channel isn't filled from a sample before a finish" {
  var meter = Meter(Settings { ..plain, bridge_samples: 2 })
  found = cycles_in(second_stream(edit meter))
  expect found.map(cycle => (cycle.start.time, cycle.end.time)) == [(16.5, 24.5), (24.5, 32.5)]
  expect found.map(cycle => cycle.second?.mean_product) == [none, 20.0]
  expect meter.totals.losses == 0
}

test "new totals can count just what follows a finish" {
  var meter = Meter(Settings { ..plain, bridge_samples: 2 }), totals = Totals()
  for event in second_stream(edit meter) { totals.add(event) }
  expect (totals.cycles, totals.gaps, totals.losses) == (2, 2, 0)
  expect (totals.samples_in_cycles, totals.samples_in_gaps) == (16, 8)
  expect totals.mean_product() == 20.0
  expect (meter.totals.cycles, meter.totals.gaps) == (3, 4)
}
