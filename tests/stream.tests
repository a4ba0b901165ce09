// A meter that gets its samples a few at a time.

import cycles { Center, Event, Meter, Settings }
import random

import ./support/signals { record, rough_signal, second_channel, sine, usual }

type BatchSize = Int where 1 <= it <= 30

// A test that uses these runs without a stall ratio and with one, and likewise for bridging.
fn brief(center: Center) -> Settings {
  bridge_samples = each(0, 2, 8)
  settings = Settings { sample_rate: 1.0, dead_band: 1.0, lost_after: 9.0, center, bridge_samples }
  each(settings, Settings { ..settings, stall_ratio: 1.5, pace_cycles: 1 })
}

test "the size of the batches changes nothing" (seed: u64, batch_size: BatchSize) {
  samples = rough_signal(seed)
  center: Center = each(:mean, :midrange, :fixed(0.0))
  settings = Settings { ..brief(center), weak_below: 5.0 }
  var whole = Meter(settings), split = Meter(settings), reported = List<Event>()
  for batch in samples.chunks(batch_size) { reported.append(split.push(batch)) }
  expect reported == whole.push(samples)
  expect split.finish() == whole.finish()
  expect split.totals == cycles.measure(samples, settings).totals
  expect split.totals.samples_in_cycles + split.totals.samples_in_gaps == samples.size
}

test "uneven and empty batches of two channels change nothing" (seed: u64) {
  var rng = random.new(seed)
  first = rough_signal(seed)
  second = second_channel(seed, first.size)
  center: Center = each(:mean, :midrange, :fixed(0.0))
  settings = brief(center)
  var whole = Meter(settings), split = Meter(settings), reported = List<Event>()
  while split.sample_count() < first.size {
    from = split.sample_count()
    to = min(from + rng.below(8), first.size)
    reported.append(split.push_pair(first[from..to], second[from..to]))
  }

  expect reported == whole.push_pair(first, second)
  expect split.finish() == whole.finish()
  expect split.totals == cycles.measure_pair(first, second, settings).totals
}

test "a loss is announced once, as soon as the deadline passes" {
  var meter = Meter(usual)
  _ = meter.push(record(0.2, time => sine(50.0 * time - 0.49)))

  // The last cycle began at sample 760, and may have 140.
  expect meter.push(List.filled(100, 0.0)).is_empty() and not meter.is_lost()
  expect meter.push([0.0]) == [:lost(0.225)]
  expect meter.is_lost() and meter.reported_until().sample == 760
  expect meter.push(List.filled(5000, 0.0)).is_empty()
  expect meter.finish() is [:gap(gap)] and gap.reason == :stopped and gap.end.sample == 5901
}

test "a meter carries on after finish, with no cycle across the break" {
  var meter = Meter(usual)
  for _ in 0..2 {
    _ = meter.push(record(0.2, time => sine(50.0 * time - 0.49)))
    expect meter.finish().size == 1
    expect meter.finish().is_empty()
  }

  expect (meter.totals.cycles, meter.totals.gaps, meter.totals.losses) == (18, 4, 0)
}

test "the last gap ends when the next sample would have come" {
  var meter = Meter(Settings { sample_rate: 4.0, dead_band: 1.0, lost_after: 2.0 })
  _ = meter.push([0.0, 0.0, 0.0])
  expect meter.finish() is [:gap(first)] and (first.start.time, first.end.time) == (0.0, 0.75)
  _ = meter.push([0.0])
  expect meter.finish() is [:gap(next)] and (next.start.time, next.end.time) == (0.75, 1.0)
}
