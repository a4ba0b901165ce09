// How the samples are split into batches never changes an answer.

import cycles { Center, Event, Meter, Settings }
import random

import ./support/signals { rough_signal, second_channel }

type BatchSize = Int where 1 <= it <= 30

// A test that uses these runs without a stall ratio and with one, and likewise for bridging.
fn brief(center: Center) -> Settings {
  bridge_samples = each(0, 2, 8)
  settings = Settings { sample_rate: 1.0, dead_band: 1.0, lost_after: 9.0, center, bridge_samples }
  each(settings, Settings { ..settings, stall_ratio: 1.5, pace_cycles: 1 })
}

test "the size of the batches changes nothing" (seed: u64, batch_size: BatchSize) {
  samples = rough_signal(seed)
  center: Center = each(:mean, :midrange, :fixed(0.0))
  settings = Settings { ..brief(center), weak_below: 5.0 }
  var whole = Meter(settings), split = Meter(settings), reported = List<Event>()
  for batch in samples.chunks(batch_size) { reported.append(split.push(batch)) }
  expect reported == whole.push(samples)
  expect split.finish() == whole.finish()
  expect split.totals == cycles.measure(samples, settings).totals
  expect split.totals.samples_in_cycles + split.totals.samples_in_gaps == samples.size
}

test "uneven and empty batches of two channels change nothing" (seed: u64) {
  var rng = random.new(seed)
  first = rough_signal(seed)
  second = second_channel(seed, first.size)
  center: Center = each(:mean, :midrange, :fixed(0.0))
  settings = brief(center)
  var whole = Meter(settings), split = Meter(settings), reported = List<Event>()
  while split.sample_count() < first.size {
    from = split.sample_count()
    to = min(from + rng.below(8), first.size)
    reported.append(split.push_pair(first[from..to], second[from..to]))
  }

  expect reported == whole.push_pair(first, second)
  expect split.finish() == whole.finish()
  expect split.totals == cycles.measure_pair(first, second, settings).totals
}
