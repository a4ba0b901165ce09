// With `bridge_samples`, a short hole is filled in, and counts as if it had been read.

import cycles { Center, Cycle, Event, Meter, Report, Settings }
import random

import ./models/parts { filled_in, missing_count }
import ./support/signals {
  Sea, buoy, flat, mains, mains_at, plain, record, rough_signal, second_channel, swell, waves,
  with_holes,
}
import ./support/outline { describe, outline }

const bridging = Settings { ..plain, weak_below: 10.0, bridge_samples: 2 }

// Four waves, with these samples missing.
fn wave(missing: [Int], bad: F64 = F64.nan()) -> List<F64> {
  var samples = waves(4)
  for index in missing { samples[index] = bad }
  samples
}

// Each cycle's `bridged`, and the total.
fn bridged(report: Report) -> (List<Size>, Size) {
  (report.cycles.map(cycle => cycle.bridged), report.totals.bridged)
}

const whole: List<Text> = [
  "partial 0 to 0.5",
  "cycle 0.5 to 8.5",
  "cycle 8.5 to 16.5",
  "cycle 16.5 to 24.5",
  "partial 24.5 to 32",
]

test "one missing sample costs nothing" {
  samples = wave([9], each(F64.nan(), F64.infinity(), 1e101))
  expect outline(wave([]), bridging) == whole and outline(samples, bridging) == whole
  report = cycles.measure(samples, bridging)
  expect bridged(report) == ([0, 1, 0], 1)
  expect report.cycles.map(cycle => Cycle { ..cycle, bridged: 0 })
    == cycles.measure(wave([]), bridging).cycles
}

test "by default no hole is filled" {
  expect Settings { sample_rate: 1.0, dead_band: 1.0, lost_after: 20.0 }.bridge_samples == 0
  expect outline(wave([9]), Settings { ..bridging, bridge_samples: 0 })
    == whole[..1] + ["lost at 9", "unreadable 0.5 to 16.5"] + whole[3..]
}

test "a line can cut off a crest" {
  expect outline(wave([10, 11]), bridging) == whole
  report = cycles.measure(wave([10, 11]), bridging)
  expect report.cycles.map(cycle => (cycle.high, cycle.is_weak))
    == [(6.0, false), (2.0, true), (6.0, false)]
  expect bridged(report) == ([0, 2, 0], 2)
}

test "a longer hole is lost at its first sample" {
  expect outline(wave([10, 11, 12]), bridging)
    == whole[..2] + ["lost at 10", "unreadable 8.5 to 16.5"] + whole[3..]
  expect bridged(cycles.measure(wave([10, 11, 12]), bridging)) == ([0, 0], 0)
}

test "a crossing may be next to a filled sample" {
  expect outline(wave([15, 16]), bridging)
    == whole[..2] + ["cycle 8.5 to 16.25", "cycle 16.25 to 24.5"] + whole[4..]
  expect bridged(cycles.measure(wave([15, 16]), bridging)) == ([0, 2, 0], 2)
}

test "a filled sample counts in its own cycle, and not in the one that it borders on" {
  center: Center = each(:mean, :midrange, :fixed(0.0))
  report = cycles.measure(wave([8, 17]), Settings { ..bridging, center })
  expect bridged(report) == ([1, 0, 1], 2)
}

test "a hole at either end of the samples isn't filled, but one in a partial gap is" {
  expect outline(wave([0]), bridging) == ["lost at 0", "unreadable 0 to 8.5"] + whole[2..]
  expect outline(wave([31]), bridging) == whole[..4] + ["lost at 31", "unreadable 24.5 to 32"]
  expect outline(wave([28]), bridging) == whole
  expect bridged(cycles.measure(wave([28]), bridging)) == ([0, 0, 0], 0)
}

test "the second channel's holes are filled by themselves" {
  report = cycles.measure_pair(wave([]), wave([12]), bridging)
  expect report.cycles.map(cycle => cycle.second?.mean_product) == [20.0, 20.0, 20.0]
  expect report.cycles.map(cycle => cycle.second?.lead?.degrees) == [0.0, 0.0, 0.0]
  expect bridged(report) == ([0, 0, 0], 0)

  longer = cycles.measure_pair(wave([]), wave([11, 12, 13]), bridging)
  expect longer.cycles.map(cycle => cycle.second?.mean_product) == [20.0, none, 20.0]
  expect longer.totals.losses == 0
}

test "two channels' holes don't add up to a longer one" {
  report = cycles.measure_pair(wave([10, 11, 14]), wave([12, 13, 15]), bridging)
  expect report.totals.losses == 0 and report.cycles.count(cycle => cycle.second is not none) == 3
}

test "filled samples count toward a deadline" {
  var samples = waves(2)
  for _ in 0..15 { samples.extend([F64.nan(), -6.0]) }
  expect outline(samples, bridging) == whole[..2] + ["lost at 29", "stopped 8.5 to 46"]
}

test "a hole may be one sample shorter than lost_after" {
  expect Meter(Settings { ..bridging, bridge_samples: 19 }) succeeds
  bridge_samples = each(-1, 20, Int.min_value(), Int.max_value())
  expect Meter(Settings { ..bridging, bridge_samples }) fails :bridge_samples
}

test "mains that drops one sample in 97 keeps all of its cycles" {
  var samples = record(2.0, mains_at)
  for index in 50..samples.size by 97 { samples[index] = F64.nan() }
  center: Center = each(:mean, :midrange, :fixed(0.0))
  report = cycles.measure(samples, Settings { ..mains, center, bridge_samples: 2 })
  expect (report.totals.cycles, report.totals.losses, report.totals.bridged) == (98, 0, 81)
  for cycle in report.cycles {
    expect cycle.period.is_near(0.02, 1e-6) and cycle.rms.is_near(229.81, 0.03)
  }
}

test "a meter announces a loss as soon as its hole is too long" {
  var meter = Meter(bridging)
  _ = meter.push(wave([])[..14])
  expect meter.push(flat(2, F64.nan())).is_empty() and not meter.is_lost()
  expect meter.sample_count() == 16
  expect meter.push([F64.nan()]) == [:lost(14.0)] and meter.is_lost()
}

test "a hole in the second channel holds an event back, until it's filled or too long" {
  var meter = Meter(bridging)
  _ = meter.push_pair(wave([])[..13], wave([])[..13])
  expect meter.push_pair([-2.0, -6.0], flat(2, F64.nan())).is_empty()
  expect meter.push_pair([-6.0], [each(-6.0, F64.nan())]).map(describe) == [whole[1]]
}

test "samples that come without a second channel are a hole in it" {
  samples = wave([])
  var meter = Meter(bridging)
  _ = meter.push_pair(samples[..12], samples[..12])
  _ = meter.push(samples[12..13])
  reported = meter.push_pair(samples[13..], samples[13..])
  expect reported is [_, :cycle(cycle), _] and cycle.second?.mean_product == 20.0
}

test "no hole is filled across a finish" {
  samples = wave([14])
  finished_at = each(14, 15)
  var meter = Meter(bridging), reported = meter.push(samples[..finished_at])
  reported.append(meter.finish())
  expect meter.reported_until().sample == finished_at
  reported.append(meter.push(samples[finished_at..]))
  expect reported.filter(event => event is :lost(_)) == [:lost(14.0)]
}

test "two channels with holes give the report of the same two, filled in beforehand" (seed: u64) {
  var rng = random.stream(seed, 1)
  first = with_holes(rough_signal(seed), edit rng)
  second = with_holes(second_channel(seed, first.size), edit rng)
  limit = each(1, 2, 3, 19)
  settings = Settings { ..bridging, center: each(:mean, :midrange, :fixed(0.0)), bridge_samples: 0 }
  report = cycles.measure_pair(first, second, Settings { ..settings, bridge_samples: limit })
  expected = cycles.measure_pair(filled_in(first, limit), filled_in(second, limit), settings)
  expect report.gaps == expected.gaps and report.totals.losses == expected.totals.losses
  expect report.cycles
    == expected.cycles.map(cycle => Cycle { ..cycle, bridged: missing_count(first, cycle) })
  expect report.totals.bridged == report.cycles.sum(cycle => cycle.bridged)
}

test "holes that overlap forever hold a meter back by no more than bridge_samples" {
  var meter = Meter(bridging)
  for index, sample in waves(50) {
    (first, second) = (
      if index % 3 == 0 { sample } else { F64.nan() },
      if index % 3 == 1 { sample } else { F64.nan() },
    )
    _ = meter.push_pair([first], [second])

    // A cycle has up to nine samples, and is reported within six more.
    expect meter.sample_count() - meter.reported_until().sample <= 15 + bridging.bridge_samples
  }

  expect meter.totals.losses == 0
}

test "a buoy that drops one sample in a hundred keeps all of its waves" {
  var rng = random.new(4)
  sent = swell(Sea { trains: 40, amplitude: 0.11 }, 3600, buoy.sample_rate, edit rng)
  var received = copy sent
  for edit sample in received {
    if rng.chance(0.01) { sample = F64.nan() }
  }

  totals = cycles.measure(received, Settings { ..buoy, bridge_samples: 2 }).totals
  expect cycles.measure(received, buoy).totals.losses > 20
  expect (totals.cycles, totals.losses) == (cycles.measure(sent, buoy).totals.cycles, 0)
}

test "a line can hide a whole swing" {
  report = cycles.measure(wave([9, 10, 11, 12]), Settings { ..bridging, bridge_samples: 4 })
  expect report.cycles.map(cycle => cycle.period) == [16.0, 8.0] and report.totals.losses == 0
}
