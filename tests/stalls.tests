// With a `stall_ratio`, a cycle's deadline follows its pace.

import cycles { Center, Meter, Settings }
import random

import ./support/outline { describe, events_of, loss_times, outline }
import ./support/signals {
  Sea, buoy, flat, mains, mains_at, paused, period, record, sine_wave, stepwise, strokes, swell,
}

const paced = Settings { ..stepwise, lost_after: 100.0, stall_ratio: 2.0, pace_cycles: 2 }

fn losses(samples: [F64], settings: Settings = paced) -> List<F64> {
  loss_times(events_of(samples, settings))
}

const first_cycles: List<Text> = [
  "partial 0 to 0.5",
  "cycle 0.5 to 4.5",
  "cycle 4.5 to 8.5",
  "cycle 8.5 to 12.5 at 4",
]

test "a pause of more than the ratio times the pace is a loss" {
  expect outline(paused(), paced)
    == first_cycles + [
      "lost at 21",
      "stopped 12.5 to 40.5",
      "cycle 40.5 to 44.5",
      "cycle 44.5 to 48.5",
      "partial 48.5 to 52",
    ]
  expect cycles.measure(paused(), paced).totals.slowdown == 1.0
}

test "a deadline is at most lost_after" {
  expect losses(paused(), Settings { ..paced, lost_after: 6.0 }) == [19.0]
}

test "a deadline's half sample is rounded up, at any sample rate" {
  sample_rate = F64(each(1..200))
  settings = Settings { ..paced, sample_rate, lost_after: 100.0 / sample_rate, stall_ratio: 1.625 }
  expect losses(paused(), settings) == [20.0 / sample_rate]
  expect losses(paused(), Settings { ..settings, stall_ratio: 1.624 }) == [19.0 / sample_rate]
}

test "a deadline is at least two samples" {
  // The only cycle is from 0.97 to 2.03.
  samples = [-97.0, 3.0, -3.0, 97.0, -3.0, -3.0, -3.0]
  expect losses(samples, Settings { ..paced, stall_ratio: 1.1, pace_cycles: 1 }) == [5.0]
}

test "a pause before there's a pace is a slow cycle" {
  slow = "cycle 12.5 to 36.5"
  too_few = Settings { ..paced, pace_cycles: 4 }
  expect losses(paused(), too_few).is_empty() and outline(paused(), too_few).has(slow)

  var samples = paused()
  samples[11] = F64.nan()
  expect losses(samples) == [11.0] and outline(samples, paced).has(slow)
}

test "stalls that recur before there's a pace are never noticed" {
  center: Center = each(:mean, :midrange, :fixed(0.0))
  var samples = record(10.0, mains_at)
  for index, edit sample in samples {
    if index % 4000 >= 3000 { sample = 0.0 }
  }

  settings = Settings { ..mains, lost_after: 1.5, stall_ratio: 2.0, center }
  noticed = cycles.measure(samples, Settings { ..settings, pace_cycles: 4 })
  expect (noticed.totals.cycles, noticed.totals.losses) == (360, 10)
  for cycle in noticed.cycles { expect cycle.period.is_near(0.02, 1e-6) }

  missed = cycles.measure(samples, Settings { ..settings, pace_cycles: 64 }).totals
  expect (missed.cycles, missed.losses) == (369, 0)
  expect missed.regularity() is some(regularity) and regularity.longest.is_near(0.28, 1e-6)
}

test "a cycle that just meets its deadline sets the pace, until it's too old" {
  slowed = strokes(4) + flat(4, -4.0)
  samples = slowed + strokes(2) + flat(20, -4.0)
  expect outline(samples, paced)
    == first_cycles
      + ["cycle 12.5 to 20.5 at 4", "cycle 20.5 to 24.5 at 8", "lost at 41", "stopped 24.5 to 48"]
  expect cycles.measure(samples, paced).totals.slowdown == 2.0
  expect losses(slowed + strokes(3) + flat(20, -4.0)) == [37.0]
}

test "a cycle that just misses its deadline is lost, and its rise starts no other" {
  expect outline(strokes(4) + flat(5, -4.0) + strokes(2), paced)
    == first_cycles + ["lost at 21", "stopped 12.5 to 25.5", "partial 25.5 to 29"]
}

test "a stall above the band drops the cycle before it" {
  samples = strokes(4) + [-4.0] + flat(20, 4.0)
  expect outline(samples, paced) == first_cycles + ["lost at 25", "stopped 12.5 to 37"]
  totals = cycles.measure(samples, paced).totals
  expect (totals.cycles, totals.samples_in_cycles, totals.samples_in_gaps) == (3, 12, 25)
}

test "a signal that comes back at another speed isn't judged by its old one" {
  var samples = strokes(4)
  for _ in 0..6 { samples.append([-4.0] + flat(6, 4.0) + flat(5, -4.0)) }
  expect outline(samples, paced)
    == first_cycles + [
      "cycle 12.5 to 16.5 at 4",
      "lost at 25",
      "stopped 16.5 to 40.5",
      "cycle 40.5 to 52.5",
      "cycle 52.5 to 64.5",
      "cycle 64.5 to 76.5 at 12",
      "partial 76.5 to 88",
    ]
}

test "a stream isn't judged by the pace of the one before it" {
  var meter = Meter(paced)
  _ = meter.push(strokes(4))
  _ = meter.finish()
  expect meter.push(strokes(1) + flat(20, -4.0) + strokes(2))
    .map(describe)
    .has("cycle 16.5 to 40.5")
  _ = meter.finish()
  expect meter.totals.losses == 0
}

test "a cycle whose first rise outlasts its deadline is lost at the sample after that rise" {
  // The second cycle starts at sample 5, and may have 8. Its rise leaves the band at sample 15.
  creep = List.filled_by(10, step => 0.1 * F64(step + 1))
  samples = strokes(1) + [-4.0] + creep + [4.0, each(-4.0, 4.0), -4.0, 4.0]
  expect losses(samples, Settings { ..paced, stall_ratio: 1.6, pace_cycles: 1 }) == [16.0]
}

test "a meter holds no samples after a stall, until it has been lost for lost_after" {
  center: Center = each(:mean, :midrange)
  settings = Settings { ..paced, center }

  // These end the first search. The stalled cycle's first sample is 317.
  healthy = strokes(80)
  for pause in [20, 90, 100] {
    var meter = Meter(settings)
    _ = meter.push(healthy)
    expect meter.push(flat(pause, -4.0)) == [:lost(325.0)]
    is_prompt = meter.push(strokes(4) + flat(6, -4.0)).last() == :lost(F64(320 + pause + 21))
    expect is_prompt == (pause < 100)
  }
}

// A wave that stands still for a few periods, after this many samples.
fn seized(phase: F64, failure: Int, pause: Int) -> List<F64> {
  before = sine_wave(failure, 0.0, phase)
  resumed = sine_wave(8 * period, 0.0, phase + F64(failure) / F64(period))
  before + List.filled(pause, resumed[0]) + resumed
}

test "a stall invents no period and moves no center, wherever the signal rests" (seed: u64) {
  var rng = random.stream(seed, each(0..4))
  center: Center = each(:mean, :midrange, :fixed(0.0))
  failure = rng.between(7 * period, 40 * period)
  pause = rng.between(2 * period, 4 * period)
  var samples = seized(0.01, failure, pause)
  level = each(samples[failure], -10.0, 0.0, 10.0)
  for at in failure..failure + pause { samples[at] = level }

  // With the longer `lost_after`, it stalls while the center is looked for.
  lost_after = F64(each(2 * period + 5, 20 * period))
  settings = Settings { sample_rate: 1.0, dead_band: 0.2, lost_after, center, stall_ratio: 1.5 }
  report = cycles.measure_pair(samples, samples.map(sample => -sample), settings)
  expect report.totals.losses == 1
  expect report.cycles.count(cycle => cycle.start.sample > failure) >= 5
  for cycle in report.cycles {
    expect cycle.period.is_near(F64(period), 1e-6) and cycle.center.is_near(0.0, 1e-6)
    expect cycle.second?.lead is some(lead) and lead.degrees.abs().is_near(180.0, 1e-6)
  }
}

test "a stall just after there's a pace doesn't skew the center that's found" {
  samples = seized(F64(each(0..20)) / 20.0 + 0.01, each(4 * period..6 * period), 8 * period)
  settings = Settings { sample_rate: 1.0, dead_band: 0.2, lost_after: 400.0, stall_ratio: 2.0 }
  report = cycles.measure(samples, settings)

  // Any sooner, it's a slow cycle, which does count.
  if report.totals.losses == 0 { return }
  for cycle in report.cycles { expect cycle.center.is_near(0.0, 1e-6) }
}

test "the README's settings for a sea lose none of six hours of swell, and notice a dead buoy" {
  var rng = random.new(4)
  sea = Sea { trains: 40, amplitude: 0.11, spread: 0.035 }
  var samples = swell(sea, 43_200, buoy.sample_rate, edit rng)
  settings = Settings { ..buoy, stall_ratio: 3.0, pace_cycles: 32 }
  totals = cycles.measure(samples, settings).totals
  expect totals.losses == 0 and totals.slowdown is some(slowdown) and slowdown < 1.8

  for index in 20_000..20_160 { samples[index] = 0.0 }
  expect cycles.measure(samples, settings).totals.losses == 1
  expect cycles.measure(samples, Settings { ..settings, stall_ratio: none }).totals.losses == 0
}
