// An outage that lasts `lost_after` invents no period, and hides none of the cycles beside it.
// What's expected here comes from how each signal was made, and not from the rules for cutting it.

import cycles { Center, Meter, Settings }
import random

import ./support/signals { patience, period, record, sine, sine_wave, usual }

// One level, with runs of missing samples.
fn outage(edit rng: random.Rng, level: F64) -> List<F64> {
  size = rng.between(patience, 4 * patience)
  longest_run = rng.between(1, 2 * patience)
  var samples = List<F64>()
  while samples.size < size {
    samples.grow_by(rng.between(1, longest_run), if rng.chance(0.4) { F64.nan() } else { level })
  }

  samples
}

test "every cycle around an outage has the wave's period" (seed: u64) {
  var rng = random.stream(seed, each(0..16))
  center: Center = each(:mean, :midrange, :fixed(0.0))
  silence = each(-10.0, 0.0, 10.0)
  level_after = if center is :fixed(_) { 0.0 } else { 20.0 * F64(rng.between(-1, 1)) }

  // It stops on a crest, since a jump up from a trough is taken for a crossing if a sample then
  // goes missing.
  before = sine_wave(each(0, 6 * period + rng.between(3, 8)), 0.0, 0.01)
  after = sine_wave(12 * period, level_after, rng.float())
  samples = before + outage(edit rng, silence) + after

  settings = Settings { sample_rate: 1.0, dead_band: 0.2, lost_after: F64(patience), center }
  report = cycles.measure(samples, settings)
  for cycle in report.cycles { expect cycle.period.is_near(F64(period), 1e-6) }
  expect report.totals.losses == 1
  expect report.cycles.any(cycle => cycle.start.sample > samples.size - after.size)
}

test "an outage that hangs high and then low invents no period" (seed: u64) {
  var rng = random.stream(seed, each(0..2))
  center: Center = each(:mean, :midrange, :fixed(0.0))

  // Either way, a cycle may have `patience` samples.
  unpaced = Settings { sample_rate: 1.0, dead_band: 0.2, lost_after: F64(patience), center }
  settings = each(unpaced, Settings { ..unpaced, lost_after: 200.0, stall_ratio: 1.5 })

  size = rng.between(patience, each(2, 30) * patience)
  hung = rng.between(0, size)
  level = each(1.0, 10.0)
  var silence = List.filled(hung, level) + List.filled(size - hung, -level)
  for _ in 0..each(0, 1, 10) { silence[rng.below(size)] = F64.nan() }

  before = sine_wave(period * rng.between(7, 40) + rng.between(3, 8), 0.0, 0.01)
  after = sine_wave(12 * period + 2, 0.0, rng.float())  // Its twelfth rise always leaves the band.
  report = cycles.measure(before + silence + after, settings)

  // At the search's rough level, a jump that's next to a missing sample may pass for a crossing or
  // a new crest. That skews the center, by no more than README.md says.
  may_skew = center is not :fixed(_)
    and F64(before.size) < 3.0 * settings.lost_after
    and silence.any(sample => sample.is_nan())
  for cycle in report.cycles {
    expect cycle.period.is_near(F64(period), if may_skew { 0.1 } else { 1e-6 })
  }

  expect report.totals.losses == 1
  expect report.cycles.count(cycle => cycle.start.sample > before.size)
    >= if center is :fixed(_) { 10 } else { 9 }
}

test "a missing sample at the first deadline doesn't hide the silence before it" {
  silence = List.filled(patience, -10.0) + List.filled(20, F64.nan()) + [-10.0]
  settings = Settings { sample_rate: 1.0, dead_band: 0.2, lost_after: F64(patience) }
  report = cycles.measure(silence + sine_wave(6 * period, 0.0, 0.3), settings)
  for cycle in report.cycles { expect cycle.period.is_near(F64(period), 1e-6) }
  expect report.cycles.size == 5
}

test "a burst's cycles are all found, whatever silence is around it" (seed: u64) {
  var rng = random.new(seed)
  center: Center = each(:mean, :midrange, :fixed(0.0))
  lost_after = each(patience, rng.between(patience, 10 * patience))
  silence = each(-1000.0, -3.0, 0.0, 3.0, 1000.0)
  start = each(0, rng.between(lost_after, 5 * lost_after))
  count = rng.between(1, each(3, 20))

  // The burst begins on a crest, has this many whole cycles, and ends on a crest.
  burst = sine_wave((count + 1) * period + 1, 0.0, 0.26)
  samples =
    List.filled(start, silence) + burst + List.filled(rng.between(0, 5 * lost_after), silence)

  settings = Settings { sample_rate: 1.0, dead_band: 0.2, lost_after: F64(lost_after), center }
  report = cycles.measure(samples, settings)

  // The last one is given up if the signal stays high until it's lost.
  is_stuck = silence > 0.0 and samples.size > start + 15 + count * period + lost_after

  // So is the first, if the signal was high before the burst's first crest.
  skipped = if silence > 0.0 and start > 0 { 1 } else { 0 }
  expect report.cycles.map(cycle => cycle.start.sample) == List.filled_by(
    max(count - skipped - if is_stuck { 1 } else { 0 }, 0),
    index => start + 15 + (skipped + index) * period,
  )
  for cycle in report.cycles { expect cycle.center.is_near(0.0, 1e-6) }
}

test "an outage is one gap, and the cycles on both sides keep their period" {
  back = 0.26 + 0.02 * F64(each(0..12))
  samples = record(1.0, time => if 0.2 < time < back { 0.0 } else { sine(50.0 * time - 0.5) })
  report = cycles.measure(samples, usual)
  expect report.gaps.map(gap => gap.reason) == [:partial, :stopped, :partial]
  expect report.gaps[1].start.time.is_near(0.19, 1e-6)

  // It comes back on its way down, and the gap lasts until it has swung from crest to crest.
  expect report.gaps[1].end.time.is_near(back + 0.03, 1e-6)
  expect report.cycles.all(cycle => cycle.period.is_near(0.02, 1e-6))
}

test "no period is invented, wherever in a wave the signal freezes and comes back" {
  stop = 0.1 + 0.0025 * F64(each(0..8))
  back = 0.17 + 0.0025 * F64(each(0..8))
  frozen = each(0.0, sine(50.0 * stop - 0.4))
  samples = record(0.3, time => if stop < time < back { frozen } else { sine(50.0 * time - 0.4) })
  report = cycles.measure(samples, usual)
  expect report.gaps.map(gap => gap.reason) == [:partial, :stopped, :partial]
  expect report.cycles.count(cycle => cycle.end.time < back) >= 4

  // If it comes back on the crest where it froze, it has to come up again.
  is_still_high = min(frozen, sine(50.0 * back - 0.4)) > 0.2
  expect report.gaps[1].end.time < back + if is_still_high { 0.04 } else { 0.032 }
  expect report.cycles.all(cycle => cycle.period.is_near(0.02, 1e-6))
}

test "missing samples in a silence don't let its end invent a period" {
  back = 0.25 + 0.0025 * F64(each(0..8))
  spacing = each(7, 100, 150)
  center: Center = each(:mean, :fixed(5.0))
  var samples =
    record(0.4, time => if 0.105 < time < back { 0.0 } else { 5.0 + sine(50.0 * time - 0.5) })
  for index in 450..1000 by spacing { samples[index] = F64.nan() }
  report = cycles.measure(samples, Settings { ..usual, center })
  for cycle in report.cycles { expect cycle.period.is_near(0.02, 1e-6) }
  expect report.gaps.size == 3 and report.gaps[1].end.time < back + 0.032
}

test "a silence whose middle is missing doesn't let its end invent a period" {
  center: Center = each(:mean, :fixed(5.0))
  var samples =
    record(1.0, time => if 0.205 < time < 0.616 { 0.0 } else { 5.0 + sine(50.0 * time - 0.5) })
  for index in 840..2440 { samples[index] = F64.nan() }
  report = cycles.measure(samples, Settings { ..usual, center })
  for cycle in report.cycles { expect cycle.period.is_near(0.02, 1e-6) }
  expect report.cycles.size == 9 + 18
}

test "a loss is announced once, as soon as the deadline passes" {
  var meter = Meter(usual)
  _ = meter.push(record(0.2, time => sine(50.0 * time - 0.49)))

  // The last cycle began at sample 760, and may have 140.
  expect meter.push(List.filled(100, 0.0)).is_empty() and not meter.is_lost()
  expect meter.push([0.0]) == [:lost(0.225)]
  expect meter.is_lost() and meter.reported_until().sample == 760
  expect meter.push(List.filled(5000, 0.0)).is_empty()
  expect meter.finish() is [:gap(gap)] and gap.reason == :stopped and gap.end.sample == 5901
}
