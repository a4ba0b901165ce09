// An outage that lasts `lost_after` invents no period, and hides none of the cycles beside it.
// What's expected here comes from how each signal was made, and not from the rules for cutting it.

import cycles { Center, Settings }
import random

import ./support/signals { sine }

const period = 20
const deadline = 30

fn wave(size: Size, level: F64, phase: F64) -> List<F64> {
  List.filled_by(size, index => level + sine(phase + F64(index) / F64(period)))
}

// One level, with runs of missing samples.
fn outage(edit rng: random.Rng, level: F64) -> List<F64> {
  size = rng.between(deadline, 4 * deadline)
  longest_run = rng.between(1, 2 * deadline)
  var samples = List<F64>()
  while samples.size < size {
    samples.grow_by(rng.between(1, longest_run), if rng.chance(0.4) { F64.nan() } else { level })
  }

  samples
}

test "every cycle around an outage has the wave's period" (seed: u64) {
  var rng = random.stream(seed, each(0..16))
  center: Center = each(:mean, :midrange, :fixed(0.0))
  silence = each(-10.0, 0.0, 10.0)
  level_after = if center is :fixed(_) { 0.0 } else { 20.0 * F64(rng.between(-1, 1)) }

  // It stops on a crest, since a jump up from a trough is taken for a crossing if a sample then
  // goes missing.
  before = wave(each(0, 6 * period + rng.between(3, 8)), 0.0, 0.01)
  after = wave(12 * period, level_after, rng.float())
  samples = before + outage(edit rng, silence) + after

  settings = Settings { sample_rate: 1.0, dead_band: 0.2, lost_after: F64(deadline), center }
  report = cycles.measure(samples, settings)
  for cycle in report.cycles { expect cycle.period.is_near(F64(period), 1e-6) }
  expect report.totals.losses == 1
  expect report.cycles.any(cycle => cycle.start.sample > samples.size - after.size)
}

test "an outage that hangs high and then low invents no period" (seed: u64) {
  var rng = random.stream(seed, each(0..2))
  center: Center = each(:mean, :midrange, :fixed(0.0))

  // Either way, a cycle may have `deadline` samples.
  unpaced = Settings { sample_rate: 1.0, dead_band: 0.2, lost_after: F64(deadline), center }
  settings = each(unpaced, Settings { ..unpaced, lost_after: 200.0, stall_ratio: 1.5 })

  size = rng.between(deadline, each(2, 30) * deadline)
  hung = rng.between(0, size)
  level = each(1.0, 10.0)
  var silence = List.filled(hung, level) + List.filled(size - hung, -level)
  for _ in 0..each(0, 1, 10) { silence[rng.below(size)] = F64.nan() }

  before = wave(period * rng.between(7, 40) + rng.between(3, 8), 0.0, 0.01)
  after = wave(12 * period + 2, 0.0, rng.float())  // Its twelfth rise always leaves the band.
  report = cycles.measure(before + silence + after, settings)

  // At the search's rough level, a jump that's next to a missing sample may pass for a crossing or
  // a new crest. That skews the center, by no more than README.md says.
  may_skew = center is not :fixed(_)
    and F64(before.size) < 3.0 * settings.lost_after
    and silence.any(sample => sample.is_nan())
  for cycle in report.cycles {
    expect cycle.period.is_near(F64(period), if may_skew { 0.1 } else { 1e-6 })
  }

  expect report.totals.losses == 1
  expect report.cycles.count(cycle => cycle.start.sample > before.size)
    >= if center is :fixed(_) { 10 } else { 9 }
}

test "a wave that sticks anywhere above the band keeps just its true cycles" (seed: u64) {
  var rng = random.stream(seed, each(0..4))
  center: Center = each(:mean, :midrange, :fixed(0.0))
  failure = rng.between(5 * period, 8 * period)

  // With the longer deadline, it fails and is lost while the center is first looked for.
  lost_after = each(deadline, 4 * deadline)

  // A level just above the band is under it if the short cycle moves a tracked center.
  level = each(0.201, 0.3, 10.0)
  wobble = each(0.0, 0.1)
  stuck =
    List.filled_by(rng.between(lost_after + 1, 5 * lost_after), _ => level + wobble * rng.float())
  after = wave(each(0, 6 * period), 0.0, 0.26)
  samples = wave(failure, 0.0, 0.01) + stuck + after

  settings = Settings {
    sample_rate: 1.0,
    dead_band: 0.2,
    lost_after: F64(lost_after),
    center,
    tracking_cycles: rng.between(1, 16),
  }

  report = cycles.measure(samples, settings)

  // The search cuts at a rough level. A wobble that dips into that level's band can put the center
  // a little off, and then the signal may really come down into the band.
  if center is not :fixed(_) and lost_after > deadline and wobble > 0.0 and level < 1.0 {
    for cycle in report.cycles {
      expect cycle.period.is_near(F64(period), 0.5)
        or stuck.any(sample => sample <= cycle.center + 0.2)
    }

    return
  }

  for cycle in report.cycles { expect cycle.period.is_near(F64(period), 1e-6) }
  expect report.gaps.count(gap => gap.reason == :stopped) == report.totals.losses == 1

  // The first cycle starts after a period, and the wave is back in the band half a period after
  // one.
  expect report.cycles.count(cycle => cycle.start.sample < failure)
    == (failure - 1 - period / 2) / period - 1

  // It comes back on a crest, which doesn't count since it has been high all along. A second search
  // for the center drops the next swing too, if that's under way.
  back = samples.size - after.size
  is_interrupted = center is not :fixed(_) and back + 16 < 3 * lost_after <= back + period + 16
  from = back + if is_interrupted { 2 * period } else { period }
  expect report.cycles.count(cycle => cycle.start.sample >= from)
    == max((samples.size - from) / period - 1, 0)
}

test "a missing sample at the first deadline doesn't hide the silence before it" {
  silence = List.filled(deadline, -10.0) + List.filled(20, F64.nan()) + [-10.0]
  settings = Settings { sample_rate: 1.0, dead_band: 0.2, lost_after: F64(deadline) }
  report = cycles.measure(silence + wave(6 * period, 0.0, 0.3), settings)
  for cycle in report.cycles { expect cycle.period.is_near(F64(period), 1e-6) }
  expect report.cycles.size == 5
}

test "a burst's cycles are all found, whatever silence is around it" (seed: u64) {
  var rng = random.new(seed)
  center: Center = each(:mean, :midrange, :fixed(0.0))
  lost_after = each(deadline, rng.between(deadline, 10 * deadline))
  silence = each(-1000.0, -3.0, 0.0, 3.0, 1000.0)
  start = each(0, rng.between(lost_after, 5 * lost_after))
  count = rng.between(1, each(3, 20))

  // The burst begins on a crest, has this many whole cycles, and ends on a crest.
  burst = wave((count + 1) * period + 1, 0.0, 0.26)
  samples =
    List.filled(start, silence) + burst + List.filled(rng.between(0, 5 * lost_after), silence)

  settings = Settings { sample_rate: 1.0, dead_band: 0.2, lost_after: F64(lost_after), center }
  report = cycles.measure(samples, settings)

  // The last one is given up if the signal stays high until it's lost.
  is_stuck = silence > 0.0 and samples.size > start + 15 + count * period + lost_after

  // So is the first, if the signal was high before the burst's first crest.
  skipped = if silence > 0.0 and start > 0 { 1 } else { 0 }
  expect report.cycles.map(cycle => cycle.start.sample) == List.filled_by(
    max(count - skipped - if is_stuck { 1 } else { 0 }, 0),
    index => start + 15 + (skipped + index) * period,
  )
  for cycle in report.cycles { expect cycle.center.is_near(0.0, 1e-6) }
}

// A wave that stands still for a few periods, after this many samples.
fn seized(phase: F64, failure: Int, pause: Int) -> List<F64> {
  before = wave(failure, 0.0, phase)
  resumed = wave(8 * period, 0.0, phase + F64(failure) / F64(period))
  before + List.filled(pause, resumed[0]) + resumed
}

test "a stall invents no period and moves no center, wherever the signal rests" (seed: u64) {
  var rng = random.stream(seed, each(0..4))
  center: Center = each(:mean, :midrange, :fixed(0.0))
  failure = rng.between(7 * period, 40 * period)
  pause = rng.between(2 * period, 4 * period)
  var samples = seized(0.01, failure, pause)
  level = each(samples[failure], -10.0, 0.0, 10.0)
  for at in failure..failure + pause { samples[at] = level }

  // With the longer deadline, it stalls while the center is looked for.
  lost_after = F64(each(2 * period + 5, 20 * period))
  settings = Settings { sample_rate: 1.0, dead_band: 0.2, lost_after, center, stall_ratio: 1.5 }
  report = cycles.measure_pair(samples, samples.map(sample => -sample), settings)
  expect report.totals.losses == 1
  expect report.cycles.count(cycle => cycle.start.sample > failure) >= 5
  for cycle in report.cycles {
    expect cycle.period.is_near(F64(period), 1e-6) and cycle.center.is_near(0.0, 1e-6)
    expect cycle.second?.lead is some(lead) and lead.degrees.abs().is_near(180.0, 1e-6)
  }
}

test "a stall just after there's a pace doesn't skew the center that's found" {
  samples = seized(F64(each(0..20)) / 20.0 + 0.01, each(4 * period..6 * period), 8 * period)
  settings = Settings { sample_rate: 1.0, dead_band: 0.2, lost_after: 400.0, stall_ratio: 2.0 }
  report = cycles.measure(samples, settings)

  // Any sooner, it's a slow cycle, which does count.
  if report.totals.losses == 0 { return }
  for cycle in report.cycles { expect cycle.center.is_near(0.0, 1e-6) }
}
