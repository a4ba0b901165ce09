// Finding the center, and following it.

import cycles { Meter, Settings }
import random

import ./support/signals { record, sine, usual }

fn pulse(turns: F64, duty: F64) -> F64 {
  if turns.floor_mod(1.0) < duty { 1.0 } else { 0.0 }
}

test "the very first cycle has the true center, wherever the recording starts" {
  phase = F64(each(0..16)) / 16.0
  lost_after = each(0.03, 10.0)
  samples = record(0.2, time => 2048.0 + sine(49.7 * time + phase))
  report = cycles.measure(samples, Settings { ..usual, lost_after })
  expect report.gaps.map(gap => gap.reason) == [:partial, :partial]
  expect report.cycles[0].start.time < 0.021
  expect report.cycles.all(cycle => cycle.center.is_near(2048.0, 1e-5))
  expect report.cycles.all(cycle => cycle.frequency().is_near(49.7, 1e-3))
}

test "the center follows a drift that ends far beyond the wave's height" {
  report = cycles.measure(record(10.0, time => 0.5 * time + sine(50.0 * time - 0.5)), usual)
  expect report.cycles.size == 499
  expect report.cycles.all(cycle => cycle.frequency().is_near(50.0, 0.15))

  // It drifts by 0.01 in a cycle, and the center is 16 cycles behind.
  expect (report.cycles[498].mean - report.cycles[498].center).is_near(0.16, 1e-4)
}

test "a wave that jumps clear of the center is lost, and then found again" {
  // It jumps from a crest. Upward, it never comes down again, which costs the cycle before.
  (jump, count) = each((-30.0, 46), (30.0, 45))
  samples = record(1.0, time => sine(50.0 * time - 0.5) + if time < 0.495 { 0.0 } else { jump })
  report = cycles.measure(samples, usual)
  expect report.gaps.map(gap => gap.reason) == [:partial, :stopped, :partial]
  expect report.cycles.size == count
  for cycle in report.cycles {
    expect cycle.period.is_near(0.02, 1e-9)
    expect cycle.center.is_near(if cycle.start.time < 0.495 { 0.0 } else { jump }, 1e-9)
  }
}

test "a signal that's switched on late, at another level, gets no false first cycle" {
  switched_on = 0.3 + 0.003 * F64(each(0..20))
  samples = record(0.6, time => if time < switched_on { 0.0 } else { 9.0 + sine(50.0 * time) })
  report = cycles.measure(samples, usual)
  expect report.gaps.map(gap => gap.reason) == [:stopped, :partial]
  expect report.cycles[0].start.time < switched_on + 0.032
  expect report.cycles.all(cycle => cycle.period.is_near(0.02, 1e-9))
}

test "a center that leaps past a climbing signal doesn't cut an extra cycle" {
  samples =
    record(1.0, time => 5.0 * sine(50.0 * time - 0.5) + if time < 0.495 { 0.0 } else { 3.0 })
  report = cycles.measure(samples, Settings { ..usual, tracking_cycles: 1 })
  expect report.cycles.size == 49
  expect report.cycles[48].center.is_near(3.0, 1e-6)
}

test "the midrange gives the duty of pulses of any width" {
  duty = each(0.025, 0.5, 0.975)
  samples = record(0.5, time => pulse(50.0 * time - 0.506, duty))
  report = cycles.measure(samples, Settings { ..usual, center: :midrange })
  expect report.cycles.size == 24
  expect report.cycles.all(cycle => cycle.center == 0.5 and cycle.duty.is_near(duty, 1e-12))
}

test "a fixed center stays where it's put" {
  samples = record(0.5, time => sine(50.0 * time - 0.5))
  report = cycles.measure(samples, Settings { ..usual, center: :fixed(0.5) })
  expect report.cycles.size == 24
  expect report.cycles.all(cycle => cycle.center == 0.5 and cycle.duty.is_near(1.0 / 3.0, 1e-3))
}

test "a missing sample costs one cycle, even while the center is looked for" {
  var samples = record(0.5, time => 7.0 + sine(50.0 * time - 0.5))
  samples[each(140, 940)] = F64.nan()
  report = cycles.measure(samples, usual)
  expect report.gaps.map(gap => gap.reason) == [:partial, :unreadable, :partial]
  expect report.cycles.size == 23
  expect report.cycles.all(cycle => cycle.center.is_near(7.0, 1e-9))
}

test "a spike doesn't hide the center, though the wave never reaches the midrange" {
  var samples = record(0.5, time => sine(50.0 * time - 0.5))
  samples[each(140, 180)] *= 10.0  // These are a crest and a trough.
  report = cycles.measure(samples, usual)
  expect report.gaps.map(gap => gap.reason) == [:partial, :partial]
  expect report.cycles.size == 24
  expect report.cycles.all(cycle => cycle.center.is_near(0.0, 0.05))
}

test "the center is found after a long run of missing samples" {
  samples = record(0.5, time => if time < 0.3 { F64.nan() } else { 7.0 + sine(50.0 * time - 0.5) })
  report = cycles.measure(samples, usual)
  expect report.gaps.map(gap => gap.reason) == [:unreadable, :partial]

  // It comes back on its way down, and the gap lasts until it has swung from crest to crest.
  expect report.gaps[0].end.time.is_near(0.33, 1e-9) and report.cycles.size == 8
}

test "a spike that pulls the midrange under the wave is a loss, from which the center recovers" {
  var samples = record(0.5, time => sine(50.0 * time - 0.5))
  samples[980] = -100.0
  report = cycles.measure(samples, Settings { ..usual, center: :midrange })
  expect report.gaps.map(gap => gap.reason) == [:partial, :stopped, :partial]
  expect report.cycles.all(cycle => cycle.period.is_near(0.02, 1e-9))
}

test "a spike that would pull the midrange above the wave leaves it where it was" {
  var samples = record(1.0, time => sine(50.0 * time - 0.5))
  samples[940] = 100.0
  report = cycles.measure(samples, Settings { ..usual, center: :midrange })
  expect report.gaps.map(gap => gap.reason) == [:partial, :partial]
  expect report.cycles.all(cycle => cycle.period.is_near(0.02, 1e-9))
}

test "a power cut doesn't hide the cycles before it" {
  samples = record(4.0, time => if time < 1.5 { 5.0 + sine(50.0 * time - 0.5) } else { 0.0 })
  report = cycles.measure(samples, Settings { ..usual, lost_after: 1.0 })
  expect report.cycles.size == 74
  expect report.gaps.map(gap => gap.reason) == [:partial, :stopped]
  expect report.cycles.all(cycle => cycle.center.is_near(5.0, 1e-9))
}

test "a wave's rest counts toward its duty only if it's inside the dead band" (seed: u64) {
  var rng = random.new(seed)

  // With the higher center, the rest at the start is a trough, so there's one more cycle.
  (level, duty, count) = each((0.1, 0.4975, 8), (0.5, 0.25, 9))

  // An inverter's stepped wave, which rests at 0 for half of the time.
  samples = record(0.2, time => {
    turns = 50.0 * time + 0.006
    pulse(turns - 0.125, 0.25) - pulse(turns - 0.625, 0.25) + 0.05 * (rng.float() - 0.5)
  })

  report = cycles.measure(samples, Settings { ..usual, center: :fixed(level) })
  expect report.cycles.size == count
  for cycle in report.cycles {
    expect cycle.period.is_near(0.02, 2e-5) and cycle.duty.is_near(duty, 0.002)
  }
}

test "a loss isn't announced until the search for a center is over" {
  var meter = Meter(usual), samples = record(0.105, time => sine(50.0 * time - 0.5))
  samples[10] = F64.nan()
  expect meter.push(samples[..419]).is_empty() and not meter.is_lost()
  expect meter.push(samples[419..]) is [:lost(time), ..] and time == 0.0025
}
