// Finding the center, at the start of a stream or after the signal has stopped.

import cycles { Meter, Settings }

import ./support/signals { record, sine, usual }

test "the very first cycle has the true center, wherever the recording starts" {
  phase = F64(each(0..16)) / 16.0
  lost_after = each(0.03, 10.0)
  samples = record(0.2, time => 2048.0 + sine(49.7 * time + phase))
  report = cycles.measure(samples, Settings { ..usual, lost_after })
  expect report.gaps.map(gap => gap.reason) == [:partial, :partial]
  expect report.cycles[0].start.time < 0.021
  expect report.cycles.all(cycle => cycle.center.is_near(2048.0, 1e-5))
  expect report.cycles.all(cycle => cycle.frequency().is_near(49.7, 1e-3))
}

test "a wave that jumps clear of the center is lost, and then found again" {
  // It jumps from a crest. Upward, it never comes down again, which costs the cycle before.
  (jump, count) = each((-30.0, 46), (30.0, 45))
  samples = record(1.0, time => sine(50.0 * time - 0.5) + if time < 0.495 { 0.0 } else { jump })
  report = cycles.measure(samples, usual)
  expect report.gaps.map(gap => gap.reason) == [:partial, :stopped, :partial]
  expect report.cycles.size == count
  for cycle in report.cycles {
    expect cycle.period.is_near(0.02, 1e-9)
    expect cycle.center.is_near(if cycle.start.time < 0.495 { 0.0 } else { jump }, 1e-9)
  }
}

test "a signal that's switched on late, at another level, gets no false first cycle" {
  switched_on = 0.3 + 0.003 * F64(each(0..20))
  samples = record(0.6, time => if time < switched_on { 0.0 } else { 9.0 + sine(50.0 * time) })
  report = cycles.measure(samples, usual)
  expect report.gaps.map(gap => gap.reason) == [:stopped, :partial]
  expect report.cycles[0].start.time < switched_on + 0.032
  expect report.cycles.all(cycle => cycle.period.is_near(0.02, 1e-9))
}

test "a missing sample costs one cycle, even while the center is looked for" {
  var samples = record(0.5, time => 7.0 + sine(50.0 * time - 0.5))
  samples[each(140, 940)] = F64.nan()
  report = cycles.measure(samples, usual)
  expect report.gaps.map(gap => gap.reason) == [:partial, :unreadable, :partial]
  expect report.cycles.size == 23
  expect report.cycles.all(cycle => cycle.center.is_near(7.0, 1e-9))
}

test "a spike doesn't hide the center, though the wave never reaches the midrange" {
  var samples = record(0.5, time => sine(50.0 * time - 0.5))
  samples[each(140, 180)] *= 10.0  // These are a crest and a trough.
  report = cycles.measure(samples, usual)
  expect report.gaps.map(gap => gap.reason) == [:partial, :partial]
  expect report.cycles.size == 24
  expect report.cycles.all(cycle => cycle.center.is_near(0.0, 0.05))
}

test "the center is found after a long run of missing samples" {
  samples = record(0.5, time => if time < 0.3 { F64.nan() } else { 7.0 + sine(50.0 * time - 0.5) })
  report = cycles.measure(samples, usual)
  expect report.gaps.map(gap => gap.reason) == [:unreadable, :partial]

  // It comes back on its way down, and the gap lasts until it has swung from crest to crest.
  expect report.gaps[0].end.time.is_near(0.33, 1e-9) and report.cycles.size == 8
}

test "a power cut doesn't hide the cycles before it" {
  samples = record(4.0, time => if time < 1.5 { 5.0 + sine(50.0 * time - 0.5) } else { 0.0 })
  report = cycles.measure(samples, Settings { ..usual, lost_after: 1.0 })
  expect report.cycles.size == 74
  expect report.gaps.map(gap => gap.reason) == [:partial, :stopped]
  expect report.cycles.all(cycle => cycle.center.is_near(5.0, 1e-9))
}

test "a loss isn't announced until the search for a center is over" {
  var meter = Meter(usual), samples = record(0.105, time => sine(50.0 * time - 0.5))
  samples[10] = F64.nan()
  expect meter.push(samples[..419]).is_empty() and not meter.is_lost()
  expect meter.push(samples[419..]) is [:lost(time), ..] and time == 0.0025
}
