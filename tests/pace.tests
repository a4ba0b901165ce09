// Each cycle's pace, and the slowdown. Both are given with no `stall_ratio`.

import cycles { Center, Cycle, Event, Meter, Settings }
import random

import ./support/signals { flat, paused, rough_signal, stepwise, strokes }
import ./support/outline { cycles_in }

const patient = Settings { ..stepwise, lost_after: 100.0, pace_cycles: 2 }

test "a pause is a slow cycle, which sets the pace of the two after it" {
  report = cycles.measure(paused(), patient)
  expect report.totals.losses == 0
  expect (report.cycles[3].start.time, report.cycles[3].end.time) == (12.5, 36.5)
  expect report.cycles.map(cycle => cycle.pace) == [none, none, 4.0, 4.0, 24.0, 24.0, 4.0]
  expect report.totals.slowdown == 6.0
}

test "by default a pace takes four cycles, and is in seconds" {
  report = cycles.measure(strokes(6), Settings { ..stepwise, sample_rate: 8.0 })
  expect report.cycles.map(cycle => cycle.pace) == [none, none, none, none, 0.5]
}

test "there's no slowdown until a reported cycle has had a pace" {
  expect cycles.measure(strokes(3), patient).totals.slowdown is none

  // The third cycle has a pace, but is dropped.
  expect cycles.measure(strokes(3) + [-4.0] + flat(101, 4.0), patient).totals.slowdown is none
}

test "a signal that only speeds up has a slowdown under 1" {
  samples = strokes(1) + flat(4, -4.0) + strokes(3)
  expect cycles.measure(samples, patient).totals.slowdown == 0.5
}

test "a weak cycle counts toward the pace" {
  report = cycles.measure(strokes(4), Settings { ..patient, weak_below: 9.0 })
  expect report.totals.weak_cycles == 3 and report.cycles[2].pace == 4.0
}

test "a gap or a finish clears the pace" {
  var meter = Meter(patient)
  _ = meter.push(strokes(4))
  if each(true, false) {
    _ = meter.finish()
  } else {
    _ = meter.push(each(flat(1, F64.nan()), flat(100, -4.0)) + [4.0])
  }

  expect cycles_in(meter.push(strokes(4))).map(cycle => cycle.pace) == [none, none, 4.0]
}

test "a pace is the longest period among the cycles that lead up to it" (seed: u64) {
  var rng = random.new(seed)
  center: Center = each(:mean, :midrange, :fixed(0.0))
  pace_cycles = rng.between(1, 5)
  settings = Settings { sample_rate: 7.0, dead_band: 1.0, lost_after: 3.0, center, pace_cycles }
  report = cycles.measure(rough_signal(seed), settings)

  var periods = List<F64>(), slowdowns = List<F64>()
  for index, cycle in report.cycles {
    if index > 0 and report.cycles[index - 1].end != cycle.start { periods.clear() }
    pace = if periods.size < pace_cycles { none } else { periods.last_items(pace_cycles).max() }
    expect cycle.pace == pace
    if pace is some(longest) { slowdowns.push(cycle.period / longest) }
    periods.push(cycle.period)
  }

  expect report.totals.slowdown == slowdowns.max()
}
