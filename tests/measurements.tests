// Waves whose measurements are known from their formulas.

import cycles { Settings }
import random

import ./support/signals { record, sine, usual }

test "a sine on an offset" {
  samples = record(0.2, time => 4.0 + 3.0 * sine(49.7 * time - 0.3))
  report = cycles.measure(samples, usual)
  expect report.cycles.size == 9
  expect report.gaps.map(gap => gap.reason) == [:partial, :partial]
  for index, cycle in report.cycles {
    expect cycle.start.time.is_near((F64(index) + 0.3) / 49.7, 1e-7)
    expect cycle.frequency().is_near(49.7, 1e-3)
    expect cycle.low.is_near(1.0, 0.003) and cycle.high.is_near(7.0, 0.003)
    expect cycle.height().is_near(6.0, 0.006)
    expect cycle.mean.is_near(4.0, 1e-4)
    expect cycle.rms.is_near(20.5.sqrt(), 1e-4)
    expect cycle.ac_rms.is_near(4.5.sqrt(), 1e-4)
    expect cycle.time_above().is_near(0.5 / 49.7, 1e-6)
  }
}

test "each period follows a frequency that doubles" {
  report = cycles.measure(record(1.0, time => sine(40.0 * time + 20.0 * time * time - 0.5)), usual)
  expect report.cycles.size == 59
  for index, cycle in report.cycles {
    start = (1.0 + (F64(index) + 0.5) / 20.0).sqrt() - 1.0
    end = (1.0 + (F64(index) + 1.5) / 20.0).sqrt() - 1.0
    expect cycle.period.is_near(end - start, 1e-5)
  }
}

fn pulse(turns: F64, duty: F64) -> F64 {
  if turns.floor_mod(1.0) < duty { 1.0 } else { 0.0 }
}

test "the midrange gives the duty of pulses of any width" {
  duty = each(0.025, 0.5, 0.975)
  samples = record(0.5, time => pulse(50.0 * time - 0.506, duty))
  report = cycles.measure(samples, Settings { ..usual, center: :midrange })
  expect report.cycles.size == 24
  expect report.cycles.all(cycle => cycle.center == 0.5 and cycle.duty.is_near(duty, 1e-12))
}

test "a wave's rest counts toward its duty only if it's inside the dead band" (seed: u64) {
  var rng = random.new(seed)

  // With the higher center, the rest at the start is a trough, so there's one more cycle.
  (level, duty, count) = each((0.1, 0.4975, 8), (0.5, 0.25, 9))

  // An inverter's stepped wave, which rests at 0 for half of the time.
  samples = record(0.2, time => {
    turns = 50.0 * time + 0.006
    pulse(turns - 0.125, 0.25) - pulse(turns - 0.625, 0.25) + 0.05 * (rng.float() - 0.5)
  })

  report = cycles.measure(samples, Settings { ..usual, center: :fixed(level) })
  expect report.cycles.size == count
  for cycle in report.cycles {
    expect cycle.period.is_near(0.02, 2e-5) and cycle.duty.is_near(duty, 0.002)
  }
}
