// A stream may end or go missing before its first whole cycle. Its center is then a guess.

import cycles { Center, Meter, Settings }
import random

import ./support/signals { flat, mains, mains_at, record, sine, usual }

test "a recording of a steady wave has no loss, however short it is" {
  phase = F64(each(0..16)) / 16.0
  center: Center = each(:mean, :midrange, :fixed(7.0))
  samples = List.filled_by(100, index => 7.0 + sine(F64(index) / 20.0 + phase))
  settings = Settings { sample_rate: 1.0, dead_band: 0.2, lost_after: 30.0, center }
  for size in 0..=samples.size {
    expect (size, cycles.measure(samples[..size], settings).totals.losses) == (size, 0)
  }
}

test "a short recording that rises once and stops is lost" {
  samples = record(0.05, time => if time < 0.01 { 0.0 } else { 5.0 })
  expect cycles.measure(samples, usual).gaps.map(gap => gap.reason) == [:stopped]
}

test "a center that was guessed for a short recording isn't kept" {
  var meter = Meter(usual)
  _ = meter.push(record(0.037, time => sine(50.0 * time)))
  expect meter.finish() is [:gap(_), :gap(_)]

  for event in meter.push(record(0.2, time => 0.5 + sine(50.0 * time - 0.5))) {
    if event is :cycle(cycle) { expect cycle.center.is_near(0.5, 1e-9) }
  }

  expect (meter.totals.cycles, meter.totals.losses) == (9, 0)
}

test "a wave that goes missing just before its first whole cycle ends is lost there" {
  center: Center = each(:mean, :midrange, :fixed(0.0))
  (size, count) = each((151, 0), (4000, 23))
  samples = record(1.0, time => if 0.0375 <= time < 0.5 { F64.nan() } else { mains_at(time) })
  var meter = Meter(Settings { ..mains, center })
  reported = meter.push(samples[..size]) + meter.finish()
  [:gap(first), :lost(time), :gap(second), ..] = reported else panic("it begins with two gaps")
  expect first.reason == :partial and first.end.time.is_near(0.0199, 1e-4)
  expect time == 0.0375 and second.reason == :unreadable
  expect (meter.totals.losses, meter.totals.cycles) == (1, count)
  for event in reported {
    if event is :cycle(cycle) { expect cycle.period.is_near(0.02, 1e-5) }
  }
}

test "a steady wave is only lost where it goes missing, whatever comes after" (seed: u64) {
  var rng = random.new(seed)
  center: Center = each(:mean, :midrange, :fixed(7.0))
  settings = Settings { sample_rate: 1.0, dead_band: 0.2, lost_after: 30.0, center }
  phase = rng.float()
  wave = List.filled_by(120, index => {
    turns = F64(index) / 20.0 + phase
    7.0 + sine(turns) + 0.3 * sine(2.0 * turns + 0.25)
  })

  missing = flat(rng.between(1, each(3, 100)), F64.nan())
  after = each(flat(0, 0.0), flat(100, -1000.0), flat(100, 1000.0), copy wave)
  for size in rng.below(4)..100 by 4 {
    var meter = Meter(settings)
    reported = meter.push(wave[..size] + missing + after) + meter.finish()
    expect reported.filter(event => event is :lost(_)) == [:lost(F64(size))]
    for event in reported {
      if event is :gap(gap) { expect gap.reason != :stopped }
    }
  }
}
