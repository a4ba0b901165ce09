// A signal that keeps swinging is never called lost, and none of its cycles is missed. What's
// expected here comes from how each wave was made, and not from the rules for cutting it.

import cycles { Center, Meter, Settings }
import random

import ./support/signals { flat, mains, mains_at, record, sine, usual }

type Shape = sine | triangle | sawtooth | square | distorted

// Each has a period of 1, a mean of 0 and an amplitude of about 1, and rises at each whole turn.
fn Shape.at(self, turns: F64) -> F64 {
  match self {
    :sine => sine(turns)
    :triangle => 1.0 - 4.0 * ((turns + 0.25).floor_mod(1.0) - 0.5).abs()
    :sawtooth => 2.0 * (turns + 0.5).floor_mod(1.0) - 1.0
    :square => if turns.floor_mod(1.0) < 0.5 { 1.0 } else { -1.0 }
    :distorted => sine(turns) + 0.3 * sine(3.0 * turns)
  }
}

fn between(edit rng: random.Rng, low: F64, high: F64) -> F64 { low + (high - low) * rng.float() }

test "every turn of a noisy, wandering, drifting wave is a cycle" (seed: u64, shape: Shape) {
  var rng = random.new(seed)
  offset = between(edit rng, -1000.0, 1000.0)
  amplitude = between(edit rng, 1.0, 50.0)
  drift = between(edit rng, -0.2, 0.2)
  var turns = List<F64>(), turn = between(edit rng, 0.2, 0.75), period = 30.0
  while turn < 20.3 {
    turns.push(turn)
    period = (period + rng.normal()).clamp(20.0, 40.0)
    turn += 1.0 / period
  }

  samples =
    turns.map(at => offset + amplitude * (shape.at(at) + drift * at / 20.0) + 0.1 * rng.float())
  center: Center = each(:mean, :midrange, :fixed(offset))
  tracking_cycles = each(1, 16)

  // This deadline is the one that the README recommends.
  settings = Settings {
    sample_rate: 1.0,
    dead_band: 0.2,
    lost_after: 60.0,
    center,
    tracking_cycles,
  }

  report = cycles.measure_pair(samples, samples.map(sample => -sample), settings)
  expect report.gaps.map(gap => gap.reason) == [:partial, :partial]
  expect report.cycles.size == 19
  for index, cycle in report.cycles {
    expect turns[cycle.start.sample].is_near(F64(index + 1), 0.25)
    expect cycle.second?.lead is some(lead) and lead.degrees.abs().is_near(180.0, 1e-6)
  }
}

test "a recording of a steady wave has no loss, however short it is" {
  phase = F64(each(0..16)) / 16.0
  center: Center = each(:mean, :midrange, :fixed(7.0))
  samples = List.filled_by(100, index => 7.0 + sine(F64(index) / 20.0 + phase))
  settings = Settings { sample_rate: 1.0, dead_band: 0.2, lost_after: 30.0, center }
  for size in 0..=samples.size {
    expect (size, cycles.measure(samples[..size], settings).totals.losses) == (size, 0)
  }
}

test "a short recording that rises once and stops is lost" {
  samples = record(0.05, time => if time < 0.01 { 0.0 } else { 5.0 })
  expect cycles.measure(samples, usual).gaps.map(gap => gap.reason) == [:stopped]
}

test "a center that was guessed for a short recording isn't kept" {
  var meter = Meter(usual)
  _ = meter.push(record(0.037, time => sine(50.0 * time)))
  expect meter.finish() is [:gap(_), :gap(_)]

  for event in meter.push(record(0.2, time => 0.5 + sine(50.0 * time - 0.5))) {
    if event is :cycle(cycle) { expect cycle.center.is_near(0.5, 1e-9) }
  }

  expect (meter.totals.cycles, meter.totals.losses) == (9, 0)
}

test "a wave that goes missing just before its first whole cycle ends is lost there" {
  center: Center = each(:mean, :midrange, :fixed(0.0))
  (size, count) = each((151, 0), (4000, 23))
  samples = record(1.0, time => if 0.0375 <= time < 0.5 { F64.nan() } else { mains_at(time) })
  var meter = Meter(Settings { ..mains, center })
  reported = meter.push(samples[..size]) + meter.finish()
  [:gap(first), :lost(time), :gap(second), ..] = reported else panic("it begins with two gaps")
  expect first.reason == :partial and first.end.time.is_near(0.0199, 1e-4)
  expect time == 0.0375 and second.reason == :unreadable
  expect (meter.totals.losses, meter.totals.cycles) == (1, count)
  for event in reported {
    if event is :cycle(cycle) { expect cycle.period.is_near(0.02, 1e-5) }
  }
}

test "a steady wave is only lost where it goes missing, whatever comes after" (seed: u64) {
  var rng = random.new(seed)
  center: Center = each(:mean, :midrange, :fixed(7.0))
  settings = Settings { sample_rate: 1.0, dead_band: 0.2, lost_after: 30.0, center }
  phase = rng.float()
  wave = List.filled_by(120, index => {
    turns = F64(index) / 20.0 + phase
    7.0 + sine(turns) + 0.3 * sine(2.0 * turns + 0.25)
  })

  missing = flat(rng.between(1, each(3, 100)), F64.nan())
  after = each(flat(0, 0.0), flat(100, -1000.0), flat(100, 1000.0), copy wave)
  for size in rng.below(4)..100 by 4 {
    var meter = Meter(settings)
    reported = meter.push(wave[..size] + missing + after) + meter.finish()
    expect reported.filter(event => event is :lost(_)) == [:lost(F64(size))]
    for event in reported {
      if event is :gap(gap) { expect gap.reason != :stopped }
    }
  }
}
