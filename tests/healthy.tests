// A signal that keeps swinging is never called lost, and none of its cycles is missed. What's
// expected here comes from how each wave was made, and not from the rules for cutting it.

import cycles { Center, Settings }
import random

import ./support/signals { mains, mains_at, record, sine }

type Shape = sine | triangle | sawtooth | square | distorted

// Each has a period of 1, a mean of 0 and an amplitude of about 1, and rises at each whole turn.
fn Shape.at(self, turns: F64) -> F64 {
  match self {
    :sine => sine(turns)
    :triangle => 1.0 - 4.0 * ((turns + 0.25).floor_mod(1.0) - 0.5).abs()
    :sawtooth => 2.0 * (turns + 0.5).floor_mod(1.0) - 1.0
    :square => if turns.floor_mod(1.0) < 0.5 { 1.0 } else { -1.0 }
    :distorted => sine(turns) + 0.3 * sine(3.0 * turns)
  }
}

fn between(edit rng: random.Rng, low: F64, high: F64) -> F64 { low + (high - low) * rng.float() }

test "every turn of a noisy, wandering, drifting wave is a cycle" (seed: u64, shape: Shape) {
  var rng = random.new(seed)
  offset = between(edit rng, -1000.0, 1000.0)
  amplitude = between(edit rng, 1.0, 50.0)
  drift = between(edit rng, -0.2, 0.2)
  var turns = List<F64>(), turn = between(edit rng, 0.2, 0.75), period = 30.0
  while turn < 20.3 {
    turns.push(turn)
    period = (period + rng.normal()).clamp(20.0, 40.0)
    turn += 1.0 / period
  }

  samples =
    turns.map(at => offset + amplitude * (shape.at(at) + drift * at / 20.0) + 0.1 * rng.float())
  center: Center = each(:mean, :midrange, :fixed(offset))
  tracking_cycles = each(1, 16)

  // This `lost_after` is the one that the README recommends.
  settings = Settings {
    sample_rate: 1.0,
    dead_band: 0.2,
    lost_after: 60.0,
    center,
    tracking_cycles,
  }

  report = cycles.measure_pair(samples, samples.map(sample => -sample), settings)
  expect report.gaps.map(gap => gap.reason) == [:partial, :partial]
  expect report.cycles.size == 19
  for index, cycle in report.cycles {
    expect turns[cycle.start.sample].is_near(F64(index + 1), 0.25)
    expect cycle.second?.lead is some(lead) and lead.degrees.abs().is_near(180.0, 1e-6)
  }
}

test "a deep sag that still leaves the dead band is no loss" {
  center: Center = each(:mean, :midrange, :fixed(0.0))
  var samples = record(1.0, mains_at)
  for index in 2040..samples.size { samples[index] *= 0.07 }
  report = cycles.measure(samples, Settings { ..mains, center })
  expect (report.totals.cycles, report.totals.losses) == (48, 0)
  for cycle in report.cycles { expect cycle.period.is_near(0.02, 1e-4) }
}
