// A piston that runs at anything from 60 to 3000 rpm, and sometimes seizes.

import cycles { Center, Event, Meter, Settings }
import math { pi }

import ./support/signals { record, sample_rate, sine }

fn engine(center: Center) -> Settings {
  Settings { sample_rate, dead_band: 2.0, lost_after: 1.5, center, stall_ratio: 2.0 }
}

fn position(turns: F64) -> F64 { 40.0 + 40.0 * sine(turns) }

// Eight seconds at 3000 rpm, except for half a second from `seizure` on.
fn seizing(phase: Int, seizure: F64) -> List<F64> {
  record(8.0, time => {
    running = time - (time - seizure).clamp(0.0, 0.5)
    position(F64(phase) / 80.0 + 0.003 + 50.0 * running)
  })
}

test "a seizure is one loss, and invents no period, wherever in a stroke it comes" {
  center: Center = each(:mean, :midrange, :fixed(40.0))

  // The earlier one is among the samples that are held while the center is looked for.
  seizure = each(6.0, 1.0)
  var meter = Meter(engine(center))
  phase = each(0..80)
  reported = meter.push(seizing(phase, seizure))
  _ = meter.finish()

  // A crest on which it has stood still doesn't count, which costs a cycle.
  is_high = position(F64(phase) / 80.0 + 0.003) > 42.0
  expect meter.totals.losses == 1 and meter.totals.cycles >= if is_high { 370 } else { 371 }
  for event in reported {
    if event is :lost(time) { expect seizure <= time <= seizure + 0.041 }
    if event is :cycle(cycle) {
      expect cycle.period.is_near(0.02, 1e-5) and cycle.center.is_near(40.0, 0.05)
    }
  }
}

test "the loss and the next cycle both arrive promptly" {
  center: Center = each(:mean, :midrange, :fixed(40.0))
  var meter = Meter(engine(center)), lost_by: F64? = none, back_by: F64? = none
  for index, sample in seizing(each(0..80), 6.0) {
    now = F64(index) / sample_rate
    for event in meter.push([sample]) {
      if event is :lost(_) { lost_by = now }
      if event is :cycle(cycle) and cycle.start.time > 6.5 { back_by = back_by else now }
    }
  }

  expect lost_by is some(time) and time <= 6.041
  expect back_by is some(time) and time <= 6.6
}

test "running from 60 rpm up to 3000 and back is no stall" {
  center: Center = each(:mean, :midrange, :fixed(40.0))
  samples =
    record(20.0, time => position(0.003 + 25.5 * time - 245.0 / pi * (pi * time / 10.0).sin()))
  report = cycles.measure(samples, engine(center))
  expect report == cycles.measure(samples, Settings { ..engine(center), stall_ratio: none })
  expect report.totals.losses == 0 and report.cycles.size == 508
  expect report.totals.slowdown is some(slowdown) and slowdown.is_near(1.46, 0.01)
}
