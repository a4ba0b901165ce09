// Monitors a second of simulated mains power, which wanders around 50 Hz, sags, and briefly fails.

import cycles { Event, Meter, Settings, Totals }
import math { tau }

const sample_rate = 4000.0
const batch_size = 100

// The supply at one sample, where 1 is its usual peak.
fn supply(sample: Int, lag_degrees: F64) -> F64 {
  time = F64(sample) / sample_rate
  strength = if 0.2 < time < 0.26 { 0.6 } else if 0.5 < time < 0.7 { 0.0 } else { 1.0 }
  turns = 50.0 * time + 0.02 * (tau * 2.0 * time).sin()
  strength * (tau * turns - lag_degrees.to_radians()).sin()
}

fn print_event(event: Event) {
  match event {
    :cycle(cycle) => if cycle.is_weak {
      Console.print("{cycle.start.time.to_fixed(3)} s: weak cycle of {cycle.rms.to_fixed(0)} V")
    }
    :gap(gap) => {
      Console.print(
        "{gap.start.time.to_fixed(3)} to {gap.end.time.to_fixed(3)} s: {gap.reason} gap"
      )
    }
    :lost(time) => Console.print("{time.to_fixed(3)} s: signal lost")
  }
}

fn print_totals(totals: Totals) {
  Console.print("{totals.cycles} cycles, {totals.weak_cycles} weak")
  if totals.regularity() is some(regularity) {
    hertz = 1.0 / regularity.mean_period
    percent = 100.0 * regularity.variation()
    Console.print("{hertz.to_fixed(2)} Hz, varying by {percent.to_fixed(2)}%")
  }

  if totals.phase() is some(phase) {
    Console.print("voltage leads current by {phase.degrees.to_fixed(1)} degrees")
  }

  if totals.mean_product() is some(watts) { Console.print("{watts.to_fixed(0)} W") }
}

fn main() {
  settings = Settings {
    sample_rate,
    dead_band: 20.0,
    lost_after: 0.035,
    weak_below: 585.0,  // This is 90% of the usual height.
    second_dead_band: 0.1,
  }

  var meter = Meter(settings)
  for start in 0..4000 by batch_size {
    volts = List.filled_by(batch_size, index => 325.0 * supply(start + index, 0.0))
    amperes = List.filled_by(batch_size, index => 10.0 * supply(start + index, 30.0))
    for event in meter.push_pair(volts, amperes) { print_event(event) }
  }

  for event in meter.finish() { print_event(event) }
  print_totals(meter.totals)
}
