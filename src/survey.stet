// Finds the center of a signal that has just begun, or has come back after a loss.

import ./cutter { Cutter, Estimate }
import ./settings { is_readable }
import ./trace { extremes }

// The center of the whole cycles in the samples that a cutter is about to get, if there are any.
//
// The samples' own mean is skewed by the partial cycles at their ends. But any level that the wave
// passes through cuts it into whole cycles, and those give the true center.
pub fn find_center(cutter: Cutter, samples: [F64]) -> Estimate? {
  proved require cutter.is_valid() and cutter.is_in_gap()

  readable = samples.filter(is_readable)
  if readable.is_empty() { return none }
  (low, high) = extremes(readable)

  // The mean comes first, since a spike hardly moves it. Narrow pulses may only cross the midrange.
  estimate_from(cutter, samples, readable.sum() / F64(readable.size))
    else estimate_from(cutter, samples, (low + high) / 2.0)
}

fn estimate_from(cutter: Cutter, samples: [F64], rough_center: F64) -> Estimate? {
  proved require cutter.is_valid() and cutter.is_in_gap()

  var trial = cutter.fixed_at(rough_center), total = 0.0, cycle_count = 0
  for sample in samples {
    invariant trial.is_valid()

    if trial.push(sample) is some(:cycle(cycle)) {
      total += cutter.settings.center.level_of(cycle)
      cycle_count += 1
    }
  }

  if cycle_count == 0 { none } else { Estimate { level: total / F64(cycle_count), cycle_count } }
}
