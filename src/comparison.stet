// Compares a second channel with the first, over one of the first's cycles.

import ./events { Comparison }
import ./settings { is_readable }
import ./trace { Trace }

// Returns none if any of the second channel's samples is missing.
pub fn compare(first: Trace, second_samples: [F64]) -> Comparison? {
  require second_samples.size == first.samples.size

  if not second_samples.all(is_readable) { return none }
  second = Trace { samples: second_samples, start: first.start, end: first.end }
  Comparison { rms: second.rms_about(0.0), mean_product: first.mean_product(second) }
}
