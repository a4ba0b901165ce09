// Measures the stretch of a signal between two crossings. Times here are in sample intervals.
//
// A crossing falls between two samples, so averages follow the trapezoid rule, with the first and
// last intervals cut at the crossings. Averaging whole samples would make a steady wave's values
// jump whenever a cycle held one sample more than the last.

import math { tau }

// The first and last samples lie just outside the stretch. `start` and `end` say how far through
// the first and last intervals the crossings are, from 0 to 1.
pub data Trace { samples: [F64], start: F64, end: F64 } where samples.size >= 4

// How far along the line between two samples it meets a level that lies between them.
pub fn crossing_fraction(before: F64, after: F64, level: F64) -> F64 {
  (level - before) / (after - before)
}

pub fn Trace.length(self) -> F64 { F64(@samples.size - 2) - @start + @end }

// The lowest and highest of the samples inside the stretch.
pub fn Trace.extremes(self) -> (F64, F64) { extremes(@samples[1..@samples.size - 1]) }

pub fn extremes(samples: [F64]) -> (F64, F64) {
  require samples.size > 0

  claim every sample in samples { sample.is_nan() or result.0 <= sample <= result.1 }
  claim result.0 == F64.infinity() or samples.has(result.0)
  claim result.1 == -F64.infinity() or samples.has(result.1)

  var low = F64.infinity(), high = -F64.infinity()
  for sample in samples {
    if sample < low { low = sample }
    if sample > high { high = sample }
  }

  (low, high)
}

pub fn Trace.mean(self) -> F64 { @average(index => @samples[index]) }

// The root mean square of the signal's distance from a level.
pub fn Trace.rms_about(self, level: F64) -> F64 {
  @average(index => (@samples[index] - level) * (@samples[index] - level)).sqrt()
}

// The average of this signal times another, over the same stretch.
pub fn Trace.mean_product(self, other: Trace) -> F64 {
  require other.samples.size == @samples.size

  @average(index => @samples[index] * other.samples[index])
}

// The amplitude and phase of the signal's fundamental, which is its part that's a sine with the
// stretch as its period. The phase is in radians, and grows as the wave comes later.
pub fn Trace.fundamental(self) -> (F64, F64) {
  mean = @mean()
  step = tau / @length()
  (step_cos, step_sin) = (step.cos(), step.sin())

  // Turning a unit vector is much cheaper than a sine and a cosine for each sample.
  var cos = 1.0, sin = 0.0, real = 0.0, imaginary = 0.0
  for index, sample in @samples {
    value = @weight(index) * (sample - mean)
    real += value * cos
    imaginary += value * sin
    (cos, sin) = (cos * step_cos - sin * step_sin, sin * step_cos + cos * step_sin)
  }

  (2.0 * real.hypot(imaginary) / @length(), imaginary.atan2(real))
}

// The average over time of a quantity that has a value at each sample.
fn Trace.average(self, value_at: fn(Int) -> F64) -> F64 {
  var total = 0.0
  for index in 0..@samples.size { total += @weight(index) * value_at(index) }
  total / @length()
}

// How much of the stretch a sample stands for. The weights add up to its length.
fn Trace.weight(self, index: Int) -> F64 {
  if index == 0 { return (1.0 - @start) * (1.0 - @start) / 2.0 }
  if index == 1 { return 1.0 - @start * @start / 2.0 }
  if index == @samples.size - 2 { return 1.0 - (1.0 - @end) * (1.0 - @end) / 2.0 }
  if index == @samples.size - 1 { return @end * @end / 2.0 }
  1.0
}
