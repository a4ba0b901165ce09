import math { tau }

// The trace whose first and last intervals both rise through this level.
fn between_crossings(samples: [F64], level: F64) -> Trace {
  Trace {
    samples,
    start: crossing_fraction(samples[0], samples[1], level),
    end: crossing_fraction(samples[samples.size - 2], samples[samples.size - 1], level),
  }
}

test "a crossing lies on the line between two samples" {
  expect crossing_fraction(-1.0, 3.0, 0.0) == 0.25
  expect crossing_fraction(5.0, 9.0, 5.0) == 0.0
  expect crossing_fraction(4.0, 0.0, 1.0) == 0.75
}

test "a pulse is measured between its interpolated edges" {
  samples = [-1.0, 3.0, 3.0, -1.0, -1.0, -1.0, 3.0]
  pulse = between_crossings(samples, 0.0)
  expect pulse.length() == 5.0
  expect pulse.mean() == 0.6
  expect pulse.rms_about(0.0) == (21.0 / 5.0).sqrt()
  expect pulse.rms_about(1.0) == 2.0
}

test "the extremes leave out the samples beyond the crossings" {
  samples = [-9.0, 2.0, -3.0, 9.0]
  expect between_crossings(samples, 0.0).extremes() == (-3.0, 2.0)
}

// Straight lines only approximate a sine, but the error falls with the cube of the period.
test "a sine's values don't depend on where its samples fall" {
  period = each(10.35, 20.35, 200.35)
  offset = F64(each(0..10)) / 10.0
  size = (offset + period).to_int() else panic("it's small")
  samples = List.filled_by(size + 2, index => (tau * (F64(index) - offset) / period).sin())
  sine = between_crossings(samples, 0.0)
  tolerance = 1.5 / period.powi(3)
  expect (sine.length() / period).is_near(1.0, tolerance)
  expect sine.mean().is_near(0.0, tolerance)
  expect sine.rms_about(0.0).is_near(0.5.sqrt(), tolerance)
}
