// The first and last samples of each rise, for a dead band from 9 to 11.
fn rises(samples: [F64]) -> List<(Int, Int)> {
  band = Band { center: 10.0, reach: 1.0 }
  var trigger = Trigger(), found = List<(Int, Int)>()
  for index, sample in samples {
    if trigger.step(sample, band) is some(climbed) { found.push((index - climbed, index)) }
  }

  found
}

test "each passage up through the whole band is a rise" {
  expect rises([8.0, 12.0, 8.0, 12.0]) == [(0, 1), (2, 3)]
}

test "a rise runs from the last sample below the band to the first one above it" {
  expect rises([8.0, 10.5, 8.0, 9.0, 10.2, 11.0, 11.5, 12.0]) == [(2, 6)]
}

test "several crossings of the center are one rise" {
  expect rises([8.0, 10.5, 9.5, 10.5, 10.0, 10.5, 12.0]) == [(0, 6)]
}

test "touching an edge of the band isn't leaving it" {
  expect rises([9.0, 12.0, 9.0, 12.0]) == []
  expect rises([8.0, 11.0, 8.0, 11.0]) == []
}
