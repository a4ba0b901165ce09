// The index of the first sample after each crossing, for a dead band from 9 to 11.
fn crossings(samples: [F64]) -> List<Int> {
  var trigger = Trigger(Band { center: 10.0, reach: 1.0 }), found = List<Int>()
  for index, sample in samples {
    if trigger.step(sample) is some(climbed) { found.push(index + 1 - climbed) }
  }

  found
}

test "each rise through the whole band is a crossing" {
  expect crossings([8.0, 12.0, 8.0, 12.0]) == [1, 3]
}

test "a crossing is where the center is passed, and not where the band is left" {
  expect crossings([8.0, 9.5, 10.2, 10.8, 11.5]) == [2]
}

test "of several crossings in one rise, the last one counts" {
  expect crossings([8.0, 10.5, 9.5, 10.5, 10.0, 10.5, 12.0]) == [5]
}

test "touching an edge of the band isn't leaving it" {
  expect crossings([9.0, 12.0, 9.0, 12.0]) == []
  expect crossings([8.0, 11.0, 8.0, 11.0]) == []
}
