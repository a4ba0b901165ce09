const nan = F64.nan()

// This is text, so that NaNs compare equal.
fn filled(samples: [F64], limit: Size) -> Text {
  var channel = Channel(limit)
  for sample in samples { channel.push(sample) }
  "{channel.waiting}"
}

test "a short hole is filled evenly, on the line between its two sides" {
  bad = each(nan, F64.infinity(), -1e101)
  expect filled([-2.0, bad, 6.0, bad, bad, 0.0], 2) == "[-2, 2, 6, 4, 2, 0]"
}

test "no part of a longer hole is filled, but the next hole is judged afresh" {
  expect filled([1.0, nan, nan, 1e101, 5.0, nan, 7.0], 2)
    == "{[1.0, nan, nan, 1e101, 5.0, 6.0, 7.0]}"
  expect filled([1.0, nan, nan, nan, nan, 5.0], 2) == "{[1.0, nan, nan, nan, nan, 5.0]}"
  expect filled([1.0, nan, 3.0], 0) == "{[1.0, nan, 3.0]}"
}

test "a hole needs a readable sample on each side" {
  expect filled([nan, 1.0, nan], 2) == "{[nan, 1.0, nan]}"
}

test "no line spans a finish" {
  samples = [1.0, nan, nan, 4.0]
  finished_at = each(1..4)
  var channel = Channel(2)
  for index, sample in samples {
    if index == finished_at { channel.finish() }
    channel.push(sample)
  }

  expect "{channel.waiting}" == "{samples}"
}

test "a line may start from a sample that has been passed on" {
  var channel = Channel(1)
  channel.push(1.0)
  channel.push(nan)
  channel.drop_first(1)
  channel.push(3.0)
  expect channel.waiting == [2.0, 3.0]
}

test "a line through whole numbers is exact" {
  steps = each(2..60)
  for step in 1..steps { expect along(0.0, F64(steps), step, steps) == F64(step) }
}

test "a line stays between its ends, however extreme they are" {
  levels = [-1e100, -1e16, -0.1, 0.0, 5e-324, 0.1, 0.3, 1.0, 1.0000000000000002, 1e100]
  steps = each(2, 3, 1 << 53)
  for from in levels {
    for to in levels {
      for step in [1, steps - 1] {
        expect min(from, to) <= along(from, to, step, steps) <= max(from, to)
      }
    }
  }
}
