import /tests/support/outline { describe }

// The dead band is from -1 to 1, and a cycle may have six samples.
const brief = Settings { sample_rate: 1.0, dead_band: 1.0, lost_after: 6.0, center: :fixed(0.0) }

// What a cutter finds by itself, with no meter around it.
fn cuts(samples: [F64]) -> Text {
  var cutter = Cutter(brief)
  var found = samples.filter_map(sample => cutter.push(sample))
  if cutter.finish() is some(event) { found.push(event) }
  for event in found { expect_true_to_times(event, samples.size) }
  found.map(describe).join(", ")
}

// A description only has the times, so this checks the sample numbers and the period by them.
fn expect_true_to_times(event: Event, size: Int) {
  if event is :cycle(cycle) { expect cycle.period == cycle.end.time - cycle.start.time }
  if event is :cycle(Cycle { start, end, .. }) | :gap(Gap { start, end, .. }) {
    for boundary in [start, end] {
      is_outer = boundary.time == 0.0 or boundary.time == F64(size)
      expect F64(boundary.sample)
        == if is_outer { boundary.time } else { boundary.time.floor() + 1.0 }
    }
  }
}

test "the samples before the first crossing and after the last are gaps" {
  expect cuts([]) == ""
  expect cuts([5.0]) == "partial 0 to 1"
  expect cuts([-2.0, 2.0, -2.0, 6.0, -6.0, 2.0])
    == "partial 0 to 0.5, cycle 0.5 to 2.25, cycle 2.25 to 4.75, partial 4.75 to 6"
}

test "samples between a crossing and the top of the band go to the new cycle" {
  expect cuts([-2.0, 2.0, -2.0, -0.5, 0.5, 0.7, 2.0])
    == "partial 0 to 0.5, cycle 0.5 to 3.5, partial 3.5 to 7"
}

test "a cycle may last until the deadline, and no longer" {
  expect cuts([-2.0, 2.0, 2.0, 2.0, 2.0, 2.0, -2.0, 2.0])
    == "partial 0 to 0.5, cycle 0.5 to 6.5, partial 6.5 to 8"
  expect cuts([-2.0, 2.0, 2.0, 2.0, 2.0, 2.0, 2.0, -2.0, 2.0, -2.0, 2.0])
    == "partial 0 to 0.5, lost at 7, stopped 0.5 to 9.5, partial 9.5 to 11"
}

test "a long silence is one loss and one gap" {
  expect cuts(List.filled(100, 0.0)) == "lost at 6, stopped 0 to 100"
}

test "no cycle starts from a crossing after which the signal stalled" {
  expect cuts([-2.0, 0.5, 0.5, 0.5, 0.5, 0.5, 0.5, 2.0, -2.0, 2.0])
    == "lost at 6, stopped 0 to 8.5, partial 8.5 to 10"
}

test "the jump with which a stopped signal comes back isn't a crossing" {
  silence = List.filled(8, each(-2.0, 0.0, 0.5))
  expect cuts([-2.0, 2.0, -2.0] + silence + [2.0, -2.0, 2.0])
    == "partial 0 to 0.5, lost at 7, stopped 0.5 to 12.5, partial 12.5 to 14"
}

test "an unreadable sample in the silence doesn't make that jump a crossing" {
  var silence = List.filled(8, -2.0)
  missing = each(0..8)
  silence[missing] = F64.nan()
  loss = if missing <= 4 { "lost at {missing + 3}, unreadable" } else { "lost at 7, stopped" }
  expect cuts([-2.0, 2.0, each(-2.0, 2.0)] + silence + [2.0, -2.0, 2.0])
    == "partial 0 to 0.5, {loss} 0.5 to 12.5, partial 12.5 to 14"

  // Here the last crest is recent, but the signal has stopped since.
  expect cuts([-2.0] + List.filled(6, 2.0) + [-2.0, F64.nan(), -2.0, 2.0])
    == "partial 0 to 0.5, lost at 7, stopped 0.5 to 11"
}

test "no cycle spans the moment at which the signal was lost" {
  expect cuts([-2.0, 2.0, 2.0, -2.0, -2.0, 0.5, 0.5, 0.5, 2.0, -2.0, 2.0])
    == "partial 0 to 0.5, lost at 7, stopped 0.5 to 9.5, partial 9.5 to 11"
}

test "no cycle or crossing spans an unreadable sample" {
  bad = each(F64.nan(), F64.infinity(), -1e101)
  expect cuts([-2.0, 2.0, -2.0, bad, 2.0, -2.0, 2.0, -2.0, 2.0])
    == "partial 0 to 0.5, lost at 3, unreadable 0.5 to 5.5, cycle 5.5 to 7.5, partial 7.5 to 9"
}

test "a signal that stops at any level takes no more memory as time passes" {
  var cutter = Cutter(brief)
  level = each(-2.0, -0.5, 0.5, 2.0)
  for sample in [-2.0, 2.0, -2.0] { _ = cutter.push(sample) }
  for _ in 0..100 {
    _ = cutter.push(level)
    expect cutter.kept.size() <= 7
  }
}
