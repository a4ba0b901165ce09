// The dead band is from -1 to 1, and a cycle may have six samples.
const brief = Settings { sample_rate: 1.0, dead_band: 1.0, lost_after: 6.0, center: :fixed(0.0) }

fn outline(samples: [F64]) -> Text {
  var cutter = Cutter(brief)
  var reported = samples.filter_map(sample => cutter.push(sample))
  if cutter.finish() is some(event) { reported.push(event) }
  reported.map(describe).join(", ")
}

fn describe(event: Event) -> Text {
  match event {
    :cycle(cycle) => "cycle {cycle.start.sample}..{cycle.end.sample} of {cycle.period}"
    :gap(gap) => "{gap.reason.name} {gap.start.sample}..{gap.end.sample}"
    :lost(time) => "lost at {time}"
  }
}

test "the samples before the first crossing and after the last are gaps" {
  expect outline([]) == ""
  expect outline([5.0]) == "partial 0..1"
  expect outline([-2.0, 2.0, -2.0, 6.0, -6.0, 2.0])
    == "partial 0..1, cycle 1..3 of 1.75, cycle 3..5 of 2.5, partial 5..6"
}

test "samples between a crossing and the top of the band go to the new cycle" {
  expect outline([-2.0, 2.0, -2.0, -0.5, 0.5, 0.7, 2.0])
    == "partial 0..1, cycle 1..4 of 3, partial 4..7"
}

test "a cycle may last until the deadline, and no longer" {
  expect outline([-2.0, 2.0, 2.0, 2.0, 2.0, 2.0, -2.0, 2.0])
    == "partial 0..1, cycle 1..7 of 6, partial 7..8"
  expect outline([-2.0, 2.0, 2.0, 2.0, 2.0, 2.0, 2.0, -2.0, 2.0, -2.0, 2.0])
    == "partial 0..1, lost at 7, stopped 1..10, partial 10..11"
}

test "a long silence is one loss and one gap" {
  expect outline(List.filled(100, 0.0)) == "lost at 6, stopped 0..100"
}

test "no cycle starts from a crossing after which the signal stalled" {
  expect outline([-2.0, 0.5, 0.5, 0.5, 0.5, 0.5, 0.5, 2.0, -2.0, 2.0])
    == "lost at 6, stopped 0..9, partial 9..10"
}

test "the jump with which a stopped signal comes back isn't a crossing" {
  silence = List.filled(8, each(-2.0, 0.0, 0.5))
  expect outline([-2.0, 2.0, -2.0] + silence + [2.0, -2.0, 2.0])
    == "partial 0..1, lost at 7, stopped 1..13, partial 13..14"
}

test "an unreadable sample in the silence doesn't make that jump a crossing" {
  var silence = List.filled(8, -2.0)
  missing = each(0..8)
  silence[missing] = F64.nan()
  loss = if missing <= 4 { "lost at {missing + 3}, unreadable" } else { "lost at 7, stopped" }
  expect outline([-2.0, 2.0, each(-2.0, 2.0)] + silence + [2.0, -2.0, 2.0])
    == "partial 0..1, {loss} 1..13, partial 13..14"

  // Here the last crest is recent, but the signal has stopped since.
  expect outline([-2.0] + List.filled(6, 2.0) + [-2.0, F64.nan(), -2.0, 2.0])
    == "partial 0..1, lost at 7, stopped 1..11"
}

test "no cycle spans the moment at which the signal was lost" {
  expect outline([-2.0, 2.0, 2.0, -2.0, -2.0, 0.5, 0.5, 0.5, 2.0, -2.0, 2.0])
    == "partial 0..1, lost at 7, stopped 1..10, partial 10..11"
}

test "no cycle or crossing spans an unreadable sample" {
  bad = each(F64.nan(), F64.infinity(), -1e101)
  expect outline([-2.0, 2.0, -2.0, bad, 2.0, -2.0, 2.0, -2.0, 2.0])
    == "partial 0..1, lost at 3, unreadable 1..6, cycle 6..8 of 2, partial 8..9"
}

test "a signal that stops at any level takes no more memory as time passes" {
  var cutter = Cutter(brief)
  level = each(-2.0, -0.5, 0.5, 2.0)
  for sample in [-2.0, 2.0, -2.0] { _ = cutter.push(sample) }
  for _ in 0..100 {
    _ = cutter.push(level)
    expect cutter.kept.size() <= 7
  }
}
