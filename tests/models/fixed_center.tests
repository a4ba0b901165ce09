// A slow model of a meter whose center is fixed at 0. It sees the whole recording at once, and
// calls nothing of the package's. Its dead band is from -1 to 1, and a sample takes a second.

import cycles { Boundary, Event, GapReason, Meter, Settings }
import random

import ../support/signals { rough_signal, with_holes }
import ./parts {
  deadline_after, fall_time, filled_in, is_stuck, missing_count, rise_boundary, rise_time,
  with_drawn_pace,
}

// A rise crosses at `time`, just before the sample `next`, and leaves the band at `confirmed`. Its
// swing began at `crest`, the last sample before it at which the signal came up above the band.
data Rise { crest: Int?, time: F64, next: Int, confirmed: Int }

// A cycle if it has no reason, and otherwise a gap.
data Piece { from: Int, to: Int, reason: GapReason? }

fn rises(samples: [F64]) -> List<Rise> {
  var found = List<Rise>()
  for confirmed, sample in samples {
    earlier = samples[..confirmed]
    outside = earlier.find_last_where(value => not (value.abs() <= 1.0)) else continue
    crest = last_crest(earlier)
    if samples[outside] < -1.0 and sample > 1.0 {
      time = rise_time(samples, outside, confirmed, 0.0, 1.0)
      next = rise_boundary(samples, outside, confirmed, 0.0, 1.0)
      found.push(Rise { crest, time, next, confirmed })
    }
  }

  found
}

// When and why the signal is lost, if no rise is confirmed between these two samples.
fn loss(samples: [F64], from: Int, to: Int, deadline: Int) -> (Int, GapReason)? {
  for index in from..to {
    if samples[index].is_nan() { return (index, :unreadable) }
    if index - from >= deadline { return (index, :stopped) }
  }

  none
}

// The first sample of the last run that's above the band. An unreadable sample doesn't end a run.
fn last_crest(samples: [F64]) -> Int? {
  high = try samples.find_last_where(value => value > 1.0)
  lower = samples[..high].find_last_where(value => value <= 1.0) else 0
  lower + try samples[lower..].find_where(value => value > 1.0)
}

// Also returns the samples at which the signal is lost.
fn pieces(samples: [F64], patience: Int, settings: Settings) -> (List<Piece>, List<Int>) {
  var found = List<Piece>(), from = 0, from_time = 0.0
  var periods = List<F64>(), deadline = patience, losses = List<Int>()
  for rise in rises(samples) {
    // With none, it's a switch-on.
    if rise.confirmed - (rise.crest else -1) > patience { continue }
    var reason: GapReason? = if from == 0 { :partial } else { none }
    if loss(samples, from, rise.confirmed, deadline) is some((moment, cause)) {
      if (rise.crest else -1) < moment and rise.confirmed > from + deadline { continue }
      reason = cause
      losses.push(moment)
    }

    to = rise.next
    found.push(Piece { from, to, reason })
    if reason is none { periods.push(rise.time - from_time) } else { periods.clear() }
    (from, from_time) = (to, rise.time)
    deadline = max(deadline_after(periods, settings), rise.confirmed + 1 - from)
  }

  last = loss(samples, from, samples.size, deadline)
  if last is some((moment, _)) { losses.push(moment) }
  if from < samples.size {
    found.push(Piece { from, to: samples.size, reason: last?.1 else :partial })
  }

  // A cycle joins the stopped gap after it, if the signal stays high from its rise to the loss.
  for at in reverse 1..found.size {
    (cycle, gap) = (found[at - 1], found[at])
    if cycle.reason is not none or gap.reason != :stopped { continue }
    moment = losses.first_where(lost => lost >= gap.from) else panic("a stopped gap has a loss")
    if is_stuck(samples[gap.from..moment + 1], 1.0) {
      found[at].from = cycle.from
      _ = found.remove(at - 1)
    }
  }

  (found, losses)
}

fn crossing_time(samples: [F64], after: Int) -> F64 {
  rises(samples).first_where(rise => rise.next == after)?.time else F64.nan()
}

// Many evenly spaced points on the lines that join these values.
fn resampled(values: [F64], start: F64, end: F64) -> List<F64> {
  List.filled_by(500, step => {
    time = start + (end - start) * (F64(step) + 0.5) / 500.0
    index = time.floor().to_int() else panic("a time is finite")
    values[index] + (values[index + 1] - values[index]) * (time - F64(index))
  })
}

fn Piece.new(start: Boundary, end: Boundary, reason: GapReason?) -> Piece {
  Piece { from: start.sample, to: end.sample, reason }
}

type Patience = Int where 2 <= it <= 24

test "cuts, gaps and measurements agree with the model" (seed: u64, patience: Patience) {
  expect_agreement(seed, patience)
}

test "they agree where filled samples put a crossing a hair before a sample" {
  expect_agreement(60820712437471781, 6)
}

fn expect_agreement(seed: u64, patience: Patience) {
  var rng = random.stream(seed, 1)
  bridge_samples = each(0, rng.between(1, patience - 1))
  given = if bridge_samples > 0 {
    with_holes(rough_signal(seed), edit rng)
  } else {
    rough_signal(seed)
  }

  samples = filled_in(given, bridge_samples)
  unpaced = Settings {
    sample_rate: 1.0,
    dead_band: 1.0,
    lost_after: F64(patience),
    center: :fixed(0.0),
    bridge_samples,
  }

  settings = if each(false, true) { with_drawn_pace(unpaced, edit rng) } else { unpaced }
  report = cycles.measure(given, settings)
  (expected, losses) = pieces(samples, patience, settings)
  var meter = Meter(settings)
  var reported = meter.push(given)

  // Only a hole that's still open can keep a loss until the end.
  if bridge_samples > 0 and given.last() is some(last) and last.is_nan() {
    reported.append(meter.finish())
  }

  expect reported.filter(event => event is :lost(_)) == losses.map(at => Event.lost(F64(at)))
  expect report.gaps.map(gap => Piece(gap.start, gap.end, gap.reason))
    == expected.filter(piece => piece.reason is not none)
  expect report.cycles.map(cycle => Piece(cycle.start, cycle.end, none))
    == expected.filter(piece => piece.reason is none)

  squares = samples.map(sample => sample * sample)
  for cycle in report.cycles {
    start = crossing_time(samples, cycle.start.sample)
    end = crossing_time(samples, cycle.end.sample)
    expect cycle.start.time.is_near(start, 1e-9) and cycle.end.time.is_near(end, 1e-9)
    expect cycle.period.is_near(end - start, 1e-9)

    own = samples[cycle.start.sample..cycle.end.sample]
    expect own.min() == cycle.low and own.max() == cycle.high
    expect cycle.bridged == missing_count(given, cycle)

    points = resampled(samples, start, end)
    expect cycle.mean.is_near(points.sum() / 500.0, 1e-3)
    expect cycle.rms.is_near((resampled(squares, start, end).sum() / 500.0).sqrt(), 1e-3)
    fall = fall_time(samples, cycle.start.sample, 0.0, 1.0)
    expect cycle.duty.is_near((fall - start) / (end - start), 1e-9)
  }
}
