// Decides where a tracked center should be, from the cycles that it has cut.
//
// At the wrong level, a wave with several humps is cut into pieces. Their own means or midranges
// don't average to the wave's, and could hold the center at that level for good. So cycles that
// differ are read together.

import ./events { Cycle }
import ./settings { Settings }

// This many pieces make whole waves, if each wave has two, three, four or six.
const max_pieces = 12

// A cycle, which may be only a part of its wave.
data Piece { period: F64, low: F64, high: F64, mean: F64 }

fn Piece.new(cycle: Cycle) -> Piece {
  Piece { period: cycle.period, low: cycle.low, high: cycle.high, mean: cycle.mean }
}

// A center that was averaged over this many cycles.
pub type Estimate {
  pub readonly level: F64,
  pub readonly cycle_count: Size,

  // The latest cycles since the last gap.
  recent: List<Piece> = [],
}
  claim @recent.size <= max_pieces

pub fn Estimate.new(level: F64, cycle_count: Size) -> Estimate { Estimate { level, cycle_count } }

// The center of these cycles.
pub fn Estimate.of(cycles: [Cycle], settings: Settings) -> Estimate {
  pieces = cycles.map(cycle => Piece(cycle))
  var total = 0.0
  for group in pieces.chunks(max_pieces) {
    for piece in group { total += reading(piece, group, settings).level }
  }

  Estimate(total / F64(cycles.size), cycles.size)
}

// Moves the estimate toward the level that this cycle shows.
pub fn Estimate.add(edit self, cycle: Cycle, settings: Settings) {
  require settings.tracking_cycles > 0

  if @recent.size == max_pieces { _ = @recent.remove(0) }
  @recent.push(Piece(cycle))
  wave = reading(Piece(cycle), @recent, settings)

  // A spike may have put it above the wave, where the center couldn't follow.
  if wave.high <= @level + settings.dead_band { @level = cycle.center }

  count = min(@cycle_count + 1, settings.tracking_cycles)
  @cycle_count = Size.of(count) else panic("a stream has fewer than 2^56 cycles")
  @level += (wave.level - @level) / F64(count)
}

// After this, no cycle is read together with those so far.
pub fn Estimate.skip_gap(edit self) { @recent.clear() }

// A wave's mean or midrange, and its crest.
data Reading { level: F64, high: F64 }

// Reads the wave that one of a group of cycles belongs to.
fn reading(piece: Piece, group: [Piece], settings: Settings) -> Reading {
  is_whole = are_whole(group, settings.dead_band)
  high = if is_whole { piece.high } else { max(piece.high, recurring(group, other => other.high)) }
  level = if settings.center is :midrange {
    low = if is_whole { piece.low } else { min(piece.low, -recurring(group, other => -other.low)) }
    (low + high) / 2.0
  } else if is_whole {
    piece.mean
  } else {
    mean_over_time(group)
  }

  Reading { level, high }
}

// Whole waves keep their height from one to the next, and may drift, but don't go up and down.
fn are_whole(group: [Piece], dead_band: F64) -> Bool {
  var has_risen = false, has_fallen = false
  for at in 1..group.size {
    (low_step, high_step) = (group[at].low - group[at - 1].low, group[at].high - group[at - 1].high)
    if (high_step - low_step).abs() > dead_band { return false }
    if low_step > dead_band { has_risen = true }
    if low_step < -dead_band { has_fallen = true }
  }

  not (has_risen and has_fallen)
}

fn mean_over_time(group: [Piece]) -> F64 {
  longest = recurring(group, piece => piece.period)
  var total = 0.0, weights = 0.0
  for piece in group {
    weight = if piece.period < longest { piece.period } else { longest }
    total += weight * piece.mean
    weights += weight
  }

  total / weights
}

// The most that two of these cycles reach. A wave's pieces come again, but a spike or a pause
// doesn't, and shouldn't count for more than one cycle.
fn recurring(group: [Piece], value_of: fn(Piece) -> F64) -> F64 {
  var first = -F64.infinity(), second = -F64.infinity()
  for piece in group {
    value = value_of(piece)
    if value > first { (first, second) = (value, first) } else if value > second { second = value }
  }

  second
}
