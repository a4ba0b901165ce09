// Decides where a tracked center should be, and how much of the way there a cycle lets it go.

import ./events { Cycle }
import ./settings { Settings }
import ./trigger { Band }

// A center that was averaged over this many cycles. With no cycles, it's a guess.
pub data Estimate { level: F64, cycle_count: Size }

// Moves the estimate toward this cycle's own level.
pub fn Estimate.add(edit self, cycle: Cycle, settings: Settings) {
  require settings.tracking_cycles > 0

  // A spike may have put it above the wave, where the center couldn't follow.
  if cycle.high <= @level + settings.dead_band { @level = cycle.center }

  count = min(@cycle_count + 1, settings.tracking_cycles)
  @cycle_count = Size.of(count) else panic("a stream has fewer than 2^56 cycles")
  @level += (settings.center.level_of(cycle) - @level) / F64(count)
}

// Where the band goes, once a cycle has climbed above the goal's. Those samples then mustn't have a
// trough after coming down, or the cycle would have a rise inside it.
pub fn moved_toward(band: Band, goal: F64, climb: [F64]) -> Band? {
  require climb.size > 0

  claim if result is some(moved) {
    identical(moved.reach, band.reach)
      and climb[climb.size - 1] > moved.top()
      and every at in 1..climb.size {
        if climb[at] < moved.bottom() { climb[at - 1] < moved.bottom() }
      }
  }

  // It stops short to keep any dip in the band. But a dip that's already on the edge would hold it
  // there for good, so it may pass that one.
  limit = (lowest_dip(climb) + band.reach).nextafter(-F64.infinity())
  moved = Band { ..band, center: if band.center < limit < goal { limit } else { goal } }
  for at in 1..climb.size {
    if climb[at] < moved.bottom() and not (climb[at - 1] < moved.bottom()) { return none }
  }

  if climb[climb.size - 1] > moved.top() { moved } else { none }
}

// The lowest sample that's under the one before it, or infinity if there's none.
fn lowest_dip(samples: [F64]) -> F64 {
  var lowest = F64.infinity()
  for at in 1..samples.size {
    if samples[at] < min(samples[at - 1], lowest) { lowest = samples[at] }
  }

  lowest
}
