// The center line, and the dead band around it. Only this module changes them.
//
// A tracked center starts out unknown, until the survey finds it. From then on, each cycle gives it
// a goal, and it moves there during the next one.

import ./estimate { Estimate }
import ./events { Cycle, Event }
import ./settings { Settings }

// The dead band, which includes its edges.
pub data Band { center: F64, reach: F64 }

pub fn Band.top(self) -> F64 { @center + @reach }

pub fn Band.bottom(self) -> F64 { @center - @reach }

pub spec fn Band.has(self, sample: F64) -> Bool { @bottom() <= sample <= @top() }

// What a center is based on.
// - unknown: nothing yet.
// - fixed: the settings, or a level that the survey is trying out. It never moves.
// - guessed: samples that had no whole cycle. It's only good until a loss or a `finish`.
// - found: whole cycles.
pub type Basis = unknown | fixed(F64) | guessed(Estimate) | found(Estimate)

pub type CenterLine {
  pub readonly band: Band,
  pub readonly basis: Basis,

  // The level that it has yet to move to in the open cycle.
  goal: F64? = none,
}
  claim if @basis is :unknown { @band.center.is_nan() and @goal is none }
  claim if @basis is :fixed(level) { identical(@band.center, level) and @goal is none }

pub fn CenterLine.new(take basis: Basis, dead_band: F64) -> CenterLine {
  center = match basis {
    :unknown => F64.nan()  // No sample can cross this.
    :fixed(level) => level
    :guessed(estimate) | :found(estimate) => estimate.level
  }

  CenterLine { band: Band { center, reach: dead_band }, basis }
}

pub fn CenterLine.reset(edit self, take basis: Basis) { self = CenterLine(basis, @band.reach) }

// Sets the goal for the cycle that starts where this cycle or gap ended.
pub fn CenterLine.aim(edit self, finished: Event, settings: Settings) {
  require settings.tracking_cycles > 0

  claim identical(@band, old @band)
  claim match old @basis {
    :guessed(_) => @basis is :guessed(_)
    :found(_) => @basis is :found(_)
    :unknown | :fixed(_) => identical(@basis, old @basis)
  }

  if edit @basis is :guessed(estimate) | :found(estimate) {
    if finished is :cycle(cycle) { estimate.add(cycle, settings) } else { estimate.skip_gap() }
    @goal = estimate.level
  }
}

// Moves toward the goal if the last of the open cycle's samples is the first crest about that, and
// returns whether it moved. If a trough comes first, it stays where it is, so that the next rise
// isn't missed. It moves only once in a cycle, since a center that followed each sample would
// ripple, and shift the crossings.
pub fn CenterLine.follow(edit self, samples: [F64]) -> Bool {
  goal = @goal else return false
  if not (samples.last() is some(latest) and latest > goal + @band.reach) { return false }
  @goal = none
  @band = moved_toward(@band, goal, samples) else return false
  true
}

// Goes back to where it was during the last cycle, because that has been dropped. Returns false,
// and stays where it is, unless it was found from whole cycles.
pub fn CenterLine.take_back(edit self, dropped: Cycle) -> Bool {
  :found(estimate) = @basis else return false
  @reset(:found(Estimate(dropped.center, estimate.cycle_count)))
  true
}

// Forgets a guess, which would skew the cycles of whatever comes next. Returns false if it wasn't
// one.
pub fn CenterLine.drop_guess(edit self) -> Bool {
  if @basis is not :guessed(_) { return false }
  @reset(:unknown)
  true
}

// Where the band goes, once a cycle has climbed above the goal's. It's none if the climb would have
// come down out of the moved band, since the cycle would then have a rise inside it.
fn moved_toward(band: Band, goal: F64, climb: [F64]) -> Band? {
  require climb.size > 0

  claim if result is some(moved) {
    identical(moved.reach, band.reach)
      and climb[climb.size - 1] > moved.top()
      and every at in 1..climb.size {
        if climb[at] < moved.bottom() { climb[at - 1] < moved.bottom() }
      }
  }

  // It stops short to keep any dip in the band. But a dip that's already on the edge would hold it
  // there for good, so it may pass that one.
  limit = (lowest_dip(climb) + band.reach).nextafter(-F64.infinity())
  moved = Band { ..band, center: if band.center < limit < goal { limit } else { goal } }
  for at in 1..climb.size {
    if climb[at] < moved.bottom() and not (climb[at - 1] < moved.bottom()) { return none }
  }

  if climb[climb.size - 1] > moved.top() { moved } else { none }
}

// The lowest sample that's under the one before it, or infinity if there's none.
fn lowest_dip(samples: [F64]) -> F64 {
  var lowest = F64.infinity()
  for at in 1..samples.size {
    if samples[at] < min(samples[at - 1], lowest) { lowest = samples[at] }
  }

  lowest
}

// Rounding can't put an edge of the band on the wrong side of its center.
pub proof fn surrounds_center(band: Band, sample: F64) {
  require 0.0 <= band.reach <= 1e100

  claim if sample > band.top() { sample > band.center }
  claim if sample < band.bottom() { sample < band.center }
}
