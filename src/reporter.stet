// Reports what a cutter finds, except for a cycle that ends where the signal sticks high.
//
// The jump to such a level looks like any other rise. Only what follows tells them apart, so each
// cycle waits until the signal comes down again.

part proofs/reporter

import ./center_line { Basis }
import ./cutter { Cutter }
import ./events { Boundary, Cycle, Event, Gap, advances, is_genuine, tiles }
import ./history { cycle_stays_confirmed, leaps_between, still_stays_high }
import ./settings { is_readable }

pub type Reporter {
  pub readonly cutter: Cutter,

  // The last cycle, if the signal has stayed above its dead band since. Once the signal is lost
  // there, this is the first part of the stopped gap.
  pub readonly pending: Cycle? = none,
}

pub fn Reporter.new(take cutter: Cutter) -> Reporter { Reporter { cutter } }

// Everything before this has been reported.
pub fn Reporter.start(self) -> Boundary { @pending?.start else @cutter.start }

pub fn Reporter.recenter(edit self, take basis: Basis) {
  proved require @is_valid() and @cutter.needs_center()

  claim @is_valid()

  @cutter.recenter(basis)
}

// Takes the next sample, and adds what it completes to `reported`. It's inline for speed.
pub inline fn Reporter.push(
  edit self,
  sample: F64,
  second: F64,
  is_filled: Bool,
  edit reported: List<Event>,
) {
  proved require @is_valid()

  claim @is_valid() and @cutter.sample_count == old @cutter.sample_count + 1
  claim if not ((old @cutter).has_guess() and @cutter.is_lost()) {
    @cutter.has_center() == (old @cutter).has_center()
  }

  claim identical(@cutter.history, (old @cutter.history).with_samples([sample]))
  claim @carries_on(old self, old reported, reported)

  kept = if @stays_high(sample) { none } else { @keep_pending() }
  if kept is some(event) { reported.push(event) }

  found = @cutter.push(sample, second, is_filled)
  proof judges_pending(old self, @cutter, found)
  if found is some(:lost(_)) and @pending is some(dropped) { @cutter.untrack(dropped) }
  next = @report_for(found)
  if next is some(event) { reported.push(event) }
  proof follows_on(old self, self, old reported, kept, next)
}

// Reports all that's left. No cycle will span this point.
pub fn Reporter.finish(edit self, edit reported: List<Event>) {
  proved require @is_valid()

  claim @is_valid() and @cutter.sample_count == old @cutter.sample_count
  claim identical(@cutter.history, (old @cutter.history).with_break())
  claim not @cutter.is_lost() and @start().sample == @cutter.sample_count
  claim @carries_on(old self, old reported, reported)

  kept = @keep_pending()
  if kept is some(event) { reported.push(event) }

  found = @cutter.finish()
  proof judges_pending(old self, @cutter, found)
  next = @report_for(found)
  if next is some(event) { reported.push(event) }
  proof follows_on(old self, self, old reported, kept, next)
}

// Whether this sample is above the pending cycle's own band. A tracked center has moved since that
// cycle's rise, perhaps past the level where the signal has stuck.
fn Reporter.stays_high(self, sample: F64) -> Bool {
  @pending is some(cycle)
    and is_readable(sample)
    and sample > cycle.center + @cutter.settings.dead_band
}

// Gives up any pending cycle to be reported, unless the signal was lost first.
fn Reporter.keep_pending(edit self) -> Event? {
  if @cutter.is_lost() { none } else { :cycle(try @pending.take()) }
}

// What to report now, for what the cutter has found.
fn Reporter.report_for(edit self, found: Event?) -> Event? {
  match try found {
    :cycle(cycle) => {
      // If a tracked center leaps, a whole cycle may stay above the last one's band.
      kept = @keep_pending()
      @pending = cycle
      kept
    }
    :gap(gap) => :gap(Gap { ..gap, start: @pending.take()?.start else gap.start })
    :lost(_) => found
  }
}

// How many losses have been announced, but have no gap yet.
spec fn Reporter.open_losses(self) -> Int {
  if @cutter.is_lost() { 1 } else { 0 }
}

pub spec fn Reporter.is_new(self) -> Bool {
  identical(@start(), Boundary { sample: 0, time: 0.0 }) and not @cutter.is_lost()
}

// These events are a true account of what has happened since the reporter was `earlier`.
pub spec fn Reporter.follows(self, earlier: Reporter, reported: [Event]) -> Bool {
  opaque

  identical(@cutter.settings, earlier.cutter.settings)
    and @cutter.patience == earlier.cutter.patience
    and tiles(reported, earlier.start(), @start())
    and (every event in reported {
      is_genuine(event, @cutter.settings.dead_band, @cutter.patience)
    })
    and (every event in reported { @cutter.history.confirms(event, @cutter.settings) })
    and (earlier.cutter.is_lost()
      or not @cutter.is_lost()
      or any event in reported { event is :lost(_) })
    and earlier.open_losses() + reported.count(event => event is :lost(_))
      == reported.count(event => event is :gap(gap) and gap.reason != :partial) + @open_losses()
}

// Whatever the events `until_then` were a true account of, `reported` is one that's up to date.
pub spec fn Reporter.carries_on(
  self,
  before: Reporter,
  until_then: [Event],
  reported: [Event],
) -> Bool {
  every earlier: Reporter {
    if before.follows(earlier, until_then) { @follows(earlier, reported) }
  }
}
