// Reports what a cutter finds, except for a cycle that ends where the signal sticks high.
//
// The jump to such a level looks like any other rise. Only what follows tells them apart, so each
// cycle waits until the signal comes down again.

import ./center_line { Basis }
import ./cutter { Cutter }
import ./events { Boundary, Cycle, Event, Gap, advances, is_genuine, tiles }
import ./history { cycle_stays_confirmed, leaps_between, still_stays_high }
import ./settings { is_readable }

pub type Reporter {
  pub readonly cutter: Cutter,

  // The last cycle, if the signal has stayed above its dead band since. Once the signal is lost
  // there, this is the first part of the stopped gap.
  pub readonly pending: Cycle? = none,
}

pub fn Reporter.new(take cutter: Cutter) -> Reporter { Reporter { cutter } }

// Everything before this has been reported.
pub fn Reporter.start(self) -> Boundary { @pending?.start else @cutter.start }

pub fn Reporter.recenter(edit self, take basis: Basis) {
  proved require @is_valid() and @cutter.needs_center()

  claim @is_valid()

  @cutter.recenter(basis)
}

// It runs for each sample, and a call would cost a tenth of the time.
pub inline fn Reporter.push(
  edit self,
  sample: F64,
  second: F64,
  is_filled: Bool,
  edit reported: List<Event>,
) {
  proved require @is_valid()

  claim @is_valid() and @cutter.sample_count == old @cutter.sample_count + 1
  claim if not @cutter.is_lost() { @cutter.has_center() == (old @cutter).has_center() }
  claim identical(@cutter.history, (old @cutter.history).with_samples([sample]))
  claim @carries_on(old self, old reported, reported)

  // Without this step, the proof needs a long search.
  prove if not @cutter.is_lost() and @pending is some(cycle) {
    @cutter.history.stays_high(cycle, @cutter.sample_count, @cutter.settings)
  }

  // A tracked center has moved since the cycle's rise, perhaps past the level where it has stuck.
  is_down = @pending is some(cycle)
    and not (is_readable(sample) and sample > cycle.center + @cutter.settings.dead_band)
  if is_down and @keep_pending() is some(event) { reported.push(event) }
  spec (middle, so_far) = (@start(), reported)

  if @cutter.push(sample, second, is_filled) is some(found) {
    // Without this step, the proof needs a long search.
    prove if found is :cycle(next) { @cutter.history.confirms_cycle(next, @cutter.settings) }

    if found is :lost(_) and @pending is some(dropped) { @cutter.untrack(dropped) }
    if @report_for(found) is some(event) { reported.push(event) }
  }

  spec kept = so_far.get((old reported).size)
  spec passed = reported.get(so_far.size)
  proof {
    if (old self).pending is some(cycle) {
      cycle_stays_confirmed(old @cutter.history, @cutter.history, cycle, @cutter.settings)
      if kept is not none { prove @cutter.history.comes_down(cycle, @cutter.settings) }
      if passed is some(:cycle(_)) and @pending is some(next) {
        // Without this step, the proof needs a long search.
        still_stays_high(
          old @cutter.history,
          @cutter.history,
          cycle,
          old @cutter.sample_count,
          @cutter.settings,
        )
        leaps_between(@cutter.history, cycle, next, old @cutter.sample_count, @cutter.settings)
      }

      if kept is none and passed is some(:gap(gap)) {
        prove @cutter.history.begins_with_stuck_cycle(
          gap,
          cycle,
          old @cutter.deadline,
          @cutter.settings,
        )
      }
    }

    follows_on(old self, self, old reported, kept, middle, passed)
  }
}

// Reports all that's left. No cycle will span this point.
pub fn Reporter.finish(edit self, edit reported: List<Event>) {
  proved require @is_valid()

  claim @is_valid() and @cutter.sample_count == old @cutter.sample_count
  claim identical(@cutter.history, (old @cutter.history).with_break())
  claim not @cutter.is_lost() and @start().sample == @cutter.sample_count

  claim @carries_on(old self, old reported, reported)

  kept = @keep_pending()
  spec middle = @start()

  passed = if @cutter.finish() is some(found) { @report_for(found) } else { none }
  proof {
    if (old self).pending is some(cycle) {
      cycle_stays_confirmed(old @cutter.history, @cutter.history, cycle, @cutter.settings)
      if kept is none and passed is some(:gap(gap)) {
        prove @cutter.history.begins_with_stuck_cycle(
          gap,
          cycle,
          old @cutter.deadline,
          @cutter.settings,
        )
      }
    }

    follows_on(old self, self, reported, kept, middle, passed)
  }

  if kept is some(event) { reported.push(event) }
  if passed is some(event) { reported.push(event) }
}

// Gives up any pending cycle to be reported, unless the signal was lost first.
fn Reporter.keep_pending(edit self) -> Event? {
  if @cutter.is_lost() { none } else { :cycle(try @pending.take()) }
}

// What to report now, for what the cutter has found.
fn Reporter.report_for(edit self, found: Event) -> Event? {
  match found {
    :cycle(cycle) => {
      // If a tracked center leaps, a whole cycle may stay above the last one's band.
      kept = @keep_pending()
      @pending = cycle
      kept
    }
    :gap(gap) => :gap(Gap { ..gap, start: @pending.take()?.start else gap.start })
    :lost(_) => found
  }
}

// What holds between calls.
pub spec fn Reporter.is_valid(self) -> Bool {
  if not @cutter.is_valid() { return false }
  cycle = @pending else return true
  until = if @cutter.is_lost() {
    cycle.end.sample + @cutter.deadline + 1
  } else {
    @cutter.sample_count
  }

  identical(cycle.end, @cutter.start)
    and cycle.start.sample < cycle.end.sample
    and is_genuine(:cycle(cycle), @cutter.settings.dead_band, @cutter.patience)
    and (@cutter.has_stopped() or not @cutter.is_in_gap())
    and @cutter.history.confirms_cycle(cycle, @cutter.settings)
    and @cutter.history.stays_high(cycle, until, @cutter.settings)
}

// How many losses have been announced, but have no gap yet.
spec fn Reporter.open_losses(self) -> Int {
  if @cutter.is_lost() { 1 } else { 0 }
}

pub spec fn Reporter.is_new(self) -> Bool {
  identical(@start(), Boundary { sample: 0, time: 0.0 }) and not @cutter.is_lost()
}

// These events are a true account of what has happened since the reporter was `earlier`.
pub spec fn Reporter.follows(self, earlier: Reporter, reported: [Event]) -> Bool {
  opaque

  identical(@cutter.settings, earlier.cutter.settings)
    and @cutter.patience == earlier.cutter.patience
    and tiles(reported, earlier.start(), @start())
    and (every event in reported {
      is_genuine(event, @cutter.settings.dead_band, @cutter.patience)
    })
    and (every event in reported { @cutter.history.confirms(event, @cutter.settings) })
    and (earlier.cutter.is_lost()
      or not @cutter.is_lost()
      or any event in reported { event is :lost(_) })
    and earlier.open_losses() + reported.count(event => event is :lost(_))
      == reported.count(event => event is :gap(gap) and gap.reason != :partial) + @open_losses()
}

// Whatever the events `until_then` were a true account of, `reported` is one that's up to date.
pub spec fn Reporter.carries_on(
  self,
  before: Reporter,
  until_then: [Event],
  reported: [Event],
) -> Bool {
  every earlier: Reporter {
    if before.follows(earlier, until_then) { @follows(earlier, reported) }
  }
}

// `kept` leads to the boundary `middle`, and `passed` leads on from there.
proof fn follows_on(
  before: Reporter,
  after: Reporter,
  reported: [Event],
  kept: Event?,
  middle: Boundary,
  passed: Event?,
) {
  spec (was, now) = (before.cutter, after.cutter)

  require identical(now.settings, was.settings), now.patience == was.patience
  require now.history.extends(was.history)
  require advances(kept, before.start(), middle), advances(passed, middle, after.start())
  require kept is none or kept is some(:cycle(_))
  require after.bears_out(kept), after.bears_out(passed)
  require (passed is some(:lost(_))) == (now.is_lost() and not was.is_lost())
  require (passed is some(:gap(gap)) and gap.reason != :partial)
    == (was.is_lost() and not now.is_lost())

  claim after.carries_on(before, reported, reported + listed(kept) + listed(passed))

  added = listed(kept) + listed(passed)
  prove after.follows(before, added)
  prove every earlier: Reporter {
    if before.follows(earlier, reported) { after.follows(earlier, reported + added) }
  } by {
    follows_join(earlier, before, after, reported, added)
  }
}

spec fn Reporter.bears_out(self, next: Event?) -> Bool {
  event = next else return true
  is_genuine(event, @cutter.settings.dead_band, @cutter.patience)
    and @cutter.history.confirms(event, @cutter.settings)
}

spec fn listed(next: Event?) -> [Event] {
  if next is some(event) { [event] } else { [] }
}

pub proof fn follows_join(
  earlier: Reporter,
  middle: Reporter,
  later: Reporter,
  first: [Event],
  rest: [Event],
) {
  require middle.follows(earlier, first), later.follows(middle, rest)
  require later.cutter.history.extends(middle.cutter.history)

  claim later.follows(earlier, first + rest)
}
