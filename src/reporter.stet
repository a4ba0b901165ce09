// Reports what a cutter finds, except for a cycle that ends where the signal sticks high.
//
// The jump to such a level looks like any other rise. Only what follows tells them apart, so each
// cycle waits until the signal comes down again.

import ./cutter { Cutter, Estimate, is_genuine }
import ./events { Boundary, Cycle, Event, Gap, tiles }
import ./settings { is_readable }

pub type Reporter {
  pub readonly cutter: Cutter,

  // The last cycle, if the signal has stayed above its dead band since. Once the signal is lost
  // there, this is the first part of the stopped gap.
  pub readonly pending: Cycle? = none,
}

pub fn Reporter.new(take cutter: Cutter) -> Reporter { Reporter { cutter } }

// Everything before this has been reported.
pub fn Reporter.start(self) -> Boundary { @pending?.start else @cutter.start }

pub fn Reporter.recenter(edit self, estimate: Estimate?) {
  proved require @cutter.is_valid() and @cutter.is_in_gap()

  @cutter.recenter(estimate)
}

pub fn Reporter.push(edit self, sample: F64, second: F64, edit reported: List<Event>) {
  proved require @cutter.is_valid()

  // A tracked center has moved since the cycle's rise, perhaps past the level where it has stuck.
  if @pending is some(cycle)
      and not (is_readable(sample) and sample > cycle.center + @cutter.settings.dead_band) {
    @keep_pending(edit reported)
  }

  event = @cutter.push(sample, second) else return
  if event is :lost(_) and @pending is some(dropped) { @cutter.untrack(dropped, sample) }
  @pass_on(event, edit reported)
}

// Reports all that's left. No cycle will span this point.
pub fn Reporter.finish(edit self, edit reported: List<Event>) {
  proved require @cutter.is_valid()

  @keep_pending(edit reported)
  if @cutter.finish() is some(event) { @pass_on(event, edit reported) }
}

// Reports any pending cycle, unless the signal was lost first.
fn Reporter.keep_pending(edit self, edit reported: List<Event>) {
  if not @cutter.is_lost() and @pending.take() is some(cycle) { reported.push(:cycle(cycle)) }
}

fn Reporter.pass_on(edit self, event: Event, edit reported: List<Event>) {
  match event {
    :cycle(cycle) => {
      // If a tracked center leaps, a whole cycle may stay above the last one's band.
      @keep_pending(edit reported)
      @pending = cycle
    }
    :gap(gap) => reported.push(:gap(Gap { ..gap, start: @pending.take()?.start else gap.start }))
    :lost(_) => reported.push(event)
  }
}

// How many losses have been announced, but have no gap yet.
spec fn Reporter.open_losses(self) -> Int {
  if @cutter.is_lost() { 1 } else { 0 }
}

pub spec fn Reporter.is_new(self) -> Bool {
  identical(@start(), Boundary { sample: 0, time: 0.0 }) and not @cutter.is_lost()
}

// These events are a true account of what has happened since the reporter was `earlier`.
pub spec fn Reporter.follows(self, earlier: Reporter, reported: [Event]) -> Bool {
  opaque

  identical(@cutter.settings, earlier.cutter.settings)
    and @cutter.patience == earlier.cutter.patience
    and tiles(reported, earlier.start(), @start())
    and (every event in reported {
      is_genuine(event, @cutter.settings.dead_band, @cutter.patience)
    })
    and (every event in reported { @cutter.history.confirms(event, @cutter.settings) })
    and (earlier.cutter.is_lost()
      or not @cutter.is_lost()
      or any event in reported { event is :lost(_) })
    and earlier.open_losses() + reported.count(event => event is :lost(_))
      == reported.count(event => event is :gap(gap) and gap.reason != :partial) + @open_losses()
}

pub proof fn follows_join(
  earlier: Reporter,
  middle: Reporter,
  later: Reporter,
  first: [Event],
  rest: [Event],
) {
  require middle.follows(earlier, first), later.follows(middle, rest)
  require later.cutter.history.extends(middle.cutter.history)

  claim later.follows(earlier, first + rest)
}
