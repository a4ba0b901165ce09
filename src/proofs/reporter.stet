// The proof that a reporter's events are true: what holds of it between calls, and some lemmas.

part of reporter

// What holds between calls.
pub spec fn Reporter.is_valid(self) -> Bool {
  if not @cutter.is_valid() { return false }
  cycle = @pending else return true
  until = if @cutter.is_lost() {
    cycle.end.sample + @cutter.deadline + 1
  } else {
    @cutter.sample_count
  }

  identical(cycle.end, @cutter.start)
    and cycle.start.sample < cycle.end.sample
    and is_genuine(:cycle(cycle), @cutter.settings.dead_band, @cutter.patience)
    and (@cutter.has_stopped() or not @cutter.is_in_gap())
    and @cutter.history.confirms_cycle(cycle, @cutter.settings)
    and @cutter.history.stays_high(cycle, until, @cutter.settings)
}

// What's known of the pending cycle once the cutter has found this, whichever way it's reported.
proof fn judges_pending(before: Reporter, cutter: Cutter, found: Event?) {
  spec (was, history, settings) = (before.cutter, cutter.history, cutter.settings)

  require before.is_valid()
  require cutter.finds_truly(was, found), cutter.announces_losses(was, found)
  require if found is some(:cycle(next)) {
    was.sample_count >= next.end.sample and not was.is_in_gap()
  }

  claim if before.pending is some(cycle) { history.confirms_cycle(cycle, settings) }
  claim if before.pending is some(cycle) and was.is_lost() {
    history.stays_high(cycle, cycle.end.sample + was.deadline + 1, settings)
  }

  claim if before.pending is some(cycle)
      and not was.is_lost()
      and history.samples.get(was.sample_count) is some(sample) {
    if before.stays_high(sample) { history.stays_high(cycle, was.sample_count + 1, settings) }
  }

  claim if before.pending is some(cycle) and found is some(:cycle(_)) {
    history.confirms(:cycle(cycle), settings)
  }

  claim if before.pending is some(cycle) and was.is_lost() and found is some(:gap(gap)) {
    history.confirms(:gap(Gap { ..gap, start: cycle.start }), settings)
  }

  if before.pending is some(cycle) {
    cycle_stays_confirmed(was.history, history, cycle, settings)
    if found is some(:cycle(next)) {
      still_stays_high(was.history, history, cycle, was.sample_count, settings)
      leaps_between(history, cycle, next, was.sample_count, settings)
    }

    if was.is_lost() and found is some(:gap(gap)) {
      joined = Gap { ..gap, start: cycle.start }
      prove history.begins_with_stuck_cycle(joined, cycle, was.deadline, settings)
    }
  }
}

// Reporting a cycle that was kept, and then the next event, carries a true account on.
proof fn follows_on(
  before: Reporter,
  after: Reporter,
  reported: [Event],
  kept: Event?,
  next: Event?,
) {
  spec (was, now) = (before.cutter, after.cutter)
  spec middle = if kept is some(:cycle(cycle)) { cycle.end } else { before.start() }

  require identical(now.settings, was.settings), now.patience == was.patience
  require now.history.extends(was.history)
  require advances(kept, before.start(), middle), advances(next, middle, after.start())
  require kept is none or kept is some(:cycle(_))
  require after.bears_out(kept), after.bears_out(next)
  require (next is some(:lost(_))) == (now.is_lost() and not was.is_lost())
  require (next is some(:gap(gap)) and gap.reason != :partial)
    == (was.is_lost() and not now.is_lost())

  claim after.carries_on(before, reported, reported + listed(kept) + listed(next))

  added = listed(kept) + listed(next)
  prove after.follows(before, added)
  prove every earlier: Reporter {
    if before.follows(earlier, reported) { after.follows(earlier, reported + added) }
  } by {
    follows_join(earlier, before, after, reported, added)
  }
}

spec fn Reporter.bears_out(self, next: Event?) -> Bool {
  event = next else return true
  is_genuine(event, @cutter.settings.dead_band, @cutter.patience)
    and @cutter.history.confirms(event, @cutter.settings)
}

spec fn listed(next: Event?) -> [Event] {
  if next is some(event) { [event] } else { [] }
}

pub proof fn follows_join(
  earlier: Reporter,
  middle: Reporter,
  later: Reporter,
  first: [Event],
  rest: [Event],
) {
  require middle.follows(earlier, first), later.follows(middle, rest)
  require later.cutter.history.extends(middle.cutter.history)

  claim later.follows(earlier, first + rest)
}
