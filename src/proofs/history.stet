// Lemmas about a history, most of which say that what's true of it stays so as it grows.

part of history

pub proof fn keeps_last_readable(earlier: History, later: History, at: Int) {
  about later.extends(earlier), later.last_readable(at)

  require later.extends(earlier)
  decreases at

  claim if at < earlier.samples.size
      or (at == earlier.samples.size and later.breaks.has(at) == earlier.breaks.has(at)) {
    identical(later.last_readable(at), earlier.last_readable(at))
  }

  if at > 0 { keeps_last_readable(earlier, later, at - 1) }
}

proof fn still_follows_crest(
  earlier: History,
  later: History,
  from: Int,
  to: Int,
  deadline: Int,
  center: F64,
  settings: Settings,
) {
  about later.extends(earlier), earlier.follows_crest(from, to, deadline, center, settings)

  require later.extends(earlier), earlier.follows_crest(from, to, deadline, center, settings)

  claim later.follows_crest(from, to, deadline, center, settings)
}

pub proof fn cycle_stays_confirmed(
  earlier: History,
  later: History,
  cycle: Cycle,
  settings: Settings,
) {
  about later.extends(earlier), earlier.confirms_cycle(cycle, settings)

  require later.extends(earlier), earlier.confirms_cycle(cycle, settings)

  claim later.confirms_cycle(cycle, settings)

  still_crosses(earlier, later, cycle.end.sample, cycle.center, settings)
}

proof fn gap_stays_confirmed(
  earlier: History,
  later: History,
  gap: Gap,
  deadline: Int,
  settings: Settings,
) {
  about later.extends(earlier), earlier.confirms_gap(gap, deadline, settings)

  require later.extends(earlier), earlier.confirms_gap(gap, deadline, settings)

  claim later.confirms_gap(gap, deadline, settings)

  if settings.center is :fixed(level) {
    still_crosses(earlier, later, gap.end.sample, level, settings)
  }

  prove later.confirms_reason(gap, deadline)
  prove not later.hides_crossing(gap, deadline, settings)
}

pub proof fn stays_confirmed(earlier: History, later: History, event: Event, settings: Settings) {
  about later.extends(earlier), earlier.confirms(event, settings)

  require later.extends(earlier), earlier.confirms(event, settings)

  claim later.confirms(event, settings)

  if event is :cycle(cycle) { cycle_stays_confirmed(earlier, later, cycle, settings) }
  if event is :gap(gap) {
    prove every deadline: Int {
      every cycle: Cycle {
        if earlier.begins_with_stuck_cycle(gap, cycle, deadline, settings) {
          later.begins_with_stuck_cycle(gap, cycle, deadline, settings)
        }
      }
    }
  }
}

// About one center, the next cycle's trough would be below this one's band.
pub proof fn leaps_between(
  history: History,
  cycle: Cycle,
  next: Cycle,
  to: Int,
  settings: Settings,
) {
  require history.confirms_cycle(cycle, settings), history.confirms_cycle(next, settings)
  require next.start.sample == cycle.end.sample, next.end.sample <= to
  require next.low < next.center - settings.dead_band, history.stays_high(cycle, to, settings)

  claim settings.center is not :fixed(_)
}

pub proof fn still_stays_high(
  earlier: History,
  later: History,
  cycle: Cycle,
  to: Int,
  settings: Settings,
) {
  require later.extends(earlier), earlier.stays_high(cycle, to, settings)

  claim later.stays_high(cycle, to, settings)
}

proof fn still_crosses(earlier: History, later: History, at: Int, center: F64, settings: Settings) {
  require later.extends(earlier)

  claim if earlier.crosses_before(at, center, settings) {
    later.crosses_before(at, center, settings)
  }
}
