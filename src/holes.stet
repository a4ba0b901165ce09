// Says which samples are filled in, and with what. Only claims use this, and it calls no code.

import ./events { Cycle }
import ./history { History }

// Just the holes of at most `limit` samples that have two sides are filled, each along its line.
pub spec fn is_filling(filled: [F64], given: History, limit: Int) -> Bool {
  opaque

  samples = given.samples
  filled.size == samples.size
    and (every before in 0..samples.size {
      every after in 0..samples.size {
        if is_short_hole(given, before, after, limit) {
          every at in before + 1..after {
            is_on_line(filled[at], samples[before], samples[after], at - before, after - before)
          }
        }
      }
    })
    and (every at in 0..samples.size {
      identical(filled[at], samples[at]) or is_in_short_hole(given, at, limit)
    })
}

pub spec fn is_in_short_hole(given: History, at: Int, limit: Int) -> Bool {
  any before in 0..at {
    any after in at + 1..given.samples.size { is_short_hole(given, before, after, limit) }
  }
}

// These two samples are readable, and the few between them aren't.
pub spec fn is_short_hole(given: History, before: Int, after: Int, limit: Int) -> Bool {
  is_open_hole(given, before, after, limit)
    and after < given.samples.size
    and -1e100 <= given.samples[after] <= 1e100
}

// A readable sample at `after` would make this a short hole. No hole is filled across a break.
pub spec fn is_open_hole(given: History, before: Int, after: Int, limit: Int) -> Bool {
  0 <= before < after <= given.samples.size
    and after - before - 1 <= limit
    and -1e100 <= given.samples[before] <= 1e100
    and is_missing(given, before + 1, after)
    and (every position in given.breaks { position <= before or after < position })
}

// None of these samples is readable.
pub spec fn is_missing(given: History, from: Int, to: Int) -> Bool {
  0 <= from
    and to <= given.samples.size
    and every at in from..to { not (-1e100 <= given.samples[at] <= 1e100) }
}

// The level is between the line's ends, and unless rounding would take it outside them, it's this
// many of the equal steps along.
pub spec fn is_on_line(level: F64, from: F64, to: F64, step: Int, steps: Int) -> Bool {
  opaque

  exact = from + (to - from) * F64(step) / F64(steps)
  is_between(level, from, to) and if is_between(exact, from, to) { level == exact }
}

pub spec fn is_between(level: F64, from: F64, to: F64) -> Bool {
  from <= level <= to or to <= level <= from
}

// The cycle has a sample from a run of more than `limit` unreadable ones.
pub spec fn has_long_hole(cycle: Cycle, given: History, limit: Int) -> Bool {
  any at in cycle.start.sample..cycle.end.sample {
    any from in at - limit..=at { is_missing(given, from, from + limit + 1) }
  }
}

// With a limit of 0, or with no holes, the samples are as they were given.
pub proof fn nothing_to_fill(filled: [F64], given: History, limit: Int) {
  require is_filling(filled, given, limit)

  claim if limit == 0 or given.is_readable(0, given.samples.size) {
    identical(filled, given.samples)
  }
}
