// Remembers how long the latest cycles took. Lengths here are in sample intervals.

import ./events { Cycle }
import ./settings { Patience, Settings }

pub type Pace {
  // The latest cycles since the last gap, oldest first.
  pub readonly lengths: List<F64> = [],

  // The longest of them, once there are enough to set a pace.
  pub readonly longest: F64? = none,
}

pub fn Pace.new() -> Pace { Pace {} }

// Adds a cycle, and keeps only the latest `count`.
pub fn Pace.add(edit self, length: F64, count: Int) {
  require count > 0

  @lengths.push(length)
  @lengths.remove_range(0, max(@lengths.size - count, 0))
  @longest = if @lengths.size == count { @lengths.max() } else { none }
}

// How many samples the next cycle may have. It's worked out in samples, since a trip through
// seconds could round an exact half down.
pub fn Pace.deadline(self, settings: Settings, patience: Patience) -> Patience {
  claim result <= patience
  claim if patience == settings.patience() {
    settings.least_deadline() <= result == settings.deadline(@longest)
  }

  if settings.stall_ratio is some(ratio) and @longest is some(length) {
    (ratio * length).round().to_int_clamped(2, patience)
  } else {
    patience
  }
}

pub fn Pace.clear(edit self) {
  @lengths.clear()
  @longest = none
}

pub spec fn Pace.is_clear(self) -> Bool { @lengths.size == 0 and @longest is none }

// The cycle had the earlier pace, and this is that with the cycle's own period added.
pub spec fn Pace.follows(self, earlier: Pace, cycle: Cycle, settings: Settings) -> Bool {
  opaque

  latest = @lengths.last() else return false
  kept = min(earlier.lengths.size, settings.pace_cycles - 1)
  kept >= 0
    and identical(@lengths, earlier.lengths[earlier.lengths.size - kept..] + [latest])
    and identical(cycle.period, latest / settings.sample_rate)
    and identical(cycle.pace, earlier.longest.map(length => length / settings.sample_rate))
    and match @longest {
      none => @lengths.size < settings.pace_cycles
      some(longest) => @lengths.size == settings.pace_cycles
        and (any length in @lengths { identical(length, longest) })
        and (every length in @lengths { not (length > longest) })
    }
}
