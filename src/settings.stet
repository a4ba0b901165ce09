// What a caller tells a meter about its signal.
//
// Two limits are counted in samples. The *patience* is `lost_after`. A cycle's *deadline* is the
// most samples that it may have, which is the patience unless a stall ratio and a pace shorten it.

import ./events { Cycle }

// A sample beyond this size is unreadable. It leaves room to add up squares in an F64.
pub const max_magnitude = 1e100

pub data Settings {
  // Samples per second.
  sample_rate: F64,

  // How far the signal must go below the center, and then above it, for a crossing to count. Make
  // it larger than the noise, and smaller than the weakest wave's amplitude.
  dead_band: F64,

  // The signal is lost if a cycle is still unfinished this many seconds after it began. A cycle
  // only finishes when the next rises out of the dead band, so allow 1.5 times the longest period.
  lost_after: F64,

  // A cycle is weak if its height, from trough to crest, is less than this. By default none is.
  weak_below: F64 = 0.0,

  center: Center = :mean,

  // After each cycle, a tracked center moves toward the wave's own by one part in this many.
  tracking_cycles: Int = 16,

  // A cycle has no lead unless the second channel's height is more than twice this. It defaults to
  // `dead_band`, so set it if the channels have different units.
  second_dead_band: F64? = none,

  // A cycle's pace is the longest period among this many cycles just before it.
  pace_cycles: Int = 4,

  // With this, a cycle that's still unfinished after this many times its pace is lost too.
  stall_ratio: F64? = none,

  // A run of at most this many unreadable samples, between two readable ones, is filled in with a
  // straight line. Keep it well under half of the shortest period, or the line may hide a swing.
  bridge_samples: Int = 0,
}

// What the center line follows. `midrange` is halfway between a cycle's extremes. It suits narrow
// pulses, whose mean is so near to their base that the dead band would cover it.
pub type Center = mean | midrange | fixed(F64)

// Names the setting that was refused.
pub type InvalidSetting =
  | sample_rate
  | dead_band
  | lost_after
  | weak_below
  | center
  | tracking_cycles
  | second_dead_band
  | pace_cycles
  | stall_ratio
  | bridge_samples

pub InvalidSetting is Shown {
  fn text(self) -> Text {
    match self {
      :sample_rate => "sample_rate must be from 1e-100 to 1e100"
      :dead_band => "dead_band must be from 0 to 1e100"
      :lost_after => "lost_after must last from 2 to 2^53 samples"
      :weak_below => "weak_below must be at least 0"
      :center => "a fixed center must be from -1e100 to 1e100"
      :tracking_cycles => "tracking_cycles must be at least 1"
      :second_dead_band => "second_dead_band must be from 0 to 1e100"
      :pace_cycles => "pace_cycles must be from 1 to 64"
      :stall_ratio => "stall_ratio must be above 1, and at most 1000"
      :bridge_samples => "bridge_samples must be at least 0, and fewer samples than lost_after"
    }
  }
}

// Beyond this, an F64 can't tell one sample's time from the next.
const max_patience = 1 << 53

// `lost_after` in whole samples, which is the most that a cycle can hold.
internal type Patience = Int where 2 <= it <= max_patience

internal fn Settings.checked_patience(self) -> Patience fails InvalidSetting {
  (@lost_after * @sample_rate).round().to_int(2, max_patience) else fail :lost_after
}

internal fn Settings.seconds(self, intervals: F64) -> F64 { intervals / @sample_rate }

internal fn Settings.validate(self) fails InvalidSetting {
  if not (1.0 / max_magnitude <= @sample_rate <= max_magnitude) { fail :sample_rate }
  if not (0.0 <= @dead_band <= max_magnitude) { fail :dead_band }
  patience = @checked_patience()
  if not (@weak_below >= 0.0) { fail :weak_below }
  if @center is :fixed(level) and not is_readable(level) { fail :center }
  if @tracking_cycles < 1 { fail :tracking_cycles }
  if @second_dead_band is some(reach) and not (0.0 <= reach <= max_magnitude) {
    fail :second_dead_band
  }

  if not (1 <= @pace_cycles <= 64) { fail :pace_cycles }
  if @stall_ratio is some(ratio) and not (1.0 < ratio <= 1000.0) { fail :stall_ratio }
  if not (0 <= @bridge_samples < patience) { fail :bridge_samples }
}

// False for a NaN or an infinity too.
pub fn is_readable(sample: F64) -> Bool { -max_magnitude <= sample <= max_magnitude }

// The settings that have to be accepted. No others may be.
pub spec fn Settings.is_valid(self) -> Bool {
  1e-100 <= @sample_rate <= 1e100
    and 0.0 <= @dead_band <= 1e100
    and 2 <= @patience() <= 1 << 53
    and @weak_below >= 0.0
    and (if @center is :fixed(level) { -1e100 <= level <= 1e100 } else { true })
    and @tracking_cycles >= 1
    and 0.0 <= (@second_dead_band else 0.0) <= 1e100
    and 1 <= @pace_cycles <= 64
    and (if @stall_ratio is some(ratio) { 1.0 < ratio <= 1000.0 } else { true })
    and 0 <= @bridge_samples < @patience()
}

// `lost_after`, rounded to whole samples.
pub spec fn Settings.patience(self) -> Int { (@lost_after * @sample_rate).round().to_int() else 0 }

// A cycle's deadline in samples, if its pace is this many sample intervals, or it has none.
pub spec fn Settings.deadline(self, pace: F64?) -> Int {
  opaque

  ratio = @stall_ratio else return @patience()
  length = pace else return @patience()
  max(2, min((ratio * length).round().to_int_clamped(), @patience()))
}

// The soonest that any pace could make a deadline.
pub spec fn Settings.least_deadline(self) -> Int {
  if @stall_ratio is none { @patience() } else { 2 }
}

// The cycle has no more samples than its pace allows.
pub spec fn Settings.allows(self, cycle: Cycle) -> Bool {
  opaque

  pace = cycle.pace else return true
  any length: F64 {
    identical(length / @sample_rate, pace)
      and cycle.end.sample - cycle.start.sample <= @deadline(length)
  }
}
