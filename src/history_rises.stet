// Says when a stretch of samples has a rise that should have ended it. That depends on the stretch,
// so there are three tests:
// - `has_rise` finds any rise. About a fixed center, none may be missed before a deadline.
// - `rises_again` leaves out a climb at the very start. A cycle starts on the last one's center, so
//   if a tracked center has moved up since, its first samples may be below its own band.
// - `has_swing` needs a crest first. A lost signal may come back with a jump, which is a rise, so
//   only a whole swing has to end its gap.

part of history

// Readable samples go from below the dead band to above it.
pub spec fn History.has_rise(self, from: Int, to: Int, center: F64, settings: Settings) -> Bool {
  0 <= from and to <= @samples.size and any crest in from..to {
    center + settings.dead_band < @samples[crest] <= 1e100
      and @climbs_from_trough(from, crest, center, settings)
  }
}

// One of these samples is a trough, and they're readable from there on.
pub spec fn History.climbs_from_trough(
  self,
  from: Int,
  to: Int,
  center: F64,
  settings: Settings,
) -> Bool {
  0 <= from and to <= @samples.size and any at in from..to {
    @samples[at] < center - settings.dead_band and @is_readable(at, to)
  }
}

// The signal comes down out of the dead band, and later goes above it.
pub spec fn History.rises_again(self, from: Int, to: Int, center: F64, settings: Settings) -> Bool {
  0 <= from and to <= @samples.size and any crest in from..to {
    @samples[crest] > center + settings.dead_band and @comes_below(from, crest, center, settings)
  }
}

// One of these samples is below the dead band, and the one before it isn't.
pub spec fn History.comes_below(self, from: Int, to: Int, center: F64, settings: Settings) -> Bool {
  bottom = center - settings.dead_band
  0 < from
    and to <= @samples.size
    and any at in from..to { @samples[at] < bottom and not (@samples[at - 1] < bottom) }
}

// Readable samples come up to a crest, and go through a trough to another, within `lost_after`.
pub spec fn History.has_swing(self, from: Int, to: Int, center: F64, settings: Settings) -> Bool {
  0 <= from and to <= @samples.size and any last in from..to {
    center + settings.dead_band < @samples[last]
      and @is_readable(last, last + 1)
      and any first in from..last {
        @is_recent_crest(first, last, center, settings)
          and @has_trough(first, last, center, settings)
      }
  }
}

// A swing that began at this sample could still end at the sample `now`.
pub spec fn History.is_recent_crest(
  self,
  at: Int,
  now: Int,
  center: F64,
  settings: Settings,
) -> Bool {
  at < now <= at + settings.patience() and @is_readable(at, now) and @comes_up(at, center, settings)
}

pub spec fn History.has_trough(self, from: Int, to: Int, center: F64, settings: Settings) -> Bool {
  0 <= from
    and to <= @samples.size
    and any at in from..to { @samples[at] < center - settings.dead_band }
}
