// What a meter reports. Times are in seconds, and the first sample is number 0, at time 0.

// Where one cycle or gap ends and the next starts.
pub data Boundary {
  // The number of the first sample that belongs to what starts here.
  sample: Size,

  // At a crossing, this is before that sample's time, and no earlier than the previous sample's.
  time: F64,
}

// A wave from one upward crossing to the next. It has the samples `start.sample..end.sample`.
pub data Cycle {
  start: Boundary,
  end: Boundary,
  period: F64,

  // The longest period among the `pace_cycles` cycles just before this one. It's none unless there
  // have been that many since the last gap.
  pace: F64? = none,

  // The level of the center line during this cycle.
  center: F64,

  // The lowest and highest samples.
  low: F64,
  high: F64,
  mean: F64,

  // The effective value, measured from zero.
  rms: F64,

  // The effective value measured from the cycle's mean, which leaves out any offset.
  ac_rms: F64,

  // The share of the period that came before the cycle's fall through the dead band, from 0 to 1.
  duty: F64,

  // Whether its height is less than the settings' `weak_below`.
  is_weak: Bool,

  // It's none without a second channel, or if that has an unfilled hole in or next to the cycle.
  second: Comparison?,

  // How many of its samples in the first channel were filled in.
  bridged: Size = 0,
}

// From trough to crest.
pub fn Cycle.height(self) -> F64 { @high - @low }

pub fn Cycle.frequency(self) -> F64 { 1.0 / @period }

pub fn Cycle.time_above(self) -> F64 { @duty * @period }

// The second channel, over one cycle of the first.
pub data Comparison {
  // The second channel's own effective value, measured from zero.
  rms: F64,

  // The average of the two channels' product. For volts and amperes, that's the real power.
  mean_product: F64,

  // It's none if the second channel is only a ripple, or either has next to no fundamental.
  lead: Lead?,
}

// How far the first channel's fundamental is ahead of the second's. It's negative if it's behind.
pub data Lead {
  time: F64,

  // From -180 to 180.
  degrees: F64,
}

// Why a gap isn't a cycle. If a signal is lost in both ways, the first is given.
// - partial: the samples began or ended partway through a cycle.
// - stopped: no cycle finished in time. If the signal stuck high, the gap has the cycle before too.
// - unreadable: a sample was a NaN, an infinity, or beyond `max_magnitude`, and wasn't filled.
pub type GapReason = partial | stopped | unreadable

// The samples `start.sample..end.sample`, which belong to no cycle.
pub data Gap { start: Boundary, end: Boundary, reason: GapReason }

// `lost` has the time at which a loss was noticed. It comes at once, unless samples are being held
// to find the center or the end of a hole. The gap that covers it follows when its end is known.
pub type Event = cycle(Cycle) | gap(Gap) | lost(F64)

// A cycle leaves the dead band on both sides, so it's no ripple. Any stretch that outlasts
// `lost_after` is reported as a loss, and never as a cycle or a part of one.
pub spec fn is_genuine(event: Event, dead_band: F64, patience: Int) -> Bool {
  match event {
    :cycle(Cycle { start, end, center, low, high, .. }) => low < center - dead_band
      and high > center + dead_band
      and end.sample - start.sample <= patience
    :gap(Gap { start, end, reason }) => reason != :partial or end.sample - start.sample <= patience
    :lost(_) => true
  }
}

// The boundary moves only across a cycle or a gap that's returned.
pub spec fn advances(event: Event?, from: Boundary, to: Boundary) -> Bool {
  match event {
    some(:cycle(Cycle { start, end, .. })) | some(:gap(Gap { start, end, .. })) =>
      identical(start, from) and start.sample < end.sample and identical(end, to)
    some(:lost(_)) | none => identical(from, to)
  }
}

// The cycles and gaps lead from one boundary to the other. Each has at least one sample, and starts
// exactly where the one before it ended, so each sample on the way is in just one of them.
pub spec fn tiles(reported: [Event], from: Boundary, to: Boundary) -> Bool {
  last = reported.last() else return identical(from, to)
  earlier = reported[..reported.size - 1]
  match last {
    :cycle(Cycle { start, end, .. }) | :gap(Gap { start, end, .. }) =>
      tiles(earlier, from, start) and start.sample < end.sample and identical(end, to)
    :lost(_) => tiles(earlier, from, to)
  }
}

pub proof fn tiles_join(
  first: [Event],
  rest: [Event],
  from: Boundary,
  middle: Boundary,
  to: Boundary,
) {
  about tiles(first, from, middle), tiles(rest, middle, to)

  require tiles(first, from, middle), tiles(rest, middle, to)

  claim tiles(first + rest, from, to)
}
