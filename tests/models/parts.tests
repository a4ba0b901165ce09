// The rules that more than one slow model needs. Each is worked out plainly from the samples, and
// calls nothing of the package's.

import cycles { Cycle, Settings }
import random

// These samples, with each hole of at most `limit` filled in.
pub fn filled_in(samples: [F64], limit: Int) -> List<F64> {
  List.filled_by(samples.size, at => {
    before =
      samples[..at + 1].find_last_where(value => value.abs() <= 1e100) else return samples[at]
    after = at + (samples[at..].find_where(value => value.abs() <= 1e100) else return samples[at])
    if before == after or after - before - 1 > limit { return samples[at] }
    samples[before] + (samples[after] - samples[before]) * F64(at - before) / F64(after - before)
  })
}

// How many of a cycle's samples were unreadable as they were given.
pub fn missing_count(given: [F64], cycle: Cycle) -> Int {
  given[cycle.start.sample..cycle.end.sample].count(value => not (value.abs() <= 1e100))
}

// When the line from this sample to the next meets a level.
fn meeting(samples: [F64], at: Int, level: F64) -> F64 {
  F64(at) + (level - samples[at]) / (samples[at + 1] - samples[at])
}

// When the rise from the sample `first` to the sample `last` crosses.
pub fn rise_time(samples: [F64], first: Int, last: Int, center: F64, dead_band: F64) -> F64 {
  rise = samples[first..last + 1]
  if is_steady(rise) {
    return meeting(samples, first + rise.count(value => value <= center) - 1, center)
  }

  enters = meeting(samples, first, center - dead_band)
  leaves = meeting(samples, last - 1, center + dead_band)
  (enters + leaves) / 2.0
}

// The first sample after that crossing. With filled samples, it can be within a hair of a sample's
// time, so this goes by the samples, and not by the time.
pub fn rise_boundary(samples: [F64], first: Int, last: Int, center: F64, dead_band: F64) -> Int {
  rise = samples[first..last + 1]
  if is_steady(rise) { return first + rise.count(value => value <= center) }
  below = (center - dead_band - samples[first]) / (samples[first + 1] - samples[first])
  above = (samples[last] - (center + dead_band)) / (samples[last] - samples[last - 1])
  (first + last + if below < above { 1 } else { 2 }) / 2
}

fn is_steady(rise: [F64]) -> Bool {
  rise.is_sorted() and rise.all(value => rise.count(other => other == value) == 1)
}

// When the first fall from this sample on crosses. Upside down, it's a rise.
pub fn fall_time(samples: [F64], from: Int, center: F64, dead_band: F64) -> F64 {
  var crest: Int? = none
  for at in from..samples.size {
    if samples[at] > center + dead_band { crest = at }
    if samples[at] < center - dead_band and crest is some(first) {
      return rise_time(samples.map(value => -value), first, at, -center, dead_band)
    }
  }

  panic("a cycle has a fall")
}

// How many samples a cycle may have, after cycles of these periods with no gap among them.
pub fn deadline_after(periods: [F64], settings: Settings) -> Int {
  var samples = settings.lost_after
  if settings.stall_ratio is some(ratio) and periods.size >= settings.pace_cycles {
    pace = periods.last_items(settings.pace_cycles).max() else panic("there's a period")
    samples = min(samples, max((ratio * pace + 0.5).floor(), 2.0))
  }

  samples.to_int() else panic("a deadline is finite")
}

// These settings, with a stall ratio. That's no round number, so a deadline never ties with
// a half, which the models might round differently.
pub fn with_drawn_pace(settings: Settings, edit rng: random.Rng) -> Settings {
  stall_ratio = 1.0 + 2.0 * (1.0 - rng.float())
  Settings { ..settings, stall_ratio, pace_cycles: rng.between(1, 4) }
}

// Whether these samples go above a level, and stay there to the last.
pub fn is_stuck(samples: [F64], top: F64) -> Bool {
  crest = samples.find_where(sample => sample > top) else return false
  samples[crest..].all(sample => sample > top)
}

// The time between two crossings, in sample intervals.
pub data Stretch { from: F64, to: F64 }

// The average height of the lines that join these values.
pub fn Stretch.average(self, values: [F64]) -> F64 {
  var area = 0.0
  for index in 0..values.size - 1 {
    (left, right) = (max(F64(index), @from), min(F64(index + 1), @to))
    if left >= right { continue }
    slope = values[index + 1] - values[index]
    area += (right - left) * (values[index] + slope * ((left + right) / 2.0 - F64(index)))
  }

  area / (@to - @from)
}
