// A signal that fails by sticking above the dead band. Its jump there ends no cycle.

import cycles { Center, Settings }
import random

import ./support/outline { arrivals }
import ./support/signals { mains, mains_at, patience, period, record, sine, sine_wave, stepwise }

fn stuck_from(failure: Int) -> List<F64> {
  var samples = record(0.6, mains_at)
  for index in failure..samples.size { samples[index] = 400.0 }
  samples
}

test "a sensor that sticks high gets no invented period, whenever in a cycle it fails" {
  center: Center = each(:mean, :midrange, :fixed(0.0))
  report = cycles.measure(stuck_from(each(1200..1280)), Settings { ..mains, center })
  expect report.totals.losses == 1 and report.cycles.size >= 13
  for cycle in report.cycles { expect cycle.period.is_near(0.02, 1e-5) }
}

// Two cycles, and a third that's cut short at sample 22 by a jump to 9.
fn jumping() -> List<F64> {
  cycle: List<F64> = [-4.0, 4.0, 4.0, 4.0, 4.0, -4.0, -4.0, -4.0]
  cycle + cycle + cycle[..6] + List.filled(20, 9.0)
}

// When that jump crosses the center.
const jump = 21.0 + 4.0 / 13.0

const first_cycles: List<Text> = [
  "1: partial 0 to 0.5",
  "13: cycle 0.5 to 8.5",
  "21: cycle 8.5 to 16.5",
]

test "the cycle before a signal sticks joins the stopped gap" {
  expect arrivals(jumping(), stepwise)
    == first_cycles + ["38: lost at 38", "end: stopped 16.5 to 42"]

  report = cycles.measure(jumping(), stepwise)
  expect report.gaps.map(gap => (gap.start.sample, gap.end.sample)) == [(0, 1), (17, 42)]
  totals = report.totals
  expect (totals.cycles, totals.samples_in_cycles, totals.samples_in_gaps) == (2, 16, 26)
}

test "that cycle is kept if the signal comes down at the sample where it's lost" {
  var samples = jumping()
  samples[38] = 2.0
  expect arrivals(samples, stepwise)
    == first_cycles + ["38: cycle 16.5 to {jump}", "38: lost at 38", "end: stopped {jump} to 42"]
}

test "that cycle is kept if a sample is unreadable first" {
  var samples = jumping()
  samples[25] = each(F64.nan(), F64.infinity(), 1e101)
  expect arrivals(samples, stepwise)
    == first_cycles + ["25: cycle 16.5 to {jump}", "25: lost at 25", "end: unreadable {jump} to 42"]
}

test "that cycle is kept if the stream ends first" {
  expect arrivals(jumping()[..26], stepwise)
    == first_cycles + ["end: cycle 16.5 to {jump}", "end: partial {jump} to 26"]
}

test "a cycle is reported when the next one ends, if the center has leapt above its band" {
  settings = Settings { ..stepwise, center: :midrange, tracking_cycles: 1 }
  var samples = List.filled_by(50, index => if index % 2 == 0 { -4.0 } else { 4.0 })
  samples.extend([44.0, -4.0, 40.0, 10.0, 40.0, 10.0])
  (first, second) = (51.0 + 1.0 / 11.0, 53.0 + 1.0 / 3.0)
  expect arrivals(samples, settings).last_items(3) == [
    "54: cycle 48.5 to {first} at 2",
    "55: cycle {first} to {second} at {2.5 + 1.0 / 11.0}",
    "end: partial {second} to 56",
  ]
}

test "a cycle that's dropped doesn't move the center for those after it" {
  healthy = record(0.2, time => 325.0 * sine(50.0 * time + 0.26))
  samples = healthy[..760] + List.filled(820, 400.0) + healthy

  // All of this is held for one search, so the center isn't looked for again after the loss.
  report = cycles.measure(samples, Settings { ..mains, lost_after: 0.2 })
  expect (report.totals.cycles, report.totals.losses) == (8 + 8, 1)
  for cycle in report.cycles { expect cycle.center.is_near(0.0, 1e-6) }
}

test "a stream's only cycle still sets the time of the loss when it's dropped" {
  center: Center = each(:mean, :midrange, :fixed(0.0))
  samples = [-8.0, 8.0, 8.0, -8.0, -8.0] + List.filled(20, 8.0)
  expect arrivals(samples, Settings { ..stepwise, center }).map(line => line.cut(':').1 else "")
    == [" partial 0 to 0.5", " lost at 21", " stopped 0.5 to 25"]
}

test "a cycle that's dropped doesn't skew the center that's found for those before it" {
  center: Center = each(:mean, :midrange)
  report = cycles.measure(stuck_from(each(210..280)), Settings { ..mains, center })
  expect report.totals.losses == 1 and report.cycles.size == 1
  expect report.cycles[0].duty.is_near(0.5, 1e-6) and report.cycles[0].center.is_near(0.0, 1e-6)
}

test "a wave that sticks anywhere above the band keeps just its true cycles" (seed: u64) {
  var rng = random.stream(seed, each(0..4))
  center: Center = each(:mean, :midrange, :fixed(0.0))
  failure = rng.between(5 * period, 8 * period)

  // With the longer `lost_after`, it fails and is lost while the center is first looked for.
  lost_after = each(patience, 4 * patience)

  // A level just above the band is under it if the short cycle moves a tracked center.
  level = each(0.201, 0.3, 10.0)
  wobble = each(0.0, 0.1)
  stuck =
    List.filled_by(rng.between(lost_after + 1, 5 * lost_after), _ => level + wobble * rng.float())
  after = sine_wave(each(0, 6 * period), 0.0, 0.26)
  samples = sine_wave(failure, 0.0, 0.01) + stuck + after

  settings = Settings {
    sample_rate: 1.0,
    dead_band: 0.2,
    lost_after: F64(lost_after),
    center,
    tracking_cycles: rng.between(1, 16),
  }

  report = cycles.measure(samples, settings)

  // The search cuts at a rough level. A wobble that dips into that level's band can put the center
  // a little off, and then the signal may really come down into the band.
  if center is not :fixed(_) and lost_after > patience and wobble > 0.0 and level < 1.0 {
    for cycle in report.cycles {
      expect cycle.period.is_near(F64(period), 0.5)
        or stuck.any(sample => sample <= cycle.center + 0.2)
    }

    return
  }

  for cycle in report.cycles { expect cycle.period.is_near(F64(period), 1e-6) }
  expect report.gaps.count(gap => gap.reason == :stopped) == report.totals.losses == 1

  // The first cycle starts after a period, and the wave is back in the band half a period after
  // one.
  expect report.cycles.count(cycle => cycle.start.sample < failure)
    == (failure - 1 - period / 2) / period - 1

  // It comes back on a crest, which doesn't count since it has been high all along. A second search
  // for the center drops the next swing too, if that's under way.
  back = samples.size - after.size
  is_interrupted = center is not :fixed(_) and back + 16 < 3 * lost_after <= back + period + 16
  from = back + if is_interrupted { 2 * period } else { period }
  expect report.cycles.count(cycle => cycle.start.sample >= from)
    == max((samples.size - from) / period - 1, 0)
}
