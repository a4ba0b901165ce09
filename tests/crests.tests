// A rise only ends a lost gap after a crest that still counts.

import cycles { Center, Settings }

import ./support/signals { flat, mains, mains_at, plain, record, waves }
import ./support/outline { outline }

const paced = Settings { ..plain, lost_after: 100.0, stall_ratio: 2.0 }

// Some waves and a rise, an outage, and then a jump to the middle of a wave, and three more.
fn interrupted(count: Size, outage: [F64]) -> List<F64> {
  waves(count) + [-2.0, 2.0] + outage + [2.0, -2.0, -6.0, -6.0] + waves(3)
}

fn without(samples: [F64], missing: Size) -> List<F64> {
  var holed = copy samples
  holed[missing] = F64.nan()
  holed
}

const last_cycles: List<Text> = [
  "cycle 92.5 to 100.5",
  "cycle 100.5 to 108.5",
  "partial 108.5 to 116",
]

test "a signal that hangs high and is reset low starts no cycle as it jumps back" {
  samples = interrupted(2, flat(60, 6.0) + flat(10, -6.0))
  expect outline(samples, plain)[1..]
    == ["cycle 0.5 to 8.5", "lost at 37", "stopped 8.5 to 92.5"] + last_cycles
  expect outline(without(samples, 20), plain)[1..]
    == ["cycle 0.5 to 8.5", "cycle 8.5 to 16.5", "lost at 20", "unreadable 16.5 to 92.5"]
      + last_cycles
}

test "a signal that hangs high until it's back has to come up again" {
  expect outline(interrupted(2, flat(70, 6.0)), plain)[1..]
    == ["cycle 0.5 to 8.5", "lost at 37", "stopped 8.5 to 100.5"] + last_cycles[1..]
}

test "a missing sample at the start of a stall doesn't let the jump out of it start a cycle" {
  expect outline(without(interrupted(6, flat(38, -6.0)), 50), paced)[7..]
    == ["lost at 50", "unreadable 48.5 to 92.5"] + last_cycles
}

test "a missing sample in a healthy wave costs no more with a stall ratio" {
  (missing, end) = each((50, 56.5), (53, 56.5), (56, 64.5), (57, 64.5))
  expect outline(without(waves(10), missing), paced)[7..9]
    == ["lost at {missing}", "unreadable 48.5 to {end}"]
}

// A wave and a rise, a rest of this many samples, and then three quick swings.
fn resting_for(size: Size) -> List<F64> {
  waves(1) + [-2.0, 2.0] + flat(size, 0.0) + [6.0, -6.0, 6.0, -6.0, 6.0, -6.0]
}

test "a crest at the very sample of a loss counts, and one just before it doesn't" {
  expect outline(resting_for(19), plain)[2..]
    == ["lost at 29", "stopped 8.5 to 30.5", "cycle 30.5 to 32.5", "partial 32.5 to 35"]
  expect outline(resting_for(18), plain)[2..]
    == ["lost at 29", "stopped 8.5 to 31.5", "partial 31.5 to 34"]
}

// The samples are of mains about this level, with one outage.
fn expect_gap_until(end: F64, samples: [F64], level: F64, settings: Settings) {
  center: Center = each(:mean, :midrange, :fixed(level))
  report = cycles.measure(samples, Settings { ..settings, center })
  expect report.totals.losses == 1
  expect report.cycles.all(cycle => cycle.period.is_near(0.02, 2e-4))
  time = report.gaps[1].end.time
  expect time.is_near(end, 1e-4) or (center is not :fixed(_) and time.is_near(end + 0.02, 1e-4))
}

const patient_mains = Settings { ..mains, lost_after: 1.5, stall_ratio: 2.0 }

test "mains that hangs high and is reset low has no invented period" {
  samples = record(1.0, time => {
    if 0.305 <= time < 0.7 { 325.0 } else if 0.7 <= time < 0.708 { -325.0 } else { mains_at(time) }
  })

  expect_gap_until(0.7199, samples, 0.0, mains)
}

test "mains that decays has no invented period" {
  samples = record(10.0, time => {
    if 5.005 <= time < 6.008 {
      837.0 * ((5.005 - time) / 0.3).exp()
    } else {
      512.0 + mains_at(time)
    }
  })

  expect_gap_until(6.0199, samples, 512.0, patient_mains)
}

test "mains that drops a sample as it stalls has no invented period" {
  samples = record(10.0, time => if 6.005 <= time < 6.508 { -325.0 } else { mains_at(time) })
  expect_gap_until(6.5199, without(samples, each(24_020, 24_100)), 0.0, patient_mains)
}
