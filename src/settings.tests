const mains = Settings { sample_rate: 4000.0, dead_band: 10.0, lost_after: 0.03 }

test "a setting that makes no sense is refused by name" {
  bad = each(-1.0, 1e101, F64.infinity(), F64.nan())
  expect Settings { ..mains, sample_rate: bad }.validate() fails :sample_rate
  expect Settings { ..mains, dead_band: bad }.validate() fails :dead_band
  expect Settings { ..mains, lost_after: bad }.validate() fails :lost_after
  expect Settings { ..mains, second_dead_band: bad }.validate() fails :second_dead_band
  expect Settings { ..mains, stall_ratio: bad }.validate() fails :stall_ratio
}

test "the edges of each setting's range" {
  expect mains.checked_patience() == 120
  expect Settings { ..mains, sample_rate: 0.0 }.validate() fails :sample_rate
  expect Settings { ..mains, dead_band: 0.0 }.validate() succeeds
  expect Settings { ..mains, lost_after: 0.0005 }.validate() succeeds
  expect Settings { ..mains, lost_after: 0.00025 }.validate() fails :lost_after
  expect Settings { ..mains, weak_below: each(-1.0, F64.nan()) }.validate() fails :weak_below
  expect Settings { ..mains, center: :fixed(F64.nan()) }.validate() fails :center
  expect Settings { ..mains, tracking_cycles: 1 }.validate() succeeds
  expect Settings { ..mains, tracking_cycles: 0 }.validate() fails :tracking_cycles
  expect Settings { ..mains, pace_cycles: each(1, 64) }.validate() succeeds
  expect Settings { ..mains, pace_cycles: each(0, 65) }.validate() fails :pace_cycles
  expect Settings { ..mains, stall_ratio: each(1.001, 1000.0) }.validate() succeeds
  expect Settings { ..mains, stall_ratio: each(1.0, 1001.0) }.validate() fails :stall_ratio
  expect Settings { ..mains, bridge_samples: each(0, 119) }.validate() succeeds
  expect Settings { ..mains, bridge_samples: each(-1, 120) }.validate() fails :bridge_samples
}
