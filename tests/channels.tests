// Two channels.

import cycles { Comparison, Cycle, Event, Meter, Settings, UnequalChannels }

import ./support/signals { record, sine, usual }

fn second_of(cycle: Cycle) -> Comparison { cycle.second else panic("both channels were given") }

test "the mean product of a voltage and a current is their real power" {
  lag = each(0.0, 60.0, 90.0, 180.0)
  volts = record(0.2, time => 300.0 * sine(49.7 * time - 0.3))
  amperes = record(0.2, time => 4.0 * sine(49.7 * time - 0.3 - lag / 360.0))
  report = cycles.measure_pair(volts, amperes, usual)
  watts = 600.0 * lag.to_radians().cos()
  expect report.cycles.size == 9
  expect report.cycles.all(cycle => second_of(cycle).mean_product.is_near(watts, 0.01))
  expect report.cycles.all(cycle => second_of(cycle).rms.is_near(8.0.sqrt(), 1e-4))
  expect report.totals.mean_product() is some(total) and total.is_near(watts, 0.01)
}

test "a longer cycle counts for more in the total mean product" {
  settings = Settings { sample_rate: 1.0, dead_band: 1.0, lost_after: 9.0, center: :fixed(0.0) }
  first = [-2.0, 2.0, -2.0, 2.0, 4.0, 4.0, -4.0, -4.0, -2.0, 2.0]
  report = cycles.measure_pair(first, first, settings)
  expect report.cycles.map(cycle => second_of(cycle).mean_product) == [4.0, 12.0]
  expect report.totals.mean_product() == 10.0
}

test "one channel has nothing to be compared with" {
  report = cycles.measure(record(0.2, time => sine(50.0 * time - 0.3)), usual)
  expect report.cycles.count(cycle => cycle.second is none) == 9
  expect report.totals.mean_product() is none
}

test "a missing sample in the second channel only costs that cycle's comparison" {
  first = record(0.1, time => sine(50.0 * time - 0.5))
  var second = copy first
  second[150] = F64.nan()
  report = cycles.measure_pair(first, second, usual)
  expect report.cycles.map(cycle => cycle.second is none) == [false, true, false, false]
  expect report.totals.mean_product() is some(total) and total.is_near(0.5, 1e-9)
}

test "channels of different sizes are refused" {
  expect cycles.measure_pair([1.0, 2.0], [1.0], usual) fails UnequalChannels {
    first_size: 2,
    second_size: 1,
  }
}

test "two channels stay aligned through batches and a loss" {
  first = record(0.6, time => if 0.2 < time < 0.4 { 0.0 } else { sine(50.0 * time - 0.5) })
  var meter = Meter(usual), reported = List<Event>()
  for batch in first.chunks(each(1, 7, 500)) {
    reported.append(meter.push_pair(batch, batch.map(sample => -2.0 * sample)))
  }

  expect meter.totals.losses == 1 and meter.totals.cycles == 17
  for event in reported {
    if event is :cycle(cycle) { expect second_of(cycle).mean_product.is_near(-1.0, 1e-9) }
  }
}

test "the second channel's effective value includes its offset" {
  first = record(0.2, time => 2.0 + sine(49.7 * time - 0.3))
  second = record(0.2, time => 4.0 + 3.0 * sine(49.7 * time - 0.3))
  report = cycles.measure_pair(first, second, usual)
  expect report.cycles.size == 9
  expect report.cycles.all(cycle => second_of(cycle).rms.is_near(20.5.sqrt(), 1e-4))
  expect report.cycles.all(cycle => second_of(cycle).mean_product.is_near(9.5, 1e-4))
}
