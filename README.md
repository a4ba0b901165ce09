# cycles

This Stet package measures a repeating wave one cycle at a time. It suits signals whose speed wanders, such as mains power, ocean swell or a piston's stroke, which fixed windows measure badly.

You give it evenly spaced samples. It finds the wave's center line, and cuts the wave wherever it rises through that line, ignoring any ripple inside a *dead band* around it. For each cycle, you get the period, height, effective value and duty, and with a second channel, the lead and the mean product. Samples that belong to no cycle are reported as gaps, and a signal that stops is reported as lost.

## Measuring a recording

Add the package's folder to your project with `stet add DIR local/cycles`, and pass your samples to `measure`.

```stet
import local/cycles { Settings }
import math { tau }

fn main() {
  // A tenth of a second of a 49.7 Hz wave, on an offset that the package has to find.
  samples = List.filled_by(400, i => 5.0 + 2.0 * (tau * 49.7 * F64(i) / 4000.0).sin())

  settings = Settings { sample_rate: 4000.0, dead_band: 0.2, lost_after: 0.035 }
  report = cycles.measure(samples, settings)
  for cycle in report.cycles {
    // Each line is "49.70 Hz, 1.414 rms".
    Console.print("{cycle.frequency().to_fixed(2)} Hz, {cycle.ac_rms.to_fixed(3)} rms")
  }
}
```

The report has the recording's `cycles`, `gaps` and `totals`. For two channels, call `measure_pair`, which cuts both at the first one's crossings.

You always have to choose three settings:

- `sample_rate` is the number of samples a second. If one is missing, pass a NaN in its place.
- `dead_band` is how far the signal must go below the center, and then above it, for a crossing to count. Make it larger than the noise.
- `lost_after` is how many seconds a cycle may take before the signal is lost. Use about 1.5 times the longest period.

## Measuring a stream

Make a `Meter`, push batches of any size into it, and call `finish` at the end. Each call returns the events that it has completed.

```stet
import local/cycles { Event, Meter, Settings }
import math { tau }

fn show(event: Event) {
  match event {
    :cycle(cycle) => Console.print("cycle of {cycle.frequency().to_fixed(1)} Hz")
    :gap(gap) => Console.print("{gap.reason} gap until {gap.end.time.to_fixed(3)} s")
    :lost(time) => Console.print("lost at {time.to_fixed(3)} s")
  }
}

fn main() {
  // A 50 Hz wave that stops after 0.08 s.
  samples = List.filled_by(600, i => if i < 320 { (tau * F64(i) / 80.0).sin() } else { 0.0 })

  var meter = Meter(Settings { sample_rate: 4000.0, dead_band: 0.2, lost_after: 0.035 })
  for batch in samples.chunks(100) {
    for event in meter.push(batch) { show(event) }
  }

  for event in meter.finish() { show(event) }
  Console.print("{meter.totals.cycles} cycles")
}
```

That prints:

```text
partial gap until 0.020 s
cycle of 50.0 Hz
cycle of 50.0 Hz
lost at 0.095 s
stopped gap until 0.150 s
2 cycles
```

For two channels, use `push_pair`, as [demo/main.stet](demo/main.stet) does for a voltage and a current. You can run that with `stet run demo/main.stet`.

A meter reports a cycle about half a period after its end, once the signal has come down from the next crest. At the start, and after the signal stops, events come later, since it holds up to three times `lost_after` of samples while it looks for the center. Its memory doesn't grow with the stream. On one core, 100 million samples of a sine took about 1 second, or 2 with two channels.

## What you get

Times are in seconds from the first sample. Cycles and gaps have a `start` and an `end`, each with an interpolated `time` and the first `sample` that's later than that.

- **A cycle** has its `period`, `frequency()`, `center`, `low`, `high`, `height()`, `mean` and `is_weak`. Its `rms` is measured from zero, and its `ac_rms` from its mean. Its `duty` is the share of it that comes before the wave falls through the dead band, and `time_above()` is that in seconds. Its `pace` and `bridged` are explained below.
- **With two channels,** `cycle.second` has the second one's `rms`, their `mean_product`, and the `lead` as a `time` and in `degrees`. The lead is positive if the first channel is ahead.
- **A gap** has a `reason`. It's `:partial` at either end of the samples, `:stopped` if no cycle finished in time, and `:unreadable` if a sample was a NaN, an infinity or beyond ±1e100.
- **The totals** count `cycles`, `weak_cycles`, `gaps`, `losses`, `samples_in_cycles`, `samples_in_gaps` and `bridged` samples. They also give `regularity()`, `phase()`, `mean_product()` and `slowdown`, each of which is none until there's a cycle to take it from.

## Other settings

| Setting | Meaning |
|-|-|
| `center` | `:mean` (the default) and `:midrange` are *tracked*, so they follow the wave as it drifts. `:fixed(level)` stays where you put it. |
| `tracking_cycles` | A tracked center is averaged over roughly this many cycles. The default is 16. |
| `weak_below` | A cycle is weak if its height is less than this. By default, none is. |
| `second_dead_band` | This is the second channel's dead band. It defaults to the first's, so set it if their units differ. |
| `stall_ratio` | The signal is also lost if a cycle takes more than this many times its pace. It's above 1 and at most 1000, and is off by default. |
| `pace_cycles` | A cycle's *pace* is the longest period among this many cycles just before it. It's from 1 to 64, and the default is 4. |
| `bridge_samples` | A run of at most this many unreadable samples is filled in. It's 0 by default, and has to be shorter than `lost_after`. |

A setting that's out of range fails with `InvalidSetting`.

### Noticing a stall

If a signal's speed has a wide range, `lost_after` has to suit its slowest, and would miss a stall at its fastest. A `stall_ratio` shortens each cycle's *deadline* from `lost_after` to that many times its pace. Any gap clears the pace, so the signal may come back at another speed.

To choose the ratio, measure a healthy recording without one, and read `totals.slowdown`, which is the largest ratio of a period to its pace. Set `stall_ratio` well above that, since a cycle isn't finished until the next rise has left the dead band. A larger `pace_cycles` gives a steadier pace, but takes longer to set one, and to follow a signal that speeds up.

An engine changes little from one stroke to the next. A piston that ran from 60 rpm up to 3000 and back in 20 seconds had a slowdown of 1.46. These settings never lost it, and noticed a seizure at 3000 rpm within 41 ms:

```stet
Settings { sample_rate: 4000.0, dead_band: 2.0, lost_after: 1.5, stall_ratio: 2.0 }
```

A sea can have a long wave after several short ones, so its pace needs many cycles. Six hours of simulated 10-second swell had slowdowns of up to 2.6 with a `pace_cycles` of 4, and 1.8 with 32. A longer recording will have larger ones, so leave room:

```stet
Settings { sample_rate: 2.0, dead_band: 0.05, lost_after: 120.0, stall_ratio: 3.0, pace_cycles: 32 }
```

### Filling in missing samples

A run of unreadable samples in one channel is a *hole*. In the first channel, it normally costs a loss and at least a cycle. But if it has at most `bridge_samples`, and a readable sample on each side, it's filled with a straight line, and then counts as if it had been read. A cycle's `bridged` says how many of its samples were filled. While a hole is open, events wait for up to `bridge_samples` samples, but their times don't change.

For a buoy whose radio drops one sample in a hundred from 10-second swell, these settings kept every wave of half an hour:

```stet
Settings { sample_rate: 2.0, dead_band: 0.05, lost_after: 120.0, bridge_samples: 2 }
```

## Limits

### A tracked center

If you know your wave's level, a fixed center avoids most of these.

- **Narrow pulses** need `:midrange`. If their mean is within the dead band of their base, the default center finds no cycles, and calls them lost.
- **One large spike** can cost a whole `lost_after` or more, above all with `:midrange`. If it pulls the center under the wave, or out of it during a search, the signal is lost until the center is found again. With the buoy's settings, that cost 14 to 36 waves. If you can recognize a spike, pass a NaN in its place.
- **A rest that creeps strictly upward** is timed where it meets the center, so the least move of the center shifts the crossing. A smoothed dimmer with no noise reads 17.4 to 23.1 ms, where a fixed center reads 20.0 to 20.25. A little noise cures it too.
- **A second hump** can count as a cycle, or keep the center too low, if it crosses the dead band around the wave's own mean or midrange, or nearly does. The center stays low wherever moving up would hide a rise inside a cycle, though the periods are then still right.
- **Any other hump** can count as a cycle for a while, at the start or after an outage, until the center has come back. For a pulse, that took up to about 12 beats. A wave that's cut into more than six pieces may not come back.
- **Drift is followed later** if the cycles differ in height, by about five cycles more than `tracking_cycles` says. Where noise turns each rise back, the center rises by at most about a dead band in a cycle.
- **The search for a center** finds one level for three times `lost_after`, so cycles at another level end up in a gap. With a `lost_after` of 10 s, a drifting 50 Hz wave had its first 170 cycles in a partial gap, with no loss. Keep `lost_after` no longer than you need.
- **A signal that sticks during that search** can skew the center, and so the cycles before it. In tests, a 20 ms wave's periods were up to about 0.1 ms off.

### Jumps and outages

A jump up through the dead band looks like any other rise. So if the signal stays high after a rise until it's lost, the cycle before that rise is dropped. And once a signal is lost, it has to come up to a crest and go down again before a rise counts. That catches most jumps, but not all, and it has a cost.

- **A jump** is still taken for a crossing if the signal comes down, goes missing or ends before it's lost as stopped. The cycle before it is then too short.
- **A spike** counts like any other sample, so one in a trough splits a cycle in two.
- **A switch-on** from below the band, within a stream's first `lost_after`, can start a short first cycle. Drop that cycle if your signal can begin so.
- **An outage that swings** up and down within `lost_after` can't be told from a slow wave, so the jump out of it can still start a cycle.
- **A wave that freezes at a true crest** loses its last true cycle. If it hangs high and comes back on a crest, that costs one more.

### Weak, slow and stalled signals

- **Weak and stopped** are only what your settings say. A sag above `weak_below` isn't weak, and a pause that ends within the deadline is a slow cycle. For a wave that rests, the deadline has to cover a period and half of the rest.
- **A stall before there's a pace** is a slow cycle if it ends within `lost_after`, and it lengthens the next cycles' deadlines. That's so for the first `pace_cycles` cycles of a stream, and after each gap.
- **Stalls that recur before there's a pace** are never noticed, since each sets the pace for the next. Keep `pace_cycles` under the number of cycles that you expect between stalls.
- **A real slowdown** beyond the `stall_ratio` can't be told from a stall. It costs a loss, and the cycles until the signal has swung from crest to crest again. If that happens, raise the ratio.
- **A rise that creeps** out of the dead band for longer than its own cycle's deadline is only lost at the sample after it has left the band.

### Filled holes

- **A straight line** can cut off a crest, so that its cycle is too low, and may count as weak. It can also hide a whole swing, so that two cycles are measured as one, with no loss. Keep `bridge_samples` well under half of the shortest period.
- **`bridged` only counts the first channel,** so nothing shows that the second was filled.

### The lead

- **A lead is between the channels' fundamentals.** For pulses of different widths, that's middle to middle, and not edge to edge.
- **A faint fundamental has no lead.** Its amplitude has to be over 1% of its channel's effective value about the mean. In a cycle of n samples, with n under 80, it has to be over 80/n percent. A plain sine keeps its lead from 2.5 samples a cycle up.
- **A harmonic can pass for a fundamental,** if it's number k and the cycle has fewer than 2k + 1 samples. Sample faster to avoid that. Several strong harmonics together can pass for one too.

## What's proved

These rules are proved of `measure`, `measure_pair` and a `Meter`, for any samples, on calls that return. They're about the first channel, and a filled sample counts as readable.

With any center:

- **Every sample is accounted for.** Each cycle or gap has at least one sample, and starts exactly where the one before it ended. In a report, or after `finish`, every sample is in just one of them. The totals' counts match what was reported.
- **A ripple is never a cycle.** A cycle has only readable samples, leaves the dead band on both sides, and ends in a rise through it. Its `low`, `high` and `is_weak` are right. It ends between the two samples that pass the center, or if the rise pauses or turns back, within a sample of that rise's middle.
- **A cycle hides no rise.** Once the signal has come down out of the cycle's band, it doesn't go above that band again within the cycle.
- **A long silence is never a cycle.** No cycle or partial gap is longer than `lost_after`, and with a `stall_ratio`, no cycle is longer than its pace allows.
- **A gap's reason is true,** and one loss is announced for each stopped or unreadable gap. A cycle is only dropped into a gap if the signal stayed above its band until the deadline.
- **A gap ends with the samples, or in a rise.** After the gap's deadline, that rise is within `lost_after` of a crest that has come up since the loss.
- **Just the short holes are filled,** and never across a `finish`. They're filled evenly, up to rounding, and within the range of their two sides. A readable sample is never changed, and no cycle has a sample from a longer hole.
- **Memory is bounded.** Between calls, a meter stores at most four times `lost_after`, plus `bridge_samples`, of samples. If that many are unreported, it has announced a loss.
- **Only bad input is refused,** which means invalid settings, or channels of unequal sizes. Apart from running out of memory, a call can only panic if a count outgrows 56 bits, or if you give `Totals.add` an event that ends before it starts.

With a fixed center only:

- **No crossing is missed.** No cycle has a readable rise inside it, and nor does a gap before its deadline, except for the rise that ended a dropped cycle. After a loss, the gap ends if readable samples come up to a crest, and go through a trough to another, within `lost_after`.
- **A gap ends at a true crossing,** unless the samples end first. That crossing comes within `lost_after` of a crest, the start of the stream or a `finish`.
- **A healthy recording is never lost,** if there's no `stall_ratio`. If it's readable, and has a whole rise in every stretch of `lost_after`, then all but `lost_after` at each end is in cycles.
- **The cycle before a stuck signal is dropped,** if there's no `stall_ratio`. No reported cycle ends at a rise after which the signal stayed above the band until it was lost as stopped.

Two things are proved only of the step that cuts each sample, and not of a whole report:

- The pace is the longest of the right periods, and no signal is lost as stopped before the deadline that it sets. With a `stall_ratio`, a gap in a report is only proved to have some deadline from two samples to `lost_after`.
- The rise and the crest that end a gap are about the center of the time. With a tracked center, a report is only proved to have some level of which that's true.

## What's only tested

- **Finding and tracking a center.** No proof says that a tracked center lies within the wave, so a "stopped" signal may be one whose center is wrong. It's only tested that a healthy signal isn't lost and has all its cycles found, that the center doesn't leap over a small wave, that a gap ends at a real crossing, and that the center comes back to a humped wave's own level. So is that a brief stall starts no search, and that a stall is left out of the center.
- **A signal that sticks high.** With a tracked center or a `stall_ratio`, it's only tested that the cycle before it is dropped. With any center, it's only tested that a cycle is reported as soon as the signal comes down.
- **Times and values.** These are the exact times of crossings, losses and the last gap's end, `period`, `mean`, `rms`, `ac_rms`, `duty`, a cycle's own `bridged`, everything about the second channel, and `slowdown`, `regularity()`, `phase()` and `mean_product()`.
- **Batches and waiting.** It's only tested that the sizes of the batches change nothing, and how long a hole makes an event wait.

The tests use waves whose answers are known, generated waves and outages, extreme values, and the slow models in [tests/models](tests/models). Each file in [tests](tests) is named for the rule that it tests. The claims are stated in [cycles.stet](cycles.stet), [proved.stet](proved.stet), [src/history.stet](src/history.stet), [src/holes.stet](src/holes.stet), [src/report.stet](src/report.stet) and [src/cutter_rules.stet](src/cutter_rules.stet).
