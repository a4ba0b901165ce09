# cycles

A Stet package that cuts a repeating waveform at its own upward crossings, and measures each cycle's period, height, effective value and duty, and its lead over a second channel. It suits signals whose pace wanders, such as mains power, ocean swell or a piston's stroke.

## Start here

Add the package's folder to your project with `stet add DIR local/cycles`.

```stet
import local/cycles { Settings }
import math { tau }

fn main() {
  // A tenth of a second of a 49.7 Hz wave, on an offset that the package has to find.
  samples = List.filled_by(400, i => 5.0 + 2.0 * (tau * 49.7 * F64(i) / 4000.0).sin())

  settings = Settings { sample_rate: 4000.0, dead_band: 0.2, lost_after: 0.035 }
  report = cycles.measure(samples, settings)
  for cycle in report.cycles {
    // Each line is "49.70 Hz, 1.414 rms".
    Console.print("{cycle.frequency().to_fixed(2)} Hz, {cycle.ac_rms.to_fixed(3)} rms")
  }
}
```

`measure` takes a whole recording, and returns its `cycles`, `gaps` and `totals`. `measure_pair` does the same for two channels.

For a stream, make a `Meter(settings)`, give `push` or `push_pair` batches of any size, and end with `finish`. Each returns a list of events: `:cycle(cycle)`, `:gap(gap)` or `:lost(time)`. [demo/main.stet](demo/main.stet) monitors a voltage and a current in that way. Build and run it with `stet build demo/main.stet -o tmp/demo && tmp/demo`.

## Settings

| Setting | Meaning |
|-|-|
| `sample_rate` | Samples per second. They must be evenly spaced, so pass a NaN for a missing one. |
| `dead_band` | How far the signal must go below the center, and then above it, for a crossing to count. Make it larger than the noise. |
| `lost_after` | The signal is lost if a cycle is unfinished after this many seconds. Use about 1.5 times the longest period, since a shorter pause is measured as a slow cycle, and a tracked center is first found from three times this. |
| `weak_below` | A cycle is weak if its height is less. By default, none is. |
| `center` | `:mean` (the default) and `:midrange` are tracked, and `:fixed(level)` isn't. Use `:midrange` for pulses. |
| `tracking_cycles` | Roughly how many cycles a tracked center is averaged over. The default is 16. |
| `second_dead_band` | The second channel's dead band. It defaults to the first's, so set it if their units differ. |
| `stall_ratio` | The signal is also lost if a cycle is unfinished after this many times its pace. It's above 1 and at most 1000, and is off by default. |
| `pace_cycles` | A cycle's pace is the longest period among this many cycles just before it, from 1 to 64. The default is 4. |
| `bridge_samples` | A hole of at most this many unreadable samples is filled in with a straight line. It's from 0, the default, to one less than `lost_after` in whole samples. Keep it well under half of the shortest period. |

A setting that's out of range fails with `InvalidSetting`.

### Noticing a stall

If a signal's speed has a wide range, `lost_after` has to suit its slowest, and would miss a stall at its fastest. A `stall_ratio` gives each cycle that has a pace a deadline of the ratio times that pace, rounded to whole samples, and kept from two samples to `lost_after`. Missing it is an ordinary loss, with a stopped gap. Any gap or `finish` clears the pace, so a signal may come back at another speed.

To choose the two settings, measure a healthy recording with no `stall_ratio`, and read `totals.slowdown`. That's the largest ratio of a period to its own cycle's pace. Set `stall_ratio` well above it, since a cycle isn't finished until the next rise has left the dead band. A larger `pace_cycles` gives a steadier pace, but takes longer to set one, and to follow a signal that speeds up.

- **An engine** changes little from one stroke to the next, so keep the default `pace_cycles`. A piston that ran from 60 rpm up to 3000 and back in 20 seconds had a slowdown of 1.46. These settings never lose it, and notice a seizure at 3000 rpm within 41 ms:

  ```stet
  Settings { sample_rate: 4000.0, dead_band: 2.0, lost_after: 1.5, stall_ratio: 2.0 }
  ```
- **An irregular sea** can have a long wave after several short ones, so its pace needs many cycles. Six hours of simulated 10-second swell had slowdowns of up to 6.1 with a `pace_cycles` of 1, 2.6 with 4, and 1.8 with 32. A longer recording will have a larger one, so leave room:

  ```stet
  Settings { sample_rate: 2.0, dead_band: 0.05, lost_after: 120.0, stall_ratio: 3.0, pace_cycles: 32 }
  ```

### Filling in missing samples

A NaN, an infinity or a sample beyond ±1e100 is unreadable, and a run of them in one channel is a hole. In the first channel, a hole normally costs a loss and at least a cycle. But if it has at most `bridge_samples`, and a readable sample on each side, it's filled in, evenly spaced on the straight line between those two. A filled sample counts as if it had been read, for crossings, measurements, deadlines and the center. No part of any other hole is filled, and nor is one that touches a `finish`. Each channel's holes are judged by themselves.

Keep `bridge_samples` well under half of the shortest period, counted in samples, since a line can cut off a crest, or hide a whole swing. For a buoy whose radio drops one sample in a hundred from 10-second swell, these settings kept every wave of half an hour:

```stet
Settings { sample_rate: 2.0, dead_band: 0.05, lost_after: 120.0, bridge_samples: 2 }
```

A meter can't tell that a hole is short until it ends. So while either channel has one open, events wait, for at most `bridge_samples` samples. Their times don't change, and a longer hole's loss still has the time of its first sample.

## What you get

Times are in seconds from the first sample.

A rise runs from the last sample below the dead band to the first one above it, and a fall is its mirror image. If each of its steps goes strictly its own way, it crosses where it meets the center. If it pauses or turns back, as a dimmer's or an inverter's wave does, it crosses halfway between entering the band and leaving it. A cycle runs from one rise's crossing to the next, and its `duty` is the share of that before its fall's.

- **A cycle** has `start` and `end` (each an interpolated `time`, and the first `sample` that's strictly later), `period`, `frequency()`, `pace` (in seconds, or none), `center`, `low`, `high`, `height()`, `mean`, `rms` (from zero), `ac_rms` (from its mean), `duty`, `time_above()`, `is_weak` and `bridged` (how many of its samples in the first channel were filled).
- **With two channels,** `cycle.second` has the second's `rms`, their `mean_product`, and the `lead`, as a `time` and in `degrees`. A lead is between the channels' fundamentals, and is positive if the first is ahead. There's none unless each fundamental's amplitude is more than 1% of its channel's effective value about its mean. In a cycle that's n samples long, with n under 80, it has to be more than 80/n percent.
- **A gap** has `start`, `end` and a `reason`: `:partial` at either end of the samples, `:stopped`, or `:unreadable`.
- **Totals,** which a meter has too, count `cycles`, `weak_cycles`, `gaps`, `losses`, `samples_in_cycles` and `samples_in_gaps`, and `bridged` is the sum of the cycles' own. They also give `regularity()`, `phase()` and `mean_product()`, each of which is none until there's something to average, and `slowdown`, which is none until a reported cycle has had a pace.

A meter reports a cycle about half a period after its end, at the first sample that's no longer above the dead band. If the signal stays above the band until it's lost as stopped, that cycle isn't reported or counted, and the stopped gap starts where it started. If an unreadable sample that isn't filled, or `finish`, comes first, it's kept.

Once the signal is lost, a rise only ends the gap after a crest that still counts. A crest is dated from the sample at which the signal came up above the band, and counts for `lost_after`. If it came up before the loss, it only counts until the deadline that was running then.

At the start, and after the signal stops, a meter holds up to three times `lost_after` of samples while it finds the center, so those first cycles come late, and so does a loss among them. After a stall, that only begins if the signal is still lost `lost_after` after the stalled cycle's first sample. Its memory depends on `lost_after`, and not on the length of the stream. On one core, 100 million samples of a sine took about 2 seconds, or 4 with two channels.

## Limits

- **A jump up through the dead band** is still taken for a crossing if the signal comes down, goes missing or ends before it's lost as stopped. The cycle before it is then too short.
- **A wave that freezes at a true crest** can't be told from one that jumped there, so it loses its last true cycle.
- **An outage that itself swings** up and down within `lost_after` can't be told from a slow wave, so the jump out of it can still start a cycle.
- **A wave that comes back on a crest,** after hanging high, has to come up again before a rise counts. That costs one more true cycle.
- **A signal that sticks while the center is looked for** can skew that center, and so the cycles before it. In tests, a 20 ms wave's periods were up to about 0.1 ms off.
- **A switch-on** from below the band, within a stream's first `lost_after`, can start a short first cycle. Drop that cycle if your signal can begin so.
- **A spike** counts like any other sample. One in a trough splits a cycle in two. A large one pulls a tracked center, above all with `:midrange`. If that takes it under the wave, or out of it while the center is looked for, the signal is lost until it's found again.
- **A second hump** that crosses the dead band around the wave's own mean or midrange, or nearly does, can count as a cycle, or keep a tracked center below that level. Any other hump can count for a while, at the start or after an outage, until the center has come back. For a pulse, that took up to about 12 beats. A wave that's cut into more than six pieces may not come back.
- **Cycles that differ in height** are read twelve at a time, so a tracked center follows their drift about five cycles later than `tracking_cycles` says. Where noise turns each rise back, it rises by at most about a dead band in a cycle.
- **Narrow pulses** need `:midrange`. If their mean is within the dead band of their base, the default center finds no cycles, and calls them lost.
- **The search for a center** finds one level for three times `lost_after`, so cycles at another level end up in a gap. With a `lost_after` of 10 s, a drifting 50 Hz wave had its first 170 in a partial gap, with no loss.
- **Weak and stopped** are only what your settings say. A sag above `weak_below` isn't weak, and a pause that ends within the deadline is a slow cycle. For a wave that rests, the deadline has to cover a period and half of the rest.
- **A stall before there's a pace** is still a slow cycle, if it ends within `lost_after`. That's so for the first `pace_cycles` cycles of a stream, and after each gap. Such a cycle then lengthens the next ones' deadlines.
- **A rise that creeps** out of the dead band for longer than its own cycle's deadline is only lost at the sample after it has left the band.
- **A real slowdown beyond the `stall_ratio`** can't be told from a stall, so it costs a loss, and the cycles until the signal has swung from crest to crest again.
- **A filled hole** is only a straight line. It can cut off a crest, so that its cycle is too low, and may count as weak. It can also hide a whole swing, so that two cycles are measured as one, with no loss. A cycle's `bridged` shows that it has filled samples, but only in the first channel.
- **A lead** is between fundamentals. For pulses of different widths, that's middle to middle, and not edge to edge.
- **Few samples a cycle** cost a faint fundamental its lead: at 10, it has to be over 8%. A plain sine keeps its lead from 2.5 samples up. Harmonic number k can still pass for a fundamental in a cycle of fewer than 2k + 1 samples, and so can several strong ones together.

## What's proved

These hold of `measure`, `measure_pair` and a `Meter`, for any samples, on calls that return. They're about the first channel. A crest is any sample above the dead band, and a trough is any below it. A deadline is `lost_after` in whole samples, unless a `stall_ratio` and a pace shorten it.

Several of the rules share two limits:

- With a tracked center, which is the default, it isn't proved that crossings are found. A deadline runs from the last one that was, so a "stopped" signal may be one whose center is wrong.
- With a `stall_ratio`, the exact deadline is only proved of the step that cuts each sample. For a gap in a report, "its deadline" is only proved to be from two samples to `lost_after`.

Filling holes, with any center:

- A readable sample is never changed. A hole is filled if, and only if, it has at most `bridge_samples`, a readable sample on each side, and no `finish` between those two. So by default, none is.
- Filled samples are evenly spaced on the line between those two, up to rounding, and are never outside their range.
- No reported cycle has a sample from a first-channel hole that's longer than `bridge_samples`.

In the rest, a filled sample counts as readable. With any center:

- Invalid settings, and channels of unequal sizes, are refused. Nothing else is.
- Each cycle or gap has at least one sample, and starts at exactly the sample and time where the one before it ended. In a report, or after `finish`, every sample is in exactly one of them.
- A cycle's samples are readable, `low` and `high` are their extremes, and `is_weak` follows from those. It ends in a rise through the dead band around its `center`. If each step of that goes up, it ends between the two samples that pass the center. Otherwise it ends within a sample of the rise's middle.
- A cycle has a trough and a crest about its `center`, so a ripple is never a cycle.
- Once the signal has come down out of a cycle's band, from inside it or above it, no later sample of that cycle is above the band. That a tracked center doesn't hide a rise by leaping over a whole small wave is only tested.
- No cycle or partial gap has more samples than `lost_after`, so a longer silence is never a cycle.
- With a `stall_ratio`, no cycle has more samples than its `pace` allows.
- A cycle's pace is the longest period among the `pace_cycles` cycles before it, if there are that many since the last gap. No signal is lost as stopped before its deadline. Both are proved of the step that cuts each sample, and not of a whole report.
- A stopped gap outlasts its deadline, and an unreadable one has an unreadable sample. A partial gap has none, and borders on the start of the stream or a `finish`.
- A gap ends with the samples, or in a rise through the dead band. If that rise ends after the gap's deadline, it's within `lost_after` of a sample at which the signal came up above the band, and that sample isn't before the loss. A gap doesn't give its center, so with a tracked one, a report is only proved to have some level of which that's true. That it's the center of the time is proved of the step that cuts each sample.
- A cycle is only dropped into a stopped gap if the signal stayed above its band from its last rise to the deadline.
- One loss is announced for each stopped or unreadable gap.
- Between calls, a meter stores at most four times `lost_after`, plus `bridge_samples`, of samples. If that many are still unreported, it has announced a loss.
- The counts of cycles, weak cycles, gaps, losses, and samples in cycles and in gaps match what was reported, and the total `bridged` is the sum of the cycles' own.
- No index is out of range. Apart from running out of memory, a call can only panic if a count outgrows its 56 bits, or if you give `Totals.add` an event that ends before it starts.

With a fixed center only:

- With no `stall_ratio`, no reported cycle ends at a rise after which the signal stayed above the band until it was lost as stopped.
- Crossings aren't missed. There's no rise through the dead band within a cycle or a partial gap. Nor is there one in a stopped gap before its loss, except for the rise that ended a dropped cycle. After a loss, any readable swing ends the gap if it comes up to a crest, and goes through a trough to another within `lost_after`. So does any readable rise before an unreadable gap's deadline.
- A gap ends with the samples, or at a rise's crossing, as a cycle does. That crossing comes within `lost_after` of a crest, the start of the stream or a `finish`.
- With no `stall_ratio`, a readable recording that has a whole rise in every stretch of `lost_after` is never called lost, and is all in cycles, except for at most `lost_after` at each end.

[src/history.stet](src/history.stet), [src/holes.stet](src/holes.stet), [src/report.stet](src/report.stet) and [proved.stet](proved.stet) state most of these, and `Cutter.push` in [src/cutter.stet](src/cutter.stet) has the rules of the pace.

## What's only tested

- **Finding and tracking a center.** No proof says that a tracked center lies within the wave. So with one, it's only tested that a healthy signal isn't called lost and has all its cycles found, that a gap ends at a real crossing, and that the center comes back to a humped wave's own level. The tests use generated waves of five shapes, waves with harmonics, swell, waves that rest or stick, bursts, outages that stay at one level or go from high to low, and a slow model of the search, the tracking, the cuts and the losses. It's also only tested that a brief stall starts no search, and that a stall is left out of the center.
- **A signal that sticks high.** With a tracked center or a `stall_ratio`, it's only tested that the cycle before it is dropped. With any center, it's only tested that a cycle is reported as soon as the signal comes down.
- **Times and measured values:** a crossing's exact time, which for a rise that pauses depends on the band's edges alone, the time of a loss and of the last gap's end, `period`, `mean`, `rms`, `ac_rms`, `duty`, all that's said of the second channel, and `slowdown`, `regularity()`, `phase()` and `mean_product()`. They're compared with slow models and with waves whose answers are known, and tried on extreme values.
- **Holes.** A cycle's own `bridged` is only tested. The second channel is filled by the same proved code as the first, but it's only tested that its filled samples are the ones compared. So is how long a hole makes an event wait.
- **Batches.** That their sizes change nothing is tested for one channel and for two, with and without a `stall_ratio` or a `bridge_samples`.
