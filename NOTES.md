# Notes

## Rules that always hold
1. Every sample belongs to exactly one cycle or one reported gap, and each of those starts exactly where the one before it ended.
2. A ripple that stays inside the dead band never starts a cycle.
3. A signal that stops is reported as lost, and no period is made up for the silence. So no reported cycle ends at a rise after which the signal stayed above the band until it was lost as stopped. And no lost gap ends at a rise whose crest no longer counts, except at a switch-on.
4. No signal is lost as stopped before its deadline, and no reported cycle has more samples than `lost_after` or its pace allows.
5. No reported cycle has a whole rise inside it after the signal has come down below its band. That holds even where it keeps a tracked center below the wave's own level.
6. A cycle's measurements are those of the wave between its own two crossings.
7. A rise that pauses or turns back inside the dead band is timed by the band's edges alone.
8. A readable sample is never changed, and a filled one is never outside the range of the two that it was filled from. No reported cycle has a sample from a first-channel hole that's longer than `bridge_samples`.
9. The totals count exactly what was reported.
10. How the samples are split into batches never changes an answer.

## Other rules

### Crossings and values
- A rise runs from the last sample below the dead band to the first one above it, and a fall is its mirror image. A sample on an edge of the band is inside it.
- If each step of a rise or fall goes strictly its own way, it crosses where it meets the center. Otherwise it crosses halfway between entering the band and leaving it.
- A crossing's time that would be rounded up to its boundary's sample is given as the last number before that sample's time.
- Extremes are actual samples, and aren't interpolated. Averages follow the trapezoid rule between the crossings. `time_above()` includes any dips into the band.
- A cycle has no lead if the second channel's height is at most twice its dead band.
- The total mean product weights cycles by their periods. The total phase is a circular mean that weights them equally. `slowdown` can be under 1. Weak cycles count in every total.

### Deadlines and losses
- `lost_after` is rounded to whole samples, and has to be at least two.
- With a `stall_ratio` and a pace, the deadline is their product, rounded to whole samples with halves going up, and kept from two samples to `lost_after`. The product is taken in samples, so the sample rate never changes how it's rounded. Missing it is an ordinary loss, with a stopped gap.
- A `finish` clears the pace, as a gap does. Weak cycles count toward it, and so does one that's waiting for the signal to come down.
- A crest is dated from the sample at which the signal came up above the band. Staying there doesn't renew it, and nor do unreadable samples, though they count toward its age.
- A crest counts for `lost_after`. But one that came up before the loss only counts until the deadline that was running then, even if the loss was for an unreadable sample. One that comes up at the very sample of the loss isn't before it.
- A gap has at most one `:lost` event, and keeps the reason for its first loss. Two gaps can be adjacent, if a signal comes back for less than a cycle.
- The gap that `finish` reports ends at the time when the next sample would have come.

### A signal that sticks high
- A cycle is reported at the first sample after its rise that's no longer above the band around its own `center`, wherever tracking has moved the band since. It's also reported if an unfilled hole or a `finish` comes first, or if a tracked center leaps so far that the next cycle ends first.
- If the signal is lost as stopped before any of those, the cycle is dropped. It isn't counted, and the stopped gap starts where it started.

### Holes
- Each channel's holes are judged by themselves, and no part of a longer one is filled. A hole that ends at a `finish`, or starts there, lacks a side.
- An unfilled hole in the first channel is a loss at its first sample, and the open cycle becomes a gap. In the second, a cycle that has it or borders on it only loses its comparison.
- While a hole in either channel may yet be filled, a meter holds back both channels from that hole's start.
- If a stream mixes `push` with `push_pair`, the samples that `push` gave are a hole in the second channel, which is filled like any other.
- A cycle's `bridged` leaves out a filled sample that only borders on it, and the total leaves out those in gaps.

### Finding a center
- The held samples are cut at their mean. If that gives no whole cycle, they're cut at their midrange, and then at the level that they rise through most often. Those cycles are read twelve at a time, as in tracking.
- The search leaves out a cycle that would be dropped, and any in a stall, unless it finds no others. It judges a drop by its own trial level, and takes the end of its samples for the end of the stream. That level may miss a stall, so it finds those by tracking once from the center that it found.
- After a stall, the center is only looked for again if the signal is still lost `lost_after` after the stalled cycle's first sample.
- A new search drops the swing that's under way, even on its crest. So a missing sample at a crossing can cost one cycle more than with a fixed center.
- If a stream ends or goes missing after `lost_after` but before its first whole cycle, the center is guessed to be its midrange until then. It isn't lost as stopped if it crossed that in time. The guess isn't used after a loss or a `finish`.
- A center that was found from whole cycles is kept through `finish`. If the next samples are at another level, they're lost until it's found again.

### Tracking a center
- The center moves toward each cycle's own mean or midrange, unless the last twelve cycles since a gap differ. They do if the height changes by more than the dead band from one to the next, or if the troughs go both up and down by more than that. It then moves toward their mean over time, or their joint midrange.
- Among cycles that are read together, a period only counts for as much as the second longest. Another cycle's crest or trough only counts as far as two of them reach. So one spike or pause doesn't count again and again.
- The center moves at most once in a cycle, at the first sample that's above the band it should have. If the signal falls below the old band first, or is lost, it stays where it is for that cycle. So while it drifts, a cycle starts on the previous cycle's center, and ends on its own.
- If the signal dipped on its way up to that sample, the center only rises far enough to keep the dip inside the band. If the dip is on the band's edge already, the center goes all the way, unless the signal would then have come down out of the band.
- If the wave has no crest about the level that the center should have, as after a spike, tracking starts again from where the center is.
- A cycle that's dropped doesn't move the center.
