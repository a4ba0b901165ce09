# Notes

## Rules that always hold
1. Each cycle or gap starts exactly where the one before it ended.
2. Every sample belongs to exactly one cycle or one reported gap.
3. A ripple that stays inside the dead band never starts a cycle.
4. A signal that stops is reported as lost, and no period is made up for the silence.
5. A cycle's measurements are those of the wave between its own two crossings.
6. The totals count exactly what was reported.
7. How the samples are split into batches never changes an answer.
8. A rise that pauses or turns back inside the dead band is timed by the band's edges alone.
9. No reported cycle ends at a rise after which the signal stayed above the band until it was lost as stopped.
10. With a `stall_ratio`, no reported cycle has more samples than its pace allows.
11. No signal is lost as stopped before its deadline.
12. A readable sample is never changed, and a filled one is never outside the range of the two that it was filled from.
13. No reported cycle has a sample from a first-channel hole that's longer than `bridge_samples`.
14. With any center, no reported cycle has a whole rise inside it after the signal has come down below its band. That holds even where it keeps a tracked center below the wave's own level.
15. No lost gap ends at a rise whose crest no longer counts, except at a switch-on.

## Other rules
- A switch-on from below the band, within a stream's first `lost_after`, counts as a rise. So it can start a short first cycle.
- A spike counts like any other sample.
- The default center follows the cycles' means, and never changes to the midrange unasked. Narrow pulses need `:midrange`.
- A tracked center moves toward each cycle's own mean or midrange, unless the last twelve cycles since a gap differ. They do if the height changes by more than the dead band from one to the next, or if the troughs go both up and down by more than that. It then moves toward their mean over time, or their joint midrange. The search reads its cycles in the same way, twelve at a time.
- Among cycles that are read together, a period only counts for as much as the second longest. Another cycle's crest or trough only counts as far as two of them reach. So one spike or pause doesn't count again and again.
- The search for a center takes three times `lost_after`, and finds one level for all of that time.
- A cycle is weak if its height is under the caller's threshold. That isn't relative to earlier cycles, so a long sag never comes to count as normal.
- A signal has stopped when a cycle stays unfinished for longer than its deadline. A shorter pause is measured as a slow cycle.
- A cycle's pace is the longest period among the `pace_cycles` cycles just before it, if there are that many since the last gap or `finish`. Weak cycles count, and so does one that's waiting for the signal to come down.
- With a `stall_ratio` and a pace, the deadline is their product, rounded to whole samples with halves going up, and kept from two samples to `lost_after`. Otherwise it's `lost_after`. The product is taken in samples, so the sample rate never changes how it's rounded.
- If a rise creeps past its own cycle's deadline before it leaves the dead band, the loss comes at the sample after the rise, and has that sample's time.
- A stall is an ordinary loss. But a tracked center is only looked for again if the signal is still lost `lost_after` after the stalled cycle's first sample.
- A stall among held samples is reported late, and its samples don't count toward the center that's found. The search's rough level may miss a stall, so it also tracks once from the center that it found, and leaves out the cycles in that run's stalls, unless there are no others.
- The total `slowdown` is the largest period divided by its own cycle's pace, among reported cycles. It can be under 1.
- A stuck signal has to stay above the band that its rise went through, around the cycle's own `center`, and not above the band that tracking has moved since.
- A lead is between the two channels' fundamentals over the cycle, and not between their crossings.
- A sample on an edge of the dead band is inside it.
- A rise ends a lost gap only after a crest that still counts. A crest is dated from the sample at which the signal came up above the band. Staying there doesn't renew it, and nor do unreadable samples.
- A crest counts for `lost_after`, and unreadable samples count toward that time. But one that came up before the loss only counts until the deadline that was running then, even if the loss was for an unreadable sample. One that comes up at the very sample of the loss isn't before it.
- If a tracked center leaps so far that the next cycle ends without coming down to a cycle's band, the signal hasn't stuck, and that cycle is reported then.
- `lost_after` is rounded to whole samples, and has to be at least two.
- A NaN, an infinity or a sample beyond ±1e100 is unreadable. Unless it's filled, in the first channel it's a loss at that sample, and the open cycle becomes a gap. In the second, a cycle that has it or borders on it only loses its comparison.
- A hole is a run of unreadable samples in one channel. If it has at most `bridge_samples`, and a readable sample on each side, it's filled evenly along the straight line between those two, and its samples count as if they had been read. No part of any other hole is filled.
- No hole is filled across a `finish`. One that ends at a `finish`, or starts there, lacks a side.
- While a hole in either channel may yet be filled, a meter holds back both channels from that hole's start. So an event can come up to `bridge_samples` samples later, but its times don't change.
- If a stream mixes `push` with `push_pair`, the samples that `push` gave are a hole in the second channel, which is filled like any other.
- A cycle's `bridged` counts the first channel's filled samples among its own, and not one that only borders on it. The total leaves out those in gaps.
- A crossing's time that would be rounded up to its boundary's sample is given as the last number before that sample's time.
- The gap that `finish` reports ends at the time when the next sample would have come.
- A gap has at most one `:lost` event, and keeps the reason for its first loss. Two gaps can be adjacent, if a signal comes back for less than a cycle.
- A tracked center is looked for in three times `lost_after` of samples, by cutting them at their mean. If that gives no whole cycle, they're cut at their midrange, and then at the level that they rise through most often.
- A cycle that's dropped because the signal stuck doesn't move a tracked center. The search leaves it out too, unless it finds no other cycle. But it judges by its own trial level, and takes the end of its samples for the end of the stream.
- A new search for the center drops the swing that's under way, even on its crest. So a missing sample at a crossing can cost one cycle more than with a fixed center.
- A center that was found from whole cycles is kept through `finish`. If the next samples are at another level, they're lost until it's found again.
- If a stream ends or goes missing after `lost_after` but before its first whole cycle, a tracked center is guessed to be its midrange until then. It isn't lost as stopped if it crossed that in time. The guess isn't used for any later samples.
- A tracked center moves at most once in a cycle, at the first sample that's above the band it should have. If the signal falls below the old band first, or is lost, it stays where it is for that cycle. So while it drifts, a cycle starts on the previous cycle's center, and ends on its own.
- If the signal dipped on its way up to that sample, the center only rises far enough to keep the dip inside the band. If the dip is on the band's edge already, the center goes all the way, unless the signal would then have come down out of the band.
- If the wave has no crest about the level that the center should have, as after a spike, tracking starts again from where the center is.
- Extremes are actual samples, and aren't interpolated. Averages follow the trapezoid rule between the crossings. `time_above()` is the time before the fall, with any dips into the band.
- A cycle has no lead if the second channel's height is at most twice its dead band.
- The total mean product weights cycles by their periods. The total phase is a circular mean that weights them equally. Weak cycles count in every total.
