# Notes

## Open questions
- **Which dead band does a stuck signal have to stay above, if the center is tracked?** The center moves after each cycle, so there are two. Here it's the band that the cycle's rise went through, around the cycle's own `center`. The alternative is the moved band, but a short cycle can lift that past the stuck level, and would then be reported.

## Rules that always hold
1. Each cycle or gap starts exactly where the one before it ended.
2. Every sample belongs to exactly one cycle or one reported gap.
3. A ripple that stays inside the dead band never starts a cycle.
4. A signal that stops is reported as lost, and no period is made up for the silence.
5. A cycle's measurements are those of the wave between its own two crossings.
6. The totals count exactly what was reported.
7. How the samples are split into batches never changes an answer.
8. A rise that pauses or turns back inside the dead band is timed by the band's edges alone.
9. No reported cycle ends at a rise after which the signal stayed above the band until it was lost as stopped.

## Other rules
- A switch-on from below the band, within a stream's first `lost_after`, counts as a rise. So it can start a short first cycle.
- A spike counts like any other sample.
- The default center follows the cycles' means, and never changes to the midrange unasked. Narrow pulses need `:midrange`.
- The search for a center takes three times `lost_after`, and finds one level for all of that time.
- A cycle is weak if its height is under the caller's threshold. That isn't relative to earlier cycles, so a long sag never comes to count as normal.
- A signal has stopped when a cycle stays unfinished for longer than the caller's `lost_after`. A shorter pause is measured as a slow cycle.
- A lead is between the two channels' fundamentals over the cycle, and not between their crossings.
- A sample on an edge of the dead band is inside it.
- A rise counts only within `lost_after` of the last crest or the start of the stream. Unreadable samples count toward that time. After a stop, the signal has to swing from crest to crest first, so the jump with which it comes back starts no cycle.
- If a tracked center leaps so far that the next cycle ends without coming down to a cycle's band, the signal hasn't stuck, and that cycle is reported then.
- `lost_after` is rounded to whole samples, and has to be at least two.
- A NaN, an infinity or a sample beyond ±1e100 is unreadable. In the first channel it's a loss at that sample, and the open cycle becomes a gap. In the second, a cycle that has it or borders on it only loses its comparison.
- A crossing's time that would be rounded up to its boundary's sample is given as the last number before that sample's time.
- The gap that `finish` reports ends at the time when the next sample would have come.
- A gap has at most one `:lost` event, and keeps the reason for its first loss. Two gaps can be adjacent, if a signal comes back for less than a cycle.
- A tracked center is looked for in three times `lost_after` of samples, by cutting them at their mean. If that gives no whole cycle, they're cut at their midrange, and then at the level that they rise through most often.
- A cycle that's dropped because the signal stuck doesn't move a tracked center. The search leaves it out too, unless it finds no other cycle. But it judges by its own trial level, and takes the end of its samples for the end of the stream.
- A new search for the center drops the swing that's under way. So a missing sample at a crossing can cost one cycle more than with a fixed center.
- A center that was found from whole cycles is kept through `finish`. If the next samples are at another level, they're lost until it's found again.
- If a stream ends after `lost_after` but before its first whole cycle, a tracked center is guessed to be its midrange. It isn't lost if it crossed that in time.
- The center holds still within a cycle, and moves between cycles. So while it drifts, a cycle starts on the previous cycle's center, and ends on its own.
- Extremes are actual samples, and aren't interpolated. Averages follow the trapezoid rule between the crossings. `time_above()` is the time before the fall, with any dips into the band.
- A cycle has no lead if the second channel's height is at most twice its dead band, or if either channel's fundamental has an amplitude of at most 1% of its effective value about its mean.
- The total mean product weights cycles by their periods. The total phase is a circular mean that weights them equally. Weak cycles count in every total.
