# Notes

## Open questions
- **What is the center?** The spec only says that it's tracked. It follows the cycles' means by default. A caller can choose the midpoint of their extremes, which suits narrow pulses, or a fixed level.
- **What makes a cycle weak?** Here, a height under a threshold that the caller gives. It isn't relative to earlier cycles, so a long sag never comes to count as normal.
- **When has a signal stopped?** When a cycle stays unfinished for longer than the caller's `lost_after`. A shorter pause can't be told from a slow cycle, and is measured as one.
- **What is the lead measured between?** The two channels' fundamentals over the cycle, and not their crossings. Those agree for waves of one shape. For pulses of different widths, it's middle to middle, and not edge to edge.

## Rules that always hold
1. Each cycle or gap starts exactly where the one before it ended.
2. Every sample belongs to exactly one cycle or one reported gap.
3. A ripple that stays inside the dead band never starts a cycle.
4. A signal that stops is reported as lost, and no period is made up for the silence.
5. A cycle's measurements are those of the wave between its own two crossings.
6. The totals count exactly what was reported.
7. How the samples are split into batches never changes an answer.

## Other rules
- If noise crosses the center several times in one rise, the last crossing is the boundary. A sample on the center isn't above it, and one on an edge of the dead band is inside it.
- A rise counts only within `lost_after` of the last crest or the start of the stream. Unreadable samples count toward that time. After a stop, the signal has to swing from crest to crest first, so the jump with which it comes back starts no cycle.
- A signal that stops by jumping from a trough to above the dead band has made a real crossing, which ends its last cycle.
- `lost_after` is rounded to whole samples, and has to be at least two.
- A NaN, an infinity or a sample beyond ±1e100 is unreadable. In the first channel it's a loss at once, and the open cycle becomes a gap. In the second, a cycle that has it or borders on it only loses its comparison.
- The gap that `finish` reports ends at the time when the next sample would have come.
- A gap has at most one `:lost` event, and keeps the reason for its first loss. Two gaps can be adjacent, if a signal comes back for less than a cycle.
- A tracked center is looked for in three times `lost_after` of samples, by cutting them at their mean. If that gives no whole cycle, they're cut at their midrange, and then at the level that they rise through most often.
- A spike counts toward a tracked center like any other sample. If it pulls the center out of the wave's reach, as it easily does with `:midrange`, the signal is lost until the center is found again.
- If a stream ends after `lost_after` but before its first whole cycle, a tracked center is guessed to be its midrange. It isn't lost if it crossed that in time.
- The center holds still within a cycle, and moves between cycles. So while it drifts, a cycle starts on the previous cycle's center, and ends on its own.
- Extremes are actual samples, and aren't interpolated. Averages follow the trapezoid rule between the crossings.
- A cycle has no lead if the second channel's height is at most twice its dead band, or if either channel's fundamental has an amplitude of at most 1% of its effective value about its mean.
- The total mean product weights cycles by their periods. The total phase is a circular mean that weights them equally. Weak cycles count in every total.
