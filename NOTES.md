# Notes

## Open questions
- **What is the center?** The spec only says that it's tracked. It follows the cycles' means by default. A caller can choose the midpoint of their extremes, which suits narrow pulses, or a fixed level.
- **What makes a cycle weak?** Here, a height under a threshold that the caller gives. It isn't relative to earlier cycles, so a long sag never comes to count as normal.
- **When has a signal stopped?** When a cycle stays unfinished for longer than the caller's `lost_after`. A shorter pause can't be told from a slow cycle, and is measured as one.
- **What is the lead measured between?** The two channels' fundamentals over the cycle, and not their crossings. Those agree for waves of one shape. For pulses of different widths, it's middle to middle, and not edge to edge.

## Rules that always hold
1. Each cycle or gap starts exactly where the one before it ended.
2. Every sample belongs to exactly one cycle or one reported gap.
3. A ripple that stays inside the dead band never starts a cycle.
4. A signal that stops is reported as lost, and no period is made up for the silence.
5. A cycle's measurements are those of the wave between its own two crossings.
6. The totals count exactly what was reported.
7. How the samples are split into batches never changes an answer.
