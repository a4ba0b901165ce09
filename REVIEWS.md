# Reviews

## 2027-01-08, at 91f58a0

It found two bugs. Both were seen through a caller that isn't committed.

In the cases below, **mains** is 325 sin(2π(50t + 0.003)) at 4000 samples a second, with a dead band of 20, `lost_after` 0.035 and the default center, unless a case says otherwise.

### What was tried

- 30,000 generated two-channel recordings with a known period: ten shapes, with noise, rounded levels, holes, and outages at one level. They had every kind of center, with and without `stall_ratio` and `bridge_samples`. Each gave the same events as the same samples filled in beforehand and pushed in random batches, and each cycle's `bridged` was right. The few wrong periods were from a jump up through the band (gap 1 below), or from a wave that rests near the band's edge with a `tracking_cycles` of 1.
- Sags, a dying oscillation, steps in level, spikes, pulses of changing width, outages at two levels, and leads at 2.3 to 20 samples a cycle.
- Four million samples each of a sine, a ramp, noise, ties, stairs, a flat line and long overlapping holes, with `lost_after` from 100 to 1e15 samples and `bridge_samples` up to 1e14. None panicked, or took over 1.2 s.

### Bugs

**1. An outage that's high and then low invents a period when the signal comes back.** A sensor does that if it hangs and is then reset, or if its output drains away.

- Input: one second of mains. It's held at 325 from 0.305 s and at -325 from 0.700 s, and the wave is back from 0.708 s.
- Right answer: a stopped gap to the first true crossing, at 0.7199 s, and only periods of 20 ms. That's what it gives if the whole outage is at either level. SPEC.md says "no invented period", and NOTES.md says that after a stop "the jump with which it comes back starts no cycle". README.md's limits only have a short cycle *before* a jump, or at the start of a stream.
- What it did: the gap ends at the jump, at 0.7078 s, and a cycle of **10.4 ms** (96 Hz) is reported and counted. The center is then -167 and not 0, so the next cycle's duty is 0.67, and twelve cycles later it's still 0.52. The false cycle is 11.4 ms with `:midrange`, and 12.0 ms with a center fixed at 0.
- With a `stall_ratio`, a plain decay is enough. Take 512 + mains for 10 s, with `lost_after` 1.5 and `stall_ratio` 2. From 5.005 to 6.008 s, it's 837 exp(-(t - 5.005) / 0.3) instead. The loss is reported, and then a cycle of 12.0 ms from 6.0079 s.
- Written out, with one sample a second, a center fixed at 0, a dead band of 1 and `lost_after` 20, where T is -2, 2, 6, 6, 2, -2, -6, -6: T twice, then -2, 2, then 6 sixty times, -6 ten times, then 2, -2, -6, -6, and T twice. The stopped gap should end at 92.5. It ends at 87.75, and a cycle of 4.75 follows.

**2. With a tracked center, a healthy wave that goes missing before its first whole cycle is called stopped, and too early.** This one is minor, since no cycle is lost by it.

- Input: the first 150 samples of mains, and then a NaN. It's the same if the NaNs last until 0.5 s and the wave then goes on, and with `:midrange`.
- Right answer: a partial gap to 0.0199 s, a loss at 0.0375 s, and an unreadable gap, as a center fixed at 0 gives. The wave never stopped, and it rose through its midrange in time. NOTES.md says that such a stream isn't lost for that, and that a NaN is a loss at its own sample. Without the NaN, there's no loss.
- What it did: a loss at 0.035 s, ten samples before the NaN, and one **stopped** gap from 0.

### Gaps for the owner to decide

README.md or NOTES.md names each of these, except as said. Each was tried, and could hurt a user.

1. **A jump up through the band** leaves a short cycle if the signal then goes missing or dips. Mains that jumps to 325 at 0.312 s, and is NaN from 0.33 s, has a last cycle of 11.9 ms. If it sticks at 21 ± 2 instead, with a fixed center, that's 12.0 ms.
2. **A spike costs more than the "few cycles" that README.md gives,** since it's `lost_after` that counts. With the README's buoy settings and a 10-second sine of amplitude 1, one sample of -9999 cost 12 waves, or 24 in the first six minutes. With `:midrange`, one of 99 there cost 36. A fixed center lost none, but split one in two.
3. **A deep sag can be called stopped,** with a tracked center. Mains that falls to 7% at 0.51 s still leaves the band on both sides, but gets a loss, and loses three cycles. A fixed center keeps them all. README.md's limits don't have this one.
4. **Nothing shows that the second channel was filled.** With a current of amplitude 10 in phase with mains, 20 filled samples at its crest gave a mean product of 1457 and not 1625, with a `bridged` of 0.
5. **A filled hole can hide a swing.** With `lost_after` 0.045 and `bridge_samples` 40, NaNs from 0.5 to 0.51 s gave one cycle of 40 ms, and no loss. That setting is against the README's advice, but is accepted.
6. **A stall before there's a pace** is a cycle. With `lost_after` 1.5 and `stall_ratio` 2, mains that's 0 from 0.045 to 1.005 s has a period of 0.98 s, and no loss.
7. **A switch-on** from -325 at 0.028 s, with a fixed center, gave a first cycle of 11.8 ms.
8. **The search finds one level.** With `lost_after` 10, mains that steps up by 400 at 10 s was lost for 20 s, which is 1000 cycles.
9. **Narrow pulses** (5 for 2 samples in 100, with a dead band of 0.5) give no cycle with the default center, and are called stopped.
