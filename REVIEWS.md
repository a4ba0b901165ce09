# Reviews

## 2027-01-08, at 91f58a0

It found two bugs. Both were seen through a caller that isn't committed.

In the cases below, **mains** is 325 sin(2π(50t + 0.003)) at 4000 samples a second, with a dead band of 20, `lost_after` 0.035 and the default center, unless a case says otherwise.

### What was tried

- 30,000 generated two-channel recordings with a known period: ten shapes, with noise, rounded levels, holes, and outages at one level. They had every kind of center, with and without `stall_ratio` and `bridge_samples`. Each gave the same events as the same samples filled in beforehand and pushed in random batches, and each cycle's `bridged` was right. The few wrong periods were from a jump up through the band (gap 1 below), or from a wave that rests near the band's edge with a `tracking_cycles` of 1.
- Sags, a dying oscillation, steps in level, spikes, pulses of changing width, outages at two levels, and leads at 2.3 to 20 samples a cycle.
- Four million samples each of a sine, a ramp, noise, ties, stairs, a flat line and long overlapping holes, with `lost_after` from 100 to 1e15 samples and `bridge_samples` up to 1e14. None panicked, or took over 1.2 s.

### Bugs

**1. An outage that's high and then low invents a period when the signal comes back.** A sensor does that if it hangs and is then reset, or if its output drains away.

- Input: one second of mains. It's held at 325 from 0.305 s and at -325 from 0.700 s, and the wave is back from 0.708 s.
- Right answer: a stopped gap to the first true crossing, at 0.7199 s, and only periods of 20 ms. That's what it gives if the whole outage is at either level. SPEC.md says "no invented period", and NOTES.md says that after a stop "the jump with which it comes back starts no cycle". README.md's limits only have a short cycle *before* a jump, or at the start of a stream.
- What it did: the gap ends at the jump, at 0.7078 s, and a cycle of **10.4 ms** (96 Hz) is reported and counted. The center is then -167 and not 0, so the next cycle's duty is 0.67, and twelve cycles later it's still 0.52. The false cycle is 11.4 ms with `:midrange`, and 12.0 ms with a center fixed at 0.
- With a `stall_ratio`, a plain decay is enough. Take 512 + mains for 10 s, with `lost_after` 1.5 and `stall_ratio` 2. From 5.005 to 6.008 s, it's 837 exp(-(t - 5.005) / 0.3) instead. The loss is reported, and then a cycle of 12.0 ms from 6.0079 s.
- Written out, with one sample a second, a center fixed at 0, a dead band of 1 and `lost_after` 20, where T is -2, 2, 6, 6, 2, -2, -6, -6: T twice, then -2, 2, then 6 sixty times, -6 ten times, then 2, -2, -6, -6, and T twice. The stopped gap should end at 92.5. It ends at 87.75, and a cycle of 4.75 follows.

**2. With a tracked center, a healthy wave that goes missing before its first whole cycle is called stopped, and too early.** This one is minor, since no cycle is lost by it.

- Input: the first 150 samples of mains, and then a NaN. It's the same if the NaNs last until 0.5 s and the wave then goes on, and with `:midrange`.
- Right answer: a partial gap to 0.0199 s, a loss at 0.0375 s, and an unreadable gap, as a center fixed at 0 gives. The wave never stopped, and it rose through its midrange in time. NOTES.md says that such a stream isn't lost for that, and that a NaN is a loss at its own sample. Without the NaN, there's no loss.
- What it did: a loss at 0.035 s, ten samples before the NaN, and one **stopped** gap from 0.

### Gaps for the owner to decide

README.md or NOTES.md names each of these, except as said. Each was tried, and could hurt a user.

1. **A jump up through the band** leaves a short cycle if the signal then goes missing or dips. Mains that jumps to 325 at 0.312 s, and is NaN from 0.33 s, has a last cycle of 11.9 ms. If it sticks at 21 ± 2 instead, with a fixed center, that's 12.0 ms.
2. **A spike costs more than the "few cycles" that README.md gives,** since it's `lost_after` that counts. With the README's buoy settings and a 10-second sine of amplitude 1, one sample of -9999 cost 12 waves, or 24 in the first six minutes. With `:midrange`, one of 99 there cost 36. A fixed center lost none, but split one in two.
3. **A deep sag can be called stopped,** with a tracked center. Mains that falls to 7% at 0.51 s still leaves the band on both sides, but gets a loss, and loses three cycles. A fixed center keeps them all. README.md's limits don't have this one.
4. **Nothing shows that the second channel was filled.** With a current of amplitude 10 in phase with mains, 20 filled samples at its crest gave a mean product of 1457 and not 1625, with a `bridged` of 0.
5. **A filled hole can hide a swing.** With `lost_after` 0.045 and `bridge_samples` 40, NaNs from 0.5 to 0.51 s gave one cycle of 40 ms, and no loss. That setting is against the README's advice, but is accepted.
6. **A stall before there's a pace** is a cycle. With `lost_after` 1.5 and `stall_ratio` 2, mains that's 0 from 0.045 to 1.005 s has a period of 0.98 s, and no loss.
7. **A switch-on** from -325 at 0.028 s, with a fixed center, gave a first cycle of 11.8 ms.
8. **The search finds one level.** With `lost_after` 10, mains that steps up by 400 at 10 s was lost for 20 s, which is 1000 cycles.
9. **Narrow pulses** (5 for 2 samples in 100, with a dead band of 0.5) give no cycle with the default center, and are called stopped.

## 2027-01-08, second review, at 3e1af44

It found three more bugs, through a caller that isn't committed. The code is the same as in the review above, whose bugs and gaps are still open. **Mains** and **T** are as they are there.

**Pulse(h, d)** is a 1-second beat with a second hump, like blood pressure's: 80 + 40 exp(-((u - 0.2) / 0.1)²) + h exp(-((u - 0.2 - d) / 0.1)²), where u is t mod 1. It has 100 samples a second, a dead band of 1, `lost_after` 1.5 and the default center.

### What was tried

- Waves with more than one hump: 400 mixes of a second and a third harmonic, and pulses, from several starting phases and after outages. Eighteen hours of irregular swell were searched for rises inside a cycle.
- Dimmers and inverters that are filtered, leak, or are off 50 Hz, and a stall that has a NaN in it.
- These showed nothing wrong: 7,400 short recordings, with tracked centers against a fixed one; `finish` between recordings, including empty ones and ones at another level; amplitudes from 1e-150 to 1e92, and offsets up to 1e15; a second channel that's inverted, offset, rectified, a harmonic or noise, at 10 or more samples a cycle; and the demo.
- Six two-channel streams of 50 million samples, with stalls, holes and outages. Each took under 4 s and 14 MB.

### Bugs

**1. A tracked center can settle at a wrong level for good, and then doubles the frequency.** Nothing warns of it, and it depends on what came before, and not on the wave.

- Input: an hour of pulse(20, 0.25), which is 0 from 10 to 14 s.
- Right answer: one loss, and then periods of 1 s about a center of 90.6, as before the outage. That's the wave's mean, and its notch stays above that, at 91.6. A center fixed at 90.62 gives 3593 such cycles, and with no outage the default center gives 3599.
- What it did: **7179 cycles**. From the outage to the end of the hour, every beat is cut in two, at last into 0.715 s and 0.285 s, and the center stays near 95. `:midrange` gives 7179 too. Of 100 ends for the outage, from 12 to 17 s, 35 did this.
- It needs no outage. Take 10 s of 100 (sin θ + 0.6 sin 2θ + 0.4 sin(3θ + π/3)), where θ = 2π 50t, with the settings of mains but a dead band of 5. That gives 499 cycles of 20 ms. Begun 12.5 ms later in the wave, it gives **999**, of 7.6 to 12.5 ms, with centers from -17 to -5. Its mean is 0, and a center fixed there gives 499 both times.

**2. With a tracked center, a whole rise is missed after a crest that only just clears the band.** Two waves become one, or a healthy signal is called stopped.

- Input: one sample a second, a dead band of 1, `lost_after` 20 and the default center. T twenty times, then -2, 2, 14, 14, 2, -2, -6, -6, then -2, 1.1, -2, -6, -6, and T four times.
- Right answer: a boundary near 173.5, where the signal rises from -6 to 6. That's far through the band of any center that it has, and README.md says that a cycle runs from one rise's crossing to the next. A center fixed at 0 has that boundary, and 25 cycles.
- What it did: one cycle of **12.9 s** from 168.65, about a center of 0.12, with that rise inside it. It's the same with `:midrange`. With `lost_after` 12, it gives a **loss** at 181, a stopped gap from 168.65 to 189.5, and 22 cycles.
- 100 s of pulse(10, 0.3), which never stops or changes, gets **7 losses**, the first at 1.97 s. A center fixed at its mean, 88.85, gets none.
- With the README's buoy settings, six hours of irregular 10-second swell had 6 or 7 cycles with a whole rise inside, in each of three seas. One such rise went from 1.08 below the center to 0.79 above it. There were 36 to 53 with a `tracking_cycles` of 4, over 400 with 1, and none with a fixed center.

**3. One NaN at the start of a stall lets the jump out of it invent a period.** This is with any center. A sensor may well drop a sample as it fails.

- Input: 10 s of mains, with `lost_after` 1.5 and `stall_ratio` 2. It's -325 from 6.005 to 6.508 s, and the sample at 6.005 s, or at 6.025 s, is NaN.
- Right answer: a gap to the first true crossing, at 6.5199 s, and only periods of 20 ms. That's what it gives without the NaN, or with the NaN at 6.05 s. SPEC.md says "no invented period", and NOTES.md says that the jump with which a stopped signal comes back starts no cycle. NOTES.md does let a rise count within `lost_after` of a crest, but README.md's limits don't have this case.
- What it did: an unreadable gap to the jump, at 6.5079 s, and then a cycle of **12.0 ms** (83 Hz), with a duty of 0.17, which is reported and counted.

### Gaps for the owner to decide

These follow the rules as they're written, and are numbered on from those above.

10. **A smoothed dimmer has its wrong periods again,** with a tracked center. Its rest creeps strictly up, so it's timed at the center, and the least move of that shifts the crossing along the rest. Take mains at 49.7 Hz that's 0 for the first half of each half cycle, and smooth it by y = (y + x) / 2. The periods are from 17.5 to 23.0 ms, and the duties from 0.32 to 0.67. A center fixed at 0 gives 20.0 to 20.25 ms, and noise of ±0.001 cures it too. README.md's limits don't have this one.
11. **Stalls that recur before there's a pace are never noticed.** This goes beyond gap 6, since each one sets the pace for the next. With `lost_after` 1.5, `stall_ratio` 2 and `pace_cycles` 64, a 50 Hz wave that's 0 for the last quarter of every second had 12,500 stalls, and no loss.
