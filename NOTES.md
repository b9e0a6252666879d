# Notes

## Rules that must always hold
1. A live decision never depends on a later sample, or on how the samples were cut into packets.
2. A burst stays above the resting threshold for at least the minimum duration, and every stretch that does so is reported once, whole.
3. A stride with a clipped sample is never measured, and an excluded stride says why.
4. Start and end samples are exactly those of the plain version, in both modes, on any number of cores.
5. A live controller is never credited with knowing of a burst before it could have.
6. One muscle's signal never changes another muscle's bursts.
7. A stride has a lead only if live caught the last burst that hindsight starts in it, and the lead counts from that decision.
8. A resting sample with a flat channel is never accepted, and a channel that isn't flat is never refused as flat.

## Other rules
- A sample at a clip level, or past it, is clipped. Only strides are excluded for that: `find_bursts` and a live stream still report the bursts that clipping makes.
- Clipping on any channel excludes the whole stride.
- A stride is also excluded if a burst that reaches into it has a clipped sample outside it.
- There's no settling time after clipping. A burst that the recovery makes excludes no stride unless it has a clipped sample.
- A sample that's NaN, or is 1e12 or more in size, is refused. A refused packet doesn't advance a stream's count of frames.
- A resting sample is refused if it's shorter than ten smoothing windows, is clipped, or has a flat channel. Bad samples and the length are checked first, and then each channel in turn, for clipping and then for flatness.
- Each mode has its own thresholds, from its own envelope of the resting sample.
- The cutoff has to be from 0.0005 to 0.4 times the sample rate.
- The minimum duration is rounded up to whole frames, and the smoothing window to the nearest odd number of them.
- Heel strikes go to the nearest frame. They're refused if they're tied, out of order or outside the recording.
- One sample at or below the threshold ends a burst.
- A burst that's still on when a recording ends is reported up to that end, if it's long enough by then.
- A burst that starts before the first heel strike, or at or after the last, is in no stride's activations.
- Each hindsight burst is paired with the first overlapping live burst that isn't paired yet and isn't too early, and the pair belongs to the stride where the hindsight one starts.
- A live burst is too early for a hindsight one if it was decided before that began, or was over before that had lasted the minimum. It gets no credit for that burst, even if it stays on through it.
- A stride reports both kinds of overlap: two muscles that are on together, and the part of a muscle's activity that both modes see.
