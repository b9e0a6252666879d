# Notes

## Rules that must always hold
1. A live decision never depends on a later sample, or on how the samples were cut into packets.
2. A burst stays above the resting threshold for at least the minimum duration, and every stretch that does so is reported once, whole.
3. No stride is measured if a clipped sample is in it, or less than the settling time from it. An excluded stride says why.
4. Start and end samples are exactly those of the plain version, in both modes, on any number of cores.
5. A live controller is never credited with knowing of a burst before it could have.
6. One muscle's signal never changes another muscle's bursts.
7. A stride has a lead only if live caught the last burst that hindsight starts in it, and the lead counts from that decision. A burst is passed over for this if its paired live burst starts at or after the heel strike that ends the stride.
8. A resting sample with a flat or an unsteady channel is never accepted, and a channel that isn't flat is never refused as flat.
9. The announcements that are scored are exactly those that a live stream gives for the same samples, however they're cut into packets. No heel strike or later sample has any part in them.
10. No announcement comes less than a pause after another. Once a voter or a veto clips, none comes at that frame, or less than a pause or the settling time later, whichever is longer.
11. Each announcement comes exactly the wait after a frame at which the same rule with no wait announces, and has the same voters.

## Other rules
SPEC.md and README.md give the rest.

Settings and input:
- The cutoff has to be from 0.0005 to 0.4 times the sample rate.
- The minimum duration is rounded up to whole frames, and the smoothing window to the nearest odd number of them.
- Heel strikes go to the nearest frame, before they're checked.
- In a resting sample, bad samples and the length are checked first, and then each channel in turn, for clipping and then for flatness.

Bursts:
- Each mode has its own thresholds, from its own envelope of the resting sample.
- One sample at or below the threshold ends a burst.
- A burst that's still on when a recording ends is reported up to that end, if it's long enough by then.
- A burst that starts before the first heel strike, or at or after the last, is in no stride's activations.
- Each hindsight burst is paired with the first overlapping live burst that isn't paired yet and isn't too early, and the pair belongs to the stride where the hindsight one starts.
- A live burst is too early for a hindsight one if it was decided before that began, or was over before that had lasted the minimum. It gets no credit for that burst, even if it stays on through it.

Steps:
- If a rule has several faults, the reason is the first of these: no voter; a channel that doesn't exist or is named twice, taking them one by one, voters first; a bad number of voters needed; a pause, a least warning or a greatest warning that's out of range; warnings that are out of order; a bad wait. Scoring checks the rule before the recording.
- An announcement lists its voters in channel order.
- The end of a recording switches nothing off, so it doesn't lift a veto.
- A step starts a pause even if its announcement is unscored.
- A stream's memory doesn't grow, with or without a rule.
