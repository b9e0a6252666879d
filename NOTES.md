# Notes

## Open questions
- **Which overlap does the spec mean?** It could be two muscles that are on together, or the part of a muscle's activity that both modes see. Each stride reports both.
- **Should clipping on one channel exclude the whole stride?** It does, since the overlap of two muscles needs both of them.
- **Should a short dip end a burst?** Many labs bridge such gaps. The spec says that a burst must stay above the threshold, so a single sample at or below it ends the burst.

## Rules that must always hold
1. A live decision never depends on a later sample, or on how the samples were cut into packets.
2. A burst stays above the resting threshold for at least the minimum duration, and every stretch that does so is reported once, whole.
3. A stride with a clipped sample is never measured, and an excluded stride says why.
4. Start and end samples are exactly those of the plain version, in both modes.
5. A live controller is never credited with knowing of a burst before it could have.
6. One muscle's signal never changes another muscle's bursts.
