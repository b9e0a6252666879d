# Notes

## Open questions
Should hindsight's resting envelope have to be steady too? The rule names only the live one, so a spike in a resting sample's last smoothing window is accepted, and can still blind hindsight. With 2,000 frames of sin(t × t) at 1 kHz, and 100 at frame 1985, hindsight misses a burst of ten times the resting size, so its stride has no lead. Announcements aren't affected.

Should the settling time grow with the amplifier's range? With that signal and no spike, a 5 Hz cutoff, clip levels of ±1,000,000, and frames 330 to 629 at the upper one, the ringing outlasts it and announces a step at 1765.

## Rules that must always hold
1. A live decision never depends on a later sample, or on how the samples were cut into packets.
2. A burst stays above the resting threshold for at least the minimum duration, and every stretch that does so is reported once, whole.
3. A stride with a clipped sample is never measured, and an excluded stride says why.
4. Start and end samples are exactly those of the plain version, in both modes, on any number of cores.
5. A live controller is never credited with knowing of a burst before it could have.
6. One muscle's signal never changes another muscle's bursts.
7. A stride has a lead only if live caught the last burst that hindsight starts in it, and the lead counts from that decision. A burst is passed over for this if its paired live burst starts at or after the heel strike that ends the stride.
8. A resting sample with a flat channel is never accepted, and a channel that isn't flat is never refused as flat.
9. The announcements that are scored are exactly those that a live stream gives for the same samples, however they're cut into packets. No heel strike or later sample has any part in them.
10. No announcement comes less than a pause after another, or after a clipped sample on a channel that the rule names, and none comes at such a sample's frame.
11. Each announcement comes exactly the wait after a frame at which the same rule with no wait announces, and has the same voters.
12. A resting sample with an unsteady channel is never accepted.
13. No step is announced less than the settling time after a voter or a veto clips.
14. No stride is measured less than the settling time from a clipped sample.

## Other rules
- A sample at a clip level, or past it, is clipped. Only strides are excluded for that: `find_bursts` and a live stream still report the bursts that clipping makes.
- Clipping on any channel excludes the whole stride.
- A stride is also excluded if a burst that reaches into it has a clipped sample outside it.
- A sample that's NaN, or is 1e12 or more in size, is refused. A refused packet doesn't advance a stream's count of frames.
- A resting sample is refused if it's shorter than ten smoothing windows, is clipped, or has a flat or an unsteady channel. Bad samples and the length are checked first, and then each channel in turn, for clipping and then for flatness. Only if they all pass is the lowest unsteady channel refused.
- Each mode has its own thresholds, from its own envelope of the resting sample.
- The cutoff has to be from 0.0005 to 0.4 times the sample rate.
- The minimum duration is rounded up to whole frames, and the smoothing window to the nearest odd number of them.
- Heel strikes go to the nearest frame. They're refused if they're tied, out of order or outside the recording.
- One sample at or below the threshold ends a burst.
- A burst that's still on when a recording ends is reported up to that end, if it's long enough by then.
- A burst that starts before the first heel strike, or at or after the last, is in no stride's activations.
- Each hindsight burst is paired with the first overlapping live burst that isn't paired yet and isn't too early, and the pair belongs to the stride where the hindsight one starts.
- A live burst is too early for a hindsight one if it was decided before that began, or was over before that had lasted the minimum. It gets no credit for that burst, even if it stays on through it.
- A stride reports both kinds of overlap: two muscles that are on together, and the part of a muscle's activity that both modes see.

## Step rules
- A rule has voters, how many of them are needed, vetoes (none by default), a pause (400 ms), a wait (0), and a least and a greatest useful warning (50 and 300 ms). The greatest is rounded down to whole frames, and the least, the pause and the wait up.
- A rule is refused if it has no voter, names a channel that doesn't exist or names one twice, needs fewer than one voter or more than it has, has a pause or a warning that's negative or over a minute, has a least warning above its greatest, or has a wait that's negative or longer than its pause. Times are compared before rounding. The first of those is the reason given, with the channels taken one by one, voters first. Scoring checks the rule before the recording.
- A muscle is on from the frame at which live mode decides on its burst, up to but not including the one at which it switches off. The end of a recording switches nothing off.
- A rule holds at a frame if enough voters are on and no veto is, after all of that frame's switches. A step is decided where it holds and didn't at the frame before, unless the frame's number is less than the window plus the minimum duration.
- A pause starts at each decision, and at each clipped sample on a voter or a veto. The second kind lasts the rule's pause or the settling time, whichever is longer. No step is decided in a pause, but exactly its length later is allowed. One that's held back, by a pause or at the start, never comes later, and starts no pause.
- A step is announced the wait after it's decided. The announcement has that later frame, and the voters that were on at the decision, in channel order. Muscles that switch during the wait don't change it, even vetoes.
- A clipped sample on a voter or a veto during the wait, up to and including the announcement's frame, drops the announcement for good.
- A stream with a rule gives each announcement with the packet that has its frame, so one that's still waiting when the samples end is never given or scored. Events don't wait. The stream's memory doesn't grow, and a refused packet changes nothing, so it doesn't count towards a wait.
- Scoring refuses input and excludes strides just as `analyze` does, even for a channel that the rule doesn't name.
- An announcement belongs to the stride that has its frame, even if it was decided in an earlier one, and its warning runs to the heel strike that ends it. It's early if that's over the greatest, late if it's under the least, in time if it's the stride's first that is neither, and otherwise a repeat.
- A measured stride's step is announced if it has one in time, even after an early one, and missed if not. An announcement in an excluded stride, or in none, is unscored and has no warning, but its decision still starts a pause.
- A score's summary counts the steps announced and missed, the strides excluded, and the early, late, repeated and unscored announcements. It gives the spread of the warnings in time, as for a lead.
