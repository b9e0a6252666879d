# Reviews

## 2027-01-08, of c8a1b05
One small bug, in a limit that README.md gives. No wrong burst, lead, announcement or score, and no panic.

### What was tried
All of it ran in optimized builds, on a processor with AVX-512.
- 6,000 random setups against the plain versions in tests/, on one core and on four. They had 1 to 33 channels, 200 Hz to 4 kHz (with fractional rates), units from 1e-6 to 1e6, both ends of the cutoff's range, no smoothing, identical and flat channels, and 0 to several hundred thousand frames. Bursts, summaries, some 150,000 announcements and their scores all agreed, and so did the reports of the shorter recordings.
- In those, waits from 0 to the whole pause, strides of one frame, and packets of mixed sizes with empty and refused ones between them. A NaN, an infinity or -1e12 was always refused at the right frame and channel.
- From another project, after `stet add`: README's two examples, heel strikes at and past each end, 240 made-up walks at 200 Hz to 40 kHz against their true bursts, recordings that start in mid-stride, and strong mains hum.
- An hour of 16 channels with all strides alike, with one stride and with 36,000, with a channel that's always clipped, with all zeros, and with extreme settings. No call took over 2.3 s.

The cases below have one channel at 1,000 Hz, clip levels of ±1,000 and the default settings, unless they say otherwise. The resting sample and the recording have 2,000 frames, and frame t is sin(t × t). Heel strikes are at 0 s and 1 s, and the rule is `StepRule { voters: [0], needed: 1 }`. A range leaves out its end.

### Bug: clipping spills further into a measured stride than README.md says
- **Input.** Frames 731..931 read 1,000, and there's a third heel strike at 2 s.
- **Right answer.** README.md says that after 200 ms or so at a clip level, "up to about 30 ms" can count in the next stride's `live_frames`. The muscle is never on, so that's at most about 30 here.
- **What it did.** The second stride is measured, with `live_frames` of 42. On made-up walks (seeds 0 to 3, three strides, the rectus femoris alone), 200 ms of clipping added up to 45 ms.
- It doesn't take long clipping. With clip levels of ±100, a single 100 at frame 989 also gives 42.
- A lower cutoff makes it worse, and can give the stride an activation. With `high_pass_hz: 10.0`, clip levels of ±32,767, and 32,767 in frames 296..696, the second stride is measured with 117 live frames and 41 hindsight frames, and its summary counts a burst that live missed. README.md mentions only live frames and live overlaps.

NOTES.md's rule on exclusion is kept in each case. What's wrong is the bound that a lab would rely on.

### For the owner to decide
These follow the rules as written, but could hurt a user. The worst is first.
1. **A knock that doesn't clip announces a step.** One sample of 200 at frame 750, a fifth of the clip level, is announced at 789 and scored as in time. On the walk of README's second example, adding 200 µV to both hamstrings in frames 2000..2020 announces a step 576 ms before the heel strike. README.md says that a spike can last as a burst, but not that it can unlock a knee.
2. **So does a tug that takes over 40 ms to reach the clip level.** Add 10 × (t - 700) in frames 700..800, and hold 1,000 in 800..850. A step is announced at 741. The stride is excluded, so the score calls that unscored, and not early.
3. **One spike at rest can blind a channel, with no warning.** With frames 750..950 multiplied by 10, the step is announced at 790. Set resting frame 1000 to 100, and the sample is still accepted, but nothing is announced. On the same walk as in 1, adding 1,000 µV to frame 2000 of channel 1 at rest turns three announced steps into three missed.
4. **A veto that goes dead stops vetoing.** Multiply channel 0 by 30 in 750..950, and a veto on channel 1 by 30 in 700..990. Nothing is announced. If the veto reads 0 from frame 300 on instead, a step is announced at 790, in a measured stride. Only the resting sample is checked for a flat channel.
5. **Clipping during a wait drops the step** (the open question in NOTES.md). It can also count as a miss in a stride with no clipping. Multiply 800..850 by 30, set frame 880 to 1,000, wait 300 ms, and add a heel strike at 1.4 s. The first stride is excluded, nothing is announced, and the second is missed.

Two gaps that the owner has already accepted behave as README.md says. A dead channel that reads 0.01 in every fifth resting frame, and otherwise 0, is accepted and gives a lead of 959 ms. With 100..300 multiplied by 30 and 850..890 by 1.3, both modes miss the last burst, and the lead is 860 ms.
