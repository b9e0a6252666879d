# Reviews

## 2027-01-08, of c8a1b05
One small bug, in a limit that README.md gives. No wrong burst, lead, announcement or score, and no panic.

### What was tried
All of it ran in optimized builds, on a processor with AVX-512.
- 6,000 random setups against the plain versions in tests/, on one core and on four. They had 1 to 33 channels, 200 Hz to 4 kHz (with fractional rates), units from 1e-6 to 1e6, both ends of the cutoff's range, no smoothing, identical and flat channels, and 0 to several hundred thousand frames. Bursts, summaries, some 150,000 announcements and their scores all agreed, and so did the reports of the shorter recordings.
- In those, waits from 0 to the whole pause, strides of one frame, and packets of mixed sizes with empty and refused ones between them. A NaN, an infinity or -1e12 was always refused at the right frame and channel.
- From another project, after `stet add`: README's two examples, heel strikes at and past each end, 240 made-up walks at 200 Hz to 40 kHz against their true bursts, recordings that start in mid-stride, and strong mains hum.
- An hour of 16 channels with all strides alike, with one stride and with 36,000, with a channel that's always clipped, with all zeros, and with extreme settings. No call took over 2.3 s.

The cases below have one channel at 1,000 Hz, clip levels of ±1,000 and the default settings, unless they say otherwise. The resting sample and the recording have 2,000 frames, and frame t is sin(t × t). Heel strikes are at 0 s and 1 s, and the rule is `StepRule { voters: [0], needed: 1 }`. A range leaves out its end.

### Bug: clipping spills further into a measured stride than README.md says
- **Input.** Frames 731..931 read 1,000, and there's a third heel strike at 2 s.
- **Right answer.** README.md says that after 200 ms or so at a clip level, "up to about 30 ms" can count in the next stride's `live_frames`. The muscle is never on, so that's at most about 30 here.
- **What it did.** The second stride is measured, with `live_frames` of 42. On made-up walks (seeds 0 to 3, three strides, the rectus femoris alone), 200 ms of clipping added up to 45 ms.
- It doesn't take long clipping. With clip levels of ±100, a single 100 at frame 989 also gives 42.
- A lower cutoff makes it worse, and can give the stride an activation. With `high_pass_hz: 10.0`, clip levels of ±32,767, and 32,767 in frames 296..696, the second stride is measured with 117 live frames and 41 hindsight frames, and its summary counts a burst that live missed. README.md mentions only live frames and live overlaps.

NOTES.md's rule on exclusion is kept in each case. What's wrong is the bound that a lab would rely on.

### For the owner to decide
These follow the rules as written, but could hurt a user. The worst is first.
1. **A knock that doesn't clip announces a step.** One sample of 200 at frame 750, a fifth of the clip level, is announced at 789 and scored as in time. On the walk of README's second example, adding 200 µV to both hamstrings in frames 2000..2020 announces a step 576 ms before the heel strike. README.md says that a spike can last as a burst, but not that it can unlock a knee.
2. **So does a tug that takes over 40 ms to reach the clip level.** Add 10 × (t - 700) in frames 700..800, and hold 1,000 in 800..850. A step is announced at 741. The stride is excluded, so the score calls that unscored, and not early.
3. **One spike at rest can blind a channel, with no warning.** With frames 750..950 multiplied by 10, the step is announced at 790. Set resting frame 1000 to 100, and the sample is still accepted, but nothing is announced. On the same walk as in 1, adding 1,000 µV to frame 2000 of channel 1 at rest turns three announced steps into three missed.
4. **A veto that goes dead stops vetoing.** Multiply channel 0 by 30 in 750..950, and a veto on channel 1 by 30 in 700..990. Nothing is announced. If the veto reads 0 from frame 300 on instead, a step is announced at 790, in a measured stride. Only the resting sample is checked for a flat channel.
5. **Clipping during a wait drops the step** (the open question in NOTES.md). It can also count as a miss in a stride with no clipping. Multiply 800..850 by 30, set frame 880 to 1,000, wait 300 ms, and add a heel strike at 1.4 s. The first stride is excluded, nothing is announced, and the second is missed.

Two gaps that the owner has already accepted behave as README.md says. A dead channel that reads 0.01 in every fifth resting frame, and otherwise 0, is accepted and gives a lead of 959 ms. With 100..300 multiplied by 30 and 850..890 by 1.3, both modes miss the last burst, and the lead is 860 ms.

## 2027-01-08, of 55e6ac3
No new bug. The one above is still there. Six more cases are for the owner.

### What was tried
All of it ran from another project, after `stet add`, and aimed at what the review above left out.
- **Other builds.** 400 random setups (1 to 64 channels, 500 to 2,048 Hz) gave the same thresholds, bursts, reports, announcements and step summaries with AVX-512, without it, in a development build, and when called from a parallel loop. So did the first 60 as JavaScript and as Wasm, and valgrind reported nothing on the first 12. A program that imports the package releases and runs. ARM wasn't tried.
- **What's only tested.** In those setups, `envelopes` and `thresholds` gave just the bursts of `find_bursts`. An announcer's events and `open_burst` were a plain stream's, and a copy of an announcer wasn't disturbed by its original. Of up to four bad samples in a recording, the first was always named.
- **Known answers.** Hindsight centers a symmetric pulse exactly, with smoothing from 0 to 100 ms. On 1,640 made-up walks it found every true burst and no other, at most 18 ms early up to 4 kHz, and 21 ms at 40 kHz. The shortest resting sample allowed gave no extra burst or missed step on 300 walks. The largest and least `Duration` are refused as a heel strike, smoothing, minimum duration or wait.
- **Speed and memory.** README.md's figures for an announcer, a 1 Hz cutoff and peak memory are about right. Ten minutes of 256 channels took 0.3 s to analyze, and another 600 MB.

### For the owner to decide
These follow the rules as written, but could hurt a user. The worst is first. The setup is that of the review above, and "the walk" is that of README's second example, at 2 kHz, with its rule.
1. **With a low cutoff, a tug outlasts the default pause and announces a step.** With `high_pass_hz: 10.0`, clip levels of ±32,767, and 32,767 in frames 330..630, a step is announced at 1053, though the muscle is never on. Of 500 places for that tug, 54 announce a step at 10 Hz, 471 at 5 Hz, and none at 20 or 30 Hz. README.md only warns of this for a "very short" pause. At 30 Hz that's true: with 1,000 in 500..800 and the usual clip levels, a pause of 41 ms announces at 840, and one of 42 ms doesn't.
2. **Carrying on after refused packets can announce a false step, and lose the true one.** On the walk, set channel 3, which the rule doesn't name, to NaN in frames 2000..2100. Push ten frames at a time, and skip the packets that fail. The stream joins the two sides of the gap, and announces at the walk's frame 2180, 526 ms before the heel strike. The true announcement at 2933 falls in its pause, and never comes. With no veto, 13 of 50 such gaps announced a step, as did 47 of 50 gaps of 100 ms, and none of 20 ms or less. A caller has no way to tell a stream of a gap.
3. **A jolt at the heel strike replaces the lead of the stride before it.** Hindsight spreads the jolt back over the strike, so it becomes that stride's last burst. On the walk, add 200 µV to channel 0 for 10 ms from each heel strike. Its leads go from 441 to 463 ms to -40 ms in all three strides, which are still measured. A real burst does it too: with 750..900 multiplied by 30, the lead is 210 ms, and with 1010..1200 as well, it's -50 ms.
4. **With a low cutoff, clipping also spoils the stride before it.** With the cutoff and clip levels of 1, 600..750 multiplied by 30, and a third heel strike at 2 s, the first stride's lead is 361 ms. Set 1309..1509 to 32,767, and that stride is still measured, but has no lead, and has a burst at 965..1005 that live "missed". README.md only speaks of the next stride. At 15, 20 and 30 Hz, none of 5,400 tugs changed a stride before it that stayed measured.
5. **A muscle that's already on at the first frame counts as just starting.** Multiply 0..200 by 30. The stride has an activation with a delay of 41 ms and a lead of 959 ms, and a step is announced at 41. Cutting the walk to begin at its second heel strike gives channels 1 to 3 three matched bursts each in place of two, and announces a step 40 ms in. The comment on `find_bursts` says that a burst that starts at frame 0 may have been cut short, but the live one here starts at 2, so a caller who tests for 0 misses it.
6. **A heel strike that's doubled or lost is scored against the rule.** A stride can have any length. On the walk, a second strike 5 ms after the one at 1.616 s adds a missed step, and leaving that one out turns an announcement in time into an early one.
