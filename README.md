# bursts
This Stet package is for a lab that wants to know how early a thigh muscle could warn a prosthetic knee of a step. It finds *bursts*, the stretches of time when a muscle is on, in noisy electrical (EMG) recordings.

It finds them in two modes. *Live* mode uses only the samples so far, as the knee's controller would have to. *Hindsight* uses the whole recording, and so comes closer to the truth. The package compares the two in each *stride*, which runs from one heel strike to the same foot's next. It can also announce steps live, by a rule over several muscles, and score those announcements.

The main rules for bursts, strides and steps are proved. The rest, such as working out the thresholds, is only tested, and the last two sections say which is which. The defaults haven't been tried on real recordings.

## Getting started
To see a full report on a made-up walk, run `stet run demo/main.stet` in this folder.

To use the package, make a program and add the package to it:

```sh
stet new gait tool empty
cd gait
stet add PATH/TO/THIS/FOLDER lab/bursts
```

Put this in src/main.stet, and run it with `stet run`. It makes up a walk, sets a detector's thresholds from a sample of the muscles at rest, and analyzes each stride.

```stet
import lab/bursts { Detector }
import lab/bursts/walks

fn main() {
  // Three strides on four channels. A tug on a cable spoils stride 1.
  walk = walks.make(walks.Options { strides: 3, clipped_strides: [1] })
  detector = Detector(walk.amplifier, walk.rest)

  // Say how long before each heel strike a controller knew that channel 0 was on.
  for number, stride in detector.analyze(walk.samples, walk.heel_strikes) {
    match stride.outcome {
      :excluded(reason) => Console.print("stride {number} is excluded: {reason}")
      :measured(measures) => if measures.muscles[0].lead is some(frames) {
        Console.print("stride {number} had {detector.milliseconds(frames)} ms of warning")
      }
    }
  }
}
```

It prints:

```text
stride 0 had 458 ms of warning
stride 1 is excluded: channel 0 is clipped at frame 4003
stride 2 had 463 ms of warning
```

## Using your own data
You need four things.
- **A description of the equipment** looks like `bursts.Amplifier { sample_rate: 2000.0, channels: 4, clip_low: -5.0, clip_high: 5.0 }`. Each channel is one muscle. A sample at a clip level, or past it, is *clipped*, as happens when a cable is tugged.
- **A recording** is a list of `F32`s, in any unit from volts to a converter's counts. They come a *frame* at a time, and a frame is one sample from each channel. A sample that's NaN, or is 1e12 or more in size, is refused.
- **A resting sample** is a second or two of the same channels, with the muscles relaxed.
- **The heel strikes** of one foot are `Duration`s from the recording's first frame.

Results are in frames, which `detector.milliseconds` converts, and a span doesn't include its `end`.

| Call | What it does |
|-|-|
| `Detector(amplifier, rest, settings)` | It sets the thresholds from the resting sample. `settings` is optional. |
| `detector.analyze(samples, heel_strikes)` | It measures each stride, or says why it's excluded. |
| `Summary(strides, channel)` | It gives one muscle's counts and timing over the measured strides. |
| `detector.find_bursts(samples, mode)` | It returns each channel's bursts, where `mode` is `:live` or `:hindsight`. |
| `detector.start_live()` | It starts a stream, which has `push(samples)` and `open_burst(channel)`. |
| `detector.start_announcer(rule)` | It starts a stream whose `push` returns `announcements` as well as `events`. |
| `detector.score(samples, heel_strikes, rule)` | It judges each announcement, and says which steps were missed. |
| `StepSummary(score)` | It sums up a score. |
| `detector.envelopes(samples, mode)`, `detector.thresholds(mode)` | They return the values behind the decisions, for plotting. |
| `walks.make(options)` | It makes up a walk with movement, hum and known bursts. |

Bad settings, rules or data fail with a `Problem` that says what's wrong. Outside a rule, asking for a channel that doesn't exist panics, except that a `Summary` of no measured strides is empty for any channel.

## How bursts are found
1. A fourth-order Butterworth filter removes movement below a *cutoff* (`high_pass_hz`, 30 by default).
2. The Teager-Kaiser operator, `|y[t]² - y[t-1] × y[t+1]|`, measures energy from adjacent samples.
3. An average over a moving *window* (`smoothing`, 20 ms) smooths that into an *envelope*.
4. A burst is a stretch where the envelope stays above its threshold for at least the *minimum duration* (`min_duration`, 40 ms). The threshold is the resting envelope's mean plus some standard deviations (`deviations`, 8).

Hindsight filters both ways and centers the average, so it has no lag, but it spreads a burst in both directions. Live mode filters forward and averages the past. It *decides* on a burst at the frame where that has lasted the minimum duration, and a stream gives an event then, and another when the burst ends.

```stet
import lab/bursts { Detector }
import lab/bursts/walks

fn main() {
  walk = walks.make(walks.Options { strides: 1 })
  var live = Detector(walk.amplifier, walk.rest).start_live()

  // The samples arrive ten frames at a time.
  for packet in walk.samples.chunks(10 * walk.amplifier.channels) {
    for event in live.push(packet) {
      if event.switch is :on(start) {
        Console.print("frame {event.decided_at}: channel {event.channel} has been on since {start}")
      }
    }
  }
}
```

It prints:

```text
frame 2332: channel 0 has been on since 2253
frame 2818: channel 1 has been on since 2739
frame 2909: channel 2 has been on since 2830
frame 3089: channel 3 has been on since 3010
```

A resting sample that would give a misleading threshold is refused, and you should record it again. It has to be at least ten windows long, and no channel can be clipped, flat or unsteady.
- A channel is *flat*, as when it's unplugged, if one value makes up more than nine tenths of its samples, wherever they fall. Exactly nine tenths is accepted, and 0 and -0 are one value.
- It's *unsteady*, as after a spike or a twitch, if its live envelope has a standard deviation of more than four times its median, over the frames that set its threshold. Of an even count, the median is the lower middle value. Any other refusal comes first, and then `:rest_unsteady` names the lowest such channel.

## What a report says
A measured stride has these for each muscle, and `overlaps` says how long each pair of muscles was on together, in each mode.
- **`activations`** are the muscle's bursts that start in the stride. Each is a hindsight burst *paired* with a live one, or a burst that just one mode found.
- **A pair's `delay()`** runs from hindsight's start to the live decision, so it includes the minimum duration. It's shorter than that if live's burst began first, but it's never negative.
- **`lead`** is the warning that a controller had of the heel strike that ends the stride. It counts from the live decision on the last burst that hindsight starts in the stride, and may be negative. There's none if that burst is unpaired, for any reason, or if there's no such burst. Bursts that only live found have no part in it.
- **`hindsight_frames`, `live_frames` and `shared_frames`** say how long the muscle was on in each mode, and in both.

Hindsight spreads a jolt at the heel strike, or a real burst just after it, back into the stride before. So a lead passes over a burst whose paired live burst starts at or after that strike, and goes by the last of the others. The burst is still an activation of the stride, with its delay. A summary's lead covers just the strides that have one, so a summary can have a delay and no lead.

The filter rings after clipping, and is given a *settling time* to stop. That's five times the sample rate divided by the cutoff, rounded up to whole frames, plus the window. At 1 kHz it's 188 ms with the defaults, and 521 ms with a 10 Hz cutoff. Clipping on any channel excludes a whole stride, for the first of these reasons that applies.

| Reason | Where the clipped sample is |
|-|-|
| `:clipped` | It's in the stride. |
| `:burst_clipped` | It's in a burst that reaches into the stride. |
| `:clipped_nearby` | It's less than the settling time before or after one of the stride's frames, even if it's in no stride itself. |

Each reason names the lowest channel that it could, and a clipped sample there. For `:clipped_nearby`, that's the first one that's near enough.

## Announcing steps
A lead picks its burst with hindsight. A *step rule* goes only by what a live controller knows. It names the muscles that vote for a step, how many of them are needed, and any that veto it.

```stet
import lab/bursts { Detector, StepRule, StepSummary }
import lab/bursts/walks

fn main() {
  walk = walks.make(walks.Options { strides: 3 })
  detector = Detector(walk.amplifier, walk.rest)

  // Both hamstrings have to be on, and the rectus femoris off.
  rule = StepRule { voters: [1, 2], needed: 2, vetoes: [0] }

  // Run it live, here ten frames at a time.
  var announcer = detector.start_announcer(rule)
  for packet in walk.samples.chunks(10 * walk.amplifier.channels) {
    for announcement in announcer.push(packet).announcements {
      Console.print("frame {announcement.frame}: a step is coming, say {announcement.voters}")
    }
  }

  // Score the same announcements against the heel strikes.
  summary = StepSummary(detector.score(walk.samples, walk.heel_strikes, rule))
  Console.print("{summary.announced} announced, {summary.missed} missed, {summary.early} early")
  if summary.warning is some(frames) {
    Console.print("the median warning is {detector.milliseconds(frames.median)} ms")
  }
}
```

It prints:

```text
frame 2933: a step is coming, say [1, 2]
frame 5076: a step is coming, say [1, 2]
frame 7347: a step is coming, say [1, 2]
3 announced, 0 missed, 0 early
the median warning is 150 ms
```

A muscle is *on* from the frame at which live mode decides on its burst, up to but not including the one at which it switches off. The rule *holds* at a frame if at least `needed` voters are on and no veto is, after all of that frame's switches. A step is *decided* where the rule holds and didn't at the frame before, except at these times:
- **At the start,** a muscle may have been on all along. So nothing is decided at a frame whose number is less than the window plus the minimum duration, which is 61 at 1 kHz with the defaults. A stream still switches the muscle on, and a report times its burst from where the samples begin.
- **After a decision,** nothing is decided less than a `pause` (400 ms) later.
- **When a voter or a veto clips,** nothing is decided at that frame, or less than the pause or the settling time later, whichever is longer.

A step that's held back in any of these ways never comes later, and starts no pause.

A step is announced a `wait` (0) after it's decided, which lets a rule use a muscle that comes on too soon. On the demo's walk, the rectus femoris alone is early in every measured stride, and `StepRule { voters: [0], needed: 1, wait: 250ms }` is in time.
- The announcement has the later frame, and the voters that were on at the decision. Muscles that switch during the wait don't change it, even vetoes.
- A stream gives it with the packet that has its frame, so one that's still waiting when the samples end is never given or scored. Events don't wait, and a refused packet doesn't count towards the wait.
- If a voter or a veto clips during the wait, up to and including that frame, the announcement is dropped.

An announcement's *warning* runs from its frame to the heel strike that ends the stride it's in, so a wait can carry it into the next stride. A score gives each announcement a verdict.

| Verdict | When it's given |
|-|-|
| `:early` | The warning is over `greatest_warning` (300 ms). |
| `:late` | It's under `least_warning` (50 ms). |
| `:in_time` | It's the stride's first that is neither. |
| `:repeat` | It's a later one that is neither. |
| `:unscored` | The stride is excluded, as in `analyze`, or the announcement is in none. |

A measured stride's step is announced if it has one in time, and missed if not. A step summary counts the steps announced and missed, the strides excluded, and the early, late, repeated and unscored announcements. It also gives the least, median and greatest warning in time. An early announcement doesn't make a step a miss if one in time follows, so read `early` beside `announced`.

A rule's times can be from 0 to a minute. Its wait can't be longer than its pause, nor its least warning than its greatest, before rounding. The greatest warning is rounded down to whole frames, and the least, the pause and the wait up. A rule can't name a channel twice, even as a voter and a veto.

## Limits
No rule can tell every disturbance from a muscle, or every dead channel from a quiet one. These are the ways in which an answer is known to mislead.

Timing:
- On made-up walks at 500 Hz to 4 kHz, hindsight's starts are up to about 15 ms early, and at 40 kHz about 20 ms. At 200 Hz it doesn't always find the true bursts. A burst that's stronger or more sudden spreads further, and a large enough spike can last as a burst.
- A burst that both modes miss can't be known of. If that's a stride's last, the lead counts from an earlier one, and is too long.
- A jolt that live starts even a frame before the heel strike still replaces the lead, as when strikes are timed a little late. One that only hindsight finds leaves the stride with none.
- Heel strikes are taken as given, so a doubled or lost one is scored against the rule. A doubled one adds a missed step, and a lost one can turn an announcement that was in time into an early one.

The resting sample:
- A dead channel is accepted if it has too much noise to count as flat.
- A spike that's too small to make a channel unsteady is accepted, though it can raise the threshold more than tenfold. So is a muscle that's tense for most of the sample, which can blind its channel.
- Only the live envelope has to be steady, and the last window isn't checked, as it sets no live threshold. But hindsight spreads a spike there back, and can be blinded by it. Strides then lose their leads, though announcements aren't affected.
- A nearly flat or very short sample may be refused as unsteady with no spike in it.

Knocks and tugs:
- A knock that doesn't clip can announce a step, and so can a tug before it reaches the clip level.
- Such a knock excludes no stride, and nor does clipping just outside the recording. `find_bursts` and a stream's events still have the bursts that a tug makes.
- The settling time doesn't grow with a tug's size or the amplifier's range, so a tug that's a million times the resting noise can ring for longer. So can a far smaller one, if the cutoff is near the top of its range. What's left can count in a measured stride, or announce a step.

Steps:
- A true step is lost if it comes at the very start, or in the pause after clipping.
- A muscle that's tense from the start can still announce a step later, if it dips under its threshold and comes back, or if a veto switches off.
- A step that's dropped by clipping during its wait can count as a miss in the next stride, though nothing is clipped there.
- A veto that goes dead during a walk stops vetoing, and its strides are still measured. Only the resting sample is checked for a flat channel.
- A stream joins the two sides of lost or refused packets, and its count of frames leaves them out. The jump can announce a false step, whose pause can lose the true one. There's no way to tell a stream of a gap.

## Speed
Filtering, energy, smoothing and the comparison with thresholds are one SIMD loop, with 4, 8 or 16 channels to a vector. These times are from a shared four-core Xeon with AVX-512, where runs vary by a fifth or more.

A lab's day is twelve half-hour recordings at 2 kHz, of 4 to 16 channels (317 million samples):

| | A day | A frame |
|-|-:|-:|
| `analyze` | 220 ms (500 ms on one core) | 5 ns |
| `Summary`, for every muscle | 7 ms | |
| `push`, a frame at a time | 560 ms | 13 ns |
| `push`, 20 frames at a time | 360 ms | 8 ns |

Without AVX-512, the day takes about 1.7 s instead of 1.2 s. To time it yourself: `stet build bench/day.stet -o tmp/day && tmp/day`. bench/main.stet times an hour of eight channels against the plain version, which takes over 50 times as long even on one core.

`analyze` and `find_bursts` use several cores, which `STET_CORES` limits, and a live stream uses only the caller's. A long recording is cut into legs that are filtered at once, each from a guessed state. A leg's results are only used from where the true filter has come to equal the guessed one, so the answers don't depend on the cores. If the two never agree, as with a cutoff of 1 Hz at 2 kHz, the filtering takes about three times as long.

Neither call copies the recording. Analyzing half an hour of 16 channels (230 MB) takes another 20 MB at its peak, half of which is the report.

An announcer checks each voter and veto for clipping in every frame, without SIMD, and takes up to about three times as long as a stream with no rule. `score` is an `analyze` and then an announcer on one core, which comes to about 0.2 s for that half hour.

## What's proved
These hold for any samples, settings and number of channels, except as the end of this section says. They're proved against two short models: src/model.stet says which of a channel's frames are above its threshold, and src/step_model.stet says when a rule announces a step.

Bursts:
- **Whole recordings.** In both modes, `find_bursts` returns every unbroken stretch above the threshold that lasts the minimum duration, once, whole and in order, and nothing else. How the work is shared among cores makes no difference.
- **Live streams.** A stream from `start_live` switches a muscle on at the very frame that makes a stretch long enough, and off at the first frame after the stretch. Each event comes once, in order, with the packet that has its frame. `open_burst` is the burst so far, if there is one.
- **A live decision** never depends on a later sample, or on how the samples were cut into packets.
- **Muscles don't mix.** Given its threshold, a channel's bursts depend only on its own samples.

Strides:
- **Exclusions.** `analyze` returns a stride from each heel strike to the next. It's excluded exactly if a sample is clipped in it, less than the settling time from it, or in a burst of either mode that reaches into it, and the reason names such a sample.
- **Activations.** A measured stride has just the activations that start in it, and no burst is in two of them.
- **No early credit.** Each decision in a report is at the frame where a stream would switch that muscle on. A live burst is never paired with a hindsight one that starts after that decision, or if it switched off before the hindsight one had lasted the minimum.
- **Pairing.** Two bursts are only paired if they overlap. None is left alone while a burst that it could be paired with is still free.
- **Leads.** A muscle has a lead in a measured stride exactly if the last burst that hindsight starts there is paired, passing over any whose live partner starts at or after the heel strike. The lead runs from that pair's decision to the heel strike, and that decision rests on at least one frame before the strike.

Steps:
- **Announcements.** An announcer returns just the announcements that the rule makes, in order. Each comes with the packet that has its frame, and names the voters that were on at its decision. `score` has the same ones. No later sample, heel strike or cut between packets changes them.
- **Waits.** Each announcement comes exactly the wait after one that the same rule makes with no wait, and has the same voters. Every step that's decided is announced, unless a voter or a veto clips during the wait or the samples end first.
- **Pauses.** No announcement comes less than a pause after another. Once a voter or a veto clips, none comes at that frame, or less than a pause or the settling time later. No step is decided before the window plus the minimum duration.
- **Scores.** Each announcement has the stride, verdict and warning given above, and a measured stride's step is announced exactly if it has one in time. The strides, and the reasons for excluding them, are those of `analyze`.

Input, where a sample is *valid* if it's a number below 1e12 in size:
- **A packet** is accepted exactly if it's whole frames of valid samples. One that's refused leaves a stream or an announcer as it was.
- **A recording** is accepted exactly if it's whole frames of valid samples, and each heel strike is inside it, at a later frame than the one before.
- **A resting sample** with a flat or an unsteady channel is never accepted. A channel that's refused as flat is flat, and a steady one is never refused as unsteady.
- **A rule** is accepted exactly if it needs from one to all of its voters, names only channels that exist and none twice, and has times from 0 to a minute, with the least warning not above the greatest and the wait not above the pause. With such a rule, `score` accepts just what `analyze` does.

Where the proofs stop:
- They don't say that a burst is a muscle's. A knock that doesn't clip can make one, and announce a step. Nor do they say that the ringing after a tug is over within the settling time.
- Working out the thresholds is only tested, as are the resting envelope and standard deviation by which a channel is unsteady. So is turning times into frames, for the smoothing, the minimum duration, the settling time, the pause, the wait and the useful warnings. The proofs take those numbers as given.
- For a whole recording that has a NaN, they don't say that it's refused, or which strides are excluded. That it's refused is only tested.
- An announcer's events are proved to be a live stream's, but that each comes once and in order is only tested. So is its `open_burst`.
- They're about calls that return, and don't rule out a panic. Indexes, integer arithmetic and `require` lines that the compiler doesn't prove safe are checked at run time.
- They rely on Stet's parallel loops giving a plain loop's results.

To check the proofs, run `stet prove --thorough`. To read the claims, start with bursts.stet, whose terms are defined in src/guarantees.stet, and then src/live.stet, src/announcer.stet and src/pairing.stet. The folders named proofs hold only the steps that lead to them.

## What's only tested
`stet test --thorough --scripts` checks these on examples and generated inputs.
- Envelopes, thresholds, unsteady channels, and start and end samples are exactly those of the plain version in tests/plain.stet, which calls neither the package nor the model. test/compare.sh also compares the built package's bursts, on real threads and recordings of up to half an hour.
- The window, the minimum duration, the settling time and a rule's times are rounded to the right number of frames. That a wait still fits in its pause after rounding is checked on every call.
- One channel's resting sample doesn't affect another's threshold.
- A good resting sample is accepted, one that's short, clipped or has a bad sample is refused, and the refusals come in the right order.
- A recording with a NaN is refused, and each refusal names the right frame and channel.
- An exclusion names the lowest channel that it could, and `:clipped_nearby` names that channel's first such sample.
- The filter and the energy agree with their textbook formulas, and the true bursts of made-up walks at 1 and 2 kHz are found.
- The exact delays, the counts of frames, the overlaps and the summaries are right, and agree with tests/plain_strides.stet.
- A step summary's counts and warnings are right, and `start_announcer` and `score` give the right reason when they refuse.
- An announcer's events come in the same order as those of a stream with no rule. Its announcements and the scores are also compared with tests/plain_steps.stet, and test/compare.sh does that for the built package.
- Most of a long recording's results come from the legs that are filtered at once (see Speed). If they didn't, the answers would still be right.
