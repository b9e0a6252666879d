# bursts
A Stet package that finds when thigh muscles switch on and off in noisy electrical (EMG) recordings, and compares hindsight with what a live controller could know. Give it a recording, a resting sample and the times of one foot's heel strikes. For each stride, it reports the bursts' timing, their overlap, and how late a controller would have learned of them. It can also announce steps live, by a rule over several muscles, and score the announcements.

## Using it
Add it to your program with `stet add PATH/TO/THIS/FOLDER lab/bursts`. This example uses a made-up walk:

```stet
import lab/bursts { Detector }
import lab/bursts/walks

fn main() {
  walk = walks.make(walks.Options { strides: 2, clipped_strides: [1] })
  detector = Detector(walk.amplifier, walk.rest)

  // Compare the two modes, stride by stride.
  for stride in detector.analyze(walk.samples, walk.heel_strikes) {
    match stride.outcome {
      :excluded(reason) => Console.print("excluded: {reason}")
      :measured(measures) => if measures.muscles[0].lead is some(frames) {
        Console.print("{detector.milliseconds(frames)} ms of warning")
      }
    }
  }

  // Or take the samples as they arrive, here ten frames at a time.
  var live = detector.start_live()
  for packet in walk.samples.chunks(10 * walk.amplifier.channels) {
    for event in live.push(packet) {
      if event.switch is :on(start) {
        Console.print("frame {event.decided_at}: channel {event.channel} has been on since {start}")
      }
    }
  }
}
```

For your own data, describe the equipment, as in `bursts.Amplifier { sample_rate: 2000.0, channels: 4, clip_low: -5.0, clip_high: 5.0 }`. Samples are interleaved `F32`s, in any unit from volts to a converter's counts. A *frame* is one sample from each channel. Heel strikes are `Duration`s from the first frame. Results are in frames, and a span doesn't include its `end`.

| Call | What it returns |
|-|-|
| `Detector(amplifier, rest, settings)` | A detector, with thresholds from the resting sample. `settings` is optional. |
| `detector.analyze(samples, heel_strikes)` | Each stride's measures, or why it's excluded |
| `Summary(strides, channel)` | One muscle's counts, delay and lead over the measured strides |
| `detector.find_bursts(samples, mode)` | Each channel's bursts, where `mode` is `:live` or `:hindsight` |
| `detector.start_live()` | A stream, with `push(samples)` and `open_burst(channel)` |
| `detector.start_announcer(rule)` | The same, but `push` returns `announcements` as well as `events` |
| `detector.score(samples, heel_strikes, rule)` | Each announcement with its verdict, and each stride's step: announced, missed or excluded |
| `StepSummary(score)` | The counts of those, and the least, median and greatest warning in time |
| `detector.envelopes(samples, mode)`, `detector.thresholds(mode)` | The values behind the decisions, for plotting |
| `walks.make(options)` | A made-up walk with movement, hum and known bursts |

Bad settings, rules or data fail with a `Problem` that says what's wrong. Outside a rule, asking for a channel that doesn't exist panics, except that a `Summary` of no measured strides is empty for any channel.

A resting sample is refused if a channel is *flat*, as when it's unplugged: one value makes up more than nine tenths of its samples, wherever they fall. Exactly nine tenths is accepted, and 0 and -0 are one value. No rule can tell every dead channel from a quiet one, so a dead channel with more noise than that is accepted.

The demo prints a full report, and scores a rule: `stet build demo/main.stet -o tmp/demo && tmp/demo`.

## What it measures
1. A fourth-order Butterworth filter removes movement (`high_pass_hz`, 30 by default).
2. The Teager-Kaiser operator, `|y[t]² - y[t-1] × y[t+1]|`, measures energy from adjacent samples.
3. A moving average smooths that into an *envelope* (`smoothing`, 20 ms).
4. A burst is a stretch where the envelope stays above its threshold for at least `min_duration` (40 ms). The threshold is the resting envelope's mean plus some standard deviations (`deviations`, 8).

Live mode filters forward and averages the past. Hindsight filters both ways and centers the average, so it has no lag, but it spreads a burst in both directions. On made-up walks at 500 Hz to 4 kHz, its starts are up to about 15 ms early, and at 40 kHz about 20 ms. At 200 Hz it doesn't always find the true bursts. A burst that's stronger or more sudden spreads further, and a large enough spike can last as a burst. The defaults haven't been tried on real recordings.

| In each stride | Meaning |
|-|-|
| `activations` | A muscle's bursts that start in the stride, each found by both modes or by just one |
| `delay()` | From hindsight's start to the frame at which live mode *decided*, so it includes the minimum duration. It's shorter than that if live's burst began first, but never negative |
| `lead` | From the live decision on the last burst that hindsight starts in the stride, to the heel strike that ends it, passing over a jolt (see Disturbances). It may be negative. There's none if that burst is unpaired, for any reason, or if there's no such burst. Bursts that only live found have no part in it |
| `hindsight_frames`, `live_frames`, `shared_frames` | How long a muscle was on in each mode, and in both |
| `overlaps` | How long each pair of muscles was on together, in each mode |

A summary's lead covers just the strides that have one, so a summary can have a delay and no lead. A burst that both modes miss can't be known of, so if that's a stride's last, the lead still counts from an earlier one, and is too long.

## Announcing steps
A lead picks its burst with hindsight. A *step rule* goes only by what a live controller knows:

```stet
import lab/bursts { Detector, StepRule, StepSummary }
import lab/bursts/walks

fn main() {
  walk = walks.make(walks.Options { strides: 3 })
  detector = Detector(walk.amplifier, walk.rest)

  // Both hamstrings have to be on, and the rectus femoris off.
  rule = StepRule { voters: [1, 2], needed: 2, vetoes: [0] }

  // Run it live, here ten frames at a time.
  var announcer = detector.start_announcer(rule)
  for packet in walk.samples.chunks(10 * walk.amplifier.channels) {
    for announcement in announcer.push(packet).announcements {
      Console.print("frame {announcement.frame}: a step is coming, say {announcement.voters}")
    }
  }

  // Score the same announcements against the heel strikes.
  summary = StepSummary(detector.score(walk.samples, walk.heel_strikes, rule))
  Console.print("{summary.announced} announced, {summary.missed} missed, {summary.early} early")
  if summary.warning is some(frames) {
    Console.print("the median warning is {detector.milliseconds(frames.median)} ms")
  }
}
```

A muscle is *on* from the frame at which live mode decides on its burst, up to but not including the one at which it switches off. The rule *holds* at a frame if at least `needed` voters are on and no veto is, after all of that frame's switches. A step is *decided* where the rule holds and didn't at the frame before, except at the very start (see Disturbances).

A `pause` (400 ms) starts at each decision, and at each clipped sample on a voter or a veto. Nothing is decided at such a sample's frame, or less than a pause after the latest start, and what's held back never comes later. After clipping, the pause lasts at least the settling time (see Disturbances).

A step is announced a `wait` (0) after it's decided, which lets a rule use a muscle that comes on too soon. On the demo's walk, the rectus femoris alone is early in every measured stride, and `StepRule { voters: [0], needed: 1, wait: 250ms }` is in time.

- The announcement has the later frame, and the voters that were on at the decision. Muscles that switch during the wait don't change it, even vetoes.
- A stream gives it with the packet that has its frame, so one that's still waiting when the samples end is never given or scored. Events don't wait, and a refused packet doesn't count towards the wait.
- If a voter or a veto clips during the wait, up to and including that frame, the announcement is dropped, as it would come in the pause after a tug on a cable.

An announcement's *warning* runs from its frame to the heel strike that ends the stride it's in, so a wait can carry it into the next stride.

| Verdict | When |
|-|-|
| `:early` | The warning is over `greatest_warning` (300 ms) |
| `:late` | It's under `least_warning` (50 ms) |
| `:in_time` | It's the stride's first that is neither |
| `:repeat` | It's a later one that is neither |
| `:unscored` | The stride is excluded, as in `analyze`, or the announcement is in none |

A measured stride's step is announced if it has one in time, and missed if not. An early announcement before that doesn't make it a miss, so read a summary's `early` beside its `announced`.

A rule's times can be from 0 to a minute, and its wait can't be longer than its pause, before rounding. The greatest warning is rounded down to whole frames, and the least, the pause and the wait up. A rule can't name a channel twice, even as a voter and a veto.

## Disturbances
These rules guard against spikes, jolts, false starts and tugs on a cable. None of them can tell every disturbance from a muscle.

**A spike at rest.** A resting sample is refused if a channel is *unsteady*: its live envelope, over the frames that set its threshold, has a standard deviation of more than four times its median. Of an even count, that's the lower middle value. The reason, `:rest_unsteady`, names the lowest such channel, and any other refusal comes first. Record the sample again.
- A smaller spike is accepted, though it can raise the threshold more than tenfold. So is a muscle that's tense for most of the sample, which can blind its channel.
- The last smoothing window isn't checked, as it sets no live threshold. But hindsight spreads a spike there back, and can be blinded by it.
- A nearly flat or very short sample may be refused with no spike in it.

**A jolt at the heel strike.** Hindsight spreads a jolt, or a real burst just after the strike, back into the stride before. So a lead passes over a hindsight burst whose paired live burst starts at or after the strike that ends the stride, and goes by the last of the others. That burst is still an activation of the stride, with its delay.
- A jolt that live starts even a frame before the strike still replaces the lead, as when strikes are timed a little late. One that only hindsight finds leaves the stride with none.

**A tense start.** No step is decided at a frame whose number is less than the smoothing window plus the minimum duration, which is 61 at 1 kHz with the defaults. One that's held back never comes later, and starts no pause. A stream still switches the muscle on, and a report times its burst from where the samples begin.
- A true step that soon is lost. A muscle that's tense from the start can still announce one later, if it dips under its threshold and comes back, or if a veto switches off.

**A step after a tug.** The filter rings after clipping. The *settling time* is five times the sample rate divided by the cutoff, rounded up to whole frames, plus the smoothing window. At 1 kHz that's 188 ms with the defaults, and 521 ms with a 10 Hz cutoff. The pause that a clipped sample starts lasts the rule's pause or the settling time, whichever is longer.
- A true step in that time is lost. A knock that doesn't clip can still announce a step, and so can a tug before it reaches the clip level.

**A stride near a tug.** A stride is excluded if a sample is clipped in it (`:clipped`), or in a burst that reaches into it (`:burst_clipped`). Failing those, it's excluded if a clipped sample on any channel is less than the settling time from one of its frames, before or after (`:clipped_nearby`). That names the lowest such channel, and its first such sample.
- A knock that doesn't clip excludes nothing, and nor does clipping just outside the recording. `find_bursts` and a stream's events still have the bursts that a tug makes.
- The settling time doesn't depend on a tug's size, so one that's a million times the resting noise can ring for longer. So can a far smaller one, if the cutoff is near the top of its range. What's left can count in a measured stride, or announce a step.

## Speed
Filtering, energy, smoothing and the comparison with thresholds are one SIMD loop, with 4, 8 or 16 channels to a vector. These times are from a shared four-core Xeon with AVX-512, where runs vary by a fifth or more.

A lab's day is twelve half-hour recordings at 2 kHz, of 4 to 16 channels (317 million samples):

| | A day | A frame |
|-|-:|-:|
| `analyze` | 220 ms (500 ms on one core) | 5 ns |
| `Summary`, for every muscle | 7 ms | |
| `push`, a frame at a time | 560 ms | 13 ns |
| `push`, 20 frames at a time | 360 ms | 8 ns |

Without AVX-512, the day takes about 1.7 s instead of 1.2 s. To time it yourself: `stet build bench/day.stet -o tmp/day && tmp/day`. bench/main.stet times an hour of eight channels against the plain version, which takes over 50 times as long even on one core.

`analyze` and `find_bursts` use several cores, which `STET_CORES` limits, and a live stream uses only the caller's. A long recording is cut into legs that are filtered at once, each from a guessed state. A leg's results are only used from where the true filter has come to equal the guessed one, so the answers don't depend on the cores. If the two never agree, as with a cutoff of 1 Hz at 2 kHz, the filtering takes about three times as long.

Neither call copies the recording. Analyzing half an hour of 16 channels (230 MB) takes another 20 MB at its peak, half of which is the report.

An announcer checks each voter and veto for clipping in every frame, without SIMD, and takes up to about three times as long as a stream with no rule. `score` is an `analyze` and then an announcer on one core, which comes to about 0.2 s for that half hour.

## What's proved
These hold for any samples, settings and number of channels, within the limits that follow the lists. They're proved against two short models: src/model.stet says which of a channel's frames are above its threshold, and src/step_model.stet says when a rule announces a step.

Bursts:
- **Whole recordings.** In both modes, `find_bursts` returns every unbroken stretch above the threshold that lasts the minimum duration, once, whole and in order, and nothing else. How the work is shared among cores makes no difference.
- **Live streams.** A stream from `start_live` switches a muscle on at the very frame that makes a stretch long enough, and off at the first frame after the stretch. Each event comes once, in order, with the packet that has its frame. `open_burst` is the burst so far, if there is one.
- **A live decision** never depends on a later sample, or on how the samples were cut into packets.
- **Muscles don't mix.** Given its threshold, a channel's bursts depend only on its own samples.

Strides:
- **Exclusions.** `analyze` returns a stride from each heel strike to the next. It's excluded exactly if a sample is clipped in it, less than the settling time from it, or in a burst of either mode that reaches into it, and the reason names such a sample.
- **Activations.** A measured stride has just the activations that start in it, and no burst is in two of them.
- **No early credit.** Each decision in a report is at the frame where a stream would switch that muscle on. A live burst is never paired with a hindsight one that starts after that decision, or if it switched off before the hindsight one had lasted the minimum.
- **Pairing.** Two bursts are only paired if they overlap. None is left alone while a burst that it could be paired with is still free.
- **Leads.** A muscle has a lead in a measured stride exactly if the last burst that hindsight starts there is paired, passing over any whose live partner starts at or after the heel strike. The lead runs from that pair's decision to the heel strike, and that decision rests on at least one frame before the strike.

Steps:
- **Announcements.** An announcer returns just the announcements that the rule makes, in order. Each comes with the packet that has its frame, and names the voters that were on at its decision. `score` has the same ones. No later sample, heel strike or cut between packets changes them.
- **Waits.** Each announcement comes exactly the wait after one that the same rule makes with no wait, and has the same voters. Every step that's decided is announced, unless a voter or a veto clips during the wait or the samples end first.
- **Pauses.** No announcement comes less than a pause after another. Once a voter or a veto clips, none comes at that frame, or less than a pause or the settling time later. No step is decided before the window plus the minimum duration.
- **Scores.** Each announcement has the stride, verdict and warning given above, and a measured stride's step is announced exactly if it has one in time. The strides, and the reasons for excluding them, are those of `analyze`.

Input, where a sample is *valid* if it's a number below 1e12 in size:
- **A packet** is accepted exactly if it's whole frames of valid samples. One that's refused leaves a stream or an announcer as it was.
- **A recording** is accepted exactly if it's whole frames of valid samples, and each heel strike is inside it, at a later frame than the one before.
- **A resting sample** with a flat or an unsteady channel is never accepted. A channel that's refused as flat is flat, and a steady one is never refused as unsteady.
- **A rule** is accepted exactly if it needs from one to all of its voters, names only channels that exist and none twice, and has times from 0 to a minute, with the least warning not above the greatest and the wait not above the pause. With such a rule, `score` accepts just what `analyze` does.

Where the proofs stop:
- They don't say that a burst is a muscle's. A knock that doesn't clip can make one, and announce a step. Nor do they say that the ringing after a tug is over within the settling time.
- Working out the thresholds is only tested, as are the resting envelope and standard deviation by which a channel is unsteady. So is turning times into frames, for the smoothing, the minimum duration, the settling time, the pause, the wait and the useful warnings. The proofs take those numbers as given.
- For a whole recording that has a NaN, they don't say that it's refused, or which strides are excluded. That it's refused is only tested.
- An announcer's events are proved to be a live stream's, but that each comes once and in order is only tested. So is its `open_burst`.
- They're about calls that return, and don't rule out a panic. Indexes, integer arithmetic and `require` lines that the compiler doesn't prove safe are checked at run time.
- They rely on Stet's parallel loops giving a plain loop's results.

Start with the claims in bursts.stet, src/live.stet, src/announcer.stet and src/pairing.stet. The folders named proofs hold only the steps that lead to them.

## What's only tested
- Envelopes, thresholds, unsteady channels, and start and end samples are exactly those of the plain version in tests/plain.stet, which calls neither the package nor the model. test/compare.sh also compares the built package's bursts, on real threads and recordings of up to half an hour.
- The window, the minimum duration, the settling time and a rule's times are rounded to the right number of frames. That a wait still fits in its pause after rounding is checked on every call.
- One channel's resting sample doesn't affect another's threshold.
- A good resting sample is accepted, one that's short, clipped or has a bad sample is refused, and the refusals come in the right order.
- A recording with a NaN is refused, and each refusal names the right frame and channel.
- An exclusion names the lowest channel that it could, and `:clipped_nearby` names that channel's first such sample.
- The filter and the energy agree with their textbook formulas, and the true bursts of made-up walks at 1 and 2 kHz are found.
- The exact delays, the counts of frames, the overlaps and the summaries, which are also compared with tests/plain_strides.stet.
- A step summary's counts and warnings are right, and `start_announcer` and `score` give the right reason when they refuse.
- An announcer's events come in the same order as those of a stream with no rule. Its announcements and the scores are also compared with tests/plain_steps.stet, and test/compare.sh does that for the built package.
- Most of a long recording's results come from the legs that are filtered at once (see Speed). If they didn't, the answers would still be right.
