import bursts { Detector, LiveBurst, MuscleTiming, Spread, Stride, Summary }
import ../walks
import ./helpers { measures_of, span }
import ./trials { Rig, scaled, strong, two_strides }

const rig = Rig {}

// Hindsight finds this one, and live doesn't.
const weak = scaled(0, 850, 890, 2.0)

fn timing(stride: Stride) -> MuscleTiming { measures_of(stride).muscles[0] }

test "a stride whose last burst live missed has no lead, though it has a delay" {
  strides = rig.report([strong(0, 100, 300), weak])
  expect timing(strides[0]).activations == [
    :both(span(90, 314), LiveBurst { span: span(101, 335), decided_at: 140 }),
    :hindsight_only(span(851, 893)),
  ]

  expect timing(strides[0]).lead is none
  expect Summary(strides, 0) == Summary {
    matched: 1,
    hindsight_only: 1,
    live_only: 0,
    delay: Spread { min: 50, median: 50, max: 50 },
    lead: none,
  }
}

test "the lead counts from the decision on the last burst" {
  muscle = timing(rig.report([strong(0, 100, 300), strong(0, 850, 890)])[0])
  expect muscle.activations is [:both(_, _), :both(_, last)] and last.decided_at == 890
  expect muscle.lead == 110
}

test "a later burst that only live found has no part in the lead" {
  muscle = timing(rig.report([strong(0, 100, 300), strong(0, 800, 812)])[0])
  expect muscle.activations is [:both(_, _), :live_only(last)] and last.span == span(801, 851)
  expect muscle.lead == 860
}

test "a summary's lead covers just the strides that have one" {
  strides = rig.report([strong(0, 100, 300), weak, strong(0, 1700, 1900)], two_strides)
  expect strides.map(stride => timing(stride).lead) == [none, 261]
  expect Summary(strides, 0).lead == Spread { min: 261, median: 261, max: 261 }
}

test "missing an earlier burst doesn't cost a stride its lead" {
  muscle = timing(rig.report([weak, strong(0, 1100, 1300)], [0s, 1500ms])[0])
  expect muscle.activations is [:hindsight_only(_), :both(_, last)] and last.decided_at == 1140
  expect muscle.lead == 360
}

test "a burst that live starts at or after the heel strike doesn't replace the lead" {
  (start, live_start, lead) = each((1010, 1011, 210), (999, 1000, 210), (998, 999, -38))
  muscle = timing(rig.report([strong(0, 750, 900), strong(0, start, 1200)], two_strides)[0])
  [:both(_, _), :both(hindsight, live)] = muscle.activations else panic("both start in the stride")
  expect live.span.start == live_start and (start != 1010 or hindsight.start == 999)
  expect muscle.activations[1].delay() == live_start + 39 - hindsight.start
  expect muscle.lead == lead
}

test "with that burst passed over, there's no lead if no other is left, or the last is unpaired" {
  alone = rig.report([strong(0, 1010, 1200)], two_strides)
  expect alone.map(stride => timing(stride).lead) == [none, none]

  missed = rig.report([strong(0, 100, 300), weak, strong(0, 1010, 1200)], two_strides)
  expect timing(missed[0]).activations[1] == :hindsight_only(span(851, 893))
  expect missed.map(stride => timing(stride).lead) == [none, none]
}

test "a jolt at each heel strike leaves a walk's leads as they were" {
  walk = walks.make(walks.Options { strides: 3 })
  detector = Detector(walk.amplifier, walk.rest)
  smooth = detector.analyze(walk.samples, walk.heel_strikes)
  var samples = copy walk.samples
  for stride in smooth {
    for frame in stride.span.end..stride.span.end + 20 { samples[4 * frame] += 200.0 }
  }

  jolted = detector.analyze(samples, walk.heel_strikes)
  expect jolted.all(stride => timing(stride).activations.size == 2)
  expect jolted.map(stride => timing(stride).lead) == smooth.map(stride => timing(stride).lead)
}
