import /tests/helpers { findings, measures_of, no_settling, span }

test "heel strikes go to the nearest frame, and may be at either end of the recording" {
  expect between([0s, 10_400us, 20_600us, 30ms], 1000.0, 30)
    == [span(0, 10), span(10, 21), span(21, 30)]
  expect between([5ms], 1000.0, 30) == [] and between([], 1000.0, 30) == []
}

test "heel strikes that are outside the recording, tied or unsorted are refused" {
  expect between([0s, each(-1ms, 31ms, 1_000_000h)], 1000.0, 30) fails :heel_strike_outside(1)
  expect between([9ms, each(8ms, 9ms, 9100us)], 1000.0, 30) fails :heel_strike_out_of_order(1)
}

fn measured(channels: [Findings]) -> List<Measures> {
  measure(channels, [span(100, 200), span(200, 300)], 10, no_settling)
    .map(stride => measures_of(stride))
}

test "a burst across a heel strike belongs to the stride it starts in, and its frames to both" {
  both = measured([findings([], [span(170, 230)], [span(175, 240)])])
  first = both[0].muscles[0]
  expect first.activations.map(activation => (activation.span(), activation.delay()))
    == [(span(170, 230), 14)]
  expect first.lead == 16
  expect (first.hindsight_frames, first.live_frames, first.shared_frames) == (30, 25, 25)
  expect both[1].muscles[0] == MuscleTiming {
    activations: [],
    lead: none,
    hindsight_frames: 30,
    live_frames: 40,
    shared_frames: 30,
  }
}

test "a burst that starts on a heel strike belongs to the stride after it" {
  both = measured([findings([], [span(200, 230)])])
  expect both.map(measures => measures.muscles[0].activations.size) == [0, 1]
}

test "a decision that comes after the heel strike is no warning, though its burst began before" {
  channel = findings([], [span(110, 130), span(190, 230)], [span(112, 132), span(195, 240)])
  expect measured([channel])[0].muscles[0].lead == -4
}

test "a false alarm or a missed burst gives no lead" {
  expect measured([findings([], [span(110, 130)], [span(150, 170)])])[0].muscles[0].lead is none
}

test "there's no lead if the last burst is unpaired, even though live was on for it" {
  live = each<List<Span>>(
    [span(112, 190)],                  // It never switched off after the first burst.
    [span(112, 132), span(140, 190)],  // It decided before the last one began.
  )

  muscle = measured([findings([], [span(110, 130), span(150, 180)], live)])[0].muscles[0]
  expect muscle.activations is [:both(_, _), .., :hindsight_only(_)]
  expect muscle.lead is none
}

test "a missed burst that starts on the heel strike leaves the stride before it its lead" {
  both = measured([findings([], [span(110, 130), span(200, 230)], [span(112, 132)])])
  expect both.map(measures => measures.muscles[0].lead) == [79, none]
}

test "each pair of muscles has its overlap in both modes" {
  channels = [
    findings([], [span(90, 150)], [span(95, 160)]),
    findings([], [span(80, 110), span(140, 220)], [span(145, 230)]),
    findings([], [span(190, 250)]),
  ]

  expect measured(channels)[0].overlaps == [
    Overlap { channels: (0, 1), hindsight_frames: 20, live_frames: 15 },
    Overlap { channels: (0, 2), hindsight_frames: 0, live_frames: 0 },
    Overlap { channels: (1, 2), hindsight_frames: 10, live_frames: 0 },
  ]
}
