import /tests/helpers { findings, span }
import ./strides { measure }

expect spread([7, -2, 9, 3]) == Spread { min: -2, median: 3, max: 9 }
expect spread([7, -2, 9]) == Spread { min: -2, median: 7, max: 9 }

expect Summary([], 0)
  == Summary { matched: 0, hindsight_only: 0, live_only: 0, delay: none, lead: none }

test "a summary counts each kind of activation, and leaves out an excluded stride" {
  channel = findings(
    clipped: [span(110, 111)],
    hindsight: [span(0, 10), span(60, 80), span(150, 190)],
    live: [span(20, 30), span(40, 50), span(62, 85), span(170, 195)],
  )

  strides = measure([findings(), channel], [span(0, 100), span(100, 200)], 10, 1)
  expect Summary(strides, 1) == Summary {
    matched: 1,
    hindsight_only: 1,
    live_only: 2,
    delay: Spread { min: 11, median: 11, max: 11 },
    lead: Spread { min: 29, median: 29, max: 29 },
  }
}
