import /tests/helpers { findings, no_settling, span }

const stride = Span { start: 100, end: 200 }

test "a stride has its first frame, and not the next stride's" {
  expect exclusion([findings([span(99, 100), span(200, 201)])], stride, no_settling) is none
  expect exclusion([findings([span(90, 101)])], stride, no_settling) == :clipped(0, 100)
  expect exclusion([findings(), findings([span(199, 200)])], stride, no_settling)
    == :clipped(1, 199)
}

test "a clipped burst spoils each stride that it reaches into, in either mode" {
  expect exclusion([findings([span(210, 212)], [span(190, 220)])], stride, no_settling)
    == :burst_clipped(0, 210)
  expect exclusion([findings([span(95, 96)], live: [span(90, 101)])], stride, no_settling)
    == :burst_clipped(0, 95)
  expect exclusion([findings([span(210, 212)], [span(200, 220)])], stride, no_settling) is none
}

test "a burst isn't spoiled by another channel's clipping" {
  expect exclusion(
    [findings([span(210, 212)]), findings([], [span(190, 220)])],
    stride,
    no_settling,
  ) is none
}

test "clipping in the stride itself is the reason that's given first" {
  channels = [findings([span(210, 212)], [span(190, 220)]), findings([span(150, 151)])]
  expect exclusion(channels, stride, no_settling) == :clipped(1, 150)
}

test "a reason names the lowest channel that has one" {
  inside = [findings(), findings([span(150, 151)]), findings([span(120, 121)])]
  expect exclusion(inside, stride, no_settling) == :clipped(1, 150)

  outside = findings([span(210, 212)], [span(190, 220)])
  expect exclusion([findings(), outside, outside], stride, no_settling) == :burst_clipped(1, 210)
}

test "nearby clipping names the lowest channel, and its first sample that's near enough" {
  channels = [
    findings([span(80, 81), span(219, 220)]),
    findings([span(70, 95), span(200, 201)]),
    findings([span(99, 100)]),
  ]

  expect exclusion(channels, stride, 20) == :clipped_nearby(1, 81)
  expect exclusion(channels, stride, each(21, 500)) == :clipped_nearby(0, 80)
}

test "nearby clipping is the last reason, even on a lower channel" {
  nearby = findings([span(99, 100)])
  expect exclusion([nearby, findings([span(150, 151)])], stride, 20) == :clipped(1, 150)
  expect exclusion([nearby, findings([span(210, 212)], [span(190, 220)])], stride, 20)
    == :burst_clipped(1, 210)
}

expect "{Exclusion.clipped_nearby(2, 7)}" == "channel 2 is clipped too near the stride, at frame 7"
