import /tests/helpers { span }

test "a stretch that's one frame short is ignored, and one of exactly the minimum is a burst" {
  var trigger = Trigger(3)
  expect trigger.advance(true, 2) is none
  expect trigger.advance(false, 1) is none
  expect trigger.advance(true, 2) is none and trigger.open_burst() is none
  expect trigger.advance(true, 1) == Decision { switch: :on(3), decided_at: 5 }
  expect trigger.advance(false, 9) == Decision { switch: :off(span(3, 6)), decided_at: 6 }
  expect trigger.advance(false, 1) is none
}

test "a long stretch is announced once, at the frame that made it long enough" {
  var trigger = Trigger(3)
  expect trigger.advance(true, 10) == Decision { switch: :on(0), decided_at: 2 }
  expect trigger.advance(true, 10) is none
  expect trigger.open_burst() == span(0, 20)
}
