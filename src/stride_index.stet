// Finds what one channel did in each stride, in a single pass over its bursts.
import ./exclusion { Findings }
import ./pairing { Activation, pair }
import ./plan { Count }
import ./spans { Span }

// The bursts that reach into a stride, and the activations that start in it.
pub data Active { hindsight: [Span], live: [Span], activations: [Activation] }

pub type Index { activations: List<Activation>, places: List<Place> }

// How many items of each list come before a stride's own.
data Place { hindsight: Size, live: Size, activations: Size }

// The strides have to be in order.
pub fn Index.new(found: Findings, strides: [Span], min_frames: Count) -> Index {
  activations = pair(found.hindsight.spans, found.live.spans, min_frames)
  var place = Place { hindsight: 0, live: 0, activations: 0 }
  places = strides.map(stride => {
    place.hindsight += leading(
      found.hindsight.spans[place.hindsight..],
      span => span.end <= stride.start,
    ).size
    place.live += leading(found.live.spans[place.live..], span => span.end <= stride.start).size
    place.activations += leading(
      activations[place.activations..],
      item => item.span().start < stride.start,
    ).size
    place
  })

  Index { activations, places }
}

// `found` and `stride` are those that the index was made from, and `number` is the stride's.
pub fn Index.active(self, found: Findings, number: Size, stride: Span) -> Active {
  place = @places[number]
  Active {
    hindsight: leading(found.hindsight.spans[place.hindsight..], span => span.start < stride.end),
    live: leading(found.live.spans[place.live..], span => span.start < stride.end),
    activations: leading(@activations[place.activations..], item => item.span().start < stride.end),
  }
}

// Returns the items before the first that fails the test.
inline fn leading<T>(items: [T], test: fn(T) -> Bool) -> [T] {
  var count: Size = 0
  while count < items.size and test(items[count]) { count += 1 }
  items[..count]
}
