import sorted
import ./strides { Stride }

// How one muscle did over the strides that were measured. Times are in frames.
pub data Summary {
  matched: Size,  // Bursts that both modes found.
  hindsight_only: Size,
  live_only: Size,
  delay: Spread?,  // Over those bursts, if there are any.
  lead: Spread?,   // Over the strides that have one, if any do.
}

// Of an even number of values, the median is the lower of the middle two.
pub data Spread { min: Int, median: Int, max: Int }

pub fn Summary.new(strides: [Stride], channel: Size) -> Summary {
  var hindsight_only: Size = 0, live_only: Size = 0, delays = List<Int>(), leads = List<Int>()
  for index, stride in strides {
    // Each stride's lists are far from the last one's, so they're fetched ahead.
    if strides.get(index + 16)?.outcome is some(:measured(far)) { far.muscles.prefetch(channel) }
    if strides.get(index + 8)?.outcome is some(:measured(near))
        and near.muscles.get(channel) is some(muscle) {
      muscle.activations.prefetch(0)
    }

    :measured(measures) = stride.outcome else continue
    timing = measures.muscles[channel]
    if timing.lead is some(lead) { leads.push(lead) }
    for activation in timing.activations {
      if activation.delay() is some(delay) { delays.push(delay) }
      hindsight_only += Int(activation is :hindsight_only(_))
      live_only += Int(activation is :live_only(_))
    }
  }

  Summary {
    matched: delays.size,
    hindsight_only,
    live_only,
    delay: spread(delays),
    lead: spread(leads),
  }
}

pub fn spread(take values: List<Int>) -> Spread? {
  (low, high) = (try values.min(), try values.max())
  middle = (values.size - 1) / 2
  sorted.select_nth(edit values[..], middle, (a, b) => a < b)
  Spread { min: low, median: values[middle], max: high }
}
