import ./strides { MuscleTiming, Stride }

// How one muscle did over the strides that were measured. Times are in frames, and are none if no
// burst was found by both modes.
pub data Summary {
  matched: Size,  // Bursts that both modes found.
  hindsight_only: Size,
  live_only: Size,
  delay: Spread?,
  lead: Spread?,
}

// Of an even number of values, the median is the lower of the middle two.
pub data Spread { min: Int, median: Int, max: Int }

pub fn Summary.new(strides: [Stride], channel: Size) -> Summary {
  var timings = List<MuscleTiming>()
  for stride in strides {
    if stride.outcome is :measured(measures) { timings.push(measures.muscles[channel]) }
  }

  activations = timings.flat_map(timing => timing.activations)
  Summary {
    matched: activations.count(activation => activation is :both(_, _)),
    hindsight_only: activations.count(activation => activation is :hindsight_only(_)),
    live_only: activations.count(activation => activation is :live_only(_)),
    delay: spread(activations.filter_map(activation => activation.delay())),
    lead: spread(timings.filter_map(timing => timing.lead)),
  }
}

fn spread(values: [Int]) -> Spread? {
  if values.is_empty() { return none }
  sorted = values.sorted()
  Spread { min: sorted[0], median: sorted[(sorted.size - 1) / 2], max: sorted[sorted.size - 1] }
}
