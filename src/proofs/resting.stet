part of resting

// If a level is under a quarter of the deviation, so is every value up to it. If it isn't, only
// values below it can be.
spec fn bounds_the_count(level: F32, values: [F32], deviation: F64) -> Bool {
  small = values.count(value => 4.0 * F64(value) < deviation)
  (if 4.0 * F64(level) < deviation { values.count(value => value <= level) <= small })
    and if 4.0 * F64(level) >= deviation { small <= values.count(value => value < level) }
}

proof fn count_is_bounded(level: F32, values: [F32], deviation: F64) {
  claim bounds_the_count(level, values, deviation)

  if values.last() is some(last) {
    count_is_bounded(level, values[..values.size - 1], deviation)
    quadrupling_keeps_order(last, level)
    quadrupling_keeps_order(level, last)
  }
}

proof fn quadrupling_keeps_order(a: F32, b: F32) {
  claim if a <= b { 4.0 * F64(a) <= 4.0 * F64(b) }
}
