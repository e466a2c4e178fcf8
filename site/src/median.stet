// The median of some measurements.
import ./sound { Offset }

// The middle value, or else halfway between the middle two, rounded toward the house voice.
pub spec fn middle(values: [Offset]) -> Offset {
  opaque

  // No list that code can hold is as long as this.
  if values.size > Size.max_items() { return 0 }
  if values.size == 0 { return 0 }
  sorted = values.sorted()
  half = values.size / 2
  if values.size % 2 == 1 { sorted[half] } else { (sorted[half - 1] + sorted[half]) / 2 }
}

pub fn median(values: [Offset]) -> Offset {
  require not values.is_empty()
  claim result == middle(values)

  // No stray value can drag it past most of the others.
  claim 2 * values.count(value => value < result) <= values.size
  claim 2 * values.count(value => value > result) <= values.size

  sorted = values.sorted()
  (sorted[(sorted.size - 1) / 2] + sorted[sorted.size / 2]) / 2
}

expect median([9, -4, 1]) == 1 and median([30, 2, 4, -1]) == 3
expect median([1, 2]) == 1 and median([-1, -2]) == -1
