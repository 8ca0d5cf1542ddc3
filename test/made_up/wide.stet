// A wide collection of numbers, and the rows of two-field keys that it doesn't refer to.

import random
import references { Collection, Row }

// Has 50,000 rows, whose numbers go from 1 to `highest`.
pub fn readings(width: Size, highest: Int, null_percent: Int = 0) -> Collection {
  var rng = random.new(1)
  fields = List.filled_by(width, at => "sensor{at}")
  rows = List.filled_by(50_000, _ => fields.map(_ => {
    is_null = null_percent > 0 and rng.below(100) < null_percent
    if is_null { none } else { some("{1 + rng.below(highest)}") }
  }))

  Collection { name: "readings", fields, rows }
}

// The 1,000 pairs from 1 to 100 whose sum is a multiple of 10, each multiplied by `step`.
pub fn key_pairs(step: Int = 1) -> List<Row> {
  var rows = List<Row>()
  for first in 1..=100 {
    for second in 1..=100 {
      if (first + second) % 10 == 0 { rows.push(["{first * step}", "{second * step}"]) }
    }
  }

  rows
}
