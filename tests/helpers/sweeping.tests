// The setup for tests of how one field lies among one key.

import /core/dataset { Dataset }
import /core/records { Collection, Row }
import /core/sweep { Match, Tally }
import ./building { place }

// Sweeps a field against a key, and passes on their dataset, their tallies and the values that they
// share. A value may be any single character here, so a null is written as "null".
pub fn swept<T: Plain>(
  values: [Text],
  key_values: [Text],
  look: fn(Dataset, Tally, Tally, [Match]) -> T,
) -> T {
  collections = [one_field("a", values), one_field("b", key_values)]
  dataset = Dataset.of(collections)
  (field, key) = (dataset.tally_at(place("a", "x")), dataset.tally_at(place("b", "x")))
  look(dataset, field, key, sweep.shared_values(field, key))
}

fn one_field(name: Str, values: [Text]) -> Collection {
  rows: List<Row> = values.map(value => [if value == "null" { none } else { some(value) }])
  Collection { name, fields: ["x"], rows }
}
