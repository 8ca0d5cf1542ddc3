import ./scoring { Clue }
import /tests/helpers/building { collection, place }

// Measures the link between two collections that have these fields.
fn link_between(fields: Str, source_rows: [Text], target_rows: [Text]) -> Link {
  collections = [collection("a", fields, source_rows), collection("b", fields, target_rows)]
  clue = Clue { name_similarity: 0, shape: :ordinary }
  evidence = Evidence { containment: 100, coverage: 100, spread: 100, clues: [clue] }
  candidate = Candidate { source: place("a", fields), target: place("b", fields), evidence }
  measure_all(Dataset.of(collections), [candidate], Allowances {})[0]
}

fn cardinality(source_rows: [Text], target_rows: [Text]) -> Cardinality {
  link_between("x", source_rows, target_rows).cardinality
}

test "nulls aren't orphans" {
  link = link_between("x", ["1", "-", "1"], ["1", "2"])
  expect link.is_exact()
  expect "{link}" == "a.x -> b.x: score 65, many to one, exact"
}

test "each orphan is listed once, in order, with its number of rows" {
  link = link_between("x", ["10", "1", "9", "10", "", "01"], ["1", "-"])
  expect not link.is_exact()
  expect link.orphans.map(orphan => (orphan.values.join("+"), Int(orphan.rows)))
    == [("01", 1), ("9", 1), ("10", 2), ("", 1)]

  expect "{link}" == "a.x -> b.x: score 65, one to one, 4 orphans"
}

test "a pair is an orphan unless one row of the target has both its values" {
  link = link_between("x,y", ["1,a", "1,b", "7,-", "-,z"], ["1,a", "2,b", "1,-", "-,b"])
  expect link.orphans == [Orphan { values: ["1", "b"], rows: 1 }]
}

test "pairs aren't confused by where one value ends, or by their order" {
  expect link_between("x,y", ["1,23", "3,12"], ["12,3"]).orphans.size == 2
}

test cardinality {
  ["1", "2"], ["1", "2", "3"]                          => :one_to_one
  ["1", "1"], ["1", "2"]                               => :many_to_one
  ["1", "2"], ["1", "1", "2"]                          => :one_to_many
  ["1", "1", "2"], ["1", "2", "2"]                     => :many_to_many

  // Nulls, orphans and unused values join nothing, however often they repeat.
  ["1", "-", "-", "9", "9"], ["1", "2", "2", "-", "-"] => :one_to_one
}
