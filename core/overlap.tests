import /tests/helpers/building { numbers }
import /tests/helpers/sweeping { swept }

fn overlap_of(values: [Text], key_values: [Text]) -> Overlap {
  swept(values, key_values, (_, field, key, matches) => Overlap.of(field, key, matches))
}

test "shares are counted by rows and by distinct values, without nulls" {
  overlap = overlap_of(["0", "0", "0", "0", "0", "1", "2", "3", "null"], numbers(1, 10))
  expect overlap
    == Overlap { found: 3, found_rows: 3, row_share: 37, value_share: 75, coverage: 30, spread: 30 }
  expect overlap.containment() == 56
  expect overlap.meets(75) and not overlap.meets(76)
}

test "spread tells scattered values from those that crowd together" {
  key = numbers(1, 200)
  expect overlap_of(numbers(1, 20), key).spread == 10
  expect overlap_of(numbers(1, 200, step: 10), key).spread == 100
  expect overlap_of(numbers(1, 9) + ["200"], key).spread == 20
  expect overlap_of(numbers(1, 100), key).spread == 50
}

test "the whole of a key, of any size, is evenly spread" {
  key = numbers(1, each(1..25))
  expect overlap_of(key, key).spread == 100
}
