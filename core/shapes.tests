import /tests/helpers/building { numbers }
import /tests/helpers/sweeping { swept }

fn shape(values: [Text], key_values: [Text]) -> Shape {
  swept(values, key_values, (dataset, field, key, matches) => {
    shape_of_values(dataset, field, matches, Overlap.of(field, key, matches))
  })
}

fn twice(values: List<Text>) -> List<Text> { values + values }

test "two short values are a flag" {
  expect shape(twice(["0", "1"]), numbers(0, 50)) == :flag
  expect shape(["Y", "N"], ["M", "N", "Y"]) == :flag
  expect shape(["TRUE", "false"], ["TRUE", "false"]) == :flag
  expect shape(["-1", ""], ["-1", ""]) == :flag
  expect shape(["US", "CA"], ["CA", "MX", "US"]) == :distinctive
}

test "ratings, ages and a collection's own ids are counters" {
  expect shape(twice(numbers(1, 5)), numbers(1, 5)) == :counter
  expect shape(twice(numbers(18, 90)), numbers(1, 100)) == :counter
  expect shape(twice(numbers(1, 100)), numbers(1, 60)) == :counter
  expect shape(numbers(1, 100), numbers(1, 100)) == :counter
  expect shape(numbers(1, 100, step: 2), numbers(1, 100)) == :counter
  expect shape(twice(["001", "002", "003"]), ["001", "002", "003", "004"]) == :counter
}

test "a run may lack a tenth of its numbers, and is short up to 31" {
  expect shape(twice(numbers(1, 44) + ["50"]), numbers(1, 200)) == :counter
  expect shape(twice(numbers(1, 43) + ["50"]), numbers(1, 200)) == :ordinary
  expect shape(twice(numbers(1, 31)), numbers(1, 31)) == :counter
  expect shape(twice(numbers(1, 32)), numbers(1, 32)) == :ordinary
}

fn are_ratings(values: [Text], key_values: [Text]) -> Bool {
  swept(values, key_values, (dataset, field, _, matches) => is_short_run(dataset, field, matches))
}

test "a short run fills half its range, however little of it the key has" {
  expect are_ratings(numbers(1, 31), ["1", "31"])
  expect not are_ratings(numbers(1, 32), ["1", "32"])
  expect are_ratings(["1", "2", "6", "99", "n/a"], numbers(1, 9))
  expect not are_ratings(["1", "2", "7"], numbers(1, 9))
  expect not are_ratings(["1", "a"], ["1", "a"])

  extremes: List<Text> = ["{Int.min_value()}", "{Int.max_value()}"]
  expect not are_ratings(extremes, extremes)
}

fn are_row_numbers(values: [Text]) -> Bool {
  swept(values, [], (dataset, field, _, _) => counts_rows(dataset, field))
}

test "row numbers fill half their range, and at most a tenth of them are repeats" {
  expect are_row_numbers(numbers(1, 97, step: 2) + ["100"])
  expect not are_row_numbers(numbers(1, 97, step: 2) + ["101"])
  expect are_row_numbers(numbers(1, 90) + numbers(1, 10))
  expect not are_row_numbers(numbers(1, 89) + numbers(1, 11))
  expect not are_row_numbers([])
  expect not are_row_numbers(["1", "a", "b"])
  expect not are_row_numbers(["{Int.min_value()}", "{Int.max_value()}"])
}

test "up to three strays are left aside, if they're fewer than the rest" {
  expect are_row_numbers(numbers(1, 49) + [each("100", "101")])
  expect are_row_numbers(numbers(5001, 5049) + ["-1", "9999", "total"])
  expect not are_row_numbers(numbers(5001, 5049) + ["-1", "9998", "9999", "total"])
  expect are_row_numbers(["1", "2", "999"])
  expect not are_row_numbers(["1", "2", "998", "999"])
  expect shape(twice(numbers(18, 80) + ["9999"]), numbers(1, 200) + ["9999"]) == :counter
}

test "a few large numbers aren't a counter for being close together" {
  statuses: List<Text> = ["200", "201", "202", "404", "500"]
  expect shape(statuses, statuses) == :distinctive
  expect not are_ratings(statuses, statuses) and not are_row_numbers(statuses)
}

test "numbers that are scattered, or that use all of a long key, are ordinary" {
  expect shape(twice(numbers(1, 100, step: 3)), numbers(1, 100)) == :ordinary
  expect shape(twice(numbers(1, 100)), numbers(1, 100)) == :ordinary
  expect shape(["A", "B", "C"], ["A", "B", "C", "D"]) == :ordinary
}

test "texts, and numbers from a sparse key, are distinctive" {
  expect shape(["0", "C17", "C20"], ["0", "C17", "C18", "C20"]) == :distinctive
  expect shape(["1000", "1700", "2400"], numbers(1000, 3000, step: 100)) == :distinctive

  extremes: List<Text> = ["{Int.min_value()}", "{Int.max_value()}"]
  expect shape(extremes, extremes) == :distinctive
}

test "texts are distinctive if more of them are longer than a letter than aren't" {
  (values, expected): (List<Text>, Shape) = each(
    (["AA", "B", "CC"], :distinctive),
    (["A", "B", "CC", "DD"], :ordinary),
    (["A", "BB", "C"], :ordinary),
    (["1", "2", "AA", "BB"], :distinctive),
    (["1", "2", "A", "BB", "CC"], :distinctive),
    (["1", "2", "3", "AA", "BB"], :counter),
  )

  expect shape(values, values) == expected
}

test "it takes one longer text more than there are letters, even if there's every one" {
  letters = List.filled_by(128, byte => "{Char(u8(byte))}").filter(text => text.to_int() is none)
  count = letters.size + 1 + each(0, 1, 100)
  values = letters + [""] + List.filled_by(count, at => "x{at}")
  found = swept(values, values, (dataset, field, _, texts) => shape_of_texts(dataset, field, texts))
  expect (found == :distinctive) == (count > letters.size + 1)
}

test "a key is sparse if it has at most a quarter of a range of more than 100" {
  expect shape(["1", "50", "101"], ["1", "50", "101"]) == :distinctive
  expect shape(["1", "50", "100"], ["1", "50", "100"]) == :ordinary
  expect shape(["1", "200"], numbers(1, 49) + ["200"]) == :distinctive
  expect shape(["1", "200"], numbers(1, 50) + ["200"]) == :ordinary
}
