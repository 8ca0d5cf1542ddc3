// Flags and counters against keys that happen to hold their numbers.

import random
import references { Collection, Options }
import ./helpers/answers { all_links, shown }
import ./helpers/building { Column, column, keyed, listed, numbered, unkeyed, with_cells }
import ./helpers/drawing { one_of, row_numbers }

fn reviews(field: Str, ratings: [Int]) -> Column {
  column(field, 200, i => ratings[i % ratings.size])
}

test "ratings aren't a link though the key lacks one of them, or nobody gave one" {
  (ratings, ids): (List<Int>, List<Int>) =
    each(([1, 2, 3, 4, 5], [1, 2, 4, 5]), ([1, 3, 4, 5], [1, 2, 3, 4, 5]))

  shops = keyed("shops", [listed("id", ids)])
  expect shown([numbered("reviews", "id", 200, [reviews("rating", ratings)]), shops]) == []
  expect shown([numbered("reviews", "id", 200, [reviews("shop_id", ratings)]), shops]).size == 1
}

test "a word such as by is enough for a link to most of a few small ids" {
  authors = reviews("written_by", [1, 2, 4, 5, 7, 8, 9, 10])
  expect shown([numbered("reviews", "row", 200, [authors]), numbered("users", "id", 10)])
    == ["reviews.written_by -> users.id: score 65, many to one, exact"]
}

// Each number is left out with a chance of one in five, until a third of them have been.
fn with_gaps(edit rng: random.Rng, first: Int, count: Int) -> List<Int> {
  var numbers = List<Int>()
  for at in 0..count {
    if at - numbers.size >= count / 3 or rng.below(5) > 0 { numbers.push(first + at) }
  }

  numbers
}

test "a short counter links to no key, whatever gaps either has" (seed: u32) {
  var rng = random.new(seed)
  (first, count) = ([-1, 0, 1, 1, 1, 2000][rng.below(6)], 2 + rng.below(30))
  var numbers = with_gaps(edit rng, first, count)

  // One number may fill most of the rows, and another may stand for "unknown".
  if rng.below(3) == 0 { numbers.grow_by(100, numbers[0]) }
  if rng.below(3) == 0 { numbers.push(9999) }

  field = reviews(one_of(edit rng, ["rating", "month", "shop_rating", "shop_count"]), numbers)
  ids = with_gaps(edit rng, first, count + rng.below(3))
  expect shown([numbered("reviews", "id", 200, [field]), keyed("shops", [listed("id", ids)])]) == []
}

// Adds a row for each of the values, which it has in every field.
fn with_rows_of(take collection: Collection, values: [Text]) -> Collection {
  for value in values {
    collection.rows.push(collection.fields.map(_ => some(value)))
  }

  collection
}

test "flags, ratings and row numbers aren't links for sharing a 9999 with the key" {
  facts: List<Column> = [reviews("rating", [1, 2, 3, 4, 5]), reviews("is_spam", [1, 2])]
  collections = [numbered("reviews", "row_id", 200, facts), numbered("users", "row_id", 500)]
  expect shown(collections.map(collection => with_rows_of(collection, ["9999"]))) == []
}

test "row numbers aren't a link for having both a repeat and a last row of totals" {
  wards = with_rows_of(numbered("wards", "row_id", 100), ["100", "total"])
  expect shown([wards, numbered("drugs", "row_id", 100)]) == []
}

test "row numbers aren't a link for having many rows of totals" {
  wards = with_rows_of(numbered("wards", "row_id", 100), List.filled(20, Text("total")))
  expect shown([wards, numbered("drugs", "row_id", 100)]) == []
}

// Returns up to three values that stand for "unknown", and fewer than there are `numbers`.
fn strays(edit rng: random.Rng, numbers: Int) -> List<Text> {
  List.filled_by(min(1 + rng.below(3), numbers - 1), _ => {
    one_of(edit rng, ["-999", "99", "998", "999", "99999", "NA", "?", ""])
  })
}

test "a short counter links to no key, whatever stray values they share" (seed: u32) {
  var rng = random.new(seed)
  (first, count) = (rng.below(2), 2 + rng.below(30))
  numbers = with_gaps(edit rng, first, count)
  unknown = strays(edit rng, numbers.size)
  source = unkeyed("reviews", [reviews("rating", numbers)])
  shops = keyed("shops", [column("id", count + [0, 2, 60][rng.below(3)], i => first + i - 1)])
  expect shown([with_rows_of(source, unknown), with_rows_of(shops, unknown)]) == []
}

test "row numbers link no collections, whatever stray values they have" (seed: u32) {
  var rng = random.new(seed)
  cells = [row_numbers(edit rng), row_numbers(edit rng)]
  unknown = strays(edit rng, min(Set.of(cells[0]).size, Set.of(cells[1]).size))
  wards = keyed("wards", [Column { name: "row_id", cells: cells[0] }])
  drugs = keyed("drugs", [Column { name: "row_id", cells: cells[1] }])
  shared = unknown.first_items(rng.below(4))
  expect shown([with_rows_of(wards, unknown), with_rows_of(drugs, shared)]) == []
}

test "a few numbers from a sparse key are still a link, though most of them are small" {
  departments = keyed("departments", [column("id", 27, i => 10 * i)])
  staff = numbered("staff", "id", 200, [reviews("works_in", [10, 20, 30, 110, 270])])
  expect all_links([staff, departments]).map(link => "{link.source}") == ["staff.works_in"]
}

test "flags, ratings and row numbers aren't links for being written as 1.0" {
  facts: List<Column> = [reviews("rating", [1, 2, 3, 4, 5]), reviews("is_spam", [0, 1])]
  users = keyed("users", [column("id", 500, i => i - 1)])
  collections: List<Collection> = [numbered("reviews", "row_id", 200, facts), users]
  expect shown(with_cells(collections, digits => "{digits}.0")) == []
}

test "how an export writes its whole numbers changes no link's evidence" (seed: u32) {
  var rng = random.new(seed)
  collections = ["shops", "reviews", "users"].map(name => {
    (first, step) = (rng.below(3) - 1, [1, 1, 70][rng.below(3)])
    ids = with_gaps(edit rng, first, 2 + rng.below(60)).map(id => id * step)
    count = [2, 5, 60][rng.below(3)]
    field = one_of(edit rng, ["rating", "shop_id", "sold_by"])
    keyed(name, [listed("row_id", ids), listed(field, ids.map(_ => rng.below(count) * step))])
  })

  style = one_of(edit rng, ["*.0", "*.000", "  *", "* ", " *.00"])
  respelled = with_cells(collections, digits => style.replace("*", digits))
  anything = Options { min_score: 0 }
  expect all_links(respelled, anything).map(link => ("{link}", link.evidence))
    == all_links(collections, anything).map(link => ("{link}", link.evidence))
}
