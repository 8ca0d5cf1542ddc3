// Flags and counters against keys that happen to hold their numbers.

import random
import references { Collection, Options }
import ./helpers/answers { all_links, shown }
import ./helpers/building {
  Column, collection, column, keyed, listed, numbered, unkeyed, with_cells, with_rows_of,
}
import ./helpers/drawing { one_of, strays }

fn reviews(field: Str, ratings: [Int]) -> Column {
  column(field, 200, i => ratings[i % ratings.size])
}

test "ratings aren't a link though the key lacks one of them, or nobody gave one" {
  (ratings, ids): (List<Int>, List<Int>) =
    each(([1, 2, 3, 4, 5], [1, 2, 4, 5]), ([1, 3, 4, 5], [1, 2, 3, 4, 5]))

  shops = keyed("shops", [listed("id", ids)])
  expect shown([numbered("reviews", "id", 200, [reviews("rating", ratings)]), shops]) == []
  expect shown([numbered("reviews", "id", 200, [reviews("shop_id", ratings)]), shops]).size == 1
}

test "a word such as by is enough for a link to most of a few small ids" {
  authors = reviews("written_by", [1, 2, 4, 5, 7, 8, 9, 10])
  expect shown([numbered("reviews", "row", 200, [authors]), numbered("users", "id", 10)])
    == ["reviews.written_by -> users.id: score 65, many to one, exact"]
}

// Each number is left out with a chance of one in five, until a third of them have been.
fn with_gaps(edit rng: random.Rng, first: Int, count: Int) -> List<Int> {
  var numbers = List<Int>()
  for at in 0..count {
    if at - numbers.size >= count / 3 or rng.below(5) > 0 { numbers.push(first + at) }
  }

  numbers
}

test "a short counter links to no key, whatever gaps either has" (seed: u32) {
  var rng = random.new(seed)
  (first, count) = ([-1, 0, 1, 1, 1, 2000][rng.below(6)], 2 + rng.below(30))
  var numbers = with_gaps(edit rng, first, count)

  // One number may fill most of the rows, and another may stand for "unknown".
  if rng.below(3) == 0 { numbers.grow_by(100, numbers[0]) }
  if rng.below(3) == 0 { numbers.push(9999) }

  field = reviews(one_of(edit rng, ["rating", "month", "shop_rating", "shop_count"]), numbers)
  ids = with_gaps(edit rng, first, count + rng.below(3))
  expect shown([numbered("reviews", "id", 200, [field]), keyed("shops", [listed("id", ids)])]) == []
}

test "flags, ratings and row numbers aren't links for sharing a 9999 with the key" {
  facts: List<Column> = [reviews("rating", [1, 2, 3, 4, 5]), reviews("is_spam", [1, 2])]
  collections = [numbered("reviews", "row_id", 200, facts), numbered("users", "row_id", 500)]
  expect shown(collections.map(collection => with_rows_of(collection, ["9999"]))) == []
}

test "a short counter links to no key, whatever stray values they share" (seed: u32) {
  var rng = random.new(seed)
  (first, count) = (rng.below(2), 2 + rng.below(30))
  numbers = with_gaps(edit rng, first, count)
  unknown = strays(edit rng, numbers.size)
  source = unkeyed("reviews", [reviews("rating", numbers)])
  shops = keyed("shops", [column("id", count + [0, 2, 60][rng.below(3)], i => first + i - 1)])
  expect shown([with_rows_of(source, unknown), with_rows_of(shops, unknown)]) == []
}

test "a few numbers from a sparse key are still a link, though most of them are small" {
  departments = keyed("departments", [column("id", 27, i => 10 * i)])
  staff = numbered("staff", "id", 200, [reviews("works_in", [10, 20, 30, 110, 270])])
  expect all_links([staff, departments]).map(link => "{link.source}") == ["staff.works_in"]
}

test "flags, ratings and row numbers aren't links for being written as 1.0" {
  facts: List<Column> = [reviews("rating", [1, 2, 3, 4, 5]), reviews("is_spam", [0, 1])]
  users = keyed("users", [column("id", 500, i => i - 1)])
  collections: List<Collection> = [numbered("reviews", "row_id", 200, facts), users]
  expect shown(with_cells(collections, digits => "{digits}.0")) == []
}

test "how an export writes its whole numbers changes no link's evidence" (seed: u32) {
  var rng = random.new(seed)
  collections = ["shops", "reviews", "users"].map(name => {
    (first, step) = (rng.below(3) - 1, [1, 1, 70][rng.below(3)])
    ids = with_gaps(edit rng, first, 2 + rng.below(60)).map(id => id * step)
    count = [2, 5, 60][rng.below(3)]
    field = one_of(edit rng, ["rating", "shop_id", "sold_by"])
    keyed(name, [listed("row_id", ids), listed(field, ids.map(_ => rng.below(count) * step))])
  })

  style = one_of(edit rng, ["*.0", "*.000", "  *", "* ", " *.00"])
  respelled = with_cells(collections, digits => style.replace("*", digits))
  anything = Options { min_score: 0 }
  expect all_links(respelled, anything).map(link => ("{link}", link.evidence))
    == all_links(collections, anything).map(link => ("{link}", link.evidence))
}

test "flags and ratings aren't links for being in columns that are numbered like the key" {
  facts: List<Column> = [column("V2", 200, i => i % 5 + 1), column("V3", 200, i => i % 2 + 1)]
  expect shown([numbered("reviews", "V1", 200, facts), numbered("users", "V1", 300)]) == []
}

test "a numbered column is like a key's name only if it has the key's number" (seed: u32) {
  var rng = random.new(seed)
  style =
    one_of(edit rng, ["V*", "_c*", "Column*", "field_*", "Unnamed: *", "Q*_answer", "v*_2024"])
  (ours, theirs) = (rng.below(13), rng.below(13))
  ratings = column(style.replace("*", "{ours}"), 60, i => i % 5 + 1)
  reviews = unkeyed("reviews", [ratings])
  users = numbered("users", style.replace("*", "{theirs}"), 60)
  link = all_links([reviews, users], Options { min_score: 0 })[0]
  expect (link.evidence.clues[0].name_similarity > 0) == (ours == theirs)
}

test "on and off are a flag" {
  known: List<Text> = each(["on", "off", "up", "in"], ["ON", "OFF", "up", "in"])
  lamps = List.filled_by(10, at => "{known[at % 2]},{known[at % 2]}")
  expect shown([
    collection("words", "word", known, ["word"]),
    collection("lamps", "power,word_id", lamps),
  ]) == ["lamps.word_id -> words.word: score 77, many to one, exact"]
}
