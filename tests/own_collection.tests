// When a word such as manager or parent links a field to its own collection, and when it doesn't.

import random
import references { Clue, Collection, Link, Options }
import ./helpers/answers { all_links, shown }
import ./helpers/building { Column, column, keyed, numbered, one_to }
import ./helpers/drawing { one_of }

fn boss(row: Int) -> Int? {
  if row == 1 { none } else { (row + 8) / 10 }
}

test "facts about a record aren't links to its own collection" {
  facts: List<Column> = [
    column("manager_flag", 200, i => i % 2),
    column("manager_rating", 200, i => i % 5 + 1),
    column("previous_jobs", 200, i => i % 6 + 1),
    column("next_review_month", 200, i => i % 12 + 1),
  ]

  expect shown([numbered("staff", "id", 200, facts + [column("manager_id", 200, boss)])])
    == ["staff.manager_id -> staff.id: score 82, many to one, exact"]
}

test "a flag isn't a link to its own collection, though both its values are ids" {
  staff = keyed("staff", [column("id", 200, i => i - 1), column("manager_flag", 200, i => i % 2)])
  expect shown([staff]) == []
}

test "a name that ends in a word such as manager is a link to its own collection" {
  names: List<Text> = ["line_manager", "manager", "parent_employee_id", "supervisor_no"]
  expect shown([numbered("employees", "id", 200, names.map(name => column(name, 200, boss)))])
    == names.map(name => "employees.{name} -> employees.id: score 82, many to one, exact")
}

test "a manager from another collection is linked only to that one" {
  store = numbered("store", "store_id", 2, [column("manager_staff_id", 2, i => i)])
  expect shown([store, numbered("staff", "staff_id", 2)])
    == ["store.manager_staff_id -> staff.staff_id: score 57, one to one, exact"]
}

test "a rating isn't a link to its own collection for having that collection's word" {
  key = each("id", "rating_id")
  names: List<Text> = ["manager_rating", "previous_rating", "previous_rating_id"]
  ratings = numbered("performance_ratings", key, 1000, one_to(5, names, 1000))
  link = "performance_ratings.previous_rating_id -> performance_ratings.{key}"
  expect shown([ratings]) == ["{link}: score 82, many to one, exact"]
}

test "its own collection's word may follow parent, or come with a word such as no" {
  expect shown([numbered("categories", "id", 200, one_to(8, ["parent_category"], 200))])
    == ["categories.parent_category -> categories.id: score 82, many to one, exact"]

  expect shown([numbered("orders", "order_no", 200, one_to(8, ["previous_order_no"], 200))])
    == ["orders.previous_order_no -> orders.order_no: score 82, many to one, exact"]
}

test "a rating that ends in its collection's whole name is proposed, with or without manager" {
  names: List<Text> = ["manager_rating", "peer_rating", "parent_rating"]
  expect shown([numbered("ratings", "id", 1000, one_to(5, names, 1000))]) == [
    "ratings.parent_rating -> ratings.id: score 82, many to one, exact",
    "ratings.manager_rating -> ratings.id: score 60, many to one, exact",
    "ratings.peer_rating -> ratings.id: score 60, many to one, exact",
  ]
}

test "the word of doesn't say which record is meant, as no does" {
  names: List<Text> = ["year_of_previous_rating", "previous_rating_no"]
  ratings = numbered("performance_ratings", "id", 1000, one_to(5, names, 1000))
  link = "performance_ratings.previous_rating_no -> performance_ratings.id"
  expect shown([ratings]) == ["{link}: score 82, many to one, exact"]
}

fn up_to_two_of(edit rng: random.Rng, choices: [Text]) -> List<Text> {
  List.filled_by(rng.below(3), _ => one_of(edit rng, choices))
}

const hierarchy_words: List<Text> = ["manager", "supervisor", "parent", "previous", "next"]
const ordinary_words: List<Text> = ["rating", "flag", "jobs", "month", "store", "line", "x"]

// Words such as id, and those of the collection and the key in `own_links`.
const id_words: List<Text> = ["id", "ref", "no", "code"]
const collection_words: List<Text> = ["employee", "master"]
const words_left_aside: List<Text> = id_words + collection_words + ["badges"]

// Every link from a field of small numbers to its own collection, however little it scores.
fn own_links(words: [Text], distinct_values: Int) -> List<Link> {
  field = column(words.join("_"), 60, i => i % distinct_values + 1)
  all_links([numbered("EmployeesMaster", "badge_no", 60, [field])], Options { min_score: 0 })
}

test "a word such as manager is an ordinary word unless it ends the name" (seed: u32) {
  var rng = random.new(seed)
  before = up_to_two_of(edit rng, ordinary_words + words_left_aside)
  word = one_of(edit rng, hierarchy_words)
  after = up_to_two_of(edit rng, ordinary_words + words_left_aside)
    + [one_of(edit rng, ordinary_words)]
    + up_to_two_of(edit rng, words_left_aside)

  distinct_values = 2 + rng.below(30)
  expect own_links(before + [word] + after, distinct_values)[0].evidence
    == own_links(before + ["usual"] + after, distinct_values)[0].evidence
}

// Expects a name with this ending, whatever comes before it, to get the same evidence as `like`.
fn expect_judged_alike(edit rng: random.Rng, ending: List<Text>, like: [Text]) {
  before = up_to_two_of(edit rng, ordinary_words + hierarchy_words)
  distinct_values = 2 + rng.below(30)
  expect own_links(before + ending, distinct_values)[0].evidence
    == own_links(like, distinct_values)[0].evidence
}

test "a word such as manager ends a name, alone or with a word such as id" (seed: u32) {
  var rng = random.new(seed)
  after: List<Text> = each(
    [],
    up_to_two_of(edit rng, words_left_aside) + [one_of(edit rng, id_words)],
    [one_of(edit rng, id_words), one_of(edit rng, collection_words)],
    [one_of(edit rng, ["id", "ref"]), "badges"],
  )

  ending = [one_of(edit rng, hierarchy_words)] + after
  expect_judged_alike(edit rng, ending, ["manager", "id"])
}

test "parent ends a name before its collection's word, even with no word such as id" (seed: u32) {
  var rng = random.new(seed)
  after = up_to_two_of(edit rng, words_left_aside) + [one_of(edit rng, collection_words)]
  expect_judged_alike(edit rng, ["parent"] + after, ["manager", "id"])
}

test "a word such as manager before a plural is a count, though no or code is between" (seed: u32) {
  var rng = random.new(seed)
  between = up_to_two_of(edit rng, collection_words + ["no", "code", "badges"])
  ending = [one_of(edit rng, hierarchy_words)] + between + ["badges"]
  expect_judged_alike(edit rng, ending, ["num", "users"])
}

// How a field of small numbers is judged against its own collection's key, of one field or two.
fn own_clues(collection: Str, key: Str, words: [Text]) -> List<Clue> {
  field = words.join("_")
  keys: List<List<Text>> = [[key], ["tenant", key]]
  own = numbered(collection, key, 60, one_to(5, [field], 60) + [column("tenant", 60, _ => 4000)])
  all_links([Collection { ..own, keys }], Options { min_score: 0 })
    .filter(link => link.source.fields.has(field))
    .map(link => link.evidence.clues[link.evidence.clues.size - 1])
}

test "a collection's own word is only left aside after parent, or with one such as id" (seed: u32) {
  var rng = random.new(seed)
  own_words: List<Text> = ["exam", one_of(edit rng, ["rating", "score", "level", "grade"])]
  collection = one_of(edit rng, ["*s", "tbl_*", "*s_data", "export/dbo.*s.csv"])
    .replace("*", own_words.join("_"))
  key = one_of(edit rng, ["id", "*_id", "exam_*_no", "*"]).replace("*", own_words[1])
  before = up_to_two_of(edit rng, ["line", "final", "of", "exam"])
  word = one_of(edit rng, hierarchy_words)
  after = List.filled_by(1 + rng.below(2), _ => one_of(edit rng, own_words))
  link = own_clues(collection, key, ["manager", "id"])
  expect link.size == 2

  like = if word == "parent" { link } else { own_clues(collection, key, before + ["peer"] + after) }
  expect own_clues(collection, key, before + [word] + after) == like

  id = one_of(edit rng, ["id", "ids", "ref", "fk", "key", "no", "number", "code"])
  expect own_clues(collection, key, before + [word] + after + [id]) == link
  expect own_clues(collection, key, ["fk"] + before + [word] + after) == link
}
