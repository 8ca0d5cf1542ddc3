// Counting keys whose names are abbreviated, as dept_id is.

import random
import references { Collection, Evidence, Options }
import ./helpers/answers { all_links, shown }
import ./helpers/building { Column, column, keyed, numbered, unkeyed }
import ./helpers/drawing { one_of, row_numbers }

test "row numbers aren't linked to another collection that their abbreviation fits" {
  expect shown([
    numbered("departments", "dept_id", 12),
    numbered("categories", "cat_id", 12),
    numbered("deposits", "id", 1000),
    numbered("contacts", "id", 1000),
  ]) == []
}

test "an abbreviation that doesn't fit its collection's last word may suggest another" {
  expect shown([numbered("employees", "emp_id", 100), numbered("employee_details", "emp_id", 80)])
    == ["employee_details.emp_id -> employees.emp_id: score 86, one to one, exact"]
}

test "a word that's spelled out suggests its collection, though it could be an abbreviation" {
  expect shown([numbered("cars", "id", 100), numbered("carts", "car_id", 80)])
    == ["carts.car_id -> cars.id: score 93, one to one, exact"]
}

test "a key is only named for its own collection if it spells out every word" {
  orders = numbered("orders", "id", 100)
  expect shown([orders, numbered("order_items", "order_item_id", 80)]) == []
  expect shown([orders, numbered("order_items", "order_itm_id", 80)])
    == ["order_items.order_itm_id -> orders.id: score 70, one to one, exact"]
}

// `short` fits both `own` and `other`.
data Words { short: Text, own: Text, other: Text }

fn drawn_words(edit rng: random.Rng) -> Words {
  short = List.filled_by(3 + rng.below(2), _ => one_of(edit rng, ["c", "d", "m", "p", "t"]))
  Words {
    short: short.join(""),
    own: short.join(one_of(edit rng, ["", "a"])) + "ant",
    other: short.join("o") + one_of(edit rng, ["", "or"]),
  }
}

// In a style, a star stands for a word.
const own_styles: List<Text> = ["*s", "tbl_*", "shop_*s", "*s_master", "export/dbo.*s.csv"]
const field_styles: List<Text> = ["*_id", "fk_*", "*_row_id", "*_user_id", "shop_*_key"]
const target_styles: List<Text> = ["*s", "shop_*s", "*_users", "user_*s"]

// The evidence for each link from the source, to a key of one field and to one of two.
fn evidence_from(source: Collection, target: Str, key: Str) -> List<Evidence> {
  tenants = column("tenant", 200, _ => 4000)
  ids = column(key, 200, i => i - 1)
  keys: List<List<Text>> = [[key], ["tenant", key]]
  all_links([source, Collection { ..keyed(target, [ids, tenants]), keys }], Options {
    min_score: 0,
  })
    .filter(link => link.source.collection == source.name)
    .map(link => Evidence { ..link.evidence, is_backward: false })
}

test "a counting key's own abbreviation is no more like another word than any is" (seed: u32) {
  var rng = random.new(seed)
  words = drawn_words(edit rng)
  cells = row_numbers(edit rng)
  own = one_of(edit rng, [words.own, words.own, words.short])
  source = keyed(one_of(edit rng, own_styles).replace("*", own), [
    Column { name: one_of(edit rng, field_styles).replace("*", words.short), cells },
    column("tenant", cells.size, _ => 4000),
  ])

  (target, key) = (one_of(edit rng, target_styles), one_of(edit rng, ["id", "*_id", "*_no"]))
  [fitting, unlike] = [words.other, "zulu"].map(word => {
    evidence_from(source, target.replace("*", word), key.replace("*", word))
  }) else panic("there are two words")

  expect fitting.size == 2 and fitting == unlike
}

test "it still suggests its own word, and one that it spells out" (seed: u32) {
  var rng = random.new(seed)
  words = drawn_words(edit rng)
  ids = Column { name: "{words.short}_id", cells: row_numbers(edit rng) }
  target = "{one_of(edit rng, [words.own, words.short])}s"
  evidence = evidence_from(keyed("old_{words.own}s", [ids]), target, "id")
  expect evidence[0].clues[0].name_similarity >= 75
}

test "in any other field, an abbreviation suggests every word that it fits" (seed: u32) {
  var rng = random.new(seed)
  words = drawn_words(edit rng)
  (name, field) = ("{words.own}s", "{words.short}_id")
  source = each(
    unkeyed(name, [column(field, 12, i => i)]),
    keyed(name, [column(field, 12, i => 15 * i)]),
    numbered("{words.own}_details", field, 12),
  )

  expect evidence_from(source, "{words.other}s", "id")[0].clues[0].name_similarity == 75
}
