// Flags and counters as half of a two-field link.

import random
import references { Collection, Options, Shape }
import ./helpers/answers { all_links }
import ./helpers/building { Column, column, keyed, numbered, pair_keyed, unkeyed }
import ./helpers/drawing { one_of }

fn shown_pairs(collections: [Collection]) -> List<Text> {
  all_links(collections).filter(link => link.source.fields.size == 2).map(link => "{link}")
}

// Each of three tenants has `count` stores, and reviews whose `field` goes from 1 to `count`.
fn reviews_and_stores(field: Str, count: Int, tenant_step: Int) -> List<Collection> {
  tenants = column("tenant_id", 3 * count, i => (i - 1) / count * tenant_step)
  numbers = column("id", 3 * count, i => i % count + 1)
  reviews = keyed("reviews", [tenants, Column { ..numbers, name: field }])
  [
    Collection { ..reviews, rows: reviews.rows + reviews.rows, keys: [] },
    pair_keyed("stores", [tenants, numbers]),
  ]
}

test "a tenant doesn't carry a rating whose name only has a word of the target's" {
  field = each("rating", "store_rating", "store_opening_day")
  expect shown_pairs(reviews_and_stores(field, each(2, 5, 12, 31), each(1, 1000))) == []
}

test "a tenant and a small number are a link if its name gives a hint" {
  expect shown_pairs(reviews_and_stores("store_id", 5, 1))
    == ["reviews.(tenant_id, store_id) -> stores.(tenant_id, id): score 79, many to one, exact"]

  expect shown_pairs(reviews_and_stores("sold_by", 5, 1))
    == ["reviews.(tenant_id, sold_by) -> stores.(tenant_id, id): score 57, many to one, exact"]
}

// Each tenant numbers its own users from 1.
fn users_by_tenant(counts: [Int]) -> Collection {
  var users = pair_keyed("users", [column("tenant_id", 0, i => i), column("id", 0, i => i)])
  for tenant, count in counts {
    for id in 1..=count { users.rows.push(["{tenant}", "{id}"]) }
  }

  users
}

fn orders_by_tenant(tenant_count: Int, field: Str, numbers: [Int]) -> Collection {
  owners = column("tenant_id", 300, i => i / numbers.size % tenant_count)
  numbered("orders", "id", 300, [owners, column(field, 300, i => numbers[i % numbers.size])])
}

test "a tenant doesn't carry a quantity that's too small to reach the key's gaps" {
  orders = orders_by_tenant(3, "quantity", [1, 2, 3, 4, 5, 6, 7, 8, 9, 10, 12, 20, 24, 50])
  expect shown_pairs([users_by_tenant([1000, 300, 200]), orders]) == []
}

test "no numbers are distinctive for avoiding gaps that they couldn't reach" (seed: u32) {
  var rng = random.new(seed)
  (tenant_count, fewest) = (2 + rng.below(4), 2 + rng.below(120))
  numbers = List.filled_by(2 + rng.below(50), _ => 1 + rng.below(fewest))
  field = one_of(edit rng, ["quantity", "user_age", "sold_by", "c2"])
  orders = orders_by_tenant(tenant_count, field, numbers)

  // Every tenant has every one of the numbers, however many more users it has.
  var users = users_by_tenant(List.filled_by(tenant_count, _ => fewest + rng.below(500)))
  if rng.below(2) == 0 { users.keys[0].reverse() }

  links = all_links([users, orders], Options { min_score: 0 }).filter(link => {
    link.source.fields == users.keys[0].map(name => if name == "id" { field } else { name })
  })

  expect links.size == 1
  expect links[0].evidence.clues.filter(clue => clue.shape == :distinctive) == []
}

// Every document has revision 0, and the first `revised` have revision 1 too.
fn revisions(documents: Size, revised: Size) -> Collection {
  pair_keyed("revisions", [
    column("document_id", documents + revised, i => (i - 1) % documents + 1),
    column("revision", documents + revised, i => (i - 1) / documents),
  ])
}

// Each document is viewed `times` times, and `field` is 1 for the first `raised` of them.
fn views(field: Str, documents: Size, raised: Size, times: Size = 1) -> Collection {
  viewed = column("document_id", documents * times, i => i % documents + 1)
  flags = column(field, documents * times, i => Int(i % documents < raised))
  unkeyed("views", [viewed, flags])
}

test "a flag that's seldom raised isn't half of a link for avoiding a key's gaps" {
  expect shown_pairs([revisions(100, 40), views("is_spam", 100, 1)]) == []
}

test "a flag that's raised for a few records is no link, however many rows there are" (seed: u32) {
  var rng = random.new(seed)
  documents = 10 + rng.below(150)
  raised = 1 + rng.below(5)
  var key = revisions(documents, raised + rng.below(documents - raised))
  if rng.below(2) == 0 { key.keys[0].reverse() }

  field = one_of(edit rng, ["is_spam", "manager_flag", "revision_flag", "c2"])
  expect shown_pairs([key, views(field, documents, raised, 1 + rng.below(4))]) == []
}

test "a nameless flag is half of a link once five of its pairs should have fallen into gaps" {
  // Half the documents are gaps for a 1, so that takes ten.
  expect shown_pairs([revisions(100, 50), views("c2", 100, 9)]) == []
  expect shown_pairs([revisions(100, 50), views("c2", 100, 10)])
    == ["views.(document_id, c2) -> revisions.(document_id, revision): score 84, one to one, exact"]
}

// How the link from (document_id, c2) to the key judges c2.
fn shape_of_c2(key: Collection, source: Collection) -> Shape? {
  links = all_links([key, source], Options { min_score: 0 })
  link = try links.first_where(link => "{link.source}" == "views.(document_id, c2)")
  link.evidence.clues[1].shape
}

// Adds a row for each of the first `documents`.
fn with_number(take collection: Collection, number: Int, documents: Int) -> Collection {
  for document in 1..=documents { collection.rows.push(["{document}", "{number}"]) }
  collection
}

test "a flag stays one unless a quarter of the key's pairs are gaps" {
  expect shape_of_c2(revisions(100, 50), views("c2", 100, 20)) == :distinctive
  expect shape_of_c2(revisions(100, 51), views("c2", 100, 20)) == :flag
}

test "a flag stays one unless more than 31 pairs all avoid the gaps" {
  expect shape_of_c2(revisions(100, 16), views("c2", 32, 16)) == :distinctive
  expect shape_of_c2(revisions(100, 16), views("c2", 31, 16)) == :flag
  expect shape_of_c2(revisions(100, 16), views("c2", 100, 17)) == :flag
}

test "a flag stays one if the key's numbers go higher than its own" {
  expect shape_of_c2(with_number(revisions(100, 50), 2, 1), views("c2", 100, 20)) == :flag
}

test "a flag stays one if the pair is its collection's own key" {
  var source = views("c2", 100, 20)
  source.fields.push("viewer")
  for edit row in source.rows { row.push("ada") }

  source.keys = [["c2", "viewer"]]
  expect shape_of_c2(revisions(100, 50), source) == :distinctive
  source.keys = [["c2", "document_id"]]
  expect shape_of_c2(revisions(100, 50), source) == :flag
}

test "a document that's in two pairs is twice as likely to be shuffled into a gap" {
  key = with_number(revisions(100, 100), 2, 20)
  source = with_number(views("c2", 100, 0), 1, 100)

  // 160 of the pairs have a document with no revision 2, and 160 * 7 / 207 is just over five.
  expect shape_of_c2(key, with_number(source, 2, 7)) == :distinctive
  expect shape_of_c2(key, with_number(source, 2, 6)) == :counter
}
