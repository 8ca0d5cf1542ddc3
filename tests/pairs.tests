// Flags, counters and row numbers as half of a two-field link.

import random
import references { Collection }
import ./exports { Column, all_links, column, keyed, numbered, one_of, shown }

// The first two columns are the key.
fn pair_keyed(name: Str, columns: [Column]) -> Collection {
  Collection { ..keyed(name, columns), keys: [[columns[0].name, columns[1].name]] }
}

fn shown_pairs(collections: [Collection]) -> List<Text> {
  all_links(collections).filter(link => link.source.fields.size == 2).map(link => "{link}")
}

// Each of three tenants has `count` stores, and reviews whose `field` goes from 1 to `count`.
fn reviews_and_stores(field: Str, count: Int, tenant_step: Int) -> List<Collection> {
  tenants = column("tenant_id", 3 * count, i => (i - 1) / count * tenant_step)
  numbers = column("id", 3 * count, i => i % count + 1)
  reviews = keyed("reviews", [tenants, Column { ..numbers, name: field }])
  [
    Collection { ..reviews, rows: reviews.rows + reviews.rows, keys: [] },
    pair_keyed("stores", [tenants, numbers]),
  ]
}

test "a tenant doesn't carry a rating whose name only has a word of the target's" {
  field = each("rating", "store_rating", "store_opening_day")
  expect shown_pairs(reviews_and_stores(field, each(2, 5, 12, 31), each(1, 1000))) == []
}

test "a tenant and a small number are a link if its name gives a hint" {
  expect shown_pairs(reviews_and_stores("store_id", 5, 1))
    == ["reviews.(tenant_id, store_id) -> stores.(tenant_id, id): score 79, many to one, exact"]

  expect shown_pairs(reviews_and_stores("sold_by", 5, 1))
    == ["reviews.(tenant_id, sold_by) -> stores.(tenant_id, id): score 57, many to one, exact"]
}
