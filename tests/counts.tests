// Names that state a count or a fact, and those that only look as if they do.

import ./exports { Column, column, keyed, numbered, shown, unkeyed }

fn one_to_seven(names: [Text]) -> List<Column> {
  names.map(name => column(name, 70, i => i % 7 + 1))
}

test "counts aren't links to what they count" {
  counts = one_to_seven(["users", "max_users", "active_users", "failed_orders", "user_id_count"])
  expect shown([
    numbered("users", "id", 300),
    numbered("orders", "id", 300),
    unkeyed("stats", counts),
  ]) == []
}

test "a flag isn't a link to its own collection for having the words manager and id" {
  flag = column("has_manager_id", 200, i => min(i - 1, 1))
  expect shown([keyed("staff", [column("id", 200, i => i - 1), flag])]) == []
}

test "a link isn't taken for a count because it ends in s, or has a word such as count" {
  fields = one_to_seven([
    "status", "user", "users_id", "user_ids", "address", "species", "stock_count_id", "max_bid_id",
  ])

  collections = ["users", "addresses", "bids", "stock_counts"].map(
    name => numbered(name, "id", 300)
  ) + [numbered("species", "id", 40), numbered("status", "id", 8), unkeyed("notes", fields)]

  expect shown(collections) == [
    "notes.status -> status.id: score 93, many to one, exact",
    "notes.address -> addresses.id: score 91, many to one, exact",
    "notes.species -> species.id: score 91, many to one, exact",
    "notes.stock_count_id -> stock_counts.id: score 91, many to one, exact",
    "notes.user -> users.id: score 91, many to one, exact",
    "notes.user_ids -> users.id: score 91, many to one, exact",
    "notes.users_id -> users.id: score 91, many to one, exact",
    "notes.max_bid_id -> bids.id: score 60, many to one, exact",
  ]
}
