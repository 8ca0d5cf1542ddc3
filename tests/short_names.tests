// Collections that are named for their files or schemas.

import references
import ./exports { column, numbered, shown, unkeyed }

test "a shop has the same links if its collections are named for their files or schemas" {
  style = each("*", "*.csv", "public.*", "export/dbo.*.CSV", "*.2026.csv")
  [users, stores, profiles, orders] = ["users", "stores", "profiles", "orders"].map(
    name => style.replace("*", name)
  ) else panic("there are four")

  collections = [
    numbered(users, "id", 300),
    numbered(stores, "id", 4),
    numbered(profiles, "user_id", 240),
    numbered(orders, "id", 900, [
      column("user_id", 900, i => i % 20 + 1),
      column("store_id", 900, i => i % 2 + 1),
    ]),
  ]

  expect shown(collections) == [
    "{profiles}.user_id -> {users}.id: score 93, one to one, exact",
    "{orders}.user_id -> {users}.id: score 91, many to one, exact",
    "{orders}.user_id -> {profiles}.user_id: score 64, many to one, exact",
    "{orders}.store_id -> {stores}.id: score 77, many to one, exact",
  ]

  expect references.discover(collections).map(proposal => proposal.runners_up.size) == [0, 1, 0]
}

test "two collections with one short name tie" {
  orders = unkeyed("orders", [column("user_id", 900, i => i % 20 + 1)])
  collections = [numbered("users", "id", 300), numbered("eu.users", "id", 300), orders]
  expect shown(collections) == [
    "orders.user_id -> eu.users.id: score 91, many to one, exact",
    "orders.user_id -> users.id: score 91, many to one, exact",
  ]

  expect references.discover(collections).map(proposal => proposal.links.size) == [2]
}

test "a manager is in its own collection, and not in another with the same short name" {
  us_staff = numbered("us.staff", "id", 300, [column("manager", 300, i => i % 20 + 1)])
  expect shown([numbered("eu.staff", "id", 300), us_staff])
    == ["us.staff.manager -> us.staff.id: score 82, many to one, exact"]
}

test "a problem shows a collection's whole name" {
  users = numbered("export/users.csv", "id", 3)
  expect references.discover([users, users]) fails references.Problem {
    collection: "export/users.csv",
    reason: :repeated_collection,
  }
}
