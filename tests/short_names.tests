// Collections that are named for their files or schemas.

import random
import references { Collection, Evidence, Options }
import ./helpers/answers { shown }
import ./helpers/building { column, numbered, unkeyed }
import ./helpers/drawing { collection_styles, key_styles, one_of }

test "a shop has the same links if its collections are named for their files or schemas" {
  style = each("*", "*.csv", "public.*", "export/dbo.*.CSV", "*.2026.csv")
  [users, stores, profiles, orders] = ["users", "stores", "profiles", "orders"].map(
    name => style.replace("*", name)
  ) else panic("there are four")

  collections = [
    numbered(users, "id", 300),
    numbered(stores, "id", 4),
    numbered(profiles, "user_id", 240),
    numbered(orders, "id", 900, [
      column("user_id", 900, i => i % 20 + 1),
      column("store_id", 900, i => i % 2 + 1),
    ]),
  ]

  expect shown(collections) == [
    "{profiles}.user_id -> {users}.id: score 93, one to one, exact",
    "{orders}.user_id -> {users}.id: score 91, many to one, exact",
    "{orders}.user_id -> {profiles}.user_id: score 64, many to one, exact",
    "{orders}.store_id -> {stores}.id: score 77, many to one, exact",
  ]

  expect references.discover(collections).map(proposal => proposal.runners_up.size) == [0, 1, 0]
}

test "two collections with one short name tie" {
  orders = unkeyed("orders", [column("user_id", 900, i => i % 20 + 1)])
  collections = [numbered("users", "id", 300), numbered("eu.users", "id", 300), orders]
  expect shown(collections) == [
    "orders.user_id -> eu.users.id: score 91, many to one, exact",
    "orders.user_id -> users.id: score 91, many to one, exact",
  ]

  expect references.discover(collections).map(proposal => proposal.links.size) == [2]
}

test "a manager is in its own collection, and not in another with the same short name" {
  us_staff = numbered("us.staff", "id", 300, [column("manager", 300, i => i % 20 + 1)])
  expect shown([numbered("eu.staff", "id", 300), us_staff])
    == ["us.staff.manager -> us.staff.id: score 82, many to one, exact"]
}

test "a problem shows a collection's whole name" {
  users = numbered("export/users.csv", "id", 3)
  expect references.discover([users, users]) fails references.Problem {
    collection: "export/users.csv",
    reason: :repeated_collection,
  }
}

// Table and code are words that names usually leave aside.
const kinds: List<Text> = ["user", "order_item", "department", "table", "code", "élève"]
const field_styles: List<Text> = ["*", "*id", "*_no", "home_*_id", "manager", "parent_*_id"]

// Fields are named for these too, so it would show if a folder, a schema or an ending counted.
const other_words: List<Text> = ["public", "export", "csv", "json"]

// Its keys count up from 1, so most fields fit most keys, and the names decide.
fn plainly_named(edit rng: random.Rng) -> List<Collection> {
  var held = copy kinds
  rng.shuffle(edit held)
  held.truncate(3)
  held.map(kind => {
    key = one_of(edit rng, key_styles).replace("*", kind)
    var fields = List<Text>()
    for _ in 0..4 {
      field = one_of(edit rng, field_styles + key_styles)
        .replace("*", one_of(edit rng, held + held + other_words))

      if field != key { fields.push_unique(field) }
    }

    name = one_of(edit rng, collection_styles + ["*"]).replace("*", kind)
    distinct = [2, 7, 40][rng.below(3)]
    others = fields.map(field => column(field, 40, i => i % distinct + 1))
    var collection = numbered(name, key, 40, others)
    for field in fields {
      if rng.below(3) == 0 { collection.keys.push([field]) }
      if rng.below(9) == 0 { collection.keys.push([field, key]) }
    }

    collection
  })
}

fn as_exported(edit rng: random.Rng, name: Str) -> Text {
  folder = one_of(edit rng, ["", "", "export/", "/users/v1.2/", `C:\orders.csv\`, `a\b/`, `a/b\`])
  schema = one_of(edit rng, ["", "", "public.", "users.", "shop.dbo.", "csv."])
  date = one_of(edit rng, ["", "", ".2026", ".2026-01-07.1"])
  ending = one_of(edit rng, ["", "", ".csv", ".TSV", ".txt", ".Json", ".jsonl", ".parquet"])
  "{folder}{schema}{name}{date}{ending}"
}

// Each link's evidence and whether it's among its field's best, with its collections as positions.
fn verdicts(collections: [Collection], max_targets: Size) -> Map<Text, (Evidence, Bool)> {
  at = Map.of_pairs(List.filled_by(collections.size, i => (collections[i].name, i)))
  var found = Map<Text, (Evidence, Bool)>()
  for proposal in references.discover(collections, Options { min_score: 0, max_targets }) {
    for link in proposal.links + proposal.runners_up {
      route = [link.source, link.target].map(place => {
        "{at.get(place.collection) else panic("a link shows whole names")}.{place.fields}"
      })

      found[route.join(" -> ")] = (link.evidence, proposal.links.has(link))
    }
  }

  found
}

test "a folder, a schema or a file's ending changes no link, score or tie" (seed: u32) {
  var rng = random.new(seed)
  plain = plainly_named(edit rng)
  exported = plain.map(each => Collection { ..each, name: as_exported(edit rng, each.name) })
  max_targets = each(0, 1, 2)
  expect verdicts(exported, max_targets) == verdicts(plain, max_targets)
}
