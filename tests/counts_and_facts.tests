// Names that state a count or a fact, and those that only look as if they do.

import random
import references { Collection, Evidence, Options }
import ./helpers/answers { all_links, shown }
import ./helpers/building { column, keyed, numbered, one_to, unkeyed }
import ./helpers/drawing { one_of }

test "counts aren't links to what they count" {
  counts = one_to(7, ["users", "max_users", "active_users", "failed_orders", "user_id_count"], 70)
  expect shown([
    numbered("users", "id", 300),
    numbered("orders", "id", 300),
    unkeyed("stats", counts),
  ]) == []
}

test "a count over a period isn't a link to what it counts" {
  names: List<Text> = [
    "orders_30d", "orders_24h", "orders_q1", "avg_orders_7d", "order_id_count_7d", "order_a",
    "order_id_2",
  ]

  customers = unkeyed("customers", one_to(7, names, 100))
  expect shown([numbered("orders", "id", 1000), customers]) == [
    "customers.order_a -> orders.id: score 91, many to one, exact",
    "customers.order_id_2 -> orders.id: score 91, many to one, exact",
  ]
}

test "a flag isn't a link to its own collection for having the words manager and id" {
  flag = column("has_manager_id", 200, i => min(i - 1, 1))
  expect shown([keyed("staff", [column("id", 200, i => i - 1), flag])]) == []
}

test "a link isn't taken for a count because it ends in s, or has a word such as count" {
  names: List<Text> = [
    "status", "user", "users_id", "user_ids", "address", "species", "stock_count_id", "max_bid_id",
  ]

  fields = one_to(7, names, 70)
  collections = ["users", "addresses", "bids", "stock_counts"].map(
    name => numbered(name, "id", 300)
  ) + [numbered("species", "id", 40), numbered("status", "id", 8), unkeyed("notes", fields)]

  expect shown(collections) == [
    "notes.status -> status.id: score 93, many to one, exact",
    "notes.address -> addresses.id: score 91, many to one, exact",
    "notes.species -> species.id: score 91, many to one, exact",
    "notes.stock_count_id -> stock_counts.id: score 91, many to one, exact",
    "notes.user -> users.id: score 91, many to one, exact",
    "notes.user_ids -> users.id: score 91, many to one, exact",
    "notes.users_id -> users.id: score 91, many to one, exact",
    "notes.max_bid_id -> bids.id: score 60, many to one, exact",
  ]
}

test "ids only keeps a plural from being a count if it's a word by itself" {
  notes = unkeyed("notes", one_to(7, ["userids", "userIDs", "user_ids", "userid"], 70))
  expect shown([numbered("users", "id", 1000), notes]) == [
    "notes.user_ids -> users.id: score 91, many to one, exact",
    "notes.userid -> users.id: score 91, many to one, exact",
  ]
}

// Each is a word and its plural.
const kinds: List<(Text, Text)> = [
  ("user", "users"),
  ("category", "categories"),
  ("address", "addresses"),
  ("status", "statuses"),
  ("campus", "campuses"),
  ("order_item", "order_items"),
  ("manager", "managers"),
]

// A star stands for the word, and a plus for its plural.
const count_styles: List<Text> = [
  "+", "+_2", "max_+", "daily_active_+", "*_+", "parent_+", "*_count", "*_id_count", "+_ids_count",
  "*_ref_count", "is_*", "is_*_id", "has_*_id", "has_+_fk", "has_*_ids", "has_*_manager_id",
  "is_parent_key",
]

const link_styles: List<Text> = [
  "*", "main_*", "*_id", "+_id", "*_ids", "max_*_id", "+_ref", "fk_+", "id_+", "count_*_id",
  "*_is_id", "main_has_*_id",
]

fn spelled(edit rng: random.Rng, style: Str, kind: (Text, Text)) -> Text {
  name = style.replace("*", kind.0).replace("+", kind.1)
  match rng.below(3) {
    0 => name
    1 => name.upper_ascii().replace("_", " ")
    else => name.split('_').map(word => "{word[..1].upper_ascii()}{word[1..]}").join("")
  }
}

// The evidence for each link from the field to the target, whose key is one field or two. The field
// is in that collection or in another, and may be a flag, a counter or use the whole key.
fn evidence_of(field: Str, target: Str, seed: u32) -> List<Evidence> {
  var rng = random.new(seed)
  distinct = [2, 7, 60][rng.below(3)]
  cells = column(field, 120, i => i % distinct + 1)
  (tenants, ids) =
    (column("tenant", 120, i => 1000 + (i - 1) / 60), column("id", 120, i => (i - 1) % 60 + 1))
  key: List<Text> = if rng.below(2) == 0 { ["id"] } else { ["tenant", "id"] }
  collections: List<Collection> = if rng.below(2) == 0 {
    [Collection { ..keyed(target, [tenants, ids, cells]), keys: [key] }]
  } else {
    [
      Collection { ..keyed(target, [tenants, ids]), keys: [key] },
      unkeyed("notes", [tenants, cells]),
    ]
  }

  all_links(collections, Options { min_score: 0, min_containment: 0 })
    .filter(link => link.source.fields.last() == Text(field))
    .map(link => link.evidence)
}

test "a name that states a count or a fact does no more for a link than rating does" (seed: u32) {
  var rng = random.new(seed)
  kind = kinds[rng.below(kinds.size)]
  field = spelled(edit rng, one_of(edit rng, count_styles), kind)
  layout = u32(rng.below(1_000_000))
  evidence = evidence_of(field, kind.1, layout)
  expect evidence.size == 1
  expect evidence == evidence_of("rating", kind.1, layout)
  expect evidence == evidence_of("num_{kind.1}", kind.1, layout)
}

test "any other name that has the target's word is a hint" (seed: u32) {
  var rng = random.new(seed)
  kind = kinds[rng.below(kinds.size)]
  field = spelled(edit rng, one_of(edit rng, link_styles), kind)
  notes = unkeyed("notes", one_to(7, [field], 70))
  [link] = all_links([notes, numbered(kind.1, "id", 7)]) else panic("{field} should be a link")
  expect link.evidence.clues[0].name_similarity >= 30
}

// Up to three numbers or single letters, such as _30d or _q1_b.
fn suffix(edit rng: random.Rng, letters: [Text]) -> Text {
  parts = List.filled_by(1 + rng.below(3), _ => {
    one_of(edit rng, ["_#", "_@", "_#@", "_@#", "#@"])
      .replace("#", "{rng.below(100)}")
      .replace("@", one_of(edit rng, letters))
  })

  parts.join("")
}

test "a count is still one with any digits or single letters after it" (seed: u32) {
  var rng = random.new(seed)
  kind = kinds[rng.below(kinds.size)]
  count = spelled(edit rng, one_of(edit rng, count_styles + ["num_*", "*_s"]), kind)
  field = count + suffix(edit rng, ["d", "h", "Q", "s", "é", "日"])
  layout = u32(rng.below(1_000_000))
  expect evidence_of(field, kind.1, layout) == evidence_of("rating", kind.1, layout)
}

test "and they don't turn a link into a count" (seed: u32) {
  var rng = random.new(seed)
  kind = kinds[rng.below(kinds.size)]
  link = spelled(edit rng, one_of(edit rng, link_styles), kind)
  field = link + suffix(edit rng, ["a", "d", "Q"])
  fields = unkeyed("notes", one_to(7, [link, field], 70))
  [one, other] = all_links([fields, numbered(kind.1, "id", 7)]) else panic("{field} is missed")
  expect one.evidence == other.evidence
}
