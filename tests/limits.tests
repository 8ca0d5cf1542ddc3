// A limit on the targets of each proposal.

import references { Allowances, Collection, Options }
import ./helpers/building { collection, numbers }

const to_products: Text = "lines.product_sku -> products.sku: score 98, many to one, exact"
const to_offers: Text = "lines.product_sku -> offers.code: score 72, many to one, exact"
const to_bins: Text = "lines.product_sku -> bins.label: score 53, many to one, 1 orphan"

// What's shown of a proposal.
data Outline { links: List<Text>, runners_up: List<Text> = [], left_out: Size }

fn outlines(collections: [Collection], options: Options) -> List<Outline> {
  references.discover(collections, options).map(proposal => Outline {
    links: proposal.links.map(link => "{link}"),
    runners_up: proposal.runners_up.map(link => "{link}"),
    left_out: proposal.left_out,
  })
}

fn codes(prefix: Str, count: Int) -> List<Text> { numbers(1, count).map(n => "{prefix}{n}") }

fn shop() -> List<Collection> {
  [
    collection("products", "sku", codes("S", 6) + codes("P", 8), ["sku"]),
    collection("offers", "code", codes("S", 6) + codes("F", 10), ["code"]),
    collection("bins", "label", codes("S", 5) + codes("B", 30), ["label"]),
    collection("lines", "product_sku", codes("S", 6) + codes("S", 6)),
  ]
}

test "a proposal with no more targets than the limit keeps them all" {
  expect outlines(shop(), Options { max_targets: each(0, 3, 1000) })
    == [Outline { links: [to_products], runners_up: [to_offers, to_bins], left_out: 0 }]
}

test "the limit counts the top target, and the weakest are left out" {
  expect outlines(shop(), Options { max_targets: 2 })
    == [Outline { links: [to_products], runners_up: [to_offers], left_out: 1 }]

  expect outlines(shop(), Options { max_targets: 1 })
    == [Outline { links: [to_products], left_out: 2 }]
}

test "each proposal is limited by itself" {
  returns = collection("returns", "item", ["S1", "S2", "S3", "F1"])
  expect outlines(shop() + [returns], Options { max_targets: 1 }) == [
    Outline { links: [to_products], left_out: 2 },
    Outline { links: ["returns.item -> offers.code: score 69, one to one, exact"], left_out: 0 },
  ]
}

test "a target that fails another option isn't counted as left out" {
  expect outlines(shop(), Options { min_score: 60, max_targets: 1 })
    == [Outline { links: [to_products], left_out: 1 }]

  expect outlines(shop(), Options { min_containment: 100, max_targets: 1 })
    == [Outline { links: [to_products], left_out: 1 }]
}

test "a pair has one limit, whichever way around its targets have it" {
  slots: List<Text> = ["a1,NY", "b2,LA", "f6,DC", "g7,DC", "h8,DC", "i9,DC"]
  collections = [
    collection("bins", "site,bin", ["NY,a1", "LA,b2", "NY,c3", "SF,d4", "SF,e5"], ["site,bin"]),
    collection("slots", "slot,place", slots, ["slot,place"]),
    collection("picks", "site,bin", ["NY,a1", "LA,b2"]),
  ]

  best: Text = "picks.(site, bin) -> bins.(site, bin): score 92, one to one, exact"
  other: Text = "picks.(bin, site) -> slots.(slot, place): score 69, one to one, exact"
  expect outlines(collections, Options {})
    == [Outline { links: [best], runners_up: [other], left_out: 0 }]

  expect outlines(collections, Options { max_targets: 1 })
    == [Outline { links: [best], left_out: 1 }]
}

test "the limit comes after the allowances" {
  collections = [
    collection("users", "id", codes("U", 7), ["id"]),
    collection("tags", "code", codes("u", 3) + codes("t", 9), ["code"]),
    collection("posts", "user_id", codes("u", 3)),
  ]

  to_tags: Text = "posts.user_id -> tags.code: score 76, one to one, exact"
  expect outlines(collections, Options { max_targets: 1 })
    == [Outline { links: [to_tags], left_out: 0 }]

  to_users: Text = "posts.user_id -> users.id: score 98, one to one, 3 respelled"
  expect outlines(collections, Options { max_targets: 1, allow: Allowances { case: true } })
    == [Outline { links: [to_users], left_out: 1 }]
}

// The shop, with a copy of one collection in the schema `old`, and just the proposal for its lines.
fn with_a_copy_of(name: Str, max_targets: Size) -> List<Outline> {
  original = copy shop().first_where(each => each.name == name) else panic("no such collection")
  outlines(shop() + [Collection { ..original, name: "old.{name}" }], Options { max_targets })
    .filter(outline => outline.links[0].starts_with("lines."))
}

test "targets that tie for the top are all shown, whatever the limit" {
  links: List<Text> = [to_products.replace("products", "old.products"), to_products]
  expect with_a_copy_of("products", each(1, 2)) == [Outline { links, left_out: 2 }]
  expect with_a_copy_of("products", 3) == [Outline { links, runners_up: [to_offers], left_out: 1 }]
}

test "runners-up that tie are shown together, or left out together" {
  runners_up: List<Text> = [to_offers, to_offers.replace("offers", "old.offers")]
  expect with_a_copy_of("offers", 1) == [Outline { links: [to_products], left_out: 3 }]
  expect with_a_copy_of("offers", each(2, 3))
    == [Outline { links: [to_products], runners_up, left_out: 1 }]
}

test "a pair that fits one key both ways around has two targets there" {
  routes = collection("routes", "src,dst", ["LHR,JFK", "JFK,LHR", "CDG,AMS"], ["src,dst"])
  trips = collection("trips", "src,dst", ["LHR,JFK", "JFK,LHR"])
  [all] = outlines([routes, trips], Options {}) else panic("no single proposal")
  expect all.runners_up.size == 1 and all.runners_up[0].starts_with("trips.(dst, src) -> routes.")
  expect outlines([routes, trips], Options { max_targets: 1 })
    == [Outline { links: all.links, left_out: 1 }]
}
