// Searches a made-up shop, and then an untidy copy with every allowance, and fails unless it finds
// just the links that were planted. The argument is the number of orders, and there are about four
// times as many rows in all.

import random
import references { Allowances, Collection, Options, Row }

const planted: List<Text> = [
  "order_lines.order_id -> orders.id, exact",
  "order_lines.item -> products.sku, exact",
  "orders.customer_id -> customers.id, 1 orphaned",
  "returns.(order_id, line_no) -> order_lines.(order_id, line_no), exact",
  "returns.order_id -> orders.id, exact",
]

const planted_in_untidy: List<Text> = [
  "order_lines.order_id -> orders.id, 0 orphaned",
  "order_lines.item -> products.sku, 0 orphaned",
  "orders.customer_id -> customers.id, 1 orphaned",
  "returns.(order_id, line_no) -> order_lines.(order_id, line_no), 0 orphaned",
  "returns.order_id -> orders.id, exact",
]

fn shop(order_count: Int) -> List<Collection> {
  var rng = random.new(1)
  (customer_count, product_count) = (order_count / 5, order_count / 50)

  customers = List.filled_by(customer_count, i => {
    row(["{i + 1}", "user{i}@example.com", "{18 + rng.below(70)}", "{rng.below(2)}"])
  })

  products = List.filled_by(product_count, i => row(["{i + 1}", "SKU-{i}", "{rng.below(500)}"]))

  var orders = List<Row>(), lines = List<Row>(), returns = List<Row>()
  for order in 1..=order_count {
    customer = if order % 1000 == 0 { 0 } else { 1 + rng.below(customer_count) }
    orders.push(row(["{order}", "{customer}", "{100 + rng.below(9000)}", "{1 + rng.below(5)}"]))
    for line in 1..=1 + rng.below(4) {
      lines.push(row(["{order}", "{line}", "SKU-{rng.below(product_count)}", "{1 + rng.below(3)}"]))
      if rng.below(10) == 0 {
        returns.push(row(["{order}", "{line}", "{1 + rng.below(2)}"]))
      }
    }
  }

  [
    collection("customers", "id email age is_active", customers, [["id"], ["email"]]),
    collection("products", "id sku stock", products, [["id"], ["sku"]]),
    collection("orders", "id customer_id cents rating", orders, [["id"]]),
    collection("order_lines", "order_id line_no item quantity", lines, [["order_id", "line_no"]]),
    collection("returns", "order_id line_no quantity", returns, []),
  ]
}

fn row(cells: [Text]) -> Row { cells.map(cell => some(cell)) }

fn collection(
  name: Str,
  fields: Str,
  take rows: List<Row>,
  take keys: List<List<Text>>,
) -> Collection {
  Collection { name, fields: fields.words().map(field => Text(field)), rows, keys }
}

fn links_in(collections: [Collection], allow: Allowances) -> List<Text> {
  start = Clock.monotonic()
  proposals = references.discover(collections, Options { allow })
  rows = collections.sum(each => each.rows.size)
  Console.print("{rows.with_commas()} rows in {Clock.monotonic() - start}")

  found = proposals.flat_map(proposal => proposal.links).map(link => {
    Console.print("{link}")
    fit = if link.is_exact() { "exact" } else { "{link.orphans.size} orphaned" }
    "{link.source} -> {link.target}, {fit}"
  })

  found.sorted()
}

fn respell(text: Str) -> Text {
  if text.to_int() is none { "{text.lower_ascii()}  " } else { "{text}.0" }
}

fn main() -> u8 {
  order_count = if Env.args() is [count] { count.to_int() else return 2 } else { 100_000 }
  var collections = shop(order_count)
  if links_in(collections, Allowances {}) != planted.sorted() { return 1 }

  edit lines = collections.first_where(each => each.name == "order_lines") else panic("no lines")
  for edit line in lines.rows { line = line.map(cell => cell.map(text => respell(text))) }

  everything = Allowances { spaces: true, case: true, numbers: true }
  if links_in(collections, everything) == planted_in_untidy.sorted() { 0 } else { 1 }
}
