// Finds the links in the small export that's beside this file.

import references { Collection, Proposal }

const customers: Str = embed "export/customers.csv"
const orders: Str = embed "export/orders.csv"
const order_lines: Str = embed "export/order_lines.csv"
const returns: Str = embed "export/returns.csv"
const shops: Str = embed "export/shops.csv"
const depots: Str = embed "export/depots.csv"

fn load() -> List<Collection> {
  [
    references.read_csv("customers", customers, keys: [["id"], ["email"]]),
    references.read_csv("orders", orders, keys: [["id"]]),
    references.read_csv("order_lines", order_lines, keys: [["order_id", "line_no"]]),
    references.read_csv("returns", returns),
    references.read_csv("shops", shops, keys: [["town"]]),
    references.read_csv("depots", depots, keys: [["site"]]),
  ]
}

fn describe(proposal: Proposal) -> List<Text> {
  var lines = List<Text>()
  for link in proposal.links {
    lines.push(if proposal.is_ambiguous() { "{link} (tied)" } else { "{link}" })
    for orphan in link.orphans {
      lines.push("  ({orphan.values.join(", ")}) in {orphan.rows.with_noun("row", "rows")}")
    }
  }

  lines
}

fn main() {
  for proposal in references.discover(load()) {
    for line in describe(proposal) { Console.print(line) }
  }
}
