test "the demo finds the export's links" {
  expect references.discover(load()).flat_map(proposal => describe(proposal)) == [
    "order_lines.order_id -> orders.id: score 96, many to one, exact",
    "returns.order_id -> orders.id: score 93, many to one, exact",
    "depots.site -> shops.town: score 90, one to one, exact",
    "orders.ships_from -> depots.site: score 90, many to one, exact (tied)",
    "orders.ships_from -> shops.town: score 90, many to one, exact (tied)",
    "shops.town -> depots.site: score 90, one to one, exact",
    "orders.customer_id -> customers.id: score 79, many to one, 1 orphan",
    "  (9) in 1 row",
    "returns.(order_id, line_no) -> order_lines.(order_id, line_no): score 54, one to one, 1 orphan",
    "  (7, 2) in 1 row",
  ]
}
