import random
import /tests/helpers/building { collection, listed, numbered, numbers }
import /tests/helpers/drawing { drawn_column, picks }

// The best links of every proposal, in the order of their names.
fn found(collections: [Collection], options: Options = Options {}) -> List<Text> {
  best = discover(collections, options).flat_map(proposal => proposal.links)
  best.map(link => "{link.source} -> {link.target}").sorted()
}

test "a shop's links are found, and its small numbers are left alone" (seed: u32) {
  customers = numbered("customers", "id", 100, [
    drawn_column("age", 100, 18, 80, seed),
    drawn_column("is_active", 100, 0, 1, u64(seed) + 1),
    drawn_column("order_count", 100, 0, 12, u64(seed) + 2),
  ])

  orders = numbered("orders", "id", 400, [
    drawn_column("customer_id", 400, 1, 100, u64(seed) + 3),
    drawn_column("product_id", 400, 1, 12, u64(seed) + 4),
    drawn_column("status", 400, 1, 5, u64(seed) + 5),
    drawn_column("rating", 400, 1, 5, u64(seed) + 6),
    drawn_column("month", 400, 1, 12, u64(seed) + 7),
    listed("quantity", picks(400, [1, 1, 1, 2, 2, 3, 4, 6, 24, 100], u64(seed) + 8)),
  ])

  expect found([customers, orders, numbered("products", "id", 12), numbered("statuses", "id", 5)])
    == [
      "orders.customer_id -> customers.id",
      "orders.product_id -> products.id",
      "orders.status -> statuses.id",
    ]
}

test "with no help from its name, a field goes to the key that it's spread over" {
  log = collection("log", "c7", picks(600, numbers(1, 200), 1))
  expect found([log, numbered("a", "id", 200), numbered("b", "id", 5000), numbered("c", "id", 40)])
    == ["log.c7 -> a.id"]
}

test "a few distinctive values are enough" {
  users = collection("users", "login", numbers(1, 500).map(n => "u{n}"), ["login"])
  posts = collection("posts", "author", ["u7", "u7", "u31"])
  expect found([users, posts]) == ["posts.author -> users.login"]
}

test "a field that names its target is found, though it uses little of it" {
  orders = collection("orders", "customer_id", ["1", "2", "2", "3"])
  expect found([orders, numbered("customers", "id", 900), numbered("colors", "id", 3)])
    == ["orders.customer_id -> customers.id"]
}

test "a field names its target though that ends in a word such as code" {
  orders = collection("orders", "status_code,api_key_id", ["1,4", "2,5", "2,6", "3,6"])
  expect found([orders, numbered("status_codes", "id", 6), numbered("api_keys", "id", 40)])
    == ["orders.api_key_id -> api_keys.id", "orders.status_code -> status_codes.id"]
}

test "a collection can refer to itself, but a key isn't linked to itself" {
  staff = collection("staff", "id,manager_id", ["1,-", "2,1", "3,1", "4,2", "5,3"], ["id"])
  expect found([staff]) == ["staff.manager_id -> staff.id"]
}

test "a field that fits several targets equally well is shown with all of them" {
  codes: List<Text> = ["north", "south", "east"]
  collections = [
    collection("stores", "code", codes, ["code"]),
    collection("trips", "origin", ["north", "east", "north"]),
    collection("depots", "code", codes, ["code", "code"]),
    collection("winds", "code", codes + ["west"], ["code"]),
  ]

  trips = discover(collections).filter(proposal => proposal.links[0].source.collection == "trips")
  expect trips.size == 1
  expect trips[0].links.map(link => "{link.target}") == ["depots.code", "stores.code"]
  expect trips[0].runners_up.map(link => "{link.target}") == ["winds.code"]
}

test "targets with the same pairs tie, though their keys name the fields in different orders" {
  seats = List.filled_by(100, i => "h{i / 10},s{i % 10}")
  collections = [
    collection("left", "hall,seat", seats, ["hall,seat"]),
    collection("right", "hall,seat", seats, ["seat,hall"]),
    collection("tickets", "hall,seat", seats[..20]),
  ]

  expect found(collections).filter(link => link.starts_with("tickets."))
    == ["tickets.(hall, seat) -> left.(hall, seat)", "tickets.(seat, hall) -> right.(seat, hall)"]
}

test "a link survives a placeholder in most rows, or many rare typos" {
  placeholders = collection("a", "user_id", List.filled(60, Text("0")) + numbers(1, 40))
  typos = collection("b", "user_id", picks(500, numbers(1, 40), 1) + numbers(101, 160))
  links = discover([placeholders, typos, numbered("users", "id", 40)])
    .flat_map(proposal => proposal.links)

  // These are 97 times a containment of 68%, and a counter's 94 times 64%.
  expect links.map(link => "{link}") == [
    "a.user_id -> users.id: score 65, one to one, 1 orphan",
    "b.user_id -> users.id: score 60, many to one, 60 orphans",
  ]

  expect links[0].orphans == [Orphan { values: ["0"], rows: 60 }]
}

test "the options widen or narrow the search" {
  collections = [
    collection("a", "rating,user_id", ["1,1", "2,2", "3,3", "3,99"]),
    numbered("users", "id", 9),
  ]
  expect found(collections) == ["a.user_id -> users.id"]
  expect found(collections, Options { min_score: 0 }).has("a.rating -> users.id")
  expect found(collections, Options { min_containment: 76 }).is_empty()
}

test "by default, half of a field has to be in the key" {
  (rows, is_found) = each((100, true), (101, false))
  collections = [collection("a", "user_id", numbers(1, rows)), numbered("users", "id", 50)]
  expect found(collections, Options { min_score: 0 }).has("a.user_id -> users.id") == is_found
}

test "nothing is proposed without a value in common" {
  anything = Options { min_score: 0, min_containment: 0 }
  expect found([], anything).is_empty()
  expect found([collection("a", "user_id", ["-", "-"]), numbered("users", "id", 3)], anything)
    .is_empty()
  expect found([collection("a", "user_id", ["1"]), numbered("users", "id", 0)], anything).is_empty()
}

test "collections that don't make sense are refused" {
  expect discover([numbered("a", "id", 1), numbered("a", "id", 2)]) fails Problem {
    collection: "a",
    reason: :repeated_collection,
  }
}

// 200 orders, which have from one to five lines each.
fn order_lines() -> Collection {
  rows = List
    .filled_by(200, i => i + 1)
    .flat_map(order => numbers(1, order % 5 + 1).map(line => "{order},{line}"))

  collection("order_lines", "order_id,line_no", rows, ["order_id,line_no"])
}

test "a pair is found in either order, and a quantity isn't taken for a line number" {
  rows = List.filled_by(100, i => "{2 * i % 5 + 1},{i % 2 + 1},{2 * i + 5}")
  returns = collection("returns", "line_no,quantity,order_id", rows[..98])
  proposals = discover([returns, order_lines()])
  expect proposals.size == 1 and proposals[0].runners_up.is_empty()

  link = proposals[0].links[0]
  expect "{link.source} -> {link.target}"
    == "returns.(order_id, line_no) -> order_lines.(order_id, line_no)"

  expect link.is_exact() and link.cardinality == :one_to_one
}

test "a pair with no telling names is found by avoiding the key's gaps" {
  lines = order_lines()
  var rng = random.new(1)
  rows = List.filled_by(150, _ => lines.rows[rng.below(lines.rows.size)])
  expect found([Collection { name: "t", fields: ["c1", "c2"], rows }, lines])
    == ["t.(c1, c2) -> order_lines.(order_id, line_no)"]
}

test "two fields that each fit aren't a link unless they fit as pairs" {
  seats = collection("seats", "hall,seat", ["east,a1", "west,b2"], ["hall,seat"])
  crossed = collection("tickets", "hall,seat", ["east,b2", "west,a1"])
  expect found([seats, crossed], Options { min_score: 0, min_containment: 0 }).is_empty()

  mixed = collection("tickets", "hall,seat", ["east,a1", "west,b2", "east,b2", "-,c3"])
  link = discover([seats, mixed])[0].links[0]
  expect link.orphans == [Orphan { values: ["east", "b2"], rows: 1 }]
}

test "a pair is exact, whatever its fields hold beside a null" {
  seats = collection("seats", "hall,seat", ["east,a1"], ["hall,seat"])
  tickets = collection("tickets", "hall,seat", ["east,a1", "x,-", "y,-", "z,-", "-,q", "-,r"])
  expect discover([seats, tickets])[0].links[0].is_exact()
}

test "a field that every key shares doesn't hide which target the other names" {
  rows = List.filled_by(80, i => "{i % 2 + 1},{i / 2 + 1}")
  collections = [
    collection("orders", "tenant_id,user_id", rows + rows),
    collection("products", "tenant_id,id", rows, ["tenant_id,id"]),
    collection("users", "tenant_id,id", rows, ["tenant_id,id", "id,tenant_id"]),
  ]

  expect found(collections) == ["orders.(tenant_id, user_id) -> users.(tenant_id, id)"]
}

test "a pair can share a field with its own collection's key" {
  rows: List<Text> = ["acme,1,-", "acme,2,1", "acme,3,2", "bolt,1,-", "bolt,2,1"]
  expect found([collection("staff", "firm,id,manager_id", rows, ["firm,id"])])
    == ["staff.(firm, manager_id) -> staff.(firm, id)"]
}

test "a key isn't linked to itself with its fields swapped" {
  both_ways: List<Text> = ["LHR,JFK", "JFK,LHR", "CDG,AMS", "AMS,CDG"]
  fares = collection("fares", "origin,destination", both_ways, ["origin,destination"])
  routes = collection("routes", "src,dst", both_ways + ["SFO,LAX"], ["src,dst"])
  expect found([fares, routes]) == [
    "fares.(destination, origin) -> routes.(src, dst)",
    "fares.(origin, destination) -> routes.(src, dst)",
  ]
}

test "of two keys that fit each other, the one that names the other refers to it" {
  people = numbers(1, 50).map(n => "p{n}")
  users = collection("users", "id", people, ["id"])
  profiles = collection("profiles", "user_id", people, ["user_id"])
  expect found([users, profiles]) == ["profiles.user_id -> users.id"]

  links = discover([users, profiles], Options { min_score: 0 }).flat_map(each => each.links)
  expect links.map(link => link.evidence.is_backward) == [false, true]
}

test "a link between two keys isn't hidden by having orphans" {
  people = numbers(1, 115).map(n => "p{n}")
  users = collection("users", "user_id", people[..100], ["user_id"])
  profiles = collection("profiles", "user_id", people, ["user_id"])
  expect found([users, profiles]).has("profiles.user_id -> users.user_id")
}

test "a field that names its target loses nothing by being a key itself" (seed: u32) {
  var rng = random.new(seed)
  (shared, unused, orphaned) = (40 + rng.below(60), rng.below(20), rng.below(30))
  prefix = ["", "p"][rng.below(2)]
  rows = numbers(1, unused + shared + orphaned).map(n => "{prefix}{n},acme")
  key = picks(1, ["id", "user_id", "uuid"], seed)[0]
  also = ["", ",tenant"][rng.below(2)]
  users = collection("users", "{key},tenant", rows[..unused + shared], ["{key}{also}"])
  keyed = collection("profiles", "user_id,tenant", rows[unused..], ["user_id{also}"])

  [proposal] = discover([users, Collection { ..keyed, keys: [] }]) else panic("no single proposal")
  expect discover([users, keyed]).has(proposal)
}

test "without names, the smaller key refers to the larger, and equal ones to each other" {
  rows = List.filled_by(50, n => "x{n},y{n % 7}")
  large = collection("a", "p,q", rows, ["p,q"])
  expect found([large, collection("b", "r,s", rows[..40], ["s,r"])]) == ["b.(r, s) -> a.(p, q)"]
  expect found([large, collection("b", "r,s", rows, ["s,r"])])
    == ["a.(q, p) -> b.(s, r)", "b.(r, s) -> a.(p, q)"]
}

test "CSV is read with its header, and an empty cell is null" {
  orders = read_csv("orders", "id,note\r\n1,\"a, b\"\r\n2,\r\n", [["id"]])
  expect orders.fields == ["id", "note"] and orders.keys == [["id"]]
  expect orders.rows == [["1", "a, b"], ["2", none]]
  expect discover([orders]).is_empty()
}

test "CSV can have another separator, and other spellings of null" {
  orders = read_csv("orders", "a;b;c\nNULL;;\\N\n", separator: ';', nulls: ["NULL", `\N`])
  expect orders.rows == [[none, "", none]]
}

test "broken CSV is refused, with its line" {
  expect read_csv("a", "x,y\n1,2\n3\n") fails csv.ParseError { line: 3, kind: :wrong_cell_count }
  expect read_csv("a", "x,x\n") fails csv.ParseError { line: 1, kind: :duplicate_column }
}

test "the README's example gives what it says" {
  customers = read_csv("customers", "id,name\n1,Ada\n2,Bo\n3,Cy\n", keys: [["id"]])
  rows: List<Text> = ["1,3,1", "2,1,0", "3,-,1", "4,3,1", "5,7,1"]
  proposals = discover([customers, collection("orders", "id,customer_id,is_paid", rows, ["id"])])
  expect proposals.flat_map(proposal => proposal.links).map(link => "{link}")
    == ["orders.customer_id -> customers.id: score 66, many to one, 1 orphan"]
}

test "so does its example of an allowance" {
  users = read_csv("users", "id\n7\n8\n9\n", keys: [["id"]])
  badges = read_csv("badges", "user_id\n007\n8\n9.0\n9.0\n12\n")
  link = discover([users, badges], Options { allow: Allowances { numbers: true } })[0].links[0]
  expect "{link}" == "badges.user_id -> users.id: score 72, many to one, 1 orphan, 2 respelled"
  expect link.respelled == [
    Respelled { values: ["007"], rows: 1, matches: [["7"]] },
    Respelled { values: ["9.0"], rows: 2, matches: [["9"]] },
  ]
}
