// Links whose two sides spell their values differently.

import references { Allowances, Collection, Link, Options }
import ./spellings { untidy }
import ./helpers/answers { all_links }
import ./helpers/building { collection, numbered, with_cells }

const numbers = Allowances { numbers: true }
const spaces_and_case = Allowances { spaces: true, case: true }
const everything = Allowances { spaces: true, case: true, numbers: true }

// Rows are numbered from 1.
fn rows(count: Size, row: fn(Int) -> Text) -> List<Text> {
  List.filled_by(count, at => row(at + 1))
}

// A link's text, its orphans and then its respelled values, each with its number of rows.
fn lines_of(link: Link) -> List<Text> {
  var lines: List<Text> = ["{link}"]
  for orphan in link.orphans { lines.push("{orphan.values.join(",")} ({orphan.rows})") }
  for respelled in link.respelled {
    matches = respelled.matches.map(values => values.join(",")).join(" and ")
    lines.push("{respelled.values.join(",")} ({respelled.rows}) for {matches}")
  }

  lines
}

fn report(collections: [Collection], allow: Allowances) -> List<Text> {
  all_links(collections, Options { allow }).flat_map(link => lines_of(link))
}

test "ids that were exported with a point are found by allowing for numbers" {
  collections = [
    numbered("users", "id", 300),
    collection("orders", "user_id", rows(900, i => "{i % 20 + 1}.0")),
  ]

  lines = report(collections, numbers)
  expect lines[0] == "orders.user_id -> users.id: score 91, many to one, 20 respelled"
  expect lines[1..] == rows(20, i => "{i}.0 (45) for {i}")
  expect report(collections, Allowances {}) == []
  expect report(collections, spaces_and_case) == []
}

test "orphans and respelled values keep their own spellings" {
  products = collection("products", "sku", ["AB-1", "AB-2", "AB-3"], ["sku"])
  skus: List<Text> = ["AB-1", "ab-1", "ab-1", "AB-2 ", " ab-3", "zz-9", "ZZ-9", " ", "-"]
  expect report([products, collection("lines", "sku", skus)], spaces_and_case) == [
    "lines.sku -> products.sku: score 59, many to one, 3 orphans, 3 respelled",
    "  (1)",
    "ZZ-9 (1)",
    "zz-9 (1)",
    " ab-3 (1) for AB-3",
    "AB-2  (1) for AB-2",
    "ab-1 (2) for AB-1",
  ]
}

test "a value that's in the key refers to just its own spelling, and a respelled one to all" {
  accounts = collection("accounts", "id", ["Ab", "AB", "CD"], ["id"])
  var payments = collection("payments", "account_id", ["Ab", "AB", "CD"])
  expect report([accounts, payments], Allowances { case: true })
    == ["payments.account_id -> accounts.id: score 99, one to one, exact"]

  payments.rows.push(["ab"])
  expect report([accounts, payments], Allowances { case: true }) == [
    "payments.account_id -> accounts.id: score 99, many to many, 1 respelled",
    "ab (1) for AB and Ab",
  ]
}

test "two spellings that refer to one row make a link from many" {
  users = collection("users", "id", ["7", "8", "9"], ["id"])
  expect report([users, collection("badges", "user_id", ["007", "8"])], numbers)
    == ["badges.user_id -> users.id: score 78, one to one, 1 respelled", "007 (1) for 7"]

  expect report([users, collection("badges", "user_id", ["007", "8", "7"])], numbers)
    == ["badges.user_id -> users.id: score 78, many to one, 1 respelled", "007 (1) for 7"]
}

test "a pair is respelled only if both its cleaned halves are in one row" {
  bins = collection("bins", "site,bin_no", ["NY,1", "NY,2", "LA,1", "LA,3"], ["site,bin_no"])
  picks = collection("picks", "site,bin_no", ["NY,1", "ny,02", "LA,3.0", "la,2", "la,-"])
  expect report([bins, picks], everything) == [
    "picks.(site, bin_no) -> bins.(site, bin_no): score 69, one to one, 1 orphan, 2 respelled",
    "la,2 (1)",
    "LA,3.0 (1) for LA,3",
    "ny,02 (1) for NY,2",
  ]
}

test "a whole number is matched by all its digits, however long it is" {
  cards = collection("cards", "id", ["0", "7", "9007199254740992", "89014103211118510720"], ["id"])
  ids: List<Text> = ["-0", "+7.", "089014103211118510720.00", "7e0", "9007199254740993.0"]
  expect report([cards, collection("calls", "card_id", ids)], numbers) == [
    "calls.card_id -> cards.id: score 57, one to one, 2 orphans, 3 respelled",
    "9007199254740993.0 (1)",
    "7e0 (1)",
    "-0 (1) for 0",
    "+7. (1) for 7",
    "089014103211118510720.00 (1) for 89014103211118510720",
  ]
}

test "an untidy flag or counter is still no link" {
  grades = collection("grades", "code", rows(26, i => "{Char(u8(64 + i))}"), ["code"])
  paid: List<Text> = ["Y", "y", "N", "n "]
  cells = rows(200, i => "{i % 5 + 1}{".0".repeat(i % 2)},{paid[i % 4]}")
  reviews = collection("reviews", "stars,paid", cells)
  expect report([numbered("users", "id", 300), grades, reviews], everything) == []
}

test "nor are flags, counters and row numbers, however they're spelled" (seed: u32) {
  cells = rows(200, i => "{i},{i % 2},{i % 12 + 1}")
  collections = untidy(
    [
      numbered("users", "row_id", 200),
      collection("reviews", "row_id,paid,month", cells, ["row_id"]),
    ],
    seed,
  )

  // A minus sign makes another number, and not another spelling.
  expect report(with_cells(collections, text => text.replace("-", "+")), everything) == []
}

test "an exact link is scored on its cleaned values too" {
  collections = [
    collection("grades", "code", ["A ", "N ", "Y "], ["code"]),
    collection("reviews", "paid", ["Y ", "N ", "Y "]),
  ]

  expect all_links(collections).map(link => link.is_exact()) == [true]
  expect report(collections, everything) == []
}

test "an exact link ties with a respelled one" {
  collections = [
    numbered("eu.users", "id", 300),
    collection("us.users", "id", rows(300, i => i.zero_pad(4)), ["id"]),
    collection("orders", "user_id", rows(900, i => "{i % 20 + 1}")),
  ]

  [proposal] =
    references.discover(collections, Options { allow: numbers }) else panic("no single proposal")

  expect proposal.runners_up.is_empty()
  expect proposal.links.map(link => "{link}") == [
    "orders.user_id -> eu.users.id: score 91, many to one, exact",
    "orders.user_id -> us.users.id: score 91, many to one, 20 respelled",
  ]

  expect lines_of(proposal.links[1])[1..] == rows(20, i => "{i} (45) for {i.zero_pad(4)}")
}
