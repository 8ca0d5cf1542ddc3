// CSV from spreadsheets, which often has columns with no heading.

import references { Collection }
import ./exports { shown }

fn refusal(collection: Collection) -> Text? {
  _ = references.discover([collection]) catch problem { return "{problem}" }
  none
}

test "blank columns at a spreadsheet's edge are dropped" {
  users = references.read_csv("users", "id,name,,\n1,Ada,,\n2,Bo,,\n", keys: [["id"]])
  orders = references.read_csv("orders", "user_id\n1\n2\n2\n")
  expect users.fields == ["id", "name"] and users.rows == [["1", "Ada"], ["2", "Bo"]]
  expect shown([users, orders]) == ["orders.user_id -> users.id: score 79, many to one, exact"]
}

test "columns with values and no headings are kept, and two of them are refused" {
  users = references.read_csv("users", "id,,,\n1,a,,b\n", keys: [["id"]])
  expect refusal(users) == "users: two fields have no name"
  expect users.fields == ["id", "", ""] and users.rows == [["1", "a", "b"]]
}
