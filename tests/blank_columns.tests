// CSV from spreadsheets, which often has columns with no heading.

import random
import references
import ./helpers/answers { refusal, shown }
import ./helpers/drawing { one_of }

test "blank columns at a spreadsheet's edge are dropped" {
  users = references.read_csv("users", "id,name,,\n1,Ada,,\n2,Bo,,\n", keys: [["id"]])
  orders = references.read_csv("orders", "user_id\n1\n2\n2\n")
  expect users.fields == ["id", "name"] and users.rows == [["1", "Ada"], ["2", "Bo"]]
  expect shown([users, orders]) == ["orders.user_id -> users.id: score 79, many to one, exact"]
}

test "columns with values and no headings are kept, and two of them are refused" {
  users = references.read_csv("users", "id,,,\n1,a,,b\n", keys: [["id"]])
  expect refusal([users]) == "users: two fields have no name"
  expect users.fields == ["id", "", ""] and users.rows == [["1", "a", "b"]]
}

test "a blank column is kept if a key names it" {
  keys: List<List<Text>> = each([[""]], [["id"], ["id", ""]])
  users = references.read_csv("users", "id,\n1,\n", keys)
  expect users.fields == ["id", ""] and refusal([users]) is none
}

data Written { heading: Text, cells: List<Text>, is_wanted: Bool }

// Each column is made to be wanted or not, so nothing here has to tell them apart afterward.
fn written(edit rng: random.Rng, at: Int, rows: Size, nulls: [Text]) -> Written {
  var cells = List.filled_by(rows, _ => one_of(edit rng, nulls + [""]))
  has_value = rows > 0 and rng.below(2) == 0
  if has_value {
    values: List<Text> = ["a", "0", " ", "NULL", "-"]
    cells[rng.below(rows)] = one_of(edit rng, values.filter(value => not nulls.has(value)))
  }

  has_heading = rng.below(3) == 0
  heading = if has_heading { one_of(edit rng, ["c{at}", " ".repeat(at + 1)]) } else { "" }
  Written { heading, cells, is_wanted: has_value or has_heading }
}

test "just the columns with a heading, a value or a key are read, as they were" (seed: u32) {
  var rng = random.new(seed)
  spellings: List<Text> = ["", "NULL", "-"]
  nulls = spellings.filter(_ => rng.below(2) == 0)
  rows = rng.below(4)
  columns = List.filled_by(2 + rng.below(5), at => written(edit rng, at, rows, nulls))
  lines = [columns.map(each => each.heading)]
    + List.filled_by(rows, row => columns.map(each => each.cells[row]))

  keys: List<List<Text>> = if rng.below(4) == 0 { [[columns[0].heading]] } else { [] }
  text = lines.map(line => line.join(",")).join("\n")
  sheet = references.read_csv("sheet", text, keys, nulls: nulls)

  wanted = columns.filter(each => each.is_wanted or keys.has([each.heading]))
  expect sheet.keys == keys and sheet.fields == wanted.map(each => each.heading)
  expect sheet.rows == List.filled_by(rows, row => {
    wanted.map(each => if nulls.has(each.cells[row]) { none } else { some(each.cells[row]) })
  })

  if wanted.count(each => each.heading == "") > 1 {
    expect refusal([sheet]) == "sheet: two fields have no name"
  } else {
    expect refusal([sheet]) is none
  }
}
