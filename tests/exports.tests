// Short ways for tests to write collections of numbers, and to see their links.

import random
import references { Collection, Link, Options }

pub data Column { name: Text, cells: List<Int?> }

// Rows are numbered from 1.
pub fn column(name: Str, rows: Size, cell: fn(Int) -> Int?) -> Column {
  Column { name, cells: List.filled_by(rows, at => cell(at + 1)) }
}

// The first column is the key.
pub fn keyed(name: Str, columns: [Column]) -> Collection {
  rows = List.filled_by(columns[0].cells.size, at => {
    columns.map(each => each.cells[at].map(number => "{number}"))
  })

  Collection { name, fields: columns.map(each => each.name), rows, keys: [[columns[0].name]] }
}

pub fn unkeyed(name: Str, columns: [Column]) -> Collection {
  Collection { ..keyed(name, columns), keys: [] }
}

pub fn numbered(name: Str, key: Str, rows: Size, others: List<Column> = []) -> Collection {
  keyed(name, [column(key, rows, i => i)] + others)
}

pub fn all_links(collections: [Collection], options: Options = Options {}) -> List<Link> {
  references.discover(collections, options).flat_map(each => each.links + each.runners_up)
}

pub fn shown(collections: [Collection], options: Options = Options {}) -> List<Text> {
  all_links(collections, options).map(link => "{link}")
}

pub fn one_of(edit rng: random.Rng, choices: [Text]) -> Text { choices[rng.below(choices.size)] }

// A star stands for what a collection holds, such as ward.
pub const collection_styles: List<Text> = ["*s", "tbl_*", "clinic_*s", "*_records", "*_lines"]

pub const key_styles: List<Text> = [
  "id", "row_id", "RowID", "seq", "seq_key", "num_row", "rec_id", "line_no", "line_seq", "*_id",
  "*_row_id", "clinic_row_id", "clinic_*_id",
]

// Two row numbers are a flag. An untidy export has lost some rows, or repeats one.
pub fn row_numbers(edit rng: random.Rng) -> List<Int?> {
  first = rng.below(2)
  count = [2, 12, 100, 100, 100, 150][rng.below(6)]
  var numbers = List.filled_by(count, at => first + at)
  if rng.below(2) == 0 {
    rng.shuffle(edit numbers)
    numbers.truncate(count - count / 3)
  }

  if rng.below(4) == 0 { numbers.push(numbers[0]) }
  numbers.map(number => some(number))
}
