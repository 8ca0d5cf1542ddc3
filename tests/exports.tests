// Short ways for tests to write collections of numbers, and to see their links.

import random
import references { Collection, Link, Options }

pub data Column { name: Text, cells: List<Int?> }

// Rows are numbered from 1.
pub fn column(name: Str, rows: Size, cell: fn(Int) -> Int?) -> Column {
  Column { name, cells: List.filled_by(rows, at => cell(at + 1)) }
}

// The first column is the key.
pub fn keyed(name: Str, columns: [Column]) -> Collection {
  rows = List.filled_by(columns[0].cells.size, at => {
    columns.map(each => each.cells[at].map(number => "{number}"))
  })

  Collection { name, fields: columns.map(each => each.name), rows, keys: [[columns[0].name]] }
}

pub fn numbered(name: Str, key: Str, rows: Size, others: List<Column> = []) -> Collection {
  keyed(name, [column(key, rows, i => i)] + others)
}

pub fn all_links(collections: [Collection], options: Options = Options {}) -> List<Link> {
  references.discover(collections, options).flat_map(each => each.links + each.runners_up)
}

pub fn shown(collections: [Collection]) -> List<Text> {
  all_links(collections).map(link => "{link}")
}

pub fn one_of(edit rng: random.Rng, choices: [Text]) -> Text { choices[rng.below(choices.size)] }
