// Short ways for tests to write collections: by rows of text, or by columns of numbers.

import /core/records { Collection, Place, Row }

// Each argument has commas between its parts, and a cell that's "-" is null.
pub fn collection(name: Str, fields: Str, rows: [Text], keys: [Text] = []) -> Collection {
  Collection {
    name,
    fields: parts(fields),
    rows: rows.map(row_of),
    keys: keys.map(key => parts(key)),
  }
}

pub fn place(name: Str, fields: Str) -> Place { Place { collection: name, fields: parts(fields) } }

fn row_of(line: Text) -> Row {
  parts(line).map(cell => if cell == "-" { none } else { some(cell) })
}

fn parts(text: Str) -> List<Text> { text.split(',').map(part => Text(part)) }

pub fn numbers(first: Int, last: Int, step: Int = 1) -> List<Text> {
  List.filled_by((last - first) / step + 1, i => "{first + i * step}")
}

pub data Column { name: Text, cells: List<Int?> }

// Rows are numbered from 1.
pub fn column(name: Str, rows: Size, cell: fn(Int) -> Int?) -> Column {
  Column { name, cells: List.filled_by(rows, at => cell(at + 1)) }
}

pub fn listed(name: Str, numbers: [Int]) -> Column {
  column(name, numbers.size, i => numbers[i - 1])
}

// A column for each name, whose numbers go round from 1 to `last`.
pub fn one_to(last: Int, names: [Text], rows: Size) -> List<Column> {
  names.map(name => column(name, rows, i => (i - 1) % last + 1))
}

// The first column is the key.
pub fn keyed(name: Str, columns: [Column]) -> Collection {
  rows = List.filled_by(columns[0].cells.size, at => {
    columns.map(each => each.cells[at].map(number => "{number}"))
  })

  Collection { name, fields: columns.map(each => each.name), rows, keys: [[columns[0].name]] }
}

// The first two columns are the key.
pub fn pair_keyed(name: Str, columns: [Column]) -> Collection {
  Collection { ..keyed(name, columns), keys: [[columns[0].name, columns[1].name]] }
}

pub fn unkeyed(name: Str, columns: [Column]) -> Collection {
  Collection { ..keyed(name, columns), keys: [] }
}

// The key counts from 1.
pub fn numbered(name: Str, key: Str, rows: Size, others: List<Column> = []) -> Collection {
  keyed(name, [column(key, rows, i => i)] + others)
}

// Adds a row for each of the values, which it has in every field.
pub fn with_rows_of(take collection: Collection, values: [Text]) -> Collection {
  for value in values {
    collection.rows.push(collection.fields.map(_ => some(value)))
  }

  collection
}

pub fn with_cells(take collections: List<Collection>, change: fn(Str) -> Text) -> List<Collection> {
  for edit collection in collections {
    for edit row in collection.rows {
      for edit cell in row { cell = cell.map(text => change(text)) }
    }
  }

  collections
}
