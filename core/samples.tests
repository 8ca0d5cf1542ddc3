// Short ways for tests to write records.

import ./records { Collection, Place, Row }

// Each argument has commas between its parts, and a cell that's "-" is null.
pub fn collection(name: Str, fields: Str, rows: [Text], keys: [Text] = []) -> Collection {
  Collection {
    name,
    fields: parts(fields),
    rows: rows.map(row_of),
    keys: keys.map(key => parts(key)),
  }
}

pub fn place(name: Str, fields: Str) -> Place { Place { collection: name, fields: parts(fields) } }

fn row_of(line: Text) -> Row {
  parts(line).map(cell => if cell == "-" { none } else { some(cell) })
}

fn parts(text: Str) -> List<Text> { text.split(',').map(part => Text(part)) }

pub fn numbers(first: Int, last: Int, step: Int = 1) -> List<Text> {
  List.filled_by((last - first) / step + 1, i => "{first + i * step}")
}
