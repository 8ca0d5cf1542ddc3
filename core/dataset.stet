// The collections with each text replaced by a number, so that sorting and sweeping a field, or a
// pair of fields, only compares numbers.

import ./records { Collection, Place, Problem }

// A text's position among all the dataset's distinct texts. Two of these fit in an Int.
type TextId = u32 where it < 1 << 31
type Column = List<TextId?>

const first_weight = 1 << 32

// `columns` has a list for each collection, and that has a column for each field.
pub type Dataset {
  pub readonly collections: [Collection],
  texts: List<Str>,
  columns: List<List<Column>>,
}

pub fn Dataset.of(collections: [Collection]) -> Dataset fails Problem {
  records.validate(collections)

  texts = distinct_texts(collections)
  var ids = Map<Str, TextId>()
  for at, text in texts { ids[text] = TextId(at) }

  columns = collections.map(collection => {
    List.filled_by(collection.fields.size, field => column_of(collection, field, ids))
  })

  Dataset { collections, texts, columns }
}

// Whole numbers come first, by their value, and then the other texts.
fn distinct_texts(collections: [Collection]) -> List<Str> {
  var seen = Set<Str>()
  for collection in collections {
    for row in collection.rows {
      for cell in row {
        if cell is some(text) { seen.add(text) }
      }
    }
  }

  var texts = seen.keys()
  texts.sort_by(text => if text.to_int() is some(n) { (0, n, text) } else { (1, 0, text) })
  texts
}

fn column_of(collection: Collection, field: Size, ids: Map<Str, TextId>) -> Column {
  collection.rows.map(row => {
    text = try row[field]
    some(ids.get(text) else panic("every text was given an id"))
  })
}

// Returns a code for each row that has no null in these fields. A code holds the ids of the first
// field's text and of the last's, which are the same if there's one field.
pub fn Dataset.codes_at(self, place: Place) -> List<Int> {
  require 1 <= place.fields.size <= 2

  at = @collections.find_where(collection => collection.name == place.collection)
    else panic("no such collection")

  fields = @collections[at].fields
  firsts = @columns[at][fields.find(place.fields[0]) else panic("no such field")]
  lasts = @columns[at][fields.find(place.fields[place.fields.size - 1]) else panic("no such field")]

  var codes = List<Int>()
  for row, cell in firsts {
    if cell is some(first) and lasts[row] is some(last) {
      codes.push(Int(first) * first_weight + last)
    }
  }

  codes
}

// Returns the text of a code's first field.
pub fn Dataset.text_of(self, code: Int) -> Str { @texts[code / first_weight] }

// Returns the texts that a code stands for, given how many fields it was made from.
pub fn Dataset.values_of(self, code: Int, width: Size) -> List<Text> {
  first = @text_of(code)
  if width == 1 { [first] } else { [first, @texts[code % first_weight]] }
}
