// The collections with each text replaced by a number, so that sorting and sweeping a field, or a
// pair of fields, only compares numbers.

import ./numerals { whole_number }
import ./records { Collection, Place, Problem, values_at }
import ./small_numbers { is_number, number_in }
import ./sweep { Tally }

// A text's position among all the dataset's distinct texts. Two of these fit in an Int.
type TextId = u32 where it < 1 << 31
type Column = List<TextId?>

const first_weight = 1 << 32

// `columns` has a list for each collection, and that has a column for each field.
pub type Dataset {
  pub readonly collections: [Collection],
  texts: List<Str>,
  columns: List<List<Column>>,
}
  claim records.are_valid(@collections)
  claim has_no_repeats(@texts) and numbers_rise(@texts)
  claim @columns.size == @collections.size
  claim every at in 0..@columns.size { are_columns_of(@collections[at], @columns[at], @texts) }

spec fn has_no_repeats(texts: [Str]) -> Bool {
  every j in 0..texts.size {
    every i in 0..j { texts[i] != texts[j] }
  }
}

spec fn numbers_rise(texts: [Str]) -> Bool {
  every j in 0..texts.size {
    every i in 0..j {
      if whole_number(texts[j]) is some(later) {
        whole_number(texts[i]) is some(earlier) and earlier <= later
      }
    }
  }
}

spec fn are_columns_of(collection: Collection, columns: [Column], texts: [Str]) -> Bool {
  columns.size == collection.fields.size
    and every field in 0..columns.size { is_column_of(collection, field, columns[field], texts) }
}

spec fn is_column_of(collection: Collection, field: Int, column: Column, texts: [Str]) -> Bool {
  column.size == collection.rows.size and every at in 0..column.size {
    collection.rows[at].get(field) is some(cell) and stands_for(column[at], cell, texts)
  }
}

spec fn stands_for(id: TextId?, cell: Text?, texts: [Str]) -> Bool {
  if id is some(at) {
    at < texts.size and cell is some(text) and texts[at] == text
  } else {
    cell is none
  }
}

spec fn are_ids_of(texts: [Str], ids: Map<Str, TextId>) -> Bool {
  every text, id in ids { id < texts.size and texts[id] == text }
}

pub fn Dataset.of(collections: [Collection]) -> Dataset fails Problem {
  claim succeeds == records.are_valid(collections)
  claim if succeeds { result.collections == collections }

  records.validate(collections)

  texts = distinct_texts(collections)
  var ids = Map<Str, TextId>()
  for at, text in texts {
    invariant are_ids_of(texts, ids)

    ids[text] = TextId(at)
  }

  columns = collections.map(collection => {
    List.filled_by(collection.fields.size, field => column_of(collection, field, ids))
  })

  Dataset { collections, texts, columns }
}

// Whole numbers come first, by their value, and then the other texts.
fn distinct_texts(collections: [Collection]) -> List<Str> {
  claim has_no_repeats(result) and numbers_rise(result)

  var seen = Set<Str>()
  for collection in collections {
    for row in collection.rows {
      for cell in row {
        if cell is some(text) { seen.add(text) }
      }
    }
  }

  var texts = seen.keys()
  texts.sort_by(text => if whole_number(text) is some(n) { (0, n, text) } else { (1, 0, text) })
  texts
}

fn column_of(collection: Collection, field: Size, ids: Map<Str, TextId>) -> Column {
  collection.rows.map(row => {
    text = try row[field]
    some(ids.get(text) else panic("every text was given an id"))
  })
}

// The columns of a place's first field and of its last, which are the same if it has one field.
// Knowing that their sizes match saves a guard on each row.
data PlaceColumns { firsts: [TextId?], lasts: [TextId?] } where firsts.size == lasts.size

// A code holds the ids of both texts. A row has none if either is null.
fn PlaceColumns.code_in(self, row: Size) -> Int? {
  first = try @firsts[row]
  last = try @lasts[row]
  Int(first) * first_weight + last
}

// Returns a code for each row that has no null in these fields.
pub fn Dataset.codes_at(self, place: Place) -> List<Int> {
  require 1 <= place.fields.size <= 2
  claim @are_codes_of(values_at(@collections, place), result, place.fields.size)

  at = @position_of(place.collection)
  columns = @columns_at(at, place.fields)

  var codes = List<Int>()
  spec collection = @collections[at]
  for row in 0..columns.firsts.size {
    invariant @are_codes_of(
      collection.rows[..row].filter_map(each => collection.values_in(each, place.fields)),
      codes,
      place.fields.size,
    )

    if columns.code_in(row) is some(code) { codes.push(code) }
  }

  codes
}

// Returns a pair's codes in just the first row, and in every `step`th one after it. `codes_at` has
// no step of its own, since that would slow its loop.
pub fn Dataset.sample_at(self, pair: Place, step: Int) -> List<Int> {
  require pair.fields.size == 2, step > 0
  claim every code in result { @is_code_at(code, pair) }

  columns = @columns_at(@position_of(pair.collection), pair.fields)
  var codes = List<Int>()
  for row in 0..columns.firsts.size by step {
    invariant every code in codes { @is_code_at(code, pair) }

    if columns.code_in(row) is some(code) { codes.push(code) }
  }

  codes
}

fn Dataset.position_of(self, name: Str) -> Size {
  @collections.find_where(collection => collection.name == name) else panic("no such collection")
}

fn Dataset.columns_at(self, collection: Size, fields: [Text]) -> PlaceColumns {
  PlaceColumns {
    firsts: @column_at(collection, fields[0]),
    lasts: @column_at(collection, fields[fields.size - 1]),
  }
}

fn Dataset.column_at(self, collection: Size, field: Str) -> [TextId?] {
  @columns[collection][@collections[collection].fields.find(field) else panic("no such field")]
}

pub fn Dataset.tally_at(self, place: Place) -> Tally {
  claim @is_tally_of(result, place)

  codes = @codes_at(place)

  // Different codes stand for different values, so counting either gives the same answer.
  spec rows = values_at(@collections, place)
  spec width = place.fields.size
  prove every code in codes { codes.count_of(code) == rows.count_of(@decoded(code, width)) }

  Tally.of(codes)
}

pub spec fn Dataset.is_tally_of(self, tally: Tally, place: Place) -> Bool {
  rows = values_at(@collections, place)
  width = place.fields.size
  tally.entries.size <= tally.rows == rows.size
    and (every entry in tally.entries {
      @is_code(entry.code, width) and entry.rows == rows.count_of(@decoded(entry.code, width)) > 0
    })
    and every values in rows {
      any entry in tally.entries { @decoded(entry.code, width) == values }
    }
}

// Splits a code into a part for each field. One code's first part plus another's second is the code
// of those two texts.
pub fn parts_of(code: Int) -> (Int, Int) { (code - code % first_weight, code % first_weight) }

// Returns the text of a code's first field.
pub fn Dataset.text_of(self, code: Int) -> Str {
  claim if @is_code(code, 1) { @decoded(code, 1) == [result] }

  @texts[code / first_weight]
}

// Returns the texts that a code stands for, given how many fields it was made from.
pub fn Dataset.values_of(self, code: Int, width: Size) -> List<Text> {
  claim if @is_code(code, width) { result == @decoded(code, width) }

  first = @text_of(code)
  if width == 1 { [first] } else { [first, @texts[code % first_weight]] }
}

pub spec fn Dataset.is_code(self, code: Int, width: Int) -> Bool {
  code >= 0
    and code / first_weight < @texts.size
    and code % first_weight < @texts.size
    and (width != 1 or code / first_weight == code % first_weight)
}

// Some row has the pair of values that the code stands for.
pub spec fn Dataset.is_code_at(self, code: Int, pair: Place) -> Bool {
  @is_code(code, 2) and values_at(@collections, pair).has(@decoded(code, 2))
}

pub spec fn Dataset.decoded(self, code: Int, width: Int) -> List<Text> {
  first = @texts.get(code / first_weight) else return []
  last = @texts.get(code % first_weight) else return []
  if width == 1 { [first] } else { [first, last] }
}

pub spec fn Dataset.are_codes_of(self, rows: [List<Text>], codes: [Int], width: Int) -> Bool {
  codes.size == rows.size and every at in 0..codes.size {
    @is_code(codes[at], width) and @decoded(codes[at], width) == rows[at]
  }
}

pub proof fn codes_rise_with_numbers(dataset: Dataset, low: Int, high: Int) {
  require dataset.is_code(low, 1), dataset.is_code(high, 1), low <= high
  require is_number(dataset.decoded(high, 1))
  claim number_in(dataset.decoded(low, 1)) <= number_in(dataset.decoded(high, 1))
}
