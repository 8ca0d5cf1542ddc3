// The ways in which two spellings of one value may differ, and the cleaned form that they share.

import ./records { Collection, Row }

const blanks = ascii_set(" \t")

pub data Allowances {
  // Spaces and tabs at either end.
  spaces: Bool = false,
  // The case of the letters A to Z.
  case: Bool = false,
  // How a whole number is written, as in +7, 007 and 7.0.
  numbers: Bool = false,
}

pub fn Allowances.are_off(self) -> Bool { not (@spaces or @case or @numbers) }

pub fn Allowances.clean(self, text: Str) -> Text {
  claim result == @cleaned(text)

  trimmed = if @spaces { text.trim_chars(blanks) } else { text }
  lowered = if @case { trimmed.lower_ascii() } else { Text(trimmed) }
  if @numbers and plain_number(lowered) is some(number) { number } else { lowered }
}

// The cleaned form of a value, or of a pair.
pub fn Allowances.form_of(self, values: [Text]) -> List<Text> {
  claim result == @form(values)

  values.map(text => @clean(text))
}

// Returns a copy of the collections with every cell cleaned.
pub fn Allowances.clean_cells(self, collections: [Collection]) -> List<Collection> {
  claim @are_cleaned(collections, result)
  claim if @are_off() { result == collections }
  claim records.are_valid(result) == records.are_valid(collections)

  collections.map(collection => Collection {
    name: collection.name,
    fields: collection.fields,
    rows: collection.rows.map(row => @clean_row(row)),
    keys: collection.keys,
  })
}

fn Allowances.clean_row(self, row: Row) -> Row {
  claim @is_cleaned_row(row, result)
  claim if @are_off() { result == row }

  row.map(cell => cell.map(text => @clean(text)))
}

// This works on the digits, since an id may be too long for any type of number.
fn plain_number(text: Str) -> Text? {
  is_negative = text.starts_with("-")
  (digits, fraction) = text.trim_prefix(if is_negative { "-" } else { "+" }).cut('.')
  if digits.is_empty() or not digits.bytes.all(digit => digit.is_digit()) { return none }
  if fraction is some(places) and places.bytes.any(digit => digit != '0') { return none }

  magnitude = digits.trim_start_chars("0")
  if magnitude.is_empty() { "0" } else if is_negative { "-{magnitude}" } else { magnitude }
}

// Two values or pairs differ only in ways that are allowed.
pub spec fn Allowances.are_alike(self, one: [Text], other: [Text]) -> Bool {
  @form(one) == @form(other)
}

pub spec fn Allowances.form(self, values: [Text]) -> [Text] {
  opaque

  claim if @are_off() { result == values }

  values.map(text => @cleaned(text))
}

// Each cell has its cleaned form, and nothing else differs.
pub spec fn Allowances.are_cleaned(self, given: [Collection], cleaned: [Collection]) -> Bool {
  cleaned.size == given.size and every at, collection in cleaned {
    collection.name == given[at].name
      and collection.fields == given[at].fields
      and collection.keys == given[at].keys
      and collection.rows.size == given[at].rows.size
      and every index, row in collection.rows { @is_cleaned_row(given[at].rows[index], row) }
  }
}

pub spec fn Allowances.is_cleaned_row(self, given: Row, cleaned: Row) -> Bool {
  cleaned.size == given.size and every at, cell in cleaned {
    if given[at] is some(text) {
      cell is some(form) and form == @cleaned(text)
    } else {
      cell is none
    }
  }
}

// What the claims mean by a text's cleaned form.
pub spec fn Allowances.cleaned(self, text: Text) -> Text {
  opaque

  claim if @are_off() { result == text }

  trimmed = if @spaces { text.trim_chars(blanks) } else { text }
  lowered = if @case { trimmed.lower_ascii() } else { trimmed }
  if @numbers { as_plain_number(lowered) } else { lowered }
}

spec fn as_plain_number(text: Text) -> Text {
  unsigned = text.strip_prefix("-") else text.strip_prefix("+") else text
  (digits, fraction) = unsigned.cut('.')
  is_whole = digits != ""
    and (every digit in digits.bytes { '0' <= digit <= '9' })
    and every digit in (fraction else "").bytes { digit == '0' }

  if not is_whole { return text }

  magnitude = digits.trim_start_chars("0")
  if magnitude == "" { "0" } else if text.starts_with("-") { "-" + magnitude } else { magnitude }
}
