// The records that a caller gives us, and what can be wrong with them.

// A row has a cell for each field, and a null is none. A key is the names of one or two fields.
pub data Collection {
  name: Text,
  fields: List<Text>,
  rows: List<Row> = [],
  keys: List<List<Text>> = [],
}

pub type Row = List<Text?>

// One field of a collection, or two that are taken together.
pub data Place { collection: Text, fields: List<Text> }

Place is Ordered

// Two fields are the same pair in either order.
pub spec fn Place.is_same_as(self, other: Place) -> Bool {
  @collection == other.collection and is_permutation(@fields, other.fields)
}

// One of the place's fields, by itself.
pub spec fn Place.part(self, at: Int) -> Place {
  Place { ..self, fields: [@fields.get(at) else ""] }
}

Place is Shown {
  fn text(self) -> Text {
    if @fields is [field] { return "{@collection}.{field}" }
    "{@collection}.({@fields.join(", ")})"
  }
}

pub data Problem { collection: Text, reason: Reason }

pub type Reason =
  | repeated_collection
  | repeated_field(Text)
  | wrong_row_size(row: Size)
  | wrong_key_size(List<Text>)
  | unknown_key_field(Text)
  | repeated_key_field(Text)

Problem is Shown {
  fn text(self) -> Text {
    explanation = match @reason {
      :repeated_collection => "another collection has the same name"
      :repeated_field("") => "two fields have no name"
      :repeated_field(field) => "two fields are named {field}"
      :wrong_row_size(row) => "rows[{row}] doesn't have one cell for each field"
      :wrong_key_size(key) => {
        fields = key.map(field => visible(field)).join(", ")
        "a key needs one or two fields, but ({fields}) has {key.size}"
      }
      :unknown_key_field(field) => "a key names {visible(field)}, which isn't a field"
      :repeated_key_field(field) => "a key names {visible(field)} twice"
    }

    "{visible(@collection)}: {explanation}"
  }
}

fn visible(name: Str) -> Str {
  if name.is_empty() { `""` } else { name }
}

// Each name means just one thing, and every row and key fits its collection.
pub spec fn are_valid(collections: [Collection]) -> Bool {
  collections.all_distinct(collection => collection.name)
    and every collection in collections { collection.is_valid() }
}

pub spec fn Collection.is_valid(self) -> Bool {
  @fields.all_distinct(field => field)
    and (every row in @rows { row.size == @fields.size })
    and every key in @keys { @has_place(key) }
}

// These are one of the collection's fields, or two different ones.
pub spec fn Collection.has_place(self, fields: [Text]) -> Bool {
  match fields {
    [only] => @fields.has(only)
    [first, second] => @fields.has(first) and @fields.has(second) and first != second
    else => false
  }
}

// A key that's given twice counts in the order that its fields first had.
pub spec fn Collection.has_key(self, fields: [Text]) -> Bool {
  any at, key in @keys {
    key == fields and every earlier in @keys[..at] { not is_permutation(earlier, key) }
  }
}

pub spec fn is_place_in(collections: [Collection], place: Place) -> Bool {
  any collection in collections {
    collection.name == place.collection and collection.has_place(place.fields)
  }
}

pub spec fn is_key_in(collections: [Collection], place: Place) -> Bool {
  any collection in collections {
    collection.name == place.collection and collection.has_key(place.fields)
  }
}

pub fn validate(collections: [Collection]) fails Problem {
  claim succeeds == are_valid(collections)

  if first_repeat(collections.map(collection => collection.name)) is some(name) {
    fail Problem { collection: name, reason: :repeated_collection }
  }

  for collection in collections {
    if collection.fault() is some(reason) { fail Problem { collection: collection.name, reason } }
  }
}

fn Collection.fault(self) -> Reason? {
  claim (result is none) == @is_valid()

  if first_repeat(@fields) is some(field) { return :repeated_field(field) }
  if @rows.find_where(row => row.size != @fields.size) is some(at) { return :wrong_row_size(at) }

  for key in @keys {
    if key.size is not 1..=2 { return :wrong_key_size(key) }
    if key.first_where(field => not @fields.has(field)) is some(field) {
      return :unknown_key_field(field)
    }

    if first_repeat(key) is some(field) { return :repeated_key_field(field) }
  }

  none
}

fn first_repeat(names: [Text]) -> Text? {
  claim (result is none) == names.all_distinct(name => name)

  var seen = Set<Str>()
  for name in names {
    if not seen.add(name) { return name }
  }

  none
}

// Leaves out each column that has no name and no text in any cell, unless a key names it.
pub fn without_blank_columns(take collection: Collection) -> Collection {
  spec given = old collection

  // No column that has a value is lost or changed.
  claim every at in 0..given.fields.size {
    if given.has_value_at(at) {
      any to in 0..result.fields.size { result.has_column_of(given, at, to) }
    }
  }

  // Each column that's left was given, and has a name, a value or a key.
  claim every to in 0..result.fields.size {
    any at in 0..given.fields.size {
      result.has_column_of(given, at, to)
        and (given.fields[at] != ""
          or given.has_value_at(at)
          or any key in given.keys { key.has("") })
    }
  }

  kept = List.filled_by(collection.fields.size, at => at).filter(at => {
    not collection.fields[at].is_empty()
      or collection.keys.any(key => key.has(""))
      or collection.rows.any(row => row[at] is some(text) and not text.is_empty())
  })

  prove every at in 0..given.fields.size {
    if given.has_value_at(at) { kept.has(at) }
  }

  if kept.size == collection.fields.size { return collection }

  collection.fields = kept.map(at => collection.fields[at])
  for edit row in collection.rows { row = kept.map(at => row[at]) }
  prove every to, at in kept { collection.has_column_of(given, at, to) }
  collection
}

spec fn Collection.has_value_at(self, at: Int) -> Bool {
  any row in @rows { row.get(at) is some(some(text)) and text != "" }
}

// This collection's column at `to` has the name and all the cells of the other's at `at`.
spec fn Collection.has_column_of(self, other: Collection, at: Int, to: Int) -> Bool {
  @fields.get(to) == other.fields.get(at)
    and @rows.size == other.rows.size
    and every row in 0..@rows.size { @rows[row].get(to) == other.rows[row].get(at) }
}

// What the claims mean by a place's values: those of each row that has no null there.
pub spec fn values_at(collections: [Collection], place: Place) -> [List<Text>] {
  at = collections.find_where(collection => collection.name == place.collection) else return []
  collections[at].rows.filter_map(row => collections[at].values_in(row, place.fields))
}

pub spec fn row_count(collections: [Collection], name: Text) -> Int {
  at = collections.find_where(collection => collection.name == name) else return 0
  collections[at].rows.size
}

pub spec fn Collection.values_in(self, row: Row, fields: [Text]) -> List<Text>? {
  match fields {
    [only] => some([try @cell(row, only)])
    [first, second] => some([try @cell(row, first), try @cell(row, second)])
    else => none
  }
}

pub spec fn Collection.cell(self, row: Row, field: Text) -> Text? {
  try row.get(try @fields.find(field))
}
