// How strongly a field's name suggests that it refers to a key. The lists of words are English.

import unicode
import ./percent { Percent }
import ./wording { is_abbreviation, is_plural, numbers_in, short_name_of, stem_of, words_of }

// These say that a field refers to something, though not to what.
const reference_words: List<Text> = ["id", "fk", "ref", "key", "uuid", "guid", "by"]

// These say nothing either way, as in zip_code and country_code.
const filler_words: List<Text> = ["code", "no", "nr", "num", "number", "pk", "of"]
const table_words: List<Text> = ["tbl", "table", "dim", "master", "data", "export"]

// A field such as order_count says something about orders, and doesn't point at one.
const measure_words: List<Text> = [
  "count", "total", "sum", "qty", "quantity", "amount", "is", "has",
]

const counting_prefixes: List<Text> = ["n", "no", "num", "number"]

// At the end of a name, these point at another record of the same collection.
const hierarchy_words: List<Text> = ["parent", "manager", "supervisor", "previous", "next"]

// A field's name, and its collection's, taken apart once for all the comparisons.
pub type Name {
  // The whole name only tells collections apart. It's the short name that's compared.
  collection: Text,
  short_name: Text,
  field: Text,
  collection_stems: List<Text>,
  field_stems: List<Text>,
  // Unlike `field_stems`, this has single letters and words such as id.
  all_field_stems: List<Text>,
  field_numbers: List<Text>,
  // What the name goes on to say after a word such as manager, or none if it has no such word, or
  // states a fact with it.
  after_hierarchy_word: List<Text>?,
  is_reference: Bool,
  is_measure: Bool,
  pub readonly is_key: Bool,
  is_counting_key: Bool = false,
}

// `is_key` says whether the field, by itself, is one of its collection's keys.
pub fn Name.of(collection: Str, field: Str, is_key: Bool) -> Name {
  claim result.is_key == is_key

  words = words_of(field)
  short_name = short_name_of(collection)
  collection_words = words_of(short_name)

  // has_manager_id and user_id_count only say something about an id.
  ending = ending_of(words)
  is_fact = words is ["is" | "has", ..] or ending.has("count")
  is_reference = not is_fact and words.any(word => reference_words.has(word))
  is_count = (words is [first, _, ..] and counting_prefixes.has(first))
    or (ending.any(word => is_plural(word)) and not words.has("ids"))

  Name {
    collection,
    short_name,
    field,
    collection_stems: stems_of(collection_words, table_words),
    field_stems: stems_of(words, reference_words + filler_words),
    all_field_stems: words.map(word => stem_of(word)),
    field_numbers: numbers_in(field),
    after_hierarchy_word: stems_after_hierarchy_word(words, collection_words),
    is_reference,
    is_measure: not is_reference and (is_count or words.any(word => measure_words.has(word))),
    is_key,
  }
}

// The name as it's read if the field is a key by itself, and its values are a flag or a counter.
pub fn Name.as_counting_key(self) -> Name { Name { ..self, is_counting_key: true } }

pub fn Name.similarity_to(self, key: Name) -> Percent {
  is_same_collection = @collection == key.collection

  // A pair can share a field with its key, as (tenant, manager) does with (tenant, id).
  if is_same_collection and @field == key.field { return 100 }

  // The same name in two collections may be two references to a third, so it counts for less.
  key_stems = @comparable_stems_of(key)
  like_key = @overlap(key_stems) * 70 / 100
  if @is_measure {
    return if @field_stems == key_stems { like_key } else { 0 }
  }

  // order_lines.line_no and order_lines.order_id don't point at another order line.
  if is_same_collection and @is_about_own() { return 0 }
  if is_same_collection and @ends_in_hierarchy_word(key) { return 90 }

  like_collection = @overlap_with_collection_of(key)
  if like_collection == 100 { return 100 }
  if @field_stems.is_empty() { return 0 }

  // Nor does line_no point at product_lines, since it's this record's own number. But a field that
  // joins two collections is named in the same way, as user_groups.group_id is.
  if @names_own_kind() and (@is_key or not @is_reference) { return like_key }

  // In another collection, line_no does point at the order_lines that's numbered by it.
  if @field_stems == key_stems and @field_stems.last() == key.collection_stems.last() { return 100 }

  similarity = max(like_collection, like_key)
  if @is_reference { max(similarity, 30 + similarity / 2) } else { similarity }
}

// Returns true if the name says which collection it refers to, and doesn't merely resemble the
// key's name or have a word such as id.
pub fn Name.suggests_collection_of(self, key: Name) -> Bool {
  if @collection == key.collection and @ends_in_hierarchy_word(key) { return true }

  // A short name such as table or data_2 has no word for what it holds, so it takes its whole text.
  kind = key.collection_stems.last() else return @spells([stem_of(unicode.lower(key.short_name))])
  if @overlap_with_collection_of(key) == 100 { return true }

  // In order_lines, the word line is likelier to mean the record itself than one of invoice_lines.
  if @collection_stems.last() == kind { return key.collection_stems.all(stem => @mentions(stem)) }

  @mentions(kind) and not @names_own_kind()
}

// column2 isn't named for column1, though a number on one side alone makes no difference.
fn Name.comparable_stems_of(self, key: Name) -> [Text] {
  has_its_numbers = key.field_numbers.all(number => @field_numbers.has(number))
  if has_its_numbers or @field_numbers.is_empty() { key.field_stems } else { [] }
}

fn Name.mentions(self, stem: Str) -> Bool { @field_stems.any(our => @likeness(our, stem) > 0) }

fn Name.is_about_own(self) -> Bool { @field_stems.all(stem => @collection_stems.has(stem)) }

fn Name.names_own_kind(self) -> Bool {
  @is_about_own() and @field_stems.last() == @collection_stems.last()
}

// Compares the name with the collection's, both alone and with the key's, as in customer_email.
fn Name.overlap_with_collection_of(self, key: Name) -> Percent {
  var full_name = copy key.collection_stems
  for stem in @comparable_stems_of(key) { full_name.push_unique(stem) }
  overlap = max(@overlap(key.collection_stems), @overlap(full_name))

  // The word code is left aside in status_code, so it has to be in status_codes too.
  kind = key.collection_stems.last() else return overlap
  if @field_stems.has(kind) or not @all_field_stems.has(kind) { return overlap }

  rest = key.collection_stems[..key.collection_stems.size - 1]

  // That leaves nothing of code_id or of codes.
  if rest.is_empty() and @field_stems.is_empty() and @all_field_stems.size > 1 { return 100 }
  max(overlap, @overlap(rest))
}

// parent_employee_id and manager_email say which record, but manager_rating is a fact about one.
fn Name.ends_in_hierarchy_word(self, key: Name) -> Bool {
  @after_hierarchy_word is some(stems) and stems.all(stem => key.all_field_stems.has(stem))
}

// Leaves aside words such as id and no, and those of the collection's name.
fn stems_after_hierarchy_word(words: [Text], collection_words: [Text]) -> List<Text>? {
  at = try words.find_last_where(word => hierarchy_words.has(word))
  left_aside = (reference_words + filler_words).map(word => stem_of(word))
  own = collection_words.map(word => stem_of(word))
  after = words[at + 1..].map(word => stem_of(word)).filter(stem => not left_aside.has(stem))

  // Among ratings, previous_rating_id and parent_rating say which one, but previous_rating and
  // year_of_previous_rating are facts.
  says_which =
    words[at] == "parent" or words.any(word => word != "of" and left_aside.has(stem_of(word)))
  if not says_which and after.any(stem => own.has(stem)) { return none }
  after.filter(stem => not own.has(stem))
}

// Returns the share of the words, in this field's name and in `theirs`, that the other has too.
fn Name.overlap(self, theirs: [Text]) -> Percent {
  our_last = @field_stems.last() else return 0
  their_last = theirs.last() else return 0
  if @spells(theirs) { return 100 }

  ours_found = @field_stems.sum(our => theirs.map(their => @likeness(our, their)).max() else 0)
  theirs_found = theirs.sum(their => @field_stems.map(our => @likeness(our, their)).max() else 0)
  overlap = (ours_found + theirs_found) / (@field_stems.size + theirs.size)

  // The last word says what a thing is: customer_age isn't a customer, nor order_items orders.
  // With a word such as id, the field's may come anywhere, as in user_id_from.
  is_same_kind = @likeness(our_last, their_last) > 0 or (@is_reference and @mentions(their_last))

  if is_same_kind { overlap } else { overlap / 3 }
}

// Returns true if the words are the same but for the breaks between them, as in orderitemid.
fn Name.spells(self, theirs: [Text]) -> Bool {
  ours = @field_stems.join("")
  stem_of(ours.trim_suffix("id")) == theirs.join("") or ours == theirs.join("")
}

// Only a reference is taken to be abbreviated, or age would be short for agent.
fn Name.likeness(self, ours: Str, theirs: Str) -> Percent {
  if ours == theirs { return 100 }
  if not @is_reference or not is_abbreviation(ours, theirs) { return 0 }

  // In the counting key departments.dept_id, dept stands for department, and not for deposit.
  if @is_counting_key and @collection_stems.last() is some(own) and is_abbreviation(ours, own) {
    return if theirs == own { 75 } else { 0 }
  }

  75
}

// Returns a name's last word, with any single letters after it, as orders_30d has.
fn ending_of(words: [Text]) -> [Text] {
  words[(words.find_last_where(word => word.char_count() > 1) else 0)..]
}

// A single letter is a prefix, as in o_custkey, unless it's all that the name has.
fn stems_of(words: [Text], ignored: [Text]) -> List<Text> {
  words
    .filter(word => not ignored.has(word) and (word.size > 1 or words.size == 1))
    .map(word => stem_of(word))
}
