// How strongly a field's name suggests that it refers to a key. The lists of words are English.

import unicode
import ./percent { Percent }
import ./scoring { least_hint }
import ./wording { is_abbreviation, is_plural, numbers_in, short_name_of, stem_of, words_of }

// What a name such as manager earns for a key of its own collection.
const relative_similarity = 90

// The same name in two collections may be two references to a third, so it earns no more than this.
const same_name_similarity = 70

// How like its word an abbreviation is.
const abbreviation_likeness = 75

// These say that a field refers to something, though not to what.
const reference_words: List<Text> = ["id", "fk", "ref", "key", "uuid", "guid", "by"]

// These say nothing either way, as in zip_code and country_code. A joining word says even less.
const joining_words: List<Text> = ["of"]
const filler_words: List<Text> = joining_words + ["code", "no", "nr", "num", "number", "pk"]
const table_words: List<Text> = ["tbl", "table", "dim", "master", "data", "export"]

// None of these says what a field is about.
const words_left_aside: List<Text> = reference_words + filler_words
const stems_left_aside: List<Text> = words_left_aside.map(word => stem_of(word))

// A field such as order_count says something about orders, and doesn't point at one.
const fact_words: List<Text> = ["count", "total", "sum", "qty", "quantity", "amount", "is", "has"]
const counting_prefixes: List<Text> = ["n", "no", "num", "number"]

// At the end of a name, these point at another record of the same collection. Before a word of that
// collection's name, only some say which record: among ratings, parent_rating does, but
// previous_rating is a fact.
table HierarchyWord | says_which: Bool {
  parent            | true
  manager           | false
  supervisor        | false
  previous          | false
  next              | false
}

// What a name says its field is: a reference, as user_id does, a count or another fact, as
// num_users does, or neither, as user does.
type Role = reference | fact | unstated

// How a name uses a word such as manager.
type Hierarchy =
  | unused
  // It describes this record, as previous_rating does among ratings.
  | describes
  // It points at another record, if these stems that follow it are all in the key's name.
  | points(List<Text>)

// A field's name, and its collection's, taken apart once for all the comparisons.
pub type Name {
  // The whole name only tells collections apart. It's the short name that's compared.
  collection: Text,
  short_name: Text,
  field: Text,
  collection_stems: List<Text>,
  field_stems: List<Text>,
  // Unlike `field_stems`, this has single letters and words such as id.
  all_field_stems: List<Text>,
  field_numbers: List<Text>,
  role: Role,
  hierarchy: Hierarchy,
  // Whether each of `field_stems` is one of the collection's.
  is_about_own: Bool,
  pub readonly is_key: Bool,
}

// `is_key` says whether the field, by itself, is one of its collection's keys.
pub fn Name.of(collection: Str, field: Str, is_key: Bool) -> Name {
  claim result.is_key == is_key

  short_name = short_name_of(collection)
  (words, collection_words) = (words_of(field), words_of(short_name))
  collection_stems = stems_of(collection_words, table_words)
  field_stems = stems_of(words, words_left_aside)
  is_about_own = field_stems.all(stem => collection_stems.has(stem))
  Name {
    collection,
    short_name,
    field,
    collection_stems,
    field_stems,
    all_field_stems: words.map(word => stem_of(word)),
    field_numbers: numbers_in(field),
    role: role_of(words),
    hierarchy: hierarchy_of(words, collection_words),
    is_about_own,
    is_key,
  }
}

// A single letter is a prefix, as in o_custkey, unless it's all that the name has.
fn stems_of(words: [Text], ignored: [Text]) -> List<Text> {
  words
    .filter(word => not ignored.has(word) and (word.size > 1 or words.size == 1))
    .map(word => stem_of(word))
}

fn role_of(words: [Text]) -> Role {
  ending = ending_of(words)
  if words.any(word => reference_words.has(word)) {
    // has_manager_id and user_id_count only say something about an id.
    return if words is ["is" | "has", ..] or ending.has("count") { :fact } else { :reference }
  }

  is_fact = words.any(word => fact_words.has(word))
    or (words is [first, _, ..] and counting_prefixes.has(first))
    or (ending.any(word => is_plural(word)) and not words.has("ids"))

  if is_fact { :fact } else { :unstated }
}

// Returns a name's last word, with any single letters after it, as orders_30d has.
fn ending_of(words: [Text]) -> [Text] {
  words[(words.find_last_where(word => word.char_count() > 1) else 0)..]
}

fn hierarchy_of(words: [Text], collection_words: [Text]) -> Hierarchy {
  (hierarchy_word, rest) = cut_at_hierarchy_word(words) else return :unused
  own = collection_words.map(word => stem_of(word))
  after = rest.map(word => stem_of(word)).filter(stem => not stems_left_aside.has(stem))
  says_which = hierarchy_word.says_which or words.any(word => identifies(word))
  if after.any(stem => own.has(stem)) and not says_which { return :describes }

  :points(after.filter(stem => not own.has(stem)))
}

// Returns a name's last word such as manager, and the words after it.
fn cut_at_hierarchy_word(words: [Text]) -> (HierarchyWord, [Text])? {
  for at, word in reverse words {
    if HierarchyWord.from_name(word) is some(found) { return (found, words[at + 1..]) }
  }

  none
}

// A word such as id or no says which record is meant, as in previous_rating_no.
fn identifies(word: Str) -> Bool {
  stems_left_aside.has(stem_of(word)) and not joining_words.has(word)
}

// A field's name, as it's read against one key's. A counting key is a field that's a key by itself,
// and whose values are a flag or a counter.
pub data NamePair { ours: read Name, key: read Name, is_counting_key: Bool }

// Where the key is, as seen from the field.
type Whereabouts = same_field | same_collection | elsewhere

// What the field's name stands for, as far as one key goes.
type Meaning = the_key | fact | this_record | relative | any_record

table meaning_of(key: Whereabouts, role: Role, is_about_own: Bool, is_relative: Bool) -> Meaning {
  // A pair can share a field with its key, as (tenant, manager) does with (tenant, id).
  :same_field      | _     | _    | _    => :the_key
  _                | :fact | _    | _    => :fact

  // order_lines.line_no and order_lines.order_id don't point at another order line.
  :same_collection | _     | true | _    => :this_record
  :same_collection | _     | _    | true => :relative
  _                | _     | _    | _    => :any_record
}

pub fn NamePair.similarity(self) -> Percent {
  match meaning_of(@whereabouts(), @ours.role, @ours.is_about_own, @names_a_relative()) {
    :the_key => 100
    :fact => if @has_words_of_key() { @similarity_to_key() } else { 0 }
    :this_record => 0
    :relative => relative_similarity
    :any_record => @similarity_of_words()
  }
}

// Returns true if the name says which collection it refers to, and doesn't merely resemble the
// key's name or have a word such as id.
pub fn NamePair.suggests_collection(self) -> Bool {
  if @names_a_relative() { return true }

  // A short name such as table or data_2 has no word for what it holds, so it takes its whole text.
  kind =
    @key.collection_stems.last() else return @ours.spells([stem_of(unicode.lower(@key.short_name))])

  if @similarity_to_collection() == 100 { return true }

  // In order_lines, the word line is likelier to mean the record itself than one of invoice_lines.
  if @ours.collection_stems.last() == kind {
    return @key.collection_stems.all(stem => @mentions(stem))
  }

  @mentions(kind) and not @ours.names_own_kind()
}

fn NamePair.whereabouts(self) -> Whereabouts {
  if @ours.collection != @key.collection { return :elsewhere }
  if @ours.field == @key.field { :same_field } else { :same_collection }
}

// A relative is another record of the same collection. parent_employee_id and manager_email say
// which one, but manager_rating is a fact about one.
fn NamePair.names_a_relative(self) -> Bool {
  @ours.hierarchy is :points(stems)
    and @ours.collection == @key.collection
    and stems.all(stem => @key.all_field_stems.has(stem))
}

// Takes the best that the name earns from the collection's name, the key's and a word such as id.
fn NamePair.similarity_of_words(self) -> Percent {
  (to_collection, to_key) = (@similarity_to_collection(), @similarity_to_key())

  // order_lines.line_no doesn't point at product_lines for having just a part of that name.
  if @ours.names_own_number() {
    return if to_collection == 100 { 100 } else { to_key }
  }

  // In another collection, line_no does point at the order_lines that's numbered by it.
  names_its_number =
    @has_words_of_key() and @ours.field_stems.last() == @key.collection_stems.last()
  best: Percent = if names_its_number { 100 } else { max(to_collection, to_key) }
  if @ours.role == :reference { max(best, least_hint + best / 2) } else { best }
}

// Returns true for a name such as id, or line_no in order_lines. A field that joins two collections
// is named in the same way, as user_groups.group_id is, but it's a reference and isn't a key.
fn Name.names_own_number(self) -> Bool {
  @field_stems.is_empty() or (@names_own_kind() and (@is_key or @role != :reference))
}

fn Name.names_own_kind(self) -> Bool {
  @is_about_own and @field_stems.last() == @collection_stems.last()
}

fn NamePair.similarity_to_key(self) -> Percent {
  @shared_words(@key_stems()) * same_name_similarity / 100
}

fn NamePair.has_words_of_key(self) -> Bool { @ours.field_stems == @key_stems() }

// column2 isn't named for column1, though a number on one side alone makes no difference.
fn NamePair.key_stems(self) -> [Text] {
  has_its_numbers = @key.field_numbers.all(number => @ours.field_numbers.has(number))
  if has_its_numbers or @ours.field_numbers.is_empty() { @key.field_stems } else { [] }
}

// Compares the name with the collection's, both alone and with the key's, as in customer_email.
fn NamePair.similarity_to_collection(self) -> Percent {
  var full_name = copy @key.collection_stems
  for stem in @key_stems() { full_name.push_unique(stem) }
  shared = max(@shared_words(@key.collection_stems), @shared_words(full_name))

  // The word code is left aside in status_code, so it has to be in status_codes too.
  kind = @key.collection_stems.last() else return shared
  if @ours.field_stems.has(kind) or not @ours.all_field_stems.has(kind) { return shared }

  rest = @key.collection_stems[..@key.collection_stems.size - 1]

  // That leaves nothing of code_id or of codes.
  if rest.is_empty() and @ours.field_stems.is_empty() and @ours.all_field_stems.size > 1 {
    return 100
  }

  max(shared, @shared_words(rest))
}

// Returns the share of the words, in the field's name and in `theirs`, that the other has too.
fn NamePair.shared_words(self, theirs: [Text]) -> Percent {
  ours = @ours.field_stems
  our_last = ours.last() else return 0
  their_last = theirs.last() else return 0
  if @ours.spells(theirs) { return 100 }

  ours_found = ours.sum(our => theirs.map(their => @likeness(our, their)).max() else 0)
  theirs_found = theirs.sum(their => ours.map(our => @likeness(our, their)).max() else 0)
  shared = (ours_found + theirs_found) / (ours.size + theirs.size)

  // The last word says what a thing is: customer_age isn't a customer, nor order_items orders.
  // With a word such as id, the field's may come anywhere, as in user_id_from.
  is_same_kind =
    @likeness(our_last, their_last) > 0 or (@ours.role == :reference and @mentions(their_last))

  if is_same_kind { shared } else { shared / 3 }
}

// Returns true if the words are the same but for the breaks between them, as in orderitemid.
fn Name.spells(self, theirs: [Text]) -> Bool {
  ours = @field_stems.join("")
  stem_of(ours.trim_suffix("id")) == theirs.join("") or ours == theirs.join("")
}

fn NamePair.mentions(self, stem: Str) -> Bool {
  @ours.field_stems.any(our => @likeness(our, stem) > 0)
}

// Only a reference is taken to be abbreviated, or age would be short for agent.
fn NamePair.likeness(self, our: Str, their: Str) -> Percent {
  if our == their { return 100 }
  if @ours.role == :reference and @stands_for(our, their) { abbreviation_likeness } else { 0 }
}

// In the counting key departments.dept_id, dept stands for department, and not for deposit.
fn NamePair.stands_for(self, short: Str, word: Str) -> Bool {
  if not is_abbreviation(short, word) { return false }

  own = @ours.collection_stems.last() else return true
  if @is_counting_key and is_abbreviation(short, own) { word == own } else { true }
}
