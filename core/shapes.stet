// Judges what a field looks like against one key: a flag, a counter, ordinary or distinctive.

part proofs/counting

import ./dataset { Dataset, codes_rise_with_numbers }
import ./names { Name, NamePair }
import ./numerals { whole_number }
import ./overlap { Overlap }
import ./percent { Percent }
import ./records { Place, values_at }
import ./scoring { Clue, Shape, least_hint }
import ./small_numbers { has_no_gap, is_number, number_in }
import ./sweep { Entry, Match, Tally }

pub const nearly_all = 90

// Ratings, months and days of the month are runs of at most this many numbers.
pub const longest_small_run = 31

// A key is sparse where a range has at least this many numbers for each one that's in the key.
const least_sparseness = 4

// Within a range of up to this many numbers, a field can hit even a sparse key by luck.
const widest_lucky_span = 100

// A survey may have 997, 998 and 999, for three kinds of missing answer.
const most_strays = 3

// There are only this many texts of at most one byte: the empty one, and each ASCII character.
const possible_letters = 129

const flag_words: List<Text> = ["", "true", "false", "yes", "no", "on", "off"]

// `is_own_numbering` says that the field is a key itself, that it's a flag or a counter, and that
// its name doesn't suggest the other key's collection.
pub data Judgment { clue: Clue, is_own_numbering: Bool }

// The values and the name are judged together, since each depends on the other: a counting key's
// name is read more strictly, and it takes less to be a counter if the name gives no hint.
pub fn judge(
  dataset: Dataset,
  field: Tally,
  matches: [Match],
  overlap: Overlap,
  name: Name,
  key_name: Name,
) -> Judgment {
  by_values = shape_of_values(dataset, field, matches, overlap)
  is_counting_key = name.is_key and (by_values is :flag | :counter or counts_rows(dataset, field))
  naming = NamePair { ours: name, key: key_name, is_counting_key }

  // Any two collections' row numbers fit each other, and they're often named alike too.
  is_own_numbering = is_counting_key and not naming.suggests_collection()
  name_similarity: Percent = if is_own_numbering { 0 } else { naming.similarity() }

  is_counter = by_values != :flag
    and (is_own_numbering or name_similarity < least_hint and is_short_run(dataset, field, matches))
  shape: Shape = if is_counter { :counter } else { by_values }
  Judgment { clue: Clue { name_similarity, shape }, is_own_numbering }
}

// What the values that a field shares with a key look like, whatever its name is.
fn shape_of_values(dataset: Dataset, field: Tally, matches: [Match], overlap: Overlap) -> Shape {
  claim every place: Place {
    if is_field(dataset, field, place)
        and small_numbers.is_flag(values_at(dataset.collections, place)) {
      result == :flag
    }
  } by {
    a_flag_has_two_entries(dataset, field, place)
  }

  if field.entries.size <= 2
      and field.entries.all(entry => is_flag_text(dataset.text_of(entry.code))) {
    return :flag
  }

  count = number_count(dataset, field, matches)
  if 2 * count > matches.size {
    return shape_of_numbers(dataset, field, matches[..count], overlap)
  }

  shape_of_texts(dataset, field, matches[count..])
}

// Numbers sort first, so if the first match isn't one, none is.
fn number_count(dataset: Dataset, field: Tally, matches: [Match]) -> Size {
  if whole_number(matched_text(dataset, field, matches[0])) is none { return 0 }
  matches.partition_point(found => whole_number(matched_text(dataset, field, found)) is not none)
}

// Single letters, such as grades, can be in a key by accident.
fn shape_of_texts(dataset: Dataset, field: Tally, texts: [Match]) -> Shape {
  // Letters can't be half of this many texts, so there's no need to spend time counting them.
  if texts.size > 2 * possible_letters { return :distinctive }

  longer = texts.count(found => matched_text(dataset, field, found).size > 1)
  if 2 * longer > texts.size { :distinctive } else { :ordinary }
}

fn shape_of_numbers(dataset: Dataset, field: Tally, numbers: [Match], overlap: Overlap) -> Shape {
  usual = without_strays(numbers, found => whole_number(matched_text(dataset, field, found)))

  // If most numbers in a wide range aren't in the key, the field didn't hit it by luck.
  if span_of(dataset, field, numbers) > widest_lucky_span
      and is_key_sparse(dataset, field, numbers)
      and is_key_sparse(dataset, field, usual) {
    return :distinctive
  }

  (count, span) = (usual.size, span_of(dataset, field, usual))

  // A collection's own ids never repeat, though deleted rows leave gaps in them.
  if field.rows == field.entries.size and fills_half(count, span) { return :counter }

  // An unbroken run is a counter, unless it's long and ends just where the key does.
  is_run = nearly_all * span <= 100 * count
  is_whole_key = min(overlap.coverage, overlap.value_share) >= nearly_all
  if is_run and (count <= longest_small_run or not is_whole_key) { :counter } else { :ordinary }
}

fn span_of(dataset: Dataset, field: Tally, numbers: [Match]) -> i128 {
  (lowest, highest) = (numbers[0], numbers[numbers.size - 1])
  matched_number(dataset, field, highest) - matched_number(dataset, field, lowest) + 1
}

// `span` is how many whole numbers there are from the lowest of the values to the highest.
fn fills_half(count: Int, span: i128) -> Bool { span <= 2 * count }

fn is_key_sparse(dataset: Dataset, field: Tally, numbers: [Match]) -> Bool {
  in_key = numbers[numbers.size - 1].in_key - numbers[0].in_key + 1
  span_of(dataset, field, numbers) >= least_sparseness * in_key
}

// Leaves out a few sorted values, such as 9999 or NA, that are far from the numbers of the rest. If
// there are more than a few, it leaves out none.
fn without_strays<T>(values: [T], number_of: pure fn(T) -> Int?) -> [T] {
  // This is as far as a counter that fills half its range could reach. A long one may be anywhere,
  // but a few large numbers can be close by chance, so a short one has to be near zero.
  var center: i128 = 0, reach = max(2 * values.size, longest_small_run)
  if values.size > longest_small_run {
    center = number_of(values[values.size / 2]) else return values
    reach = values.size
  }

  start = values.partition_point(value => number_of(value) is some(n) and n < center - reach)
  end = values.partition_point(value => number_of(value) is some(n) and n <= center + reach)
  strays = values.size - (end - start)
  if strays <= most_strays and strays < end - start { values[start..end] } else { values }
}

// Returns true if the shared values look like ratings or months. They may have gaps, where the key
// lacks one or no row has it, and a few strays, either of which can make them look ordinary.
fn is_short_run(dataset: Dataset, field: Tally, matches: [Match]) -> Bool {
  claim every place: Place {
    if is_field(dataset, field, place)
        and small_numbers.is_short_counter(values_at(dataset.collections, place))
        and not matches.is_empty()
        and matches[0].in_field <= matches[matches.size - 1].in_field < field.entries.size {
      result
    }
  } by {
    entries_count_up(dataset, field, place, matches[0].in_field, matches[matches.size - 1].in_field)
  }

  usual = without_strays(matches, found => whole_number(matched_text(dataset, field, found)))
  fills_short_range(dataset, field, matches) or fills_short_range(dataset, field, usual)
}

fn fills_short_range(dataset: Dataset, field: Tally, matches: [Match]) -> Bool {
  (first, last) = (matches[0], matches[matches.size - 1])
  lowest = whole_number(matched_text(dataset, field, first)) else return false
  highest = whole_number(matched_text(dataset, field, last)) else return false
  span = i128(highest) - lowest + 1
  span <= longest_small_run and fills_half(last.in_field - first.in_field + 1, span)
}

// Returns true if a key's values look like row numbers. They may have gaps where rows were deleted,
// and a few repeats or strays, which can make the values that it shares with another look ordinary.
fn counts_rows(dataset: Dataset, key: Tally) -> Bool {
  claim every place: Place {
    if is_field(dataset, key, place)
        and key.rows > 0
        and small_numbers.are_row_numbers(values_at(dataset.collections, place)) {
      result
    }
  } by {
    each_row_has_an_entry(dataset, key, place)
    entries_count_up(dataset, key, place, 0, key.entries.size - 1)
  }

  if key.entries.is_empty() { return false }

  usual = without_strays(key.entries, entry => whole_number(dataset.text_of(entry.code)))
  is_numbering(dataset, key.entries, key.rows)
    or is_numbering(dataset, usual, usual.sum(entry => Int(entry.rows)))
}

fn is_numbering(dataset: Dataset, entries: [Entry], rows: Int) -> Bool {
  // Numbers sort first, so if the last value is one, they all are.
  lowest = whole_number(dataset.text_of(entries[0].code)) else return false
  highest = whole_number(dataset.text_of(entries[entries.size - 1].code)) else return false
  span = i128(highest) - lowest + 1
  fills_half(entries.size, span) and entries.size >= rows * nearly_all / 100
}

fn is_flag_text(text: Str) -> Bool {
  claim if small_numbers.is_flag_value([text]) { result }

  text.size == 1 or flag_words.has(text.lower_ascii()) or whole_number(text) is some(-1..=9)
}

fn matched_text(dataset: Dataset, field: Tally, found: Match) -> Str {
  dataset.text_of(field.entries[found.in_field].code)
}

fn matched_number(dataset: Dataset, field: Tally, found: Match) -> i128 {
  whole_number(matched_text(dataset, field, found)) else panic("numbers sort before other texts")
}

pub spec fn is_field(dataset: Dataset, tally: Tally, place: Place) -> Bool {
  place.fields.size == 1 and dataset.is_tally_of(tally, place)
}
