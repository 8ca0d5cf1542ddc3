// How a field's values lie among a key's: how many are there, where they are, and what they look
// like.

part proofs/counting

import ./dataset { Dataset, codes_rise_with_numbers }
import ./numerals { whole_number }
import ./percent { Percent, share }
import ./records { Place, values_at }
import ./scoring { Shape }
import ./small_numbers { has_no_gap, is_number, number_in }
import ./sweep { Entry, Match, Tally }

const band_count = 10
pub const nearly_all = 90

// Ratings, months and days of the month are runs of at most this many numbers.
pub const longest_small_run = 31

// A survey may have 997, 998 and 999, for three kinds of missing answer.
const most_strays = 3

// There are only this many texts of at most one byte: the empty one, and each ASCII character.
const possible_letters = 129

const flag_words: List<Text> = ["", "true", "false", "yes", "no", "on", "off"]

pub data Overlap {
  // How many distinct values are in both, and how many of the field's rows have them.
  found: Size,
  found_rows: Size,
  // The shares of the field's rows, and of its distinct values, that are in the key.
  row_share: Percent,
  value_share: Percent,
  coverage: Percent,
  spread: Percent,
}

// `matches` are the values that the two share, and there has to be one.
pub fn Overlap.of(field: Tally, key: Tally, matches: [Match]) -> Overlap {
  require not matches.is_empty()
  claim result.found_rows == field.rows_of(matches)

  found_rows = matches.sum(found => Int(field.entries[found.in_field].rows))
  Overlap {
    found: matches.size,
    found_rows,
    row_share: share(found_rows, field.rows),
    value_share: share(matches.size, field.entries.size),
    coverage: share(matches.size, key.entries.size),
    spread: spread_of(matches, key.entries.size),
  }
}

// Either share will do. One placeholder such as 0 can fill most rows of a real link, and rare typos
// can be most of its distinct values.
pub fn Overlap.fits(self, min_containment: Percent) -> Bool {
  max(@row_share, @value_share) >= min_containment
}

pub fn Overlap.containment(self) -> Percent { (@row_share + @value_share) / 2 }

// Cuts the sorted key into bands, and gives each band credit for up to its fair part of the
// matches. Real references fall all over a key, while small numbers crowd into its first band.
pub fn spread_of(matches: [Match], key_size: Size) -> Percent {
  bands = min(band_count, key_size)
  var credit = 0
  for band in 0..bands {
    start = band * key_size / bands
    end = (band + 1) * key_size / bands
    found = matches.partition_point(each => each.in_key < end)
      - matches.partition_point(each => each.in_key < start)

    credit += min(found * key_size, (end - start) * matches.size)
  }

  share(credit, key_size * matches.size)
}

// Judges a single field by the values that it shares with a key.
pub fn shape_of(dataset: Dataset, field: Tally, matches: [Match], overlap: Overlap) -> Shape {
  claim every place: Place {
    if is_field(dataset, field, place)
        and small_numbers.is_flag(values_at(dataset.collections, place)) {
      result == :flag
    }
  } by {
    a_flag_has_two_entries(dataset, field, place)
  }

  if field.entries.size <= 2 and field.entries.all(entry => is_flag(dataset.text_of(entry.code))) {
    return :flag
  }

  count = number_count(dataset, field, matches)
  if 2 * count > matches.size {
    return shape_of_numbers(dataset, field, matches[..count], overlap)
  }

  shape_of_texts(dataset, field, matches[count..])
}

// Numbers sort first, so if the first match isn't one, none is.
fn number_count(dataset: Dataset, field: Tally, matches: [Match]) -> Size {
  if whole_number(matched_text(dataset, field, matches[0])) is none { return 0 }
  matches.partition_point(found => whole_number(matched_text(dataset, field, found)) is not none)
}

// Single letters, such as grades, can be in a key by accident.
fn shape_of_texts(dataset: Dataset, field: Tally, texts: [Match]) -> Shape {
  if texts.size > 2 * possible_letters { return :distinctive }

  longer = texts.count(found => matched_text(dataset, field, found).size > 1)
  if 2 * longer > texts.size { :distinctive } else { :ordinary }
}

fn shape_of_numbers(dataset: Dataset, field: Tally, numbers: [Match], overlap: Overlap) -> Shape {
  usual = without_strays(numbers, found => whole_number(matched_text(dataset, field, found)))

  // If most numbers in a wide range aren't in the key, the field didn't hit it by luck.
  if span_of(dataset, field, numbers) > 100
      and is_key_sparse(dataset, field, numbers)
      and is_key_sparse(dataset, field, usual) {
    return :distinctive
  }

  (count, span) = (usual.size, span_of(dataset, field, usual))

  // A collection's own ids never repeat, though deleted rows leave gaps in them.
  if field.rows == field.entries.size and span <= 2 * count { return :counter }

  // An unbroken run is a counter, unless it's long and ends just where the key does.
  is_run = nearly_all * span <= 100 * count
  is_whole_key = min(overlap.coverage, overlap.value_share) >= nearly_all
  if is_run and (count <= longest_small_run or not is_whole_key) { :counter } else { :ordinary }
}

fn span_of(dataset: Dataset, field: Tally, numbers: [Match]) -> i128 {
  (lowest, highest) = (numbers[0], numbers[numbers.size - 1])
  matched_number(dataset, field, highest) - matched_number(dataset, field, lowest) + 1
}

fn is_key_sparse(dataset: Dataset, field: Tally, numbers: [Match]) -> Bool {
  span_of(dataset, field, numbers) >= 4 * (numbers[numbers.size - 1].in_key - numbers[0].in_key + 1)
}

// Leaves out a few sorted values, such as 9999 or NA, that are far from the numbers of the rest. If
// there are more than a few, it leaves out none.
fn without_strays<T>(values: [T], number_of: pure fn(T) -> Int?) -> [T] {
  // This is as far as a counter that fills half its range could reach. A long one may be anywhere,
  // but a few large numbers can be close by chance, so a short one has to be near zero.
  var center: i128 = 0, reach = max(2 * values.size, longest_small_run)
  if values.size > longest_small_run {
    center = number_of(values[values.size / 2]) else return values
    reach = values.size
  }

  start = values.partition_point(value => number_of(value) is some(n) and n < center - reach)
  end = values.partition_point(value => number_of(value) is some(n) and n <= center + reach)
  strays = values.size - (end - start)
  if strays <= most_strays and strays < end - start { values[start..end] } else { values }
}

// Returns true if the shared values look like ratings or months. They may have gaps, where the key
// lacks one or no row has it, and a few strays, either of which can make them look ordinary.
pub fn is_short_run(dataset: Dataset, field: Tally, matches: [Match]) -> Bool {
  claim every place: Place {
    if is_field(dataset, field, place)
        and small_numbers.is_short_counter(values_at(dataset.collections, place))
        and not matches.is_empty()
        and matches[0].in_field <= matches[matches.size - 1].in_field < field.entries.size {
      result
    }
  } by {
    entries_count_up(dataset, field, place, matches[0].in_field, matches[matches.size - 1].in_field)
  }

  usual = without_strays(matches, found => whole_number(matched_text(dataset, field, found)))
  fills_short_range(dataset, field, matches) or fills_short_range(dataset, field, usual)
}

fn fills_short_range(dataset: Dataset, field: Tally, matches: [Match]) -> Bool {
  (first, last) = (matches[0], matches[matches.size - 1])
  lowest = whole_number(matched_text(dataset, field, first)) else return false
  highest = whole_number(matched_text(dataset, field, last)) else return false
  span = i128(highest) - lowest + 1
  span <= longest_small_run and span <= 2 * (last.in_field - first.in_field + 1)
}

// Returns true if a key's values look like row numbers. They may have gaps where rows were deleted,
// and a few repeats or strays, which can make the values that it shares with another look ordinary.
pub fn counts_rows(dataset: Dataset, key: Tally) -> Bool {
  claim every place: Place {
    if is_field(dataset, key, place)
        and key.rows > 0
        and small_numbers.are_row_numbers(values_at(dataset.collections, place)) {
      result
    }
  } by {
    each_row_has_an_entry(dataset, key, place)
    entries_count_up(dataset, key, place, 0, key.entries.size - 1)
  }

  if key.entries.is_empty() { return false }

  usual = without_strays(key.entries, entry => whole_number(dataset.text_of(entry.code)))
  is_numbering(dataset, key.entries, key.rows)
    or is_numbering(dataset, usual, usual.sum(entry => Int(entry.rows)))
}

fn is_numbering(dataset: Dataset, entries: [Entry], rows: Int) -> Bool {
  // Numbers sort first, so if the last value is one, they all are.
  lowest = whole_number(dataset.text_of(entries[0].code)) else return false
  highest = whole_number(dataset.text_of(entries[entries.size - 1].code)) else return false
  span = i128(highest) - lowest + 1
  span <= 2 * entries.size and entries.size >= rows * nearly_all / 100
}

fn is_flag(text: Str) -> Bool {
  claim if small_numbers.is_flag_value([text]) { result }

  text.size == 1 or flag_words.has(text.lower_ascii()) or whole_number(text) is some(-1..=9)
}

fn matched_text(dataset: Dataset, field: Tally, found: Match) -> Str {
  dataset.text_of(field.entries[found.in_field].code)
}

fn matched_number(dataset: Dataset, field: Tally, found: Match) -> i128 {
  whole_number(matched_text(dataset, field, found)) else panic("numbers sort before other texts")
}

pub spec fn is_field(dataset: Dataset, tally: Tally, place: Place) -> Bool {
  place.fields.size == 1 and dataset.is_tally_of(tally, place)
}
