// What a field's tally looks like if its values are a flag, or numbers with no gap.

part of shapes

spec fn values_of(dataset: Dataset, tally: Tally, at: Int) -> List<Text> {
  entry = tally.entries.get(at) else return []
  dataset.decoded(entry.code, 1)
}

proof fn a_flag_has_two_entries(dataset: Dataset, tally: Tally, place: Place) {
  require is_field(dataset, tally, place),
    small_numbers.is_flag(values_at(dataset.collections, place))
  claim tally.entries.size <= 2

  if tally.entries.size > 2 {
    rows = values_at(dataset.collections, place)
    (a, b, c) =
      (values_of(dataset, tally, 0), values_of(dataset, tally, 1), values_of(dataset, tally, 2))
    prove rows.has(a) and rows.has(b) and rows.has(c)
  }
}

proof fn each_row_has_an_entry(dataset: Dataset, tally: Tally, place: Place) {
  require is_field(dataset, tally, place),
    values_at(dataset.collections, place).all_distinct(values => values)
  claim tally.rows <= tally.entries.size

  pigeonhole(
    values_at(dataset.collections, place),
    values => values,
    tally.entries.map(entry => dataset.decoded(entry.code, 1)),
  )
}

// Where there's no gap, a number is at most one more than the one before it.
proof fn entries_count_up(dataset: Dataset, tally: Tally, place: Place, first: Int, last: Int) {
  require is_field(dataset, tally, place), has_no_gap(values_at(dataset.collections, place))
  require 0 <= first <= last < tally.entries.size
  claim number_in(values_of(dataset, tally, last)) - number_in(values_of(dataset, tally, first))
    <= last - first
  decreases last - first

  if first < last {
    entries_count_up(dataset, tally, place, first, last - 1)
    rows = values_at(dataset.collections, place)
    (before, after) = (values_of(dataset, tally, last - 1), values_of(dataset, tally, last))
    prove rows.has(before) and rows.has(after)

    // The entries are in the order of their numbers, so no row's is between these two.
    prove every at, entry in tally.entries {
      number = number_in(dataset.decoded(entry.code, 1))
      number <= number_in(before) or number >= number_in(after)
    } by {
      prove rows.has(dataset.decoded(entry.code, 1))
      if at < last {
        codes_rise_with_numbers(dataset, entry.code, tally.entries[last - 1].code)
      } else {
        codes_rise_with_numbers(dataset, tally.entries[last].code, entry.code)
      }
    }
  }
}
