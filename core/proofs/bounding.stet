// Why a pair that's ruled out couldn't have met the options.

part of search

spec fn is_pair_for(dataset: Dataset, first: Half, second: Half, key: PairKey) -> Bool {
  key.is_of(dataset)
    and first.is_of(dataset, key.first)
    and second.is_of(dataset, key.second)
    and first.field.place.collection == second.field.place.collection
}

// The pair's overlap with the key is in no way better than `best`.
spec fn is_no_better(pair: Tally, key: Tally, best: Overlap) -> Bool {
  best.found >= key.entries.size
    and best.coverage == 100
    and best.spread == 100
    and is_share_within(pair.rows_in(key), pair.rows, best.row_share)
    and is_share_within(
      pair.entries.count(entry => key.has(entry.code)),
      pair.entries.size,
      best.value_share,
    )
}

spec fn is_share_within(part: Int, whole: Int, most: Int) -> Bool {
  whole <= 0 or 100 * part / whole <= most
}

// The key lacks at least this many of the source's distinct pairs.
spec fn has_orphans(dataset: Dataset, source: Place, key: PairKey, orphans: Int) -> Bool {
  (orphans == 0 or not is_contained(dataset.collections, source, key.place)) and every pair: Tally {
    if dataset.is_tally_of(pair, source) {
      orphans <= pair.entries.count(entry => not key.tally.has(entry.code))
    }
  }
}

proof fn a_sample_shows_orphans(dataset: Dataset, source: Place, key: PairKey, sample: Tally) {
  require source.fields.size == 2, key.is_tally_in(dataset)
  require every entry in sample.entries { dataset.is_code_at(entry.code, source) }

  spec missing = sample.entries.filter(entry => not key.tally.has(entry.code))
  claim has_orphans(dataset, source, key, missing.size)

  prove every pair: Tally {
    if dataset.is_tally_of(pair, source) {
      missing.size <= pair.entries.count(entry => not key.tally.has(entry.code))
    }
  } by {
    orphans = pair.entries.filter(entry => not key.tally.has(entry.code))
    prove every entry in missing { pair.has(entry.code) }
    pigeonhole(missing, entry => entry.code, orphans.map(entry => entry.code))
  }

  if missing.size > 0 {
    values = dataset.decoded(missing[0].code, 2)
    prove values_at(dataset.collections, source).has(values)
    prove not values_at(dataset.collections, key.place).has(values)
  }
}

// An exact link has no orphans to rule it out. Any other is no better than its best.
proof fn too_many_orphans(
  dataset: Dataset,
  first: Half,
  second: Half,
  key: PairKey,
  orphans: Size,
  options: Options,
) {
  spec source = pair_of(first.field, second.field)

  require is_pair_for(dataset, first, second, key), has_orphans(dataset, source, key, orphans)
  require not key.could_meet_options(first, second, orphans, options)

  claim not qualifies_alone(dataset, source, key.place, options)

  // The pair's evidence is that of `weigh_pair`, which claims that it's no better than the best.
  a_pair_is_weighed_as_one(dataset, first, second, key, options.min_containment)
  if evidence_for(dataset, source, key.place, options.min_containment) is some(evidence) {
    prove weigh_pair(dataset, first, second, key, options.min_containment) == evidence
    pair = dataset.tally_at(joined(first.field, second.field))
    best = key.best_overlap(first, second, orphans)
    no_pair_beats_its_best(dataset, first, second, key, orphans, pair, best)
  }
}

proof fn no_pair_beats_its_best(
  dataset: Dataset,
  first: Half,
  second: Half,
  key: PairKey,
  orphans: Size,
  pair: Tally,
  best: Overlap,
) {
  spec source = pair_of(first.field, second.field)

  require is_pair_for(dataset, first, second, key), dataset.is_tally_of(pair, source)
  require orphans <= pair.entries.count(entry => not key.tally.has(entry.code))

  require key.best_overlap(first, second, orphans) == best

  claim is_no_better(pair, key.tally, best)

  prove first.field.place == source.part(0) and key.first.place == key.place.part(0)
  prove second.field.place == source.part(1) and key.second.place == key.place.part(1)
  prove key.is_tally_in(dataset)
  tallies_count_found_rows(dataset, source, pair, key.place, key.tally)
  tallies_count_found_rows(
    dataset,
    source.part(0),
    first.field.tally,
    key.place.part(0),
    key.first.tally,
  )
  tallies_count_found_rows(
    dataset,
    source.part(1),
    second.field.tally,
    key.place.part(1),
    key.second.tally,
  )
  a_found_pair_has_found_halves(dataset.collections, source, key.place, 0)
  a_found_pair_has_found_halves(dataset.collections, source, key.place, 1)
  only_nulls_leave_a_pair_out(dataset.collections, source)

  fewest_rows = first.field.tally.rows - second.field.nulls
  prove pair.rows_in(key.tally) <= best.found_rows and fewest_rows <= pair.rows
  shares_are_bounded(pair.rows_in(key.tally), pair.rows, best.found_rows, orphans, fewest_rows)

  found = pair.entries.filter(entry => key.tally.has(entry.code))
  pigeonhole(found, entry => entry.code, key.tally.entries.map(entry => entry.code))
  shares_are_bounded(found.size, pair.entries.size, best.found, orphans, 0)
}

// A share is highest if its part is as large as it can be, and the rest as small.
proof fn shares_are_bounded(part: Int, whole: Int, most: Int, missing: Int, fewest: Int) {
  require 0 <= part <= most, 0 <= missing <= whole - part, fewest <= whole
  claim is_share_within(part, whole, 100)
  claim if max(fewest, most + missing) > 0 {
    is_share_within(part, whole, 100 * most / max(fewest, most + missing))
  }
}

// How many of the source's rows are in the target.
spec fn found_rows(collections: [Collection], source: Place, target: Place) -> Int {
  values_at(collections, source).count(values => values_at(collections, target).has(values))
}

proof fn tallies_count_found_rows(
  dataset: Dataset,
  source: Place,
  field: Tally,
  target: Place,
  key: Tally,
) {
  require dataset.is_tally_of(field, source), dataset.is_tally_of(key, target)
  require source.fields.size == target.fields.size, 1 <= source.fields.size <= 2
  claim field.rows_in(key) == found_rows(dataset.collections, source, target)
  claim field.entries.count(entry => not key.has(entry.code)) <= field.rows - field.rows_in(key)

  (rows, width) = (values_at(dataset.collections, source), source.fields.size)
  keys = values_at(dataset.collections, target)

  entries_count_found_rows(dataset, field.entries, key, rows, keys, width)

  missing = field.entries.filter(entry => not key.has(entry.code))
  pigeonhole(
    missing,
    entry => dataset.decoded(entry.code, width),
    rows.filter(values => not keys.has(values)),
  )
}

proof fn entries_count_found_rows(
  dataset: Dataset,
  entries: [Entry],
  key: Tally,
  rows: [List<Text>],
  keys: [List<Text>],
  width: Int,
) {
  require entries.all_distinct(entry => dataset.decoded(entry.code, width))
  require every entry in entries {
    values = dataset.decoded(entry.code, width)
    entry.rows == rows.count_of(values) and key.has(entry.code) == keys.has(values)
  }

  claim sweep.rows_among(entries, key) == rows.count(values => {
    keys.has(values) and any entry in entries { dataset.decoded(entry.code, width) == values }
  })

  decreases entries.size

  if entries.size > 0 {
    entries_count_found_rows(dataset, entries[..entries.size - 1], key, rows, keys, width)
  }
}

proof fn a_found_pair_has_found_halves(
  collections: [Collection],
  source: Place,
  target: Place,
  at: Int,
) {
  require source.fields.size == 2, target.fields.size == 2, 0 <= at < 2
  claim found_rows(collections, source, target)
    <= found_rows(collections, source.part(at), target.part(at))

  index = collections.find_where(each => each.name == source.collection) else return
  collection = collections[index]
  (pairs, halves) = (values_at(collections, target), values_at(collections, target.part(at)))
  found_rows_have_found_halves(collection, collection.rows, source, at, pairs, halves)
}

proof fn found_rows_have_found_halves(
  collection: Collection,
  rows: [Row],
  source: Place,
  at: Int,
  pairs: [List<Text>],
  halves: [List<Text>],
) {
  require source.fields.size == 2, 0 <= at < 2
  require every values in pairs { values.size == 2 and halves.has([values[at]]) }
  claim values_among(collection, rows, source).count(values => pairs.has(values))
    <= values_among(collection, rows, source.part(at)).count(values => halves.has(values))
  decreases rows.size

  if rows.size > 0 {
    found_rows_have_found_halves(collection, rows[..rows.size - 1], source, at, pairs, halves)
  }
}

spec fn values_among(collection: Collection, rows: [Row], place: Place) -> [List<Text>] {
  rows.filter_map(row => collection.values_in(row, place.fields))
}

proof fn only_nulls_leave_a_pair_out(collections: [Collection], pair: Place) {
  require pair.fields.size == 2
  claim values_at(collections, pair.part(0)).size + values_at(collections, pair.part(1)).size
    <= values_at(collections, pair).size + row_count(collections, pair.collection)

  index = collections.find_where(each => each.name == pair.collection) else return
  collection = collections[index]
  rows_with_both_halves_have_the_pair(collection, collection.rows, pair)
}

proof fn rows_with_both_halves_have_the_pair(collection: Collection, rows: [Row], pair: Place) {
  require pair.fields.size == 2
  claim values_among(collection, rows, pair.part(0)).size
      + values_among(collection, rows, pair.part(1)).size
    <= values_among(collection, rows, pair).size + rows.size
  decreases rows.size

  if rows.size > 0 {
    rows_with_both_halves_have_the_pair(collection, rows[..rows.size - 1], pair)
  }
}
