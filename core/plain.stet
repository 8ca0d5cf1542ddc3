// What the search has to find, said of one link at a time, for its claims.

part of search

// Weighs a link by itself, with none of the search's loops and shortcuts. It's none if the two have
// no value in common, or less than `min_containment`.
pub spec fn evidence_for(
  dataset: Dataset,
  source: Place,
  target: Place,
  min_containment: Percent,
) -> Evidence? {
  opaque

  if source.fields.size != target.fields.size { return none }

  first = try Field.at(dataset, source.collection, try source.fields.get(0))
  first_key = try Field.at(dataset, target.collection, target.fields[0])
  if source.fields.size == 1 {
    return weigh_single(dataset, first, first_key, min_containment)
  }

  second = try Field.at(dataset, source.collection, source.fields[1])
  second_key = try Field.at(dataset, target.collection, target.fields[1])
  if not (PairKey.of(dataset, first_key, second_key) returns _) { return none }

  weigh_pair(
    dataset,
    Half { field: first, comparison: try compare(dataset, first, first_key) },
    Half { field: second, comparison: try compare(dataset, second, second_key) },
    PairKey.of(dataset, first_key, second_key),
    min_containment,
  )
}

// The source is a field or a pair, and the target is a declared key of the same size.
pub spec fn could_link(collections: [Collection], source: Place, target: Place) -> Bool {
  is_place_in(collections, source)
    and is_key_in(collections, target)
    and source.fields.size == target.fields.size
    and source != target
}

// The source has a value, and the target has all its values.
pub spec fn is_contained(collections: [Collection], source: Place, target: Place) -> Bool {
  not values_at(collections, source).is_empty() and has_no_orphan(collections, source, target)
}

// The two fit each other, and the link the other way is weighed higher.
pub spec fn is_outweighed(
  dataset: Dataset,
  source: Place,
  target: Place,
  min_containment: Percent,
) -> Bool {
  ours = evidence_for(dataset, source, target, min_containment) else return false
  any from: Place {
    any to: Place {
      could_link(dataset.collections, from, to)
        and is_same_link(from, to, target, source)
        and evidence_for(dataset, from, to, min_containment) is some(theirs)
        and theirs.score() > ours.score()
    }
  }
}

spec fn is_same_link(
  source: Place,
  target: Place,
  other_source: Place,
  other_target: Place,
) -> Bool {
  source.collection == other_source.collection
    and target.collection == other_target.collection
    and (source.fields == other_source.fields and target.fields == other_target.fields
      or source.fields == other_source.fields.reversed()
        and target.fields == other_target.fields.reversed())
}

// The link meets the options, with its score halved if it's outweighed.
pub spec fn is_due(dataset: Dataset, source: Place, target: Place, options: Options) -> Bool {
  if not could_link(dataset.collections, source, target) { return false }

  evidence = evidence_for(dataset, source, target, options.min_containment) else return false
  is_backward = is_outweighed(dataset, source, target, options.min_containment)
  Evidence { ..evidence, is_backward }.score() >= options.min_score
}

// The link meets the options, before its direction is looked at.
spec fn is_enough(dataset: Dataset, source: Place, target: Place, options: Options) -> Bool {
  opaque

  could_link(dataset.collections, source, target)
    and (options.min_score == 0 and is_contained(dataset.collections, source, target)
      or evidence_for(dataset, source, target, options.min_containment) is some(evidence)
        and evidence.score() >= options.min_score)
}

spec fn has_link(found: [Candidate], source: Place, target: Place) -> Bool {
  any candidate in found { candidate.source == source and candidate.target == target }
}

// Every link from these fields to the target is found, if it's enough.
spec fn has_links_from(
  dataset: Dataset,
  fields: [Field],
  target: Place,
  options: Options,
  found: [Candidate],
) -> Bool {
  every source: Place {
    if is_among(fields, source) and is_enough(dataset, source, target, options) {
      has_link(found, source, target)
    }
  }
}

spec fn has_links_to(
  dataset: Dataset,
  target: Place,
  options: Options,
  found: [Candidate],
) -> Bool {
  every source: Place {
    if is_enough(dataset, source, target, options) { has_link(found, source, target) }
  }
}

spec fn has_pairs(
  dataset: Dataset,
  first: Half,
  seconds: [Half],
  target: Place,
  options: Options,
  found: [Candidate],
) -> Bool {
  every second in seconds {
    source = pair_of(first.field, second.field)
    if is_enough(dataset, source, target, options) { has_link(found, source, target) }
  }
}

spec fn is_among(fields: [Field], source: Place) -> Bool {
  any first in fields {
    first.place == source or any second in fields { pair_of(first, second) == source }
  }
}

spec fn pair_of(first: Field, second: Field) -> Place {
  Place {
    collection: first.place.collection,
    fields: [first.place.fields.get(0) else "", second.place.fields.get(0) else ""],
  }
}

spec fn is_fit(dataset: Dataset, candidate: Candidate, options: Options) -> Bool {
  opaque

  could_link(dataset.collections, candidate.source, candidate.target)
    and not candidate.evidence.is_backward
    and evidence_for(dataset, candidate.source, candidate.target, options.min_containment)
      == candidate.evidence
}

spec fn Field.is_of(self, dataset: Dataset) -> Bool {
  @place.fields is [name] and Field.at(dataset, @place.collection, name) == self
}

spec fn PairKey.is_tally_in(self, dataset: Dataset) -> Bool {
  @place.fields.size == 2 and dataset.is_tally_of(@tally, @place)
}

spec fn PairKey.is_of(self, dataset: Dataset) -> Bool {
  @first.is_of(dataset)
    and @second.is_of(dataset)
    and @first.place.collection == @second.place.collection
    and PairKey.of(dataset, @first, @second) returns _
    and identical(PairKey.of(dataset, @first, @second), self)
}

spec fn are_fields_of(dataset: Dataset, collection: Collection, fields: [Field]) -> Bool {
  fields.size == collection.fields.size and every at, field in fields {
    field.is_of(dataset)
      and field.place.collection == collection.name
      and field.place.fields == [collection.fields[at]]
  }
}

spec fn are_tables_of(dataset: Dataset, tables: [List<Field>]) -> Bool {
  tables.size == dataset.collections.size
    and every at, fields in tables { are_fields_of(dataset, dataset.collections[at], fields) }
}

spec fn Half.is_of(self, dataset: Dataset, key_field: Field) -> Bool {
  @field.is_of(dataset) and compare(dataset, @field, key_field) == @comparison
}

spec fn is_table_of(dataset: Dataset, fields: [Field]) -> Bool {
  any collection in dataset.collections { are_fields_of(dataset, collection, fields) }
}

spec fn are_together(dataset: Dataset, first: Field, second: Field) -> Bool {
  any collection in dataset.collections {
    every field in [first, second] {
      field.place.collection == collection.name and collection.has_place(field.place.fields)
    }
  }
}

proof fn every_place_is_in_a_table(dataset: Dataset, tables: [List<Field>], source: Place) {
  require are_tables_of(dataset, tables), is_place_in(dataset.collections, source)
  claim any fields in tables { is_among(fields, source) }

  prove every at, collection in dataset.collections {
    if collection.name == source.collection and collection.has_place(source.fields) {
      is_among(tables[at], source)
    }
  } by {
    first = tables[at][collection.fields.find(source.fields[0]) else 0]
    last = tables[at][collection.fields.find(source.fields[source.fields.size - 1]) else 0]
    prove source == if source.fields.size == 1 { first.place } else { pair_of(first, last) }
  }
}

proof fn a_pair_needs_both_halves(
  dataset: Dataset,
  first: Field,
  second: Field,
  key: PairKey,
  options: Options,
) {
  require key.is_of(dataset), first.is_of(dataset), second.is_of(dataset)
  require first.place.collection == second.place.collection
  claim not is_enough(dataset, first.place, key.place, options)
  claim if is_enough(dataset, pair_of(first, second), key.place, options) {
    share_a_value(first.tally, key.first.tally) and share_a_value(second.tally, key.second.tally)
  }

  source = pair_of(first, second)
  prove first.place == source.part(0) and key.first.place == key.place.part(0)
  prove second.place == source.part(1) and key.second.place == key.place.part(1)
  if is_contained(dataset.collections, source, key.place) {
    halves_share_a_value(dataset, source, key.place, 0, first.tally, key.first.tally)
    halves_share_a_value(dataset, source, key.place, 1, second.tally, key.second.tally)
  }
}

proof fn a_pair_is_weighed_as_one(
  dataset: Dataset,
  first: Half,
  second: Half,
  key: PairKey,
  least: Percent,
) {
  require key.is_of(dataset), first.is_of(dataset, key.first), second.is_of(dataset, key.second)
  require first.field.place.collection == second.field.place.collection
  claim evidence_for(dataset, pair_of(first.field, second.field), key.place, least)
    == weigh_pair(dataset, first, second, key, least)
}

// Returns true if the field's name suggests the collection of the key's field.
spec fn suggests(dataset: Dataset, field: Place, key: Place) -> Bool {
  ours = Field.at(dataset, field.collection, field.fields.get(0) else "") else return false
  theirs = Field.at(dataset, key.collection, key.fields.get(0) else "") else return false
  ours.name.suggests_collection_of(theirs.name)
}

// Its own values and its name don't make the case for one field of a link.
spec fn is_unhinted_small(collections: [Collection], field: Place, clue: Clue) -> Bool {
  rows = values_at(collections, field)
  (is_flag(rows) or is_short_counter(rows)) and clue.name_similarity < 30
}

spec fn is_large_exact_pair(collections: [Collection], source: Place, target: Place) -> Bool {
  source.fields.size == 2
    and values_at(collections, source).size > 31
    and has_no_orphan(collections, source, target)
}

spec fn is_row_number(collections: [Collection], field: Place) -> Bool {
  is_key_in(collections, field) and are_row_numbers(values_at(collections, field))
}

spec fn Comparison.discounts(self, dataset: Dataset, field: Field, key: Field) -> Bool {
  is_small = @clue.shape is :flag | :counter
  (is_small or not is_unhinted_small(dataset.collections, field.place, @clue))
    and if field.name.is_key
        and are_row_numbers(values_at(dataset.collections, field.place))
        and not field.name.suggests_collection_of(key.name) {
          @is_row_number and is_small and @clue.name_similarity == 0
        }
}

// In a pair, a flag or a counter stays one, unless it isn't a row number and the pair is telling.
spec fn Comparison.is_kept_in(self, paired: Clue, is_telling: Bool) -> Bool {
  paired.name_similarity == @clue.name_similarity
    and if @clue.shape is :flag | :counter and (@is_row_number or not is_telling) {
      paired.shape == @clue.shape
    }
}

// Each field whose values are a flag or a short counter has a hint from its name. The exception is
// for a pair that may be avoiding its key's gaps.
pub spec fn has_hints_for_small_numbers(
  collections: [Collection],
  source: Place,
  target: Place,
  clues: [Clue],
) -> Bool {
  opaque

  clues.size == source.fields.size and every at, clue in clues {
    if is_unhinted_small(collections, source.part(at), clue) {
      is_large_exact_pair(collections, source, target)
    }
  }
}

// Each field that's a key by itself, and holds row numbers, suggests the target's collection.
pub spec fn has_names_for_row_numbers(dataset: Dataset, source: Place, target: Place) -> Bool {
  opaque

  every at in 0..source.fields.size {
    if is_row_number(dataset.collections, source.part(at)) {
      suggests(dataset, source.part(at), target.part(at))
    }
  }
}

spec fn discounts_field(
  dataset: Dataset,
  field: Place,
  key: Place,
  clue: Clue,
  is_telling: Bool,
) -> Bool {
  opaque

  clue.shape is :flag | :counter and clue.name_similarity < 30
    or (is_telling or not is_unhinted_small(dataset.collections, field, clue))
      and (not is_row_number(dataset.collections, field) or suggests(dataset, field, key))
}

proof fn comparing_discounts_small_numbers(
  dataset: Dataset,
  field: Field,
  key: Field,
  clue: Clue,
  is_telling: Bool,
) {
  require field.is_of(dataset), key.is_of(dataset)
  require compare(dataset, field, key) is some(comparison)
    and comparison.is_kept_in(clue, is_telling)
  claim discounts_field(dataset, field.place, key.place, clue, is_telling)

  prove suggests(dataset, field.place, key.place) == field.name.suggests_collection_of(key.name)
}

proof fn weighing_discounts_small_numbers(
  dataset: Dataset,
  source: Place,
  target: Place,
  least: Percent,
) {
  require could_link(dataset.collections, source, target)
  claim if evidence_for(dataset, source, target, least) is some(evidence)
      and evidence.score() >= default_min_score {
    has_hints_for_small_numbers(dataset.collections, source, target, evidence.clues)
      and has_names_for_row_numbers(dataset, source, target)
  }

  evidence = evidence_for(dataset, source, target, least) else return
  if source.fields.size == 1 {
    a_single_is_discounted(dataset, source, target, least, evidence)
  } else {
    a_pair_is_discounted(dataset, source, target, least, evidence)
  }

  is_telling = is_large_exact_pair(dataset.collections, source, target)
  prove every at, clue in evidence.clues {
    discounts_field(dataset, source.part(at), target.part(at), clue, is_telling)
  } by {
    cases at == 0
  }
}

proof fn a_single_is_discounted(
  dataset: Dataset,
  source: Place,
  target: Place,
  least: Percent,
  evidence: Evidence,
) {
  require source.fields.size == 1, evidence_for(dataset, source, target, least) == evidence
  claim evidence.clues is [only]
    and discounts_field(dataset, source.part(0), target.part(0), only, is_telling: false)

  field = Field.at(dataset, source.collection, source.fields[0]) else return
  key = Field.at(dataset, target.collection, target.fields[0]) else return
  prove field.place == source.part(0) and key.place == target.part(0)
  comparison = compare(dataset, field, key) else return
  prove evidence.clues == [comparison.clue]
  comparing_discounts_small_numbers(dataset, field, key, comparison.clue, false)
}

proof fn a_pair_is_discounted(
  dataset: Dataset,
  source: Place,
  target: Place,
  least: Percent,
  evidence: Evidence,
) {
  require source.fields.size == 2, evidence_for(dataset, source, target, least) == evidence

  spec is_telling = is_large_exact_pair(dataset.collections, source, target)
  claim evidence.clues is [one, other]
    and discounts_field(dataset, source.part(0), target.part(0), one, is_telling)
    and discounts_field(dataset, source.part(1), target.part(1), other, is_telling)

  first = Field.at(dataset, source.collection, source.fields[0]) else return
  second = Field.at(dataset, source.collection, source.fields[1]) else return
  first_key = Field.at(dataset, target.collection, target.fields[0]) else return
  second_key = Field.at(dataset, target.collection, target.fields[1]) else return
  prove first.place == source.part(0) and first_key.place == target.part(0)
  prove second.place == source.part(1) and second_key.place == target.part(1)
  prove joined(first, second) == source
  key = PairKey.of(dataset, first_key, second_key)
  prove key.is_tally_in(dataset) and key.place == target
  one = compare(dataset, first, first_key) else return
  other = compare(dataset, second, second_key) else return
  prove weigh_pair(
    dataset,
    Half { field: first, comparison: one },
    Half { field: second, comparison: other },
    key,
    least,
  ) == evidence
  prove evidence.clues.size == 2
    and one.is_kept_in(evidence.clues[0], is_telling)
    and other.is_kept_in(evidence.clues[1], is_telling)
  comparing_discounts_small_numbers(dataset, first, first_key, evidence.clues[0], is_telling)
  comparing_discounts_small_numbers(dataset, second, second_key, evidence.clues[1], is_telling)
}

spec fn share_a_value(field: Tally, key: Tally) -> Bool {
  any entry in field.entries { key.has(entry.code) }
}

spec fn is_within(field: Tally, key: Tally) -> Bool {
  not field.entries.is_empty() and every entry in field.entries { key.has(entry.code) }
}

proof fn tallies_show_containment(
  dataset: Dataset,
  source: Place,
  field: Tally,
  target: Place,
  key: Tally,
) {
  require dataset.is_tally_of(field, source), dataset.is_tally_of(key, target)
  require source.fields.size == target.fields.size
  claim is_within(field, key) == is_contained(dataset.collections, source, target)

  rows = values_at(dataset.collections, source)
  prove rows.is_empty() == field.entries.is_empty() by {
    prove if not rows.is_empty() { rows.has(rows[0]) }
    prove if not field.entries.is_empty() { field.entries[0].rows > 0 }
  }

  prove every entry in field.entries {
    values = dataset.decoded(entry.code, source.fields.size)
    rows.has(values) and key.has(entry.code) == values_at(dataset.collections, target).has(values)
  }
}

proof fn a_pair_is_made_of_its_halves(collections: [Collection], pair: Place, at: Int) {
  require pair.fields.size == 2, 0 <= at < 2
  claim every values in values_at(collections, pair) {
    values.size == 2 and values_at(collections, pair.part(at)).has([values[at]])
  }
}

proof fn halves_share_a_value(
  dataset: Dataset,
  source: Place,
  target: Place,
  at: Int,
  field: Tally,
  key: Tally,
) {
  require source.fields.size == 2, target.fields.size == 2, 0 <= at < 2
  require is_contained(dataset.collections, source, target)
  require dataset.is_tally_of(field, source.part(at)), dataset.is_tally_of(key, target.part(at))
  claim share_a_value(field, key)

  a_pair_is_made_of_its_halves(dataset.collections, source, at)
  a_pair_is_made_of_its_halves(dataset.collections, target, at)
  values = values_at(dataset.collections, source)[0]
  prove values_at(dataset.collections, target).has(values)
  prove values_at(dataset.collections, source.part(at)).has([values[at]])
  prove values_at(dataset.collections, target.part(at)).has([values[at]])
}
