// Why the search finds just the links that claim_terms.stet says it should.

part of search

// The candidate is a possible link, with the evidence that it gets by itself.
spec fn has_own_evidence(dataset: Dataset, candidate: Candidate, options: Options) -> Bool {
  opaque

  could_link(dataset.collections, candidate.source, candidate.target)
    and not candidate.evidence.is_backward
    and evidence_for(dataset, candidate.source, candidate.target, options.min_containment)
      == candidate.evidence
}

// The link is known to meet the options, before it's compared with its opposite.
spec fn qualifies_alone(dataset: Dataset, source: Place, target: Place, options: Options) -> Bool {
  opaque

  could_link(dataset.collections, source, target)
    and (options.min_score == 0 and is_contained(dataset.collections, source, target)
      or evidence_for(dataset, source, target, options.min_containment) is some(evidence)
        and evidence.score() >= options.min_score)
}

spec fn has_link(found: [Candidate], source: Place, target: Place) -> Bool {
  any candidate in found { candidate.source == source and candidate.target == target }
}

spec fn has_links_to(
  dataset: Dataset,
  target: Place,
  options: Options,
  found: [Candidate],
) -> Bool {
  every source: Place {
    if qualifies_alone(dataset, source, target, options) { has_link(found, source, target) }
  }
}

// Every link from these fields to the target is found, if it qualifies alone.
spec fn has_links_from(
  dataset: Dataset,
  fields: [Field],
  target: Place,
  options: Options,
  found: [Candidate],
) -> Bool {
  every source: Place {
    if is_among(fields, source) and qualifies_alone(dataset, source, target, options) {
      has_link(found, source, target)
    }
  }
}

spec fn has_pairs(
  dataset: Dataset,
  first: Half,
  seconds: [Half],
  target: Place,
  options: Options,
  found: [Candidate],
) -> Bool {
  every second in seconds {
    source = pair_of(first.field, second.field)
    if qualifies_alone(dataset, source, target, options) { has_link(found, source, target) }
  }
}

spec fn is_among(fields: [Field], source: Place) -> Bool {
  any first in fields {
    first.place == source or any second in fields { pair_of(first, second) == source }
  }
}

spec fn pair_of(first: Field, second: Field) -> Place {
  Place {
    collection: first.place.collection,
    fields: [first.place.fields.get(0) else "", second.place.fields.get(0) else ""],
  }
}

spec fn Field.is_of(self, dataset: Dataset) -> Bool {
  @place.fields is [name] and Field.at(dataset, @place.collection, name) == self
}

spec fn Half.is_of(self, dataset: Dataset, key_field: Field) -> Bool {
  @field.is_of(dataset) and compare(dataset, @field, key_field) == @comparison
}

spec fn PairKey.is_of(self, dataset: Dataset) -> Bool {
  @first.is_of(dataset)
    and @second.is_of(dataset)
    and @first.place.collection == @second.place.collection
    and PairKey.of(dataset, @first, @second) returns _
    and identical(PairKey.of(dataset, @first, @second), self)
}

spec fn PairKey.is_tally_in(self, dataset: Dataset) -> Bool {
  @place.fields.size == 2 and dataset.is_tally_of(@tally, @place)
}

spec fn are_fields_of(dataset: Dataset, collection: Collection, fields: [Field]) -> Bool {
  fields.size == collection.fields.size and every at, field in fields {
    field.is_of(dataset)
      and field.place.collection == collection.name
      and field.place.fields == [collection.fields[at]]
  }
}

spec fn are_tables_of(dataset: Dataset, tables: [List<Field>]) -> Bool {
  tables.size == dataset.collections.size
    and every at, fields in tables { are_fields_of(dataset, dataset.collections[at], fields) }
}

spec fn is_table_of(dataset: Dataset, fields: [Field]) -> Bool {
  any collection in dataset.collections { are_fields_of(dataset, collection, fields) }
}

// The two are fields of one collection.
spec fn are_together(dataset: Dataset, first: Field, second: Field) -> Bool {
  any collection in dataset.collections {
    every field in [first, second] {
      field.place.collection == collection.name and collection.has_place(field.place.fields)
    }
  }
}

spec fn share_a_value(field: Tally, key: Tally) -> Bool {
  any entry in field.entries { key.has(entry.code) }
}

spec fn is_within(field: Tally, key: Tally) -> Bool {
  not field.entries.is_empty() and every entry in field.entries { key.has(entry.code) }
}

proof fn every_place_is_in_a_table(dataset: Dataset, tables: [List<Field>], source: Place) {
  require are_tables_of(dataset, tables), is_place_in(dataset.collections, source)
  claim any fields in tables { is_among(fields, source) }
}

proof fn a_pair_is_weighed_as_one(
  dataset: Dataset,
  first: Half,
  second: Half,
  key: PairKey,
  least: Percent,
) {
  require key.is_of(dataset), first.is_of(dataset, key.first), second.is_of(dataset, key.second)
  require first.field.place.collection == second.field.place.collection
  claim evidence_for(dataset, pair_of(first.field, second.field), key.place, least)
    == weigh_pair(dataset, first, second, key, least)
}

proof fn a_pair_needs_both_halves(
  dataset: Dataset,
  first: Field,
  second: Field,
  key: PairKey,
  options: Options,
) {
  require key.is_of(dataset), first.is_of(dataset), second.is_of(dataset)
  require first.place.collection == second.place.collection
  claim not qualifies_alone(dataset, first.place, key.place, options)
  claim if qualifies_alone(dataset, pair_of(first, second), key.place, options) {
    share_a_value(first.tally, key.first.tally) and share_a_value(second.tally, key.second.tally)
  }

  source = pair_of(first, second)
  prove first.place == source.part(0) and key.first.place == key.place.part(0)
  prove second.place == source.part(1) and key.second.place == key.place.part(1)
  if is_contained(dataset.collections, source, key.place) {
    halves_share_a_value(dataset, source, key.place, 0, first.tally, key.first.tally)
    halves_share_a_value(dataset, source, key.place, 1, second.tally, key.second.tally)
  }
}

proof fn halves_share_a_value(
  dataset: Dataset,
  source: Place,
  target: Place,
  at: Int,
  field: Tally,
  key: Tally,
) {
  require source.fields.size == 2, target.fields.size == 2, 0 <= at < 2
  require is_contained(dataset.collections, source, target)
  require dataset.is_tally_of(field, source.part(at)), dataset.is_tally_of(key, target.part(at))
  claim share_a_value(field, key)

  a_pair_is_made_of_its_halves(dataset.collections, source, at)
  a_pair_is_made_of_its_halves(dataset.collections, target, at)
  values = values_at(dataset.collections, source)[0]
  prove values_at(dataset.collections, target.part(at)).has([values[at]])
}

proof fn a_pair_is_made_of_its_halves(collections: [Collection], pair: Place, at: Int) {
  require pair.fields.size == 2, 0 <= at < 2
  claim every values in values_at(collections, pair) {
    values.size == 2 and values_at(collections, pair.part(at)).has([values[at]])
  }
}

proof fn tallies_show_containment(
  dataset: Dataset,
  source: Place,
  field: Tally,
  target: Place,
  key: Tally,
) {
  require dataset.is_tally_of(field, source), dataset.is_tally_of(key, target)
  require source.fields.size == target.fields.size
  claim is_within(field, key) == is_contained(dataset.collections, source, target)

  rows = values_at(dataset.collections, source)

  prove every entry in field.entries {
    values = dataset.decoded(entry.code, source.fields.size)
    rows.has(values) and key.has(entry.code) == values_at(dataset.collections, target).has(values)
  }
}
