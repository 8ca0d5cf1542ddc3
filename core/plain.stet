// What the search has to find, said of one link at a time, for its claims.

part of search

// Weighs a link by itself, with none of the search's loops and shortcuts. It's none if the two have
// no value in common, or less than `min_containment`.
pub spec fn evidence_for(
  dataset: Dataset,
  source: Place,
  target: Place,
  min_containment: Percent,
) -> Evidence? {
  opaque

  if source.fields.size != target.fields.size { return none }

  first = try Field.at(dataset, source.collection, try source.fields.get(0))
  first_key = try Field.at(dataset, target.collection, target.fields[0])
  if source.fields.size == 1 {
    return weigh_single(dataset, first, first_key, min_containment)
  }

  second = try Field.at(dataset, source.collection, source.fields[1])
  second_key = try Field.at(dataset, target.collection, target.fields[1])
  if not (PairKey.of(dataset, first_key, second_key) returns _) { return none }

  weigh_pair(
    dataset,
    Half { field: first, comparison: try compare(dataset, first, first_key) },
    Half { field: second, comparison: try compare(dataset, second, second_key) },
    PairKey.of(dataset, first_key, second_key),
    min_containment,
  )
}

// The source is a field or a pair, and the target is a declared key of the same size.
pub spec fn could_link(collections: [Collection], source: Place, target: Place) -> Bool {
  is_place_in(collections, source)
    and is_key_in(collections, target)
    and source.fields.size == target.fields.size
    and source != target
}

spec fn is_fit(dataset: Dataset, candidate: Candidate, options: Options) -> Bool {
  opaque

  could_link(dataset.collections, candidate.source, candidate.target)
    and not candidate.evidence.is_backward
    and evidence_for(dataset, candidate.source, candidate.target, options.min_containment)
      == candidate.evidence
}

spec fn Field.is_of(self, dataset: Dataset) -> Bool {
  @place.fields is [name] and Field.at(dataset, @place.collection, name) == self
}

spec fn PairKey.is_of(self, dataset: Dataset) -> Bool {
  @first.is_of(dataset)
    and @second.is_of(dataset)
    and @first.place.collection == @second.place.collection
    and PairKey.of(dataset, @first, @second) returns _
    and identical(PairKey.of(dataset, @first, @second), self)
}

spec fn are_fields_of(dataset: Dataset, collection: Collection, fields: [Field]) -> Bool {
  fields.size == collection.fields.size and every at, field in fields {
    field.is_of(dataset)
      and field.place.collection == collection.name
      and field.place.fields == [collection.fields[at]]
  }
}

spec fn are_tables_of(dataset: Dataset, tables: [List<Field>]) -> Bool {
  tables.size == dataset.collections.size
    and every at, fields in tables { are_fields_of(dataset, dataset.collections[at], fields) }
}

spec fn Half.is_of(self, dataset: Dataset, key_field: Field) -> Bool {
  @field.is_of(dataset) and compare(dataset, @field, key_field) == @comparison
}

spec fn is_table_of(dataset: Dataset, fields: [Field]) -> Bool {
  any collection in dataset.collections { are_fields_of(dataset, collection, fields) }
}

spec fn are_together(dataset: Dataset, first: Field, second: Field) -> Bool {
  any collection in dataset.collections {
    every field in [first, second] {
      field.place.collection == collection.name and collection.has_place(field.place.fields)
    }
  }
}
