// The terms of discover's claims, which say of one link at a time what the search has to find.

part of search

// The source is a field or a pair, and the target is a declared key of the same size. They differ
// by more than the order of their fields.
pub spec fn could_link(collections: [Collection], source: Place, target: Place) -> Bool {
  is_place_in(collections, source)
    and is_key_in(collections, target)
    and source.fields.size == target.fields.size
    and not source.is_same_as(target)
}

// The source has a value, and the target has all its values.
pub spec fn is_contained(collections: [Collection], source: Place, target: Place) -> Bool {
  not values_at(collections, source).is_empty() and has_no_orphan(collections, source, target)
}

// Weighs a link by itself, with none of the search's loops and shortcuts. It's none if the two have
// no value in common, or less than `min_containment`.
pub spec fn evidence_for(
  dataset: Dataset,
  source: Place,
  target: Place,
  min_containment: Percent,
) -> Evidence? {
  opaque

  if source.fields.size != target.fields.size { return none }

  first = try Field.at(dataset, source.collection, try source.fields.get(0))
  first_key = try Field.at(dataset, target.collection, target.fields[0])
  if source.fields.size == 1 {
    return weigh_single(dataset, first, first_key, min_containment)
  }

  second = try Field.at(dataset, source.collection, source.fields[1])
  second_key = try Field.at(dataset, target.collection, target.fields[1])
  if not (PairKey.of(dataset, first_key, second_key) returns _) { return none }

  weigh_pair(
    dataset,
    Half { field: first, comparison: try compare(dataset, first, first_key) },
    Half { field: second, comparison: try compare(dataset, second, second_key) },
    PairKey.of(dataset, first_key, second_key),
    min_containment,
  )
}

// The link meets the options, with its score halved if it's outweighed.
pub spec fn must_be_shown(
  dataset: Dataset,
  source: Place,
  target: Place,
  options: Options,
) -> Bool {
  if not could_link(dataset.collections, source, target) { return false }

  evidence = evidence_for(dataset, source, target, options.min_containment) else return false
  is_backward = is_outweighed(dataset, source, target, options.min_containment)
  Evidence { ..evidence, is_backward }.score() >= options.min_score
}

// The two fit each other, and the link the other way is weighed higher, and is named no worse.
pub spec fn is_outweighed(
  dataset: Dataset,
  source: Place,
  target: Place,
  min_containment: Percent,
) -> Bool {
  ours = evidence_for(dataset, source, target, min_containment) else return false
  any from: Place {
    any to: Place {
      could_link(dataset.collections, from, to)
        and is_same_link(from, to, target, source)
        and evidence_for(dataset, from, to, min_containment) is some(theirs)
        and theirs.outweighs(ours)
    }
  }
}

// A pair may have its fields the other way around, if the target does too.
spec fn is_same_link(
  source: Place,
  target: Place,
  other_source: Place,
  other_target: Place,
) -> Bool {
  source.collection == other_source.collection
    and target.collection == other_target.collection
    and (source.fields == other_source.fields and target.fields == other_target.fields
      or source.fields == other_source.fields.reversed()
        and target.fields == other_target.fields.reversed())
}

// Each field whose values are a flag or a short counter has a hint from its name. The exception is
// for a pair that may be avoiding its key's gaps.
pub spec fn has_hints_for_small_numbers(
  collections: [Collection],
  source: Place,
  target: Place,
  clues: [Clue],
) -> Bool {
  opaque

  clues.size == source.fields.size and every at, clue in clues {
    if is_unhinted_small(collections, source.part(at), clue) {
      is_large_exact_pair(collections, source, target)
    }
  }
}

// The limits here are written out, so that a change to the code's can't loosen the claim.
spec fn is_unhinted_small(collections: [Collection], field: Place, clue: Clue) -> Bool {
  rows = values_at(collections, field)
  (is_flag(rows) or is_short_counter(rows)) and clue.name_similarity < 30
}

spec fn is_large_exact_pair(collections: [Collection], source: Place, target: Place) -> Bool {
  source.fields.size == 2
    and values_at(collections, source).size > 31
    and has_no_orphan(collections, source, target)
}

// Each field that's a key by itself, and holds row numbers, suggests the target's collection.
pub spec fn has_names_for_row_numbers(dataset: Dataset, source: Place, target: Place) -> Bool {
  opaque

  every at in 0..source.fields.size {
    if is_row_number(dataset.collections, source.part(at)) {
      suggests(dataset, source.part(at), target.part(at))
    }
  }
}

spec fn is_row_number(collections: [Collection], field: Place) -> Bool {
  is_key_in(collections, field) and are_row_numbers(values_at(collections, field))
}

// Returns true if the field's name suggests the collection of the key's field.
spec fn suggests(dataset: Dataset, field: Place, key: Place) -> Bool {
  ours = Field.at(dataset, field.collection, field.fields.get(0) else "") else return false
  theirs = Field.at(dataset, key.collection, key.fields.get(0) else "") else return false
  NamePair { ours: ours.name, key: theirs.name, is_counting_key: true }.suggests_collection()
}
