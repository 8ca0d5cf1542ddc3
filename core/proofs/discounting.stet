// Why flags, counters and row numbers stay discounted, from their values to a link's evidence.

part of search

// Small numbers are recognized, and row numbers get no help from their name.
spec fn Comparison.discounts(self, dataset: Dataset, field: Field, key: Field) -> Bool {
  clue = @judgment.clue
  naming = NamePair { ours: field.name, key: key.name, is_counting_key: true }
  is_small = clue.shape is :flag | :counter
  (is_small or not is_unhinted_small(dataset.collections, field.place, clue))
    and if field.name.is_key
        and are_row_numbers(values_at(dataset.collections, field.place))
        and not naming.suggests_collection() {
          @judgment.is_own_numbering and is_small and clue.name_similarity == 0
        }
}

// In a pair, a flag or a counter stays one, unless the pair is telling and the field isn't its
// collection's own numbering.
spec fn Comparison.is_kept_in(self, paired: Clue, is_telling: Bool) -> Bool {
  clue = @judgment.clue
  paired.name_similarity == clue.name_similarity
    and if clue.shape is :flag | :counter and (@judgment.is_own_numbering or not is_telling) {
      paired.shape == clue.shape
    }
}

// Either the clue keeps the link below the default score, or the field needs no discount: any small
// numbers have a hint or are in a telling pair, and any row numbers suggest the key's collection.
spec fn discounts_field(
  dataset: Dataset,
  field: Place,
  key: Place,
  clue: Clue,
  is_telling: Bool,
) -> Bool {
  opaque

  clue.shape is :flag | :counter and clue.name_similarity < 30
    or (is_telling or not is_unhinted_small(dataset.collections, field, clue))
      and (not is_row_number(dataset.collections, field) or suggests(dataset, field, key))
}

proof fn weighing_discounts_small_numbers(
  dataset: Dataset,
  source: Place,
  target: Place,
  least: Percent,
) {
  require could_link(dataset.collections, source, target)
  claim if evidence_for(dataset, source, target, least) is some(evidence)
      and evidence.score() >= default_min_score {
    has_hints_for_small_numbers(dataset.collections, source, target, evidence.clues)
      and has_names_for_row_numbers(dataset, source, target)
  }

  evidence = evidence_for(dataset, source, target, least) else return
  if source.fields.size == 1 {
    a_single_is_discounted(dataset, source, target, least, evidence)
  } else {
    a_pair_is_discounted(dataset, source, target, least, evidence)
  }
}

proof fn a_single_is_discounted(
  dataset: Dataset,
  source: Place,
  target: Place,
  least: Percent,
  evidence: Evidence,
) {
  require source.fields.size == 1, evidence_for(dataset, source, target, least) == evidence
  claim evidence.clues is [only]
    and discounts_field(dataset, source.part(0), target.part(0), only, is_telling: false)

  field = Field.at(dataset, source.collection, source.fields[0]) else return
  key = Field.at(dataset, target.collection, target.fields[0]) else return
  prove field.place == source.part(0) and key.place == target.part(0)
  comparison = compare(dataset, field, key) else return
  prove evidence.clues == [comparison.judgment.clue]
  comparing_discounts_small_numbers(dataset, field, key, comparison.judgment.clue, false)
}

proof fn a_pair_is_discounted(
  dataset: Dataset,
  source: Place,
  target: Place,
  least: Percent,
  evidence: Evidence,
) {
  require source.fields.size == 2, evidence_for(dataset, source, target, least) == evidence

  spec is_telling = is_large_exact_pair(dataset.collections, source, target)
  claim evidence.clues is [one, other]
    and discounts_field(dataset, source.part(0), target.part(0), one, is_telling)
    and discounts_field(dataset, source.part(1), target.part(1), other, is_telling)

  first = Field.at(dataset, source.collection, source.fields[0]) else return
  second = Field.at(dataset, source.collection, source.fields[1]) else return
  first_key = Field.at(dataset, target.collection, target.fields[0]) else return
  second_key = Field.at(dataset, target.collection, target.fields[1]) else return
  prove first.place == source.part(0) and first_key.place == target.part(0)
  prove second.place == source.part(1) and second_key.place == target.part(1)
  prove joined(first, second) == source
  key = PairKey.of(dataset, first_key, second_key)
  prove key.is_tally_in(dataset) and key.place == target
  one = compare(dataset, first, first_key) else return
  other = compare(dataset, second, second_key) else return
  prove weigh_pair(
    dataset,
    Half { field: first, comparison: one },
    Half { field: second, comparison: other },
    key,
    least,
  ) == evidence
  prove evidence.clues.size == 2
    and one.is_kept_in(evidence.clues[0], is_telling)
    and other.is_kept_in(evidence.clues[1], is_telling)
  comparing_discounts_small_numbers(dataset, first, first_key, evidence.clues[0], is_telling)
  comparing_discounts_small_numbers(dataset, second, second_key, evidence.clues[1], is_telling)
}

proof fn comparing_discounts_small_numbers(
  dataset: Dataset,
  field: Field,
  key: Field,
  clue: Clue,
  is_telling: Bool,
) {
  require field.is_of(dataset), key.is_of(dataset)
  require compare(dataset, field, key) is some(comparison)
    and comparison.is_kept_in(clue, is_telling)
  claim discounts_field(dataset, field.place, key.place, clue, is_telling)
}
