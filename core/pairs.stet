// Tries each two fields of a collection against a key of two fields.

part of search

// If this many pairs should have fallen into a key's gaps, the chance that none did is under 1%.
const telling_misses = 5

data PairKey {
  first: read Field,
  second: read Field,
  place: Place,
  tally: Tally,
  // The same pairs, with the second field first.
  swapped: Tally,
  // Whether it lacks a fair part of the pairs that its fields' values could make.
  is_ragged: Bool,
}

// A field that has a value in common with one field of a PairKey.
data Half { field: read Field, comparison: Comparison }

fn PairKey.of(dataset: Dataset, first: Field, second: Field) -> PairKey {
  place = joined(first, second)
  tally = dataset.tally_at(place)
  swapped = dataset.tally_at(joined(second, first))
  possible = first.tally.entries.size * second.tally.entries.size
  is_ragged = tally.entries.size <= possible - possible / 4
  PairKey { first, second, place, tally, swapped, is_ragged }
}

fn pairs(dataset: Dataset, fields: [Field], key: PairKey, options: Options) -> List<Candidate> {
  proved require key.is_of(dataset), is_table_of(dataset, fields)
  proved require is_key_in(dataset.collections, key.place)
  claim every candidate in result { has_own_evidence(dataset, candidate, options) }
  claim has_links_from(dataset, fields, key.place, options, result)

  firsts = halves(dataset, fields, key.first)
  seconds = halves(dataset, fields, key.second)
  var found = List<Candidate>()
  for done, first in firsts {
    invariant every each in firsts[..done] {
      has_pairs(dataset, each, seconds, key.place, options, found)
    }

    found.append(pairs_with(dataset, first, seconds, key, options))
  }

  prove every first in fields {
    every second in fields {
      source = pair_of(first, second)
      not qualifies_alone(dataset, first.place, key.place, options)
        and if qualifies_alone(dataset, source, key.place, options) {
          has_link(found, source, key.place)
        }
    }
  } by {
    a_pair_needs_both_halves(dataset, first, second, key, options)
  }

  found
}

fn pairs_with(
  dataset: Dataset,
  first: Half,
  seconds: [Half],
  key: PairKey,
  options: Options,
) -> List<Candidate> {
  proved require key.is_of(dataset),
    is_key_in(dataset.collections, key.place),
    first.is_of(dataset, key.first)
  proved require every second in seconds {
    second.is_of(dataset, key.second) and are_together(dataset, first.field, second.field)
  }

  claim every candidate in result { has_own_evidence(dataset, candidate, options) }
  claim has_pairs(dataset, first, seconds, key.place, options, result)

  seconds.filter_map(second => try_pair(dataset, first, second, key, options))
}

fn halves(dataset: Dataset, fields: [Field], key_field: Field) -> List<Half> {
  claim every half in result {
    fields.has(half.field) and compare(dataset, half.field, key_field) == half.comparison
  }

  claim every field in fields {
    if share_a_value(field.tally, key_field.tally) {
      any half in result { half.field == field }
    }
  }

  var found = List<Half>()
  for field in fields {
    if compare(dataset, field, key_field) is some(comparison) {
      found.push(Half { field, comparison })
    }
  }

  found
}

fn try_pair(
  dataset: Dataset,
  first: Half,
  second: Half,
  key: PairKey,
  options: Options,
) -> Candidate? {
  proved require key.is_of(dataset),
    first.is_of(dataset, key.first),
    second.is_of(dataset, key.second)
  proved require is_key_in(dataset.collections, key.place)
  proved require are_together(dataset, first.field, second.field)
  claim if result is some(candidate) { has_own_evidence(dataset, candidate, options) }
  claim if qualifies_alone(dataset, pair_of(first.field, second.field), key.place, options) {
    result is some(candidate)
      and candidate.source == pair_of(first.field, second.field)
      and candidate.target == key.place
  }

  source = joined(first.field, second.field)
  prove source == pair_of(first.field, second.field)
  proof a_pair_is_weighed_as_one(dataset, first, second, key, options.min_containment)
  if first.field.place == second.field.place or is_same_pair(source, key.place) { return none }

  if key.rules_out(dataset, first, second, options) { return none }

  proof tallies_show_containment(dataset, source, dataset.tally_at(source), key.place, key.tally)
  evidence = try weigh_pair(dataset, first, second, key, options.min_containment)
  if evidence.score() < options.min_score { return none }
  Candidate { source, target: key.place, evidence }
}

fn weigh_pair(
  dataset: Dataset,
  first: Half,
  second: Half,
  key: PairKey,
  min_containment: Percent,
) -> Evidence? {
  // So the search loses nothing by skipping a pair whose best overlap is too little.
  claim every best: Overlap {
    if result is some(evidence)
        and is_no_better(dataset.tally_at(joined(first.field, second.field)), key.tally, best) {
      best.meets(min_containment)
        and evidence.score() <= key.best_evidence(first, second, best).score()
    }
  }

  claim if is_within(dataset.tally_at(joined(first.field, second.field)), key.tally) {
    result is not none
  }

  claim if joined(first.field, second.field).fields.size == 2
      and key.is_tally_in(dataset)
      and result is some(evidence) {
    is_telling =
      is_large_exact_pair(dataset.collections, joined(first.field, second.field), key.place)
    evidence.clues is [one, other]
      and first.comparison.is_kept_in(one, is_telling)
      and second.comparison.is_kept_in(other, is_telling)
  }

  source = joined(first.field, second.field)
  tally = dataset.tally_at(source)
  prove if source.fields.size == 2 and key.is_tally_in(dataset) {
    is_within(tally, key.tally) == is_contained(dataset.collections, source, key.place)
  } by {
    tallies_show_containment(dataset, source, tally, key.place, key.tally)
  }

  matches = sweep.shared_values(tally, key.tally)
  if matches.is_empty() { return none }

  overlap = Overlap.of(tally, key.tally, matches)
  if not overlap.meets(min_containment) { return none }

  beats_luck = key.has_gaps_avoided_by(overlap) and key.is_hard_to_hit_for(tally)
  clues = clues_of_pair(first, second, beats_luck)

  // A key is the same in either order, so targets that differ only in that have to tie.
  spread = (overlap.spread + key.swapped_spread_of(dataset, first.field, second.field)) / 2
  evidence = evidence_from(Overlap { ..overlap, spread }, clues)
  prove every best: Overlap {
    if is_no_better(tally, key.tally, best) {
      best.meets(min_containment)
        and evidence.score() <= key.best_evidence(first, second, best).score()
    }
  } by {
    scoring.better_evidence_scores_no_less(evidence, key.best_evidence(first, second, best))
  }

  evidence
}

// Returns how a pair is spread along the key when that's sorted by its second field.
fn PairKey.swapped_spread_of(self, dataset: Dataset, first: Field, second: Field) -> Percent {
  matches = sweep.shared_values(dataset.tally_at(joined(second, first)), @swapped)
  spread_of(matches, @swapped.entries.size)
}

fn PairKey.has_gaps_avoided_by(self, overlap: Overlap) -> Bool {
  @is_ragged and overlap.value_share == 100 and overlap.found > longest_small_run
}

// Returns true if several of these pairs would miss the key, on average, once their second values
// were shuffled. A flag that's seldom raised puts hardly any at risk, however many there are.
fn PairKey.is_hard_to_hit_for(self, pairs: Tally) -> Bool {
  firsts = Tally.of(pairs.entries.map(entry => parts_of(entry.code).0))
  seconds = Tally.of(pairs.entries.map(entry => parts_of(entry.code).1))

  // Stopping early bounds the work, since each try either finds another of the key's pairs or adds
  // to `misses`.
  var misses = 0
  for first in firsts.entries {
    for second in seconds.entries {
      if not @tally.contains(first.code + second.code) { misses += first.rows * second.rows }
      if misses >= telling_misses * pairs.entries.size { return true }
    }
  }

  false
}

// `beats_luck` says that the pairs all avoid the key's gaps, and that luck wouldn't have done that.
fn clues_of_pair(first: Half, second: Half, beats_luck: Bool) -> List<Clue> {
  is_own_key = first.field.partners.has(second.field.place.fields[0])
  [first.comparison, second.comparison].map(alone => {
    clue = alone.judgment.clue

    // Row numbers avoid a key's gaps with no luck, if the field beside them seldom changes.
    if alone.judgment.is_own_numbering { return clue }

    is_full = alone.overlap.coverage >= nearly_all
    Clue { ..clue, shape: shape_in_pair(clue.shape, is_own_key, beats_luck, is_full) }
  })
}

// `is_full` says that the field uses nearly all the values of its half of the key.
table shape_in_pair(alone: Shape, is_own_key: Bool, beats_luck: Bool, is_full: Bool) -> Shape {
  // A collection's own (tenant, id) counts up within each tenant, just as another's does.
  :ordinary         | true  | _    | _    => :counter

  // Unrelated fields would fall into the gaps of a ragged key, so it's telling if many pairs all
  // avoid them. But a quantity of 1 or 2 can do that among line numbers that go much higher.
  :ordinary         | false | true | _    => :distinctive
  :flag or :counter | false | true | true => :distinctive
  _                 | _     | _    | _    => alone
}

fn joined(first: Field, second: Field) -> Place {
  Place { ..first.place, fields: first.place.fields + second.place.fields }
}

fn is_same_pair(one: Place, other: Place) -> Bool {
  claim result == one.is_same_as(other)

  one.collection == other.collection and one.fields.sorted() == other.fields.sorted()
}
