// Tries fields against keys, and returns the candidates that score well enough.

part claim_terms, pairs, skipping
part proofs/allowing, proofs/bounding, proofs/discounting, proofs/finding

import ./cleaning { Allowances }
import ./dataset { Dataset, parts_of }
import ./links { Candidate, has_no_orphan }
import ./names { Name, NamePair }
import ./overlap { Overlap, spread_of }
import ./percent { Percent, share }
import ./records { Collection, Place, Row, is_key_in, is_place_in, row_count, values_at }
import ./scoring { Clue, Evidence, Shape, default_min_score }
import ./shapes { Judgment, is_field, judge, longest_small_run, nearly_all }
import ./small_numbers { are_row_numbers, is_flag, is_short_counter }
import ./sweep { Entry, Tally }

pub data Options {
  // A link that scores less than this is left out.
  min_score: Percent = default_min_score,
  // A link needs this share of the field's rows, or of its distinct values, to be in the key.
  min_containment: Percent = 50,
  // The ways in which a field and its key may spell one value differently.
  allow: Allowances = Allowances {},
  // A proposal keeps this many of its best targets, and any that tie with the last. 0 is no limit.
  max_targets: Size = 0,
}

// `partners` are the fields that this one makes a key with.
data Field { place: Place, name: Name, tally: Tally, nulls: Size, partners: List<Text> }

// How one field compares with one field of a key.
data Comparison { overlap: Overlap, judgment: Judgment }

pub fn candidates(dataset: Dataset, options: Options) -> List<Candidate> {
  claim every candidate in result {
    could_link(dataset.collections, candidate.source, candidate.target)
      and candidate.evidence.score() >= options.min_score
      and evidence_for(dataset, candidate.source, candidate.target, options.min_containment)
        == candidate.evidence.unmarked()
  }

  claim every candidate in result {
    if candidate.evidence.is_backward {
      is_outweighed(dataset, candidate.source, candidate.target, options.min_containment)
    }
  }

  claim every source: Place {
    every target: Place {
      if must_be_shown(dataset, source, target, options) { has_link(result, source, target) }
    }
  }

  claim if options.min_score == 0 {
    every source: Place {
      every target: Place {
        if could_link(dataset.collections, source, target)
            and is_contained(dataset.collections, source, target) {
          has_link(result, source, target)
        }
      }
    }
  }

  claim every candidate in result {
    if options.min_score >= default_min_score {
      has_hints_for_small_numbers(
        dataset.collections, candidate.source, candidate.target, candidate.evidence.clues,
      ) and has_names_for_row_numbers(dataset, candidate.source, candidate.target)
    }
  } by {
    weighing_discounts_small_numbers(
      dataset, candidate.source, candidate.target, options.min_containment,
    )
  }

  var found = unmarked_candidates(dataset, options)
  spec unmarked = found
  mark_backward(edit found)
  prove every at, candidate in found {
    if candidate.evidence.is_backward {
      is_outweighed(dataset, candidate.source, candidate.target, options.min_containment)
    }
  } by {
    prove has_own_evidence(dataset, unmarked[at], options)
    prove every other in unmarked {
      if is_same_link(other.source, other.target, candidate.target, candidate.source)
          and other.evidence.outweighs(unmarked[at].evidence) {
        is_outweighed(dataset, candidate.source, candidate.target, options.min_containment)
      }
    }
  }

  found.filter(candidate => candidate.evidence.score() >= options.min_score)
}

// Returns the candidates that score well enough before their direction is looked at.
fn unmarked_candidates(dataset: Dataset, options: Options) -> List<Candidate> {
  claim every candidate in result { has_own_evidence(dataset, candidate, options) }
  claim every source: Place {
    every target: Place {
      if qualifies_alone(dataset, source, target, options) { has_link(result, source, target) }
    }
  }

  tables = dataset.collections.map(collection => fields_of(dataset, collection))

  var found = List<Candidate>()
  for at, collection in dataset.collections {
    invariant every target: Place {
      if is_key_in(dataset.collections[..at], target) {
        has_links_to(dataset, target, options, found)
      }
    }

    keys = distinct_keys(collection)
    for done, key in keys {
      invariant every target: Place {
        if is_key_in(dataset.collections[..at], target)
            or target.collection == collection.name and keys[..done].has(target.fields) {
          has_links_to(dataset, target, options, found)
        }
      }

      found.append(candidates_for_key(dataset, tables, at, key, options))
    }
  }

  found
}

fn candidates_for_key(
  dataset: Dataset,
  tables: [List<Field>],
  at: Size,
  key: [Text],
  options: Options,
) -> List<Candidate> {
  proved require are_tables_of(dataset, tables),
    at < tables.size,
    dataset.collections[at].has_key(key)
  claim every candidate in result { has_own_evidence(dataset, candidate, options) }
  claim has_links_to(
    dataset,
    Place { collection: dataset.collections[at].name, fields: key },
    options,
    result,
  )

  parts =
    key.map(name => dataset.collections[at].fields.find(name) else panic("keys were validated"))
  spec target = Place { collection: dataset.collections[at].name, fields: key }
  prove every source: Place {
    if qualifies_alone(dataset, source, target, options) {
      any fields in tables { is_among(fields, source) }
    }
  } by {
    every_place_is_in_a_table(dataset, tables, source)
  }

  var found = List<Candidate>()
  if parts is [first, second] {
    pair_key = PairKey.of(dataset, tables[at][first], tables[at][second])
    prove pair_key.place == target
    for done, fields in tables {
      invariant every each in tables[..done] {
        has_links_from(dataset, each, target, options, found)
      }

      found.append(pairs(dataset, fields, pair_key, options))
    }
  } else {
    prove tables[at][parts[0]].place == target
    for done, fields in tables {
      invariant every each in tables[..done] {
        has_links_from(dataset, each, target, options, found)
      }

      found.append(singles(dataset, fields, tables[at][parts[0]], options))
    }
  }

  found
}

// Two keys that share most of their values each fit the other, but usually just one refers.
fn mark_backward(edit found: List<Candidate>) {
  claim found.size == old found.size
  claim every at, candidate in found {
    before = (old found)[at]
    candidate.source == before.source
      and candidate.target == before.target
      and candidate.evidence.unmarked() == before.evidence.unmarked()
  }

  claim every at, candidate in found {
    if candidate.evidence.is_backward and not (old found)[at].evidence.is_backward {
      any other in old found {
        is_same_link(other.source, other.target, candidate.target, candidate.source)
          and other.evidence.outweighs((old found)[at].evidence)
      }
    }
  }

  by_route = Map.of(found, each => (route(each.source, each.target), each.evidence))
  for edit candidate in found {
    opposite = by_route.get(route(candidate.target, candidate.source)) else continue
    candidate.evidence.is_backward = opposite.outweighs(candidate.evidence)
  }
}

// Identifies a link, whichever of its two fields is written first.
fn route(source: Place, target: Place) -> (Place, Place) {
  claim is_same_link(result.0, result.1, source, target)

  if source.fields.is_sorted() { return (source, target) }
  (
    Place { ..source, fields: source.fields.reversed() },
    Place { ..target, fields: target.fields.reversed() },
  )
}

fn fields_of(dataset: Dataset, collection: Collection) -> List<Field> {
  proved require dataset.collections.has(collection)
  claim are_fields_of(dataset, collection, result)

  collection.fields.map(field => {
    Field.at(dataset, collection.name, field) else panic("the collection is the dataset's")
  })
}

fn Field.at(dataset: Dataset, collection_name: Str, field: Str) -> Field? {
  claim if result is some(found) {
    found.place.collection == collection_name
      and found.place.fields == [field]
      and dataset.is_tally_of(found.tally, found.place)
      and found.tally.rows + found.nulls == row_count(dataset.collections, found.place.collection)
      and (found.name.is_key or not is_key_in(dataset.collections, found.place))
  }

  collection = try dataset.collections.first_where(each => each.name == collection_name)
  place = Place { collection: collection.name, fields: [field] }
  name = Name.of(collection.name, field, is_key: collection.keys.has(place.fields))
  partners = collection.keys
    .filter(key => key.has(field))
    .flat_map(key => key.filter(other => other != field))

  tally = dataset.tally_at(place)
  Field { place, name, tally, nulls: collection.rows.size - tally.rows, partners }
}

// A key that's given twice, even in another order, would otherwise tie with itself.
fn distinct_keys(collection: Collection) -> List<List<Text>> {
  claim every key in result { collection.has_key(key) }
  claim every key in collection.keys {
    if collection.has_key(key) { result.has(key) }
  }

  var distinct = List<List<Text>>()
  for at, key in collection.keys {
    if not collection.keys[..at].any(earlier => earlier.sorted() == key.sorted()) {
      distinct.push(key)
    }
  }

  distinct
}

// Returns the candidates from one collection's fields to a key of one field.
fn singles(dataset: Dataset, fields: [Field], key: Field, options: Options) -> List<Candidate> {
  proved require key.is_of(dataset), is_table_of(dataset, fields)
  proved require is_key_in(dataset.collections, key.place)
  claim every candidate in result { has_own_evidence(dataset, candidate, options) }
  claim has_links_from(dataset, fields, key.place, options, result)

  fields.filter_map(field => try_single(dataset, field, key, options))
}

fn try_single(dataset: Dataset, field: Field, key: Field, options: Options) -> Candidate? {
  proved require key.is_of(dataset), is_key_in(dataset.collections, key.place)
  proved require field.is_of(dataset), is_place_in(dataset.collections, field.place)
  claim if result is some(candidate) { has_own_evidence(dataset, candidate, options) }
  claim if qualifies_alone(dataset, field.place, key.place, options) {
    result is some(candidate) and candidate.source == field.place and candidate.target == key.place
  }

  if field.place == key.place { return none }

  proof tallies_show_containment(dataset, field.place, field.tally, key.place, key.tally)
  evidence = try weigh_single(dataset, field, key, options.min_containment)
  if evidence.score() < options.min_score { return none }
  Candidate { source: field.place, target: key.place, evidence }
}

fn weigh_single(dataset: Dataset, field: Field, key: Field, min_containment: Percent) -> Evidence? {
  claim if is_within(field.tally, key.tally) { result is not none }

  comparison = try compare(dataset, field, key)
  if not comparison.overlap.meets(min_containment) { return none }
  evidence_from(comparison.overlap, [comparison.judgment.clue])
}

// Returns none if the two have no value in common.
fn compare(dataset: Dataset, field: Field, key: Field) -> Comparison? {
  claim (result is not none) == share_a_value(field.tally, key.tally)
  claim if is_within(field.tally, key.tally) {
    result is some(comparison) and comparison.overlap.value_share == 100
  }

  claim if result is some(comparison) {
    comparison.overlap.found_rows == field.tally.rows_in(key.tally)
  }

  claim if is_field(dataset, field.tally, field.place) and result is some(comparison) {
    comparison.discounts(dataset, field, key)
  }

  matches = sweep.shared_values(field.tally, key.tally)
  if matches.is_empty() { return none }

  overlap = Overlap.of(field.tally, key.tally, matches)
  judgment = judge(dataset, field.tally, matches, overlap, field.name, key.name)
  Comparison { overlap, judgment }
}

fn evidence_from(overlap: Overlap, take clues: List<Clue>) -> Evidence {
  Evidence {
    containment: overlap.containment(),
    coverage: overlap.coverage,
    spread: overlap.spread,
    clues,
  }
}
