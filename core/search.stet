// Tries fields against keys, and returns the candidates that score well enough.

part pairs

import ./dataset { Dataset, parts_of }
import ./links { Candidate }
import ./names { Name }
import ./overlap { Overlap, counts_rows, is_short_run, longest_small_run, nearly_all, shape_of }
import ./percent { Percent }
import ./records { Collection, Place }
import ./scoring { Clue, Evidence, Shape, default_min_score, least_hint }
import ./sweep { Tally }

pub data Options {
  // A link that scores less than this is left out.
  min_score: Percent = default_min_score,
  // A link needs this share of the field's rows, or of its distinct values, to be in the key.
  min_containment: Percent = 50,
}

// `partners` are the fields that this one makes a key with.
data Field { place: Place, name: Name, tally: Tally, partners: List<Text> }

// How one field compares with one field of a key. `is_row_number` says that the field is a key
// itself, that it's a flag or a counter, and that its name doesn't suggest the other's collection.
data Comparison { overlap: Overlap, clue: Clue, is_row_number: Bool }

pub fn candidates(dataset: Dataset, options: Options) -> List<Candidate> {
  tables = dataset.collections.map(collection => fields_of(dataset, collection))

  var found = List<Candidate>()
  for at, collection in dataset.collections {
    for key in distinct_keys(collection) {
      parts = key.map(name => collection.fields.find(name) else panic("keys were validated"))
      if parts is [first, second] {
        pair_key = PairKey.of(dataset, tables[at][first], tables[at][second])
        for fields in tables { found.append(pairs(dataset, fields, pair_key, options)) }
      } else {
        for fields in tables {
          found.append(singles(dataset, fields, tables[at][parts[0]], options))
        }
      }
    }
  }

  mark_backward(edit found)
  found.filter(candidate => candidate.evidence.score() >= options.min_score)
}

// Two keys that share most of their values each fit the other, but usually just one refers.
fn mark_backward(edit found: List<Candidate>) {
  scores = Map.of(found, each => (route(each.source, each.target), each.evidence.score()))
  for edit candidate in found {
    opposite = scores.get(route(candidate.target, candidate.source)) else continue
    candidate.evidence.is_backward = opposite > candidate.evidence.score()
  }
}

// Identifies a link, whichever of its two fields is written first.
fn route(source: Place, target: Place) -> (Text, Text, List<(Text, Text)>) {
  joins = List.filled_by(source.fields.size, at => (source.fields[at], target.fields[at]))
  (source.collection, target.collection, joins.sorted())
}

fn fields_of(dataset: Dataset, collection: Collection) -> List<Field> {
  collection.fields.map(field => {
    place = Place { collection: collection.name, fields: [field] }
    name = Name.of(collection.name, field, is_key: collection.keys.has(place.fields))
    partners = collection.keys
      .filter(key => key.has(field))
      .flat_map(key => key.filter(other => other != field))

    Field { place, name, tally: Tally.of(dataset.codes_at(place)), partners }
  })
}

// A key that's given twice, even in another order, would otherwise tie with itself.
fn distinct_keys(collection: Collection) -> List<List<Text>> {
  var seen = Set<List<Text>>()
  collection.keys.filter(key => seen.add(key.sorted()))
}

// Returns the candidates from one collection's fields to a key of one field.
fn singles(dataset: Dataset, fields: [Field], key: Field, options: Options) -> List<Candidate> {
  fields.filter_map(field => {
    if field.place == key.place { return none }

    comparison = try compare(dataset, field, key)
    evidence = try options.admit(comparison.overlap, [comparison.clue])
    some(Candidate { source: field.place, target: key.place, evidence })
  })
}

// Returns none if the two have no value in common.
fn compare(dataset: Dataset, field: Field, key: Field) -> Comparison? {
  matches = sweep.shared_values(field.tally, key.tally)
  if matches.is_empty() { return none }

  overlap = Overlap.of(field.tally, key.tally, matches)
  shape = shape_of(dataset, field.tally, matches, overlap)
  is_counting_key =
    field.name.is_key and (shape is :flag | :counter or counts_rows(dataset, field.tally))

  // Any two collections' row numbers fit each other, and they're often named alike too.
  is_row_number = is_counting_key and not field.name.suggests_collection_of(key.name)
  name_similarity: Percent = if is_row_number { 0 } else { field.name.similarity_to(key.name) }
  is_rating = name_similarity < least_hint and is_short_run(dataset, field.tally, matches)
  is_counter = (is_row_number or is_rating) and shape != :flag
  clue = Clue { name_similarity, shape: if is_counter { :counter } else { shape } }
  Comparison { overlap, clue, is_row_number }
}

// Returns the evidence for a candidate, if it's enough.
fn Options.admit(self, overlap: Overlap, take clues: List<Clue>) -> Evidence? {
  evidence = Evidence {
    containment: overlap.containment(),
    coverage: overlap.coverage,
    spread: overlap.spread,
    clues,
  }

  if overlap.fits(@min_containment) and evidence.score() >= @min_score { evidence } else { none }
}
