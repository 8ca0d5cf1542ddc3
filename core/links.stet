// What a link really does in the records: its cardinality, orphans and respelled values. These are
// worked out afresh from the two places, so they don't depend on how the link was found or scored.

import ./cleaning { Allowances }
import ./dataset { Dataset }
import ./matching { KeyIndex, Miss }
import ./percent { Percent }
import ./records { Collection, Place, values_at }
import ./scoring { Evidence }
import ./sweep { Tally }

// A link that the search thinks likely.
pub data Candidate { source: Place, target: Place, evidence: Evidence }

// A value, or a pair of them, that the source has and the target lacks in any allowed spelling.
pub data Orphan { values: List<Text>, rows: Size }

// A value or a pair that the target has only in other spellings, which are its `matches`.
pub data Respelled { values: List<Text>, rows: Size, matches: List<List<Text>> }

// A link is from many if several rows refer to one of the target's, and to many if one row refers
// to several.
pub table Cardinality | is_from_many: Bool | is_to_many: Bool {
  one_to_one          | false              | false
  many_to_one         | true               | false
  one_to_many         | false              | true
  many_to_many        | true               | true
}

// Each of the source's fields refers to the target's field at the same position.
pub data Link {
  source: Place,
  target: Place,
  score: Percent,
  evidence: Evidence,
  cardinality: Cardinality,
  orphans: List<Orphan>,
  respelled: List<Respelled> = [],
}

pub fn Link.is_exact(self) -> Bool { @orphans.is_empty() and @respelled.is_empty() }

Link is Shown {
  fn text(self) -> Text {
    var flaws = List<Text>()
    if not @orphans.is_empty() { flaws.push(@orphans.size.with_noun("orphan", "orphans")) }
    if not @respelled.is_empty() { flaws.push("{@respelled.size} respelled") }

    fit = if @is_exact() { "exact" } else { flaws.join(", ") }
    "{@source} -> {@target}: score {@score}, {@cardinality.name.replace("_", " ")}, {fit}"
  }
}

pub spec fn has_no_orphan(collections: [Collection], source: Place, target: Place) -> Bool {
  every values in values_at(collections, source) { values_at(collections, target).has(values) }
}

pub spec fn Link.is_true_of(self, collections: [Collection]) -> Bool {
  rows = values_at(collections, @source)
  key = values_at(collections, @target)
  are_the_orphans(@orphans, rows, key)
    and @cardinality.is_from_many == repeats_a_value_of(rows, key)
    and @cardinality.is_to_many == repeats_a_value_of(key, rows)
}

// Every value is in the key or is listed, just once. What's listed isn't in the key, and is counted
// right.
pub spec fn are_the_orphans(orphans: [Orphan], rows: [List<Text>], key: [List<Text>]) -> Bool {
  orphans.all_distinct(orphan => orphan.values)
    and (every values in rows {
      key.has(values) or any orphan in orphans { orphan.values == values }
    })
    and every orphan in orphans {
      not key.has(orphan.values) and orphan.rows == rows.count_of(orphan.values) > 0
    }
}

pub spec fn repeats_a_value_of(rows: [List<Text>], others: [List<Text>]) -> Bool {
  any values in others { rows.count_of(values) > 1 }
}

pub spec fn is_measure_of(link: Link, candidate: Candidate, collections: [Collection]) -> Bool {
  link.source == candidate.source
    and link.target == candidate.target
    and link.evidence == candidate.evidence
    and link.score == candidate.evidence.score()
    and link.is_true_of(collections)
    and link.is_exact() == has_no_orphan(collections, link.source, link.target)
}

pub fn measure_all(dataset: Dataset, candidates: [Candidate], allow: Allowances) -> List<Link> {
  claim result.size == candidates.size
  claim every at, link in result { is_measure_of(link, candidates[at], dataset.collections) }

  // Many links may go to one large key, so each key is indexed just once.
  var keys = Map<Place, KeyIndex>()
  for candidate in candidates {
    invariant every place, key in keys { dataset.is_tally_of(key.tally, place) }

    if not keys.has(candidate.target) {
      keys[candidate.target] = KeyIndex.of(dataset, candidate.target, allow)
    }
  }

  candidates.map(candidate => {
    key = keys.get(candidate.target) else panic("every target was indexed")
    measure(dataset, candidate, key, allow)
  })
}

fn measure(dataset: Dataset, candidate: Candidate, key: KeyIndex, allow: Allowances) -> Link {
  require candidate.source.fields.size == candidate.target.fields.size
  proved require dataset.is_tally_of(key.tally, candidate.target)
  claim is_measure_of(result, candidate, dataset.collections)

  field = dataset.tally_at(candidate.source)
  width = candidate.source.fields.size
  misses = key.misses_of(dataset, field, width, allow)
  Link {
    source: candidate.source,
    target: candidate.target,
    score: candidate.evidence.score(),
    evidence: candidate.evidence,
    cardinality: cardinality_of(field, key.tally, misses),
    orphans: orphans_among(dataset, misses, width),
    respelled: respelled_among(dataset, misses, width),
  }
}

fn orphans_among(dataset: Dataset, misses: [Miss], width: Size) -> List<Orphan> {
  misses.filter_map(miss => {
    if not miss.matches.is_empty() { return none }
    some(Orphan { values: dataset.values_of(miss.entry.code, width), rows: miss.entry.rows })
  })
}

fn respelled_among(dataset: Dataset, misses: [Miss], width: Size) -> List<Respelled> {
  misses.filter_map(miss => {
    if miss.matches.is_empty() { return none }
    some(Respelled {
      values: dataset.values_of(miss.entry.code, width),
      rows: miss.entry.rows,
      matches: miss.matches.map(entry => dataset.values_of(entry.code, width)),
    })
  })
}

fn cardinality_of(field: Tally, key: Tally, misses: [Miss]) -> Cardinality {
  matches = sweep.shared_values(field, key)
  is_from_many = matches.any(found => field.entries[found.in_field].rows > 1)
    or matching.share_a_row(misses, field)
  is_to_many = matches.any(found => key.entries[found.in_key].rows > 1)
    or misses.any(miss => miss.refers_to_many())
  match (is_from_many, is_to_many) {
    (false, false) => :one_to_one
    (true, false) => :many_to_one
    (false, true) => :one_to_many
    (true, true) => :many_to_many
  }
}
