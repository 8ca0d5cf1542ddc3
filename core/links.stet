// What a link really does in the records: its cardinality, orphans and respelled values. These are
// worked out afresh from the two places, so they don't depend on how the link was found or scored.

part proofs/measuring

import ./cleaning { Allowances }
import ./dataset { Dataset }
import ./matching { KeyIndex, Miss }
import ./percent { Percent }
import ./records { Collection, Place, values_at }
import ./scoring { Evidence }
import ./sweep { Entry, Tally }

// A link that the search thinks likely.
pub data Candidate { source: Place, target: Place, evidence: Evidence }

// A value, or a pair of them, that the source has and the target lacks in any allowed spelling.
pub data Orphan { values: List<Text>, rows: Size }

// A value or a pair that the target has only in other spellings, which are its `matches`.
pub data Respelled { values: List<Text>, rows: Size, matches: List<List<Text>> }

// A link is from many if several rows refer to one of the target's, and to many if one row refers
// to several.
pub table Cardinality | is_from_many: Bool | is_to_many: Bool {
  one_to_one          | false              | false
  many_to_one         | true               | false
  one_to_many         | false              | true
  many_to_many        | true               | true
}

// Each of the source's fields refers to the target's field at the same position.
pub data Link {
  source: Place,
  target: Place,
  score: Percent,
  evidence: Evidence,
  cardinality: Cardinality,
  orphans: List<Orphan>,
  respelled: List<Respelled> = [],
}

pub fn Link.is_exact(self) -> Bool { @orphans.is_empty() and @respelled.is_empty() }

Link is Shown {
  fn text(self) -> Text {
    var flaws = List<Text>()
    if not @orphans.is_empty() { flaws.push(@orphans.size.with_noun("orphan", "orphans")) }
    if not @respelled.is_empty() { flaws.push("{@respelled.size} respelled") }

    fit = if @is_exact() { "exact" } else { flaws.join(", ") }
    "{@source} -> {@target}: score {@score}, {@cardinality.name.replace("_", " ")}, {fit}"
  }
}

pub spec fn has_no_orphan(collections: [Collection], source: Place, target: Place) -> Bool {
  every values in values_at(collections, source) { values_at(collections, target).has(values) }
}

pub spec fn Link.is_true_of(self, collections: [Collection], allow: Allowances) -> Bool {
  rows = values_at(collections, @source)
  key = values_at(collections, @target)
  are_the_orphans(@orphans, rows, key, allow)
    and are_the_respelled(@respelled, rows, key, allow)
    and @cardinality.is_from_many == comes_from_many(rows, key, allow)
    and @cardinality.is_to_many == goes_to_many(rows, key, allow)
}

// Every value that's like none of the key's is listed, just once, and is counted right. No other
// is.
pub spec fn are_the_orphans(
  orphans: [Orphan],
  rows: [List<Text>],
  key: [List<Text>],
  allow: Allowances,
) -> Bool {
  opaque

  orphans.all_distinct(orphan => orphan.values)
    and (every values in rows {
      if is_orphaned(values, key, allow) {
        any orphan in orphans { orphan.values == values }
      }
    })
    and every orphan in orphans {
      is_orphaned(orphan.values, key, allow) and orphan.rows == rows.count_of(orphan.values) > 0
    }
}

// The same goes for the respelled values, and each has all its matches.
pub spec fn are_the_respelled(
  respelled: [Respelled],
  rows: [List<Text>],
  key: [List<Text>],
  allow: Allowances,
) -> Bool {
  opaque

  respelled.all_distinct(each => each.values)
    and (every values in rows {
      if is_respelled(values, key, allow) {
        any each in respelled { each.values == values }
      }
    })
    and every each in respelled {
      is_respelled(each.values, key, allow)
        and each.rows == rows.count_of(each.values) > 0
        and each.has_its_matches_in(key, allow)
    }
}

pub spec fn is_orphaned(values: List<Text>, key: [List<Text>], allow: Allowances) -> Bool {
  not key.has(values) and not is_respelled(values, key, allow)
}

pub spec fn is_respelled(values: List<Text>, key: [List<Text>], allow: Allowances) -> Bool {
  not key.has(values) and any other in key { allow.are_alike(values, other) }
}

// It lists each of the key's values that it's like, just once, and no other.
pub spec fn Respelled.has_its_matches_in(self, key: [List<Text>], allow: Allowances) -> Bool {
  @matches.all_distinct(other => other)
    and (every other in @matches { key.has(other) and allow.are_alike(@values, other) })
    and every other in key {
      if allow.are_alike(@values, other) { @matches.has(other) }
    }
}

pub spec fn refers_to(
  values: List<Text>,
  other: List<Text>,
  key: [List<Text>],
  allow: Allowances,
) -> Bool {
  if key.has(values) { values == other } else { allow.are_alike(values, other) }
}

// Two rows refer to one of the key's. They may have the same spelling.
pub spec fn comes_from_many(rows: [List<Text>], key: [List<Text>], allow: Allowances) -> Bool {
  opaque

  any target in key {
    any one in rows {
      any other in rows {
        refers_to(one, target, key, allow)
          and refers_to(other, target, key, allow)
          and (one != other or rows.count_of(one) > 1)
      }
    }
  }
}

// A row refers to two of the key's. They may have the same spelling.
pub spec fn goes_to_many(rows: [List<Text>], key: [List<Text>], allow: Allowances) -> Bool {
  opaque

  any values in rows {
    any one in key {
      any other in key {
        refers_to(values, one, key, allow)
          and refers_to(values, other, key, allow)
          and (one != other or key.count_of(one) > 1)
      }
    }
  }
}

pub spec fn repeats_a_value_of(rows: [List<Text>], others: [List<Text>]) -> Bool {
  any values in others { rows.count_of(values) > 1 }
}

// Its cardinality is what joining the values as they're spelled would give.
pub spec fn Link.has_cardinality_as_spelled(self, collections: [Collection]) -> Bool {
  rows = values_at(collections, @source)
  key = values_at(collections, @target)
  @cardinality.is_from_many == repeats_a_value_of(rows, key)
    and @cardinality.is_to_many == repeats_a_value_of(key, rows)
}

pub spec fn is_measure_of(
  link: Link,
  candidate: Candidate,
  collections: [Collection],
  allow: Allowances,
) -> Bool {
  link.source == candidate.source
    and link.target == candidate.target
    and link.evidence == candidate.evidence
    and link.score == candidate.evidence.score()
    and link.is_true_of(collections, allow)
    and link.is_exact() == has_no_orphan(collections, link.source, link.target)
    and (link.respelled.is_empty() or not allow.are_off())
    and if link.respelled.is_empty() { link.has_cardinality_as_spelled(collections) }
}

pub fn measure_all(dataset: Dataset, candidates: [Candidate], allow: Allowances) -> List<Link> {
  claim result.size == candidates.size
  claim every at, link in result {
    is_measure_of(link, candidates[at], dataset.collections, allow)
  }

  // Many links may go to one large key, so each key is indexed just once.
  var keys = Map<Place, KeyIndex>()
  for candidate in candidates {
    invariant every place, key in keys { key.is_of(dataset, place, allow) }

    if not keys.has(candidate.target) {
      keys[candidate.target] = KeyIndex.of(dataset, candidate.target, allow)
    }
  }

  candidates.map(candidate => {
    key = keys.get(candidate.target) else panic("every target was indexed")
    measure(dataset, candidate, key, allow)
  })
}

fn measure(dataset: Dataset, candidate: Candidate, key: KeyIndex, allow: Allowances) -> Link {
  require candidate.source.fields.size == candidate.target.fields.size
  proved require key.is_of(dataset, candidate.target, allow)
  claim is_measure_of(result, candidate, dataset.collections, allow)

  field = dataset.tally_at(candidate.source)
  width = candidate.source.fields.size
  misses = key.misses_of(dataset, field, width, allow)
  orphans = orphans_among(dataset, misses, width)
  respelled = respelled_among(dataset, misses, width)
  cardinality = cardinality_of(field, key.tally, misses)

  spec join = Join {
    rows: values_at(dataset.collections, candidate.source),
    key: values_at(dataset.collections, candidate.target),
    row_tally: field,
    key_tally: key.tally,
    misses,
    width,
    allow,
  }

  proof orphans_are_listed(dataset, join, orphans)
  proof respelled_are_listed(dataset, join, respelled)
  proof from_many_is_found(dataset, join)
  proof to_many_is_found(dataset, join)
  proof lists_show_exactness(orphans, respelled, join.rows, join.key, allow)
  Link {
    source: candidate.source,
    target: candidate.target,
    score: candidate.evidence.score(),
    evidence: candidate.evidence,
    cardinality,
    orphans,
    respelled,
  }
}

fn orphans_among(dataset: Dataset, misses: [Miss], width: Size) -> List<Orphan> {
  proved require are_readable(dataset, misses, width)
  claim are_orphans_among(result, dataset, misses, width)

  var orphans = List<Orphan>()
  orphans.reserve(misses.count(miss => miss.matches.is_empty()))
  for at, miss in misses {
    // The claim holds of the misses so far.
    invariant are_orphans_among(orphans, dataset, misses[..at], width)

    if miss.matches.is_empty() {
      values = dataset.values_of(miss.entry.code, width)
      orphans.push(Orphan { values, rows: miss.entry.rows })
    }
  }

  orphans
}

fn respelled_among(dataset: Dataset, misses: [Miss], width: Size) -> List<Respelled> {
  proved require are_readable(dataset, misses, width)
  claim are_respelled_among(result, dataset, misses, width)

  misses.filter(miss => not miss.matches.is_empty()).map(miss => Respelled {
    values: dataset.values_of(miss.entry.code, width),
    rows: miss.entry.rows,
    matches: miss.matches.map(entry => dataset.values_of(entry.code, width)),
  })
}

fn cardinality_of(field: Tally, key: Tally, misses: [Miss]) -> Cardinality {
  claim result.is_from_many
    == (repeats_a_code_of(field, key) or matching.have_a_row_in_common(misses, field))
  claim result.is_to_many
    == (repeats_a_code_of(key, field) or any miss in misses { miss.refers_to_many() })

  matches = sweep.shared_values(field, key)
  is_from_many = matches.any(found => field.entries[found.in_field].rows > 1)
    or matching.share_a_row(misses, field)
  is_to_many = matches.any(found => key.entries[found.in_key].rows > 1)
    or misses.any(miss => miss.refers_to_many())
  match (is_from_many, is_to_many) {
    (false, false) => :one_to_one
    (true, false) => :many_to_one
    (false, true) => :one_to_many
    (true, true) => :many_to_many
  }
}
