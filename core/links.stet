// What a link really does in the records: its cardinality and its orphans. These are worked out
// afresh from the two places, so they don't depend on how the link was found or scored.

import ./dataset { Dataset }
import ./percent { Percent }
import ./records { Place }
import ./scoring { Evidence }
import ./sweep { Tally }

// A link that the search thinks likely.
pub data Candidate { source: Place, target: Place, evidence: Evidence }

// A value, or a pair of them, that the source has and the target lacks.
pub data Orphan { values: List<Text>, rows: Size }

// A side is "many" if some value that's on both sides is in more than one of its rows.
pub table Cardinality | is_from_many: Bool | is_to_many: Bool {
  one_to_one          | false              | false
  many_to_one         | true               | false
  one_to_many         | false              | true
  many_to_many        | true               | true
}

// Each of the source's fields refers to the target's field at the same position.
pub data Link {
  source: Place,
  target: Place,
  score: Percent,
  evidence: Evidence,
  cardinality: Cardinality,
  orphans: List<Orphan>,
}

pub fn Link.is_exact(self) -> Bool { @orphans.is_empty() }

Link is Shown {
  fn text(self) -> Text {
    fit = if @is_exact() { "exact" } else { @orphans.size.with_noun("orphan", "orphans") }
    "{@source} -> {@target}: score {@score}, {@cardinality.name.replace("_", " ")}, {fit}"
  }
}

pub fn measure(dataset: Dataset, candidate: Candidate) -> Link {
  field = Tally.of(dataset.codes_at(candidate.source))
  key = Tally.of(dataset.codes_at(candidate.target))
  width = candidate.source.fields.size
  orphans = sweep.missing_values(field, key).map(entry => {
    Orphan { values: dataset.values_of(entry.code, width), rows: entry.rows }
  })

  Link {
    source: candidate.source,
    target: candidate.target,
    score: candidate.evidence.score(),
    evidence: candidate.evidence,
    cardinality: cardinality_of(field, key),
    orphans,
  }
}

fn cardinality_of(field: Tally, key: Tally) -> Cardinality {
  matches = sweep.shared_values(field, key)
  is_from_many = matches.any(found => field.entries[found.in_field].rows > 1)
  is_to_many = matches.any(found => key.entries[found.in_key].rows > 1)
  match (is_from_many, is_to_many) {
    (false, false) => :one_to_one
    (true, false) => :many_to_one
    (false, true) => :one_to_many
    (true, true) => :many_to_many
  }
}
