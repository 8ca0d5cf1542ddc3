// Sorting a pair's rows is the slow part of the search, and a wide collection has very many pairs.
// So this rules out those that can't meet the options, without sorting them.

part of search

fn PairKey.rules_out(self, first: Half, second: Half, options: Options) -> Bool {
  best = @best_overlap(first, second)
  not best.fits(options.min_containment)
    or @best_evidence(first, second, best).score() < options.min_score
}

// A row's pair is only in the key if both its values are in the key's fields. But a row that has a
// null doesn't count against it, so a pair may fit far better than either of its fields.
fn PairKey.best_overlap(self, first: Half, second: Half) -> Overlap {
  found_rows = min(first.comparison.overlap.found_rows, second.comparison.overlap.found_rows)
  fewest_rows = max(first.field.tally.rows - second.field.nulls, found_rows)
  Overlap {
    found: @tally.entries.size,
    found_rows,
    row_share: share(found_rows, fewest_rows),
    value_share: 100,
    coverage: 100,
    spread: 100,
  }
}

fn PairKey.best_evidence(self, first: Half, second: Half, best: Overlap) -> Evidence {
  evidence_from(best, clues_of_pair(first, second, beats_luck: @has_gaps_avoided_by(best)))
}
