// Sorting a pair's rows is the slow part of the search, and a wide collection has very many pairs.
// So this rules out those that can't meet the options, without sorting them.

part of search

// The first sample has about this many rows. None has more than every fourth, or it would cost
// nearly as much as it saves.
const first_sample = 16
const least_step = 4

// With fewer rows, sorting them all is quick enough that a sample doesn't pay.
const least_sampled_rows = 1000

// Fields can each fit where their pairs don't, so this also looks for orphans in samples of the
// rows. Which rows it takes only decides how soon a pair is ruled out, and never whether it's a
// link.
fn PairKey.rules_out(self, dataset: Dataset, first: Half, second: Half, options: Options) -> Bool {
  proved require is_pair_for(dataset, first, second, self)
  claim if result {
    not is_enough(dataset, pair_of(first.field, second.field), @place, options)
  }

  if not @could_take(first, second, 0, options) {
    proof too_many_orphans(dataset, first, second, self, 0, options)
    return true
  }

  rows = first.field.tally.rows + first.field.nulls
  if rows < least_sampled_rows { return false }

  var step = rows / first_sample
  while step >= least_step {
    sample = Tally.of(dataset.sample_at(joined(first.field, second.field), step))
    orphans = sweep.missing_values(sample, @tally).size
    if not @could_take(first, second, orphans, options) {
      proof a_sample_shows_orphans(dataset, pair_of(first.field, second.field), self, sample)
      proof too_many_orphans(dataset, first, second, self, orphans, options)
      return true
    }

    // Go on to a sample that should have enough orphans, if there is one.
    var growth = 2
    while sample.rows > 0
        and step / growth >= least_step
        and @could_take(first, second, orphans * growth, options) {
      growth *= 2
    }

    step /= growth
  }

  false
}

// Returns true if the pair might meet the options, given that it has at least this many orphans.
fn PairKey.could_take(self, first: Half, second: Half, orphans: Size, options: Options) -> Bool {
  best = @best_overlap(first, second, orphans)
  best.fits(options.min_containment)
    and @best_evidence(first, second, best).score() >= options.min_score
}

// A row's pair is only in the key if both its values are in the key's fields. But a row that has a
// null doesn't count against it, so a pair may fit far better than either of its fields.
fn PairKey.best_overlap(self, first: Half, second: Half, orphans: Size) -> Overlap {
  found = @tally.entries.size
  found_rows = min(first.comparison.overlap.found_rows, second.comparison.overlap.found_rows)
  fewest_rows = max(first.field.tally.rows - second.field.nulls, found_rows + orphans)
  Overlap {
    found,
    found_rows,
    row_share: share(found_rows, fewest_rows),
    value_share: if orphans == 0 { 100 } else { share(found, found + orphans) },
    coverage: 100,
    spread: 100,
  }
}

fn PairKey.best_evidence(self, first: Half, second: Half, best: Overlap) -> Evidence {
  evidence_from(best, clues_of_pair(first, second, beats_luck: @has_gaps_avoided_by(best)))
}
