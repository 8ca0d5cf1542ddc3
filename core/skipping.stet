// Sorting a pair's rows is the slow part of the search, and a wide collection has very many pairs.
// So this rules out those that can't meet the options, without sorting them.

part of search

// The first sample has about this many rows. None has more than every fourth, or it would cost
// nearly as much as it saves.
const first_sample = 16
const least_step = 4

// With fewer rows, sorting them all is quick enough that a sample doesn't pay.
const least_sampled_rows = 1000

// What some of a pair's rows show: how many have no null, and how many distinct orphans they have.
data Sample { rows: Size, orphans: Size }

// Fields can each fit where their pairs don't, so this also looks for orphans in larger and larger
// samples of the rows.
fn PairKey.rules_out(self, dataset: Dataset, first: Half, second: Half, options: Options) -> Bool {
  proved require is_pair_for(dataset, first, second, self)
  claim if result {
    not qualifies_alone(dataset, pair_of(first.field, second.field), @place, options)
  }

  if not @could_meet_options(first, second, 0, options) {
    proof too_many_orphans(dataset, first, second, self, 0, options)
    return true
  }

  rows = first.field.tally.rows + first.field.nulls
  if rows < least_sampled_rows { return false }

  var step = rows / first_sample
  while step >= least_step {
    sample = @sample_of(dataset, first, second, step)
    if not @could_meet_options(first, second, sample.orphans, options) {
      proof too_many_orphans(dataset, first, second, self, sample.orphans, options)
      return true
    }

    step = sample.next_step(step, orphans => @could_meet_options(first, second, orphans, options))
  }

  false
}

// Looks at every `step`th row. The whole pair has at least the orphans that those do.
fn PairKey.sample_of(self, dataset: Dataset, first: Half, second: Half, step: Int) -> Sample {
  proved require is_pair_for(dataset, first, second, self)
  claim has_orphans(dataset, pair_of(first.field, second.field), self, result.orphans)

  tally = Tally.of(dataset.sample_at(joined(first.field, second.field), step))
  proof a_sample_shows_orphans(dataset, pair_of(first.field, second.field), self, tally)
  Sample { rows: tally.rows, orphans: sweep.missing_values(tally, @tally).size }
}

// Guesses the step of a sample that would have too many orphans, if they come at this one's rate.
// That only decides how soon a pair is ruled out, and never whether it's a link.
fn Sample.next_step(self, step: Int, could_have: pure fn(Size) -> Bool) -> Int {
  var growth = 2
  while @rows > 0 and step / growth >= least_step and could_have(@orphans * growth) { growth *= 2 }

  step / growth
}

// Returns true if the pair might meet the options, given that it has at least this many orphans.
fn PairKey.could_meet_options(
  self,
  first: Half,
  second: Half,
  orphans: Size,
  options: Options,
) -> Bool {
  best = @best_overlap(first, second, orphans)
  best.meets(options.min_containment)
    and @best_evidence(first, second, best).score() >= options.min_score
}

// A row's pair is only in the key if both its values are in the key's fields. But a row that has a
// null doesn't count against it, so a pair may fit far better than either of its fields.
fn PairKey.best_overlap(self, first: Half, second: Half, orphans: Size) -> Overlap {
  found = @tally.entries.size
  found_rows = min(first.comparison.overlap.found_rows, second.comparison.overlap.found_rows)
  fewest_rows = max(first.field.tally.rows - second.field.nulls, found_rows + orphans)
  Overlap {
    found,
    found_rows,
    row_share: share(found_rows, fewest_rows),
    value_share: if orphans == 0 { 100 } else { share(found, found + orphans) },
    coverage: 100,
    spread: 100,
  }
}

fn PairKey.best_evidence(self, first: Half, second: Half, best: Overlap) -> Evidence {
  evidence_from(best, clues_of_pair(first, second, beats_luck: @has_gaps_avoided_by(best)))
}
