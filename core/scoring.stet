// Turns what's known about a candidate link into its score.

import ./percent { Percent }

pub const default_min_score = 50

// A word such as id earns a name this much. One with less only has a word in common with the
// target's, as customer_age has, and that's no hint of a link.
pub const least_hint = 30

// What a field's values look like, which decides how much a match is worth. The columns are the
// most that its name can earn, what it earns just by fitting, and the most that coverage and spread
// can add to that.
pub table Shape | for_name: Percent | for_fitting: Percent | for_usage: Percent {
  flag          | 75                | 0                    | 15
  counter       | 90                | 0                    | 32
  ordinary      | 90                | 0                    | 65
  distinctive   | 90                | 60                   | 30
}

pub data Clue { name_similarity: Percent, shape: Shape }

pub data Evidence {
  // How much of the field is in the key: the mean of its share of rows and of distinct values.
  containment: Percent,
  // How many of the key's distinct values the field uses.
  coverage: Percent,
  // How evenly those are spread from the key's first value to its last.
  spread: Percent,
  // One for each field of the link.
  clues: List<Clue>,
  // Whether the same link scores higher in the other direction.
  is_backward: Bool = false,
} where 1 <= clues.size <= 2

// The evidence as it was before the link was compared with its opposite.
pub spec fn Evidence.unmarked(self) -> Evidence { Evidence { ..self, is_backward: false } }

pub fn Evidence.score(self) -> Percent {
  // Small numbers aren't proposed just for being in a key, however well they fill it, and whatever
  // field they're paired with.
  claim if any clue in @clues {
    clue.name_similarity < least_hint and clue.shape is :flag | :counter
  } {
    result < default_min_score
  }

  // But the discount never hides an exact link whose name is the target's.
  claim if every clue in @clues { clue.name_similarity == 100 } {
    if @containment == 100 and not @is_backward { result >= default_min_score }
  }

  usage = (@coverage + @spread) / 2
  first = @clues[0].strength(usage)
  last = @clues[@clues.size - 1].strength(usage)

  // The weaker field of a pair counts most, or any number beside order_id would pass for a line's.
  strength = (3 * min(first, last) + max(first, last)) / 4

  // The other quarter would still be enough for tenant_id to carry store_rating.
  ceiling = if @clues.any(clue => clue.lacks_needed_hint()) { default_min_score - 1 } else { 100 }
  score = min(strength, ceiling) * @containment / 100
  if @is_backward { score / 2 } else { score }
}

// Of two keys that fit each other, returns true if this is the one that refers. The score can't
// settle that alone, since a real link's orphans lower it and leave the opposite link exact.
pub fn Evidence.outweighs(self, opposite: Evidence) -> Bool {
  claim if result { @score() > opposite.score() }

  @score() > opposite.score() and @naming() >= opposite.naming()
}

// How much the names say about the target, beyond a word such as id.
fn Evidence.naming(self) -> Int {
  @clues.sum(clue => max(clue.name_similarity - least_hint, 0))
}

fn Clue.lacks_needed_hint(self) -> Bool {
  @shape is :flag | :counter and @name_similarity < least_hint
}

// Either the name or the values can make the case, so each removes a share of the doubt.
fn Clue.strength(self, usage: Percent) -> Percent {
  from_name = @name_similarity * @shape.for_name / 100
  from_values = @shape.for_fitting + usage * @shape.for_usage / 100
  100 - (100 - from_name) * (100 - from_values) / 100
}

pub proof fn better_evidence_scores_no_less(evidence: Evidence, better: Evidence) {
  require evidence.containment <= better.containment, evidence.is_backward == better.is_backward
  require evidence.coverage <= better.coverage, evidence.spread <= better.spread
  require evidence.clues.size == better.clues.size,
    every at, clue in better.clues {
      clue.name_similarity == evidence.clues[at].name_similarity
        and (clue.shape == evidence.clues[at].shape or clue.shape == :distinctive)
    }

  claim evidence.score() <= better.score()

  usage = (evidence.coverage + evidence.spread) / 2
  better_usage = (better.coverage + better.spread) / 2
  last = evidence.clues.size - 1
  better_clue_is_no_weaker(evidence.clues[0], usage, better.clues[0], better_usage)
  better_clue_is_no_weaker(evidence.clues[last], usage, better.clues[last], better_usage)
}

proof fn better_clue_is_no_weaker(clue: Clue, usage: Percent, better: Clue, better_usage: Percent) {
  require usage <= better_usage, clue.name_similarity == better.name_similarity
  require better.shape == clue.shape or better.shape == :distinctive
  claim clue.strength(usage) <= better.strength(better_usage)
}
