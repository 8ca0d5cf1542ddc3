fn single(name_similarity: Percent, shape: Shape, usage: Percent) -> Evidence {
  Evidence {
    containment: 100,
    coverage: usage,
    spread: usage,
    clues: [Clue { name_similarity, shape }],
  }
}

fn score_of(name_similarity: Percent, shape: Shape, usage: Percent) -> Int {
  single(name_similarity, shape, usage).score()
}

test score_of {
  100, :ordinary, 100 => 97
  100, :flag, 0       => 75
  0, :distinctive, 0  => 60
  0, :ordinary, 100   => 65
  0, :ordinary, 50    => 32
  30, :counter, 100   => 51
  0, :counter, 100    => 32
  0, :flag, 100       => 15
}

test "orphans, and a better link the other way, lower the score" {
  evidence = single(0, :distinctive, 100)
  expect evidence.score() == 90
  expect Evidence { ..evidence, containment: 80 }.score() == 72
  expect Evidence { ..evidence, is_backward: true }.score() == 45
}

test "a well-named field doesn't carry a nameless counter beside it" {
  clues: List<Clue> = [
    Clue { name_similarity: 100, shape: :distinctive },
    Clue { name_similarity: 0, shape: :counter },
  ]

  expect Evidence { containment: 100, coverage: 100, spread: 100, clues }.score() == 48
}

test "nor does it carry one whose name is just short of a hint" {
  (name_similarity, score): (Percent, Int) = each((29, 49), (30, 63))
  clues: List<Clue> = [
    Clue { name_similarity: 100, shape: :distinctive },
    Clue { name_similarity, shape: :counter },
  ]

  expect Evidence { containment: 100, coverage: 100, spread: 100, clues }.score() == score
}

test "better evidence never lowers a score" (evidence: Evidence, better: Percent) {
  score = evidence.score()
  expect Evidence { ..evidence, containment: max(evidence.containment, better) }.score() >= score
  expect Evidence { ..evidence, coverage: max(evidence.coverage, better) }.score() >= score
  expect Evidence { ..evidence, spread: max(evidence.spread, better) }.score() >= score

  var renamed = copy evidence
  renamed.clues[0].name_similarity = max(evidence.clues[0].name_similarity, better)
  expect renamed.score() >= score

  var reshaped = copy evidence
  reshaped.clues[0].shape = :distinctive
  expect reshaped.score() >= score
}
