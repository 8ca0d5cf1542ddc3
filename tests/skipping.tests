// The search skips pairs that can't meet the options, and mustn't skip one that only just does.

import random
import references { Collection, Link, Options, Row }
import ./helpers/answers { all_links, shown }
import ./helpers/building { collection, numbers }
import ./helpers/drawing { one_of }

test "a pair is found if just half its rows are in the key, though its orphans all come first" {
  pairs: List<Text> = ["east,a1", "west,b2"]
  seats = collection("seats", "hall,seat", pairs, ["hall,seat"])
  rows = numbers(1, 500).map(n => "east,z{n}") + List.filled_by(500, at => pairs[at % 2])
  any_score = Options { min_score: 0 }
  expect shown([seats, collection("tickets", "hall,seat", rows)], any_score)
    == ["tickets.(hall, seat) -> seats.(hall, seat): score 24, many to one, 500 orphans"]

  expect shown([seats, collection("tickets", "hall,seat", rows + ["east,z501"])], any_score) == []
}

// A key with gaps, and a log of its pairs among nulls and orphans. Those may come at regular
// intervals, or at one end, so that a sample of the rows is nothing like the rest.
fn seats_and_log(seed: u32) -> List<Collection> {
  var rng = random.new(seed), pairs = List<Row>()
  (side, prefix) = ([2, 4, 12][rng.below(3)], one_of(edit rng, ["", "", "x"]))
  for first in 0..side {
    for second in 0..side {
      if (first + second) % 3 != 0 { pairs.push(["{prefix}{first}", "{prefix}{second}"]) }
    }
  }

  (count, period) = ([0, 1000, 1000][rng.below(3)] + 8 * (1 + rng.below(48)), 2 + rng.below(4))
  (range, layout, odds) = ([side, 2 * side, 1000][rng.below(3)], rng.below(3), rng.below(10))
  null_odds = [0, 0, 5, 10][rng.below(4)]
  rows = List.filled_by(count, at => {
    var row = copy pairs[rng.below(pairs.size)]
    if [at % period == 0, at < count * odds / 10, rng.below(10) < odds][layout] {
      row[rng.below(2)] = "{prefix}{rng.below(range)}"
      if rng.below(10) < null_odds { row[rng.below(2)] = none }
    }

    row
  })

  fields: List<Text> = ["hall_id", "seat_id"]
  [
    Collection { name: "seats", fields, rows: pairs, keys: [fields] },
    Collection { name: "log", fields: if rng.below(2) == 0 { fields } else { ["a", "b"] }, rows },
  ]
}

// The highest `min_containment` that the link meets.
fn best_share(link: Link, log: Collection) -> Int {
  pairs = log.rows.filter(row => row.all(cell => cell is not none))
  (rows, values) = (pairs.size, Set.of(pairs).size)
  orphaned_rows = link.orphans.sum(orphan => orphan.rows)
  max(100 * (rows - orphaned_rows) / rows, 100 * (values - link.orphans.size) / values)
}

test "a pair is found, with the same evidence, by the strictest options that it meets" (seed: u32) {
  collections = seats_and_log(seed)
  everything = all_links(collections, Options { min_score: 0, min_containment: 0 })
  for link in everything {
    strictest = Options { min_score: link.score, min_containment: best_share(link, collections[1]) }
    expect all_links(collections, strictest).has(link)
  }
}
