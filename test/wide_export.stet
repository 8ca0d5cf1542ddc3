// Fails unless a wide collection of numbers, beside some two-field keys, is searched in seconds and
// changes no link.

import random
import references { Collection, Proposal, Row }

const joins: List<(Text, Text, Text)> = [
  ("user_roles", "user_id", "role_id"),
  ("post_tags", "post_id", "tag_id"),
  ("film_actors", "film_id", "actor_id"),
  ("team_players", "team_id", "player_id"),
  ("book_authors", "book_id", "author_id"),
]

// Each has the 1,000 pairs from 1 to 100 whose sum is a multiple of 10.
fn keys() -> List<Collection> {
  var rows = List<Row>()
  for first in 1..=100 {
    for second in 1..=100 {
      if (first + second) % 10 == 0 { rows.push(["{first}", "{second}"]) }
    }
  }

  joins.map(((name, first, second)) => {
    Collection { name, fields: [first, second], rows, keys: [[first, second]] }
  })
}

fn readings() -> Collection {
  var rng = random.new(1)
  fields = List.filled_by(200, at => "sensor{at}")
  rows = List.filled_by(50_000, _ => fields.map(_ => some("{1 + rng.below(5000)}")))
  Collection { name: "readings", fields, rows }
}

fn link_count(proposals: [Proposal]) -> Int {
  proposals.sum(proposal => proposal.links.size + proposal.runners_up.size)
}

fn main() -> u8 {
  expected = references.discover(keys())
  collections = keys() + [readings()]
  start = Clock.monotonic()
  found = references.discover(collections)
  took = Clock.monotonic() - start
  Console.print("{link_count(found)} links in {took}")
  if found == expected and link_count(found) == 40 and took <= 10s { 0 } else { 1 }
}
