// Fails unless a wide collection of numbers, beside some two-field keys, is searched in seconds and
// changes no link.

import references { Collection, Proposal }
import ./made_up/wide { key_pairs, readings }

const joins: List<(Text, Text, Text)> = [
  ("user_roles", "user_id", "role_id"),
  ("post_tags", "post_id", "tag_id"),
  ("film_actors", "film_id", "actor_id"),
  ("team_players", "team_id", "player_id"),
  ("book_authors", "book_id", "author_id"),
]

fn keys() -> List<Collection> {
  joins.map(((name, first, second)) => {
    Collection { name, fields: [first, second], rows: key_pairs(), keys: [[first, second]] }
  })
}

fn link_count(proposals: [Proposal]) -> Int {
  proposals.sum(proposal => proposal.links.size + proposal.runners_up.size)
}

fn main() -> u8 {
  expected = references.discover(keys())
  collections = keys() + [readings(200, highest: 5000)]
  start = Clock.monotonic()
  found = references.discover(collections)
  took = Clock.monotonic() - start
  Console.print("{link_count(found)} links in {took}")
  if found == expected and link_count(found) == 40 and took <= 10s { 0 } else { 1 }
}
