import ./percent { Percent }
import ./scoring { Clue, Evidence }
import /tests/helpers/building { place }

fn link(fields: Str, target: Str, score: Percent) -> Link {
  clue = Clue { name_similarity: 0, shape: :ordinary }
  Link {
    source: place("a", fields),
    target: place(target, "id"),
    score,
    evidence: Evidence { containment: 100, coverage: 100, spread: 100, clues: [clue] },
    cardinality: :one_to_one,
    orphans: [],
  }
}

// Writes each proposal as its field, its best targets and then its others.
fn outline(links: List<Link>) -> List<Text> {
  rank(links).map(proposal => {
    best = proposal.links.map(each => each.target.collection).join("")
    others = proposal.runners_up.map(each => each.target.collection).join("")
    "{proposal.links[0].source} {best}/{others}"
  })
}

test "a field is shown with all of its best targets, and then the others" {
  links: List<Link> = [
    link("x", "s", 60),
    link("x", "r", 80),
    link("x", "t", 79),
    link("x", "q", 80),
  ]
  expect outline(links) == ["a.x qr/ts"]
  expect rank(links)[0].is_ambiguous()
  expect not rank([link("x", "s", 60), link("x", "r", 80)])[0].is_ambiguous()
}

test "the likeliest proposal comes first, and equal ones go by name" {
  expect outline([link("z", "r", 70), link("y", "r", 60), link("y", "s", 90), link("x", "r", 70)])
    == ["a.y s/r", "a.x r/", "a.z r/"]

  expect rank([]).is_empty()
}

test "a pair is one proposal in either order, apart from its fields' own" {
  expect outline([link("y,x", "s", 70), link("x,y", "r", 70), link("x", "t", 60)])
    == ["a.(x, y) rs/", "a.x t/"]
}
