// Why a proposal still has all the links that are shown for its field, once some are left out.

part of ranking

proof fn a_limit_keeps_rivals_together(
  proposals: [Proposal],
  wholes: [Proposal],
  max_targets: Int,
  at: Int,
) {
  require are_limited(proposals, wholes, max_targets), are_apart(wholes), 0 <= at < wholes.size
  require every whole in wholes { whole.shows_the_best_of(links_in(wholes)) }
  claim proposals[at].shows_the_best_of(links_in(proposals))

  prove every other in 0..wholes.size {
    every link in proposals[other].links + proposals[other].runners_up {
      if wholes[at].has(link) { other == at }
    }
  } by {
    one_proposal_has_it(wholes, at, other, link)
  }

  prove every link in links_in(proposals) {
    links_in(wholes).has(link) and proposals[at].has(link) == wholes[at].has(link)
  }
}

proof fn one_proposal_has_it(proposals: [Proposal], one: Int, other: Int, link: Link) {
  require are_apart(proposals), 0 <= one < proposals.size, 0 <= other < proposals.size
  require every proposal in proposals { proposal.shows_the_best_of(links_in(proposals)) }
  require links_in(proposals).has(link), proposals[one].has(link), proposals[other].has(link)
  claim one == other

  (ours, theirs) = (proposals[one].links[0].source, proposals[other].links[0].source)
  prove ours.is_same_as(theirs) and theirs.is_same_as(ours)
}
