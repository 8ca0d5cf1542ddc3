// Gathers the links of each field, or pair of fields, and puts the likeliest first.

import ./links { Link }
import ./records { Place }

// What one field or pair may refer to. `links` has every target with the top score, so more than
// one means that the records can't decide. `runners_up` has the rest, from the highest score down.
// `left_out` counts the weaker targets that a limit removed.
pub data Proposal { links: List<Link>, runners_up: List<Link>, left_out: Size = 0 }

pub fn Proposal.is_ambiguous(self) -> Bool { @links.size > 1 }

pub spec fn Proposal.has(self, link: Link) -> Bool { @links.has(link) or @runners_up.has(link) }

// It has all the links of one field and no others, and it shows just those with the top score.
pub spec fn Proposal.shows_the_best_of(self, all: [Link]) -> Bool {
  not @links.is_empty() and every shown in @links {
    every link in all {
      is_rival = link.source.is_same_as(shown.source)
      @has(link) == is_rival
        and @links.has(link) == (is_rival and link.score == shown.score)
        and @runners_up.has(link) == (is_rival and link.score < shown.score)
    }
  }
}

pub spec fn links_in(proposals: [Proposal]) -> [Link] {
  proposals.flat_map(proposal => proposal.links + proposal.runners_up)
}

pub fn rank(take links: List<Link>) -> List<Proposal> {
  // No link is made up or lost.
  claim every link in links_in(result) { (old links).has(link) }
  claim every link in old links { links_in(result).has(link) }

  // Whatever is shown for a field, no link of that field is better, and any that ties is beside it.
  claim every proposal in result { proposal.shows_the_best_of(links_in(result)) }

  var proposals = List<Proposal>()
  for rivals in rivals_in(best_first(links)) {
    proposal = proposal_of(rivals)
    prove proposal.shows_the_best_of(old links)
    proposals.push(proposal)
  }

  proposals
}

// Keeps each proposal's best targets. A tie is never split, so there may be more than the limit.
pub fn limit(take proposals: List<Proposal>, max_targets: Size) -> List<Proposal> {
  if max_targets == 0 { return proposals }

  for edit proposal in proposals { proposal.keep_best(max_targets) }
  proposals
}

fn Proposal.keep_best(edit self, max_targets: Size) {
  room = max_targets - @links.size
  if room >= @runners_up.size { return }

  kept = if room <= 0 {
    0
  } else {
    least = @runners_up[room - 1].score
    @runners_up.partition_point(link => link.score >= least)
  }

  @left_out = @runners_up.size - kept
  @runners_up.truncate(kept)
}

fn best_first(take links: List<Link>) -> List<Link> {
  claim every link in result { (old links).has(link) }
  claim every link in old links { result.has(link) }

  links.sort_by(link => (-link.score, link.source, link.target))
  links
}

// Groups the links by their subject, and keeps their order.
fn rivals_in(links: [Link]) -> List<List<Link>> {
  claim every link in links {
    any rivals in result { rivals.has(link) }
  }

  claim every rivals in result {
    every one in rivals {
      links.has(one)
        and every other in links { rivals.has(other) == other.source.is_same_as(one.source) }
    }
  }

  links.group_by(link => subject_of(link)).values()
}

fn proposal_of(rivals: [Link]) -> Proposal {
  claim not result.links.is_empty()
  claim every link in result.links + result.runners_up { rivals.has(link) }
  claim every link in rivals { result.has(link) }
  claim every shown in result.links {
    every link in rivals {
      result.links.has(link) == (link.score == shown.score)
        and result.runners_up.has(link) == (link.score < shown.score)
    }
  }

  top = rivals.max_by(link => link.score)?.score else panic("a group is never empty")
  Proposal {
    links: rivals.filter(link => link.score == top),
    runners_up: rivals.filter(link => link.score != top),
  }
}

// Two fields are the same pair, whichever way around a target's key has them.
fn subject_of(link: Link) -> Place {
  claim result.collection == link.source.collection
  claim is_permutation(result.fields, link.source.fields) and result.fields.is_sorted()

  Place { ..link.source, fields: link.source.fields.sorted() }
}
