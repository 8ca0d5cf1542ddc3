// Gathers the links of each field, or pair of fields, and puts the likeliest first.

part proofs/limiting

import ./links { Link }
import ./records { Place }

// What one field or pair may refer to. `links` has every target with the top score, so more than
// one means that the records can't decide. `runners_up` has the rest, from the highest score down.
// `left_out` counts the weaker targets that a limit removed.
pub data Proposal { links: List<Link>, runners_up: List<Link>, left_out: Size = 0 }

pub fn Proposal.is_ambiguous(self) -> Bool { @links.size > 1 }

pub spec fn Proposal.has(self, link: Link) -> Bool { @links.has(link) or @runners_up.has(link) }

// It has all the links of one field and no others, and it shows just those with the top score.
pub spec fn Proposal.shows_the_best_of(self, all: [Link]) -> Bool {
  not @links.is_empty() and every shown in @links {
    every link in all {
      is_rival = link.source.is_same_as(shown.source)
      @has(link) == is_rival
        and @links.has(link) == (is_rival and link.score == shown.score)
        and @runners_up.has(link) == (is_rival and link.score < shown.score)
    }
  }
}

// Its `links` tie, its runners-up score less and go down from there, and nothing is left out yet.
pub spec fn Proposal.is_ranked(self) -> Bool {
  @left_out == 0
    and not @links.is_empty()
    and (every link in @links { link.score == @links[0].score })
    and (every link in @runners_up { link.score < @links[0].score })
    and are_best_first(@runners_up)
}

pub spec fn are_best_first(links: [Link]) -> Bool {
  every later in 0..links.size {
    every earlier in 0..later { links[earlier].score >= links[later].score }
  }
}

// No field or pair has two proposals.
pub spec fn are_apart(proposals: [Proposal]) -> Bool {
  every later in 0..proposals.size {
    every earlier in 0..later {
      have_other_sources(proposals[earlier].links, proposals[later].links)
    }
  }
}

pub spec fn have_other_sources(links: [Link], others: [Link]) -> Bool {
  every link in links {
    every other in others { not link.source.is_same_as(other.source) }
  }
}

// It's `whole` without its last `left_out` runners-up, which score less than all that it shows.
pub spec fn Proposal.is_the_best_of(self, whole: Proposal) -> Bool {
  @links == whole.links
    and @runners_up.size + @left_out == whole.runners_up.size
    and @runners_up == whole.runners_up[..@runners_up.size]
    and every gone in whole.runners_up[@runners_up.size..] {
      every shown in @links + @runners_up { gone.score < shown.score }
    }
}

// Nothing is left out until the limit is reached, and past it only a tie is shown.
pub spec fn Proposal.fills(self, max_targets: Int) -> Bool {
  shown = @links + @runners_up
  if max_targets <= 0 or shown.size < max_targets { return @left_out == 0 }
  every at in max_targets..shown.size { shown[at].score == shown[max_targets - 1].score }
}

pub spec fn are_limited(proposals: [Proposal], wholes: [Proposal], max_targets: Int) -> Bool {
  proposals.size == wholes.size and every at, proposal in proposals {
    proposal.is_the_best_of(wholes[at]) and proposal.fills(max_targets)
  }
}

pub spec fn links_in(proposals: [Proposal]) -> [Link] {
  proposals.flat_map(proposal => proposal.links + proposal.runners_up)
}

pub fn rank(take links: List<Link>) -> List<Proposal> {
  // No link is made up or lost.
  claim every link in links_in(result) { (old links).has(link) }
  claim every link in old links { links_in(result).has(link) }

  // Whatever is shown for a field, no link of that field is better, and any that ties is beside it.
  claim every proposal in result { proposal.shows_the_best_of(links_in(result)) }
  claim every proposal in result { proposal.is_ranked() }
  claim are_apart(result)

  var proposals = List<Proposal>()
  for rivals in rivals_in(best_first(links)) {
    proposal = proposal_of(rivals)
    prove proposal.shows_the_best_of(old links)
    proposals.push(proposal)
  }

  proposals
}

// Keeps each proposal's best targets. A tie is never split, so there may be more than the limit.
pub fn limit(take proposals: List<Proposal>, max_targets: Size) -> List<Proposal> {
  proved require every proposal in proposals { proposal.is_ranked() }
  proved require are_apart(proposals)
  proved require every proposal in proposals { proposal.shows_the_best_of(links_in(proposals)) }
  claim are_limited(result, old proposals, max_targets)
  claim if max_targets == 0 { result == old proposals }
  claim every link in links_in(result) { links_in(old proposals).has(link) }
  claim every proposal in result { proposal.shows_the_best_of(links_in(result)) }
  claim are_apart(result)

  if max_targets == 0 { return proposals }

  for edit proposal in proposals { proposal.keep_best(max_targets) }
  prove every at, proposal in proposals { proposal.shows_the_best_of(links_in(proposals)) } by {
    a_limit_keeps_rivals_together(proposals, old proposals, max_targets, at)
  }

  proposals
}

fn Proposal.keep_best(edit self, max_targets: Size) {
  proved require @is_ranked(), max_targets > 0
  claim @is_the_best_of(old self) and @fills(max_targets)

  room = max_targets - @links.size
  if room >= @runners_up.size { return }

  kept = if room <= 0 {
    0
  } else {
    least = @runners_up[room - 1].score
    @runners_up.partition_point(link => link.score >= least)
  }

  @left_out = @runners_up.size - kept
  @runners_up.truncate(kept)
}

fn best_first(take links: List<Link>) -> List<Link> {
  claim every link in result { (old links).has(link) }
  claim every link in old links { result.has(link) }
  claim are_best_first(result)

  links.sort_by(link => (-link.score, link.source, link.target))
  links
}

// Groups the links by their subject, and keeps their order.
fn rivals_in(links: [Link]) -> List<List<Link>> {
  claim every link in links {
    any rivals in result { rivals.has(link) }
  }

  claim every rivals in result {
    every one in rivals {
      links.has(one)
        and every other in links { rivals.has(other) == other.source.is_same_as(one.source) }
    }
  }

  claim if are_best_first(links) {
    every rivals in result { are_best_first(rivals) }
  }

  claim every later in 0..result.size {
    every earlier in 0..later { have_other_sources(result[earlier], result[later]) }
  }

  links.group_by(link => subject_of(link)).values()
}

fn proposal_of(rivals: [Link]) -> Proposal {
  claim not result.links.is_empty()
  claim every link in result.links + result.runners_up { rivals.has(link) }
  claim every link in rivals { result.has(link) }
  claim every shown in result.links {
    every link in rivals {
      result.links.has(link) == (link.score == shown.score)
        and result.runners_up.has(link) == (link.score < shown.score)
    }
  }

  claim if are_best_first(rivals) { result.is_ranked() }

  top = rivals.max_by(link => link.score)?.score else panic("a group is never empty")
  Proposal {
    links: rivals.filter(link => link.score == top),
    runners_up: rivals.filter(link => link.score != top),
  }
}

// Two fields are the same pair, whichever way around a target's key has them.
fn subject_of(link: Link) -> Place {
  claim result.collection == link.source.collection
  claim is_permutation(result.fields, link.source.fields) and result.fields.is_sorted()

  Place { ..link.source, fields: link.source.fields.sorted() }
}
