// Gathers the links of each field, or pair of fields, and puts the likeliest first.

import ./links { Link }
import ./records { Place }

// What one field or pair may refer to. `links` has every target with the top score, so more than
// one means that the records can't decide. `runners_up` has the rest, from the highest score down.
pub data Proposal { links: List<Link>, runners_up: List<Link> }

pub fn Proposal.is_ambiguous(self) -> Bool { @links.size > 1 }

pub fn rank(take links: List<Link>) -> List<Proposal> {
  links.sort_by(link => (-link.score, link.source, link.target))

  var proposals = List<Proposal>()
  for _, rivals in links.group_by(link => subject_of(link)) {
    top = rivals[0].score
    proposals.push(Proposal {
      links: rivals.filter(link => link.score == top),
      runners_up: rivals.filter(link => link.score != top),
    })
  }

  proposals
}

// Two fields are the same pair, whichever way around a target's key has them.
fn subject_of(link: Link) -> Place { Place { ..link.source, fields: link.source.fields.sorted() } }
