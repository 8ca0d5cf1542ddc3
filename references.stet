// Finds which fields in one record collection probably refer to keys in another.
//
//     for proposal in references.discover([customers, orders]) {
//       for link in proposal.links { Console.print("{link}") }
//     }

pub module

import csv
import ./core/cleaning
import ./core/dataset { Dataset }
import ./core/links
import ./core/percent
import ./core/ranking { links_in }
import ./core/records
import ./core/scoring
import ./core/search

// What goes in.
pub type Collection = records.Collection
pub type Row = records.Row
pub type Options = search.Options
pub type Allowances = cleaning.Allowances
pub type Problem = records.Problem
pub type Reason = records.Reason

// What comes out.
pub type Proposal = ranking.Proposal
pub type Link = links.Link
pub type Place = records.Place
pub type Cardinality = links.Cardinality
pub type Orphan = links.Orphan
pub type Respelled = links.Respelled
pub type Evidence = scoring.Evidence
pub type Clue = scoring.Clue
pub type Shape = scoring.Shape
pub type Percent = percent.Percent

// Returns a proposal for each field, or pair of fields, that probably refers to a key, with the
// likeliest first. It fails if a name is repeated, or a row or a key doesn't fit its collection.
pub fn discover(collections: [Collection], options: Options = Options {}) -> List<Proposal>
    fails Problem {
  // Links are weighed on these. With no allowance, they're the collections as they were given.
  spec cleaned = options.allow.clean_cells(collections)

  // Nothing else is refused.
  claim succeeds == records.are_valid(collections)

  // A link is called exact if and only if the target has the values of every row that has no null.
  claim if succeeds {
    every link in links_in(result) {
      link.is_exact() == links.has_no_orphan(collections, link.source, link.target)
    }
  }

  // Each link's orphans, respelled values and cardinality are those of the records.
  claim if succeeds {
    every link in links_in(result) { link.is_true_of(collections, options.allow) }
  }

  // Only an allowance makes a value respelled. A link with none, such as an exact one, has a
  // cardinality that doesn't depend on the allowances.
  claim if succeeds {
    every link in links_in(result) {
      if link.respelled.is_empty() {
        link.has_cardinality_as_spelled(collections)
      } else {
        not options.allow.are_off()
      }
    }
  }

  // Each link goes from a field or a pair to a declared key, and has the score of its evidence.
  claim if succeeds {
    every link in links_in(result) {
      search.could_link(collections, link.source, link.target)
        and link.score == link.evidence.score() >= options.min_score
    }
  }

  // That evidence is what the link gets when it's weighed by itself.
  claim if succeeds {
    every link in links_in(result) {
      search.evidence_for(Dataset.of(cleaned), link.source, link.target, options.min_containment)
        == link.evidence.unmarked()
    }
  }

  // No field or pair has two proposals, so none has two limits.
  claim if succeeds { ranking.are_apart(result) }

  // A proposal has every link of its field, and `links` has just those with the top score.
  claim if succeeds {
    every proposal in result { proposal.shows_the_best_of(links_in(result)) }
  }

  // With no limit, every link that meets the options is shown, and so is any that ties with it.
  // `a_limit_only_removes_the_weakest` says what a limit changes.
  claim if succeeds and options.max_targets == 0 {
    every source: Place {
      every target: Place {
        if search.must_be_shown(Dataset.of(cleaned), source, target, options) {
          any link in links_in(result) { link.source == source and link.target == target }
        }
      }
    }
  }

  // However links are weighed, a min_score of 0 finds every exact one.
  claim if succeeds and options.min_score == 0 and options.max_targets == 0 {
    every source: Place {
      every target: Place {
        if search.could_link(collections, source, target)
            and search.is_contained(collections, source, target) {
          any link in links_in(result) { link.source == source and link.target == target }
        }
      }
    }
  }

  // A score is only halved if the link the other way is weighed higher, and is named no worse.
  claim if succeeds {
    every link in links_in(result) {
      if link.evidence.is_backward {
        search.is_outweighed(Dataset.of(cleaned), link.source, link.target, options.min_containment)
      }
    }
  }

  // A field that's judged to be a flag or a counter needs a hint from its name.
  claim if succeeds and options.min_score >= scoring.default_min_score {
    every link in links_in(result) {
      every clue in link.evidence.clues {
        if clue.shape is :flag | :counter { clue.name_similarity >= scoring.least_hint }
      }
    }
  }

  // So does one whose values really are a flag, a short counter or row numbers.
  claim if succeeds and options.min_score >= scoring.default_min_score {
    every link in links_in(result) {
      search.has_hints_for_small_numbers(cleaned, link.source, link.target, link.evidence.clues)
        and search.has_names_for_row_numbers(Dataset.of(cleaned), link.source, link.target)
    }
  }

  // Links are found and scored on the cleaned cells, but measured on the cells as they're spelled.
  dataset = Dataset.of(collections)
  candidates = if options.allow.are_off() {
    search.candidates(dataset, options)
  } else {
    search.candidates(Dataset.of(options.allow.clean_cells(collections)), options)
  }

  proof search.cleaning_keeps_links(collections, cleaned, options.allow)
  measured = links.measure_all(dataset, candidates, options.allow)

  ranking.limit(ranking.rank(measured), options.max_targets)
}

// Each proposal is the one that there'd be with no limit, in the same place, less its weakest
// runners-up, which it counts. It has as many targets as the limit, and more only for a tie.
pub proof fn a_limit_only_removes_the_weakest(collections: [Collection], options: Options) {
  claim if discover(collections, options) returns limited {
    if discover(collections, Options { ..options, max_targets: 0 }) returns unlimited {
      ranking.are_limited(limited, unlimited, options.max_targets)
    }
  }
}

// Reads a collection from CSV text whose first row names the fields. A cell is null if it's spelled
// as one of `nulls`. A column with an empty heading is dropped if all its cells are empty or null,
// unless a key names it.
pub fn read_csv(
  name: Str,
  text: Str,
  take keys: List<List<Text>> = [],
  separator: csv.Separator = ',',
  nulls: [Text] = [""],
) -> Collection fails csv.ParseError {
  var reader = csv.named_reader(text, separator), rows = List<Row>()
  while reader.next() {
    rows.push(reader.row.map(cell => if nulls.has(cell) { none } else { some(cell) }))
  }

  records.without_blank_columns(Collection { name, fields: reader.names, rows, keys })
}
