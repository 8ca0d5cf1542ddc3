// Compares the package, on random collections, with a slow model that looks at rows directly.

import random
import references {
  Allowances, Collection, Evidence, Link, Options, Orphan, Percent, Place, Proposal, Respelled, Row,
}
import ./spellings { cleaned, untidy }
import ./helpers/answers { all_links }
import ./helpers/building { with_cells }

const field_names: List<Text> = ["id", "user_id", "line_no", "x"]
const odd_values: List<Text> = ["", "01", "-1", "a", "ab", "true"]

// Values and names come from small pools, so that fields often overlap and targets often tie.
fn world(seed: u32) -> List<Collection> {
  var rng = random.new(seed), collections = List<Collection>()
  (range, most_rows) = if seed % 4 == 0 { (9, 60) } else { (3, 7) }
  for name in ["users", "left", "right"] {
    var rows = List.filled_by(rng.below(most_rows), _ => random_row(edit rng, range))
    if rng.below(2) == 0 and collections.last() is some(earlier) {
      rows = earlier.rows.last_items(earlier.rows.size - rng.below(earlier.rows.size / 3 + 1))
    }

    keys = List.filled_by(rng.below(4), _ => {
      var key = copy field_names
      rng.shuffle(edit key)
      key.truncate(1 + rng.below(2))
      key
    })

    collections.push(Collection { name, fields: field_names, rows, keys })
  }

  collections
}

fn random_row(edit rng: random.Rng, range: Int) -> Row {
  List.filled_by(field_names.size, _ => match rng.below(12) {
    0 => none
    1 => some(odd_values[rng.below(odd_values.size)])
    else => some("{rng.below(range)}")
  })
}

// The values of each row that has no null in these fields.
fn values_at(collections: [Collection], place: Place) -> List<List<Text>> {
  collection = collections.first_where(each => each.name == place.collection) else panic("no such")
  collection.rows
    .map(row => place.fields.filter_map(field => row[try collection.fields.find(field)]))
    .filter(values => values.size == place.fields.size)
}

fn expected_links(collections: [Collection], min_containment: Int) -> List<(Place, Place)> {
  var sources = List<Place>(), targets = List<Place>()
  for collection in collections {
    for first in collection.fields {
      sources.push(Place { collection: collection.name, fields: [first] })
      for second in collection.fields.filter(field => field != first) {
        sources.push(Place { collection: collection.name, fields: [first, second] })
      }
    }

    for at, key in collection.keys {
      is_repeat = collection.keys[..at].any(earlier => earlier.sorted() == key.sorted())
      if not is_repeat {
        targets.push(Place { collection: collection.name, fields: key })
      }
    }
  }

  var links = List<(Place, Place)>()
  for target in targets {
    key = values_at(collections, target)
    for source in sources {
      if is_same_place(source, target) or source.fields.size != target.fields.size { continue }
      rows = values_at(collections, source)
      found = rows.filter(values => key.has(values))
      fits_by_rows = 100 * found.size >= min_containment * rows.size
      fits_by_values = 100 * Set.of(found).size >= min_containment * Set.of(rows).size
      if found.size > 0 and (fits_by_rows or fits_by_values) { links.push((source, target)) }
    }
  }

  links.sorted()
}

fn is_same_place(a: Place, b: Place) -> Bool {
  a.collection == b.collection and Set.of(a.fields) == Set.of(b.fields)
}

test "every field and pair that fits a key is found, and no other" (seed: u32, least: Percent) {
  collections = world(seed)
  links = all_links(collections, Options { min_score: 0, min_containment: least })
  expect links.map(link => (link.source, link.target)).sorted()
    == expected_links(collections, least)
}

test "each link's orphans and cardinality are those of the rows" (seed: u32) {
  collections = world(seed)
  for link in all_links(collections, Options { min_score: 0 }) {
    rows = values_at(collections, link.source)
    key = values_at(collections, link.target)
    orphaned = rows.filter(values => not key.has(values))
    expect link.is_exact() == orphaned.is_empty()
    expect link.is_exact() == (link.evidence.containment == 100)
    expect link.orphans.flat_map(orphan => List.filled(orphan.rows, orphan.values)).sorted()
      == orphaned.sorted()

    expect link.orphans.size == Set.of(orphaned).size
    expect link.cardinality.is_from_many
      == key.any(values => rows.count(each => each == values) > 1)
    expect link.cardinality.is_to_many == rows.any(values => key.count(each => each == values) > 1)
  }
}

// Whole numbers come first, by their value, and then the other texts.
fn sort_key(values: [Text]) -> List<(Int, Int, Text)> {
  values.map(text => {
    number = cleaned(text, Allowances { spaces: true, numbers: true }).to_int()
    if number is some(n) { (0, n, text) } else { (1, 0, text) }
  })
}

// Each tenth of the sorted key earns the lesser of its share of the key and of the shared values.
fn expected_spread(key: [List<Text>], shared: Set<List<Text>>) -> Int {
  in_order = distinct_in_order(key)
  (size, bands) = (in_order.size, min(10, in_order.size))
  var credit = 0
  for at in 0..bands {
    band = in_order[at * size / bands..(at + 1) * size / bands]
    credit += min(band.size * shared.size, band.count(values => shared.has(values)) * size)
  }

  100 * credit / (size * shared.size)
}

test "each link's containment, coverage and spread are those of the rows" (seed: u32) {
  collections = world(seed)
  anything = Options { min_score: 0, min_containment: 0 }
  for link in all_links(collections, anything) {
    rows = values_at(collections, link.source)
    key = values_at(collections, link.target)
    found = rows.filter(values => key.has(values))
    shared = Set.of(found)
    expect link.evidence.containment
      == (100 * found.size / rows.size + 100 * shared.size / Set.of(rows).size) / 2

    expect link.evidence.coverage == 100 * shared.size / Set.of(key).size

    swapped_spread = expected_spread(
      key.map(values => values.reversed()),
      Set.of(found.map(values => values.reversed())),
    )
    expect link.evidence.spread == (expected_spread(key, shared) + swapped_spread) / 2
  }
}

fn joins(source: Place, target: Place) -> Set<Text> {
  Set.of(List.filled_by(source.fields.size, at => {
    "{source.collection}.{source.fields[at]} = {target.collection}.{target.fields[at]}"
  }))
}

fn forward_score(link: Link) -> Int { Evidence { ..link.evidence, is_backward: false }.score() }

// Any name counts as if it had a word such as id.
fn naming(link: Link) -> Int {
  link.evidence.clues.sum(clue => max(Int(clue.name_similarity), 30))
}

test "a link is backward just when its opposite scores more, and is named no worse" (seed: u32) {
  links = all_links(world(seed), Options { min_score: 0 })
  routes = links.map(link => joins(link.source, link.target))
  for link in links {
    opposite = routes.find(joins(link.target, link.source))
    expect link.evidence.is_backward
      == (opposite is some(at)
        and forward_score(links[at]) > forward_score(link)
        and naming(links[at]) >= naming(link))
  }
}

test "a proposal has all of one field's targets, and its best ones tie" (seed: u32) {
  proposals = references.discover(world(seed), Options { min_score: 0 })
  links = all_links(world(seed), Options { min_score: 0 })
  expect proposals.map(proposal => -proposal.links[0].score).is_sorted()

  for proposal in proposals {
    rivals = links.filter(link => is_same_place(link.source, proposal.links[0].source))
    expect proposal.links == rivals.filter(link => rivals.all(other => other.score <= link.score))
    expect proposal.links + proposal.runners_up == rivals
    expect rivals.map(link => -link.score).is_sorted()
    expect proposal.is_ambiguous() == (rivals.get(1)?.score == rivals[0].score)
  }
}

test "a copy of a target ties with it" (seed: u32) {
  var collections = world(seed)
  collections[2] = Collection { ..collections[1], name: "right" }
  collections[0].keys = []

  for proposal in references.discover(collections, Options { min_score: 0 }) {
    if proposal.links[0].source.collection != "users" { continue }
    expect proposal.links.count(link => link.target.collection == "left") * 2 == proposal.links.size
  }
}

test "a higher min_score only leaves out the links below it" (seed: u32, min_score: Percent) {
  collections = world(seed)
  everything = all_links(collections, Options { min_score: 0 })
  expect all_links(collections, Options { min_score })
    == everything.filter(link => link.score >= min_score)
}

// A target stays unless the limit is used up by better ones.
fn expected_within(proposal: Proposal, limit: Int) -> Proposal {
  all = proposal.links + proposal.runners_up
  kept = all.filter(link => limit == 0 or all.count(other => other.score > link.score) < limit)
  Proposal {
    links: proposal.links.filter(link => kept.has(link)),
    runners_up: proposal.runners_up.filter(link => kept.has(link)),
    left_out: all.size - kept.size,
  }
}

test "a limit leaves out just the targets that enough others beat" (seed: u32, drawn: Options) {
  collections = untidy(world(seed), seed)
  options = each(drawn, Options { ..drawn, min_score: 0, min_containment: 0 })
  unlimited = references.discover(collections, Options { ..options, max_targets: 0 })
  for max_targets in [0, 1, 2, 3, 5, drawn.max_targets] {
    expect references.discover(collections, Options { ..options, max_targets })
      == unlimited.map(proposal => expected_within(proposal, max_targets))
  }
}

// A drawn limit could hide the links that a test compares, so this tries none and a small one too.
fn with_each_limit(options: Options) -> Options {
  Options { ..options, max_targets: each(0, 2, options.max_targets) }
}

test "the order of collections, fields and rows changes nothing" (seed: u32) {
  collections = world(seed)
  var rng = random.new(seed), reordered = collections.reversed()
  for edit collection in reordered {
    rng.shuffle(edit collection.rows)
    collection.fields.reverse()
    for edit row in collection.rows { row.reverse() }
  }

  options = Options { min_score: 0 }
  expect references.discover(reordered, options) == references.discover(collections, options)
}

test "nor does shuffling them, or the keys, with any options" (seed: u32, drawn: Options) {
  options = with_each_limit(drawn)

  // A key that's given twice counts in the order it was first given, so this gives each just once.
  var collections = if each(false, true) { untidy(world(seed), seed) } else { world(seed) }
  for edit collection in collections {
    collection.keys = collection.keys.group_by(key => key.sorted()).map((_, keys) => keys[0])
  }

  var rng = random.new(seed), shuffled = copy collections
  rng.shuffle(edit shuffled)
  for edit collection in shuffled {
    var order = List.filled_by(field_names.size, at => at)
    rng.shuffle(edit order)
    collection.fields = order.map(at => collection.fields[at])
    collection.rows = collection.rows.map(row => order.map(at => row[at]))
    rng.shuffle(edit collection.rows)
    rng.shuffle(edit collection.keys)
  }

  expect references.discover(shuffled, options) == references.discover(collections, options)
}

// What's said of each link, whichever way around its fields are written.
fn verdicts(collections: [Collection]) -> List<(List<Text>, Int, Bool)> {
  proposals = references.discover(collections, Options { min_score: 0 })
  best = proposals.flat_map(proposal => proposal.links)
  all_links(collections, Options { min_score: 0 })
    .map(link => (joins(link.source, link.target).keys().sorted(), Int(link.score), best.has(link)))
    .sorted()
}

test "the order of a key's fields changes no link, score or tie" (seed: u32) {
  collections = world(seed)
  var rng = random.new(seed), swapped = copy collections
  for edit collection in swapped {
    for edit key in collection.keys { rng.shuffle(edit key) }
  }

  expect verdicts(swapped) == verdicts(collections)
}

test "every short text is cleaned as the model cleans it" {
  allow = Allowances {
    spaces: each(false, true),
    case: each(false, true),
    numbers: each(false, true),
  }

  var texts: List<Text> = [""]
  for _ in 0..4 {
    texts = texts.flat_map(text => " \t\n+-.07AzÉ".char_list().map(char => "{text}{char}"))
    for text in texts { expect allow.clean(text) == cleaned(text, allow) }
  }
}

// Leaves out what each link says about spellings.
fn findings(links: [Link]) -> List<(Place, Place, Percent, Evidence)> {
  links.map(link => (link.source, link.target, link.score, link.evidence))
}

test "allowances find what cleaning every cell first would" (seed: u32, drawn: Options) {
  options = with_each_limit(drawn)
  collections = untidy(world(seed), seed)
  tidy = with_cells(collections, text => cleaned(text, options.allow))
  found = references.discover(collections, options)
  expected = references.discover(tidy, Options { ..options, allow: Allowances {} })
  expect found.map(each => (findings(each.links), findings(each.runners_up), each.left_out))
    == expected.map(each => (findings(each.links), findings(each.runners_up), each.left_out))
}

// The positions of the key's rows that a value or a pair refers to.
fn referred_by(values: List<Text>, key: [List<Text>], allow: Allowances) -> List<Int> {
  positions = List.filled_by(key.size, at => Int(at))
  if key.has(values) { return positions.filter(at => key[at] == values) }

  form = values.map(text => cleaned(text, allow))
  positions.filter(at => key[at].map(text => cleaned(text, allow)) == form)
}

fn distinct_in_order(rows: [List<Text>]) -> List<List<Text>> {
  Set.of(rows).keys().sorted_by(values => sort_key(values))
}

test "what a link reports is true of the rows as they're spelled" (seed: u32, allow: Allowances) {
  collections = untidy(world(seed), seed)
  for link in all_links(collections, Options { min_score: 0, allow }) {
    rows = values_at(collections, link.source)
    key = values_at(collections, link.target)
    var orphans = List<Orphan>(), respelled = List<Respelled>()
    for values in distinct_in_order(rows).filter(each => not key.has(each)) {
      count = rows.count(each => each == values)
      matches = distinct_in_order(referred_by(values, key, allow).map(at => key[at]))
      if matches.is_empty() {
        orphans.push(Orphan { values, rows: count })
      } else {
        respelled.push(Respelled { values, rows: count, matches })
      }
    }

    expect link.orphans == orphans
    expect link.respelled == respelled
    expect link.is_exact() == rows.all(values => key.has(values))

    referred = rows.map(values => referred_by(values, key, allow))
    in_all = referred.flat_map(positions => positions)
    expect link.cardinality.is_from_many == (Set.of(in_all).size < in_all.size)
    expect link.cardinality.is_to_many == referred.any(positions => positions.size > 1)
  }
}

fn exact_links(collections: [Collection], allow: Allowances) -> List<(Place, Place, Int)> {
  all_links(collections, Options { min_score: 0, allow })
    .filter(link => link.is_exact())
    .map(link => (link.source, link.target, Int(link.cardinality)))
    .sorted()
}

test "an exact link stays exact, with the same cardinality" (seed: u32, allow: Allowances) {
  collections = untidy(world(seed), seed)
  expect exact_links(collections, allow) == exact_links(collections, Allowances {})
}

test "any collections are either refused or searched" (
  collections: List<Collection>,
  allow: Allowances,
) {
  proposals = references.discover(collections, Options { allow }) catch _ { return }
  expect proposals.all(proposal => not proposal.links.is_empty())
}
