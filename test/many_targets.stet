// Fails unless a limit keeps just the best few of very many targets, for very many fields. The
// argument is the number of keys, and of fields that fit them all.

import references { Collection, Options, Row }

const best_count = 3

fn codes(prefix: Str, count: Size) -> List<Row> {
  List.filled_by(count, at => [some("{prefix}{at}")])
}

// Every field fits every key. Three keys have nothing more, and the rest have values of their own.
fn made_up(count: Size) -> List<Collection> {
  keys = List.filled_by(count, at => {
    extra = if at < best_count { 0 } else { 20 + at % 20 }
    rows = codes("s", 10) + codes("own{at}-", extra)
    Collection { name: "list{at}", fields: ["code"], rows, keys: [["code"]] }
  })

  keys + List.filled_by(count, at => {
    Collection { name: "log{at}", fields: ["item"], rows: codes("s", 10) }
  })
}

// Returns how many targets each log's field shows, and how many it leaves out.
fn counts(collections: [Collection], max_targets: Size) -> List<(Int, Int)> {
  start = Clock.monotonic()
  proposals = references.discover(collections, Options { min_score: 20, max_targets })
  Console.print("a limit of {max_targets}: {Clock.monotonic() - start}")

  proposals
    .filter(proposal => proposal.links[0].source.fields == ["item"])
    .map(proposal => (proposal.links.size + proposal.runners_up.size, Int(proposal.left_out)))
}

fn main() -> u8 {
  count = if Env.args() is [arg] { Size.of(arg.to_int() else return 2) else return 2 } else { 200 }
  collections = made_up(count)
  if counts(collections, 0) != List.filled(count, (count, 0)) { return 1 }

  limited = counts(collections, best_count)
  if limited == List.filled(count, (best_count, count - best_count)) { 0 } else { 1 }
}
