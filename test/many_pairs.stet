// Fails if a wide collection takes much longer beside two-field keys than beside single ones, when
// none of its pairs is a link. The argument is its number of fields.

import references { Collection, Options }
import ./made_up/wide { key_pairs, readings }

// It should take at most about three times as long, and this leaves room for a busy machine.
const most_slowdown = 10

// The fields' values go from 1 to `highest`, and the keys have 100 numbers that are `key_step`
// apart.
data Layout {
  name: Text,
  highest: Int = 5000,
  null_percent: Int = 0,
  key_step: Int = 1,
  min_score: Int = 50,
}

const layouts: List<Layout> = [
  Layout { name: "mostly outside the keys" },
  Layout { name: "beside sparse keys", key_step: 50 },
  Layout { name: "mostly null", null_percent: 60 },
  Layout { name: "within the keys' fields", highest: 100 },
  Layout { name: "with any score", min_score: 0 },
]

fn joins(layout: Layout, keys: List<List<Text>>) -> List<Collection> {
  rows = key_pairs(layout.key_step)
  List.filled_by(5, at => Collection { name: "join{at}", fields: ["from", "to"], rows, keys })
}

// Returns the least time of three tries.
fn time_for(layout: Layout, width: Size, keys: List<List<Text>>) -> Duration {
  collections = joins(layout, keys) + [readings(width, layout.highest, layout.null_percent)]
  times = List.filled_by(3, _ => {
    start = Clock.monotonic()
    _ = references.discover(collections, Options { min_score: layout.min_score })
    Clock.monotonic() - start
  })

  times.min() else panic("there were three tries")
}

fn main() -> u8 {
  width = if Env.args() is [arg] { Size.of(arg.to_int() else return 2) else return 2 } else { 50 }
  verdicts = layouts.map(layout => {
    for_singles = time_for(layout, width, [["from"], ["to"]])
    for_pairs = time_for(layout, width, [["from", "to"]])
    Console.print("{layout.name}: single keys in {for_singles}, and pairs in {for_pairs}")
    for_pairs <= for_singles * most_slowdown
  })

  if verdicts.has(false) { 1 } else { 0 }
}
