type Small = Int where -3 <= it <= 40

fn tally_of(codes: [Small]) -> Tally { Tally.of(codes.map(code => Int(code))) }

test "a tally counts each distinct value, in order" {
  expect Tally.of([7, 2, 7]).entries == [Entry { code: 2, rows: 1 }, Entry { code: 7, rows: 2 }]
  expect Tally.of([]).entries.is_empty()
}

test "the sweeps agree with looking each value up" (ours: List<Small>, theirs: List<Small>) {
  field = tally_of(ours)
  key = tally_of(theirs)
  var distinct = ours.sorted().map(code => Int(code))
  distinct.dedup()

  in_both = distinct.filter(code => theirs.any(other => other == code))
  matches = shared_values(field, key)
  expect matches.map(found => field.entries[found.in_field].code) == in_both
  expect matches.map(found => key.entries[found.in_key].code) == in_both
  expect missing_values(field, key)
    == distinct
      .filter(code => not in_both.has(code))
      .map(code => Entry { code, rows: ours.count(other => other == code) })
}

test "a long leap lands on its value, wherever that is" {
  long = Tally.of(List.filled_by(300, i => 2 * i))
  for code in -1..=600 {
    short = Tally.of([code])
    is_there = 0 <= code < 600 and code % 2 == 0
    expected: List<Int> = if is_there { [code / 2] } else { [] }
    expect shared_values(short, long).map(found => Int(found.in_key)) == expected
    expect shared_values(long, short).map(found => Int(found.in_field)) == expected
    expect missing_values(short, long).is_empty() == is_there
  }
}
