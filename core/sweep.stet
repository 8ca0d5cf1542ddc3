// Sorted distinct values, and the sweeps that compare two lists of them. A value is a number here,
// which stands for one text or for a pair of them.

// A distinct value, and how many rows have it.
pub data Entry { code: Int, rows: Size }

// `rows` is the number of rows in all the entries together.
pub type Tally { pub readonly entries: List<Entry>, pub readonly rows: Size }
  claim is_rising(@entries)

// Where a value that two tallies share is, in the entries of each.
pub data Match { in_field: Size, in_key: Size }

spec fn is_rising(entries: [Entry]) -> Bool {
  every j in 0..entries.size {
    every i in 0..j { entries[i].code < entries[j].code }
  }
}

pub spec fn Tally.has(self, code: Int) -> Bool {
  any entry in @entries { entry.code == code }
}

// How many of the rows have a value that's in the key.
pub spec fn Tally.rows_in(self, key: Tally) -> Int { rows_among(@entries, key) }

pub spec fn rows_among(entries: [Entry], key: Tally) -> Int {
  entries.sum(entry => if key.has(entry.code) { entry.rows } else { 0 })
}

// How many of the field's rows have these values.
pub spec fn Tally.rows_of(self, matches: [Match]) -> Int {
  matches.sum(found => @entries.get(found.in_field)?.rows else 0)
}

pub fn Tally.of(take codes: List<Int>) -> Tally {
  claim result.entries.size <= result.rows == old codes.size
  claim every code in old codes { result.has(code) }
  claim every entry in result.entries { entry.rows == (old codes).count_of(entry.code) > 0 }

  codes.sort_by_int(code => code)
  var entries = List<Entry>()
  for at, code in codes {
    invariant is_rising(entries)
    invariant if at == 0 {
      entries.is_empty()
    } else {
      entries.size > 0 and entries[entries.size - 1].code == codes[at - 1]
    }

    invariant every entry in entries { entry.rows == codes[..at].count_of(entry.code) > 0 }

    if at > 0 and codes[at - 1] == code {
      entries[entries.size - 1].rows += 1
    } else {
      entries.push(Entry { code, rows: 1 })
    }
  }

  Tally { entries, rows: codes.size }
}

// Returns the values that are in both, in order. Each side leaps over what the other lacks, so a
// small field costs little against a large key, and a large field against a small key.
pub fn shared_values(field: Tally, key: Tally) -> List<Match> {
  claim terminates
  claim every found in result {
    found.in_field < field.entries.size
      and found.in_key < key.entries.size
      and field.entries[found.in_field].code == key.entries[found.in_key].code
  }

  claim every at, entry in field.entries {
    if key.has(entry.code) {
      any found in result { found.in_field == at }
    }
  }

  claim if not result.is_empty() { result[0].in_field <= result[result.size - 1].in_field }
  claim result.size == field.entries.count(entry => key.has(entry.code)) <= key.entries.size
  claim field.rows_of(result) == field.rows_in(key)

  var matches = List<Match>(), in_field: Size = 0, in_key: Size = 0
  while in_field < field.entries.size and in_key < key.entries.size {
    decreases field.entries.size - in_field + key.entries.size - in_key
    invariant every i in in_field..field.entries.size {
      every k in 0..in_key { key.entries[k].code < field.entries[i].code }
    }

    invariant matches.size
      == field.entries[..in_field].count(entry => key.has(entry.code))
      <= in_key
    invariant field.rows_of(matches) == rows_among(field.entries[..in_field], key)

    ours = field.entries[in_field].code
    theirs = key.entries[in_key].code
    if ours < theirs {
      in_field = field.seek(in_field, theirs)
    } else if theirs < ours {
      in_key = key.seek(in_key, ours)
    } else {
      matches.push(Match { in_field, in_key })
      in_field += 1
      in_key += 1
    }
  }

  matches
}

// Returns the field's values that the key lacks, in order.
pub fn missing_values(field: Tally, key: Tally) -> List<Entry> {
  claim result == field.entries.filter(entry => not key.has(entry.code))

  var missing = List<Entry>(), in_key: Size = 0
  for at, entry in field.entries {
    invariant every i in at..field.entries.size {
      every k in 0..in_key { key.entries[k].code < field.entries[i].code }
    }

    in_key = key.seek(in_key, entry.code)
    if key.entries.get(in_key)?.code != entry.code { missing.push(entry) }
  }

  missing
}

pub fn Tally.contains(self, code: Int) -> Bool {
  claim result == @has(code)

  @entries.get(@seek(0, code))?.code == code
}

// Returns the first position, from `start` on, whose code is at least `code`. The steps double
// until they pass it, so the time depends on how far away it is.
fn Tally.seek(self, start: Size, code: Int) -> Size {
  require start <= @entries.size
  claim start <= result <= @entries.size
  claim every i in start..result { @entries[i].code < code }
  claim every i in result..@entries.size { @entries[i].code >= code }

  var low = start, high = start
  while high < @entries.size and @entries[high].code < code {
    low = high + 1
    high = min(low + (low - start), @entries.size)
  }

  low + @entries[low..high].partition_point(entry => entry.code < code)
}
