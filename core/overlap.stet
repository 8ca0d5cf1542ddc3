// Measures how a field's values lie among a key's: how many are there, and where they are.

import ./percent { Percent, share }
import ./sweep { Match, Tally }

const band_count = 10

pub data Overlap {
  // How many distinct values are in both, and how many of the field's rows have them.
  found: Size,
  found_rows: Size,
  // The shares of the field's rows, and of its distinct values, that are in the key.
  row_share: Percent,
  value_share: Percent,
  coverage: Percent,
  spread: Percent,
}

// `matches` are the values that the two share, and there has to be one.
pub fn Overlap.of(field: Tally, key: Tally, matches: [Match]) -> Overlap {
  require not matches.is_empty()
  claim result.found_rows == field.rows_of(matches)

  found_rows = matches.sum(found => Int(field.entries[found.in_field].rows))
  Overlap {
    found: matches.size,
    found_rows,
    row_share: share(found_rows, field.rows),
    value_share: share(matches.size, field.entries.size),
    coverage: share(matches.size, key.entries.size),
    spread: spread_of(matches, key.entries.size),
  }
}

// Either share will do. One placeholder such as 0 can fill most rows of a real link, and rare typos
// can be most of its distinct values.
pub fn Overlap.meets(self, min_containment: Percent) -> Bool {
  max(@row_share, @value_share) >= min_containment
}

pub fn Overlap.containment(self) -> Percent { (@row_share + @value_share) / 2 }

// Cuts the sorted key into bands, and gives each band credit for up to its fair part of the
// matches. Real references fall all over a key, while small numbers crowd into its first band.
pub fn spread_of(matches: [Match], key_size: Size) -> Percent {
  bands = min(band_count, key_size)
  var credit = 0
  for band in 0..bands {
    start = band * key_size / bands
    end = (band + 1) * key_size / bands
    found = matches.partition_point(each => each.in_key < end)
      - matches.partition_point(each => each.in_key < start)

    credit += min(found * key_size, (end - start) * matches.size)
  }

  share(credit, key_size * matches.size)
}
