// Why what's worked out from a link's tallies and misses is true of its rows.

part of links

// A link's two sides, as values and as tallies of their codes.
data Join {
  rows: List<List<Text>>,
  key: List<List<Text>>,
  row_tally: Tally,
  key_tally: Tally,
  misses: List<Miss>,
  width: Int,
  allow: Allowances,
}

spec fn Join.is_in(self, dataset: Dataset) -> Bool {
  counts(dataset, @row_tally, @rows, @width)
    and counts(dataset, @key_tally, @key, @width)
    and matching.are_misses_of(@misses, @row_tally, @key_tally, dataset, @width, @allow)
}

spec fn counts(dataset: Dataset, tally: Tally, rows: [List<Text>], width: Int) -> Bool {
  (every entry in tally.entries {
    dataset.is_code(entry.code, width)
      and entry.rows == rows.count_of(dataset.decoded(entry.code, width)) > 0
  })
    and every values in rows {
      any entry in tally.entries { dataset.decoded(entry.code, width) == values }
    }
}

spec fn are_readable(dataset: Dataset, misses: [Miss], width: Int) -> Bool {
  misses.all_distinct(miss => miss.entry.code) and every miss in misses {
    dataset.is_code(miss.entry.code, width)
      and miss.matches.all_distinct(entry => entry.code)
      and every entry in miss.matches { dataset.is_code(entry.code, width) }
  }
}

spec fn repeats_a_code_of(tally: Tally, other: Tally) -> Bool {
  any entry in tally.entries { entry.rows > 1 and other.has(entry.code) }
}

spec fn are_orphans_among(orphans: [Orphan], dataset: Dataset, misses: [Miss], width: Int) -> Bool {
  orphans.all_distinct(orphan => orphan.values)
    and (every miss in misses {
      if miss.matches.is_empty() {
        any orphan in orphans { orphan.values == dataset.decoded(miss.entry.code, width) }
      }
    })
    and every orphan in orphans {
      any miss in misses {
        miss.matches.is_empty()
          and orphan.values == dataset.decoded(miss.entry.code, width)
          and orphan.rows == miss.entry.rows
      }
    }
}

spec fn are_respelled_among(
  respelled: [Respelled],
  dataset: Dataset,
  misses: [Miss],
  width: Int,
) -> Bool {
  respelled.all_distinct(each => each.values)
    and (every miss in misses {
      miss.matches.is_empty()
        or any each in respelled { each.values == dataset.decoded(miss.entry.code, width) }
    })
    and every each in respelled {
      any miss in misses { each.spells_out(miss, dataset, width) }
    }
}

spec fn Respelled.spells_out(self, miss: Miss, dataset: Dataset, width: Int) -> Bool {
  @values == dataset.decoded(miss.entry.code, width)
    and @rows == miss.entry.rows
    and @matches.size == miss.matches.size > 0
    and every at, entry in miss.matches { @matches[at] == dataset.decoded(entry.code, width) }
}

proof fn orphans_are_listed(dataset: Dataset, join: Join, orphans: [Orphan]) {
  require join.is_in(dataset), are_orphans_among(orphans, dataset, join.misses, join.width)
  claim are_the_orphans(orphans, join.rows, join.key, join.allow)
}

proof fn respelled_are_listed(dataset: Dataset, join: Join, respelled: [Respelled]) {
  require join.is_in(dataset), are_respelled_among(respelled, dataset, join.misses, join.width)
  claim are_the_respelled(respelled, join.rows, join.key, join.allow)

  prove every each in respelled {
    is_respelled(each.values, join.key, join.allow)
      and each.rows == join.rows.count_of(each.values) > 0
      and each.has_its_matches_in(join.key, join.allow)
  } by {
    one_is_respelled(dataset, join, each)
  }
}

proof fn one_is_respelled(dataset: Dataset, join: Join, one: Respelled) {
  require join.is_in(dataset), any miss in join.misses { one.spells_out(miss, dataset, join.width) }
  claim is_respelled(one.values, join.key, join.allow)
  claim one.rows == join.rows.count_of(one.values) > 0
  claim one.has_its_matches_in(join.key, join.allow)

  miss = join.misses.first_where(each => one.spells_out(each, dataset, join.width)) else return
  a_miss_refers_to_its_matches(dataset, join, miss)
  prove join.key.has(one.matches[0])
  prove every entry in miss.matches { dataset.is_code(entry.code, join.width) }
  matches_are_distinct(dataset, one, miss, join.width)
}

proof fn matches_are_distinct(dataset: Dataset, one: Respelled, miss: Miss, width: Int) {
  require one.spells_out(miss, dataset, width), miss.matches.all_distinct(entry => entry.code)
  require every entry in miss.matches { dataset.is_code(entry.code, width) }
  claim one.matches.all_distinct(other => other)
}

proof fn a_miss_refers_to_its_matches(dataset: Dataset, join: Join, miss: Miss) {
  require join.is_in(dataset), join.misses.has(miss)

  spec values = dataset.decoded(miss.entry.code, join.width)
  claim join.rows.has(values)
    and not join.key.has(values)
    and miss.entry.rows == join.rows.count_of(values)
  claim every entry in miss.matches {
    other = dataset.decoded(entry.code, join.width)
    join.key.has(other)
      and entry.rows == join.key.count_of(other)
      and refers_to(values, other, join.key, join.allow)
  }

  claim every other in join.key {
    if join.allow.are_alike(values, other) {
      any entry in miss.matches { dataset.decoded(entry.code, join.width) == other }
    }
  }
}

spec fn Join.seems_from_many(self) -> Bool {
  repeats_a_code_of(@row_tally, @key_tally) or matching.have_a_row_in_common(@misses, @row_tally)
}

spec fn Join.seems_to_many(self) -> Bool {
  repeats_a_code_of(@key_tally, @row_tally) or any miss in @misses { miss.refers_to_many() }
}

proof fn from_many_is_found(dataset: Dataset, join: Join) {
  require join.is_in(dataset)
  claim comes_from_many(join.rows, join.key, join.allow) == join.seems_from_many()

  prove every target in join.key {
    every one in join.rows {
      every other in join.rows {
        if refers_to(one, target, join.key, join.allow)
            and refers_to(other, target, join.key, join.allow)
            and (one != other or join.rows.count_of(one) > 1) {
          join.seems_from_many()
        }
      }
    }
  } by {
    two_referrers_are_seen(dataset, join, target, one, other)
  }

  prove every at, miss in join.misses {
    every entry in miss.matches {
      if miss.entry.rows > 1
          or join.row_tally.has(entry.code)
          or matching.is_match_of(join.misses[..at], entry.code) {
        comes_from_many(join.rows, join.key, join.allow)
      }
    }
  } by {
    a_shared_match_has_two_referrers(dataset, join, at, entry)
  }
}

proof fn two_referrers_are_seen(
  dataset: Dataset,
  join: Join,
  target: List<Text>,
  one: List<Text>,
  other: List<Text>,
) {
  require join.is_in(dataset), join.key.has(target), join.rows.has(one), join.rows.has(other)
  require refers_to(one, target, join.key, join.allow),
    refers_to(other, target, join.key, join.allow)
  require one != other or join.rows.count_of(one) > 1
  claim join.seems_from_many()

  entry = join.key_tally.entries.first_where(
    each => dataset.decoded(each.code, join.width) == target
  ) else return
  first = join.misses.find_where(miss => dataset.decoded(miss.entry.code, join.width) == one)
  second = join.misses.find_where(miss => dataset.decoded(miss.entry.code, join.width) == other)
  prove if first is some(at) { join.misses[at].matches.has(entry) } else { one == target }
  prove if second is some(at) { join.misses[at].matches.has(entry) } else { other == target }
  prove if one == target or other == target { join.row_tally.has(entry.code) }
  if first is some(i) and second is some(j) and i != j {
    prove join.misses[..max(i, j)][min(i, j)].matches.has(entry)
    prove matching.is_match_of(join.misses[..max(i, j)], entry.code)
  }
}

proof fn a_shared_match_has_two_referrers(dataset: Dataset, join: Join, at: Int, entry: Entry) {
  require join.is_in(dataset), 0 <= at < join.misses.size, join.misses[at].matches.has(entry)
  require join.misses[at].entry.rows > 1
    or join.row_tally.has(entry.code)
    or matching.is_match_of(join.misses[..at], entry.code)
  claim comes_from_many(join.rows, join.key, join.allow)

  a_miss_refers_to_its_matches(dataset, join, join.misses[at])
  one = dataset.decoded(join.misses[at].entry.code, join.width)
  target = dataset.decoded(entry.code, join.width)
  prove join.key.has(target) and refers_to(one, target, join.key, join.allow)
  if join.row_tally.has(entry.code) {
    prove join.rows.has(target) and refers_to(target, target, join.key, join.allow)
  } else if join.misses[..at].first_where(miss => any each in miss.matches {
    each.code == entry.code
  }) is some(earlier) {
    a_miss_refers_to_its_matches(dataset, join, earlier)
    other = dataset.decoded(earlier.entry.code, join.width)
    prove one != other and refers_to(other, target, join.key, join.allow)
  }
}

proof fn to_many_is_found(dataset: Dataset, join: Join) {
  require join.is_in(dataset)
  claim goes_to_many(join.rows, join.key, join.allow) == join.seems_to_many()

  prove every miss in join.misses {
    if miss.refers_to_many() { goes_to_many(join.rows, join.key, join.allow) }
  } by {
    a_miss_refers_to_its_matches(dataset, join, miss)
    prove if miss.matches.size > 1 {
      dataset.decoded(miss.matches[0].code, join.width)
        != dataset.decoded(miss.matches[1].code, join.width)
    }
  }
}

proof fn lists_show_exactness(
  orphans: [Orphan],
  respelled: [Respelled],
  rows: [List<Text>],
  key: [List<Text>],
  allow: Allowances,
) {
  require are_the_orphans(orphans, rows, key, allow), are_the_respelled(respelled, rows, key, allow)
  claim (orphans.is_empty() and respelled.is_empty()) == every values in rows { key.has(values) }
  claim if allow.are_off() { respelled.is_empty() }
  claim if respelled.is_empty() {
    comes_from_many(rows, key, allow) == repeats_a_value_of(rows, key)
      and goes_to_many(rows, key, allow) == repeats_a_value_of(key, rows)
  }
}
