// Looks up the values that a key lacks as they're spelled, by their cleaned forms.

import ./cleaning { Allowances }
import ./dataset { Dataset }
import ./records { Place }
import ./sweep { Entry, Tally }

// `by_form` has the tally's entries by their cleaned forms. It's left empty if the allowances are
// off, since then no two spellings share one.
pub data KeyIndex { tally: Tally, by_form: Map<List<Text>, List<Entry>> }

// A value that the key lacks as it's spelled, and those of the key that have its cleaned form.
pub data Miss { entry: Entry, matches: List<Entry> }

pub spec fn KeyIndex.is_of(self, dataset: Dataset, place: Place, allow: Allowances) -> Bool {
  opaque

  dataset.is_tally_of(@tally, place) and @has_forms(dataset, place.fields.size, allow)
}

pub spec fn KeyIndex.has_forms(self, dataset: Dataset, width: Int, allow: Allowances) -> Bool {
  allow.are_off() or are_grouped(@tally.entries, @by_form, dataset, width, allow)
}

spec fn are_grouped(
  entries: [Entry],
  by_form: Map<List<Text>, List<Entry>>,
  dataset: Dataset,
  width: Int,
  allow: Allowances,
) -> Bool {
  every form: List<Text> {
    (by_form.get(form) else [])
      == entries.filter(entry => allow.form(dataset.decoded(entry.code, width)) == form)
  }
}

// Its matches are just the key's entries that are like it, once each.
pub spec fn Miss.is_matched_in(
  self,
  key: Tally,
  dataset: Dataset,
  width: Int,
  allow: Allowances,
) -> Bool {
  values = dataset.decoded(@entry.code, width)
  @matches.all_distinct(entry => entry.code)
    and (every entry in @matches {
      key.entries.has(entry) and allow.are_alike(values, dataset.decoded(entry.code, width))
    })
    and every entry in key.entries {
      if allow.are_alike(values, dataset.decoded(entry.code, width)) { @matches.has(entry) }
    }
}

// There's a miss for each of the field's entries that the key lacks, and no other.
pub spec fn are_misses_of(
  misses: [Miss],
  field: Tally,
  key: Tally,
  dataset: Dataset,
  width: Int,
  allow: Allowances,
) -> Bool {
  misses.all_distinct(miss => miss.entry.code)
    and (every entry in field.entries {
      key.has(entry.code) or any miss in misses { miss.entry == entry }
    })
    and every miss in misses {
      field.entries.has(miss.entry)
        and not key.has(miss.entry.code)
        and miss.is_matched_in(key, dataset, width, allow)
    }
}

pub fn KeyIndex.of(dataset: Dataset, place: Place, allow: Allowances) -> KeyIndex {
  claim result.is_of(dataset, place, allow)

  tally = dataset.tally_at(place)
  if allow.are_off() { return KeyIndex { tally, by_form: Map() } }

  var by_form = Map<List<Text>, List<Entry>>()
  for at, entry in tally.entries {
    invariant are_grouped(tally.entries[..at], by_form, dataset, place.fields.size, allow)

    form = allow.form_of(dataset.values_of(entry.code, place.fields.size))
    by_form.get_or_insert(form, []).push(entry)
  }

  KeyIndex { tally, by_form }
}

// Returns the field's values that the key lacks as they're spelled, in order.
pub fn KeyIndex.misses_of(
  self,
  dataset: Dataset,
  field: Tally,
  width: Size,
  allow: Allowances,
) -> List<Miss> {
  proved require @has_forms(dataset, width, allow)
  proved require every entry in field.entries { dataset.is_code(entry.code, width) }
  proved require every entry in @tally.entries { dataset.is_code(entry.code, width) }
  claim are_misses_of(result, field, @tally, dataset, width, allow)

  sweep.missing_values(field, @tally).map(entry => @look_up(dataset, entry, width, allow))
}

fn KeyIndex.look_up(self, dataset: Dataset, entry: Entry, width: Size, allow: Allowances) -> Miss {
  proved require @has_forms(dataset, width, allow)
  proved require dataset.is_code(entry.code, width), not @tally.has(entry.code)
  proved require every each in @tally.entries { dataset.is_code(each.code, width) }
  claim result.entry == entry and result.is_matched_in(@tally, dataset, width, allow)

  if allow.are_off() { return Miss { entry, matches: [] } }

  form = allow.form_of(dataset.values_of(entry.code, width))
  Miss { entry, matches: @by_form.get(form) else [] }
}

pub fn Miss.refers_to_many(self) -> Bool {
  @matches.size > 1 or @matches.any(entry => entry.rows > 1)
}

// Returns true if a row with one of these values refers to the same row of the key as another of
// the field's rows does.
pub fn share_a_row(misses: [Miss], field: Tally) -> Bool {
  claim result == have_a_row_in_common(misses, field)

  var taken = Set<Int>()
  for at, miss in misses {
    invariant every code: Int { taken.has(code) == is_match_of(misses[..at], code) }

    for entry in miss.matches {
      if miss.entry.rows > 1 or field.contains(entry.code) or taken.has(entry.code) { return true }
    }

    taken.extend(miss.matches.map(entry => entry.code))
  }

  false
}

pub spec fn have_a_row_in_common(misses: [Miss], field: Tally) -> Bool {
  any at, miss in misses {
    any entry in miss.matches {
      miss.entry.rows > 1 or field.has(entry.code) or is_match_of(misses[..at], entry.code)
    }
  }
}

pub spec fn is_match_of(misses: [Miss], code: Int) -> Bool {
  any miss in misses {
    any entry in miss.matches { entry.code == code }
  }
}
