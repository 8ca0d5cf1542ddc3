// Looks up the values that a key lacks as they're spelled, by their cleaned forms.

import ./cleaning { Allowances }
import ./dataset { Dataset }
import ./records { Place }
import ./sweep { Entry, Tally }

// `by_form` has the tally's entries by their cleaned forms. It's left empty if the allowances are
// off, since then no two spellings share one.
pub data KeyIndex { tally: Tally, by_form: Map<List<Text>, List<Entry>> }

// A value that the key lacks as it's spelled, and those of the key that have its cleaned form.
pub data Miss { entry: Entry, matches: List<Entry> }

pub fn KeyIndex.of(dataset: Dataset, place: Place, allow: Allowances) -> KeyIndex {
  tally = dataset.tally_at(place)
  if allow.are_off() { return KeyIndex { tally, by_form: Map() } }

  by_form = tally.entries.group_by(entry => {
    allow.form_of(dataset.values_of(entry.code, place.fields.size))
  })

  KeyIndex { tally, by_form }
}

// Returns the field's values that the key lacks as they're spelled, in order.
pub fn KeyIndex.misses_of(
  self,
  dataset: Dataset,
  field: Tally,
  width: Size,
  allow: Allowances,
) -> List<Miss> {
  sweep.missing_values(field, @tally).map(entry => {
    if allow.are_off() { return Miss { entry, matches: [] } }

    form = allow.form_of(dataset.values_of(entry.code, width))
    Miss { entry, matches: @by_form.get(form) else [] }
  })
}

pub fn Miss.refers_to_many(self) -> Bool {
  @matches.size > 1 or @matches.any(entry => entry.rows > 1)
}

// Returns true if a row with one of these values refers to the same row of the key as another of
// the field's rows does.
pub fn share_a_row(misses: [Miss], field: Tally) -> Bool {
  var taken = Set<Int>()
  for miss in misses {
    for entry in miss.matches {
      if miss.entry.rows > 1 or field.contains(entry.code) or taken.has(entry.code) { return true }
    }

    for entry in miss.matches { taken.add(entry.code) }
  }

  false
}
