// Why a search of the cleaned cells misses no link that's exact as it's spelled.

part of search

pub proof fn cleaning_keeps_links(given: [Collection], cleaned: [Collection], allow: Allowances) {
  require allow.are_cleaned(given, cleaned)
  claim every source: Place {
    every target: Place {
      could_link(cleaned, source, target) == could_link(given, source, target)
        and if is_contained(given, source, target) { is_contained(cleaned, source, target) }
    }
  } by {
    cleaning_keeps_a_place(given, cleaned, allow, source)

    // The target is cleaned in the same way, so a value that was in it still is.
    cleaning_keeps_a_place(given, cleaned, allow, target)
  }
}

proof fn cleaning_keeps_a_place(
  given: [Collection],
  cleaned: [Collection],
  allow: Allowances,
  place: Place,
) {
  require allow.are_cleaned(given, cleaned)
  claim is_place_in(cleaned, place) == is_place_in(given, place)
  claim is_key_in(cleaned, place) == is_key_in(given, place)
  claim every values in values_at(given, place) {
    values_at(cleaned, place).has(allow.form(values))
  }

  claim every form in values_at(cleaned, place) {
    any values in values_at(given, place) { allow.form(values) == form }
  }

  prove cleaned.find_where(each => each.name == place.collection)
    == given.find_where(each => each.name == place.collection)

  at = given.find_where(each => each.name == place.collection) else return
  prove every index, row in given[at].rows {
    is_form_of(
      cleaned[at].values_in(cleaned[at].rows[index], place.fields),
      given[at].values_in(row, place.fields),
      allow,
    )
  }
}

spec fn is_form_of(form: List<Text>?, values: List<Text>?, allow: Allowances) -> Bool {
  if values is some(texts) {
    form is some(forms) and forms == allow.form(texts)
  } else {
    form is none
  }
}
