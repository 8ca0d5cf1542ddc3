// Why a search of the cleaned cells misses no link that's exact as it's spelled.

part of search

pub proof fn cleaning_keeps_links(given: [Collection], cleaned: [Collection], allow: Allowances) {
  require allow.are_cleaned(given, cleaned)
  claim every source: Place {
    every target: Place {
      could_link(cleaned, source, target) == could_link(given, source, target)
        and if is_contained(given, source, target) { is_contained(cleaned, source, target) }
    }
  } by {
    cleaning_keeps_a_place(given, cleaned, allow, source)
    cleaning_keeps_a_place(given, cleaned, allow, target)
  }
}

proof fn cleaning_keeps_a_place(
  given: [Collection],
  cleaned: [Collection],
  allow: Allowances,
  place: Place,
) {
  require allow.are_cleaned(given, cleaned)
  claim is_place_in(cleaned, place) == is_place_in(given, place)
  claim is_key_in(cleaned, place) == is_key_in(given, place)
  claim every values in values_at(given, place) {
    values_at(cleaned, place).has(allow.form(values))
  }

  claim every form in values_at(cleaned, place) {
    any values in values_at(given, place) { allow.form(values) == form }
  }

  prove cleaned.find_where(each => each.name == place.collection)
    == given.find_where(each => each.name == place.collection)

  at = given.find_where(each => each.name == place.collection) else return
  prove every index, row in given[at].rows {
    is_form_of(
      cleaned[at].values_in(cleaned[at].rows[index], place.fields),
      given[at].values_in(row, place.fields),
      allow,
    )
  } by {
    cleaning_keeps_a_row(given[at], cleaned[at], allow, index, place.fields)
  }
}

spec fn is_form_of(form: List<Text>?, values: List<Text>?, allow: Allowances) -> Bool {
  if values is some(texts) {
    form is some(forms) and forms == allow.form(texts)
  } else {
    form is none
  }
}

proof fn cleaning_keeps_a_row(
  given: Collection,
  cleaned: Collection,
  allow: Allowances,
  at: Int,
  fields: [Text],
) {
  require cleaned.fields == given.fields, 0 <= at < given.rows.size == cleaned.rows.size
  require allow.is_cleaned_row(given.rows[at], cleaned.rows[at])
  claim is_form_of(
    cleaned.values_in(cleaned.rows[at], fields),
    given.values_in(given.rows[at], fields),
    allow,
  )
}
