// A collection's own row numbers, alone and as half of a pair, and keys that only look like them.

import random
import references { Clue, Collection, Options, Shape }
import ./helpers/answers { all_links, shown }
import ./helpers/building { Column, column, keyed, numbered, pair_keyed, with_rows_of }
import ./helpers/drawing { collection_styles, key_styles, one_of, row_numbers, strays }

test "unrelated collections aren't linked by their row numbers" {
  collections = [
    numbered("wards", "row_id", 40),
    numbered("patients", "row_id", 100),
    numbered("drugs", "row_id", 300),
    numbered("invoices", "seq", 100),
  ]

  expect shown(collections) == []
}

test "a counting key that names another collection is linked to it" {
  expect shown([numbered("users", "user_id", 100), numbered("profiles", "user_id", 80)])
    == ["profiles.user_id -> users.user_id: score 93, one to one, exact"]
}

test "a field that isn't a key is still linked by sharing a key's name" {
  visits = numbered("visits", "row_id", 300, [column("subject_id", 300, i => i % 60 + 1)])
  expect shown([numbered("patients", "subject_id", 100), visits])
    == ["visits.subject_id -> patients.subject_id: score 71, many to one, exact"]
}

test "row numbers link nothing though some rows were deleted, or one is repeated" {
  wards = keyed("wards", [column("row_id", 100, i => 3 * i / 2)])
  drugs = keyed("drugs", [column("row_id", 100, i => 10 * i / 7)])
  expect shown([wards, drugs]) == []

  patients = keyed("patients", [column("row_id", 101, i => min(i, 100))])
  expect shown([patients, numbered("invoices", "row_id", 100)]) == []
}

test "a key gets no help from a shared name if it's a flag, or counts apart from a last row" {
  (text, shape) = each(("Y\nN\n", Shape.flag), ("1\n2\n3\n4\ntotal\n", Shape.counter))
  collections =
    ["wards", "drugs"].map(name => references.read_csv(name, "row_id\n{text}", [["row_id"]]))
  expect shown(collections) == []
  expect all_links(collections, Options { min_score: 0 })[0].evidence.clues
    == [Clue { name_similarity: 0, shape }]
}

test "counting keys that only share a name are linked once min_score is lowered" {
  collections = [numbered("patients", "subject_id", 100), numbered("consents", "subject_id", 80)]
  expect shown(collections) == []
  expect all_links(collections, Options { min_score: 25 }).map(link => "{link}") == [
    "consents.subject_id -> patients.subject_id: score 25, one to one, exact",
    "patients.subject_id -> consents.subject_id: score 25, one to one, 20 orphans",
  ]
}

test "a key that doesn't count is still helped by sharing a name" {
  patients = keyed("patients", [column("subject_id", 100, i => 70 * i)])
  consents = keyed("consents", [column("subject_id", 80, i => 70 * i)])
  expect shown([patients, consents])
    == ["consents.subject_id -> patients.subject_id: score 95, one to one, exact"]
}

test "row numbers link no collections, however an export names and numbers them" (seed: u32) {
  var rng = random.new(seed)
  collection_style = one_of(edit rng, collection_styles)
  shared_key_style = one_of(edit rng, key_styles)
  collections = ["ward", "patient", "drug", "invoice"].map(kind => {
    key_style = if rng.below(4) == 0 { one_of(edit rng, key_styles) } else { shared_key_style }
    key = Column { name: key_style.replace("*", kind), cells: row_numbers(edit rng) }
    keyed(collection_style.replace("*", kind), [key])
  })

  expect shown(collections) == []
}

test "a counting key is linked to the collection that it names, and to no other" (seed: u32) {
  var rng = random.new(seed)
  cells = row_numbers(edit rng)
  key = Column { name: one_of(edit rng, ["id", "row_id", "seq"]), cells }
  name = one_of(edit rng, ["ward", "wardid", "wrd_id", "home_ward_id", "ward_{key.name}"])
  collections = [
    keyed("beds", [Column { name, cells }]),
    keyed("wards", [key]),
    keyed("drugs", [key]),
  ]
  expect all_links(collections).map(link => "{link.source} -> {link.target}")
    == ["beds.{name} -> wards.{key.name}"]
}

test "row numbers aren't a link for having both a repeat and a last row of totals" {
  wards = with_rows_of(numbered("wards", "row_id", 100), ["100", "total"])
  expect shown([wards, numbered("drugs", "row_id", 100)]) == []
}

test "row numbers aren't a link for having many rows of totals" {
  wards = with_rows_of(numbered("wards", "row_id", 100), List.filled(20, Text("total")))
  expect shown([wards, numbered("drugs", "row_id", 100)]) == []
}

test "row numbers link no collections, whatever stray values they have" (seed: u32) {
  var rng = random.new(seed)
  cells = [row_numbers(edit rng), row_numbers(edit rng)]
  unknown = strays(edit rng, min(Set.of(cells[0]).size, Set.of(cells[1]).size))
  wards = keyed("wards", [Column { name: "row_id", cells: cells[0] }])
  drugs = keyed("drugs", [Column { name: "row_id", cells: cells[1] }])
  shared = unknown.first_items(rng.below(4))
  expect shown([with_rows_of(wards, unknown), with_rows_of(drugs, shared)]) == []
}

test "row numbers get no help from a shared name as half of a pair either" {
  site = column("site", 100, _ => 4000)
  patients = Collection {
    ..numbered("patients", "row_id", 100, [site]),
    keys: [["row_id"], ["site", "row_id"]],
  }

  expect shown([patients, numbered("wards", "row_id", 100, [site])]) == []
}

test "row numbers aren't half of a link just because they avoid a key's gaps" {
  tenants = column("tenant_id", 120, i => if i <= 100 { 1 } else { 2 })
  var patients = keyed("patients", [tenants, column("row_id", 120, i => (i - 1) % 100 + 1)])
  patients.keys = [["tenant_id", "row_id"]]
  if each(false, true) { patients.keys[0].reverse() }

  wards = numbered("wards", each("id", "row_id", "seq"), 100, [column("tenant_id", 100, _ => 1)])
  expect shown([patients, wards]).filter(link => link.starts_with("wards.")) == []
}

// A field that seldom changes lets row numbers avoid the gaps of another collection's key.
fn tenants(edit rng: random.Rng, rows: Size, step: Int) -> Column {
  (first_rows, others) = ([0, 1, 100, 100][rng.below(4)], 1 + rng.below(3))
  column("tenant_id", rows, i => if i <= first_rows { step } else { (2 + i % others) * step })
}

// Numbers the rows afresh for each tenant, so that only the pair is a key.
fn numbered_by_tenant(edit rng: random.Rng, name: Str, key: Str, step: Int) -> Collection {
  var owners = List<Int?>(), numbers = List<Int?>()
  for tenant in 1..=1 + rng.below(4) {
    for number in row_numbers(edit rng) {
      owners.push(tenant * step)
      numbers.push(number)
    }
  }

  pair_keyed(name, [
    Column { name: "tenant_id", cells: owners },
    Column { name: key, cells: numbers },
  ])
}

test "row numbers are half of no link, however an export names, numbers and keys them" (seed: u32) {
  var rng = random.new(seed), collections = List<Collection>()
  collection_style = one_of(edit rng, collection_styles)
  shared_key_style = one_of(edit rng, key_styles)
  step = [1, 4000][rng.below(2)]
  for kind in ["ward", "patient", "drug", "invoice"] {
    name = collection_style.replace("*", kind)
    key_style = if rng.below(4) == 0 { one_of(edit rng, key_styles) } else { shared_key_style }
    key = Column { name: key_style.replace("*", kind), cells: row_numbers(edit rng) }
    var collection = keyed(name, [key, tenants(edit rng, key.cells.size, step)])
    match rng.below(3) {
      0 => collection.keys.push(["tenant_id", key.name])
      1 => collection = numbered_by_tenant(edit rng, name, key.name, step)
      else => {}
    }

    if rng.below(2) == 0 {
      for edit fields in collection.keys { fields.reverse() }
    }

    collections.push(collection)
  }

  links = all_links(collections)
  for collection in collections {
    // Row numbers are only known as such if they're a key by themselves.
    [row_number] = collection.keys[0] else continue
    own = links.filter(link => link.source.collection == collection.name)
    expect own.filter(link => link.source.fields.has(row_number)).map(link => "{link}") == []
  }
}

test "a counting key is half of a link to the collection that it names, and no other" (seed: u32) {
  var rng = random.new(seed)
  key = Column { name: one_of(edit rng, ["id", "row_id", "seq"]), cells: row_numbers(edit rng) }
  name = one_of(edit rng, ["ward", "wardid", "wrd_id", "home_ward_id", "ward_{key.name}"])
  owners = tenants(edit rng, key.cells.size, 4000)
  collections = [
    keyed("beds", [Column { ..key, name }, owners]),
    pair_keyed("wards", [owners, key]),
    pair_keyed("drugs", [owners, key]),
  ]

  from_beds = all_links(collections).filter(link => link.source.collection == "beds")
  expect from_beds.map(link => "{link.source} -> {link.target}")
    == ["beds.(tenant_id, {name}) -> wards.(tenant_id, {key.name})"]
}
