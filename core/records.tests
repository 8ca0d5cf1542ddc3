import /tests/helpers/answers { refusal }

fn with_key(key: List<Text>) -> Collection {
  Collection { name: "seats", fields: ["hall", "row", "seat"], keys: [key] }
}

test "collections may be empty, have no key, or hold nulls" {
  expect validate([]) succeeds
  expect validate([Collection { name: "a", fields: [] }]) succeeds
  expect validate([Collection { name: "a", fields: ["x"], rows: [[none]], keys: [["x"]] }]) succeeds
}

test "a name can only mean one thing" {
  expect refusal([with_key(["hall"]), with_key(["row"])])
    == "seats: another collection has the same name"

  expect refusal([Collection { name: "a", fields: ["x", "y", "x"] }]) == "a: two fields are named x"
}

test "a row has a cell for each field" {
  row: Row = each(List.filled(1, some(Text("1"))), List.filled(3, some(Text("1"))))
  expect refusal([Collection { name: "a", fields: ["x", "y"], rows: [["1", "2"], row] }])
    == "a: rows[1] doesn't have one cell for each field"
}

test "a key is one or two of the collection's fields" {
  expect refusal([with_key(["row", "seat"])]) is none
  expect refusal([with_key([])]) == "seats: a key needs one or two fields, but () has 0"
  expect refusal([with_key(["hall", "row", "seat"])])
    == "seats: a key needs one or two fields, but (hall, row, seat) has 3"

  expect refusal([with_key(["id"])]) == "seats: a key names id, which isn't a field"
  expect refusal([with_key(["row", "row"])]) == "seats: a key names row twice"
}

test "a key that names the empty field, where there's none, is refused by that name" {
  (field, shown) = each(("", `""`), ("z", "z"))
  expect refusal([Collection { name: "t", fields: ["a"], keys: [[field]] }])
    == "t: a key names {shown}, which isn't a field"
}

test "a refusal shows an empty name wherever it would show any other" (reason: Reason) {
  // That one says so in words.
  if reason is :repeated_field(_) { return }

  [empty, named] = ["", "@"].map(name => {
    renamed: Reason = match reason {
      :repeated_collection | :repeated_field(_) | :wrong_row_size(_) => reason
      :wrong_key_size(key) => :wrong_key_size(key.map(_ => name))
      :unknown_key_field(_) => :unknown_key_field(name)
      :repeated_key_field(_) => :repeated_key_field(name)
    }

    "{Problem { collection: name, reason: renamed }}"
  }) else panic("there are two names")

  expect empty == named.replace("@", `""`)
}

expect "{Place { collection: "seats", fields: ["hall"] }}" == "seats.hall"
expect "{Place { collection: "seats", fields: ["row", "seat"] }}" == "seats.(row, seat)"
