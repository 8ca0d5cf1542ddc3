import /tests/helpers/building { collection, place }

fn Dataset.read_back(self, at: Place) -> List<Text> {
  @codes_at(at).map(code => @values_of(code, at.fields.size).join("+"))
}

test "a field or a pair reads back, without the rows that have a null in it" {
  collections = [collection("a", "x", ["q"]), collection("b", "x,y", ["1,p", "-,q", "2,-", "1,"])]
  dataset = Dataset.of(collections)
  expect dataset.read_back(place("a", "x")) == ["q"]
  expect dataset.read_back(place("b", "x")) == ["1", "2", "1"]
  expect dataset.read_back(place("b", "x,y")) == ["1+p", "1+"]
  expect dataset.read_back(place("b", "y,x")) == ["p+1", "+1"]
}

test "a text has the same code in every collection" {
  collections = [collection("a", "x", ["7", "07"]), collection("b", "y", ["07", "7"])]
  dataset = Dataset.of(collections)
  codes = dataset.codes_at(place("a", "x"))
  expect codes[0] != codes[1]
  expect dataset.codes_at(place("b", "y")) == codes.reversed()
}

test "codes put whole numbers first, by their value" {
  collections = [collection("a", "x", ["b", "10", "9", "-2", "A", "09", "1.5"])]
  dataset = Dataset.of(collections)
  in_order = dataset.codes_at(place("a", "x")).sorted()
  expect in_order.map(code => dataset.text_of(code)).join(" ") == "-2 09 9 10 1.5 A b"
}

test "a sample has the pairs of evenly spaced rows, without those that have a null" {
  collections = [collection("a", "x,y", ["1,p", "2,q", "3,-", "4,r", "5,s"])]
  dataset = Dataset.of(collections)
  sample = dataset.sample_at(place("a", "y,x"), 2)
  expect sample.map(code => dataset.values_of(code, 2).join("+")) == ["p+1", "s+5"]
}
