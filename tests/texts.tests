// Which texts are enough for a link by themselves, and which need help from a name.

import random
import references { Options, Shape }
import ./helpers/answers { all_links, shown }
import ./helpers/building { collection }

fn words(text: Str) -> List<Text> { text.words().map(word => Text(word)) }

fn repeated(values: [Text], times: Size) -> List<Text> {
  values.flat_map(value => List.filled(times, value))
}

test "one ticker of a single letter doesn't hide a link" {
  traded = words("AAPL AMZN BA DIS F IBM MSFT NVDA TSLA")
  others = words("ADBE BAC CSCO GE GOOG INTC JPM KO META ORCL PEP WMT XOM")
  stocks = collection("stocks", "symbol", traded + others, ["symbol"])
  expect shown([stocks, collection("trades", "ticker", repeated(traded, 100))])
    == ["trades.ticker -> stocks.symbol: score 74, many to one, exact"]
}

// The links from a field that has the first three of a key's codes, twice each.
fn links_to_codes(source: Str, field: Str, target: Str, codes: [Text]) -> List<Text> {
  key = collection(target, "code", codes, ["code"])
  shown([key, collection(source, field, repeated(codes[..3], 2))])
}

test "a letter of more than one byte counts as a longer text" {
  expect links_to_codes("exams", "mark", "grades", words("A B C D E F G H I J")) == []
  expect links_to_codes("exams", "mark", "grades", words("À Á Â Ã Ä Å Æ Ç È É"))
    == ["exams.mark -> grades.code: score 69, many to one, exact"]
}

fn ten_from(first: i128) -> List<Text> { List.filled_by(10, at => "{first + at}") }

test "a whole number that's too large for a signed 64 bits counts as a text" {
  expect links_to_codes("calls", "sim", "cards", ten_from(9223372036854775798)) == []
  expect links_to_codes("calls", "sim", "cards", ten_from(9223372036854775808))
    == ["calls.sim -> cards.code: score 69, many to one, exact"]
}

// How a field with these values is judged against a key that has them all.
fn shape_of(values: [Text]) -> Shape {
  key = collection("stocks", "symbol", values, ["symbol"])
  field = collection("trades", "ticker", repeated(values, 2))
  all_links([key, field], Options { min_score: 0 })[0].evidence.clues[0].shape
}

fn letters(edit rng: random.Rng, count: Size) -> List<Text> {
  var all = words("? A C F K M Q T X Z a k z")
  rng.shuffle(edit all)
  all.first_items(count)
}

fn longer_texts(edit rng: random.Rng, count: Size) -> List<Text> {
  List.filled_by(count, at => "{letters(edit rng, 1)[0]}{at}")
}

fn whole_numbers(edit rng: random.Rng) -> List<Text> {
  List.filled_by([0, 0, 1, 4][rng.below(4)], at => "{at}")
}

test "values that are mostly longer texts are distinctive, whatever the rest are" (seed: u32) {
  var rng = random.new(seed)
  rest = whole_numbers(edit rng) + letters(edit rng, rng.below(6))
  expect shape_of(rest + longer_texts(edit rng, rest.size + 1 + rng.below(3))) == :distinctive
}

test "where its letters sort doesn't change a field's shape" (seed: u32) {
  var rng = random.new(seed)
  rest = whole_numbers(edit rng) + longer_texts(edit rng, rng.below(6))
  count = 1 + rng.below(6)
  expect shape_of(rest + letters(edit rng, count)) == shape_of(rest + letters(edit rng, count))
}
