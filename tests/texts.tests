// Which texts are enough for a link by themselves, and which need help from a name.

import ../core/samples { collection }
import ./exports { shown }

fn words(text: Str) -> List<Text> { text.words().map(word => Text(word)) }

fn repeated(values: [Text], times: Size) -> List<Text> {
  values.flat_map(value => List.filled(times, value))
}

test "one ticker of a single letter doesn't hide a link" {
  traded = words("AAPL AMZN BA DIS F IBM MSFT NVDA TSLA")
  others = words("ADBE BAC CSCO GE GOOG INTC JPM KO META ORCL PEP WMT XOM")
  stocks = collection("stocks", "symbol", traded + others, ["symbol"])
  expect shown([stocks, collection("trades", "ticker", repeated(traded, 100))])
    == ["trades.ticker -> stocks.symbol: score 74, many to one, exact"]
}
