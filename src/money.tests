import ./words

fn read_from(line: Str) -> Text {
  found = find(words.split(line)) else return "no amount"
  amount = found.amount else return "unclear"
  "{text(amount.cents)} {amount.currency?.name else "any"}"
}

expect read_from(each("1234.50", "1234,50", "1,234.50", "1.234,50", "1'234.50")) == "1234.50 any"
expect read_from(each("€84", "84€", "EUR84.00", "84,00 eur", "84 EUR 2026-03-01")) == "84.00 eur"
expect read_from("$1,200") == "1200.00 usd"
expect read_from("0.05") == "0.05 any"

expect read_from(each("", "84", "84.5", "2 $84.20", "EUR 2026-03-01", "$", "10.15.00"))
  == "no amount"

expect read_from(each("$84.5", " -12.00", "$-12", "1 234,56", "1.234.56", "12,34.56")) == "unclear"
expect read_from("92233720368547758.07") == "92233720368547758.07 any"
expect read_from("92233720368547758.08") == "unclear"

test "any amount is read back to the cent" (cents: Cents) {
  expect cents_in(text(cents)) == cents
  expect cents_in(text(cents).with_commas()) == cents
}
