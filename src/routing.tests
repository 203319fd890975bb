import ./sample

fn route(amount: Amount, currency: Currency = "USD", birch_volume: Volume = 0) -> Text {
  var candidates = Candidates()
  candidates["cedar"] = 0
  candidates["birch"] = birch_volume
  candidates["acorn"] = 0
  found = cheapest(sample.parsed_rates(), amount, currency, candidates) else return "none"
  "{found.processor} {found.fee} {found.dearest_fee}"
}

test "the fixed fee decides a small gift, and the percentage a large one" {
  expect route(1000) == "birch 40 70"
  expect route(10_000) == "acorn 250 430"
}

test "a tier counts from the cent that reaches it" {
  expect route(10_000, birch_volume: 99_999) == "acorn 250 430"
  expect route(10_000, birch_volume: 100_000) == "birch 155 430"
}

test "a tie goes to the first plan in the file" { expect route(1923) == "acorn 72 107" }

test "a route has to take the currency" {
  expect route(1000, "EUR") == "cedar 39 39"
  expect route(1000, "GBP") == "none"
}

test "a route can't cost more than the gift" {
  expect route(4) == "none"
  expect route(5) == "birch 5 5"
}

test "with no candidates there's no route" {
  expect cheapest(sample.parsed_rates(), 1000, "USD", Candidates()) is none
}
