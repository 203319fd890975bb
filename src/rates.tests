fn fee(fixed: FixedFee, percent: Percent, amount: Amount) -> Fee {
  Tier { from: 0, fixed, percent }.fee(amount)
}

test "a fee is rounded once, to the nearest cent, and half a cent goes up" {
  expect fee(30, 2.9, 1000) == 59
  expect fee(30, 2.9, 500) == 45   // 44.5
  expect fee(30, 2.9, 499) == 44   // 44.471
  expect fee(0, 1.15, 1000) == 12  // 11.5
  expect fee(0, 0.0001, 499_999) == 0
  expect fee(0, 0.0001, 500_000) == 1
  expect fee(0, 0, 1) == 0
  expect fee(fields.max_amount, 100, fields.max_amount) == 2 * fields.max_amount
}

fn plan_with(tiers: Str) -> Text { `{"processor":"a","currency":"USD","tiers":[` + tiers + "]}" }

fn tier_from(from: Int) -> Text { `{"fixed":0,"percent":1,"from":` + "{from}}" }

fn read(plans: [Text]) -> Rates {
  json.decode_strict<Rates>(`{"plans":[` + plans.join(",") + "]}")
}

test "a tier starts at exactly its volume" {
  plan = read([plan_with("{tier_from(0)},{tier_from(100)},{tier_from(500)}")]).plans[0]
  expect [0, 99, 100, 499, 500, 9999].map(volume => plan.tier(volume).from)
    == [0, 0, 100, 100, 500, 500]
}

test "rates that are incomplete, ambiguous or inexact are refused" {
  tiers: Text = each(
    "",
    tier_from(1),
    "{tier_from(0)},{tier_from(0)}",
    "{tier_from(0)},{tier_from(9)},{tier_from(5)}",
    `{"from":0,"fixed":-1,"percent":1}`,
    `{"from":0,"fixed":0.3,"percent":1}`,
    `{"from":0,"fixed":0,"percent":100.1}`,
    `{"from":0,"fixed":0,"percent":1.00001}`,
    `{"from":0,"fixed":0}`,
  )
  expect read([plan_with(tiers)]) fails json.Error { .. }
}

test "a processor can't have two plans for one currency" {
  plan = plan_with(tier_from(0))
  expect read([plan, plan]) fails json.Error { .. }
  expect read([plan, plan.replace("USD", "EUR")]).plans.size == 2
}
