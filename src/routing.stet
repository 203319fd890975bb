// Chooses the cheapest route for a gift.
must not panic

import ./fields { Amount, Currency, Fee, Processor, Volume }
import ./rates { Plan, Rates }

// `dearest_fee` is the most that an eligible route would have cost. Savings are measured from it.
pub data Route { processor: Processor, fee: Fee, dearest_fee: Fee }

// The processors that could take the gift now, each with this month's volume in its currency.
pub type Candidates = Map<Processor, Volume>

data Quote { processor: Processor, fee: Fee }

// Returns the plan's fee for this gift, or none if the plan isn't eligible.
fn quote(plan: Plan, amount: Amount, currency: Currency, candidates: Candidates) -> Quote? {
  claim (result is not none) == is_eligible(plan, amount, currency, candidates)
  claim if result is some(found) {
    found.processor == plan.processor and found.fee == true_fee(plan, amount, candidates)
  }

  if plan.currency != currency { return none }
  volume = try candidates.get(plan.processor)
  fee = plan.tier(volume).fee(amount)
  if fee > amount { return none }
  Quote { processor: plan.processor, fee }
}

// Of routes that cost the same, this takes the first in the rates file.
pub fn cheapest(
  rates: Rates,
  amount: Amount,
  currency: Currency,
  candidates: Candidates,
) -> Route? {
  // A gift is only turned away if no route is eligible.
  claim (result is not none)
    == any plan in rates.plans { is_eligible(plan, amount, currency, candidates) }

  // **Cheapest route.** The route is an eligible one at its true fee, and none is cheaper.
  claim if result is some(route) {
    any plan in rates.plans {
      is_eligible(plan, amount, currency, candidates)
        and plan.processor == route.processor
        and true_fee(plan, amount, candidates) == route.fee
    }
  }

  claim if result is some(route) {
    every plan in rates.plans {
      if is_eligible(plan, amount, currency, candidates) {
        route.fee <= true_fee(plan, amount, candidates) <= route.dearest_fee
      }
    }
  }

  // A gift never costs the charity money, and its savings are neither negative nor invented.
  claim if result is some(route) { route.fee <= route.dearest_fee <= amount }
  claim if result is some(route) {
    any plan in rates.plans {
      is_eligible(plan, amount, currency, candidates)
        and true_fee(plan, amount, candidates) == route.dearest_fee
    }
  }

  quotes = rates.plans.filter_map(plan => quote(plan, amount, currency, candidates))
  best = try quotes.min_by(each => each.fee)
  worst = try quotes.max_by(each => each.fee)
  Route { processor: best.processor, fee: best.fee, dearest_fee: worst.fee }
}

spec fn true_fee(plan: Plan, amount: Amount, candidates: Candidates) -> Int {
  plan.tier(candidates.get(plan.processor) else 0).fee(amount)
}

spec fn is_eligible(
  plan: Plan,
  amount: Amount,
  currency: Currency,
  candidates: Candidates,
) -> Bool {
  plan.currency == currency
    and candidates.has(plan.processor)
    and true_fee(plan, amount, candidates) <= amount
}
