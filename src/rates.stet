// What each processor charges, as the operator's rates file gives it.
must not panic

import json { Json }
import ./fields { Amount, Currency, Fee, FixedFee, Processor, Volume }

pub type Percent = Decimal(4) where 0 <= it <= 100

// A Percent's units are millionths of the whole.
const million = 1_000_000

// The price of a gift once the month's successful gifts add up to `from` cents.
pub data Tier { from: Volume, fixed: FixedFee, percent: Percent }

// One processor's prices in one currency.
pub data Plan { processor: Processor, currency: Currency, tiers: List<Tier> }
  where tiers.size > 0 and tiers[0].from == 0, "the first tier must be from 0",
    every i in 1..tiers.size { tiers[i - 1].from < tiers[i].from },
    "each tier must be from more than the one before"

pub data Rates { plans: List<Plan> }
  where has_no_repeats(plans), "a processor can have only one plan for each currency"

pub Rates is Json

pub fn Rates.has_plan_for(self, processor: Processor) -> Bool {
  @plans.any(plan => plan.processor == processor)
}

fn has_no_repeats(plans: [Plan]) -> Bool {
  plans.all(plan => {
    plans.count(other => other.processor == plan.processor and other.currency == plan.currency) == 1
  })
}

pub fn Tier.fee(self, amount: Amount) -> Fee {
  // **Exact fees.** The fee is the whole number of cents that's nearest to the fixed fee plus the
  // percentage, and half a cent rounds up.
  spec exact_millionths = @fixed * 1_000_000 + amount * @percent.units
  claim -500_000 < result * 1_000_000 - exact_millionths <= 500_000

  @fixed + (amount * @percent.units + million / 2) / million
}

// Returns the tier that this much volume has reached.
pub fn Plan.tier(self, volume: Volume) -> Tier {
  claim @tiers.has(result) and result.from <= volume
  claim every tier in @tiers {
    if tier.from <= volume { tier.from <= result.from }
  }

  var reached = @tiers[0]
  for tier in @tiers {
    if reached.from < tier.from <= volume { reached = tier }
  }

  reached
}
