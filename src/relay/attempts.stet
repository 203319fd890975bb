// Begins a gift's next attempt, by the route that's cheapest in the State as it is now.
part of relay

// Sends the gift to the cheapest worker that hasn't had it yet. If there's none, it stays unrouted.
fn try_next_route(edit state: State, edit gift: Gift, rates: Rates, now: Moment) {
  proved require gift.status() is :unrouted and gift.is_uncontested()

  // **A stop ends no gift.** It drops the workers, so routing has to wait for the restart.
  claim if (old state).switchboard.is_stopping() {
    fails :down and identical(state, old state)
  } else {
    succeeds
  }

  spec this_month = time.date(now).year_month()
  claim fails or match next_route(old state, old gift, rates, this_month) {
    none => gift == old gift
    some(route) => gift.attempts == old gift.attempts + [Attempt { route, month: this_month }]
  }

  claim fails or is_routed(old gift, gift, old state, state, rates, now)
  claim if (old state).switchboard.has_serials_in_use() { state.switchboard.has_serials_in_use() }
  claim every key: ErrandKey {
    state.switchboard.errands.row(key) == (old state).switchboard.errands.row(key)
      or (gift.holder() == key.0 and gift.reference == key.1)
  }

  if state.switchboard.is_stopping() { fail Rejection.down }
  month = time.date(now).year_month()
  route = next_route(state, gift, rates, month) else return
  gift.begin_attempt(route, month)
  state.switchboard.order(route.processor, gift.reference, :charge(gift.donation))
}

fn next_route(state: State, gift: Gift, rates: Rates, month: time.YearMonth) -> Route? {
  // **At that moment.** The route is the cheapest by this very State's workers, pauses and totals.
  claim (result is not none) == any plan in rates.plans { can_take(plan, state, gift, month) }
  claim if result is some(route) {
    any plan in rates.plans {
      can_take(plan, state, gift, month)
        and plan.processor == route.processor
        and fee_now(plan, state, gift, month) == route.fee
    }
  }

  claim if result is some(route) {
    every plan in rates.plans {
      if can_take(plan, state, gift, month) { route.fee <= fee_now(plan, state, gift, month) }
    }
  }

  claim if result is some(route) { route.fee <= route.dearest_fee <= gift.donation.amount }

  donation = gift.donation
  available = candidates(state.switchboard, state.pauses, state.totals, gift, rates, month)
  routing.cheapest(rates, donation.amount, donation.currency, available)
}

// This isn't given the other gifts, which count only through the totals and their workers' silence.
fn candidates(
  board: Switchboard,
  pauses: Pauses,
  monthly: Totals,
  gift: Gift,
  rates: Rates,
  month: time.YearMonth,
) -> Candidates {
  claim every plan in rates.plans {
    result.has(plan.processor) == is_free(plan.processor, board, pauses, gift)
  }

  claim every processor, volume in result { volume == volume_now(processor, monthly, gift, month) }

  var found = Candidates()
  for plan in rates.plans {
    invariant every processor, volume in found {
      is_free(processor, board, pauses, gift)
        and volume == volume_now(processor, monthly, gift, month)
    }

    if board.is_ready(plan.processor)
        and not pauses.has(plan.processor)
        and not gift.has_tried(plan.processor) {
      found[plan.processor] =
        monthly.get((month.first_day(), gift.donation.currency, plan.processor))?.volume else 0
    }
  }

  found
}

// Whether `gift` is `was` with one more attempt, by the cheapest route that was eligible in
// `before`, whose worker has an order to charge it in `after`. With no such route, it has no more
// attempts.
spec fn is_routed(
  was: Gift,
  gift: Gift,
  before: State,
  after: State,
  rates: Rates,
  now: Moment,
) -> Bool {
  month = time.date(now).year_month()
  if not any plan in rates.plans { can_take(plan, before, was, month) } {
    return gift.attempts.size == was.attempts.size
  }

  attempt = gift.attempts.last() else return false
  route = attempt.route
  gift.attempts.size == was.attempts.size + 1
    and attempt == Attempt { route, month }
    and (any plan in rates.plans {
      can_take(plan, before, was, month)
        and plan.processor == route.processor
        and fee_now(plan, before, was, month) == route.fee
    })
    and (every plan in rates.plans {
      if can_take(plan, before, was, month) { route.fee <= fee_now(plan, before, was, month) }
    })
    and after.switchboard.errands.row((route.processor, was.reference))?.order
      == :charge(was.donation)
}

spec fn can_take(plan: Plan, state: State, gift: Gift, month: time.YearMonth) -> Bool {
  plan.currency == gift.donation.currency
    and is_free(plan.processor, state.switchboard, state.pauses, gift)
    and fee_now(plan, state, gift, month) <= gift.donation.amount
}

spec fn is_free(processor: Processor, board: Switchboard, pauses: Pauses, gift: Gift) -> Bool {
  board.is_connected(processor)
    and not board.is_silent(processor)
    and pauses.row(processor) is none
    and every attempt in gift.attempts { attempt.route.processor != processor }
}

spec fn fee_now(plan: Plan, state: State, gift: Gift, month: time.YearMonth) -> Int {
  plan.tier(volume_now(plan.processor, state.totals, gift, month)).fee(gift.donation.amount)
}

spec fn volume_now(
  processor: Processor,
  monthly: Totals,
  gift: Gift,
  month: time.YearMonth,
) -> Volume {
  monthly.row((month.first_day(), gift.donation.currency, processor))?.volume else 0
}
