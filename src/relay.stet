// Every change to the State, whether a page, a worker, a member of staff or the passing of time
// causes it. Each public function is one change, and none of them waits. This file has what several
// of the parts share.
part relay/giving, relay/attempts, relay/reports, relay/outcomes
part relay/findings, relay/pauses, relay/follow_ups

import time
import server/saved_state { Tx }
import ./doubts
import ./fields { Message, Processor, Volume }
import ./gifts { Attempt, Donation, Finding, Gift, GiftKey, Outcome, Reference }
import ./outbox { Delivery }
import ./rates { Plan, Rates }
import ./rejection { Rejection }
import ./routing { Candidates, Route }
import ./safeguards
import ./state { Pauses, State }
import ./switchboard { ErrandKey, Order, Session, Standing, Switchboard }
import ./totals { Totals }

// A worker that never had a gift is answered just as if there were no such gift.
spec fn has_had(state: State, processor: Processor, reference: Reference) -> Bool {
  any key: GiftKey {
    state.gifts.row(key) is some(gift)
      and gift.reference == reference
      and any attempt in gift.attempts { attempt.route.processor == processor }
  }
}

// Returns the gift with its donor given up on, if their time is up. The reminders may not have
// noticed that yet, as after a restart. A change that takes away a gift's question starts from
// this, or the five minutes would go with the question. It then ends the attempt or gives its
// worker a new order anyway, so it needn't know whether the donor has only just left.
fn as_of(take gift: Gift, now: Moment) -> Gift {
  _ = gift.give_up_on_late_donor(now)
  gift
}

fn put_and_recount(edit state: State, key: GiftKey, was: Gift, take gift: Gift) {
  proved require state.gifts.row(key) == was
  claim safeguards.totals_add_up(old state, state)
  claim state.gifts.row(key) == gift and state.gifts.differs_only_at((old state).gifts, key)

  totals.recount(edit state.totals, was, gift)
  state.gifts.put(key, gift)
}
