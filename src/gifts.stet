// One gift, and the attempts to collect it. Other modules can't write its fields.
import time
import server/store
import ./fields { Amount, Currency, Processor, Word }
import ./rejection { Rejection }
import ./routing { Route }

// Each page chooses its own ids, so a gift is known by its page's name and its id.
pub type GiftKey = (Text, Word)

// The name by which workers know a gift. The relay makes it up.
pub type Reference = Text

pub data Donation { amount: Amount, currency: Currency, token: Word }

// A decline is final. A refusal is temporary, and promises that the attempt will never charge.
pub type Outcome = approved | declined | refused

// An attempt is open until its own worker gives its outcome. Its price and the month that it counts
// toward are fixed when it begins.
pub data Attempt { route: Route, month: time.YearMonth, outcome: Outcome? = none }

pub type Status = pending | paid(Route) | declined | unrouted

pub type Gift {
  pub readonly donation: Donation,
  pub readonly reference: Reference,
  pub readonly attempts: List<Attempt> = [],
}
  // **One at a time.** An attempt has another after it only if it was refused.
  claim every i in 1..@attempts.size { @attempts[i - 1].outcome is some(:refused) }

  // No processor is tried twice.
  // allow(slow-guard): a gift has at most one attempt for each of the charity's processors.
  claim every i in 0..@attempts.size {
    every j in 0..i { @attempts[i].route.processor != @attempts[j].route.processor }
  }

pub Gift is store.Row, Equal

pub fn Gift.new(donation: Donation, reference: Reference) -> Gift { Gift { donation, reference } }

// **Nobody is charged twice.** At most one attempt has charged the donor or still might.
pub proof fn charges_at_most_once(gift: Gift) {
  claim gift.attempts.count(attempt => attempt.outcome is none | some(:approved)) <= 1
}

pub fn Gift.status(self) -> Status {
  last = @attempts.last() else return :unrouted
  match last.outcome {
    none => :pending
    some(:approved) => :paid(last.route)
    some(:declined) => :declined
    some(:refused) => :unrouted
  }
}

// Returns the processor whose attempt is open.
pub fn Gift.holder(self) -> Processor? {
  last = try @attempts.last()
  if last.outcome is none { last.route.processor } else { none }
}

pub fn Gift.has_tried(self, processor: Str) -> Bool {
  @attempts.any(attempt => attempt.route.processor == processor)
}

pub fn Gift.begin_attempt(edit self, route: Route, month: time.YearMonth) {
  proved require @status() is :unrouted and not @has_tried(route.processor)
  claim @attempts == old @attempts + [Attempt { route, month }]

  @attempts.push(Attempt { route, month })
}

// Records what a worker says became of its own attempt. Returns false if that was already known.
pub fn Gift.settle(edit self, processor: Processor, outcome: Outcome) -> Bool {
  index = @attempts.find_where(attempt => attempt.route.processor == processor)
    else fail Rejection.missing
  if @attempts[index].outcome is some(known) {
    if known != outcome { fail Rejection.conflict }
    return false
  }

  @attempts[index].outcome = outcome
  true
}
