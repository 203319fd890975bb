// What the relay does when a page or a worker speaks. Each function is one change to the State, and
// none of them waits.
import time
import server/saved_state { Tx }
import ./doubts
import ./fields { Message, Processor, Volume }
import ./gifts { Attempt, Donation, Finding, Gift, GiftKey, Outcome, Reference }
import ./outbox { Delivery }
import ./rates { Plan, Rates }
import ./rejection { Rejection }
import ./routing { Candidates, Route }
import ./safeguards
import ./state { Pauses, State }
import ./switchboard { ErrandKey, Order, Session, Standing, Switchboard }
import ./totals { Totals }

// ## Pages

// This bounds the work of asking about open attempts.
const max_open_gifts_per_page = 10_000

// How many new gifts each page may make in a day.
pub type Quota = Int where it >= 1, "must be at least 1"

// A page may repeat a gift as often as it likes, and only the first time counts.
pub fn give(
  edit state: State,
  now: Moment,
  rates: Rates,
  quota: Quota,
  key: GiftKey,
  donation: Donation,
  new_reference: Reference,
) {
  claim if (old state).gifts.row(key) is some(earlier) {
    identical(state, old state) and succeeds == (earlier.donation == donation)
  }

  // **Quotas.** A new gift is taken unless its own page is at a limit or the relay is stopping, and
  // is routed at once.
  spec made_today = (old state).gift_counts.row((key.0, time.date(now))) else 0
  claim if (old state).gifts.row(key) is none {
    if made_today < quota
        and (old state).gifts.rows_with(it => it.open_by_page, key.0).size() < 10_000 {
      if (old state).switchboard.is_stopping() {
        fails :down and identical(state, old state)
      } else {
        succeeds
      }
    } else {
      fails :busy and identical(state, old state)
    }
  }

  claim if (old state).gifts.row(key) is none and succeeds {
    state.gifts.row(key) is some(gift)
      and gift.donation == donation
      and gift.reference == new_reference
      and is_routed(Gift(donation, new_reference), gift, old state, state, rates, now)
  }

  if state.gifts.get(key) is some(earlier) {
    if earlier.donation != donation { fail Rejection.conflict }
    return
  }

  made = state.gifts_made(key.0, now)
  open = state.gifts.count_by(it => it.open_by_page, key.0)
  if made >= quota or open >= max_open_gifts_per_page { fail Rejection.busy }

  var gift = Gift(donation, new_reference)
  try_next_route(edit state, edit gift, rates, now)
  state.gifts.insert(key, gift)
  state.gift_counts.put((key.0, time.date(now)), made + 1)
}

pub fn answer(edit state: State, now: Moment, key: GiftKey, number: Int, text: Message) {
  claim before Gift.answer(answered, for_number, given) {
    (old state).gifts.row(key) == answered and for_number == number and given == text
  }

  // It changes only the gift that's named, and only if that question is waiting.
  claim every other: GiftKey {
    state.gifts.row(other) == (old state).gifts.row(other)
      or (other == key
        and (old state).gifts.row(key)?.question is some(asked)
        and asked.answer is none
        and asked.page_number == number)
  }

  // An answer that's waited for is saved, and becomes the order of its attempt's errand, if any.
  claim if (old state).gifts.row(key) is some(was)
      and was.question is some(asked)
      and asked.answer is none
      and asked.page_number == number
      and not was.is_time_up(now)
      and was.holder() is some(processor) {
    succeeds
      and state.gifts.row(key)?.question?.answer == text
      and if (old state).switchboard.errands.row((processor, was.reference)) is not none {
        state.switchboard.errands.row((processor, was.reference))?.order
          == :answer(asked.worker_number, text)
      }
  }

  var gift = state.gift(key)
  if gift.is_time_up(now) { fail Rejection.stale }
  if not gift.answer(number, text) { return }

  tell_holder(edit state, gift)
  state.gifts.put(key, gift)
}

// ## Routing

// Sends the gift to the cheapest worker that hasn't had it yet. If there's none, it stays unrouted.
fn try_next_route(edit state: State, edit gift: Gift, rates: Rates, now: Moment) {
  proved require gift.status() is :unrouted and gift.is_uncontested()

  // **A stop ends no gift.** It drops the workers, so routing has to wait for the restart.
  claim if (old state).switchboard.is_stopping() {
    fails :down and identical(state, old state)
  } else {
    succeeds
  }

  spec this_month = time.date(now).year_month()
  claim fails or match next_route(old state, old gift, rates, this_month) {
    none => gift == old gift
    some(route) => gift.attempts == old gift.attempts + [Attempt { route, month: this_month }]
  }

  claim fails or is_routed(old gift, gift, old state, state, rates, now)
  claim if (old state).switchboard.has_serials_in_use() { state.switchboard.has_serials_in_use() }
  claim every key: ErrandKey {
    state.switchboard.errands.row(key) == (old state).switchboard.errands.row(key)
      or (gift.holder() == key.0 and gift.reference == key.1)
  }

  if state.switchboard.is_stopping() { fail Rejection.down }
  month = time.date(now).year_month()
  route = next_route(state, gift, rates, month) else return
  gift.begin_attempt(route, month)
  state.switchboard.order(route.processor, gift.reference, :charge(gift.donation))
}

fn next_route(state: State, gift: Gift, rates: Rates, month: time.YearMonth) -> Route? {
  // **At that moment.** The route is the cheapest by this very State's workers, pauses and totals.
  claim (result is not none) == any plan in rates.plans { can_take(plan, state, gift, month) }
  claim if result is some(route) {
    any plan in rates.plans {
      can_take(plan, state, gift, month)
        and plan.processor == route.processor
        and fee_now(plan, state, gift, month) == route.fee
    }
  }

  claim if result is some(route) {
    every plan in rates.plans {
      if can_take(plan, state, gift, month) { route.fee <= fee_now(plan, state, gift, month) }
    }
  }

  claim if result is some(route) { route.fee <= route.dearest_fee <= gift.donation.amount }

  donation = gift.donation
  available = candidates(state.switchboard, state.pauses, state.totals, gift, rates, month)
  routing.cheapest(rates, donation.amount, donation.currency, available)
}

// This isn't given the other gifts, which count only through the totals and their workers' silence.
fn candidates(
  board: Switchboard,
  pauses: Pauses,
  monthly: Totals,
  gift: Gift,
  rates: Rates,
  month: time.YearMonth,
) -> Candidates {
  claim every plan in rates.plans {
    result.has(plan.processor) == is_free(plan.processor, board, pauses, gift)
  }

  claim every processor, volume in result { volume == volume_now(processor, monthly, gift, month) }

  var found = Candidates()
  for plan in rates.plans {
    invariant every processor, volume in found {
      is_free(processor, board, pauses, gift)
        and volume == volume_now(processor, monthly, gift, month)
    }

    if board.is_ready(plan.processor)
        and not pauses.has(plan.processor)
        and not gift.has_tried(plan.processor) {
      found[plan.processor] =
        monthly.get((month.first_day(), gift.donation.currency, plan.processor))?.volume else 0
    }
  }

  found
}

// Whether `gift` is `was` with one more attempt, by the cheapest route that was eligible in
// `before`, whose worker has an order to charge it in `after`. With no such route, it has no more
// attempts.
spec fn is_routed(
  was: Gift,
  gift: Gift,
  before: State,
  after: State,
  rates: Rates,
  now: Moment,
) -> Bool {
  month = time.date(now).year_month()
  if not any plan in rates.plans { can_take(plan, before, was, month) } {
    return gift.attempts.size == was.attempts.size
  }

  attempt = gift.attempts.last() else return false
  route = attempt.route
  gift.attempts.size == was.attempts.size + 1
    and attempt == Attempt { route, month }
    and (any plan in rates.plans {
      can_take(plan, before, was, month)
        and plan.processor == route.processor
        and fee_now(plan, before, was, month) == route.fee
    })
    and (every plan in rates.plans {
      if can_take(plan, before, was, month) { route.fee <= fee_now(plan, before, was, month) }
    })
    and after.switchboard.errands.row((route.processor, was.reference))?.order
      == :charge(was.donation)
}

spec fn can_take(plan: Plan, state: State, gift: Gift, month: time.YearMonth) -> Bool {
  plan.currency == gift.donation.currency
    and is_free(plan.processor, state.switchboard, state.pauses, gift)
    and fee_now(plan, state, gift, month) <= gift.donation.amount
}

spec fn is_free(processor: Processor, board: Switchboard, pauses: Pauses, gift: Gift) -> Bool {
  board.is_connected(processor)
    and not board.is_silent(processor)
    and pauses.row(processor) is none
    and every attempt in gift.attempts { attempt.route.processor != processor }
}

spec fn fee_now(plan: Plan, state: State, gift: Gift, month: time.YearMonth) -> Int {
  plan.tier(volume_now(plan.processor, state.totals, gift, month)).fee(gift.donation.amount)
}

spec fn volume_now(
  processor: Processor,
  monthly: Totals,
  gift: Gift,
  month: time.YearMonth,
) -> Volume {
  monthly.row((month.first_day(), gift.donation.currency, processor))?.volume else 0
}

// ## Workers

// The worker may have missed any order, and we may have missed any reply. So it's asked about each
// attempt that has no outcome, and has to reply before it's given more.
pub fn connect(edit state: State, processor: Processor, session: Session) {
  // A new session is sent all of its worker's errands, so none of them may be to charge.
  claim every key: ErrandKey {
    if key.0 == processor {
      state.switchboard.errands.row(key)?.order is not some(:charge(_))
    }
  }

  claim only_reminds(old state, state)

  state.switchboard.connect(processor, session)
  for gift in state.gifts_held_by(processor) {
    invariant only_reminds(old state, state)

    state.switchboard.order(processor, gift.reference, reminder(gift), is_overdue: true)
  }
}

// A worker that never had a gift is answered just as if there were no such gift.
spec fn has_had(state: State, processor: Processor, reference: Reference) -> Bool {
  any key: GiftKey {
    state.gifts.row(key) is some(gift)
      and gift.reference == reference
      and any attempt in gift.attempts { attempt.route.processor == processor }
  }
}

// The worker says that it doesn't know the outcome yet.
pub fn note_pending(edit state: State, processor: Processor, reference: Reference) {
  claim if not has_had(old state, processor, reference) {
    fails :missing and identical(state, old state)
  }

  (_, gift) = state.gift_with_reference(reference)
  if not gift.has_tried(processor) { fail Rejection.missing }
  state.switchboard.note_reply(processor, reference)
}

pub fn ask(
  edit state: State,
  now: Moment,
  processor: Processor,
  reference: Reference,
  number: Int,
  text: Message,
) {
  claim before Gift.ask(asked, by, worker_number, question, _) {
    asked.reference == reference
      and by == processor
      and worker_number == number
      and question == text
  }

  claim if not has_had(old state, processor, reference) {
    fails :missing and identical(state, old state)
  }

  (key, found) = state.gift_with_reference(reference)
  var gift = found
  gift.ask(processor, number, text, now)
  state.switchboard.note_reply(processor, reference)
  if gift != found { state.gifts.put(key, gift) }
}

// A contradiction can't be a failure, since that would save nothing.
pub type Settlement =
  | accepted
  | against_finding  // It's accepted as the worker's first, but staff found otherwise.
  | taken_back       // It contradicts the worker's refusal of a gift that's still open.
  | too_late         // It contradicts the worker's outcome for a gift that has ended.

pub fn settle(
  edit state: State,
  now: Moment,
  rates: Rates,
  processor: Processor,
  reference: Reference,
  outcome: Outcome,
) -> Settlement {
  claim before Gift.settle(settled, by, reported) {
    settled.reference == reference and by == processor and reported == outcome
  }

  claim if not has_had(old state, processor, reference) {
    fails :missing and identical(state, old state)
  }

  // It changes only the gift that's named, and only if this worker has it or contradicts itself.
  claim every key: GiftKey {
    state.gifts.row(key) == (old state).gifts.row(key)
      or ((old state).gifts.row(key) is some(was)
        and was.reference == reference
        and (was.holder() == processor or was.is_contradicted(processor, outcome)))
  }

  // **No contradiction is lost,** even if the gift has ended, and only a new one raises a doubt.
  claim every key: GiftKey {
    if (old state).gifts.row(key) is some(was) and was.reference == reference {
      every i, attempt in was.attempts {
        if attempt.route.processor == processor
            and attempt.outcome is some(first)
            and first != outcome {
          succeeds
            and result is :taken_back | :too_late
            and state.gifts.row(key) is some(gift)
            and gift.attempts[i].contradictions.has(outcome)
            and gift.attempts[i].is_in_conflict
              == (attempt.is_in_conflict or not attempt.contradictions.has(outcome))
        }
      }
    }
  }

  // **A refusal that's taken back stops the gift.** It gets no attempt or outcome, and the errand
  // of its open attempt, if any, becomes to cancel.
  claim every key: GiftKey {
    if (old state).gifts.row(key) is some(was)
        and was.reference == reference
        and was.is_contradicted(processor, outcome)
        and was.is_open()
        and was.holder() is some(holder) {
      succeeds
        and result is :taken_back
        and state.gifts.row(key) is some(gift)
        and gift.is_disputed
        and gift.attempts.size == was.attempts.size
        and gift.holder() == holder
        and if not was.is_disputed
            and (old state).switchboard.errands.row((holder, reference)) is not none {
              state.switchboard.errands.row((holder, reference))?.order == :cancel
            }
    }
  }

  // The worker that has a gift can settle it, and the outcome that it gave is saved, unless the
  // gift would have to be routed during a stop.
  spec is_stopping = (old state).switchboard.is_stopping()
  claim every key: GiftKey {
    if (old state).gifts.row(key) is some(was)
        and was.reference == reference
        and was.holder() == processor
        and not (is_stopping and goes_on(was, outcome, now)) {
      succeeds
        and result is :accepted | :against_finding
        and state.gifts.row(key) is some(gift)
        and gift.is_disputed == was.is_disputed
        and gift.attempts[was.attempts.size - 1].outcome == outcome
        and gift.attempts[was.attempts.size - 1].is_in_conflict
          == was.is_finding_contradicted(processor, outcome)
    }
  }

  // **A refused gift goes on,** or during a stop stays open.
  claim every key: GiftKey {
    if (old state).gifts.row(key) is some(was)
        and was.reference == reference
        and was.holder() == processor
        and goes_on(was, outcome, now) {
      if is_stopping {
        fails :down and state.gifts.row(key) == was
      } else {
        state.gifts.row(key) is some(gift) and is_routed(was, gift, old state, state, rates, now)
      }
    }
  }

  claim if succeeds { safeguards.totals_add_up(old state, state) }
  claim if succeeds and (old state).is_valid() { state.is_valid() }

  (key, found) = state.gift_with_reference(reference)
  spec unsettled = found
  var gift = found
  _ = gift.give_up_on_silent_donor(now)
  if gift.is_contradicted(processor, outcome) {
    if gift.is_open() and not gift.is_disputed {
      gift.dispute()
      tell_holder(edit state, gift)
    }

    gift.contradict(processor, outcome)
    prove safeguards.keeps_history(found, gift) and safeguards.keeps_question(found, gift)
    if gift != found { state.gifts.put(key, gift) }
    return if gift.is_open() { :taken_back } else { :too_late }
  }

  if not gift.settle(processor, outcome) { return :accepted }

  state.switchboard.finish(processor, reference)

  // Ending the attempt has changed no other route.
  spec month = time.date(now).year_month()
  prove every plan in rates.plans {
    is_free(plan.processor, state.switchboard, state.pauses, gift)
      == is_free(plan.processor, old state.switchboard, old state.pauses, unsettled)
  }

  prove every plan in rates.plans {
    can_take(plan, state, gift, month) == can_take(plan, old state, unsettled, month)
      and fee_now(plan, state, gift, month) == fee_now(plan, old state, unsettled, month)
  }

  if gift.status() is :unrouted { try_next_route(edit state, edit gift, rates, now) }
  prove if goes_on(unsettled, outcome, now) {
    is_routed(unsettled, gift, old state, state, rates, now)
  }

  prove safeguards.keeps_history(found, gift) and safeguards.keeps_question(found, gift)
  spec next_holder = gift.holder()
  put_and_recount(edit state, key, found, gift)
  prove safeguards.totals_add_up(old state, state)
  prove if (old state).is_valid() { state.switchboard.has_serials_in_use() }
  prove if next_holder is some(next) { state.is_held_by(next, reference) }
  prove every errand: ErrandKey {
    if errand != (processor, reference) and (old state).is_held_by(errand.0, errand.1) {
      state.is_held_by(errand.0, errand.1)
    }
  }

  prove state.switchboard.errands.row((processor, reference)) is none
  prove every errand: ErrandKey {
    if (old state).is_valid() and state.switchboard.errands.row(errand) is not none {
      state.is_held_by(errand.0, errand.1)
    }
  }

  prove if (old state).is_valid() { state.is_valid() }
  if found.is_finding_contradicted(processor, outcome) { :against_finding } else { :accepted }
}

fn put_and_recount(edit state: State, key: GiftKey, was: Gift, take gift: Gift) {
  proved require state.gifts.row(key) == was
  claim safeguards.totals_add_up(old state, state)
  claim state.gifts.row(key) == gift and state.gifts.differs_only_at((old state).gifts, key)

  totals.recount(edit state.totals, was, gift)
  state.gifts.put(key, gift)
}

// A refusal sends a gift on unless it has a finding or a dispute, or its donor has left.
spec fn goes_on(gift: Gift, outcome: Outcome, now: Moment) -> Bool {
  outcome is :refused
    and gift.is_open()
    and not gift.is_disputed
    and not gift.has_donor_left
    and not gift.is_time_up(now)
}

// ## Staff

pub fn record_finding(
  edit state: State,
  now: Moment,
  reference: Reference,
  processor: Processor,
  finding: Finding,
) {
  claim if not has_had(old state, processor, reference) {
    fails :missing and identical(state, old state)
  }

  // It changes only the gift that's named.
  claim every key: GiftKey {
    state.gifts.row(key) == (old state).gifts.row(key)
      or (old state).gifts.row(key)?.reference == reference
  }

  // **Findings.** One is saved exactly when its attempt is in doubt or has one already.
  claim every key: GiftKey {
    if (old state).gifts.row(key) is some(was) and was.reference == reference {
      every i, attempt in was.attempts {
        attempt.route.processor != processor
          or if is_for_staff(attempt, old state.switchboard) {
            succeeds
              and state.gifts.row(key) is some(gift)
              and gift.attempts[i] == Attempt { ..attempt, finding, is_in_conflict: false }
          } else {
            fails :stale and identical(state, old state)
          }
      }
    }
  }

  (key, was) = state.gift_with_reference(reference)
  index = was.attempt_index(processor) else fail Rejection.missing
  attempt = was.attempts[index]
  if attempt.finding is none and doubts.about(attempt, state.switchboard) is none {
    fail Rejection.stale
  }

  var gift = was
  _ = gift.give_up_on_silent_donor(now)
  gift.record_finding(index, finding)
  prove gift.holder() == was.holder() and gift.reference == was.reference
  prove gift.question is none and gift.question_count == was.question_count
  prove safeguards.keeps_history(was, gift)
  if attempt.outcome is none and attempt.finding?.verdict != finding.verdict {
    tell_holder(edit state, gift)
  }

  put_and_recount(edit state, key, was, gift)
}

spec fn is_for_staff(attempt: Attempt, board: Switchboard) -> Bool {
  worker = attempt.route.processor
  attempt.finding is not none
    or attempt.is_in_conflict
    or (attempt.outcome is none and (not board.is_connected(worker) or board.is_silent(worker)))
}

// ## Pauses

// Each gift that's open there is recalled, and goes on by `settle` if its worker refuses it.
pub fn pause(edit state: State, now: Moment, rates: Rates, processor: Processor) {
  spec is_known = any plan in rates.plans { plan.processor == processor }
  spec was_paused = (old state).pauses.row(processor) is not none
  claim if is_known or was_paused {
    succeeds and state.pauses.row(processor) is not none
  } else {
    fails :missing
  }

  claim if was_paused or not is_known { identical(state, old state) }
  claim state.pauses.differs_only_at((old state).pauses, processor)

  // **A pause recalls each gift that's open there,** and changes no other.
  claim if is_known and not was_paused {
    every key: GiftKey {
      if is_open_at((old state).gifts.row(key), processor) {
        is_recalled((old state).gifts.row(key), state.gifts.row(key), now)
          and is_told_to_cancel(state, processor, (old state).gifts.row(key))
      } else {
        state.gifts.row(key) == (old state).gifts.row(key)
      }
    }
  }

  claim only_cancels((old state).switchboard, state.switchboard)
  claim keeps_books(old state, state)

  if state.pauses.has(processor) { return }
  if not rates.has_plan_for(processor) { fail Rejection.missing }
  keys = state.gifts_open_at(processor)
  for done, open in keys {
    invariant every key: GiftKey {
      if keys[..done].has(key) {
        is_recalled((old state).gifts.row(key), state.gifts.row(key), now)
      } else {
        state.gifts.row(key) == (old state).gifts.row(key)
      }
    }

    invariant every key in keys[..done] {
      is_told_to_cancel(state, processor, (old state).gifts.row(key))
    }

    recall(edit state, now, open)
  }

  state.pauses.put(processor, ())
}

fn recall(edit state: State, now: Moment, key: GiftKey) {
  proved require state.gifts.row(key) is some(gift) and gift.is_open()
  claim succeeds and state.gifts.differs_only_at((old state).gifts, key)
  claim is_recalled((old state).gifts.row(key), state.gifts.row(key), now)
  claim if (old state).gifts.row(key)?.holder() is some(processor) {
    is_told_to_cancel(state, processor, (old state).gifts.row(key))
  }

  claim only_cancels((old state).switchboard, state.switchboard)

  var gift = state.gift(key)
  _ = gift.give_up_on_silent_donor(now)
  gift.recall()
  tell_holder(edit state, gift)
  state.gifts.put(key, gift)
}

spec fn is_open_at(row: Gift?, processor: Processor) -> Bool {
  row is some(gift)
    and gift.attempts.last() is some(last)
    and last.route.processor == processor
    and last.outcome is none
    and last.finding is none
}

// No attempt has ended or begun. A donor whose time was up has left, and any other's still runs.
spec fn is_recalled(old_row: Gift?, new_row: Gift?, now: Moment) -> Bool {
  old_row is some(was)
    and new_row is some(gift)
    and gift.is_recalled
    and gift.question is none
    and gift.has_donor_left == (was.has_donor_left or was.is_time_up(now))
    and (gift.has_donor_left or gift.withdrawn_asked_at == was.unanswered_since())
    and gift.attempts == was.attempts
    and gift.donation == was.donation
    and gift.reference == was.reference
    and gift.question_count == was.question_count
    and gift.is_disputed == was.is_disputed
    and gift.ended_by == was.ended_by
}

// A worker that isn't connected has no errands.
spec fn is_told_to_cancel(state: State, processor: Processor, row: Gift?) -> Bool {
  row is some(gift)
    and state.switchboard.errands.row((processor, gift.reference))?.order is none | some(:cancel)
}

// Each new order is to cancel, in place of another, and no worker has become or stopped being
// silent.
spec fn only_cancels(before: Switchboard, after: Switchboard) -> Bool {
  (if before.has_serials_in_use() { after.has_serials_in_use() })
    and (every worker: Processor { after.is_connected(worker) == before.is_connected(worker) })
    and every key: ErrandKey {
      after.errands.row(key) == before.errands.row(key)
        or (before.errands.row(key) is some(was)
          and after.errands.row(key) is some(errand)
          and errand.order is :cancel
          and (errand.standing is :overdue) == (was.standing is :overdue))
    }
}

spec fn keeps_books(before: State, after: State) -> Bool {
  identical(after.totals, before.totals)
    and identical(after.gift_counts, before.gift_counts)
    and after.gifts.sum_change(before.gifts, _ => 1) == 0
}

// A processor may have lost its plans since it was paused.
pub fn resume(edit state: State, rates: Rates, processor: Processor) {
  claim succeeds
    == ((old state).pauses.row(processor) is not none
      or any plan in rates.plans { plan.processor == processor })
  claim state.pauses.row(processor) is none
    and state.pauses.differs_only_at((old state).pauses, processor)

  // It takes back no cancellation.
  claim identical(state, State { ..old state, pauses: state.pauses })

  if not state.pauses.has(processor) and not rates.has_plan_for(processor) {
    fail Rejection.missing
  }

  state.pauses.remove(processor)
}

// ## Silence

const errands_per_change = 1_000

// Asks again about some of the attempts that have fallen due. Time alone never settles an attempt.
pub fn follow_up(edit state: State) {
  claim only_reminds(old state, state)

  for ((processor, reference), errand) in state.switchboard.due_errands(errands_per_change) {
    invariant only_reminds(old state, state)

    is_overdue = errand.standing is :overdue
    (_, gift) = state.gift_with_reference(reference)
    state.switchboard.order(processor, reference, reminder(gift), is_overdue)
  }
}

// The session has had its time for these orders, so its worker is silent about any that it hasn't
// replied to, and is asked again.
pub fn note_silence(
  edit state: State,
  edit tx: Tx,
  processor: Processor,
  session: Session,
  expired: [Delivery],
) {
  claim only_reminds(old state, state)

  if not state.switchboard.is_current(processor, session) { return }
  for Delivery { reference, serial, .. } in expired {
    invariant only_reminds(old state, state)

    if not state.switchboard.awaits_reply(processor, reference, serial) { continue }
    tx.log_after_commit("{processor} is silent about {reference}")
    (_, gift) = state.gift_with_reference(reference)
    state.switchboard.order(processor, reference, reminder(gift), is_overdue: true)
  }
}

pub fn give_up_on_donor(edit state: State, now: Moment, key: GiftKey) {
  var gift = state.gift(key)
  if not gift.give_up_on_silent_donor(now) { return }

  tell_holder(edit state, gift)
  state.gifts.put(key, gift)
}

// Replaces the order about a gift. A worker that isn't connected is told when it returns.
fn tell_holder(edit state: State, gift: Gift) {
  claim if (old state).switchboard.has_serials_in_use() { state.switchboard.has_serials_in_use() }
  claim every worker: Processor {
    state.switchboard.is_connected(worker) == (old state).switchboard.is_connected(worker)
  }

  claim every key: ErrandKey {
    (state.switchboard.errands.row(key)?.standing is some(:overdue))
      == ((old state).switchboard.errands.row(key)?.standing is some(:overdue))
  }

  claim every key: ErrandKey {
    if gift.holder() == key.0
        and gift.reference == key.1
        and (old state).switchboard.errands.row(key) is not none {
      state.switchboard.errands.row(key)?.order == reminder(gift)
    } else {
      state.switchboard.errands.row(key) == (old state).switchboard.errands.row(key)
    }
  }

  processor = gift.holder() else panic("only an attempt with no outcome has orders")
  if not state.switchboard.errands.has((processor, gift.reference)) { return }
  state.switchboard.order(processor, gift.reference, reminder(gift))
}

// Whether no gift has changed, and each new order is its gift's reminder, to that gift's holder.
spec fn only_reminds(before: State, after: State) -> Bool {
  identical(after.gifts, before.gifts)
    and identical(after.totals, before.totals)
    and if before.is_valid() {
      after.switchboard.has_serials_in_use() and every key: ErrandKey {
        if after.switchboard.errands.row(key) is some(errand) {
          before.switchboard.errands.row(key) == errand or is_reminder(before, key, errand.order)
        }
      }
    }
}

spec fn is_reminder(state: State, key: ErrandKey, order: Order) -> Bool {
  any gift_key: GiftKey {
    state.gifts.row(gift_key) is some(gift)
      and gift.reference == key.1
      and gift.holder() == key.0
      and order == reminder(gift)
  }
}

// How to ask for an attempt's outcome. The worker may have missed an answer, so that's sent again.
fn reminder(gift: Gift) -> Order {
  claim result is not :charge(_)
  claim match gift.attempts.last()?.finding?.verdict {
    some(:charged) => result is :check
    some(:uncharged) => result is :cancel
    none => (result is :cancel) == (gift.has_donor_left or gift.is_disputed or gift.is_recalled)
  }

  claim (result is :answer(_, _)) == (gift.question?.answer is not none)
  claim if result is :answer(number, text) {
    gift.question is some(question) and question.worker_number == number and question.answer == text
  }

  if gift.attempts.last()?.finding is some(found) {
    if found.verdict is :charged { :check } else { :cancel }
  } else if gift.has_donor_left or gift.is_disputed or gift.is_recalled {
    :cancel
  } else if gift.question is some(question) and question.answer is some(text) {
    :answer(question.worker_number, text)
  } else {
    :check
  }
}
