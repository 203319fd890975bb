// What a worker's outcome does. It's the attempt's first, a repeat or a contradiction.
part of relay

// A contradiction can't be a failure, since that would save nothing.
pub type OutcomeEffect =
  | accepted
  | against_finding  // It's accepted as the worker's first, but staff found otherwise.
  | taken_back       // It contradicts the worker's refusal of a gift that's still open.
  | too_late         // It contradicts the worker's outcome for a gift that has ended.

pub fn record_outcome(
  edit state: State,
  now: Moment,
  rates: Rates,
  processor: Processor,
  reference: Reference,
  outcome: Outcome,
) -> OutcomeEffect {
  claim before Gift.record_outcome(gift, by, reported) {
    gift.reference == reference and by == processor and reported == outcome
  }

  claim if not has_had(old state, processor, reference) {
    fails :missing and identical(state, old state)
  }

  // It changes only the gift that's named, and only if this worker has it or contradicts itself.
  claim every key: GiftKey {
    state.gifts.row(key) == (old state).gifts.row(key)
      or ((old state).gifts.row(key) is some(was)
        and was.reference == reference
        and (was.holder() == processor or was.is_contradicted(processor, outcome)))
  }

  // **No contradiction is lost,** even if the gift has ended, and **a refusal that's taken back
  // stops the gift.**
  claim every key: GiftKey {
    if (old state).gifts.row(key) is some(was)
        and was.reference == reference
        and was.is_contradicted(processor, outcome) {
      succeeds
        and result
          == (if was.is_open() { OutcomeEffect.taken_back } else { OutcomeEffect.too_late })
        and keeps_contradiction(was, state.gifts.row(key), processor, outcome)
        and is_stopped_if_open(was, state.gifts.row(key), old state, state)
    }
  }

  // The worker that has a gift can give its outcome, and **a refused gift goes on.** During a stop,
  // such a gift stays open instead.
  claim every key: GiftKey {
    if (old state).gifts.row(key) is some(was)
        and was.reference == reference
        and was.holder() == processor {
      if (old state).switchboard.is_stopping() and goes_on(was, outcome, now) {
        fails :down and state.gifts.row(key) == was
      } else {
        succeeds
          and result is :accepted | :against_finding
          and state.gifts.row(key) is some(gift)
          and has_first_outcome(was, gift, processor, outcome)
          and if goes_on(was, outcome, now) { is_routed(was, gift, old state, state, rates, now) }
      }
    }
  }

  claim if succeeds { safeguards.totals_add_up(old state, state) }
  claim if succeeds and (old state).is_valid() { state.is_valid() }

  (key, was) = state.gift_with_reference(reference)
  if was.is_contradicted(processor, outcome) {
    record_contradiction(edit state, now, key, was, processor, outcome)
    return if was.is_open() { :taken_back } else { :too_late }
  }

  record_first_outcome(edit state, now, rates, key, was, processor, outcome)
  if was.is_finding_contradicted(processor, outcome) { :against_finding } else { :accepted }
}

// ## Contradictions

fn record_contradiction(
  edit state: State,
  now: Moment,
  key: GiftKey,
  was: Gift,
  processor: Processor,
  outcome: Outcome,
) {
  proved require state.gifts.row(key) == was and was.is_contradicted(processor, outcome)
  claim safeguards.totals_add_up(old state, state)

  var gift = as_of(was, now)
  if gift.is_open() and not gift.is_disputed {
    gift.dispute()
    tell_holder(edit state, gift)
  }

  gift.contradict(processor, outcome)
  prove safeguards.keeps_history(was, gift) and safeguards.keeps_question(was, gift)
  if gift != was { state.gifts.put(key, gift) }
}

// The worker's attempt has this outcome among its contradictions, and only a new one raises a
// doubt.
spec fn keeps_contradiction(was: Gift, row: Gift?, processor: Processor, outcome: Outcome) -> Bool {
  row is some(gift)
    and gift.attempts.size == was.attempts.size
    and every i, attempt in was.attempts {
      if attempt.route.processor == processor {
        gift.attempts[i].contradictions.has(outcome)
          and gift.attempts[i].is_in_conflict
            == (attempt.is_in_conflict or not attempt.contradictions.has(outcome))
      }
    }
}

// An open gift is disputed. It gets no attempt or outcome, and the errand of its open attempt, if
// any, becomes to cancel.
spec fn is_stopped_if_open(was: Gift, row: Gift?, before: State, after: State) -> Bool {
  if not was.is_open() { return true }
  row is some(gift)
    and was.holder() is some(holder)
    and gift.is_disputed
    and gift.attempts.size == was.attempts.size
    and gift.holder() == holder
    and if not was.is_disputed
        and before.switchboard.errands.row((holder, was.reference)) is not none {
          after.switchboard.errands.row((holder, was.reference))?.order == :cancel
        }
}

// ## First outcomes

// Repeating it changes nothing.
fn record_first_outcome(
  edit state: State,
  now: Moment,
  rates: Rates,
  key: GiftKey,
  was: Gift,
  processor: Processor,
  outcome: Outcome,
) {
  proved require state.gifts.row(key) == was and not was.is_contradicted(processor, outcome)
  claim state.gifts.differs_only_at((old state).gifts, key)
  claim if was.holder() != processor {
    identical(state, old state) and if not was.has_tried(processor) { fails :missing }
  } else if (old state).switchboard.is_stopping() and goes_on(was, outcome, now) {
    fails :down and state.gifts.row(key) == was
  } else {
    succeeds
      and state.gifts.row(key) is some(gift)
      and has_first_outcome(was, gift, processor, outcome)
      and if goes_on(was, outcome, now) { is_routed(was, gift, old state, state, rates, now) }
  }

  claim if succeeds { safeguards.totals_add_up(old state, state) }
  claim if succeeds and (old state).is_valid() { state.is_valid() }

  var gift = as_of(was, now)
  if not gift.record_outcome(processor, outcome) { return }
  state.switchboard.finish(processor, was.reference)
  proof has_same_routes(old state, state, was, gift, rates, now)
  if gift.status() is :unrouted { try_next_route(edit state, edit gift, rates, now) }

  prove safeguards.keeps_history(was, gift) and safeguards.keeps_question(was, gift)
  put_and_recount(edit state, key, was, gift)
  proof stays_valid(old state, state, key, processor)
}

// Ending an attempt changes no other route.
proof fn has_same_routes(
  before: State,
  after: State,
  was: Gift,
  gift: Gift,
  rates: Rates,
  now: Moment,
) {
  require identical(after.totals, before.totals) and gift.donation == was.donation
  require every plan in rates.plans {
    is_free(plan.processor, after.switchboard, after.pauses, gift)
      == is_free(plan.processor, before.switchboard, before.pauses, was)
  }

  spec month = time.date(now).year_month()
  claim every plan in rates.plans {
    can_take(plan, after, gift, month) == can_take(plan, before, was, month)
      and fee_now(plan, after, gift, month) == fee_now(plan, before, was, month)
  }
}

// A gift's errands have gone along with it, from the processor that had it to any that has it now.
proof fn stays_valid(before: State, after: State, key: GiftKey, processor: Processor) {
  require after.gifts.differs_only_at(before.gifts, key)
  require before.gifts.row(key) is some(was)
    and after.gifts.row(key) is some(gift)
    and was.holder() == processor
    and gift.reference == was.reference
    and after.switchboard.errands.row((processor, was.reference)) is none
    and every errand: ErrandKey {
      if after.switchboard.errands.row(errand) is not none {
        before.switchboard.errands.row(errand) is not none
          or (gift.holder() == errand.0 and gift.reference == errand.1)
      }
    }

  claim if before.is_valid() and after.switchboard.has_serials_in_use() { after.is_valid() }
}

spec fn has_first_outcome(was: Gift, gift: Gift, processor: Processor, outcome: Outcome) -> Bool {
  gift.is_disputed == was.is_disputed
    and gift.attempts.get(was.attempts.size - 1) is some(attempt)
    and attempt.outcome == outcome
    and attempt.is_in_conflict == was.is_finding_contradicted(processor, outcome)
}

// A refusal sends a gift on unless it has a finding or a dispute, or its donor has left.
spec fn goes_on(gift: Gift, outcome: Outcome, now: Moment) -> Bool {
  outcome is :refused
    and gift.is_open()
    and not gift.is_disputed
    and not gift.has_donor_left
    and not gift.is_time_up(now)
}
