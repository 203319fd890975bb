// What a worker's lines do: signing in, and saying how an attempt stands.
part of relay

// The worker may have missed any order, and we may have missed any reply. So it's asked about each
// attempt that has no outcome, and has to reply before it's given more.
pub fn connect(edit state: State, processor: Processor, session: Session) {
  // A new session is sent all of its worker's errands, so none of them may be to charge.
  claim every key: ErrandKey {
    if key.0 == processor {
      state.switchboard.errands.row(key)?.order is not some(:charge(_))
    }
  }

  claim only_reminds(old state, state)

  state.switchboard.connect(processor, session)
  for gift in state.gifts_held_by(processor) {
    invariant only_reminds(old state, state)

    state.switchboard.order(processor, gift.reference, reminder(gift), is_overdue: true)
  }
}

// The worker says that it doesn't know the outcome yet.
pub fn note_pending(edit state: State, processor: Processor, reference: Reference) {
  claim if not has_had(old state, processor, reference) {
    fails :missing and identical(state, old state)
  }

  (_, gift) = state.gift_with_reference(reference)
  if not gift.has_tried(processor) { fail Rejection.missing }
  state.switchboard.note_reply(processor, reference)
}

pub fn ask(
  edit state: State,
  now: Moment,
  processor: Processor,
  reference: Reference,
  number: Int,
  text: Message,
) {
  claim before Gift.ask(asked, by, worker_number, question, _) {
    asked.reference == reference
      and by == processor
      and worker_number == number
      and question == text
  }

  claim if not has_had(old state, processor, reference) {
    fails :missing and identical(state, old state)
  }

  (key, found) = state.gift_with_reference(reference)
  var gift = found
  gift.ask(processor, number, text, now)
  state.switchboard.note_reply(processor, reference)
  if gift != found { state.gifts.put(key, gift) }
}

// A contradiction can't be a failure, since that would save nothing.
pub type Settlement =
  | accepted
  | against_finding  // It's accepted as the worker's first, but staff found otherwise.
  | taken_back       // It contradicts the worker's refusal of a gift that's still open.
  | too_late         // It contradicts the worker's outcome for a gift that has ended.

pub fn settle(
  edit state: State,
  now: Moment,
  rates: Rates,
  processor: Processor,
  reference: Reference,
  outcome: Outcome,
) -> Settlement {
  claim before Gift.settle(settled, by, reported) {
    settled.reference == reference and by == processor and reported == outcome
  }

  claim if not has_had(old state, processor, reference) {
    fails :missing and identical(state, old state)
  }

  // It changes only the gift that's named, and only if this worker has it or contradicts itself.
  claim every key: GiftKey {
    state.gifts.row(key) == (old state).gifts.row(key)
      or ((old state).gifts.row(key) is some(was)
        and was.reference == reference
        and (was.holder() == processor or was.is_contradicted(processor, outcome)))
  }

  // **No contradiction is lost,** even if the gift has ended, and only a new one raises a doubt.
  claim every key: GiftKey {
    if (old state).gifts.row(key) is some(was) and was.reference == reference {
      every i, attempt in was.attempts {
        if attempt.route.processor == processor
            and attempt.outcome is some(first)
            and first != outcome {
          succeeds
            and result is :taken_back | :too_late
            and state.gifts.row(key) is some(gift)
            and gift.attempts[i].contradictions.has(outcome)
            and gift.attempts[i].is_in_conflict
              == (attempt.is_in_conflict or not attempt.contradictions.has(outcome))
        }
      }
    }
  }

  // **A refusal that's taken back stops the gift.** It gets no attempt or outcome, and the errand
  // of its open attempt, if any, becomes to cancel.
  claim every key: GiftKey {
    if (old state).gifts.row(key) is some(was)
        and was.reference == reference
        and was.is_contradicted(processor, outcome)
        and was.is_open()
        and was.holder() is some(holder) {
      succeeds
        and result is :taken_back
        and state.gifts.row(key) is some(gift)
        and gift.is_disputed
        and gift.attempts.size == was.attempts.size
        and gift.holder() == holder
        and if not was.is_disputed
            and (old state).switchboard.errands.row((holder, reference)) is not none {
              state.switchboard.errands.row((holder, reference))?.order == :cancel
            }
    }
  }

  // The worker that has a gift can settle it, and the outcome that it gave is saved, unless the
  // gift would have to be routed during a stop.
  spec is_stopping = (old state).switchboard.is_stopping()
  claim every key: GiftKey {
    if (old state).gifts.row(key) is some(was)
        and was.reference == reference
        and was.holder() == processor
        and not (is_stopping and goes_on(was, outcome, now)) {
      succeeds
        and result is :accepted | :against_finding
        and state.gifts.row(key) is some(gift)
        and gift.is_disputed == was.is_disputed
        and gift.attempts[was.attempts.size - 1].outcome == outcome
        and gift.attempts[was.attempts.size - 1].is_in_conflict
          == was.is_finding_contradicted(processor, outcome)
    }
  }

  // **A refused gift goes on,** or during a stop stays open.
  claim every key: GiftKey {
    if (old state).gifts.row(key) is some(was)
        and was.reference == reference
        and was.holder() == processor
        and goes_on(was, outcome, now) {
      if is_stopping {
        fails :down and state.gifts.row(key) == was
      } else {
        state.gifts.row(key) is some(gift) and is_routed(was, gift, old state, state, rates, now)
      }
    }
  }

  claim if succeeds { safeguards.totals_add_up(old state, state) }
  claim if succeeds and (old state).is_valid() { state.is_valid() }

  (key, found) = state.gift_with_reference(reference)
  spec unsettled = found
  var gift = found
  _ = gift.give_up_on_silent_donor(now)
  if gift.is_contradicted(processor, outcome) {
    if gift.is_open() and not gift.is_disputed {
      gift.dispute()
      tell_holder(edit state, gift)
    }

    gift.contradict(processor, outcome)
    prove safeguards.keeps_history(found, gift) and safeguards.keeps_question(found, gift)
    if gift != found { state.gifts.put(key, gift) }
    return if gift.is_open() { :taken_back } else { :too_late }
  }

  if not gift.settle(processor, outcome) { return :accepted }

  state.switchboard.finish(processor, reference)

  // Ending the attempt has changed no other route.
  spec month = time.date(now).year_month()
  prove every plan in rates.plans {
    is_free(plan.processor, state.switchboard, state.pauses, gift)
      == is_free(plan.processor, old state.switchboard, old state.pauses, unsettled)
  }

  prove every plan in rates.plans {
    can_take(plan, state, gift, month) == can_take(plan, old state, unsettled, month)
      and fee_now(plan, state, gift, month) == fee_now(plan, old state, unsettled, month)
  }

  if gift.status() is :unrouted { try_next_route(edit state, edit gift, rates, now) }
  prove if goes_on(unsettled, outcome, now) {
    is_routed(unsettled, gift, old state, state, rates, now)
  }

  prove safeguards.keeps_history(found, gift) and safeguards.keeps_question(found, gift)
  spec next_holder = gift.holder()
  put_and_recount(edit state, key, found, gift)
  prove safeguards.totals_add_up(old state, state)
  prove if (old state).is_valid() { state.switchboard.has_serials_in_use() }
  prove if next_holder is some(next) { state.is_held_by(next, reference) }
  prove every errand: ErrandKey {
    if errand != (processor, reference) and (old state).is_held_by(errand.0, errand.1) {
      state.is_held_by(errand.0, errand.1)
    }
  }

  prove state.switchboard.errands.row((processor, reference)) is none
  prove every errand: ErrandKey {
    if (old state).is_valid() and state.switchboard.errands.row(errand) is not none {
      state.is_held_by(errand.0, errand.1)
    }
  }

  prove if (old state).is_valid() { state.is_valid() }
  if found.is_finding_contradicted(processor, outcome) { :against_finding } else { :accepted }
}

// A refusal sends a gift on unless it has a finding or a dispute, or its donor has left.
spec fn goes_on(gift: Gift, outcome: Outcome, now: Moment) -> Bool {
  outcome is :refused
    and gift.is_open()
    and not gift.is_disputed
    and not gift.has_donor_left
    and not gift.is_time_up(now)
}
