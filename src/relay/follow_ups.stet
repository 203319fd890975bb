// What happens as time passes, and the order that a worker is sent about an attempt that has begun.
part of relay

const errands_per_change = 1_000

// Asks again about some of the attempts that have fallen due. Time alone never ends an attempt.
pub fn follow_up(edit state: State) {
  claim only_reminds(old state, state)

  for ((processor, reference), errand) in state.switchboard.due_errands(errands_per_change) {
    invariant only_reminds(old state, state)

    is_overdue = errand.standing is :overdue
    (_, gift) = state.gift_with_reference(reference)
    state.switchboard.order(processor, reference, reminder(gift), is_overdue)
  }
}

// The session has had its time for these orders, so its worker is silent about any that it hasn't
// replied to, and is asked again.
pub fn note_silence(
  edit state: State,
  edit tx: Tx,
  processor: Processor,
  session: Session,
  expired: [Delivery],
) {
  claim only_reminds(old state, state)

  if not state.switchboard.is_current(processor, session) { return }
  for Delivery { reference, serial, .. } in expired {
    invariant only_reminds(old state, state)

    if not state.switchboard.awaits_reply(processor, reference, serial) { continue }
    tx.log_after_commit("{processor} is silent about {reference}")
    (_, gift) = state.gift_with_reference(reference)
    state.switchboard.order(processor, reference, reminder(gift), is_overdue: true)
  }
}

pub fn give_up_on_donor(edit state: State, now: Moment, key: GiftKey) {
  var gift = state.gift(key)
  if not gift.give_up_on_late_donor(now) { return }

  tell_holder(edit state, gift)
  state.gifts.put(key, gift)
}

// Replaces the order about a gift. A worker that isn't connected is told when it returns.
fn tell_holder(edit state: State, gift: Gift) {
  claim if (old state).switchboard.has_serials_in_use() { state.switchboard.has_serials_in_use() }
  claim every worker: Processor {
    state.switchboard.is_connected(worker) == (old state).switchboard.is_connected(worker)
  }

  claim every key: ErrandKey {
    (state.switchboard.errands.row(key)?.standing is some(:overdue))
      == ((old state).switchboard.errands.row(key)?.standing is some(:overdue))
  }

  claim every key: ErrandKey {
    if gift.holder() == key.0
        and gift.reference == key.1
        and (old state).switchboard.errands.row(key) is not none {
      state.switchboard.errands.row(key)?.order == reminder(gift)
    } else {
      state.switchboard.errands.row(key) == (old state).switchboard.errands.row(key)
    }
  }

  processor = gift.holder() else panic("only an attempt with no outcome has orders")
  if not state.switchboard.errands.has((processor, gift.reference)) { return }
  state.switchboard.order(processor, gift.reference, reminder(gift))
}

// Whether no gift has changed, and each new order is its gift's reminder, to that gift's holder.
spec fn only_reminds(before: State, after: State) -> Bool {
  identical(after.gifts, before.gifts)
    and identical(after.totals, before.totals)
    and if before.is_valid() {
      after.switchboard.has_serials_in_use() and every key: ErrandKey {
        if after.switchboard.errands.row(key) is some(errand) {
          before.switchboard.errands.row(key) == errand or is_reminder(before, key, errand.order)
        }
      }
    }
}

spec fn is_reminder(state: State, key: ErrandKey, order: Order) -> Bool {
  any gift_key: GiftKey {
    state.gifts.row(gift_key) is some(gift)
      and gift.reference == key.1
      and gift.holder() == key.0
      and order == reminder(gift)
  }
}

// How to ask for an attempt's outcome. The worker may have missed an answer, so that's sent again.
fn reminder(gift: Gift) -> Order {
  claim result is not :charge(_)
  claim match gift.attempts.last()?.finding?.verdict {
    some(:charged) => result is :check
    some(:uncharged) => result is :cancel
    none => (result is :cancel) == (gift.has_donor_left or gift.is_disputed or gift.is_recalled)
  }

  claim (result is :answer(_, _)) == (gift.question?.answer is not none)
  claim if result is :answer(number, text) {
    gift.question is some(question) and question.worker_number == number and question.answer == text
  }

  if gift.attempts.last()?.finding is some(found) {
    if found.verdict is :charged { :check } else { :cancel }
  } else if gift.has_donor_left or gift.is_disputed or gift.is_recalled {
    :cancel
  } else if gift.question is some(question) and question.answer is some(text) {
    :answer(question.worker_number, text)
  } else {
    :check
  }
}
