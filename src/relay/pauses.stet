// What staff's `PAUSE` and `RESUME` do.
part of relay

// Each gift that's open there is recalled, and goes on only if its worker then refuses it.
pub fn pause(edit state: State, now: Moment, rates: Rates, processor: Processor) {
  spec is_known = any plan in rates.plans { plan.processor == processor }
  spec was_paused = (old state).pauses.row(processor) is not none
  claim if is_known or was_paused {
    succeeds and state.pauses.row(processor) is not none
  } else {
    fails :missing
  }

  claim if was_paused or not is_known { identical(state, old state) }
  claim state.pauses.differs_only_at((old state).pauses, processor)

  // **A pause recalls each gift that's open there,** and changes no other.
  claim if is_known and not was_paused {
    every key: GiftKey {
      if is_open_at((old state).gifts.row(key), processor) {
        is_recalled((old state).gifts.row(key), state.gifts.row(key), now)
          and is_told_to_cancel(state, processor, (old state).gifts.row(key))
      } else {
        state.gifts.row(key) == (old state).gifts.row(key)
      }
    }
  }

  claim only_cancels((old state).switchboard, state.switchboard)
  claim keeps_books(old state, state)

  if state.pauses.has(processor) { return }
  if not rates.has_plan_for(processor) { fail Rejection.missing }
  keys = state.gifts_open_at(processor)
  for done, open in keys {
    invariant every key: GiftKey {
      if keys[..done].has(key) {
        is_recalled((old state).gifts.row(key), state.gifts.row(key), now)
      } else {
        state.gifts.row(key) == (old state).gifts.row(key)
      }
    }

    invariant every key in keys[..done] {
      is_told_to_cancel(state, processor, (old state).gifts.row(key))
    }

    recall(edit state, now, open)
  }

  state.pauses.put(processor, ())
}

fn recall(edit state: State, now: Moment, key: GiftKey) {
  proved require state.gifts.row(key) is some(gift) and gift.is_open()
  claim succeeds and state.gifts.differs_only_at((old state).gifts, key)
  claim is_recalled((old state).gifts.row(key), state.gifts.row(key), now)
  claim if (old state).gifts.row(key)?.holder() is some(processor) {
    is_told_to_cancel(state, processor, (old state).gifts.row(key))
  }

  claim only_cancels((old state).switchboard, state.switchboard)

  var gift = as_of(state.gift(key), now)
  gift.recall()
  tell_holder(edit state, gift)
  state.gifts.put(key, gift)
}

spec fn is_open_at(row: Gift?, processor: Processor) -> Bool {
  row is some(gift)
    and gift.attempts.last() is some(last)
    and last.route.processor == processor
    and last.outcome is none
    and last.finding is none
}

// No attempt has ended or begun. A donor whose time was up has left, and any other's still runs.
spec fn is_recalled(old_row: Gift?, new_row: Gift?, now: Moment) -> Bool {
  old_row is some(was)
    and new_row is some(gift)
    and gift.is_recalled
    and gift.question is none
    and gift.has_donor_left == (was.has_donor_left or was.is_time_up(now))
    and (gift.has_donor_left or gift.withdrawn_asked_at == was.unanswered_since())
    and gift.attempts == was.attempts
    and gift.donation == was.donation
    and gift.reference == was.reference
    and gift.question_count == was.question_count
    and gift.is_disputed == was.is_disputed
    and gift.ended_by == was.ended_by
}

// A worker that isn't connected has no errands.
spec fn is_told_to_cancel(state: State, processor: Processor, row: Gift?) -> Bool {
  row is some(gift)
    and state.switchboard.errands.row((processor, gift.reference))?.order is none | some(:cancel)
}

// Each new order is to cancel, in place of another, and no worker has become or stopped being
// silent.
spec fn only_cancels(before: Switchboard, after: Switchboard) -> Bool {
  (if before.has_serials_in_use() { after.has_serials_in_use() })
    and (every worker: Processor { after.is_connected(worker) == before.is_connected(worker) })
    and every key: ErrandKey {
      after.errands.row(key) == before.errands.row(key)
        or (before.errands.row(key) is some(was)
          and after.errands.row(key) is some(errand)
          and errand.order is :cancel
          and (errand.standing is :overdue) == (was.standing is :overdue))
    }
}

spec fn keeps_books(before: State, after: State) -> Bool {
  identical(after.totals, before.totals)
    and identical(after.gift_counts, before.gift_counts)
    and after.gifts.sum_change(before.gifts, _ => 1) == 0
}

// A processor may have lost its plans since it was paused.
pub fn resume(edit state: State, rates: Rates, processor: Processor) {
  claim succeeds
    == ((old state).pauses.row(processor) is not none
      or any plan in rates.plans { plan.processor == processor })
  claim state.pauses.row(processor) is none
    and state.pauses.differs_only_at((old state).pauses, processor)

  // It takes back no cancellation.
  claim identical(state, State { ..old state, pauses: state.pauses })

  if not state.pauses.has(processor) and not rates.has_plan_for(processor) {
    fail Rejection.missing
  }

  state.pauses.remove(processor)
}
