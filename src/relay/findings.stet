// What staff's `SETTLE` does.
part of relay

pub fn record_finding(
  edit state: State,
  now: Moment,
  reference: Reference,
  processor: Processor,
  finding: Finding,
) {
  claim if not has_had(old state, processor, reference) {
    fails :missing and identical(state, old state)
  }

  // It changes only the gift that's named.
  claim every key: GiftKey {
    state.gifts.row(key) == (old state).gifts.row(key)
      or (old state).gifts.row(key)?.reference == reference
  }

  // **Findings.** One is saved exactly when its attempt is in doubt or has one already.
  claim every key: GiftKey {
    if (old state).gifts.row(key) is some(was) and was.reference == reference {
      every i, attempt in was.attempts {
        attempt.route.processor != processor
          or if is_for_staff(attempt, old state.switchboard) {
            succeeds
              and state.gifts.row(key) is some(gift)
              and gift.attempts[i] == Attempt { ..attempt, finding, is_in_conflict: false }
          } else {
            fails :stale and identical(state, old state)
          }
      }
    }
  }

  (key, was) = state.gift_with_reference(reference)
  index = was.attempt_index(processor) else fail Rejection.missing
  attempt = was.attempts[index]
  if attempt.finding is none and doubts.about(attempt, state.switchboard) is none {
    fail Rejection.stale
  }

  var gift = as_of(was, now)
  gift.record_finding(index, finding)
  prove gift.holder() == was.holder() and gift.reference == was.reference
  prove gift.question is none and gift.question_count == was.question_count
  prove safeguards.keeps_history(was, gift)
  if attempt.outcome is none and attempt.finding?.verdict != finding.verdict {
    tell_holder(edit state, gift)
  }

  put_and_recount(edit state, key, was, gift)
}

spec fn is_for_staff(attempt: Attempt, board: Switchboard) -> Bool {
  worker = attempt.route.processor
  attempt.finding is not none
    or attempt.is_in_conflict
    or (attempt.outcome is none and (not board.is_connected(worker) or board.is_silent(worker)))
}
