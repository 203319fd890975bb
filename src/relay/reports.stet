// What a worker's lines do: signing in, and reporting on an attempt that has no outcome yet.
part of relay

// The worker may have missed any order, and we may have missed any reply. So it's asked about each
// attempt that has no outcome, and has to reply before it's given more.
pub fn connect(edit state: State, processor: Processor, session: Session) {
  // A new session is sent all of its worker's errands, so none of them may be to charge.
  claim every key: ErrandKey {
    if key.0 == processor {
      state.switchboard.errands.row(key)?.order is not some(:charge(_))
    }
  }

  claim only_reminds(old state, state)

  state.switchboard.connect(processor, session)
  for gift in state.gifts_held_by(processor) {
    invariant only_reminds(old state, state)

    state.switchboard.order(processor, gift.reference, reminder(gift), is_overdue: true)
  }
}

// The worker says that it doesn't know the outcome yet.
pub fn note_pending(edit state: State, processor: Processor, reference: Reference) {
  claim if not has_had(old state, processor, reference) {
    fails :missing and identical(state, old state)
  }

  (_, gift) = state.gift_with_reference(reference)
  if not gift.has_tried(processor) { fail Rejection.missing }
  state.switchboard.note_reply(processor, reference)
}

pub fn ask(
  edit state: State,
  now: Moment,
  processor: Processor,
  reference: Reference,
  number: Int,
  text: Message,
) {
  claim before Gift.ask(asked, by, worker_number, question, _) {
    asked.reference == reference
      and by == processor
      and worker_number == number
      and question == text
  }

  claim if not has_had(old state, processor, reference) {
    fails :missing and identical(state, old state)
  }

  (key, found) = state.gift_with_reference(reference)
  var gift = found
  gift.ask(processor, number, text, now)
  state.switchboard.note_reply(processor, reference)
  if gift != found { state.gifts.put(key, gift) }
}
