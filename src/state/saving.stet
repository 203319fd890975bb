// The one way to change the stored State.
part of state

// Each of these makes one change, and returns once it's on disk. main.stet says who may save an
// outcome, an answer, a finding or a pause.
pub fn save(apply: fn(edit State, edit Tx) fails Rejection) { commit(:nothing, apply) }
pub fn save_gift(apply: fn(edit State, edit Tx) fails Rejection) { commit(:gift, apply) }
pub fn save_answer(apply: fn(edit State, edit Tx) fails Rejection) { commit(:answer, apply) }
pub fn save_finding(apply: fn(edit State, edit Tx) fails Rejection) { commit(:finding, apply) }
pub fn save_pause(apply: fn(edit State, edit Tx) fails Rejection) { commit(:pause, apply) }

pub fn save_outcome<R: Copy + Owned>(apply: fn(edit State, edit Tx) -> R fails Rejection) -> R {
  commit(:outcome, apply)
}

type Addition = nothing | gift | outcome | answer | finding | pause

fn commit<R: Copy + Owned>(
  adds: Addition,
  apply: fn(edit State, edit Tx) -> R fails Rejection,
) -> R {
  // Each change first disconnects the workers that have left, until one has been saved. If a stop
  // is why they've left, no change sees that without seeing the stop.
  (ended, is_stopping) = (Departures.all(), listener.is_stopping())
  made = database.change(rules.no_caller(), (state, tx) => {
    if is_stopping { state.switchboard.stop() }
    state.switchboard.disconnect_all(ended)
    make_change(edit state, edit tx, adds, apply)
  }) catch error.Error(e) {
    Log.line("can't save a change: {e}")
    fail Rejection.down
  }

  for session, _ in ended { Departures.forget(session) }
  made
}

fn make_change<R: Owned>(
  edit state: State,
  edit tx: Tx,
  adds: Addition,
  apply: fn(edit State, edit Tx) -> R fails Rejection,
) -> R {
  // When memory or the disk is nearly full, only new gifts are refused, since money may be moving
  // for those that are open.
  if adds is not :gift { tx.allow_when_full() }

  before = copy state
  made = apply(edit state, edit tx)
  tx.guard_rule(
    "an outcome or a dispute comes only from a worker's report",
    adds is :outcome or safeguards.adds_no_outcome(before, state),
  )
  tx.guard_rule(
    "an answer comes only from a page's request",
    adds is :answer or safeguards.adds_no_answer(before, state),
  )
  tx.guard_rule(
    "a finding comes only from a member of staff",
    adds is :finding or safeguards.adds_no_finding(before, state),
  )
  tx.guard_rule(
    "only a member of staff pauses or resumes a processor",
    adds is :pause or safeguards.changes_no_pause(before, state),
  )
  made
}

// Makes an empty change. When it returns, `database.state()` has every change that began before it,
// and shows the workers that had left and any stop.
pub fn flush_changes() {
  save((_, _) => {})
}

// Lets `Departures` forget the workers that have left, if there are any.
pub fn save_departures() {
  if not Departures.all().is_empty() { flush_changes() }
}
