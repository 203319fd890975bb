// The stored data, and the one way to change it.
import error
import time
import server/config
import server/listener
import server/rules
import server/saved_state { Tx }
import server/store
import ./departures { Departures }
import ./fields { Currency, Processor }
import ./gifts { Gift, GiftKey, Outcome, Reference }
import ./rejection { Rejection }
import ./safeguards
import ./switchboard { ErrandKey, Switchboard }
import ./totals { Total, TotalKey }

pub data GiftIndexes {
  reference: store.Index<Reference>,
  holder: store.Index<(Processor, Bool, Reference)>,  // The Bool is whether the gift is open.
  open_by_page: store.Index<Text>,
  answer_deadline: store.Index<Moment>,
  in_conflict: store.Index<Reference>,
  statement: store.Index<(time.Date, Currency, Processor, Reference)>,
}

pub GiftIndexes is store.Indexes<GiftKey, Gift> {
  fn add_keys(edit self, key: GiftKey, gift: Gift) {
    @reference.add_unique(gift.reference)
    if gift.holder() is some(processor) { @holder.add((processor, gift.is_open(), gift.reference)) }

    if gift.is_open() { @open_by_page.add(key.0) }
    if gift.answer_deadline() is some(deadline) { @answer_deadline.add(deadline) }
    if gift.attempts.any(attempt => attempt.is_in_conflict) { @in_conflict.add(gift.reference) }
    if totals.share_of(gift) is some(((month, currency, processor), _)) {
      @statement.add((month, currency, processor, gift.reference))
    }
  }
}

// A page's name and a day in UTC. Past days are kept, since the clock may be set back to one.
pub type PageDay = (Text, time.Date)

// A processor has a row from when staff pause it until they resume it.
pub type Pauses = store.Table<Processor, ()>

pub type State {
  pub gifts: store.Table<GiftKey, Gift, store.InMemory, GiftIndexes> = store.Table(),
  pub totals: store.Table<TotalKey, Total> = store.Table(),
  pub gift_counts: store.Table<PageDay, Int> = store.Table(),
  pub pauses: Pauses = store.Table(),
  pub switchboard: Switchboard = Switchboard(),
}

pub State is store.Tables

pub const database = saved_state.Database<State>.new()

pub State is saved_state.Stored {
  // This runs after every change, and nothing is saved if a rule is broken.
  fn rules(before: State, after: State, edit tx: Tx) {
    kept_histories = tx.keeps_rule(
      "a gift's history is only added to, and its ending never changes",
      safeguards.keeps_histories(before, after),
    )
    proved require kept_histories

    kept_abandonments = tx.keeps_rule(
      "a gift goes no further once its donor has left",
      safeguards.stops_when_donor_leaves(before, after, tx.now),
    )
    proved require kept_abandonments

    kept_deadlines = tx.keeps_rule(
      "an unanswered question's five minutes run for as long as its attempt is open",
      safeguards.keeps_deadlines(before, after),
    )
    proved require kept_deadlines

    kept_disputes = tx.keeps_rule(
      "a gift goes no further once it's disputed",
      safeguards.stops_when_disputed(before, after),
    )
    proved require kept_disputes

    kept_findings = tx.keeps_rule(
      "a gift goes no further once it has a finding",
      safeguards.stops_when_found(before, after),
    )
    proved require kept_findings

    kept_pauses = tx.keeps_rule(
      "no attempt begins at a processor that's paused",
      safeguards.avoids_paused(before, after),
    )
    proved require kept_pauses

    kept_recalls = tx.keeps_rule(
      "a gift stays recalled until its attempt has an outcome",
      safeguards.keeps_recalls(before, after),
    )
    proved require kept_recalls

    kept_totals = tx.keeps_rule(
      "the totals are those of each gift's last charged attempt",
      safeguards.leaves_books_alone(before, after) or safeguards.totals_add_up(before, after),
    )
    proved require kept_totals

    kept_counts = tx.keeps_rule(
      "a page's count for the day is that of its new gifts",
      safeguards.counts_new_gifts(before, after, tx.now),
    )
    proved require kept_counts

    kept_questions = tx.keeps_rule(
      "a question keeps its number, its attempt and its first answer",
      safeguards.keeps_questions(before, after),
    )
    proved require kept_questions

    are_charges_new = safeguards.charges_only_new_attempts(before, after)
    tx.guard_rule("a worker is told to charge only as its attempt begins", are_charges_new)
    are_answers_asked_for = safeguards.answers_only_the_asker(before, after)
    tx.guard_rule("an answer goes only to the worker that asked for it", are_answers_asked_for)

    // The proofs of those two depend on the errands that a change doesn't touch.
    if not tx.skips_proof {
      proved require if before.is_valid() { after.is_valid() }
      proved require if before.is_valid() { are_charges_new }
      proved require if before.is_valid() { are_answers_asked_for }
    }
  }
}

// **Only the worker that has a gift has orders about it.**
pub spec fn State.is_valid(self) -> Bool {
  @switchboard.has_serials_in_use() and every key: ErrandKey {
    if @switchboard.errands.row(key) is not none { @is_held_by(key.0, key.1) }
  }
}

pub spec fn State.is_held_by(self, processor: Processor, reference: Reference) -> Bool {
  any key: GiftKey {
    @gifts.row(key) is some(gift) and gift.reference == reference and gift.holder() == processor
  }
}

// Errands aren't saved, so this is how the relay starts, whatever gifts it has.
pub proof fn starts_valid(gifts: store.Table<GiftKey, Gift, store.InMemory, GiftIndexes>) {
  claim State { gifts }.is_valid()
}

// Each of these makes one change, and returns once it's on disk. main.stet says who may save an
// outcome, an answer, a finding or a pause.
pub fn save(apply: fn(edit State, edit Tx) fails Rejection) { commit(:nothing, apply) }
pub fn save_gift(apply: fn(edit State, edit Tx) fails Rejection) { commit(:gift, apply) }
pub fn save_answer(apply: fn(edit State, edit Tx) fails Rejection) { commit(:answer, apply) }
pub fn save_finding(apply: fn(edit State, edit Tx) fails Rejection) { commit(:finding, apply) }
pub fn save_pause(apply: fn(edit State, edit Tx) fails Rejection) { commit(:pause, apply) }

pub fn save_outcome<R: Copy + Owned>(apply: fn(edit State, edit Tx) -> R fails Rejection) -> R {
  commit(:outcome, apply)
}

type Addition = nothing | gift | outcome | answer | finding | pause

fn commit<R: Copy + Owned>(
  adds: Addition,
  apply: fn(edit State, edit Tx) -> R fails Rejection,
) -> R {
  // Each change first disconnects the workers that have left, until one has been saved. If a stop
  // is why they've left, no change sees that without seeing the stop.
  (ended, is_stopping) = (Departures.all(), listener.is_stopping())
  made = database.change(rules.no_caller(), (state, tx) => {
    if is_stopping { state.switchboard.stop() }
    state.switchboard.disconnect_all(ended)
    make_change(edit state, edit tx, adds, apply)
  }) catch error.Error(e) {
    Log.line("can't save a change: {e}")
    fail Rejection.down
  }

  for session, _ in ended { Departures.forget(session) }
  made
}

// Brings the State up to date with the workers that have left, if there are any.
pub fn catch_up() {
  if not Departures.all().is_empty() {
    save((_, _) => {})
  }
}

// Returns the State that's on disk, without the workers that have left since.
pub fn current_state() -> State {
  var state = copy database.state().value
  state.switchboard.disconnect_all(Departures.all())
  state
}

fn make_change<R: Owned>(
  edit state: State,
  edit tx: Tx,
  adds: Addition,
  apply: fn(edit State, edit Tx) -> R fails Rejection,
) -> R {
  // When memory or the disk is nearly full, only new gifts are refused, since money may be moving
  // for those that are open.
  if adds is not :gift { tx.allow_when_full() }

  before = copy state
  made = apply(edit state, edit tx)
  tx.guard_rule(
    "an outcome or a dispute comes only from a worker's report",
    adds is :outcome or safeguards.adds_no_outcome(before, state),
  )
  tx.guard_rule(
    "an answer comes only from a page's request",
    adds is :answer or safeguards.adds_no_answer(before, state),
  )
  tx.guard_rule(
    "a finding comes only from a member of staff",
    adds is :finding or safeguards.adds_no_finding(before, state),
  )
  tx.guard_rule(
    "only a member of staff pauses or resumes a processor",
    adds is :pause or safeguards.changes_no_pause(before, state),
  )
  made
}

pub fn State.gift(self, key: GiftKey) -> Gift { @gifts.get(key) else fail Rejection.missing }

pub fn State.gift_with_reference(self, reference: Reference) -> (GiftKey, Gift) {
  @gifts.find(it => it.reference, reference) else fail Rejection.missing
}

pub fn State.is_contradicted(
  self,
  processor: Processor,
  reference: Reference,
  outcome: Outcome,
) -> Bool {
  (_, gift) = @gifts.find(it => it.reference, reference) else return false
  gift.is_contradicted(processor, outcome) or gift.is_finding_contradicted(processor, outcome)
}

pub fn State.gifts_held_by(self, processor: Processor) -> List<Gift> {
  claim every gift in result { gift.holder() == processor }
  claim every gift in result {
    any key: GiftKey { @gifts.row(key) == gift }
  }

  @gifts.all_by(it => it.holder).under(processor).values()
}

pub fn State.gifts_open_at(self, processor: Processor) -> List<GiftKey> {
  claim every key in result {
    @gifts.row(key) is some(gift) and gift.holder() == processor and gift.is_open()
  }

  claim every key: GiftKey {
    if @gifts.row(key) is some(gift) and gift.holder() == processor and gift.is_open() {
      result.has(key)
    }
  }

  @gifts.all_by(it => it.holder).under((processor, true)).keys()
}

pub fn State.gifts_with_late_donors(self, now: Moment) -> List<GiftKey> {
  @gifts.all_by(it => it.answer_deadline).through(now).keys()
}

// Returns the first gifts after this reference that count toward this total.
pub fn State.gifts_counted_in(self, key: TotalKey, after: Str, limit: Size) -> List<Gift> {
  claim every gift in result { totals.share_of(gift) is not none }

  (month, currency, processor) = key
  counted = @gifts.all_by(it => it.statement).under(key)
  counted.after((month, currency, processor, after)).limit(limit).values()
}

// Returns how many new gifts the page has made on this moment's day.
pub fn State.gifts_made(self, page: Str, now: Moment) -> Int {
  @gift_counts.get((page, time.date(now))) else 0
}

// The most that an open gift can come to need: the longest question and answer, its orders, their
// copies while its worker signs in, and a page's connection.
const room_per_open_gift = 32 << 10

// The store counts only what gifts use now, so it would let new ones take what the open ones need.
pub fn State.has_memory_for_new_gift(self) -> Bool {
  config.has_memory_for_growth(@gifts.all_by(it => it.open_by_page).count() * room_per_open_gift)
}
