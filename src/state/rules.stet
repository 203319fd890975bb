// The rules that the store checks on every change. safeguards.stet spells each one out.
part of state

pub State is saved_state.Stored {
  // This runs after every change, and nothing is saved if a rule is broken.
  fn rules(before: State, after: State, edit tx: Tx) {
    kept_histories = tx.keeps_rule(
      "a gift's history is only added to, and its ending never changes",
      safeguards.keeps_histories(before, after),
    )
    proved require kept_histories

    kept_abandonments = tx.keeps_rule(
      "a gift goes no further once its donor has left",
      safeguards.stops_when_donor_leaves(before, after, tx.now),
    )
    proved require kept_abandonments

    kept_deadlines = tx.keeps_rule(
      "an unanswered question's five minutes run for as long as its attempt is open",
      safeguards.keeps_deadlines(before, after),
    )
    proved require kept_deadlines

    kept_disputes = tx.keeps_rule(
      "a gift goes no further once it's disputed",
      safeguards.stops_when_disputed(before, after),
    )
    proved require kept_disputes

    kept_findings = tx.keeps_rule(
      "a gift goes no further once it has a finding",
      safeguards.stops_when_found(before, after),
    )
    proved require kept_findings

    kept_pauses = tx.keeps_rule(
      "no attempt begins at a processor that's paused",
      safeguards.avoids_paused(before, after),
    )
    proved require kept_pauses

    kept_recalls = tx.keeps_rule(
      "a gift stays recalled until its attempt has an outcome",
      safeguards.keeps_recalls(before, after),
    )
    proved require kept_recalls

    kept_totals = tx.keeps_rule(
      "the totals are those of each gift's last charged attempt",
      safeguards.leaves_books_alone(before, after) or safeguards.totals_add_up(before, after),
    )
    proved require kept_totals

    kept_counts = tx.keeps_rule(
      "a page's count for the day is that of its new gifts",
      safeguards.counts_new_gifts(before, after, tx.now),
    )
    proved require kept_counts

    kept_questions = tx.keeps_rule(
      "a question keeps its number, its attempt and its first answer",
      safeguards.keeps_questions(before, after),
    )
    proved require kept_questions

    are_charges_new = safeguards.charges_only_new_attempts(before, after)
    tx.guard_rule("a worker is told to charge only as its attempt begins", are_charges_new)
    are_answers_asked_for = safeguards.answers_only_the_asker(before, after)
    tx.guard_rule("an answer goes only to the worker that asked for it", are_answers_asked_for)

    // The proofs of those two depend on the errands that a change doesn't touch.
    if not tx.skips_proof {
      proved require if before.is_valid() { after.is_valid() }
      proved require if before.is_valid() { are_charges_new }
      proved require if before.is_valid() { are_answers_asked_for }
    }
  }
}

// **Only the worker that has a gift has orders about it.**
pub spec fn State.is_valid(self) -> Bool {
  @switchboard.has_serials_in_use() and every key: ErrandKey {
    if @switchboard.errands.row(key) is not none { @is_held_by(key.0, key.1) }
  }
}

pub spec fn State.is_held_by(self, processor: Processor, reference: Reference) -> Bool {
  any key: GiftKey {
    @gifts.row(key) is some(gift) and gift.reference == reference and gift.holder() == processor
  }
}

// Errands aren't saved, so this is how the relay starts, whatever gifts it has.
pub proof fn starts_valid(gifts: store.Table<GiftKey, Gift, store.InMemory, GiftIndexes>) {
  claim State { gifts }.is_valid()
}
