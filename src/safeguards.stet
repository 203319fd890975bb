// The rules that every change to the State has to follow. They call none of the relay's helpers, so
// that one slip can't be in both.
import time
import ./gifts { Attempt, Donation, Gift, Question }
import ./state { PageDay, State }
import ./switchboard { Errand, ErrandKey }
import ./totals { Total, TotalKey }

pub inline fn keeps_histories(before: State, after: State) -> Bool {
  after.gifts.all_changes(before.gifts, (_, was, now) => keeps_history(was, now))
}

pub inline fn stops_when_donor_leaves(before: State, after: State, at: Moment) -> Bool {
  after.gifts.all_changes(before.gifts, (_, was, now) => goes_no_further(was, now, at))
}

pub inline fn keeps_deadlines(before: State, after: State) -> Bool {
  after.gifts.all_changes(before.gifts, (_, was, now) => keeps_deadline(was, now))
}

pub inline fn stops_when_disputed(before: State, after: State) -> Bool {
  after.gifts.all_changes(before.gifts, (_, was, now) => keeps_dispute(was, now))
}

pub inline fn stops_when_found(before: State, after: State) -> Bool {
  after.gifts.all_changes(before.gifts, (_, was, now) => stays_once_found(was, now))
}

pub inline fn avoids_paused(before: State, after: State) -> Bool {
  after.gifts.all_changes(before.gifts, (_, was, now) => {
    gift = now else return true
    every i in (was?.attempts.size else 0)..gift.attempts.size {
      not before.pauses.has(gift.attempts[i].route.processor)
        and not after.pauses.has(gift.attempts[i].route.processor)
    }
  })
}

pub inline fn keeps_recalls(before: State, after: State) -> Bool {
  after.gifts.all_changes(before.gifts, (_, was, now) => keeps_recall(was, now))
}

pub inline fn totals_add_up(before: State, after: State) -> Bool {
  adds_up(before, after, total => total.gifts, (_, _) => 1)
    and adds_up(before, after, total => total.volume, (gift, _) => gift.donation.amount)
    and adds_up(before, after, total => total.fees, (_, paid) => paid.route.fee)
    and adds_up(
      before,
      after,
      total => total.saved,
      (_, paid) => paid.route.dearest_fee - paid.route.fee,
    )
}

// This implies `totals_add_up`, whose sums the prover can't follow through a loop over many gifts.
pub inline fn leaves_books_alone(before: State, after: State) -> Bool {
  after.totals.all_changes(before.totals, (_, was, now) => was == now)
    and after.gifts.all_changes(before.gifts, (_, was, now) => {
      now?.attempts == was?.attempts and now?.donation == was?.donation
    })
}

// A change adds one gift at most, and the only count that moves is its page's, for that day.
pub inline fn counts_new_gifts(before: State, after: State, at: Moment) -> Bool {
  added = after.gifts.total_change(before.gifts, _ => 1)
  added <= 1
    and after.gift_counts.total_change(before.gift_counts, count => count) == added
    and after.gift_counts.all_changes(before.gift_counts, (_, was, now) => is_one_more(was, now))
    and after.gifts.all_changes(before.gifts, (key, was, _) => {
      today: PageDay = (key.0, time.date(at))
      was is not none or is_one_more(before.gift_counts.get(today), after.gift_counts.get(today))
    })
}

pub inline fn charges_only_new_attempts(before: State, after: State) -> Bool {
  after.switchboard.errands.all_changes(
    before.switchboard.errands,
    (key, was, now) => is_fair_errand(before, after, key, was, now),
  )
}

pub inline fn answers_only_the_asker(before: State, after: State) -> Bool {
  after.switchboard.errands.all_changes(
    before.switchboard.errands,
    (key, was, now) => is_fair_answer(after, key, was, now),
  )
}

pub inline fn keeps_questions(before: State, after: State) -> Bool {
  after.gifts.all_changes(before.gifts, (_, was, now) => keeps_question(was, now))
}

pub fn adds_no_outcome(before: State, after: State) -> Bool {
  after.gifts.all_changes(before.gifts, (_, was, now) => {
    outcome_count(now) == outcome_count(was) and is_disputed(now) == is_disputed(was)
  })
}

pub fn adds_no_answer(before: State, after: State) -> Bool {
  after.gifts.all_changes(
    before.gifts,
    (_, was, now) => now?.question?.answer is none or now?.question == was?.question,
  )
}

pub fn adds_no_finding(before: State, after: State) -> Bool {
  after.gifts.all_changes(before.gifts, (_, was, now) => {
    gift = now else return true
    every i, attempt in gift.attempts { attempt.finding == was?.attempts.get(i)?.finding }
  })
}

pub fn changes_no_pause(before: State, after: State) -> Bool {
  after.pauses.all_changes(before.pauses, (_, was, now) => was == now)
}

fn outcome_count(row: Gift?) -> Int {
  gift = row else return 0
  gift.attempts.count(attempt => attempt.outcome is not none)
    + gift.attempts.sum(attempt => attempt.contradictions.size)
}

fn is_one_more(was: Int?, now: Int?) -> Bool { now == (was else 0) + 1 }

fn is_disputed(row: Gift?) -> Bool { row is some(gift) and gift.is_disputed }

fn is_open(gift: Gift) -> Bool {
  gift.attempts.last() is some(last) and last.outcome is none and last.finding is none
}

pub fn keeps_history(old_row: Gift?, new_row: Gift?) -> Bool {
  now = new_row else return false
  was = old_row else return true
  now.donation == was.donation
    and now.reference == was.reference
    and (is_open(was) or keeps_ending(was, now))
    and now.attempts.size >= was.attempts.size
    and every i in 0..was.attempts.size { keeps_attempt(was.attempts[i], now.attempts[i]) }
}

fn keeps_attempt(was: Attempt, now: Attempt) -> Bool {
  now.route == was.route
    and now.month == was.month
    and (was.outcome is none or now.outcome == was.outcome)
    and (was.finding is none or now.finding is not none)
    and now.contradictions.first_items(was.contradictions.size) == was.contradictions
}

fn keeps_ending(was: Gift, now: Gift) -> Bool {
  now.attempts.size == was.attempts.size
    and now.question_count == was.question_count
    and now.has_donor_left == was.has_donor_left
    and now.is_disputed == was.is_disputed
    and now.ended_by == was.ended_by
}

// **An ending is final.** `keeps_history` allows no change to what a page is told of a gift that
// has ended.
pub proof fn ending_never_changes(was: Gift, now: Gift?) {
  claim if was.status() is not :pending | :asking(_, _) and keeps_history(was, now) {
    now is some(gift) and gift.status() == was.status()
  }
}

// A donor has left once their time is up, whether or not the relay has noticed yet.
fn goes_no_further(old_row: Gift?, new_row: Gift?, at: Moment) -> Bool {
  was = old_row else return true
  is_time_up = unanswered_since(was) is some(asked_at) and at >= asked_at + 5m
  not (was.has_donor_left or is_time_up)
    or (new_row is some(now) and now.has_donor_left and now.attempts.size == was.attempts.size)
}

fn unanswered_since(gift: Gift) -> Moment? {
  question = gift.question else return gift.withdrawn_asked_at
  if question.answer is none { question.asked_at } else { none }
}

// While its attempt is open and the gift could go on, only an answer or a later question stops the
// clock. `keeps_question` allows no other change to a question that's still there.
fn keeps_deadline(old_row: Gift?, new_row: Gift?) -> Bool {
  was = old_row else return true
  now = new_row else return true
  asked_at = unanswered_since(was) else return true
  if not is_open(now) or now.attempts.size != was.attempts.size { return true }
  now.has_donor_left
    or now.is_disputed
    or now.question is not none
    or unanswered_since(now) == asked_at
}

// No attempt begins in the change that disputes a gift, or in any after it.
fn keeps_dispute(was: Gift?, now: Gift?) -> Bool {
  if is_disputed(now) { now?.attempts.size == was?.attempts.size } else { not is_disputed(was) }
}

fn keeps_recall(old_row: Gift?, new_row: Gift?) -> Bool {
  was = old_row else return true
  now = new_row else return true
  not was.is_recalled
    or now.is_recalled
    or now.attempts.get(was.attempts.size - 1)?.outcome is not none
}

fn stays_once_found(was: Gift?, now: Gift?) -> Bool {
  gift = now else return true
  was?.attempts.size == gift.attempts.size or gift.attempts.all(attempt => attempt.finding is none)
}

// Whether one figure of the totals has moved by just what the attempts that count are worth.
inline fn adds_up(
  before: State,
  after: State,
  figure: fn(Total) -> Int,
  worth: fn(Gift, Attempt) -> Int,
) -> Bool {
  after.gifts.totals_match(
    before.gifts,
    key: gift => total_key(gift),
    amount: gift => if last_charged(gift) is some(last) { worth(gift, last) } else { 0 },
    totals: after.totals,
    totals_before: before.totals,
    total: total => figure(total),
  )
}

pub fn last_charged(gift: Gift) -> read Attempt? {
  gift.attempts.last_where(attempt => match attempt.finding?.verdict {
    some(:charged) => true
    some(:uncharged) => false
    none => attempt.outcome is some(:approved)
  })
}

fn total_key(gift: Gift) -> TotalKey {
  currency = gift.donation.currency

  // A gift that wasn't charged is worth nothing, so any key will do for it.
  last = last_charged(gift) else return (time.Date { year: 1970, month: 1, day: 1 }, currency, "-")
  (last.month.first_day(), currency, last.route.processor)
}

fn is_fair_errand(before: State, after: State, key: ErrandKey, was: Errand?, now: Errand?) -> Bool {
  errand = now else return true
  :charge(donation) = errand.order else return true

  // An errand that keeps its serial isn't sent again.
  if was is some(earlier) and earlier.serial == errand.serial {
    return earlier.order == errand.order
  }

  // One of the gifts that have changed has to have begun this attempt.
  not after.gifts.all_changes(
    before.gifts,
    (_, earlier, gift) => not begins_attempt(earlier, gift, key, donation),
  )
}

fn begins_attempt(was: Gift?, now: Gift?, key: ErrandKey, donation: Donation) -> Bool {
  gift = now else return false
  (processor, reference) = key
  gift.reference == reference
    and gift.donation == donation
    and gift.attempts.size > (was?.attempts.size else 0)
    and gift.attempts.last() is some(last)
    and last.route.processor == processor
    and last.outcome is none
}

fn is_fair_answer(after: State, key: ErrandKey, was: Errand?, now: Errand?) -> Bool {
  errand = now else return true
  :answer(number, text) = errand.order else return true
  if was?.order == errand.order { return true }

  (processor, reference) = key
  (_, gift) = after.gifts.find(it => it.reference, reference) else return false
  gift.attempts.last()?.route.processor == processor
    and gift.question is some(question)
    and question.worker_number == number
    and question.answer == text
}

// A number that a page has seen never stands for another question, or for another attempt's.
pub fn keeps_question(old_row: Gift?, new_row: Gift?) -> Bool {
  was = old_row else return true
  now = new_row else return true
  if now.question_count != was.question_count {
    return now.question_count > was.question_count and now.question?.answer is none
  }

  question = now.question else return true
  now.attempts == was.attempts
    and was.question is some(earlier)
    and (earlier == question or earlier == Question { ..question, answer: none })
}
