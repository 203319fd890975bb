// These tests break each rule on purpose, which the relay never does.
import server/saved_state
import ./fields
import ./gifts { Donation, Finding, GiftKey, Outcome, Verdict }
import ./relay
import ./routing
import ./sample
import ./switchboard { Session }

const key: GiftKey = ("web", "g1")
const donation = Donation { amount: 1000, currency: "USD", token: "tok" }

// Returns a State with one gift, which birch has, or has given this outcome.
fn state_with_gift(outcome: Outcome? = none) -> State {
  var state = State {}
  relay.connect(edit state, "birch", Session("b"))
  relay.give(edit state, Moment.epoch(), sample.parsed_rates(), sample.quota, key, donation, "ref")
  if outcome is some(known) {
    _ = relay.record_outcome(
      edit state,
      Moment.epoch(),
      sample.parsed_rates(),
      "birch",
      "ref",
      known,
    )
  }

  relay.connect(edit state, "acorn", Session("a"))
  state
}

// Returns the name of the rule that this edit breaks, which is empty if it breaks none.
fn broken_rule<E>(before: State, make_edit: fn(edit State, edit Gift) fails E) -> Text {
  var after = copy before, gift = before.gift(key), tx = saved_state.fake_tx("", Moment.epoch())
  make_edit(edit after, edit gift)
  if after.gifts.has(key) { after.gifts.put(key, gift) }
  saved_state.run_rules(before, after, edit tx)
  if tx.broken_rule is some(error) { "{error.text()}" } else { "" }
}

test "a gift can't be removed, started afresh or sent on after it has ended" {
  expect broken_rule(state_with_gift(), (_, gift) => {
    _ = gift.record_outcome("birch", :declined)
  }) == ""

  expect broken_rule(state_with_gift(), (state, _) => state.gifts.remove(key)).contains("history")
  expect broken_rule(state_with_gift(), (_, gift) => { gift = Gift(donation, gift.reference) })
    .contains("history")
  expect broken_rule(state_with_gift(:refused), (_, gift) => {
    first = gift.attempts[0]
    gift.begin_attempt(routing.Route { ..first.route, processor: "acorn" }, first.month)
  }).contains("history")
}

test "a gift can't be sent on, or have its donor back, once the donor has left" {
  var deserted = state_with_gift()
  relay.ask(edit deserted, Moment.epoch(), "birch", "ref", 1, "Code?")
  relay.give_up_on_donor(edit deserted, Moment.epoch() + 5m, key)
  expect broken_rule(deserted, (_, gift) => { _ = gift.record_outcome("birch", :refused) }) == ""

  // This is the same gift, in a State where its donor never left.
  var attended = state_with_gift()
  if each(false, true) {
    _ = relay.record_outcome(
      edit attended,
      Moment.epoch(),
      sample.parsed_rates(),
      "birch",
      "ref",
      :refused,
    )
  }

  expect broken_rule(deserted, (_, gift) => { gift = attended.gift(key) }).contains("has left")
}

test "a pause can't stop or restart an unanswered question's five minutes" {
  var other = state_with_gift()
  is_restarted = each(false, true)
  if is_restarted {
    relay.ask(edit other, Moment.epoch() + 1m, "birch", "ref", 7, "Code?")
  }

  relay.pause(edit other, Moment.epoch() + 1m, sample.parsed_rates(), "birch")

  expect broken_rule(state_with_question(), (_, gift) => gift.recall()) == ""
  expect broken_rule(state_with_question(), (_, gift) => { gift = other.gift(key) })
    .contains("five minutes")
}

// Returns a State in which birch has refused the gift, and acorn has it. Cedar is free.
fn state_with_second_attempt() -> State {
  var state = state_with_gift()
  relay.connect(edit state, "cedar", Session("c"))
  _ = relay.record_outcome(
    edit state,
    Moment.epoch(),
    sample.parsed_rates(),
    "birch",
    "ref",
    :refused,
  )
  state
}

test "a disputed gift can't be sent on, or stop being disputed" {
  undisputed = state_with_second_attempt()
  var disputed = copy undisputed, sent_on = copy undisputed
  expect disputed.gifts.update(key, gift => gift.dispute())
  _ = relay.record_outcome(
    edit sent_on,
    Moment.epoch(),
    sample.parsed_rates(),
    "acorn",
    "ref",
    :refused,
  )

  expect broken_rule(undisputed, (_, gift) => gift.dispute()) == ""
  expect broken_rule(disputed, (_, gift) => { gift = undisputed.gift(key) }).contains("disputed")
  expect broken_rule(each(undisputed, disputed), (_, gift) => {
    gift = sent_on.gift(key)
    gift.dispute()
  }).contains("disputed")
}

test "a contradiction can't be forgotten or swapped, or dispute a gift that has ended" {
  (now, rates) = (Moment.epoch(), sample.parsed_rates())
  var ended = state_with_second_attempt()
  _ = relay.record_outcome(edit ended, now, rates, "acorn", "ref", :declined)
  expect broken_rule(ended, (_, gift) => gift.contradict("birch", :approved)) == ""
  expect broken_rule(ended, (_, gift) => gift.dispute()).contains("ending")

  var contradicted = copy ended
  _ = relay.record_outcome(edit contradicted, now, rates, "birch", "ref", :approved)
  expect broken_rule(contradicted, (_, gift) => {
    gift = ended.gift(key)
    if each(false, true) { gift.contradict("birch", :declined) }
  }).contains("history")
}

// Acorn has gone, and staff record this finding on its attempt.
fn with_finding(before: State, verdict: Verdict) -> State {
  var state = copy before
  state.switchboard.disconnect("acorn", Session("a"))
  relay.record_finding(edit state, Moment.epoch(), "ref", "acorn", Finding { verdict, by: "tess" })
  state
}

test "a finding can't be forgotten, change an ending or come with a new attempt" {
  open = state_with_second_attempt()
  closed = with_finding(open, :uncharged)
  paid_then_corrected = with_finding(with_finding(open, :charged), :uncharged)
  other = each(open, paid_then_corrected)
  expect broken_rule(closed, (_, gift) => { gift = other.gift(key) }).contains("history")
  expect broken_rule(state_with_gift(), (_, gift) => { gift = closed.gift(key) })
    .contains("has a finding")
}

test "no attempt can begin at a processor that's paused before or after the change" {
  (was_paused, is_paused) = (each(false, true), each(false, true))
  var before = state_with_gift()
  if was_paused { before.pauses.put("acorn", ()) }
  is_new_gift = each(false, true)
  broken = broken_rule(before, (state, gift) => {
    state.pauses.remove("acorn")
    (now, rates) = (Moment.epoch(), sample.parsed_rates())
    if is_new_gift {
      large = Donation { ..donation, amount: 9000 }
      relay.give(edit state, now, rates, sample.quota, ("web", "g2"), large, "ref2")
    } else {
      _ = relay.record_outcome(edit state, now, rates, "birch", "ref", :refused)
      gift = state.gift(key)
    }

    if is_paused { state.pauses.put("acorn", ()) }
  })

  expect broken
    == if was_paused or is_paused { "no attempt begins at a processor that's paused" } else { "" }
}

test "a recall can't be taken back, and ends only with its attempt's outcome" {
  open = state_with_gift()
  var recalled = copy open
  relay.pause(edit recalled, Moment.epoch(), sample.parsed_rates(), "birch")
  expect broken_rule(recalled, (_, gift) => { _ = gift.record_outcome("birch", :refused) }) == ""
  expect broken_rule(recalled, (_, gift) => { gift = open.gift(key) }).contains("recalled")
}

test "the totals can't miss a finding, or count a gift twice" {
  var disputed = state_with_second_attempt()
  _ = relay.record_outcome(
    edit disputed,
    Moment.epoch(),
    sample.parsed_rates(),
    "birch",
    "ref",
    :approved,
  )
  finding = Finding { verdict: :charged, by: "tess" }
  expect broken_rule(disputed, (_, gift) => gift.record_finding(0, finding)).contains("totals")

  relay.record_finding(edit disputed, Moment.epoch(), "ref", "birch", finding)
  expect broken_rule(disputed, (state, gift) => {
    _ = gift.record_outcome("acorn", :approved)
    state.totals.put(total_key(gift), Total { gifts: 1, volume: 1000, fees: 52, saved: 18 })
  }).contains("totals")
}

test "the totals can't miss an approved gift, or move without one" {
  expect broken_rule(state_with_gift(), (_, gift) => {
    _ = gift.record_outcome("birch", :approved)
  }).contains("totals")

  extra = each(Total { gifts: 1 }, Total { volume: 1 }, Total { fees: 1 }, Total { saved: 1 })
  expect broken_rule(state_with_gift(each(Outcome.all)), (state, gift) => {
    state.totals.put(total_key(gift), extra.plus(state.totals.get(total_key(gift)) else Total {}))
  }).contains("totals")
}

test "a new gift can't go uncounted, or count toward another page or day" {
  today = time.date(Moment.epoch())
  tomorrow = time.date(Moment.epoch() + 24h)
  (added, counts, is_fair): (List<fields.Word>, List<(PageDay, Int)>, Bool) = each(
    (["g2"], [(("web", today), 2)], true),
    (["g2"], [], false),
    (["g2"], [(("web", today), 3)], false),
    (["g2"], [(("kiosk", today), 1)], false),
    (["g2"], [(("web", tomorrow), 1)], false),
    (["g2"], [(("web", today), 2), (("kiosk", today), 1)], false),
    (["g2", "g3"], [(("web", today), 2), (("kiosk", today), 1)], false),
    ([], [(("web", today), 2)], false),
    ([], [(("web", today), 0), (("kiosk", today), 1)], false),
  )
  broken = broken_rule(state_with_gift(), (state, _) => {
    for id in added { state.gifts.insert(("web", id), Gift(donation, "ref-{id}")) }
    for (page_day, count) in counts { state.gift_counts.put(page_day, count) }
  })

  expect broken == if is_fair { "" } else { "a page's count for the day is that of its new gifts" }
}

test "no worker can be told to charge a gift that one has been told to" {
  worker: Text = each("birch", "acorn")
  expect broken_rule(state_with_gift(), (state, gift) => {
    state.switchboard.order(worker, gift.reference, :charge(donation))
  }).contains("charge")
}

// Returns a State in which birch has asked this, as its question 7.
fn state_with_question(text: fields.Message = "Code?", answer: fields.Message? = none) -> State {
  var state = state_with_gift()
  relay.ask(edit state, Moment.epoch(), "birch", "ref", 7, text)
  if answer is some(given) { relay.answer(edit state, Moment.epoch(), key, 1, given) }
  state
}

test "a question or an answer can't be swapped for another under the same number" {
  answered = state_with_question(answer: "1234")
  expect broken_rule(state_with_question(), (_, gift) => { gift = answered.gift(key) }) == ""

  other = each(
    state_with_question("PIN?", "1234"),
    state_with_question(answer: "9999"),
    state_with_question(),
    state_with_gift(),
  )
  expect broken_rule(answered, (_, gift) => { gift = other.gift(key) }).contains("question")
}

test "only the worker that asked can be sent an answer, and only the donor's" {
  (worker, number, text, is_fair): (Text, Int, Text, Bool) = each(
    ("birch", 7, "1234", true),
    ("acorn", 7, "1234", false),
    ("birch", 1, "1234", false),
    ("birch", 7, "9999", false),
  )
  broken = broken_rule(state_with_question(), (state, gift) => {
    expect gift.answer(1, "1234")
    state.switchboard.order(worker, gift.reference, :answer(number, text))
  })

  expect broken == if is_fair { "" } else { "an answer goes only to the worker that asked for it" }
}
