// These tests break each rule on purpose, which the relay never does.
import server/saved_state
import ./gifts { Donation, GiftKey, Outcome }
import ./relay
import ./routing
import ./sample
import ./switchboard { Session }

const key: GiftKey = ("web", "g1")
const donation = Donation { amount: 1000, currency: "USD", token: "tok" }

// Returns a State with one gift, which birch has, or has settled in this way.
fn state_with_gift(outcome: Outcome? = none) -> State {
  var state = State {}
  relay.connect(edit state, "birch", Session("b"))
  relay.give(edit state, Moment.epoch(), sample.parsed_rates(), key, donation, "ref")
  if outcome is some(known) {
    relay.settle(edit state, Moment.epoch(), sample.parsed_rates(), "birch", "ref", known)
  }

  relay.connect(edit state, "acorn", Session("a"))
  state
}

// Returns the name of the rule that this edit breaks, which is empty if it breaks none.
fn broken_rule<E>(before: State, make_edit: fn(edit State, edit Gift) fails E) -> Text {
  var after = copy before, gift = before.gift(key), tx = saved_state.fake_tx("", Moment.epoch())
  make_edit(edit after, edit gift)
  if after.gifts.has(key) { after.gifts.put(key, gift) }
  saved_state.run_rules(before, after, edit tx)
  if tx.broken_rule is some(error) { "{error.text()}" } else { "" }
}

test "a gift can't be removed, started afresh or sent on after it has ended" {
  expect broken_rule(state_with_gift(), (_, gift) => { _ = gift.settle("birch", :declined) }) == ""
  expect broken_rule(state_with_gift(), (state, _) => state.gifts.remove(key)).contains("history")
  expect broken_rule(state_with_gift(), (_, gift) => { gift = Gift(donation, gift.reference) })
    .contains("history")
  expect broken_rule(state_with_gift(:refused), (_, gift) => {
    first = gift.attempts[0]
    gift.begin_attempt(routing.Route { ..first.route, processor: "acorn" }, first.month)
  }).contains("history")
}

test "a gift can't be sent on, or have its donor back, once the donor has left" {
  var deserted = state_with_gift()
  relay.ask(edit deserted, Moment.epoch(), "birch", "ref", 1, "Code?")
  relay.give_up_on_donor(edit deserted, Moment.epoch() + 5m, key)
  expect broken_rule(deserted, (_, gift) => { _ = gift.settle("birch", :refused) }) == ""

  // This is the same gift, in a State where its donor never left.
  var attended = state_with_gift()
  if each(false, true) {
    relay.settle(edit attended, Moment.epoch(), sample.parsed_rates(), "birch", "ref", :refused)
  }

  expect broken_rule(deserted, (_, gift) => { gift = attended.gift(key) }).contains("has left")
}

test "the totals can't miss an approved gift, or move without one" {
  expect broken_rule(state_with_gift(), (_, gift) => { _ = gift.settle("birch", :approved) })
    .contains("totals")

  extra = each(Total { gifts: 1 }, Total { volume: 1 }, Total { fees: 1 }, Total { saved: 1 })
  expect broken_rule(state_with_gift(each(Outcome.all)), (state, gift) => {
    state.totals.put(total_key(gift), state.total(total_key(gift)).plus(extra))
  }).contains("totals")
}

test "no worker can be told to charge a gift that one has been told to" {
  worker: Text = each("birch", "acorn")
  expect broken_rule(state_with_gift(), (state, gift) => {
    state.switchboard.order(worker, gift.reference, :charge(donation))
  }).contains("charge")
}
