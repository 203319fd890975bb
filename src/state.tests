import ./gifts { Donation, Finding }
import ./relay
import ./sample
import ./switchboard { Session }

test "a change can't save an outcome, an answer, a finding or a pause unless that's what it's for" {
  var state = State {}, tx = saved_state.fake_tx("", Moment.epoch())
  key: GiftKey = ("web", "g1")
  (now, rates) = (Moment.epoch(), sample.parsed_rates())
  donation = Donation { amount: 1000, currency: "USD", token: "tok" }
  relay.connect(edit state, "birch", Session("b"))
  relay.give(edit state, now, rates, sample.quota, key, donation, "ref")
  relay.ask(edit state, now, "birch", "ref", 1, "Code?")
  state.switchboard.disconnect("birch", Session("b"))

  allowed = each(Addition.all)
  added = each(Addition.outcome, Addition.answer, Addition.finding, Addition.pause)
  finding = Finding { verdict: :charged, by: "tess" }
  make_change(edit state, edit tx, allowed, (draft, _) => match added {
    :outcome => {
      _ = relay.record_outcome(edit draft, now, rates, "birch", "ref", :refused)
    }
    :answer => relay.answer(edit draft, now, key, 1, "1234")
    :pause => relay.pause(edit draft, now, rates, "acorn")
    else => relay.record_finding(edit draft, now, "ref", "birch", finding)
  })

  expect (tx.broken_rule is none) == (added == allowed)
}

test "a change can't save a dispute unless it's for an outcome" {
  var state = State {}, tx = saved_state.fake_tx("", Moment.epoch())
  (now, rates) = (Moment.epoch(), sample.parsed_rates())
  donation = Donation { amount: 1000, currency: "USD", token: "tok" }
  relay.connect(edit state, "acorn", Session("a"))
  relay.connect(edit state, "birch", Session("b"))
  relay.give(edit state, now, rates, sample.quota, ("web", "g1"), donation, "ref")
  _ = relay.record_outcome(edit state, now, rates, "birch", "ref", :refused)

  allowed = each(Addition.all)
  make_change(edit state, edit tx, allowed, (draft, _) => {
    _ = relay.record_outcome(edit draft, now, rates, "birch", "ref", :approved)
  })

  expect (tx.broken_rule is none) == (allowed is :outcome)
}

test "a change can't resume a processor unless it's for a pause" {
  var state = State {}, tx = saved_state.fake_tx("", Moment.epoch())
  rates = sample.parsed_rates()
  relay.pause(edit state, tx.now, rates, "birch")

  allowed = each(Addition.all)
  make_change(edit state, edit tx, allowed, (draft, _) => relay.resume(edit draft, rates, "birch"))
  expect (tx.broken_rule is none) == (allowed is :pause)
}
