// Compares the relay with a plain model, which is written from the rules and calls none of its
// code.
import random
import tasks
import server/saved_state
import ./gifts { Status, Verdict }
import ./outbox { Outbox }
import ./sample
import ./staff
import ./switchboard { Switchboard }

const workers: List<Text> = ["acorn", "birch", "cedar"]

// Returns a fixed fee and a rate in thousandths, as in the sample rates.
table price(worker: Str, currency: Str, volume: Int) -> (Int, Int)? {
  "acorn" | "USD" | _          => (30, 22)
  "birch" | "USD" | 0..=99_999 => (5, 35)
  "birch" | "USD" | _          => (5, 15)
  "cedar" | "USD" | _          => (30, 40)
  "cedar" | "EUR" | 0..=49_999 => (25, 14)
  "cedar" | "EUR" | _          => (20, 12)
  _       | _     | _          => none
}

data ModelQuestion {
  worker_number: Int,
  text: Message,
  asked_at: Moment,
  answer: Message? = none,
  is_withdrawn: Bool = false,
}

data ModelPrice { fee: Int, saved: Int, month: Int }

data ModelGift {
  reference: Reference,
  donation: Donation,
  status: Text = "unrouted",
  tried: List<Text> = [],
  said: Map<Text, List<Outcome>> = Map(),
  in_conflict: Set<Text> = Set(),
  findings: Map<Text, Finding> = Map(),
  prices: Map<Text, ModelPrice> = Map(),
  // 0 once its worker has replied, and 1 while a reply is due. With more, the worker is silent.
  lateness: Int = 0,
  question: ModelQuestion? = none,
  questions_shown: Int = 0,
  has_donor_left: Bool = false,
  was_taken_back: Bool = false,
  canceled_by_pause: Set<Text> = Set(),
}

fn ModelGift.awaits(self, worker: Str) -> Bool { @tried.has(worker) and not @said.has(worker) }

fn ModelGift.is_asking(self) -> Bool {
  @question is some(asked) and asked.answer is none and not asked.is_withdrawn
}

fn ModelGift.price_at(self, worker: Str) -> ModelPrice {
  @prices.get(worker) else panic("it was never tried there")
}

fn ModelGift.last_charged(self) -> Text? {
  var last: Text? = none
  for worker in @tried {
    verdict = @findings.get(worker)?.verdict
    was_approved = @said.get(worker) is some([:approved, ..])
    if verdict is some(:charged) or (verdict is none and was_approved) { last = worker }
  }

  last
}

// `orders` has what the workers have to be sent in this step, each with its gift's reference.
type Model {
  gifts: List<ModelGift> = [],
  connected: Set<Text> = Set(),
  paused: Set<Text> = Set(),
  is_stopping: Bool = false,
  month: Int = 1,
  minute: Int = 0,
  orders: List<(Text, Reference, Order)> = [],
}

fn first_of(month: Int) -> time.Date { time.Date.of(2027, month, 1) else panic("that's a month") }

fn reference_of(id: Int) -> Reference { "ref{id}" }

fn Model.now(self) -> Moment { first_of(@month).start_of_day() + 1m * @minute }

fn Model.paid(self, worker: Str, currency: Str, month: Int) -> List<ModelGift> {
  @gifts.filter(gift => {
    gift.last_charged() == worker
      and gift.donation.currency == currency
      and gift.price_at(worker).month == month
  })
}

fn Model.is_away(self, worker: Str) -> Bool {
  not @connected.has(worker) or @gifts.any(gift => gift.awaits(worker) and gift.lateness > 1)
}

fn Model.route(edit self, id: Size) {
  Donation { amount, currency, .. } = copy @gifts[id].donation
  var offers = List<(Int, Text)>()
  for worker in workers {
    if @is_away(worker) or @paused.has(worker) or @gifts[id].tried.has(worker) { continue }
    volume = @paid(worker, currency, @month).sum(gift => gift.donation.amount)
    (fixed, rate) = price(worker, currency, volume) else continue
    fee = fixed + amount * rate / 1000 + (if amount * rate % 1000 >= 500 { 1 } else { 0 })
    if fee <= amount { offers.push((fee, worker)) }
  }

  offers.sort()
  edit gift = @gifts[id]
  gift.status = if offers.is_empty() { "unrouted" } else { "pending" }
  (fee, worker) = offers.first() else return
  gift.tried.push(worker)
  gift.prices[worker] = ModelPrice { fee, saved: offers[offers.size - 1].0 - fee, month: @month }
  gift.lateness = 1
  @orders.push((worker, reference_of(id), :charge(gift.donation)))
}

// Asks a gift's last worker about it, if that worker is connected.
fn Model.remind(edit self, id: Size) {
  edit gift = @gifts[id]
  worker = gift.tried[gift.tried.size - 1]
  var order = if gift.has_donor_left or gift.was_taken_back { Order.cancel } else { Order.check }
  if gift.question is some(asked) and asked.answer is some(text) {
    order = :answer(asked.worker_number, text)
  }

  if gift.canceled_by_pause.has(worker) { order = :cancel }
  if gift.findings.get(worker) is some(found) {
    order = if found.verdict is :charged { :check } else { :cancel }
  }

  gift.lateness = max(gift.lateness, 1)
  if @connected.has(worker) { @orders.push((worker, reference_of(id), order)) }
}

fn Model.give(edit self, id: Size, donation: Donation) -> Rejection? {
  if @gifts.get(id) is some(earlier) {
    return if earlier.donation == donation { none } else { :conflict }
  }

  if @is_stopping { return :down }
  @gifts.push(ModelGift { reference: reference_of(id), donation })
  @route(id)
  none
}

fn Model.has_had(self, id: Size, worker: Str) -> Bool {
  @gifts.get(id) is some(gift) and gift.tried.has(worker)
}

fn Model.is_donor_late(self, id: Size) -> Bool {
  @gifts.get(id)?.question is some(asked) and asked.answer is none and @now() - asked.asked_at >= 5m
}

// With no outcome, the worker says that the attempt is pending.
fn Model.report(edit self, id: Size, worker: Str, outcome: Outcome?) -> Rejection? {
  if not @has_had(id, worker) { return :missing }
  is_late = @is_donor_late(id)
  edit gift = @gifts[id]
  if not gift.awaits(worker) {
    edit said = gift.said.get(worker) else panic("its attempt has ended")
    latest = try outcome
    if not said.has(latest) {
      said.push(latest)
      gift.in_conflict.add(worker)
    }

    if said[0] == latest { return none }
    if gift.status == "pending" and not gift.was_taken_back {
      gift.was_taken_back = true
      gift.question = none
      @remind(id)
    }

    return :conflict
  }

  is_last = gift.status != "pending" or gift.was_taken_back or gift.has_donor_left or is_late
  if @is_stopping and outcome is some(:refused) and not is_last { return :down }

  gift.lateness = 0
  known = try outcome
  gift.said[worker] = [known]
  if gift.findings.get(worker) is some(found) {
    if (found.verdict is :charged) != (known is :approved) { gift.in_conflict.add(worker) }
    return none
  }

  gift.question = none
  if is_late { gift.has_donor_left = true }
  match known {
    :approved => gift.status = "paid"
    _ if gift.was_taken_back => gift.status = "disputed"
    :declined => gift.status = "declined"
    :refused if gift.has_donor_left => gift.status = "abandoned"
    :refused => @route(id)
  }

  none
}

fn Model.ask(edit self, id: Size, worker: Str, question: ModelQuestion) -> Rejection? {
  if not @has_had(id, worker) { return :missing }
  is_late = @is_donor_late(id)
  edit gift = @gifts[id]
  if not gift.awaits(worker) { return none }
  is_over = is_late or gift.question?.is_withdrawn == true
  latest_number = if is_over { -1 } else { gift.question?.worker_number else -1 }
  if question.worker_number == latest_number and gift.question?.text != question.text {
    return :conflict
  }

  gift.lateness = 0
  if gift.canceled_by_pause.has(worker) { return none }
  is_stopped = gift.has_donor_left or is_late or gift.was_taken_back or gift.status != "pending"
  if question.worker_number > latest_number and not is_stopped {
    gift.question = question
    gift.questions_shown += 1
  }

  none
}

fn Model.answer(edit self, id: Size, number: Int, text: Message) -> Rejection? {
  if @is_donor_late(id) { return :stale }
  edit gift = @gifts.get(id) else return :missing
  if number != gift.questions_shown { return :stale }
  edit question = gift.question else return :stale
  if question.is_withdrawn { return :stale }
  if question.answer is some(given) {
    return if given == text { none } else { :conflict }
  }

  question.answer = text
  @remind(id)
  none
}

fn Model.doubt(self, id: Size, worker: Str) -> Text {
  gift = @gifts[id]
  if gift.in_conflict.has(worker) { return "conflict" }
  if gift.said.has(worker) or gift.findings.has(worker) { return "none" }
  if @is_away(worker) { "stuck" } else { "none" }
}

fn Model.record_finding(edit self, id: Size, worker: Str, finding: Finding) -> Rejection? {
  if not @has_had(id, worker) { return :missing }
  doubt = @doubt(id, worker)
  edit gift = @gifts[id]
  earlier = gift.findings.get(worker)?.verdict
  if doubt == "none" and earlier is none { return :stale }

  gift.findings[worker] = finding
  gift.in_conflict.swap_remove(worker)
  if doubt == "stuck" {
    gift.question = none
    gift.status = match finding.verdict {
      :charged => "paid"
      :uncharged => if gift.was_taken_back { "disputed" } else { "closed" }
    }
  }

  if gift.awaits(worker) and earlier != finding.verdict { @remind(id) }
  none
}

fn Model.pause(edit self, worker: Str) -> Rejection? {
  if not workers.has(worker) { return :missing }
  if @paused.has(worker) { return none }
  @paused.add(worker)
  for id in 0..@gifts.size {
    if not @gifts[id].awaits(worker) or @gifts[id].status != "pending" { continue }
    if @is_donor_late(id) {
      @gifts[id].has_donor_left = true
      @gifts[id].question = none
    }

    if edit @gifts[id].question is some(asked) { asked.is_withdrawn = true }
    @gifts[id].canceled_by_pause.add(worker)
    @remind(id)
  }

  none
}

fn Model.resume(edit self, worker: Str) -> Rejection? {
  @paused.swap_remove(worker)
  if workers.has(worker) { none } else { :missing }
}

// Returns the lines that staff are shown of a gift.
fn Model.describe(self, id: Size) -> List<Text> {
  gift = @gifts[id]
  status: Text = if gift.is_asking() { "QUESTION" } else { gift.status.upper_ascii() }
  (page, name) = key_of(id)
  money = "{gift.donation.amount} {gift.donation.currency}"
  var lines: List<Text> = ["GIFT {reference_of(id)} {status} {money} {name} {page}"]
  for worker, cost in gift.prices {
    said = gift.said.get(worker)?.map(each => each.name.upper_ascii()).join(",") else "none"
    found = gift.findings.get(worker).map(it => "{it.verdict.name.upper_ascii()} by={it.by}")
    details = "said={said} doubt={@doubt(id, worker)} found={found else "none"}"
    lines.push("ATTEMPT {worker} 2027-0{cost.month} fee={cost.fee} {details}")
  }

  lines
}

// The real relay and the model, which take each step together. `outboxes` has what each worker's
// connection has sent.
type Pair {
  state: State = State {},
  model: Model = Model {},
  rates: Rates,
  outboxes: Map<Processor, Outbox> = Map(),
}

// Two pages use the same ids.
fn key_of(id: Int) -> GiftKey {
  (if id % 2 == 0 { "web" } else { "kiosk" }, "g{id / 2}")
}

// Makes a change as the store does, so one that's rejected leaves no trace. The model has already
// made it, and says what should be rejected and ordered.
fn Pair.change(
  edit self,
  expected: Rejection?,
  apply: fn(edit State, edit Tx, Rates) fails Rejection,
) {
  var draft = copy @state, tx = saved_state.fake_tx("", @model.now())
  apply(edit draft, edit tx, @rates) catch rejection {
    expect expected == rejection
    return
  }

  expect expected is none
  saved_state.run_rules(@state, draft, edit tx)
  expect tx.broken_rule is none
  @state = draft
}

// The id is either the next one, or a repeat.
fn Pair.give(edit self, id: Size, donation: Donation) {
  @change(
    @model.give(id, donation),
    (state, tx, rates) => give(
      edit state,
      tx.now,
      rates,
      sample.quota,
      key_of(id),
      donation,
      reference_of(id),
    ),
  )
}

fn Pair.report(edit self, id: Size, worker: Processor, outcome: Outcome?) {
  if not @model.connected.has(worker) { return }

  // A conflict is saved, so it comes as a result.
  expected = @model.report(id, worker, outcome)
  is_conflict = expected is some(:conflict)
  is_taken_back = is_conflict and @model.gifts[id].status == "pending"
  @change(if is_conflict { none } else { expected }, (state, tx, rates) => match outcome {
    none => note_pending(edit state, worker, reference_of(id))
    some(known) => {
      effect = record_outcome(edit state, tx.now, rates, worker, reference_of(id), known)
      expect (effect is :taken_back) == is_taken_back
      expect (effect is :taken_back | :too_late) == is_conflict
    }
  })
}

fn Pair.ask(edit self, id: Size, worker: Processor, number: Int, text: Message) {
  if not @model.connected.has(worker) { return }
  question = ModelQuestion { worker_number: number, text, asked_at: @model.now() }
  @change(
    @model.ask(id, worker, question),
    (state, tx, _) => ask(edit state, tx.now, worker, reference_of(id), number, text),
  )
}

fn Pair.answer(edit self, id: Size, number: Int, text: Message) {
  @change(
    @model.answer(id, number, text),
    (state, tx, _) => answer(edit state, tx.now, key_of(id), number, text),
  )
}

fn Pair.record_finding(edit self, id: Size, worker: Processor, finding: Finding) {
  @change(
    @model.record_finding(id, worker, finding),
    (state, tx, _) => record_finding(edit state, tx.now, reference_of(id), worker, finding),
  )
}

fn Pair.pause(edit self, worker: Processor) {
  @change(@model.pause(worker), (state, tx, rates) => pause(edit state, tx.now, rates, worker))
}

fn Pair.resume(edit self, worker: Processor) {
  @change(@model.resume(worker), (state, _, rates) => resume(edit state, rates, worker))
}

fn Pair.connect(edit self, worker: Processor) {
  @model.connected.add(worker)
  for id in 0..@model.gifts.size {
    if not @model.gifts[id].awaits(worker) { continue }
    @model.gifts[id].lateness = 2
    @model.remind(id)
  }

  @change(none, (state, _, _) => connect(edit state, worker, Session("session")))
  @outboxes[worker] = Outbox(worker)
}

fn Pair.disconnect(edit self, worker: Processor) {
  @model.connected.swap_remove(worker)
  @change(none, (state, _, _) => state.switchboard.disconnect(worker, Session("session")))
}

fn Pair.stop(edit self) {
  @model.is_stopping = true
  @change(none, (state, _, _) => state.switchboard.stop())
}

// Only the saved tables are left.
fn Pair.restart(edit self) {
  @model.is_stopping = false
  @model.connected.clear()
  @state.switchboard = Switchboard()
}

fn Pair.wait_ten_seconds(edit self) {
  for id in 0..@model.gifts.size {
    if not workers.any(worker => @model.gifts[id].awaits(worker)) { continue }
    @model.gifts[id].lateness += 1
    @model.remind(id)
  }

  _ = tasks.sleep(10s)
  @change(none, (state, _, _) => follow_up(edit state))
  for worker in @outboxes.keys() {
    edit box = @outboxes.get(worker) else panic("that's one of its keys")
    expired = box.sweep(@state.switchboard)
    @change(none, (state, tx, _) => {
      note_silence(edit state, edit tx, worker, Session("session"), expired)
    })
  }
}

fn Pair.give_up_on_donors(edit self) {
  for id in 0..@model.gifts.size {
    if not @model.is_donor_late(id) { continue }
    @model.gifts[id].question = none
    @model.gifts[id].has_donor_left = true
    @model.remind(id)
  }

  for key in @state.gifts_with_late_donors(@model.now()) {
    @change(none, (state, tx, _) => give_up_on_donor(edit state, tx.now, key))
  }
}

// Takes the new orders, as the workers' connections do.
fn Pair.expect_same_orders(edit self) {
  var sent = List<(Text, Reference, Order)>()
  for worker in workers {
    edit box = @outboxes.get(worker) else continue
    errands = box.next_errands(@state.switchboard)
    for (reference, errand) in errands { sent.push((worker, reference, errand.order)) }
    box.note_sent(errands)
  }

  expect sent.sorted_by(order => order.1[..]) == @model.orders.sorted_by(order => order.1[..])
  @model.orders.clear()
}

fn Pair.expect_same_gifts(self) {
  for id, expected in @model.gifts {
    gift = @state.gift(key_of(id))
    expect gift.attempts.map(attempt => copy attempt.route.processor) == expected.tried
    is_asking = expected.is_asking()
    match gift.status() {
      :paid(route) => expect expected.status == "paid"
        and expected.tried.last() == route.processor
        and route.fee == expected.price_at(route.processor).fee
      :pending => expect expected.status == "pending" and not is_asking
      :asking(number, text) =>
        expect is_asking and number == expected.questions_shown and expected.question?.text == text
      :declined => expect expected.status == "declined"
      :disputed => expect expected.status == "disputed"
      :unrouted => expect expected.status == "unrouted"
      :abandoned => expect expected.status == "abandoned"
      :closed => expect expected.status == "closed"
    }

    // A worker is asked about an attempt until it gives an outcome, and no longer.
    for worker in workers {
      expect @state.switchboard.errands.has((worker, gift.reference))
        == (expected.awaits(worker) and @model.connected.has(worker))
    }
  }
}

fn reply_of(lines: [Text]) -> Text { "OK {lines.size}\n{lines.join("\n")}".trim_end() }

fn Pair.expect_same_doubts(self) {
  var in_doubt = List<Text>()
  for id, gift in @model.gifts {
    lines = @model.describe(id)
    expect staff.describe(key_of(id), @state.gift(key_of(id)), @state.switchboard)
      == reply_of(lines)
    if gift.tried.any(worker => @model.doubt(id, worker) != "none") { in_doubt.push(lines[0]) }
  }

  in_doubt.sort()
  expect staff.list_doubts(@state, "") == reply_of(in_doubt)
  references = in_doubt.map(line => copy line.words().list()[1])
  for at, reference in references {
    expect doubts.references(@state, reference, 2) == references[at + 1..].first_items(2)
  }
}

fn Pair.expect_same_totals(self, worker: Processor, currency: fields.Currency, month: Int) {
  paid = @model.paid(worker, currency, month)
  expect (@state.totals.get((first_of(month), currency, worker)) else totals.Total {})
    == totals.Total {
      gifts: paid.size,
      volume: paid.sum(gift => gift.donation.amount),
      fees: paid.sum(gift => gift.price_at(worker).fee),
      saved: paid.sum(gift => gift.price_at(worker).saved),
    }

  items =
    paid.map(gift => "ITEM {gift.reference} {gift.donation.amount} {gift.price_at(worker).fee}")
  expect staff.statement(@state, (first_of(month), currency, worker), "")
    == reply_of(items.sorted())
}

fn Pair.take_random_step(edit self, edit rng: random.Rng) {
  // A step is mostly about a recent gift, and by the worker that has it.
  id = max(@model.gifts.size - 1 - rng.below(3), 0)
  anyone = workers[rng.below(3)]
  worker =
    copy (if rng.below(5) == 0 { anyone } else { @model.gifts.get(id)?.tried.last() else anyone })
  messages: List<Message> = ["red", "green"]

  // A stop lasts a few steps.
  match if @model.is_stopping and rng.below(6) == 0 { 59 } else { rng.below(97) } {
    0..=11 => @give(if rng.below(5) == 0 { id } else { @model.gifts.size }, Donation {
      amount: 1 + rng.below([40, 3_000, 150_000][rng.below(3)]),
      currency: if rng.below(4) == 0 { "EUR" } else { "USD" },
      token: "tok{@model.gifts.size}",
    })
    12 => if @model.gifts.get(id) is some(gift) { @give(id, gift.donation) }
    13..=30 => {
      outcomes: List<Outcome?> = [:approved, :approved, :refused, :refused, :declined, none]
      @report(id, worker, outcomes[rng.below(6)])
    }
    31..=41 => @ask(id, worker, rng.below(4), messages[rng.below(2)])
    42..=49 => {
      latest = @model.gifts.get(id)?.questions_shown else 0
      @answer(id, latest + [0, 0, 0, -1, 1][rng.below(5)], messages[rng.below(2)])
    }
    50..=53 => for each in 0..@model.gifts.size { @report(each, anyone, none) }
    54..=57 => @connect(anyone)
    58 => @disconnect(anyone)
    59 => {
      @restart()
      for returning in workers {
        if rng.below(4) > 0 { @connect(returning) }
      }
    }
    60..=62 => @wait_ten_seconds()
    63..=68 => {
      // Only the donors' time to answer depends on the date, and the sweep may not come first.
      @model.minute += [1, 4, 5][rng.below(3)]
      if rng.below(3) > 0 { @give_up_on_donors() }
    }
    69..=71 => if @model.gifts.get(id)?.tried.first() is some(first) {
      @report(id, copy first, Outcome.all[rng.below(3)])
    }
    72..=84 => {
      if rng.below(4) == 0 { @connect(worker) }  // This makes it silent, if it has gifts.
      @expect_same_orders()
      tried = @model.gifts.get(id)?.tried else []
      finding = Finding { verdict: Verdict.all[rng.below(2)], by: ["tess", "al b"][rng.below(2)] }
      @record_finding(id, rng.choice(tried) else anyone, finding)
    }
    85..=87 => @pause(if rng.below(10) == 0 { "oak" } else { worker })
    88..=94 => @resume(if rng.below(10) == 0 { "oak" } else { anyone })
    95 => @stop()
    else => @model.month = 1 + rng.below(2)
  }
}

test "the relay agrees with a plain model" (seed: u64) {
  var rng = random.new(seed), pair = Pair { rates: sample.parsed_rates() }
  for worker in workers { pair.connect(worker) }

  for _ in 0..200 {
    pair.take_random_step(edit rng)
    pair.expect_same_orders()
    pair.expect_same_gifts()
    pair.expect_same_doubts()
    expect pair.state.pauses.all().keys() == pair.model.paused.keys().sorted()
  }

  for worker in workers {
    for month in 1..=2 {
      pair.expect_same_totals(worker, "USD", month)
      pair.expect_same_totals(worker, "EUR", month)
    }
  }
}

test "a page with 10,000 open gifts can't add another until one ends" {
  var state = State {}
  now = Moment.epoch()
  (rates, donation) =
    (sample.parsed_rates(), Donation { amount: 1000, currency: "USD", token: "tok" })
  connect(edit state, "birch", Session("session"))
  for id in 0..10_000 {
    give(edit state, now, rates, sample.quota, ("web", "g{id}"), donation, "ref{id}")
  }

  expect give(edit state, now, rates, sample.quota, ("web", "extra"), donation, "over") fails :busy
  give(edit state, now, rates, sample.quota, ("web", "g0"), donation, "repeat")
  give(edit state, now, rates, sample.quota, ("kiosk", "g0"), donation, "other page")

  _ = record_outcome(edit state, now, rates, "birch", "ref0", :declined)
  give(edit state, now, rates, sample.quota, ("web", "extra"), donation, "over")

  state.switchboard.disconnect("birch", Session("session"))
  expect give(edit state, now, rates, sample.quota, ("web", "last"), donation, "end") fails :busy
  record_finding(edit state, now, "ref1", "birch", Finding { verdict: :uncharged, by: "tess" })
  give(edit state, now, rates, sample.quota, ("web", "last"), donation, "end")
}
