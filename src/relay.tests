// Compares the relay with a plain model, which is written from the rules and calls none of its
// code.
import random
import tasks
import server/saved_state
import ./gifts { Status }
import ./sample
import ./switchboard { Switchboard }

const workers: List<Text> = ["acorn", "birch", "cedar"]

// Returns a fixed fee and a rate in thousandths, as in the sample rates.
table price(worker: Str, currency: Str, volume: Int) -> (Int, Int)? {
  "acorn" | "USD" | _          => (30, 22)
  "birch" | "USD" | 0..=99_999 => (5, 35)
  "birch" | "USD" | _          => (5, 15)
  "cedar" | "USD" | _          => (30, 40)
  "cedar" | "EUR" | 0..=49_999 => (25, 14)
  "cedar" | "EUR" | _          => (20, 12)
  _       | _     | _          => none
}

data ModelGift {
  donation: Donation,
  status: Text = "unrouted",
  tried: List<Text> = [],
  fee: Int = 0,
  saved: Int = 0,
  month: Int = 0,
  // 0 once its worker has replied, and 1 while a reply is due. With more, the worker is silent.
  lateness: Int = 0,
}

fn ModelGift.is_open_at(self, worker: Str) -> Bool {
  @status == "pending" and @tried.last() == worker
}

type Model { gifts: List<ModelGift> = [], connected: Set<Text> = Set(), month: Int = 1 }

fn Model.paid(self, worker: Str, currency: Str, month: Int) -> List<ModelGift> {
  @gifts.filter(gift => {
    gift.status == "paid"
      and gift.tried.last() == worker
      and gift.donation.currency == currency
      and gift.month == month
  })
}

fn Model.route(edit self, id: Size) {
  Donation { amount, currency, .. } = copy @gifts[id].donation
  var offers = List<(Int, Text)>()
  for worker in workers {
    is_silent = @gifts.any(gift => gift.is_open_at(worker) and gift.lateness > 1)
    if is_silent or not @connected.has(worker) or @gifts[id].tried.has(worker) { continue }
    volume = @paid(worker, currency, @month).sum(gift => gift.donation.amount)
    (fixed, rate) = price(worker, currency, volume) else continue
    fee = fixed + amount * rate / 1000 + (if amount * rate % 1000 >= 500 { 1 } else { 0 })
    if fee <= amount { offers.push((fee, worker)) }
  }

  offers.sort()
  edit gift = @gifts[id]
  gift.status = if offers.is_empty() { "unrouted" } else { "pending" }
  (fee, worker) = offers.first() else return
  gift.tried.push(worker)
  gift.fee = fee
  gift.saved = offers[offers.size - 1].0 - fee
  gift.month = @month
  gift.lateness = 1
}

// The real relay and the model, which take each step together.
type Pair { state: State = State {}, model: Model = Model {}, rates: Rates }

fn first_of(month: Int) -> time.Date { time.Date.of(2027, month, 1) else panic("that's a month") }

fn key_of(id: Int) -> GiftKey { ("web", "g{id}") }

// Makes a change as the store does. One that's rejected leaves no trace.
fn Pair.change(edit self, apply: fn(edit State, edit Tx, Rates) fails Rejection) {
  var draft = copy @state, tx = saved_state.fake_tx("", first_of(@model.month).start_of_day())
  apply(edit draft, edit tx, @rates) catch _ { return }
  saved_state.run_rules(@state, draft, edit tx)
  expect tx.broken_rule is none
  @state = draft
}

// The id is either the next one, or a repeat.
fn Pair.give(edit self, id: Size, donation: Donation) {
  @change((state, tx, rates) => give(edit state, tx.now, rates, key_of(id), donation, "ref{id}"))
  if id < @model.gifts.size { return }
  @model.gifts.push(ModelGift { donation })
  @model.route(id)
}

// With no outcome, the worker says that the attempt is pending.
fn Pair.report(edit self, id: Size, worker: Processor, outcome: Outcome?) {
  if id == @model.gifts.size or not @model.connected.has(worker) { return }
  reference = @state.gift(key_of(id)).reference
  @change((state, tx, rates) => match outcome {
    none => note_pending(edit state, worker, reference)
    some(known) => settle(edit state, tx.now, rates, worker, reference, known)
  })

  if not @model.gifts[id].is_open_at(worker) { return }
  match outcome {
    none => @model.gifts[id].lateness = 0
    some(:approved) => @model.gifts[id].status = "paid"
    some(:declined) => @model.gifts[id].status = "declined"
    some(:refused) => @model.route(id)
  }
}

fn Pair.connect(edit self, worker: Processor) {
  @change((state, _, _) => connect(edit state, worker, Session("session")))
  @model.connected.add(worker)
  for edit gift in @model.gifts {
    if gift.is_open_at(worker) { gift.lateness = 2 }
  }
}

fn Pair.disconnect(edit self, worker: Processor) {
  @change((state, _, _) => state.switchboard.disconnect(worker, Session("session")))
  @model.connected.swap_remove(worker)
}

fn Pair.wait_ten_seconds(edit self) {
  _ = tasks.sleep(10s)
  @change((state, tx, _) => follow_up(edit state, edit tx))
  for edit gift in @model.gifts { gift.lateness += 1 }
}

fn Pair.expect_same_gifts(self) {
  for id, expected in @model.gifts {
    gift = @state.gift(key_of(id))
    expect gift.attempts.map(attempt => copy attempt.route.processor) == expected.tried
    match gift.status() {
      :paid(route) => expect expected.status == "paid" and route.fee == expected.fee
      :pending => expect expected.status == "pending"
      :declined => expect expected.status == "declined"
      :unrouted => expect expected.status == "unrouted"
      :asking(_, _) | :abandoned => panic("no question was asked")
    }

    // No open attempt is forgotten, and no settled one is asked about.
    for worker in workers {
      expect @state.switchboard.errands.has((worker, gift.reference))
        == (expected.is_open_at(worker) and @model.connected.has(worker))
    }
  }
}

fn Pair.expect_same_totals(self, worker: Processor, currency: fields.Currency, month: Int) {
  paid = @model.paid(worker, currency, month)
  expect @state.total((first_of(month), currency, worker)) == totals.Total {
    gifts: paid.size,
    volume: paid.sum(gift => gift.donation.amount),
    fees: paid.sum(gift => gift.fee),
    saved: paid.sum(gift => gift.saved),
  }
}

test "the relay agrees with a plain model" (seed: u64) {
  var rng = random.new(seed), pair = Pair { rates: sample.parsed_rates() }
  for worker in workers { pair.connect(worker) }

  for _ in 0..100 {
    worker = workers[rng.below(3)]
    recent = max(pair.model.gifts.size - rng.below(3), 0)
    match rng.below(40) {
      0..=13 => pair.give(recent, Donation {
        amount: 1 + rng.below([40, 3_000, 150_000][rng.below(3)]),
        currency: if rng.below(4) == 0 { "EUR" } else { "USD" },
        token: "tok",
      })
      14..=30 => {
        // This is mostly the worker that has the gift.
        id = max(recent - 1, 0)
        holder = pair.model.gifts.get(id)?.tried.last() else worker
        outcomes: List<Outcome?> = [:approved, :approved, :refused, :refused, :declined, none]
        pair.report(
          id,
          copy (if rng.below(5) == 0 { worker } else { holder }),
          outcomes[rng.below(6)],
        )
      }
      31..=32 => for id in 0..pair.model.gifts.size { pair.report(id, worker, none) }
      33..=35 => pair.connect(worker)
      36 => pair.disconnect(worker)
      37..=38 => pair.wait_ten_seconds()
      else => pair.model.month = 1 + rng.below(2)
    }

    pair.expect_same_gifts()
  }

  for worker in workers {
    for month in 1..=2 {
      pair.expect_same_totals(worker, "USD", month)
      pair.expect_same_totals(worker, "EUR", month)
    }
  }
}

test "a page with 10,000 open gifts can't add another until one ends" {
  var state = State {}
  now = Moment.epoch()
  (rates, donation) =
    (sample.parsed_rates(), Donation { amount: 1000, currency: "USD", token: "tok" })
  connect(edit state, "birch", Session("session"))
  for id in 0..10_000 {
    give(edit state, now, rates, key_of(id), donation, "ref{id}")
  }

  expect give(edit state, now, rates, key_of(10_000), donation, "over") fails :busy
  give(edit state, now, rates, key_of(0), donation, "repeat")
  give(edit state, now, rates, ("kiosk", "g0"), donation, "other page")

  settle(edit state, now, rates, "birch", "ref0", :declined)
  give(edit state, now, rates, key_of(10_000), donation, "over")
}
