// Plays random histories against the real main, with lost connections, kills and power failures.
// The clients know only what has crossed the wire, and check each line against the harm that it
// could do. relay.tests checks the choice of routes.
import random
import sim
import server/scenarios { checkpoint, close, move_clock, wait }
import ./scene { report, restart, say, say_as_page, say_as_staff, Shutdown, this_month, with_relay }

with scenarios

const workers: List<Text> = ["acorn", "birch", "cedar"]

// An attempt, as its worker knows it. It has asked `questions`, and `outcome` is what it said
// first. `found` is the last finding that staff were told was saved. `was_recalled` is whether
// they paused its processor while it was open.
data Attempt {
  worker: Text,
  questions: Int = 0,
  outcome: Text? = none,
  found: Text? = none,
  was_recalled: Bool = false,
  was_told_to_cancel: Bool = false,
}

fn Attempt.is_open(self) -> Bool { @outcome is none and @found is none }

fn Attempt.was_charged(self) -> Bool { (@found else @outcome) is some("CHARGED" | "APPROVED") }

// `question` is the last that the donor saw, with its number, and `ending` is the page's final
// reply. `was_taken_back` is whether a worker took back its refusal while the gift was open, and
// `ended_by` is the finding that ended it. `was_canceled` leaves out a CANCEL that a pause
// explains.
data Gift {
  reference: Text? = none,
  attempts: List<Attempt> = [],
  question: (Text, Text)? = none,
  was_canceled: Bool = false,
  was_taken_back: Bool = false,
  ended_by: Text? = none,
  ending: Text? = none,
}

// `seen` has every line that the relay has sent or logged, but for the token in a CHARGE and the
// text of an ANSWER, which `check_order` has checked.
type Clients {
  has_plain_secrets: Bool = false,
  gifts: List<Gift> = [],
  connected: Set<Text> = Set(),
  paused: Set<Text> = Set(),
  seen: List<Text> = [],
}

// A gift is known by its amount, since two pages use the same ids.
fn amount_of(gift: Int) -> Int { 1_000 + gift }

fn page_of(gift: Int) -> Str {
  if gift % 2 == 0 { "web" } else { "kiosk" }
}

fn id_of(gift: Int) -> Text { "g{gift / 2}" }

fn Clients.token_of(self, gift: Int) -> Text {
  if @has_plain_secrets { "t" } else { "tok{gift}".pad_end(256, 'x') }
}

// Each question has its own text and its own answer, so that one can't pass for another.
fn question_text(gift: Int, worker: Str, number: Int) -> Text { "{gift}/{worker}/{number}?" }

fn Clients.answer_to(self, question: Str) -> Text {
  if @has_plain_secrets { "a" } else { "re:{question}".pad_end(2_000, 'x') }
}

// References are random, and so is the order of reminders that fall due together.
fn Clients.note(edit self, source: Str, lines: [Str]) {
  var known = lines.map(line => "{source}: {line}")
  for index, gift in @gifts {
    reference = gift.reference else continue
    known = known.map(line => line.replace(reference, "<{index}>"))
  }

  @seen.append(known.sorted())
  @seen.push("at {Clock.now()}")
}

// ## Workers

fn Clients.check_order(edit self, worker: Str, line: Str) {
  words = line.words().list()
  if words[..] is ["CHARGE", reference, amount, "USD", token] {
    index = (amount.to_int() else 0) - amount_of(0)
    expect token == @token_of(index) and not @paused.has(worker)
    edit gift = @gifts[index]
    expect gift.attempts.all(earlier => earlier.worker != worker and earlier.outcome == "REFUSED")
    expect gift.ending is none and not gift.was_canceled and not gift.was_taken_back
    expect gift.attempts.all(earlier => earlier.found is none)
    gift.reference = reference
    gift.attempts.push(Attempt { worker })
    return
  }

  index = @gifts.find_where(gift => gift.reference == words[1]) else panic("{worker} got {line}")
  expect @gifts[index].attempts.last()?.worker == worker
  match words[..] {
    ["CHECK", _] => {}
    ["CANCEL", _] => {
      edit gift = @gifts[index]
      last = gift.attempts.size - 1
      gift.attempts[last].was_told_to_cancel = true
      if gift.was_taken_back or not gift.attempts[last].was_recalled { gift.was_canceled = true }
    }
    ["ANSWER", _, number, text] =>
      expect text == @answer_to(question_text(index, worker, number.to_int() else 0))
    else => panic("{worker} got {line}")
  }
}

// Sends a worker's line, checks the orders that come with its reply, and returns that reply.
fn Clients.work(edit self, worker: Str, line: Str) -> Text {
  var replies = List<Text>(), shown = List<Text>()
  for received in say(worker, line).lines() {
    if received == "OK" or received.starts_with("ERR ") {
      replies.push(received)
    } else {
      @check_order(worker, received)
    }

    has_secret = received.starts_with("CHARGE") or received.starts_with("ANSWER")
    shown.push(if has_secret { received.cut_last(' ').0 } else { received })
  }

  @note(worker, shown.map(each => each[..]))
  replies.join("\n")
}

fn Clients.take_orders(edit self) {
  for worker in @connected.keys() { expect @work(worker, "PING") == "OK" }
  for gift in @gifts {
    last = gift.attempts.last() else continue
    if gift.was_taken_back and last.found is none and @connected.has(last.worker) {
      expect gift.was_canceled
    }

    if last.was_recalled and last.is_open() and @connected.has(last.worker) {
      expect last.was_told_to_cancel
    }
  }
}

fn Clients.disconnect(edit self, worker: Str) {
  if @connected.has(worker) { close(worker) }
  @connected.swap_remove(worker)
}

fn Clients.connect(edit self, worker: Str) {
  @disconnect(worker)
  expect @work(worker, "WORKER secret-token-of-{worker}") == "OK"
  @connected.add(worker)
}

// A worker keeps to any outcome that it has given, but may speak of a gift that it never had.
fn Clients.speak(edit self, index: Size, worker: Str, command: Str) {
  reference = copy (@gifts[index].reference else return)
  if not @connected.has(worker) { return }
  var line = if command == "ASK" { "ASK {reference} 1 PIN?" } else { "{command} {reference}" }
  if edit @gifts[index].attempts.first_where(each => each.worker == worker) is some(attempt) {
    if attempt.outcome is none and command is "APPROVED" | "DECLINED" | "REFUSED" {
      attempt.outcome = command
    }

    if command == "ASK" {
      attempt.questions += 1
      line = "ASK {reference} {attempt.questions} {question_text(index, worker, attempt.questions)}"
    } else if attempt.outcome is some(outcome) {
      line = "{outcome} {reference}"
    }

    expect @work(worker, line) == "OK"
  } else {
    expect @work(worker, line) == "ERR missing"
  }
}

// One of the workers that have given the gift an outcome now gives another.
fn Clients.contradict(edit self, index: Size, edit rng: random.Rng) {
  edit gift = @gifts[index]
  reference = copy (gift.reference else return)
  ended = gift.attempts.filter(each => each.outcome is not none)
  attempt = rng.choice(ended) else return
  if not @connected.has(attempt.worker) { return }

  others = ["APPROVED", "DECLINED", "REFUSED"].filter(other => attempt.outcome != other)
  if gift.attempts.any(each => each.is_open()) { gift.was_taken_back = true }
  expect @work(attempt.worker, "{others[rng.below(2)]} {reference}") == "ERR conflict"
}

// ## Pages

// Sends a request on a new connection, and returns the reply if there's one at once.
fn Clients.request(edit self, index: Size, line: Str) -> Text {
  received = say_as_page("page", line, page_of(index))
  close("page")
  @note(page_of(index), [received])
  reply = copy received.trim_prefix("OK").trim()
  if reply is "ERR stale" and line.starts_with("ANSWER") { return reply }

  edit gift = @gifts[index]
  expect gift.ending is none or gift.ending == reply
  (id, last) = (id_of(index), gift.attempts.last())
  match reply.words().list() {
    _ if gift.ended_by == "CHARGED" => expect reply.starts_with("PAID {id} {last?.worker else ""} ")
    _ if gift.ended_by == "UNCHARGED" =>
      expect reply == "{if gift.was_taken_back { "DISPUTED" } else { "CLOSED" }} {id}"
    [] => return reply
    ["QUESTION", _, number, text] => {
      expect not gift.was_taken_back and last?.was_recalled == false
      expect last is some(attempt)
        and attempt.outcome is none
        and reply
          == "QUESTION {id} {number} {question_text(index, attempt.worker, attempt.questions)}"
      gift.question = (number, text)
      return reply
    }
    ["PAID", _, _, fee] => expect last is some(attempt)
      and attempt.outcome == "APPROVED"
      and reply == "PAID {id} {attempt.worker} {fee}"
    else => if gift.was_taken_back {
      expect last?.outcome is some("REFUSED" | "DECLINED") and reply == "DISPUTED {id}"
    } else if last?.outcome == "DECLINED" {
      expect reply == "DECLINED {id}"
    } else {
      expect gift.attempts.all(attempt => attempt.outcome == "REFUSED")
      expect reply == "UNROUTED {id}" and not gift.was_canceled
        or reply == "ABANDONED {id}" and (last?.questions else 0) > 0
    }
  }

  gift.ending = reply
  reply
}

fn Clients.give(edit self, index: Size) {
  if index == @gifts.size { @gifts.push(Gift {}) }
  _ = @request(index, "GIVE {id_of(index)} {amount_of(index)} USD {@token_of(index)}")
}

// The donor answers the last question that they saw, which may have been overtaken.
fn Clients.answer(edit self, index: Size) {
  (number, text) = copy (@gifts[index].question else return)
  _ = @request(index, "ANSWER {id_of(index)} {number} {@answer_to(text)}")
}

// ## Staff

// Sends a request on a new connection, and returns the lines of its reply.
fn Clients.ask_as_staff(edit self, line: Str) -> List<Text> {
  received = say_as_staff("staff", line)
  close("staff")
  @note("staff", received.lines())
  received.lines()[1..].map(each => copy each)
}

fn Clients.investigate(edit self, index: Size, edit rng: random.Rng) {
  _ = @ask_as_staff("DOUBTS\nFIND {id_of(index)} {page_of(index)}")
  reference = copy (@gifts[index].reference else return)
  at = rng.below(@gifts[index].attempts.size)
  (worker, verdict) =
    (copy @gifts[index].attempts[at].worker, ["CHARGED", "UNCHARGED"][rng.below(2)])
  reply = @ask_as_staff("SETTLE {reference} {worker} {verdict}\nGIFT {reference}")
  edit gift = @gifts[index]
  if reply[0] != "OK" {
    expect reply[0] == "ERR stale" and gift.attempts[at].found is none
    expect gift.attempts[at].outcome is not none or @connected.has(worker)
    return
  }

  if gift.attempts[at].is_open() { gift.ended_by = verdict }
  gift.attempts[at].found = verdict
}

fn Clients.pause(edit self, worker: Str) {
  expect @ask_as_staff("PAUSE {worker}") == ["OK"]
  @paused.add(worker)
  for edit gift in @gifts {
    for edit attempt in gift.attempts {
      if attempt.worker == worker and attempt.is_open() { attempt.was_recalled = true }
    }
  }
}

fn Clients.resume(edit self, worker: Str) {
  expect @ask_as_staff("PAUSED")[1..] == @paused.keys().sorted()
  expect @ask_as_staff("RESUME {worker}") == ["OK"]
  @paused.swap_remove(worker)
}

// A statement has to list the gifts that its worker was the last to charge. Returns their fees.
fn Clients.check_statement(edit self, worker: Str, reported: [Text]) -> Int {
  items = @ask_as_staff("STATEMENT {this_month()} {worker} USD")
  var count = 0, volume = 0, fees = 0
  for index, gift in @gifts {
    if gift.attempts.last_where(each => each.was_charged())?.worker != worker { continue }
    prefix = "ITEM {gift.reference else ""} {amount_of(index)} "
    item = items.first_where(each => each.starts_with(prefix)) else panic("{prefix}is missing")
    fee = item.trim_prefix(prefix).to_int() else panic("{item} has no fee")
    told = gift.ending?.strip_prefix("PAID {id_of(index)} {worker} ")
    expect told is none or told == "{fee}"
    count += 1
    volume += amount_of(index)
    fees += fee
  }

  expect items[0] == "OK {count}"
  route = "ROUTE {worker} USD gifts={count} volume={volume} fees={fees} "
  expect reported.any(line => line.starts_with(route)) == (count > 0)
  fees
}

// ## Histories

fn Clients.restart(edit self, shutdown: Shutdown) {
  restart(shutdown)
  for worker in workers { @disconnect(worker) }
}

fn Clients.take_random_step(edit self, edit rng: random.Rng) {
  index = max(@gifts.size - 1 - rng.below(2), 0)
  anyone = workers[rng.below(3)]
  holder = copy (@gifts[index].attempts.last()?.worker else anyone)
  commands = ["ASK", "ASK", "ASK", "PENDING", "REFUSED", "REFUSED", "APPROVED", "DECLINED"]
  match rng.below(35) {
    0..=2 => @give(@gifts.size)
    3..=10 => @speak(index, holder, commands[rng.below(8)])
    11..=12 => @speak(index, anyone, commands[rng.below(8)])
    13..=16 => @answer(index)
    17..=18 => @connect(anyone)
    19 => @disconnect(anyone)
    20 => wait(11s)
    21..=22 => {
      move_clock(5m)
      wait(1s)
    }
    23..=25 => @contradict(index, edit rng)
    26..=29 => {
      if rng.below(2) == 0 { @connect(holder) }  // This makes it silent, if it has gifts.
      @investigate(index, edit rng)
    }
    30 => @pause(holder)
    31..=33 => @resume(anyone)
    else => {
      @restart(if rng.below(2) == 0 { :power_loss } else { :kill })
      for worker in workers {
        if rng.below(4) > 0 { @connect(worker) }
      }
    }
  }

  @take_orders()

  // Repeating a gift is one way to ask what has become of it.
  if rng.below(2) == 0 { @give(index) }
}

// Every worker comes back and approves what it still has. Then every gift has to have ended, and
// the books have to add up to what was charged, at the fees that the pages were told.
fn Clients.finish(edit self) {
  @restart(:power_loss)
  for worker in workers { @connect(worker) }

  var paid = 0, volume = 0
  for index in 0..@gifts.size {
    if @gifts[index].attempts.last() is some(last) { @speak(index, copy last.worker, "APPROVED") }
    reply = @request(index, "WAIT {id_of(index)}")
    expect @gifts[index].ending == reply
    if not @gifts[index].attempts.any(each => each.was_charged()) { continue }
    paid += 1
    volume += amount_of(index)
  }

  lines = report()
  @note("staff", [lines.join("\n")])
  var fees = 0
  for worker in workers { fees += @check_statement(worker, lines) }
  total = lines.last() else "TOTAL USD gifts=0 volume=0 fees=0 saved=0"
  expect total.starts_with("TOTAL USD gifts={paid} volume={volume} fees={fees} saved=")
}

fn Clients.play(edit self, seed: u64) {
  var rng = random.new(seed)
  with_relay(() => {
    since = checkpoint()
    for worker in workers { @connect(worker) }
    @give(0)
    @take_orders()
    for _ in 0..58 { @take_random_step(edit rng) }
    @finish()
    @note("log", since.log_lines().map(line => line[..]))
    @note("output", since.output().lines())
  })
}

test "in any history, no gift is charged twice, and no donor is misled" (seed: u64) {
  var clients = Clients {}
  clients.play(seed)
}

test "nothing that's sent or logged depends on a token or an answer, but the order that carries it" (
  seed: u64,
) {
  // In a run of its own, each gets the same simulated delays. Otherwise they'd drift apart, and a
  // reminder could come a step later in one of them.
  seen_with_plain = sim.in_own_run(() => {
    var plain = Clients { has_plain_secrets: true }
    plain.play(seed)
    plain.seen.join("\n").into_bytes()
  })

  var varied = Clients {}
  varied.play(seed)
  expect seen_with_plain.utf8_lossy() == varied.seen.join("\n")
}
