// Serves a member of the charity's staff, who can read the books, record findings and pause
// processors.
import time
import server/listener
import ./doubts
import ./fields { Currency }
import ./gifts { Attempt, Finding, Gift, GiftKey }
import ./rates { Rates }
import ./rejection { Rejection }
import ./relay
import ./state { current_state, database, save_finding, save_pause, State }
import ./switchboard { Switchboard }
import ./totals { Total, TotalKey }
import ./wire

const max_lines = 1_000

pub fn serve(edit connection: listener.Connection, rates: Rates, name: Str) {
  claim before respond(_, by, line) {
    by == name and last listener.Connection.read_line returned read and read == line
  }

  connection.send("OK\n")
  loop {
    connection.mark_idle()
    line = connection.read_line(wire.max_line_size)
    reply = respond(rates, name, line) catch Rejection(reason) { wire.rejection_reply(reason) }
    connection.send("{reply}\n")
  }
}

fn respond(rates: Rates, name: Str, line: [u8]) -> Text {
  // A finding is the one in the line, under the name of whoever sent it.
  claim before relay.record_finding(_, _, reference, processor, finding) {
    finding.by == name
      and wire.split(line) returns parts
      and parts.0 == "SETTLE"
      and parts.1.size == 3
      and parts.1[0] == reference
      and parts.1[1] == processor
      and parts.1[2] == if finding.verdict is :charged { "CHARGED" } else { "UNCHARGED" }
  }

  // A processor is paused or resumed only by a line that says so.
  claim before relay.pause(_, _, _, processor) { line == "PAUSE {processor}".bytes }
  claim before relay.resume(_, _, processor) { line == "RESUME {processor}".bytes }

  (command, arguments) = wire.split(line)
  match command {
    "GIFT" => {
      reference = wire.word(wire.only(arguments))
      state = current_state()
      (key, gift) = state.gift_with_reference(reference)
      describe(key, gift, state.switchboard)
    }
    "FIND" => {
      [id, ..] = arguments[..] else fail Rejection.bad
      key: GiftKey = (wire.name(arguments[1..]), wire.word(id))
      state = current_state()
      describe(key, state.gift(key), state.switchboard)
    }
    "DOUBTS" => list_doubts(current_state(), wire.cursor(arguments))
    "SETTLE" => {
      [gift, worker, verdict] = arguments[..] else fail Rejection.bad
      (reference, processor) = (wire.word(gift), wire.word(worker))
      finding = Finding { verdict: wire.verdict(verdict), by: name }
      save_finding(
        (state, tx) => relay.record_finding(edit state, tx.now, reference, processor, finding)
      )
      "OK"
    }
    "STATEMENT" => {
      [month, processor, currency, ..] = arguments[..] else fail Rejection.bad
      key: TotalKey = (wire.month(month).first_day(), wire.currency(currency), wire.word(processor))
      statement(database.state(), key, wire.cursor(arguments[3..]))
    }
    "REPORT" => report(database.state(), wire.month(wire.only(arguments)))
    "PAUSE" => {
      processor = wire.word(wire.only(arguments))
      save_pause((state, tx) => relay.pause(edit state, tx.now, rates, processor))
      "OK"
    }
    "RESUME" => {
      processor = wire.word(wire.only(arguments))
      save_pause((state, _) => relay.resume(edit state, rates, processor))
      "OK"
    }
    "PAUSED" => {
      wire.check_empty(arguments)
      listing(database.state().pauses.all().keys().map(processor => copy processor))
    }
    "PING" => {
      wire.check_empty(arguments)
      "OK"
    }
    else => fail Rejection.unknown
  }
}

fn listing(take lines: List<Text>) -> Text {
  lines.insert(0, "OK {lines.size}")
  lines.join("\n")
}

// ## Gifts

pub fn describe(key: GiftKey, gift: Gift, board: Switchboard) -> Text {
  listing([gift_line(key, gift)] + gift.attempts.map(attempt => attempt_line(attempt, board)))
}

pub fn list_doubts(state: State, after: Str) -> Text {
  listing(doubts.references(state, after, max_lines).map(reference => {
    (key, gift) = state.gift_with_reference(reference)
    gift_line(key, gift)
  }))
}

pub fn gift_line(key: GiftKey, gift: Gift) -> Text {
  (page, id) = key
  money = "{gift.donation.amount} {gift.donation.currency}"
  "GIFT {gift.reference} {gift.status().word()} {money} {id} {page}"
}

fn attempt_line(attempt: Attempt, board: Switchboard) -> Text {
  price = "{attempt.route.processor} {attempt.month} fee={attempt.route.fee}"
  doubt = doubts.about(attempt, board)?.name else "none"
  "ATTEMPT {price} said={said(attempt)} doubt={doubt} found={found(attempt)}"
}

fn said(attempt: Attempt) -> Text {
  first = attempt.outcome else return "none"
  ([first] + attempt.contradictions).map(outcome => outcome.name.upper_ascii()).join(",")
}

fn found(attempt: Attempt) -> Text {
  finding = attempt.finding else return "none"
  "{finding.verdict.name.upper_ascii()} by={finding.by}"
}

// ## The books

// Lists the gifts that make up one line of the report.
pub fn statement(state: State, key: TotalKey, after: Str) -> Text {
  listing(state.gifts_counted_in(key, after, max_lines).map(item_line))
}

pub fn item_line(gift: Gift) -> Text {
  (_, share) = totals.share_of(gift) else panic("only a gift that counts is on a statement")
  "ITEM {gift.reference} {share.volume} {share.fees}"
}

// Currencies are never converted, so each has its own sum.
pub fn report(state: State, month: time.YearMonth) -> Text {
  var lines = List<Text>(), sums = Map<Currency, Total>()
  for ((_, currency, processor), total) in state.totals.all().under(month.first_day()).to_list() {
    if total.gifts == 0 { continue }  // Findings have taken them all away.
    lines.push("ROUTE {processor} {currency} {figures(total)}")
    sums[currency] = total.plus(sums.get(currency) else Total {})
  }

  for currency, sum in sums { lines.push("TOTAL {currency} {figures(sum)}") }
  listing(lines)
}

fn figures(total: Total) -> Text {
  "gifts={total.gifts} volume={total.volume} fees={total.fees} saved={total.saved}"
}
