// Serves a payment worker. It's sent orders as they arise, and each of its own lines gets one
// reply.
import codec
import server/listener
import server/saved_state
import ./fields { Processor }
import ./gifts { Outcome, Reference }
import ./rates { Rates }
import ./rejection { Rejection }
import ./relay
import ./state { database, save, State }
import ./switchboard { Errand, Order, Session, Switchboard }
import ./wire

const orders_per_write = 100

// A worker may be writing reports while we write orders, so each write also reads this far ahead.
const max_read_ahead = 4 << 20

// However the connection ends, even in a panic, its worker gets no more gifts.
unique type Shift { processor: Processor, session: Session } cleanup end_shift(processor, session)

fn end_shift(processor: Processor, session: Session) {
  // If this fails, `save` logs it, and the worker is treated like any other that has gone silent.
  save((state, _) => state.switchboard.disconnect(processor, session)) catch _ {}
}

pub fn serve(edit connection: listener.Connection, rates: Rates, processor: Processor) {
  claim before respond(_, by, line) {
    by == processor and last listener.Connection.read_line_or returned some(read) and read == line
  }

  // A worker is sent only its own orders, as they are on disk.
  claim before order_line(reference, order) {
    any saved_state.Database<State>.state(_) returned saved {
      saved.switchboard.errands.row((processor, reference))?.order == order
    }
  }

  shift = Shift { processor, session: Session(codec.hex(Random.bytes(16))) }
  save((state, _) => relay.connect(edit state, processor, shift.session))
  connection.send("OK\n")

  // Orders come from the State that's on disk, so no worker hears of an attempt that a crash could
  // make us forget.
  var last_sent = 0
  loop {
    errands = next_errands(database.state().switchboard, shift, last_sent)
    if errands.last() is some((_, last)) {
      lines = errands.map(((reference, errand)) => order_line(reference, errand.order))
      connection.send_while_reading(lines.join(""), max_read_ahead)
      last_sent = last.serial
    }

    news = database.watch(
      state => state.switchboard.has_news(processor, shift.session, last_sent)
    ) catch _ {
      fail Rejection.down
    }

    connection.mark_idle()
    line = connection.read_line_or(wire.max_line_size, news.key, () => news.is_due()) else continue
    reply = respond(rates, processor, line) catch Rejection(reason) { wire.rejection_reply(reason) }
    connection.send_while_reading("{reply}\n", max_read_ahead)
  }
}

fn next_errands(board: Switchboard, shift: Shift, last_sent: Int) -> List<(Reference, Errand)> {
  if not board.is_current(shift.processor, shift.session) { fail Rejection.replaced }
  board.errands_after(shift.processor, last_sent, orders_per_write)
}

fn order_line(reference: Reference, order: Order) -> Text {
  match order {
    :charge(donation) =>
      "CHARGE {reference} {donation.amount} {donation.currency} {donation.token}\n"
    :answer(number, text) => "ANSWER {reference} {number} {text}\n"
    :cancel => "CANCEL {reference}\n"
    :check => "CHECK {reference}\n"
  }
}

fn respond(rates: Rates, processor: Processor, line: [u8]) -> Text {
  claim before relay.settle(_, _, _, by, reference, outcome) {
    by == processor and line == "{word_for(outcome)} {reference}".bytes
  }

  claim before relay.ask(_, _, by, _, _, _) { by == processor }
  claim before relay.note_pending(_, by, _) { by == processor }

  (command, arguments) = wire.split(line)
  match (command, arguments[..]) {
    ("APPROVED", [reference]) => settle(rates, processor, reference, :approved)
    ("DECLINED", [reference]) => settle(rates, processor, reference, :declined)
    ("REFUSED", [reference]) => settle(rates, processor, reference, :refused)
    ("PENDING", [reference]) =>
      save((state, _) => relay.note_pending(edit state, processor, reference))
    ("ASK", [reference, number, ..]) => {
      (asked, text) = (wire.number(number), wire.message(arguments[2..]))
      save((state, tx) => relay.ask(edit state, tx.now, processor, reference, asked, text))
    }
    ("PING", []) => {}
    ("APPROVED" | "DECLINED" | "REFUSED" | "PENDING" | "ASK" | "PING", _) => fail Rejection.bad
    else => fail Rejection.unknown
  }

  "OK"
}

fn settle(rates: Rates, processor: Processor, reference: Str, outcome: Outcome) {
  save(
    (state, tx) => relay.settle(edit state, tx.now, rates, processor, reference, outcome)
  ) catch Rejection(:conflict) {
    // The donor may have been charged twice, or told something false, so a person has to look.
    Log.line("{processor} changed the outcome of {reference} to {outcome.name}, which is ignored")
    fail Rejection.conflict
  }
}

spec fn word_for(outcome: Outcome) -> Str {
  match outcome {
    :approved => "APPROVED"
    :declined => "DECLINED"
    :refused => "REFUSED"
  }
}
