// Serves a payment worker. It's sent orders as they arise, and each of its own lines gets one
// reply.
import codec
import tasks
import server/listener
import server/saved_state
import ./departures { Departures }
import ./fields { Processor }
import ./gifts { Outcome, Reference }
import ./rates { Rates }
import ./rejection { Rejection }
import ./relay
import ./state { catch_up, database, save, save_outcome, State }
import ./switchboard { Errand, Order, Session, Switchboard }
import ./wire

const commands: [Str] = ["APPROVED", "DECLINED", "REFUSED", "PENDING", "ASK", "PING"]

const orders_per_write = 100
const max_lines_at_once = 250

// A worker may be writing reports while we write orders, so each write also reads this far ahead.
const max_read_ahead = 4 << 20

// However the connection ends, even in a panic, its worker gets no more gifts.
// `has_left` is set once it can send no more, though some of its lines may still be unread.
unique type Shift { processor: Processor, session: Session, has_left: Bool = false }
  cleanup end_shift(processor, session)

fn end_shift(processor: Processor, session: Session) {
  Departures.add(processor, session)
  catch_up() catch _ {}  // That's logged, and the next change tries again.
}

pub fn serve(edit connection: listener.Connection, rates: Rates, processor: Processor) {
  claim before respond_to_all(_, by, lines) {
    by == processor and last read_lines returned read and read == lines
  }

  // A worker is sent only its own orders, as they are on disk.
  claim before order_line(reference, order) {
    any saved_state.Database<State>.state(_) returned saved {
      saved.switchboard.errands.row((processor, reference))?.order == order
    }
  }

  // Otherwise each sign-in that fails during a disk fault would leave a departure to keep.
  catch_up()

  session = Session(codec.hex(Random.bytes(16)))
  var shift = Shift { processor, session }
  failure = watch_for_leaving(edit connection, edit shift, () => try_connect(processor, session))
  if failure is some(reason) { fail reason }
  connection.send("OK\n")

  // Orders come from the State that's on disk, so no worker hears of an attempt that a crash could
  // make us forget.
  var last_sent = 0
  loop {
    errands = next_errands(database.state().switchboard, shift, last_sent)
    if errands.last() is some((_, last)) {
      orders = errands.map(((reference, errand)) => order_line(reference, errand.order))
      connection.send_while_reading(orders.join(""), max_read_ahead)
      last_sent = last.serial
    }

    news = database.watch(
      state => not shift.has_left and state.switchboard.has_news(processor, session, last_sent)
    ) catch _ {
      fail Rejection.down
    }

    connection.mark_idle()
    lines = read_lines(edit connection, news)
    if lines.is_empty() { continue }
    rejections =
      watch_for_leaving(edit connection, edit shift, () => respond_to_all(rates, processor, lines))
    for rejection in rejections {
      reply = if rejection is some(reason) { wire.rejection_reply(reason) } else { "OK" }
      connection.send_while_reading("{reply}\n", max_read_ahead)
    }
  }
}

fn try_connect(processor: Processor, session: Session) -> Rejection? {
  save((state, _) => relay.connect(edit state, processor, session)) catch reason { return reason }
  none
}

// Runs work that waits for the disk. A worker that leaves meanwhile is disconnected at once.
fn watch_for_leaving<R: Owned>(
  edit connection: listener.Connection,
  edit shift: Shift,
  work: concurrent fn() -> R,
) -> R {
  (_, result) = tasks.race(() => {
    _ = connection.wait_for(tasks.Notify.new(), forever, () => false) catch _ { :peer_closed }
    if tasks.is_canceled() { return }
    shift.has_left = true
    Departures.add(shift.processor, shift.session)
    _ = tasks.sleep(forever)
  }, work)

  result
}

fn next_errands(board: Switchboard, shift: Shift, last_sent: Int) -> List<(Reference, Errand)> {
  if shift.has_left { return [] }
  if not board.is_current(shift.processor, shift.session) { fail Rejection.replaced }
  board.errands_after(shift.processor, last_sent, orders_per_write)
}

fn order_line(reference: Reference, order: Order) -> Text {
  match order {
    :charge(donation) =>
      "CHARGE {reference} {donation.amount} {donation.currency} {donation.token}\n"
    :answer(number, text) => "ANSWER {reference} {number} {text}\n"
    :cancel => "CANCEL {reference}\n"
    :check => "CHECK {reference}\n"
  }
}

// Waits for a line, unless there's news first, and returns it with those that have arrived since.
// It stops after an unknown command, since that ends the connection.
fn read_lines(edit connection: listener.Connection, news: saved_state.Watch) -> List<List<u8>> {
  claim if succeeds {
    every line in result {
      listener.Connection.read_line_or returned some(line)
        or listener.Connection.read_line returned line
    }
  }

  first = connection.read_line_or(wire.max_line_size, news.key, () => news.is_due()) else return []
  var lines: List<List<u8>> = [first]
  while lines.size < max_lines_at_once
      and subject(lines[lines.size - 1]) is not none
      and connection.buffered().first_items(wire.max_line_size).has('\n') {
    lines.push(connection.read_line(wire.max_line_size))
  }

  lines
}

// Returns the reference that a line is about, which may be empty, or none for an unknown command.
fn subject(line: [u8]) -> Reference? {
  (command, arguments) = wire.split(line) catch _ { return none }
  if commands.has(command) { arguments.first() else "" } else { none }
}

// Returns each line's rejection, if any. One gift's lines go in turn, and different gifts' go side
// by side, to share their syncs. Otherwise we'd fall behind a busy worker, and take it for silent.
fn respond_to_all(rates: Rates, processor: Processor, lines: [List<u8>]) -> List<Rejection?> {
  claim before respond(_, by, line) { by == processor and lines.any(sent => sent == line) }

  by_gift = List.filled_by(lines.size, at => at).group_by(at => subject(lines[at]))
  results = tasks.map(
    by_gift.values(),
    positions => positions.map(at => (at, try_respond(rates, processor, lines[at]))),
  )
  results.flat_map(group => group).sorted_by(((at, _)) => at).map(((_, rejection)) => rejection)
}

fn try_respond(rates: Rates, processor: Processor, line: [u8]) -> Rejection? {
  respond(rates, processor, line) catch reason { return reason }
  none
}

fn respond(rates: Rates, processor: Processor, line: [u8]) {
  claim before relay.settle(_, _, _, by, reference, outcome) {
    by == processor and line == "{word_for(outcome)} {reference}".bytes
  }

  claim before relay.ask(_, _, by, _, _, _) { by == processor }
  claim before relay.note_pending(_, by, _) { by == processor }

  (command, arguments) = wire.split(line)
  match (command, arguments[..]) {
    ("APPROVED", [reference]) => settle(rates, processor, reference, :approved)
    ("DECLINED", [reference]) => settle(rates, processor, reference, :declined)
    ("REFUSED", [reference]) => settle(rates, processor, reference, :refused)
    ("PENDING", [reference]) =>
      save((state, _) => relay.note_pending(edit state, processor, reference))
    ("ASK", [reference, number, ..]) => {
      (asked, text) = (wire.number(number), wire.message(arguments[2..]))
      save((state, tx) => relay.ask(edit state, tx.now, processor, reference, asked, text))
    }
    ("PING", []) => {}
    _ if commands.has(command) => fail Rejection.bad
    else => fail Rejection.unknown
  }
}

fn settle(rates: Rates, processor: Processor, reference: Str, outcome: Outcome) {
  settlement = save_outcome((state, tx) => {
    made = relay.settle(edit state, tx.now, rates, processor, reference, outcome)

    // This doesn't wait for the commit, so that it's logged even if it can't be saved.
    match made {
      :accepted => {}
      :against_finding => log_conflict(processor, reference, outcome, "contradicts a finding")
      :taken_back => log_conflict(processor, reference, outcome, "disputes the gift")
      :too_late => log_conflict(processor, reference, outcome, "comes after the gift ended")
    }

    made
  }) catch Rejection(:down) {
    // A store whose disk has failed doesn't run the change at all.
    if database.state().is_contradicted(processor, reference, outcome) {
      log_conflict(processor, reference, outcome, "has to be repeated")
    }

    fail Rejection.down
  }

  if settlement is :taken_back | :too_late { fail Rejection.conflict }
}

// The donor may have been charged twice, or told something false, so a person has to look.
fn log_conflict(processor: Processor, reference: Str, outcome: Outcome, effect: Literal) {
  Log.line("{processor} changed the outcome of {reference} to {outcome.name}, which {effect}")
}

spec fn word_for(outcome: Outcome) -> Str {
  match outcome {
    :approved => "APPROVED"
    :declined => "DECLINED"
    :refused => "REFUSED"
  }
}
