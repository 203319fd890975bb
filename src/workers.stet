// Serves a payment worker. It's sent orders as they arise, and each of its own lines gets one
// reply.
import codec
import tasks
import server/listener
import server/saved_state
import ./fields { Processor }
import ./outbox { Delivery }
import ./rates { Rates }
import ./rejection { Rejection }
import ./relay
import ./state { catch_up, database, save, State }
import ./switchboard { Session, Switchboard }
import ./wire
import ./workers/protocol
import ./workers/shift { Shift }

// This is more than a turn's orders, so that their replies can't pile up.
const max_lines_at_once = 500

// A worker may be writing reports while we write orders, so each write also reads this far ahead.
const max_read_ahead = 4 << 20

// The relay may have been too busy to notice the replies that have come.
const time_to_notice_replies = 1ms

const save_retry_delay = 500ms
const blocked_check_interval = 500ms

// These fit in the listener's time for shutting down.
const max_hand_over = 3s
const time_for_last_replies = 1s

// During a stop, the listener no longer lets a read wait for a line.
const poll_interval = 5ms

pub fn serve(edit connection: listener.Connection, rates: Rates, processor: Processor) {
  claim before take_turn(_, shift, _) { shift.processor == processor }
  claim before hand_over(_, shift, _) { shift.processor == processor }

  // Otherwise each sign-in that fails during a disk fault would leave a departure to keep.
  catch_up()

  session = Session(codec.hex(Random.bytes(16)))
  var shift = Shift(processor, session)
  failure = shift.watch_for_leaving(edit connection, () => try_connect(processor, session))
  if failure is some(reason) { fail reason }
  connection.send("OK\n")
  while not listener.is_stopping() {
    take_turn(edit connection, edit shift, rates) catch listener.EndReason(:draining) { break }
  }

  tasks.uncanceled(max_hand_over, () => hand_over(edit connection, edit shift, rates))
}

// A worker that missed an order to charge would refuse the gift after the restart, and so send it
// by a dearer route. So before the relay stops, it's sent every order, and has a moment to reply.
fn hand_over(edit connection: listener.Connection, edit shift: Shift, rates: Rates) {
  claim before take_turn(_, turn, _) { turn.processor == old shift.processor }

  // This waits for the changes before it, and no attempt begins after it.
  save((_, _) => {}) catch _ {}

  while send_orders(edit connection, edit shift) {}
  end = Clock.monotonic() + time_for_last_replies
  while shift.outbox.is_owed_reply(database.state().switchboard)
      and not shift.has_left
      and Clock.monotonic() < end
      and not tasks.is_canceled() {
    shift.sleep(edit connection, poll_interval)
    take_turn(edit connection, edit shift, rates) catch listener.EndReason(:draining) {}
  }
}

fn try_connect(processor: Processor, session: Session) -> Rejection? {
  save((state, _) => relay.connect(edit state, processor, session)) catch reason { return reason }
  none
}

// Sends some orders, acts on some lines, and notes any silence.
fn take_turn(edit connection: listener.Connection, edit shift: Shift, rates: Rates) {
  claim before protocol.respond_to_all(_, by, lines) {
    by == old shift.processor and last read_lines returned read and read == lines
  }

  claim shift.processor == old shift.processor

  _ = send_orders(edit connection, edit shift)
  expired = shift.sweep()
  if not expired.is_empty() { shift.sleep(edit connection, time_to_notice_replies) }

  connection.mark_idle()
  lines = read_lines(edit connection, edit shift)
  (processor, session) = (copy shift.processor, copy shift.session)
  var is_behind = false
  if not lines.is_empty() {
    rejections = shift.watch_for_leaving(
      edit connection,
      () => protocol.respond_to_all(rates, processor, lines),
    )
    send_replies(edit connection, shift, rejections)
    is_behind = may_have_more_reports(lines, rejections)
  }

  if expired.is_empty() or is_behind { return }
  is_saved =
    shift.watch_for_leaving(edit connection, () => note_silence(processor, session, expired))
  if not is_saved { shift.sleep(edit connection, save_retry_delay) }
}

// ## Silence

// A reply that waits behind other reports isn't late. A flood of pings or bad lines is no excuse.
fn may_have_more_reports(lines: [List<u8>], rejections: [Rejection?]) -> Bool {
  lines.size == max_lines_at_once
    and any at, line in lines { rejections[at] is none and line != "PING".bytes }
}

// Returns false if it couldn't be saved, which `save` has logged.
fn note_silence(processor: Processor, session: Session, expired: [Delivery]) -> Bool {
  save(
    (state, tx) => relay.note_silence(edit state, edit tx, processor, session, expired)
  ) catch _ {
    return false
  }

  true
}

// ## Sending

// Orders come from the State that's on disk, so no worker hears of an attempt that a crash could
// make us forget. Returns whether there were any.
fn send_orders(edit connection: listener.Connection, edit shift: Shift) -> Bool {
  // A worker is sent only its own orders, as they are on disk.
  claim before protocol.order_line(reference, order) {
    any saved_state.Database<State>.state(_) returned saved {
      saved.switchboard.errands.row((old shift.processor, reference))?.order == order
    }
  }

  if shift.has_left { return false }
  if not database.state().switchboard.is_current(shift.processor, shift.session) {
    fail Rejection.replaced
  }

  errands = shift.outbox.next_errands(database.state().switchboard)
  if errands.is_empty() { return false }
  orders = errands.map(((reference, errand)) => protocol.order_line(reference, errand.order))
  send(edit connection, shift, orders.join(""))
  shift.note_sent(errands)
  true
}

// The reply to an unknown command ends the connection, after those before it have been sent.
fn send_replies(edit connection: listener.Connection, shift: Shift, rejections: [Rejection?]) {
  var replies: Text = ""
  for rejection in rejections {
    if rejection is some(:unknown) { send(edit connection, shift, replies) }
    replies += if rejection is some(reason) { "{wire.rejection_reply(reason)}\n" } else { "OK\n" }
  }

  send(edit connection, shift, replies)
}

fn send(edit connection: listener.Connection, shift: Shift, text: Str) {
  tasks.cancel_when(
    () => connection.send_while_reading(text, max_read_ahead),
    () => keep_time_while_blocked(shift),
  ) catch :draining {
    fail listener.EndReason.aborted  // Part may have been sent, so `hand_over` mustn't repeat it.
  }
}

// A worker that has stopped reading holds up its own orders, so they count as sent.
fn keep_time_while_blocked(shift: Shift) {
  // It takes two sleeps, since the relay may be busy with something else for all of one.
  if tasks.sleep(blocked_check_interval) is not :woke { return }
  var outbox = copy shift.outbox
  while tasks.sleep(blocked_check_interval) is :woke {
    outbox.note_sent(outbox.next_errands(database.state().switchboard))
    expired = outbox.sweep(database.state().switchboard)
    if not expired.is_empty() { _ = note_silence(shift.processor, shift.session, expired) }
  }
}

// ## Reading

// Waits for a line, unless there's news or a reply falls due first, and returns those that have
// arrived. It stops after an unknown command, since that ends the connection.
fn read_lines(edit connection: listener.Connection, edit shift: Shift) -> List<List<u8>> {
  claim if succeeds {
    every line in result {
      listener.Connection.read_line_or returned some(line)
        or listener.Connection.read_line returned line
    }
  }

  var lines = List<List<u8>>()
  if await_line(edit connection, shift) is some(first) { lines.push(first) }
  while lines.size < max_lines_at_once
      and (lines.is_empty() or protocol.subject(lines[lines.size - 1]) is not none) {
    if not has_whole_line(connection) { shift.poll(edit connection) }
    if not has_whole_line(connection) { break }
    lines.push(connection.read_line(wire.max_line_size))
  }

  lines
}

fn has_whole_line(connection: listener.Connection) -> Bool {
  connection.buffered().first_items(wire.max_line_size).has('\n')
}

fn await_line(edit connection: listener.Connection, shift: Shift) -> List<u8>? {
  news = database.watch(state => has_news(state.switchboard, shift)) catch _ { fail Rejection.down }
  due = shift.outbox.next_deadline() else Clock.monotonic() + forever
  tasks.cancel_when(
    () => connection.read_line_or(
      wire.max_line_size,
      news.key,
      () => news.is_due() or Clock.monotonic() >= due,
    ),
    () => {
      if tasks.sleep(due - Clock.monotonic()) is :woke { news.key.wake_all() }
      _ = tasks.sleep(forever)
    },
  )
}

// Whether this session has orders to send, or has been replaced.
fn has_news(board: Switchboard, shift: Shift) -> Bool {
  if shift.has_left { return false }
  not board.is_current(shift.processor, shift.session)
    or not shift.outbox.next_errands(board, 1).is_empty()
}
