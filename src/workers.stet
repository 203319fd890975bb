// Serves a payment worker. It's sent orders as they arise, and each of its own lines gets one
// reply. This is the connection's loop, and workers/ has its steps:
// - shift: the session, and noticing that the worker has left
// - reading and sending: the lines on the connection
// - protocol: what those lines mean
// - silence: timing the worker's replies
// - stopping: the last orders and replies when the relay stops
import codec
import tasks
import server/listener
import ./fields { Processor }
import ./rates { Rates }
import ./rejection { Rejection }
import ./relay
import ./state { save, save_departures }
import ./switchboard { Session }
import ./workers/protocol
import ./workers/reading
import ./workers/sending
import ./workers/shift { Shift }
import ./workers/silence
import ./workers/stopping

pub fn serve(edit connection: listener.Connection, rates: Rates, processor: Processor) {
  claim before take_turn(_, shift, _) { shift.processor == processor }
  claim before stopping.hand_over(_, shift, _) { shift.processor == processor }

  // Otherwise each sign-in that fails during a disk fault would leave a departure to keep.
  save_departures()

  session = Session(codec.hex(Random.bytes(16)))
  var shift = Shift(processor, session)
  failure = shift.watch_for_leaving(edit connection, () => try_connect(processor, session))
  if failure is some(reason) { fail reason }
  connection.send("OK\n")
  while not listener.is_stopping() {
    take_turn(edit connection, edit shift, rates) catch listener.EndReason(:draining) { break }
  }

  tasks.uncanceled(
    stopping.max_hand_over,
    () => stopping.hand_over(edit connection, edit shift, rates),
  )
}

fn try_connect(processor: Processor, session: Session) -> Rejection? {
  save((state, _) => relay.connect(edit state, processor, session)) catch reason { return reason }
  none
}

// Sends some orders, acts on some lines, and notes any silence.
pub fn take_turn(edit connection: listener.Connection, edit shift: Shift, rates: Rates) {
  claim before protocol.respond_to_all(_, by, lines) {
    by == old shift.processor and last reading.read_lines returned read and read == lines
  }

  claim shift.processor == old shift.processor

  _ = sending.send_orders(edit connection, edit shift)
  expired = silence.find_expired(edit connection, edit shift)

  connection.mark_idle()
  lines = reading.read_lines(edit connection, edit shift)
  if not lines.is_empty() {
    processor = copy shift.processor
    rejections = shift.watch_for_leaving(
      edit connection,
      () => protocol.respond_to_all(rates, processor, lines),
    )
    sending.send_replies(edit connection, shift, rejections)

    // A reply that waits behind other reports isn't late.
    if reading.may_have_more_reports(lines, rejections) { return }
  }

  silence.note(edit connection, edit shift, expired)
}
